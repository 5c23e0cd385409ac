// There are only 256 patches, so these try them all.
import vectors { Vec3, vec3 }

// A side of a triangle, from one crossing to another.
type Stroke = (Crossing, Crossing)

fn strokes_of(solid: [Bool]) -> List<Stroke> {
  facets =
    facets_in([solid[0], solid[1], solid[2], solid[3], solid[4], solid[5], solid[6], solid[7]])
  facets.flat_map(facet => List.filled_by(3, at => (facet[at], facet[(at + 1) % 3])))
}

// Whether a stroke is in the face where this bit of every corner is `value`.
fn is_in_face(stroke: Stroke, bit: Int, value: Int) -> Bool {
  [stroke.0.solid, stroke.0.air, stroke.1.solid, stroke.1.air].all(
    corner => (corner & bit) == value
  )
}

test "a patch crosses just the edges that lead from solid to air" {
  for pattern in 0..256 {
    solid = block_of(pattern)
    crossed = Set.of(strokes_of(solid).map(stroke => stroke.0))
    for from in 0..8 {
      for to in 0..8 {
        expect crossed.has(Crossing { solid: from, air: to })
          == (solid[from] and not solid[to] and (from ^ to) is 1 | 2 | 4)
      }
    }
  }
}

test "inside the cube, each side is used once in each direction" {
  for pattern in 0..256 {
    strokes = strokes_of(block_of(pattern))
    expect Set.of(strokes).size == strokes.size
    for stroke in strokes {
      is_on_face = [1, 2, 4].any(bit => is_in_face(stroke, bit, 0) or is_in_face(stroke, bit, bit))
      expect strokes.has((stroke.1, stroke.0)) != is_on_face
    }
  }
}

test "on a face, any cube that can come next has the same sides in the other direction" {
  bit = each(1, 2, 4)
  blocks = List.filled_by(256, block_of)
  for solid in blocks {
    expected = strokes_of(solid)
      .filter(stroke => is_in_face(stroke, bit, bit))
      .map(
        ((from, to)) => (
          Crossing { solid: to.solid - bit, air: to.air - bit },
          Crossing { solid: from.solid - bit, air: from.air - bit },
        )
      )

    for next in blocks {
      if every corner in 0..8 { (corner & bit) != 0 or next[corner] == solid[corner | bit] } {
        expect Set.of(strokes_of(next).filter(stroke => is_in_face(stroke, bit, 0)))
          == Set.of(expected)
      }
    }
  }
}

fn corner_point(corner: Corner) -> Vec3<F64> {
  vec3(F64(corner % 2), F64(corner / 2 % 2), F64(corner / 4))
}

test "a lone solid corner's triangle faces away from it" {
  corner = each(0..8)
  [facet] = patches[1 << corner] else panic("it has one triangle")
  [a, b, c] = [corner_point(facet[0].air), corner_point(facet[1].air), corner_point(facet[2].air)]
  expect (b - a).cross(c - a).dot(a - corner_point(corner)) > 0.0
}
