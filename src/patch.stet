// The triangles that part solid from air in a cube whose corners are the middles of eight cells.
// As in the report, solid corners always hold together, and air passes only along the cube's edges.
import ./grid { Axis, Cell }

// Its bits are its x, y and z, from the lowest up, which is the order of `Volume.block`.
pub type Corner = Int where 0 <= it < 8

// An edge of the cube that the surface crosses, by the corners at its ends.
pub data Crossing { solid: Corner, air: Corner }

// A triangle, which goes counterclockwise as seen from the air.
pub type Facet = [Crossing; 3]

pub fn Crossing.axis(self) -> Axis { Axis.all[Int(u8(@solid ^ @air).trailing_zeros())] }

// The cell at the lower end of the edge, in the cube that begins at `low`.
pub fn Crossing.start(self, low: Cell) -> Cell {
  corner = @solid & @air
  Cell { x: low.x + corner % 2, y: low.y + corner / 2 % 2, z: low.z + corner / 4 }
}

pub fn facets_in(solid: [Bool; 8]) -> [Facet] {
  var pattern = 0
  for corner in 0..8 { pattern |= Int(solid[corner]) << corner }
  patches[pattern]
}

const patches: List<List<Facet>> = List.filled_by(256, pattern => patch(block_of(pattern)))

fn block_of(pattern: Int) -> List<Bool> {
  List.filled_by(8, corner => ((pattern >> corner) & 1) == 1)
}

fn patch(solid: [Bool]) -> List<Facet> {
  var facets = List<Facet>()

  // Two opposite corners share no face, so if they're alone it takes a tube to join them.
  is_tube =
    solid.count(is_solid => is_solid) == 2 and (solid.find(true) is some(at) and solid[7 - at])
  for outline in outlines(solid) {
    facets += if is_tube { half_tube(outline) } else { fan(outline) }
  }

  facets
}

// The closed lines that the surface draws on the cube's faces. What's on a face depends on its four
// corners alone, so the next cube draws the same there, and the two patches meet.
fn outlines(solid: [Bool]) -> List<List<Crossing>> {
  var found = List<List<Crossing>>()
  for corner in 0..8 {
    for bit in [1, 2, 4] {
      first = Crossing { solid: corner, air: corner ^ bit }
      if not solid[first.solid] or solid[first.air] or found.any(line => line.has(first)) {
        continue
      }

      var outline: List<Crossing> = [first], next = first.next(solid)
      while next != first {
        outline.push(next)
        next = next.next(solid)
      }

      found.push(outline)
    }
  }

  found
}

// Goes on across a face. Where its corners alternate, this turns around the air, and so leaves the
// two solid corners joined.
fn Crossing.next(self, solid: [Bool]) -> Crossing {
  // Each step along an axis mirrors a corner, and reverses the order of its faces.
  mirrored = Int(u8(@solid).count_ones()) % 2
  across = 1 << ((Int(@axis()) + 1 + mirrored) % 3)
  if solid[@air ^ across] {
    Crossing { solid: @air ^ across, air: @air }
  } else if solid[@solid ^ across] {
    Crossing { solid: @solid ^ across, air: @air ^ across }
  } else {
    Crossing { solid: @solid, air: @solid ^ across }
  }
}

// Closes an outline with triangles that spread from one of its crossings. None of their new sides
// may lie in a face, where the next cube could use it too. Then they can't overlap either, wherever
// on their edges the crossings are.
fn fan(outline: [Crossing]) -> List<Facet> {
  for start, hub in outline {
    rim = outline[start + 1..] + outline[..start]
    if rim[1..rim.size - 1].any(other => share_a_face(hub, other)) { continue }
    return List.filled_by(rim.size - 1, at => [hub, rim[at], rim[at + 1]])
  }

  panic("every outline has such a crossing")
}

fn share_a_face(a: Crossing, b: Crossing) -> Bool {
  ((a.solid ^ a.air) | (a.solid ^ b.solid) | (a.solid ^ b.air)) != 7
}

// Joins each side of the outline around one corner to the nearest crossing at the opposite corner.
fn half_tube(outline: [Crossing]) -> List<Facet> {
  List.filled_by(3, at => {
    third = outline[(at + 2) % 3]
    [outline[at], outline[(at + 1) % 3], Crossing { solid: 7 - third.solid, air: 7 - third.air }]
  })
}
