import vectors { vec3 }
import ./design { parse }
import ./study { Study }

fn float_at(bytes: [u8], at: Int) -> F32 {
  F32.from_bits(bytes.le32(at) else panic("the file is long enough"))
}

fn vector_at(bytes: [u8], at: Int) -> Vec3<F32> {
  vec3(float_at(bytes, at), float_at(bytes, at + 4), float_at(bytes, at + 8))
}

test "the file has each of the model's triangles, with its normal, and nothing else" {
  size = each("box 1 1 1", "sphere 14", "box 0.001 0.001 0.001")
  model = Model.of(Study(parse("shape {size}\nsurface gyroid 7\nwall 2\nbase 1\ncell 1")))
  var bytes = List<u8>(), triangles = List<Triangle>()
  write(model, piece => bytes.extend(piece))
  model.each_triangle(triangle => triangles.push(triangle))

  expect not bytes.starts_with("solid") and bytes.le32(80) == u32(triangles.size)
  expect bytes.size == 84 + 50 * triangles.size
  for at, record in bytes[84..].chunks(50).list() {
    normal = vector_at(record, 0)
    [a, b, c] = [vector_at(record, 12), vector_at(record, 24), vector_at(record, 36)]
    expect [a, b, c] == triangles[at] and record.le16(48) == 0
    by_order = (b.to_f64() - a.to_f64()).cross(c.to_f64() - b.to_f64()).normalize_or_zero()
    expect (normal.to_f64() - by_order).length() < 1e-6
  }
}

test "more triangles than the file can count are refused" {
  expect header(4_294_967_295).ends_with([255, 255, 255, 255])
  expect header(4_294_967_296) fails error.Error { .. }
}
