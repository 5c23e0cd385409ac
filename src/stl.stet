// Writes a model as a binary STL.
import error
import vectors { Vec3 }
import ./model { Model, Triangle }

// It mustn't begin with "solid", which marks an STL that's written as text.
const title = "Through the Glass Sponge, in millimeters"

// How many bytes are gathered before they're passed on.
const piece_size = 65_536

pub fn write<E>(model: Model, add: fn([u8]) fails E) {
  var bytes = header(model.triangle_count())
  model.each_triangle(triangle => {
    put_triangle(edit bytes, triangle)
    if bytes.size >= piece_size {
      add(bytes)
      bytes.clear()
    }
  })

  add(bytes)
}

fn header(triangle_count: Int) -> List<u8> {
  count = u32.of(triangle_count)
    else fail error.other("the model has more triangles than an STL can hold: try a larger `cell`")
  concat([title.pad_end(80), count.le_bytes()])
}

fn put_triangle(edit bytes: List<u8>, triangle: Triangle) {
  // The normal is that of the corners as they're saved, so the two always agree.
  (a, b, c) = (triangle[0].to_f64(), triangle[1].to_f64(), triangle[2].to_f64())
  normal = (b - a).cross(c - a).normalize() else panic("a model has no flat triangle")
  put_vector(edit bytes, normal.to_f32())
  for corner in triangle { put_vector(edit bytes, corner) }
  bytes.put_le16(0)
}

fn put_vector(edit bytes: List<u8>, vector: Vec3<F32>) {
  for number in [vector.x, vector.y, vector.z] { bytes.put_le32(number.bits()) }
}
