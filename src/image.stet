// A picture made of pixels.
import parallel
import shading { Rgb }

// `bytes` has the red, green and blue of each pixel, a row at a time from the top.
pub data Image { width: Size, height: Size, bytes: List<u8> } where bytes.size == 3 * width * height

// Paints the rows on all cores.
pub fn Image.from_rows(width: Size, height: Size, paint_row: pure fn(Int) -> List<Rgb>) -> Image {
  rows = parallel.filled_by(height, y => {
    var row = List<u8>()
    for color in paint_row(y) { row.extend(color.opaque().to_packed().le_bytes()[..3]) }
    row
  })

  Image { width, height, bytes: rows.join([]) }
}

pub fn Image.ppm(self) -> List<u8> { concat(["P6\n{@width} {@height}\n255\n", @bytes]) }

test "a PPM has its header and then its pixels" {
  image = Image.from_rows(1, 2, y => [shading.rgb(F32(y), 0.0, 7.0)])
  expect image.ppm() == concat(["P6\n1 2\n255\n", [0, 0, 255, 255, 0, 255]])
}
