// Packs an image as an uncompressed PNG, which is the one kind that every SVG viewer can show.
import crc
import ./image { Image }

const max_block_bytes = 65_535

pub fn encode(image: Image) -> List<u8> {
  var header = List<u8>()
  header.put_be32(u32(image.width))
  header.put_be32(u32(image.height))
  header.extend([8, 2, 0, 0, 0])  // 8 bits each of red, green and blue

  var rows = List<u8>()
  for row in image.bytes.chunks(3 * image.width) {
    rows.push(0)  // no filter
    rows.extend(row)
  }

  signature = concat([[0x89], "PNG\r\n", [0x1a], "\n"])
  signature + chunk("IHDR", header) + chunk("IDAT", stored_zlib(rows)) + chunk("IEND", [])
}

fn chunk(kind: Str, contents: [u8]) -> List<u8> {
  body = concat([kind, contents])
  concat([u32(contents.size).be_bytes(), body, crc.crc32(0, body).be_bytes()])
}

fn stored_zlib(bytes: [u8]) -> List<u8> {
  var stream: List<u8> = [0x78, 0x01], left = bytes.size
  for block in bytes.chunks(max_block_bytes) {
    left -= block.size
    stream.push(if left == 0 { 1 } else { 0 })
    stream.put_le16(u16(block.size))
    stream.put_le16(~u16(block.size))
    stream.extend(block)
  }

  stream.put_be32(adler32(bytes))
  stream
}

fn adler32(bytes: [u8]) -> u32 {
  var low = 1, high = 0
  for byte in bytes {
    low = (low + byte) % 65_521
    high = (high + low) % 65_521
  }

  u32(high * 65_536 + low)
}

expect adler32("Wikipedia") == 0x11e60398
expect chunk("IEND", []) == concat([[0, 0, 0, 0], "IEND", [0xae, 0x42, 0x60, 0x82]])

test "only the last block is marked as the last" {
  stream = stored_zlib(List.filled(65_536, u8(7)))
  expect stream[2..7] == [0, 255, 255, 0, 0] and stream[65_542..65_548] == [1, 1, 0, 254, 255, 7]
}
