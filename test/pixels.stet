// Reads a PNG file's pixels back. It only knows the plainest form, with no filters.
import crc
import gzip
import vectors { vec3 }
import ./frames { Rgb }

pub type Pixels { pub readonly width: Int, pub readonly height: Int, rows: List<u8> }

pub fn Pixels.at(self, x: Int, y: Int) -> Rgb {
  require 0 <= x < @width, 0 <= y < @height

  start = y * (1 + 3 * @width) + 1 + 3 * x
  vec3(F64(@rows[start]), F64(@rows[start + 1]), F64(@rows[start + 2]))
}

// Returns none unless the file is whole.
pub fn read_png(file: [u8]) -> Pixels? {
  var rest = try file.strip_prefix([0x89, 0x50, 0x4e, 0x47, 0x0d, 0x0a, 0x1a, 0x0a])
  var chunks = List<[u8]>()
  while not rest.is_empty() {
    end = 8 + Int(try rest.be32(0))
    if try rest.be32(end) != crc.crc32(0, rest[4..end]) { return none }
    chunks.push(rest[4..end])
    rest = rest[end + 4..]
  }

  [first, middle, last] = chunks else return none
  header = try first.strip_prefix("IHDR")
  (width, height) = (Int(try header.be32(0)), Int(try header.be32(4)))
  if header[8..] != [8, 2, 0, 0, 0] or last != "IEND".bytes { return none }
  rows = gzip.decompress(try middle.strip_prefix("IDAT"), 1 << 24, :zlib) catch _ { return none }
  if rows.size != height * (1 + 3 * width) { return none }
  if rows.chunks(1 + 3 * width).any(row => row[0] != 0) { return none }
  Pixels { width, height, rows }
}
