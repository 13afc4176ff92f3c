// Writes a canvas as a PNG file, which holds nothing but its pixels.
import crc
import gzip
import ./canvas { Canvas }

const signature: [u8; 8] = [0x89, 'P', 'N', 'G', '\r', '\n', 0x1a, '\n']

// Eight bits each of red, green and blue, the usual compression and filters, and no interlacing.
const format: [u8; 5] = [8, 2, 0, 0, 0]

// The weave repeats exactly, so rows compress well as they are.
const no_filter: u8 = 0

pub fn encode(canvas: Canvas) -> List<u8> {
  var rows = List<u8>()
  for row in canvas.levels.chunks(3 * canvas.width) {
    rows.push(no_filter)
    rows.extend(row)
  }

  header = concat([u32(canvas.width).be_bytes(), u32(canvas.height).be_bytes(), format])
  concat([
    signature,
    chunk("IHDR", header),
    chunk("IDAT", gzip.compress(rows, :zlib)),
    chunk("IEND", []),
  ])
}

fn chunk(kind: Str, contents: [u8]) -> List<u8> {
  checksum = crc.crc32(crc.crc32(0, kind), contents)
  concat([u32(contents.size).be_bytes(), kind, contents, checksum.be_bytes()])
}
