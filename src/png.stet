// Writes a PNG with a palette, at a byte for each pixel. Its deflate blocks aren't compressed.
import crc
import io
import ./grid { Side }

pub data Color { red: u8, green: u8, blue: u8 }

const signature: [u8; 8] = [0x89, 'P', 'N', 'G', '\r', '\n', 0x1a, '\n']
const max_block = 65_535
const adler_modulus = 65_521

data Adler { low: Int = 1, high: Int = 0 }

// A block's two sums don't depend on what came before it, so they can be vector code. At 4,096
// bytes, the weighted one still fits 32 bits.
simd fn Adler.add(edit self, bytes: [u8]) {
  for block in bytes.chunks(4096) {
    var sum: u32 = 0, weighted: u32 = 0
    for at, byte in block {
      sum = sum +% u32(byte)
      weighted = weighted +% u32(byte) *% u32.wrap(block.size - at)
    }

    @high = (@high + block.size * @low + weighted) % adler_modulus
    @low = (@low + sum) % adler_modulus
  }
}

fn Adler.checksum(self) -> u32 { u32(@high << 16 | @low) }

// The chunk holds `head` and then `body`.
fn write_chunk(kind: Str, head: [u8], body: [u8], add: fn([u8]) fails io.Error) {
  start = concat([u32(head.size + body.size).be_bytes(), kind, head])
  add(start)
  add(body)
  add(crc.crc32(crc.crc32(0, start[4..]), body).be_bytes())
}

fn block_head(size: u16, is_last: Bool) -> List<u8> {
  concat([[u8(Int(is_last))], size.le_bytes(), (~size).le_bytes()])
}

// `paint` fills in a row with positions in the palette. Position 0 is transparent.
pub fn write(
  width: Side,
  rows: Side,
  palette: [Color],
  paint: pure fn(Int, edit [u8]),
  add: fn([u8]) fails io.Error,
  pixels_at_once: Side = 1 << 21,
) {
  require 1 <= palette.size <= 256

  add(signature)
  size = concat([u32(width).be_bytes(), u32(rows).be_bytes()])
  write_chunk("IHDR", size, [8, 3, 0, 0, 0], add)  // 8 bits, a palette, and no interlacing
  write_chunk("PLTE", [], palette.flat_map(color => [color.red, color.green, color.blue]), add)
  write_chunk("tRNS", [], [0], add)
  write_chunk("IDAT", [], [0x78, 0x01], add)  // This starts a zlib stream.

  stride = width + 1  // Each row starts with a 0, for no filter.
  rows_at_once = min(pixels_at_once.ceil_div(width), rows)
  var lines = List.filled(rows_at_once * stride, u8(0)), adler = Adler {}
  for first in 0..rows by rows_at_once {
    lines.truncate(min(rows_at_once, rows - first) * stride)
    lines.parallel_chunks(stride, (at, edit line) => paint(first + at / stride, edit line[1..]))
    adler.add(lines)
    for block in lines.chunks(max_block) {
      write_chunk("IDAT", block_head(u16(block.size), false), block, add)
    }
  }

  write_chunk("IDAT", block_head(0, true), adler.checksum().be_bytes(), add)
  write_chunk("IEND", [], [], add)
}
