// Writes a PNG with a palette, at a byte for each pixel. Its deflate blocks aren't compressed, so
// the place of every row is known, and bands of rows can be written in any order.
import crc
import ./grid { Side }

pub data Color { red: u8, green: u8, blue: u8 }

const signature: [u8; 8] = [0x89, 'P', 'N', 'G', '\r', '\n', 0x1a, '\n']
const max_block = 65_535
const adler_modulus = 65_521

// The checksum of `size` bytes.
pub data Adler { low: Int = 1, high: Int = 0, size: Size = 0 }

// Makes this the checksum of its own bytes and then the other's.
fn Adler.join(edit self, later: Adler) {
  @high = (@high + later.high + later.size * (@low - 1)).floor_mod(adler_modulus)
  @low = (@low + later.low - 1).floor_mod(adler_modulus)
  @size += later.size
}

const lanes = 16
const vector = 4 * lanes

// No lane's sums overflow within a block.
simd fn Adler.of(bytes: [u8]) -> Adler {
  require bytes.size <= max_block

  // `earlier` adds up the sums before each vector, and `weighted` counts each byte once for each
  // place from it to the end of its vector.
  var sums = [i32(0); lanes], earlier = [i32(0); lanes], weighted = [i32(0); lanes]
  whole = bytes.size.round_down(vector)
  for at in 0..whole by vector {
    part = bytes[at..][..vector]
    for k in 0..lanes { earlier[k] = earlier[k] +% sums[k] }
    for k in 0..lanes { sums[k] = sums[k] +% weigh(part, k, ones) }
    for k in 0..lanes { weighted[k] = weighted[k] +% weigh(part, k, places_left) }
  }

  var low = 1, high = whole
  for k in 0..lanes {
    low += sums[k]
    high += vector * Int(earlier[k]) + weighted[k]
  }

  for byte in bytes[whole..] {
    low += byte
    high += low
  }

  Adler { low: low % adler_modulus, high: high % adler_modulus, size: bytes.size }
}

const ones = [i8(1); vector]
const places_left: [i8; vector] = count_down()

fn count_down() -> [i8; vector] {
  var numbers = ones
  for k in 0..vector { numbers[k] = i8(vector - k) }
  numbers
}

// Returns the sum of a lane's four bytes, each times its weight.
inline fn weigh(bytes: [u8], lane: Int, weights: [i8; vector]) -> i32 {
  at = 4 * lane
  i32(bytes[at]) * i32(weights[at])
    + i32(bytes[at + 1]) * i32(weights[at + 1])
    + i32(bytes[at + 2]) * i32(weights[at + 2])
    + i32(bytes[at + 3]) * i32(weights[at + 3])
}

fn Adler.checksum(self) -> u32 { u32(@high << 16 | @low) }

fn chunk(kind: Str, body: [u8]) -> List<u8> {
  checked = concat([kind, body])
  concat([u32(body.size).be_bytes(), checked, crc.crc32(0, checked).be_bytes()])
}

fn add_block_head(edit out: List<u8>, size: u16, is_last: Bool) {
  out.push(u8(Int(is_last)))
  out.put_le16(size)
  out.put_le16(~size)
}

// Each block is a chunk of its own, with its length, kind and head before it and a CRC after it.
const block_head_size = 5
const block_overhead = 8 + block_head_size + 4

// A picture's bands all have `band_rows`, apart from the last. `head` is what comes before them.
pub type Layout { width: Side, rows: Side, band_rows: Side, pub readonly head: List<u8> }

// Position 0 of the palette is transparent.
pub fn Layout.new(width: Side, rows: Side, band_rows: Side, palette: [Color]) -> Layout {
  require 1 <= palette.size <= 256

  // 8 bits, a palette, and no interlacing
  header = concat([u32(width).be_bytes(), u32(rows).be_bytes(), [8, 3, 0, 0, 0]])
  head = concat([
    signature,
    chunk("IHDR", header),
    chunk("PLTE", palette.flat_map(color => [color.red, color.green, color.blue])),
    chunk("tRNS", [0]),
    chunk("IDAT", [0x78, 0x01]),  // This starts a zlib stream.
  ])

  Layout { width, rows, band_rows, head }
}

// Each row starts with a 0, for no filter.
fn Layout.bytes_in(self, rows: Size) -> Size { rows * (@width + 1) }

fn with_overhead(size: Size) -> Size { size + block_overhead * size.ceil_div(max_block) }

// Returns where in the file the bands end that hold the rows before `y`.
fn Layout.place(self, y: Size) -> Size {
  @head.size
    + y / @band_rows * with_overhead(@bytes_in(@band_rows))
    + with_overhead(@bytes_in(y % @band_rows))
}

pub fn Layout.tail_place(self) -> Size { @place(@rows) }

// Returns what follows the bands, given their checksums.
pub fn tail(bands: [Adler]) -> List<u8> {
  var adler = Adler {}, last = List<u8>()
  for band in bands { adler.join(band) }
  add_block_head(edit last, 0, true)
  last.put_be32(adler.checksum())
  chunk("IDAT", last) + chunk("IEND", [])
}

// Encodes a band. `bytes` go at `place` in the file. The open block starts at `block` in them and
// has `room` for more, and the band has `left` bytes for later blocks.
pub type Encoder {
  bytes: List<u8> = [],
  place: Size = 0,
  block: Size = 0,
  room: Size = 0,
  left: Size = 0,
  pub readonly adler: Adler = Adler {},
}

pub fn Encoder.new() -> Encoder { Encoder {} }

// Starts on the band whose first row is `y`.
pub fn Encoder.start(edit self, layout: Layout, y: Size) {
  require @left == 0, @room == 0

  (@place, @adler) = (layout.place(y), Adler {})
  @left = layout.bytes_in(min(layout.band_rows, layout.rows - y))
}

// Writing less than this at a time is slower, and more wouldn't stay in the cache.
const write_size = 200_000

// `line` is a 0 and then a row's positions in the palette.
pub fn Encoder.add<E>(edit self, line: [u8], write_at: fn(Size, [u8]) fails E) {
  require line.size <= @room + @left

  var rest = line
  while not rest.is_empty() {
    if @room == 0 {
      (@block, @room) = (@bytes.size, min(@left, max_block))
      @left -= @room
      @bytes.put_be32(u32(block_head_size + @room))
      @bytes.extend("IDAT")
      add_block_head(edit @bytes, u16(@room), false)
    }

    count = min(@room, rest.size)
    @bytes.extend(rest[..count])
    (rest, @room) = (rest[count..], @room - count)
    if @room == 0 {
      @adler.join(Adler.of(@bytes[@block + 8 + block_head_size..]))
      @bytes.put_be32(crc.crc32(0, @bytes[@block + 4..]))
      if @left == 0 or @bytes.size >= write_size {
        write_at(@place, @bytes)
        @place += @bytes.size
        @bytes.clear()
      }
    }
  }
}
