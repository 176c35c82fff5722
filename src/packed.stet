// A stretch of heights, kept exactly in under a byte each. A slope seldom changes fast, so a block
// of them is usually a first height and then steps that are much alike, in the unit that the survey
// used.
import masks
import ./grid { missing }

const block_size = 64

// The most heights in a stretch
pub const max_size = 4096 * block_size

type Heights = [i32; block_size]

// How much longer each step is than the block's shortest. A missing cell has all its bits set.
type Steps = [u8; block_size]

// An `absent` block is all missing. The next two have steps of six and eight bits, and a `plain`
// one didn't fit in those. `size` is in bytes.
table Form | size: Size {
  absent   | 0
  narrow   | 48
  wide     | 64
  plain    | 256
}

const alignment = 16
const largest_block = 4 * block_size

// Steps are in 10^n millimeters. `inverses` has those of 5^n, modulo 2^32.
type Power = Int where 0 <= it <= 3
const units: [i16; 4] = [1, 10, 100, 1000]
const inverses: [u32; 4] = [1, 0xcccc_cccd, 0xc28f_5c29, 0x26e9_78d5]

// The steps lead on from `start`, and are at `alignment * at` in the bytes. `bits` has the form,
// the power and whether any cell is missing, so that a block takes 8 bytes.
data Block { start: i32 = 0, at: u16 = 0, shortest: i8 = 0, bits: u8 = 0 }

inline fn bits_of(form: Form, power: Power, has_gaps: Bool) -> u8 {
  u8(Int(form) + 4 * power + 16 * Int(has_gaps))
}

inline fn Block.has_form(self, form: Form) -> Bool { Int(@bits & 3) == Int(form) }
inline fn Block.unit(self) -> i16 { units[(@bits >> 2) & 3] }
inline fn Block.has_gaps(self) -> Bool { @bits >= 16 }

// `gaps` has the numbers of some missing cells, in order: one or two of each block that has any.
pub type Packed { pub readonly size: Size, gaps: List<u32>, blocks: List<Block>, bytes: List<u8> }

// Gives each missing cell its neighbor's height, so that the steps pass over it.
inline fn bridge(edit heights: Heights, gaps: u64) {
  require gaps != u64.max_value()

  var rest = gaps
  while rest != 0 {
    at = rest.trailing_zeros()
    heights[at] = heights[if at == 0 { (~gaps).trailing_zeros() } else { at - 1 }]
    rest &= rest - 1
  }
}

// Steps are raised by this, so that they aren't negative.
const bias = 1 << 20

// Returns the steps in the largest unit that they all divide by, from `power` down, and their least
// and greatest. All of those are raised by `bias`. The first step is made the same as the second.
inline fn find_steps(heights: [i32], edit power: Power) -> ([u32; block_size], u32, u32) {
  require heights.size == block_size

  var cells = [i32(0); block_size], rises = [i32(0); block_size], steps = [u32(0); block_size]
  for k in 0..block_size { cells[k] = heights[k] }
  for k in 0..block_size {
    rises[k] = cells[if k == 0 { 1 } else { k }] -% cells[if k == 0 { 0 } else { k - 1 }]
  }

  loop {
    // This divides a multiple of the unit exactly, and makes any other number huge (Hacker's
    // Delight, 10-17).
    (raise, inverse) = (i32(units[power]) * bias, inverses[power])
    var least = u32.max_value(), most: u32 = 0
    for k in 0..block_size {
      product = u32.wrap(rises[k] +% raise) *% inverse
      steps[k] = product >> power | product <<% ((32 - power) & 31)
    }

    for k in 0..block_size { least = min(least, steps[k]) }
    for k in 0..block_size { most = max(most, steps[k]) }
    if most <= 2 * bias or power == 0 { return (steps, least, most) }
    power -= 1
  }
}

// The last quarter of the steps are spread over the top two bits of the others.
inline fn narrowed(steps: Steps) -> Steps {
  var last = [u8(0); block_size], bytes = [u8(0); block_size]
  for k in 0..block_size { last[k] = steps[48 + k % 16] }
  for k in 0..block_size {
    last[k] = if k < 16 { last[k] <<% 6 } else if k < 32 { last[k] <<% 4 } else { last[k] <<% 2 }
  }

  for k in 0..block_size { bytes[k] = (steps[k] & 63) | (last[k] & 0xc0) }
  bytes
}

inline fn widened(bytes: Steps) -> Steps {
  var last = [u8(0); 16], steps = [u8(0); block_size]
  for k in 0..16 {
    last[k] = (bytes[k] >> 6) | ((bytes[16 + k] >> 4) & 0x0c) | ((bytes[32 + k] >> 2) & 0x30)
  }

  for k in 0..block_size {
    steps[k] = if k < 48 { bytes[k] & 63 } else { last[k - 48] }
  }

  steps
}

// Returns the block's header and form, and writes its bytes at the start of `out`. Some cell is
// known.
inline fn pack_block(
  heights: [i32],
  gaps: u64,
  edit power: Power,
  edit bridged: Heights,
  edit out: [u8],
) -> (Block, Form) {
  require heights.size == block_size, out.size == largest_block

  if gaps != 0 {
    for k in 0..block_size { bridged[k] = heights[k] }
    bridge(edit bridged, gaps)
  }

  known = if gaps != 0 { bridged[..] } else { heights }
  (raised, least, most) = find_steps(known, edit power)
  shortest = Int(least) - bias
  if most - least >= 255 or not (-128 <= shortest <= 127) {
    for k in 0..block_size { out.store_le32(4 * k, u32.wrap(heights[k])) }
    return (Block { bits: bits_of(:plain, 0, false) }, :plain)
  }

  var steps = [u8(0); block_size]
  for k in 0..block_size { steps[k] = u8.wrap(raised[k]) -% u8.wrap(least) }
  for k in 0..block_size {
    steps[k] = if (gaps >> k) & 1 == 1 { 255 } else { steps[k] }
  }

  form: Form = if most - least < 63 { :narrow } else { :wide }
  bytes = if form is :narrow { narrowed(steps) } else { steps }
  for k in 0..block_size { out[k] = bytes[k] }

  start = known[0] - (known[1] - known[0])
  (Block { start, shortest: i8(shortest), bits: bits_of(form, power, gaps != 0) }, form)
}

// Each of `heights` is a `height.Millimeters` or `missing`.
pub simd fn Packed.new(heights: [i32], edit scratch: List<u8>) -> Packed {
  require heights.size <= max_size

  var blocks = List.filled(heights.size.ceil_div(block_size), Block {}), found_gaps = List<u32>()
  var last = [missing; block_size]
  var bridged = [missing; block_size]
  var used: Size = 0
  var power: Power = 3
  whole = heights.size.round_down(block_size)
  last[..heights.size - whole].copy_from(heights[whole..])
  for number, edit block in blocks {
    first = number * block_size
    cells = if first < whole { heights[first..][..block_size] } else { last[..] }
    gaps = masks.bitmask_x64(k => cells[k] == missing)
    if gaps != 0 { found_gaps.push(u32(first + gaps.trailing_zeros())) }
    if gaps == u64.max_value() {
      found_gaps.push(u32(first + block_size / 2))
      continue
    }

    if scratch.size < used + largest_block { scratch.grow_by(1 << 14, 0) }
    (header, form) =
      pack_block(cells, gaps, edit power, edit bridged, edit scratch[used..][..largest_block])
    block = Block { ..header, at: u16(used / alignment) }
    used += form.size
  }

  // A narrow block is read as a whole vector, so the last one needs some bytes after it.
  scratch.grow_to(used + alignment, 0)
  found_gaps.shrink_to_fit()
  Packed { size: heights.size, gaps: found_gaps, blocks, bytes: copy scratch[..used + alignment] }
}

type Totals = [i16; block_size]

// Adds to each lane the one that's `distance` before it, in the same half.
inline fn add_earlier(lanes: Totals, distance: Int) -> Totals {
  var sums = lanes
  for k in 0..block_size {
    sums[k] = lanes[k] +% if k % 32 >= distance { lanes[k - distance] } else { 0 }
  }

  sums
}

// Follows the steps, which are given in full, from the block's start.
inline fn climb(block: Block, steps: Totals, edit out: [i32]) {
  require out.size == block_size

  var totals = [i16(0); block_size]
  halves = add_earlier(add_earlier(add_earlier(add_earlier(add_earlier(steps, 1), 2), 4), 8), 16)
  for k in 0..block_size {
    totals[k] = halves[k] +% if k >= 32 { halves[31] } else { 0 }
  }

  unit = block.unit()
  for k in 0..block_size { out[k] = block.start +% i32(totals[k]) * i32(unit) }
}

inline fn Packed.unpack_block(self, number: Int, edit out: [i32]) {
  require out.size == block_size

  block = @blocks[number]
  at = alignment * Int(block.at)
  if block.has_form(:absent) {
    for k in 0..block_size { out[k] = missing }
  } else if block.has_form(:plain) {
    bytes = @bytes[at..at + largest_block]
    for k in 0..block_size { out[k] = i32.wrap(bytes.load_le32(4 * k)) }
  } else {
    stored = @bytes[at..at + block_size]
    var steps = [u8(0); block_size], full = [i16(0); block_size], gap: u8 = 255
    for k in 0..block_size { steps[k] = stored[k] }
    if block.has_form(:narrow) { (steps, gap) = (widened(steps), 63) }
    for k in 0..block_size { full[k] = i16(steps[k]) + i16(block.shortest) }
    if block.has_gaps() {
      gaps = masks.bitmask_x64(k => steps[k] == gap)
      for k in 0..block_size {
        full[k] = if (gaps >> k) & 1 == 1 { 0 } else { full[k] }
      }

      climb(block, full, edit out)
      for k in 0..block_size {
        out[k] = if (gaps >> k) & 1 == 1 { missing } else { out[k] }
      }
    } else {
      climb(block, full, edit out)
    }
  }
}

// Asks for the blocks of `count` cells from `first` on to be brought into the cache, and for the
// headers of as many again.
pub fn Packed.prefetch(self, first: Size, count: Size) {
  (start, end) = (first / block_size, (first + count).ceil_div(block_size))
  @bytes.prefetch(alignment * Int(@blocks[start].at))
  for block in @blocks[start..end] { @bytes.prefetch(alignment * Int(block.at) + block_size - 1) }
  @blocks.prefetch(2 * end - start)
}

// Returns the numbers of some of the missing cells from `from` up to `to`.
pub fn Packed.some_gaps(self, from: Size, to: Size) -> [u32] {
  @gaps[@gaps.partition_point(cell => cell < from)..@gaps.partition_point(cell => cell < to)]
}

// Fills `out` with the heights from number `first` on.
pub simd fn Packed.unpack(self, first: Size, edit out: [i32]) {
  require first + out.size <= @size

  var done = 0, spare = [missing; block_size]
  while done < out.size {
    (number, skip) = ((first + done) / block_size, (first + done) % block_size)
    count = min(block_size - skip, out.size - done)
    if count == block_size {
      @unpack_block(number, edit out[done..][..block_size])
    } else {
      @unpack_block(number, edit spare)
      out[done..][..count].copy_from(spare[skip..][..count])
    }

    done += count
  }
}
