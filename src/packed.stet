// A stretch of heights, kept exactly in about a byte each. Neighbors seldom differ by much, so a
// block of them is usually a first height and then small steps, in the unit that the survey used.
import masks
import ./grid { missing }

const block_size = 64
const longest_step = 127
const gap: i8 = -128  // This stands in place of a step to a missing cell.

type Heights = [i32; block_size]
type Steps = [i8; block_size]

// An `absent` block is all missing, and a `plain` one didn't fit in steps.
type Form = absent | stepped | plain

// `at` is its place in `Packed.steps` or `Packed.plain`. `unit` is a step's size in millimeters.
// `first_gap` is the place of its first missing cell, or else `block_size`.
data Block { form: Form, first_gap: u8, unit: i16 = 0, first: i32 = 0, at: u32 = 0 }

pub type Packed {
  pub readonly size: Size,
  blocks: List<Block>,
  steps: List<Steps>,
  plain: List<Heights>,
}

// Gives each missing cell its neighbor's height, so that the steps pass over it.
inline fn bridge(edit heights: Heights, gaps: u64) {
  require gaps != u64.max_value()

  var rest = gaps
  while rest != 0 {
    at = rest.trailing_zeros()
    heights[at] = heights[if at == 0 { (~gaps).trailing_zeros() } else { at - 1 }]
    rest &= rest - 1
  }
}

// Steps are in 10^n millimeters. These are the inverses of 5^n, modulo 2^32.
const units: [i16; 4] = [1, 10, 100, 1000]
const inverses: [u32; 4] = [1, 0xcccc_cccd, 0xc28f_5c29, 0x26e9_78d5]

// Returns the unit in which `steps` lead through the heights, or none if they can't do so exactly.
inline fn find_steps(heights: [i32], edit steps: Steps) -> i16? {
  require heights.size == block_size

  var cells = [i32(0); block_size], rises = [i32(0); block_size], longest: i32 = 0
  for k in 0..block_size { cells[k] = heights[k] }
  for k in 0..block_size {
    rises[k] = cells[k] -% cells[if k == 0 { 0 } else { k - 1 }]
  }

  for k in 0..block_size { longest = max(longest, max(rises[k], 0 -% rises[k])) }
  power = Int(longest > longest_step)
    + Int(longest > 10 * longest_step)
    + Int(longest > 100 * longest_step)

  // This divides a multiple of the unit exactly, and makes any other number huge (Hacker's Delight,
  // 10-17). It needs numbers that aren't negative, so they're raised by the longest step.
  (bias, inverse) = (i32(units[power]) * longest_step, inverses[power])
  var counts = [u32(0); block_size], most: u32 = 0
  for k in 0..block_size {
    product = u32.wrap(rises[k] +% bias) *% inverse
    counts[k] = product >> power | product <<% ((32 - power) & 31)
  }

  for k in 0..block_size { most = max(most, counts[k]) }
  for k in 0..block_size { steps[k] = i8.wrap(counts[k]) -% longest_step }
  if most <= 2 * longest_step { units[power] } else { none }
}

inline fn Packed.add_block(edit self, heights: [i32], edit bridged: Heights) {
  require heights.size == block_size

  gaps = masks.bitmask_x64(k => heights[k] == missing)
  if gaps == u64.max_value() {
    @blocks.push(Block { form: :absent, first_gap: 0 })
    return
  }

  (has_gaps, first_gap) = (gaps != 0, u8(gaps.trailing_zeros()))
  if has_gaps {
    for k in 0..block_size { bridged[k] = heights[k] }
    bridge(edit bridged, gaps)
  }

  known = if has_gaps { bridged[..] } else { heights }
  var steps = [i8(0); block_size]
  if find_steps(known, edit steps) is some(unit) {
    for k in 0..block_size {
      steps[k] = if (gaps >> k) & 1 == 1 { gap } else { steps[k] }
    }

    @blocks.push(Block { form: :stepped, first_gap, unit, first: known[0], at: u32(@steps.size) })
    @steps.push(steps)
  } else {
    var plain = [i32(0); block_size]
    for k in 0..block_size { plain[k] = heights[k] }
    @blocks.push(Block { form: :plain, first_gap, at: u32(@plain.size) })
    @plain.push(plain)
  }
}

// Each of `heights` is a `height.Millimeters` or `missing`.
pub simd fn Packed.new(heights: [i32]) -> Packed {
  var packed = Packed { size: heights.size, blocks: [], steps: [], plain: [] }
  packed.blocks.reserve_exact(heights.size.ceil_div(block_size))
  packed.steps.reserve_exact(heights.size.ceil_div(block_size))

  var last = [missing; block_size], bridged = [missing; block_size]
  whole = heights.size.round_down(block_size)
  last[..heights.size - whole].copy_from(heights[whole..])
  for at in 0..heights.size by block_size {
    packed.add_block(if at < whole { heights[at..][..block_size] } else { last[..] }, edit bridged)
  }

  packed.steps.shrink_to_fit()
  packed.plain.shrink_to_fit()
  packed
}

type Totals = [i16; block_size]

// Adds to each lane the one that's `distance` before it, in the same half.
inline fn add_earlier(lanes: Totals, distance: Int) -> Totals {
  var sums = lanes
  for k in 0..block_size {
    sums[k] = lanes[k] +% if k % 32 >= distance { lanes[k - distance] } else { 0 }
  }

  sums
}

// Follows the steps from the block's first height. None of them is a gap.
inline fn climb(block: Block, steps: Steps, edit out: [i32]) {
  require out.size == block_size

  var totals = [i16(0); block_size]
  for k in 0..block_size { totals[k] = i16(steps[k]) }
  halves = add_earlier(add_earlier(add_earlier(add_earlier(add_earlier(totals, 1), 2), 4), 8), 16)
  for k in 0..block_size {
    totals[k] = halves[k] +% if k >= 32 { halves[31] } else { 0 }
  }

  for k in 0..block_size { out[k] = block.first +% i32(totals[k]) * i32(block.unit) }
}

inline fn climb_over_gaps(block: Block, steps: Steps, edit out: [i32]) {
  require out.size == block_size

  var level = steps
  for k in 0..block_size {
    level[k] = if steps[k] == gap { 0 } else { steps[k] }
  }

  climb(block, level, edit out)
  for k in 0..block_size {
    out[k] = if steps[k] == gap { missing } else { out[k] }
  }
}

inline fn Packed.unpack_block(self, number: Int, edit out: [i32]) {
  require out.size == block_size

  block = @blocks[number]
  match block.form {
    :absent => for k in 0..block_size { out[k] = missing }
    :stepped if block.first_gap < block_size => climb_over_gaps(block, @steps[block.at], edit out)
    :stepped => climb(block, @steps[block.at], edit out)
    :plain => {
      plain = @plain[block.at]
      for k in 0..block_size { out[k] = plain[k] }
    }
  }
}

// Asks for the blocks of `count` cells from `first` on to be brought into the cache.
pub fn Packed.prefetch(self, first: Size, count: Size) {
  (start, end) = (first / block_size, min((first + count) / block_size + 1, @blocks.size))
  for block in @blocks[min(start, end)..end] {
    match block.form {
      :absent => {}
      :stepped => @steps.prefetch(block.at)
      :plain => @plain.prefetch(block.at)
    }
  }

  @blocks.prefetch(2 * end - start)
}

// Fills `out` with the heights from number `first` on.
pub simd fn Packed.unpack(self, first: Size, edit out: [i32]) {
  require first + out.size <= @size

  var done = 0, spare = [missing; block_size]
  while done < out.size {
    (number, skip) = ((first + done) / block_size, (first + done) % block_size)
    count = min(block_size - skip, out.size - done)
    if count == block_size {
      @unpack_block(number, edit out[done..][..block_size])
    } else {
      @unpack_block(number, edit spare)
      out[done..][..count].copy_from(spare[skip..][..count])
    }

    done += count
  }
}

// Calls `visit` with the numbers of some missing cells from `from` up to `to`: the first in each
// block, and a few more where that's all missing.
pub inline fn Packed.sample_gaps(self, from: Size, to: Size, visit: fn(Int)) {
  for number in from / block_size..to.ceil_div(block_size) {
    block = @blocks[number]
    if block.first_gap == block_size { continue }
    first = number * block_size + block.first_gap
    for more in 0..(if block.form is :absent { block_size } else { 1 }) by block_size / 4 {
      if from <= first + more < to { visit(first + more) }
    }
  }
}
