// How far each cell of a rectangle is from missing data, in steps that may be diagonal. Everything
// beyond the border counts as missing, so the square of radius `clearance - 1` around a cell is
// complete. A missing cell has a clearance of 0, and a cell beside one has 1.
import masks

const lanes = 32

// Rows are handled in groups of this many cells. Those past the border have to be given as missing.
pub const group = 64

// A rectangle's missing cells. Each row has a mask for each of its groups.
pub data Gaps { groups: Size, rows: Size, masks: [u64] }

// A grid's shorter side is under 50,000 cells, so no clearance comes near the end of a u16.
const longest_short_side = 60_000

// The rows are `stride` apart, with zeros all around them.
pub type Clearances { width: Size, stride: Size, cells: List<u16> }

pub fn Clearances.new() -> Clearances { Clearances { width: 0, stride: 0, cells: [] } }

inline fn Clearances.row_start(self, y: Int) -> Int { (y + 1) * @stride + lanes }

pub inline fn Clearances.row(self, y: Int) -> [u16] { @cells[@row_start(y)..][..@width] }

// No cell is more than one step farther than a cell that touches it. `next` is a neighboring row,
// from one cell before the lanes.
inline fn steps_from(next: [u16]) -> [u16; lanes] {
  require next.size == lanes + 2

  var steps = [u16(0); lanes]
  for k in 0..lanes { steps[k] = min(min(next[k], next[k + 1]), next[k + 2]) +% 1 }
  steps
}

// These lower the cells on one side of a gap to their distance from it. Neighbors differ by at most
// one, so once a cell is low enough, so are those beyond it. The zeros around the row end the
// loops.
inline fn lower_after(edit cells: [u16], gap: Int) {
  var distance: u16 = 1
  loop {
    edit near = cells[gap + distance..][..lanes]
    is_done = near[lanes - 1] < distance + lanes
    for k in 0..lanes { near[k] = min(near[k], distance +% u16(k)) }
    if is_done { return }
    distance += lanes
  }
}

inline fn lower_before(edit cells: [u16], gap: Int) {
  var distance: u16 = lanes
  loop {
    edit near = cells[gap - distance..][..lanes]
    is_done = near[0] <= distance
    for k in 0..lanes { near[k] = min(near[k], distance -% u16(k)) }
    if is_done { return }
    distance += lanes
  }
}

// Takes in the gaps of the group that starts at `first`.
inline fn lower_around(edit padded: [u16], first: Size, gaps: u64) {
  edit cells = padded[first..][..group]
  for k in 0..group {
    cells[k] = if (gaps >> k) & 1 == 1 { 0 } else { cells[k] }
  }

  var firsts = gaps & ~(gaps <<% 1), lasts = gaps & ~(gaps >> 1)
  while firsts != 0 {
    lower_before(edit padded, first + masks.first_set_bit(firsts))
    lower_after(edit padded, first + masks.first_set_bit(lasts))
    (firsts, lasts) = (masks.clear_first_set_bit(firsts), masks.clear_first_set_bit(lasts))
  }
}

// Takes in a row's own gaps. It has a vector of zeros at each end.
inline fn lower_along(edit padded: [u16], gaps: [u64]) {
  for at, mask in gaps {
    if mask != 0 { lower_around(edit padded, lanes + group * at, mask) }
  }
}

// Fills a row and the zeros after it from the row above, which has a zero at each end.
inline fn step_down(above: [u16], edit row: [u16]) {
  width = above.size - 2
  for x in 0..width by lanes {
    steps = steps_from(above[x..][..lanes + 2])
    edit out = row[x..][..lanes]
    for k in 0..lanes { out[k] = steps[k] }
  }

  for k in 0..lanes { row[width + k] = 0 }
}

// Takes in the gaps that the row below is near. That has a zero at each end.
inline fn step_up(below: [u16], edit row: [u16], edit greatest: [u16; lanes]) {
  for x in 0..row.size by lanes {
    steps = steps_from(below[x..][..lanes + 2])
    edit out = row[x..][..lanes]
    for k in 0..lanes { out[k] = min(out[k], steps[k]) }
    for k in 0..lanes { greatest[k] = max(greatest[k], out[k]) }
  }
}

inline fn Clearances.start(edit self, width: Size, rows: Size) {
  (@width, @stride) = (width, width + lanes)
  @cells.grow_to((rows + 2) * @stride + lanes, 0)
  @cells[..@stride + lanes].fill(0)
  @cells[(rows + 1) * @stride + lanes..][..@stride].fill(0)
}

// Measures a row from its own gaps and those above it.
inline fn Clearances.add_row(edit self, gaps: Gaps, y: Size) {
  (width, stride, start) = (@width, @stride, @row_start(y))
  @cells.edit_split(start, (edit earlier, edit later) => {
    step_down(earlier[start - 1 - stride..][..width + 2], edit later[..stride])
  })

  lower_along(edit @cells[start - lanes..][..stride + lanes], gaps.masks.chunk(y, gaps.groups))
}

inline fn Clearances.finish_row(edit self, y: Size, edit greatest: [u16; lanes]) {
  (width, start) = (@width, @row_start(y))
  @cells.edit_split(start + width, (edit earlier, edit later) => {
    step_up(later[lanes - 1..][..width + 2], edit earlier[start..], edit greatest)
  })
}

// Measures the rows from `top` on, and returns their greatest clearance.
pub simd fn Clearances.measure(edit self, gaps: Gaps, top: Size) -> u16 {
  require min(group * gaps.groups, gaps.rows) <= longest_short_side

  @start(group * gaps.groups, gaps.rows)
  for y in 0..gaps.rows { @add_row(gaps, y) }

  var greatest = [u16(0); lanes]
  for y in reverse top..gaps.rows { @finish_row(y, edit greatest) }
  greatest.max() else 0
}
