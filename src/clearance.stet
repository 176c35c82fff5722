// How far each cell of a rectangle is from missing data, in steps that may be diagonal. Everything
// beyond the border counts as missing, so the square of radius `clearance - 1` around a cell is
// complete. A missing cell has a clearance of 0, and a cell beside one has 1.
import masks

part proofs/clearance

const lanes = 32

// Rows are handled in groups of this many cells. Those past the border have to be given as missing.
pub const group = 64

// A rectangle's missing cells. Each row has a mask for each of its groups.
pub data Gaps { groups: Size, rows: Size, masks: [u64] }

pub spec fn Gaps.has(self, x: Int, y: Int) -> Bool {
  if not (0 <= x < group * @groups and 0 <= y < @rows) { return true }
  has_bit(@masks.get(y * @groups + x / group) else 0, x % group)
}

// Whether a gap is within so many steps of a cell
pub spec fn Gaps.is_near(self, x: Int, y: Int, steps: Int) -> Bool {
  opaque
  any row in y - steps..y + steps + 1 {
    any column in x - steps..x + steps + 1 { @has(column, row) }
  }
}

// Whether the nearest gap is just this far from a cell
pub spec fn Gaps.is_at(self, x: Int, y: Int, clearance: Int) -> Bool {
  every steps in 0..1 << 16 { @is_near(x, y, steps) == (steps >= clearance) }
}

// A grid's shorter side is under 50,000 cells, so no clearance comes near the end of a u16.
const longest_short_side = 60_000

// The rows are `stride` apart, with zeros all around them.
pub type Clearances { pub readonly width: Size, stride: Size, cells: List<u16> }

pub fn Clearances.new() -> Clearances { Clearances { width: 0, stride: 0, cells: [] } }

inline fn Clearances.row_start(self, y: Int) -> Int { (y + 1) * @stride + lanes }

pub spec fn Clearances.at(self, x: Int, y: Int) -> Int { Int(@cells.get(@first(y) + x) else 0) }

pub inline fn Clearances.row(self, y: Int) -> [u16] {
  claim result.size == @width and every x, clearance in result { clearance == @at(x, y) }

  @cells[@row_start(y)..][..@width]
}

// No cell is more than one step farther than a cell that touches it. `next` is a neighboring row,
// from one cell before the lanes.
inline fn steps_from(next: [u16]) -> [u16; lanes] {
  require next.size == lanes + 2
  claim every k in 0..lanes { result[k] == one_step_from(next, k) }

  var steps = [u16(0); lanes]
  for k in 0..lanes { steps[k] = min(min(next[k], next[k + 1]), next[k + 2]) +% 1 }
  steps
}

// These lower the cells on one side of a gap to their distance from it. Neighbors differ by at most
// one, so once a cell is low enough, so are those beyond it. The zeros around the row end the
// loops.
inline fn lower_after(edit cells: [u16], gap: Int) {
  proved require 0 <= gap < cells.size and cells[gap] == 0
  claim is_lowered_around(old cells, cells, gap) and is_smooth(cells, gap)

  var distance: u16 = 1
  loop {
    invariant every i in 0..cells.size {
      cells[i]
        == if gap < i < gap + distance {
          min(Int((old cells)[i]), i - gap)
        } else {
          Int((old cells)[i])
        }
    }

    edit near = cells[gap + distance..][..lanes]
    is_done = near[lanes - 1] < distance + lanes
    for k in 0..lanes { near[k] = min(near[k], distance +% u16(k)) }
    if is_done { return }
    distance += lanes
  }
}

inline fn lower_before(edit cells: [u16], gap: Int) {
  proved require 0 <= gap < cells.size and cells[gap] == 0
  claim is_lowered_around(old cells, cells, gap) and is_smooth(cells, gap - 1)

  var distance: u16 = lanes
  loop {
    invariant every i in 0..cells.size {
      cells[i]
        == if gap - distance + lanes <= i < gap {
          min(Int((old cells)[i]), gap - i)
        } else {
          Int((old cells)[i])
        }
    }

    edit near = cells[gap - distance..][..lanes]
    is_done = near[0] <= distance
    for k in 0..lanes { near[k] = min(near[k], distance -% u16(k)) }
    if is_done { return }
    distance += lanes
  }
}

// Takes in the gaps of the group that starts at `first`.
inline fn lower_around(edit padded: [u16], first: Size, gaps: u64) {
  claim is_lowered_by_group(old padded, padded, first, gaps)
  claim every i in 0..padded.size {
    if is_smooth(old padded, i) { is_smooth(padded, i) }
  }

  edit cells = padded[first..][..group]
  for k in 0..group {
    cells[k] = if (gaps >> k) & 1 == 1 { 0 } else { cells[k] }
  }

  var firsts = gaps & ~(gaps <<% 1), lasts = gaps & ~(gaps >> 1)
  while firsts != 0 {
    invariant firsts.count_ones() == lasts.count_ones()
    invariant every k in 0..64 {
      if has_bit(firsts, k) or has_bit(lasts, k) { has_bit(gaps, k) }
    }

    invariant is_lowered_by_group(old padded, padded, first, gaps)
    invariant every i in 0..padded.size {
      if is_smooth(old padded, i) {
        is_smooth(padded, i) or has_bit(firsts, i + 1 - first) or has_bit(lasts, i - first)
      }
    }

    proof one_bit_fewer(firsts)
    proof one_bit_fewer(lasts)
    lower_before(edit padded, first + masks.first_set_bit(firsts))
    lower_after(edit padded, first + masks.first_set_bit(lasts))
    (firsts, lasts) = (masks.clear_first_set_bit(firsts), masks.clear_first_set_bit(lasts))
  }
}

// Takes in a row's own gaps. It has a vector of zeros at each end.
inline fn lower_along(edit padded: [u16], gaps: [u64]) {
  claim is_lowered_by_row(old padded, padded, gaps, gaps.size)

  for at, mask in gaps {
    if mask != 0 { lower_around(edit padded, lanes + group * at, mask) }
  }
}

// Fills a row and the zeros after it from the row above, which has a zero at each end.
inline fn step_down(above: [u16], edit row: [u16]) {
  require row.size == above.size - 2 + lanes, row.size % lanes == 0
  claim every x in 0..row.size {
    row[x] == if x < above.size - 2 { one_step_from(above, x) } else { 0 }
  }

  width = above.size - 2
  for x in 0..width by lanes {
    invariant every done in 0..x { row[done] == one_step_from(above, done) }

    steps = steps_from(above[x..][..lanes + 2])
    edit out = row[x..][..lanes]
    for k in 0..lanes { out[k] = steps[k] }
  }

  for k in 0..lanes { row[width + k] = 0 }
}

// Takes in the gaps that the row below is near. That has a zero at each end.
inline fn step_up(below: [u16], edit row: [u16], edit greatest: [u16; lanes]) {
  require below.size == row.size + 2
  claim every x in 0..row.size { row[x] == min(Int((old row)[x]), one_step_from(below, x)) }
  claim every x in 0..row.size { row[x] <= greatest[x % lanes] }
  claim every k in 0..lanes { greatest[k] >= (old greatest)[k] }

  for x in 0..row.size by lanes {
    invariant every done in 0..x {
      row[done] == min(Int((old row)[done]), one_step_from(below, done))
    }

    invariant every later in x..row.size { row[later] == (old row)[later] }
    invariant every done in 0..x { row[done] <= greatest[done % lanes] }
    invariant every k in 0..lanes { greatest[k] >= (old greatest)[k] }

    steps = steps_from(below[x..][..lanes + 2])
    edit out = row[x..][..lanes]
    for k in 0..lanes { out[k] = min(out[k], steps[k]) }
    for k in 0..lanes { greatest[k] = max(greatest[k], out[k]) }
  }
}

inline fn Clearances.start(edit self, width: Size, rows: Size) {
  claim @width == width and @stride == width + lanes and @cells.size >= @first(rows + 1)
  claim every i in 0..@first(0) { @cells[i] == 0 }
  claim every i in @first(rows)..@first(rows + 1) { @cells[i] == 0 }

  (@width, @stride) = (width, width + lanes)
  @cells.grow_to((rows + 2) * @stride + lanes, 0)
  @cells[..@stride + lanes].fill(0)
  @cells[(rows + 1) * @stride + lanes..][..@stride].fill(0)
}

// Measures a row from its own gaps and those above it.
inline fn Clearances.add_row(edit self, gaps: Gaps, y: Size) {
  proved require @fits(gaps) and y < gaps.rows
  proved require is_row_from_above(gaps, y - 1, @line(y - 1)) and @cells[@first(y) - 1] == 0
  claim @width == old @width and @stride == old @stride and @cells.size == old @cells.size
  claim is_row_from_above(gaps, y, @line(y)) and @cells[@first(y + 1) - 1] == 0
  claim every i in 0..@cells.size {
    if i <= @first(y) - lanes or i >= @first(y + 1) { @cells[i] == (old @cells)[i] }
  }

  (width, stride, start) = (@width, @stride, @row_start(y))
  spec above = @line(y - 1)
  @cells.edit_split(start, (edit earlier, edit later) => {
    step_down(earlier[start - 1 - stride..][..width + 2], edit later[..stride])
  })

  spec stepped = @cells[start - lanes..][..stride + lanes]
  own = gaps.masks.chunk(y, gaps.groups)
  lower_along(edit @cells[start - lanes..][..stride + lanes], own)
  proof row_from_above(
    gaps,
    y,
    own,
    above,
    stepped,
    @cells[start - lanes..][..stride + lanes],
    @line(y),
  )
}

inline fn Clearances.finish_row(edit self, y: Size, edit greatest: [u16; lanes]) {
  proved require @stride == @width + lanes
  claim @width == old @width and @stride == old @stride and @cells.size == old @cells.size
  claim every x in 0..@width {
    @at(x, y) == min((old self).at(x, y), one_step_from((old self).line(y + 1), x))
  }

  claim every i in 0..@cells.size {
    if not (@first(y) <= i < @first(y) + @width) { @cells[i] == (old @cells)[i] }
  }

  claim every x in 0..@width { @at(x, y) <= greatest[x % lanes] }
  claim every k in 0..lanes { greatest[k] >= (old greatest)[k] }

  (width, start) = (@width, @row_start(y))
  @cells.edit_split(start + width, (edit earlier, edit later) => {
    step_up(later[lanes - 1..][..width + 2], edit earlier[start..], edit greatest)
  })
}

// Measures the rows from `top` on, and returns their greatest clearance.
pub simd fn Clearances.measure(edit self, gaps: Gaps, top: Size) -> u16 {
  require min(group * gaps.groups, gaps.rows) <= longest_short_side
  claim @width == group * gaps.groups

  // Each cell's clearance is its distance from the nearest gap.
  claim every y in top..gaps.rows {
    every x in 0..@width { gaps.is_at(x, y, @at(x, y)) and @at(x, y) <= result }
  }

  @start(group * gaps.groups, gaps.rows)
  proof border_row(gaps, -1, @line(-1))
  for y in 0..gaps.rows {
    invariant @fits(gaps) and @cells[@first(y) - 1] == 0
    invariant every done in -1..y { is_row_from_above(gaps, done, @line(done)) }
    invariant every i in @first(gaps.rows)..@first(gaps.rows + 1) { @cells[i] == 0 }

    spec was = self
    @add_row(gaps, y)
    prove every done in -1..y { @line(done) == was.line(done) } by { rows_apart(self, done, y) }
    proof rows_apart(self, y, gaps.rows)
  }

  proof border_row(gaps, gaps.rows, @line(gaps.rows))

  var greatest = [u16(0); lanes]
  for y in reverse top..gaps.rows {
    invariant @fits(gaps)
    invariant every left in 0..y { is_row_from_above(gaps, left, @line(left)) }
    invariant every done in y..gaps.rows + 1 { is_row(gaps, done, @line(done)) }
    invariant every done in y..gaps.rows { is_under(@line(done), greatest) }

    spec was = self
    @finish_row(y, edit greatest)
    proof rows_apart(self, y, gaps.rows)
    proof row_from_below(gaps, y, was.line(y), was.line(y + 1), @line(y))
    prove every left in 0..y { @line(left) == was.line(left) } by { rows_apart(self, left, y) }
    prove every done in y + 1..gaps.rows + 1 { @line(done) == was.line(done) } by {
      rows_apart(self, y, done)
    }
  }

  prove every y in top..gaps.rows {
    every x in 0..@width {
      gaps.is_at(x, y, @at(x, y)) and @at(x, y) <= greatest[x % lanes]
    }
  } by {
    cells_of_row(self, gaps, y, greatest)
  }

  greatest.max() else 0
}
