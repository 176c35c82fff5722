// How far each cell of a rectangle is from missing data, in steps that may be diagonal. Everything
// beyond the border counts as missing, so the square of radius `clearance - 1` around a cell is
// complete. A missing cell has a clearance of 0, and a cell beside one has 1.
import masks

const lanes = 32

// Rows are handled in groups of this many cells. Those past the border have to be given as missing.
pub const group = 64

// The rows are `stride` apart, with zeros all around them. A grid's shorter side is under 50,000
// cells, so no clearance comes near the end of a u16.
pub type Clearances { width: Size, stride: Size, cells: List<u16> }

pub fn Clearances.new() -> Clearances { Clearances { width: 0, stride: 0, cells: [] } }

// Starts on a rectangle. Give it its rows by `add_row` from the top, and then call `finish`.
pub fn Clearances.start(edit self, width: Size, rows: Size) {
  require width % group == 0

  (@width, @stride) = (width, width + lanes)
  @cells.grow_to((rows + 2) * @stride + lanes, 0)
  @cells[..@stride + lanes].fill(0)
  @cells[(rows + 1) * @stride + lanes..][..@stride].fill(0)
}

inline fn Clearances.row_start(self, y: Int) -> Int { (y + 1) * @stride + lanes }

pub inline fn Clearances.row(self, y: Int) -> [u16] { @cells[@row_start(y)..][..@width] }

// No cell is more than one step farther than a cell that touches it. `next` is a neighboring row,
// from one cell before the lanes.
inline fn steps_from(next: [u16]) -> [u16; lanes] {
  require next.size == lanes + 2

  var steps = [u16(0); lanes]
  for k in 0..lanes { steps[k] = min(min(next[k], next[k + 1]), next[k + 2]) +% 1 }
  steps
}

// These lower the cells on one side of a gap to their distance from it. Neighbors differ by at most
// one, so once a cell is low enough, so are those beyond it. The zeros around the row end the
// loops.
inline fn lower_after(edit cells: [u16], gap: Int) {
  var distance: u16 = 1
  loop {
    edit near = cells[gap + distance..][..lanes]
    is_done = near[lanes - 1] < distance + lanes
    for k in 0..lanes { near[k] = min(near[k], distance +% u16(k)) }
    if is_done { return }
    distance += lanes
  }
}

inline fn lower_before(edit cells: [u16], gap: Int) {
  var distance: u16 = lanes
  loop {
    edit near = cells[gap - distance..][..lanes]
    is_done = near[0] <= distance
    for k in 0..lanes { near[k] = min(near[k], distance -% u16(k)) }
    if is_done { return }
    distance += lanes
  }
}

// `gaps_in` returns a bit for each missing cell of the group that starts at a column.
pub inline fn Clearances.add_row(edit self, y: Int, gaps_in: fn(Int) -> u64) {
  (width, stride, start) = (@width, @stride, @row_start(y))
  @cells.edit_split(start - 1, (edit earlier, edit later) => {
    above = earlier[start - 1 - stride..][..width + 2]
    edit row = later[1..][..stride]
    for x in 0..width by lanes {
      steps = steps_from(above[x..][..lanes + 2])
      edit out = row[x..][..lanes]
      for k in 0..lanes { out[k] = steps[k] }
    }

    for k in 0..lanes { row[width + k] = 0 }
  })

  edit padded = @cells[start - lanes..][..stride + lanes]
  for x in 0..width by group {
    gaps = gaps_in(x)
    if gaps == 0 { continue }
    edit cells = padded[lanes + x..][..group]
    for k in 0..group {
      cells[k] = if (gaps >> k) & 1 == 1 { 0 } else { cells[k] }
    }

    var firsts = gaps & ~(gaps <<% 1), lasts = gaps & ~(gaps >> 1)
    while firsts != 0 {
      lower_before(edit padded, lanes + x + masks.first_set_bit(firsts))
      lower_after(edit padded, lanes + x + masks.first_set_bit(lasts))
      (firsts, lasts) = (masks.clear_first_set_bit(firsts), masks.clear_first_set_bit(lasts))
    }
  }
}

// Takes in the gaps below each row, and returns the greatest clearance. The rows above `top` are
// left unfinished.
pub simd fn Clearances.finish(edit self, top: Int, rows: Size) -> u16 {
  width = @width
  var greatest = [u16(0); lanes]
  for y in reverse top..rows {
    start = @row_start(y)
    @cells.edit_split(start + width, (edit earlier, edit later) => {
      below = later[lanes - 1..][..width + 2]
      edit row = earlier[start..][..width]
      for x in 0..width by lanes {
        steps = steps_from(below[x..][..lanes + 2])
        edit out = row[x..][..lanes]
        for k in 0..lanes { out[k] = min(out[k], steps[k]) }
        for k in 0..lanes { greatest[k] = max(greatest[k], out[k]) }
      }
    })
  }

  greatest.max() else 0
}
