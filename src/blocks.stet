// Averages square blocks of cells, to make a grid of larger ones.
import parallel
import ./grid { CellSize, Grid, Side, missing }
import ./packed { Packed }

// The cells along each side of a block
pub type Factor = Int where 1 <= it <= 100, "has to be from 1 to 100"

// These are about the columns from `west` up to `end`.
spec fn row_sum(row: [i32], west: Int, end: Int) -> Int {
  range_list(west, end).sum(x => Int(row.get(x) else 0))
}

spec fn is_known(row: [i32], west: Int, end: Int) -> Bool {
  every x in west..end { row.get(x) != missing }
}

// Returns the height of the block that starts at column `west` of its rows.
inline fn block_height(rows: [List<i32>], west: Size, factor: Factor) -> i32 {
  require rows.size == factor

  // No gap is covered up, and none is made.
  claim (result != missing) == every row in rows { is_known(row, west, west + factor) }

  // The mean is right to the nearest millimeter, and a half goes up.
  spec total = rows.sum(row => row_sum(row, west, west + factor))
  spec area = factor * factor
  claim result == missing or -area < 2 * (result * area - total) <= area

  end = west + factor
  var sum = 0
  for y, row in rows {
    invariant sum == rows[..y].sum(done => row_sum(done, west, end))
    invariant sum >= y * factor * (missing + 1)  // So a mean can't be taken for a gap.

    for x, cell in row[west..end] {
      invariant sum
        == rows[..y].sum(done => row_sum(done, west, end)) + row_sum(row, west, west + x)
      invariant sum >= (y * factor + x) * (missing + 1) and is_known(row, west, west + x)

      if cell == missing { return missing }
      sum += Int(cell)
    }
  }

  cells = factor * factor
  i32((2 * sum + cells).floor_div(2 * cells))
}

// Returns the heights of the blocks from number `first` up to `end`, which may be in several rows.
fn heights_of(fine: Grid, factor: Factor, first: Size, end: Size) -> List<i32> {
  width = fine.width / factor
  var heights = List<i32>(), rows = List.filled(factor, List<i32>())
  while first + heights.size < end {
    next = first + heights.size
    (x, y) = (next % width, next / width)
    count = min(width - x, end - next)
    for at, edit row in rows {
      row.grow_to(count * factor, 0)
      fine.unpack(x * factor, y * factor + at, edit row[..count * factor])
    }

    for at in 0..count { heights.push(block_height(rows, at * factor, factor)) }
  }

  heights
}

// Returns a grid with a cell for each whole block, from the north-west corner on. A core takes
// `cells_at_once` of the fine cells at a time, and the answer is the same for any number.
pub fn average(
  fine: Grid,
  factor: Factor,
  cell_size: CellSize,
  cells_at_once: Side = packed.max_size,
) -> Grid {
  require factor <= min(fine.width, fine.rows), cells_at_once <= packed.max_size

  (width, rows) = (fine.width / factor, fine.rows / factor)
  (count, step) = (width * rows, cells_at_once.ceil_div(factor * factor))
  stretches = parallel.filled_by(count.ceil_div(step), at => {
    var scratch = List<u8>()
    Packed(heights_of(fine, factor, at * step, min((at + 1) * step, count)), edit scratch)
  })

  Grid(width, rows, cell_size, fine.step, stretches)
}
