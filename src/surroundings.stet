// Compares each cell with the averages of a small and a large square around it. A table of running
// sums makes a square of any size cost four reads.
import ./grid { CellSize, Side }
import ./height
import ./landform { Landform, Standing }

// In cells. The square reaches this far on each side.
pub type Radius = Int where it >= 1, "has to be at least 1"

// How far a cell has to be from a square's average, as a percentage of the square's radius.
pub type Prominence = F64 where 0.0 <= it <= 100.0, "has to be from 0 to 100 percent"

// `flat_below` is a steepness.
pub data Rules { small: Radius, large: Radius, prominence: Prominence, flat_below: u16 }
  where small <= large

// Entry (x, y) is the sum of the heights that are north and west of that corner.
pub type Sums { stride: Size, entries: List<Int> }

// Missing cells are added like any other. No square that's asked for holds one, so they cancel.
pub simd fn Sums.new(heights: [i32], width: Side) -> Sums {
  require heights.size % width == 0, heights.size <= grid.max_cells

  (stride, rows) = (width + 1, heights.size / width)
  var entries = List.filled(stride * (rows + 1), 0)
  for y in 0..rows {
    at = (y + 1) * stride + 1
    add_row(heights.chunk(y, width), entries[at - stride..at][..width], edit entries[at..][..width])
  }

  Sums { stride, entries }
}

// This and `standing` can't wrap, since 2^31 heights of 32 bits add up to less than 2^63.
inline fn add_row(heights: [i32], above: [Int], edit out: [Int]) {
  require above.size == heights.size, out.size == heights.size

  var along = 0
  for x, cell in heights {
    along = along +% Int(cell)
    out[x] = above[x] +% along
  }
}

// A square of one radius, with its number of cells and its `Standing.margin`.
pub data Square { radius: Size, cells: i32, margin: Int }

// Returns a square for each radius from 0 to `largest`.
pub fn squares(largest: Size, prominence: Prominence, cell_size: CellSize) -> List<Square> {
  List.filled_by(largest + 1, radius => {
    cells = (2 * radius + 1) * (2 * radius + 1)

    // Under a millimeter may be only rounding, and no heights differ by more than the upper limit.
    millimeters = (prominence * 10.0 * cell_size * F64(radius)).round()
      .to_int_clamped(1, height.max_millimeters + 1)
    Square { radius, cells: i32(cells), margin: millimeters * cells }
  })
}

// The sums at the four corners of each square in a run of cells along a row.
data Corners { north_west: [Int], north_east: [Int], south_west: [Int], south_east: [Int] }

inline fn Sums.corners(self, x: Int, y: Int, count: Size, square: Square) -> Corners {
  side = 2 * square.radius + 1
  north = (y - square.radius) * @stride + x - square.radius
  south = north + side * @stride
  Corners {
    north_west: @entries[north..][..count],
    north_east: @entries[north + side..][..count],
    south_west: @entries[south..][..count],
    south_east: @entries[south + side..][..count],
  }
}

inline fn Corners.standing(self, at: Int, cell: i32, square: Square) -> Standing {
  sum = (@south_east[at] -% @south_west[at]) -% (@north_east[at] -% @north_west[at])
  Standing { excess: Int(cell) * Int(square.cells) -% sum, margin: square.margin }
}

// One row of the grid. `y` is its number among the rows that were summed.
pub data Row { y: Size, heights: [i32], clearances: [u16], steepness: [u16] }

// Names the cells from `x` on, all by the same two squares.
inline fn name_run(
  sums: Sums,
  row: Row,
  x: Int,
  small: Square,
  large: Square,
  flat_below: u16,
  edit out: [Landform],
) {
  count = out.size
  (near, wide) = (sums.corners(x, row.y, count, small), sums.corners(x, row.y, count, large))
  (heights, clearances) = (row.heights[x..][..count], row.clearances[x..][..count])
  steepness = row.steepness[x..][..count]
  for at in 0..count {
    out[at] = landform.name(
      clearances[at],
      near.standing(at, heights[at], small),
      wide.standing(at, heights[at], large),
      steepness[at] < flat_below,
    )
  }
}

// Names a row's cells. `sizes` has every square that may fit, up to the large one. A square shrinks
// until it's complete, so the row is split into runs of cells that have room for the same squares.
pub simd fn name_row(sums: Sums, row: Row, sizes: [Square], rules: Rules, edit out: [Landform]) {
  require out.size == row.clearances.size

  full = u16(sizes.size)  // This much clearance has room for the largest.
  var x = 0
  while x < out.size {
    room = min(row.clearances[x], full)
    count = row.clearances[x..].find_where(other => min(other, full) != room) else out.size - x
    if room == 0 {
      out[x..x + count].fill(:unknown)
    } else {
      radius = Int(room) - 1
      (small, large) = (sizes[min(radius, rules.small)], sizes[radius])
      name_run(sums, row, x, small, large, rules.flat_below, edit out[x..x + count])
    }

    x += count
  }
}
