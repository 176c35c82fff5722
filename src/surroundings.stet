// Compares each cell with the averages of a small and a large square around it. A table of running
// sums makes a square of any size cost four reads.
import masks
import ./clearance { group }
import ./grid { CellSize }
import ./height
import ./landform { Relief, Standing }

// In cells. The square reaches this far on each side.
pub type Radius = Int where it >= 1, "has to be at least 1"

// How far a cell has to be from a square's average, as a percentage of the square's radius.
pub type Prominence = F64 where 0.0 <= it <= 100.0, "has to be from 0 to 100 percent"

// `flat_below` is a steepness.
pub data Rules { small: Radius, large: Radius, prominence: Prominence, flat_below: u16 }
  where small <= large

const lanes = 8
const middle = lanes / 2

// The entry for a cell is the sum of the heights from the rectangle's north-west corner to that
// cell. There are zeros above the first row and before each row. Missing cells are added like any
// other. No square that's asked for holds one, so they cancel.
//
// Nothing here can wrap, since 2^31 heights of 32 bits add up to less than 2^63.
pub type Sums { rows: Size, stride: u32, entries: List<Int> }

pub fn Sums.new() -> Sums { Sums { rows: 0, stride: 0, entries: [] } }

// Starts on a rectangle. Give it its rows by `add_row`, from the top.
pub fn Sums.start(edit self, width: Size, rows: Size) {
  (@rows, @stride) = (rows, u32(lanes + width))
  @entries.grow_to((rows + 1) * @stride + lanes, 0)
  @entries[..@stride].fill(0)
}

// Adds to each lane the one that's `distance` before it.
inline fn add_earlier(row: [Int; lanes], distance: Int) -> [Int; lanes] {
  var sums = row
  for k in 0..lanes {
    sums[k] = row[k] +% if k >= distance { row[k - distance] } else { 0 }
  }

  sums
}

pub inline fn Sums.add_row(edit self, y: Int, heights: [i32]) {
  require heights.size == @stride - lanes

  stride = Int(@stride)
  @entries[y * stride..].edit_split(stride, (edit earlier, edit later) => {
    for k in 0..lanes { later[k] = 0 }
    above = earlier[lanes..][..heights.size]
    edit row = later[lanes..][..heights.size]
    var before = [0; lanes], x: Size = 0
    while x + lanes <= heights.size {
      var cells = [0; lanes]
      for k in 0..lanes { cells[k] = Int(heights[x + k]) }
      along = add_earlier(add_earlier(add_earlier(cells, 1), 2), 4)
      for k in 0..lanes { row[x + k] = above[x + k] +% before[k] +% along[k] }
      for k in 0..lanes { before[k] = before[k] +% along[lanes - 1] }
      x += lanes
    }
  })
}

const batch = 16

// Returns the entry that's just north-west of the square around the entry `center`. The square is
// inside the rectangle, so this doesn't wrap, and a wrong entry would be caught when it's read.
inline fn Sums.corner(self, center: u32, radius: u16) -> u32 {
  center -% (u32(radius) + 1) *% (@stride +% 1)
}

// Returns the sums of a batch of squares, given the first one's corner, that have the same radius.
inline fn Sums.of_equal_squares<count>(self, corner: u32, radius: u16) -> [Int; count] {
  side = 2 * Int(radius) + 1
  drop = side * Int(@stride)
  span = @entries[corner..Int(corner) + drop + side + count]
  var sums = [0; count]
  for k in 0..count {
    sums[k] = (span[drop + side + k] -% span[drop + k]) -% (span[side + k] -% span[k])
  }

  sums
}

inline fn Sums.of_square(self, corner: u32, side: u16) -> Int {
  (north, south) = (Int(corner), Int(corner) + Int(side) * Int(@stride))
  (@entries[south + side] -% @entries[south]) -% (@entries[north + side] -% @entries[north])
}

// The rules, fitted to one grid. `large` is the largest radius that's asked for and fits in it, and
// `rise` is the millimeters that make a ridge or a valley, for each cell of a radius.
pub data Squares { small: u16, large: u16, rise: F64 }

pub fn Squares.new(rules: Rules, shorter_side: grid.Side, cell_size: CellSize) -> Squares {
  large = min(rules.large, (shorter_side - 1) / 2)
  Squares {
    small: u16(min(rules.small, large)),
    large: u16(large),
    rise: rules.prominence * 10.0 * cell_size,
  }
}

inline fn cells_within(radius: u16) -> i32 {
  side = 2 * i32(radius) + 1
  side *% side  // A square that fits in a grid has under 2^31 cells.
}

// Returns how far from a square's average a cell has to be, in millimeters. Under one may be only
// rounding, and no heights differ by more than the upper limit.
inline fn Squares.margin(self, radius: u16) -> i32 {
  millimeters = @rise * F64(radius)
  i32((millimeters + 0.5).to_int_clamped(1, height.max_millimeters + 1))
}

// Compares a batch of cells with squares whose sums and radii are given. Both sides are multiplied
// by the number of cells in the square, which keeps them exact.
inline fn Squares.compare(
  self,
  heights: [i32],
  sums: [Int; batch],
  radius: fn(Int) -> u16,
) -> (u16, u16) {
  require heights.size == batch

  var excess = [0; batch], margin = [0; batch]
  for k in 0..batch {
    excess[k] = Int(heights[k]) * Int(cells_within(radius(k))) -% sums[k]
  }

  for k in 0..batch {
    margin[k] = Int(@margin(radius(k))) * Int(cells_within(radius(k)))
  }

  (
    masks.bitmask_x16(k => excess[k] > margin[k]),
    masks.bitmask_x16(k => excess[k] < 0 -% margin[k]),
  )
}

// Fills `out` for the groups of cells from (`x`, `y`) on. A square shrinks until it's complete, so
// near missing data each cell has its own, which has to be looked up singly.
pub simd fn Sums.judge_row(
  self,
  x: Int,
  y: Int,
  heights: [i32],
  clearances: [u16],
  squares: Squares,
  edit out: [Relief],
) {
  require heights.size == group * out.size, clearances.size == heights.size

  has_small = squares.small < y < @rows - 1 - squares.small
  var radii = [u16(0); group], sides = [u16(0); group], corners = [u32(0); group], sums = [0; group]
  for at in 0..out.size {
    (cells, room) = (heights.chunk(at, group), clearances.chunk(at, group))
    known = masks.bitmask_x64(k => room[k] >= 2)
    var small = Standing { above: 0, below: 0 }, large = Standing { above: 0, below: 0 }
    if known != 0 {
      center = u32((y + 1) * @stride + lanes + x + group * at)
      for k in 0..group { radii[k] = min(room[k].saturating_sub(1), squares.large) }
      for k in 0..group { sides[k] = radii[k] +% radii[k] +% 1 }
      for k in 0..group { corners[k] = @corner(center +% u32(k), radii[k]) }

      // Each vector of cells is given the radius of its middle one, and those that differ are
      // mended.
      for first in 0..group by lanes {
        same = @of_equal_squares<lanes>(corners[first + middle] -% middle, radii[first + middle])
        for k in 0..lanes { sums[first + k] = same[k] }
      }

      var others = masks.bitmask_x64(k => radii[k] != radii[k - k % lanes + middle]) & known
      while others != 0 {
        k = others.trailing_zeros()
        sums[k] = @of_square(corners[k], sides[k])
        others &= others - 1
      }

      for first in 0..group by batch {
        var these = [0; batch]
        for k in 0..batch { these[k] = sums[first + k] }
        (above, below) = squares.compare(cells[first..][..batch], these, k => radii[first + k])
        large.above |= u64(above) << first
        large.below |= u64(below) << first
      }

      // Where the large square has shrunk as far, the two are the same.
      roomy = masks.bitmask_x64(k => radii[k] > squares.small)
      if has_small and roomy != 0 {
        for first in 0..group by batch {
          these =
            @of_equal_squares<batch>(@corner(center + u32(first), squares.small), squares.small)
          (above, below) = squares.compare(cells[first..][..batch], these, _ => squares.small)
          small.above |= u64(above) << first & roomy
          small.below |= u64(below) << first & roomy
        }
      }
    }

    out[at] = Relief.of(known, small, large)
  }
}
