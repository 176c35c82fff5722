// Compares each cell with the averages of a small and a large square around it.
import masks
import ./clearance { group }
import ./grid { CellSize }
import ./height
import ./landform { Relief, Standing }
import ./sums { Sums, Total }

// In cells. The square reaches this far on each side.
pub type Radius = Int where it >= 1, "has to be at least 1"

// How far a cell has to be from a square's average, as a percentage of the square's radius.
pub type Prominence = F64 where 0.0 <= it <= 100.0, "has to be from 0 to 100 percent"

// `flat_below` is a steepness.
pub data Rules { small: Radius, large: Radius, prominence: Prominence, flat_below: u16 }
  where small <= large

// The rules, fitted to some ground. `large` is the largest radius that's asked for and fits there,
// `rise` is the millimeters that make a ridge or a valley for each cell of a radius, and no two of
// its heights differ by as much as `spread`.
pub data Squares { small: u16, large: u16, rise: F64, spread: i32 }
  where small <= large, spread >= 1

pub fn Squares.new(rules: Rules, shorter_side: grid.Side, cell_size: CellSize) -> Squares {
  large = min(rules.large, (shorter_side - 1) / 2)
  Squares {
    small: u16(min(rules.small, large)),
    large: u16(large),
    rise: rules.prominence * 10.0 * cell_size,
    spread: height.max_millimeters * 2 + 1,
  }
}

// Fits them to a part of the ground, where no square is larger than `radius`.
pub fn Squares.within(self, radius: u16, spread: i32) -> Squares {
  Squares { ..self, small: min(@small, radius), large: min(@large, radius), spread }
}

// Returns whether 32 bits are enough to compare any cell with any of its squares.
pub fn Squares.are_narrow(self) -> Bool {
  Int(@spread) * Int(area(side_of(@large))) <= i32.max_value()
}

// A square that fits in a grid has under 2^31 cells, so this doesn't wrap.
inline fn area(side: u16) -> i32 { i32(side) *% i32(side) }

inline fn side_of(radius: u16) -> u16 { radius +% radius +% 1 }

// Returns how far from a square's average a cell has to be, to the nearest millimeter. Under one
// may be only rounding, and past the spread it makes no difference.
inline fn Squares.margin(self, radius: u16) -> i32 {
  min(i32((@rise * F64(radius) + 0.5).to_int_clamped(1, height.max_millimeters + 1)), @spread)
}

const batch = 16

// Compares a group of cells with squares whose sums and sides are given. Both sides of the
// comparison are multiplied by the number of cells in the square, which keeps them exact.
inline fn Squares.compare<T: Total>(
  self,
  heights: [i32],
  sums: [T; group],
  side: fn(Int) -> u16,
) -> Standing {
  require heights.size == group

  var standing = Standing { above: 0, below: 0 }
  for first in 0..group by batch {
    var excess = [T.from(0); batch], margin = [T.from(0); batch]
    for k in 0..batch {
      excess[k] = T.product(heights[first + k], area(side(first + k))).minus(sums[first + k])
    }

    var radii = [u16(0); batch], millimeters = [i32(0); batch]
    for k in 0..batch { radii[k] = side(first + k) >> 1 }
    for k in 0..batch { millimeters[k] = @margin(radii[k]) }
    for k in 0..batch { margin[k] = T.product(millimeters[k], area(side(first + k))) }

    standing.above |= u64(masks.bitmask_x16(k => excess[k] > margin[k])) << first
    standing.below |= u64(masks.bitmask_x16(k => excess[k] < T.from(0).minus(margin[k]))) << first
  }

  standing
}

// The large squares of a group of cells
pub type Large<T: Total> { sides: [u16; group], corners: [u32; group], sums: [T; group] }

const lanes = 8
const middle = lanes / 2

// A square shrinks until it's complete, so near missing data each cell has its own. Each vector of
// cells is given the square of its middle one, and those that differ are then looked up singly.
inline fn Large.look_up(edit self, totals: Sums<T>) {
  for first in 0..group by lanes {
    same =
      totals.of_equal_squares<lanes>(@corners[first + middle] -% middle, @sides[first + middle])
    for k in 0..lanes { @sums[first + k] = same[k] }
  }

  var others = masks.bitmask_x64(k => @sides[k] != @sides[k - k % lanes + middle])
  while others != 0 {
    k = others.trailing_zeros()
    @sums[k] = totals.of_square(@corners[k], @sides[k])
    others &= others - 1
  }
}

// Fills `out` for the groups of cells from (`x`, `y`) on. Each step goes along the whole row before
// the next, since a vector is slow to read back in other pieces than it was just written in.
pub simd fn judge_row<T: Total>(
  totals: Sums<T>,
  x: Size,
  y: Size,
  heights: [i32],
  clearances: [u16],
  squares: Squares,
  edit scratch: List<Large<T>>,
  edit out: [Relief],
) {
  require heights.size == group * out.size, clearances.size == heights.size

  if scratch.size < out.size {
    scratch.grow_to(out.size, Large {
      sides: [0; group],
      corners: [0; group],
      sums: [T.from(0); group],
    })
  }

  center = totals.place(x, y)
  for at, edit large in scratch[..out.size] {
    (room, first) = (clearances.chunk(at, group), center +% u32.wrap(group * at))
    var radii = [u16(0); group], sides = [u16(0); group], corners = [u32(0); group]
    for k in 0..group { radii[k] = min(room[k].saturating_sub(1), squares.large) }
    for k in 0..group { sides[k] = side_of(radii[k]) }
    for k in 0..group { corners[k] = totals.corner(first +% u32(k), radii[k]) }
    (large.sides, large.corners) = (sides, corners)
  }

  for edit large in scratch[..out.size] {
    if masks.bitmask_x64(k => large.sides[k] > 1) != 0 { large.look_up(totals) }
  }

  small_side = side_of(squares.small)
  has_small = squares.small < y < totals.rows - 1 - squares.small
  for at, large in scratch[..out.size] {
    cells = heights.chunk(at, group)
    known = masks.bitmask_x64(k => large.sides[k] > 1)
    var near = Standing { above: 0, below: 0 }, wide = Standing { above: 0, below: 0 }
    if known != 0 {
      wide = squares.compare(cells, large.sums, k => large.sides[k])
    }

    // Where the large square has shrunk as far as the small one, the two are the same.
    roomy = masks.bitmask_x64(k => large.sides[k] > small_side)
    if has_small and roomy != 0 {
      corner = totals.corner(center +% u32.wrap(group * at), squares.small)
      all = squares.compare(
        cells,
        totals.of_equal_squares<group>(corner, small_side),
        _ => small_side,
      )
      near = Standing { above: all.above & roomy, below: all.below & roomy }
    }

    out[at] = Relief.of(known, near, wide)
  }
}
