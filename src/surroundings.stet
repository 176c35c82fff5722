// Compares each cell with the averages of a small and a large square around it.
import masks
import ./clearance { group }
import ./grid { CellSize }
import ./ground {
  Ground, Plane, is_average, is_inside, is_near_average, shrinks_further, shrinks_to_fit,
}
import ./height
import ./landform { Landform, Relief, Standing, Verdict }
import ./steps { Step }
import ./sums { Sums, Total, stands_for }

part proofs/surroundings

// In cells. The square reaches this far on each side.
pub type Radius = Int where it >= 1, "has to be at least 1"

// How far a cell has to be from a square's average, as a percentage of the square's radius.
pub type Prominence = F64 where 0.0 <= it <= 100.0, "has to be from 0 to 100 percent"

// `flat_below` is a steepness.
pub data Rules { small: Radius, large: Radius, prominence: Prominence, flat_below: u16 }
  where small <= large

// A square that fits in a grid has under 2^31 cells.
const max_radius = 23_169

// The rules, fitted to some ground. `large` is the largest radius that's asked for and fits there,
// `rise` is the millimeters that make a ridge or a valley for each cell of a radius, `step` is the
// grid's, and no two of its heights differ by as much as `spread`.
pub data Squares { small: u16, large: u16, rise: F64, step: Step, spread: i32 }
  where small <= large <= max_radius, spread >= 1

pub fn Squares.new(
  rules: Rules,
  shorter_side: grid.Side,
  cell_size: CellSize,
  step: Step,
) -> Squares {
  require shorter_side * shorter_side <= grid.max_cells

  // A radius is as it was asked for, unless its square is wider than the grid.
  claim result.small == min(rules.small, (shorter_side - 1) / 2)
  claim result.large == min(rules.large, (shorter_side - 1) / 2)
  claim result.step == step

  large = min(rules.large, (shorter_side - 1) / 2)
  Squares {
    small: u16(min(rules.small, large)),
    large: u16(large),
    rise: rules.prominence * 10.0 * cell_size,
    step,
    spread: height.max_millimeters * 2 + 1,
  }
}

// Fits them to a part of the ground, where no square is larger than `radius`.
pub fn Squares.within(self, radius: u16, spread: i32) -> Squares {
  require spread >= 1
  claim result.spread == spread and result.large <= radius

  Squares { ..self, small: min(@small, radius), large: min(@large, radius), spread }
}

// That changes the names of no cells whose squares were that small anyway.
pub proof fn fitting_changes_no_name(
  squares: Squares,
  fitted: Squares,
  ground: Ground,
  x: Int,
  y: Int,
  clearance: Int,
  radius: u16,
) {
  require identical(fitted, squares.within(radius, fitted.spread))
  require ground.has_clearance(x, y, clearance), clearance <= Int(radius) + 1
  claim every is_gentle: Bool {
    fitted.name(ground, x, y, is_gentle) == squares.name(ground, x, y, is_gentle)
  }

  shrinks_to_fit(ground, x, y, clearance, squares.small)
  shrinks_to_fit(ground, x, y, clearance, squares.large)
  shrinks_to_fit(ground, x, y, clearance, fitted.large)
}

// How a cell stands to the average of its square, once that has shrunk until it's complete. It has
// to be more than a margin away, which is `rise` for each cell of the radius, in whole millimeters,
// and at least a step. The margin stops at a size that no two heights differ by.
pub spec fn Squares.verdict(self, ground: Ground, x: Int, y: Int, wanted: u16) -> Verdict {
  opaque
  radius = ground.shrunk(x, y, wanted)
  cells = (2 * radius + 1) * (2 * radius + 1)
  excess = Int(ground.height(x, y)) * cells - ground.square_sum(x, y, radius)
  asked = (@rise * F64(u16.wrap(radius)) + 0.5).to_int_clamped(0, height.max_millimeters + 1)
  margin = max(asked, Int(@step)) * cells
  if excess > margin { :above } else if excess < -margin { :below } else { :within }
}

// A cell is known if it has room for a square.
pub spec fn Squares.name(self, ground: Ground, x: Int, y: Int, is_gentle: Bool) -> Landform {
  landform.rule(
    ground.shrunk(x, y, @large) >= 1,
    @verdict(ground, x, y, @small),
    @verdict(ground, x, y, @large),
    is_gentle,
  )
}

// A cell is unknown exactly when it's under two steps from missing data. A grid that's too thin
// for a radius of 1 has only unknown cells.
pub proof fn is_unknown_by_gaps(squares: Squares, ground: Ground, x: Int, y: Int, is_gentle: Bool) {
  spec is_by_a_gap = any row in y - 1..y + 2 {
    any column in x - 1..x + 2 { ground.height(column, row) == grid.missing }
  }

  claim (squares.name(ground, x, y, is_gentle) == :unknown) == (is_by_a_gap or squares.large == 0)

  if squares.large > 0 { shrinks_further(ground, x, y, 1, squares.large) }
}

// An even hillside has no ridge or valley, whatever its gaps, and though its heights were rounded
// to the grid's step.
pub proof fn hillside_is_even(
  squares: Squares,
  ground: Ground,
  plane: Plane,
  x: Int,
  y: Int,
  is_gentle: Bool,
) {
  require ground.follows(plane, squares.step)
  claim squares.name(ground, x, y, is_gentle) is not :ridge | :valley

  is_within_margin(squares, ground, plane, x, y, squares.small)
  is_within_margin(squares, ground, plane, x, y, squares.large)  // Neither square says so.
}

// Whether `relief` has the right names for the group of cells from (`x`, `y`) on
pub spec fn Squares.are_named(self, ground: Ground, x: Int, y: Int, relief: Relief) -> Bool {
  opaque
  every k in 0..group {
    every is_gentle: Bool {
      relief.name(k, is_gentle) == @name(ground, x + k, y, is_gentle)
    }
  }
}

// Whether a number that wraps at `modulus` can hold the spread times the cells of any square
pub spec fn Squares.fit(self, modulus: Int) -> Bool {
  Int(@spread) * (2 * Int(@large) + 1) * (2 * Int(@large) + 1) < modulus / 2
}

// Whether the sums reach far enough below row `y`, and are wide enough for this ground
pub spec fn Squares.are_ready<T: Total>(self, totals: Sums<T>, ground: Ground, y: Int) -> Bool {
  totals.covers(ground)
    and totals.summed >= min(y + @large + 1, ground.rows)
    and (@large == 0 or ground.is_within(@spread))
    and @fit(T.modulus())
}

// Returns whether 32 bits are enough to compare any cell with any of its squares.
pub fn Squares.are_narrow(self) -> Bool {
  claim result == @fit(1 << 32)

  Int(@spread) * Int(area(side_of(@large))) <= i32.max_value()
}

// Otherwise 64 bits are.
pub proof fn are_never_too_wide(squares: Squares) { claim squares.fit(1 << 64) }

// Neither of these wraps, up to `max_radius`.
inline fn area(side: u16) -> i32 { i32(side) *% i32(side) }
inline fn side_of(radius: u16) -> u16 { radius +% radius +% 1 }

// Returns how far from a square's average a cell has to be, to the nearest millimeter. A step or
// less may be only rounding, and past the spread it makes no difference.
inline fn Squares.margin(self, radius: u16) -> i32 {
  asked = i32((@rise * F64(radius) + 0.5).to_int_clamped(0, height.max_millimeters + 1))
  min(max(asked, @step), @spread)
}

const batch = 16

// Compares a group of cells with squares whose sums and sides are given. Both sides of the
// comparison are multiplied by the number of cells in the square, which keeps them exact.
inline fn Squares.compare<T: Total>(
  self,
  heights: [i32],
  sums: [T; group],
  side: fn(Int) -> u16,
) -> Standing {
  require heights.size == group
  claim every k in 0..group { @marks(result, k, heights[k], sums[k], side(k)) }

  var standing = Standing { above: 0, below: 0 }
  for first in 0..group by batch {
    invariant every k in 0..first { @marks(standing, k, heights[k], sums[k], side(k)) }
    invariant every k in first..group {
      not has_bit(standing.above, k) and not has_bit(standing.below, k)
    }

    var excess = [T.from(0); batch], margin = [T.from(0); batch]
    for k in 0..batch {
      excess[k] = T.product(heights[first + k], area(side(first + k))).minus(sums[first + k])
    }

    var radii = [u16(0); batch], millimeters = [i32(0); batch]
    for k in 0..batch { radii[k] = side(first + k) >> 1 }
    for k in 0..batch { millimeters[k] = @margin(radii[k]) }
    for k in 0..batch { margin[k] = T.product(millimeters[k], area(side(first + k))) }

    above = masks.bitmask_x16(k => excess[k] > margin[k])
    below = masks.bitmask_x16(k => excess[k] < T.from(0).minus(margin[k]))
    proof adds_batch(standing.above, above, first)
    proof adds_batch(standing.below, below, first)
    standing.above |= u64(above) << first
    standing.below |= u64(below) << first
  }

  standing
}

// The large squares of a group of cells
pub type Large<T: Total> { sides: [u16; group], corners: [u32; group], sums: [T; group] }

const lanes = 8
const middle = lanes / 2

// A square shrinks until it's complete, so near missing data each cell has its own. Each vector of
// cells is given the square of its middle one, and those that differ are then looked up singly.
inline fn Large.look_up(edit self, totals: Sums<T>) {
  proved require @are_in_step()
  claim @sides == old @sides and @corners == old @corners
  claim every k in 0..group { @has_sum(totals, k) }

  for first in 0..group by lanes {
    invariant every k in 0..first {
      if @sides[k] == @sides[k - k % lanes + middle] { @has_sum(totals, k) }
    }

    same =
      totals.of_equal_squares<lanes>(@corners[first + middle] -% middle, @sides[first + middle])
    for k in 0..lanes { @sums[first + k] = same[k] }
  }

  var others = masks.bitmask_x64(k => @sides[k] != @sides[k - k % lanes + middle])
  while others != 0 {
    invariant every k in 0..group { has_bit(others, k) or @has_sum(totals, k) }

    k = masks.first_set_bit(others)
    @sums[k] = totals.of_square(@corners[k], @sides[k])
    others = masks.clear_first_set_bit(others)
  }
}

// Sizes and places the squares of the group of cells that starts at the place `first`.
inline fn Large.fit(edit self, totals: Sums<T>, first: u32, room: [u16], squares: Squares) {
  require room.size == group
  claim every k in 0..group {
    radius = min(max(Int(room[k]) - 1, 0), Int(squares.large))
    @sides[k] == 2 * radius + 1 and @corners[k] == totals.corner(first +% u32(k), u16(radius))
  }

  var radii = [u16(0); group], sides = [u16(0); group], corners = [u32(0); group]
  for k in 0..group { radii[k] = min(room[k].saturating_sub(1), squares.large) }
  for k in 0..group { sides[k] = side_of(radii[k]) }
  for k in 0..group { corners[k] = totals.corner(first +% u32(k), radii[k]) }
  (@sides, @corners) = (sides, corners)
}

// Names the group of cells from (`x`, `y`) on, which starts at the place `first`.
inline fn Large.judge(
  self,
  totals: Sums<T>,
  ground: Ground,
  x: Size,
  y: Size,
  first: u32,
  cells: [i32],
  squares: Squares,
) -> Relief {
  proved require squares.are_ready(totals, ground, y) and is_place(totals, ground, x, y, first)
  proved require cells.size == group and every k in 0..group { cells[k] == ground.height(x + k, y) }
  proved require @is_fitted(totals, ground, x, y, squares) and @is_summed(totals)
  claim squares.are_named(ground, x, y, result)

  known = masks.bitmask_x64(k => @sides[k] > 1)
  var near = Standing { above: 0, below: 0 }, wide = Standing { above: 0, below: 0 }
  if known != 0 { wide = squares.compare(cells, @sums, k => @sides[k]) }
  prove every k in 0..group {
    if @sides[k] > 1 {
      wide.verdict(k) == squares.verdict(ground, x + k, y, squares.large)
    }
  } by {
    large_square(self, totals, ground, x, y, squares, wide, k)
  }

  // Where the large square has shrunk as far as the small one, the two are the same.
  small_side = side_of(squares.small)
  roomy = masks.bitmask_x64(k => @sides[k] > small_side)
  has_small = squares.small < y < totals.rows - 1 - squares.small

  if has_small and roomy != 0 {
    corner = totals.corner(first, squares.small)
    small_sums = totals.of_equal_squares<group>(corner, small_side)
    all = squares.compare(cells, small_sums, _ => small_side)
    prove every k in 0..group {
      if @sides[k] > small_side {
        all.verdict(k) == squares.verdict(ground, x + k, y, squares.small)
      }
    } by {
      has_room(self, totals, ground, x, y, squares, k)
      sums.corner_does_not_wrap(totals, ground, x, y, squares.small, first)
      one_square(totals, ground, x + k, y, squares, squares.small, small_sums[k], all, k)
    }

    near = Standing { above: all.above & roomy, below: all.below & roomy }
  }

  prove every k in 0..group {
    every is_gentle: Bool {
      landform.rule(has_bit(known, k), near.verdict(k), wide.verdict(k), is_gentle)
        == squares.name(ground, x + k, y, is_gentle)
    }
  } by {
    has_room(self, totals, ground, x, y, squares, k)
  }

  Relief.of(known, near, wide)
}

// Fills `out` for the groups of cells from (`x`, `y`) on. Each step goes along the whole row before
// the next, since a vector is slow to read back in other pieces than it was just written in.
pub simd fn judge_row<T: Total>(
  totals: Sums<T>,
  ground: Ground,
  x: Size,
  y: Size,
  clearances: [u16],
  squares: Squares,
  edit scratch: List<Large<T>>,
  edit out: [Relief],
) {
  require clearances.size == group * out.size, y < ground.rows
  proved require squares.are_ready(totals, ground, y)
  proved require every k, clearance in clearances { ground.has_clearance(x + k, y, clearance) }
  claim every at, relief in out { squares.are_named(ground, x + group * at, y, relief) }

  heights = ground.row(y)[x..][..clearances.size]
  if scratch.size < out.size {
    scratch.grow_to(out.size, Large {
      sides: [0; group],
      corners: [0; group],
      sums: [T.from(0); group],
    })
  }

  center = totals.place(x, y)
  prove every at in 0..out.size {
    is_place(totals, ground, x + group * at, y, center +% u32.wrap(group * at))
  }

  edit groups = scratch[..out.size]
  for at, edit large in groups {
    invariant every done in 0..at {
      groups[done].is_fitted(totals, ground, x + group * done, y, squares)
    }

    (room, first) = (clearances.chunk(at, group), center +% u32.wrap(group * at))
    large.fit(totals, first, room, squares)
    proof fits_group(large, totals, ground, x + group * at, y, first, room, squares)
  }

  for at, edit large in groups {
    invariant every done in 0..at { groups[done].is_summed(totals) }

    if masks.bitmask_x64(k => large.sides[k] > 1) != 0 { large.look_up(totals) }
  }

  for at, large in groups {
    first = center +% u32.wrap(group * at)
    out[at] =
      large.judge(totals, ground, x + group * at, y, first, heights.chunk(at, group), squares)
  }
}
