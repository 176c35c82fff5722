// A table of running sums of heights, which makes a square of any size cost four reads.
import ./ground { Ground, four_corners, no_columns, row_sum_splits }

part proofs/sums

// A number that sums are kept in. They wrap, and are still right wherever the final answer fits.
// With an Int it always does, since 2^31 heights of 32 bits add up to less than 2^63.
pub trait Total: Plain + Ordered {
  spec value(self) -> Int

  spec modulus() -> Int
    claim result == 1 << 32 or result == 1 << 64

  from(number: i32) -> Self
    claim result.value() == number

  product(a: i32, b: i32) -> Self

  plus(self, other: Self) -> Self
    claim (result.value() - @value() - other.value()) % Self.modulus() == 0

  minus(self, other: Self) -> Self
    claim (result.value() - @value() + other.value()) % Self.modulus() == 0
}

pub i32 is Total {
  inline fn from(number: i32) -> i32 { number }
  inline fn product(a: i32, b: i32) -> i32 { a *% b }
  inline fn plus(self, other: i32) -> i32 { self +% other }
  inline fn minus(self, other: i32) -> i32 { self -% other }
  spec fn value(self) -> Int { Int(self) }
  spec fn modulus() -> Int { 1 << 32 }
}

pub Int is Total {
  inline fn from(number: i32) -> Int { number }
  inline fn product(a: i32, b: i32) -> Int { Int(a) * Int(b) }
  inline fn plus(self, other: Int) -> Int { self +% other }
  inline fn minus(self, other: Int) -> Int { self -% other }
  spec fn value(self) -> Int { self }
  spec fn modulus() -> Int { 1 << 64 }
}

// Whether `kept` is the `exact` number, once that has wrapped
pub spec fn stands_for<T: Total>(kept: T, exact: Int) -> Bool {
  (kept.value() - exact) % T.modulus() == 0
}

const lanes = 16

// The entry for a cell is the sum of the heights from the rectangle's north-west corner to that
// cell. There are zeros above the first row and before each row. Missing cells are added like any
// other. No square that's asked for holds one, so they cancel.
pub type Sums<T: Total> {
  pub readonly rows: Size,
  pub readonly summed: Size,
  stride: u32,
  entries: List<T>,
}

pub fn Sums.new() -> Sums<T> { Sums { rows: 0, summed: 0, stride: 0, entries: [] } }

// Whether it has the sums of the ground's first `summed` rows
pub spec fn Sums.covers(self, ground: Ground) -> Bool {
  opaque
  @fits(ground) and @summed <= @rows and every south in 0..@summed + 1 { @has_row(ground, south) }
}

// Starts on a rectangle. Give it its rows by `add_row`, from the top.
pub fn Sums.start(edit self, ground: Ground) {
  require ground.width % lanes == 0, (ground.rows + 2) * (ground.width + lanes) < 1 << 32
  claim @covers(ground) and @summed == 0

  (width, rows) = (ground.width, ground.rows)
  (@rows, @summed, @stride) = (rows, 0, u32(lanes + width))
  @entries.grow_to((rows + 1) * @stride + lanes, T.from(0))
  @entries[..@stride].fill(T.from(0))
}

// Adds to each lane the one that's `distance` before it.
inline fn add_earlier<T: Total>(row: [T; lanes], distance: Int) -> [T; lanes] {
  claim every k in 0..lanes {
    identical(result[k], row[k].plus(if k >= distance { row[k - distance] } else { T.from(0) }))
  }

  var sums = row
  for k in 0..lanes {
    sums[k] = row[k].plus(if k >= distance { row[k - distance] } else { T.from(0) })
  }

  sums
}

// Returns the running sums of a vector of heights, which is at (`x`, `y`) in the ground.
inline fn running_sums<T: Total>(cells: [T; lanes], anchor: ProofOnly<Anchor>) -> [T; lanes] {
  proved require are_sums(cells, anchor, 1)
  claim are_sums(result, anchor, lanes)

  twos = add_earlier(cells, 1)
  proof doubles(cells, twos, anchor, 1)  // Each step doubles the heights that a lane covers.
  fours = add_earlier(twos, 2)
  proof doubles(twos, fours, anchor, 2)  // And so on, up to the whole vector.
  eights = add_earlier(fours, 4)
  proof doubles(fours, eights, anchor, 4)
  all = add_earlier(eights, 8)
  proof doubles(eights, all, anchor, 8)
  all
}

// Fills the entries for row `y`, given those above them.
inline fn sum_row<T: Total>(ground: Ground, y: Size, above: [T], edit row: [T]) {
  require above.size == ground.width, row.size == ground.width, y < ground.rows
  proved require ground.width % lanes == 0
  proved require every x in 0..ground.width { stands_for(above[x], ground.sum(0, x + 1, 0, y)) }
  claim every x in 0..ground.width { stands_for(row[x], ground.sum(0, x + 1, 0, y + 1)) }

  heights = ground.row(y)
  var before = [T.from(0); lanes], x: Size = 0
  while x + lanes <= heights.size {
    invariant x % lanes == 0
    invariant every k in 0..lanes { stands_for(before[k], ground.row_sum(y, 0, x)) }

    var cells = [T.from(0); lanes]
    for k in 0..lanes { cells[k] = T.from(heights[x + k]) }
    spec anchor = Anchor { ground, x, y }
    along = running_sums(cells, proof_only(anchor))
    prove every k in 0..lanes {
      stands_for(above[x + k].plus(before[k]).plus(along[k]), ground.sum(0, x + k + 1, 0, y + 1))
        and stands_for(before[k].plus(along[lanes - 1]), ground.row_sum(y, 0, x + lanes))
    } by {
      next_entry(above[x + k], before[k], along, anchor, k)
    }

    for k in 0..lanes { row[x + k] = above[x + k].plus(before[k]).plus(along[k]) }
    for k in 0..lanes { before[k] = before[k].plus(along[lanes - 1]) }
    x += lanes
  }
}

pub inline fn Sums.add_row(edit self, ground: Ground) {
  require @summed < ground.rows
  proved require @covers(ground)
  claim @covers(ground) and @summed == old @summed + 1

  (y, stride) = (@summed, Int(@stride))
  @entries[y * stride..].edit_split(stride, (edit earlier, edit later) => {
    later[..lanes].fill(T.from(0))
    sum_row(ground, y, earlier[lanes..][..ground.width], edit later[lanes..][..ground.width])
  })

  @summed += 1
  proof one_more_row(old self, self, ground, y)
}

pub inline fn Sums.place(self, x: Size, y: Size) -> u32 { u32((y + 1) * @stride + lanes + x) }

// Returns the place that's just north-west of the square around the place `center`. The square is
// inside the rectangle, so this doesn't wrap.
pub inline fn Sums.corner(self, center: u32, radius: u16) -> u32 {
  center -% (u32(radius) + 1) *% (@stride +% 1)
}

// What `place` and then `corner` give for the square around a cell, if nothing wraps
pub spec fn Sums.corner_of(self, x: Int, y: Int, radius: Int) -> Int {
  (y - radius) * @stride + lanes - 1 + x - radius
}

// Nothing wraps in the corner of a square that's `k` cells along from the place `first`, if its top
// row is in the ground and it doesn't pass the west border by more than the row before is long.
pub proof fn corner_does_not_wrap<T: Total>(
  totals: Sums<T>,
  ground: Ground,
  x: Int,
  y: Int,
  radius: u16,
  center: u32,
) {
  require totals.covers(ground), 0 <= x < ground.width, 0 <= y < ground.rows
  require center == totals.corner_of(x + 1, y + 1, 0)
  require radius <= y, radius <= x or (radius < y and radius < ground.width)
  claim totals.corner(center, radius) == totals.corner_of(x, y, radius)
  claim totals.corner_of(x, y, radius) >= lanes - 1
}

pub proof fn place_does_not_wrap<T: Total>(totals: Sums<T>, ground: Ground, x: Int, y: Int) {
  require totals.covers(ground), 0 <= x < ground.width, 0 <= y < ground.rows
  claim 0 <= totals.corner_of(x + 1, y + 1, 0) < 1 << 32 and totals.rows == ground.rows
}

// The sum that the four entries around a square give
pub spec fn Sums.between(self, corner: Int, side: Int) -> Int {
  south = corner + side * @stride
  @entry(south + side) - @entry(south) - (@entry(corner + side) - @entry(corner))
}

// That's the sum of the square's heights, once all of its rows have been added.
pub proof fn gives_the_square<T: Total>(
  totals: Sums<T>,
  ground: Ground,
  x: Int,
  y: Int,
  radius: Int,
  sum: T,
) {
  require totals.covers(ground)
  require 0 <= radius <= x, x + radius < ground.width, radius <= y, y + radius < totals.summed
  require stands_for(sum, totals.between(totals.corner_of(x, y, radius), 2 * radius + 1))
  claim stands_for(sum, ground.square_sum(x, y, radius))

  square_from_corners(totals, ground, x - radius, y - radius, 2 * radius + 1)
}

pub inline fn Sums.of_square(self, corner: u32, side: u16) -> T {
  claim stands_for(result, @between(corner, side))

  (north, south) = (Int(corner), Int(corner) + Int(side) * Int(@stride))
  @entries[south + side].minus(@entries[south]).minus(@entries[north + side].minus(@entries[north]))
}

// Returns the sums of `count` squares in a row, given the first one's corner.
pub inline fn Sums.of_equal_squares<T: Total, count>(self, corner: u32, side: u16) -> [T; count] {
  claim every k in 0..count { stands_for(result[k], @between(corner + k, side)) }

  (north, south) = (Int(corner), Int(corner) + Int(side) * Int(@stride))
  span = @entries[..south + side + count]
  var sums = [T.from(0); count]
  for k in 0..count {
    sums[k] = span[south + side + k]
      .minus(span[south + k])
      .minus(span[north + side + k].minus(span[north + k]))
  }

  sums
}
