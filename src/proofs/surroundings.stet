part of surroundings

// What `compare` works out for one cell, in numbers that may wrap
spec fn Squares.marks<T: Total>(
  self,
  standing: Standing,
  k: Int,
  own: i32,
  sum: T,
  side: u16,
) -> Bool {
  excess = T.product(own, area(side)).minus(sum)
  margin = T.product(@margin(side >> 1), area(side))
  has_bit(standing.above, k) == (excess > margin)
    and has_bit(standing.below, k) == (excess < T.from(0).minus(margin))
}

proof fn adds_batch(mask: u64, more: u16, first: Int) {
  require first is 0 | 16 | 32 | 48
  claim every k in 0..group {
    has_bit(mask | u64(more) << first, k) == (has_bit(mask, k) or has_bit(more, k - first))
  }
}

spec fn Large.has_sum(self, totals: Sums<T>, k: Int) -> Bool {
  0 <= k < group and stands_for(@sums[k], totals.between(@corners[k], @sides[k]))
}

// Equal squares are as far apart as their cells.
spec fn Large.are_in_step(self) -> Bool {
  every k in 0..group {
    center = k - k % lanes + middle
    @corners[center] >= middle
      and (@sides[k] != @sides[center] or Int(@corners[k]) - k == Int(@corners[center]) - center)
  }
}

spec fn Large.is_fitted(
  self,
  totals: Sums<T>,
  ground: Ground,
  x: Int,
  y: Int,
  squares: Squares,
) -> Bool {
  opaque
  @are_in_step() and every k in 0..group {
    radius = ground.shrunk(x + k, y, squares.large)
    @sides[k] == 2 * radius + 1 and @corners[k] == totals.corner_of(x + k, y, radius)
  }
}

spec fn Large.is_summed(self, totals: Sums<T>) -> Bool {
  every k in 0..group { @sides[k] <= 1 or @has_sum(totals, k) }
}

// `first` is the place of the group of cells from (`x`, `y`) on.
spec fn is_place<T: Total>(totals: Sums<T>, ground: Ground, x: Int, y: Int, first: u32) -> Bool {
  0 <= x
    and x + group <= ground.width
    and 0 <= y < ground.rows
    and totals.rows == ground.rows
    and first == totals.corner_of(x + 1, y + 1, 0)
    and Int(first) + group <= 1 << 32
}

proof fn fits_group<T: Total>(
  large: Large<T>,
  totals: Sums<T>,
  ground: Ground,
  x: Int,
  y: Int,
  first: u32,
  room: [u16],
  squares: Squares,
) {
  require totals.covers(ground), is_place(totals, ground, x, y, first), room.size == group
  require every k in 0..group { ground.has_clearance(x + k, y, room[k]) }
  require every k in 0..group {
    radius = min(max(Int(room[k]) - 1, 0), Int(squares.large))
    large.sides[k] == 2 * radius + 1
      and large.corners[k] == totals.corner(first +% u32(k), u16(radius))
  }

  claim large.is_fitted(totals, ground, x, y, squares)

  prove every k in 0..group {
    large.sides[k] == 2 * ground.shrunk(x + k, y, squares.large) + 1
      and large.corners[k] == totals.corner_of(x + k, y, ground.shrunk(x + k, y, squares.large))
      and large.corners[k] >= middle
  } by {
    spec radius = min(max(Int(room[k]) - 1, 0), Int(squares.large))
    shrinks_to_fit(ground, x + k, y, room[k], squares.large)
    if radius > 0 { is_inside(ground, x + k, y, radius) }
  }
}

// How the small square of a cell compares with its large one
proof fn has_room<T: Total>(
  large: Large<T>,
  totals: Sums<T>,
  ground: Ground,
  x: Int,
  y: Int,
  squares: Squares,
  k: Int,
) {
  require large.is_fitted(totals, ground, x, y, squares), 0 <= k < group

  spec radius = ground.shrunk(x + k, y, squares.large)
  claim large.sides[k] == 2 * radius + 1 and large.corners[k] == totals.corner_of(x + k, y, radius)
  claim if radius > squares.small {
    squares.small < y < ground.rows - 1 - squares.small
      and squares.small < ground.width
      and ground.is_complete(x + k, y, squares.small)
  } else {
    squares.verdict(ground, x + k, y, squares.small)
      == squares.verdict(ground, x + k, y, squares.large)
  }

  shrinks_further(ground, x + k, y, squares.small, squares.large)
  if radius > 0 { is_inside(ground, x + k, y, radius) }
}

// Nothing that matters wraps in the comparison of a cell with a complete square.
proof fn compares_exactly<T: Total>(
  squares: Squares,
  standing: Standing,
  k: Int,
  own: i32,
  sum: T,
  radius: u16,
  exact: Int,
) {
  spec cells = (2 * Int(radius) + 1) * (2 * Int(radius) + 1)
  spec excess = Int(own) * cells - exact
  spec asked = (squares.rise * F64(radius) + 0.5).to_int_clamped(0, height.max_millimeters + 1)
  spec needed = max(asked, Int(squares.step))

  require radius <= squares.large, squares.fit(T.modulus()), stands_for(sum, exact)
  require -Int(squares.spread) * cells < excess < Int(squares.spread) * cells
  require squares.marks(standing, k, own, sum, side_of(radius))

  claim has_bit(standing.above, k) == (excess > needed * cells)
  claim has_bit(standing.below, k) == (excess < -needed * cells)

  spec (side, widest) = (2 * Int(radius) + 1, 2 * Int(squares.large) + 1)
  spec margin = min(needed, Int(squares.spread))
  product_grows(side, side, widest, widest)
  product_grows(squares.spread, cells, squares.spread, widest * widest)
  prove side_of(radius) == side and side_of(radius) >> 1 == radius
  prove T.product(own, area(side_of(radius))).minus(sum).value() == excess
  prove T.product(squares.margin(radius), area(side_of(radius))).value() == margin * cells
}

proof fn one_square<T: Total>(
  totals: Sums<T>,
  ground: Ground,
  x: Int,
  y: Int,
  squares: Squares,
  wanted: u16,
  sum: T,
  standing: Standing,
  k: Int,
) {
  spec radius = ground.shrunk(x, y, wanted)

  require squares.are_ready(totals, ground, y), squares.large > 0
  require 0 <= radius <= wanted <= squares.large, ground.is_complete(x, y, radius)
  require stands_for(sum, totals.between(totals.corner_of(x, y, radius), 2 * radius + 1))
  require squares.marks(standing, k, ground.height(x, y), sum, u16(2 * radius + 1))

  claim standing.verdict(k) == squares.verdict(ground, x, y, wanted)

  is_inside(ground, x, y, radius)
  sums.gives_the_square(totals, ground, x, y, radius, sum)
  is_near_average(ground, squares.spread, x, y, radius)
  compares_exactly(
    squares,
    standing,
    k,
    ground.height(x, y),
    sum,
    u16(radius),
    ground.square_sum(x, y, radius),
  )
}

proof fn large_square<T: Total>(
  large: Large<T>,
  totals: Sums<T>,
  ground: Ground,
  x: Int,
  y: Int,
  squares: Squares,
  standing: Standing,
  k: Int,
) {
  require 0 <= k < group, large.sides[k] > 1, squares.are_ready(totals, ground, y)
  require large.is_fitted(totals, ground, x, y, squares), large.is_summed(totals)
  require squares.marks(standing, k, ground.height(x + k, y), large.sums[k], large.sides[k])
  claim standing.verdict(k) == squares.verdict(ground, x + k, y, squares.large)

  one_square(totals, ground, x + k, y, squares, squares.large, large.sums[k], standing, k)
}

proof fn is_within_margin(
  squares: Squares,
  ground: Ground,
  plane: Plane,
  x: Int,
  y: Int,
  wanted: u16,
) {
  require ground.follows(plane, squares.step)
  claim squares.verdict(ground, x, y, wanted) == :within

  spec radius = ground.shrunk(x, y, wanted)
  if radius > 0 { is_average(ground, plane, squares.step, x, y, radius) }
}
