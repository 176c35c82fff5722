part of ground

pub proof fn row_sum_splits(ground: Ground, y: Int, west: Int, middle: Int, east: Int) {
  require west <= middle <= east
  claim ground.row_sum(y, west, east)
    == ground.row_sum(y, west, middle) + ground.row_sum(y, middle, east)
  decreases east - middle

  if middle < east { row_sum_splits(ground, y, west, middle, east - 1) }
}

// A rectangle's sum follows from those of four that start at the north-west corner.
pub proof fn four_corners(ground: Ground, west: Int, east: Int, north: Int, south: Int) {
  require 0 <= west <= east, 0 <= north <= south
  claim ground.sum(west, east, north, south)
    == ground.sum(0, east, 0, south)
      - ground.sum(0, west, 0, south)
      - (ground.sum(0, east, 0, north) - ground.sum(0, west, 0, north))
  decreases south - north

  if north < south {
    four_corners(ground, west, east, north, south - 1)
    row_sum_splits(ground, south - 1, 0, west, east)
  }
}

pub proof fn no_columns(ground: Ground, south: Int) { claim ground.sum(0, 0, 0, south) == 0 }

pub proof fn shrinks_to_fit(ground: Ground, x: Int, y: Int, clearance: Int, radius: Int) {
  require ground.has_clearance(x, y, clearance), 0 <= radius < 1 << 16
  claim ground.shrunk(x, y, radius) == min(radius, max(clearance - 1, 0))
  decreases radius

  if radius > 0 { shrinks_to_fit(ground, x, y, clearance, radius - 1) }
}

pub proof fn is_inside(ground: Ground, x: Int, y: Int, radius: Int) {
  require radius >= 0, ground.is_complete(x, y, radius)
  claim radius <= x and x + radius < ground.width and radius <= y and y + radius < ground.rows
}

proof fn row_sum_is_between(ground: Ground, y: Int, west: Int, east: Int, low: Int, high: Int) {
  require west <= east, every x in west..east { low <= ground.height(x, y) <= high }
  claim low * (east - west) <= ground.row_sum(y, west, east) <= high * (east - west)
  decreases east - west

  if west < east { row_sum_is_between(ground, y, west, east - 1, low, high) }
}

proof fn sum_is_between(
  ground: Ground,
  west: Int,
  east: Int,
  north: Int,
  south: Int,
  low: Int,
  high: Int,
) {
  require west <= east, north <= south
  require every y in north..south {
    every x in west..east { low <= ground.height(x, y) <= high }
  }

  spec cells = (east - west) * (south - north)
  claim low * cells <= ground.sum(west, east, north, south) <= high * cells

  decreases south - north

  if north < south {
    sum_is_between(ground, west, east, north, south - 1, low, high)
    row_sum_is_between(ground, south - 1, west, east, low, high)
  }
}

// A cell is nearer than `spread` to the average of a complete square around it.
pub proof fn is_near_average(ground: Ground, spread: Int, x: Int, y: Int, radius: Int) {
  require ground.is_within(spread), radius >= 0, ground.is_complete(x, y, radius)

  spec cells = (2 * radius + 1) * (2 * radius + 1)
  spec excess = Int(ground.height(x, y)) * cells - ground.square_sum(x, y, radius)
  claim -spread * cells < excess < spread * cells

  spec own = Int(ground.height(x, y))

  sum_is_between(
    ground,
    x - radius,
    x + radius + 1,
    y - radius,
    y + radius + 1,
    own - spread + 1,
    own + spread - 1,
  )
}

pub proof fn shrinks_further(ground: Ground, x: Int, y: Int, small: Int, large: Int) {
  require 0 <= small <= large
  claim ground.shrunk(x, y, small) == min(small, ground.shrunk(x, y, large))
  claim if ground.shrunk(x, y, large) > small { ground.is_complete(x, y, small) }
  decreases large

  if small < large { shrinks_further(ground, x, y, small, large - 1) }
}

// How much a row of a square lost by rounding
spec fn row_loss(ground: Ground, plane: Plane, x: Int, y: Int, radius: Int) -> Int {
  (2 * radius + 1) * plane.height(x, y)
    - plane.per_millimeter * ground.row_sum(y, x - radius, x + radius + 1)
}

proof fn row_on_plane(ground: Ground, plane: Plane, step: Int, x: Int, y: Int, radius: Int) {
  require ground.follows(plane, step), radius >= 0
  require every column in x - radius..x + radius + 1 { ground.height(column, y) != missing }
  claim 0
    <= row_loss(ground, plane, x, y, radius)
    <= (2 * radius + 1) * (plane.per_millimeter * step)
  decreases radius

  spec (west, east) = (x - radius, x + radius)
  prove 0
    <= plane.height(west, y) - plane.per_millimeter * Int(ground.height(west, y))
    <= plane.per_millimeter * step
  prove 0
    <= plane.height(east, y) - plane.per_millimeter * Int(ground.height(east, y))
    <= plane.per_millimeter * step
  prove ground.row_sum(y, west, west + 1) == ground.height(west, y)
  if radius > 0 {
    row_on_plane(ground, plane, step, x, y, radius - 1)
    row_sum_splits(ground, y, west, west + 1, east)
  }
}

proof fn first_row(ground: Ground, west: Int, east: Int, north: Int, south: Int) {
  require north < south
  claim ground.sum(west, east, north, south)
    == ground.row_sum(north, west, east) + ground.sum(west, east, north + 1, south)
  decreases south - north

  if north + 1 < south { first_row(ground, west, east, north, south - 1) }
}

// The rows within `reach` of a square's middle one
proof fn rows_on_plane(
  ground: Ground,
  plane: Plane,
  step: Int,
  x: Int,
  y: Int,
  radius: Int,
  reach: Int,
) {
  require ground.follows(plane, step), 0 <= reach <= radius, ground.is_complete(x, y, radius)

  spec cells = (2 * radius + 1) * (2 * reach + 1)
  spec sum = ground.sum(x - radius, x + radius + 1, y - reach, y + reach + 1)
  claim 0
    <= cells * plane.height(x, y) - plane.per_millimeter * sum
    <= cells * (plane.per_millimeter * step)

  decreases reach

  spec (west, east) = (x - radius, x + radius + 1)
  row_on_plane(ground, plane, step, x, y - reach, radius)
  row_on_plane(ground, plane, step, x, y + reach, radius)
  if reach > 0 {
    rows_on_plane(ground, plane, step, x, y, radius, reach - 1)
    first_row(ground, west, east, y - reach, y + reach)
  }
}

// On a plane, a cell is within a step of the average of a complete square around it.
pub proof fn is_average(ground: Ground, plane: Plane, step: Int, x: Int, y: Int, radius: Int) {
  require ground.follows(plane, step), radius >= 0, ground.is_complete(x, y, radius)

  spec cells = (2 * radius + 1) * (2 * radius + 1)
  spec excess = Int(ground.height(x, y)) * cells - ground.square_sum(x, y, radius)
  claim -step * cells <= excess <= step * cells

  rows_on_plane(ground, plane, step, x, y, radius, radius)
}
