part of sums

spec fn Sums.entry(self, at: Int) -> Int {
  if 0 <= at < @entries.size { @entries[at].value() } else { 0 }
}

spec fn Sums.fits(self, ground: Ground) -> Bool {
  @rows == ground.rows
    and @stride == lanes + ground.width
    and ground.width % lanes == 0
    and (@rows + 2) * @stride < 1 << 32
    and @entries.size >= (@rows + 1) * @stride + lanes
}

// Whether it has the sums of the rectangles that end before the row `south`
spec fn Sums.has_row(self, ground: Ground, south: Int) -> Bool {
  every east in 0..ground.width + 1 {
    (@entry(south * @stride + lanes - 1 + east) - ground.sum(0, east, 0, south)) % T.modulus() == 0
  }
}

// Where a vector of heights starts
spec data Anchor { ground: Ground, x: Int, y: Int }

// Each lane has the sum of up to `count` heights of the vector, which end at its own.
spec fn are_sums<T: Total>(sums: [T; lanes], anchor: Anchor, count: Int) -> Bool {
  every k in 0..lanes {
    stands_for(
      sums[k],
      anchor.ground.row_sum(anchor.y, anchor.x + max(k + 1 - count, 0), anchor.x + k + 1),
    )
  }
}

proof fn doubles<T: Total>(row: [T; lanes], sums: [T; lanes], anchor: Anchor, count: Int) {
  require count >= 1, are_sums(row, anchor, count)
  require every k in 0..lanes {
    identical(sums[k], row[k].plus(if k >= count { row[k - count] } else { T.from(0) }))
  }

  claim are_sums(sums, anchor, 2 * count)

  prove every k in 0..lanes {
    stands_for(
      sums[k],
      anchor.ground.row_sum(anchor.y, anchor.x + max(k + 1 - 2 * count, 0), anchor.x + k + 1),
    )
  } by {
    spec west = anchor.x + max(k + 1 - 2 * count, 0)
    spec middle = anchor.x + max(k + 1 - count, 0)
    spec east = anchor.x + k + 1
    row_sum_splits(anchor.ground, anchor.y, west, middle, east)
  }
}

proof fn next_entry<T: Total>(above: T, before: T, along: [T; lanes], anchor: Anchor, k: Int) {
  spec ground = anchor.ground
  spec x = anchor.x
  spec y = anchor.y

  require 0 <= k < lanes, x >= 0, y >= 0, are_sums(along, anchor, lanes)
  require stands_for(above, ground.sum(0, x + k + 1, 0, y)),
    stands_for(before, ground.row_sum(y, 0, x))

  claim stands_for(above.plus(before).plus(along[k]), ground.sum(0, x + k + 1, 0, y + 1))
  claim stands_for(before.plus(along[lanes - 1]), ground.row_sum(y, 0, x + lanes))

  row_sum_splits(ground, y, 0, x, x + k + 1)
  row_sum_splits(ground, y, 0, x, x + lanes)
}

proof fn one_more_row<T: Total>(was: Sums<T>, now: Sums<T>, ground: Ground, y: Int) {
  spec first = (y + 1) * now.stride

  require was.covers(ground),
    was.summed == y,
    now.summed == y + 1,
    y < ground.rows,
    now.fits(ground)
  require every at in 0..first { now.entry(at) == was.entry(at) }
  require now.entry(first + lanes - 1) == 0
  require every x in 0..ground.width {
    (now.entry(first + lanes + x) - ground.sum(0, x + 1, 0, y + 1)) % T.modulus() == 0
  }

  claim now.covers(ground)

  no_columns(ground, y + 1)
}

proof fn square_from_corners<T: Total>(
  totals: Sums<T>,
  ground: Ground,
  west: Int,
  north: Int,
  side: Int,
) {
  spec east = west + side
  spec south = north + side

  require 0 <= west <= east <= ground.width, 0 <= north
  require totals.has_row(ground, north), totals.has_row(ground, south)

  spec corner = north * totals.stride + lanes - 1 + west
  claim (totals.between(corner, side) - ground.sum(west, east, north, south)) % T.modulus() == 0

  four_corners(ground, west, east, north, south)
}
