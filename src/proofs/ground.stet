part of ground

pub proof fn row_sum_splits(ground: Ground, y: Int, west: Int, middle: Int, east: Int) {
  require west <= middle <= east
  claim ground.row_sum(y, west, east)
    == ground.row_sum(y, west, middle) + ground.row_sum(y, middle, east)
  decreases east - middle

  if middle < east { row_sum_splits(ground, y, west, middle, east - 1) }
}

// A rectangle's sum follows from those of four that start at the north-west corner.
pub proof fn four_corners(ground: Ground, west: Int, east: Int, north: Int, south: Int) {
  require 0 <= west <= east, 0 <= north <= south
  claim ground.sum(west, east, north, south)
    == ground.sum(0, east, 0, south)
      - ground.sum(0, west, 0, south)
      - (ground.sum(0, east, 0, north) - ground.sum(0, west, 0, north))
  decreases south - north

  if north < south {
    four_corners(ground, west, east, north, south - 1)
    row_sum_splits(ground, south - 1, 0, west, east)
  }
}

pub proof fn no_columns(ground: Ground, south: Int) { claim ground.sum(0, 0, 0, south) == 0 }
