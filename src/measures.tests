import ./terrains { Terrain }

expect cells_to_cover(20, 10.0) == 2
expect cells_to_cover(20.01, 10.0) == 3
expect cells_to_cover(2.1, 0.3) == 7
expect cells_to_cover(1, 0.333333333333) == 4
expect cells_to_cover(0.01, 1_000_000.0) == 1
expect cells_to_cover(0.01, 0.010000000000000002) == 1
expect cells_to_cover(90_000_000_000_000_000, 0.01) == 9_000_000_000_000_000_000

test "a whole number of cells needs no more, and a centimeter more needs another" (
  size: u16,
  count: u16,
) {
  (centimeters, cells) = (1 + Int(size), 1 + Int(count))
  meters = F64(centimeters) / 100.0
  expect cells_to_cover(Hundredths.units(centimeters * cells), meters) == cells
  expect cells_to_cover(Hundredths.units(centimeters * cells + 1), meters) == cells + 1
}

expect size_of(3, 0.1) == 0.3
expect size_of(100, 10_000.0) == 1_000_000.0
expect size_of(2, 500_000.01) is none
expect size_of(11, 90_909.09090909091) is none  // It's over by less than a float can show.

expect moved(0.1, 4, 0.1) == 0.3
expect moved(-0.15, 3, 0.1) == 0.0
expect moved(5e-324, 1, 0.010000000000000002) == 0.005000000000000001
expect moved(F64.max_value(), 297, 10_000.0) == F64.max_value()

test "a coordinate that isn't moved stays just as it is" (bits: u64) {
  position = F64.from_bits(bits)
  if position.is_finite() { expect moved(position, 0, 0.1) == position }
}

test "sizes and coordinates in whole millimeters stay so" (start: i32, size: u16, count: u8) {
  (millimeters, cells) = (10 + Int(size), 1 + Int(count))
  meters = F64(millimeters) / 1000.0
  expect size_of(cells, meters) == F64(cells * millimeters) / 1000.0
  expect moved(F64(start) / 1000.0, 2 * cells, meters) == F64(start + cells * millimeters) / 1000.0
}

// Returns tenths of a cubic meter. `heights` has two rows.
fn cut_of(size: CellSize, heights: [Int]) -> i128 {
  columns = heights.size / 2
  terrain = terrains.of(columns, 2, size, (x, y) => heights[y * columns + x])
  cut(terrain.packed(), Place { west: 0, north: 0, columns, rows: 2, fall: 0 })
}

expect cut_of(10.0, [-700, -700, -700, -700]) == 0
expect cut_of(10.0, [0, 0, 500, 0, 0, 500]) == 667
expect cut_of(1.0, [0, 249, 0, 250]) == 2
expect cut_of(1.0, [0, 250, 0, 250]) == 3
expect cut_of(0.7, [0, 5000, 0, 5000]) == 25  // This is 24.5, which floats put just under.
expect cut_of(1_000_000.0, [0, 500_000_000, 0, 500_000_000]) == 5_000_000_000_000_000_000

test "the cut is what a plain sum gives" (recipe: terrains.Recipe, west: u8, north: u8) {
  (width, rows) = (max(recipe.width, 2), max(recipe.rows, 2))
  terrain = terrains.Recipe { ..recipe, width, rows, gaps: :no_gaps }.grid()
  (x, y) = (Int(west) % (width - 1), Int(north) % (rows - 1))
  place = Place {
    west: x,
    north: y,
    columns: min(terrain.width - x, 5),
    rows: terrain.rows - y,
    fall: 0,
  }

  heights =
    terrains.heights_in(terrain, x, y, place.columns, place.rows) else panic("it has no gaps")
  mean = F64(heights.sum()) / F64(heights.size)
  volume = heights.sum(height => (F64(height) - mean).max_ignoring_nan(0.0)) / 1000.0 * 100.0
  expect (F64(cut(terrain.packed(), place)) / 10.0 - volume).abs() < 0.0501
}
