import ./height
import ./terrains { Terrain, cells_of }

fn mean_of(heights: [Int]) -> i32 {
  cells_of(average(terrains.of(2, 2, 1.0, (x, y) => heights[2 * y + x]).packed(), 2, 2.0))[0]
}

expect mean_of([0, 0, 0, 1]) == 0
expect mean_of([0, 0, 1, 1]) == 1
expect mean_of([0, 0, -1, -1]) == 0
expect mean_of([0, -1, -1, -1]) == -1
expect mean_of([-7, -7, -8, -8]) == -7

// Floats are exact enough here, since a mean is either a half or well away from one.
fn plain_average(fine: Terrain, factor: Factor) -> Terrain {
  terrains.of(fine.width / factor, fine.rows / factor, 1.0, (x, y) => {
    heights = try terrains.heights_in(fine, x * factor, y * factor, factor, factor)
    (F64(heights.sum()) / F64(heights.size) + 0.5).floor().to_int()
  })
}

test "each cell is its block's mean, however the work is shared" (
  recipe: terrains.Recipe,
  choice: u8,
  cells_at_once: u8,
) {
  fine = recipe.grid()
  factor = 1 + Int(choice) % min(fine.width, fine.rows)
  found = average(fine.packed(), factor, 1.0, 1 + 3 * Int(cells_at_once))
  expected = plain_average(fine, factor)
  expect (found.width, found.rows) == (expected.width, expected.rows)
  expect cells_of(found) == expected.heights
}

test "one missing cell makes its block missing, and no other" {
  gap = (each(0..7), each(0..8))
  fine = terrains.of(7, 8, 1.0, (x, y) => if (x, y) == gap { none } else { 5 })
  expected = terrains.of(2, 2, 3.0, (x, y) => {
    if (x, y) == (gap.0 / 3, gap.1 / 3) { none } else { 5 }
  })

  expect cells_of(average(fine.packed(), 3, 3.0)) == expected.heights
}

test "the largest block may be as far from the datum as any height" {
  level = each(height.max_millimeters, -height.max_millimeters)
  fine = terrains.of(100, 100, 1.0, (_, _) => level)
  expect cells_of(average(fine.packed(), 100, 100.0)) == [i32(level)]
}
