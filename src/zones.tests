import random
import ./terrains

test "a plot that's larger than the grid has no place" {
  terrain = terrains.of(5, 4, 10.0, (_, _) => 0).packed()
  expect for_plot(terrain, Sides { width: 40, depth: 50 }, 128).map(zone => zone.columns) == [5]
  expect for_plot(terrain, Sides { width: 10, depth: 50.01 }, 128).is_empty()
  expect for_plot(terrain, Sides { width: 90_000_000_000_000_000, depth: 10 }, 128).is_empty()
}

test "the ground that's measured for a zone is in proportion to the plot, whatever the grid's shape" (
  seed: u16,
) {
  var rng = random.new(u64(seed))
  (width, rows, side) = (2 + rng.below(150), 2 + rng.below(150), 1 + rng.below(16))
  terrain = terrains.of(width, rows, 1.0, (_, _) => 0).packed()
  (across, down) = each(
    (2 + rng.below(150), 2 + rng.below(150)),
    (max(width - rng.below(3), 2), 2),
    (2, max(rows - rng.below(3), 2)),
  )
  for zone in zones_for(terrain, across, down, side) {
    reach = zone.reach()
    expect (reach.east - reach.west) * (reach.south - reach.north)
      <= 4 * (across * down + side * side)
  }
}
