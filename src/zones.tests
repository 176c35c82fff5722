import random
import ./terrains

// Returns a zone's size on level ground, where it aims for 12 by 12 corners.
fn size_on(width: Side, rows: Side, plot: (Span, Span)) -> (Size, Size) {
  zone_size(terrains.of(width, rows, 1.0, (_, _) => 0).packed(), plot.0, plot.1, 12)
}

test "a zone is square unless the plot or the grid stretches it, and is no smaller than the plot" {
  expect size_on(100, 100, plot: (2, 3)) == (12, 12)
  expect size_on(100, 100, plot: (2, 36)) == (4, 36)
  expect size_on(100, 100, plot: (36, 2)) == (36, 4)
  expect size_on(100, 100, plot: (20, 30)) == (20, 30)
  expect size_on(100, 4, plot: (2, 3)) == (36, 4)
  expect size_on(4, 100, plot: (2, 3)) == (12, 36)
}

test "a plot that's larger than the grid has no place" {
  terrain = terrains.of(5, 4, 10.0, (_, _) => 0).packed()
  expect for_plot(terrain, Sides { width: 40, depth: 50 }, 128).map(zone => zone.columns) == [5]
  expect for_plot(terrain, Sides { width: 10, depth: 50.01 }, 128).is_empty()
  expect for_plot(terrain, Sides { width: 90_000_000_000_000_000, depth: 10 }, 128).is_empty()
}

test "the ground that's measured for a zone is in proportion to the plot, whatever the grid's shape" (
  seed: u16,
) {
  var rng = random.new(u64(seed))
  (width, rows, side) = (2 + rng.below(150), 2 + rng.below(150), 1 + rng.below(16))
  terrain = terrains.of(width, rows, 1.0, (_, _) => 0).packed()
  (across, down) = each(
    (2 + rng.below(150), 2 + rng.below(150)),
    (max(width - rng.below(3), 2), 2),
    (2, max(rows - rng.below(3), 2)),
  )
  for zone in zones_for(terrain, across, down, side) {
    reach = zone.reach()
    expect (reach.east - reach.west) * (reach.south - reach.north)
      <= 4 * (across * down + side * side)
  }
}
