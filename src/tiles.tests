import random
import ./terrains

test "a tile's reach holds every complete square around its cells" (seed: u16) {
  var rng = random.new(u64(seed))
  (width, rows, asked) = (100 + rng.below(100), 100 + rng.below(100), 1 + rng.below(90))
  gaps = List.filled_by(rng.below(40), _ => (rng.below(width), rng.below(rows)))
  var terrain = terrains.of(width, rows, 1.0, (_, _) => 0)
  for (x, y) in gaps { terrain.heights[y * width + x] = grid.missing }

  (west, north) = (rng.below(width - 20), rng.below(rows - 20))
  tile = Area { west, east: west + 1 + rng.below(20), north, south: north + 1 + rng.below(20) }
  reach = Tiling(terrain.packed(), asked, 1).reach(tile)
  for y in tile.north..tile.south {
    for x in tile.west..tile.east {
      var radius = min(asked, min(min(x, width - 1 - x), min(y, rows - 1 - y)))
      for (gap_x, gap_y) in gaps {
        radius = min(radius, max((x - gap_x).abs(), (y - gap_y).abs()) - 1)
      }

      expect reach.west <= x - radius and x + radius < reach.east
      expect reach.north <= y - radius and y + radius < reach.south
    }
  }
}

test "scattered gaps keep the reach short" {
  terrain = terrains.of(200, 200, 1.0, (x, y) => if x % 70 == 0 and y % 20 == 0 { none } else { 0 })
  reach = Tiling(terrain.packed(), 99, 1).reach(Area { west: 96, east: 104, north: 96, south: 104 })
  expect reach == Area { west: 50, east: 150, north: 50, south: 150 }
}
