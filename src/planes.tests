import random
import ./terrains { Terrain }

// Fits the plane in floats, straight from the heights.
pub fn plain_facing(terrain: Terrain, place: Place) -> Int {
  var east = 0.0, south = 0.0, east_weight = 0.0, south_weight = 0.0
  for y in 0..place.rows {
    for x in 0..place.columns {
      height = terrains.height_at(terrain, place.west + x, place.north + y) else panic("it's known")
      (across, down) = (F64(x) - F64(place.columns - 1) / 2.0, F64(y) - F64(place.rows - 1) / 2.0)
      (east, east_weight) = (east + across * F64(height), east_weight + across * across)
      (south, south_weight) = (south + down * F64(height), south_weight + down * down)
    }
  }

  east /= east_weight * 1000.0 * terrain.cell_size
  south /= south_weight * 1000.0 * terrain.cell_size
  if east.hypot(south).atan().to_degrees() < 1.0 { return -1 }
  (450.0 - south.atan2(-east).to_degrees()).round().to_int_clamped(0, 720) % 360
}

fn facing_of_all(terrain: Terrain) -> Facing {
  var planes = Planes(0, terrain.width, 0)
  planes.facing(terrain.packed(), Place {
    west: 0,
    north: 0,
    columns: terrain.width,
    rows: terrain.rows,
    fall: 0,
  })
}

test "a plane faces downhill, unless it's under one degree steep" {
  (east, south, facing) = each(
    (0, 500, 0),
    (-500, 0, 90),
    (0, -500, 180),
    (500, -500, 225),
    (8, 1000, 0),  // This is 359.54.
    (9, 1000, 359),
    (175, 0, 270),
    (174, 0, -1),
    (124, 124, 315),
    (123, 123, -1),
  )
  expect facing_of_all(terrains.of(4, 3, 10.0, (x, y) => east * x + south * y)) == facing
}

test "a place's moments may be too large for 64 bits" {
  expect facing_of_all(terrains.of(300_000, 2, 0.01, (x, _) => 1600 * x)) == 270
}

test "each place faces as a plain fit does, whichever were asked about before" (
  recipe: terrains.Recipe,
) {
  var rng = random.new(u64(recipe.seed))
  (terrain, west) = (recipe.grid(), rng.below(recipe.width))
  (packed, columns, rows) = (terrain.packed(), 2 + rng.below(4), 2 + rng.below(4))
  var planes = Planes(west, terrain.width, 0)
  for north in 0..=terrain.rows - rows {
    if rng.below(2) == 0 { continue }
    for x in west..=terrain.width - columns {
      place = Place { west: x, north, columns, rows, fall: 0 }
      if terrains.heights_in(terrain, x, north, columns, rows) is not none {
        expect planes.facing(packed, place) == plain_facing(terrain, place)
      }
    }
  }
}
