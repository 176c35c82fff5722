import ./terrains

data Cell { steepness: u16, facing: u16, shade: u8 }

fn measure(terrain: terrains.Terrain, y: Int, sun: Sun) -> List<Cell> {
  width = terrain.width
  groups = width.ceil_div(group)
  [above, row, below] = List.filled_by(3, n => {
    List.filled_by(
      groups * group + 2,
      x => i32(terrains.height_at(terrain, x - 1, y + n - 1) else Int(grid.missing)),
    )
  }) else panic("there are three")

  reliefs = List.filled_by(groups, at => {
    unknown = masks.bitmask_x64(k => terrains.square_sum(terrain, at * group + k, y, 1) is none)
    Relief { raised: unknown, sunken: unknown }
  })

  var found = Row(groups)
  found.measure(above, row, below, reliefs, terrain.cell_size, sun)
  List.filled_by(width, x => Cell {
    steepness: found.steepness[x],
    facing: found.facing[x],
    shade: found.shade[x],
  })
}

// Measures a plane that rises so many millimeters in a meter.
fn plane(east: Int, north: Int, sun: Sun = Sun(315.0, 45.0)) -> Cell {
  measure(terrains.of(3, 3, 1.0, (x, y) => east * x - north * y), 1, sun)[1]
}

test "a plane's steepness" {
  expect plane(0, 0).steepness == 0
  expect plane(1, 0).steepness == 6
  expect plane(100, 0).steepness == 571
  expect plane(600, -800).steepness == 4500
  expect plane(0, 1732).steepness == 6000
  expect plane(250_000_000, 0).steepness == 9000
}

test "the steepest and the gentlest ground is never taken for unknown" {
  (cell_size, rise) = (each(0.01, 1_000_000.0), each(1, -1, 500_000_000, -500_000_000))
  (east, south) = each((1, 0), (0, 1), (1, 1))
  terrain = terrains.of(3, 3, cell_size, (x, y) => if east * x + south * y >= 2 { rise } else { 0 })
  cell = measure(terrain, 1, Sun(each(0.0, 135.0, 315.0), each(0.0, 90.0)))[1]
  expect cell.steepness <= 9000 and cell.facing < 360 and cell.shade != unknown_shade
}

test "ground faces the way that water would run" {
  ways = [(0, -5), (-5, -5), (-5, 0), (-5, 5), (0, 5), (5, 5), (5, 0), (5, -5)]
  expect ways.map(((east, north)) => plane(east, north).facing)
    == [0, 45, 90, 135, 180, 225, 270, 315]
  expect plane(1, -1000).facing == 0
  expect plane(0, 0).facing == level
}

test "ground is brightest when it faces the sun" {
  expect plane(-1000, 0, Sun(90.0, 45.0)).shade == 255
  expect plane(0, 1000, Sun(180.0, 45.0)).shade == 255
  expect plane(2000, 0, Sun(90.0, 45.0)).shade == 1
  expect plane(0, 0, Sun(each(0.0, 200.0), 30.0)).shade == 128
}

// Rounding accounts for half a unit, and 32-bit floats for the rest.
fn is_rounded(found: Int, exact: F64) -> Bool { (F64(found) - exact).abs() <= 0.503 }

test "it agrees with the textbook formulas" (recipe: terrains.Recipe, around: u8, up: u8) {
  terrain = recipe.grid()
  (azimuth, altitude) = (F64(around) / 255.0 * 360.0, F64(up) / 255.0 * 90.0)
  for y in 1..terrain.rows - 1 {
    for x, cell in measure(terrain, y, Sun(azimuth, altitude)) {
      if terrains.square_sum(terrain, x, y, 1) is none {
        expect cell
          == Cell { steepness: unknown_steepness, facing: unknown_facing, shade: unknown_shade }
        continue
      }

      [a, b, c, d, _, f, g, h, i] = List.filled_by(9, k => {
        F64(terrain.heights[(y + k / 3 - 1) * terrain.width + x + k % 3 - 1])
      }) else panic("there are nine")

      east = ((c + 2.0 * f + i) - (a + 2.0 * d + g)) / (8000.0 * terrain.cell_size)
      north = ((a + 2.0 * b + c) - (g + 2.0 * h + i)) / (8000.0 * terrain.cell_size)
      (slope, aspect) = (east.hypot(north).atan(), (-east).atan2(-north))
      zenith = (90.0 - altitude).to_radians()
      light = zenith.cos() * slope.cos()
        + zenith.sin() * slope.sin() * (azimuth.to_radians() - aspect).cos()

      expect is_rounded(cell.steepness, 100.0 * slope.to_degrees())
      expect is_rounded(cell.shade, 1.0 + 254.0 * light.max_ignoring_nan(0.0))
      if slope == 0.0 {
        expect cell.facing == level
      } else {
        expect cell.facing < 360
        expect [0, 360].any(turn => is_rounded(Int(cell.facing) - turn, aspect.to_degrees()))
      }
    }
  }
}

// The same float arithmetic, a cell at a time and with no shortcuts.
fn plain_cell(terrain: terrains.Terrain, x: Int, y: Int, sun: Sun) -> Cell {
  [a, b, c, d, _, f, g, h, i] = List.filled_by(9, k => {
    Int(terrain.heights[(y + k / 3 - 1) * terrain.width + x + k % 3 - 1])
  }) else panic("there are nine")

  (to_east, to_north) = ((c + 2 * f + i) - (a + 2 * d + g), (a + 2 * b + c) - (g + 2 * h + i))
  per_run = F32(1.0 / (8000.0 * terrain.cell_size))
  (east, north) = (F32(to_east) * per_run, F32(to_north) * per_run)
  squared = east * east + north * north
  light = (sun.up - east * sun.east - north * sun.north) / (squared + 1.0).sqrt()
  Cell {
    steepness: nearest(100.0 * degrees(squared.sqrt(), 1.0)),
    facing: if to_east == 0 and to_north == 0 {
      level
    } else {
      downhill_bearing(east, north) % 360
    },
    shade: u8(nearest(if light > 0.0 { 1.0 + 254.0 * light } else { 1.0 })),
  }
}

test "it agrees exactly with one cell at a time" (recipe: terrains.Recipe, around: u8) {
  (terrain, sun) = (recipe.grid(), Sun(F64(around), 30.0))
  for y in 1..terrain.rows - 1 {
    for x, cell in measure(terrain, y, sun) {
      if terrains.square_sum(terrain, x, y, 1) is not none {
        expect cell == plain_cell(terrain, x, y, sun)
      }
    }
  }
}
