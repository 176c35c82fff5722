import ./landform { Landform }
import ./steps { Step }
import ./terrains

const sun = Sun(315.0, 45.0)
const usual = Rules { small: 1, large: 3, prominence: 5.0, flat_below: 500 }

// Each list has an item for each cell.
data Maps {
  steepness: List<u16> = [],
  facing: List<u16> = [],
  shade: List<u8> = [],
  landforms: List<Landform> = [],
}

// Unless it's `in_order`, each row is worked out with no help from the one before.
fn run(terrain: Grid, rules: Rules, tile_side: Side = 256, in_order: Bool = true) -> Maps {
  (found, width) = (Survey(terrain, sun, rules, tile_side), terrain.width)
  var maps = Maps {}, row = Row(found)
  for y in 0..terrain.rows {
    if not in_order { row.move_to(found, terrain.rows - 1) }
    row.move_to(found, y)
    maps.steepness.extend(row.surface.steepness[..width])
    maps.facing.extend(row.surface.facing[..width])
    maps.shade.extend(row.surface.shade[..width])
    for x in 0..width {
      is_gentle = landform.has(row.gentle[x / group], x % group)
      maps.landforms.push(row.reliefs[x / group].name(x % group, is_gentle))
    }
  }

  maps
}

fn drawn(terrain: terrains.Terrain, rules: Rules = usual) -> List<Text> {
  run(terrain.packed(), rules).landforms
    .chunks(terrain.width)
    .map(row => { row.map(cell => "{Char("?^v/.".bytes[Int(cell)])}").join("") })
}

test "a ridge, a valley, the slope between them and a plain" {
  profile = [0, 2, 4, 6, 8, 6, 4, 2, 0, -2, -4, -6, -4, -2, 0, 0, 0, 0, 0, 0]
  expect drawn(terrains.of(20, 7, 10.0, (x, _) => 1000 * profile[x]))[3] == "?//^^^////vv//^....?"
}

test "a gully on a mountain top is a valley" {
  profile = [0, 20, 40, 37, 40, 20, 0]
  expect drawn(terrains.of(7, 7, 10.0, (x, _) => 1000 * profile[x]))[3] == "?/^v^/?"
}

test "the border, a gap and the eight cells around it are unknown" {
  expect drawn(terrains.of(8, 5, 10.0, (x, y) => if (x, y) == (2, 1) { none } else { 0 }))
    == ["????????", "????...?", "????...?", "?......?", "????????"]
}

type Small = Int where 1 <= it <= 5
type Percent = u8 where it <= 100

// Works from the words of README.md, a square at a time.
fn plain_landform(
  terrain: terrains.Terrain,
  x: Int,
  y: Int,
  rules: Rules,
  steepness: u16,
) -> Landform {
  if terrains.square_sum(terrain, x, y, 1) is none { return :unknown }
  own = terrains.height_at(terrain, x, y) else panic("it's known")
  for wanted in [rules.small, rules.large] {
    var radius = wanted
    while terrains.square_sum(terrain, x, y, radius) is none { radius -= 1 }
    sum = terrains.square_sum(terrain, x, y, radius) else panic("it's complete")
    above_average = F64(own * (2 * radius + 1).pow(2) - sum) / F64((2 * radius + 1).pow(2))
    needed = (F64(radius) * terrain.cell_size * 1000.0 * rules.prominence / 100.0).max_ignoring_nan(
      F64(terrain.step)
    )
    if above_average > needed { return :ridge }
    if above_average < -needed { return :valley }
  }

  if steepness < rules.flat_below { :flat } else { :slope }
}

test "landforms agree with plain averages, however the rows are banded" (
  recipe: terrains.Recipe,
  small: Small,
  extra: Small,
  percent: Percent,
  flat_below: u8,
  step: Step,
) {
  terrain = terrains.Terrain { ..recipe.grid(), step }
  rules = Rules { small, large: small + extra - 1, prominence: F64(percent), flat_below }
  found = run(terrain.packed(), rules, tile_side: 1, in_order: false)
  expect found == run(terrain.packed(), rules)
  for cell, name in found.landforms {
    (x, y) = (cell % terrain.width, cell / terrain.width)
    expect name == plain_landform(terrain, x, y, rules, found.steepness[cell])
    expect (name == :unknown) == (found.steepness[cell] == surface.unknown_steepness)
    expect (name == :unknown) == (found.facing[cell] == surface.unknown_facing)
    expect (name == :unknown) == (found.shade[cell] == surface.unknown_shade)
  }
}

test "an even hillside has no ridge or valley, even by gaps and with no prominence asked" (
  recipe: terrains.Recipe,
  east: i16,
  south: i16,
) {
  gaps = recipe.grid()
  hillside = terrains.of(gaps.width, gaps.rows, 0.5, (x, y) => {
    _ = try terrains.height_at(gaps, x, y)
    (Int(east) * x + Int(south) * y).floor_div(7)  // Its heights have been rounded.
  })

  found = run(hillside.packed(), Rules { ..usual, prominence: 0.0 })
  expect found.landforms.all(name => name is not :ridge | :valley)
}

test "a radius may be far larger than the grid" {
  peak = terrains.of(3, 3, 10.0, (x, y) => if (x, y) == (1, 1) { 5000 } else { 0 })
  expect drawn(peak, Rules { ..usual, small: Int.max_value(), large: Int.max_value() })[1] == "?^?"
}

test "a cell has to be more than a step from its average, at either radius" (step: Step) {
  // The middle cell's square has shrunk to nine cells, so a spike is 8/9 of its height above that.
  rules = Rules { ..usual, small: each(1, 2), prominence: 0.0 }
  edge = 9 * Int(step) / 8
  names = [edge, edge + 1, -edge, -edge - 1].map(spike => {
    terrain = terrains.of(3, 3, 10.0, (x, y) => if (x, y) == (1, 1) { spike } else { 0 })
    drawn(terrains.Terrain { ..terrain, step }, rules)[1]
  })

  expect names == ["?.?", "?^?", "?.?", "?v?"]
}
