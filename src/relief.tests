import random
import ./landform { Landform }
import ./steps
import ./surroundings { Rules }
import ./terrains

// Adds up each square in full, for a cell whose large square has room for `radius`.
fn plain_name(terrain: terrains.Terrain, x: Int, y: Int, radius: Int, rules: Rules) -> Landform {
  if radius < 1 { return :unknown }
  own = terrains.height_at(terrain, x, y) else panic("it's known")
  for size in [min(rules.small, radius), radius] {
    sum = terrains.square_sum(terrain, x, y, size) else panic("it's complete")
    cells = (2 * size + 1).pow(2)
    margin = (rules.prominence * 10.0 * terrain.cell_size * F64(size)).round()
      .to_int_clamped(Int(terrain.step))
    if own * cells - sum > margin * cells { return :ridge }
    if own * cells - sum < -margin * cells { return :valley }
  }

  :slope
}

test "large squares over many tiles agree with plain sums" (
  seed: u16,
  roughness: terrains.Roughness,
  step: steps.Step,
) {
  var rng = random.new(u64(seed))
  (width, rows, large) = (70 + rng.below(150), 70 + rng.below(60), [2, 20, 60][rng.below(3)])
  gaps = List.filled_by([0, 3, 60][rng.below(3)], _ => (rng.below(width), rng.below(rows)))
  var terrain = terrains.of(width, rows, 0.7, (_, _) => rng.below(roughness.spread))
  for (x, y) in gaps { terrain.heights[y * width + x] = grid.missing }
  terrain.step = step

  rules = Rules {
    small: 1 + rng.below(large),
    large,
    prominence: rng.float() * 20.0,
    flat_below: 0,
  }

  found =
    find(terrain.packed(), Squares(rules, min(width, rows), 0.7, terrain.step), 1 + rng.below(99))
  for _ in 0..60 {
    (x, y) = (rng.below(width), rng.below(rows))
    var radius = min(large, min(min(x, width - 1 - x), min(y, rows - 1 - y)))
    for (gap_x, gap_y) in gaps {
      radius = min(radius, max((x - gap_x).abs(), (y - gap_y).abs()) - 1)
    }

    var row = List.filled(width.ceil_div(group), Relief {})
    found.unpack(y, edit row)
    name = row[x / group].name(x % group, false)
    expect name == plain_name(terrain, x, y, radius, rules)
  }
}

// One cell stands so far above level ground, or below it. Nothing is further from its average.
fn spike(radius: Int, base: Int, height: Int, prominence: F64, cell_size: F64) -> Landform {
  side = 2 * radius + 1
  terrain = terrains.of(side, side, cell_size, (x, y) => {
    if x == radius and y == radius { base + height } else { base }
  })

  rules = Rules { small: radius, large: radius, prominence, flat_below: 0 }
  var row = List.filled(side.ceil_div(group), Relief {})
  find(terrain.packed(), Squares(rules, side, cell_size, terrain.step)).unpack(radius, edit row)
  name = row[radius / group].name(radius % group, false)
  expect name == plain_name(terrain, radius, radius, radius, rules)
  name
}

test "a spike is named the same on either side of where sums stop fitting 32 bits" {
  radius = each(1, 2, 15)
  cells = (2 * radius + 1).pow(2)

  // The spread is one more than the spike. After the first of these the margin may not fit, and
  // after the second nor does the spike's excess.
  edge = each(Int(i32.max_value()) / cells - 1, Int(i32.max_value()) / (cells - 1))
  (height, sign) = (edge + each(-1..3), each(1, -1))

  // Far from the datum, the sums themselves have wrapped.
  base = sign * each(0, 200_000_000, -500_000_000)
  expect spike(radius, base, sign * height, 5.0, 10.0) == if sign > 0 { :ridge } else { :valley }

  // This margin is more than the spike, so it's cut to the spread.
  expect spike(radius, base, sign * height, 100.0, 1_000_000.0) == :slope
}

test "sums are kept in 32 bits just as far as they fit" {
  squares = Squares { small: 3, large: 15, rise: 500.0, step: 1, spread: 2_234_634 }
  expect squares.are_narrow()
  expect not Squares { ..squares, spread: 2_234_635 }.are_narrow()
  expect not Squares { ..squares, large: 23_169, spread: 2 }.are_narrow()
  expect Squares { ..squares, large: 23_169, spread: 1 }.are_narrow()
}

test "a cell has to be past its margin, and not just at it" {
  // The margin is 800 mm, and a spike is 8/9 of its height above the average.
  expect [900, 901, -900, -901].map(height => spike(1, 0, height, 8.0, 10.0))
    == [:slope, :ridge, :slope, :valley]
}
