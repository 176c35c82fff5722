import random
import ./landform { Landform }
import ./surroundings { Rules }
import ./terrains

// Adds up each square in full, for a cell whose large square has room for `radius`.
fn plain_name(terrain: terrains.Terrain, x: Int, y: Int, radius: Int, rules: Rules) -> Landform {
  if radius < 1 { return :unknown }
  own = terrains.height_at(terrain, x, y) else panic("it's known")
  for size in [min(rules.small, radius), radius] {
    sum = terrains.square_sum(terrain, x, y, size) else panic("it's complete")
    cells = (2 * size + 1).pow(2)
    margin = (rules.prominence * 10.0 * terrain.cell_size * F64(size)).round().to_int_clamped(1)
    if own * cells - sum > margin * cells { return :ridge }
    if own * cells - sum < -margin * cells { return :valley }
  }

  :slope
}

test "large squares over many tiles agree with plain sums" (
  seed: u16,
  roughness: terrains.Roughness,
) {
  var rng = random.new(u64(seed))
  (width, rows, large) = (70 + rng.below(150), 70 + rng.below(60), [2, 20, 60][rng.below(3)])
  gaps = List.filled_by([0, 3, 60][rng.below(3)], _ => (rng.below(width), rng.below(rows)))
  var terrain = terrains.of(width, rows, 0.7, (_, _) => rng.below(roughness.spread))
  for (x, y) in gaps { terrain.heights[y * width + x] = grid.missing }

  rules = Rules {
    small: 1 + rng.below(large),
    large,
    prominence: rng.float() * 20.0,
    flat_below: 0,
  }

  found = find(terrain.packed(), Squares(rules, min(width, rows), 0.7), 1 + rng.below(99))
  for _ in 0..60 {
    (x, y) = (rng.below(width), rng.below(rows))
    var radius = min(large, min(min(x, width - 1 - x), min(y, rows - 1 - y)))
    for (gap_x, gap_y) in gaps {
      radius = min(radius, max((x - gap_x).abs(), (y - gap_y).abs()) - 1)
    }

    var row = List.filled(width.ceil_div(group), Relief {})
    found.unpack(y, edit row)
    name = row[x / group].name(x % group, false)
    expect name == plain_name(terrain, x, y, radius, rules)
  }
}
