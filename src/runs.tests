import random

simd fn runs_in(row: [u16], limits: Limits) -> List<(Int, Int, Int, u16)> {
  var found = List<(Int, Int, Int, u16)>(), edges = List<u32>()
  for n in 0..find(row, [], limits, edit edges) {
    (start, end) = (edges[2 * n], edges[2 * n + 1])
    (total, steepest) = measure(row, start, end)
    found.push((Int(start), Int(end), total, steepest))
  }

  found
}

fn plain_runs_in(row: [u16], limits: Limits) -> List<(Int, Int, Int, u16)> {
  var found = List<(Int, Int, Int, u16)>(), x = 0
  while row[x..].find_where(cell => limits.allow(cell)) is some(skipped) {
    start = x + skipped
    x = start + (row[start..].find_where(cell => not limits.allow(cell)) else row.size - start)
    found.push((start, x, row[start..x].sum(cell => Int(cell)), row[start..x].max() else 0))
  }

  found
}

test "the runs hold every suitable cell and no other, however long they are" (seed: u16) {
  var rng = random.new(u64(seed)), is_inside = rng.below(2) == 0
  (limits, length) = (Limits { low: 100, high: 8999 }, [1, 2, 10, 100][rng.below(4)])
  var row = List.filled_by(4 * group, _ => {
    if rng.below(length) == 0 { is_inside = not is_inside }
    u16(
      if is_inside {
        [100, 8999, 100 + rng.below(8900)][rng.below(3)]
      } else {
        [99, 9000, 9001][rng.below(3)]
      }
    )
  })

  row.grow_by(group, surface.unknown_steepness)
  expect runs_in(row, limits) == plain_runs_in(row, limits)
}
