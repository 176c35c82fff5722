part of runs

// A run starts at `x`, or ends just before it.
spec fn is_edge(row: [u16], reliefs: [Relief], limits: Limits, x: Int) -> Bool {
  is_suitable(row, reliefs, limits, x) != is_suitable(row, reliefs, limits, x - 1)
}

spec fn edges_before(row: [u16], reliefs: [Relief], limits: Limits, end: Int) -> [Int] {
  decreases end

  if end <= 0 { return [] }
  earlier = edges_before(row, reliefs, limits, end - 1)
  if is_edge(row, reliefs, limits, end - 1) { earlier + [end - 1] } else { earlier }
}

// The first `count` of `edges` are those before `end`.
spec fn lists_edges(
  row: [u16],
  reliefs: [Relief],
  limits: Limits,
  end: Int,
  edges: [u32],
  count: Int,
) -> Bool {
  count == edges_before(row, reliefs, limits, end).size
    and count <= edges.size
    and every at in 0..count { edges[at] == edges_before(row, reliefs, limits, end)[at] }
}

// `changes` has the edges of the group at `x`, from its cell `from` on.
spec fn are_left(
  row: [u16],
  reliefs: [Relief],
  limits: Limits,
  x: Int,
  from: Int,
  changes: u64,
) -> Bool {
  0 <= from <= 64 and every k in 0..64 {
    has_bit(changes, k) == (k >= from and is_edge(row, reliefs, limits, x + k))
  }
}

proof fn marks_edges(
  row: [u16],
  reliefs: [Relief],
  limits: Limits,
  x: Int,
  suitable: u64,
  carry: u64,
) {
  require every k in 0..64 {
    has_bit(suitable, k) == is_suitable(row, reliefs, limits, x + k)
  }

  require carry == u64(Int(is_suitable(row, reliefs, limits, x - 1)))
  claim are_left(row, reliefs, limits, x, 0, suitable ^ (suitable <<% 1 | carry))
  claim suitable >> 63 == u64(Int(is_suitable(row, reliefs, limits, x + 63)))
}

proof fn passes_over(row: [u16], reliefs: [Relief], limits: Limits, from: Int, to: Int) {
  require 0 <= from <= to, every x in from..to { not is_edge(row, reliefs, limits, x) }
  claim edges_before(row, reliefs, limits, to) == edges_before(row, reliefs, limits, from)
  decreases to - from

  if from < to { passes_over(row, reliefs, limits, from, to - 1) }
}

proof fn lowest_bit(mask: u64) {
  claim (mask == 0) == (mask.trailing_zeros() == 64)
  claim mask == 0 or has_bit(mask, mask.trailing_zeros())
  claim every k in 0..64 {
    if k < mask.trailing_zeros() { not has_bit(mask, k) }
  }

  claim every k in 0..64 {
    has_bit(mask & (mask -% 1), k) == (has_bit(mask, k) and k != mask.trailing_zeros())
  }

  claim (mask & (mask -% 1)).count_ones() + Int(mask != 0) == mask.count_ones()
}

// The lowest of `changes` is written at `at`. If there's none, that's past the edges that count.
proof fn takes_edge(
  row: [u16],
  reliefs: [Relief],
  limits: Limits,
  x: Int,
  from: Int,
  changes: u64,
  earlier: [u32],
  edges: [u32],
  listed: Int,
  at: Int,
) {
  require 0 <= x, x + 64 < 1 << 32, are_left(row, reliefs, limits, x, from, changes)
  require lists_edges(row, reliefs, limits, x + from, earlier, listed)
  require listed <= at < earlier.size, changes == 0 or listed == at
  require edges == earlier.with_item_at(at, u32.wrap(x + changes.trailing_zeros()))

  spec next = min(changes.trailing_zeros() + 1, 64)
  claim are_left(row, reliefs, limits, x, next, changes & (changes -% 1))
  claim lists_edges(row, reliefs, limits, x + next, edges, listed + Int(changes != 0))
  claim (changes & (changes -% 1)).count_ones() + Int(changes != 0) == changes.count_ones()

  lowest_bit(changes)
  prove every k in from..changes.trailing_zeros() { not is_edge(row, reliefs, limits, x + k) }
  passes_over(row, reliefs, limits, x + from, x + changes.trailing_zeros())
}

// The cells between two edges are alike, and those after an odd number of edges are suitable.
proof fn edges_alternate(row: [u16], reliefs: [Relief], limits: Limits, end: Int) {
  require 0 <= end

  spec edges = edges_before(row, reliefs, limits, end)
  claim is_suitable(row, reliefs, limits, end - 1) == (edges.size % 2 == 1)
  claim every at in 0..edges.size {
    0 <= edges[at] < end and (at == 0 or edges[at - 1] < edges[at])
  }

  claim every at in 0..edges.size {
    every x in edges[at]..if at + 1 < edges.size { edges[at + 1] } else { end } {
      is_suitable(row, reliefs, limits, x) == (at % 2 == 0)
    }
  }

  decreases end

  if end > 0 { edges_alternate(row, reliefs, limits, end - 1) }
}

// The last edge at or before a suitable cell starts its run.
proof fn is_in_a_run(row: [u16], reliefs: [Relief], limits: Limits, x: Int, end: Int) {
  require is_suitable(row, reliefs, limits, x), x < end

  spec edges = edges_before(row, reliefs, limits, end)
  spec n = edges_before(row, reliefs, limits, x + 1).size
  claim n % 2 == 1 and n <= edges.size and edges[n - 1] <= x and (n == edges.size or x < edges[n])

  decreases end

  if end > x + 1 {
    is_in_a_run(row, reliefs, limits, x, end - 1)
  } else {
    edges_alternate(row, reliefs, limits, end)
  }
}

proof fn edges_make_runs(row: [u16], reliefs: [Relief], limits: Limits, edges: [u32], count: Int) {
  require lists_edges(row, reliefs, limits, row.size, edges, count)
  require not is_suitable(row, reliefs, limits, row.size - 1)
  claim count % 2 == 0
  claim every at in 0..count {
    edges[at] < row.size and (at == 0 or edges[at - 1] < edges[at])
  }

  claim every x in 0..row.size {
    is_suitable(row, reliefs, limits, x)
      == any n in 0..count / 2 { edges[2 * n] <= x < edges[2 * n + 1] }
  }

  edges_alternate(row, reliefs, limits, row.size)
  prove every x in 0..row.size {
    if is_suitable(row, reliefs, limits, x) {
      any n in 0..count / 2 { edges[2 * n] <= x < edges[2 * n + 1] }
    }
  } by {
    is_in_a_run(row, reliefs, limits, x, row.size)
  }
}
