part of landform

// A mask's bits are those that another has too, and those that it doesn't.
proof fn bits_split(cells: u64, other: u64) {
  claim (cells & other).count_ones() + (cells & ~other).count_ones() == cells.count_ones() by bits
}

proof fn ones_from(mask: u64, n: Int) {
  require 0 <= n < 64
  claim (mask >> n).count_ones() == range_list(n, 64).count(k => has_bit(mask, k))
  decreases 64 - n

  if n < 63 { ones_from(mask, n + 1) }
}

proof fn counts_name(relief: Relief, landform: Landform, gentle: u64, cells: u64, mask: u64) {
  require every k in 0..64 {
    has_bit(mask, k) == (has_bit(cells, k) and relief.name(k, has_bit(gentle, k)) == landform)
  }

  claim mask.count_ones() == relief.count_of(landform, gentle, cells)

  ones_from(mask, 0)
}

proof fn one_more_group(
  reliefs: [Relief],
  gentle: [u64],
  at: Int,
  size: Int,
  cells: u64,
  landform: Landform,
) {
  require 0 <= at < reliefs.size, gentle.size == reliefs.size, 1 <= size <= 64
  require every k in 0..64 { has_bit(cells, k) == (k < size) }
  claim count_in(reliefs, gentle, 64 * at + size, landform)
    == count_in(reliefs, gentle, 64 * at, landform)
      + reliefs[at].count_of(landform, gentle[at], cells)

  prove every n in 0..=64 {
    count_in(reliefs, gentle, 64 * at + min(n, size), landform)
      == count_in(reliefs, gentle, 64 * at, landform) + range_list(0, n).count(
        k => has_bit(cells, k) and reliefs[at].name(k & 63, has_bit(gentle[at], k)) == landform
      )
  }
}
