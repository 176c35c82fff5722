test "every mask reads back" (masks: [u64; 6], kinds: [u8; 6]) {
  given =
    List.filled_by(6, at => [0, u64.max_value(), 1, u64.max_value() - 1, masks[at]][kinds[at] % 5])
  rows = MaskRows(2, 3, (y, at) => given[3 * y + at])
  var found = List.filled(6, u64(7))
  for y in reverse 0..2 {
    rows.each_in(y, (at, mask) => { found[3 * y + at] = mask })
  }

  expect found == given
}
