fn by(excess: Int) -> Standing {
  Standing { above: u64(Int(excess > 10)), below: u64(Int(excess < -10)) }
}

fn name(room: Int, small: Standing, large: Standing, is_gentle: Bool) -> Landform {
  Relief.of(u64(Int(room >= 2)), small, large).name(0, is_gentle)
}

test "the small square decides first, then the large one, and then steepness" {
  expect name(2, by(11), by(each(-11, 0, 11)), each(true, false)) == :ridge
  expect name(2, by(-11), by(each(-11, 0, 11)), each(true, false)) == :valley
  expect name(2, by(10), by(11), true) == :ridge
  expect name(2, by(-10), by(-11), true) == :valley
  expect name(2, by(10), by(-10), true) == :flat
  expect name(2, by(-10), by(10), false) == :slope
  expect name(each(0, 1), by(11), by(11), true) == :unknown
}

test "each landform is counted" {
  // From the lowest bit: flat, ridge, flat, unknown, slope, flat and ridge.
  expect count_row([Relief { raised: 0b1001010, sunken: 0b0001000 }], [0b1101111], 7)
    == Counts { unknown: 1, ridge: 2, valley: 0, slope: 1, flat: 3 }
}

test "the counts are those of the names" (
  relief: Relief,
  gentle: u64,
  cells: u64,
  landform: Landform,
) {
  var count = 0
  for k in 0..64 {
    count += Int(has(cells, k) and relief.name(k, has(gentle, k)) == landform)
  }

  expect relief.count(gentle, cells).of(landform) == count
}
