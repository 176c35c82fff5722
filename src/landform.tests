fn by(excess: Int) -> Standing {
  Standing { above: u64(Int(excess > 10)), below: u64(Int(excess < -10)) }
}

fn name(room: Int, small: Standing, large: Standing, is_gentle: Bool) -> Landform {
  Relief.of(u64(Int(room >= 2)), small, large).name(0, is_gentle)
}

test "the small square decides first, then the large one, and then steepness" {
  expect name(2, by(11), by(each(-11, 0, 11)), each(true, false)) == :ridge
  expect name(2, by(-11), by(each(-11, 0, 11)), each(true, false)) == :valley
  expect name(2, by(10), by(11), true) == :ridge
  expect name(2, by(-10), by(-11), true) == :valley
  expect name(2, by(10), by(-10), true) == :flat
  expect name(2, by(-10), by(10), false) == :slope
  expect name(each(0, 1), by(11), by(11), true) == :unknown
}

test "each landform is counted" {
  expect count([:flat, :ridge, :flat, :unknown, :slope, :flat, :ridge])
    == Counts { unknown: 1, ridge: 2, valley: 0, slope: 1, flat: 3 }
}
