import random

// As C's %e prints it, to so many significant digits. `digits` has 17.
fn scientific(sign: Str, digits: Int, exponent: Int, kept: Int) -> Text {
  dropped = 10.pow(17 - kept)
  "{sign}{(digits + dropped / 2) / dropped}e{exponent - kept + 1}"
}

test "a word is missing data just when a 32-bit float can't tell it from the marker" (seed: u32) {
  var rng = random.new(u64(seed))
  chosen = "{["", "-"][rng.below(2)]}{rng.below(10.pow(rng.below(6)))}.{1 + rng.below(9)}"
  single = chosen.to_f32() else panic("it's a number")
  spellings = List.filled_by(20, places => F64(single).to_fixed(1 + places))
  no_data = Marker(spellings[rng.below(spellings.size)])
  for word in spellings { expect no_data.read(word) is none }

  for toward in [F32.infinity(), -F32.infinity()] {
    word = F64(single.nextafter(toward)).to_fixed(12)
    expect no_data.read(word) == height.parse(word)
  }
}

test "a whole marker hides no other height" (meters: i16, above: Bool) {
  exact = Int(meters) * 10.pow(12)
  beside = exact + if above { 1 } else { -1 }
  expect Marker("{meters}").read("{exact}e-12") is none
  expect Marker("{meters}").read("{beside}e-12") == beside
}

test "a huge or tiny marker is known to any five digits or more, and not to three" (seed: u32) {
  var rng = random.new(u64(seed))
  (sign, digits) = (["", "-"][rng.below(2)], 10.pow(16) + rng.below(9 * 10.pow(16)))
  exponent = [6 + rng.below(300), -13 - rng.below(20)][rng.below(2)]
  no_data = Marker(scientific(sign, digits, exponent, 5 + rng.below(13)))
  for kept in 5..=17 {
    expect no_data.read(scientific(sign, digits, exponent, kept)) is none
  }

  other = scientific(sign, digits + 2 * 10.pow(13), exponent, 17)
  if exponent > 0 {
    expect no_data.read(other) fails :out_of_range
  } else {
    expect no_data.read(other) is not none
  }
}

test "a marker may be at either end of the heights" {
  word = each("", "-") + each("249999.999", "250000", "250000.001")
  expect Marker(word).read(word) is none and Marker(word).read("0") == 0
}
