import random

test "decimals are read exactly" {
  expect parse("12") == 12_000_000_000_000
  expect parse("-0.5") == -500_000_000_000
  expect parse("+.25") == 250_000_000_000
  expect parse("7.") == 7_000_000_000_000
  expect parse("1.25e3") == 1_250_000_000_000_000
  expect parse("125E-2") == 1_250_000_000_000
  expect parse("0000000000000000000001") == 1_000_000_000_000
  expect parse("0e99999999999999999999") == 0
}

test "past the twelfth place, a height rounds down" {
  expect parse("123.45600128173828125") == 123_456_001_281_738
  expect parse("-123.45600128173828125") == -123_456_001_281_739
  expect parse("-1.00000000000000000") == -1_000_000_000_000
  expect parse("1e-99999999999999999999") == 0
  expect parse("-1e-300") == -1
}

test "anything else is refused" {
  expect parse(
    each("", "-", ".", "e5", "1e", "1e+", "1.2.3", "1,5", "--1", "0x10", "inf", "1e2e3")
  ) fails :not_a_number
  expect parse(
    each("250000.001", "-250001", "-3.4e38", "1e99999999999999999999")
  ) fails :out_of_range
  expect parse("250000") == 250_000_000_000_000_000
  expect parse("-250000") == -250_000_000_000_000_000
}

test "any height reads back" (height: Exact) {
  sign = if height < 0 { "-" } else { "" }
  size = height.abs()
  expect parse("{sign}{size / per_meter}.{(size % per_meter).zero_pad(12)}") == height
  expect parse("{height}e-12") == height
}

test "half a millimeter rounds up" {
  expect above(parse("10.0005"), parse("10")) == 1
  expect above(parse("9.9995"), parse("10")) == 0
  expect above(parse("9.9994"), parse("10")) == -1
}

const padding = " 1".repeat(20)

test "the usual forms are read quickly" {
  word =
    each("0", "-7", "12.", "-9999", "250000", "812.25", "-0.00000001", "-1.0000000000000000001")
  expect parse_quickly(word + padding) == parse(word)
}

test "the quick way agrees with the plain one, or declines" (seed: u32) {
  var rng = random.new(u64(seed))
  for _ in 0..200 {
    var word = copy ["", "-"][rng.below(2)].bytes
    variety = [2, 10][rng.below(2)]
    for _ in 0..rng.below(9) { word.push(u8('0' + rng.below(variety))) }
    if rng.below(5) > 0 {
      word.push('.')
      for _ in 0..rng.below(28) { word.push(u8('0' + rng.below(2) * rng.below(variety))) }
    }

    if not word.is_empty() and rng.below(4) == 0 {
      word[rng.below(word.size)] = u8(33 + rng.below(223))
    }

    if parse_quickly(concat([word, padding])) is some(quick) { expect parse(word) == quick }
  }
}
