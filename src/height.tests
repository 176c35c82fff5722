test "decimals are read exactly" {
  expect parse("12") == 12_000_000_000_000
  expect parse("-0.5") == -500_000_000_000
  expect parse("+.25") == 250_000_000_000
  expect parse("7.") == 7_000_000_000_000
  expect parse("1.25e3") == 1_250_000_000_000_000
  expect parse("125E-2") == 1_250_000_000_000
  expect parse("0000000000000000000001") == 1_000_000_000_000
  expect parse("0e99999999999999999999") == 0
}

test "past the twelfth place, a height rounds down" {
  expect parse("123.45600128173828125") == 123_456_001_281_738
  expect parse("-123.45600128173828125") == -123_456_001_281_739
  expect parse("-1.00000000000000000") == -1_000_000_000_000
  expect parse("1e-99999999999999999999") == 0
  expect parse("-1e-300") == -1
}

test "anything else is refused" {
  expect parse(
    each("", "-", ".", "e5", "1e", "1e+", "1.2.3", "1,5", "--1", "0x10", "inf", "1e2e3")
  ) fails :not_a_number
  expect parse(
    each("250000.001", "-250001", "-3.4e38", "1e99999999999999999999")
  ) fails :out_of_range
  expect parse("250000") == 250_000_000_000_000_000
  expect parse("-250000") == -250_000_000_000_000_000
}

test "any height reads back" (height: Exact) {
  sign = if height < 0 { "-" } else { "" }
  size = height.abs()
  expect parse("{sign}{size / per_meter}.{(size % per_meter).zero_pad(12)}") == height
  expect parse("{height}e-12") == height
}

test "half a millimeter rounds up" {
  expect above(parse("10.0005"), parse("10")) == 1
  expect above(parse("9.9995"), parse("10")) == 0
  expect above(parse("9.9994"), parse("10")) == -1
}
