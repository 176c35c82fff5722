import ./report { degrees, number }

fn added(value: F64) -> Text {
  var line = Line {}
  line.add_number(value)
  line.bytes[..line.size].utf8_lossy()
}

test "a number is added as the library prints it" (digits: Int, power: u8, shorten: u8) {
  value = F64(digits / 10.pow(shorten % 19)) / F64(10.pow(power % 12))
  expect added(value) == "{number(value)},"
}

test "a number that's nearly zero, at a half, or huge is added as the library prints it" {
  value =
    each(0.0, 0.00004, 0.00005, 0.1, 2.00005, 99_999_999_999.9999, 1e11, 1e300) * each(1.0, -1.0)
  expect added(value) == "{number(value)},"
}

test "counts and degrees are added as they're printed" (count: u32, hundredths: u16) {
  var line = Line {}
  line.add_count(count)
  line.add_degrees(hundredths % 9001)
  expect line.bytes[..line.size] == "{count},{degrees(hundredths % 9001)},".bytes
}
