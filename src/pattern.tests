fn read_all(text: Str, marker: Str = "-9999") -> List<i32>? {
  pattern = try Pattern.of(text)
  var cells = List.filled(100, i32(0))
  count = pattern.read(text, Scale(0, Marker(marker)), edit cells)
  cells[..count].list()
}

const padding = " x".repeat(100)

test "words are read while they're alike" {
  (word, millimeters) = each(
    ("7 ", 7000),
    ("12. ", 12_000),
    ("-0.5\r\n", -500),
    ("812.25   ", 812_250),
    ("-99999.999\t", -99_999_999),
    ("-9999 ", Int(grid.missing)),
  )
  count = each(1, 5, 8, 16, 37)
  expect read_all(word.repeat(count) + "x" + padding) == List.filled(count, i32(millimeters))
}

test "it stops at a word with any other byte" {
  odd = each("1.2:", "1./4", "1,34", "-.34", "1.345", "11.3", "1.3\u{b}")
  expect read_all("1.23 4.56 {odd} 7.89" + padding) == [1230, 4560]
}

test "an unusual word has no pattern" {
  expect read_all(each("nan", "+1", ".5", "-", "1e3", "1.2345", "123456", "1.2.") + padding) is none
}

test "a millimeter from the marker is a height" {
  expect read_all("-9999.001 -9999.000 -9998.999" + padding)
    == [-9_999_001, grid.missing, -9_998_999]
  expect read_all("1.001 1.002" + padding, "1.0015") == [1001, 1002]
}

test "only a marker of just zero hides sea level" {
  expect read_all("0 1" + padding, "0") == [grid.missing, 1000]
  expect read_all("0 1" + padding, each("1e-38", "-1e-38", "1e-12", "nan")) == [0, 1000]
}
