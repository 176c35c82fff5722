const full = "ncols 3\nnrows 2\nxllcorner 500000.5\nyllcenter -20\ncellsize 2.5\nNODATA_value -1\n"

test "a header reads back as it was written" {
  file = full + "1 2 3"
  (header, body) = parse(file)
  expect header.text() == full
  expect body == "1 2 3".bytes
  expect header.west.after(2, header.cell_size) == 500_005.5
  expect header.south.after(2, header.cell_size) == -16.25
}

test "case, order, spacing and a byte-order mark don't matter, and three lines are optional" {
  (header, body) = parse("\u{feff}CellSize\t10\r\n\r\n  NROWS   1\r\nncols 2 \r\nNaN 4\r\n")
  expect header.text()
    == "ncols 2\nnrows 1\nxllcorner 0\nyllcorner 0\ncellsize 10\nNODATA_value -9999\n"
  expect body == "NaN 4\r\n".bytes
}

test "a damaged header is refused" {
  expect parse("") fails :absent(:width)
  expect parse("ncols 1\nnrows 1\n5") fails :absent(:cell_size)
  expect parse("ncols 1\n\ndx 1\n") fails :unknown_line(3)
  expect parse(full + "xllcenter 1\n") fails :repeated(:west)
  expect parse(
    full.replace("ncols 3", each("ncols 0", "ncols 1.5", "ncols", "ncols 3 4"))
  ) fails :invalid(:width)
  expect parse(full.replace("2.5", each("0", "-1", "0.000278", "1e7", "nan"))) fails :invalid(
    :cell_size
  )
  expect parse(full.replace("-20", "south")) fails :invalid(:south)
  expect parse(full.replace("-1", "none")) fails :invalid(:no_data)
  expect parse("ncols 65536\nnrows 32768\ncellsize 1\n") fails :too_large
}
