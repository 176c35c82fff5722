const full = "ncols 3\nnrows 2\nxllcorner 500000.5\nyllcenter -20\ncellsize 2.5\nNODATA_value -1\n"

test "a header reads back as it was written" {
  file = full + "1 2 3"
  (header, body) = parse(file)
  expect header.text() == full
  expect body == "1 2 3".bytes
  expect header.west.after(2, header.cell_size) == 500_005.5
  expect header.south.after(2, header.cell_size) == -16.25
}

test "case, order, spacing and a byte-order mark don't matter, and three lines are optional" {
  (header, body) = parse("\u{feff}CellSize\t10\r\n\r\n  NROWS   1\r\nncols 2 \r\nNaN 4\r\n")
  expect header.text()
    == "ncols 2\nnrows 1\nxllcorner 0\nyllcorner 0\ncellsize 10\nNODATA_value -9999\n"
  expect body == "NaN 4\r\n".bytes
}

test "a damaged header is refused" {
  expect parse("") fails :absent(:width)
  expect parse("ncols 1\nnrows 1\n5") fails :absent(:cell_size)
  expect parse("ncols 1\n\ndx 1\n") fails :unknown_line(3)
  expect parse(full + "xllcenter 1\n") fails :repeated(:west)
  expect parse(
    full.replace("ncols 3", each("ncols 0", "ncols 1.5", "ncols", "ncols 3 4"))
  ) fails :invalid(:width)
  expect parse(full.replace("2.5", each("0", "-1", "0.000278", "1e7", "nan"))) fails :invalid(
    :cell_size
  )
  expect parse(full.replace("-20", "south")) fails :invalid(:south)
  expect parse(full.replace("-1", "none")) fails :invalid(:no_data)
  expect parse("ncols 65536\nnrows 32768\ncellsize 1\n") fails :too_large
}

test "a merged header keeps each axis's choice of corner or center" {
  (west, merged_west) = each(("corner 1000", "corner 1000"), ("center 1001", "center 1003"))
  (south, merged_south) = each(("corner 2000", "corner 2004"), ("center 2001", "center 2007"))
  (fine, _) = parse("ncols 13\nnrows 14\nxll{west}\nyll{south}\ncellsize 2\n")
  expect fine.merged(3).text()
    == "ncols 4\nnrows 4\nxll{merged_west}\nyll{merged_south}\ncellsize 6\nNODATA_value -9999\n"
}

// Eighths of a meter are exact as floats.
test "every merged cell has the edges of its block" (
  factor: Factor,
  spare: (u8, u8),
  eighths: (i32, i32, u8),
  centers: (Bool, Bool),
) {
  fine = Header {
    width: factor + spare.0,
    rows: factor + spare.1,
    cell_size: F64(1 + Int(eighths.2)) / 8.0,
    west: Origin { position: F64(eighths.0) / 8.0, is_center: centers.0 },
    south: Origin { position: F64(eighths.1) / 8.0, is_center: centers.1 },
    no_data: "-1",
  }

  merged = fine.merged(factor)
  for x in 0..=merged.width {
    expect merged.west.after(x, merged.cell_size) == fine.west.after(x * factor, fine.cell_size)
  }

  for y in 0..=merged.rows {
    expect merged.south.after(merged.rows - y, merged.cell_size)
      == fine.south.after(fine.rows - y * factor, fine.cell_size)
  }
}

test "a block may be as large as the grid, and 1,000 km wide, but no more" {
  sides = each("ncols 4\nnrows 9", "ncols 9\nnrows 4")
  expect parse("{sides}\ncellsize 250000").0.merged(4).cell_size == 1_000_000.0
  expect parse("{sides}\ncellsize 250000.001").0.merged(4) fails :too_wide
  expect parse("{sides}\ncellsize 1").0.merged(5) fails :too_few_cells
}
