// How far each cell is from missing data, in steps that may be diagonal. Everything beyond the
// border counts as missing, so the square of radius `clearance - 1` around a cell is complete.
import ./grid { Side }

// A grid's shorter side is under 50,000 cells, so a longer way along a row never is the shortest.
const far = 50_000

// A missing cell has a clearance of 0, and a cell beside one has 1.
pub fn is_known(clearance: u16) -> Bool { clearance >= 2 }

simd fn measure_along_row(heights: [i32], edit out: [u16]) {
  require out.size == heights.size, heights.size <= grid.max_cells

  var start = 0
  while start < heights.size {
    size = heights[start..].find(grid.missing) else heights.size - start
    edit run = out[start..start + size]
    for at in 0..size { run[at] = u16(min(min(i32(at + 1), i32(size - at)), far)) }
    start += size + 1
  }
}

// No cell is more than one step farther than a cell that touches it in the next row.
simd fn step_from(next: [u16], edit row: [u16]) {
  require next.size == row.size

  for x in 1..row.size - 1 {
    row[x] = min(row[x], min(min(next[x - 1], next[x]), next[x + 1]).saturating_add(1))
  }
}

pub fn measure(heights: [i32], width: Side) -> List<u16> {
  require heights.size % width == 0, heights.size <= grid.max_cells

  rows = heights.size / width
  var out = List.filled(heights.size, u16(0))
  for y in 0..rows {
    at = y * width
    measure_along_row(heights[at..at + width], edit out[at..at + width])
    if y == 0 or y == rows - 1 {
      for edit cell in out[at..at + width] { cell = min(cell, 1) }
    } else {
      step_from(out[at - width..at], edit out[at..at + width])
    }
  }

  for y in reverse 1..rows {
    at = y * width
    step_from(out[at..at + width], edit out[at - width..at])
  }

  out
}
