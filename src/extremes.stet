// The lowest and the highest of a grid's known heights.
import cpu/simd512
import ./grid { missing }

// Until a height is known, the lowest is above the highest.
pub data Extremes { lowest: i32 = i32.max_value(), highest: i32 = missing }

pub fn Extremes.join(self, other: Extremes) -> Extremes {
  Extremes { lowest: min(@lowest, other.lowest), highest: max(@highest, other.highest) }
}

pub simd fn Extremes.of(cells: [i32]) -> Extremes {
  // Every known height is between the two, and each is a known height if there is any.
  claim every cell in cells { cell == missing or result.lowest <= cell <= result.highest }
  claim if cells.all(cell => cell == missing) {
    result == Extremes {}
  } else {
    result.lowest != missing and cells.has(result.lowest) and cells.has(result.highest)
  }

  simd512.enable()
  var lowest = i32.max_value(), highest = missing
  for cell in cells {
    lowest = min(lowest, if cell == missing { i32.max_value() } else { cell })
    highest = max(highest, cell)
  }

  Extremes { lowest, highest }
}

// Returns the millimeters between the two, which is negative if no height is known.
pub fn Extremes.spread(self) -> Int { Int(@highest) - Int(@lowest) }
