// The rule that names a cell, and the count of each name.
import ./clearance

// A case's position is its number in the maps.
pub type Landform = unknown | ridge | valley | slope | flat

// How a cell compares with the average of a square around it. `excess` is its height less that
// average, and `margin` is how large that has to be to matter. Both are multiplied by the number of
// cells in the square, which keeps them exact.
pub data Standing { excess: Int, margin: Int }

inline fn Standing.is_above(self) -> Bool { @excess > @margin }
inline fn Standing.is_below(self) -> Bool { @excess < -@margin }

pub inline fn name(room: u16, small: Standing, large: Standing, is_gentle: Bool) -> Landform {
  claim (result == :unknown) == (room < 2)
  claim if result == :ridge { small.excess > small.margin or large.excess > large.margin }
  claim if result == :valley { small.excess < -small.margin or large.excess < -large.margin }
  claim if result == :flat { is_gentle }

  if not clearance.is_known(room) {
    :unknown
  } else if small.is_above() {
    :ridge
  } else if small.is_below() {
    :valley
  } else if large.is_above() {
    :ridge
  } else if large.is_below() {
    :valley
  } else if is_gentle {
    :flat
  } else {
    :slope
  }
}

pub data Counts { unknown: Size, ridge: Size, valley: Size, slope: Size, flat: Size }

pub fn Counts.of(self, landform: Landform) -> Size {
  match landform {
    :unknown => @unknown
    :ridge => @ridge
    :valley => @valley
    :slope => @slope
    :flat => @flat
  }
}

pub simd fn count(cells: [Landform]) -> Counts {
  claim result.unknown + result.ridge + result.valley + result.slope + result.flat == cells.size
  claim every landform: Landform { result.of(landform) == cells.count(cell => cell == landform) }

  var unknown = 0, ridge = 0, valley = 0, slope = 0, flat = 0
  for cell in cells {
    unknown += Int(cell == :unknown)
    ridge += Int(cell == :ridge)
    valley += Int(cell == :valley)
    slope += Int(cell == :slope)
    flat += Int(cell == :flat)
  }

  Counts { unknown, ridge, valley, slope, flat }
}
