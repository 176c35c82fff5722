// The rule that names a cell, and the count of each name.
import masks

// A case's position is its number in the maps.
pub type Landform = unknown | ridge | valley | slope | flat

// A bit for each of 64 cells in a row that's far enough above the average of a square around it,
// and one for each that's as far below.
pub data Standing { above: u64, below: u64 }

// What their surroundings say about 64 cells. A ridge is raised, a valley is sunken, and an unknown
// cell is both.
pub data Relief { raised: u64, sunken: u64 }

// `known` has the cells that aren't beside missing data.
pub inline fn Relief.of(known: u64, small: Standing, large: Standing) -> Relief {
  claim result.known() == known
  claim result.raised & known & ~(small.above | large.above) == 0
  claim result.sunken & known & ~(small.below | large.below) == 0

  ridges = small.above | (~small.below & large.above)
  valleys = ~ridges & (small.below | large.below)
  Relief { raised: ridges | ~known, sunken: valleys | ~known }
}

pub inline fn Relief.known(self) -> u64 { ~(@raised & @sunken) }

pub inline fn has(cells: u64, cell: masks.Lane64) -> Bool { (cells >> cell) & 1 == 1 }

pub inline fn Relief.name(self, cell: masks.Lane64, is_gentle: Bool) -> Landform {
  claim (result == :unknown) == not has(@known(), cell)
  claim if result == :ridge { has(@raised & @known(), cell) }
  claim if result == :valley { has(@sunken & @known(), cell) }
  claim if result == :flat { is_gentle }

  (is_raised, is_sunken) = (has(@raised, cell), has(@sunken, cell))
  if is_raised {
    if is_sunken { :unknown } else { :ridge }
  } else if is_sunken {
    :valley
  } else if is_gentle {
    :flat
  } else {
    :slope
  }
}

pub data Counts { unknown: Size, ridge: Size, valley: Size, slope: Size, flat: Size }

pub fn Counts.of(self, landform: Landform) -> Size {
  match landform {
    :unknown => @unknown
    :ridge => @ridge
    :valley => @valley
    :slope => @slope
    :flat => @flat
  }
}

pub simd fn count(cells: [Landform]) -> Counts {
  claim result.unknown + result.ridge + result.valley + result.slope + result.flat == cells.size
  claim every landform: Landform { result.of(landform) == cells.count(cell => cell == landform) }

  var unknown = 0, ridge = 0, valley = 0, slope = 0, flat = 0
  for cell in cells {
    unknown += Int(cell == :unknown)
    ridge += Int(cell == :ridge)
    valley += Int(cell == :valley)
    slope += Int(cell == :slope)
    flat += Int(cell == :flat)
  }

  Counts { unknown, ridge, valley, slope, flat }
}
