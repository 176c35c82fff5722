// Lengths and volumes, worked out exactly from the decimal that a cell's size was written as. In
// floats, 2.1 m would be just over 7 cells of 0.3 m.
import big { Integer }
import ./grid { CellSize, Grid }
import ./places { Place }

pub type Hundredths = Decimal(2)

// In meters
pub type Length = Hundredths where it > 0

// The shortest decimal of a `CellSize` has no more places than this.
const size_places = 18
const per_centimeter = 10.pow(size_places - 2)

// A cell's size, in 10^-18 meters
type Exact = i128 where it > 0

// Writes a decimal out to so many places, without its point.
fn digits_of(decimal: Str, decimal_places: Size) -> Text {
  (whole, fraction) = decimal.cut('.')
  "{whole}{(fraction else "").pad_end(decimal_places, '0')}"
}

fn exactly(size: CellSize) -> Exact {
  digits = digits_of(size.without_exponent(), size_places)
  i128.parse(digits) catch _ { panic("a size is a decimal") }
}

// Returns the fewest whole cells that cover a length.
pub fn cells_to_cover(length: Length, size: CellSize) -> i128 {
  claim (result - 1) * exactly(size) < length.units * per_centimeter <= result * exactly(size)

  (i128(length.units) * per_centimeter - 1) / exactly(size) + 1
}

fn nearest_float(units: Integer, decimal_places: Size) -> F64 {
  units.divide_to_float(Integer.from_int(10).pow(decimal_places))
    else panic("a few cells can't take a float to infinity")
}

// Returns the size of a cell that's as wide as `cells` of these, or none if that's too wide.
pub fn size_of(cells: grid.Side, size: CellSize) -> CellSize? {
  width = cells * exactly(size)
  if width > exactly(grid.max_cell_size) { return none }
  nearest_float(Integer.from_i128(width), size_places)
}

// Returns the map coordinate that's so many half cells on from `position`.
pub fn moved(position: F64, half_cells: Size, size: CellSize) -> F64 {
  text = position.without_exponent()
  decimal_places = max((text.cut('.').1 else "").size, size_places + 1)
  start = Integer.parse_decimal(digits_of(text, decimal_places)) else panic("it's a decimal")
  half_cell = Integer.from_i128(5 * exactly(size))
    .mul(Integer.from_int(10).pow(decimal_places - size_places - 1))
  nearest_float(start.add(half_cell.mul_int(half_cells)), decimal_places)
}

// Returns the volume above a place's mean height, in tenths of a cubic meter. A half goes up.
pub fn cut(terrain: Grid, place: Place) -> i128 {
  var heights = List.filled(place.columns, i32(0)), sum = 0, excess: i128 = 0
  for y in place.north..place.south() {
    terrain.unpack(place.west, y, edit heights)
    sum += heights.sum(height => Int(height))
  }

  // The mean is a fraction, so the excess is multiplied by the number of cells.
  cells = place.columns * place.rows
  for y in place.north..place.south() {
    terrain.unpack(place.west, y, edit heights)
    for height in heights { excess += max(cells * Int(height) - sum, 0) }
  }

  area = Integer.from_i128(exactly(terrain.cell_size)).pow(2)
  per_tenth = Integer.from_int(10).pow(2 * size_places + 2).mul_int(cells)
  tenths =
    Integer.from_i128(excess).mul(area).div_rounded(per_tenth, :half_up) else panic("it has cells")
  tenths.to_i128() else panic("the largest grid's volume fits")
}
