// The way that a place faces, from the plane that fits its heights best by least squares.
import ./grid { Area, CellSize, Grid }
import ./places { Place, Span }

// The way downhill, in whole degrees clockwise from north, or else `level`.
pub type Facing = Int where -1 <= it <= 359
pub const level = -1

const one_degree = 0.017455064928217585  // As a rise over a run

// The sum of some heights, and their sums when each is multiplied by its column or by its row.
// They're exact, so a place's facing doesn't depend on what was summed before it.
data Moments { sum: Int = 0, by_column: i128 = 0, by_row: i128 = 0 }

// Fits planes to places of one shape in an area, from north to south, in a few steps each.
// `columns` has each column's moments over the rows from `area.north` up to `area.south`, and
// `before` has the total of the columns before each.
pub type Planes { area: Area, columns: List<Moments>, before: List<Moments>, heights: List<i32> }

// The places will be from `west` up to `east`, and none will start before row `north`.
pub fn Planes.new(west: Size, east: Size, north: Size) -> Planes {
  Planes {
    area: Area { west, east, north, south: north },
    columns: List.filled(east - west, Moments {}),
    before: List.filled(east - west + 1, Moments {}),
    heights: List.filled(east - west, i32(0)),
  }
}

// A missing cell is summed like any other, and cancels out of each place that doesn't hold it.
fn Planes.add_row(edit self, terrain: Grid, y: Size, sign: Int) {
  terrain.unpack(@area.west, y, edit @heights)
  for x, edit column in @columns {
    height = sign * Int(@heights[x])
    column.sum += height
    column.by_row += i128(y * height)
  }
}

fn Planes.move_to(edit self, terrain: Grid, north: Size, south: Size) {
  require north >= @area.north, south >= @area.south

  for y in @area.north..min(north, @area.south) { @add_row(terrain, y, -1) }
  for y in max(north, @area.south)..south { @add_row(terrain, y, 1) }
  @area = Area { ..@area, north, south }

  var total = Moments {}
  for x, column in @columns {
    total.sum += column.sum
    total.by_column += i128(@area.west + x) * i128(column.sum)
    total.by_row += column.by_row
    @before[x + 1] = total
  }
}

// Returns how many millimeters the plane rises from each cell to the next, along a side that's
// `length` cells from `first` on.
fn rise(sum: Int, moment: i128, first: Size, length: Span, breadth: Span) -> F64 {
  about_middle = 2 * moment - i128(2 * first + length - 1) * i128(sum)
  6.0 * F64(about_middle) / (F64(length * breadth) * F64(length * length - 1))
}

// `east` and `south` are how fast the plane rises in those directions.
fn facing_of(east: F64, south: F64, size: CellSize) -> Facing {
  least = one_degree * 1000.0 * size
  if east * east + south * south < least * least { return level }
  bearing = (-east).atan2(south).to_degrees().round().to_int() else panic("it's an angle")
  bearing.floor_mod(360)
}

pub fn Planes.facing(edit self, terrain: Grid, place: Place) -> Facing {
  if place.north != @area.north or place.south() != @area.south {
    @move_to(terrain, place.north, place.south())
  }

  (from, to) = (@before[place.west - @area.west], @before[place.east() - @area.west])
  sum = to.sum - from.sum
  facing_of(
    rise(sum, to.by_column - from.by_column, place.west, place.columns, place.rows),
    rise(sum, to.by_row - from.by_row, place.north, place.rows, place.columns),
    terrain.cell_size,
  )
}
