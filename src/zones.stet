// The parts of the grid that are searched for places, one at a time.
import ./grid { Area, CellSize, Grid, Side }
import ./measures { Length }
import ./places { Place, Span }
import ./request { Sides }

// The rectangles of `columns` by `rows` whose north-west cells are in `corners`
pub data Zone { columns: Span, rows: Span, corners: Area }

// Returns the cells that its rectangles cover.
pub fn Zone.reach(self) -> Area {
  Area { ..@corners, east: @corners.east + @columns - 1, south: @corners.south + @rows - 1 }
}

pub inline fn Zone.place_at(self, west: Size, north: Size, fall: Size) -> Place {
  Place { west, north, columns: @columns, rows: @rows, fall }
}

spec fn Zone.has(self, x: Int, y: Int) -> Bool {
  @corners.west <= x < @corners.east and @corners.north <= y < @corners.south
}

// Returns the corners of its rectangles that share a cell with a plot, if there are any.
pub fn Zone.blocked_by(self, plot: Place) -> Area? {
  (west, east) = (max(plot.west - @columns + 1, @corners.west), min(plot.east(), @corners.east))
  (north, south) = (max(plot.north - @rows + 1, @corners.north), min(plot.south(), @corners.south))
  if west < east and north < south { Area { west, east, north, south } } else { none }
}

// Cuts off the rectangles that a plot blocks, if they take up a whole side of the zone. Returns
// none if it blocks them all.
pub fn Zone.without(self, plot: Place) -> Zone? {
  // No rectangle is added, and none that's free is lost.
  claim every x: Size {
    every y: Size {
      is_kept = result is some(left) and left.has(x, y)
      is_blocked =
        plot.overlaps(Place { west: x, north: y, columns: @columns, rows: @rows, fall: 0 })
      if is_kept { @has(x, y) } else { is_blocked or not @has(x, y) }
    }
  }

  blocked = @blocked_by(plot) else return self
  if blocked == @corners { return none }
  var left = @corners
  if blocked == Area { ..@corners, east: blocked.east } { left.west = blocked.east }
  if blocked == Area { ..@corners, west: blocked.west } { left.east = blocked.west }
  if blocked == Area { ..@corners, south: blocked.south } { left.north = blocked.south }
  if blocked == Area { ..@corners, north: blocked.north } { left.south = blocked.north }
  Zone { ..self, corners: left }
}

// Returns how many corners a zone has from west to east, and from north to south.
//
// It aims for a square of `side` by `side`. But a zone's rectangles reach a whole plot beyond its
// corners, and that ground is measured too. So that this isn't most of the work, each side is at
// least the plot's. Where the plot or the grid changes one side, the other makes up for it.
fn zone_size(terrain: Grid, columns: Span, rows: Span, side: Side) -> (Size, Size) {
  wanted_corners = side * side

  // A tall plot makes the zone narrower, and a grid of few rows makes it wider.
  likely_height = min(max(side, rows), terrain.rows)
  width = max(wanted_corners / likely_height, columns)

  // A wide plot makes it shorter, and a grid of few columns makes it taller.
  usable_width = min(width, terrain.width)
  height = max(wanted_corners / usable_width, rows)
  (width, height)
}

// Cuts the rectangles of `columns` by `rows` that fit in the grid into zones.
fn zones_for(terrain: Grid, columns: Span, rows: Span, side: Side) -> List<Zone> {
  (across, down) = (terrain.width - columns + 1, terrain.rows - rows + 1)
  if across < 1 or down < 1 { return [] }
  (width, height) = zone_size(terrain, columns, rows, side)
  var all = List<Zone>()
  for north in 0..down by height {
    for west in 0..across by width {
      corners = Area {
        west,
        east: min(west + width, across),
        north,
        south: min(north + height, down),
      }

      all.push(Zone { columns, rows, corners })
    }
  }

  all
}

// Returns the cells that a plot's side takes, or none if no grid has so many.
fn span_of(length: Length, size: CellSize) -> Span? {
  Span.of(max(measures.cells_to_cover(length, size), 2))
}

// Returns the zones for a plot, either way round.
pub fn for_plot(terrain: Grid, sides: Sides, zone_side: Side) -> List<Zone> {
  width = span_of(sides.width, terrain.cell_size) else return []
  depth = span_of(sides.depth, terrain.cell_size) else return []
  var all = zones_for(terrain, width, depth, zone_side)
  if width != depth { all.append(zones_for(terrain, depth, width, zone_side)) }
  all
}
