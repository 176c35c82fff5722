// Walks down a band of rows, which counts its landforms and traces its patches. The maps are
// written on the way, so that each row is worked out just once.
import ./census { Census }
import ./grid { Side }
import ./landform
import ./patches { Tracer }
import ./runs { Limits }
import ./survey { Row, Survey }

// The rows of a grid, in bands of about so many cells.
pub data Bands { rows: Side, band_rows: Side }

pub fn Bands.new(found: Survey, cells: Side) -> Bands {
  Bands { rows: found.terrain.rows, band_rows: cells.ceil_div(found.terrain.width) }
}

pub fn Bands.count(self) -> Size { @rows.ceil_div(@band_rows) }
pub fn Bands.first(self, band: Size) -> Size { band * @band_rows }
pub fn Bands.end(self, band: Size) -> Size { min(@first(band + 1), @rows) }

// A core's scratch space, for one band after another
pub type Walk { row: Row, tracer: Tracer }

pub fn Walk.new(found: Survey, limits: Limits) -> Walk {
  Walk { row: Row(found), tracer: Tracer(limits) }
}

fn Walk.move_to(edit self, found: Survey, y: Size) {
  // A cell that's named unknown never joins a run, and nor does one whose landform is avoided.
  claim every x: Int {
    if @tracer.holds(x) { landform.name_at(@row.reliefs, @row.gentle, x) != :unknown }
  }

  claim every x: Int {
    if @tracer.holds(x) {
      not @tracer.limits.avoid.has(landform.name_at(@row.reliefs, @row.gentle, x))
    }
  }

  @row.move_to(found, y)
  @tracer.add_row(u32(y), @row.surface.steepness, @row.reliefs)
}

// What a walk found in one band.
pub data Tally { census: Census, traced: patches.Band }

// Calls `visit` with each row of a band, and its number.
pub inline fn Walk.go_down<E>(
  edit self,
  found: Survey,
  bands: Bands,
  band: Size,
  for_map: Bool,
  visit: fn(Size, Row) fails E,
) -> Tally {
  require band < bands.count()

  // Each cell of the band is counted.
  claim if succeeds {
    result.census.width == found.terrain.width
      and result.census.north == bands.first(band)
      and result.census.south == bands.end(band)
  }

  var counted = Census(found.terrain.width, bands.first(band))
  for y in bands.first(band)..bands.end(band) {
    @move_to(found, y)
    counted.add_row(@row.reliefs, @row.gentle)
    visit(y, @row)
  }

  Tally { census: counted, traced: @tracer.finish(for_map) }
}
