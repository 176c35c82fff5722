// Cuts a grid into tiles, and finds how much ground around each its squares can reach. Gaps keep
// squares small, so that's often far less than the radius that was asked for.
import masks
import ./clearance { Clearances, Gaps, group }
import ./grid { Area, Grid, Side }

// A cell of a coarse map stands for this many of the grid's each way.
const scale = 16

// `clearances` has each coarse cell's distance from those that are known to hold a gap.
type CoarseMap { columns: Size, rows: Size, clearances: Clearances }

simd fn CoarseMap.new(terrain: Grid) -> CoarseMap {
  (columns, rows) = (terrain.width.ceil_div(scale), terrain.rows.ceil_div(scale))
  stride = columns.round_up(group)
  var has_gap = List.filled(stride * rows, true)
  has_gap.parallel_chunks(stride, (first, edit row) => {
    row[..columns].fill(false)
    north = first / stride * scale
    for y in north..min(north + scale, terrain.rows) {
      terrain.sample_gaps(y, x => { row[x / scale] = true })
    }
  })

  marks = List.filled_by(has_gap.size / group, at => {
    cells = has_gap.chunk(at, group)
    masks.bitmask_x64(k => cells[k])
  })

  var clearances = Clearances()
  _ = clearances.measure(Gaps { groups: stride / group, rows, masks: marks }, 0)
  CoarseMap { columns, rows, clearances }
}

// Returns a radius that no complete square around a cell of `area` exceeds. A gap that's n coarse
// cells away is at most `scale * n + scale - 1` steps away, and a square stops one short of it.
fn CoarseMap.largest_radius(self, area: Area) -> Size {
  var most: u16 = 0
  for y in area.north / scale..area.south.ceil_div(scale) {
    for steps in @clearances.row(y)[area.west / scale..area.east.ceil_div(scale)] {
      most = max(most, steps)
    }
  }

  scale * most + scale - 2
}

// Returns about how large the squares are on average, where none is over `limit`.
fn CoarseMap.mean_radius(self, limit: Size) -> Size {
  var total = 0
  for y in 0..@rows {
    for steps in @clearances.row(y)[..@columns] { total += min(scale * Int(steps), limit) }
  }

  total / (@rows * @columns)
}

// The tiles are `width` by `rows`, apart from the last. `whole` is the grid, and `radius` is the
// most that any square reaches.
pub type Tiling {
  pub readonly width: Side,
  pub readonly rows: Side,
  whole: Area,
  radius: Size,
  coarse: CoarseMap?,
}

// Bands of tiles are shared among the cores, which goes evenly if their number divides by this.
const band_multiple = 4

// A tile is at least `min_side` each way, and large enough that the ground around it isn't most of
// the work. A radius that's within a coarse cell or two isn't worth a coarse map.
pub fn Tiling.new(terrain: Grid, asked: Size, min_side: Side) -> Tiling {
  claim result.whole == Area { west: 0, east: terrain.width, north: 0, south: terrain.rows }
  claim min(asked, 1) <= result.radius <= asked

  whole = Area { west: 0, east: terrain.width, north: 0, south: terrain.rows }
  coarse = if asked > 2 * scale { CoarseMap(terrain) } else { none }
  radius = if coarse is some(map) { min(map.largest_radius(whole), asked) } else { asked }
  usual = if coarse is some(map) { map.mean_radius(radius) } else { radius }
  side = max(min_side, max(4 * usual, 3 * radius / 2))
  bands = terrain.rows.ceil_div(side)
  rows =
    terrain.rows.ceil_div(if bands > band_multiple { bands.round_up(band_multiple) } else { bands })
  Tiling { width: side.round_up(group), rows, whole, radius, coarse }
}

fn Tiling.largest_radius(self, area: Area) -> Size {
  if @coarse is some(map) { min(map.largest_radius(area), @radius) } else { @radius }
}

// Returns an area that holds every square of a tile. A cell's square is at most one larger than its
// neighbor's, so on each side it's a cell at the edge whose square reaches furthest.
pub fn Tiling.reach(self, tile: Area) -> Area {
  // It takes in the cells beside the tile, so its own edge makes none of the tile's unknown.
  claim if @radius > 0 {
    result.west <= max(tile.west - 1, 0)
      and result.east >= min(tile.east + 1, @whole.east)
      and result.north <= max(tile.north - 1, 0)
      and result.south >= min(tile.south + 1, @whole.south)
  }

  Area {
    west: max(tile.west - @largest_radius(Area { ..tile, east: tile.west + 1 }), 0),
    east: min(tile.east + @largest_radius(Area { ..tile, west: tile.east - 1 }), @whole.east),
    north: max(tile.north - @largest_radius(Area { ..tile, south: tile.north + 1 }), 0),
    south: min(tile.south + @largest_radius(Area { ..tile, north: tile.south - 1 }), @whole.south),
  }
}
