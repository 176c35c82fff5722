// Searches the patches for places, a tile at a time. Only each tile's best place is kept, and the
// tile is searched again if a plot takes that.
import ./falls { Falls, Tile }
import ./grid { Grid, Side }
import ./measures
import ./patches { Patches }
import ./places { Place }
import ./planes { Planes }
import ./request { Arc, Request, Sides }
import ./tiles { Area }
import ./turns { Order, Turns }

// The rectangles of `columns` by `rows` in a grid. Their north-west cells are in its first `across`
// columns and `down` rows, which are cut into tiles.
data Tiling {
  columns: Side,
  rows: Side,
  across: Side,
  down: Side,
  tile_width: Side,
  tile_rows: Side,
}

// Returns none if the rectangle doesn't fit. A tile has about as many cells as a square of `side`,
// but is no smaller than the rectangle, so that the ground around it isn't most of the work.
fn Tiling.of(terrain: Grid, columns: Side, rows: Side, side: Side) -> Tiling? {
  (across, down) = (try Side.of(terrain.width - columns + 1), try Side.of(terrain.rows - rows + 1))
  tile_width = min(max(columns, side * side / min(max(rows, side), down)), across)
  tile_rows = min(max(rows, side * side / tile_width), down)
  Tiling { columns, rows, across, down, tile_width, tile_rows }
}

// Returns the tile that has the rectangle whose north-west cell this is.
fn Tiling.tile_at(self, x: Size, y: Size) -> Tile {
  (west, north) = (x.round_down(@tile_width), y.round_down(@tile_rows))
  (east, south) = (min(west + @tile_width, @across), min(north + @tile_rows, @down))
  Tile { columns: @columns, rows: @rows, corners: Area { west, east, north, south } }
}

fn Tiling.tiles(self) -> List<Tile> {
  var all = List<Tile>()
  for y in 0..@down by @tile_rows {
    for x in 0..@across by @tile_width { all.push(@tile_at(x, y)) }
  }

  all
}

// Returns a tiling for each way round that a plot fits in the grid.
fn tilings(terrain: Grid, sides: Sides, tile_side: Side) -> List<Tiling> {
  width = Side.of(measures.cells_to_cover(sides.width, terrain.cell_size)) else return []
  depth = Side.of(measures.cells_to_cover(sides.depth, terrain.cell_size)) else return []
  ways: List<(Side, Side)> = if width == depth {
    [(width, depth)]
  } else {
    [(width, depth), (depth, width)]
  }

  ways.filter_map(((columns, rows)) => Tiling.of(terrain, columns, rows, tile_side))
}

// Returns the best of a tile's places that share no cell with any of `taken`, and the number of
// each patch that holds one of them.
fn search_tile(
  terrain: Grid,
  suitable: Patches,
  arc: Arc?,
  tile: Tile,
  taken: [Place],
  edit falls: Falls,
) -> (Place?, List<u32>) {
  falls.measure(terrain, suitable, tile, taken)
  (reach, corners) = (tile.reach(), tile.corners)
  var fits = arc.map(_ => Planes(reach.west, reach.east, reach.north))
  var best: Place? = none, holders = Set<u32>()
  for north in corners.north..corners.south {
    suitable.each_run_in(north, corners.west, corners.east, (start, end, patch) => {
      var is_holder = holders.has(patch)
      for west in start..end {
        fall = falls.at(west, north) else continue
        place = Place { west, north, columns: tile.columns, rows: tile.rows, fall }
        is_best = best is not some(other) or place.is_better_than(other)

        // Facing is the slow test, so it's left out where it could change nothing.
        if is_holder and not is_best { continue }
        if arc is some(wanted)
            and edit fits is some(planes)
            and not wanted.allows(planes.facing(terrain, place)) {
          continue
        }

        if is_best { best = place }
        holders.add(patch)
        is_holder = true
      }
    })
  }

  (best, holders.keys())
}

// Returns the chosen places in order, and whether the patch of each rank has any place. The answer
// is the same for any `tile_side`.
pub fn find(
  terrain: Grid,
  suitable: Patches,
  asked: Request,
  tile_side: Side,
) -> (List<Place>, List<Bool>) {
  ways = tilings(terrain, asked.sides, tile_side)
  all = ways.flat_map(way => way.tiles())
  found = with Turns = Order() {
    turns.map_bands(
      all.size,
      () => Falls(),
      (edit falls, at) => search_tile(terrain, suitable, asked.arc, all[at], [], edit falls),
    )
  }

  var has_place = List.filled(suitable.size(), false)
  for (_, holders) in found {
    for patch in holders { has_place[patch - 1] = true }
  }

  chosen = places.choose(found.filter_map(((best, _)) => best), asked.count, (leader, taken) => {
    way = ways.first_where(each => each.columns == leader.columns) else panic("it came from one")
    var falls = Falls()
    search_tile(
      terrain,
      suitable,
      asked.arc,
      way.tile_at(leader.west, leader.north),
      taken,
      edit falls,
    ).0
  })

  (chosen, has_place)
}
