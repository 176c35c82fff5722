// Searches the patches for places, a tile at a time. At first only each tile's best place is kept,
// and the tile's shortlist is asked for another if a plot takes that.
import ./falls { Falls, Tile }
import ./grid { CellSize, Grid, Side }
import ./measures { Length }
import ./patches { Patches }
import ./places { Place, Span }
import ./planes { Planes }
import ./request { Arc, Request, Sides }
import ./shortlists { Shortlist }
import ./tiles { Area }
import ./turns { Order, Turns }

// Cuts the rectangles of `columns` by `rows` that fit in the grid into tiles. A tile has about as
// many as a square of `side`, but is no smaller than one of them, so that the ground around it
// isn't most of the work. A thin grid makes it longer, but few rectangles across the grid don't,
// since each brings all of its ground.
fn tiles_for(terrain: Grid, columns: Span, rows: Span, side: Side) -> List<Tile> {
  (across, down) = (terrain.width - columns + 1, terrain.rows - rows + 1)
  if across < 1 or down < 1 { return [] }
  width = max(columns, side * side / min(max(rows, side), terrain.rows))
  height = max(rows, side * side / min(width, terrain.width))
  var all = List<Tile>()
  for north in 0..down by height {
    for west in 0..across by width {
      corners = Area {
        west,
        east: min(west + width, across),
        north,
        south: min(north + height, down),
      }

      all.push(Tile { columns, rows, corners })
    }
  }

  all
}

// Returns the cells that a plot's side takes, or none if no grid has so many.
fn span_of(length: Length, size: CellSize) -> Span? {
  Span.of(max(measures.cells_to_cover(length, size), 2))
}

// Returns the tiles for a plot, either way round.
fn all_tiles(terrain: Grid, sides: Sides, tile_side: Side) -> List<Tile> {
  width = span_of(sides.width, terrain.cell_size) else return []
  depth = span_of(sides.depth, terrain.cell_size) else return []
  var all = tiles_for(terrain, width, depth, tile_side)
  if width != depth { all.append(tiles_for(terrain, depth, width, tile_side)) }
  all
}

// Finds the places of a tile that share no cell with any of `taken`. Each competes for the item of
// `bests` that `slot_of` names. Returns the number of each patch that holds one of them.
inline fn search_tile(
  terrain: Grid,
  suitable: Patches,
  arc: Arc?,
  tile: Tile,
  taken: [Place],
  edit falls: Falls,
  edit bests: [Place?],
  slot_of: fn(Place) -> Int,
) -> List<u32> {
  falls.measure(terrain, suitable, tile, taken)
  (reach, corners) = (tile.reach(), tile.corners)
  var fits = arc.map(_ => Planes(reach.west, reach.east, reach.north))
  var holders = Set<u32>()
  for north in corners.north..corners.south {
    suitable.each_run_in(north, corners.west, corners.east, (start, end, patch) => {
      var is_holder = holders.has(patch)
      for west in start..end {
        fall = falls.at(west, north) else continue
        place = Place { west, north, columns: tile.columns, rows: tile.rows, fall }
        edit best = bests[slot_of(place)]
        is_best = best is not some(other) or place.is_better_than(other)

        // Facing is the slow test, so it's left out where it could change nothing.
        if is_holder and not is_best { continue }
        if arc is some(wanted)
            and edit fits is some(planes)
            and not wanted.allows(planes.facing(terrain, place)) {
          continue
        }

        if is_best { best = place }
        holders.add(patch)
        is_holder = true
      }
    })
  }

  holders.keys()
}

// Returns the best free place of each of a tile's lines that has any.
fn search_lines(
  terrain: Grid,
  suitable: Patches,
  arc: Arc?,
  tile: Tile,
  taken: [Place],
) -> List<Place> {
  (first, last) = shortlists.lines_of(tile)
  var falls = Falls(), bests: List<Place?> = List.filled(last - first + 1, none)
  _ = search_tile(terrain, suitable, arc, tile, taken, edit falls, edit bests, place => {
    shortlists.line_of(tile, place.west, place.north) - first
  })

  bests.filter_map(best => best)
}

// Returns the chosen places in order, and whether the patch of each rank has any place. The answer
// is the same for any `tile_side`.
pub fn find(
  terrain: Grid,
  suitable: Patches,
  asked: Request,
  tile_side: Side,
) -> (List<Place>, List<Bool>) {
  all = all_tiles(terrain, asked.sides, tile_side)
  found = with Turns = Order() {
    turns.map_bands(
      all.size,
      () => Falls(),
      (edit falls, at) => {
        var best: [Place?; 1] = [none]
        holders =
          search_tile(terrain, suitable, asked.arc, all[at], [], edit falls, edit best, _ => 0)
        (best[0], holders)
      },
    )
  }

  var has_place = List.filled(suitable.size(), false)
  for (_, holders) in found {
    for patch in holders { has_place[patch - 1] = true }
  }

  var remembered = Map<Size, Shortlist>()
  chosen = places.choose(found.map(((best, _)) => best), asked.count, (at, taken) => {
    edit shortlist = remembered.get_or_insert(at, Shortlist(all[at]))
    shortlist.best(taken, left => search_lines(terrain, suitable, asked.arc, left, taken))
  })

  (chosen, has_place)
}
