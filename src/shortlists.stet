// What's remembered of a tile from one search to the next.
//
// A long, narrow plot cuts across hundreds of the tiles that lie the other way round. It can take
// the best place of each, as on level ground, but it takes only whole lines of their places. So the
// best of each other line is still good, and those tiles needn't be measured again.
import ./falls { Tile }
import ./places { Place }

// A tile's places are in lines across its length, unless a plot crosses too few tiles to matter.
const narrow = 4

pub fn line_of(tile: Tile, west: Int, north: Int) -> Int {
  if tile.rows >= narrow * tile.columns {
    north
  } else if tile.columns >= narrow * tile.rows {
    west
  } else {
    0
  }
}

// Returns a tile's first line and its last.
pub fn lines_of(tile: Tile) -> (Int, Int) {
  area = tile.corners
  (line_of(tile, area.west, area.north), line_of(tile, area.east - 1, area.south - 1))
}

// A place, in under a third of the room
data Entry { west: u32, north: u32, fall: u32 }

fn Entry.of(place: Place) -> Entry {
  Entry { west: u32(place.west), north: u32(place.north), fall: u32(place.fall) }
}

fn Entry.place(self, tile: Tile) -> Place {
  Place { west: @west, north: @north, columns: tile.columns, rows: tile.rows, fall: @fall }
}

fn Entry.has_line_in(self, tile: Tile) -> Bool {
  (first, last) = lines_of(tile)
  first <= line_of(tile, @west, @north) <= last
}

// `left` is what the first `seen` plots have left of the tile. Once that's been searched, `entries`
// has the best place of each line, from worst to best.
pub type Shortlist { left: Tile?, seen: Size = 0, entries: List<Entry>? = none }

pub fn Shortlist.new(tile: Tile) -> Shortlist { Shortlist { left: tile } }

// Returns the tile's best place that shares no cell with any of `taken`, which only ever grows.
// `search` returns the best such place of each line, for some part of the tile.
pub fn Shortlist.best(edit self, taken: [Place], search: fn(Tile) -> List<Place>) -> Place? {
  for plot in taken[@seen..] { @left = @left?.without(plot) }
  @seen = taken.size
  tile = @left else {
    @entries = none
    return none
  }

  // A line's best can only have got worse, so one that's ahead of the rest and still free wins.
  if edit @entries is some(entries) {
    while entries.last() is some(entry) and not entry.has_line_in(tile) { entries.pop() }
    place = (try entries.last()).place(tile)
    if not taken.any(plot => plot.overlaps(place)) { return place }
  }

  var found = search(tile)
  found.sort_with((one, other) => other.is_better_than(one))
  @entries = found.map(Entry.of)
  found.last()
}
