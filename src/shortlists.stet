// What's remembered of a zone from one search to the next.
//
// A long, narrow plot cuts across hundreds of the zones that lie the other way round. It can take
// the best place of each, as on level ground, but it takes only whole lines of their places. So the
// best of each other line is still good, and those zones needn't be measured again.
import ./places { Place }
import ./zones { Zone }

// A zone's places are in lines across its length, unless a plot crosses too few zones to matter.
const narrow = 4

pub fn line_of(zone: Zone, west: Int, north: Int) -> Int {
  if zone.rows >= narrow * zone.columns {
    north
  } else if zone.columns >= narrow * zone.rows {
    west
  } else {
    0
  }
}

// Returns a zone's first line and its last.
pub fn lines_of(zone: Zone) -> (Int, Int) {
  area = zone.corners
  (line_of(zone, area.west, area.north), line_of(zone, area.east - 1, area.south - 1))
}

// A place, in under a third of the room
data Entry { west: u32, north: u32, fall: u32 }

fn Entry.of(place: Place) -> Entry {
  Entry { west: u32(place.west), north: u32(place.north), fall: u32(place.fall) }
}

fn Entry.place(self, zone: Zone) -> Place {
  Place { west: @west, north: @north, columns: zone.columns, rows: zone.rows, fall: @fall }
}

fn Entry.has_line_in(self, zone: Zone) -> Bool {
  (first, last) = lines_of(zone)
  first <= line_of(zone, @west, @north) <= last
}

// `left` is what the first `seen` plots have left of the zone. Once that's been searched, `entries`
// has the best place of each line, from worst to best.
pub type Shortlist { left: Zone?, seen: Size = 0, entries: List<Entry>? = none }

pub fn Shortlist.new(zone: Zone) -> Shortlist { Shortlist { left: zone } }

// Returns the zone's best place that shares no cell with any of `taken`, which only ever grows.
// `search` returns the best such place of each line, for some part of the zone.
pub fn Shortlist.best(edit self, taken: [Place], search: fn(Zone) -> List<Place>) -> Place? {
  for plot in taken[@seen..] { @left = @left?.without(plot) }
  @seen = taken.size
  zone = @left else {
    @entries = none
    return none
  }

  // A line's best can only have got worse, so one that's ahead of the rest and still free wins.
  if edit @entries is some(entries) {
    while entries.last() is some(entry) and not entry.has_line_in(zone) { entries.pop() }
    place = (try entries.last()).place(zone)
    if not taken.any(plot => plot.overlaps(place)) { return place }
  }

  var found = search(zone)
  found.sort_with((one, other) => other.is_better_than(one))
  @entries = found.map(Entry.of)
  found.last()
}
