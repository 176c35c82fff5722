// What's remembered of a zone from one search to the next.
//
// A long, narrow plot cuts across hundreds of the zones that lie the other way round. It can take
// the best place of each, as on level ground, but it takes only whole slices of their places. So
// the best of each other slice is still good, and those zones needn't be measured again.
import ./places { Place }
import ./zones { Zone }

// A slice is the places that start in one row, or in one column, or else all of the zone's.
type Slicing = by_row | by_column | whole

// A plot that's less than this many times as long as it's wide crosses too few zones to matter.
const narrow = 4

// A zone is sliced across the length of its places.
fn slicing_of(zone: Zone) -> Slicing {
  if zone.rows >= narrow * zone.columns { return :by_row }
  if zone.columns >= narrow * zone.rows { :by_column } else { :whole }
}

pub fn slice_count(zone: Zone) -> Size {
  match slicing_of(zone) {
    :by_row => zone.corners.south - zone.corners.north
    :by_column => zone.corners.east - zone.corners.west
    :whole => 1
  }
}

// Returns the number of the slice that a place is in, where the zone's first is 0.
pub fn slice_of(zone: Zone, place: Place) -> Int {
  match slicing_of(zone) {
    :by_row => place.north - zone.corners.north
    :by_column => place.west - zone.corners.west
    :whole => 0
  }
}

// A place, in under a third of the room
data Entry { west: u32, north: u32, fall: u32 }

fn Entry.of(place: Place) -> Entry {
  Entry { west: u32(place.west), north: u32(place.north), fall: u32(place.fall) }
}

fn Entry.place(self, zone: Zone) -> Place { zone.place_at(@west, @north, @fall) }

fn Entry.has_slice_in(self, zone: Zone) -> Bool {
  0 <= slice_of(zone, @place(zone)) < slice_count(zone)
}

// `left` is what the first `seen` plots have left of the zone. Once that's been searched, `entries`
// has the best place of each slice, from worst to best.
pub type Shortlist { left: Zone?, seen: Size = 0, entries: List<Entry>? = none }

pub fn Shortlist.new(zone: Zone) -> Shortlist { Shortlist { left: zone } }

// Returns the zone's best place that shares no cell with any of `taken`, which only ever grows.
// `search` returns the best such place of each slice, for some part of the zone.
pub fn Shortlist.best(edit self, taken: [Place], search: fn(Zone) -> List<Place>) -> Place? {
  for plot in taken[@seen..] { @left = @left?.without(plot) }
  @seen = taken.size
  zone = @left else {
    @entries = none
    return none
  }

  // A slice's best can only have got worse, so one that's ahead of the rest and still free wins.
  if edit @entries is some(entries) {
    while entries.last() is some(entry) and not entry.has_slice_in(zone) { entries.pop() }
    place = (try entries.last()).place(zone)
    if not taken.any(plot => plot.overlaps(place)) { return place }
  }

  var found = search(zone)
  found.sort_with((one, other) => other.is_better_than(one))
  @entries = found.map(Entry.of)
  found.last()
}
