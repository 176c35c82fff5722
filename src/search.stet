// Searches the patches for places, a zone at a time. At first only each zone's best place is kept,
// and the zone's shortlist is asked for another if a plot takes that.
import ./falls { Falls }
import ./grid { Grid, Side }
import ./patches { Patches }
import ./places { Place }
import ./planes { Planes }
import ./request { Arc, Request }
import ./shortlists { Shortlist }
import ./turns { Order, Turns }
import ./zones { Zone }

// Tests the facing of a zone's places, from north to south. It's the slow part of a search, so it's
// left out wherever it could change nothing.
type FacingFilter = any_way | within(Arc, Planes)

fn FacingFilter.new(arc: Arc?, zone: Zone) -> FacingFilter {
  wanted = arc else return :any_way
  reach = zone.reach()
  :within(wanted, Planes(reach.west, reach.east, reach.north))
}

inline fn FacingFilter.allows(edit self, terrain: Grid, place: Place) -> Bool {
  :within(wanted, planes) = edit self else return true
  wanted.allows(planes.facing(terrain, place))
}

inline fn improves_on(place: Place, best: Place?) -> Bool {
  best is not some(other) or place.is_better_than(other)
}

// What's the same for every zone
data Search { terrain: read Grid, suitable: read Patches, arc: Arc? }

// A zone's best place, and the number of each patch that holds any of its places
data Overview { best: Place?, holders: List<u32> }

// Searches a zone before any plot has been chosen. `falls` is scratch space.
fn Search.overview(self, zone: Zone, edit falls: Falls) -> Overview {
  falls.measure(@terrain, @suitable, zone, [])
  var facings = FacingFilter(@arc, zone), best: Place? = none, holders = Set<u32>()
  @suitable.each_run_within(zone.corners, (north, start, end, patch) => {
    var is_holder = holders.has(patch)
    for west in start..end {
      place = zone.place_at(west, north, falls.at(west, north) else continue)
      is_best = improves_on(place, best)
      if (is_best or not is_holder) and facings.allows(@terrain, place) {
        if is_best { best = place }
        holders.add(patch)
        is_holder = true
      }
    }
  })

  Overview { best, holders: holders.keys() }
}

// Returns the best place that shares no cell with any of `taken`, for each slice that has one.
fn Search.best_of_slices(self, zone: Zone, taken: [Place]) -> List<Place> {
  var falls = Falls(), facings = FacingFilter(@arc, zone)
  var bests: List<Place?> = List.filled(shortlists.slice_count(zone), none)
  falls.measure(@terrain, @suitable, zone, taken)
  @suitable.each_run_within(zone.corners, (north, start, end, _) => {
    for west in start..end {
      place = zone.place_at(west, north, falls.at(west, north) else continue)
      edit best = bests[shortlists.slice_of(zone, place)]
      if improves_on(place, best) and facings.allows(@terrain, place) { best = place }
    }
  })

  bests.filter_map(best => best)
}

// Returns the chosen places in order, and whether the patch of each rank has any place. The answer
// is the same for any `zone_side`.
pub fn find(
  terrain: Grid,
  suitable: Patches,
  asked: Request,
  zone_side: Side,
) -> (List<Place>, List<Bool>) {
  all = zones.for_plot(terrain, asked.sides, zone_side)
  search = Search { terrain, suitable, arc: asked.arc }
  overviews = with Turns = Order() {
    turns.map_bands(
      all.size,
      () => Falls(),
      (edit falls, at) => search.overview(all[at], edit falls),
    )
  }

  var has_place = List.filled(suitable.size(), false)
  for overview in overviews {
    for patch in overview.holders { has_place[patch - 1] = true }
  }

  var remembered = Map<Size, Shortlist>()
  chosen = places.choose(overviews.map(overview => overview.best), asked.count, (at, taken) => {
    edit shortlist = remembered.get_or_insert(at, Shortlist(all[at]))
    shortlist.best(taken, left => search.best_of_slices(left, taken))
  })

  (chosen, has_place)
}
