// Searches the patches for places, a zone at a time. At first only each zone's best place is kept,
// and the zone's shortlist is asked for another if a plot takes that.
import ./falls { Falls }
import ./grid { Grid, Side }
import ./patches { Patches }
import ./places { Place }
import ./planes { Planes }
import ./request { Arc, Request }
import ./shortlists { Shortlist }
import ./turns { Order, Turns }
import ./zones { Zone }

// Finds the places of a zone that share no cell with any of `taken`. Each competes for the item of
// `bests` that `slot_of` names. Returns the number of each patch that holds one of them.
inline fn search_zone(
  terrain: Grid,
  suitable: Patches,
  arc: Arc?,
  zone: Zone,
  taken: [Place],
  edit falls: Falls,
  edit bests: [Place?],
  slot_of: fn(Place) -> Int,
) -> List<u32> {
  falls.measure(terrain, suitable, zone, taken)
  (reach, corners) = (zone.reach(), zone.corners)
  var fits = arc.map(_ => Planes(reach.west, reach.east, reach.north))
  var holders = Set<u32>()
  for north in corners.north..corners.south {
    suitable.each_run_in(north, corners.west, corners.east, (start, end, patch) => {
      var is_holder = holders.has(patch)
      for west in start..end {
        fall = falls.at(west, north) else continue
        place = Place { west, north, columns: zone.columns, rows: zone.rows, fall }
        edit best = bests[slot_of(place)]
        is_best = best is not some(other) or place.is_better_than(other)

        // Facing is the slow test, so it's left out where it could change nothing.
        if is_holder and not is_best { continue }
        if arc is some(wanted)
            and edit fits is some(planes)
            and not wanted.allows(planes.facing(terrain, place)) {
          continue
        }

        if is_best { best = place }
        holders.add(patch)
        is_holder = true
      }
    })
  }

  holders.keys()
}

// Returns the best free place of each of a zone's slices that has any.
fn search_slices(
  terrain: Grid,
  suitable: Patches,
  arc: Arc?,
  zone: Zone,
  taken: [Place],
) -> List<Place> {
  var falls = Falls(), bests: List<Place?> = List.filled(shortlists.slice_count(zone), none)
  _ = search_zone(terrain, suitable, arc, zone, taken, edit falls, edit bests, place => {
    shortlists.slice_of(zone, place)
  })

  bests.filter_map(best => best)
}

// Returns the chosen places in order, and whether the patch of each rank has any place. The answer
// is the same for any `zone_side`.
pub fn find(
  terrain: Grid,
  suitable: Patches,
  asked: Request,
  zone_side: Side,
) -> (List<Place>, List<Bool>) {
  all = zones.for_plot(terrain, asked.sides, zone_side)
  found = with Turns = Order() {
    turns.map_bands(
      all.size,
      () => Falls(),
      (edit falls, at) => {
        var best: [Place?; 1] = [none]
        holders =
          search_zone(terrain, suitable, asked.arc, all[at], [], edit falls, edit best, _ => 0)
        (best[0], holders)
      },
    )
  }

  var has_place = List.filled(suitable.size(), false)
  for (_, holders) in found {
    for patch in holders { has_place[patch - 1] = true }
  }

  var remembered = Map<Size, Shortlist>()
  chosen = places.choose(found.map(((best, _)) => best), asked.count, (at, taken) => {
    edit shortlist = remembered.get_or_insert(at, Shortlist(all[at]))
    shortlist.best(taken, left => search_slices(terrain, suitable, asked.arc, left, taken))
  })

  (chosen, has_place)
}
