import random
import ./grid { Area }

fn best_of(all: [Place], taken: [Place]) -> Place? {
  places.plain_choice(all.filter(place => not taken.any(plot => plot.overlaps(place))), 1).first()
}

fn best_of_slices(all: [Place], left: Zone, taken: [Place]) -> List<Place> {
  List
    .filled_by(
      slice_count(left),
      at => best_of(all.filter(place => slice_of(left, place) == at), taken),
    )
    .filter_map(best => best)
}

// A zone of 3 by 24 corners or the other way round, and its places
fn zone_of(is_tall: Bool, fall: fn() -> Size) -> (Zone, List<Place>) {
  (columns, rows, across, down) = if is_tall { (2, 24, 3, 24) } else { (24, 2, 24, 3) }
  all = List.filled_by(across * down, at => {
    Place { west: 30 + at % across, north: 30 + at / across, columns, rows, fall: fall() }
  })

  corners = Area { west: 30, east: 30 + across, north: 30, south: 30 + down }
  (Zone { columns, rows, corners }, all)
}

test "it gives the best free place, wherever the plots fall" (seed: u16, is_tall: Bool) {
  var rng = random.new(u64(seed))
  (zone, all) = zone_of(is_tall, () => rng.below(9))
  var shortlist = Shortlist(zone), taken = List<Place>()
  for _ in 0..12 {
    (columns, rows) = [(2, 24), (24, 2)][rng.below(2)]
    taken.push(Place { west: rng.below(80), north: rng.below(80), columns, rows, fall: 0 })
    if rng.below(3) == 0 { continue }
    expect shortlist.best(taken, left => best_of_slices(all, left, taken)) == best_of(all, taken)
  }
}

test "plots that cut right across a zone don't make it search again" {
  is_tall = each(true, false)
  (zone, all) = zone_of(is_tall, () => 0)
  var shortlist = Shortlist(zone), taken = List<Place>(), searches = 0
  for along in 30..54 by 2 {
    (west, north) = if is_tall { (20, along) } else { (along, 20) }
    taken.push(Place { west, north, columns: zone.rows, rows: zone.columns, fall: 0 })
    best = shortlist.best(taken, left => {
      searches += 1
      best_of_slices(all, left, taken)
    })

    expect best == best_of(all, taken)
  }

  expect searches == 1
}
