import random

fn cells_of(place: Place) -> List<(Int, Int)> {
  List.filled_by(
    place.columns * place.rows,
    at => (place.west + at % place.columns, place.north + at / place.columns),
  )
}

// Works from the words of README.md, with every place in one list.
pub fn plain_choice(all: [Place], count: Size) -> List<Place> {
  var chosen = List<Place>(), used = Set<(Int, Int)>()
  for place in all.sorted_by(each => (each.fall, each.north, each.west, -each.columns)) {
    if chosen.size == count { break }
    if cells_of(place).any(cell => used.has(cell)) { continue }
    chosen.push(place)
    used.extend(cells_of(place))
  }

  chosen
}

fn best_free(all: [Place], taken: [Place]) -> Place? {
  plain_choice(all.filter(place => not taken.any(plot => plot.overlaps(place))), 1).first()
}

test "ties go to the first row, then the first column, and then to more columns" {
  place = Place { west: 5, north: 5, columns: 3, rows: 4, fall: 10 }
  better = each(
    Place { ..place, fall: 9, north: 6, west: 6 },
    Place { ..place, north: 4, west: 6 },
    Place { ..place, west: 4, columns: 2 },
    Place { ..place, columns: 4, rows: 3 },
  )
  expect better.is_better_than(place) and not place.is_better_than(better)
}

test "it chooses as if all the places were listed, however they're grouped" (seed: u16) {
  var rng = random.new(u64(seed))
  (groups, count) = (1 + rng.below(6), 1 + rng.below(20))
  all = List.filled_by(rng.below(40), _ => {
    columns = 2 + rng.below(2)
    Place {
      west: rng.below(10),
      north: rng.below(10),
      columns,
      rows: 5 - columns,
      fall: rng.below(3),
    }
  })

  members = List.filled_by(groups, group => all.filter(place => place.west % groups == group))
  firsts = members.map(group => best_free(group, []))
  expect choose(firsts, count, (group, taken) => best_free(members[group], taken))
    == plain_choice(all, count)
}
