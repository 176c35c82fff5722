// The places where a plot could go, and how plots are chosen from them.
import ./grid { Area }

// The cells along a side of a place. One cell has one height, so it would make any slope look
// level.
pub type Span = Int where 2 <= it <= grid.max_cells

// A rectangle of cells, whose north-west one is in column `west` and row `north`, counted from 0.
// Its `fall` is in millimeters.
pub data Place { west: Size, north: Size, columns: Span, rows: Span, fall: Size }

// This and `south` are just past the place.
pub fn Place.east(self) -> Int { @west + @columns }
pub fn Place.south(self) -> Int { @north + @rows }

pub fn Place.bounds(self) -> Area {
  Area { west: @west, east: @east(), north: @north, south: @south() }
}

pub spec fn Place.holds(self, x: Int, y: Int) -> Bool {
  @west <= x < @west + @columns and @north <= y < @north + @rows
}

pub fn Place.overlaps(self, other: Place) -> Bool {
  // It's true exactly when the two share a cell.
  claim if result {
    @holds(max(@west, other.west), max(@north, other.north))
      and other.holds(max(@west, other.west), max(@north, other.north))
  }

  claim every x: Int {
    every y: Int {
      if @holds(x, y) and other.holds(x, y) { result }
    }
  }

  @west < other.east()
    and other.west < @east()
    and @north < other.south()
    and other.north < @south()
}

pub fn Place.is_better_than(self, other: Place) -> Bool {
  // The least fall wins, then the first row, then the first column, and then more columns.
  claim result
    == if @fall != other.fall {
      @fall < other.fall
    } else if @north != other.north {
      @north < other.north
    } else if @west != other.west {
      @west < other.west
    } else {
      @columns > other.columns
    }

  (@fall, @north, @west, -@columns) < (other.fall, other.north, other.west, -other.columns)
}

spec fn Place.is_free(self, taken: [Place]) -> Bool {
  every plot in taken { not plot.overlaps(self) }
}

// The best place that was last found in a group
data Leader { place: Place, group: Size }

fn Leader.is_ahead_of(self, other: Leader) -> Bool { @place.is_better_than(other.place) }

// Whether what a search found is at least as good as this place
spec fn Place.is_matched_by(self, found: Place?) -> Bool {
  found is some(other) and not @is_better_than(other)
}

// Claims can't name a callback's calls, so `choose` makes them all through this.
fn search_again(group: Size, taken: [Place], best_in: fn(Size, [Place]) -> Place?) -> Place? {
  best_in(group, taken)
}

// Whether no search of a group has overlooked this place while it was free
spec fn Place.is_searched(self, group: Int, firsts: [Place?]) -> Bool {
  0 <= group < firsts.size
    and @is_matched_by(firsts[group])
    and every search_again(searched, taken, _) returned found {
      if searched == group and @is_free(taken) { @is_matched_by(found) }
    }
}

// Whether a worse place was chosen while this one was free
spec fn Place.is_passed_over(self, chosen: [Place]) -> Bool {
  any n, plot in chosen { @is_free(chosen[..n]) and @is_better_than(plot) }
}

// Returns up to `count` places, each the best that shares no cell with an earlier one.
//
// There are too many places to list, so they're in groups, and `firsts` has the best of each. When
// a plot has taken a group's best, `best_in` is given the group and the plots so far, and returns
// the best that's still free. That's no better, so it can wait until it's needed.
pub fn choose(firsts: [Place?], count: Size, best_in: fn(Size, [Place]) -> Place?) -> List<Place> {
  claim result.size <= count

  // No two plots share a cell.
  claim every n, plot in result { plot.is_free(result[..n]) }

  // No place is passed over for a worse one, and there are only fewer plots if none is left.
  claim every group in 0..firsts.size {
    every place: Place {
      if place.is_searched(group, firsts) {
        not place.is_passed_over(result) and (result.size == count or not place.is_free(result))
      }
    }
  }

  var leaders = List<Leader>(), chosen = List<Place>()
  for group, first in firsts {
    invariant every done in 0..group {
      if firsts[done] is some(place) { leaders.has(Leader { place, group: done }) }
    }

    if first is some(place) { leaders.push(Leader { place, group }) }
  }

  var waiting = Heap.of(leaders, Leader.is_ahead_of)
  while chosen.size < count and waiting.peek() is some(top) {
    invariant is_heap(waiting.items(), Leader.is_ahead_of)
    invariant every group in 0..firsts.size {
      every place: Place {
        if place.is_searched(group, firsts) {
          not place.is_passed_over(chosen)
            and (not place.is_free(chosen) or any leader in waiting.items() {
              leader.group == group and not place.is_better_than(leader.place)
            })
        }
      }
    }

    best = copy top
    if chosen.any(plot => plot.overlaps(best.place)) {
      waiting.pop(Leader.is_ahead_of)
      if search_again(best.group, chosen, best_in) is some(place) {
        waiting.push(Leader { ..best, place }, Leader.is_ahead_of)
      }
    } else {
      chosen.push(best.place)
    }
  }

  chosen
}
