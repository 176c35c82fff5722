// The places where a plot could go, and how plots are chosen from them.
import ./grid { Side }

// A rectangle of cells, whose north-west one is in column `west` and row `north`, counted from 0.
// Its `fall` is in millimeters.
pub data Place { west: Size, north: Size, columns: Side, rows: Side, fall: Size }

// This and `south` are just past the place.
pub fn Place.east(self) -> Int { @west + @columns }
pub fn Place.south(self) -> Int { @north + @rows }

pub spec fn Place.holds(self, x: Int, y: Int) -> Bool {
  @west <= x < @west + @columns and @north <= y < @north + @rows
}

pub fn Place.overlaps(self, other: Place) -> Bool {
  // It's true exactly when the two share a cell.
  claim if result {
    @holds(max(@west, other.west), max(@north, other.north))
      and other.holds(max(@west, other.west), max(@north, other.north))
  }

  claim every x: Int {
    every y: Int {
      if @holds(x, y) and other.holds(x, y) { result }
    }
  }

  @west < other.east()
    and other.west < @east()
    and @north < other.south()
    and other.north < @south()
}

pub fn Place.is_better_than(self, other: Place) -> Bool {
  // The least fall wins, then the first row, then the first column, and then more columns.
  claim result
    == if @fall != other.fall {
      @fall < other.fall
    } else if @north != other.north {
      @north < other.north
    } else if @west != other.west {
      @west < other.west
    } else {
      @columns > other.columns
    }

  (@fall, @north, @west, -@columns) < (other.fall, other.north, other.west, -other.columns)
}

spec fn Place.is_free(self, taken: [Place]) -> Bool {
  every plot in taken { not plot.overlaps(self) }
}

// Returns up to `count` places, each the best that shares no cell with an earlier one.
//
// There are too many places to list, so they're in groups, and `leaders` has the best of each. When
// a leader is found to be built on, `successor` is given it and the plots so far, and returns the
// best of its group that's still free. That's no better, so it can wait until it's needed.
pub fn choose(
  take leaders: List<Place>,
  count: Size,
  successor: fn(Place, [Place]) -> Place?,
) -> List<Place> {
  claim result.size <= count

  // No two plots share a cell.
  claim every n, plot in result { plot.is_free(result[..n]) }

  var waiting = Heap.of(leaders, Place.is_better_than), chosen = List<Place>()
  while chosen.size < count and waiting.peek() is some(first) {
    best = copy first
    if chosen.any(plot => plot.overlaps(best)) {
      waiting.pop(Place.is_better_than)
      if successor(best, chosen) is some(next) { waiting.push(next, Place.is_better_than) }
    } else {
      chosen.push(best)
    }
  }

  chosen
}
