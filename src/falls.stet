// The fall of every place in a zone of the grid.
import ./grid { Area, Grid, Side }
import ./patches { Patches }
import ./places { Place }
import ./zones { Zone }

const lanes = 16

// Raises each value to the one that's `distance` after it, if there is one and it's greater.
inline fn take_greater(edit values: [i32], distance: Size) {
  require distance <= values.size
  claim every at in 0..values.size - distance {
    values[at] == max((old values)[at], (old values)[at + distance])
  }

  end = values.size - distance
  whole = end.round_down(lanes)
  for at in 0..whole by lanes {
    var later = [i32(0); lanes]
    for k in 0..lanes { later[k] = values[at + distance..][..lanes][k] }
    edit own = values[at..][..lanes]
    for k in 0..lanes { own[k] = max(own[k], later[k]) }
  }

  for at in whole..end { values[at] = max(values[at], values[at + distance]) }
}

spec fn is_greatest(value: i32, values: [i32], first: Int, count: Int, stride: Int) -> Bool {
  (every n in 0..count {
    values.get(first + n * stride) is some(other) and other <= value
  }) and any n in 0..count { values.get(first + n * stride) == value }
}

// Makes each value the greatest of the `count` that start with it and are `stride` apart, where
// there are so many. Each pass can double how many it stands for.
simd fn keep_greatest(edit values: [i32], count: Side, stride: Side) {
  claim every at in 0..values.size - (count - 1) * stride {
    is_greatest(values[at], old values, at, count, stride)
  }

  var covered = 1
  while covered < count {
    // Each value stands for `covered` of them, and a pass joins two such spans that meet or
    // overlap.
    invariant every at in 0..values.size - (covered - 1) * stride {
      is_greatest(values[at], old values, at, covered, stride)
    }

    step = min(covered, count - covered)
    take_greater(edit values[..values.size - (covered - 1) * stride], step * stride)
    covered += step
  }
}

// This is above any height, so it spreads to each rectangle that holds the cell.
const barred = i32.max_value()

// For each of a zone's rectangles, `highs` has its highest height or `barred`, and `depths` has its
// lowest, negated. `row_highs` and `row_depths` are scratch space for one row of cells.
pub type Falls {
  corners: Area = Area { west: 0, east: 0, north: 0, south: 0 },
  highs: List<i32> = [],
  depths: List<i32> = [],
  row_highs: List<i32> = [],
  row_depths: List<i32> = [],
}

pub fn Falls.new() -> Falls { Falls {} }

fn Falls.index(self, x: Int, y: Int) -> Int {
  (y - @corners.north) * (@corners.east - @corners.west) + x - @corners.west
}

// Measures the rectangles of a zone. Those that share a cell with any of `taken` aren't places.
pub simd fn Falls.measure(edit self, terrain: Grid, suitable: Patches, zone: Zone, taken: [Place]) {
  (reach, width) = (zone.reach(), zone.corners.east - zone.corners.west)
  (length, size) = (reach.east - reach.west, width * (reach.south - reach.north))
  @corners = zone.corners
  @highs.grow_to(size, 0)
  @depths.grow_to(size, 0)
  @row_highs.grow_to(length, 0)
  @row_depths.grow_to(length, 0)
  for y in reach.north..reach.south {
    edit highs = @row_highs[..length]
    edit depths = @row_depths[..length]
    highs.fill(barred)
    suitable.each_run_in(y, reach.west, reach.east, (start, end, _) => {
      if end - start >= zone.columns {
        terrain.unpack(start, y, edit highs[start - reach.west..end - reach.west])
      }
    })

    for x in 0..length { depths[x] = -highs[x] }
    keep_greatest(edit highs, zone.columns, 1)
    keep_greatest(edit depths, zone.columns, 1)
    @highs.chunk(y - reach.north, width).copy_from(highs[..width])
    @depths.chunk(y - reach.north, width).copy_from(depths[..width])
  }

  keep_greatest(edit @highs[..size], zone.rows, width)
  keep_greatest(edit @depths[..size], zone.rows, width)
  for plot in taken {
    blocked = zone.blocked_by(plot) else continue
    for y in blocked.north..blocked.south {
      @highs[@index(blocked.west, y)..@index(blocked.east, y)].fill(barred)
    }
  }
}

// Returns the fall of the rectangle whose north-west cell this is, if it's a place. Cells that make
// a rectangle are joined, so if each is in some patch then they're all in the same one.
pub inline fn Falls.at(self, x: Int, y: Int) -> Size? {
  at = @index(x, y)
  if @highs[at] == barred { none } else { Int(@highs[at]) + Int(@depths[at]) }
}
