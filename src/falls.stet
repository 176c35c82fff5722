// The fall of every place in a tile of the grid.
import ./grid { Grid, Side }
import ./patches { Patches }
import ./places { Place, Span }
import ./tiles { Area }

// The rectangles of `columns` by `rows` whose north-west cells are in `corners`
pub data Tile { columns: Span, rows: Span, corners: Area }

// Returns the cells that its rectangles cover.
pub fn Tile.reach(self) -> Area {
  Area { ..@corners, east: @corners.east + @columns - 1, south: @corners.south + @rows - 1 }
}

spec fn Tile.has(self, x: Int, y: Int) -> Bool {
  @corners.west <= x < @corners.east and @corners.north <= y < @corners.south
}

// Returns the corners of its rectangles that share a cell with a plot, if there are any.
fn Tile.blocked_by(self, plot: Place) -> Area? {
  (west, east) = (max(plot.west - @columns + 1, @corners.west), min(plot.east(), @corners.east))
  (north, south) = (max(plot.north - @rows + 1, @corners.north), min(plot.south(), @corners.south))
  if west < east and north < south { Area { west, east, north, south } } else { none }
}

// Cuts off the rectangles that a plot blocks, if they take up a whole side of the tile. Returns
// none if it blocks them all.
pub fn Tile.without(self, plot: Place) -> Tile? {
  // No rectangle is added, and none that's free is lost.
  claim every x: Size {
    every y: Size {
      is_kept = result is some(left) and left.has(x, y)
      is_blocked =
        plot.overlaps(Place { west: x, north: y, columns: @columns, rows: @rows, fall: 0 })
      if is_kept { @has(x, y) } else { is_blocked or not @has(x, y) }
    }
  }

  blocked = @blocked_by(plot) else return self
  if blocked == @corners { return none }
  var left = @corners
  if blocked == Area { ..@corners, east: blocked.east } { left.west = blocked.east }
  if blocked == Area { ..@corners, west: blocked.west } { left.east = blocked.west }
  if blocked == Area { ..@corners, south: blocked.south } { left.north = blocked.south }
  if blocked == Area { ..@corners, north: blocked.north } { left.south = blocked.north }
  Tile { ..self, corners: left }
}

const lanes = 16

// Raises each value to the one that's `distance` after it, if there is one and it's greater.
inline fn take_greater(edit values: [i32], distance: Size) {
  require distance <= values.size
  claim every at in 0..values.size - distance {
    values[at] == max((old values)[at], (old values)[at + distance])
  }

  end = values.size - distance
  whole = end.round_down(lanes)
  for at in 0..whole by lanes {
    var later = [i32(0); lanes]
    for k in 0..lanes { later[k] = values[at + distance..][..lanes][k] }
    edit own = values[at..][..lanes]
    for k in 0..lanes { own[k] = max(own[k], later[k]) }
  }

  for at in whole..end { values[at] = max(values[at], values[at + distance]) }
}

spec fn is_greatest(value: i32, values: [i32], first: Int, count: Int, stride: Int) -> Bool {
  (every n in 0..count {
    values.get(first + n * stride) is some(other) and other <= value
  }) and any n in 0..count { values.get(first + n * stride) == value }
}

// Makes each value the greatest of the `count` that start with it and are `stride` apart, where
// there are so many. Each pass can double how many it stands for.
simd fn keep_greatest(edit values: [i32], count: Side, stride: Side) {
  claim every at in 0..values.size - (count - 1) * stride {
    is_greatest(values[at], old values, at, count, stride)
  }

  var covered = 1
  while covered < count {
    // Each value stands for `covered` of them, and a pass joins two such spans that meet or
    // overlap.
    invariant every at in 0..values.size - (covered - 1) * stride {
      is_greatest(values[at], old values, at, covered, stride)
    }

    step = min(covered, count - covered)
    take_greater(edit values[..values.size - (covered - 1) * stride], step * stride)
    covered += step
  }
}

// This is above any height, so it spreads to each rectangle that holds the cell.
const barred = i32.max_value()

// For each of a tile's rectangles, `highs` has its highest height or `barred`, and `depths` has its
// lowest, negated. The `line` of each is scratch space for one row of cells.
pub type Falls {
  corners: Area = Area { west: 0, east: 0, north: 0, south: 0 },
  highs: List<i32> = [],
  depths: List<i32> = [],
  line_highs: List<i32> = [],
  line_depths: List<i32> = [],
}

pub fn Falls.new() -> Falls { Falls {} }

fn Falls.index(self, x: Int, y: Int) -> Int {
  (y - @corners.north) * (@corners.east - @corners.west) + x - @corners.west
}

// Measures the rectangles of a tile. Those that share a cell with any of `taken` aren't places.
pub simd fn Falls.measure(edit self, terrain: Grid, suitable: Patches, tile: Tile, taken: [Place]) {
  (reach, width) = (tile.reach(), tile.corners.east - tile.corners.west)
  (length, size) = (reach.east - reach.west, width * (reach.south - reach.north))
  @corners = tile.corners
  @highs.grow_to(size, 0)
  @depths.grow_to(size, 0)
  @line_highs.grow_to(length, 0)
  @line_depths.grow_to(length, 0)
  for y in reach.north..reach.south {
    edit highs = @line_highs[..length]
    edit depths = @line_depths[..length]
    highs.fill(barred)
    suitable.each_run_in(y, reach.west, reach.east, (start, end, _) => {
      if end - start >= tile.columns {
        terrain.unpack(start, y, edit highs[start - reach.west..end - reach.west])
      }
    })

    for x in 0..length { depths[x] = -highs[x] }
    keep_greatest(edit highs, tile.columns, 1)
    keep_greatest(edit depths, tile.columns, 1)
    @highs.chunk(y - reach.north, width).copy_from(highs[..width])
    @depths.chunk(y - reach.north, width).copy_from(depths[..width])
  }

  keep_greatest(edit @highs[..size], tile.rows, width)
  keep_greatest(edit @depths[..size], tile.rows, width)
  for plot in taken {
    blocked = tile.blocked_by(plot) else continue
    for y in blocked.north..blocked.south {
      @highs[@index(blocked.west, y)..@index(blocked.east, y)].fill(barred)
    }
  }
}

// Returns the fall of the rectangle whose north-west cell this is, if it's a place. Cells that make
// a rectangle are joined, so if each is in some patch then they're all in the same one.
pub inline fn Falls.at(self, x: Int, y: Int) -> Size? {
  at = @index(x, y)
  if @highs[at] == barred { none } else { Int(@highs[at]) + Int(@depths[at]) }
}
