// A rectangle of unpacked heights, and the plain words that claims use about its squares.
import ./grid { missing }

part proofs/ground

pub data Ground { width: Size, rows: Size, heights: [i32] }

pub inline fn Ground.row(self, y: Size) -> [i32] { @heights.chunk(y, @width) }

// Everything beyond the border is missing.
pub spec fn Ground.height(self, x: Int, y: Int) -> i32 {
  if not (0 <= x < @width and 0 <= y < @rows) { return missing }
  @heights.get(y * @width + x) else missing
}

// The sum of a row's heights from `west` up to `east`
pub spec fn Ground.row_sum(self, y: Int, west: Int, east: Int) -> Int {
  decreases east - west

  if east <= west { 0 } else { @row_sum(y, west, east - 1) + Int(@height(east - 1, y)) }
}

// The same, for all the rows from `north` up to `south`
pub spec fn Ground.sum(self, west: Int, east: Int, north: Int, south: Int) -> Int {
  decreases south - north

  if south <= north { return 0 }
  @sum(west, east, north, south - 1) + @row_sum(south - 1, west, east)
}

pub spec fn Ground.square_sum(self, x: Int, y: Int, radius: Int) -> Int {
  @sum(x - radius, x + radius + 1, y - radius, y + radius + 1)
}
