// A rectangle of unpacked heights, and the plain words that claims use about its squares.
import ./grid { missing }

part proofs/ground

pub data Ground { width: Size, rows: Size, heights: [i32] }

pub inline fn Ground.row(self, y: Size) -> [i32] { @heights.chunk(y, @width) }

// Everything beyond the border is missing.
pub spec fn Ground.height(self, x: Int, y: Int) -> i32 {
  if not (0 <= x < @width and 0 <= y < @rows) { return missing }
  @heights.get(y * @width + x) else missing
}

// The sum of a row's heights from `west` up to `east`
pub spec fn Ground.row_sum(self, y: Int, west: Int, east: Int) -> Int {
  decreases east - west

  if east <= west { 0 } else { @row_sum(y, west, east - 1) + Int(@height(east - 1, y)) }
}

// The same, for all the rows from `north` up to `south`
pub spec fn Ground.sum(self, west: Int, east: Int, north: Int, south: Int) -> Int {
  decreases south - north

  if south <= north { return 0 }
  @sum(west, east, north, south - 1) + @row_sum(south - 1, west, east)
}

pub spec fn Ground.square_sum(self, x: Int, y: Int, radius: Int) -> Int {
  @sum(x - radius, x + radius + 1, y - radius, y + radius + 1)
}

// Whether no cell of the square is missing or beyond the border
pub spec fn Ground.is_complete(self, x: Int, y: Int, radius: Int) -> Bool {
  opaque
  every row in y - radius..y + radius + 1 {
    every column in x - radius..x + radius + 1 { @height(column, row) != missing }
  }
}

// A square shrinks until it's complete.
pub spec fn Ground.shrunk(self, x: Int, y: Int, radius: Int) -> Int {
  claim min(radius, 0) <= result <= radius
  claim result <= 0 or @is_complete(x, y, result)
  decreases radius

  if radius <= 0 or @is_complete(x, y, radius) { radius } else { @shrunk(x, y, radius - 1) }
}

// Whether the complete squares around a cell are just those with a radius under `clearance`
pub spec fn Ground.has_clearance(self, x: Int, y: Int, clearance: Int) -> Bool {
  every radius in 0..1 << 16 { @is_complete(x, y, radius) == (radius < clearance) }
}

// Whether no two known heights differ by as much as `spread`
pub spec fn Ground.is_within(self, spread: Int) -> Bool {
  opaque
  every a in 0..@width * @rows {
    every b in 0..@width * @rows {
      (one, other) = (@heights.get(a) else missing, @heights.get(b) else missing)
      one == missing or other == missing or Int(one) - Int(other) < spread
    }
  }
}

// An even slope, whose heights may be any fractions of a millimeter
pub spec data Plane { base: Int, east: Int, south: Int, per_millimeter: Int }

pub spec fn Plane.height(self, x: Int, y: Int) -> Int { @base + @east * x + @south * y }

// Whether each known height is the plane's, or at most `step` millimeters lower. That covers
// rounding down, and any other way of rounding is the same on a higher plane.
pub spec fn Ground.follows(self, plane: Plane, step: Int) -> Bool {
  plane.per_millimeter > 0 and every y in 0..@rows {
    every x in 0..@width {
      @height(x, y) == missing
        or 0
          <= plane.height(x, y) - plane.per_millimeter * Int(@height(x, y))
          <= plane.per_millimeter * step
    }
  }
}
