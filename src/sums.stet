// A table of running sums of heights, which makes a square of any size cost four reads.

// A number that sums are kept in. They wrap, and are still right wherever the final answer fits.
// With an Int it always does, since 2^31 heights of 32 bits add up to less than 2^63.
pub trait Total: Plain + Ordered {
  from(number: i32) -> Self
  product(a: i32, b: i32) -> Self
  plus(self, other: Self) -> Self
  minus(self, other: Self) -> Self
}

pub i32 is Total {
  inline fn from(number: i32) -> i32 { number }
  inline fn product(a: i32, b: i32) -> i32 { a *% b }
  inline fn plus(self, other: i32) -> i32 { self +% other }
  inline fn minus(self, other: i32) -> i32 { self -% other }
}

pub Int is Total {
  inline fn from(number: i32) -> Int { number }
  inline fn product(a: i32, b: i32) -> Int { Int(a) * Int(b) }
  inline fn plus(self, other: Int) -> Int { self +% other }
  inline fn minus(self, other: Int) -> Int { self -% other }
}

const lanes = 16

// The entry for a cell is the sum of the heights from the rectangle's north-west corner to that
// cell. There are zeros above the first row and before each row. Missing cells are added like any
// other. No square that's asked for holds one, so they cancel.
pub type Sums<T: Total> { pub readonly rows: Size, stride: u32, entries: List<T> }

pub fn Sums.new() -> Sums<T> { Sums { rows: 0, stride: 0, entries: [] } }

// Starts on a rectangle. Give it its rows by `add_row`, from the top.
pub fn Sums.start(edit self, width: Size, rows: Size) {
  require width % lanes == 0

  (@rows, @stride) = (rows, u32(lanes + width))
  @entries.grow_to((rows + 1) * @stride + lanes, T.from(0))
  @entries[..@stride].fill(T.from(0))
}

// Adds to each lane the one that's `distance` before it.
inline fn add_earlier<T: Total>(row: [T; lanes], distance: Int) -> [T; lanes] {
  var sums = row
  for k in 0..lanes {
    sums[k] = row[k].plus(if k >= distance { row[k - distance] } else { T.from(0) })
  }

  sums
}

pub inline fn Sums.add_row(edit self, y: Size, heights: [i32]) {
  require heights.size == @stride - lanes

  stride = Int(@stride)
  @entries[y * stride..].edit_split(stride, (edit earlier, edit later) => {
    later[..lanes].fill(T.from(0))
    above = earlier[lanes..][..heights.size]
    edit row = later[lanes..][..heights.size]
    var before = [T.from(0); lanes], x: Size = 0
    while x + lanes <= heights.size {
      var cells = [T.from(0); lanes]
      for k in 0..lanes { cells[k] = T.from(heights[x + k]) }
      along = add_earlier(add_earlier(add_earlier(add_earlier(cells, 1), 2), 4), 8)
      for k in 0..lanes { row[x + k] = above[x + k].plus(before[k]).plus(along[k]) }
      for k in 0..lanes { before[k] = before[k].plus(along[lanes - 1]) }
      x += lanes
    }
  })
}

pub inline fn Sums.place(self, x: Size, y: Size) -> u32 { u32((y + 1) * @stride + lanes + x) }

// Returns the place that's just north-west of the square around the place `center`. The square is
// inside the rectangle, so this doesn't wrap.
pub inline fn Sums.corner(self, center: u32, radius: u16) -> u32 {
  center -% (u32(radius) + 1) *% (@stride +% 1)
}

pub inline fn Sums.of_square(self, corner: u32, side: u16) -> T {
  (north, south) = (Int(corner), Int(corner) + Int(side) * Int(@stride))
  @entries[south + side].minus(@entries[south]).minus(@entries[north + side].minus(@entries[north]))
}

// Returns the sums of `count` squares in a row, given the first one's corner.
pub inline fn Sums.of_equal_squares<T: Total, count>(self, corner: u32, side: u16) -> [T; count] {
  (north, south) = (Int(corner), Int(corner) + Int(side) * Int(@stride))
  span = @entries[..south + side + count]
  var sums = [T.from(0); count]
  for k in 0..count {
    sums[k] = span[south + side + k]
      .minus(span[south + k])
      .minus(span[north + side + k].minus(span[north + k]))
  }

  sums
}
