// Finds the ridges, valleys and unknown cells of a whole grid. It works in tiles, so that the sums
// which a tile's squares read stay in a core's cache.
import masks
import ./clearance { Clearances, Gaps, group }
import ./grid { Area, Grid, Side }
import ./ground { Ground }
import ./landform { Relief }
import ./sparse { MaskRows }
import ./sums { Sums, Total }
import ./surroundings { Squares }
import ./tiles { Tiling }
import ./turns { Order, Turns }

part proofs/relief

// A tile's rows are too far apart for the processor to see them coming.
const rows_ahead = 3

// A tile, in the window of ground that its squares reach. The window is `width` by `rows`, and the
// tile is `groups` by `tile_rows`, from (`left`, `top`) in it.
data Frame { width: Size, rows: Size, left: Size, top: Size, groups: Size, tile_rows: Size }
  where left + group * groups <= width, top + tile_rows <= rows

fn Frame.new(tile: Area, reach: Area) -> Frame {
  (left, groups) = (tile.west - reach.west, (tile.east - tile.west).ceil_div(group))
  Frame {
    width: max(reach.east - reach.west, left + groups * group).round_up(group),
    rows: reach.south - reach.north,
    left,
    top: tile.north - reach.north,
    groups,
    tile_rows: tile.south - tile.north,
  }
}

type Window { heights: List<i32>, gaps: List<u64>, clearances: Clearances }

inline fn Window.ground(self, frame: Frame) -> Ground {
  Ground { width: frame.width, rows: frame.rows, heights: @heights }
}

// The range of some known heights, in lanes. `missing` is the least i32, so taking 1 from every
// cell keeps it out of the lowest.
data Range { highest: [i32; 16] = [grid.missing; 16], lowest: [i32; 16] = [i32.max_value(); 16] }

// Widens the range to take in a group of cells, and returns a bit for each that's missing.
inline fn Range.take_in(edit self, cells: [i32]) -> u64 {
  require cells.size == group
  claim every k in 0..group { has_bit(result, k) == (cells[k] == grid.missing) }
  claim @includes(old self) and every k in 0..group { @holds(cells[k], k) }

  for first in 0..group by 16 {
    invariant @includes(old self) and every k in 0..first { @holds(cells[k], k) }

    for k in 0..16 { @highest[k] = max(@highest[k], cells[first + k]) }
    for k in 0..16 { @lowest[k] = min(@lowest[k], cells[first + k] -% 1) }
  }

  masks.bitmask_x64(k => cells[k] == grid.missing)
}

// The same for a row, with a mask in `gaps` for each group
inline fn Range.take_in_row(edit self, row: [i32], edit gaps: [u64]) {
  require row.size == group * gaps.size
  claim every x, cell in row {
    has_bit(gaps[x / group], x % group) == (cell == grid.missing)
  }

  claim @includes(old self) and every x, cell in row { @holds(cell, x) }

  for at in 0..gaps.size { gaps[at] = @take_in(row.chunk(at, group)) }
}

// Unpacks the ground and marks its gaps, and returns the range of its heights.
inline fn Window.unpack(edit self, terrain: Grid, reach: Area, frame: Frame) -> Range {
  require frame.width % group == 0
  claim every y in 0..frame.rows { @has_row(frame, y, result) }

  (inside, groups) = (reach.east - reach.west, frame.width / group)
  @heights.grow_to(frame.rows * frame.width, 0)
  @gaps.grow_to(frame.rows * groups, 0)
  var range = Range {}
  for y in 0..frame.rows {
    // A later row only widens the range, and leaves the earlier ones' marks alone.
    invariant every done in 0..y { @has_row(frame, done, range) }

    if y + rows_ahead < frame.rows {
      terrain.prefetch(reach.west, reach.north + y + rows_ahead, inside)
    }

    edit row = @heights.chunk(y, frame.width)
    terrain.unpack(reach.west, reach.north + y, edit row[..inside])
    row[inside..].fill(grid.missing)
    range.take_in_row(row, edit @gaps.chunk(y, groups))
  }

  range
}

// Whether the cells from row `frame.top` on have their clearances, and the squares suit the ground
spec fn Window.is_ready(self, frame: Frame, squares: Squares) -> Bool {
  ground = @ground(frame)
  @clearances.width == frame.width
    and (squares.large == 0 or ground.is_within(squares.spread))
    and every y in frame.top..frame.rows {
      every x in 0..frame.width { ground.has_clearance(x, y, @clearances.at(x, y)) }
    }
}

// Unpacks the ground, and returns the squares fitted to it.
simd fn Window.load(
  edit self,
  terrain: Grid,
  reach: Area,
  frame: Frame,
  squares: Squares,
) -> Squares {
  claim @is_ready(frame, result)
  claim every y in frame.top..frame.rows {
    every x in 0..frame.width { are_alike(result, squares, @ground(frame), x, y) }
  }

  range = @unpack(terrain, reach, frame)
  gaps = Gaps { groups: frame.width / group, rows: frame.rows, masks: @gaps }
  spec ground = @ground(frame)
  (highest, lowest) = (range.highest.max() else 0, range.lowest.min() else 0)
  proof is_unpacked(self, frame, range, gaps, highest, lowest)
  room = @clearances.measure(gaps, frame.top)
  fitted = squares.within(room.saturating_sub(1), if room == 0 { 1 } else { highest - lowest })
  prove every y in frame.top..frame.rows {
    every x in 0..frame.width {
      ground.has_clearance(x, y, @clearances.at(x, y)) and are_alike(fitted, squares, ground, x, y)
    }
  } by {
    is_clearance(gaps, ground, x, y, @clearances.at(x, y))
    surroundings.fitting_changes_no_name(
      squares,
      fitted,
      ground,
      x,
      y,
      @clearances.at(x, y),
      room.saturating_sub(1),
    )
  }

  fitted
}

// Whether the first `rows` of a tile have the right names. Those rows are `stride` apart in `out`.
spec fn Frame.is_named(
  self,
  squares: Squares,
  ground: Ground,
  rows: Int,
  stride: Int,
  out: [Relief],
) -> Bool {
  every y in 0..rows {
    every at in 0..@groups {
      out.get(y * stride + at) is some(relief)
        and squares.are_named(ground, @left + group * at, @top + y, relief)
    }
  }
}

// The tile's rows are `stride` apart in `out`. Each is judged as soon as the sums reach far enough
// below it, while they're still near at hand.
simd fn Window.judge<T: Total>(
  self,
  frame: Frame,
  squares: Squares,
  edit totals: Sums<T>,
  stride: Size,
  edit out: [Relief],
) {
  require frame.groups <= stride
  proved require @is_ready(frame, squares) and squares.fit(T.modulus())
  claim frame.is_named(squares, @ground(frame), frame.tile_rows, stride, out)

  ground = @ground(frame)
  totals.start(ground)
  var scratch = List<surroundings.Large<T>>()
  for y in frame.top..frame.top + frame.tile_rows {
    while totals.summed < min(y + squares.large + 1, frame.rows) { totals.add_row(ground) }

    surroundings.judge_row(
      totals,
      ground,
      frame.left,
      y,
      @clearances.row(y)[frame.left..][..frame.groups * group],
      squares,
      edit scratch,
      edit out[(y - frame.top) * stride..][..frame.groups],
    )
  }
}

// A `Relief` for each group of cells in each row, kept in bands.
pub type Reliefs { band_rows: Side, bands: List<Band> }

data Band { raised: MaskRows, sunken: MaskRows }

pub simd fn Reliefs.unpack(self, y: Size, edit out: [Relief]) {
  band = @bands[y / @band_rows]
  band.raised.each_in(y % @band_rows, (at, mask) => { out[at].raised = mask })
  band.sunken.each_in(y % @band_rows, (at, mask) => { out[at].sunken = mask })
}

simd fn Band.new(found: [Relief], groups: Side) -> Band {
  Band {
    raised: MaskRows(found.size / groups, groups, (y, at) => found[y * groups + at].raised),
    sunken: MaskRows(found.size / groups, groups, (y, at) => found[y * groups + at].sunken),
  }
}

// A core's scratch space
type Bench { window: Window, narrow: Sums<i32>, wide: Sums<Int>, found: List<Relief> }

fn Bench.new() -> Bench {
  Bench {
    window: Window { heights: [], gaps: [], clearances: Clearances() },
    narrow: Sums(),
    wide: Sums(),
    found: [],
  }
}

// Fills `found` from `first` on, in rows that are `stride` apart.
fn Bench.judge_tile(
  edit self,
  terrain: Grid,
  squares: Squares,
  reach: Area,
  frame: Frame,
  first: Size,
  stride: Size,
) {
  // Each cell of the tile gets the name that the heights in the window give it, in either width of
  // sums.
  claim first <= @found.size
  claim frame.is_named(squares, @window.ground(frame), frame.tile_rows, stride, @found[first..])

  fitted = @window.load(terrain, reach, frame, squares)
  if fitted.are_narrow() {
    @window.judge(frame, fitted, edit @narrow, stride, edit @found[first..])
  } else {
    @window.judge(frame, fitted, edit @wide, stride, edit @found[first..])
  }

  proof named_alike(frame, fitted, squares, @window.ground(frame), stride, @found[first..])
}

fn Bench.judge_band(
  edit self,
  terrain: Grid,
  squares: Squares,
  tiling: Tiling,
  north: Size,
) -> Band {
  (south, groups) = (min(north + tiling.rows, terrain.rows), terrain.width.ceil_div(group))
  @found.grow_to((south - north) * groups, Relief {})
  for west in 0..terrain.width by tiling.width {
    tile = Area { west, east: min(west + tiling.width, terrain.width), north, south }
    reach = tiling.reach(tile)
    @judge_tile(terrain, squares, reach, Frame(tile, reach), west / group, groups)
  }

  Band(@found[..(south - north) * groups], groups)
}

// The answer is the same for any `min_side`.
pub fn find(terrain: Grid, squares: Squares, min_side: Side = 256) -> Reliefs {
  tiling = Tiling(terrain, squares.large, min_side)
  bands = with Turns = Order() {
    turns.map_bands(
      terrain.rows.ceil_div(tiling.rows),
      () => Bench(),
      (edit bench, band) => {
        bench.judge_band(terrain, squares, tiling, band * tiling.rows)
      },
    )
  }

  Reliefs { band_rows: tiling.rows, bands }
}
