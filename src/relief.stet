// Finds the ridges, valleys and unknown cells of a whole grid. It works in tiles, so that the sums
// which a tile's squares read stay in a core's cache.
import masks
import ./clearance { Clearances, Gaps, group }
import ./grid { Grid, Side }
import ./ground { Ground }
import ./landform { Relief }
import ./sparse { MaskRows }
import ./sums { Sums, Total }
import ./surroundings { Squares }
import ./tiles { Area, Tiling }
import ./turns { Order, Turns }

// A tile's rows are too far apart for the processor to see them coming.
const rows_ahead = 3

// A tile, in the window of ground that its squares reach. The window is `width` by `rows`, and the
// tile is `groups` by `tile_rows`, from (`left`, `top`) in it.
data Frame { width: Size, rows: Size, left: Size, top: Size, groups: Size, tile_rows: Size }

fn Frame.new(tile: Area, reach: Area) -> Frame {
  (left, groups) = (tile.west - reach.west, (tile.east - tile.west).ceil_div(group))
  Frame {
    width: max(reach.east - reach.west, left + groups * group).round_up(group),
    rows: reach.south - reach.north,
    left,
    top: tile.north - reach.north,
    groups,
    tile_rows: tile.south - tile.north,
  }
}

type Window { heights: List<i32>, gaps: List<u64>, clearances: Clearances }

// Unpacks the ground, and returns the squares fitted to it.
simd fn Window.load(
  edit self,
  terrain: Grid,
  reach: Area,
  frame: Frame,
  squares: Squares,
) -> Squares {
  (inside, groups) = (reach.east - reach.west, frame.width / group)
  @heights.grow_to(frame.rows * frame.width, 0)
  @gaps.grow_to(frame.rows * groups, 0)

  // `missing` is the least i32, so taking 1 from every cell keeps it out of the lowest.
  var highest = [grid.missing; 16], lowest = [i32.max_value(); 16]
  for y in 0..frame.rows {
    if y + rows_ahead < frame.rows {
      terrain.prefetch(reach.west, reach.north + y + rows_ahead, inside)
    }

    edit row = @heights.chunk(y, frame.width)
    terrain.unpack(reach.west, reach.north + y, edit row[..inside])
    row[inside..].fill(grid.missing)
    for at, edit gaps in @gaps.chunk(y, groups) {
      cells = row.chunk(at, group)
      for first in 0..group by 16 {
        for k in 0..16 { highest[k] = max(highest[k], cells[first + k]) }
        for k in 0..16 { lowest[k] = min(lowest[k], cells[first + k] -% 1) }
      }

      gaps = masks.bitmask_x64(k => cells[k] == grid.missing)
    }
  }

  room = @clearances.measure(Gaps { groups, rows: frame.rows, masks: @gaps }, frame.top)
  spread = if room == 0 { 1 } else { (highest.max() else 0) - (lowest.min() else 0) }
  squares.within(room.saturating_sub(1), spread)
}

// The tile's rows are `stride` apart in `out`. Each is judged as soon as the sums reach far enough
// below it, while they're still near at hand.
simd fn Window.judge<T: Total>(
  self,
  frame: Frame,
  squares: Squares,
  edit totals: Sums<T>,
  stride: Size,
  edit out: [Relief],
) {
  ground = Ground { width: frame.width, rows: frame.rows, heights: @heights }
  totals.start(ground)
  var summed = 0, scratch = List<surroundings.Large<T>>()
  for y in frame.top..frame.top + frame.tile_rows {
    invariant totals.covers(ground, summed)

    while summed < min(y + squares.large + 1, frame.rows) {
      invariant totals.covers(ground, summed)

      totals.add_row(ground, summed)
      summed += 1
    }

    surroundings.judge_row(
      totals,
      frame.left,
      y,
      @heights.chunk(y, frame.width)[frame.left..][..frame.groups * group],
      @clearances.row(y)[frame.left..][..frame.groups * group],
      squares,
      edit scratch,
      edit out[(y - frame.top) * stride..][..frame.groups],
    )
  }
}

// A `Relief` for each group of cells in each row, kept in bands.
pub type Reliefs { band_rows: Side, bands: List<Band> }

data Band { raised: MaskRows, sunken: MaskRows }

pub simd fn Reliefs.unpack(self, y: Size, edit out: [Relief]) {
  band = @bands[y / @band_rows]
  band.raised.each_in(y % @band_rows, (at, mask) => { out[at].raised = mask })
  band.sunken.each_in(y % @band_rows, (at, mask) => { out[at].sunken = mask })
}

simd fn Band.new(found: [Relief], groups: Side) -> Band {
  Band {
    raised: MaskRows(found.size / groups, groups, (y, at) => found[y * groups + at].raised),
    sunken: MaskRows(found.size / groups, groups, (y, at) => found[y * groups + at].sunken),
  }
}

// A core's scratch space
type Bench { window: Window, narrow: Sums<i32>, wide: Sums<Int>, found: List<Relief> }

fn Bench.new() -> Bench {
  Bench {
    window: Window { heights: [], gaps: [], clearances: Clearances() },
    narrow: Sums(),
    wide: Sums(),
    found: [],
  }
}

fn Bench.judge_band(
  edit self,
  terrain: Grid,
  squares: Squares,
  tiling: Tiling,
  north: Size,
) -> Band {
  (south, groups) = (min(north + tiling.rows, terrain.rows), terrain.width.ceil_div(group))
  @found.grow_to((south - north) * groups, Relief {})
  for west in 0..terrain.width by tiling.width {
    tile = Area { west, east: min(west + tiling.width, terrain.width), north, south }
    reach = tiling.reach(tile)
    frame = Frame(tile, reach)
    fitted = @window.load(terrain, reach, frame, squares)
    if fitted.are_narrow() {
      @window.judge(frame, fitted, edit @narrow, groups, edit @found[west / group..])
    } else {
      @window.judge(frame, fitted, edit @wide, groups, edit @found[west / group..])
    }
  }

  Band(@found[..(south - north) * groups], groups)
}

// The answer is the same for any `min_side`.
pub fn find(terrain: Grid, squares: Squares, min_side: Side = 256) -> Reliefs {
  tiling = Tiling(terrain, squares.large, min_side)
  bands = with Turns = Order() {
    turns.map_bands(
      terrain.rows.ceil_div(tiling.rows),
      () => Bench(),
      (edit bench, band) => {
        bench.judge_band(terrain, squares, tiling, band * tiling.rows)
      },
    )
  }

  Reliefs { band_rows: tiling.rows, bands }
}
