// Finds the ridges, valleys and unknown cells of a whole grid. It works in tiles, so that the sums
// which a tile's squares read stay in a core's cache.
import masks
import ./clearance { Clearances, group }
import ./grid { Grid, Side }
import ./landform { Relief }
import ./surroundings { Squares, Sums }
import ./tiles { Area, Tiling }

// A tile's rows are too far apart for the processor to see them coming.
const rows_ahead = 3

// A core's scratch space for a tile, and for the ground around it that its squares reach.
type Window { heights: List<i32>, clearances: Clearances, sums: Sums }

// `out` has the tile's rows in full, from the grid's west edge.
simd fn Window.judge(
  edit self,
  terrain: Grid,
  tile: Area,
  reach: Area,
  squares: Squares,
  edit out: [Relief],
) {
  (known, rows) = (reach.east - reach.west, reach.south - reach.north)
  (left, top) = (tile.west - reach.west, tile.north - reach.north)
  (groups, tile_rows) = ((tile.east - tile.west).ceil_div(group), tile.south - tile.north)
  width = max(known, left + groups * group).round_up(group)

  // Only the tile's own heights are needed again, so the other rows share one place after them.
  @heights.grow_to((tile_rows + 1) * width, 0)
  @clearances.start(width, rows)
  @sums.start(width, rows)
  for y in 0..rows {
    edit row = @heights.chunk(if top <= y < top + tile_rows { y - top } else { tile_rows }, width)
    if y + rows_ahead < rows {
      terrain.prefetch(reach.west, reach.north + y + rows_ahead, known)
    }

    terrain.unpack(reach.west, reach.north + y, edit row[..known])
    row[known..].fill(grid.missing)
    @sums.add_row(y, row)
    @clearances.add_row(y, x => {
      cells = row[x..][..group]
      masks.bitmask_x64(k => cells[k] == grid.missing)
    })
  }

  @clearances.finish(top, rows)
  for y in reverse 0..tile_rows {
    @sums.judge_row(
      left,
      top + y,
      @heights.chunk(y, width)[left..][..groups * group],
      @clearances.row(top + y)[left..][..groups * group],
      squares,
      edit out.chunk(y, terrain.width.ceil_div(group))[tile.west / group..][..groups],
    )
  }
}

// Returns a `Relief` for each group of cells in each row. The answer is the same for any
// `min_side`.
pub fn find(terrain: Grid, squares: Squares, min_side: Side = 256) -> List<Relief> {
  tiling = Tiling(terrain, squares.large, min_side)
  groups = terrain.width.ceil_div(group)
  var found = List.filled(terrain.rows * groups, Relief { raised: 0, sunken: 0 })
  found.parallel_chunks(tiling.rows * groups, (first, edit band) => {
    var window = Window { heights: [], clearances: Clearances(), sums: Sums() }
    (north, south) = (first / groups, (first + band.size) / groups)
    for west in 0..terrain.width by tiling.width {
      tile = Area { west, east: min(west + tiling.width, terrain.width), north, south }
      window.judge(terrain, tile, tiling.reach(tile), squares, edit band)
    }
  })

  found
}
