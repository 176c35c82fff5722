// Makes all the maps of a grid, in bands of rows that run on separate cores.
import parallel
import ./clearance
import ./grid { Grid, Side }
import ./landform { Landform }
import ./surface { Sun }
import ./surroundings { Row, Rules, Sums }

// Each list has an item for each cell. The units are in surface.stet.
pub data Survey {
  width: Side,
  rows: Side,
  steepness: List<u16>,
  facing: List<u16>,
  shade: List<u8>,
  landforms: List<Landform>,
}

// The answer is the same for any `min_band_rows`.
pub fn run(terrain: Grid, sun: Sun, rules: Rules, min_band_rows: Side = 64) -> Survey {
  (width, rows, cells) = (terrain.width, terrain.rows, terrain.width * terrain.rows)
  var steepness = List.filled(cells, surface.unknown_steepness)
  var facing = List.filled(cells, surface.unknown_facing)
  var shade = List.filled(cells, surface.unknown_shade)
  var landforms = List.filled(cells, Landform.unknown)

  reach = min(rules.large, (min(width, rows) - 1) / 2)  // No larger square fits in the grid.
  sizes = surroundings.squares(reach, rules.prominence, terrain.cell_size)
  band_rows = max(min_band_rows, 4 * reach)
  band_cells = band_rows * width
  parallel.each_index(rows.ceil_div(band_rows), band => {
    edit band_steepness = steepness.chunk_up_to(band, band_cells)
    edit band_facing = facing.chunk_up_to(band, band_cells)
    edit band_shade = shade.chunk_up_to(band, band_cells)
    edit band_landforms = landforms.chunk_up_to(band, band_cells)

    // With the rows that its squares reach, a band can be treated as a grid of its own.
    (first, end) = (band * band_rows, min((band + 1) * band_rows, rows))
    top = max(first - reach, 0)
    var heights = List.filled((min(end + reach, rows) - top) * width, i32(0))
    terrain.unpack(0, top, edit heights)
    clearances = clearance.measure(heights, width)
    sums = Sums(heights, width)

    for grid_y in max(first, 1)..min(end, rows - 1) {
      if reach == 0 { break }
      (y, band_y) = (grid_y - top, grid_y - first)
      surface.measure_row(
        heights[(y - 1) * width..(y + 2) * width],
        clearances.chunk(y, width),
        terrain.cell_size,
        sun,
        edit band_steepness.chunk(band_y, width),
        edit band_facing.chunk(band_y, width),
        edit band_shade.chunk(band_y, width),
      )

      row = Row {
        y,
        heights: heights.chunk(y, width),
        clearances: clearances.chunk(y, width),
        steepness: band_steepness.chunk(band_y, width),
      }

      surroundings.name_row(sums, row, sizes, rules, edit band_landforms.chunk(band_y, width))
    }
  })

  Survey { width, rows, steepness, facing, shade, landforms }
}
