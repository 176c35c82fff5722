// Makes all the maps of a grid, in bands of rows that run on separate cores.
import parallel
import ./grid { Grid, Side }
import ./landform { Landform }
import ./relief
import ./surface { Sun }
import ./surroundings { Rules, Squares }

// Each list has an item for each cell. The units are in surface.stet.
pub data Survey {
  width: Side,
  rows: Side,
  steepness: List<u16>,
  facing: List<u16>,
  shade: List<u8>,
  landforms: List<Landform>,
}

// The answer is the same for any `band_rows`.
pub fn run(terrain: Grid, sun: Sun, rules: Rules, band_rows: Side = 256) -> Survey {
  (width, rows, cells) = (terrain.width, terrain.rows, terrain.width * terrain.rows)
  var steepness = List.filled(cells, surface.unknown_steepness)
  var facing = List.filled(cells, surface.unknown_facing)
  var shade = List.filled(cells, surface.unknown_shade)
  var landforms = List.filled(cells, Landform.unknown)

  reliefs = relief.find(terrain, Squares(rules, min(width, rows), terrain.cell_size), band_rows)
  band_cells = band_rows * width
  parallel.each_index(rows.ceil_div(band_rows), band => {
    edit band_steepness = steepness.chunk_up_to(band, band_cells)
    edit band_facing = facing.chunk_up_to(band, band_cells)
    edit band_shade = shade.chunk_up_to(band, band_cells)
    edit band_landforms = landforms.chunk_up_to(band, band_cells)

    count = width.ceil_div(64)
    var heights = List.filled(3 * (64 * count + 2), i32(0)), row = surface.Row(count)
    for y in max(band * band_rows, 1)..min((band + 1) * band_rows, rows - 1) {
      (groups, band_y) = (reliefs.chunk(y, count), y - band * band_rows)
      size = 64 * count + 2
      for n in 0..3 {
        terrain.unpack(0, y + n - 1, edit heights.chunk(n, size)[1..][..width])
      }

      row.measure(
        heights.chunk(0, size),
        heights.chunk(1, size),
        heights.chunk(2, size),
        groups,
        terrain.cell_size,
        sun,
      )
      band_steepness.chunk(band_y, width).copy_from(row.steepness[..width])
      band_facing.chunk(band_y, width).copy_from(row.facing[..width])
      band_shade.chunk(band_y, width).copy_from(row.shade[..width])
      for x, edit name in band_landforms.chunk(band_y, width) {
        name = groups[x / 64].name(x % 64, band_steepness[band_y * width + x] < rules.flat_below)
      }
    }
  })

  Survey { width, rows, steepness, facing, shade, landforms }
}
