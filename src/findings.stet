// What a run finds in the whole grid: its landform counts, its patches and its plots.
import ./census { Census }
import ./criteria { Criteria }
import ./grid { Grid }
import ./patches { Patches }
import ./plots { Plots }
import ./walks { Tally }

// `chosen` is none unless plots were asked for.
pub data Findings { census: Census, suitable: Patches, chosen: Plots? }

// Adds up the bands' counts, joins their pieces of patches, and then chooses the plots.
pub fn gather(terrain: Grid, take tallies: List<Tally>, criteria: Criteria) -> Findings {
  // The landform counts, including unknowns, add up to the number of cells in the grid.
  claim result.census.counts.total() == terrain.width * terrain.rows

  counted = tallies.map(tally => tally.census)
  whole =
    census.of_grid(counted, terrain.width, terrain.rows) else panic("each band is walked once")
  var bands = List<patches.Band>()
  for tally in take tallies { bands.push(take tally.traced) }
  var suitable = Patches(bands, criteria.min_cells(terrain.cell_size))
  chosen = if criteria.request is some(asked) {
    plots.find(terrain, edit suitable, asked)
  } else {
    none
  }

  Findings { census: whole, suitable, chosen }
}
