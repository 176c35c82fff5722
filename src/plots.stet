// The plots that were chosen, and their measurements.
import parallel
import ./grid { Grid, Side }
import ./measures
import ./patches { Patches }
import ./places { Place }
import ./planes { Facing, Planes }
import ./request { Request, Sides }
import ./search

// `cut` is in tenths of a cubic meter.
pub data Plot { place: Place, patch: u32, facing: Facing, cut: i128 }

// A plot's number is its position in `ranked`, from 1. `by_row` has their places and numbers from
// north to south, and none has more rows than `tallest`.
pub type Plots {
  pub readonly sides: Sides,
  pub readonly ranked: List<Plot>,
  by_row: List<(Place, u32)>,
  tallest: Size,
}

// Returns the number of the patch that has every cell of a place, if one does.
fn patch_of(suitable: Patches, place: Place) -> u32? {
  var patch: u32? = none, cells = 0
  suitable.each_run_within(place.bounds(), (_, start, end, number) => {
    if patch is none { patch = number }
    if patch == number { cells += end - start }
  })

  if cells == place.columns * place.rows { patch } else { none }
}

fn Plot.new(terrain: Grid, suitable: Patches, place: Place) -> Plot {
  var fits = Planes(place.west, place.east(), place.north)
  Plot {
    place,
    patch: patch_of(suitable, place) else panic("a place is all in one patch"),
    facing: fits.facing(terrain, place),
    cut: measures.cut(terrain, place),
  }
}

// Chooses the plots, and drops the patches that have no place for one.
pub fn find(terrain: Grid, edit suitable: Patches, asked: Request, zone_side: Side = 128) -> Plots {
  (chosen, has_place) = search.find(terrain, suitable, asked, zone_side)
  suitable.retain(has_place)
  numbered = List.filled_by(chosen.size, rank => (chosen[rank], u32(rank + 1)))
  Plots {
    sides: asked.sides,
    ranked: parallel.map(chosen, place => Plot(terrain, suitable, place)),
    by_row: numbered.sorted_by(((place, _)) => place.north),
    tallest: chosen.map(place => place.rows).max() else 0,
  }
}

// Returns the place and the number of each plot that has cells in a row, from west to east.
pub fn Plots.in_row(self, y: Int) -> List<(Place, u32)> {
  first = @by_row.partition_point(((place, _)) => place.north + @tallest <= y)
  end = @by_row.partition_point(((place, _)) => place.north <= y)
  @by_row[first..end]
    .filter(((place, _)) => y < place.south())
    .sorted_by(((place, _)) => place.west)
}
