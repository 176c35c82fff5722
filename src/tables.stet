// The tables of patches and of plots, as CSV files.
import ./digits { Line }
import ./drafts { Draft }
import ./header { Header }
import ./patches { Patches }
import ./plots { Plots }
import ./report
import ./turns { Order, Turns }

pub const patches_header =
  "patch,cells,area,mean_steepness,max_steepness,row,column,west,south,east,north\n"

const plots_header = "plot,patch,row,column,columns,rows,fall,facing,cut,west,south,east,north\n"

// Adds the lines of the patches whose ranks are from `first` up to `end`.
simd fn add_patch_lines(
  edit out: List<u8>,
  top: Header,
  suitable: Patches,
  first: Size,
  end: Size,
) {
  var line = Line()
  for at, patch in List.filled_by(end - first, at => suitable.at(first + at)) {
    line.add_count(first + at + 1)
    line.add_count(patch.cells)
    line.add_number(patch.square_meters(top.cell_size))
    line.add_degrees(u16(patch.mean_steepness()))
    line.add_degrees(patch.steepest)
    line.add_count(patch.north + 1)
    line.add_count(patch.first_x + 1)

    // A loop over the edges would be slower.
    [west, south, east, north] = top.edges_of(patch.bounds())
    line.add_number(west)
    line.add_number(south)
    line.add_number(east)
    line.add_number(north)
    line.finish(edit out)
  }
}

pub const patches_at_once = 4096

pub fn save_patches(top: Header, suitable: Patches, file: Draft) {
  count = max(suitable.size().ceil_div(patches_at_once), 1)
  with Turns = Order() {
    turns.each_band(
      count,
      () => List<u8>(),
      (edit text, band) => {
        text.clear()
        first = band * patches_at_once
        end = min(first + patches_at_once, suitable.size())
        add_patch_lines(edit text, top, suitable, first, end)
        drafts.write_in_turn([file], patches_header, band, count, [text[..]])
      },
    )

    drafts.trim([file], patches_header)
  }
}

pub fn save_plots(top: Header, chosen: Plots, file: Draft) {
  var text: Text = plots_header
  for rank, plot in chosen.ranked {
    edges = top.edges_of(plot.place.bounds()).map(report.number)
    text.add("{(report.plot_values(rank, plot) + edges).join(",")}\n")
  }

  file.write_at(0, text)
}
