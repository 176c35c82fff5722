// The summary for the terminal, and the tables of patches and plots.
import ./digits { Line }
import ./findings { Findings }
import ./grid { CellSize }
import ./header { Header }
import ./landform { Counts, Landform }
import ./patches { Patch, Patches }
import ./plots { Plot, Plots }
import ./runs { Limits }

const patches_shown = 10
const plots_shown = 10

pub const patches_header =
  "patch,cells,area,mean_steepness,max_steepness,row,column,west,south,east,north\n"

pub fn degrees(hundredths: Int) -> Text { "{hundredths / 100}.{(hundredths % 100).zero_pad(2)}" }

fn mean_steepness(patch: Patch) -> Int { (patch.total_steepness + patch.cells / 2) / patch.cells }

// Four places are enough for the area of the smallest cell.
pub fn number(value: F64) -> Text { value.round_to(4).without_exponent() }

fn area(patch: Patch, size: CellSize) -> Text { number(F64(patch.cells) * size * size) }

// Lines up each column on the right, except the first.
fn columns(rows: [List<Text>]) -> Text {
  var text = ""
  for row in rows {
    for at, cell in row {
      width = rows.map(other => other[at].size).max() else cell.size
      text.add(if at == 0 { cell.pad_end(width) } else { cell.pad_start(width + 2) })
    }

    text.add("\n")
  }

  text
}

fn count_table(counts: Counts, cells: Int) -> Text {
  // The counts that are printed, including unknowns, add up to the total below them.
  proved require counts.total() == cells

  var rows: List<List<Text>> = [["landform", "cells", "share"]]
  for name in [Landform.ridge, :valley, :slope, :flat, :unknown] {
    percent = 100.0 * F64(counts.of(name)) / F64(cells)
    rows.push([name.name, "{counts.of(name)}", "{percent.to_fixed(1)}%"])
  }

  rows.push(["total", "{cells}", "100.0%"])
  columns(rows)
}

fn patch_table(list: [Patch], size: CellSize) -> Text {
  var rows: List<List<Text>> = [["patch", "cells", "area m2", "mean", "max", "row", "column"]]
  for at, patch in list {
    rows.push([
      "{at + 1}",
      "{patch.cells}",
      area(patch, size),
      degrees(mean_steepness(patch)),
      degrees(patch.steepest),
      "{patch.north + 1}",
      "{patch.first_x + 1}",
    ])
  }

  columns(rows)
}

// Returns the values that the summary and the table both give for a plot.
fn plot_values(rank: Int, plot: Plot) -> List<Text> {
  place = plot.place
  [
    "{rank + 1}",
    "{plot.patch}",
    "{place.north + 1}",
    "{place.west + 1}",
    "{place.columns}",
    "{place.rows}",
    "{place.fall / 1000}.{(place.fall % 1000).zero_pad(3)}",
    "{plot.facing}",
    "{plot.cut / 10}.{plot.cut % 10}",
  ]
}

fn plot_summary(chosen: Plots) -> Text {
  (count, sides) = (chosen.ranked.size, chosen.sides)
  var text = "{count.with_noun("plot", "plots")} of {sides.width.text().without_trailing_zeros()} "
  text.add("x {sides.depth.text().without_trailing_zeros()} m\n")
  var rows: List<List<Text>> = [
    ["plot", "patch", "row", "column", "columns", "rows", "fall", "facing", "cut m3"],
  ]
  for rank, plot in chosen.ranked.first_items(plots_shown) { rows.push(plot_values(rank, plot)) }
  if count > 0 { text.add(columns(rows)) }
  if count > plots_shown { text.add("and {count - plots_shown} more in plots.csv\n") }
  text
}

pub fn plots_csv(top: Header, chosen: Plots) -> Text {
  var text = "plot,patch,row,column,columns,rows,fall,facing,cut,west,south,east,north\n"
  for rank, plot in chosen.ranked {
    edges = top.edges_of(plot.place.bounds())
    text.add("{(plot_values(rank, plot) + edges.map(number)).join(",")}\n")
  }

  text
}

pub fn summary(top: Header, limits: Limits, results: Findings) -> Text {
  (whole, suitable) = (results.census, results.suitable)
  var text = "{whole.width} x {whole.rows()} cells of {top.cell_size} m\n\n"
  text.add(count_table(whole.counts, whole.width * whole.rows()))
  text.add("\n{suitable.size().with_noun("patch", "patches")} ")
  text.add("from {degrees(limits.low)} to {degrees(limits.high)} degrees\n")
  if suitable.size() > 0 {
    largest = List.filled_by(min(suitable.size(), patches_shown), rank => suitable.at(rank))
    text.add(patch_table(largest, top.cell_size))
  }

  if suitable.size() > patches_shown {
    text.add("and {suitable.size() - patches_shown} more in patches.csv\n")
  }

  if results.chosen is some(chosen) { text.add("\n{plot_summary(chosen)}") }
  text
}

// Adds the lines of patches.csv for the ranks from `first` up to `end`.
pub simd fn add_patch_lines(
  edit out: List<u8>,
  top: Header,
  suitable: Patches,
  first: Size,
  end: Size,
) {
  size = top.cell_size
  var line = Line()
  for at, patch in List.filled_by(end - first, at => suitable.at(first + at)) {
    line.add_count(first + at + 1)
    line.add_count(patch.cells)
    line.add_number(F64(patch.cells) * size * size)
    line.add_degrees(u16(mean_steepness(patch)))
    line.add_degrees(patch.steepest)
    line.add_count(patch.north + 1)
    line.add_count(patch.first_x + 1)
    for edge in top.edges_of(patch.bounds()) { line.add_number(edge) }
    line.finish(edit out)
  }
}
