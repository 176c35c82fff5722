// The summary for the terminal.
import ./findings { Findings }
import ./grid { CellSize }
import ./header { Header }
import ./landform { Counts, Landform }
import ./patches { Patch }
import ./plots { Plots }
import ./report { degrees, number, plot_values }
import ./runs { Limits }

const patches_shown = 10
const plots_shown = 10

// Lines up each column on the right, except the first.
fn columns(rows: [List<Text>]) -> Text {
  var text = ""
  for row in rows {
    for at, cell in row {
      width = rows.map(other => other[at].size).max() else cell.size
      text.add(if at == 0 { cell.pad_end(width) } else { cell.pad_start(width + 2) })
    }

    text.add("\n")
  }

  text
}

fn count_table(counts: Counts, cells: Int) -> Text {
  // The counts that are printed, including unknowns, add up to the total below them.
  proved require counts.total() == cells

  var rows: List<List<Text>> = [["landform", "cells", "share"]]
  for name in [Landform.ridge, :valley, :slope, :flat, :unknown] {
    percent = 100.0 * F64(counts.of(name)) / F64(cells)
    rows.push([name.name, "{counts.of(name)}", "{percent.to_fixed(1)}%"])
  }

  rows.push(["total", "{cells}", "100.0%"])
  columns(rows)
}

fn patch_table(list: [Patch], size: CellSize) -> Text {
  var rows: List<List<Text>> = [["patch", "cells", "area m2", "mean", "max", "row", "column"]]
  for at, patch in list {
    rows.push([
      "{at + 1}",
      "{patch.cells}",
      number(patch.square_meters(size)),
      degrees(patch.mean_steepness()),
      degrees(patch.steepest),
      "{patch.north + 1}",
      "{patch.first_x + 1}",
    ])
  }

  columns(rows)
}

fn plot_summary(chosen: Plots) -> Text {
  (count, sides) = (chosen.ranked.size, chosen.sides)
  var text = "{count.with_noun("plot", "plots")} of {sides.width.text().without_trailing_zeros()} "
  text.add("x {sides.depth.text().without_trailing_zeros()} m\n")
  var rows: List<List<Text>> = [
    ["plot", "patch", "row", "column", "columns", "rows", "fall", "facing", "cut m3"],
  ]
  for rank, plot in chosen.ranked.first_items(plots_shown) { rows.push(plot_values(rank, plot)) }
  if count > 0 { text.add(columns(rows)) }
  if count > plots_shown { text.add("and {count - plots_shown} more in plots.csv\n") }
  text
}

pub fn of(top: Header, limits: Limits, results: Findings) -> Text {
  (whole, suitable) = (results.census, results.suitable)
  var text = "{whole.width} x {whole.rows()} cells of {top.cell_size} m\n\n"
  text.add(count_table(whole.counts, whole.width * whole.rows()))
  text.add("\n{suitable.size().with_noun("patch", "patches")} ")
  text.add("from {degrees(limits.low)} to {degrees(limits.high)} degrees\n")
  if suitable.size() > 0 {
    largest = List.filled_by(min(suitable.size(), patches_shown), rank => suitable.at(rank))
    text.add(patch_table(largest, top.cell_size))
  }

  if suitable.size() > patches_shown {
    text.add("and {suitable.size() - patches_shown} more in patches.csv\n")
  }

  if results.chosen is some(chosen) { text.add("\n{plot_summary(chosen)}") }
  text
}
