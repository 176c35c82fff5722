// The summary for the terminal, and the table of patches.
import ./grid { CellSize }
import ./header { Header }
import ./landform { Counts, Landform }
import ./patches { Patch, Patches }
import ./runs { Limits }

const patches_shown = 10

pub const csv_header =
  "patch,cells,area,mean_steepness,max_steepness,row,column,west,south,east,north\n"

pub fn degrees(hundredths: Int) -> Text { "{hundredths / 100}.{(hundredths % 100).zero_pad(2)}" }

fn mean_steepness(patch: Patch) -> Int { (patch.total_steepness + patch.cells / 2) / patch.cells }

// Four places are enough for the area of the smallest cell.
fn number(value: F64) -> Text { value.round_to(4).without_exponent() }

fn area(patch: Patch, size: CellSize) -> Text { number(F64(patch.cells) * size * size) }

// Lines up each column on the right, except the first.
fn columns(rows: [List<Text>]) -> Text {
  var text = ""
  for row in rows {
    for at, cell in row {
      width = rows.map(other => other[at].size).max() else cell.size
      text.add(if at == 0 { cell.pad_end(width) } else { cell.pad_start(width + 2) })
    }

    text.add("\n")
  }

  text
}

fn count_table(counts: Counts, cells: Int) -> Text {
  var rows: List<List<Text>> = [["landform", "cells", "share"]]
  for name in [Landform.ridge, :valley, :slope, :flat, :unknown] {
    percent = 100.0 * F64(counts.of(name)) / F64(cells)
    rows.push([name.name, "{counts.of(name)}", "{percent.to_fixed(1)}%"])
  }

  rows.push(["total", "{cells}", "100.0%"])
  columns(rows)
}

fn patch_table(list: [Patch], size: CellSize) -> Text {
  var rows: List<List<Text>> = [["patch", "cells", "area m2", "mean", "max", "row", "column"]]
  for at, patch in list {
    rows.push([
      "{at + 1}",
      "{patch.cells}",
      area(patch, size),
      degrees(mean_steepness(patch)),
      degrees(patch.steepest),
      "{patch.north + 1}",
      "{patch.first_x + 1}",
    ])
  }

  columns(rows)
}

pub fn summary(top: Header, counts: Counts, limits: Limits, suitable: Patches) -> Text {
  var text = "{top.width} x {top.rows} cells of {top.cell_size} m\n\n"
  text.add(count_table(counts, top.width * top.rows))
  text.add("\n{suitable.size().with_noun("patch", "patches")} ")
  text.add("from {degrees(limits.low)} to {degrees(limits.high)} degrees\n")
  if suitable.size() > 0 {
    largest = List.filled_by(min(suitable.size(), patches_shown), rank => suitable.at(rank))
    text.add(patch_table(largest, top.cell_size))
  }

  if suitable.size() > patches_shown {
    text.add("and {suitable.size() - patches_shown} more in patches.csv\n")
  }

  text
}

fn csv_line(top: Header, place: Int, patch: Patch) -> Text {
  size = top.cell_size
  west = number(top.west.after(patch.west, size))
  east = number(top.west.after(patch.east + 1, size))
  south = number(top.south.after(top.rows - patch.south - 1, size))
  north = number(top.south.after(top.rows - patch.north, size))
  "{place + 1},{patch.cells},{area(patch, size)},{degrees(mean_steepness(patch))},"
    + "{degrees(patch.steepest)},{patch.north + 1},{patch.first_x + 1},"
    + "{west},{south},{east},{north}\n"
}

// Adds the table's lines for the ranks from `first` up to `end`.
pub fn add_csv(edit out: List<u8>, top: Header, suitable: Patches, first: Size, end: Size) {
  for rank in first..end { out.extend(csv_line(top, rank, suitable.at(rank))) }
}
