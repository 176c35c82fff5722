// Finds the connected patches of suitable ground. It works on runs of cells along a row, and joins
// runs that share an edge.
import graph
import parallel
import ./grid { Side }
import ./surface

// In hundredths of a degree, as a steepness is. Both ends are allowed.
pub data Limits { low: u16, high: u16 } where low <= high <= 9000

pub inline fn Limits.allow(self, steepness: u16) -> Bool {
  claim result == (@low <= steepness <= @high)
  claim if result { steepness != surface.unknown_steepness }

  (@low <= steepness) & (steepness <= @high)
}

// The cells from `start` up to `end`, with the sum and the maximum of their steepness.
data Run { start: u32, end: u32, total: Int, steepest: u16 }

simd fn runs_in(row: [u16], limits: Limits) -> List<Run> {
  require row.size <= grid.max_cells
  claim every run in result {
    run.start < run.end <= row.size and every x in run.start..run.end { limits.allow(row[x]) }
  }

  claim every x, cell in row {
    if limits.allow(cell) {
      any run in result { run.start <= x < run.end }
    }
  }

  var runs = List<Run>(), x = 0
  while row[x..].find_where(cell => limits.allow(cell)) is some(skipped) {
    start = x + skipped
    x = start + (row[start..].find_where(cell => not limits.allow(cell)) else row.size - start)
    var total = 0, steepest: u16 = 0
    for cell in row[start..x] {
      total += cell
      steepest = max(steepest, cell)
    }

    runs.push(Run { start: u32(start), end: u32(x), total, steepest })
  }

  runs
}

// Numbers the runs in reading order, and returns for each the first run of its patch.
fn connect(rows: [List<Run>]) -> List<Size> {
  var sets = graph.UnionFind.new(), first_above = 0
  for y in 1..rows.size {
    (above, below) = (rows[y - 1], rows[y])
    first_below = first_above + above.size
    var i = 0, j = 0
    while i < above.size and j < below.size {
      if above[i].start < below[j].end and below[j].start < above[i].end {
        _ = sets.union(first_above + i, first_below + j)
      }

      if above[i].end < below[j].end { i += 1 } else { j += 1 }
    }

    first_above = first_below
  }

  sets.labels(rows.sum(runs => runs.size))
}

// The four sides are the outermost rows and columns that it has, counted from 0. Its first cell in
// reading order is at `first_x` in the row `north`.
pub data Patch {
  cells: Size,
  total_steepness: Int,
  steepest: u16,
  first_x: u32,
  west: u32,
  east: u32,
  north: u32,
  south: u32,
}

fn Patch.new(run: Run, y: u32) -> Patch {
  Patch {
    cells: run.end - run.start,
    total_steepness: run.total,
    steepest: run.steepest,
    first_x: run.start,
    west: run.start,
    east: run.end - 1,
    north: y,
    south: y,
  }
}

fn Patch.add(edit self, run: Run, y: u32) {
  @cells += run.end - run.start
  @total_steepness += run.total
  @steepest = max(@steepest, run.steepest)
  @west = min(@west, run.start)
  @east = max(@east, run.end - 1)
  @south = y
}

// `list` has the largest first, and equal ones in reading order. A patch's number is its place
// there, from 1. `numbers` has that for each run, or 0 if its patch was too small.
pub type Patches { pub readonly list: List<Patch>, runs: List<List<Run>>, numbers: List<List<u32>> }

pub fn find(steepness: [u16], width: Side, limits: Limits, min_cells: Size) -> Patches {
  require steepness.size % width == 0, steepness.size <= grid.max_cells

  runs = parallel.filled_by(steepness.size / width, y => runs_in(steepness.chunk(y, width), limits))

  // Each run's entry changes from the first run of its patch to that patch's place in `found`.
  var owners = connect(runs), found = List<Patch>(), at = 0
  for y, row in runs {
    for run in row {
      if owners[at] == at {
        owners[at] = found.size
        found.push(Patch(run, u32(y)))
      } else {
        owners[at] = owners[owners[at]]
        found[owners[at]].add(run, u32(y))
      }

      at += 1
    }
  }

  var ranked = List<Size>()
  for place, patch in found {
    if patch.cells >= min_cells { ranked.push(place) }
  }

  ranked.sort_by_int(place => -found[place].cells)
  var number_of = List.filled(found.size, u32(0))
  for rank, place in ranked { number_of[place] = u32(rank + 1) }

  var numbers = List<List<u32>>(), first = 0
  for row in runs {
    numbers.push(owners[first..first + row.size].map(place => number_of[place]))
    first += row.size
  }

  Patches { list: ranked.map(place => found[place]), runs, numbers }
}

// Calls `visit` with the start, the end and the patch's number, for each run of a row that's in
// one.
pub inline fn Patches.each_run(self, y: Int, visit: fn(Int, Int, u32)) {
  for at, run in @runs[y] {
    number = @numbers[y][at]
    if number != 0 { visit(run.start, run.end, number) }
  }
}
