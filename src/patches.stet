// Finds the connected patches of suitable ground. Each band of rows is traced by itself, by joining
// runs that share an edge. The bands' pieces of patches are then joined in the same way.
import ./clearance { group }
import ./grid { Area, CellSize }
import ./landform { Relief }
import ./runs { Limits }
import ./surface

// The four sides are as in an `Area`, but take half the room. Its first cell in reading order is at
// `first_x` in the row `north`.
pub data Patch {
  total_steepness: Int,
  cells: u32,
  steepest: u16,
  first_x: u32,
  west: u32,
  east: u32,
  north: u32,
  south: u32,
}

pub inline fn Patch.bounds(self) -> Area {
  Area { west: @west, east: @east, north: @north, south: @south }
}

// To the nearest hundredth of a degree
pub inline fn Patch.mean_steepness(self) -> Int { (@total_steepness + @cells / 2) / @cells }

pub inline fn Patch.square_meters(self, size: CellSize) -> F64 { F64(@cells) * size * size }

// Takes in a part that starts later in reading order.
inline fn Patch.add(edit self, later: Patch) {
  @cells += later.cells
  @total_steepness += later.total_steepness
  @steepest = max(@steepest, later.steepest)
  @west = min(@west, later.west)
  @east = max(@east, later.east)
  @south = max(@south, later.south)
}

// The cells from `start` up to `end`, and the number of the piece that they're in.
data Run { start: u32, end: u32, piece: u32 }

// Pieces are numbered in the order of their first cells. Each points to an earlier one that it's
// joined to, or else to itself.
type Joins { earlier: List<u32> }

inline fn Joins.first_of(edit self, piece: u32) -> u32 {
  var at = piece
  while @earlier[at] != at {
    @earlier[at] = @earlier[@earlier[at]]
    at = @earlier[at]
  }

  at
}

// Returns the first piece that's joined to the two.
inline fn Joins.join(edit self, one: u32, other: u32) -> u32 {
  (a, b) = (@first_of(one), @first_of(other))
  @earlier[max(a, b)] = min(a, b)
  min(a, b)
}

// Merges the pieces that are joined, keeping their order. Returns each piece's new number.
fn Joins.merge(take self, edit pieces: List<Patch>) -> List<u32> {
  var numbers = take @earlier, count: u32 = 0
  for at in 0..numbers.size {
    piece = copy pieces[at]
    if numbers[at] == at {
      (numbers[at], pieces[count]) = (count, piece)
      count += 1
    } else {
      numbers[at] = numbers[numbers[at]]
      pieces[numbers[at]].add(piece)
    }
  }

  pieces.truncate(count)
  numbers
}

// Row `n` of a band has the runs from `starts[n]` up to `starts[n + 1]`.
pub type Band { pieces: List<Patch>, runs: List<Run>, starts: List<u32> }

fn Band.rows(self) -> Size { @starts.size - 1 }
fn Band.row(self, n: Int) -> [Run] { @runs[@starts[n]..@starts[n + 1]] }

// Traces bands, one after another. `edges` is scratch space.
pub type Tracer { pub readonly limits: Limits, band: Band, joins: Joins, edges: List<u32> }
  // The next row's runs will start where the last one's ended.
  claim @band.starts.size >= 1 and @band.starts[0] == 0
  claim @band.starts[@band.starts.size - 1] == @band.runs.size

pub fn Tracer.new(limits: Limits) -> Tracer {
  Tracer {
    limits,
    band: Band { pieces: [], runs: [], starts: [0] },
    joins: Joins { earlier: [] },
    edges: [],
  }
}

// Whether a run of the row that was added last holds the cell `x`
pub spec fn Tracer.holds(self, x: Int) -> Bool {
  @band.starts.size >= 2
    and any at in Int(@band.starts[@band.starts.size - 2])..Int(
      @band.starts[@band.starts.size - 1]
    ) {
      at < @band.runs.size and @band.runs[at].start <= x < @band.runs[at].end
    }
}

// `steepness` is whole groups of cells, and ends with a group that's unknown.
pub simd fn Tracer.add_row(edit self, y: u32, steepness: [u16], reliefs: [Relief]) {
  require steepness.size % group == 0
  proved require steepness.last() == surface.unknown_steepness

  // The row's runs, which patches are made of, hold every suitable cell and no other.
  claim every x: Int {
    @holds(x) == runs.is_suitable(steepness, reliefs, @limits, x)
  }

  claim @limits == old @limits

  edit pieces = @band.pieces
  edit found = @band.runs
  edit joins = @joins
  (above_end, south) = (found.size, y + 1)
  var above = Int(@band.starts[max(@band.starts.size - 2, 0)])
  count = runs.find(steepness, reliefs, @limits, edit @edges)
  for n in 0..count {
    invariant found.size == above_end + n
    invariant every at in 0..n {
      found[above_end + at].start == @edges[2 * at]
        and found[above_end + at].end == @edges[2 * at + 1]
    }

    (start, end) = (@edges[2 * n], @edges[2 * n + 1])
    (total_steepness, steepest) = runs.measure(steepness, start, end)
    part = Patch {
      cells: end - start,
      total_steepness,
      steepest,
      first_x: start,
      west: start,
      east: end,
      north: y,
      south,
    }

    while above < above_end and found[above].end <= start { above += 1 }
    if above < above_end and found[above].start < end {
      var piece = found[above].piece
      while above + 1 < above_end and found[above + 1].start < end {
        above += 1
        piece = joins.join(piece, found[above].piece)
      }

      pieces[piece].add(part)
      found.push(Run { start, end, piece })
    } else {
      piece = u32(pieces.size)
      pieces.push(part)
      joins.earlier.push(piece)
      found.push(Run { start, end, piece })
    }
  }

  @band.starts.push(u32(found.size))
}

// Returns the rows that were added since the last call. Unless it's `for_map`, only the first and
// the last row keep their runs.
pub fn Tracer.finish(edit self, for_map: Bool) -> Band {
  numbers = replace(edit @joins, Joins { earlier: [] }).merge(edit @band.pieces)
  var band = Band { pieces: copy @band.pieces, runs: [], starts: [0] }
  if for_map { band.runs.reserve_exact(@band.runs.size) }
  for n in 0..@band.rows() {
    if for_map or n == 0 or n == @band.rows() - 1 {
      for run in @band.row(n) { band.runs.push(Run { ..run, piece: numbers[run.piece] }) }
    }

    band.starts.push(u32(band.runs.size))
  }

  @band.pieces.clear()
  @band.runs.clear()
  @band.starts.truncate(1)
  band
}

// One of a band's pieces
data PieceId { band: u32, piece: u32 }

// A patch is kept in its first piece, and its other pieces are left with no cells. `ranked` has the
// largest first, and equal ones in reading order. A patch's number is its position there, from 1.
// `numbers` has that for each band's pieces, which start at its entry in `firsts`, or 0 if the
// patch was too small or has been dropped.
pub type Patches { bands: List<Band>, ranked: List<PieceId>, firsts: List<u32>, numbers: List<u32> }

// Joins the pieces that touch across the edges between bands.
fn join_bands(bands: [Band], firsts: [u32]) -> Joins {
  var joins = Joins { earlier: List.filled_by(firsts[bands.size], piece => u32(piece)) }
  for at in 1..bands.size {
    (above, below) = (bands[at - 1].row(bands[at - 1].rows() - 1), bands[at].row(0))
    var i = 0, j = 0
    while i < above.size and j < below.size {
      (upper, lower) = (above[i], below[j])
      if (upper.start < lower.end) & (lower.start < upper.end) {
        _ = joins.join(firsts[at - 1] + upper.piece, firsts[at] + lower.piece)
      }

      i += Int(upper.end < lower.end)
      j += Int(upper.end >= lower.end)
    }
  }

  joins
}

// Nearly all patches are smaller than this, and are ranked by counting those of each size.
const counted_sizes = 4096

fn largest_first(bands: [Band], min_cells: Size) -> List<PieceId> {
  least = max(min_cells, 1)

  // This counts the patches of each size, and then has the rank of the next one of that size.
  var by_size = List.filled(counted_sizes + 1, 0), count = 0
  for band in bands {
    for patch in band.pieces {
      by_size[min(patch.cells, counted_sizes)] += Int(patch.cells >= least)
    }
  }

  large = by_size[counted_sizes]
  for size in reverse 0..by_size.size { (by_size[size], count) = (count, count + by_size[size]) }
  var ranked = List.filled(count, PieceId { band: 0, piece: 0 })
  for at, band in bands {
    for piece, patch in band.pieces {
      if patch.cells < least { continue }
      edit rank = by_size[min(patch.cells, counted_sizes)]
      ranked[rank] = PieceId { band: u32(at), piece: u32(piece) }
      rank += 1
    }
  }

  ranked[..large].sort_by_int(id => -Int(bands[id.band].pieces[id.piece].cells))
  ranked
}

pub fn Patches.new(take bands: List<Band>, min_cells: Size) -> Patches {
  var firsts: List<u32> = [0], band_of = List<u32>(), all = take bands
  for at, band in all {
    band_of.grow_by(band.pieces.size, u32(at))
    firsts.push(u32(band_of.size))
  }

  var owners = join_bands(all, firsts).earlier
  for at in 0..owners.size {
    if owners[at] == at { continue }
    owners[at] = owners[owners[at]]
    edit piece = all[band_of[at]].pieces[at - firsts[band_of[at]]]
    part = replace(edit piece, Patch { ..piece, cells: 0 })
    home = band_of[owners[at]]
    all[home].pieces[owners[at] - firsts[home]].add(part)
  }

  ranked = largest_first(all, min_cells)
  var numbers = take band_of
  numbers.fill(0)
  for at, id in ranked { numbers[firsts[id.band] + id.piece] = u32(at + 1) }
  for at, owner in owners { numbers[at] = numbers[owner] }
  Patches { bands: all, ranked, firsts, numbers }
}

// Drops each patch whose rank isn't marked, and numbers the rest from 1 again.
pub fn Patches.retain(edit self, is_kept: [Bool]) {
  require is_kept.size == @ranked.size

  var renumbered = List.filled(@ranked.size + 1, u32(0)), count: u32 = 0
  for rank in 0..is_kept.size {
    if not is_kept[rank] { continue }
    @ranked[count] = @ranked[rank]
    count += 1
    renumbered[rank + 1] = count
  }

  @ranked.truncate(count)
  for edit number in @numbers { number = renumbered[number] }
}

pub fn Patches.size(self) -> Size { @ranked.size }

// The largest patch has rank 0.
pub fn Patches.at(self, rank: Int) -> Patch {
  id = @ranked[rank]
  @bands[id.band].pieces[id.piece]
}

// Calls `visit` with the start, the end and the patch's number, for each run of a row that's in
// one. Every band but the last has to be as tall as the first, and to have been finished for a map.
pub inline fn Patches.each_run(self, y: Int, visit: fn(Int, Int, u32)) {
  (at, n) = (y / @bands[0].rows(), y % @bands[0].rows())
  for run in @bands[at].row(n) {
    number = @numbers[@firsts[at] + run.piece]
    if number != 0 { visit(run.start, run.end, number) }
  }
}

// The same, for just the parts of the runs that are from `west` up to `east`
pub inline fn Patches.each_run_in(self, y: Int, west: Int, east: Int, visit: fn(Int, Int, u32)) {
  (at, n) = (y / @bands[0].rows(), y % @bands[0].rows())
  row = @bands[at].row(n)
  for run in row[row.partition_point(each => each.end <= west)..] {
    if run.start >= east { return }
    number = @numbers[@firsts[at] + run.piece]
    if number != 0 { visit(max(run.start, west), min(run.end, east), number) }
  }
}

// The same for each row of an area, from north to south. `visit` is given the row first.
pub inline fn Patches.each_run_within(self, area: Area, visit: fn(Int, Int, Int, u32)) {
  for y in area.north..area.south {
    @each_run_in(y, area.west, area.east, (start, end, number) => visit(y, start, end, number))
  }
}
