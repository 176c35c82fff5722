// Finds the runs of suitable cells along a row, 64 cells at a time.
import masks
import ./clearance { group }
import ./landform { Relief }
import ./request { Avoid }
import ./surface

part proofs/runs

// Returns a bit for each cell of a group that's avoided.
inline fn avoided_cells(avoid: Avoid, relief: Relief) -> u64 {
  claim every k in 0..64 { has_bit(result, k) == avoid.has(relief.name(k, false)) }

  (raised, sunken) =
    (if avoid.ridges { relief.raised } else { 0 }, if avoid.valleys { relief.sunken } else { 0 })
  (raised | sunken) & relief.known()
}

// `low` and `high` are in hundredths of a degree, as a steepness is. Both ends are allowed.
pub data Limits { low: u16, high: u16, avoid: Avoid = Avoid {} } where low <= high <= 9000

pub inline fn Limits.allow(self, steepness: u16) -> Bool {
  claim result == (@low <= steepness <= @high)
  claim if result { steepness != surface.unknown_steepness }

  (@low <= steepness) & (steepness <= @high)
}

// Returns a bit for each suitable cell of a group.
pub inline fn Limits.suitable(self, cells: [u16], relief: Relief) -> u64 {
  require cells.size == group
  claim every k in 0..64 {
    ((result >> k) & 1 == 1)
      == (@low <= cells[k] <= @high and not @avoid.has(relief.name(k, false)))
  }

  claim every k in 0..64 {
    if cells[k] == surface.unknown_steepness { (result >> k) & 1 == 0 }
  }

  masks.bitmask_x64(k => @allow(cells[k])) & ~avoided_cells(@avoid, relief)
}

pub spec fn is_suitable(row: [u16], reliefs: [Relief], limits: Limits, x: Int) -> Bool {
  0 <= x < row.size
    and limits.low <= row[x] <= limits.high
    and not (x / group < reliefs.size
      and limits.avoid.has(reliefs[x / group].name(x % group, false)))
}

// Writes where each run starts and ends, in turn, and returns how many runs there are. The last
// cell has to be unsuitable, as the border and what's beyond it are.
pub inline fn find(row: [u16], reliefs: [Relief], limits: Limits, edit edges: List<u32>) -> Size {
  require row.size % group == 0, row.size < 1 << 32
  proved require not is_suitable(row, reliefs, limits, row.size - 1)
  claim 2 * result <= edges.size

  // The runs hold every suitable cell and no other.
  claim every x in 0..row.size {
    is_suitable(row, reliefs, limits, x)
      == any n in 0..result { edges[2 * n] <= x < edges[2 * n + 1] }
  }

  // They're in order and in the row, none is empty, and no two touch.
  claim every at in 0..2 * result {
    edges[at] < row.size and (at == 0 or edges[at - 1] < edges[at])
  }

  edges.grow_to(row.size + 4, 0)
  var count: Size = 0, carry: u64 = 0
  for x in 0..row.size by group {
    invariant lists_edges(row, reliefs, limits, x, edges, count)

    // The carry is the mark of the cell before this group.
    invariant carry == u64(Int(is_suitable(row, reliefs, limits, x - 1)))

    // The row goes on past the grid's cells, and so past `reliefs`.
    relief = if x / group < reliefs.size { reliefs[x / group] } else { Relief {} }
    suitable = limits.suitable(row[x..][..group], relief)
    var changes = suitable ^ (suitable <<% 1 | carry)
    proof marks_edges(row, reliefs, limits, x, suitable, carry)
    carry = suitable >> 63

    // Four are written whether or not there are so many, since that saves guessing at a branch.
    var at = count
    spec var listed = count
    spec var from = 0
    count += changes.count_ones()
    while changes != 0 {
      // `changes` marks the edges that are left, and those before them are listed.
      invariant are_left(row, reliefs, limits, x, from, changes)
      invariant lists_edges(row, reliefs, limits, x + from, edges, listed)
      invariant listed + changes.count_ones() == count

      for k in 0..4 {
        spec earlier = edges
        edges[at + k] = u32.wrap(x + changes.trailing_zeros())
        proof takes_edge(row, reliefs, limits, x, from, changes, earlier, edges, listed, at + k)
        spec listed += Int(changes != 0)
        spec from = min(changes.trailing_zeros() + 1, 64)
        changes &= changes -% 1
      }

      at += 4
    }

    proof passes_over(row, reliefs, limits, x + from, x + 64)
  }

  proof edges_make_runs(row, reliefs, limits, edges, count)
  count / 2
}

const lanes = 32

// Returns the sum and the greatest of a run's steepness. The row has to go on for a vector after
// it.
pub inline fn measure(row: [u16], start: u32, end: u32) -> (Int, u16) {
  var total = 0, steepest = [u16(0); lanes], x = Int(start)
  loop {
    (cells, left) = (row[x..x + lanes], u16.wrap(min(end - x, lanes)))
    var kept = [u16(0); lanes], sum: u32 = 0
    for k in 0..lanes {
      kept[k] = if u16(k) < left { cells[k] } else { 0 }
    }

    for k in 0..lanes { steepest[k] = max(steepest[k], kept[k]) }
    for k in 0..lanes { sum = sum +% u32(kept[k]) }
    total += sum
    x += lanes
    if x >= end { break }
  }

  var most: u16 = 0
  for k in 0..lanes { most = max(most, steepest[k]) }
  (total, most)
}
