// Finds the runs of suitable cells along a row, 64 cells at a time.
import masks
import ./clearance { group }
import ./surface

part proofs/runs

// In hundredths of a degree, as a steepness is. Both ends are allowed.
pub data Limits { low: u16, high: u16 } where low <= high <= 9000

pub inline fn Limits.allow(self, steepness: u16) -> Bool {
  claim result == (@low <= steepness <= @high)
  claim if result { steepness != surface.unknown_steepness }

  (@low <= steepness) & (steepness <= @high)
}

// Returns a bit for each suitable cell of a group.
pub inline fn Limits.suitable(self, cells: [u16]) -> u64 {
  require cells.size == group
  claim every k in 0..64 { ((result >> k) & 1 == 1) == (@low <= cells[k] <= @high) }
  claim every k in 0..64 {
    if cells[k] == surface.unknown_steepness { (result >> k) & 1 == 0 }
  }

  masks.bitmask_x64(k => @allow(cells[k]))
}

pub spec fn is_suitable(row: [u16], limits: Limits, x: Int) -> Bool {
  0 <= x < row.size and limits.low <= row[x] <= limits.high
}

// Writes where each run starts and ends, in turn, and returns how many runs there are. The last
// cell has to be unsuitable, as the border and what's beyond it are.
pub inline fn find(row: [u16], limits: Limits, edit edges: List<u32>) -> Size {
  require row.size % group == 0, row.size < 1 << 32
  proved require not is_suitable(row, limits, row.size - 1)
  claim 2 * result <= edges.size

  // The runs hold every suitable cell and no other.
  claim every x in 0..row.size {
    is_suitable(row, limits, x) == any n in 0..result { edges[2 * n] <= x < edges[2 * n + 1] }
  }

  // They're in order and in the row, none is empty, and no two touch.
  claim every at in 0..2 * result {
    edges[at] < row.size and (at == 0 or edges[at - 1] < edges[at])
  }

  edges.grow_to(row.size + 4, 0)
  var count: Size = 0, carry: u64 = 0
  for x in 0..row.size by group {
    invariant lists_edges(row, limits, x, edges, count)

    // The carry is the mark of the cell before this group.
    invariant carry == u64(Int(is_suitable(row, limits, x - 1)))

    suitable = limits.suitable(row[x..][..group])
    var changes = suitable ^ (suitable <<% 1 | carry)
    proof marks_edges(row, limits, x, suitable, carry)
    carry = suitable >> 63

    // Four are written whether or not there are so many, since that saves guessing at a branch.
    var at = count
    spec var listed = count
    spec var from = 0
    count += changes.count_ones()
    while changes != 0 {
      invariant are_left(row, limits, x, from, changes)
      invariant lists_edges(row, limits, x + from, edges, listed)
      invariant listed + changes.count_ones() == count

      for k in 0..4 {
        spec earlier = edges
        edges[at + k] = u32.wrap(x + changes.trailing_zeros())
        proof takes_edge(row, limits, x, from, changes, earlier, edges, listed, at + k)
        spec listed += Int(changes != 0)
        spec from = min(changes.trailing_zeros() + 1, 64)
        changes &= changes -% 1
      }

      at += 4
    }

    proof passes_over(row, limits, x + from, x + 64)
  }

  proof edges_make_runs(row, limits, edges, count)
  count / 2
}

const lanes = 32

// Returns the sum and the greatest of a run's steepness. The row has to go on for a vector after
// it.
pub inline fn measure(row: [u16], start: u32, end: u32) -> (Int, u16) {
  var total = 0, steepest = [u16(0); lanes], x = Int(start)
  loop {
    (cells, left) = (row[x..x + lanes], u16.wrap(min(end - x, lanes)))
    var kept = [u16(0); lanes], sum: u32 = 0
    for k in 0..lanes {
      kept[k] = if u16(k) < left { cells[k] } else { 0 }
    }

    for k in 0..lanes { steepest[k] = max(steepest[k], kept[k]) }
    for k in 0..lanes { sum = sum +% u32(kept[k]) }
    total += sum
    x += lanes
    if x >= end { break }
  }

  var most: u16 = 0
  for k in 0..lanes { most = max(most, steepest[k]) }
  (total, most)
}
