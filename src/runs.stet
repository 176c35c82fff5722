// Finds the runs of suitable cells along a row, 64 cells at a time.
import masks
import ./clearance { group }
import ./surface

// In hundredths of a degree, as a steepness is. Both ends are allowed.
pub data Limits { low: u16, high: u16 } where low <= high <= 9000

pub inline fn Limits.allow(self, steepness: u16) -> Bool {
  claim result == (@low <= steepness <= @high)
  claim if result { steepness != surface.unknown_steepness }

  (@low <= steepness) & (steepness <= @high)
}

// Returns a bit for each suitable cell of a group.
pub inline fn Limits.suitable(self, cells: [u16]) -> u64 {
  require cells.size == group
  claim every k in 0..64 { ((result >> k) & 1 == 1) == (@low <= cells[k] <= @high) }
  claim every k in 0..64 {
    if cells[k] == surface.unknown_steepness { (result >> k) & 1 == 0 }
  }

  masks.bitmask_x64(k => @allow(cells[k]))
}

// Calls `visit` with the start and the end of each run. The last cell has to be unsuitable, as the
// border and what's beyond it are.
pub inline fn each_run(row: [u16], limits: Limits, edit edges: List<u32>, visit: fn(u32, u32)) {
  require row.size % group == 0, row.size < 1 << 32

  edges.grow_to(row.size + 4, 0)
  var count: Size = 0, carry: u64 = 0
  for x in 0..row.size by group {
    suitable = limits.suitable(row[x..][..group])
    var changes = suitable ^ (suitable <<% 1 | carry)
    carry = suitable >> 63

    // Four are written whether or not there are so many, since that saves guessing at a branch.
    var at = count
    count += changes.count_ones()
    while changes != 0 {
      edit out = edges[at..at + 4]
      for k in 0..4 {
        out[k] = u32.wrap(x + changes.trailing_zeros())
        changes &= changes -% 1
      }

      at += 4
    }
  }

  for at in 0..count by 2 { visit(edges[at], edges[at + 1]) }
}

const lanes = 32

// Returns the sum and the greatest of a run's steepness. The row has to go on for a vector after
// it.
pub inline fn measure(row: [u16], start: u32, end: u32) -> (Int, u16) {
  var total = 0, steepest = [u16(0); lanes], x = Int(start)
  loop {
    (cells, left) = (row[x..x + lanes], u16.wrap(min(end - x, lanes)))
    var kept = [u16(0); lanes], sum: u32 = 0
    for k in 0..lanes {
      kept[k] = if u16(k) < left { cells[k] } else { 0 }
    }

    for k in 0..lanes { steepest[k] = max(steepest[k], kept[k]) }
    for k in 0..lanes { sum = sum +% u32(kept[k]) }
    total += sum
    x += lanes
    if x >= end { break }
  }

  var most: u16 = 0
  for k in 0..lanes { most = max(most, steepest[k]) }
  (total, most)
}
