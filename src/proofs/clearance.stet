// The first pass measures each row from the gaps in it and above it, and the second takes in those
// below. Within a row, it's enough that neighbors differ by at most one, and that each cell which
// was lowered is just that far from a gap.
part of clearance

// What `steps_from` gives for a cell. `next` starts one cell before the row.
spec fn one_step_from(next: [u16], x: Int) -> Int {
  if not (0 <= x < next.size - 2) { return 0 }
  (min(min(Int(next[x]), Int(next[x + 1])), Int(next[x + 2])) + 1) % 65_536
}

// A cell and the next one differ by at most one.
spec fn is_smooth(cells: [u16], i: Int) -> Bool {
  0 <= i < cells.size - 1 and -1 <= Int(cells[i]) - Int(cells[i + 1]) <= 1
}

spec fn is_lowered_around(was: [u16], cells: [u16], gap: Int) -> Bool {
  cells.size == was.size
    and (every i in 0..cells.size {
      cells[i] == was[i] or (cells[i] < was[i] and (i - cells[i] == gap or i + cells[i] == gap))
    })
    and every i in 0..cells.size {
      if is_smooth(was, i) { is_smooth(cells, i) }
    }
}

spec fn is_lowered_by_group(was: [u16], cells: [u16], first: Int, gaps: u64) -> Bool {
  cells.size == was.size and every i in 0..cells.size {
    cells[i] <= was[i]
      and (cells[i] == 0 or not has_bit(gaps, i - first))
      and (cells[i] == was[i]
        or has_bit(gaps, i - first - cells[i])
        or has_bit(gaps, i - first + cells[i]))
  }
}

spec fn is_marked(gaps: [u64], x: Int) -> Bool {
  0 <= x < group * gaps.size and has_bit(gaps[x / group], x % group)
}

// The gaps of the first `groups` have been taken in.
spec fn is_lowered_by_row(was: [u16], cells: [u16], gaps: [u64], groups: Int) -> Bool {
  cells.size == was.size
    and (every i in 0..cells.size {
      cells[i] <= was[i]
        and (cells[i] == 0 or not (i - lanes < group * groups and is_marked(gaps, i - lanes)))
        and (cells[i] == was[i]
          or is_marked(gaps, i - lanes - cells[i])
          or is_marked(gaps, i - lanes + cells[i]))
    })
    and every i in 0..cells.size {
      if is_smooth(was, i) { is_smooth(cells, i) }
    }
}

proof fn one_bit_fewer(mask: u64) {
  claim (mask == 0) == (mask.count_ones() == 0)
  claim masks.clear_first_set_bit(mask).count_ones() + Int(mask != 0) == mask.count_ones()
}

spec fn Clearances.first(self, y: Int) -> Int { (y + 1) * @stride + lanes }

// A row, with the zero at each end
spec fn Clearances.line(self, y: Int) -> [u16] {
  from = @first(y) - 1
  if 0 <= from and from + @width + 2 <= @cells.size { @cells[from..from + @width + 2] } else { [] }
}

spec fn Clearances.fits(self, gaps: Gaps) -> Bool {
  @width == group * gaps.groups
    and @stride == @width + lanes
    and @cells.size >= @first(gaps.rows + 1)
    and min(@width, gaps.rows) <= longest_short_side
}

proof fn rows_apart(found: Clearances, upper: Int, lower: Int) {
  require -1 <= upper < lower
  claim 0 < found.first(upper) and found.first(upper) + found.stride <= found.first(lower)
}

spec fn Gaps.is_near_in_row(self, x: Int, y: Int, steps: Int) -> Bool {
  any column in x - steps..x + steps + 1 { @has(column, y) }
}

spec fn Gaps.is_near_above(self, x: Int, y: Int, steps: Int) -> Bool {
  opaque
  any row in y - steps..y + 1 {
    any column in x - steps..x + steps + 1 { @has(column, row) }
  }
}

// A gap is one step nearer to one of the three cells on its side.
proof fn near_above_splits(gaps: Gaps, x: Int, y: Int, steps: Int) {
  require steps >= 0
  claim gaps.is_near_above(x, y, steps)
    == (gaps.is_near_in_row(x, y, steps)
      or gaps.is_near_above(x - 1, y - 1, steps - 1)
      or gaps.is_near_above(x, y - 1, steps - 1)
      or gaps.is_near_above(x + 1, y - 1, steps - 1))
}

proof fn near_splits(gaps: Gaps, x: Int, y: Int, steps: Int) {
  require steps >= 0
  claim gaps.is_near(x, y, steps)
    == (gaps.is_near_above(x, y, steps)
      or gaps.is_near(x - 1, y + 1, steps - 1)
      or gaps.is_near(x, y + 1, steps - 1)
      or gaps.is_near(x + 1, y + 1, steps - 1))
}

spec fn Gaps.is_at_above(self, x: Int, y: Int, clearance: Int) -> Bool {
  every steps in -1..1 << 16 { @is_near_above(x, y, steps) == (steps >= clearance) }
}

proof fn at_a_gap(gaps: Gaps, x: Int, y: Int) {
  require gaps.has(x, y)
  claim gaps.is_at(x, y, 0) and gaps.is_at_above(x, y, 0)
}

spec fn is_row_from_above(gaps: Gaps, y: Int, line: [u16]) -> Bool {
  opaque
  line.size == group * gaps.groups + 2
    and line[0] == 0
    and line[line.size - 1] == 0
    and (every i in 0..line.size {
      line[i] <= min(i, y + 1) and gaps.is_at_above(i - 1, y, line[i])
    })
    and every i in 0..line.size - 1 { is_smooth(line, i) }
}

spec fn is_row(gaps: Gaps, y: Int, line: [u16]) -> Bool {
  opaque
  line.size == group * gaps.groups + 2 and every i in 0..line.size {
    line[i] <= longest_short_side + 1 and gaps.is_at(i - 1, y, line[i])
  }
}

spec fn is_under(line: [u16], greatest: [u16; lanes]) -> Bool {
  every x in 0..line.size - 2 { line[x + 1] <= greatest[x % lanes] }
}

proof fn border_row(gaps: Gaps, y: Int, line: [u16]) {
  require y == -1 or y == gaps.rows
  require line.size == group * gaps.groups + 2, every i in 0..line.size { line[i] == 0 }
  claim is_row_from_above(gaps, y, line) and is_row(gaps, y, line)
}

// Where neighbors differ by at most one, no cell is more than its distance from a zero.
proof fn climbs_slowly(line: [u16], zero: Int, at: Int) {
  require 0 <= zero < line.size, 0 <= at < line.size, line[zero] == 0
  require every i in 0..line.size - 1 { is_smooth(line, i) }
  claim line[at] <= (at - zero).abs()
  decreases (at - zero).abs()

  if at > zero { climbs_slowly(line, zero, at - 1) }
  if at < zero { climbs_slowly(line, zero, at + 1) }
}

proof fn near_in_row(gaps: Gaps, y: Int, line: [u16], x: Int, steps: Int) {
  require line.size == group * gaps.groups + 2, 0 <= x < line.size - 2
  require every i in 0..line.size - 1 { is_smooth(line, i) }
  require every i in 0..line.size {
    if gaps.has(i - 1, y) { line[i] == 0 }
  }

  claim if gaps.is_near_in_row(x, y, steps) { line[x + 1] <= steps }

  prove every column in x - steps..x + steps + 1 {
    if gaps.has(column, y) { line[x + 1] <= steps }
  } by {
    climbs_slowly(line, min(max(column + 1, 0), line.size - 1), x + 1)
  }
}

proof fn cell_from_above(gaps: Gaps, y: Int, above: [u16], line: [u16], x: Int) {
  require line.size == group * gaps.groups + 2, 0 <= x < line.size - 2
  require every i in 0..line.size - 1 { is_smooth(line, i) }
  require every i in 0..line.size {
    if gaps.has(i - 1, y) { line[i] == 0 }
  }

  require is_row_from_above(gaps, y - 1, above), min(x, y) <= longest_short_side

  spec own = Int(line[x + 1])

  require own <= one_step_from(above, x)
  require own == one_step_from(above, x) or gaps.has(x - own, y) or gaps.has(x + own, y)

  claim own <= min(x + 1, y + 1) and gaps.is_at_above(x, y, own)

  prove every steps in 0..1 << 16 { gaps.is_near_above(x, y, steps) == (steps >= own) } by {
    near_above_splits(gaps, x, y, steps)
    near_in_row(gaps, y, line, x, steps)
  }
}

proof fn row_from_above(
  gaps: Gaps,
  y: Int,
  own: [u64],
  above: [u16],
  stepped: [u16],
  padded: [u16],
  line: [u16],
) {
  spec width = group * gaps.groups

  require 0 <= y < gaps.rows, min(width, gaps.rows) <= longest_short_side
  require own.size == gaps.groups,
    every at in 0..own.size { gaps.masks.get(y * gaps.groups + at) == own[at] }
  require is_row_from_above(gaps, y - 1, above)
  require stepped.size == width + 2 * lanes, stepped[lanes - 1] == 0, stepped[lanes + width] == 0
  require every x in 0..width { stepped[lanes + x] == one_step_from(above, x) }
  require is_lowered_by_row(stepped, padded, own, own.size)
  require line == padded[lanes - 1..lanes + width + 1]

  claim is_row_from_above(gaps, y, line)

  prove every x in 0..width { is_marked(own, x) == gaps.has(x, y) }
  prove every i in 0..width + 1 { is_smooth(stepped, lanes - 1 + i) }

  prove every x in 0..width {
    line[x + 1] <= min(x + 1, y + 1) and gaps.is_at_above(x, y, line[x + 1])
  } by {
    cell_from_above(gaps, y, above, line, x)
  }

  at_a_gap(gaps, -1, y)
}

proof fn row_from_below(gaps: Gaps, y: Int, was: [u16], below: [u16], line: [u16]) {
  spec width = group * gaps.groups

  require 0 <= y < gaps.rows, min(width, gaps.rows) <= longest_short_side
  require is_row_from_above(gaps, y, was), is_row(gaps, y + 1, below)
  require line.size == width + 2,
    was.size == line.size,
    line[0] == was[0],
    line[width + 1] == was[width + 1]
  require every x in 0..width { line[x + 1] == min(Int(was[x + 1]), one_step_from(below, x)) }

  claim is_row(gaps, y, line)

  prove every x in 0..width { gaps.is_at(x, y, line[x + 1]) } by {
    prove every steps in 0..1 << 16 { gaps.is_near(x, y, steps) == (steps >= line[x + 1]) } by {
      near_splits(gaps, x, y, steps)
    }
  }
}

proof fn cells_of_row(found: Clearances, gaps: Gaps, y: Int, greatest: [u16; lanes]) {
  require found.fits(gaps), is_row(gaps, y, found.line(y)), is_under(found.line(y), greatest)
  claim every x in 0..found.width {
    gaps.is_at(x, y, found.at(x, y)) and found.at(x, y) <= greatest[x % lanes]
  }
}
