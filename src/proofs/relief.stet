part of relief

// Whether the lane for column `x` takes in this cell
spec fn Range.holds(self, cell: i32, x: Int) -> Bool {
  x >= 0 and (cell == grid.missing or @lowest[x % 16] < cell <= @highest[x % 16])
}

spec fn Range.includes(self, other: Range) -> Bool {
  every k in 0..16 {
    @highest[k] >= other.highest[k] and @lowest[k] <= other.lowest[k]
  }
}

// Whether a row's gaps are marked, and its heights are in the range
spec fn Window.has_row(self, frame: Frame, y: Int, range: Range) -> Bool {
  opaque
  every x in 0..frame.width {
    cell = @heights.get(y * frame.width + x) else grid.missing
    marks = @gaps.get(y * (frame.width / group) + x / group) else 0
    has_bit(marks, x % group) == (cell == grid.missing) and range.holds(cell, x)
  }
}

spec fn are_gaps_of(gaps: Gaps, ground: Ground) -> Bool {
  opaque
  group * gaps.groups == ground.width and gaps.rows == ground.rows and every y in 0..ground.rows {
    every x in 0..ground.width { gaps.has(x, y) == (ground.height(x, y) == grid.missing) }
  }
}

proof fn is_unpacked(
  window: Window,
  frame: Frame,
  range: Range,
  gaps: Gaps,
  highest: i32,
  lowest: i32,
) {
  require frame.width % group == 0, every y in 0..frame.rows { window.has_row(frame, y, range) }
  require gaps == Gaps { groups: frame.width / group, rows: frame.rows, masks: window.gaps }
  require every k in 0..16 { lowest <= range.lowest[k] and range.highest[k] <= highest }
  claim are_gaps_of(gaps, window.ground(frame))
  claim window.ground(frame).is_within(Int(highest) - Int(lowest))

  prove every at in 0..frame.width * frame.rows {
    cell = window.heights.get(at) else grid.missing
    cell == grid.missing or lowest < cell <= highest
  } by {
    spec (x, y) = (at % frame.width, at / frame.width)
    prove window.has_row(frame, y, range)
  }
}

// A square is complete if no gap is within its radius.
proof fn is_clearance(gaps: Gaps, ground: Ground, x: Int, y: Int, clearance: Int) {
  require are_gaps_of(gaps, ground), gaps.is_at(x, y, clearance)
  claim ground.has_clearance(x, y, clearance)
}

spec fn are_alike(one: Squares, other: Squares, ground: Ground, x: Int, y: Int) -> Bool {
  opaque
  every is_gentle: Bool {
    one.name(ground, x, y, is_gentle) == other.name(ground, x, y, is_gentle)
  }
}

proof fn named_alike(
  frame: Frame,
  fitted: Squares,
  squares: Squares,
  ground: Ground,
  stride: Int,
  out: [Relief],
) {
  require frame.is_named(fitted, ground, frame.tile_rows, stride, out)
  require every y in frame.top..frame.rows {
    every x in 0..frame.width { are_alike(fitted, squares, ground, x, y) }
  }

  claim frame.is_named(squares, ground, frame.tile_rows, stride, out)

  prove every y in 0..frame.tile_rows {
    every at in 0..frame.groups {
      out.get(y * stride + at) is some(relief)
        and squares.are_named(ground, frame.left + group * at, frame.top + y, relief)
    }
  } by {
    prove every k in 0..group {
      are_alike(fitted, squares, ground, frame.left + group * at + k, frame.top + y)
    }
  }
}
