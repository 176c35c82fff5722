// A grid's maps. Only the relief is kept. The rest is worked out a row at a time, as it's written.
import masks
import ./clearance { group }
import ./grid { Grid, Side }
import ./landform { Relief }
import ./relief { Reliefs }
import ./surface { Sun }
import ./surroundings { Rules, Squares }

pub type Survey {
  pub readonly terrain: Grid,
  pub readonly reliefs: Reliefs,
  sun: Sun,
  flat_below: u16,
}

// The answer is the same for any `tile_side`.
pub fn Survey.new(take terrain: Grid, sun: Sun, rules: Rules, tile_side: Side = 256) -> Survey {
  squares = Squares(rules, min(terrain.width, terrain.rows), terrain.cell_size, terrain.step)
  reliefs = relief.find(terrain, squares, tile_side)
  Survey { terrain, reliefs, sun, flat_below: rules.flat_below }
}

pub fn Survey.groups(self) -> Size { @terrain.width.ceil_div(group) }

// One row of the maps, in whole groups of cells. `gentle` has a bit for each cell that's level
// enough to be flat. `heights` has the last three rows that were unpacked, each in its turn.
pub type Row {
  pub readonly surface: surface.Row,
  pub readonly reliefs: List<Relief>,
  pub readonly gentle: List<u64>,
  heights: List<i32>,
  y: Int?,
}
  claim @gentle.size == @reliefs.size and @surface.steepness.size == (@reliefs.size + 1) * group

  // A cell that isn't known is unknown on the maps of steepness, facing and shade.
  claim every x in 0..@surface.steepness.size {
    landform.is_known_at(@reliefs, x) or @surface.is_blank(x)
  }

pub fn Row.new(found: Survey) -> Row {
  groups = found.groups()
  Row {
    surface: surface.Row(groups),
    reliefs: List.filled(groups, Relief {}),
    gentle: List.filled(groups, u64(0)),
    heights: List.filled(3 * (groups * group + 2), i32(0)),
    y: none,
  }
}

// Turns this into row `y`, which is quickest if that's the next one.
pub simd fn Row.move_to(edit self, found: Survey, y: Size) {
  // A cell is level enough to be flat exactly when it's under the limit.
  claim every at, gentle in @gentle {
    every k in 0..group {
      has_bit(gentle, k) == (@surface.steepness[group * at + k] < found.flat_below)
    }
  }

  (terrain, size) = (found.terrain, @heights.size / 3)
  for n in (if @y == y - 1 { y + 1 } else { max(y - 1, 0) })..min(y + 2, terrain.rows) {
    terrain.unpack(0, n, edit @heights.chunk(n % 3, size)[1..][..terrain.width])
  }

  @y = y
  found.reliefs.unpack(y, edit @reliefs)

  // The first and last rows are unknown, so it doesn't matter what's beyond them.
  @surface.measure(
    @heights.chunk((y + 2) % 3, size),
    @heights.chunk(y % 3, size),
    @heights.chunk((y + 1) % 3, size),
    @reliefs,
    terrain.cell_size,
    found.sun,
  )

  for at, edit gentle in @gentle {
    steepness = @surface.steepness.chunk(at, group)
    gentle = masks.bitmask_x64(k => steepness[k] < found.flat_below)
  }
}
