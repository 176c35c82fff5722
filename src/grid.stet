// A rectangle of heights, some of which may be missing.

pub const max_cells = (1 << 31) - 1  // A cell's number fits 32 bits, and a sum of all heights 64.
pub const missing = i32.min_value()

pub type Side = Int where 1 <= it <= max_cells

// In meters. Heights are kept to the millimeter, which is too coarse for a smaller cell.
pub type CellSize = F64 where 0.01 <= it <= 1_000_000.0

// `heights` has a `height.Millimeters` or `missing` for each cell, in rows from north to south.
pub data Grid { width: Side, rows: Side, cell_size: CellSize, heights: List<i32> }
  where heights.size == width * rows, heights.size <= max_cells
