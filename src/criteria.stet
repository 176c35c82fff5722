// What to look for in a grid: which ground makes a patch, and which plots to find on it.
import ./grid { CellSize }
import ./request { Request }
import ./runs { Limits }

// `min_area` is in square meters.
pub data Criteria { limits: Limits, min_area: F64 = 0.0, request: Request? = none }

// The allowance keeps a patch of exactly the area asked for, whichever way the floats rounded. No
// patch has more cells than the upper limit.
pub fn Criteria.min_cells(self, size: CellSize) -> Size {
  (@min_area / (size * size) * (1.0 - 1e-14)).ceil().to_int_clamped(0, grid.max_cells + 1)
}

// A patch is dropped if it's too small, or has no place for a plot.
pub fn Criteria.may_drop_patches(self, size: CellSize) -> Bool {
  @min_cells(size) > 1 or @request is not none
}
