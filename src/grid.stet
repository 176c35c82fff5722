// A rectangle of heights, some of which may be missing.
import ./packed { Packed }
import ./steps { Step }

pub const max_cells = (1 << 31) - 1  // A cell's number fits 32 bits, and a sum of all heights 64.
pub const max_cell_size = 1_000_000.0
pub const missing = i32.min_value()

pub type Side = Int where 1 <= it <= max_cells

// In meters. Heights are kept to the millimeter, which is too coarse for a smaller cell.
pub type CellSize = F64 where 0.01 <= it <= max_cell_size

// A rectangle of cells, counted from 0. `east` and `south` are just past it.
pub data Area { west: Size, east: Size, north: Size, south: Size }

const page_size = 1 << 13

// The cells are numbered in rows from north to south, and are kept in stretches of any length.
// `firsts` has the number of each stretch's first cell, and `pages` has the stretch that holds each
// multiple of `page_size`. `step` is that of the heights that were read, even once they're merged.
pub type Grid {
  pub readonly width: Side,
  pub readonly rows: Side,
  pub readonly cell_size: CellSize,
  pub readonly step: Step,
  stretches: List<Packed>,
  firsts: List<Size>,
  pages: List<u32>,
}

pub fn Grid.new(
  width: Side,
  rows: Side,
  cell_size: CellSize,
  step: Step,
  take stretches: List<Packed>,
) -> Grid {
  require stretches.sum(stretch => stretch.size) == width * rows, width * rows <= max_cells

  var firsts: List<Size> = [0], pages = List<u32>()
  for at, stretch in stretches {
    end = firsts[at] + stretch.size
    firsts.push(end)
    pages.grow_to(end.ceil_div(page_size), u32(at))
  }

  Grid { width, rows, cell_size, step, stretches, firsts, pages }
}

// Calls `visit` for each stretch that holds some of the `count` cells from number `first` on. It's
// given the stretch, the first such cell's place in it and among those cells, and how many there
// are.
inline fn Grid.each_stretch(self, first: Size, count: Size, visit: fn(Packed, Size, Size, Size)) {
  var at = Int(@pages[first / page_size]), done = 0
  while done < count {
    size = min(@firsts[at + 1] - first, count) - done
    if size > 0 {
      visit(@stretches[at], first + done - @firsts[at], done, size)
      done += size
    }

    at += 1
  }
}

// Fills `out` from row `y`, starting at column `x`. A cell is a `height.Millimeters` or `missing`.
pub fn Grid.unpack(self, x: Size, y: Size, edit out: [i32]) {
  @each_stretch(y * @width + x, out.size, (stretch, from, done, size) => {
    stretch.unpack(from, edit out[done..][..size])
  })
}

// Says that `count` cells from column `x` of row `y` will soon be unpacked.
pub fn Grid.prefetch(self, x: Size, y: Size, count: Size) {
  @each_stretch(y * @width + x, count, (stretch, from, _, size) => stretch.prefetch(from, size))
}

// Calls `visit` with the columns of some of a row's missing cells, without unpacking it.
pub inline fn Grid.sample_gaps(self, y: Size, visit: fn(Int)) {
  @each_stretch(y * @width, @width, (stretch, from, done, size) => {
    for cell in stretch.some_gaps(from, from + size) { visit(cell - from + done) }
  })
}
