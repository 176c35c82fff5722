// A rectangle of heights, some of which may be missing.
import ./packed { Packed }

pub const max_cells = (1 << 31) - 1  // A cell's number fits 32 bits, and a sum of all heights 64.
pub const missing = i32.min_value()

pub type Side = Int where 1 <= it <= max_cells

// In meters. Heights are kept to the millimeter, which is too coarse for a smaller cell.
pub type CellSize = F64 where 0.01 <= it <= 1_000_000.0

const page_size = 1 << 13

// The cells are numbered in rows from north to south, and are kept in stretches of any length.
// `firsts` has the number of each stretch's first cell, and `pages` has the stretch that holds each
// multiple of `page_size`.
pub type Grid {
  pub readonly width: Side,
  pub readonly rows: Side,
  pub readonly cell_size: CellSize,
  stretches: List<Packed>,
  firsts: List<Size>,
  pages: List<u32>,
}

pub fn Grid.new(
  width: Side,
  rows: Side,
  cell_size: CellSize,
  take stretches: List<Packed>,
) -> Grid {
  require stretches.sum(stretch => stretch.size) == width * rows, width * rows <= max_cells

  var firsts: List<Size> = [0], pages = List<u32>()
  for at, stretch in stretches {
    end = firsts[at] + stretch.size
    firsts.push(end)
    pages.grow_to(end.ceil_div(page_size), u32(at))
  }

  Grid { width, rows, cell_size, stretches, firsts, pages }
}

// Fills `out` from row `y`, starting at column `x`. A cell is a `height.Millimeters` or `missing`.
pub fn Grid.unpack(self, x: Size, y: Size, edit out: [i32]) {
  first = y * @width + x
  var at = Int(@pages[first / page_size]), done = 0
  while done < out.size {
    count = min(@firsts[at + 1] - first, out.size) - done
    if count > 0 {
      @stretches[at].unpack(first + done - @firsts[at], edit out[done..][..count])
      done += count
    }

    at += 1
  }
}

// Says that `count` cells from column `x` of row `y` will soon be unpacked.
pub fn Grid.prefetch(self, x: Size, y: Size, count: Size) {
  first = y * @width + x
  var at = Int(@pages[first / page_size])
  while @firsts[at + 1] <= first { at += 1 }
  @stretches[at].prefetch(first - @firsts[at], count)
}
