// The landform counts of a band of rows, and of the whole grid once the bands are joined.
import ./grid { Side }
import ./landform { Counts, Landform, Relief }

// It has the rows from `north` up to `south`.
pub type Census {
  pub readonly width: Side,
  pub readonly north: Size,
  pub readonly south: Size,
  pub readonly counts: Counts,
}
  // The counts, including unknowns, add up to the number of cells in those rows.
  claim @counts.total() == @width * (@south - @north)

pub fn Census.new(width: Side, north: Size) -> Census {
  claim result.width == width, result.north == north, result.south == north

  Census { width, north, south: north, counts: Counts {} }
}

pub fn Census.rows(self) -> Int { @south - @north }

// Counts the next row.
pub fn Census.add_row(edit self, reliefs: [Relief], gentle: [u64]) {
  require reliefs.size == @width.ceil_div(64), gentle.size == reliefs.size
  claim @width == old @width, @north == old @north, @south == old @south + 1
  claim every name: Landform {
    @counts.of(name) == old @counts.of(name) + landform.count_in(reliefs, gentle, @width, name)
  }

  @counts.add(landform.count_row(reliefs, gentle, @width))
  @south += 1
}

// Adds up the bands of a grid, from north to south. Cores take the bands as they come free, which a
// proof can't follow, so this returns none if one was lost or repeated.
pub fn of_grid(bands: [Census], width: Side, rows: Side) -> Census? {
  claim if result is some(whole) {
    whole.width == width and whole.north == 0 and whole.south == rows
  }

  claim if result is some(whole) {
    every name: Landform {
      whole.counts.of(name) == bands.sum(band => band.counts.of(name))
    }
  }

  var counts = Counts {}, south: Size = 0
  for band in bands {
    if band.north != south or band.width != width { return none }
    counts.add(band.counts)
    south = band.south
  }

  if south != rows { return none }
  Census { width, north: 0, south, counts }
}
