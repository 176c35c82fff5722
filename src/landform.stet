// The rule that names a cell, and the count of each name.
import masks

part proofs/landform

// A case's position is its number in the maps.
pub type Landform = unknown | ridge | valley | slope | flat

// A bit for each of 64 cells in a row that's far enough above the average of a square around it,
// and one for each that's as far below.
pub data Standing { above: u64, below: u64 }

// What their surroundings say about 64 cells. A ridge is raised, a valley is sunken, and an unknown
// cell is both.
pub data Relief { raised: u64 = 0, sunken: u64 = 0 }

// What one square says about a cell
pub type Verdict = above | below | within

pub spec fn Standing.verdict(self, cell: Int) -> Verdict {
  if has_bit(@above, cell) { :above } else if has_bit(@below, cell) { :below } else { :within }
}

// The rule in README.md: the small square decides first, then the large one, and then steepness.
pub spec fn rule(is_known: Bool, small: Verdict, large: Verdict, is_gentle: Bool) -> Landform {
  if not is_known { return :unknown }
  match if small is :within { large } else { small } {
    :above => :ridge
    :below => :valley
    :within => if is_gentle { :flat } else { :slope }
  }
}

// `known` has the cells that aren't beside missing data.
pub inline fn Relief.of(known: u64, small: Standing, large: Standing) -> Relief {
  claim every k in 0..64 {
    every is_gentle: Bool {
      result.name(k, is_gentle)
        == rule(has_bit(known, k), small.verdict(k), large.verdict(k), is_gentle)
    }
  }

  claim result.known() == known
  claim result.raised & known & ~(small.above | large.above) == 0
  claim result.sunken & known & ~(small.below | large.below) == 0

  ridges = small.above | (~small.below & large.above)
  valleys = ~ridges & (small.below | large.below)
  Relief { raised: ridges | ~known, sunken: valleys | ~known }
}

pub inline fn Relief.known(self) -> u64 { ~(@raised & @sunken) }

pub inline fn has(cells: u64, cell: masks.Lane64) -> Bool { (cells >> cell) & 1 == 1 }

pub inline fn Relief.name(self, cell: masks.Lane64, is_gentle: Bool) -> Landform {
  claim (result == :unknown) == not has(@known(), cell)
  claim (result == :ridge) == has(@raised & @known(), cell)
  claim (result == :valley) == has(@sunken & @known(), cell)
  claim (result == :flat) == (is_gentle and not has(@raised | @sunken, cell))

  (is_raised, is_sunken) = (has(@raised, cell), has(@sunken, cell))
  if is_raised {
    if is_sunken { :unknown } else { :ridge }
  } else if is_sunken {
    :valley
  } else if is_gentle {
    :flat
  } else {
    :slope
  }
}

// Returns each cell's number in the maps.
pub inline fn Relief.codes(self, gentle: u64) -> [u8; 64] {
  claim every k in 0..64 { result[k] == Int(@name(k, has(gentle, k))) }

  var codes = [u8(0); 64]
  for k in 0..64 {
    codes[k] = if has(gentle, k) { 4 } else { 3 }
  }

  for k in 0..64 {
    codes[k] = if has(@sunken, k) { 2 } else { codes[k] }
  }

  for k in 0..64 {
    codes[k] = if has(@raised, k) { 1 } else { codes[k] }
  }

  for k in 0..64 {
    codes[k] = if has(@raised & @sunken, k) { 0 } else { codes[k] }
  }

  codes
}

pub data Counts {
  unknown: Size = 0,
  ridge: Size = 0,
  valley: Size = 0,
  slope: Size = 0,
  flat: Size = 0,
}

pub fn Counts.of(self, landform: Landform) -> Size {
  match landform {
    :unknown => @unknown
    :ridge => @ridge
    :valley => @valley
    :slope => @slope
    :flat => @flat
  }
}

pub fn Counts.total(self) -> Int { @unknown + @ridge + @valley + @slope + @flat }

pub fn Counts.add(edit self, more: Counts) {
  claim every landform: Landform { @of(landform) == old @of(landform) + more.of(landform) }
  claim @total() == old @total() + more.total()

  @unknown += more.unknown
  @ridge += more.ridge
  @valley += more.valley
  @slope += more.slope
  @flat += more.flat
}

spec fn Relief.count_of(self, landform: Landform, gentle: u64, cells: u64) -> Int {
  opaque
  range_list(0, 64).count(k => has_bit(cells, k) and @name(k & 63, has_bit(gentle, k)) == landform)
}

// Counts the names of the cells that have a bit in `cells`.
pub inline fn Relief.count(self, gentle: u64, cells: u64) -> Counts {
  claim result.total() == cells.count_ones()
  claim every landform: Landform { result.of(landform) == @count_of(landform, gentle, cells) }

  even = cells & ~@raised & ~@sunken

  // Each mask in turn splits the cells in two, which ends in the five names.
  proof bits_split(cells, @raised)
  proof bits_split(cells & @raised, @sunken)
  proof bits_split(cells & ~@raised, @sunken)  // Valleys, and even ground
  proof bits_split(even, gentle)               // Flats, and slopes

  // Each of those masks has just the cells with its name.
  proof counts_name(self, :unknown, gentle, cells, cells & @raised & @sunken)
  proof counts_name(self, :ridge, gentle, cells, cells & @raised & ~@sunken)
  proof counts_name(self, :valley, gentle, cells, cells & ~@raised & @sunken)
  proof counts_name(self, :slope, gentle, cells, even & ~gentle)
  proof counts_name(self, :flat, gentle, cells, even & gentle)
  Counts {
    unknown: (cells & @raised & @sunken).count_ones(),
    ridge: (cells & @raised & ~@sunken).count_ones(),
    valley: (cells & ~@raised & @sunken).count_ones(),
    slope: (even & ~gentle).count_ones(),
    flat: (even & gentle).count_ones(),
  }
}

inline fn first_cells(count: Int) -> u64 {
  require 1 <= count <= 64
  claim result.count_ones() == count
  claim every k in 0..64 { has_bit(result, k) == (k < count) }

  u64.max_value() >> (64 - count)
}

// Whether a row's cell is known. Those beyond the row aren't.
pub spec fn is_known_at(reliefs: [Relief], x: Int) -> Bool {
  0 <= x < 64 * reliefs.size and has_bit(reliefs[x / 64].known(), x % 64)
}

// The name of a row's cell. Those beyond the row are unknown.
pub spec fn name_at(reliefs: [Relief], gentle: [u64], x: Int) -> Landform {
  if not (0 <= x / 64 < min(reliefs.size, gentle.size) and x >= 0) { return :unknown }
  reliefs[x / 64].name(x % 64, has_bit(gentle[x / 64], x % 64))
}

// How many of a row's first `width` cells have this name
pub spec fn count_in(reliefs: [Relief], gentle: [u64], width: Int, landform: Landform) -> Int {
  range_list(0, width).count(x => name_at(reliefs, gentle, x) == landform)
}

// Counts the names in a row of `width` cells.
pub simd fn count_row(reliefs: [Relief], gentle: [u64], width: Size) -> Counts {
  require reliefs.size == width.ceil_div(64), gentle.size == reliefs.size
  claim result.total() == width
  claim every landform: Landform {
    result.of(landform) == count_in(reliefs, gentle, width, landform)
  }

  var counts = Counts {}
  for at, relief in reliefs {
    invariant counts.total() == min(64 * at, width)
    invariant every landform: Landform {
      counts.of(landform) == count_in(reliefs, gentle, min(64 * at, width), landform)
    }

    size = min(width - 64 * at, 64)
    cells = first_cells(size)
    prove every landform: Landform {
      count_in(reliefs, gentle, 64 * at + size, landform)
        == count_in(reliefs, gentle, 64 * at, landform)
          + relief.count_of(landform, gentle[at], cells)
    } by {
      one_more_group(reliefs, gentle, at, size, cells, landform)
    }

    counts.add(relief.count(gentle[at], cells))
  }

  counts
}
