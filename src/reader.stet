// Reads the heights of an Esri ASCII grid, on all cores.
import cores
import ./extremes { Extremes }
import ./grid { Grid }
import ./header { Header }
import ./height
import ./marker { Marker }
import ./packed { Packed }
import ./pattern { Pattern, Scale }
import ./source { Source }
import ./steps { Step }
import ./words

// Known heights that are more than this many millimeters apart can't all be ground.
const max_spread = 30_000_000

// A height as a message gives it, in meters
type Elevation = Decimal(3)

pub type Problem =
  | wrong_count(expected: Int, found: Int)
  | bad_height(row: Int, column: Int, reason: height.Problem)
  | too_far_apart(lowest: Elevation, highest: Elevation)

pub fn Problem.message(self) -> Text {
  match self {
    :wrong_count(expected, found) =>
      "the header promises {expected.with_noun("height", "heights")}, but the file has {found}"
    :bad_height(row, column, :not_a_number) => "row {row}, column {column} isn't a number"
    :bad_height(row, column, :out_of_range) =>
      "row {row}, column {column} is over {height.max_meters} m from zero, and isn't NODATA_value"
    :too_far_apart(lowest, highest) =>
      "the heights run from {lowest.text().without_trailing_zeros()} m "
        + "to {highest.text().without_trailing_zeros()} m, which is over {max_spread / 1_000_000} km, "
        + "so NODATA_value may be missing or wrong"
  }
}

fn bad_height(cell: Int, width: grid.Side, reason: height.Problem) -> Problem {
  :bad_height(cell / width + 1, cell % width + 1, reason)
}

// Cells are measured from the datum, and the message gives them as the file does.
fn too_far_apart(known: Extremes, datum: height.Exact) -> Problem {
  zero = Int(height.above(0, datum))
  :too_far_apart(Elevation.units(known.lowest - zero), Elevation.units(known.highest - zero))
}

// Returns the header, and where the heights start.
pub fn read_header(text: Source, first_size: Size = 4096) -> (Header, Size) {
  require first_size > 0

  var size = first_size, buffer = List<u8>()
  loop {
    count = text.read_words(0, text.size(), size, edit buffer)
    if count == text.size() or header.is_settled(buffer[..count]) {
      (top, body) = header.parse(buffer[..count])
      return (top, count - body.size)
    }

    size = 2 * max(size, count)
  }
}

// A word that isn't a height, and how many come before it.
data BadWord { number: Size, reason: height.Problem }

// Reads the words from `from` up to `to` one at a time, into `cells` from `count` on.
simd fn read_singly(
  piece: [u8],
  from: Size,
  to: Size,
  no_data: Marker,
  datum: height.Exact,
  edit cells: [i32],
  edit count: Size,
) {
  var last_marker = piece[..0]  // A marker such as -3.4e38 is slow to read, and comes in runs.
  words.each_start(piece[from..to], start => {
    rest = piece[from + start..]
    exact = if height.parse_quickly(rest) is some(quick) {
      no_data.unless_marked(quick, rest)
    } else if words.first(rest) == last_marker {
      none
    } else {
      word = words.first(rest)
      found = no_data.read(word) catch reason { fail BadWord { number: count, reason } }
      if found is none { last_marker = word }
      found
    }

    cells[count] = if exact is some(known) { height.above(known, datum) } else { grid.missing }
    count += 1
  })
}

// A pattern has missed if it fits fewer words in a row than this.
const short_run = 4

// After so many misses in a row, the text is irregular, and this many bytes are read singly.
const most_misses = 4
const irregular_bytes = 2048

// Reads the words of `piece` into the start of `cells`, and returns how many there are.
simd fn read_piece(
  piece: [u8],
  no_data: Marker,
  datum: height.Exact,
  edit cells: List<i32>,
) -> Size {
  cells.grow_to(piece.size.ceil_div(2) + pattern.cells_at_once, 0)
  scale = Scale(datum, no_data)
  var at: Size = 0, count: Size = 0, usual: Pattern? = none, misses = 1
  while piece[at..].find_where(byte => not byte.is_space()) is some(spaces) {
    at += spaces
    if misses > 0 { usual = Pattern.of(piece[at..]) }
    var run = 0
    if usual is some(alike) {
      run = alike.read(piece[at..], scale, edit cells[count..])
      at += run * alike.period
      count += run
    }

    // One odd word, such as a missing cell, doesn't change the pattern.
    misses = if run < short_run { misses + 1 } else { 0 }
    if run == 0 or misses == 0 or misses >= most_misses {
      near = min(at + if misses >= most_misses { irregular_bytes } else { 0 }, piece.size)
      end = near + words.first(piece[near..]).size
      read_singly(piece, at, end, no_data, datum, edit cells, edit count)
      at = end
    }
  }

  count
}

// The datum is the first height that isn't missing. Returns none if there's no such height, or if a
// bad word is near enough to be seen, since any datum will do then.
fn find_datum(text: Source, from: Size, no_data: Marker, piece_size: Size) -> height.Exact? {
  var at = from, buffer = List<u8>(), cells = List<i32>()
  while at < text.size() {
    size = text.read_words(at, text.size(), piece_size, edit buffer)
    piece = buffer[..size]
    count = read_piece(piece, no_data, 0, edit cells) catch _ { return none }
    if cells[..count].find_where(cell => cell != grid.missing) is some(number) {
      word = piece.words().get(number) else panic("it was counted")
      return no_data.read(word) catch _ { panic("it was read") }
    }

    at += size
  }

  none
}

// What a part of the text holds. After a bad word, the rest are only counted.
data Part {
  stretches: List<Packed> = [],
  count: Size = 0,
  step: Step = steps.coarsest,
  known: Extremes = Extremes {},
  bad: BadWord? = none,
}

fn read_part(
  text: Source,
  from: Size,
  to: Size,
  no_data: Marker,
  datum: height.Exact,
  piece_size: Size,
) -> Part {
  var part = Part {}, at = from, buffer = List<u8>(), cells = List<i32>()
  while at < to {
    size = text.read_words(at, to, piece_size, edit buffer)
    at += size
    count = read_piece(buffer[..size], no_data, datum, edit cells) catch bad {
      part.bad = part.bad else BadWord { ..bad, number: part.count + bad.number }
      part.count += words.count(buffer[..size])
      continue
    }

    for stretch in cells[..count].chunks(packed.max_size) {
      part.stretches.push(Packed(stretch, edit buffer))
    }

    part.count += count
    part.step = steps.refine(part.step, cells[..count])
    part.known = part.known.join(Extremes.of(cells[..count]))
  }

  part
}

// A piece is small enough to stay in a core's cache, and a core takes this many at a time.
const pieces_per_part = 8

// A grid as it was read, whose `known` heights are measured from `datum`
data Reading { terrain: Grid, known: Extremes, datum: height.Exact }

// Reads the heights, however far apart they are. How they're spread over lines doesn't matter.
fn read_heights(top: Header, text: Source, from: Size, piece_size: Size) -> Reading {
  require piece_size > 0

  no_data = Marker(top.no_data)
  datum = find_datum(text, from, no_data, piece_size) else 0
  parts = cores.map(text.cut(from, pieces_per_part * piece_size), ((start, end)) => {
    read_part(text, start, end, no_data, datum, piece_size)
  })

  (expected, found) = (top.width * top.rows, parts.sum(part => part.count))
  if found != expected { fail Problem.wrong_count(expected, found) }

  var stretches = List<Packed>(), before = 0, step = steps.coarsest, known = Extremes {}
  for part in take parts {
    if part.bad is some(bad) { fail bad_height(before + bad.number, top.width, bad.reason) }
    before += part.count
    step = min(step, part.step)
    known = known.join(part.known)
    stretches.append(take part.stretches)
  }

  Reading { terrain: Grid(top.width, top.rows, top.cell_size, step, stretches), known, datum }
}

// Returns the grid whose heights start at `from`, unless they can't all be ground.
pub fn read(top: Header, text: Source, from: Size, piece_size: Size = 1 << 18) -> Grid {
  Reading { terrain, known, datum } = read_heights(top, text, from, piece_size)
  if known.spread() > max_spread { fail too_far_apart(known, datum) }
  terrain
}
