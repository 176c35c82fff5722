// Reads the heights of an Esri ASCII grid, on all cores.
import parallel
import ./grid { Grid }
import ./header { Header }
import ./height
import ./marker { Marker }
import ./packed { Packed }
import ./words

pub type Problem =
  | wrong_count(expected: Int, found: Int)
  | bad_height(row: Int, column: Int, reason: height.Problem)

pub fn Problem.message(self) -> Text {
  match self {
    :wrong_count(expected, found) =>
      "the header promises {expected.with_noun("height", "heights")}, but the file has {found}"
    :bad_height(row, column, :not_a_number) => "row {row}, column {column} isn't a number"
    :bad_height(row, column, :out_of_range) =>
      "row {row}, column {column} is over {height.max_meters} m from zero, and isn't NODATA_value"
  }
}

fn bad_height(cell: Int, width: grid.Side, reason: height.Problem) -> Problem {
  :bad_height(cell / width + 1, cell % width + 1, reason)
}

// The datum is the first height that isn't missing.
fn find_datum(body: [u8], no_data: Marker, width: grid.Side) -> height.Exact? {
  var cell = 0
  for word in body.words() {
    found = no_data.read(word) catch reason { fail bad_height(cell, width, reason) }
    if found is not none { return found }
    cell += 1
  }

  none
}

// Cuts the text into pieces of about `size` bytes, but never inside a word.
fn cut_into_pieces(text: [u8], size: Size) -> List<[u8]> {
  require size > 0

  var pieces = List<[u8]>(), start = 0
  while start < text.size {
    var end = min(start + size, text.size)
    while end < text.size and not text[end].is_space() { end += 1 }
    pieces.push(text[start..end])
    start = end
  }

  pieces
}

// `cells` has room for just the words of `piece`, and starts at the grid's cell number `first`.
simd fn read_piece(
  piece: [u8],
  no_data: Marker,
  datum: height.Exact,
  first: Int,
  width: grid.Side,
  edit cells: [i32],
) {
  var at = 0
  words.each_start(piece, start => {
    rest = piece[start..]
    exact = if height.parse_quickly(rest) is some(quick) {
      no_data.unless_marked(quick, rest)
    } else {
      no_data.read(words.first(rest)) catch reason { fail bad_height(first + at, width, reason) }
    }

    cells[at] = if exact is some(known) { height.above(known, datum) } else { grid.missing }
    at += 1
  })
}

// Returns the grid that `body` holds. How its heights are spread over lines doesn't matter.
pub fn read(top: Header, body: [u8], piece_size: Size = 1 << 18) -> Grid {
  require piece_size > 0

  // Counting comes first, so that a header alone can't make us ask for memory.
  pieces = cut_into_pieces(body, piece_size)
  var bounds: List<Int> = [0], found = 0
  for count in parallel.map(pieces, piece => words.count(piece)) {
    found += count
    bounds.push(found)
  }

  expected = top.width * top.rows
  if found != expected { fail Problem.wrong_count(expected, found) }

  no_data = Marker(top.no_data)
  datum = find_datum(body, no_data, top.width) else 0  // With no heights, any datum will do.
  stretches = parallel.filled_by(pieces.size, part => {
    var cells = List.filled(bounds[part + 1] - bounds[part], i32(0))
    read_piece(pieces[part], no_data, datum, bounds[part], top.width, edit cells)
    Packed(cells)
  })

  Grid(top.width, top.rows, top.cell_size, stretches)
}
