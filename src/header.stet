// The lines at the top of an Esri ASCII grid.
import ./blocks { Factor }
import ./grid { Area, CellSize, Side }
import ./marker
import ./measures

// Where the grid is along one axis: the edge of its south-west cell, or else that cell's center.
pub data Origin { position: F64 = 0.0, is_center: Bool = false }

pub data Header {
  width: Side,
  rows: Side,
  cell_size: CellSize,
  west: Origin,
  south: Origin,
  no_data: Text,
}

pub table Field | label: Str               | expected: Str {
  width         | "ncols"                  | "a whole number from 1 to 2147483647"
  rows          | "nrows"                  | "a whole number from 1 to 2147483647"
  cell_size     | "cellsize"               | "from 0.01 to 1000000 meters. If the grid is in degrees, reproject it"
  west          | "xllcorner or xllcenter" | "a number"
  south         | "yllcorner or yllcenter" | "a number"
  no_data       | "NODATA_value"           | "a number"
}

pub type Problem = unknown_line(Int) | repeated(Field) | absent(Field) | invalid(Field) | too_large

pub fn Problem.message(self) -> Text {
  match self {
    :unknown_line(number) => "line {number} isn't part of an Esri ASCII grid's header"
    :repeated(field) => "the header gives {field.label} twice"
    :absent(field) => "the header has no {field.label}"
    :invalid(field) => "{field.label} has to be {field.expected}"
    :too_large => "the grid has more than {grid.max_cells} cells"
  }
}

table field_named(name: Str) -> Field? {
  "ncols"                    => :width
  "nrows"                    => :rows
  "cellsize"                 => :cell_size
  "xllcorner" or "xllcenter" => :west
  "yllcorner" or "yllcenter" => :south
  "nodata_value"             => :no_data
  else                       => none
}

data Line { name: Text, value: Text }

fn without_bom(file: [u8]) -> [u8] { file.strip_prefix([0xef, 0xbb, 0xbf]) else file }

// Whether the first words of a file settle its header, since they reach a line that can't be in
// one.
pub fn is_settled(start: [u8]) -> Bool {
  without_bom(start).split('\n').any(line => match line.words_n(3) {
    [] => false
    [name] | [name, _] => field_named(name.utf8_lossy().lower_ascii()) is none
    else => true
  })
}

// The header ends at the first word that could be a height. Returns its lines, and what follows.
fn split(file: [u8]) -> (Map<Field, Line>, [u8]) {
  var lines = Map<Field, Line>(), rest = without_bom(file)
  var number = 0
  while not rest.is_empty() {
    number += 1
    (line, after) = rest.cut('\n')
    if line.words().first() is some(word) {
      if not word[0].is_letter() or word.to_inf_or_nan() is not none { break }
      name = word.utf8_lossy().lower_ascii()
      field = field_named(name) else fail Problem.unknown_line(number)
      [_, value] = line.words_n(3) else fail Problem.invalid(field)
      if lines.has(field) { fail Problem.repeated(field) }
      lines[field] = Line { name, value: value.utf8_lossy() }
    }

    rest = after else rest[rest.size..]
  }

  (lines, rest)
}

fn side(lines: Map<Field, Line>, field: Field) -> Side {
  line = lines.get(field) else fail Problem.absent(field)
  number = line.value.to_int() else fail Problem.invalid(field)
  Side.of(number) else fail Problem.invalid(field)
}

fn cell_size(lines: Map<Field, Line>) -> CellSize {
  line = lines.get(:cell_size) else fail Problem.absent(:cell_size)
  meters = line.value.to_float() else fail Problem.invalid(:cell_size)
  CellSize.of(meters) else fail Problem.invalid(:cell_size)
}

fn origin(lines: Map<Field, Line>, field: Field) -> Origin {
  line = lines.get(field) else return Origin {}
  position = line.value.to_float() else fail Problem.invalid(field)
  Origin { position, is_center: line.name.ends_with("center") }
}

fn no_data(lines: Map<Field, Line>) -> Text {
  line = lines.get(:no_data) else return "-9999"  // This is the format's default.
  _ = marker.float_of(line.value) else fail Problem.invalid(:no_data)
  line.value
}

// Returns the header, and the rest of the file.
pub fn parse(file: [u8]) -> (Header, [u8]) {
  (lines, body) = split(file)
  header = Header {
    width: side(lines, :width),
    rows: side(lines, :rows),
    cell_size: cell_size(lines),
    west: origin(lines, :west),
    south: origin(lines, :south),
    no_data: no_data(lines),
  }

  if header.width * header.rows > grid.max_cells { fail Problem.too_large }
  (header, body)
}

pub fn Header.text(self) -> Text {
  "ncols {@width}\nnrows {@rows}\n{@west.line("x")}{@south.line("y")}"
    + "cellsize {@cell_size}\nNODATA_value {@no_data}\n"
}

fn Origin.line(self, axis: Str) -> Text {
  "{axis}ll{if @is_center { "center" } else { "corner" }} {@position.without_exponent()}\n"
}

// Returns the map coordinate that's so many cells in from the grid's west or south edge.
fn Origin.after(self, cells: Int, size: CellSize) -> F64 {
  @position + (F64(cells) - if @is_center { 0.5 } else { 0.0 }) * size
}

// How far that coordinate is from the origin
spec fn Origin.half_cells_to(self, cells: Int) -> Int { 2 * cells - Int(@is_center) }

// Returns the map coordinates of an area's west, south, east and north edges.
pub inline fn Header.edges_of(self, area: Area) -> [F64; 4] {
  [
    @west.after(area.west, @cell_size),
    @south.after(@rows - area.south, @cell_size),
    @west.after(area.east, @cell_size),
    @south.after(@rows - area.north, @cell_size),
  ]
}

// Why a grid's cells can't be merged
pub table Misfit | message: Str {
  too_few_cells  | "is more than the grid's rows or columns"
  too_wide       | "would make a cell over 1,000 km wide"
}

// Returns how far east and north merging moves the origin, in halves of the fine cells. It passes
// the rows that are dropped at the south, and a center goes on to the middle of its block.
fn Header.origin_shift(self, factor: Factor) -> (Size, Size) {
  // Each edge of a merged cell is on its block's, counting from the west and from the north.
  claim every x in 0..=@width / factor {
    result.0 + factor * @west.half_cells_to(x) == @west.half_cells_to(factor * x)
  }

  claim every y in 0..=@rows / factor {
    result.1 + factor * @south.half_cells_to(@rows / factor - y)
      == @south.half_cells_to(@rows - factor * y)
  }

  (
    if @west.is_center { factor - 1 } else { 0 },
    2 * (@rows % factor) + if @south.is_center { factor - 1 } else { 0 },
  )
}

// Returns the header of the grid that `blocks.average` makes.
pub fn Header.merged(self, factor: Factor) -> Header {
  if factor > min(@width, @rows) { fail Misfit.too_few_cells }
  (east, north) = @origin_shift(factor)
  Header {
    width: @width / factor,
    rows: @rows / factor,
    cell_size: measures.size_of(factor, @cell_size) else fail Misfit.too_wide,
    west: Origin { ..@west, position: measures.moved(@west.position, east, @cell_size) },
    south: Origin { ..@south, position: measures.moved(@south.position, north, @cell_size) },
    no_data: @no_data,
  }
}
