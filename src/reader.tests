import io
import random
import system { FakeDisk }
import ./terrains { cells_of }

const gap = grid.missing

// This leaves out the limit of 30 km, so that tests can use heights from all over their range.
fn cells_read(top: Header, body: [u8], piece_size: Size) -> List<i32> {
  cells_of(read_heights(top, :in_memory(body), 0, piece_size).terrain)
}

fn heights_of(body: Str, marker: Str = "-9999", piece_size: Size = 5) -> List<i32> {
  (top, _) = header.parse("ncols 2\nnrows 2\ncellsize 1\nNODATA_value {marker}\n")
  cells_read(top, body, piece_size)
}

test "heights are millimeters above the first known one, wherever the text is cut" {
  expect heights_of(" -9999 100.5\r\n\t99 \n\n1.01e2", piece_size: each(1..30))
    == [gap, 0, -1500, 500]
}

test "missing data may be spelled in several ways" {
  expect heights_of("-9999.000 nan -NaN -9.999e3") == [gap, gap, gap, gap]
  expect heights_of("0 -9999.001 0 0") == [0, -9_999_001, 0, 0]
  expect heights_of("-inf 1 2 -Infinity", marker: "-inf") == [gap, 0, 1000, gap]
  expect heights_of("nan -9999 -9998 nan", marker: "nan") == [gap, 0, 1000, gap]
  expect heights_of("-3.40282e+38 1 2 -3.4028234663852885981e+38", marker: "-3.402823466e+38")
    == [gap, 0, 1000, gap]
}

test "a marker is known after it's been through a 32-bit float" {
  expect heights_of("-9999.900390625 1 -9999.9 -9999.901", marker: "-9999.9")
    == [gap, 0, gap, -10_000_901]
}

test "a marker is known if its 32-bit float is rounded as it's printed, or is in the header" {
  expect heights_of("-9999.900391 1 -9999.9004 2", marker: "-9999.9") == [gap, 0, gap, 1000]
  expect heights_of("-9999.9 1 2 3", marker: "-9999.900390625") == [gap, 0, 1000, 2000]
  expect heights_of("1.401298e-45 0 1 2", marker: "1e-45") == [gap, 0, 1000, 2000]
}

test "a huge marker is known to five digits, even if that rounds it past the largest float" {
  expect heights_of("1.2345e30 1 2 3", marker: "1.23454e30") == [gap, 0, 1000, 2000]
  lowest = each("-1.7976931348623157e308", "-1.79769313486232E+308")
  expect heights_of("-1.79769313486232E+308 1 -1.7977e308 2", lowest) == [gap, 0, gap, 1000]
}

test "a marker that's nearly zero doesn't hide sea level" {
  spaces = " ".repeat(each(0, 100))
  expect heights_of("0 1.175494351e-38 0.0 1" + spaces, "1.17549e-38", 999) == [0, gap, 0, 1000]
  expect heights_of("0 1e-15 0.0 1" + spaces, "0", 999) == [gap, 0, gap, 1000]
}

test "a damaged grid is refused, with the first place that's wrong" {
  expect heights_of("") fails Problem.wrong_count(4, 0)
  expect heights_of("1 2 3") fails Problem.wrong_count(4, 3)
  expect heights_of("1 2 3 4 5") fails Problem.wrong_count(4, 5)
  expect heights_of("1 2 x y") fails Problem.bad_height(2, 1, :not_a_number)
  expect heights_of("nan inf 3 4") fails Problem.bad_height(1, 2, :not_a_number)
  expect heights_of("1 2 3 -3.4e38") fails Problem.bad_height(2, 2, :out_of_range)
  expect heights_of("1 2 3 3.4e38", marker: "-3.4e38") fails Problem.bad_height(2, 2, :out_of_range)
}

test "a huge header over a small file asks for no memory" {
  (top, body) = header.parse("ncols 46340\nnrows 46340\ncellsize 1\n1 2")
  expect read(top, :in_memory(body), 0) fails Problem.wrong_count(2_147_395_600, 2)
}

type Picometers = Int where -100_000_000_000_000_000 <= it <= 100_000_000_000_000_000

test "a raised terrain reads the same" (heights: [Picometers?; 4], rise: Picometers) {
  var before = "", after = ""
  for cell in heights {
    before.add(if cell is some(exact) { "{exact}e-12 " } else { "nan " })
    after.add(if cell is some(exact) { "{exact + rise}e-12 " } else { "nan " })
  }

  expect heights_of(after, marker: "nan") == heights_of(before, marker: "nan")
}

// Prints picometers as meters, with at least so many places.
fn decimal(exact: Int, places: Int) -> Text {
  digits = (exact.abs() % 10.pow(12)).zero_pad(12)
  needed = (digits.bytes.find_last_where(digit => digit != '0') else -1) + 1
  fraction = digits[..max(places, needed)]
  sign = if exact < 0 { "-" } else { "" }
  "{sign}{exact.abs() / 10.pow(12)}{if fraction.is_empty() { "" } else { "." }}{fraction}"
}

fn row_of(body: Str) -> List<i32> {
  (top, _) = header.parse("ncols {body.words().count()}\nnrows 1\ncellsize 1\nNODATA_value nan\n")
  cells_of(read(top, :in_memory(body), 0))
}

fn takes_the_shortcut(body: Str) -> Bool {
  var cells = List.filled(100, i32(0))
  Pattern.of(body) is some(alike) and alike.read(body, Scale(0, Marker("nan")), edit cells) >= 16
}

test "a terrain that's printed alike reads the same when it's raised" {
  // The rises cross sea level, add a digit, go past the shortcut's five, and add places.
  places = each(0..4)
  meters = each(0, -130, -700, 870, 99_870, -100_120)
  rise = meters * 10.pow(12) + each(0, 500_000_000, 10.pow(12) - 1)
  heights = List.filled_by(200, k => 120 * 10.pow(12) + k * k % 23 * 10.pow(12 - places))
  low = heights.map(exact => decimal(exact, places)).join(" ")
  high = heights.map(exact => decimal(exact + rise, places)).join(" ")
  expect takes_the_shortcut(low)
  if meters == -700 and rise % 10.pow(12) == 0 { expect takes_the_shortcut(high) }

  expected = heights.map(exact => i32((exact - heights[0]) / 10.pow(9)))
  expect row_of(low) == expected and row_of(high) == expected
}

test "the shortcut rounds as the plain way does, from a datum between two millimeters" {
  datum = each("100.0004", "100.0005", "100.0006", "-100.0004", "-100.0005", "-100.0006")
  word = each("123.456", "-123.456", "0.000", "-0.001")
  alike = "{word} ".repeat(100)
  expect takes_the_shortcut(alike)
  expect row_of("{datum} {alike}")[1..]
    .all(cell => cell == height.above(height.parse(word), height.parse(datum)))
}

test "raising by less than a millimeter doesn't change how heights round" {
  expect heights_of("0.0001 0.0004 0.0006 -0.0005") == [0, 0, 1, -1]
  expect heights_of("0.0004 0.0007 0.0009 -0.0002") == [0, 0, 1, -1]
}

test "text that's long enough to be read quickly gives the same answers" {
  spaces = " ".repeat(100)
  expect heights_of("-9999.0 -1.5 1e1 nan" + spaces, piece_size: 999) == [gap, 0, 11_500, gap]
  expect heights_of("1 2 3,5 4" + spaces, piece_size: 999) fails Problem.bad_height(
    2,
    1,
    :not_a_number,
  )
  expect heights_of("1 2 3 999999" + spaces, piece_size: 999) fails Problem.bad_height(
    2,
    2,
    :out_of_range,
  )
}

test "a damaged file is read or refused, and never panics" (position: u8, new_byte: u8?) {
  var file = copy "ncols 9\nnrows 2\nxllcenter -5\ncellsize 2.5\nNODATA_value -3.4e38\n".bytes
  file.extend("1 -2.5 3e1 nan -3.4e38 6.123456789012345 7 8 9\n".repeat(2))
  at = Int(position) % file.size
  if new_byte is some(byte) { file[at] = byte } else { file.truncate(at) }
  (top, body) = header.parse(file) catch _ { return }
  terrain = read(top, :in_memory(body), 0) catch _ { return }
  expect cells_of(terrain).size == body.words().count()
}

test "the first bad word is named, and a wrong count comes before it, in any part of the text" {
  spaces = " ".repeat(40)
  expect heights_of(
    "1{spaces}2{spaces}x{spaces}y",
    piece_size: each(1..9),
  ) fails Problem.bad_height(2, 1, :not_a_number)
  expect heights_of("x{spaces}2 y{spaces}4 5", piece_size: 1) fails Problem.wrong_count(4, 5)
}

test "a word may be longer than a piece" {
  zeros = "0".repeat(100)
  expect heights_of("{zeros}1 2.{zeros} 3 {zeros}", piece_size: 2) == [0, 1000, 2000, -1000]
}

test "a header reads the same, however little is read at first" {
  top = "ncols 12\nnrows 34\n\ncellsize 56\nNODATA_value nan\n"
  first_size = each(1..60)
  (found, start) = read_header(:in_memory("{top} nan 1"), first_size)
  expect found == header.parse(top).0 and start == top.size
  expect read_header(:in_memory("{top}nanx 1"), first_size) fails header.Problem.unknown_line(6)
}

with Fs, Disk, FileInfo, FileControl = FakeDisk.new()

// Only the start of this huge grid is there, so reading far past its header fails in another way.
fn expect_prompt_refusal(top: Str, ending: Str = "\n") {
  Fs.files["grid"] = concat([top, "1 2 3{ending}".repeat(2000)])
  file = io.open("grid")
  expect read_header(:on_disk(file, 1 << 40)) fails header.Problem(_)
}

test "a grid in degrees is refused before its heights are read" {
  expect_prompt_refusal("ncols 3\nnrows 2000\ncellsize 0.0003\n")
}

test "a damaged header is refused before the heights are read, whatever ends its lines" {
  var lines: List<Text> = ["ncols 3", "nrows 2000", "cellsize 1"]
  at = each(0..3)
  name = copy lines[at].cut(' ').0
  lines[at] = each("", "dx 1", "II*", name, "{name} x", "{name} 1 2", "{lines[(at + 1) % 3]}")
  ending = each("\n", "\r\n", "\r")
  expect_prompt_refusal(lines.join(ending) + ending, ending)
}

// Reads a word at a time, with nothing quick. Returns the first bad word's number, if there is one.
fn plain_cells(body: [u8], no_data: Marker) -> (List<i32>, Int?) {
  var cells = List<i32>(), datum: height.Exact? = none
  for word in body.words() {
    found = no_data.read(word) catch _ { return ([], cells.size) }
    datum = datum else found
    cells.push(if found is some(known) { height.above(known, datum else 0) } else { gap })
  }

  (cells, none)
}

// Runs of words that are printed alike, with markers and odd words between them.
fn any_body(edit rng: random.Rng, marker: Str) -> List<u8> {
  var text = ""
  for _ in 0..1 + rng.below(12) {
    (sign, whole, places) = (["", "-"][rng.below(2)], 1 + rng.below(5), rng.below(5))
    space = [" ", " ", "\n", "\r\n", "    ", " ".repeat(20)][rng.below(6)]
    variety = [1, 10, 10][rng.below(3)]
    for _ in 0..[1, 3, 40][rng.below(3)] {
      text.add("{sign}{rng.below(variety.pow(whole)).zero_pad(whole)}")
      if places > 0 {
        text.add(".{rng.below(variety.pow(places)).zero_pad(places)}")
      }

      text.add(space)
    }

    odd = [marker, marker, "-9999.900", "nan", "1e2", "+.5"][rng.below(6)]
    text.add("{odd} ".repeat([0, 1, 30][rng.below(3)]))
  }

  var body = text.into_bytes()
  if rng.below(4) == 0 { body[rng.below(body.size)] = u8(rng.below(256)) }
  body
}

test "it agrees with reading a word at a time" (seed: u32) {
  var rng = random.new(u64(seed))
  marker = ["-9999", "-9999.9", "0", "5", "-3.4e38", "1e-38", "nan"][rng.below(7)]
  body = any_body(edit rng, marker)
  count = body.words().count()
  if count == 0 { return }
  (top, _) = header.parse("ncols {count}\nnrows 1\ncellsize 1\nNODATA_value {marker}\n")
  piece_size = [20, 300, 10_000][rng.below(3)]
  match plain_cells(body, Marker(marker)) {
    (cells, none) => expect cells_read(top, body, piece_size) == cells
    (_, some(bad)) => {
      _ = read(top, :in_memory(body), 0, piece_size) catch Problem(problem) {
        expect problem is :bad_height(1, column, _) and column == bad + 1
        return
      }

      panic("the bad word wasn't refused")
    }
  }
}

test "the step is the largest that all the known heights differ by, wherever the odd one is" (
  seed: u32,
) {
  var rng = random.new(u64(seed))
  (base, unit) = (rng.below(10.pow(15)) - 10.pow(14), 10.pow(9 + rng.below(5)))
  var heights = List.filled_by(1 + rng.below(300), _ => base + (rng.below(41) - 20) * unit)
  heights[rng.below(heights.size)] += (rng.below(19) - 9) * 10.pow(8 + rng.below(5))
  body = heights.map(exact => if rng.below(9) == 0 { "nan" } else { decimal(exact, 0) }).join(" ")
  (top, _) = header.parse("ncols {heights.size}\nnrows 1\ncellsize 1\n")
  found = read(top, :in_memory(body), 0, [20, 300, 10_000][rng.below(3)])

  known = plain_cells(body, Marker("nan")).0.filter(cell => cell != gap)
  expect found.step
    == [1000, 100, 10, 1].first_where(step => known.all(cell => (cell - known[0]) % step == 0))
}

test "heights are over 30 km apart as they're kept, though they're in different parts of the text" {
  (top, _) = header.parse("ncols 2\nnrows 2\ncellsize 1\n")
  (spaces, piece_size) = (" ".repeat(100), each(1, 20, 999))
  near = ["0.0005", "-9999", "-10000", "20000.0009"].join(spaces)
  expect cells_of(read(top, :in_memory(near), 0, piece_size)) == [0, gap, -10_000_000, 20_000_000]
  far = near.replace("20000.0009", "20000.001")
  expect read(top, :in_memory(far), 0, piece_size) fails Problem.too_far_apart(-10_000, 20_000.001)
}
