// Heights, from the decimals in a file to the whole millimeters that the analysis works on.
//
// No height passes through a float. Each is read exactly, and measured from a datum in the same
// grid before it's rounded, so a raised terrain gives the very same millimeters.

pub const max_meters = 250_000  // Any higher, and a gradient wouldn't fit a 32-bit lane.
const places = 12
const per_meter = 1_000_000_000_000
const per_millimeter = per_meter / 1000
const max_exact = max_meters * per_meter
pub const max_millimeters = 2 * max_meters * 1000

// A height in the file, in picometers.
pub type Exact = Int where -max_exact <= it <= max_exact

// A height above the datum.
pub type Millimeters = i32 where -max_millimeters <= it <= max_millimeters

pub type Problem = not_a_number | out_of_range

const powers_of_ten: List<Int> = List.filled_by(18, n => 10.pow(n))

// Rounds to the nearest millimeter. A half goes up.
pub fn above(height: Exact, datum: Exact) -> Millimeters {
  claim -per_millimeter < 2 * (result * per_millimeter - (height - datum)) <= per_millimeter

  i32((height - datum + per_millimeter / 2).floor_div(per_millimeter))
}

// Raising the terrain raises its datum too, and so changes no height that the analysis sees.
pub proof fn raising_changes_nothing(height: Exact, datum: Exact, rise: Int) {
  require -max_exact <= height + rise <= max_exact, -max_exact <= datum + rise <= max_exact

  claim above(height + rise, datum + rise) == above(height, datum)
}

// Returns whether a number is negative, and the rest of it.
fn split_sign(word: [u8]) -> (Bool, [u8]) {
  if word.first() is some('-' | '+') { (word[0] == '-', word[1..]) } else { (false, word) }
}

fn parse_exponent(word: [u8]) -> Int {
  (is_negative, digits) = split_sign(word)
  size = digits.parse_size_clamped() else fail Problem.not_a_number
  if is_negative { -size } else { size }
}

// Reads meters, such as 12, -0.5 or 1.25e3. Past the twelfth place it rounds down, and not toward
// zero, so that it treats a height the same on either side of sea level.
pub fn parse(word: [u8]) -> Exact {
  (is_negative, unsigned) = split_sign(word)
  (digits, exponent_text) = unsigned.cut_in(ascii_set("eE"))
  exponent = if exponent_text is some(text) { parse_exponent(text) } else { 0 }
  point = digits.find_or_end('.')
  if digits.is_empty() or digits == ".".bytes { fail Problem.not_a_number }

  var size = 0, place = point + exponent + places, is_cut = false, is_huge = false
  for at, byte in digits {
    if at == point { continue }
    if not byte.is_digit() { fail Problem.not_a_number }
    place -= 1
    if place < 0 {
      is_cut |= byte != '0'
    } else if place >= powers_of_ten.size {
      is_huge |= byte != '0'
    } else {
      size += Int(byte - '0') * powers_of_ten[place]
    }
  }

  if is_huge { fail Problem.out_of_range }
  Exact.of(if is_negative { -size - Int(is_cut) } else { size }) else fail Problem.out_of_range
}
