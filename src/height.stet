// Heights, from the decimals in a file to the whole millimeters that the analysis works on.
//
// No height passes through a float. Each is read exactly, and measured from a datum in the same
// grid before it's rounded, so a raised terrain gives the very same millimeters.

pub const max_meters = 250_000  // Any higher, and a gradient wouldn't fit a 32-bit lane.
const places = 12
const per_meter = 1_000_000_000_000
pub const per_millimeter = per_meter / 1000
const max_exact = max_meters * per_meter
pub const max_millimeters = 2 * max_meters * 1000

// A height in the file, in picometers.
pub type Exact = Int where -max_exact <= it <= max_exact

// A height above the datum.
pub type Millimeters = i32 where -max_millimeters <= it <= max_millimeters

pub type Problem = not_a_number | out_of_range

const powers_of_ten: List<Int> = List.filled_by(18, n => 10.pow(n))

// Rounds to the nearest millimeter. A half goes up.
pub fn above(height: Exact, datum: Exact) -> Millimeters {
  claim -per_millimeter < 2 * (result * per_millimeter - (height - datum)) <= per_millimeter

  i32((height - datum + per_millimeter / 2).floor_div(per_millimeter))
}

// Raising the terrain raises its datum too, and so changes no height that the analysis sees.
pub proof fn raising_changes_nothing(height: Exact, datum: Exact, rise: Int) {
  require -max_exact <= height + rise <= max_exact, -max_exact <= datum + rise <= max_exact

  claim above(height + rise, datum + rise) == above(height, datum)
}

// Returns whether a number is negative, and the rest of it.
fn split_sign(word: [u8]) -> (Bool, [u8]) {
  if word.first() is some('-' | '+') { (word[0] == '-', word[1..]) } else { (false, word) }
}

fn parse_exponent(word: [u8]) -> Int {
  (is_negative, digits) = split_sign(word)
  size = digits.parse_size_clamped() else fail Problem.not_a_number
  if is_negative { -size } else { size }
}

// Reads meters, such as 12, -0.5 or 1.25e3. Past the twelfth place it rounds down, and not toward
// zero, so that it treats a height the same on either side of sea level.
pub fn parse(word: [u8]) -> Exact {
  (is_negative, unsigned) = split_sign(word)
  (digits, exponent_text) = unsigned.cut_in(ascii_set("eE"))
  exponent = if exponent_text is some(text) { parse_exponent(text) } else { 0 }
  point = digits.find_or_end('.')
  if digits.is_empty() or digits == ".".bytes { fail Problem.not_a_number }

  var size = 0, place = point + exponent + places, is_cut = false, is_huge = false
  for at, byte in digits {
    if at == point { continue }
    if not byte.is_digit() { fail Problem.not_a_number }
    place -= 1
    if place < 0 {
      is_cut |= byte != '0'
    } else if place >= powers_of_ten.size {
      is_huge |= byte != '0'
    } else {
      size += Int(byte - '0') * powers_of_ten[place]
    }
  }

  if is_huge { fail Problem.out_of_range }
  Exact.of(if is_negative { -size - Int(is_cut) } else { size }) else fail Problem.out_of_range
}

const zeros: u64 = 0x3030_3030_3030_3030
const quick_bytes = 40

// Loads eight bytes, with each digit turned into its value. Returns how many of the first are
// digits.
inline fn load_digits(text: [u8], at: Size) -> (u64, Int) {
  require at + 8 <= text.size

  values = text.load_le64(at) ^ zeros
  others = ((values +% 0x7676_7676_7676_7676) | values) & 0x8080_8080_8080_8080
  (values, others.trailing_zeros() >> 3)
}

// Clears all but the first `count` bytes.
inline fn keep(values: u64, count: Int) -> u64 {
  require 0 <= count <= 8

  values & ~(u64.max_value() <<% (4 * count) <<% (4 * count))
}

// Returns the number that eight digits make, by joining neighbors three times.
inline fn join_digits(values: u64) -> Int {
  pairs = (values *% 10 +% (values >> 8)) & 0x00ff_00ff_00ff_00ff
  fours = (pairs *% 100 +% (pairs >> 16)) & 0x0000_ffff_0000_ffff
  Int((fours *% 10_000 +% (fours >> 32)) & 0xffff_ffff)
}

// Reads the word at the start of `rest` as `parse` would, but eight digits at a time. Returns none
// if it's unusual or wrong, or near the end of the text.
pub inline fn parse_quickly(rest: [u8]) -> Exact? {
  if rest.size < quick_bytes { return none }
  text = rest[..quick_bytes]
  sign = Int(text[0] == '-')
  (whole, whole_count) = load_digits(text, sign)
  if whole_count == 0 or whole_count > 6 { return none }

  var size = join_digits(whole <<% (64 - 8 * whole_count)) * per_meter
  var end = sign + whole_count, is_cut = false
  if text[end] == '.' {
    (first, first_count) = load_digits(text, end + 1)
    size += join_digits(keep(first, first_count)) * 10_000
    end += 1 + first_count
    if first_count == 8 {
      (second, second_count) = load_digits(text, end)
      digits = keep(second, second_count)
      size += join_digits(digits <<% 32)
      is_cut = digits >> 32 != 0
      end += second_count

      // If the digits have ended, this finds no more.
      (third, third_count) = load_digits(text, end)
      is_cut |= keep(third, third_count) != 0
      end += third_count
    }
  }

  if not text[end].is_space() { return none }
  Exact.of(if sign == 1 { -size - Int(is_cut) } else { size })
}
