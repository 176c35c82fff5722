// Writes a line of numbers quickly, since a table may have millions. The tests compare it with the
// plain way in report.stet.
import ./report

// Returns the eight digits of a number under 10^8, with the first in the low byte. It's split in
// halves three times, and each multiplication divides all the parts at once.
inline fn eight_digits(whole: u64) -> u64 {
  fours = (whole / 10_000) | ((whole % 10_000) << 32)
  hundreds = ((fours *% 10_486) >> 20) & 0x7f_0000_007f
  pairs = hundreds | (fours -% 100 *% hundreds) <<% 16
  tens = ((pairs *% 103) >> 10) & 0x000f_000f_000f_000f
  tens | (pairs -% 10 *% tens) <<% 8
}

const zeros: u64 = 0x3030_3030_3030_3030

// Only the first `size` bytes count, so that digits can be stored past the end. The longest float
// takes 310 bytes.
pub type Line { bytes: [u8; 2048] = [0; 2048], size: Size = 0 }

pub fn Line.new() -> Line { Line {} }

inline fn Line.add_digits(edit self, digits: u64, count: Size) {
  @bytes.store_le64(@size, digits | zeros)
  @size += count
}

inline fn Line.add_byte(edit self, byte: u8) {
  @bytes[@size] = byte
  @size += 1
}

inline fn Line.add_short(edit self, whole: u64) {
  digits = eight_digits(whole)
  skipped = min(digits.trailing_zeros() / 8, 7)
  @add_digits(digits >> (8 * skipped), 8 - skipped)
}

// The number is under 10^16.
inline fn Line.add_whole(edit self, whole: u64) {
  if whole < 100_000_000 { return @add_short(whole) }
  @add_short(whole / 100_000_000)
  @add_digits(eight_digits(whole % 100_000_000), 8)
}

// This and the next two end with a comma.
pub inline fn Line.add_count(edit self, count: Size) {
  @add_whole(u64(count))
  @add_byte(',')
}

pub inline fn Line.add_degrees(edit self, hundredths: u16) {
  digits = eight_digits(hundredths)
  skipped = Int(hundredths < 1000)
  @add_digits(digits >> (32 + 8 * skipped), 2 - skipped)
  @add_byte('.')
  @add_digits(digits >> 48, 2)
  @add_byte(',')
}

// Adds what `report.number` would give. A float prints as the decimal that it was rounded to, if
// that has at most 15 digits.
pub inline fn Line.add_number(edit self, value: F64) {
  if (value.abs() * 10_000.0).round().to_int(1, 999_999_999_999_999) is some(units) {
    if value < 0.0 { @add_byte('-') }
    @add_whole(u64(units) / 10_000)
    if u64(units) % 10_000 != 0 {
      places = eight_digits(u64(units) % 10_000)
      @add_byte('.')
      @add_digits(places >> 32, 4 - places.leading_zeros() / 8)
    }
  } else {
    for byte in report.number(value).bytes { @add_byte(byte) }
  }

  @add_byte(',')
}

// Ends the line in place of its last comma, and moves it to `out`.
pub inline fn Line.finish(edit self, edit out: List<u8>) {
  @bytes[@size - 1] = '\n'
  out.extend(@bytes[..@size])
  @size = 0
}
