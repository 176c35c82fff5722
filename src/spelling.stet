// Writes numbers as text in vector code. Each cell gets four digits and one of four forms, and a
// table that's looked up by the forms of four cells says which bytes to keep.
import ./clearance { group }

// Four bytes for each cell of a group
pub type Digits = [u8; 4 * group]

// Each cell's form, from 0 to 3
pub type Forms = [u8; group]

const cells_at_once = 4
const lanes = 32
const others = " .-9"  // These follow the digits in a vector.
const others_at = 4 * cells_at_once

// How much room a group's text needs
pub const room = 6 * group + lanes

// For each choice of four forms, where each byte of their text comes from, and how many there are.
pub type Spelling { picks: [[u8; lanes]; 256], sizes: [u8; 256] }

// In a form, the letters a to d stand for the cell's digits.
pub fn Spelling.new(forms: [Str; 4]) -> Spelling {
  var spelling = Spelling { picks: [[0; lanes]; 256], sizes: [0; 256] }
  for choice in 0..256 {
    var size: u8 = 0
    for cell in 0..cells_at_once {
      for byte in forms[(choice >> (2 * cell)) & 3].bytes {
        place = if others.find(byte) is some(other) {
          others_at + other
        } else {
          4 * cell + Int(byte - 'a')
        }

        spelling.picks[choice][size] = u8(place)
        size += 1
      }
    }

    spelling.sizes[choice] = size
  }

  spelling
}

// Writes a group's text at the start of `out`, and returns its size.
pub inline fn Spelling.write(self, digits: Digits, forms: Forms, edit out: [u8]) -> Size {
  require out.size == room

  var choices = [u32(0); group / cells_at_once], size: Size = 0
  for k in 0..group / cells_at_once {
    choices[k] = (forms.load_le32(cells_at_once * k) *% 0x0104_1040) >> 24
  }

  for k in 0..group / cells_at_once {
    choice = u8.wrap(choices[k])
    var source = [u8(0); lanes]
    for j in 0..lanes {
      source[j] = if j < others_at {
        digits[others_at * k + j]
      } else {
        others.bytes[j % others.size]
      }
    }

    edit text = out[size..size + lanes]
    for j in 0..lanes { text[j] = source[@picks[choice][j] & 31] }
    size += @sizes[choice]
  }

  size
}

// Returns the text of a number under 100, with its first digit in the low byte.
inline fn two_digits(number: u16) -> u16 {
  (number <<% 8) -% number / 10 *% (10 * 256 - 1) +% 0x3030
}

// Each number is under 10,000.
pub inline fn digits_of(numbers: [u16; group]) -> Digits {
  var high = [u16(0); group]
  var low = [u16(0); group]
  var pairs = [u16(0); 2 * group]
  var digits = [u8(0); 4 * group]
  for k in 0..group { high[k] = numbers[k] / 100 }
  for k in 0..group { low[k] = two_digits(numbers[k] -% high[k] *% 100) }
  for k in 0..group { high[k] = two_digits(high[k]) }
  for k in 0..2 * group {
    pairs[k] = if k % 2 == 0 { high[k / 2] } else { low[k / 2] }
  }

  for k in 0..2 * group { digits.store_le16(2 * k, pairs[k]) }
  digits
}
