// Reads heights sixteen at a time, while they're printed alike. In most grids a word has the same
// sign, number of digits and spacing as the one before, so its digits are in known places.
import masks
import ./grid
import ./height { Exact }
import ./marker { Marker }

// A window of text is one vector. Each of its words gets eight lanes, for its digits.
const window = 64
const most_words = 8
const whole_digits = 5
const most_places = 3
const longest_period = 16

// How much room `Pattern.read` needs for one round.
pub const cells_at_once = 2 * most_words

// Turns millimeters as they're written into cells. Those from `low` to `high` are missing data.
pub data Scale { offset: i32, low: i32, high: i32 }

// Whole millimeters all round the same way, so the datum only adds a constant to them.
pub fn Scale.new(datum: Exact, no_data: Marker) -> Scale {
  (low, high) = no_data.in_millimeters()
  Scale { offset: height.above(0, datum), low, high }
}

type Period = Int where 1 <= it <= longest_period
type Count = Int where 1 <= it <= most_words

// The pattern repeats every `period` bytes, and a window holds `count` words. A byte fits if it
// differs from `bytes` by no more than `leeway`, which is 9 where `bytes` has a 0. `places` says
// where each word's digits are, from ten thousands down to thousandths.
pub type Pattern {
  pub readonly period: Period,
  count: Count,
  sign: i32,
  bytes: [u8; window],
  leeway: [u8; window],
  places: [u8; window],
}

// Returns the pattern of the word that starts `text`, and of the spaces after it. Returns none
// unless that's a plain decimal in whole millimeters.
pub inline fn Pattern.of(text: [u8]) -> Pattern? {
  if text.size < window { return none }
  first = text[..window]
  digits = masks.bitmask_x64(k => first[k] -% '0' <= 9)
  start = Int(first[0] == '-')
  point = start + (~(digits >> start)).trailing_zeros()
  if not (1 <= point - start <= whole_digits) { return none }

  decimals = if first[point] == '.' { (~(digits >> (point + 1))).trailing_zeros() } else { 0 }
  end = point + Int(first[point] == '.') + decimals
  if decimals > most_places or not first[end].is_space() { return none }
  var period = end + 1
  while period < longest_period and first[period].is_space() { period += 1 }

  // A digit that the word lacks is taken from the space after it, which reads as 0.
  var word_places: u64 = 0
  for lane in 0..whole_digits + most_places {
    at = point + lane - whole_digits + Int(lane >= whole_digits)
    word_places |= u64(if start <= at < end { at } else { end }) << (8 * lane)
  }

  count = min(window / period, most_words)
  var bytes = [u8(0); window], leeway = [u8(0); window], places = [u8(0); window]
  for word in 0..most_words {
    places.store_le64(8 * word, word_places + u64(word * period) * 0x0101_0101_0101_0101)
  }

  var sample = [u8(0); window]
  (cycle, used) = (cycles[period], u8(count * period))
  for k in 0..window { sample[k] = first[k] }
  for k in 0..window { bytes[k] = sample[cycle[k] & 63] }
  for k in 0..window {
    leeway[k] = if u8(k) >= used { 255 } else if bytes[k] >= '0' { 9 } else { 0 }
  }

  for k in 0..window { bytes[k] = min(bytes[k], '0') }
  Pattern { period, count, sign: i32(1 - 2 * start), bytes, leeway, places }
}

// Entry `k` of row `period` is `k % period`.
const cycles: List<[u8; window]> = List.filled_by(longest_period + 1, period => {
  var cycle = [u8(0); window]
  for k in 0..window { cycle[k] = u8(k % max(period, 1)) }
  cycle
})

// Returns a bit for each byte of a window that doesn't fit, and each word's digits in two groups of
// four.
inline fn Pattern.read_window(self, text: [u8]) -> (u64, [i32; 16]) {
  require text.size == window

  var values = [u8(0); window], digits = [u8(0); window], pairs = [i16(0); 32], fours = [i32(0); 16]
  for k in 0..window { values[k] = text[k] ^ @bytes[k] }
  for k in 0..window { digits[k] = values[@places[k] & 63] }
  for k in 0..32 { pairs[k] = i16(digits[2 * k]) * 10 + i16(digits[2 * k + 1]) }
  for k in 0..16 { fours[k] = i32(pairs[2 * k]) * 100 + i32(pairs[2 * k + 1]) }
  (masks.bitmask_x64(k => values[k] > @leeway[k]), fours)
}

// Reads words from the start of `text` into `cells` while they fit the pattern, and returns how
// many. It stops short of either's end, and may write past the cells that it counts. Only a word
// that doesn't fit can wrap, and its answer is dropped.
pub simd fn Pattern.read(self, text: [u8], scale: Scale, edit cells: [i32]) -> Size {
  pattern = copy self
  (count, stride) = (@count, @count * @period)
  var at: Size = 0, done: Size = 0
  while at + 2 * window <= text.size and done + cells_at_once <= cells.size {
    (first_misfits, first) = pattern.read_window(text[at..][..window])
    (second_misfits, second) = pattern.read_window(text[at + stride..][..window])

    var fours = [i16(0); 32], found = [i32(0); cells_at_once]
    for k in 0..32 {
      fours[k] = i16.wrap(if k < 16 { first[k] } else { second[k - 16] })
    }

    for k in 0..cells_at_once {
      found[k] = i32(fours[2 * k]) * 10_000 + i32(fours[2 * k + 1])
    }

    for k in 0..cells_at_once {
      written = found[k] *% pattern.sign
      found[k] = if (scale.low <= written) & (written <= scale.high) {
        grid.missing
      } else {
        written +% scale.offset
      }
    }

    edit out = cells[done..][..cells_at_once]
    for k in 0..most_words { out[k] = found[k] }
    for k in 0..most_words { out[count + k] = found[most_words + k] }
    if first_misfits != 0 { return done + first_misfits.trailing_zeros() / @period }
    if second_misfits != 0 {
      return done + count + second_misfits.trailing_zeros() / @period
    }

    at += 2 * stride
    done += 2 * count
  }

  done
}
