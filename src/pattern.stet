// Reads heights sixteen at a time, while they're printed alike. In most grids a word has the same
// sign, number of digits and spacing as the one before, so its digits are in known places.
import masks
import ./grid
import ./height { Exact }
import ./marker { Marker }

part proofs/pattern

// A window of text is one vector. Each of its words gets eight lanes, for its digits.
const window = 64
const most_words = 8
const whole_digits = 5
const most_places = 3
const longest_period = 16

// How much room `Pattern.read` needs for one round.
pub const cells_at_once = 2 * most_words

// Turns millimeters as they're written into cells. Those from `low` to `high` are missing data.
pub type Scale { datum: ProofOnly<Exact>, offset: i32, low: i32, high: i32 }
  // Whole millimeters all round the same way, so the datum only adds a constant to them.
  claim @offset == height.above(0, @datum)

pub fn Scale.new(datum: Exact, no_data: Marker) -> Scale {
  claim result.datum == datum

  (low, high) = no_data.in_millimeters()
  Scale { datum: proof_only(datum), offset: height.above(0, datum), low, high }
}

// The millimeters in a plain decimal, if `slot` has that and then only spaces
spec fn millimeters_in(slot: [u8]) -> Int? {
  start = Int(slot.get(0) == '-')
  if not (try slot.get(start)).is_digit() { return none }
  (1 - 2 * start) * (try whole_from(slot, start, 0))
}

spec fn whole_from(slot: [u8], at: Int, meters: Int) -> Int? {
  decreases slot.size - at

  if not (0 <= at < slot.size) { return none }
  if slot[at].is_digit() {
    return whole_from(slot, at + 1, 10 * meters + Int(slot[at]) - '0')
  }

  fraction_from(slot, at + Int(slot[at] == '.'), 1000 * meters, 100)
}

// The next digit would count `unit` millimeters.
spec fn fraction_from(slot: [u8], at: Int, so_far: Int, unit: Int) -> Int? {
  decreases slot.size - at

  if not (0 <= at < slot.size) { return none }
  if slot[at].is_digit() and unit > 0 {
    return fraction_from(slot, at + 1, so_far + unit * (Int(slot[at]) - '0'), unit / 10)
  }

  if every rest in at..slot.size { slot[rest].is_space() } { so_far } else { none }
}

// Whether `cell` is the height in `slot`, measured from the datum by the usual rule
spec fn Scale.reads(self, slot: [u8], cell: i32) -> Bool {
  opaque
  millimeters_in(slot) is some(written)
    and -100_000_000 < written < 100_000_000
    and cell
      == if @low <= written <= @high {
        grid.missing
      } else {
        height.above(written * height.per_millimeter, @datum)
      }
}

type Period = Int where 1 <= it <= longest_period
type Count = Int where 1 <= it <= most_words

// The pattern repeats every `period` bytes, and a window holds `count` words. A byte fits if it
// differs from `bytes` by no more than `leeway`, which is 9 where `bytes` has a 0. `places` says
// where each word's digits are, from ten thousands down to thousandths.
pub type Pattern {
  pub readonly period: Period,
  count: Count,
  sign: i32,
  bytes: [u8; window],
  leeway: [u8; window],
  places: [u8; window],
  shape: ProofOnly<Shape>,
}
  claim @shape.is_valid(@period) and @sign == 1 - 2 * @shape.start and @count * @period <= window
  claim @shape.has_bytes(@period, @count, @bytes, @leeway) and @shape.has_places(@period, @places)

// Returns the pattern of the word that starts `text`, and of the spaces after it. Returns none
// unless that's a plain decimal in whole millimeters.
pub inline fn Pattern.of(text: [u8]) -> Pattern? {
  if text.size < window { return none }
  first = text[..window]
  digits = masks.bitmask_x64(k => first[k] -% '0' <= 9)
  start = Int(first[0] == '-')
  point = start + (~(digits >> start)).trailing_zeros()
  if not (1 <= point - start <= whole_digits) { return none }

  decimals = if first[point] == '.' { (~(digits >> (point + 1))).trailing_zeros() } else { 0 }
  end = point + Int(first[point] == '.') + decimals
  if decimals > most_places or not first[end].is_space() { return none }
  var period = end + 1
  while period < longest_period and first[period].is_space() { period += 1 }

  spec shape = Shape { start, point, end }
  prove shape.is_valid(period) and every k in 0..period { shape.allows(k, first[k]) }

  // A digit that the word lacks is taken from the space after it, which reads as 0.
  var word_places: u64 = 0
  for lane in 0..whole_digits + most_places {
    invariant every done in 0..8 {
      byte_of(word_places, done) == if done < lane { shape.place(done) } else { 0 }
    }

    at = point + lane - whole_digits + Int(lane >= whole_digits)
    proof sets_byte(word_places, lane, u8(shape.place(lane)))
    word_places |= u64(if start <= at < end { at } else { end }) << (8 * lane)
  }

  count = min(window / period, most_words)
  var bytes = [u8(0); window], leeway = [u8(0); window], places = [u8(0); window]
  for word in 0..most_words {
    invariant every k in 0..8 * word { places[k] == shape.place(k % 8) + k / 8 * period }

    proof adds_to_bytes(word_places, u8(word * period))
    places.store_le64(8 * word, word_places + u64(word * period) * 0x0101_0101_0101_0101)
  }

  var sample = [u8(0); window]
  (cycle, used) = (cycles[period], u8(count * period))
  for k in 0..window { sample[k] = first[k] }
  for k in 0..window { bytes[k] = sample[cycle[k] & 63] }
  for k in 0..window {
    leeway[k] = if u8(k) >= used { 255 } else if bytes[k] >= '0' { 9 } else { 0 }
  }

  for k in 0..window { bytes[k] = min(bytes[k], '0') }
  proof cycles_repeat(period)
  Pattern {
    period,
    count,
    sign: i32(1 - 2 * start),
    bytes,
    leeway,
    places,
    shape: proof_only(shape),
  }
}

// Entry `k` of row `period` is `k % period`.
const cycles: List<[u8; window]> = List.filled_by(longest_period + 1, period => {
  var cycle = [u8(0); window]
  for k in 0..window { cycle[k] = u8(k % max(period, 1)) }
  cycle
})

// Returns a bit for each byte of a window that doesn't fit, and each word's digits in two groups of
// four.
inline fn Pattern.read_window(self, text: [u8]) -> (u64, [i32; 16]) {
  require text.size == window
  claim @is_read(text, result.0, result.1)

  var values = [u8(0); window], digits = [u8(0); window], pairs = [i16(0); 32], fours = [i32(0); 16]
  for k in 0..window { values[k] = text[k] ^ @bytes[k] }
  for k in 0..window { digits[k] = values[@places[k] & 63] }
  for k in 0..32 { pairs[k] = i16(digits[2 * k]) * 10 + i16(digits[2 * k + 1]) }
  for k in 0..16 { fours[k] = i32(pairs[2 * k]) * 100 + i32(pairs[2 * k + 1]) }
  misfits = masks.bitmask_x64(k => values[k] > @leeway[k])

  proof reads_window(self, text, digits, misfits, fours)
  (misfits, fours)
}

// Reads words from the start of `text` into `cells` while they fit the pattern, and returns how
// many. It stops short of either's end, and may write past the cells that it counts. Only a word
// that doesn't fit can wrap, and its answer is dropped.
pub simd fn Pattern.read(self, text: [u8], scale: Scale, edit cells: [i32]) -> Size {
  // Each cell is what `height.above` gives for its word, so raising the terrain doesn't change it.
  claim result <= cells.size and result * @period <= text.size
  claim every n in 0..result { scale.reads(@slot(text, n), cells[n]) }

  pattern = copy self
  (count, stride) = (@count, @count * @period)
  var at: Size = 0, done: Size = 0
  while at + 2 * window <= text.size and done + cells_at_once <= cells.size {
    invariant at == done * @period and at <= text.size and done <= cells.size
    invariant every n in 0..done { scale.reads(@slot(text, n), cells[n]) }

    (first_misfits, first) = pattern.read_window(text[at..][..window])
    (second_misfits, second) = pattern.read_window(text[at + stride..][..window])

    var fours = [i16(0); 32], found = [i32(0); cells_at_once]
    for k in 0..32 {
      fours[k] = i16.wrap(if k < 16 { first[k] } else { second[k - 16] })
    }

    for k in 0..cells_at_once {
      found[k] = i32(fours[2 * k]) * 10_000 + i32(fours[2 * k + 1])
    }

    for k in 0..cells_at_once {
      written = found[k] *% pattern.sign
      found[k] = if (scale.low <= written) & (written <= scale.high) {
        grid.missing
      } else {
        written +% scale.offset
      }
    }

    prove every k in 0..most_words {
      found[k] == scale.cell(@sign, first[2 * k], first[2 * k + 1])
        and found[most_words + k] == scale.cell(@sign, second[2 * k], second[2 * k + 1])
    }

    edit out = cells[done..][..cells_at_once]
    for k in 0..most_words { out[k] = found[k] }
    for k in 0..most_words { out[count + k] = found[most_words + k] }
    proof reads_words(self, scale, text, done, first_misfits, first, cells)
    if first_misfits != 0 { return done + first_misfits.trailing_zeros() / @period }
    proof reads_words(self, scale, text, done + count, second_misfits, second, cells)
    if second_misfits != 0 {
      return done + count + second_misfits.trailing_zeros() / @period
    }

    at += 2 * stride
    done += 2 * count
  }

  done
}
