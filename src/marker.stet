// Tells missing data from heights. Programs don't always print the header's NODATA_value the same
// way in the cells, and one that's taken for a height would look like a level plain.
import ./height { Exact }
import ./words

// The heights from `low` to `high` may be the marker. If it's outside the range of heights, there
// are none.
pub type Marker { low: Int, high: Int, float: F64, single: F32? }

// The largest float is a usual marker, and is often rounded past itself when it's printed.
pub fn float_of(word: [u8]) -> F64? {
  word.to_inf_or_nan() else ((try word.utf8()).parse_float() catch problem {
    if problem is :malformed { return none }
    if word.starts_with("-") { -F64.max_value() } else { F64.max_value() }
  })
}

// Returns the height that's halfway to the next float on one side, or the last height there is.
fn halfway(single: F32, toward: F32) -> Exact {
  middle = (F64(single) + F64(single.nextafter(toward))) / 2.0
  meters = middle.clamp(-F64(height.max_meters), F64(height.max_meters))
  height.parse(meters.to_fixed(30)) catch _ { panic("it's in range") }
}

// A whole number prints the same to any precision. Any other marker also stands for the heights
// that a 32-bit float can't tell from it.
pub fn Marker.new(text: Str) -> Marker {
  (float, single) = (float_of(text) else panic("the header has checked it"), text.to_f32())
  written = height.parse(text) catch _ { return Marker { low: 1, high: 0, float, single } }
  if float == float.floor() { return Marker { low: written, high: written, float, single } }
  stored = single else panic("a height is a float")
  (low, high) = (halfway(stored, -F32.infinity()), halfway(stored, F32.infinity()))
  Marker { low: min(low, written), high: max(high, written), float, single }
}

// This is for a marker that's too large or too small to compare in picometers. The very smallest
// 32-bit floats don't have five digits.
fn Marker.is_near(self, word: [u8]) -> Bool {
  number = float_of(word) else return false
  number == @float
    or (@float.is_finite() and (number - @float).abs() <= @float.abs() * 1e-4)
    or (@single is some(stored) and stored != 0.0 and word.to_f32() == stored)
}

// `exact` was read from the word at the start of `rest`. Returns none if that's the marker.
pub inline fn Marker.unless_marked(self, exact: Exact, rest: [u8]) -> Exact? {
  is_marked = @low <= exact <= @high and (exact.abs() > 1 or @is_near(words.first(rest)))
  if is_marked { none } else { exact }
}

// Returns none for missing data.
pub fn Marker.read(self, word: [u8]) -> Exact? {
  exact = height.parse(word) catch reason {
    if word.to_inf_or_nan() is some(number) and number.is_nan() { return none }
    if @low > @high and @is_near(word) { return none }
    fail reason
  }

  @unless_marked(exact, word)
}

// Returns the least and the greatest whole millimeters that are missing data. There may be none.
pub fn Marker.in_millimeters(self) -> (i32, i32) {
  low = -(-@low).floor_div(height.per_millimeter)
  high = @high.floor_div(height.per_millimeter)
  if low == 0 and not @is_near("0") { (1, 0) } else { (i32(low), i32(high)) }
}
