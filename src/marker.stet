// Tells missing data from heights. Programs don't always print the header's NODATA_value the same
// way in the cells, and one that's taken for a height would look like a level plain.
import ./height { Exact }
import ./words

// `low` and `high` are the marker as it's written and as a 32-bit float holds it, in order. If it's
// outside the range of heights, nothing is between them.
pub type Marker { low: Int, high: Int, float: F64 }

pub fn Marker.new(text: Str) -> Marker {
  float = text.to_float() else text.to_inf_or_nan() else panic("the header has checked it")
  written = height.parse(text) catch _ { return Marker { low: 1, high: 0, float } }
  single = text.to_f32() else panic("a height is a float")
  stored = height.parse(F64(single).to_fixed(30)) catch _ { panic("the range's ends are floats") }
  Marker { low: min(written, stored), high: max(written, stored), float }
}

// This is for a marker that's too large or too small to compare in picometers.
fn Marker.is_near(self, word: [u8]) -> Bool {
  number = word.to_float() else word.to_inf_or_nan() else return false
  number == @float or (@float.is_finite() and (number - @float).abs() <= @float.abs() * 1e-5)
}

// `exact` was read from the word at the start of `rest`. Returns none if that's the marker.
pub inline fn Marker.unless_marked(self, exact: Exact, rest: [u8]) -> Exact? {
  is_marked = @low <= exact <= @high and (exact.abs() > 1 or @is_near(words.first(rest)))
  if is_marked { none } else { exact }
}

// Returns none for missing data.
pub fn Marker.read(self, word: [u8]) -> Exact? {
  exact = height.parse(word) catch reason {
    if word.to_inf_or_nan() is some(number) and number.is_nan() { return none }
    if @low > @high and @is_near(word) { return none }
    fail reason
  }

  @unless_marked(exact, word)
}

// Returns the least and the greatest whole millimeters that are missing data. There may be none.
pub fn Marker.in_millimeters(self) -> (i32, i32) {
  low = -(-@low).floor_div(height.per_millimeter)
  high = @high.floor_div(height.per_millimeter)
  if low == 0 and not @is_near("0") { (1, 0) } else { (i32(low), i32(high)) }
}
