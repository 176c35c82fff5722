part of pattern

// A word's digits are from `start` up to `end`, apart from one at `point`.
spec data Shape { start: Int, point: Int, end: Int }

spec fn Shape.is_valid(self, period: Int) -> Bool {
  0 <= @start <= 1
    and 1 <= @point - @start <= whole_digits
    and 0 <= @end - @point <= most_places + 1
    and @end < period
}

spec fn Shape.has_digit_at(self, at: Int) -> Bool { @start <= at < @end and at != @point }

spec fn Shape.allows(self, at: Int, byte: u8) -> Bool {
  if at >= @end { return byte.is_space() }
  if @has_digit_at(at) { return '0' <= byte <= '9' }
  byte == if at == @point { '.' } else { '-' }
}

// Where a lane's digit is in a word
spec fn Shape.place(self, lane: Int) -> Int {
  at = @point + lane - whole_digits + Int(lane >= whole_digits)
  if @start <= at < @end { at } else { @end }
}

// That digit, or 0 if the word lacks it
spec fn Shape.digit(self, slot: [u8], lane: Int) -> Int {
  at = @place(lane)
  if at < @end and 0 <= at < slot.size { Int(slot[at]) - '0' } else { 0 }
}

spec fn Shape.four_digits(self, slot: [u8], first: Int) -> Int {
  1000 * @digit(slot, first)
    + 100 * @digit(slot, first + 1)
    + 10 * @digit(slot, first + 2)
    + @digit(slot, first + 3)
}

spec fn Shape.has_bytes(
  self,
  period: Period,
  count: Int,
  bytes: [u8; window],
  leeway: [u8; window],
) -> Bool {
  every k in 0..window {
    if k >= count * period {
      leeway[k] == 255
    } else if @has_digit_at(k % period) {
      bytes[k] == '0' and leeway[k] == 9
    } else {
      @allows(k % period, bytes[k]) and leeway[k] == 0
    }
  }
}

spec fn Shape.has_places(self, period: Int, places: [u8; window]) -> Bool {
  every k in 0..window { places[k] == @place(k % 8) + k / 8 * period }
}

spec fn byte_of(word: u64, at: Int) -> u8 { u8.wrap(word >> (8 * (at % 8).abs())) }

proof fn sets_byte(word: u64, lane: Int, byte: u8) {
  require 0 <= lane < 8, byte_of(word, lane) == 0
  claim every k in 0..8 {
    byte_of(word | u64(byte) << (8 * lane), k) == if k == lane { byte } else { byte_of(word, k) }
  }
}

proof fn adds_to_bytes(word: u64, more: u8) {
  require more < 128, every k in 0..8 { byte_of(word, k) < 128 }
  claim every k in 0..8 {
    byte_of(word +% u64(more) *% 0x0101_0101_0101_0101, k) == byte_of(word, k) + more
  }
}

proof fn cycles_repeat(period: Period) {
  claim every k in 0..window { cycles[period][k] == k % period }
}

// A word and the spaces after it
spec fn Pattern.slot(self, text: [u8], n: Int) -> [u8] {
  from = n * @period
  if 0 <= from <= text.size - @period { text[from..from + @period] } else { [] }
}

// A word that has the shape is its eight digits.
proof fn has_value(shape: Shape, slot: [u8]) {
  require shape.is_valid(slot.size), every at in 0..slot.size { shape.allows(at, slot[at]) }

  spec size = 10_000 * shape.four_digits(slot, 0) + shape.four_digits(slot, 4)
  claim 0 <= shape.four_digits(slot, 0) <= 9999 and 0 <= shape.four_digits(slot, 4) <= 9999
  claim millimeters_in(slot) is some(written) and written == (1 - 2 * shape.start) * size

  spec meters = 10 * shape.four_digits(slot, 0) + shape.digit(slot, 4)
  prove every lane in 0..8 { 0 <= shape.digit(slot, lane) <= 9 }

  prove whole_from(slot, shape.point, meters) is some(written) and written == size
}

// Whether `fours` has this word's digits
spec fn Pattern.has_word(self, slot: [u8], high: i32, low: i32) -> Bool {
  opaque
  0 <= high <= 9999
    and 0 <= low <= 9999
    and millimeters_in(slot) is some(written)
    and written == Int(@sign) * (10_000 * Int(high) + low)
}

// How many words come before the first byte that doesn't fit
spec fn Pattern.fitting(self, misfits: u64) -> Int {
  if misfits == 0 { @count } else { misfits.trailing_zeros() / @period }
}

spec fn Pattern.is_read(self, text: [u8], misfits: u64, fours: [i32; 16]) -> Bool {
  opaque
  0 <= @fitting(misfits) <= @count and every n in 0..@fitting(misfits) {
    @has_word(@slot(text, n), fours[2 * n], fours[2 * n + 1])
  }
}

proof fn byte_fits(pattern: Pattern, n: Int, at: Int, byte: u8) {
  spec k = n * pattern.period + at

  require 0 <= n < pattern.count, 0 <= at < pattern.period, k < window
  require (byte ^ pattern.bytes[k]) <= pattern.leeway[k]

  claim pattern.shape.allows(at, byte)
  claim (byte ^ pattern.bytes[k])
    == if pattern.shape.has_digit_at(at) { Int(byte) - '0' } else { 0 }
}

proof fn reads_word(pattern: Pattern, text: [u8], digits: [u8; window], n: Int) {
  spec slot = pattern.slot(text, n)

  require text.size == window, 0 <= n < pattern.count, (n + 1) * pattern.period <= window
  require every k in 0..window {
    digits[k] == text[pattern.places[k] & 63] ^ pattern.bytes[pattern.places[k] & 63]
  }

  require every k in n * pattern.period..(n + 1) * pattern.period {
    (text[k] ^ pattern.bytes[k]) <= pattern.leeway[k]
  }

  claim slot.size == pattern.period
    and every at in 0..slot.size { pattern.shape.allows(at, slot[at]) }
  claim every lane in 0..8 { digits[8 * n + lane] == pattern.shape.digit(slot, lane) }

  prove every at in 0..pattern.period { pattern.shape.allows(at, slot[at]) } by {
    byte_fits(pattern, n, at, slot[at])
  }

  prove every lane in 0..8 { digits[8 * n + lane] == pattern.shape.digit(slot, lane) } by {
    spec at = pattern.shape.place(lane)
    byte_fits(pattern, n, at, slot[at])
  }
}

proof fn reads_window(
  pattern: Pattern,
  text: [u8],
  digits: [u8; window],
  misfits: u64,
  fours: [i32; 16],
) {
  require text.size == window
  require every k in 0..window {
    digits[k] == text[pattern.places[k] & 63] ^ pattern.bytes[pattern.places[k] & 63]
  }

  require every k in 0..window {
    has_bit(misfits, k) == ((text[k] ^ pattern.bytes[k]) > pattern.leeway[k])
  }

  require every k in 0..16 {
    fours[k]
      == 1000 * Int(digits[4 * k])
        + 100 * Int(digits[4 * k + 1])
        + 10 * Int(digits[4 * k + 2])
        + digits[4 * k + 3]
  }

  claim pattern.is_read(text, misfits, fours)

  spec fitting = pattern.fitting(misfits)

  prove every n in 0..fitting {
    pattern.has_word(pattern.slot(text, n), fours[2 * n], fours[2 * n + 1])
  } by {
    reads_word(pattern, text, digits, n)
    has_value(pattern.shape, pattern.slot(text, n))
    prove fours[2 * n] == pattern.shape.four_digits(pattern.slot(text, n), 0)
    prove fours[2 * n + 1] == pattern.shape.four_digits(pattern.slot(text, n), 4)
  }
}

// What `Pattern.read` makes of a word's two groups of digits
spec fn Scale.cell(self, sign: i32, high: i32, low: i32) -> i32 {
  written = (i32(i16.wrap(high)) * 10_000 + i32(i16.wrap(low))) *% sign
  if @low <= written <= @high { grid.missing } else { written +% @offset }
}

// The window that starts at word `done` gives the cells from there on.
proof fn reads_words(
  pattern: Pattern,
  scale: Scale,
  text: [u8],
  done: Int,
  misfits: u64,
  fours: [i32; 16],
  cells: [i32],
) {
  spec at = done * pattern.period

  require 0 <= done, 0 <= at <= text.size - window, done + pattern.count <= cells.size
  require pattern.is_read(text[at..at + window], misfits, fours)
  require every n in 0..pattern.count {
    cells[done + n] == scale.cell(pattern.sign, fours[2 * n], fours[2 * n + 1])
  }

  spec end = done + pattern.fitting(misfits)
  claim done <= end <= done + pattern.count and end * pattern.period <= text.size
  claim every n in done..end { scale.reads(pattern.slot(text, n), cells[n]) }
}
