// The maps, and their form as Esri ASCII grids.
import masks
import ./clearance { group }
import ./drafts { Draft }
import ./header { Header }
import ./landform { Relief }
import ./patches { Patches }
import ./plots { Plots }
import ./spelling { Spelling }
import ./surface

pub type Kind = shade | steepness | facing | landform | patches | plots

// A map, and the draft that it's written to
pub data MapFile { kind: Kind, draft: Draft }

const no_data = "-9999"

pub fn head(top: Header) -> Text { Header { ..top, no_data }.text() }

const unknown_word = "-9999 "
const unknown_form = 3
const whole_numbers = Spelling(["d ", "cd ", "bcd ", unknown_word])
const hundredths = Spelling(["b.cd ", "ab.cd ", "", unknown_word])

// Lines of a grid. Only the first `size` of `bytes` count, so that vectors can be stored past the
// end.
pub type Lines { bytes: List<u8> = [], size: Size = 0 }

pub fn Lines.new() -> Lines { Lines {} }
pub fn Lines.text(self) -> [u8] { @bytes[..@size] }
pub fn Lines.clear(edit self) { @size = 0 }

// `write_group` is given a group's number and room for its text, and returns that text's size. The
// cells that fill out the last group are unknown, and are then taken off again.
inline fn Lines.add_line(edit self, width: Size, write_group: fn(Int, edit [u8]) -> Size) {
  groups = width.ceil_div(group)
  @bytes.grow_to(@size + groups * spelling.room, 0)
  var size = @size
  for at in 0..groups {
    size += write_group(at, edit @bytes[size..size + spelling.room])
  }

  @size = size - unknown_word.size * (groups * group - width)
  @bytes[@size - 1] = '\n'
}

// Writes a group of numbers under 1000, where -1 is `minus_one`. Most have three digits.
inline fn write_whole_numbers(
  numbers: [u16; group],
  unknown: u16,
  minus_one: u16?,
  edit out: [u8],
) -> Size {
  require out.size == spelling.room

  var digits = spelling.digits_of(numbers)
  end = minus_one else 256
  if masks.bitmask_x64(k => numbers[k] -% 100 >= end - 100) == 0 {
    for k in 0..group {
      out.store_le32(4 * k, digits.load_le32(4 * k) >> 8 | u32(' ') << 24)
    }

    return 4 * group
  }

  var forms = [u8(0); group]
  for k in 0..group {
    forms[k] = if numbers[k] >= 100 { 2 } else if numbers[k] >= 10 { 1 } else { 0 }
  }

  for k in 0..group {
    forms[k] = if numbers[k] == unknown { unknown_form } else { forms[k] }
  }

  if minus_one is some(special) and masks.bitmask_x64(k => numbers[k] == special) != 0 {
    for k in 0..group {
      forms[k] = if numbers[k] == special { 1 } else { forms[k] }
    }

    for k in 0..group {
      digits.store_le32(
        4 * k,
        if numbers[k] == special { "  -1".bytes.load_le32(0) } else { digits.load_le32(4 * k) },
      )
    }
  }

  whole_numbers.write(digits, forms, edit out)
}

pub simd fn Lines.add_shade(edit self, row: surface.Row, width: Size) {
  @add_line(width, (at, edit out) => {
    cells = row.shade[group * at..][..group]
    var numbers = [u16(0); group]
    for k in 0..group { numbers[k] = cells[k] }
    write_whole_numbers(numbers, surface.unknown_shade, none, edit out)
  })
}

pub simd fn Lines.add_facing(edit self, row: surface.Row, width: Size) {
  @add_line(width, (at, edit out) => {
    cells = row.facing[group * at..][..group]
    var numbers = [u16(0); group]
    for k in 0..group { numbers[k] = cells[k] }
    write_whole_numbers(numbers, surface.unknown_facing, surface.level, edit out)
  })
}

pub simd fn Lines.add_steepness(edit self, row: surface.Row, width: Size) {
  @add_line(width, (at, edit out) => {
    cells = row.steepness[group * at..][..group]
    var numbers = [u16(0); group], forms = [u8(0); group]
    for k in 0..group { numbers[k] = cells[k] }
    for k in 0..group {
      forms[k] = if numbers[k] >= 1000 { 1 } else { 0 }
    }

    for k in 0..group {
      forms[k] = if numbers[k] == surface.unknown_steepness { unknown_form } else { forms[k] }
    }

    hundredths.write(spelling.digits_of(numbers), forms, edit out)
  })
}

pub simd fn Lines.add_landforms(edit self, reliefs: [Relief], gentle: [u64], width: Size) {
  @add_line(width, (at, edit out) => {
    codes = reliefs[at].codes(gentle[at])
    if reliefs[at].known() == u64.max_value() {
      for k in 0..group {
        out.store_le16(2 * k, u16(codes[k]) | u16('0') | u16(' ') << 8)
      }

      return 2 * group
    }

    var digits = [u8(0); 4 * group], forms = [u8(0); group]
    for k in 0..group { digits.store_le32(4 * k, (u32(codes[k]) | '0') << 24) }
    for k in 0..group {
      forms[k] = if codes[k] == 0 { unknown_form } else { 0 }
    }

    whole_numbers.write(digits, forms, edit out)
  })
}

// A word and its space, as many times as fit in a vector. That's `stride` bytes.
data Repeated { size: Size, stride: Size, bytes: [u8; 64] }

fn Repeated.new(word: [u8]) -> Repeated {
  var bytes = [u8(0); 64]
  for k in 0..64 { bytes[k] = word[k % word.size] }
  Repeated { size: word.size, stride: 64 / word.size * word.size, bytes }
}

const zeros = Repeated("0 ")
const unknowns = Repeated(unknown_word)

inline fn Lines.repeat(edit self, word: Repeated, count: Size) {
  end = @size + count * word.size
  @bytes.grow_to(end + 128, 0)
  var at = @size
  loop {
    edit out = @bytes[at..at + 128]
    for k in 0..64 { out[k] = word.bytes[k] }
    for k in 0..64 { out[word.stride + k] = word.bytes[k] }
    at += 2 * word.stride
    if at >= end { break }
  }

  @size = end
}

// Returns the first column from `x` on whose cell is known, or else isn't, or `width` if there's
// none.
inline fn next_where(reliefs: [Relief], x: Size, is_known: Bool, width: Size) -> Size {
  var skipped = x % group
  for at in x / group..reliefs.size {
    cells = (if is_known { reliefs[at].known() } else { ~reliefs[at].known() }) >> skipped
    if cells != 0 { return group * at + skipped + cells.trailing_zeros() }
    skipped = 0
  }

  width
}

// The words of the patches or plots that a core has written lately, each at its number's remainder.
pub type RecentWords { numbers: List<u32>, words: List<Repeated> }

const recent_words = 256

pub fn RecentWords.new() -> RecentWords {
  RecentWords { numbers: List.filled(recent_words, 0), words: List.filled(recent_words, zeros) }
}

inline fn RecentWords.of(edit self, number: u32) -> Repeated {
  at = number % recent_words
  if @numbers[at] != number { (@numbers[at], @words[at]) = (number, Repeated("{number} ")) }
  @words[at]
}

// Patches or plots, whose map has the number of the one that each cell is in
pub trait Numbered {
  // Calls `visit` with the start, the end and the number of each run of a row, from west to east.
  each_numbered(self, y: Int, visit: fn(Int, Int, u32))
}

pub Patches is Numbered {
  inline fn each_numbered(self, y: Int, visit: fn(Int, Int, u32)) { @each_run(y, visit) }
}

pub Plots is Numbered {
  inline fn each_numbered(self, y: Int, visit: fn(Int, Int, u32)) {
    for (place, number) in @in_row(y) { visit(place.west, place.east(), number) }
  }
}

pub simd fn Lines.add_numbers<T: Numbered>(
  edit self,
  reliefs: [Relief],
  numbered: T,
  y: Int,
  width: Size,
  edit words: RecentWords,
) {
  var x: Size = 0, next_unknown: Size = 0
  numbered.each_numbered(y, (start, end, number) => {
    @add_unnumbered(reliefs, x, start, width, edit next_unknown)
    @repeat(words.of(number), end - start)
    x = end
  })

  @add_unnumbered(reliefs, x, width, width, edit next_unknown)
  @bytes[@size - 1] = '\n'
}

// Adds cells that are in no patch or plot, from `from` up to `to`, which is a known cell or the
// row's end. `next_unknown` is the first unknown cell that hasn't been added.
inline fn Lines.add_unnumbered(
  edit self,
  reliefs: [Relief],
  from: Size,
  to: Size,
  width: Size,
  edit next_unknown: Size,
) {
  var x = from
  while next_unknown < to {
    @repeat(zeros, next_unknown - x)
    x = next_where(reliefs, next_unknown, true, width)
    @repeat(unknowns, x - next_unknown)
    next_unknown = next_where(reliefs, x, false, width)
  }

  @repeat(zeros, to - x)
}
