// The five maps, and their form as Esri ASCII grids.
import ./clearance { group }
import ./header { Header }
import ./landform { Landform, Relief }
import ./patches { Patches }
import ./report
import ./surface

pub type Kind = shade | steepness | facing | landform | patches

const no_data = "-9999"

pub fn head(top: Header) -> Text { Header { ..top, no_data }.text() }

// A value's text and a space, packed so that one store writes them. The top byte is their size.
fn packed(text: Str) -> u64 {
  require text.size < 7

  "{text} ".bytes.load_le64_padded() | u64(text.size + 1) << 56
}

const shade_words: List<u64> = List.filled_by(256, shade => {
  packed(if shade == surface.unknown_shade { no_data } else { "{shade}" })
})

const steepness_words: List<u64> = List.filled_by(surface.unknown_steepness + 1, steepness => {
  packed(if steepness == surface.unknown_steepness { no_data } else { report.degrees(steepness) })
})

const facing_words: List<u64> = List.filled_by(surface.unknown_facing + 1, facing => {
  if facing == surface.unknown_facing { return packed(no_data) }
  packed(if facing == surface.level { "-1" } else { "{facing}" })
})

const landform_words: List<u64> = Landform.all.map(name => {
  packed(if name is :unknown { no_data } else { "{Int(name)}" })
})

// Lines of a grid. Only the first `size` of `bytes` count, so that words can be stored past the
// end.
pub type Lines { bytes: List<u8> = [], pub readonly size: Size = 0 }

pub fn Lines.new() -> Lines { Lines {} }
pub fn Lines.text(self) -> [u8] { @bytes[..@size] }
pub fn Lines.clear(edit self) { @size = 0 }

inline fn Lines.add_words(edit self, count: Size, word_of: fn(Int) -> u64) {
  @bytes.grow_to(@size + 6 * count + 2, 0)
  var at = @size
  for x in 0..count {
    word = word_of(x)
    @bytes.store_le64(at, word)
    at += Int(word >> 56)
  }

  @size = at
}

fn Lines.end_line(edit self) { @bytes[@size - 1] = '\n' }

pub fn Lines.add_shade(edit self, cells: [u8]) {
  @add_words(cells.size, x => shade_words[cells[x]])
  @end_line()
}

pub fn Lines.add_steepness(edit self, cells: [u16]) {
  @add_words(cells.size, x => steepness_words[cells[x]])
  @end_line()
}

pub fn Lines.add_facing(edit self, cells: [u16]) {
  @add_words(cells.size, x => facing_words[cells[x]])
  @end_line()
}

pub fn Lines.add_landforms(edit self, reliefs: [Relief], gentle: [u64], width: Size) {
  @add_words(width, x => {
    landform_words[
      Int(reliefs[x / group].name(x % group, landform.has(gentle[x / group], x % group)))
    ]
  })

  @end_line()
}

fn Lines.add_unsuitable(edit self, reliefs: [Relief], from: Size, to: Size) {
  (unknown, known) = (packed(no_data), packed("0"))
  @add_words(to - from, at => {
    if landform.has(reliefs[(from + at) / group].known(), (from + at) % group) {
      known
    } else {
      unknown
    }
  })
}

pub fn Lines.add_patch_numbers(
  edit self,
  reliefs: [Relief],
  suitable: Patches,
  y: Int,
  width: Size,
) {
  var x = 0
  suitable.each_run(y, (start, end, number) => {
    @add_unsuitable(reliefs, x, start)
    word = "{number} "
    @bytes.grow_to(@size + word.size * (end - start), 0)
    for _ in start..end {
      @bytes[@size..][..word.size].copy_from(word)
      @size += word.size
    }

    x = end
  })

  @add_unsuitable(reliefs, x, width)
  @end_line()
}
