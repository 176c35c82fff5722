// The five maps, and their form as Esri ASCII grids.
import io
import parallel
import ./header { Header }
import ./landform { Landform }
import ./patches { Patches }
import ./report
import ./surface
import ./survey { Survey }

pub type Kind = shade | steepness | facing | landform | patches

const no_data = "-9999"
const cells_at_once = 1 << 20

// A value's text and a space, packed so that one store writes them. The top byte is their size.
fn packed(text: Str) -> u64 {
  require text.size < 7

  "{text} ".bytes.load_le64_padded() | u64(text.size + 1) << 56
}

const shade_words: List<u64> = List.filled_by(256, shade => {
  packed(if shade == surface.unknown_shade { no_data } else { "{shade}" })
})

const steepness_words: List<u64> = List.filled_by(surface.unknown_steepness + 1, steepness => {
  packed(if steepness == surface.unknown_steepness { no_data } else { report.degrees(steepness) })
})

const facing_words: List<u64> = List.filled_by(surface.unknown_facing + 1, facing => {
  if facing == surface.unknown_facing { return packed(no_data) }
  packed(if facing == surface.level { "-1" } else { "{facing}" })
})

const landform_words: List<u64> = Landform.all.map(name => {
  packed(if name is :unknown { no_data } else { "{Int(name)}" })
})

inline fn add_words<T>(edit line: List<u8>, cells: [T], word_of: fn(T) -> u64) {
  var at = line.size
  line.grow_by(8 * cells.size, 0)
  for cell in cells {
    word = word_of(cell)
    line.store_le64(at, word)
    at += Int(word >> 56)
  }

  line.truncate(at)
}

fn add_patch_numbers(edit line: List<u8>, landforms: [Landform], suitable: Patches, y: Int) {
  var x = 0
  suitable.each_run(y, (start, end, number) => {
    add_unsuitable(edit line, landforms[x..start])
    word = "{number} "
    for _ in start..end { line.extend(word) }
    x = end
  })

  add_unsuitable(edit line, landforms[x..])
}

fn add_unsuitable(edit line: List<u8>, landforms: [Landform]) {
  (unknown, known) = (packed(no_data), packed("0"))
  add_words(edit line, landforms, name => if name is :unknown { unknown } else { known })
}

fn line_of(kind: Kind, found: Survey, suitable: Patches, y: Int) -> List<u8> {
  width = found.width
  var line = List<u8>()
  match kind {
    :shade => add_words(edit line, found.shade.chunk(y, width), cell => shade_words[cell])
    :steepness =>
      add_words(edit line, found.steepness.chunk(y, width), cell => steepness_words[cell])
    :facing => add_words(edit line, found.facing.chunk(y, width), cell => facing_words[cell])
    :landform =>
      add_words(edit line, found.landforms.chunk(y, width), cell => landform_words[Int(cell)])
    :patches => add_patch_numbers(edit line, found.landforms.chunk(y, width), suitable, y)
  }

  line[line.size - 1] = '\n'
  line
}

pub fn write_grid(
  kind: Kind,
  top: Header,
  found: Survey,
  suitable: Patches,
  add: fn([u8]) fails io.Error,
) {
  add(Header { ..top, no_data }.text())
  rows_at_once = cells_at_once.ceil_div(found.width)
  for first in 0..found.rows by rows_at_once {
    count = min(rows_at_once, found.rows - first)
    for line in parallel.filled_by(count, y => line_of(kind, found, suitable, first + y)) {
      add(line)
    }
  }
}
