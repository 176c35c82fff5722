// The text of a grid. A file is read a piece at a time, so it's never all in memory.
import io

// `size` is the file's when it was opened. A pipe can't be read out of order, and is held whole.
pub type Source = on_disk(file: read io.File, size: Size) | in_memory(text: [u8])

pub fn Source.size(self) -> Size {
  match self {
    :on_disk(_, size) => size
    :in_memory(text) => text.size
  }
}

// Fills `out` with the text from `at` on.
fn Source.read(self, at: Size, edit out: [u8]) {
  match self {
    :on_disk(file, _) => if file.read_at(at, edit out) < out.size { fail file.error(:changed) }
    :in_memory(text) => out.copy_from(text[at..][..out.size])
  }
}

// Reads about `size` bytes from `from` into `buffer`, and returns how many. They end at `to` or
// with a space, so no word is cut.
pub fn Source.read_words(self, from: Size, to: Size, size: Size, edit buffer: List<u8>) -> Size {
  require from <= to <= @size(), size > 0

  var count = min(size, to - from)
  loop {
    buffer.grow_to(count, 0)
    @read(from, edit buffer[..count])
    if from + count == to { return count }
    if buffer[..count].find_last_where(byte => byte.is_space()) is some(last) { return last + 1 }
    count = min(2 * count, to - from)
  }
}

// Cuts the text from `from` on into parts of about `size` bytes, but never inside a word.
pub fn Source.cut(self, from: Size, size: Size) -> List<(Size, Size)> {
  require from <= @size(), size > 0

  var parts = List<(Size, Size)>(), start = from, buffer = List<u8>()
  while start < @size() {
    near = min(start + size, @size())
    end = near + @read_words(near, @size(), min(size, 64), edit buffer)
    parts.push((start, end))
    start = end
  }

  parts
}
