import random

test "it finds the words that the library does" (size: u8, seed: u16) {
  var rng = random.new(u64(seed))
  text = List.filled_by(size, _ => "  \t\n\r\u{b}\u{c}\u{0}\u{8}\u{e}a1.-é!".bytes[rng.below(17)])
  var found = List<List<u8>>()
  each_start(text, start => found.push(copy first(text[start..])))
  expect found == text.words().map(word => copy word)
  expect count(text) == found.size
}
