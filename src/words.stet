// Finds where words start, 64 bytes at a time.

inline fn is_space(byte: u8) -> Bool {
  claim result == byte.is_space()

  (byte == ' ') | ((byte -% '\t' <= '\r' - '\t') & (byte != 0x0b))
}

inline fn spaces_in(text: [u8], at: Size) -> u32 {
  require at + 32 <= text.size

  var found: u32 = 0
  for k in 0..32 {
    found |= if is_space(text[at + k]) { u32(1) << k } else { 0 }
  }

  found
}

// Returns a bit for each of the 64 bytes from `at` that starts a word.
inline fn starts_in(text: [u8], at: Size) -> u64 {
  require at < text.size

  var spaces = u64.max_value()  // Everything past the end counts as a space.
  if at + 64 <= text.size {
    spaces = u64(spaces_in(text, at)) | u64(spaces_in(text, at + 32)) << 32
  } else {
    for k in 0..text.size - at {
      if not is_space(text[at + k]) { spaces ^= u64(1) << k }
    }
  }

  ~spaces & (spaces <<% 1 | u64(Int(at == 0 or is_space(text[at - 1]))))
}

pub simd fn count(text: [u8]) -> Int {
  var found = 0
  for at in 0..text.size by 64 { found += starts_in(text, at).count_ones() }
  found
}

// Calls `visit` with the position of each word. This is vector code in a `simd fn`.
pub inline fn each_start<E>(text: [u8], visit: fn(Int) fails E) {
  for at in 0..text.size by 64 {
    var starts = starts_in(text, at)
    while starts != 0 {
      visit(at + starts.trailing_zeros())
      starts &= starts - 1
    }
  }
}

pub fn first(text: [u8]) -> [u8] {
  text[..text.find_where(byte => is_space(byte)) else text.size]
}
