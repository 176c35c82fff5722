// Rows of bit masks, of which most have no bit set or else all of them. Those take a byte each.

const all_bits = 1
const mixed = 2

// `kinds` has one of those for each mask, or 0 for no bits. The mixed ones are in `masks`, and each
// row's first is at its entry in `starts`. A spare mask at the end saves a branch when they're
// read.
pub type MaskRows { width: Size, kinds: List<u8>, masks: List<u64>, starts: List<u32> }

// `mask_at` is given a row and a place in it.
pub inline fn MaskRows.new(rows: Size, width: Size, mask_at: fn(Int, Int) -> u64) -> MaskRows {
  var kinds = List.filled(rows * width, u8(0)), starts = List.filled(rows, u32(0)), total = 0
  for y in 0..rows {
    starts[y] = u32(total)
    for at, edit kind in kinds.chunk(y, width) {
      mask = mask_at(y, at)
      is_mixed = mask +% 1 > 1
      kind = if is_mixed { mixed } else { u8(mask & all_bits) }
      total += Int(is_mixed)
    }
  }

  var masks = List.filled(total + 1, u64(0)), count = 0
  for y in 0..rows {
    for at, kind in kinds.chunk(y, width) {
      masks[count] = mask_at(y, at)
      count += Int(kind == mixed)
    }
  }

  MaskRows { width, kinds, masks, starts }
}

// Calls `visit` with each place in row `y`, and its mask.
pub inline fn MaskRows.each_in(self, y: Int, visit: fn(Int, u64)) {
  var next = Int(@starts[y])
  for at, kind in @kinds.chunk(y, @width) {
    is_mixed = u64(kind / mixed)
    visit(at, (@masks[next] & (0 -% is_mixed)) | (0 -% u64(kind & all_bits)))
    next += Int(is_mixed)
  }
}
