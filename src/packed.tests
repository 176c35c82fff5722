import random

type Unit = Int where 0 <= it <= 4

// A walk whose steps are multiples of 1 mm to 10 m, and reach just past what a byte can count.
fn any_walk(size: Size, power: Unit, seed: u16) -> List<i32> {
  var rng = random.new(u64(seed)), height = rng.below(2000) - 1000
  (reach, gap_percent) = ([1, 12, 127, 129][rng.below(4)], [0, 2, 50, 99][rng.below(4)])
  List.filled_by(size, _ => {
    height += (rng.below(2 * reach + 1) - reach) * 10.pow(power) + Int(rng.below(200) == 0)
    if rng.below(100) < gap_percent { missing } else { i32(height) }
  })
}

fn unpacked(heights: [i32], from: Size, to: Size) -> List<i32> {
  var out = List.filled(to - from, i32(7))
  Packed(heights).unpack(from, edit out)
  out
}

test "any part of the heights comes back exactly" (size: u8, power: Unit, seed: u16, a: u8, b: u8) {
  heights = any_walk(size, power, seed)
  expect unpacked(heights, 0, size) == heights
  (from, to) = (min(min(a, b), size), min(max(a, b), size))
  expect unpacked(heights, from, to) == heights[from..to].list()
}

test "so does a cliff of any height" {
  rise = each(127, 128, 1270, 1280, 12_700, 127_000, 128_000, 500_000_000) * each(1, -1)
  foot = each(0, -rise)
  heights = List.filled_by(64, k => i32(if k < 40 { foot } else { rise }))
  expect unpacked(heights, 0, 64) == heights
}

test "a hillside that was surveyed to the centimeter takes a byte for each cell" {
  packed = Packed(List.filled_by(640, k => if k % 50 == 0 { missing } else { i32(7 + 630 * k) }))
  expect packed.steps.size == 10 and packed.plain.is_empty()
}
