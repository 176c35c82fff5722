import random

type Unit = Int where 0 <= it <= 4

// A walk whose steps are multiples of 1 mm to 10 m, and differ by about what six or eight bits can
// count.
fn any_walk(size: Size, power: Unit, seed: u16) -> List<i32> {
  var rng = random.new(u64(seed)), height = rng.below(2000) - 1000
  (reach, gap_percent) = ([1, 12, 31, 32, 127, 129][rng.below(6)], [0, 2, 50, 99][rng.below(4)])
  slope = [0, 0, -127, 128, 40][rng.below(5)]
  List.filled_by(size, _ => {
    height += (slope + rng.below(2 * reach + 1) - reach) * 10.pow(power) + Int(rng.below(200) == 0)
    if rng.below(100) < gap_percent { missing } else { i32(height) }
  })
}

fn pack(heights: [i32]) -> Packed {
  var scratch = List.filled(100, u8(7))
  Packed(heights, edit scratch)
}

fn unpacked(heights: [i32], from: Size, to: Size) -> List<i32> {
  var out = List.filled(to - from, i32(7))
  pack(heights).unpack(from, edit out)
  out
}

test "any part of the heights comes back exactly" (size: u8, power: Unit, seed: u16, a: u8, b: u8) {
  heights = any_walk(size, power, seed)
  expect unpacked(heights, 0, size) == heights
  (from, to) = (min(min(a, b), size), min(max(a, b), size))
  expect unpacked(heights, from, to) == heights[from..to].list()
}

test "a cliff of any height comes back exactly" {
  rise = each(
    62,
    63,
    127,
    128,
    129,
    254,
    255,
    620,
    630,
    2540,
    2550,
    254_000,
    255_000,
    1_048_577,
    500_000_000,
  ) * each(1, -1)
  foot = each(0, -rise)
  heights = List.filled_by(64, k => i32(if k < 40 { foot } else { rise }))
  expect unpacked(heights, 0, 64) == heights
}

test "a rough hillside that was surveyed to the centimeter takes six bits for each cell" {
  packed = pack(List.filled_by(640, k => i32(7 + 630 * k + 100 * (k % 3))))
  expect packed.bytes.size == 480 + alignment
}

test "the gaps that it names are missing, and each block with one is among them" (
  size: u8,
  seed: u16,
) {
  heights = any_walk(size, 1, seed)
  named = pack(heights).some_gaps(0, size)
  expect named.all(cell => heights[cell] == missing)
  for at, block in heights.chunks(block_size).list() {
    expect block.has(missing) == named.any(cell => cell / block_size == at)
  }
}

test "the longest stretch comes back, though none of it packs" {
  heights = List.filled_by(max_size, k => i32(k * k % 1_000_003))
  expect unpacked(heights, max_size - 100, max_size) == heights[max_size - 100..].list()
}
