import random

fn line_of(cells: [u16], word_of: fn(u16) -> Text) -> Text { cells.map(word_of).join(" ") + "\n" }

test "every value is spelled as it would be singly" (seed: u16, from_100: Bool) {
  var rng = random.new(u64(seed))
  width = 1 + rng.below(300)
  var row = surface.Row(width.ceil_div(group)), lines = Lines()
  for x in 0..width {
    row.shade[x] = u8(if from_100 { 100 + rng.below(156) } else { rng.below(256) })
    row.facing[x] = u16(if from_100 { 100 + rng.below(261) } else { rng.below(362) })
    row.steepness[x] = u16([rng.below(9002), rng.below(1002), 8999 + rng.below(3)][rng.below(3)])
  }

  lines.add_shade(row, width)
  lines.add_facing(row, width)
  lines.add_steepness(row, width)
  shade = line_of(row.shade[..width].map(cell => u16(cell)), cell => if cell == 0 {
    no_data
  } else {
    "{cell}"
  })

  facing = line_of(row.facing[..width], cell => if cell == 361 {
    no_data
  } else if cell == 360 {
    "-1"
  } else {
    "{cell}"
  })

  steepness = line_of(row.steepness[..width], cell => if cell == 9001 {
    no_data
  } else {
    (F64(cell) / 100.0).to_fixed(2)
  })

  expect lines.text() == concat([shade, facing, steepness])[..]
}

test "a patch's or a plot's number is repeated, whatever its length" {
  (number, count) = (u32(each(1, 257, 99_999, 1_234_567, 2_000_000_000)), each(0, 1, 9, 100))
  var lines = Lines(), words = RecentWords()
  _ = words.of(number + 256)
  lines.repeat(words.of(number), count)
  expect lines.text() == "{number} ".repeat(count).bytes
}
