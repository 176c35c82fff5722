import random
import ./terrains

fn find(steepness: [u16], width: grid.Side, min_cells: Size, band_rows: grid.Side = 2) -> Patches {
  var tracer = Tracer(limits), row = List.filled(width.round_up(64) + 64, surface.unknown_steepness)
  var bands = List<Band>()
  for y in 0..steepness.size / width {
    row[..width].copy_from(steepness.chunk(y, width))
    tracer.add_row(u32(y), row, [])
    if (y + 1) % band_rows == 0 or y + 1 == steepness.size / width {
      bands.push(tracer.finish(for_map: true))
    }
  }

  Patches(bands, min_cells)
}

const limits = Limits { low: 100, high: 500 }

// Returns the number of each cell's patch, or 0.
pub fn numbers_of(found: Patches, width: grid.Side) -> List<u32> {
  rows = found.bands.sum(band => band.rows())
  var cells = List.filled(rows * width, u32(0))
  for y in 0..rows {
    found.each_run(y, (start, end, number) => cells.chunk(y, width)[start..end].fill(number))
  }

  cells
}

// # is suitable, and ? is unknown.
fn numbered(picture: [Str], min_cells: Size = 0) -> List<Text> {
  width = picture[0].size
  steepness = picture.join("").bytes.map(mark => match mark {
    '#' => u16(300)
    '?' => surface.unknown_steepness
    else => 900
  })

  numbers_of(find(steepness, width, min_cells), width)
    .chunks(width)
    .map(row => row.map(number => "{number}").join(""))
}

test "arms that meet further down are one patch, and the largest is first" {
  expect numbered(["#.#.#.#", "..#.#.#", "..#####"]) == ["2010101", "0010101", "0011111"]
}

test "a corner doesn't connect, and nor does an unknown cell or a row's end" {
  expect numbered(["#?#", "#.?", ".#."]) == ["102", "100", "030"]
}

test "small patches are left out" {
  expect numbered(["#.##.###"], min_cells: 2) == ["00220111"]
  expect numbered(["..."]) == ["000"]
}

// Floods from each suitable cell in turn, and returns the cells of each patch.
fn plain_patches(steepness: [u16], width: grid.Side) -> List<List<Int>> {
  var seen = List.filled(steepness.size, false), all = List<List<Int>>()
  for start in 0..steepness.size {
    var members = List<Int>(), waiting: List<Int> = [start]
    while waiting.pop() is some(cell) {
      if cell < 0 or cell >= steepness.size or seen[cell] { continue }
      if steepness[cell] < 100 or steepness[cell] > 500 { continue }
      seen[cell] = true
      members.push(cell)
      waiting.extend([cell - width, cell + width])
      if cell % width > 0 { waiting.push(cell - 1) }
      if cell % width < width - 1 { waiting.push(cell + 1) }
    }

    if not members.is_empty() { all.push(members.sorted()) }
  }

  all.sorted_by(members => -members.size)
}

test "it agrees with a flood fill" (width: terrains.Width, rows: terrains.Rows, seed: u16) {
  var rng = random.new(u64(seed))
  (percent, min_cells) = (30 + rng.below(71), rng.below(4))
  steepness = List.filled_by(width * rows, _ => {
    choices: [u16; 3] = if rng.below(100) < percent {
      [100, 333, 500]
    } else {
      [99, 501, surface.unknown_steepness]
    }

    choices[rng.below(3)]
  })

  found = find(steepness, width, min_cells, band_rows: 1 + rng.below(rows))
  expected = plain_patches(steepness, width).filter(members => members.size >= min_cells)
  expect found.size() == expected.size

  var numbers = List.filled(steepness.size, u32(0))
  for rank, members in expected {
    for cell in members { numbers[cell] = u32(rank + 1) }
    columns = members.map(cell => u32(cell % width)).sorted()
    expect found.at(rank) == Patch {
      cells: u32(members.size),
      total_steepness: members.sum(cell => Int(steepness[cell])),
      steepest: members.map(cell => steepness[cell]).sorted()[members.size - 1],
      first_x: u32(members[0] % width),
      west: columns[0],
      east: columns[members.size - 1] + 1,
      north: u32(members[0] / width),
      south: u32(members[members.size - 1] / width + 1),
    }
  }

  expect numbers_of(found, width) == numbers
}

test "patches too large to count by size are ranked too" {
  sizes = [5000, 3, 4096, 4095, 5001, 5000]
  row = sizes.flat_map(size => List.filled(size, u16(300)) + [u16(900)])
  found = find(row, row.size, 4)
  expect List.filled_by(
    found.size(),
    rank => (Int(found.at(rank).cells), Int(found.at(rank).first_x)),
  ) == [(5001, 13_198), (5000, 0), (5000, 18_200), (4096, 5005), (4095, 9102)]
}
