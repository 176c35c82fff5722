import random
import ./terrains { Terrain }
import ./runs
import ./surface

// Returns the patches that are made of most of a terrain's known cells, and each cell's number.
pub fn patches_on(terrain: Terrain, edit rng: random.Rng) -> (Patches, List<u32>) {
  (width, percent) = (terrain.width, [0, 3, 30][rng.below(3)])
  var tracer = patches.Tracer(runs.Limits { low: 0, high: 0 })
  var row = List.filled(width.round_up(64) + 64, surface.unknown_steepness)
  for y in 0..terrain.rows {
    for x in 0..width {
      row[x] = u16(Int(terrains.height_at(terrain, x, y) is none or rng.below(100) < percent))
    }

    tracer.add_row(u32(y), row, [])
  }

  found = Patches([tracer.finish(for_map: true)], rng.below(8))
  (found, patches.numbers_of(found, width))
}

// Works from the words of README.md, a cell at a time. `numbers` has each cell's patch, or 0.
pub fn plain_place(
  terrain: Terrain,
  numbers: [u32],
  west: Int,
  north: Int,
  columns: Int,
  rows: Int,
) -> Place? {
  heights = try terrains.heights_in(terrain, west, north, columns, rows)
  patch = numbers[north * terrain.width + west]
  for y in north..north + rows {
    if patch == 0
        or numbers.chunk(y, terrain.width)[west..][..columns].any(other => other != patch) {
      return none
    }
  }

  Place { west, north, columns, rows, fall: (try heights.max()) - (try heights.min()) }
}

test "each value becomes the greatest of those that start with it" (seed: u16) {
  var rng = random.new(u64(seed))
  (count, stride, kept) = (1 + rng.below(40), 1 + rng.below(20), 1 + rng.below(40))
  before = List.filled_by(kept + (count - 1) * stride, _ => i32(rng.below(1000) - 500))
  var after = copy before
  keep_greatest(edit after, count, stride)
  for at in 0..kept {
    expect after[at] == List.filled_by(count, n => before[at + n * stride]).max()
  }
}

test "each rectangle of a zone has its plain fall, if it's a free place" (recipe: terrains.Recipe) {
  var rng = random.new(u64(recipe.seed)), falls = Falls()
  terrain =
    terrains.Recipe { ..recipe, width: max(recipe.width, 2), rows: max(recipe.rows, 2) }.grid()
  (suitable, numbers) = patches_on(terrain, edit rng)
  for _ in 0..2 {
    (columns, rows) =
      (2 + rng.below(min(terrain.width - 1, 5)), 2 + rng.below(min(terrain.rows - 1, 5)))
    (east, south) =
      (1 + rng.below(terrain.width - columns + 1), 1 + rng.below(terrain.rows - rows + 1))
    corners = Area { west: rng.below(east), east, north: rng.below(south), south }
    plot = Place {
      west: rng.below(terrain.width),
      north: rng.below(terrain.rows),
      columns: 3,
      rows: 2,
      fall: 0,
    }

    falls.measure(terrain.packed(), suitable, Zone { columns, rows, corners }, [plot])
    for y in corners.north..south {
      for x in corners.west..east {
        place = plain_place(terrain, numbers, x, y, columns, rows)
        expect falls.at(x, y)
          == if place is some(found) and not found.overlaps(plot) { found.fall } else { none }
      }
    }
  }
}
