import random
import ./measures
import ./request { Sides }
import ./terrains { Terrain }

fn plain_allows(arc: Arc?, facing: Int) -> Bool {
  some(wanted) = arc else return true
  var bearing = wanted.from
  while bearing != facing and bearing != wanted.to { bearing = (bearing + 1) % 360 }
  facing == -1 or bearing == facing
}

// Lists every place on cells of 10 m. `numbers` has each cell's patch, or 0.
fn plain_places(terrain: Terrain, numbers: [u32], asked: Request) -> List<Place> {
  width = max(asked.sides.width.units.ceil_div(1000), 2)
  depth = max(asked.sides.depth.units.ceil_div(1000), 2)
  var all = List<Place>()
  for (columns, rows) in [(width, depth), (depth, width)] {
    for cell in 0..numbers.size {
      place = falls.plain_place(
        terrain,
        numbers,
        cell % terrain.width,
        cell / terrain.width,
        columns,
        rows,
      ) else continue
      if asked.arc is none or plain_allows(asked.arc, planes.plain_facing(terrain, place)) {
        all.push(place)
      }
    }
  }

  all
}

test "the search finds what trying every place does, however the grid is cut into zones" (
  recipe: terrains.Recipe,
  arc: Arc?,
) {
  var rng = random.new(u64(recipe.seed))
  terrain = terrains.Recipe { ..recipe, width: 1 + recipe.width % 40 }.grid()
  (suitable, numbers) = falls.patches_on(terrain, edit rng)
  sides = Sides {
    width: measures.Hundredths.units(1 + rng.below(5000)),
    depth: measures.Hundredths.units(1 + rng.below(3000)),
  }

  asked = Request { sides, arc, count: [1, 5, 1000][rng.below(3)] }
  all = plain_places(terrain, numbers, asked)
  (chosen, has_place) = find(terrain.packed(), suitable, asked, [1, 3, 7, 128][rng.below(4)])
  expect chosen == places.plain_choice(all, asked.count)
  expect has_place == List.filled_by(
    suitable.size(),
    rank => all.any(place => numbers[place.north * terrain.width + place.west] == rank + 1),
  )
}

test "narrow plots, which cut across many zones, are those that trying every place finds" (
  seed: u16,
  arc: Arc?,
) {
  var rng = random.new(u64(seed))
  (width, rows, spread) = (8 + rng.below(25), 8 + rng.below(25), [1, 2, 9000][rng.below(3)])
  (shore, rise) = (rng.below(2 * rows), rng.below(2) * 200)
  terrain = terrains.of(width, rows, 10.0, (x, y) => {
    rise * (x + y) + if y < shore { rng.below(spread) } else { rng.below(50) }
  })

  (suitable, numbers) = falls.patches_on(terrain, edit rng)
  sides = Sides { width: 20, depth: measures.Hundredths.units(1000 * (8 + rng.below(7))) }
  asked = Request { sides, arc: if rng.below(3) == 0 { arc } else { none }, count: 1000 }
  expect find(terrain.packed(), suitable, asked, [1, 7, 128][rng.below(3)]).0
    == places.plain_choice(plain_places(terrain, numbers, asked), asked.count)
}
