import random
import ./terrains
import ./falls

test "patches with no place are dropped, and each plot has its patch's new number" (
  recipe: terrains.Recipe,
) {
  var rng = random.new(u64(recipe.seed))
  terrain = recipe.grid()
  (before, old_numbers) = falls.patches_on(terrain, edit rng)
  var suitable = copy before
  asked = Request { sides: Sides { width: 20, depth: 20 }, arc: none, count: 1000 }
  found = find(terrain.packed(), edit suitable, asked)

  var kept = List<u32>()
  for cell, number in old_numbers {
    if falls.plain_place(terrain, old_numbers, cell % terrain.width, cell / terrain.width, 2, 2)
        is not none {
      kept.push_unique(number)
    }
  }

  kept.sort()
  expect List.filled_by(suitable.size(), rank => suitable.at(rank))
    == kept.map(number => before.at(number - 1))

  numbers = patches.numbers_of(suitable, terrain.width)
  expect numbers
    == old_numbers.map(number => if kept.find(number) is some(rank) { u32(rank + 1) } else { 0 })
  for plot in found.ranked {
    first = plot.place.north * terrain.width + plot.place.west
    expect [0, 1, terrain.width, terrain.width + 1].all(step => numbers[first + step] == plot.patch)
    expect plot.facing == planes.plain_facing(terrain, plot.place)
  }
}
