import ./terrains

test "it's the radius of the smallest square that isn't complete" (recipe: terrains.Recipe) {
  terrain = recipe.grid()
  for cell, found in measure(terrain.heights, terrain.width) {
    (x, y) = (cell % terrain.width, cell / terrain.width)
    var radius = 0
    while terrains.square_sum(terrain, x, y, radius) is not none { radius += 1 }
    expect Int(found) == radius
  }
}

test "a row may be longer than a clearance can count" {
  width = 140_000
  found = measure(List.filled(3 * width, i32(0)), width)
  expect found[width + 1..2 * width - 1].all(clearance => clearance == 2)
}
