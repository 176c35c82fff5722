import ./terrains

fn measure(width: Size, rows: Size, is_missing: fn(Int, Int) -> Bool) -> Clearances {
  var found = Clearances()
  found.start(3 * group, 40)
  found.cells.fill(77)  // What an earlier rectangle left mustn't matter.
  groups = width.ceil_div(group)
  marks = List.filled_by(rows * groups, at => {
    (x, y) = (at % groups * group, at / groups)
    masks.bitmask_x64(k => x + k >= width or is_missing(x + k, y))
  })

  _ = found.measure(Gaps { groups, rows, masks: marks }, 0)
  found
}

test "it's the radius of the smallest square that isn't complete" (recipe: terrains.Recipe) {
  terrain = recipe.grid()
  found = measure(terrain.width, terrain.rows, (x, y) => terrains.height_at(terrain, x, y) is none)
  for cell in 0..terrain.heights.size {
    (x, y) = (cell % terrain.width, cell / terrain.width)
    var radius = 0
    while terrains.square_sum(terrain, x, y, radius) is not none { radius += 1 }
    expect Int(found.row(y)[x]) == radius
  }
}

test "a gap is felt further away than a vector reaches" (first: u8, second: u8) {
  gaps = [(Int(first), 70), (Int(second), 70), (Int(second), 100)]
  found = measure(256, 150, (x, y) => gaps.has((x, y)))
  for y in [0, 69, 70, 71, 100, 149] {
    for x, clearance in found.row(y) {
      var nearest = min(min(x + 1, 256 - x), min(y + 1, 150 - y))
      for (gap_x, gap_y) in gaps {
        nearest = min(nearest, max((x - gap_x).abs(), (y - gap_y).abs()))
      }

      expect Int(clearance) == nearest
    }
  }
}

test "a row may be longer than a clearance can count" {
  width = 140_000
  found = measure(width, 3, (_, _) => false)
  expect found.row(1)[1..width - 1].all(clearance => clearance == 2)
}
