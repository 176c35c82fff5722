import ./surroundings { Rules }
import ./terrains

fn colors_of(kind: Kind, terrain: terrains.Terrain) -> List<Color> {
  rules = Rules { small: 1, large: 2, prominence: 5.0, flat_below: 500 }
  found = survey.Survey(terrain.packed(), surface.Sun(270.0, 45.0), rules)
  var pixels = List<u8>(), row = Row(found), line = List.filled(group * found.groups(), u8(0))
  for y in 0..terrain.rows {
    row.move_to(found, y)
    paint(kind, y, row, :within(Limits { low: 0, high: 1000 }), edit line)
    pixels.extend(line[..terrain.width])
  }

  colors = palette(kind)
  pixels.map(pixel => colors[pixel])
}

test "just the unknown cells are transparent" (recipe: terrains.Recipe, kind: Kind) {
  terrain = recipe.grid()
  for cell, color in colors_of(kind, terrain) {
    expect (color == unknown_color)
      == (terrains.square_sum(terrain, cell % terrain.width, cell / terrain.width, 1) is none)
  }
}

test "the colors of a sunlit bank that faces west, and of a plain" {
  kinds = Kind.all.filter(kind => kind != :plots)
  bank = terrains.of(3, 3, 1.0, (x, _) => 1000 * x)
  expect kinds.map(kind => colors_of(kind, bank)[4])
    == [rgb(0xffffff), rgb(0x67005f), rgb(0xd9577a), rgb(0xfaebbe), rgb(0xffffff)]
  plain = terrains.of(3, 3, 1.0, (_, _) => 0)
  expect kinds.map(kind => colors_of(kind, plain)[4])
    == [rgb(0xb5b5b5), rgb(0xffffe5), rgb(0xb0b0b0), rgb(0x7bb56b), rgb(0x31b54a)]
}

test "each plot's color is its own, and isn't the relief's or a patch's" {
  colors = palette(:plots)
  expect plot_colors.all(code => colors.count(color => color == rgb(code)) == 1)
}
