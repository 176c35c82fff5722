// Two rows of three cells: a ridge, a valley and a slope, and then an unknown cell and two flats.
fn band_from(north: Size) -> Census {
  var band = Census(3, north)
  band.add_row([Relief { raised: 0b001, sunken: 0b010 }], [0])
  band.add_row([Relief { raised: 0b001, sunken: 0b001 }], [0b111])
  band
}

test "the bands' counts are added up" {
  expect of_grid([band_from(0), band_from(2)], 3, 4)?.counts
    == Counts { unknown: 2, ridge: 2, valley: 2, slope: 2, flat: 4 }
}

test "a band that's lost or repeated is noticed" {
  norths: List<Size> = each([0, 0], [2, 0], [0], [2], [0, 2, 2])
  expect of_grid(norths.map(north => band_from(north)), 3, 4) is none
}
