import ./places

test "a plot's cut is printed to one place, however large it is" {
  (cut, printed) =
    each((i128(3), "0.3"), (667, "66.7"), (50_000_000_000_000_000_000, "5000000000000000000.0"))
  place = places.Place { west: 0, north: 0, columns: 2, rows: 2, fall: 0 }
  expect plot_values(0, Plot { place, patch: 1, facing: -1, cut }).last() == printed
}
