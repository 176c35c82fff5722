// Raising the whole terrain changes no result.
import server/scenarios { read_file_bytes, run_command }
import ./main { file_names, grid_text, raised_text, rows_of, with_tool }
import ./options { Format }
import ./terrains

// The roughest terrains are cut down to the 30 km that a grid's file may span.
fn terrain_of(recipe: terrains.Recipe) -> terrains.Terrain {
  terrain = recipe.grid()
  terrains.Terrain { ..terrain, heights: terrain.heights.map(cell => min(cell, 300_000_000)) }
}

fn expect_same_output(
  low_grid: Str,
  high_grid: Str,
  format: Format,
  with_plots: Bool = false,
  more_options: Str = "",
) {
  plot = " --plot 2x3 --plots 50 --plot-facing 90-0 --max-slope 60 --avoid ridge"
  options = "--format {format.name}{if with_plots { plot } else { "" }} {more_options}"
  with_tool(() => {
    low = run_command("- -o low {options}", input: low_grid)
    expect low.exit_code == 0
    expect run_command("- -o high {options}", input: high_grid) == low
    for name in file_names(format, with_plots) {
      expect read_file_bytes("low/{name}") is not none
      expect read_file_bytes("high/{name}") == read_file_bytes("low/{name}")
    }
  })
}

test "raising the terrain changes no byte of the output" (
  recipe: terrains.Recipe,
  microns: i32,
  format: Format,
) with scenarios {
  terrain = terrain_of(recipe)
  expect_same_output(raised_text(terrain, 0), raised_text(terrain, microns), format)
}

test "raising the terrain changes no plot" (recipe: terrains.Recipe, microns: i32) with scenarios {
  terrain = terrain_of(recipe)
  expect_same_output(raised_text(terrain, 0), raised_text(terrain, microns), :asc, with_plots: true)
}

test "raising the terrain changes nothing once it's merged" (
  recipe: terrains.Recipe,
  microns: i32,
  choice: u8,
) with scenarios {
  terrain = terrain_of(recipe)
  factor = min(2 + Int(choice) % 3, min(terrain.width, terrain.rows))
  (low, high) = (raised_text(terrain, 0), raised_text(terrain, microns))
  expect_same_output(low, high, :asc, with_plots: true, more_options: "--merge {factor}")
}

// A usual survey, in centimeters. Most of its heights take the shortcut for those printed alike.
fn survey_text(rise: Int) -> Text {
  rows = rows_of(70, 9, (x, y) => {
    cell = 70 * y + x
    centimeters = 12_000 + 3 * x + cell * cell % 31 + rise
    if cell % 211 == 0 { "-9999" } else { (F64(centimeters) / 100.0).to_fixed(2) }
  })

  grid_text(1.0, rows)
}

test "raising a survey that's printed to the centimeter changes no byte of the output"
    with scenarios {
  rise = each(1, -12_100, -50_000, 87_900)
  expect_same_output(survey_text(0), survey_text(rise), each(Format.all), each(false, true))
}
