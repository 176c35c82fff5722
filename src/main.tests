// These tests run the real main on a simulated machine.
import sim
import server/scenarios { CommandResult, read_file, read_file_bytes, run_command, write_file }
import ./maps
import ./terrains

// A plain with a gap in it, a bank of 45 degrees, and a terrace.
const terrace = """
  ncols 10
  nrows 5
  xllcorner 1000
  yllcorner 2000
  cellsize 10
  NODATA_value -9999
  -9999 0 0 0 0 10 20 20 20 20
  0 0 0 0 0 10 20 20 20 20
  0 0 0 0 0 10 20 20 20 20
  0 0 0 0 0 10 20 20 20 20
  0 0 0 0 0 10 20 20 20 20
  """

fn with_tool(scene: fn()) {
  scenarios.run(main, autostart: false, files: [("in", terrace)], scene)
}

fn saved(name: Str) -> Text { read_file(name) else panic("{name} wasn't written") }

// Returns the patches that a run lists, without the table's header.
fn listed(arguments: Str, input: Str = "") -> List<Text> {
  expect run_command("{arguments} -o maps", input: input).exit_code == 0
  saved("maps/patches.csv").lines()[1..].map(line => "{line}")
}

test "it prints the counts and lists the patches" with scenarios {
  summary = """
    10 x 5 cells of 10 m

    landform  cells   share
    ridge         4    8.0%
    valley        4    8.0%
    slope         3    6.0%
    flat         12   24.0%
    unknown      27   54.0%
    total        50  100.0%

    2 patches from 0.00 to 10.00 degrees
    patch  cells  area m2  mean   max  row  column
    1          8      800  0.00  0.00    2       3
    2          6      600  0.00  0.00    2       8

    """
  with_tool(() => {
    expect run_command("in -o maps") == CommandResult { stdout: summary }
    expect saved("maps/patches.csv") == """
      patch,cells,area,mean_steepness,max_steepness,row,column,west,south,east,north
      1,8,800,0.00,0.00,2,3,1010,2010,1040,2040
      2,6,600,0.00,0.00,2,8,1070,2010,1090,2040

      """
  })
}

test "the same grid in GDAL's layout gives the same table" with scenarios {
  top = """
    ncols        10
    nrows        5
    xllcorner    1000.000000000000
    yllcorner    2000.000000000000
    cellsize     10.000000000000
    NODATA_value  -3.4028234663852885981e+38

    """
  rest = " 0.10000000149011611938".repeat(4)
    + " 10.100000381469726562"
    + " 20.100000381469726562".repeat(4)
    + "\r\n"
  sample = top + " -3.4028234663852885981e+38{rest}" + " 0.10000000149011611938{rest}".repeat(4)
  with_tool(() => { expect listed("-", sample) == listed("in") })
}

test "both slope limits and the least area are allowed themselves" with scenarios {
  with_tool(() => {
    expect listed("in --min-slope 45 --max-slope 45")
      == ["1,3,300,45.00,45.00,2,6,1050,2010,1060,2040"]
    expect listed("in --min-slope 26.58 --max-slope 44.99").is_empty()
    expect listed("in --max-slope 90") == ["1,23,2300,12.80,45.00,2,3,1010,2010,1090,2040"]
    expect listed("in --min-area 600").size == 2
    expect listed("in --min-area 600.01").size == 1
    expect listed("in --min-area 1e300").is_empty()
    expect listed("- --min-area 0.49", "ncols 3\nnrows 3\ncellsize 0.7\n1 1 1 1 1 1 1 1 1")
      == ["1,1,0.49,0.00,0.00,2,2,0.7,0.7,1.4,1.4"]
  })
}

test "an avoided landform splits a patch, before its area is judged" with scenarios {
  // A plain with a ditch and a bank, which both run north.
  grid = "ncols 10\nnrows 3\ncellsize 10\n" + "0 0 0 -1 0 0 0 1 0 0\n".repeat(3)
  (options, cells) = each(
    ("", "8"),
    ("--avoid valley", "5 2"),
    ("--avoid ridge", "6 1"),
    ("--avoid ridge,valley", "3 2 1"),
    ("--avoid valley,ridge --min-area 200", "3 2"),
  )
  with_tool(() => {
    found = listed("- {options}", grid).map(line => "{line.split(',').list()[1]}")
    expect found.join(" ") == cells
  })
}

test "a patch's mean steepness is rounded to the nearest" with scenarios {
  // Its cells are of 26.57, 45 and 26.57 degrees, or else 26.57 and 45.
  with_tool(() => {
    expect listed("in --min-slope 20 --max-slope 45")[0].starts_with("1,9,900,32.71,45.00,")
    expect listed(
      "- --max-slope 45",
      "ncols 4\nnrows 3\ncellsize 10\n" + "0 0 10 20\n".repeat(3),
    )[0].starts_with("1,2,200,35.79,45.00,")
  })
}

fn refusal(exit_code: u8, message: Str) -> CommandResult {
  CommandResult { exit_code, stderr: "landform: {message}\n" }
}

test "each kind of trouble has its exit code" with scenarios {
  with_tool(() => {
    expect run_command("- -o maps", input: terrace + " 20")
      == refusal(1, "the header promises 50 heights, but the file has 51")
    write_file("short", terrace.replace("-9999 0", "0"))
    expect run_command("short -o maps")
      == refusal(1, "the header promises 50 heights, but the file has 49")
    expect run_command("- -o maps", input: "") == refusal(1, "the header has no ncols")
    expect run_command("absent -o maps") == refusal(2, "\"absent\": no such file or folder")
    expect read_file("maps/patches.csv") is none
    expect run_command("in -o in").exit_code == 3
  })
}

test "a namesake that can't be looked at may be the grid, so the run is refused" with scenarios {
  (format, operand) = (each(Format.all), each("in", "-"))
  name = each(output.names(format))
  with_tool(() => {
    write_file("maps/{name}", terrace.replace("1000", "1001"))
    scenarios.main_host().edit_disk(disk => { disk.denied = ["maps/{name}"] })
    expect run_command("{operand} -o maps --format {format.name}", input: terrace).exit_code == 2
  })
}

test "an option that's out of range is refused" with scenarios {
  wrong = each(
    "--sun-azimuth 361",
    "--sun-altitude -1",
    "--small-radius 0",
    "--small-radius 16",
    "--prominence 101",
    "--flat-below 91",
    "--min-slope 11",
    "--max-slope 5.001",
    "--min-area -1",
    "--avoid flat",
    "--avoid ridge,",
    "--avoid ridge,ridge",
  )
  with_tool(() => {
    result = run_command("in -o maps {wrong}")
    expect result.exit_code == 2
    expect result.stderr.contains(wrong.cut(' ').0)
  })
}

test "it writes each map as a grid in the same place" with scenarios {
  (kind, middle_row) = each(
    (maps.Kind.shade, "-9999 181 181 181 218 218 218 181 181 -9999"),
    (:steepness, "-9999 0.00 0.00 0.00 26.57 45.00 26.57 0.00 0.00 -9999"),
    (:facing, "-9999 -1 -1 -1 270 270 270 -1 -1 -9999"),
    (:landform, "-9999 4 4 2 2 3 1 1 4 -9999"),
    (:patches, "-9999 1 1 1 0 0 0 2 2 -9999"),
  )
  with_tool(() => {
    expect run_command("in -o maps --format asc").exit_code == 0
    lines = saved("maps/{kind.name}.asc").lines().map(line => "{line}")
    expect lines.size == 11
    expect terrace.starts_with(lines[..6].join("\n"))
    expect lines[6].words().all(word => word == "-9999")
    expect lines[7].starts_with("-9999 -9999 ")
    expect lines[8] == middle_row
  })
}

test "a grid that's rewritten during a run is read as it was, or as it is" with scenarios {
  rewritten = each("ncols 3\nnrows 3\ncellsize 1\n1 1 1 1 1 1 1 1 1", terrace.replace("20", "700"))
  operation = each(1..=30)
  with_tool(() => {
    (before, after) = (run_command("in -o old"), run_command("- -o new", input: rewritten))
    (found, _) = sim.pause_at_file_operation(
      operation,
      1m,
      () => run_command("in -o maps"),
      _ => write_file("in", rewritten),
    )

    expect found == before or found == after
    if operation == 1 { expect found == after }
    if operation == 30 { expect found == before }  // So every read was tried.
  })
}

test "no output replaces the grid, whether that's named or piped" with scenarios {
  format = each(Format.all)
  name = each(output.names(format))

  // A script may have read a title from the file before it hands over the rest.
  (operand, title) = each((name[..], ""), ("-", ""), ("-", "My survey\n"))
  with_tool(() => {
    write_file(name, title + terrace)
    expect run_command("{operand} -o . --format {format.name}", input: terrace)
      == refusal(2, "{name} would replace the grid")
    expect saved(name) == title + terrace
  })
}

test "a file that's only like the piped grid is replaced" with scenarios {
  other = each(terrace.replace("1000", "1001"), terrace.replace("1000", "1"), "")
  with_tool(() => {
    write_file("patches.csv", other)
    expect run_command("- -o .", input: terrace).exit_code == 0
    expect saved("patches.csv").starts_with(report.csv_header)
  })
}

test "two runs may write to one folder at once" with scenarios {
  operation = 1 + 9 * each(0..=30)
  with_tool(() => {
    alone = run_command("in -o alone --format asc")
    (first, second) = sim.pause_at_file_operation(
      operation,
      1m,
      () => run_command("in -o maps --format asc"),
      _ => run_command("in -o maps --format asc"),
    )

    expect first == alone and (second else alone) == alone
    for name in output.names(:asc) { expect saved("maps/{name}") == saved("alone/{name}") }
  })
}

fn names_in(folder: Str) -> List<Text> {
  paths = scenarios.main_host().edit_disk(disk => disk.files.keys())
  paths.filter_map(path => path.strip_prefix("{folder}/").map(name => "{name}")).sorted()
}

// Kills a run just before one of its file operations, if it has so many, and returns whether it
// did.
fn kill_at(operation: Int, arguments: Str) -> Bool {
  (_, killed) = sim.pause_at_file_operation(
    operation,
    1m,
    () => run_command(arguments),
    process => {
      sim.kill(process)
      true
    },
  )

  killed is not none
}

test "wherever a run is killed, the next leaves just its own files and mine" with scenarios {
  (operation, format) = (1 + 9 * each(0..=40), each(Format.all))
  with_tool(() => {
    write_file("maps/.notes~", "mine")
    was_killed = kill_at(operation, "in -o maps --format {format.name}")
    if operation == 361 { expect not was_killed }  // So the whole run was covered.
    expect run_command("in -o maps --format {format.name}").exit_code == 0
    expect names_in("maps") == (output.names(format) + [".notes~"]).sorted()
  })
}

// Heights are in tenths of a millimeter here, so that they have to be rounded.
fn grid_file(terrain: terrains.Terrain, rise: Int) -> Text {
  var text = "ncols {terrain.width}\nnrows {terrain.rows}\ncellsize 1\nNODATA_value nan\n"
  for cell in terrain.heights {
    if cell == grid.missing {
      text.add("nan ")
    } else {
      microns = 100 * Int(cell) + rise
      sign = if microns < 0 { "-" } else { "" }
      text.add("{sign}{microns.abs() / 1_000_000}.{(microns.abs() % 1_000_000).zero_pad(6)} ")
    }
  }

  text
}

fn expect_same_output(low_grid: Str, high_grid: Str, format: Format) {
  with_tool(() => {
    low = run_command("- -o low --format {format.name}", input: low_grid)
    expect low.exit_code == 0
    expect run_command("- -o high --format {format.name}", input: high_grid) == low
    for name in output.names(format) {
      expect read_file_bytes("low/{name}") is not none
      expect read_file_bytes("high/{name}") == read_file_bytes("low/{name}")
    }
  })
}

test "raising the terrain changes no byte of the output" (
  recipe: terrains.Recipe,
  microns: i32,
  format: Format,
) with scenarios {
  terrain = recipe.grid()
  expect_same_output(grid_file(terrain, 0), grid_file(terrain, microns), format)
}

// A usual survey, in centimeters. Most of its heights take the shortcut for those printed alike.
fn survey_file(rise: Int) -> Text {
  var text = "ncols 70\nnrows 9\ncellsize 1\n"
  for cell in 0..70 * 9 {
    centimeters = 12_000 + 3 * (cell % 70) + cell * cell % 31 + rise
    text.add(if cell % 211 == 0 { "-9999 " } else { "{(F64(centimeters) / 100.0).to_fixed(2)} " })
  }

  text
}

test "nor does raising one that's printed to the centimeter" with scenarios {
  rise = each(1, -12_100, -50_000, 87_900)
  expect_same_output(survey_file(0), survey_file(rise), each(Format.all))
}
