// These tests run the real main on a simulated machine.
import random
import sim
import server/scenarios { CommandResult, read_file, read_file_bytes, run_command, write_file }
import ./maps
import ./options { Format }
import ./terrains

// A plain with a gap in it, a bank of 45 degrees, and a terrace.
const terrace = """
  ncols 10
  nrows 5
  xllcorner 1000
  yllcorner 2000
  cellsize 10
  NODATA_value -9999
  -9999 0 0 0 0 10 20 20 20 20
  0 0 0 0 0 10 20 20 20 20
  0 0 0 0 0 10 20 20 20 20
  0 0 0 0 0 10 20 20 20 20
  0 0 0 0 0 10 20 20 20 20
  """

pub fn with_tool(scene: fn()) {
  scenarios.run(main, autostart: false, files: [("in", terrace)], scene)
}

pub fn saved(name: Str) -> Text { read_file(name) else panic("{name} wasn't written") }

// Returns the names of the files that a run should write.
pub fn file_names(format: Format, with_plots: Bool = false) -> List<Text> {
  kinds = ["shade", "steepness", "facing", "landform", "patches"]
  var names = kinds.map(kind => "{kind}.{format.name}") + ["patches.csv"]
  if with_plots { names.extend(["plots.{format.name}", "plots.csv"]) }
  names
}

// Returns the patches that a run lists, without the table's header.
pub fn listed(arguments: Str, input: Str = "") -> List<Text> {
  expect run_command("{arguments} -o maps", input: input).exit_code == 0
  saved("maps/patches.csv").lines()[1..].map(line => "{line}")
}

test "it prints the counts and lists the patches" with scenarios {
  summary = """
    10 x 5 cells of 10 m

    landform  cells   share
    ridge         4    8.0%
    valley        4    8.0%
    slope         3    6.0%
    flat         12   24.0%
    unknown      27   54.0%
    total        50  100.0%

    2 patches from 0.00 to 10.00 degrees
    patch  cells  area m2  mean   max  row  column
    1          8      800  0.00  0.00    2       3
    2          6      600  0.00  0.00    2       8

    """
  with_tool(() => {
    expect run_command("in -o maps") == CommandResult { stdout: summary }
    expect saved("maps/patches.csv") == """
      patch,cells,area,mean_steepness,max_steepness,row,column,west,south,east,north
      1,8,800,0.00,0.00,2,3,1010,2010,1040,2040
      2,6,600,0.00,0.00,2,8,1070,2010,1090,2040

      """
  })
}

test "a grid gives the same table in GDAL's layout" with scenarios {
  top = """
    ncols        10
    nrows        5
    xllcorner    1000.000000000000
    yllcorner    2000.000000000000
    cellsize     10.000000000000
    NODATA_value  -3.4028234663852885981e+38

    """
  rest = " 0.10000000149011611938".repeat(4)
    + " 10.100000381469726562"
    + " 20.100000381469726562".repeat(4)
    + "\r\n"
  sample = top + " -3.4028234663852885981e+38{rest}" + " 0.10000000149011611938{rest}".repeat(4)
  with_tool(() => { expect listed("-", sample) == listed("in") })
}

test "both slope limits and the least area are allowed themselves" with scenarios {
  with_tool(() => {
    expect listed("in --min-slope 45 --max-slope 45")
      == ["1,3,300,45.00,45.00,2,6,1050,2010,1060,2040"]
    expect listed("in --min-slope 26.58 --max-slope 44.99").is_empty()
    expect listed("in --max-slope 90") == ["1,23,2300,12.80,45.00,2,3,1010,2010,1090,2040"]
    expect listed("in --min-area 600").size == 2
    expect listed("in --min-area 600.01").size == 1
    expect listed("in --min-area 1e300").is_empty()
    expect listed("- --min-area 0.49", "ncols 3\nnrows 3\ncellsize 0.7\n1 1 1 1 1 1 1 1 1")
      == ["1,1,0.49,0.00,0.00,2,2,0.7,0.7,1.4,1.4"]
  })
}

test "a patch's mean steepness is rounded to the nearest" with scenarios {
  // Its cells are of 26.57, 45 and 26.57 degrees, or else 26.57 and 45.
  with_tool(() => {
    expect listed("in --min-slope 20 --max-slope 45")[0].starts_with("1,9,900,32.71,45.00,")
    expect listed(
      "- --max-slope 45",
      "ncols 4\nnrows 3\ncellsize 10\n" + "0 0 10 20\n".repeat(3),
    )[0].starts_with("1,2,200,35.79,45.00,")
  })
}

pub fn refusal(exit_code: u8, message: Str) -> CommandResult {
  CommandResult { exit_code, stderr: "landform: {message}\n" }
}

test "each kind of trouble has its exit code" with scenarios {
  with_tool(() => {
    expect run_command("- -o maps", input: terrace + " 20")
      == refusal(1, "the header promises 50 heights, but the file has 51")
    write_file("short", terrace.replace("-9999 0", "0"))
    expect run_command("short -o maps")
      == refusal(1, "the header promises 50 heights, but the file has 49")
    expect run_command("- -o maps", input: "") == refusal(1, "the header has no ncols")
    expect run_command("absent -o maps") == refusal(2, "\"absent\": no such file or folder")
    expect read_file("maps/patches.csv") is none
    expect run_command("in -o in").exit_code == 3
  })
}

test "a namesake that can't be looked at may be the grid, so the run is refused" with scenarios {
  (format, operand) = (each(Format.all), each("in", "-"))
  name = each(file_names(format))
  with_tool(() => {
    write_file("maps/{name}", terrace.replace("1000", "1001"))
    scenarios.main_host().edit_disk(disk => { disk.denied = ["maps/{name}"] })
    expect run_command("{operand} -o maps --format {format.name}", input: terrace).exit_code == 2
  })
}

test "an option that's out of range is refused" with scenarios {
  wrong = each(
    "--sun-azimuth 361",
    "--sun-altitude -1",
    "--small-radius 0",
    "--small-radius 16",
    "--prominence 101",
    "--flat-below 91",
    "--min-slope 11",
    "--max-slope 5.001",
    "--min-area -1",
    "--avoid flat",
    "--avoid ridge,",
    "--avoid ridge,flat",
    "--avoid flat --avoid ridge",
    "--plot 20",
    "--plot 20x",
    "--plot 0x30",
    "--plot 20x-30",
    "--plot 20x30.001",
    "--plot 20x30x40",
    "--plots 5",
    "--plot-facing 135-225",
    "--plots 0 --plot 20x30",
    "--plots 1001 --plot 20x30",
    "--plot-facing 90 --plot 20x30",
    "--plot-facing 0-360 --plot 20x30",
    "--plot-facing 0.5-9 --plot 20x30",
    "--merge 0",
    "--merge -2",
    "--merge 101",
    "--merge 2.5",
    "--merge two",
  )
  with_tool(() => {
    result = run_command("in -o maps {wrong}")
    expect result.exit_code == 2
    expect result.stderr.contains(wrong.cut(' ').0)
    expect names_in("maps").is_empty()
  })
}

test "it writes each map as a grid in the same place" with scenarios {
  (kind, middle_row) = each(
    (maps.Kind.shade, "-9999 181 181 181 218 218 218 181 181 -9999"),
    (:steepness, "-9999 0.00 0.00 0.00 26.57 45.00 26.57 0.00 0.00 -9999"),
    (:facing, "-9999 -1 -1 -1 270 270 270 -1 -1 -9999"),
    (:landform, "-9999 4 4 2 2 3 1 1 4 -9999"),
    (:patches, "-9999 1 1 1 0 0 0 2 2 -9999"),
  )
  with_tool(() => {
    expect run_command("in -o maps --format asc").exit_code == 0
    lines = saved("maps/{kind.name}.asc").lines().map(line => "{line}")
    expect lines.size == 11
    expect terrace.starts_with(lines[..6].join("\n"))
    expect lines[6].words().all(word => word == "-9999")
    expect lines[7].starts_with("-9999 -9999 ")
    expect lines[8] == middle_row
  })
}

test "a grid that's rewritten during a run is read as it was, or as it is" with scenarios {
  rewritten = each("ncols 3\nnrows 3\ncellsize 1\n1 1 1 1 1 1 1 1 1", terrace.replace("20", "700"))
  operation = each(1..=30)
  with_tool(() => {
    (before, after) = (run_command("in -o old"), run_command("- -o new", input: rewritten))
    (found, _) = sim.pause_at_file_operation(
      operation,
      1m,
      () => run_command("in -o maps"),
      _ => write_file("in", rewritten),
    )

    expect found == before or found == after
    if operation == 1 { expect found == after }
    if operation == 30 { expect found == before }  // So every read was tried.
  })
}

test "no output replaces the grid, whether that's named or piped" with scenarios {
  format = each(Format.all)
  name = each(file_names(format))

  // A script may have read a title from the file before it hands over the rest.
  (operand, title) = each((name[..], ""), ("-", ""), ("-", "My survey\n"))
  with_tool(() => {
    write_file(name, title + terrace)
    expect run_command("{operand} -o . --format {format.name}", input: terrace)
      == refusal(2, "{name} would replace the grid")
    expect saved(name) == title + terrace
  })
}

test "the files of plots don't replace the grid, and are only written with --plot" with scenarios {
  (name, is_named) = (each("plots.asc", "plots.csv"), each(true, false))
  with_tool(() => {
    write_file(name, terrace)
    arguments = "{if is_named { name } else { "-" }} -o . --format asc"
    expect run_command("{arguments} --plot 20x20", input: terrace)
      == refusal(2, "{name} would replace the grid")
    expect run_command(arguments, input: terrace).exit_code == 0
    expect saved(name) == terrace
  })
}

test "a file that's only like the piped grid is replaced" with scenarios {
  other = each(terrace.replace("1000", "1001"), terrace.replace("1000", "1"), "")
  with_tool(() => {
    write_file("patches.csv", other)
    expect run_command("- -o .", input: terrace).exit_code == 0
    expect saved("patches.csv").starts_with(report.patches_header)
  })
}

test "two runs may write to one folder at once" with scenarios {
  operation = 1 + 9 * each(0..=30)
  with_tool(() => {
    alone = run_command("in -o alone --format asc")
    (first, second) = sim.pause_at_file_operation(
      operation,
      1m,
      () => run_command("in -o maps --format asc"),
      _ => run_command("in -o maps --format asc"),
    )

    expect first == alone and (second else alone) == alone
    for name in file_names(:asc) { expect saved("maps/{name}") == saved("alone/{name}") }
  })
}

pub fn names_in(folder: Str) -> List<Text> {
  paths = scenarios.main_host().edit_disk(disk => disk.files.keys())
  paths.filter_map(path => path.strip_prefix("{folder}/").map(name => "{name}")).sorted()
}

// Kills a run just before one of its file operations, if it has so many, and returns whether it
// did.
fn kill_at(operation: Int, arguments: Str) -> Bool {
  (_, killed) = sim.pause_at_file_operation(
    operation,
    1m,
    () => run_command(arguments),
    process => {
      sim.kill(process)
      true
    },
  )

  killed is not none
}

test "wherever a run is killed, the next leaves just its own files and mine" with scenarios {
  (with_plots, stride, last) = each((false, 9, 40), (true, 23, 21))
  (step, format) = (each(0..=last), each(Format.all))
  arguments = "in -o maps --format {format.name}{if with_plots { " --plot 20x20" } else { "" }}"
  with_tool(() => {
    write_file("maps/.notes~", "mine")
    was_killed = kill_at(1 + stride * step, arguments)
    if step == last { expect not was_killed }  // So the whole run was covered.
    expect run_command(arguments).exit_code == 0
    expect names_in("maps") == (file_names(format, with_plots) + [".notes~"]).sorted()
  })
}

// Writes a grid's text. Its south-west corner is at 1000, 2000.
pub fn grid_text(cell_size: F64, rows: [Text]) -> Text {
  "ncols {rows[0].words().count()}\nnrows {rows.size}\n"
    + "xllcorner 1000\nyllcorner 2000\ncellsize {cell_size}\n"
    + rows.join("\n")
}

pub fn rows_of(width: Size, rows: Size, word_at: fn(Int, Int) -> Text) -> List<Text> {
  List.filled_by(rows, y => List.filled_by(width, x => word_at(x, y)).join(" "))
}

// The heights are taken as tenths of a millimeter, so that they have to be rounded, and `rise` is
// in microns.
pub fn raised_text(terrain: terrains.Terrain, rise: Int) -> Text {
  rows = rows_of(terrain.width, terrain.rows, (x, y) => {
    height = terrains.height_at(terrain, x, y) else return "nan"
    Microns.units(100 * height + rise).text()
  })

  "NODATA_value nan\n" + grid_text(1.0, rows)
}

type Microns = Decimal(6)

pub fn expect_summary(heights: Str, arguments: Str, summary: Str) {
  expect run_command("- -o maps {arguments}", input: heights) == CommandResult { stdout: summary }
}

test "a void whose marker the header doesn't give is refused" with scenarios {
  heights = grid_text(10.0, [
    "400 401 402 403 404 405 406 407 408 409",
    "400.5 401.5 402.5 403.5 404.5 405.5 406.5 407.5 408.5 409.5",
    "401 402 -32768 -32768 -32768 -32768 -32768 408 409 410",
    "401.5 402.5 -32768 -32768 -32768 -32768 -32768 408.5 409.5 410.5",
    "402 403 -32768 -32768 -32768 -32768 -32768 409 410 411",
    "402.5 403.5 -32768 -32768 -32768 -32768 -32768 409.5 410.5 411.5",
    "403 404 -32768 -32768 -32768 -32768 -32768 410 411 412",
    "403.5 404.5 405.5 406.5 407.5 408.5 409.5 410.5 411.5 412.5",
    "404 405 406 407 408 409 410 411 412 413",
  ])
  message = "the heights run from -32768 m to 413 m, which is over 30 km, "
    + "so NODATA_value may be missing or wrong"
  with_tool(() => {
    expect run_command("- -o maps --format asc --plot 20x30", input: heights) == refusal(1, message)
    expect names_in("maps").is_empty()
  })
}

test "heights may be exactly 30 km apart, and a declared marker isn't one of them" with scenarios {
  heights = "NODATA_value -32768\n" + grid_text(10.0, [
    "-32768 401 402 403 404 405 406 22000",
    "400 401 402 403 404 405 406 407",
    "400 401 402 403 404 405 406 407",
    "400 401 402 403 404 405 406 407",
    "400 401 402 403 404 405 406 -8000",
  ])
  summary = """
    8 x 5 cells of 10 m

    landform  cells   share
    ridge         1    2.5%
    valley        2    5.0%
    slope        14   35.0%
    flat          0    0.0%
    unknown      23   57.5%
    total        40  100.0%

    1 patch from 0.00 to 10.00 degrees
    patch  cells  area m2  mean   max  row  column
    1         15     1500  5.71  5.71    2       3

    """
  with_tool(() => expect_summary(heights, "--format asc", summary))
}

test "a grid is refused just when its known heights are over 30 km apart, wherever those are" (
  seed: u32,
) with scenarios {
  var rng = random.new(u64(seed))
  lowest = rng.below(200_000_000) - 150_000_000
  spread = [30_000_000, 30_000_001, 1 + rng.below(99_000_000)][rng.below(3)]

  // Most merges drop the last row and column, and a gap hides the rest of its block.
  var words = List.filled_by(7 * 5, _ => {
    if rng.below(4) == 0 { "nan" } else { "{lowest + rng.below(spread)}e-3" }
  })

  (words[0], words[1]) = ("{lowest}e-3", "{lowest + spread}e-3")
  rng.shuffle(edit words)
  heights = "NODATA_value nan\n" + grid_text(10.0, words.chunks(7).map(row => row.join(" ")))
  with_tool(() => {
    result = run_command("- -o maps --merge {1 + rng.below(5)}", input: heights)
    is_refused = spread > 30_000_000
    expect result.exit_code == Int(is_refused) and names_in("maps").is_empty() == is_refused
    (low, high) = (F64(lowest) / 1000.0, F64(lowest + spread) / 1000.0)
    expect result.stderr.contains("from {low} m to {high} m") == is_refused
  })
}

test "a repeated option other than --avoid has its last value" with scenarios {
  with_tool(() => {
    expect listed("in --max-slope 90 --max-slope 10 --min-area 700 --min-area 0") == listed("in")
  })
}

test "a header needs just three lines, in any order, and nan is missing without one"
    with scenarios {
  heights = """
    CELLSIZE 10
    NROWS 6
    NCOLS 8
    250 250.6 251.2 251.8 252.4 253 253.6 254.2
    250.1 250.7 251.3 251.9 252.5 nan 253.7 254.3
    250.4 251 251.6 252.2 252.8 253.4 254 254.6
    250.9 251.5 252.1 252.7 253.3 253.9 254.5 255.1
    251.6 252.2 252.8 253.4 254 254.6 255.2 255.8
    252.5 253.1 253.7 254.3 254.9 255.5 256.1 256.7

    """
  summary = """
    8 x 6 cells of 10 m

    landform  cells   share
    ridge         0    0.0%
    valley        0    0.0%
    slope         6   12.5%
    flat         12   25.0%
    unknown      30   62.5%
    total        48  100.0%

    1 patch from 0.00 to 10.00 degrees
    patch  cells  area m2  mean   max  row  column
    1         18     1800  4.81  5.71    2       2

    """
  with_tool(() => expect_summary(heights, "", summary))
}

test "the summary shows the first ten patches" with scenarios {
  row = "60 61 62 61 60 61.1 62.2 61.1 60 61.2 62.4 61.2 60 61.3 62.6 61.3 "
    + "60 61.4 62.8 61.4 60 61.5 63 61.5 60 61.6"
  summary = """
    26 x 4 cells of 10 m

    landform  cells   share
    ridge        12   11.5%
    valley       12   11.5%
    slope        24   23.1%
    flat          0    0.0%
    unknown      56   53.8%
    total       104  100.0%

    12 patches from 3.00 to 12.50 degrees
    patch  cells  area m2  mean   max  row  column
    1          2      200  5.71  5.71    2       2
    2          2      200  5.71  5.71    2       4
    3          2      200  6.28  6.28    2       6
    4          2      200  6.28  6.28    2       8
    5          2      200  6.84  6.84    2      10
    6          2      200  6.84  6.84    2      12
    7          2      200  7.41  7.41    2      14
    8          2      200  7.41  7.41    2      16
    9          2      200  7.97  7.97    2      18
    10         2      200  7.97  7.97    2      20
    and 2 more in patches.csv

    """
  heights = grid_text(10.0, List.filled(4, row))
  with_tool(() => expect_summary(heights, "--min-slope 3 --max-slope 12.5", summary))
}

// An even slope of 5 by 5 cells, but for its last height
fn slope_ending_in(last: Str) -> Text {
  grid_text(10.0, List.filled(4, "400 401 402 403 404") + ["400 401 402 403 {last}"])
}

test "a cell that merging drops counts toward the 30 km" with scenarios {
  message = "the heights run from 400 m to 30400.001 m, which is over 30 km, "
    + "so NODATA_value may be missing or wrong"
  with_tool(() => {
    expect run_command("- -o maps --merge 2", input: slope_ending_in("30400.001"))
      == refusal(1, message)
    expect names_in("maps").is_empty()
  })
}

test "damage is reported ahead of a merge that's too large" with scenarios {
  with_tool(() => {
    expect run_command("- -o maps --merge 9", input: slope_ending_in(""))
      == refusal(1, "the header promises 25 heights, but the file has 24")
    expect names_in("maps").is_empty()
  })
}

test "a run that would replace its grid writes nothing" with scenarios {
  with_tool(() => {
    write_file("maps/facing.asc", slope_ending_in("404"))
    expect run_command("maps/facing.asc -o maps --format asc")
      == refusal(2, "facing.asc would replace the grid")
    expect names_in("maps") == ["facing.asc"]
    expect saved("maps/facing.asc") == slope_ending_in("404")
  })
}
