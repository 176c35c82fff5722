// These tests run the real main on a simulated machine.
import random
import sim
import server/scenarios { CommandResult, read_file, read_file_bytes, run_command, write_file }
import ./maps
import ./options { Format }
import ./terrains

// A plain with a gap in it, a bank of 45 degrees, and a terrace.
const terrace = """
  ncols 10
  nrows 5
  xllcorner 1000
  yllcorner 2000
  cellsize 10
  NODATA_value -9999
  -9999 0 0 0 0 10 20 20 20 20
  0 0 0 0 0 10 20 20 20 20
  0 0 0 0 0 10 20 20 20 20
  0 0 0 0 0 10 20 20 20 20
  0 0 0 0 0 10 20 20 20 20
  """

pub fn with_tool(scene: fn()) {
  scenarios.run(main, autostart: false, files: [("in", terrace)], scene)
}

pub fn saved(name: Str) -> Text { read_file(name) else panic("{name} wasn't written") }

// Returns the names of the files that a run should write.
pub fn file_names(format: Format, with_plots: Bool = false) -> List<Text> {
  kinds = ["shade", "steepness", "facing", "landform", "patches"]
  var names = kinds.map(kind => "{kind}.{format.name}") + ["patches.csv"]
  if with_plots { names.extend(["plots.{format.name}", "plots.csv"]) }
  names
}

// Returns the patches that a run lists, without the table's header.
pub fn listed(arguments: Str, input: Str = "") -> List<Text> {
  expect run_command("{arguments} -o maps", input: input).exit_code == 0
  saved("maps/patches.csv").lines()[1..].map(line => "{line}")
}

test "it prints the counts and lists the patches" with scenarios {
  summary = """
    10 x 5 cells of 10 m

    landform  cells   share
    ridge         4    8.0%
    valley        4    8.0%
    slope         3    6.0%
    flat         12   24.0%
    unknown      27   54.0%
    total        50  100.0%

    2 patches from 0.00 to 10.00 degrees
    patch  cells  area m2  mean   max  row  column
    1          8      800  0.00  0.00    2       3
    2          6      600  0.00  0.00    2       8

    """
  with_tool(() => {
    expect run_command("in -o maps") == CommandResult { stdout: summary }
    expect saved("maps/patches.csv") == """
      patch,cells,area,mean_steepness,max_steepness,row,column,west,south,east,north
      1,8,800,0.00,0.00,2,3,1010,2010,1040,2040
      2,6,600,0.00,0.00,2,8,1070,2010,1090,2040

      """
  })
}

test "a grid gives the same table in GDAL's layout" with scenarios {
  top = """
    ncols        10
    nrows        5
    xllcorner    1000.000000000000
    yllcorner    2000.000000000000
    cellsize     10.000000000000
    NODATA_value  -3.4028234663852885981e+38

    """
  rest = " 0.10000000149011611938".repeat(4)
    + " 10.100000381469726562"
    + " 20.100000381469726562".repeat(4)
    + "\r\n"
  sample = top + " -3.4028234663852885981e+38{rest}" + " 0.10000000149011611938{rest}".repeat(4)
  with_tool(() => { expect listed("-", sample) == listed("in") })
}

test "both slope limits and the least area are allowed themselves" with scenarios {
  with_tool(() => {
    expect listed("in --min-slope 45 --max-slope 45")
      == ["1,3,300,45.00,45.00,2,6,1050,2010,1060,2040"]
    expect listed("in --min-slope 26.58 --max-slope 44.99").is_empty()
    expect listed("in --max-slope 90") == ["1,23,2300,12.80,45.00,2,3,1010,2010,1090,2040"]
    expect listed("in --min-area 600").size == 2
    expect listed("in --min-area 600.01").size == 1
    expect listed("in --min-area 1e300").is_empty()
    expect listed("- --min-area 0.49", "ncols 3\nnrows 3\ncellsize 0.7\n1 1 1 1 1 1 1 1 1")
      == ["1,1,0.49,0.00,0.00,2,2,0.7,0.7,1.4,1.4"]
  })
}

test "a patch's mean steepness is rounded to the nearest" with scenarios {
  // Its cells are of 26.57, 45 and 26.57 degrees, or else 26.57 and 45.
  with_tool(() => {
    expect listed("in --min-slope 20 --max-slope 45")[0].starts_with("1,9,900,32.71,45.00,")
    expect listed(
      "- --max-slope 45",
      "ncols 4\nnrows 3\ncellsize 10\n" + "0 0 10 20\n".repeat(3),
    )[0].starts_with("1,2,200,35.79,45.00,")
  })
}

fn refusal(exit_code: u8, message: Str) -> CommandResult {
  CommandResult { exit_code, stderr: "landform: {message}\n" }
}

test "each kind of trouble has its exit code" with scenarios {
  with_tool(() => {
    expect run_command("- -o maps", input: terrace + " 20")
      == refusal(1, "the header promises 50 heights, but the file has 51")
    write_file("short", terrace.replace("-9999 0", "0"))
    expect run_command("short -o maps")
      == refusal(1, "the header promises 50 heights, but the file has 49")
    expect run_command("- -o maps", input: "") == refusal(1, "the header has no ncols")
    expect run_command("absent -o maps") == refusal(2, "\"absent\": no such file or folder")
    expect read_file("maps/patches.csv") is none
    expect run_command("in -o in").exit_code == 3
  })
}

test "a namesake that can't be looked at may be the grid, so the run is refused" with scenarios {
  (format, operand) = (each(Format.all), each("in", "-"))
  name = each(file_names(format))
  with_tool(() => {
    write_file("maps/{name}", terrace.replace("1000", "1001"))
    scenarios.main_host().edit_disk(disk => { disk.denied = ["maps/{name}"] })
    expect run_command("{operand} -o maps --format {format.name}", input: terrace).exit_code == 2
  })
}

test "an option that's out of range is refused" with scenarios {
  wrong = each(
    "--sun-azimuth 361",
    "--sun-altitude -1",
    "--small-radius 0",
    "--small-radius 16",
    "--prominence 101",
    "--flat-below 91",
    "--min-slope 11",
    "--max-slope 5.001",
    "--min-area -1",
    "--avoid flat",
    "--avoid ridge,",
    "--avoid ridge,flat",
    "--avoid flat --avoid ridge",
    "--plot 20",
    "--plot 20x",
    "--plot 0x30",
    "--plot 20x-30",
    "--plot 20x30.001",
    "--plot 20x30x40",
    "--plots 5",
    "--plot-facing 135-225",
    "--plots 0 --plot 20x30",
    "--plots 1001 --plot 20x30",
    "--plot-facing 90 --plot 20x30",
    "--plot-facing 0-360 --plot 20x30",
    "--plot-facing 0.5-9 --plot 20x30",
    "--merge 0",
    "--merge -2",
    "--merge 101",
    "--merge 2.5",
    "--merge two",
  )
  with_tool(() => {
    result = run_command("in -o maps {wrong}")
    expect result.exit_code == 2
    expect result.stderr.contains(wrong.cut(' ').0)
    expect names_in("maps").is_empty()
  })
}

test "it writes each map as a grid in the same place" with scenarios {
  (kind, middle_row) = each(
    (maps.Kind.shade, "-9999 181 181 181 218 218 218 181 181 -9999"),
    (:steepness, "-9999 0.00 0.00 0.00 26.57 45.00 26.57 0.00 0.00 -9999"),
    (:facing, "-9999 -1 -1 -1 270 270 270 -1 -1 -9999"),
    (:landform, "-9999 4 4 2 2 3 1 1 4 -9999"),
    (:patches, "-9999 1 1 1 0 0 0 2 2 -9999"),
  )
  with_tool(() => {
    expect run_command("in -o maps --format asc").exit_code == 0
    lines = saved("maps/{kind.name}.asc").lines().map(line => "{line}")
    expect lines.size == 11
    expect terrace.starts_with(lines[..6].join("\n"))
    expect lines[6].words().all(word => word == "-9999")
    expect lines[7].starts_with("-9999 -9999 ")
    expect lines[8] == middle_row
  })
}

test "a grid that's rewritten during a run is read as it was, or as it is" with scenarios {
  rewritten = each("ncols 3\nnrows 3\ncellsize 1\n1 1 1 1 1 1 1 1 1", terrace.replace("20", "700"))
  operation = each(1..=30)
  with_tool(() => {
    (before, after) = (run_command("in -o old"), run_command("- -o new", input: rewritten))
    (found, _) = sim.pause_at_file_operation(
      operation,
      1m,
      () => run_command("in -o maps"),
      _ => write_file("in", rewritten),
    )

    expect found == before or found == after
    if operation == 1 { expect found == after }
    if operation == 30 { expect found == before }  // So every read was tried.
  })
}

test "no output replaces the grid, whether that's named or piped" with scenarios {
  format = each(Format.all)
  name = each(file_names(format))

  // A script may have read a title from the file before it hands over the rest.
  (operand, title) = each((name[..], ""), ("-", ""), ("-", "My survey\n"))
  with_tool(() => {
    write_file(name, title + terrace)
    expect run_command("{operand} -o . --format {format.name}", input: terrace)
      == refusal(2, "{name} would replace the grid")
    expect saved(name) == title + terrace
  })
}

test "the files of plots don't replace the grid, and are only written with --plot" with scenarios {
  (name, is_named) = (each("plots.asc", "plots.csv"), each(true, false))
  with_tool(() => {
    write_file(name, terrace)
    arguments = "{if is_named { name } else { "-" }} -o . --format asc"
    expect run_command("{arguments} --plot 20x20", input: terrace)
      == refusal(2, "{name} would replace the grid")
    expect run_command(arguments, input: terrace).exit_code == 0
    expect saved(name) == terrace
  })
}

test "a file that's only like the piped grid is replaced" with scenarios {
  other = each(terrace.replace("1000", "1001"), terrace.replace("1000", "1"), "")
  with_tool(() => {
    write_file("patches.csv", other)
    expect run_command("- -o .", input: terrace).exit_code == 0
    expect saved("patches.csv").starts_with(report.patches_header)
  })
}

test "two runs may write to one folder at once" with scenarios {
  operation = 1 + 9 * each(0..=30)
  with_tool(() => {
    alone = run_command("in -o alone --format asc")
    (first, second) = sim.pause_at_file_operation(
      operation,
      1m,
      () => run_command("in -o maps --format asc"),
      _ => run_command("in -o maps --format asc"),
    )

    expect first == alone and (second else alone) == alone
    for name in file_names(:asc) { expect saved("maps/{name}") == saved("alone/{name}") }
  })
}

fn names_in(folder: Str) -> List<Text> {
  paths = scenarios.main_host().edit_disk(disk => disk.files.keys())
  paths.filter_map(path => path.strip_prefix("{folder}/").map(name => "{name}")).sorted()
}

// Kills a run just before one of its file operations, if it has so many, and returns whether it
// did.
fn kill_at(operation: Int, arguments: Str) -> Bool {
  (_, killed) = sim.pause_at_file_operation(
    operation,
    1m,
    () => run_command(arguments),
    process => {
      sim.kill(process)
      true
    },
  )

  killed is not none
}

test "wherever a run is killed, the next leaves just its own files and mine" with scenarios {
  (with_plots, stride, last) = each((false, 9, 40), (true, 23, 21))
  (step, format) = (each(0..=last), each(Format.all))
  arguments = "in -o maps --format {format.name}{if with_plots { " --plot 20x20" } else { "" }}"
  with_tool(() => {
    write_file("maps/.notes~", "mine")
    was_killed = kill_at(1 + stride * step, arguments)
    if step == last { expect not was_killed }  // So the whole run was covered.
    expect run_command(arguments).exit_code == 0
    expect names_in("maps") == (file_names(format, with_plots) + [".notes~"]).sorted()
  })
}

// Writes a grid's text. Its south-west corner is at 1000, 2000.
pub fn grid_text(cell_size: F64, rows: [Text]) -> Text {
  "ncols {rows[0].words().count()}\nnrows {rows.size}\n"
    + "xllcorner 1000\nyllcorner 2000\ncellsize {cell_size}\n"
    + rows.join("\n")
}

pub fn rows_of(width: Size, rows: Size, word_at: fn(Int, Int) -> Text) -> List<Text> {
  List.filled_by(rows, y => List.filled_by(width, x => word_at(x, y)).join(" "))
}

// The heights are taken as tenths of a millimeter, so that they have to be rounded, and `rise` is
// in microns.
pub fn raised_text(terrain: terrains.Terrain, rise: Int) -> Text {
  rows = rows_of(terrain.width, terrain.rows, (x, y) => {
    height = terrains.height_at(terrain, x, y) else return "nan"
    Microns.units(100 * height + rise).text()
  })

  "NODATA_value nan\n" + grid_text(1.0, rows)
}

type Microns = Decimal(6)

pub fn expect_summary(heights: Str, arguments: Str, summary: Str) {
  expect run_command("- -o maps {arguments}", input: heights) == CommandResult { stdout: summary }
}

// An even slope, under roughness that cancels out in each block of 2 by 2.
fn rough_slope() -> Text {
  grid_text(1.0, [
    "50.3 49.7 50 50 50 50 49.7 50.3 50.3 49.7 50 50",
    "49.95 49.95 49.65 50.25 50.25 49.65 49.95 49.95 49.95 49.95 49.65 50.25",
    "50.2 49.6 49.9 49.9 49.9 49.9 49.6 50.2 50.2 49.6 49.9 49.9",
    "49.85 49.85 49.55 50.15 50.15 49.55 49.85 49.85 49.85 49.85 49.55 50.15",
    "50.1 49.5 49.8 49.8 49.8 49.8 49.5 50.1 50.1 49.5 49.8 49.8",
    "49.75 49.75 49.45 50.05 50.05 49.45 49.75 49.75 49.75 49.75 49.45 50.05",
    "50 49.4 49.7 49.7 49.7 49.7 49.4 50 50 49.4 49.7 49.7",
    "49.65 49.65 49.35 49.95 49.95 49.35 49.65 49.65 49.65 49.65 49.35 49.95",
    "49.9 49.3 49.6 49.6 49.6 49.6 49.3 49.9 49.9 49.3 49.6 49.6",
    "49.55 49.55 49.25 49.85 49.85 49.25 49.55 49.55 49.55 49.55 49.25 49.85",
  ])
}

test "merging finds the ground that roughness hides" with scenarios {
  fine = """
    12 x 10 cells of 1 m

    landform  cells   share
    ridge        16   13.3%
    valley       28   23.3%
    slope        36   30.0%
    flat          0    0.0%
    unknown      40   33.3%
    total       120  100.0%

    0 patches from 0.00 to 6.00 degrees

    0 plots of 4 x 6 m

    """
  merged = """
    6 x 5 cells of 2 m

    landform  cells   share
    ridge         0    0.0%
    valley        0    0.0%
    slope         0    0.0%
    flat         12   40.0%
    unknown      18   60.0%
    total        30  100.0%

    1 patch from 0.00 to 6.00 degrees
    patch  cells  area m2  mean   max  row  column
    1         12       48  2.86  2.86    2       2

    1 plot of 4 x 6 m
    plot  patch  row  column  columns  rows   fall  facing  cut m3
    1         1    2       2        3     2  0.100     180     0.6

    """
  with_tool(() => {
    expect_summary(rough_slope(), "--format asc --merge 1 --max-slope 6 --plot 4x6", fine)
    expect_summary(rough_slope(), "--format asc --merge 2 --max-slope 6 --plot 4x6", merged)
  })
}

test "the rows and columns that are left over are dropped, and nothing moves" with scenarios {
  by_corner = grid_text(2.0, [
    "100 100.1 100.2 100.3 100.4 100.5 100.6 100.7 100.8 100.9 101 101.1 300",
    "100.02 100.12 100.22 100.32 100.42 100.52 100.62 100.72 100.82 100.92 101.02 101.12 300",
    "100.08 100.18 100.28 100.38 100.48 100.58 100.68 100.78 100.88 100.98 101.08 101.18 300",
    "100.18 100.28 100.38 100.48 100.58 100.68 100.78 100.88 100.98 101.08 101.18 101.28 300",
    "100.32 100.42 100.52 100.62 100.72 100.82 100.92 101.02 101.12 101.22 101.32 101.42 300",
    "100.5 100.6 100.7 100.8 100.9 101 101.1 101.2 101.3 101.4 101.5 101.6 300",
    "100.72 100.82 100.92 101.02 101.12 101.22 101.32 101.42 101.52 101.62 101.72 101.82 300",
    "100.98 101.08 101.18 101.28 101.38 101.48 101.58 101.68 101.78 101.88 101.98 102.08 300",
    "101.28 101.38 101.48 101.58 101.68 101.78 101.88 101.98 102.08 102.18 102.28 102.38 300",
    "101.62 101.72 101.82 101.92 102.02 102.12 102.22 102.32 102.42 102.52 102.62 102.72 300",
    "102 102.1 102.2 102.3 102.4 102.5 102.6 102.7 102.8 102.9 103 103.1 300",
    "102.42 102.52 102.62 102.72 102.82 102.92 103.02 103.12 103.22 103.32 103.42 103.52 300",
    "300 300 300 300 300 300 300 300 300 300 300 300 300",
    "300 300 300 300 300 300 300 300 300 300 300 300 300",
  ])
  by_center = by_corner.replace("corner 1000", "center 1001").replace("corner 2000", "center 2001")
  (heights, origin) = each(
    (by_corner, "xllcorner 1000\nyllcorner 2004"),
    (by_center, "xllcenter 1003\nyllcenter 2007"),
  )
  summary = """
    4 x 4 cells of 6 m

    landform  cells   share
    ridge         0    0.0%
    valley        0    0.0%
    slope         4   25.0%
    flat          0    0.0%
    unknown      12   75.0%
    total        16  100.0%

    1 patch from 0.00 to 10.00 degrees
    patch  cells  area m2  mean   max  row  column
    1          4      144  6.93  8.46    2       2

    1 plot of 6 x 12 m
    plot  patch  row  column  columns  rows   fall  facing  cut m3
    1         1    2       2        2     2  0.960     336    23.8

    """
  with_tool(() => {
    expect_summary(heights, "--format asc --merge 3 --plot 6x12", summary)
    expect saved("maps/plots.csv").lines()[1] == "1,1,2,2,2,2,0.960,336,23.8,1006,2010,1018,2022"
    expect saved("maps/patches.csv").lines()[1] == "1,4,144,6.93,8.46,2,2,1006,2010,1018,2022"
    for name in file_names(:asc, with_plots: true).filter(file => file.ends_with(".asc")) {
      expect saved("maps/{name}").starts_with("ncols 4\nnrows 4\n{origin}\ncellsize 6\n")
    }
  })
}

test "three cells of 0.1 m make exactly 0.3 m" with scenarios {
  heights = grid_text(0.1, rows_of(15, 12, (x, _) => "12.{(4 * x).zero_pad(3)}"))
  summary = """
    5 x 4 cells of 0.3 m

    landform  cells   share
    ridge         0    0.0%
    valley        0    0.0%
    slope         0    0.0%
    flat          6   30.0%
    unknown      14   70.0%
    total        20  100.0%

    1 patch from 0.00 to 10.00 degrees
    patch  cells  area m2  mean   max  row  column
    1          6     0.54  2.29  2.29    2       2

    1 plot of 0.9 x 0.3 m
    plot  patch  row  column  columns  rows   fall  facing  cut m3
    1         1    2       2        3     2  0.024     270     0.0

    """
  with_tool(() => expect_summary(heights, "--format asc --merge 3 --plot 0.9x0.3", summary))
}

test "a block's mean is kept to the millimeter, and a half rounds up" with scenarios {
  heights = grid_text(0.5, [
    "20 20 20 20 20 20 20 20 20 20",
    "20 20 20 20 20 20 20 20 20 20",
    "20 20 20.001 20 20.001 20.001 20.001 20.001 20 20",
    "20 20 20 20 20 20 20.001 20 20 20",
    "20 20 20.001 20 20.001 20.001 20.001 20.001 20 20",
    "20 20 20 20 20 20 20.001 20 20 20",
    "20 20 20 20 20 20 20 20 20 20",
    "20 20 20 20 20 20 20 20 20 20",
  ])
  summary = """
    5 x 4 cells of 1 m

    landform  cells   share
    ridge         0    0.0%
    valley        0    0.0%
    slope         0    0.0%
    flat          6   30.0%
    unknown      14   70.0%
    total        20  100.0%

    1 patch from 0.00 to 10.00 degrees
    patch  cells  area m2  mean   max  row  column
    1          6        6  0.03  0.03    2       2

    1 plot of 1 x 2 m
    plot  patch  row  column  columns  rows   fall  facing  cut m3
    1         1    2       3        2     2  0.000      -1     0.0

    """
  with_tool(() => expect_summary(heights, "--format asc --merge 2 --plot 1x2 --plots 1", summary))
}

test "radii are in merged cells, and areas still in square meters" with scenarios {
  row = "194.05 194.75 195.45 196.15 196.85 197.55 198.25 198.95 199.65 "
    + "199.65 198.95 198.25 197.55 196.85 196.15 195.45 194.75 194.05"
  summary = """
    9 x 5 cells of 10 m

    landform  cells   share
    ridge         3    6.7%
    valley        0    0.0%
    slope        18   40.0%
    flat          0    0.0%
    unknown      24   53.3%
    total        45  100.0%

    2 patches from 0.00 to 10.00 degrees
    patch  cells  area m2  mean   max  row  column
    1          9      900  7.64  7.97    2       2
    2          9      900  7.64  7.97    2       6

    """
  options = "--format asc --merge 2 --small-radius 1 --large-radius 2 --avoid ridge --min-area 900"
  with_tool(() => expect_summary(grid_text(5.0, List.filled(10, row)), options, summary))
}

test "a merge that doesn't fit the grid is refused, and so is damage that it would drop"
    with scenarios {
  with_tool(() => {
    expect run_command("- -o maps --merge 11", input: rough_slope())
      == refusal(2, "--merge 11 is more than the grid's rows or columns")
    expect run_command("- -o maps --merge 2", input: grid_text(500_000.5, ["1 1", "1 1"]))
      == refusal(2, "--merge 2 would make a cell over 1,000 km wide")
    expect run_command("- -o maps --merge {each(2, 3)}", input: grid_text(1.0, ["1 1 1", "1 1 x"]))
      == refusal(1, "row 2, column 3 isn't a number")
    expect names_in("maps").is_empty()
  })
}

test "a void whose marker the header doesn't give is refused" with scenarios {
  heights = grid_text(10.0, [
    "400 401 402 403 404 405 406 407 408 409",
    "400.5 401.5 402.5 403.5 404.5 405.5 406.5 407.5 408.5 409.5",
    "401 402 -32768 -32768 -32768 -32768 -32768 408 409 410",
    "401.5 402.5 -32768 -32768 -32768 -32768 -32768 408.5 409.5 410.5",
    "402 403 -32768 -32768 -32768 -32768 -32768 409 410 411",
    "402.5 403.5 -32768 -32768 -32768 -32768 -32768 409.5 410.5 411.5",
    "403 404 -32768 -32768 -32768 -32768 -32768 410 411 412",
    "403.5 404.5 405.5 406.5 407.5 408.5 409.5 410.5 411.5 412.5",
    "404 405 406 407 408 409 410 411 412 413",
  ])
  message = "the heights run from -32768 m to 413 m, which is over 30 km, "
    + "so NODATA_value may be missing or wrong"
  with_tool(() => {
    expect run_command("- -o maps --format asc --plot 20x30", input: heights) == refusal(1, message)
    expect names_in("maps").is_empty()
  })
}

test "heights may be exactly 30 km apart, and a declared marker isn't one of them" with scenarios {
  heights = "NODATA_value -32768\n" + grid_text(10.0, [
    "-32768 401 402 403 404 405 406 22000",
    "400 401 402 403 404 405 406 407",
    "400 401 402 403 404 405 406 407",
    "400 401 402 403 404 405 406 407",
    "400 401 402 403 404 405 406 -8000",
  ])
  summary = """
    8 x 5 cells of 10 m

    landform  cells   share
    ridge         1    2.5%
    valley        2    5.0%
    slope        14   35.0%
    flat          0    0.0%
    unknown      23   57.5%
    total        40  100.0%

    1 patch from 0.00 to 10.00 degrees
    patch  cells  area m2  mean   max  row  column
    1         15     1500  5.71  5.71    2       3

    """
  with_tool(() => expect_summary(heights, "--format asc", summary))
}

test "a grid is refused just when its known heights are over 30 km apart, wherever those are" (
  seed: u32,
) with scenarios {
  var rng = random.new(u64(seed))
  lowest = rng.below(200_000_000) - 150_000_000
  spread = [30_000_000, 30_000_001, 1 + rng.below(99_000_000)][rng.below(3)]

  // Most merges drop the last row and column, and a gap hides the rest of its block.
  var words = List.filled_by(7 * 5, _ => {
    if rng.below(4) == 0 { "nan" } else { "{lowest + rng.below(spread)}e-3" }
  })

  (words[0], words[1]) = ("{lowest}e-3", "{lowest + spread}e-3")
  rng.shuffle(edit words)
  heights = "NODATA_value nan\n" + grid_text(10.0, words.chunks(7).map(row => row.join(" ")))
  with_tool(() => {
    result = run_command("- -o maps --merge {1 + rng.below(5)}", input: heights)
    is_refused = spread > 30_000_000
    expect result.exit_code == Int(is_refused) and names_in("maps").is_empty() == is_refused
    (low, high) = (F64(lowest) / 1000.0, F64(lowest + spread) / 1000.0)
    expect result.stderr.contains("from {low} m to {high} m") == is_refused
  })
}

test "a repeated option other than --avoid has its last value" with scenarios {
  with_tool(() => {
    expect listed("in --max-slope 90 --max-slope 10 --min-area 700 --min-area 0") == listed("in")
  })
}

test "a header needs just three lines, in any order, and nan is missing without one"
    with scenarios {
  heights = """
    CELLSIZE 10
    NROWS 6
    NCOLS 8
    250 250.6 251.2 251.8 252.4 253 253.6 254.2
    250.1 250.7 251.3 251.9 252.5 nan 253.7 254.3
    250.4 251 251.6 252.2 252.8 253.4 254 254.6
    250.9 251.5 252.1 252.7 253.3 253.9 254.5 255.1
    251.6 252.2 252.8 253.4 254 254.6 255.2 255.8
    252.5 253.1 253.7 254.3 254.9 255.5 256.1 256.7

    """
  summary = """
    8 x 6 cells of 10 m

    landform  cells   share
    ridge         0    0.0%
    valley        0    0.0%
    slope         6   12.5%
    flat         12   25.0%
    unknown      30   62.5%
    total        48  100.0%

    1 patch from 0.00 to 10.00 degrees
    patch  cells  area m2  mean   max  row  column
    1         18     1800  4.81  5.71    2       2

    """
  with_tool(() => expect_summary(heights, "", summary))
}

test "the summary shows the first ten patches" with scenarios {
  row = "60 61 62 61 60 61.1 62.2 61.1 60 61.2 62.4 61.2 60 61.3 62.6 61.3 "
    + "60 61.4 62.8 61.4 60 61.5 63 61.5 60 61.6"
  summary = """
    26 x 4 cells of 10 m

    landform  cells   share
    ridge        12   11.5%
    valley       12   11.5%
    slope        24   23.1%
    flat          0    0.0%
    unknown      56   53.8%
    total       104  100.0%

    12 patches from 3.00 to 12.50 degrees
    patch  cells  area m2  mean   max  row  column
    1          2      200  5.71  5.71    2       2
    2          2      200  5.71  5.71    2       4
    3          2      200  6.28  6.28    2       6
    4          2      200  6.28  6.28    2       8
    5          2      200  6.84  6.84    2      10
    6          2      200  6.84  6.84    2      12
    7          2      200  7.41  7.41    2      14
    8          2      200  7.41  7.41    2      16
    9          2      200  7.97  7.97    2      18
    10         2      200  7.97  7.97    2      20
    and 2 more in patches.csv

    """
  heights = grid_text(10.0, List.filled(4, row))
  with_tool(() => expect_summary(heights, "--min-slope 3 --max-slope 12.5", summary))
}

// An even slope of 5 by 5 cells, but for its last height
fn slope_ending_in(last: Str) -> Text {
  grid_text(10.0, List.filled(4, "400 401 402 403 404") + ["400 401 402 403 {last}"])
}

test "a cell that merging drops counts toward the 30 km" with scenarios {
  message = "the heights run from 400 m to 30400.001 m, which is over 30 km, "
    + "so NODATA_value may be missing or wrong"
  with_tool(() => {
    expect run_command("- -o maps --merge 2", input: slope_ending_in("30400.001"))
      == refusal(1, message)
    expect names_in("maps").is_empty()
  })
}

test "damage is reported ahead of a merge that's too large" with scenarios {
  with_tool(() => {
    expect run_command("- -o maps --merge 9", input: slope_ending_in(""))
      == refusal(1, "the header promises 25 heights, but the file has 24")
    expect names_in("maps").is_empty()
  })
}

test "a run that would replace its grid writes nothing" with scenarios {
  with_tool(() => {
    write_file("maps/facing.asc", slope_ending_in("404"))
    expect run_command("maps/facing.asc -o maps --format asc")
      == refusal(2, "facing.asc would replace the grid")
    expect names_in("maps") == ["facing.asc"]
    expect saved("maps/facing.asc") == slope_ending_in("404")
  })
}
