// These tests, and those in main_*.tests, run the real main on a simulated machine. Each of those
// files is about one rule or one feature, and uses the helpers from here.
import server/scenarios { CommandResult, read_file, run_command, write_file }
import ./maps
import ./options { Format }
import ./terrains

// A plain with a gap in it, a bank of 45 degrees, and a terrace.
pub const terrace = """
  ncols 10
  nrows 5
  xllcorner 1000
  yllcorner 2000
  cellsize 10
  NODATA_value -9999
  -9999 0 0 0 0 10 20 20 20 20
  0 0 0 0 0 10 20 20 20 20
  0 0 0 0 0 10 20 20 20 20
  0 0 0 0 0 10 20 20 20 20
  0 0 0 0 0 10 20 20 20 20
  """

// Writes a grid's text. Its south-west corner is at 1000, 2000.
pub fn grid_text(cell_size: F64, rows: [Text]) -> Text {
  "ncols {rows[0].words().count()}\nnrows {rows.size}\n"
    + "xllcorner 1000\nyllcorner 2000\ncellsize {cell_size}\n"
    + rows.join("\n")
}

pub fn rows_of(width: Size, rows: Size, word_at: fn(Int, Int) -> Text) -> List<Text> {
  List.filled_by(rows, y => List.filled_by(width, x => word_at(x, y)).join(" "))
}

type Microns = Decimal(6)

// The heights are taken as tenths of a millimeter, so that they have to be rounded, and `rise` is
// in microns.
pub fn raised_text(terrain: terrains.Terrain, rise: Int) -> Text {
  rows = rows_of(terrain.width, terrain.rows, (x, y) => {
    height = terrains.height_at(terrain, x, y) else return "nan"
    Microns.units(100 * height + rise).text()
  })

  "NODATA_value nan\n" + grid_text(1.0, rows)
}

// An even slope of 5 by 5 cells, but for its last height
pub fn slope_ending_in(last: Str) -> Text {
  grid_text(10.0, List.filled(4, "400 401 402 403 404") + ["400 401 402 403 {last}"])
}

pub fn with_tool(scene: fn()) {
  scenarios.run(main, autostart: false, files: [("in", terrace)], scene)
}

pub fn saved(name: Str) -> Text { read_file(name) else panic("{name} wasn't written") }

pub fn names_in(folder: Str) -> List<Text> {
  paths = scenarios.main_host().edit_disk(disk => disk.files.keys())
  paths.filter_map(path => path.strip_prefix("{folder}/").map(name => "{name}")).sorted()
}

// Returns the names of the files that a run should write.
pub fn file_names(format: Format, with_plots: Bool = false) -> List<Text> {
  kinds = ["shade", "steepness", "facing", "landform", "patches"]
  var names = kinds.map(kind => "{kind}.{format.name}") + ["patches.csv"]
  if with_plots { names.extend(["plots.{format.name}", "plots.csv"]) }
  names
}

// Returns the patches that a run lists, without the table's header.
pub fn listed(arguments: Str, input: Str = "") -> List<Text> {
  expect run_command("{arguments} -o maps", input: input).exit_code == 0
  saved("maps/patches.csv").lines()[1..].map(line => "{line}")
}

pub fn refusal(exit_code: u8, message: Str) -> CommandResult {
  CommandResult { exit_code, stderr: "landform: {message}\n" }
}

pub fn expect_summary(heights: Str, arguments: Str, summary: Str) {
  expect run_command("- -o maps {arguments}", input: heights) == CommandResult { stdout: summary }
}

test "it prints the counts and lists the patches" with scenarios {
  summary = """
    10 x 5 cells of 10 m

    landform  cells   share
    ridge         4    8.0%
    valley        4    8.0%
    slope         3    6.0%
    flat         12   24.0%
    unknown      27   54.0%
    total        50  100.0%

    2 patches from 0.00 to 10.00 degrees
    patch  cells  area m2  mean   max  row  column
    1          8      800  0.00  0.00    2       3
    2          6      600  0.00  0.00    2       8

    """
  with_tool(() => {
    expect run_command("in -o maps") == CommandResult { stdout: summary }
    expect saved("maps/patches.csv") == """
      patch,cells,area,mean_steepness,max_steepness,row,column,west,south,east,north
      1,8,800,0.00,0.00,2,3,1010,2010,1040,2040
      2,6,600,0.00,0.00,2,8,1070,2010,1090,2040

      """
  })
}

test "it writes each map as a grid in the same place" with scenarios {
  (kind, middle_row) = each(
    (maps.Kind.shade, "-9999 181 181 181 218 218 218 181 181 -9999"),
    (:steepness, "-9999 0.00 0.00 0.00 26.57 45.00 26.57 0.00 0.00 -9999"),
    (:facing, "-9999 -1 -1 -1 270 270 270 -1 -1 -9999"),
    (:landform, "-9999 4 4 2 2 3 1 1 4 -9999"),
    (:patches, "-9999 1 1 1 0 0 0 2 2 -9999"),
  )
  with_tool(() => {
    expect run_command("in -o maps --format asc").exit_code == 0
    lines = saved("maps/{kind.name}.asc").lines().map(line => "{line}")
    expect lines.size == 11
    expect terrace.starts_with(lines[..6].join("\n"))
    expect lines[6].words().all(word => word == "-9999")
    expect lines[7].starts_with("-9999 -9999 ")
    expect lines[8] == middle_row
  })
}

test "each kind of trouble has its exit code" with scenarios {
  with_tool(() => {
    expect run_command("- -o maps", input: terrace + " 20")
      == refusal(1, "the header promises 50 heights, but the file has 51")
    write_file("short", terrace.replace("-9999 0", "0"))
    expect run_command("short -o maps")
      == refusal(1, "the header promises 50 heights, but the file has 49")
    expect run_command("- -o maps", input: "") == refusal(1, "the header has no ncols")
    expect run_command("absent -o maps") == refusal(2, "\"absent\": no such file or folder")
    expect read_file("maps/patches.csv") is none
    expect run_command("in -o in").exit_code == 3
  })
}

test "an option that's out of range is refused" with scenarios {
  wrong = each(
    "--sun-azimuth 361",
    "--sun-altitude -1",
    "--small-radius 0",
    "--small-radius 16",
    "--prominence 101",
    "--flat-below 91",
    "--min-slope 11",
    "--max-slope 5.001",
    "--min-area -1",
    "--avoid flat",
    "--avoid ridge,",
    "--avoid ridge,flat",
    "--avoid flat --avoid ridge",
    "--plot 20",
    "--plot 20x",
    "--plot 0x30",
    "--plot 20x-30",
    "--plot 20x30.001",
    "--plot 20x30x40",
    "--plots 5",
    "--plot-facing 135-225",
    "--plots 0 --plot 20x30",
    "--plots 1001 --plot 20x30",
    "--plot-facing 90 --plot 20x30",
    "--plot-facing 0-360 --plot 20x30",
    "--plot-facing 0.5-9 --plot 20x30",
    "--merge 0",
    "--merge -2",
    "--merge 101",
    "--merge 2.5",
    "--merge two",
  )
  with_tool(() => {
    result = run_command("in -o maps {wrong}")
    expect result.exit_code == 2
    expect result.stderr.contains(wrong.cut(' ').0)
    expect names_in("maps").is_empty()
  })
}

test "a repeated option other than --avoid has its last value" with scenarios {
  with_tool(() => {
    expect listed("in --max-slope 90 --max-slope 10 --min-area 700 --min-area 0") == listed("in")
  })
}
