// --merge averages blocks of cells, and moves nothing on the map.
import server/scenarios { run_command }
import ./main {
  expect_summary, file_names, grid_text, names_in, refusal, rows_of, saved, with_tool,
}

// An even slope, under roughness that cancels out in each block of 2 by 2.
fn rough_slope() -> Text {
  grid_text(1.0, [
    "50.3 49.7 50 50 50 50 49.7 50.3 50.3 49.7 50 50",
    "49.95 49.95 49.65 50.25 50.25 49.65 49.95 49.95 49.95 49.95 49.65 50.25",
    "50.2 49.6 49.9 49.9 49.9 49.9 49.6 50.2 50.2 49.6 49.9 49.9",
    "49.85 49.85 49.55 50.15 50.15 49.55 49.85 49.85 49.85 49.85 49.55 50.15",
    "50.1 49.5 49.8 49.8 49.8 49.8 49.5 50.1 50.1 49.5 49.8 49.8",
    "49.75 49.75 49.45 50.05 50.05 49.45 49.75 49.75 49.75 49.75 49.45 50.05",
    "50 49.4 49.7 49.7 49.7 49.7 49.4 50 50 49.4 49.7 49.7",
    "49.65 49.65 49.35 49.95 49.95 49.35 49.65 49.65 49.65 49.65 49.35 49.95",
    "49.9 49.3 49.6 49.6 49.6 49.6 49.3 49.9 49.9 49.3 49.6 49.6",
    "49.55 49.55 49.25 49.85 49.85 49.25 49.55 49.55 49.55 49.55 49.25 49.85",
  ])
}

test "merging finds the ground that roughness hides" with scenarios {
  fine = """
    12 x 10 cells of 1 m

    landform  cells   share
    ridge        16   13.3%
    valley       28   23.3%
    slope        36   30.0%
    flat          0    0.0%
    unknown      40   33.3%
    total       120  100.0%

    0 patches from 0.00 to 6.00 degrees

    0 plots of 4 x 6 m

    """
  merged = """
    6 x 5 cells of 2 m

    landform  cells   share
    ridge         0    0.0%
    valley        0    0.0%
    slope         0    0.0%
    flat         12   40.0%
    unknown      18   60.0%
    total        30  100.0%

    1 patch from 0.00 to 6.00 degrees
    patch  cells  area m2  mean   max  row  column
    1         12       48  2.86  2.86    2       2

    1 plot of 4 x 6 m
    plot  patch  row  column  columns  rows   fall  facing  cut m3
    1         1    2       2        3     2  0.100     180     0.6

    """
  with_tool(() => {
    expect_summary(rough_slope(), "--format asc --merge 1 --max-slope 6 --plot 4x6", fine)
    expect_summary(rough_slope(), "--format asc --merge 2 --max-slope 6 --plot 4x6", merged)
  })
}

test "the rows and columns that are left over are dropped, and nothing moves" with scenarios {
  by_corner = grid_text(2.0, [
    "100 100.1 100.2 100.3 100.4 100.5 100.6 100.7 100.8 100.9 101 101.1 300",
    "100.02 100.12 100.22 100.32 100.42 100.52 100.62 100.72 100.82 100.92 101.02 101.12 300",
    "100.08 100.18 100.28 100.38 100.48 100.58 100.68 100.78 100.88 100.98 101.08 101.18 300",
    "100.18 100.28 100.38 100.48 100.58 100.68 100.78 100.88 100.98 101.08 101.18 101.28 300",
    "100.32 100.42 100.52 100.62 100.72 100.82 100.92 101.02 101.12 101.22 101.32 101.42 300",
    "100.5 100.6 100.7 100.8 100.9 101 101.1 101.2 101.3 101.4 101.5 101.6 300",
    "100.72 100.82 100.92 101.02 101.12 101.22 101.32 101.42 101.52 101.62 101.72 101.82 300",
    "100.98 101.08 101.18 101.28 101.38 101.48 101.58 101.68 101.78 101.88 101.98 102.08 300",
    "101.28 101.38 101.48 101.58 101.68 101.78 101.88 101.98 102.08 102.18 102.28 102.38 300",
    "101.62 101.72 101.82 101.92 102.02 102.12 102.22 102.32 102.42 102.52 102.62 102.72 300",
    "102 102.1 102.2 102.3 102.4 102.5 102.6 102.7 102.8 102.9 103 103.1 300",
    "102.42 102.52 102.62 102.72 102.82 102.92 103.02 103.12 103.22 103.32 103.42 103.52 300",
    "300 300 300 300 300 300 300 300 300 300 300 300 300",
    "300 300 300 300 300 300 300 300 300 300 300 300 300",
  ])
  by_center = by_corner.replace("corner 1000", "center 1001").replace("corner 2000", "center 2001")
  (heights, origin) = each(
    (by_corner, "xllcorner 1000\nyllcorner 2004"),
    (by_center, "xllcenter 1003\nyllcenter 2007"),
  )
  summary = """
    4 x 4 cells of 6 m

    landform  cells   share
    ridge         0    0.0%
    valley        0    0.0%
    slope         4   25.0%
    flat          0    0.0%
    unknown      12   75.0%
    total        16  100.0%

    1 patch from 0.00 to 10.00 degrees
    patch  cells  area m2  mean   max  row  column
    1          4      144  6.93  8.46    2       2

    1 plot of 6 x 12 m
    plot  patch  row  column  columns  rows   fall  facing  cut m3
    1         1    2       2        2     2  0.960     336    23.8

    """
  with_tool(() => {
    expect_summary(heights, "--format asc --merge 3 --plot 6x12", summary)
    expect saved("maps/plots.csv").lines()[1] == "1,1,2,2,2,2,0.960,336,23.8,1006,2010,1018,2022"
    expect saved("maps/patches.csv").lines()[1] == "1,4,144,6.93,8.46,2,2,1006,2010,1018,2022"
    for name in file_names(:asc, with_plots: true).filter(file => file.ends_with(".asc")) {
      expect saved("maps/{name}").starts_with("ncols 4\nnrows 4\n{origin}\ncellsize 6\n")
    }
  })
}

test "three cells of 0.1 m make exactly 0.3 m" with scenarios {
  heights = grid_text(0.1, rows_of(15, 12, (x, _) => "12.{(4 * x).zero_pad(3)}"))
  summary = """
    5 x 4 cells of 0.3 m

    landform  cells   share
    ridge         0    0.0%
    valley        0    0.0%
    slope         0    0.0%
    flat          6   30.0%
    unknown      14   70.0%
    total        20  100.0%

    1 patch from 0.00 to 10.00 degrees
    patch  cells  area m2  mean   max  row  column
    1          6     0.54  2.29  2.29    2       2

    1 plot of 0.9 x 0.3 m
    plot  patch  row  column  columns  rows   fall  facing  cut m3
    1         1    2       2        3     2  0.024     270     0.0

    """
  with_tool(() => expect_summary(heights, "--format asc --merge 3 --plot 0.9x0.3", summary))
}

test "a block's mean is kept to the millimeter, and a half rounds up" with scenarios {
  heights = grid_text(0.5, [
    "20 20 20 20 20 20 20 20 20 20",
    "20 20 20 20 20 20 20 20 20 20",
    "20 20 20.001 20 20.001 20.001 20.001 20.001 20 20",
    "20 20 20 20 20 20 20.001 20 20 20",
    "20 20 20.001 20 20.001 20.001 20.001 20.001 20 20",
    "20 20 20 20 20 20 20.001 20 20 20",
    "20 20 20 20 20 20 20 20 20 20",
    "20 20 20 20 20 20 20 20 20 20",
  ])
  summary = """
    5 x 4 cells of 1 m

    landform  cells   share
    ridge         0    0.0%
    valley        0    0.0%
    slope         0    0.0%
    flat          6   30.0%
    unknown      14   70.0%
    total        20  100.0%

    1 patch from 0.00 to 10.00 degrees
    patch  cells  area m2  mean   max  row  column
    1          6        6  0.03  0.03    2       2

    1 plot of 1 x 2 m
    plot  patch  row  column  columns  rows   fall  facing  cut m3
    1         1    2       3        2     2  0.000      -1     0.0

    """
  with_tool(() => expect_summary(heights, "--format asc --merge 2 --plot 1x2 --plots 1", summary))
}

test "radii are in merged cells, and areas still in square meters" with scenarios {
  row = "194.05 194.75 195.45 196.15 196.85 197.55 198.25 198.95 199.65 "
    + "199.65 198.95 198.25 197.55 196.85 196.15 195.45 194.75 194.05"
  summary = """
    9 x 5 cells of 10 m

    landform  cells   share
    ridge         3    6.7%
    valley        0    0.0%
    slope        18   40.0%
    flat          0    0.0%
    unknown      24   53.3%
    total        45  100.0%

    2 patches from 0.00 to 10.00 degrees
    patch  cells  area m2  mean   max  row  column
    1          9      900  7.64  7.97    2       2
    2          9      900  7.64  7.97    2       6

    """
  options = "--format asc --merge 2 --small-radius 1 --large-radius 2 --avoid ridge --min-area 900"
  with_tool(() => expect_summary(grid_text(5.0, List.filled(10, row)), options, summary))
}

test "a merge that doesn't fit the grid is refused, and so is damage that it would drop"
    with scenarios {
  with_tool(() => {
    expect run_command("- -o maps --merge 11", input: rough_slope())
      == refusal(2, "--merge 11 is more than the grid's rows or columns")
    expect run_command("- -o maps --merge 2", input: grid_text(500_000.5, ["1 1", "1 1"]))
      == refusal(2, "--merge 2 would make a cell over 1,000 km wide")
    expect run_command("- -o maps --merge {each(2, 3)}", input: grid_text(1.0, ["1 1 1", "1 1 x"]))
      == refusal(1, "row 2, column 3 isn't a number")
    expect names_in("maps").is_empty()
  })
}
