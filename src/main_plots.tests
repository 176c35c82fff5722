// Which plots are chosen, and how they're listed.
import server/scenarios { run_command }
import ./main { expect_summary, grid_text, rows_of, saved, with_tool }
import ./options { Format }

test "the plots have the least falls, either way round" with scenarios {
  heights = grid_text(
    10.0,
    ["105", "103.5", "102.3", "101.4", "100.8", "100.4", "100.2"].map(
      height => "{height} ".repeat(7)
    ),
  )
  summary = """
    7 x 7 cells of 10 m

    landform  cells   share
    ridge         0    0.0%
    valley        0    0.0%
    slope        10   20.4%
    flat         15   30.6%
    unknown      24   49.0%
    total        49  100.0%

    1 patch from 0.00 to 10.00 degrees
    patch  cells  area m2  mean   max  row  column
    1         25     2500  4.51  7.69    2       2

    3 plots of 20 x 30 m
    plot  patch  row  column  columns  rows   fall  facing  cut m3
    1         1    5       2        3     2  0.400     180    60.0
    2         1    3       2        3     2  0.900     180   135.0
    3         1    4       5        2     3  1.000     180   106.7

    """
  with_tool(() => {
    expect_summary(heights, "--format {each(Format.all).name} --plot 20x30", summary)
    expect saved("maps/plots.csv") == """
      plot,patch,row,column,columns,rows,fall,facing,cut,west,south,east,north
      1,1,5,2,3,2,0.400,180,60.0,1010,2010,1040,2030
      2,1,3,2,3,2,0.900,180,135.0,1010,2030,1040,2050
      3,1,4,5,2,3,1.000,180,106.7,1040,2010,1060,2040

      """
  })
}

test "a plot's sides are rounded up to whole cells, and it keeps away from gaps" with scenarios {
  heights = grid_text(
    5.0,
    List.filled_by(7, y => "40 40 40 40 40 {if y == 1 { -9999 } else { 40 }} 40 40 40"),
  )
  summary = """
    9 x 7 cells of 5 m

    landform  cells   share
    ridge         0    0.0%
    valley        0    0.0%
    slope         0    0.0%
    flat         29   46.0%
    unknown      34   54.0%
    total        63  100.0%

    1 patch from 0.00 to 10.00 degrees
    patch  cells  area m2  mean   max  row  column
    1         29      725  0.00  0.00    2       2

    3 plots of 8 x 12.5 m
    plot  patch  row  column  columns  rows   fall  facing  cut m3
    1         1    2       2        3     2  0.000      -1     0.0
    2         1    4       2        3     2  0.000      -1     0.0
    3         1    4       5        3     2  0.000      -1     0.0

    """
  with_tool(
    () => expect_summary(heights, "--format {each(Format.all).name} --plot 8x12.5", summary)
  )
}

test "a side that one cell would cover takes two" with scenarios {
  heights = grid_text(0.3, List.filled(15, "12 12.02 12.04 12.06 12.08 12.1 12.12 12.14 12.16"))
  summary = """
    9 x 15 cells of 0.3 m

    landform  cells   share
    ridge         0    0.0%
    valley        0    0.0%
    slope         0    0.0%
    flat         91   67.4%
    unknown      44   32.6%
    total       135  100.0%

    1 patch from 0.00 to 10.00 degrees
    patch  cells  area m2  mean   max  row  column
    1         91     8.19  3.81  3.81    2       2

    6 plots of 2.1 x 0.3 m
    plot  patch  row  column  columns  rows   fall  facing  cut m3
    1         1    2       2        2     7  0.020     270     0.0
    2         1    2       4        2     7  0.020     270     0.0
    3         1    2       6        2     7  0.020     270     0.0
    4         1    9       2        7     2  0.120     270     0.0
    5         1   11       2        7     2  0.120     270     0.0
    6         1   13       2        7     2  0.120     270     0.0

    """
  with_tool(() => {
    expect_summary(heights, "--format {each(Format.all).name} --plot 2.1x0.3 --plots 12", summary)
    expect saved("maps/plots.csv").lines()[6]
      == "6,1,13,2,7,2,0.120,270,0.0,1000.3,2000.3,1002.4,2000.9"
  })
}

test "a side takes at least two cells once they're merged" with scenarios {
  rows = rows_of(18, 10, (x, y) => {
    centimeters = 10_000 + 10 * x + 5 * y * (30 - y)
    if (x, y) == (11, 4) { "-9999" } else { "{F64(centimeters) / 100.0}" }
  })

  summary = """
    9 x 5 cells of 20 m

    landform  cells   share
    ridge         0    0.0%
    valley        0    0.0%
    slope         8   17.8%
    flat          4    8.9%
    unknown      33   73.3%
    total        45  100.0%

    1 patch from 0.00 to 10.00 degrees
    patch  cells  area m2  mean   max  row  column
    1          9     3600  6.02  7.15    2       2

    1 plot of 20 x 50 m
    plot  patch  row  column  columns  rows   fall  facing  cut m3
    1         1    3       2        3     2  2.300     354  1140.0

    """
  with_tool(
    () => expect_summary(grid_text(10.0, rows), "--format asc --merge 2 --plot 20x50", summary)
  )
}

test "--plot-facing may pass through north, and keeps a level place" with scenarios {
  heights = grid_text(10.0, [
    "196 196.1 196.2 196.3 196.4",
    "196.8 196.9 197 197.1 197.2",
    "197.6 197.7 197.8 197.9 198",
    "198.4 198.5 198.6 198.7 198.8",
    "199.2 199.3 199.4 199.5 199.6",
    "200 200.1 200.2 200.3 200.4",
    "199.2 199.3 199.4 199.5 199.6",
    "198.4 198.5 198.6 198.7 198.8",
    "197.6 197.7 197.8 197.9 198",
    "196.8 196.9 197 197.1 197.2",
    "196 196.1 196.2 196.3 196.4",
  ])
  summary = """
    5 x 11 cells of 10 m

    landform  cells   share
    ridge         2    3.6%
    valley        0    0.0%
    slope         0    0.0%
    flat         25   45.5%
    unknown      28   50.9%
    total        55  100.0%

    1 patch from 0.00 to 10.00 degrees
    patch  cells  area m2  mean   max  row  column
    1         27     2700  4.16  4.61    2       2

    2 plots of 30 x 30 m
    plot  patch  row  column  columns  rows   fall  facing  cut m3
    1         1    5       2        3     3  1.000      -1   160.0
    2         1    2       2        3     3  1.800     353   250.0

    """
  with_tool(
    () => expect_summary(
      heights,
      "--format {each(Format.all).name} --plot 30x30 --plot-facing 315-45 --plots 3",
      summary,
    )
  )
}

test "a patch with no place is dropped" with scenarios {
  heights = grid_text(10.0, [
    "50 50 50 70 90 110 130 130.5 131 131.5 160",
    "50 50 50 70 90 110 130 130.5 131 131.5 160",
    "50 50 50 70 90 110 130 130.5 131 131.5 160",
    "50 50 50 70 90 110 130 130.5 131 131.5 160",
    "50 50 50 70 90 135 155 155.5 156 156.5 185",
    "50 50 50 70 90 160 180 180.5 181 181.5 210",
    "50 50 50 70 90 185 205 205.5 206 206.5 235",
    "50 50 50 70 90 210 230 230.5 231 231.5 260",
  ])
  summary = """
    11 x 8 cells of 10 m

    landform  cells   share
    ridge         9   10.2%
    valley       28   31.8%
    slope         9   10.2%
    flat          8    9.1%
    unknown      34   38.6%
    total        88  100.0%

    1 patch from 0.00 to 10.00 degrees
    patch  cells  area m2  mean   max  row  column
    1          4      400  2.86  2.86    2       8

    1 plot of 20 x 20 m
    plot  patch  row  column  columns  rows   fall  facing  cut m3
    1         1    2       8        2     2  0.500     270    50.0

    """
  with_tool(() => {
    expect_summary(heights, "--format {each(Format.all).name} --plot 20x20", summary)
    expect saved("maps/patches.csv").lines().size == 2
  })
}

test "finding no plot is a success" with scenarios {
  heights = grid_text(1.0, List.filled(7, "85 90 95 100 95 90 85"))
  summary = """
    7 x 7 cells of 1 m

    landform  cells   share
    ridge        11   22.4%
    valley        0    0.0%
    slope        14   28.6%
    flat          0    0.0%
    unknown      24   49.0%
    total        49  100.0%

    0 patches from 0.00 to 10.00 degrees

    0 plots of 1 x 1 m

    """
  with_tool(() => {
    expect_summary(
      heights,
      "--format {each(Format.all).name} --avoid ridge,valley --plot 1x1",
      summary,
    )
    expect saved("maps/plots.csv").lines().size == 1
  })
}

test "the summary shows the first ten plots" with scenarios {
  heights = grid_text(0.3, List.filled(30, "12 12.02 12.04 12.06 12.08 12.1 12.12 12.14 12.16"))
  with_tool(() => {
    summary = run_command("- -o maps --plot 2.1x0.3 --plots 12", input: heights).stdout
    expect summary.contains("\n12 plots of ")
    expect summary.ends_with("""
      9         1   16       6        2     7  0.020     270     0.0
      10        1   23       2        2     7  0.020     270     0.0
      and 2 more in plots.csv

      """)
    expect saved("maps/plots.csv").lines()[12]
      == "12,1,23,6,2,7,0.020,270,0.0,1001.5,2000.3,1002.1,2002.4"
    expect run_command("- -o maps --plot 2.1x0.3", input: heights).stdout.contains("\n10 plots of ")
  })
}

test "plots fill a patch if there's room for fewer than were asked for" with scenarios {
  heights = grid_text(5.0, [
    "30 30.01 30.04 30.09 30.16 30.25 30.36 30.49 30.64 30.81",
    "30.1 30.11 30.14 30.19 30.26 30.35 30.46 30.59 30.74 30.91",
    "30.2 30.21 30.24 30.29 30.36 30.45 30.56 30.69 30.84 31.01",
    "30.3 30.31 30.34 30.39 30.46 30.55 30.66 30.79 30.94 31.11",
    "30.4 30.41 30.44 30.49 30.56 30.65 30.76 30.89 31.04 31.21",
    "30.5 30.51 30.54 30.59 30.66 30.75 30.86 30.99 31.14 31.31",
    "30.6 30.61 30.64 30.69 30.76 30.85 30.96 31.09 31.24 31.41",
    "30.7 30.71 30.74 30.79 30.86 30.95 31.06 31.19 31.34 31.51",
  ])
  summary = """
    10 x 8 cells of 5 m

    landform  cells   share
    ridge         0    0.0%
    valley        0    0.0%
    slope         0    0.0%
    flat         48   60.0%
    unknown      32   40.0%
    total        80  100.0%

    1 patch from 0.00 to 10.00 degrees
    patch  cells  area m2  mean   max  row  column
    1         48     1200  1.59  2.16    2       2

    12 plots of 10 x 10 m
    plot  patch  row  column  columns  rows   fall  facing  cut m3
    1         1    2       2        2     2  0.130     343     2.5
    2         1    4       2        2     2  0.130     343     2.5
    3         1    6       2        2     2  0.130     343     2.5
    4         1    2       4        2     2  0.170     325     2.5
    5         1    4       4        2     2  0.170     325     2.5
    6         1    6       4        2     2  0.170     325     2.5
    7         1    2       6        2     2  0.210     312     2.8
    8         1    4       6        2     2  0.210     312     2.8
    9         1    6       6        2     2  0.210     312     2.8
    10        1    2       8        2     2  0.250     304     3.8
    and 2 more in plots.csv

    """
  with_tool(() => expect_summary(heights, "--plot 10x10 --plots 20", summary))
}
