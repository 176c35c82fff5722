// --avoid keeps the landforms that it names out of patches and plots, and its repeats add up.
import server/scenarios { run_command }
import ./main { expect_summary, grid_text, listed, saved, with_tool }
import ./options { Format }

// A plain with a ditch and a bank, which both run north.
fn ditch_and_bank() -> Text { grid_text(10.0, List.filled(3, "0 0 0 -1.1 0 0 0 1.1 0 0")) }

test "an avoided landform splits a patch, before its area is judged" with scenarios {
  (options, cells) = each(
    ("", "8"),
    ("--avoid valley", "5 2"),
    ("--avoid ridge", "6 1"),
    ("--avoid ridge,valley", "3 2 1"),
    ("--avoid valley,ridge --min-area 200", "3 2"),
  )
  with_tool(() => {
    found = listed("- {options}", ditch_and_bank()).map(line => "{line.split(',').list()[1]}")
    expect found.join(" ") == cells
  })
}

type Named = ridge | valley
type Listed = List<Named> where 1 <= it.size <= 3
type Repeats = List<Listed> where it.size <= 4

test "patches leave out just the landforms that any --avoid names" (repeats: Repeats)
    with scenarios {
  heights = ditch_and_bank()
  options = repeats.map(names => " --avoid {names.map(each => each.name).join(",")}").join("")
  (valley, ridge) =
    (repeats.any(names => names.has(:valley)), repeats.any(names => names.has(:ridge)))
  with_tool(() => {
    expect run_command("- -o maps --format asc{options}", input: heights).exit_code == 0
    expect saved("maps/landform.asc").lines()[7] == "-9999 4 4 2 4 4 4 1 4 -9999"
    left_out = saved("maps/patches.asc").lines()[7].words().map(word => word == "0")
    expect left_out == List.filled_by(10, x => (valley and x == 3) or (ridge and x == 7))
  })
}

test "a second --avoid adds to the first" with scenarios {
  heights = grid_text(10.0, [
    "80.1 80.1 80.1 82.6 80.1 80.1 80.1 80.1 77.6 80.1 80.1 80.1 80.1",
    "79.9 79.9 79.9 82.4 79.9 79.9 79.9 79.9 77.4 79.9 79.9 79.9 79.9",
    "79.7 79.7 79.7 82.2 79.7 79.7 79.7 79.7 77.2 79.7 79.7 79.7 79.7",
    "79.5 79.5 79.5 82 79.5 79.5 79.5 79.5 77 79.5 79.5 79.5 79.5",
    "79.3 79.3 79.3 81.8 79.3 79.3 79.3 79.3 76.8 79.3 79.3 79.3 79.3",
  ])
  summary = """
    13 x 5 cells of 10 m

    landform  cells   share
    ridge         7   10.8%
    valley        7   10.8%
    slope         4    6.2%
    flat         15   23.1%
    unknown      32   49.2%
    total        65  100.0%

    3 patches from 0.00 to 10.00 degrees
    patch  cells  area m2  mean   max  row  column
    1          8      800  2.67  7.21    2       6
    2          7      700  2.02  7.21    2      11
    3          4      400  2.67  7.21    2       2

    """
  with_tool(() => expect_summary(heights, "--format asc --avoid ridge --avoid valley", summary))
}

test "--avoid may name a landform twice, and goes by the prominence that was asked for"
    with scenarios {
  heights = grid_text(10.0, [
    "80.1 80.1 80.1 80.1 80.7 80.1 80.1 80.1 80.1 80.1 80.1",
    "79.8 79.8 79.8 79.8 80.4 79.8 79.8 79.8 79.8 79.8 79.8",
    "79.5 79.5 79.5 79.5 80.1 79.5 79.5 79.5 79.5 79.5 79.5",
    "79.2 79.2 79.2 79.2 79.8 79.2 79.2 79.2 79.2 79.2 79.2",
    "78.9 78.9 78.9 78.9 79.5 78.9 78.9 78.9 78.9 78.9 78.9",
  ])
  summary = """
    11 x 5 cells of 10 m

    landform  cells   share
    ridge         3    5.5%
    valley        4    7.3%
    slope         2    3.6%
    flat         18   32.7%
    unknown      28   50.9%
    total        55  100.0%

    2 patches from 0.00 to 8.00 degrees
    patch  cells  area m2  mean   max  row  column
    1         15     1500  1.86  2.43    2       6
    2          9      900  1.96  2.43    2       2

    """
  options = "--prominence 1.5 --flat-below 2 --max-slope 1 --max-slope 8 --avoid ridge,ridge"
  with_tool(() => expect_summary(heights, options, summary))
}

test "plots keep out of an avoided valley" with scenarios {
  heights = grid_text(10.0, [
    "80 80 80 80 80 77.5 80 80 80 80 80",
    "79.8 79.8 79.8 79.8 79.8 77.3 79.8 79.8 79.8 79.8 79.8",
    "79.6 79.6 79.6 79.6 79.6 77.1 79.6 79.6 79.6 79.6 79.6",
    "79.4 79.4 79.4 79.4 79.4 76.9 79.4 79.4 79.4 79.4 79.4",
    "79.2 79.2 79.2 79.2 79.2 76.7 79.2 79.2 79.2 79.2 79.2",
    "79 79 79 79 79 76.5 79 79 79 79 79",
  ])
  summary = """
    11 x 6 cells of 10 m

    landform  cells   share
    ridge         4    6.1%
    valley        4    6.1%
    slope         4    6.1%
    flat         24   36.4%
    unknown      30   45.5%
    total        66  100.0%

    2 patches from 0.00 to 10.00 degrees
    patch  cells  area m2  mean   max  row  column
    1         16     1600  2.67  7.21    2       2
    2         16     1600  2.67  7.21    2       7

    4 plots of 20 x 40 m
    plot  patch  row  column  columns  rows   fall  facing  cut m3
    1         1    2       2        4     2  0.200     180    40.0
    2         2    2       7        4     2  0.200     180    40.0
    3         1    4       2        4     2  0.200     180    40.0
    4         2    4       7        4     2  0.200     180    40.0

    """
  with_tool(
    () => expect_summary(
      heights,
      "--format {each(Format.all).name} --plot 20x40 --avoid valley",
      summary,
    )
  )
}
