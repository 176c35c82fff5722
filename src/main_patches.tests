// Which patches are listed, and their measures.
import server/scenarios
import ./main { expect_summary, grid_text, listed, with_tool }

test "both slope limits and the least area are allowed themselves" with scenarios {
  with_tool(() => {
    expect listed("in --min-slope 45 --max-slope 45")
      == ["1,3,300,45.00,45.00,2,6,1050,2010,1060,2040"]
    expect listed("in --min-slope 26.58 --max-slope 44.99").is_empty()
    expect listed("in --max-slope 90") == ["1,23,2300,12.80,45.00,2,3,1010,2010,1090,2040"]
    expect listed("in --min-area 600").size == 2
    expect listed("in --min-area 600.01").size == 1
    expect listed("in --min-area 1e300").is_empty()
    expect listed("- --min-area 0.49", "ncols 3\nnrows 3\ncellsize 0.7\n1 1 1 1 1 1 1 1 1")
      == ["1,1,0.49,0.00,0.00,2,2,0.7,0.7,1.4,1.4"]
  })
}

test "a patch's mean steepness is rounded to the nearest" with scenarios {
  // Its cells are of 26.57, 45 and 26.57 degrees, or else 26.57 and 45.
  with_tool(() => {
    expect listed("in --min-slope 20 --max-slope 45")[0].starts_with("1,9,900,32.71,45.00,")
    expect listed(
      "- --max-slope 45",
      "ncols 4\nnrows 3\ncellsize 10\n" + "0 0 10 20\n".repeat(3),
    )[0].starts_with("1,2,200,35.79,45.00,")
  })
}

test "the summary shows the first ten patches" with scenarios {
  row = "60 61 62 61 60 61.1 62.2 61.1 60 61.2 62.4 61.2 60 61.3 62.6 61.3 "
    + "60 61.4 62.8 61.4 60 61.5 63 61.5 60 61.6"
  summary = """
    26 x 4 cells of 10 m

    landform  cells   share
    ridge        12   11.5%
    valley       12   11.5%
    slope        24   23.1%
    flat          0    0.0%
    unknown      56   53.8%
    total       104  100.0%

    12 patches from 3.00 to 12.50 degrees
    patch  cells  area m2  mean   max  row  column
    1          2      200  5.71  5.71    2       2
    2          2      200  5.71  5.71    2       4
    3          2      200  6.28  6.28    2       6
    4          2      200  6.28  6.28    2       8
    5          2      200  6.84  6.84    2      10
    6          2      200  6.84  6.84    2      12
    7          2      200  7.41  7.41    2      14
    8          2      200  7.41  7.41    2      16
    9          2      200  7.97  7.97    2      18
    10         2      200  7.97  7.97    2      20
    and 2 more in patches.csv

    """
  heights = grid_text(10.0, List.filled(4, row))
  with_tool(() => expect_summary(heights, "--min-slope 3 --max-slope 12.5", summary))
}
