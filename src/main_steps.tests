// A ridge or a valley has to be more than the grid's step from its average, and any height that was
// read counts toward that step.
import server/scenarios { run_command }
import ./main { expect_summary, grid_text, with_tool }

test "a cell that's more than a step above its average is still a ridge" with scenarios {
  heights = grid_text(0.1, [
    "20 20 20 20 20 20 20 20 20",
    "20 20.7 20 20 20 20 20 20 20",
    "20 20 20.2 20 20 20 20.2 20 20",
    "20 20 20 20 20 20 20 20.6 20",
    "20 20 20 20 20 20 20 20 20",
  ])
  summary = """
    9 x 5 cells of 0.1 m

    landform  cells   share
    ridge         3    6.7%
    valley        0    0.0%
    slope        15   33.3%
    flat          3    6.7%
    unknown      24   53.3%
    total        45  100.0%

    1 patch from 0.00 to 10.00 degrees
    patch  cells  area m2  mean   max  row  column
    1          3     0.03  0.00  0.00    2       5

    """
  with_tool(
    () => expect_summary(heights, "--format asc --small-radius 1 --large-radius 1", summary)
  )
}

test "the cells that merging drops count toward the step" with scenarios {
  // The middle block is a meter high, and so is 8/9 of a meter above its average.
  (last, ridges) = each(("0", 0), ("0.5", 1))
  rows = List.filled_by(6, y => if y / 2 == 1 { "0 0 1 1 0 0 0" } else { "0 0 0 0 0 0 {last}" })
  with_tool(() => {
    summary = run_command("- -o maps --merge 2", input: grid_text(1.0, rows)).stdout
    expect summary.contains("\nridge         {ridges} ")
  })
}

test "a finer height in a column that merging drops makes a low knoll a ridge" with scenarios {
  heights = grid_text(1.0, [
    "10 10 10 10 10 10 10",
    "10 10 10 10 10 10 10",
    "10 10 11 11 10 10 10",
    "10 10 11 11 10 10 10",
    "10 10 10 10 10 10 10",
    "10 10 10 10 10 10 10.5",
  ])
  summary = """
    3 x 3 cells of 2 m

    landform  cells   share
    ridge         1   11.1%
    valley        0    0.0%
    slope         0    0.0%
    flat          0    0.0%
    unknown       8   88.9%
    total         9  100.0%

    1 patch from 0.00 to 10.00 degrees
    patch  cells  area m2  mean   max  row  column
    1          1        4  0.00  0.00    2       2

    """
  with_tool(() => expect_summary(heights, "--merge 2", summary))
}
