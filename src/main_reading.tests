// Which grids are read, and which are refused as damaged.
import random
import sim
import server/scenarios { run_command, write_file }
import ./main {
  expect_summary, grid_text, listed, names_in, refusal, slope_ending_in, terrace, with_tool,
}

test "a grid gives the same table in GDAL's layout" with scenarios {
  top = """
    ncols        10
    nrows        5
    xllcorner    1000.000000000000
    yllcorner    2000.000000000000
    cellsize     10.000000000000
    NODATA_value  -3.4028234663852885981e+38

    """
  rest = " 0.10000000149011611938".repeat(4)
    + " 10.100000381469726562"
    + " 20.100000381469726562".repeat(4)
    + "\r\n"
  sample = top + " -3.4028234663852885981e+38{rest}" + " 0.10000000149011611938{rest}".repeat(4)
  with_tool(() => { expect listed("-", sample) == listed("in") })
}

test "a header needs just three lines, in any order, and nan is missing without one"
    with scenarios {
  heights = """
    CELLSIZE 10
    NROWS 6
    NCOLS 8
    250 250.6 251.2 251.8 252.4 253 253.6 254.2
    250.1 250.7 251.3 251.9 252.5 nan 253.7 254.3
    250.4 251 251.6 252.2 252.8 253.4 254 254.6
    250.9 251.5 252.1 252.7 253.3 253.9 254.5 255.1
    251.6 252.2 252.8 253.4 254 254.6 255.2 255.8
    252.5 253.1 253.7 254.3 254.9 255.5 256.1 256.7

    """
  summary = """
    8 x 6 cells of 10 m

    landform  cells   share
    ridge         0    0.0%
    valley        0    0.0%
    slope         6   12.5%
    flat         12   25.0%
    unknown      30   62.5%
    total        48  100.0%

    1 patch from 0.00 to 10.00 degrees
    patch  cells  area m2  mean   max  row  column
    1         18     1800  4.81  5.71    2       2

    """
  with_tool(() => expect_summary(heights, "", summary))
}

test "a grid that's rewritten during a run is read as it was, or as it is" with scenarios {
  rewritten = each("ncols 3\nnrows 3\ncellsize 1\n1 1 1 1 1 1 1 1 1", terrace.replace("20", "700"))
  operation = each(1..=30)
  with_tool(() => {
    (before, after) = (run_command("in -o old"), run_command("- -o new", input: rewritten))
    (found, _) = sim.pause_at_file_operation(
      operation,
      1m,
      () => run_command("in -o maps"),
      _ => write_file("in", rewritten),
    )

    expect found == before or found == after
    if operation == 1 { expect found == after }
    if operation == 30 { expect found == before }  // So every read was tried.
  })
}

test "damage is reported ahead of a merge that's too large" with scenarios {
  with_tool(() => {
    expect run_command("- -o maps --merge 9", input: slope_ending_in(""))
      == refusal(1, "the header promises 25 heights, but the file has 24")
    expect names_in("maps").is_empty()
  })
}

test "a void whose marker the header doesn't give is refused" with scenarios {
  heights = grid_text(10.0, [
    "400 401 402 403 404 405 406 407 408 409",
    "400.5 401.5 402.5 403.5 404.5 405.5 406.5 407.5 408.5 409.5",
    "401 402 -32768 -32768 -32768 -32768 -32768 408 409 410",
    "401.5 402.5 -32768 -32768 -32768 -32768 -32768 408.5 409.5 410.5",
    "402 403 -32768 -32768 -32768 -32768 -32768 409 410 411",
    "402.5 403.5 -32768 -32768 -32768 -32768 -32768 409.5 410.5 411.5",
    "403 404 -32768 -32768 -32768 -32768 -32768 410 411 412",
    "403.5 404.5 405.5 406.5 407.5 408.5 409.5 410.5 411.5 412.5",
    "404 405 406 407 408 409 410 411 412 413",
  ])
  message = "the heights run from -32768 m to 413 m, which is over 30 km, "
    + "so NODATA_value may be missing or wrong"
  with_tool(() => {
    expect run_command("- -o maps --format asc --plot 20x30", input: heights) == refusal(1, message)
    expect names_in("maps").is_empty()
  })
}

test "heights may be exactly 30 km apart, and a declared marker isn't one of them" with scenarios {
  heights = "NODATA_value -32768\n" + grid_text(10.0, [
    "-32768 401 402 403 404 405 406 22000",
    "400 401 402 403 404 405 406 407",
    "400 401 402 403 404 405 406 407",
    "400 401 402 403 404 405 406 407",
    "400 401 402 403 404 405 406 -8000",
  ])
  summary = """
    8 x 5 cells of 10 m

    landform  cells   share
    ridge         1    2.5%
    valley        2    5.0%
    slope        14   35.0%
    flat          0    0.0%
    unknown      23   57.5%
    total        40  100.0%

    1 patch from 0.00 to 10.00 degrees
    patch  cells  area m2  mean   max  row  column
    1         15     1500  5.71  5.71    2       3

    """
  with_tool(() => expect_summary(heights, "--format asc", summary))
}

test "a cell that merging drops counts toward the 30 km" with scenarios {
  message = "the heights run from 400 m to 30400.001 m, which is over 30 km, "
    + "so NODATA_value may be missing or wrong"
  with_tool(() => {
    expect run_command("- -o maps --merge 2", input: slope_ending_in("30400.001"))
      == refusal(1, message)
    expect names_in("maps").is_empty()
  })
}

test "a grid is refused just when its known heights are over 30 km apart, wherever those are" (
  seed: u32,
) with scenarios {
  var rng = random.new(u64(seed))
  lowest = rng.below(200_000_000) - 150_000_000
  spread = [30_000_000, 30_000_001, 1 + rng.below(99_000_000)][rng.below(3)]

  // Most merges drop the last row and column, and a gap hides the rest of its block.
  var words = List.filled_by(7 * 5, _ => {
    if rng.below(4) == 0 { "nan" } else { "{lowest + rng.below(spread)}e-3" }
  })

  (words[0], words[1]) = ("{lowest}e-3", "{lowest + spread}e-3")
  rng.shuffle(edit words)
  heights = "NODATA_value nan\n" + grid_text(10.0, words.chunks(7).map(row => row.join(" ")))
  with_tool(() => {
    result = run_command("- -o maps --merge {1 + rng.below(5)}", input: heights)
    is_refused = spread > 30_000_000
    expect result.exit_code == Int(is_refused) and names_in("maps").is_empty() == is_refused
    (low, high) = (F64(lowest) / 1000.0, F64(lowest + spread) / 1000.0)
    expect result.stderr.contains("from {low} m to {high} m") == is_refused
  })
}
