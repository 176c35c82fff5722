// An even hillside has no ridge or valley, and its plots aren't taken for level.
import random
import server/scenarios { run_command }
import ./main { expect_summary, grid_text, raised_text, rows_of, saved, with_tool }
import ./terrains

type Rounding = down | half_up | half_even

// Returns the multiple of `unit` that a survey would give for a height.
fn Rounding.of(self, exact: Int, unit: Int) -> Int {
  unit * match self {
    :down => exact.floor_div(unit)
    :half_up => (exact + unit / 2).floor_div(unit)
    :half_even => exact.mul_div(1, unit, :half_even) else panic("it fits")
  }
}

test "an even hillside has no ridge or valley, however it's rounded, raised or merged" (
  seed: u32,
  rounding: Rounding,
) with scenarios {
  var rng = random.new(u64(seed))

  // Heights are in tenths of a millimeter, and a slope in tenths of a unit often makes ties.
  unit = 10.pow(1 + rng.below(4))
  fineness = [1, unit / 10][rng.below(2)]
  [base, east, south] = List.filled_by(
    3,
    _ => (rng.below(4 * unit) - 2 * unit) / fineness * fineness,
  ) else panic("there are three")
  gap = (rng.below(31), rng.below(29))
  hillside = terrains.of(31, 29, 1.0, (x, y) => {
    if (x, y) == gap { none } else { rounding.of(base + x * east + y * south, unit) }
  })

  small = 1 + rng.below(3)
  options = "--format asc --prominence {[0, 5][rng.below(2)]} --merge {1 + rng.below(3)} "
    + "--small-radius {small} --large-radius {small + rng.below(9)}"
  heights = raised_text(hillside, rng.below(2_000_000) - 1_000_000)
  with_tool(() => {
    expect run_command("- -o maps {options}", input: heights).exit_code == 0
    codes = saved("maps/landform.asc").lines()[6..].join(" ")
    expect codes.words().any(code => code != "-9999")
    expect codes.words().all(code => code != "1" and code != "2")
  })
}

test "a hillside in steps of whole meters has no ridge or valley" with scenarios {
  heights = grid_text(2.0, [
    "100.25 100.25 100.25 100.25 101.25 101.25 101.25 101.25 101.25 101.25 101.25 102.25",
    "100.25 100.25 100.25 100.25 101.25 101.25 101.25 101.25 101.25 101.25 101.25 102.25",
    "100.25 100.25 100.25 101.25 101.25 101.25 101.25 101.25 101.25 101.25 102.25 102.25",
    "100.25 100.25 100.25 101.25 101.25 101.25 101.25 101.25 101.25 101.25 102.25 102.25",
    "100.25 100.25 100.25 101.25 101.25 101.25 101.25 101.25 101.25 101.25 102.25 102.25",
    "100.25 100.25 101.25 101.25 101.25 101.25 101.25 101.25 101.25 102.25 102.25 102.25",
    "100.25 100.25 101.25 101.25 101.25 101.25 101.25 101.25 101.25 102.25 102.25 102.25",
    "100.25 100.25 101.25 101.25 101.25 101.25 101.25 101.25 101.25 102.25 102.25 102.25",
    "100.25 101.25 101.25 101.25 101.25 101.25 101.25 101.25 102.25 102.25 102.25 102.25",
    "100.25 101.25 101.25 101.25 101.25 101.25 101.25 101.25 102.25 102.25 102.25 102.25",
  ])
  summary = """
    12 x 10 cells of 2 m

    landform  cells   share
    ridge         0    0.0%
    valley        0    0.0%
    slope        40   33.3%
    flat         40   33.3%
    unknown      40   33.3%
    total       120  100.0%

    3 patches from 0.00 to 10.00 degrees
    patch  cells  area m2  mean   max  row  column
    1         40      160  0.76  5.05    2       6
    2          5       20  2.02  5.05    2       2
    3          5       20  2.02  5.05    6      11

    """
  with_tool(() => expect_summary(heights, "--format asc", summary))
}

test "a merged hillside is still even, though it has gaps and is rounded twice" (
  east: i8,
  south: i8,
  gap: u8,
  choice: u8,
) with scenarios {
  hillside = terrains.of(31, 29, 1.0, (x, y) => {
    if (31 * y + x) % 400 == gap { none } else { x * east + y * south }
  })

  with_tool(() => {
    options = "--format asc --prominence 0 --small-radius 1 --merge {2 + choice % 3}"
    expect run_command("- -o maps {options}", input: raised_text(hillside, 0)).exit_code == 0
    codes = saved("maps/landform.asc").lines()[6..].join(" ")
    expect codes.contains("4") and codes.words().all(code => code == "4" or code == "-9999")
  })
}

test "a merged grid keeps the step that it was read with" with scenarios {
  heights = grid_text(1.0, [
    "100 100 100 100 100 100 100 100 101 101 101 101 101 101 101 101 101 101 101 101",
    "100 100 100 100 100 100 100 101 101 101 101 101 101 101 101 101 101 101 101 101",
    "100 100 100 100 100 100 100 101 101 101 101 101 101 101 101 101 101 101 101 101",
    "100 100 100 100 100 100 100 101 101 101 101 101 101 101 101 101 101 101 101 101",
    "100 100 100 100 100 100 101 101 101 101 101 101 101 101 101 101 101 101 101 101",
    "100 100 100 100 100 100 101 101 101 101 101 101 101 101 101 101 101 101 101 101",
    "100 100 100 100 100 100 101 101 101 101 101 101 101 101 101 101 101 101 101 101",
    "100 100 100 100 100 101 101 101 101 101 101 101 101 101 101 101 101 101 101 102",
    "100 100 100 100 100 101 101 101 101 101 101 101 101 101 101 101 101 101 101 102",
    "100 100 100 100 100 101 101 101 101 101 101 101 101 101 101 101 101 101 101 102",
    "100 100 100 100 101 101 101 101 101 101 101 101 101 101 101 101 101 101 102 102",
    "100 100 100 100 101 101 101 101 101 101 101 101 101 101 101 101 101 101 102 102",
    "100 100 100 100 101 101 101 101 101 101 101 101 101 101 101 101 101 101 102 102",
    "100 100 100 101 101 101 101 101 101 101 101 101 101 101 101 101 101 102 102 102",
  ])
  summary = """
    10 x 7 cells of 2 m

    landform  cells   share
    ridge         0    0.0%
    valley        0    0.0%
    slope        14   20.0%
    flat         26   37.1%
    unknown      30   42.9%
    total        70  100.0%

    2 patches from 0.00 to 10.00 degrees
    patch  cells  area m2  mean   max  row  column
    1         26      104  1.29  8.43    2       5
    2          5       20  4.43  8.43    2       2

    """
  with_tool(() => expect_summary(heights, "--format asc --merge 2", summary))
}

test "every plot on an even hillside has its fall and its facing, however small or merged" (
  east: i8,
  south: i8,
  width: u8,
  depth: u8,
  choice: u8,
) with scenarios {
  // The rises are in centimeters for each meter.
  rows = rows_of(18, 18, (x, y) => "{x * east + y * south}e-2")
  (factor, sides) = (1 + Int(choice) % 3, "{1 + Int(width)}e-2x{1 + Int(depth)}e-2")
  bearing = (-F64(east)).atan2(F64(south)).to_degrees().round().to_int() else panic("it's an angle")
  is_level = (F64(east).hypot(F64(south)) / 100.0).atan().to_degrees() < 1.0
  with_tool(() => {
    options = "--max-slope 90 --merge {factor} --plot {sides} --plots 1000"
    expect run_command("- -o maps {options}", input: grid_text(1.0, rows)).exit_code == 0
    lines = saved("maps/plots.csv").lines()[1..].map(line => "{line}")
    expect not lines.is_empty()
    for line in lines {
      // The fall is in millimeters without its point.
      numbers =
        line.replace(".", "").split(',').map(word => word.to_int() else panic("it's a number"))
      [_, _, _, _, columns, tall, fall, facing, ..] = numbers else panic("it has all its fields")
      expect facing == if is_level { -1 } else { bearing.floor_mod(360) }
      expect columns >= 2 and tall >= 2
      expect fall == 10 * factor * ((columns - 1) * Int(east).abs() + (tall - 1) * Int(south).abs())
    }
  })
}

test "a plot that's no larger than a cell still faces the way that its hillside does"
    with scenarios {
  heights = grid_text(30.0, List.filled_by(7, y => "{100.0 + 4.5 * F64(y)} ".repeat(7)))
  summary = """
    7 x 7 cells of 30 m

    landform  cells   share
    ridge         0    0.0%
    valley        0    0.0%
    slope        25   51.0%
    flat          0    0.0%
    unknown      24   49.0%
    total        49  100.0%

    0 patches from 0.00 to 10.00 degrees

    0 plots of 20 x 30 m

    """
  with_tool(
    () => expect_summary(heights, "--format asc --plot 20x30 --plot-facing 135-225", summary)
  )
}
