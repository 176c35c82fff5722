# landform

Turns an elevation grid into maps of shaded relief, steepness and facing, names each cell as ridge,
valley, slope or flat, and lists the connected patches that are within your slope limits.

Build it, make up some hills, and look for plots of half a hectare at 6 degrees or less:

    stet build -o tmp/landform
    awk 'BEGIN { print "ncols 400\nnrows 300\ncellsize 10"
      for (y = 0; y < 300; y++) for (x = 0; x < 400; x++)
        print 500 + 60 * sin(x / 17 + sin(y / 31)) * cos(y / 23) + 9 * sin(x / 6 - y / 9) }' > tmp/hills.asc
    tmp/landform tmp/hills.asc --out tmp/maps --max-slope 6 --min-area 5000

It prints the landform counts and the ten largest patches. `--help` lists the options, which include
the sun's position.

## Input
An Esri ASCII grid, or `-` for standard input. Cells are square, and their size and the heights are
in meters, so reproject a grid that's in degrees. `NODATA_value` (-9999 if it isn't given) and `nan`
mean missing data. Heights have to be within 250 km of zero, a cell from 1 cm to 1,000 km wide, and
the grid under 2^31 cells.

## Output
The folder gets five maps: pictures, or with `--format asc`, grids of numbers in the input's place.
A cell that's missing, touches a missing one or is on the border is unknown: transparent, or -9999.

| Map | `.png` | `.asc` |
|-|-|-|
| shade | dark to light | 1 to 255 |
| steepness | cream at 0°, orange at 20°, red at 30°, purple at 45°, black at 90° | degrees, to two places |
| facing | north blue, east green, south yellow, west red, level gray | degrees clockwise from north, or -1 if level |
| landform | ridge orange, valley blue, slope sand, flat green | 1 ridge, 2 valley, 3 slope, 4 flat |
| patches | green on the relief | the patch's number, or 0 |

`patches.csv` lists every patch, largest first: its cells, its area in square meters, its mean and
greatest steepness, the row and column of its first cell (from 1, at the north-west corner), and its
bounds in map coordinates.

The exit code is 1 for a damaged grid, 2 for a wrong command line or a file that can't be read, and
3 if the output couldn't be saved.

## How it decides
- **Steepness, facing and shade** come from a cell's eight neighbors, by Horn's method.
- **Landform.** A cell is compared with the average of the square around it, first at
  `--small-radius` (3 cells) and, if that shows nothing, at `--large-radius` (15). It's a ridge if
  it's above that average by more than `--prominence` (5%) of the radius, and a valley if it's as
  far below. With cells of 10 m, that's 1.5 m and 7.5 m. Near missing data or the border, a square
  shrinks until it's complete. Any other cell is flat if it's under `--flat-below` (5°), or else slope.
- **A patch** is made of cells that share edges, and whose steepness is from `--min-slope` (0°) to
  `--max-slope` (10°).

It uses SIMD on all cores. On four, a grid of 10,000 by 10,000 cells (690 MB) takes under half a
second and 140 MB of memory for pictures, or about 0.7 seconds and 160 MB for grids of numbers with
a large radius of 300. Heights are held packed: about a byte each for a usual survey in centimeters,
and about four for the roughest ground. The text of a grid that comes down a pipe is held whole as
well, so name the file where you can.

## What's proved, and what's tested
Proved:
- The rule that measures a height from the grid's datum is right to the nearest millimeter, and
  gives the same when both are raised by a constant. Reading the decimals, choosing the datum and
  packing the heights are only tested. So is the shortcut for heights that are printed alike, which
  most of a usual grid takes.
- A cell is named unknown exactly when it was marked as missing or beside missing data. It's named a
  ridge or a valley only if one of its two squares said so. Marking the cells and comparing them
  with their squares are only tested.
- A cell is marked as suitable for a patch exactly when its steepness is within your slope limits,
  and never when its steepness is marked unknown. Cutting the marks into stretches, and joining
  those into patches, are only tested.
- A row's landform counts, including unknowns, add up to its width, and adding two sets of counts
  loses nothing. That each row is counted once, that each cell is counted under its own name, and
  the printing are only tested.

Only tested:
- Steepness, facing, shade, landforms and patches agree with slow, plain versions on generated
  terrain, and just the right cells are unknown on every map.
- The fast ways to read heights and to write numbers agree with plain ones, and packed heights come
  back as they were.
- Raising a terrain changes no byte of the output, and nor does the number of cores.
- An even hillside has no ridge or valley.
- Damaged grids are refused, the input is never overwritten, and the pictures decode.
- A write that fails leaves the old maps whole.

Indexes and arithmetic that the compiler couldn't prove safe are checked at run time.
