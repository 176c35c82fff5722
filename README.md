# landform

This command helps you find ground for a trail or a building plot. You give it a grid of heights, and
it draws maps of shaded relief, steepness and facing, and names each cell as ridge, valley, slope or
flat. It lists the connected patches of ground that are within your slope limits, and can choose the
most level places in them for a plot of your size.

## From a grid to its plots
Run these commands in the project's folder. They build the program, make up a grid of hills, and look
for three plots of 30 by 50 meters, in patches of at least two hectares that slope by 6° or less.

    stet build -o tmp/landform
    awk 'BEGIN { print "ncols 120\nnrows 80\ncellsize 10"
      for (y = 0; y < 80; y++) for (x = 0; x < 120; x++)
        printf "%.2f\n", 500 + 40 * sin(x / 15) * cos(y / 20) + x / 3 + y / 4 }' > tmp/hills.asc
    tmp/landform tmp/hills.asc --out tmp/maps --max-slope 6 --min-area 20000 --plot 30x50 --plots 3

The last command prints this:

    120 x 80 cells of 10 m

    landform  cells   share
    ridge       340    3.5%
    valley      330    3.4%
    slope      7760   80.8%
    flat        774    8.1%
    unknown     396    4.1%
    total      9600  100.0%

    4 patches from 0.00 to 6.00 degrees
    patch  cells  area m2  mean   max  row  column
    1        240    24000  4.17  6.00   56      72
    2        237    23700  4.14  6.00   27      97
    3        234    23400  4.12  5.99   22      40
    4        234    23400  4.12  5.99   50      19

    3 plots of 30 x 50 m
    plot  patch  row  column  columns  rows   fall  facing  cut m3
    1         4   59      22        3     5  0.410      -1    69.8
    2         1   64      73        3     5  0.440      -1    73.5
    3         2   34      95        5     3  0.560      -1    83.1

- **The first table** counts the cells of each landform. The unknown ones here are the grid's border.
- **The second** lists the patches, largest first, with their mean and greatest steepness in degrees.
  Rows and columns count from 1 at the north-west corner, and give each patch's first cell.
- **The third** lists the plots, best first. Plot 1 is in patch 4. Its north-west cell is in row 59
  and column 22, and it's 3 cells from west to east by 5 from north to south. Its *fall*, from its
  highest cell to its lowest, is 0.41 m. Its *facing* would be the compass bearing downhill, but -1
  means that it's nearly level. Its *cut*, the earth that you'd dig to level it, is 69.8 cubic meters.

Open `tmp/maps/plots.png` to see the plots on the green patches. `tmp/maps/plots.csv` gives their
edges in map coordinates.

**Mark water as missing data before you look for plots.** Surveys often flatten a lake or the sea to
one height. The program can't tell that from level ground, so it puts the best plots on the water.
Set those cells to the grid's `NODATA_value`, and be wary of any plot whose fall is 0.000.

Leave out `--plot` and `--plots` if you only want the maps and the patches. If the roughness of a fine
survey breaks good ground into crumbs, try `--merge 2`. `--help` lists all the options.

## Input
The program reads an Esri ASCII grid from a file, or from standard input if you name it as `-`. Cells
are square, and their size and the heights are taken as meters, so reproject a grid that's in degrees.
`NODATA_value` (-9999 if it isn't given) and `nan` mean missing data. Heights have to be within 250 km
of zero, a cell from 1 cm to 1,000 km wide, and the grid under 2^31 cells.

A grid whose known heights are more than 30 km apart is refused as damaged, since that usually means
a marker such as -32768 that the header doesn't give. **An undeclared marker that's nearer than that
is taken for ground,** and as it's level, it can get the best plots.

## Output
The folder gets five maps, and a sixth with `--plot`. They're pictures, or with `--format asc`,
grids of numbers with the input's coordinates. A cell that's missing, touches a missing one or is on
the border is unknown. It's transparent in a picture, and -9999 in a grid.

| Map | `.png` | `.asc` |
|-|-|-|
| shade | dark to light | 1 to 255 |
| steepness | cream at 0°, orange at 20°, red at 30°, purple at 45°, black at 90° | degrees, to two places |
| facing | north blue, east green, south yellow, west red, level gray | degrees clockwise from north, or -1 if level |
| landform | ridge orange, valley blue, slope sand, flat green | 1 ridge, 2 valley, 3 slope, 4 flat |
| patches | green on the relief | the patch's number, or 0 |
| plots | solid colors on the patches, and two that touch always differ | the plot's number, or 0 |

`patches.csv` lists every patch, largest first: its cells, its area in square meters, its mean and
greatest steepness, the row and column of its first cell (from 1, at the north-west corner), and its
bounds in map coordinates.

With `--plot`, `plots.csv` lists every plot as the summary does, and adds its outer edges in map
coordinates. Finding none is still a success. The summary only shows the first ten patches and plots.

The exit code is 1 for a damaged grid, 2 for a wrong command line or a file that can't be read, and
3 if the output couldn't be saved or the summary couldn't be printed.

## How it decides
- **Merging** comes first. With `--merge N`, from 1 to 100, each block of N by N cells from the
  north-west corner on becomes one cell, N times as wide. Its height is the block's mean, to the
  millimeter. **A block with any missing cell is missing,** so scattered gaps cost more ground as the
  blocks grow. Rows left over at the south, and columns at the east, are dropped. Counts, rows, columns
  and radii are then in merged cells, and the grids that are written keep your header's corner or
  center. An N that's more than the grid's rows or columns, or makes a cell over 1,000 km wide, is a
  wrong command line.
- **Steepness, facing and shade** come from a cell's eight neighbors, by Horn's method.
- **A landform** comes from comparing a cell with the average of the square around it, first at
  `--small-radius` (3 cells) and, if that shows nothing, at `--large-radius` (15). It's a ridge if
  it's above that average by more than `--prominence` (5%) of the radius, and a valley if it's as
  far below. With cells of 10 m, that's 1.5 m and 7.5 m. Near missing data or the border, a square
  shrinks until it's complete. Any other cell is flat if it's under `--flat-below` (5°), or else slope.
- **The grid's step** is the largest of 1 m, 10 cm, 1 cm and 1 mm such that all its known heights,
  as they're kept to the millimeter and before any merging, differ by whole steps. A ridge or a valley
  also has to be more than a step from the average, at either radius, so that rounding can't make
  one. **You can still get false ridges and valleys** if the heights were rounded some other way, such
  as to feet or half meters, or if even one of them is finer than the rest.
- **A patch** is made of cells that share edges, and whose steepness is from `--min-slope` (0°) to
  `--max-slope` (10°). `--avoid ridge`, `valley` or `ridge,valley` keeps those cells out of patches,
  which may split one. That comes before `--min-area`. Repeats of `--avoid` add up.
- **A place** for `--plot WxD` is a rectangle whose cells are all in one patch. Each side, in meters
  to two decimal places, takes the fewest whole cells that cover it, and at least two, after any
  merging. **So coarse cells make plots larger than you asked for:** 20 by 30 m takes 60 by 60 on
  cells of 30 m, though the summary's heading still gives your meters. It can lie either way round.
  **Its sides run along the grid,** so a plot that would only fit at an angle isn't found. A patch
  with no place is dropped, and the rest are numbered from 1.
- **A place is measured** from its own heights. Its fall is the highest less the lowest, in meters.
  Its cut is the earth above their mean, in cubic meters. Its facing is the way downhill of the plane
  that fits them best, or -1 if that's under 1° steep. `--plot-facing 315-45` keeps only the places
  that face from 315° clockwise to 45°, ends included, and those of -1.
- **Plots** are chosen by least fall, each sharing no cell with an earlier one, until none is left or
  there are `--plots` of them (10, and at most 1000). Ties go to the first row, then the first
  column, and then to more columns.

## Speed and memory
It uses SIMD on all cores. On four, a grid of 10,000 by 10,000 cells (690 MB) takes under half a
second and 140 MB of memory for pictures, or about 0.7 seconds and 160 MB for grids of numbers with
a large radius of 300. Grids that replace an earlier run's take two or three times as long. Where no
gaps keep the squares small, a large radius costs memory: 1.3 GB at 1,000, and 2.9 GB at 5,000.

On that grid, `--plot 20x30` takes about 2 seconds, or up to 8 with a `--plot-facing` that few places
meet. A thousand large or narrow plots take up to 20 seconds and about 250 MB, even on level ground:
4 seconds for `--plot 300x300`, and 6 for `--plot 10x2000`. A run with `--merge 2` takes about 0.3
seconds and 230 MB, and larger blocks take less.

A height takes about a byte of memory in a usual survey in centimeters, and about four in the
roughest ground. The text of a grid that comes down a pipe is held whole as well, so name the file
where you can.

## What's proved, and what's tested
A proof holds for any input, while a test only tries examples and generated ground. Each proof here is
about one step of the work, in a run that finishes. That your options and heights reach that step, and
that its answer reaches the files and the summary, is only tested.

- **Raising the terrain changes no result.** It's proved that a height is measured the same when it
  and the grid's first known height are raised together. The whole rule is only tested.
- **Each cell gets the right landform.** Given the heights around a cell, it's proved to be named as
  described above, and to be unknown just when it's missing, beside missing data or on the border. An
  unknown cell is proved to have no steepness, facing or shade either. Those three values for the other
  cells, the whole grid's step, and turning `--prominence` into a height are only tested.
- **An even hillside has no ridge or valley.** This is proved for heights that were rounded to the
  grid's step. For a merged grid it's only tested.
- **The landform counts add up to the number of cells.** This is proved, with the help of a check on
  every run that each row was counted once.
- **Patches hold only suitable ground.** It's proved that the cells picked for patches are just those
  that are within your slope limits and aren't avoided, and that none is unknown. Joining them into
  patches, measuring those and dropping some are only tested.
- **Plots don't overlap.** This is proved, and so is that you get no more than you asked for. The
  compiler rules out a plot that's under two cells either way, and every run checks that each plot
  lies in its patch. A plot's size, fall, facing and cut are only tested.
- **You get the best plots.** It's proved that no place is passed over for a worse one, and that you
  get fewer plots only when no place is left, provided that the search overlooks none. That search is
  only tested, against trying every place.
- **Merging averages each block.** It's proved that a block is missing just when one of its heights
  is, and otherwise has their mean. That nothing moves on the map is only tested.
- **Your files are safe.** It's proved that a run only succeeds if saving reported no failure and the
  summary was printed. It's only tested that every failed write is reported and leaves the old files
  as they were, that a damaged grid is refused, and that your grid is never overwritten.

It's also only tested that the number of cores changes no byte of the output. To run all the checks,
use `stet prove --thorough` and then `stet test --thorough --scripts`.
