# landform

Turns an elevation grid into maps of shaded relief, steepness and facing, names each cell as ridge,
valley, slope or flat, and lists the connected patches that are within your slope limits. It can
also find the best places in them for a building plot.

Build it, make up some hills, and look for patches of half a hectare at 6 degrees or less:

    stet build -o tmp/landform
    awk 'BEGIN { print "ncols 400\nnrows 300\ncellsize 10"
      for (y = 0; y < 300; y++) for (x = 0; x < 400; x++)
        print 500 + 60 * sin(x / 17 + sin(y / 31)) * cos(y / 23) + 9 * sin(x / 6 - y / 9) }' > tmp/hills.asc
    tmp/landform tmp/hills.asc --out tmp/maps --max-slope 6 --min-area 5000

It prints the landform counts and the ten largest patches. `--help` lists the options, which include
the sun's position. Add `--plot 20x30` to get the ten best places for a plot of 20 by 30 meters. If
the roughness of a fine survey breaks good ground into crumbs, try `--merge 2`.

## Input
An Esri ASCII grid, or `-` for standard input. Cells are square, and their size and the heights are
in meters, so reproject a grid that's in degrees. `NODATA_value` (-9999 if it isn't given) and `nan`
mean missing data. Heights have to be within 250 km of zero, a cell from 1 cm to 1,000 km wide, and
the grid under 2^31 cells.

A grid whose known heights are more than 30 km apart is refused as damaged, since that usually means
a marker such as -32768 that the header doesn't give. **An undeclared marker that's nearer than that
is taken for ground,** and as it's level, it can get the best plots.

## Output
The folder gets five maps, and a sixth with `--plot`: pictures, or with `--format asc`, grids of
numbers in the input's place.
A cell that's missing, touches a missing one or is on the border is unknown: transparent, or -9999.

| Map | `.png` | `.asc` |
|-|-|-|
| shade | dark to light | 1 to 255 |
| steepness | cream at 0°, orange at 20°, red at 30°, purple at 45°, black at 90° | degrees, to two places |
| facing | north blue, east green, south yellow, west red, level gray | degrees clockwise from north, or -1 if level |
| landform | ridge orange, valley blue, slope sand, flat green | 1 ridge, 2 valley, 3 slope, 4 flat |
| patches | green on the relief | the patch's number, or 0 |
| plots | solid colors on the patches, and two that touch always differ | the plot's number, or 0 |

`patches.csv` lists every patch, largest first: its cells, its area in square meters, its mean and
greatest steepness, the row and column of its first cell (from 1, at the north-west corner), and its
bounds in map coordinates.

With `--plot`, the summary ends with the first ten plots, and `plots.csv` lists them all, best first:
each one's patch, the row and column of its north-west cell, its columns and rows, its fall, facing
and cut, and its outer edges in map coordinates. Finding none is still a success.

The exit code is 1 for a damaged grid, 2 for a wrong command line or a file that can't be read, and
3 if the output couldn't be saved or the summary couldn't be printed.

## How it decides
- **Merging** comes first. With `--merge N`, from 1 to 100, each block of N by N cells from the
  north-west corner on becomes one cell, N times as wide. Its height is the block's mean, to the
  millimeter. **A block with any missing cell is missing.** Rows left over at the south, and columns
  at the east, are dropped. Counts, rows, columns and radii are then in merged cells, and the grids
  that are written keep your header's corner or center. An N that's more than the grid's rows or
  columns, or makes a cell over 1,000 km wide, is a wrong command line.
- **Steepness, facing and shade** come from a cell's eight neighbors, by Horn's method.
- **Landform.** A cell is compared with the average of the square around it, first at
  `--small-radius` (3 cells) and, if that shows nothing, at `--large-radius` (15). It's a ridge if
  it's above that average by more than `--prominence` (5%) of the radius, and a valley if it's as
  far below. With cells of 10 m, that's 1.5 m and 7.5 m. Near missing data or the border, a square
  shrinks until it's complete. Any other cell is flat if it's under `--flat-below` (5°), or else slope.
- **The grid's step** is the largest of 1 m, 10 cm, 1 cm and 1 mm such that all its known heights,
  as they're kept to the millimeter and before any merging, differ by whole steps. A ridge or a valley
  also has to be more than a step from the average, at either radius, so that rounding can't make
  one. **Heights that were rounded some other way, such as to feet, can still show false ridges.**
- **A patch** is made of cells that share edges, and whose steepness is from `--min-slope` (0°) to
  `--max-slope` (10°). `--avoid ridge`, `valley` or `ridge,valley` keeps those cells out, which may
  split a patch. That comes before `--min-area`. Repeats of `--avoid` add up.
- **A place** for `--plot WxD` is a rectangle whose cells are all in one patch. Each side, in meters
  to two decimal places, takes the fewest whole cells that cover it, and at least two, after any
  merging. **So coarse cells make plots larger than you asked for:** 20 by 30 m takes 60 by 60 on
  cells of 30 m, though the summary's heading still gives your meters. It can lie either way round.
  **Its sides run along the grid,** so a plot that would only fit at an angle isn't found. A patch
  with no place is dropped, and the rest are numbered from 1.
- **A place is measured** from its own heights. Its fall is the highest less the lowest, in meters.
  Its cut is the earth above their mean, in cubic meters. Its facing is the way downhill of the plane
  that fits them best, or -1 if that's under 1° steep. `--plot-facing 315-45` keeps only the places
  that face from 315° clockwise to 45°, ends included, and those of -1.
- **Plots** are chosen by least fall, each sharing no cell with an earlier one, until none is left or
  there are `--plots` of them (10, and at most 1000). Ties go to the first row, then the first
  column, and then to more columns.

It uses SIMD on all cores. On four, a grid of 10,000 by 10,000 cells (690 MB) takes under half a
second and 140 MB of memory for pictures, or about 0.7 seconds and 160 MB for grids of numbers with
a large radius of 300. Grids that replace an earlier run's take two or three times as long. Where no
gaps keep the squares small, a large radius costs memory: 1.3 GB at 1,000, and 2.9 GB at 5,000.

On that grid, `--plot 20x30` takes about 2 seconds, or up to 8 with a `--plot-facing` that few places
meet. A thousand large or narrow plots take up to 20 seconds and about 250 MB, even on level ground:
4 seconds for `--plot 300x300`, and 6 for `--plot 10x2000`. A run with `--merge 2` takes about 0.3
seconds and 230 MB, and larger blocks take less.

Heights are held packed: about a byte each for a usual survey in centimeters, and about four for the
roughest ground. The text of a grid that comes down a pipe is held whole as well, so name the file
where you can.

## What's proved, and what's tested
Each proof is about one step of the work, in a run that finishes. That your options reach each step
unchanged, and that its answers reach the files and the summary, is only tested. Most lemmas are in
src/proofs/.

**Raising the terrain changes no result**
- Proved: a height is measured from the datum, which is the grid's first known height, to the nearest
  millimeter. Raising both by a constant gives the same answer. Most heights are read by a faster
  method, which gives that answer too for each one that it doesn't take for missing data.
- Only tested: splitting the text into heights, reading the rest of them, telling which are missing
  data, finding the datum, and storing the heights. So the whole rule, that raising changes no byte of
  the output, is only tested, with or without plots and merging.

**Merging**
- Proved: a block is missing exactly when one of its heights is. Otherwise it has their mean, to the
  nearest millimeter with a half going up.
- Proved: a merge of 1 leaves the header and the heights as they are, and nothing is saved after a
  merge is refused.
- That nothing moves on the map is proved only in part: the origin moves by the right number of half
  cells. Turning that into meters, the merged rows, columns and cell size, and the coordinates in the
  tables are only tested.
- Also only tested: gathering each block's heights, which merges are refused, that the output is that
  of a grid averaged by hand with the same step, and that an even hillside stays even once it's merged.

**Landforms.** The grid is cut into tiles, and each is named from a window of the heights around it.
- Proved, for the heights in that window:
  - A cell is unknown exactly when it's missing, touches a missing cell or is on the window's edge.
    In a grid that's under three cells either way, every cell is unknown.
  - Any other cell is a ridge or a valley exactly when the rule under "How it decides" says so, with
    each square shrunk until it's complete.
  - An even hillside has no ridge or valley, whatever its gaps, if its heights were rounded to the
    grid's step, of 1 m, 10 cm, 1 cm or 1 mm. That doesn't cover any other rounding, or merging.
- Also proved: the area that's chosen for a window takes in the cells beside its tile. A known cell
  that's neither ridge nor valley is flat exactly when its steepness is under the limit.
- Proved, for each piece of the grid as it's read: its step is the largest that suits its heights,
  and is no larger than the one that it started from. Putting the pieces' steps together, and keeping
  the step through a merge, are only tested.
- Only tested: that the window holds the grid's heights and reaches as far as its squares can, that
  the tiles are put back in the right places, and turning `--prominence` into millimeters.

**Unknown cells and patches**
- Proved: a cell whose landform is unknown also has an unknown steepness, facing and shade.
- Proved: the cells that are picked for patches are exactly those that are within your slope limits
  and whose landform isn't avoided. An unknown cell is never picked.
- Only tested: that no other cell has an unknown steepness, facing or shade, joining the picked cells
  into patches, and leaving out the small ones.

**Plots.** The grid is cut into tiles, and each is searched for its best free place.
- Proved: no two plots share a cell, and there are no more than you asked for.
- Proved, provided that the searches overlook nothing: no place is passed over for a worse one, by the
  order above, and you get fewer plots only when no place is left.
- Checked on every run: every cell of a plot is in that plot's patch.
- Ruled out by a type: a plot that's under two cells either way.
- That a plot has the size and the facing that you asked for is only tested. Two parts are proved:
  counting the fewest cells that cover a side, once the cell size is a decimal, and telling whether
  `--plot-facing` allows a given facing.
- Each plot's fall, facing and cut are only tested, apart from the step that finds the highest or
  lowest of a line of heights.
- Proved: the rule that picks a plot's color never picks the same for two that touch.
- Proved: when a plot cuts a side off a tile, none of the tile's free places is lost.
- Also only tested: that the tiles cover the grid, that their searches find the best place, whether
  it's measured or remembered, how long they take, and dropping the patches with no place.

**Counts**
- Proved: each landform's count for a row is the number of its cells with that name. The rows are
  counted in bands, and the grid's counts are the sums of the bands'. Including unknowns, they add up
  to the number of cells.
- Checked on every run: that the cores lost no band and did none twice. The grid's total rests on
  that check.
- Only tested: that the printed counts agree with the map that's written.

**Heights that are too far apart**
- Proved, for each piece of the grid as it's read: finding its lowest and highest known heights.
- Only tested: putting the pieces together, refusing just the grids that span over 30 km, and the
  heights in the message.

**Success**
- Proved: a run only succeeds if saving the files reported no failure, and the summary was printed.
- Only tested: that every failed write is reported, and which exit code each failure gets.

**Also only tested**
- Each row that's counted, searched for patches and written is the right row of the grid.
- Steepness, facing, shade, landforms and patches agree with slow, plain versions on generated
  terrain, and just the right cells are unknown on every map.
- The fast ways to write numbers agree with plain ones, and the pictures decode.
- The number of cores changes no byte of the output.
- Damaged grids are refused, one that's rewritten during a run is read again, and the input isn't
  overwritten, whether it's named, redirected or piped as it is.
- A write that fails leaves all the old files as they were.

Indexes and arithmetic that the compiler couldn't prove safe are checked at run time.
