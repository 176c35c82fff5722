# Notes

## Open questions
SPEC.md is a brief, so these were decided here.
- **Is a cell on the grid's border "beside missing data"?** Taken as yes: nothing is known beyond
  the border, so the outermost cells are unknown. "Beside" includes the four corners.
- **What is a surrounding average near a gap or the border?** Averaging whatever is left would be
  lopsided, and would draw false ridges and valleys on an even hillside. So the square shrinks until
  it holds no missing data.
- **What if the small and the large average disagree?** The small one wins, so a gully on a
  mountain top is a valley.
- **Do cells that only touch at a corner make one patch?** No, since nobody can build or walk
  through a point.
- **Should a patch leave out ridges and valleys?** Taken as no: the brief only gives slope limits. A
  sharp crest has equal ground on both sides and so measures as level, which can make a patch one
  cell wide. That suits a trail, but for a plot, check the landform map too.
- **Are millimeters fine enough for small cells?** Taken as yes. But with cells of 10 cm, rounding
  moves a steepness by tenths of a degree, so an even hillside of 9.95° is cut into strips by a limit
  of 10°. A finer unit would mean a narrower range of heights.
- **May rule 1 have its two exceptions?** Taken as yes. They're the first two of the other rules. A
  grid with no NODATA_value gets the format's -9999, so that depth is missing data too.

## Rules that must always hold
1. Raising the whole terrain by a constant changes no result.
2. A cell that's missing, or beside missing data, is unknown on every map. No other cell is.
3. An unknown cell never joins a patch, and nor does one that's outside my slope limits.
4. A patch is all of one connected piece of suitable ground, and no piece that's large enough is
   left out.
5. The landform counts, including unknowns, add up to the number of cells.
6. An even hillside is never called a ridge or a valley, even next to a gap or the border.
7. A damaged grid is refused, and my grid is never overwritten.

## Other rules
- Heights are read to 12 decimal places, rounding down, so rule 1 is exact for a constant of up to
  12 places. They're then rounded to millimeters above the first known height.
- A height that's raised onto NODATA_value becomes missing data, so give such a grid another marker.
- A NODATA_value with a fraction also matches any height that's the same as a 32-bit float. One
  that's huge or nearly zero matches to one part in 10,000, so five significant digits are enough.
- The header's lines may be in any order and case, and the origin is 0, 0 if it isn't given. An
  unknown or repeated line is refused, including `dx` and `dy`.
- Line breaks among the heights don't matter, but their number has to be exactly the header's.
- Slope limits have at most two decimal places, and are compared with the steepness as it's written
  in the map, so the map and the patches always agree.
- The height that makes a ridge or a valley is rounded to a millimeter, and is never less than one.
- Shade depends only on how a cell is tilted. Hills cast no shadows.
- Patches of equal size are listed in the order of their first cells. One under `--min-area` is left
  out of the maps too.
- Nothing is written unless the whole grid is valid. No file is replaced until all six have been
  written, and each then replaces its namesake whole. A kill or a failed rename at that moment can
  leave some old and some new, and a power cut soon after can leave them incomplete.
- Other files in the folder are left alone.
- The new files are written beside the old ones before they replace them, so the disk needs room
  for both. After Ctrl-C or a kill they stay there, hidden, until the next run in the same format.
- A grid's file that changes while it's read is read again, whole, even if it had looked damaged.
- A grid that comes down a pipe is known by its text: the run is refused if a file that it would
  replace ends with that text. One that was edited on the way can't be recognized.
- If a file that would be replaced can't be looked at, such as a link that leaves the folder, it may
  be the grid, so the run is refused with exit code 2.
