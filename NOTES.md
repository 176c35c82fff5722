# Notes

## Open questions
The owner has settled the earlier ones, which are now among the other rules. This was decided here.
- **Is `--avoid ridge,ridge` allowed?** Taken as yes, since naming a landform twice is harmless,
  though the ticket only shows repeats of the whole option.

## Rules that must always hold
1. Raising the whole terrain by a constant, even a fraction of a step, changes no result, and so no
   plot. The first two of the other rules are its only exceptions.
2. A cell that's missing, or beside missing data, is unknown on every map. No other cell is.
3. An unknown cell never joins a patch, and nor does one that's outside my slope limits or of a
   landform that I avoid.
4. A patch is all of one connected piece of suitable ground, and no piece that's large enough is
   left out, unless I ask for a plot and it has no place for one.
5. The landform counts, including unknowns, add up to the number of cells.
6. An even hillside that's rounded to meters, decimeters, centimeters or millimeters has no ridge or
   valley, even beside a gap or the border, or merged.
7. A damaged grid is refused, and my grid is never overwritten.
8. Every cell of a plot is in that plot's patch, so is never unknown or outside my limits, and no
   two plots share a cell.
9. No place is passed over for a worse one, and I get fewer plots than I asked for only when no
   place is left.
10. Merging moves nothing on the map: each merged cell, patch and plot lies exactly over the cells
    that it came from. The other rules then hold for the merged cells.
11. Without `--merge`, or with `--merge 1`, merging changes no byte and takes no time.
12. Every plot is at least two cells each way.

## Other rules
- Heights are read to 12 decimal places, rounding down, so rule 1 is exact for a constant of up to
  12 places. They're then rounded to millimeters above the first known height. With cells of
  10 cm that moves a steepness by tenths of a degree, so a limit of 10° cuts a 9.95° slope in strips.
- A height that's raised onto NODATA_value becomes missing data, even if that's the default of -9999,
  so give such a grid another marker.
- A cell that only touches missing data at a corner is beside it, but cells that only touch at a
  corner don't make one patch.
- Patches keep their ridges and valleys unless they're avoided. A sharp crest measures as level, so
  it can make a patch one cell wide. `--avoid` changes no landform or count.
- Repeats of `--avoid` add up in any order, and naming a landform twice is harmless. Any other option
  that's repeated has its last value.
- A NODATA_value with a fraction also matches any height that's the same as a 32-bit float. One
  that's huge or nearly zero matches to one part in 10,000, so five significant digits are enough.
- The limit of 30 km is on the heights as they're kept, counting cells that merging drops, and exactly
  30 km is fine. The message gives the lowest and the highest to the millimeter. A wrong count, or a
  word that isn't a number within 250 km of zero, is reported in its place.
- The header's lines may be in any order and case, and the origin is 0, 0 if it isn't given. An
  unknown or repeated line is refused, including `dx` and `dy`.
- Line breaks among the heights don't matter, but their number has to be exactly the header's.
- Slope limits have at most two decimal places, and are compared with the steepness as it's written
  in the map, so the map and the patches always agree.
- The height that makes a ridge or a valley is rounded to a millimeter, and is never less than the
  grid's step. One finer height makes the whole grid's step finer, even in a cell that merging drops.
- Heights that were rounded some other way, such as to feet or to half meters, get a finer step than
  their own, and so can still show false ridges and valleys.
- Shade depends only on how a cell is tilted. Hills cast no shadows.
- Patches of equal size are listed in the order of their first cells. One under `--min-area` is left
  out of the maps too.
- A plot's sides are written like slope limits, so `20.50` and `2.05e1` are both 20.5. They're
  compared with the cell size as decimals, so 2.1 m is exactly 7 cells of 0.3 m. A plot that's larger
  than the grid just has no place.
- `--plot-facing` goes by the facing as it's written, in whole degrees, and `90-90` is just that
  degree. A patch whose places all face another way is dropped. One whose places just weren't chosen
  stays.
- A cut that's exactly halfway rounds up, so 0.25 m3 is 0.3.
- A block with any missing cell is missing, even for one cell in 10,000, so scattered gaps cost more
  ground as the blocks grow.
- A block's mean is taken after its heights are rounded to millimeters. If a grid has finer heights,
  a merged one can be a millimeter from what averaging its text would give.
- A block's mean that's exactly halfway goes to the higher millimeter, below sea level too.
- A merged grid's cell size and origin are worked out as decimals, and then kept as a header's are,
  to about 16 digits. Three cells of 0.1 m make 0.3 m, and an origin of 0.1 that moves by two is 0.3.
  The tables give edges to four places, so one that's just halfway may round the other way once merged.
- The whole grid is read before it's merged. So damage in the rows and columns that are dropped is
  still refused, and a damaged grid exits with 1 even if `--merge` is too large for it.
- Nothing is written unless the whole grid is valid. No file is replaced until all six, or eight with
  `--plot`, have been written, and each then replaces its namesake whole. A kill or a failed rename at
  that moment can leave some old and some new, and a power cut soon after can leave them incomplete.
- Other files in the folder are left alone. In a run without `--plot`, that includes an earlier run's
  plots, so the patch numbers in an old `plots.csv` may not be those of the `patches.csv` beside it.
- The new files are written beside the old ones before they replace them, so the disk needs room
  for both. After Ctrl-C or a kill they stay there, hidden, until the next run that writes the
  same files.
- A grid's file that changes while it's read is read again, whole, even if it had looked damaged.
- A grid that comes down a pipe is known by its text: the run is refused if a file that it would
  replace ends with that text. One that was edited on the way can't be recognized.
- If a file that would be replaced can't be looked at, such as a link that leaves the folder, it may
  be the grid, so the run is refused with exit code 2.
