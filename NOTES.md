# Notes

## Rules that must always hold
1. Raising the whole terrain by a constant, even a fraction of a step, changes no result. The first
   two of the other rules are its only exceptions.
2. A cell that's missing, on the border, or beside missing data, even at a corner, is unknown on
   every map. No other cell is.
3. The landform counts, including unknowns, add up to the number of cells.
4. An even hillside that's rounded to meters, decimeters, centimeters or millimeters has no ridge or
   valley, even beside a gap or the border, or merged.
5. A patch is all of one connected piece of suitable ground, so none of its cells is unknown, outside
   my slope limits or of a landform that I avoid. No piece that's large enough is left out, unless I
   ask for a plot and it has no place for one.
6. A plot is at least two cells each way, lies wholly in its patch, and shares no cell with another.
7. No place is passed over for a worse one, and I get fewer plots than I asked for only when no
   place is left.
8. Merging moves nothing on the map: each merged cell, patch and plot lies exactly over the cells
   that it came from. The other rules then hold for the merged cells.
9. A damaged grid is refused, and my grid is never overwritten.

## Other rules

### Reading the grid
- Heights are read to 12 decimal places, rounding down, so rule 1 is exact for a constant of up to
  12 places. They're then rounded to millimeters above the first known height. With cells of
  10 cm that moves a steepness by tenths of a degree, so a limit of 10° cuts a 9.95° slope in strips.
- A height that's raised onto NODATA_value becomes missing data, even if that's the default of -9999,
  so give such a grid another marker.
- A NODATA_value with a fraction also matches any height that's the same as a 32-bit float. One
  that's huge or nearly zero matches to one part in 10,000, so five significant digits are enough.
- The header's lines may be in any order and case, and the origin is 0, 0 if it isn't given. An
  unknown or repeated line is refused, including `dx` and `dy`.
- Line breaks among the heights don't matter, but their number has to be exactly the header's. So a
  swap of `ncols` and `nrows` isn't noticed, and nor is a file that's cut inside its last height.
- The limit of 30 km is on the heights as they're kept, and exactly 30 km is fine. The message gives
  the lowest and the highest to the millimeter. A wrong count, or a word that isn't a number within
  250 km of zero, is reported instead.
- The whole grid is read before it's merged. So the cells that merging drops still count toward the
  step and the limit of 30 km, and damage in them is refused. A damaged grid exits with 1 even if
  `--merge` is too large for it.
- A grid's file that changes while it's read is read again, whole, even if it had looked damaged.

### Options
- Naming a landform twice is harmless, even as `--avoid ridge,ridge`. Any other option that's
  repeated has its last value.
- Slope limits and a plot's sides have at most two decimal places, however they're written, so
  `20.50` and `2.05e1` are both 20.5.
- Slope limits and `--plot-facing` go by the steepness and the facing as they're written, so they
  always agree with the output. `--plot-facing 90-90` is just that degree.

### Merging
- A block's mean is taken after its heights are rounded to millimeters, so it can be a millimeter
  from what averaging finer text would give. A mean that's exactly halfway goes to the higher
  millimeter, below sea level too.
- A merged grid's cell size and origin are worked out as decimals, and then kept as a header's are,
  to about 16 digits. Three cells of 0.1 m make 0.3 m, and an origin of 0.1 that moves by two is 0.3.
  The tables give edges to four places, so one that's just halfway may round the other way once merged.

### Maps, patches and plots
- Shade depends only on how a cell is tilted. Hills cast no shadows.
- The height that makes a ridge or a valley is rounded to a millimeter.
- A sharp crest measures as level, so unless ridges are avoided it can make a patch one cell wide.
- Patches of equal size are listed in the order of their first cells. One under `--min-area` is left
  out of the maps too.
- A plot's sides are compared with the cell size as decimals, so 2.1 m is exactly 7 cells of 0.3 m,
  and 20 m is 21 cells of 0.999999999999 m. A plot that's larger than the grid just has no place.
- A patch whose places all face the wrong way is dropped. One whose places just weren't chosen stays.
- A cut that's exactly halfway rounds up, so 0.25 m3 is 0.3.

### Writing the files
- Nothing is written unless the whole grid is valid. The new files are written beside the old ones,
  so the disk needs room for both, and once all are written each replaces its namesake whole. A kill,
  a failed rename or a second run at that moment can leave a mix of two runs' files, and a power cut
  soon after can leave them incomplete.
- After Ctrl-C or a kill, unfinished files stay in the folder, hidden, until the next run that writes
  the same files.
- Other files in the folder are left alone. In a run without `--plot`, that includes an earlier run's
  plots, so the patch numbers in an old `plots.csv` may not be those of the `patches.csv` beside it.
- A run is refused with exit code 2 if a file that it would replace is the grid, or can't be looked
  at, such as a link that leaves the folder. A grid that comes down a pipe is known by its text, which
  such a file would end with, so one that was edited on the way can't be recognized.
