# Notes

## Open questions
SPEC.md is a brief, so these were decided here.
- **Is a cell on the grid's border "beside missing data"?** Taken as yes: nothing is known beyond
  the border, so the outermost cells are unknown. "Beside" includes the four corners.
- **What is a surrounding average near a gap or the border?** Averaging whatever is left would be
  lopsided, and would draw false ridges and valleys on an even hillside. So the square shrinks until
  it holds no missing data.
- **What if the small and the large average disagree?** The small one wins, so a gully on a
  mountain top is a valley.
- **Do cells that only touch at a corner make one patch?** No, since nobody can build or walk
  through a point.

## Rules that must always hold
1. Raising the whole terrain by a constant changes no result.
2. A cell that's missing, or beside missing data, is unknown on every map. No other cell is.
3. An unknown cell never joins a patch, and nor does one that's outside my slope limits.
4. A patch is all of one connected piece of suitable ground, and no piece that's large enough is
   left out.
5. The landform counts, including unknowns, add up to the number of cells.
6. An even hillside is never called a ridge or a valley, even next to a gap or the border.
7. A damaged grid is refused, and my grid is never overwritten.
