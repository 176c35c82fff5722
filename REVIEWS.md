# Reviews

## 2027-01-07, at a502556
One bug, which is about speed. I found no wrong answer and no panic.

### Bug: many long, narrow plots on level ground take minutes

    awk 'BEGIN { print "ncols 10000\nnrows 10000\ncellsize 1"
      for (x = 0; x < 10000; x++) row = row "7 "
      for (y = 0; y < 10000; y++) print row }' > tmp/level.asc
    tmp/main tmp/level.asc -o tmp/maps --plot 10x2000 --plots 1000

- **Right:** 1,000 plots in seconds. The same options take 7 s on hills or an even slope of that
  size, and 1,000 plots of 300x300 take 7 s on this grid. README.md's slowest time for plots is 20 s,
  and the ticket for plots asked for seconds with 20x30 "even on wholly level ground".
- **Seen:** 213 s on four idle cores, with nothing printed meanwhile. It takes 4 s for 10 plots and
  26 s for 300, and `--plot 30x1000 --plots 1000` takes 39 s.
- The grid needn't all be level. With 8,000 level rows, like flattened water, and then 2,000 of rough
  shore, it took 259 s. A round lake in 5,000 by 5,000 cells, with `--plot 10x1000`, took only 2 s.

### For the owner to decide
Each of these is documented or could be meant, but could hurt a user. I saw them all.
1. **A grid that's edited down a pipe can be overwritten.** `sed 's/cellsize 1/cellsize 2/'
   p/shade.asc | tmp/main - -o p --format asc` replaces p/shade.asc, and exits with 0.
2. **Merging can make a hillside's plots look level.** On an even 8.5° slope of 1 m cells that faces
   north, `--plot 20x30 --plot-facing 135-225` rightly finds none. With `--merge 20` or `30` it finds
   a plot with a fall of 0.000, a facing of -1 and a cut of 0.0, where unmerged the best has 2.850, 0
   and 225.0. The ticket for plots made a side of one cell level, but README.md doesn't warn of it.
3. **A second `--avoid` replaces the first.** On README.md's hills, `--avoid ridge --avoid valley`
   gives the patches of `--avoid valley`, with ridges in them and no warning.
4. **Two runs at once into one folder can leave some maps from each.** With `--merge 1` and
   `--merge 2` on those hills, that happened in 53 of 300 tries, and both exited with 0.
5. **An earlier run's plots stay beside new patches.** After `--plot 20x30`, a run with just
   `--max-slope 2` leaves plots.csv and plots.png, whose patch numbers are the old ones.
6. **Scattered gaps spread fast when merged.** With one cell in 200 missing, 5% of the map is unknown,
   then 17% with `--merge 2`, 68% with 5, and 99% with 10. This is NOTES.md's first open question.
7. **A file that's cut inside its last height is accepted.** In 3 by 3 cells of 10 m, all 100 m high,
   a last height that's cut to `1` gives a steepness of 60.26°. Only the lack of a final line break
   shows it.
8. **A grid in degrees passes if its cells are 0.01 or more.** One arc minute (0.0166666667) is taken
   as 1.7 cm, without a warning.
9. **A cell size with float noise makes plots a cell larger.** With `cellsize 0.999999999999`,
   `--plot 20x30` takes 21 by 31 cells.

### What I tried
- 4,716 random grids against a separate model: every grid of numbers, both tables, the counts, and
  the pictures of patches and plots. They varied merges, gaps, markers, origins, cell sizes, number
  formats, line ends and options, and each was both named and piped. All agreed.
- 3,000 by 2,310 cells with gaps against their transpose, with radii up to 700 and with `--merge 3`.
- The edges of the options and the header, such as origins of 1e308 and a merged cell of 1,000 km.
- Links, named pipes, odd file names, a folder in an output's place, the program's own maps as input,
  the same grid twice, and a file that's replaced or cut short during a run.
- Sizes: 46,340 by 46,340 cells (8 s, or 5 s with `--merge 2`), and 3 by 20 million either way round.
  Whole runs that merge 10,000 by 10,000 cells took at most half a second.

## 2027-01-07, a second review, at 93657a2
I found no new bug. The code hasn't changed since the review above, so its bug is still open.

### For the owner to decide
These follow the documented rules, but could hurt a user. I saw them all, each with exit code 0 and
no warning. "The hills" are README.md's.
1. **An even hillside gets ridges and valleys if its heights are coarser than millimeters.**

       awk 'BEGIN { print "ncols 200\nnrows 200\ncellsize 0.05"
         for (y = 0; y < 200; y++) for (x = 0; x < 200; x++)
           printf "%.2f\n", 100 + 0.05 * (0.071 * x + 0.023 * y) }' | tmp/main - -o tmp/maps

   That's a plane of 4.3°, to the centimeter. It gets 192 ridge and 187 valley cells, all next to the
   unknown border. In whole meters and cells of 2 m, the same slope is 38% ridge or valley. The
   landform rule does ask for that, given those heights. But NOTES.md's rule 6 says "never", and
   README.md calls it proved "though its heights were rounded", which is only so for millimeters.
2. **A void with an undeclared marker gets the best plots.** Set a block of 20 by 20 cells of the
   hills to -32768, a common marker, with no `NODATA_value` line. None of them is unknown, and all
   ten plots of `--plot 20x30` are in the void, 32 km below sea level, with a fall of 0.000.
3. **So does flattened water.** Raise each height of the hills that's under 460 to 460, as a survey
   shows a lake. All ten plots are on the water, and README.md doesn't say to mark it as missing.
4. **A header with `ncols` and `nrows` swapped is accepted,** even if every line has 400 heights and
   it says `ncols 300`. The hills then go from 36% ridge or valley to 93%, and from 92 patches to
   2,808. NOTES.md says that line breaks don't matter, but here they're the only sign of the damage.

### What I tried
- 631 random grids of up to about 6 million cells against a separate model, to cross the edges of
  tiles and bands: every cell of every grid and picture, both tables and the counts. They had radii
  up to 5,200, plots up to 300 cells a side, merges, gaps, spikes of 240 km, long thin shapes, and 1
  to 16 cores. All agreed.
- Three grids under valgrind, which has no AVX-512, and the bytes were the same.
- Output folders with `..`, links and odd names, and a namesake that's private, a link or a pipe.
  `-o a/b/../c` is refused with "access is denied" if a/b doesn't exist yet.
- Standard input as a socket, a non-blocking pipe and a partly read file, closed streams, and low
  limits on open files, file size and stack.
- Four kinds of signal during a run. The old files stayed whole, and the next run left no drafts.
- Odd numbers, such as huge exponents and `1.#QNAN`, and grids in `%.18e` or mostly of long markers.
- 700 million cells (4.9 GB), named and piped, with a map of 4 GB and radii up to 3,000 (7 GB of
  memory). On 10,000 by 10,000 cells of noise, terraces, coast and hills, no search for plots took
  over 10 s.
