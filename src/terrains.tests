// Terrains for the tests of several modules.
import random
import ./grid { Grid }
import ./packed { Packed }
import ./steps { Step }

// A grid with its heights in a plain list.
pub data Terrain {
  width: grid.Side,
  rows: grid.Side,
  cell_size: grid.CellSize,
  heights: List<i32>,
  step: Step = 1,
}

pub fn Terrain.packed(self) -> Grid {
  var scratch = List<u8>()
  Grid(
    @width,
    @rows,
    @cell_size,
    @step,
    @heights.chunks(150).map(stretch => Packed(stretch, edit scratch)),
  )
}

pub fn cells_of(terrain: Grid) -> List<i32> {
  var cells = List.filled(terrain.width * terrain.rows, i32(0))
  for y in 0..terrain.rows { terrain.unpack(0, y, edit cells.chunk(y, terrain.width)) }
  cells
}

pub fn of(
  width: grid.Side,
  rows: grid.Side,
  cell_size: grid.CellSize,
  height_at: fn(Int, Int) -> Int?,
) -> Terrain {
  heights = List.filled_by(width * rows, cell => {
    if height_at(cell % width, cell / width) is some(known) { i32(known) } else { grid.missing }
  })

  Terrain { width, rows, cell_size, heights }
}

// How far heights stray, in millimeters. `extreme` puts each at one end of the range.
pub table Roughness | spread: Int {
  smooth            | 2
  gentle            | 800
  rugged            | 30_000
  extreme           | 500_000_000
}

pub table Gaps | percent: Int {
  no_gaps      | 0
  few          | 1
  many         | 15
}

// The sizes cover grids with no inside, and rows that fill several vectors and leave a remainder.
pub type Width = Int where 1 <= it <= 140
pub type Rows = Int where 1 <= it <= 16
pub data Recipe { width: Width, rows: Rows, roughness: Roughness, gaps: Gaps, seed: u16 }

pub fn Recipe.grid(self) -> Terrain {
  var rng = random.new(u64(@seed))
  of(@width, @rows, 10.0, (_, _) => {
    if rng.below(100) < @gaps.percent { return none }
    if @roughness is :extreme { return rng.below(2) * @roughness.spread }
    rng.below(2 * @roughness.spread) - @roughness.spread
  })
}

// Returns none for missing data, and beyond the border.
pub fn height_at(terrain: Terrain, x: Int, y: Int) -> Int? {
  if not (0 <= x < terrain.width and 0 <= y < terrain.rows) { return none }
  cell = terrain.heights[y * terrain.width + x]
  if cell == grid.missing { none } else { Int(cell) }
}

// Returns the sum of the square around a cell, or none if any of it is missing.
pub fn square_sum(terrain: Terrain, x: Int, y: Int, radius: Int) -> Int? {
  var sum = 0
  for row in y - radius..=y + radius {
    for column in x - radius..=x + radius { sum += try height_at(terrain, column, row) }
  }

  sum
}

// Returns the heights of a rectangle, or none if any of them is missing.
pub fn heights_in(terrain: Terrain, west: Int, north: Int, columns: Int, rows: Int) -> List<Int>? {
  var heights = List<Int>()
  for y in north..north + rows {
    for x in west..west + columns { heights.push(try height_at(terrain, x, y)) }
  }

  heights
}
