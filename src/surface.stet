// Steepness, facing and shade, from each cell's eight neighbors (Horn's method).
import math { pi }
import ./grid { CellSize }

// Steepness is in hundredths of a degree, up to 9000.
pub const unknown_steepness: u16 = 9001

// Facing is the way downhill, in whole degrees clockwise from north, up to 359.
pub const level: u16 = 360
pub const unknown_facing: u16 = 361

// Shade runs from 1, for ground that the sun doesn't light, to 255.
pub const unknown_shade: u8 = 0

pub type Azimuth = F64 where 0.0 <= it <= 360.0, "has to be from 0 to 360 degrees"
pub type Altitude = F64 where 0.0 <= it <= 90.0, "has to be from 0 to 90 degrees"

// A vector of length 1 that points at the sun.
pub data Sun { east: F32, north: F32, up: F32 }

pub fn Sun.new(azimuth: Azimuth, altitude: Altitude) -> Sun {
  (around, up) = (azimuth.to_radians(), altitude.to_radians())
  Sun { east: F32(around.sin() * up.cos()), north: F32(around.cos() * up.cos()), up: F32(up.sin()) }
}

// Returns how much higher one side of a cell is than the other, counting the middles twice. Each
// argument is the difference of two opposite neighbors. Only a lane that holds `grid.missing` can
// wrap, and its answer is dropped.
inline fn weighted(first: i32, middle: i32, last: i32) -> i32 { first +% middle +% middle +% last }

// Returns the angle of the point (run, rise), from 0 to 90 degrees, where neither is negative.
// `atan2` isn't vector code, so this uses formula 4.4.49 of Abramowitz and Stegun.
inline fn degrees(rise: F32, run: F32) -> F32 {
  is_steep = rise > run
  ratio = (if is_steep { run } else { rise }) / (if is_steep { rise } else { run })
  square = ratio * ratio
  var series = F32(0.0028662257)
  series = series * square - 0.0161657367
  series = series * square + 0.0429096138
  series = series * square - 0.0752896400
  series = series * square + 0.1065626393
  series = series * square - 0.1420889944
  series = series * square + 0.1999355085
  series = series * square - 0.3333314528
  angle = (series * square + 1.0) * ratio * F32(180.0 / pi)
  if is_steep { 90.0 - angle } else { angle }
}

// Rounds a number from 0 to 65,535. Adding 2^23 leaves no bits for a fraction.
inline fn nearest(number: F32) -> u16 { u16.wrap((number + 8_388_608.0).bits()) }

// `east` and `north` are how fast the ground rises in those directions, and aren't both zero.
inline fn downhill_bearing(east: F32, north: F32) -> u16 {
  from_axis = degrees(east.abs(), north.abs())
  from_north = if north > 0.0 { 180.0 - from_axis } else { from_axis }
  bearing = nearest(if east > 0.0 { 360.0 - from_north } else { from_north })
  if bearing == 360 { 0 } else { bearing }
}

// Fills in one row of the three maps. `heights` holds that row and the ones above and below it.
// The first and last cells have no neighbors on one side, and are left alone.
pub simd fn measure_row(
  heights: [i32],
  known: [Bool],
  cell_size: CellSize,
  sun: Sun,
  edit steepness: [u16],
  edit facing: [u16],
  edit shade: [u8],
) {
  require heights.size == 3 * known.size
  require steepness.size == known.size, facing.size == known.size
  require shade.size == known.size

  width = known.size
  (above, row, below) = (heights[..width], heights[width..2 * width], heights[2 * width..])
  per_run = F32(1.0 / (8.0 * 1000.0 * cell_size))  // The weights add up to 4, over 2 cells.
  for x in 1..width - 1 {
    to_east =
      weighted(above[x + 1] -% above[x - 1], row[x + 1] -% row[x - 1], below[x + 1] -% below[x - 1])
    to_north =
      weighted(above[x - 1] -% below[x - 1], above[x] -% below[x], above[x + 1] -% below[x + 1])

    (east, north) = (F32(to_east) * per_run, F32(to_north) * per_run)
    squared = east * east + north * north
    light = (sun.up - east * sun.east - north * sun.north) / (squared + 1.0).sqrt()

    hundredths = nearest(100.0 * degrees(squared.sqrt(), 1.0))
    bearing = if (to_east | to_north) == 0 { level } else { downhill_bearing(east, north) }
    gray = u8.wrap(nearest(if light > 0.0 { 1.0 + 254.0 * light } else { 1.0 }))

    is_known = known[x]
    steepness[x] = if is_known { hundredths } else { unknown_steepness }
    facing[x] = if is_known { bearing } else { unknown_facing }
    shade[x] = if is_known { gray } else { unknown_shade }
  }
}
