// Steepness, facing and shade, from each cell's eight neighbors (Horn's method).
import masks
import math { pi }
import ./clearance { group }
import ./grid { CellSize }
import ./landform { Relief }

// Steepness is in hundredths of a degree, up to 9000.
pub const unknown_steepness: u16 = 9001

// Facing is the way downhill, in whole degrees clockwise from north, up to 359.
pub const level: u16 = 360
pub const unknown_facing: u16 = 361

// Shade runs from 1, for ground that the sun doesn't light, to 255.
pub const unknown_shade: u8 = 0

pub type Azimuth = F64 where 0.0 <= it <= 360.0, "has to be from 0 to 360 degrees"
pub type Altitude = F64 where 0.0 <= it <= 90.0, "has to be from 0 to 90 degrees"

// A vector of length 1 that points at the sun.
pub data Sun { east: F32, north: F32, up: F32 }

pub fn Sun.new(azimuth: Azimuth, altitude: Altitude) -> Sun {
  (around, up) = (azimuth.to_radians(), altitude.to_radians())
  Sun { east: F32(around.sin() * up.cos()), north: F32(around.cos() * up.cos()), up: F32(up.sin()) }
}

// Returns the angle whose tangent is `ratio`, which is from 0 to 1. `atan` isn't vector code, so
// this uses formula 4.4.49 of Abramowitz and Stegun.
inline fn gentle_degrees(ratio: F32) -> F32 {
  square = ratio * ratio
  var series = F32(0.0028662257)
  series = series * square - 0.0161657367
  series = series * square + 0.0429096138
  series = series * square - 0.0752896400
  series = series * square + 0.1065626393
  series = series * square - 0.1420889944
  series = series * square + 0.1999355085
  series = series * square - 0.3333314528
  (series * square + 1.0) * ratio * F32(180.0 / pi)
}

// Returns the angle of the point (run, rise), from 0 to 90 degrees, where neither is negative.
inline fn degrees(rise: F32, run: F32) -> F32 {
  is_steep = rise > run
  angle = gentle_degrees((if is_steep { run } else { rise }) / (if is_steep { rise } else { run }))
  if is_steep { 90.0 - angle } else { angle }
}

// Rounds a number from 0 to 65,535. Adding 2^23 leaves no bits for a fraction.
inline fn nearest(number: F32) -> u16 { u16.wrap((number + 8_388_608.0).bits()) }

// `east` and `north` are how fast the ground rises in those directions, and aren't both zero. North
// may come out as 360.
inline fn downhill_bearing(east: F32, north: F32) -> u16 {
  from_axis = degrees(east.abs(), north.abs())
  from_north = if north > 0.0 { 180.0 - from_axis } else { from_axis }
  nearest(if east > 0.0 { 360.0 - from_north } else { from_north })
}

// One row of the three maps, in whole groups of cells, and then one more group that's unknown.
pub data Row { steepness: List<u16>, facing: List<u16>, shade: List<u8> }

// Whether a cell is unknown on all three maps
pub spec fn Row.is_blank(self, x: Int) -> Bool {
  @steepness.get(x) == unknown_steepness
    and @facing.get(x) == unknown_facing
    and @shade.get(x) == unknown_shade
}

pub fn Row.new(groups: Size) -> Row {
  claim result.steepness.size == (groups + 1) * group
  claim every x in 0..result.steepness.size { result.is_blank(x) }

  cells = (groups + 1) * group
  Row {
    steepness: List.filled(cells, unknown_steepness),
    facing: List.filled(cells, unknown_facing),
    shade: List.filled(cells, unknown_shade),
  }
}

const lanes = 32

// Measures the cells from `x` on. Each row of heights starts one cell before them.
inline fn Row.measure_lanes(
  edit self,
  x: Size,
  above: [i32],
  row: [i32],
  below: [i32],
  known: u32,
  per_run: F32,
  sun: Sun,
) {
  require above.size == lanes + 2, row.size == lanes + 2, below.size == lanes + 2
  claim @steepness.size == old @steepness.size
  claim every k in 0..lanes { has_bit(known, k) or @is_blank(x + k) }
  claim every other in 0..@steepness.size {
    if not (x <= other < x + lanes) and (old self).is_blank(other) { @is_blank(other) }
  }

  // How much higher one side of a cell is than the other, counting the middles twice. The answer
  // fits, so wrapping does no harm, except in a lane that holds `grid.missing`, which is dropped.
  var to_east = [i32(0); lanes], to_north = [i32(0); lanes]
  for k in 0..lanes {
    (rising, falling) = (above[k + 2] -% below[k], above[k] -% below[k + 2])
    (across, up) = (row[k + 2] -% row[k], above[k + 1] -% below[k + 1])
    to_east[k] = rising -% falling +% across +% across
    to_north[k] = rising +% falling +% up +% up
  }

  var east = [F32(0); lanes], north = [F32(0); lanes], squared = [F32(0); lanes]
  for k in 0..lanes { east[k] = F32(to_east[k]) * per_run }
  for k in 0..lanes { north[k] = F32(to_north[k]) * per_run }
  for k in 0..lanes { squared[k] = east[k] * east[k] + north[k] * north[k] }

  var hundredths = [u16(0); lanes], bearings = [u16(0); lanes], grays = [u8(0); lanes]
  for k in 0..lanes {
    light = (sun.up - east[k] * sun.east - north[k] * sun.north) / (squared[k] + 1.0).sqrt()
    grays[k] = u8.wrap(nearest(if light > 0.0 { 1.0 + 254.0 * light } else { 1.0 }))
  }

  for k in 0..lanes { bearings[k] = downhill_bearing(east[k], north[k]) }
  for k in 0..lanes {
    bearings[k] = if bearings[k] == 360 { 0 } else { bearings[k] }
  }

  sloping = masks.bitmask_x32(k => (to_east[k] | to_north[k]) != 0)
  for k in 0..lanes {
    bearings[k] = if (sloping >> k) & 1 == 1 { bearings[k] } else { level }
  }

  // Dividing is the slowest step, and up to 45 degrees it's only by 1.
  if masks.bitmask_x32(k => squared[k] > 1.0) & known == 0 {
    for k in 0..lanes {
      hundredths[k] = nearest(100.0 * gentle_degrees(squared[k].sqrt()))
    }
  } else {
    for k in 0..lanes {
      hundredths[k] = nearest(100.0 * degrees(squared[k].sqrt(), 1.0))
    }
  }

  edit steepness = @steepness[x..x + lanes]
  for k in 0..lanes {
    steepness[k] = if (known >> k) & 1 == 1 { hundredths[k] } else { unknown_steepness }
  }

  edit facing = @facing[x..x + lanes]
  for k in 0..lanes {
    facing[k] = if (known >> k) & 1 == 1 { bearings[k] } else { unknown_facing }
  }

  edit shade = @shade[x..x + lanes]
  for k in 0..lanes {
    shade[k] = if (known >> k) & 1 == 1 { grays[k] } else { unknown_shade }
  }
}

// Takes the heights of a row and of the ones above and below it, each with a spare cell at either
// end. `reliefs` says which cells are known.
pub simd fn Row.measure(
  edit self,
  above: [i32],
  row: [i32],
  below: [i32],
  reliefs: [Relief],
  cell_size: CellSize,
  sun: Sun,
) {
  require row.size == group * reliefs.size + 2, above.size == row.size, below.size == row.size
  claim @steepness.size == old @steepness.size

  // A cell that isn't known is unknown on all three maps, and those after the row stay so.
  claim every x in 0..group * reliefs.size { landform.is_known_at(reliefs, x) or @is_blank(x) }
  claim every x in group * reliefs.size..@steepness.size {
    if (old self).is_blank(x) { @is_blank(x) }
  }

  per_run = F32(1.0 / (8.0 * 1000.0 * cell_size))  // The weights add up to 4, over 2 cells.
  for x in 0..group * reliefs.size by lanes {
    known = u32.wrap(reliefs[x / group].known() >> (x % group))

    if known == 0 {
      @steepness[x..x + lanes].fill(unknown_steepness)
      @facing[x..x + lanes].fill(unknown_facing)
      @shade[x..x + lanes].fill(unknown_shade)
    } else {
      end = x + lanes + 2
      @measure_lanes(x, above[x..end], row[x..end], below[x..end], known, per_run, sun)
    }
  }
}
