// The command line.
import cli
import ./blocks { Factor }
import ./criteria { Criteria }
import ./measures { Hundredths }
import ./request { Arc, Avoid, Count, Request, Sides }
import ./runs { Limits }
import ./surface { Altitude, Azimuth }
import ./surroundings { Prominence, Radius, Rules }

type Degrees = Hundredths where 0 <= it <= 90, "has to be from 0 to 90 degrees"
type SquareMeters = F64 where it >= 0.0, "can't be negative"

pub type Format = png | asc

// Maps the shade, steepness, facing and landform of an Esri ASCII elevation grid, and lists the
// patches of ground that are within your slope limits, and the best places in them for a plot.
pub data Options {
  grid: cli.FileOrDash,           // the heights, in meters, or - for standard input
  out: cli.File,                  // the folder to write to
  format: Format = :png,          // pictures, or grids of numbers
  merge: Factor = 1,              // first average each block of N by N cells into one cell
  sun_azimuth: Azimuth = 315.0,   // the sun's bearing, clockwise from north
  sun_altitude: Altitude = 45.0,  // the sun's angle above the horizon
  small_radius: Radius = 3,       // how far the small average reaches
  large_radius: Radius = 15,      // how far the large average reaches
  prominence: Prominence = 5.0,   // how far a ridge or valley is from an average, for its radius
  flat_below: Degrees = 5,        // the steepness at which flat becomes slope
  min_slope: Degrees = 0,         // the least steepness in a patch
  max_slope: Degrees = 10,        // the most steepness in a patch
  min_area: SquareMeters = 0.0,   // the smallest patch to list, in square meters
  avoid: List<Avoid>,             // keep ridge, valley or ridge,valley out of patches
  plot: Sides?,                   // find places for a plot of these sides in meters, such as 20x30
  plot_facing: Arc?,              // keep only places that face from A clockwise to B degrees
  plots: Count?,                  // the most plots to choose, or else 10
}
  where small_radius <= large_radius, "--small-radius is above --large-radius",
    min_slope <= max_slope, "--min-slope is above --max-slope",
    plot is not none or plot_facing is none, "--plot-facing needs --plot",
    plot is not none or plots is none, "--plots needs --plot"

pub Options is cli.Cli {
  grid as "GRID",
  out as "-o --out FOLDER",
  format as "--format",
  merge as "--merge N",
  sun_azimuth as "--sun-azimuth DEGREES",
  sun_altitude as "--sun-altitude DEGREES",
  small_radius as "--small-radius CELLS",
  large_radius as "--large-radius CELLS",
  prominence as "--prominence PERCENT",
  flat_below as "--flat-below DEGREES",
  min_slope as "--min-slope DEGREES",
  max_slope as "--max-slope DEGREES",
  min_area as "--min-area AREA",
  avoid as "--avoid LANDFORMS",
  plot as "--plot WxD",
  plot_facing as "--plot-facing A-B",
  plots as "--plots N"
}

pub fn Options.rules(self) -> Rules {
  Rules {
    small: @small_radius,
    large: @large_radius,
    prominence: @prominence,
    flat_below: u16(@flat_below.units),
  }
}

pub fn Options.criteria(self) -> Criteria {
  Criteria { limits: @limits(), min_area: @min_area, request: @request() }
}

fn Options.limits(self) -> Limits {
  Limits { low: u16(@min_slope.units), high: u16(@max_slope.units), avoid: Avoid.all_of(@avoid) }
}

fn Options.request(self) -> Request? {
  Request { sides: try @plot, arc: @plot_facing, count: @plots else 10 }
}
