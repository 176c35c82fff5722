// The maps as pictures, with a pixel for each cell. An unknown cell is transparent.
import ./clearance { group }
import ./landform
import ./maps { Kind }
import ./patches { Patches }
import ./places { Place }
import ./plots { Plots }
import ./png { Color }
import ./runs { Limits }
import ./surface
import ./survey { Row }

// Every palette starts with the color of unknown cells, for a viewer that can't show transparency.
const unknown_color = Color { red: 255, green: 0, blue: 255 }
const black = rgb(0x000000)

fn rgb(code: u32) -> Color {
  Color { red: u8.wrap(code >> 16), green: u8.wrap(code >> 8), blue: u8.wrap(code) }
}

// Returns the color that's `step` of `steps` along the way from one to the other.
fn blend(from: Color, to: Color, step: Int, steps: Int) -> Color {
  Color {
    red: u8((Int(from.red) * (steps - step) + Int(to.red) * step) / steps),
    green: u8((Int(from.green) * (steps - step) + Int(to.green) * step) / steps),
    blue: u8((Int(from.blue) * (steps - step) + Int(to.blue) * step) / steps),
  }
}

// Returns a color for each position up to the last stop's.
fn ramp(stops: [(Int, u32)]) -> List<Color> {
  var colors: List<Color> = [rgb(stops[0].1)]
  for at in 1..stops.size {
    ((start, from), (end, to)) = (stops[at - 1], stops[at])
    for step in 1..=end - start { colors.push(blend(rgb(from), rgb(to), step, end - start)) }
  }

  colors
}

// Returns each color in `levels` shades, so that the relief shows through it.
fn shaded(codes: [u32], levels: Int) -> List<Color> {
  codes.flat_map(code => {
    shadow = blend(black, rgb(code), 2, 5)
    List.filled_by(levels, level => blend(shadow, rgb(code), level, levels - 1))
  })
}

const shade_levels = 32
const per_level = 256 / shade_levels

const patch_colors = shaded([0xffffff, 0x3cdc5a], shade_levels)

// None of these is near the gray of the relief or the green of a patch.
const plot_colors: [u32; 8] = [
  0xe6001e, 0xffe100, 0x1446ff, 0xff8c00, 0x7a1fd1, 0xff6ec7, 0x8c0028, 0x14096e,
]

// Returns a position in `plot_colors`. A plot may be two cells wide, which leaves no room for an
// outline. So each way round has four colors, which repeat like a checkerboard of plots: two that
// touch are a whole side apart, one way or the other.
fn color_of(place: Place) -> Int {
  place.west / place.columns % 2
    + 2 * (place.north / place.rows % 2)
    + 4 * Int(place.columns < place.rows)
}

// Two plots that touch, even at a corner, have different colors.
pub proof fn neighbors_differ(one: Place, other: Place) {
  require (other.columns, other.rows) == (one.columns, one.rows)
    or (other.columns, other.rows) == (one.rows, one.columns)
  require not one.overlaps(other)
  require one.west <= other.east(),
    other.west <= one.east(),
    one.north <= other.south(),
    other.north <= one.south()
  claim color_of(one) != color_of(other)
}

pub fn palette(kind: Kind) -> List<Color> {
  known = match kind {
    :shade => ramp([(0, 0x010101), (254, 0xffffff)])
    // A position is half a degree.
    :steepness => ramp([
      (0, 0xffffe5),
      (20, 0xfed976),
      (40, 0xfd8d3c),
      (60, 0xe31a1c),
      (90, 0x67005f),
      (180, 0),
    ])
    // A position is two degrees, and the last is for level ground.
    :facing => ramp([
      (0, 0x3b5bc4),
      (45, 0x4fb477),
      (90, 0xf7e06e),
      (135, 0xd9577a),
      (180, 0x3b5bc4),
    ])[..180] + [rgb(0xb0b0b0)]
    // Ridge, valley, slope and flat
    :landform => shaded([0xf0703c, 0x4696f0, 0xfaebbe, 0x96dc82], shade_levels)
    :patches => patch_colors
    :plots => patch_colors + plot_colors.map(rgb)
  }

  [unknown_color] + known
}

inline fn in_relief(color: u8, shade: u8) -> u8 { 1 + color * shade_levels + shade / per_level }

// Which cells the map of patches shows. Until they've been joined, that's only known if no patch
// can be dropped.
pub type Shown = within(Limits) | listed(read Patches, read Plots?)

// Fills whole groups of `pixels` with positions in the palette, for row `y`.
pub simd fn paint(kind: Kind, y: Int, row: Row, shown: Shown, edit pixels: [u8]) {
  require pixels.size == group * row.reliefs.size

  for at, relief in row.reliefs {
    (shade, steepness) =
      (row.surface.shade.chunk(at, group), row.surface.steepness.chunk(at, group))
    edit out = pixels.chunk(at, group)
    match kind {
      :shade => for k in 0..group { out[k] = shade[k] }
      :steepness => for k in 0..group {
        out[k] = if steepness[k] < surface.unknown_steepness {
          u8(1 + steepness[k] / 50)
        } else {
          0
        }
      }
      :facing => {
        facing = row.surface.facing.chunk(at, group)
        for k in 0..group {
          out[k] = if facing[k] <= surface.level { u8(1 + facing[k] / 2) } else { 0 }
        }
      }
      :landform => {
        codes = relief.codes(row.gentle[at])
        for k in 0..group {
          out[k] = if codes[k] == 0 { 0 } else { in_relief((codes[k] -% 1) & 3, shade[k]) }
        }
      }
      :patches | :plots => {
        suitable = if shown is :within(limits) { limits.suitable(steepness, relief) } else { 0 }

        for k in 0..group {
          pixel = if landform.has(suitable, k) {
            in_relief(1, shade[k])
          } else {
            in_relief(0, shade[k])
          }

          out[k] = if shade[k] == surface.unknown_shade { 0 } else { pixel }
        }
      }
    }
  }

  if kind is :patches | :plots and shown is :listed(suitable, _) {
    suitable.each_run(y, (start, end, _) => {
      for x in start..end { pixels[x] = in_relief(1, row.surface.shade[x]) }
    })
  }

  if kind is :plots and shown is :listed(_, some(chosen)) {
    for (place, _) in chosen.in_row(y) {
      pixels[place.west..place.east()].fill(u8(1 + patch_colors.size + color_of(place)))
    }
  }
}
