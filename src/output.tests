import system { FakeDisk }
import ./clearance { group }
import ./landform
import ./patches { Patches }
import ./plots { Plots }
import ./request { Avoid, Request, Sides }
import ./runs { Limits }
import ./surface { Sun }
import ./surroundings { Rules }
import ./survey { Row }
import ./terrains

with Fs, Disk, FileInfo, FileControl = FakeDisk.new()

const gentle = Criteria { limits: Limits { low: 0, high: 250 } }

// The cells of these tests are 10 m wide.
fn at_least(min_cells: Int) -> Criteria { Criteria { ..gentle, min_area: 100.0 * F64(min_cells) } }

fn survey_of(terrain: terrains.Terrain) -> (Header, Survey) {
  (top, _) = header.parse("ncols {terrain.width}\nnrows {terrain.rows}\ncellsize 10\n")
  rules = Rules { small: 1, large: 3, prominence: 5.0, flat_below: 200 }
  (top, Survey(terrain.packed(), Sun(315.0, 20.0), rules))
}

// Returns a map's word for each cell of a row, one at a time.
fn plain_words(kind: Kind, found: Survey, suitable: Patches, y: Int) -> List<Text> {
  var row = Row(found), numbers = List.filled(found.terrain.width, u32(0))
  row.move_to(found, y)
  suitable.each_run(y, (start, end, number) => numbers[start..end].fill(number))
  List.filled_by(found.terrain.width, x => {
    name = row.reliefs[x / group].name(x % group, landform.has(row.gentle[x / group], x % group))
    if name is :unknown { return "-9999" }
    match kind {
      :shade => "{row.surface.shade[x]}"
      :steepness => (F64(row.surface.steepness[x]) / 100.0).to_fixed(2)
      :facing => if row.surface.facing[x] == surface.level {
        "-1"
      } else {
        "{row.surface.facing[x]}"
      }
      :landform => "{Int(name)}"
      :patches => "{numbers[x]}"
      :plots => "0"
    }
  })
}

test "the grids have each cell's word, however the rows are banded" (
  recipe: terrains.Recipe,
  band_cells: u8,
  min_cells: u8,
) {
  (top, found) = survey_of(recipe.grid())
  whole = save("whole", :asc, top, found, at_least(min_cells % 4))
  banded = save("banded", :asc, top, found, at_least(min_cells % 4), 1 + Int(band_cells))
  expect banded.census == whole.census
  expect io.read("banded/patches.csv") == io.read("whole/patches.csv")
  for kind in Kind.all.filter(kind => kind != :plots) {
    var expected = maps.head(top)
    for y in 0..top.rows {
      expected.add("{plain_words(kind, found, whole.suitable, y).join(" ")}\n")
    }

    expect io.read_text("whole/{kind.name}.asc") == expected
    expect io.read_text("banded/{kind.name}.asc") == expected
  }
}

fn pixels_in(picture: Path, top: Header, y: Int) -> List<u8> {
  file = io.read(picture)
  first = (file.find_bytes("IDAT") else panic("it's a PNG")) + 23  // So few pixels are one block.
  copy file[first + y * (top.width + 1) + 1..][..top.width]
}

test "the picture of patches shows just those that are large enough" (
  recipe: terrains.Recipe,
  min_cells: u8,
) {
  (top, found) = survey_of(recipe.grid())
  _ = save("maps", :png, top, found, at_least(min_cells % 4))
  suitable = save("maps", :asc, top, found, at_least(min_cells % 4)).suitable
  for y in 0..top.rows {
    pixels = pixels_in("maps/patches.png", top, y)
    for x, word in plain_words(:patches, found, suitable, y) {
      pixel = pixels[x]
      expect (pixel == 0) == (word == "-9999") and (pixel > 32) == (word != "-9999" and word != "0")
    }
  }
}

test "the maps of patches have just the cells within the limits that aren't avoided" (
  recipe: terrains.Recipe,
  avoid: Avoid,
) {
  (top, found) = survey_of(recipe.grid())
  narrowed = Criteria { limits: Limits { low: 0, high: 6000, avoid } }
  _ = save("maps", :png, top, found, narrowed)
  suitable = save("maps", :asc, top, found, narrowed).suitable
  for y in 0..top.rows {
    (names, slopes) =
      (plain_words(:landform, found, suitable, y), plain_words(:steepness, found, suitable, y))
    pixels = pixels_in("maps/patches.png", top, y)
    for x, word in plain_words(:patches, found, suitable, y) {
      is_avoided = (avoid.ridges and names[x] == "1") or (avoid.valleys and names[x] == "2")
      is_in = slopes[x].to_float() is some(slope) and 0.0 <= slope <= 60.0 and not is_avoided
      expect (word != "-9999" and word != "0") == is_in and (pixels[x] > 32) == is_in
    }
  }
}

// A picture's bands keep only the runs at their edges, unless some patches may be too small.
test "pictures list the patches that grids do, however the rows are banded" (
  recipe: terrains.Recipe,
  band_rows: terrains.Rows,
  min_cells: u8,
) {
  (top, found) = survey_of(recipe.grid())
  grids = save("grids", :asc, top, found, at_least(min_cells % 4))
  drawn = save("drawn", :png, top, found, at_least(min_cells % 4), band_rows * top.width)
  expect drawn.census == grids.census
  expect io.read("drawn/patches.csv") == io.read("grids/patches.csv")
}

const small_plots = Criteria {
  ..gentle,
  request: Request { sides: Sides { width: 20, depth: 30 }, arc: none, count: 300 },
}

fn plot_numbers(top: Header, chosen: Plots?) -> List<Int> {
  some(found) = chosen else panic("plots were asked for")
  var numbers = List.filled(top.width * top.rows, 0)
  for rank, plot in found.ranked {
    for y in plot.place.north..plot.place.south() {
      numbers.chunk(y, top.width)[plot.place.west..plot.place.east()].fill(rank + 1)
    }
  }

  numbers
}

test "the grid of plots has each cell's plot, however the rows are banded" (
  recipe: terrains.Recipe,
  band_cells: u8,
) {
  (top, found) = survey_of(recipe.grid())
  results = save("maps", :asc, top, found, small_plots, 1 + Int(band_cells))
  numbers = plot_numbers(top, results.chosen)
  var expected = maps.head(top), expected_patches = maps.head(top)
  for y in 0..top.rows {
    var words = plain_words(:plots, found, results.suitable, y)
    for x, number in numbers.chunk(y, top.width) {
      if number > 0 { words[x] = "{number}" }
    }

    expected.add("{words.join(" ")}\n")
    expected_patches.add("{plain_words(:patches, found, results.suitable, y).join(" ")}\n")
  }

  expect io.read_text("maps/plots.asc") == expected
  expect io.read_text("maps/patches.asc") == expected_patches
}

test "plots are drawn over the patches that are left, and two that touch differ" (
  recipe: terrains.Recipe,
) {
  (top, found) = survey_of(recipe.grid())
  results = save("maps", :png, top, found, small_plots)
  numbers = plot_numbers(top, results.chosen)
  pixels = List.filled_by(top.rows, y => pixels_in("maps/plots.png", top, y)).flat_map(row => row)
  for y in 0..top.rows {
    beneath = pixels_in("maps/patches.png", top, y)
    for x, word in plain_words(:patches, found, results.suitable, y) {
      cell = y * top.width + x
      expect (beneath[x] > 32) == (word != "-9999" and word != "0")
      expect if numbers[cell] == 0 { pixels[cell] == beneath[x] } else { pixels[cell] > 64 }
      if numbers[cell] == 0 { continue }
      for next in [cell + 1, cell + top.width - 1, cell + top.width, cell + top.width + 1] {
        expect (pixels[next] == pixels[cell]) == (numbers[next] == numbers[cell])
      }
    }
  }
}

test "a patch is drawn the same, whether or not it had to wait for its size" {
  (top, found) = survey_of(terrains.of(9, 9, 10.0, (x, y) => 20 * x * x + 100 * y))
  expect save("at_once", :png, top, found, at_least(1)).suitable.size() == 1
  _ = save("later", :png, top, found, at_least(2))
  expect io.read("later/patches.png") == io.read("at_once/patches.png")
}

test "the table has every patch once, though it's written in parts" {
  // Gaps leave every fourth cell of the middle row as a patch by itself.
  count = tables.patches_at_once + each(0, 1)
  (top, found) =
    survey_of(terrains.of(4 * count - 1, 3, 10.0, (x, _) => if x % 4 == 3 { none } else { 0 }))
  _ = save("maps", :png, top, found, gentle)
  text = io.read_text("maps/patches.csv")
  lines = text.lines()[1..]
  expect lines.size == count
  for at, line in lines {
    expect line.starts_with("{at + 1},1,100,0.00,0.00,2,{4 * at + 2},")
  }
}

fn save_hill(
  folder: Path,
  format: Format,
  side: Side,
  band_cells: Side? = none,
  criteria: Criteria = gentle,
) {
  (top, found) = survey_of(terrains.of(side, side, 10.0, (x, y) => 20 * x * x + 100 * y))
  _ = save(folder, format, top, found, criteria, band_cells)
}

fn files_in(folder: Path) -> List<(Text, List<u8>)> {
  io.list_names(folder).map(name => (copy name, io.read("{folder}/{name}")))
}

fn size_of(folder: Path) -> Int { files_in(folder).sum(((_, bytes)) => bytes.size) }

test "a disk that fills near the end leaves all the old files" {
  format = each(Format.all)
  save_hill("maps", format, 3)
  save_hill("new", format, 20)
  before = files_in("maps")
  Fs.free_bytes = size_of("new") - size_of("maps") - 1
  expect save_hill("maps", format, 20) fails io.Error { reason: :full, .. }
  expect files_in("maps") == before
}

test "however much room there is, the files are all old or all new" {
  (format, band_rows, tenths) = (each(Format.all), each(3, 20), each(0..=40))
  save_hill("maps", format, 3)
  save_hill("new", format, 20, 20 * band_rows)
  before = files_in("maps")
  Fs.free_bytes = size_of("new") * tenths / 10
  save_hill("maps", format, 20, 20 * band_rows) catch io.Error { reason: :full, .. } {
    expect files_in("maps") == before and tenths < 10
    return
  }

  expect files_in("maps") == files_in("new")
}

test "a disk that fills at the last byte of plots.csv leaves all eight old files" {
  format = each(Format.all)
  save_hill("maps", format, 4, criteria: small_plots)
  save_hill("new", format, 20, criteria: small_plots)
  before = files_in("maps")
  expect before.size == 8
  Fs.free_bytes = size_of("new") - 1
  expect save_hill("maps", format, 20, criteria: small_plots) fails io.Error { reason: :full, .. }
  expect files_in("maps") == before
}

test "a disk with room to spare isn't called full" {
  save_hill("new", :asc, 20, 20)
  Fs.free_bytes = size_of("new") * 12 / 10
  save_hill("maps", :asc, 20, 20)
}
