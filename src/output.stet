// Writes the maps and the table of patches. Each core works out a band of rows and writes it at
// once, so no map is ever whole in memory.
import io
import ./clearance { group }
import ./drafts { Draft }
import ./grid { Side }
import ./header { Header }
import ./landform { Counts }
import ./maps { Kind, Lines }
import ./options { Format }
import ./patches { Patches, Tracer }
import ./pictures { Shown }
import ./png { Encoder, Layout }
import ./report
import ./runs { Limits }
import ./survey { Row, Survey }
import ./turns { Order, Turns }

// A name for each kind of map, and then the table's.
pub fn names(format: Format) -> List<Text> {
  Kind.all.map(kind => "{kind.name}.{format.name}") + ["patches.csv"]
}

// The rows of a grid, in bands of about so many cells.
data Bands { rows: Side, band_rows: Side }

fn Bands.new(found: Survey, cells: Side) -> Bands {
  Bands { rows: found.terrain.rows, band_rows: cells.ceil_div(found.terrain.width) }
}

fn Bands.count(self) -> Size { @rows.ceil_div(@band_rows) }
fn Bands.first(self, band: Size) -> Size { band * @band_rows }
fn Bands.end(self, band: Size) -> Size { min(@first(band + 1), @rows) }

// A core's way down its bands, which counts landforms and traces patches as it goes.
type Walk { row: Row, tracer: Tracer, counts: Counts = Counts {} }

fn Walk.new(found: Survey, limits: Limits) -> Walk {
  Walk { row: Row(found), tracer: Tracer(limits) }
}

fn Walk.move_to(edit self, found: Survey, y: Size) {
  @row.move_to(found, y)
  @tracer.add_row(u32(y), @row.surface.steepness)
  @counts.add(landform.count_row(found.relief_of(y), @row.gentle, found.terrain.width))
}

// What a walk found in one band.
data Tally { counts: Counts, traced: patches.Band }

fn Walk.finish(edit self, for_map: Bool) -> Tally {
  Tally { counts: replace(edit @counts, Counts {}), traced: @tracer.finish(for_map) }
}

pub data Results { counts: Counts, suitable: Patches }

fn Results.new(take tallies: List<Tally>, min_cells: Size) -> Results {
  var counts = Counts {}, bands = List<patches.Band>()
  for tally in take tallies {
    counts.add(tally.counts)
    bands.push(take tally.traced)
  }

  Results { counts, suitable: Patches(bands, min_cells) }
}

type Painter { walk: Walk, line: List<u8>, encoders: List<Encoder> }

// Draws a picture of each kind, in the draft at the same place.
fn draw(
  found: Survey,
  bands: Bands,
  kinds: [Kind],
  files: [Draft],
  limits: Limits,
  shown: Shown,
  for_map: Bool,
) -> List<Tally> {
  (width, rows) = (found.terrain.width, found.terrain.rows)
  layouts = kinds.map(kind => Layout(width, rows, bands.band_rows, pictures.palette(kind)))
  for at, layout in layouts {
    files[at].make_room(0, layout.tail_place() + png.tail([]).size)
    files[at].write_at(0, layout.head)
  }

  drawn = with Turns = Order() {
    turns.map_bands(
      bands.count(),
      () => Painter {
        walk: Walk(found, limits),
        line: List.filled(1 + group * found.groups(), 0),
        encoders: kinds.map(_ => Encoder()),
      },
      (edit painter, band) => {
        for at, layout in layouts { painter.encoders[at].start(layout, bands.first(band)) }
        for y in bands.first(band)..bands.end(band) {
          painter.walk.move_to(found, y)
          for at, kind in kinds {
            pictures.paint(
              kind,
              y,
              painter.walk.row,
              found.relief_of(y),
              shown,
              edit painter.line[1..],
            )
            painter.encoders[at].add(
              painter.line[..1 + width],
              (place, bytes) => files[at].write_at(place, bytes),
            )
          }
        }

        (painter.walk.finish(for_map), painter.encoders.map(encoder => encoder.adler))
      },
    )
  }

  for at, layout in layouts {
    files[at].write_at(layout.tail_place(), png.tail(drawn.map(((_, checksums)) => checksums[at])))
  }

  var tallies = List<Tally>()
  for (tally, _) in take drawn { tallies.push(tally) }
  tallies
}

fn save_pictures(
  found: Survey,
  files: [Draft],
  limits: Limits,
  min_cells: Size,
  band_cells: Side,
) -> Results {
  bands = Bands(found, band_cells)
  if min_cells <= 1 {
    return Results(
      draw(found, bands, Kind.all, files, limits, :within(limits), for_map: false),
      min_cells,
    )
  }

  // Some patches may be too small, so their map has to wait until all of them are known.
  last = Int(Kind.patches)
  results = Results(
    draw(found, bands, Kind.all[..last], files, limits, :within(limits), for_map: true),
    min_cells,
  )
  _ = draw(
    found,
    bands,
    [:patches],
    files[last..],
    limits,
    :listed(results.suitable),
    for_map: false,
  )
  results
}

// Only one core at a time can write to a file, so the map of patches, which has to come last, would
// leave the others idle. The landforms are held back to keep them company.
fn save_grids(
  found: Survey,
  top: Header,
  files: [Draft],
  limits: Limits,
  min_cells: Size,
  band_cells: Side,
) -> Results {
  (bands, width, head) = (Bands(found, band_cells), top.width, maps.head(top))
  (early, late) = (files[..Int(Kind.landform)], files[Int(Kind.landform)..=Int(Kind.patches)])
  written = with Turns = Order() {
    turns.map_bands(
      bands.count(),
      () => (Walk(found, limits), early.map(_ => Lines())),
      (edit scratch, band) => {
        edit walk = scratch.0
        edit texts = scratch.1
        var gentle = List<u64>()
        gentle.reserve_exact(found.groups() * (bands.end(band) - bands.first(band)))
        for edit text in texts { text.clear() }
        for y in bands.first(band)..bands.end(band) {
          walk.move_to(found, y)
          texts[Int(Kind.shade)].add_shade(walk.row.surface, width)
          texts[Int(Kind.steepness)].add_steepness(walk.row.surface, width)
          texts[Int(Kind.facing)].add_facing(walk.row.surface, width)
          gentle.extend(walk.row.gentle)
        }

        drafts.write_in_turn(early, head, band, texts.map(text => text.text()))
        (walk.finish(for_map: true), gentle)
      },
    )
  }

  var tallies = List<Tally>(), gentle = List<List<u64>>()
  for (tally, cells) in take written {
    tallies.push(tally)
    gentle.push(cells)
  }

  results = Results(tallies, min_cells)
  _ = with Turns = Order() {
    turns.map_bands(
      bands.count(),
      () => (late.map(_ => Lines()), maps.PatchWords()),
      (edit scratch, band) => {
        edit texts = scratch.0
        for edit text in texts { text.clear() }
        for y in bands.first(band)..bands.end(band) {
          texts[0].add_landforms(
            found.relief_of(y),
            gentle[band].chunk(y - bands.first(band), found.groups()),
            width,
          )
          texts[1].add_patch_numbers(found.relief_of(y), results.suitable, y, width, edit scratch.1)
        }

        drafts.write_in_turn(late, head, band, texts.map(text => text.text()))
      },
    )
  }

  results
}

const patches_at_once = 4096

fn save_table(top: Header, suitable: Patches, file: Draft) {
  _ = with Turns = Order() {
    turns.map_bands(
      max(suitable.size().ceil_div(patches_at_once), 1),
      () => List<u8>(),
      (edit text, band) => {
        text.clear()
        first = band * patches_at_once
        report.add_csv(
          edit text,
          top,
          suitable,
          first,
          min(first + patches_at_once, suitable.size()),
        )
        drafts.write_in_turn([file], report.csv_header, band, [text[..]])
      },
    )
  }
}

// A band of a grid waits its turn as text, which has to stay in a core's cache. A picture's
// doesn't.
table band_cells_for(format: Format) -> Side {
  :png => 1 << 21
  :asc => 80_000
}

// The results and the maps' cells are the same for any `band_cells`.
pub fn save(
  folder: Path,
  format: Format,
  top: Header,
  found: Survey,
  limits: Limits,
  min_cells: Size,
  band_cells: Side? = none,
) -> Results {
  io.make_folders(folder, durable: false)
  cells = band_cells else band_cells_for(format)
  drafts.with_drafts(io.Folder.open_to_edit(folder), names(format), files => {
    results = match format {
      :png => save_pictures(found, files, limits, min_cells, cells)
      :asc => save_grids(found, top, files, limits, min_cells, cells)
    }

    save_table(top, results.suitable, files[Kind.all.size])
    drafts.publish(files)
    results
  })
}
