// Writes the maps and the tables. Each core works out a band of rows and writes it at
// once, so no map is ever whole in memory.
import io
import ./clearance { group }
import ./criteria { Criteria }
import ./drafts { Draft }
import ./findings { Findings }
import ./grid { Side }
import ./header { Header }
import ./landform { Relief }
import ./maps { Kind, Lines, MapFile }
import ./options { Format }
import ./patches { Patches }
import ./pictures { Shown }
import ./png { Encoder, Layout }
import ./report
import ./runs { Limits }
import ./sparse { MaskRows }
import ./survey { Survey }
import ./turns { Order, Turns }
import ./walks { Bands, Tally, Walk }

type File = map(Kind) | patch_table | plot_table

fn File.name(self, format: Format) -> Text {
  match self {
    :map(kind) => "{kind.name}.{format.name}"
    :patch_table => "patches.csv"
    :plot_table => "plots.csv"
  }
}

fn File.draft_in(self, all: [Draft], format: Format) -> Draft { drafts.named(all, @name(format)) }

// The map and the table of plots are only written if plots were asked for.
fn files_for(criteria: Criteria) -> List<File> {
  var files = Kind.all.map(kind => File.map(kind)) + [File.patch_table, :plot_table]
  if criteria.request is none { files.retain(file => file is not :map(:plots) | :plot_table) }
  files
}

// Returns the names of the files that `save` writes.
pub fn names(format: Format, criteria: Criteria) -> List<Text> {
  files_for(criteria).map(file => file.name(format))
}

type Painter { walk: Walk, line: List<u8>, encoders: List<Encoder> }

// Draws some pictures in one walk down the grid.
fn draw(
  found: Survey,
  bands: Bands,
  files: [MapFile],
  limits: Limits,
  shown: Shown,
  for_map: Bool,
) -> List<Tally> {
  (width, rows) = (found.terrain.width, found.terrain.rows)
  layouts = files.map(file => Layout(width, rows, bands.band_rows, pictures.palette(file.kind)))
  for at, layout in layouts {
    files[at].draft.make_room(0, layout.tail_place() + png.tail([]).size)
    files[at].draft.write_at(0, layout.head)
  }

  drawn = with Turns = Order() {
    turns.map_bands(
      bands.count(),
      () => Painter {
        walk: Walk(found, limits),
        line: List.filled(1 + group * found.groups(), 0),
        encoders: files.map(_ => Encoder()),
      },
      (edit painter, band) => {
        for at, layout in layouts { painter.encoders[at].start(layout, bands.first(band)) }
        tally = painter.walk.go_down(found, bands, band, for_map, (y, row) => {
          for at, file in files {
            pictures.paint(file.kind, y, row, shown, edit painter.line[1..])
            painter.encoders[at].add(
              painter.line[..1 + width],
              (place, bytes) => file.draft.write_at(place, bytes),
            )
          }
        })

        (tally, painter.encoders.map(encoder => encoder.adler))
      },
    )
  }

  for at, layout in layouts {
    files[at].draft.write_at(
      layout.tail_place(),
      png.tail(drawn.map(((_, checksums)) => checksums[at])),
    )
  }

  var tallies = List<Tally>()
  for (tally, _) in take drawn { tallies.push(tally) }
  tallies
}

fn shows_patches(file: MapFile) -> Bool { file.kind is :patches | :plots }

fn draw_pictures(found: Survey, files: [MapFile], criteria: Criteria, bands: Bands) -> Findings {
  limits = criteria.limits
  if not criteria.may_drop_patches(found.terrain.cell_size) {
    tallies = draw(found, bands, files, limits, :within(limits), for_map: false)
    return findings.gather(found.terrain, tallies, criteria)
  }

  // Some patches may be dropped, so the maps that show them have to wait until all are known.
  (early, late) = (files.filter(file => not shows_patches(file)), files.filter(shows_patches))
  tallies = draw(found, bands, early, limits, :within(limits), for_map: true)
  results = findings.gather(found.terrain, tallies, criteria)
  _ = draw(found, bands, late, limits, :listed(results.suitable, results.chosen), for_map: false)
  results
}

// A core's text of one band, for each kind of map
type Texts { by_kind: List<Lines> }

fn Texts.new() -> Texts { Texts { by_kind: Kind.all.map(_ => Lines()) } }
fn Texts.of(self, kind: Kind) -> edit Lines { @by_kind[Int(kind)] }

// Writes a band of some maps once the earlier bands have been placed, and makes way for the next.
fn Texts.flush(edit self, files: [MapFile], head: Str, band: Size, count: Size) {
  texts = files.map(file => @of(file.kind).text())
  drafts.write_in_turn(files.map(file => file.draft), head, band, count, texts)
  for edit lines in @by_kind { lines.clear() }
}

fn is_surface(file: MapFile) -> Bool { file.kind is :shade | :steepness | :facing }

// Writes the grids of shade, steepness and facing, and returns each band's tally and gentle cells.
fn write_surface(
  found: Survey,
  bands: Bands,
  head: Str,
  files: [MapFile],
  limits: Limits,
) -> List<(Tally, MaskRows)> {
  width = found.terrain.width
  with Turns = Order() {
    written = turns.map_bands(
      bands.count(),
      () => (Walk(found, limits), Texts()),
      (edit scratch, band) => {
        edit walk = scratch.0
        edit texts = scratch.1
        var gentle = List<u64>()
        gentle.reserve_exact(found.groups() * (bands.end(band) - bands.first(band)))
        tally = walk.go_down(found, bands, band, for_map: true, (_, row) => {
          texts.of(:shade).add_shade(row.surface, width)
          texts.of(:steepness).add_steepness(row.surface, width)
          texts.of(:facing).add_facing(row.surface, width)
          gentle.extend(row.gentle)
        })

        texts.flush(files, head, band, bands.count())
        rows = bands.end(band) - bands.first(band)
        (tally, MaskRows(rows, found.groups(), (y, at) => gentle[y * found.groups() + at]))
      },
    )

    drafts.trim(files.map(file => file.draft), head)
    written
  }
}

// Only one core at a time can write to a file, so the map of patches, which has to come last, would
// leave the others idle. The landforms are held back to keep them company.
fn save_grids(
  found: Survey,
  top: Header,
  files: [MapFile],
  criteria: Criteria,
  bands: Bands,
) -> Findings {
  (early, late) = (files.filter(is_surface), files.filter(file => not is_surface(file)))
  head = maps.head(top)
  var tallies = List<Tally>(), gentle = List<MaskRows>()
  for (tally, cells) in take write_surface(found, bands, head, early, criteria.limits) {
    tallies.push(tally)
    gentle.push(cells)
  }

  results = findings.gather(found.terrain, tallies, criteria)
  with Turns = Order() {
    turns.each_band(
      bands.count(),
      () => (Texts(), maps.PatchWords()),
      (edit scratch, band) => {
        edit texts = scratch.0
        edit words = scratch.1
        var reliefs = List.filled(found.groups(), Relief {})
        var row_gentle = List.filled(found.groups(), u64(0))
        for y in bands.first(band)..bands.end(band) {
          found.reliefs.unpack(y, edit reliefs)
          gentle[band].each_in(y - bands.first(band), (at, mask) => { row_gentle[at] = mask })
          texts.of(:landform).add_landforms(reliefs, row_gentle, top.width)
          texts.of(:patches).add_patch_numbers(reliefs, results.suitable, y, top.width, edit words)
          if results.chosen is some(chosen) {
            texts.of(:plots).add_plot_numbers(reliefs, chosen, y, top.width, edit words)
          }
        }

        texts.flush(late, head, band, bands.count())
      },
    )

    drafts.trim(late.map(file => file.draft), head)
  }

  results
}

const patches_at_once = 4096

fn save_table(top: Header, suitable: Patches, file: Draft) {
  count = max(suitable.size().ceil_div(patches_at_once), 1)
  with Turns = Order() {
    turns.each_band(
      count,
      () => List<u8>(),
      (edit text, band) => {
        text.clear()
        first = band * patches_at_once
        report.add_csv(
          edit text,
          top,
          suitable,
          first,
          min(first + patches_at_once, suitable.size()),
        )
        drafts.write_in_turn([file], report.csv_header, band, count, [text[..]])
      },
    )

    drafts.trim([file], report.csv_header)
  }
}

// A band of a grid waits its turn as text, which has to stay in a core's cache. A picture's
// doesn't.
table band_cells_for(format: Format) -> Side {
  :png => 1 << 21
  :asc => 160_000
}

// The results and the maps' cells are the same for any `band_cells`.
pub fn save(
  folder: Path,
  format: Format,
  top: Header,
  found: Survey,
  criteria: Criteria,
  band_cells: Side? = none,
) -> Findings {
  io.make_folders(folder, durable: false)
  bands = Bands(found, band_cells else band_cells_for(format))
  drafts.with_drafts(io.Folder.open_to_edit(folder), names(format, criteria), all => {
    map_files = files_for(criteria).filter_map(file => {
      :map(kind) = file else return none
      MapFile { kind, draft: file.draft_in(all, format) }
    })

    results = match format {
      :png => draw_pictures(found, map_files, criteria, bands)
      :asc => save_grids(found, top, map_files, criteria, bands)
    }

    save_table(top, results.suitable, File.patch_table.draft_in(all, format))
    if results.chosen is some(chosen) {
      File.plot_table.draft_in(all, format).write_at(0, report.plots_csv(top, chosen))
    }

    results
  })
}
