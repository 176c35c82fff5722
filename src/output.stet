// Writes the maps and the tables. Each core works out a band of rows and writes it at
// once, so no map is ever whole in memory.
import io
import ./clearance { group }
import ./criteria { Criteria }
import ./drafts { Draft }
import ./findings { Findings }
import ./grid { Side }
import ./header { Header }
import ./landform { Relief }
import ./maps { Kind, Lines }
import ./options { Format }
import ./patches { Patches }
import ./pictures { Shown }
import ./png { Encoder, Layout }
import ./report
import ./runs { Limits }
import ./sparse { MaskRows }
import ./survey { Survey }
import ./turns { Order, Turns }
import ./walks { Bands, Tally, Walk }

// A name for each kind of map, and then the tables'.
pub fn names(format: Format, with_plots: Bool = false) -> List<Text> {
  var all = maps.kinds(with_plots).map(kind => "{kind.name}.{format.name}") + ["patches.csv"]
  if with_plots { all.push("plots.csv") }
  all
}

type Painter { walk: Walk, line: List<u8>, encoders: List<Encoder> }

// Draws a picture of each kind, in the draft at the same place.
fn draw(
  found: Survey,
  bands: Bands,
  kinds: [Kind],
  files: [Draft],
  limits: Limits,
  shown: Shown,
  for_map: Bool,
) -> List<Tally> {
  (width, rows) = (found.terrain.width, found.terrain.rows)
  layouts = kinds.map(kind => Layout(width, rows, bands.band_rows, pictures.palette(kind)))
  for at, layout in layouts {
    files[at].make_room(0, layout.tail_place() + png.tail([]).size)
    files[at].write_at(0, layout.head)
  }

  drawn = with Turns = Order() {
    turns.map_bands(
      bands.count(),
      () => Painter {
        walk: Walk(found, limits),
        line: List.filled(1 + group * found.groups(), 0),
        encoders: kinds.map(_ => Encoder()),
      },
      (edit painter, band) => {
        for at, layout in layouts { painter.encoders[at].start(layout, bands.first(band)) }
        tally = painter.walk.go_down(found, bands, band, for_map, (y, row) => {
          for at, kind in kinds {
            pictures.paint(kind, y, row, shown, edit painter.line[1..])
            painter.encoders[at].add(
              painter.line[..1 + width],
              (place, bytes) => files[at].write_at(place, bytes),
            )
          }
        })

        (tally, painter.encoders.map(encoder => encoder.adler))
      },
    )
  }

  for at, layout in layouts {
    files[at].write_at(layout.tail_place(), png.tail(drawn.map(((_, checksums)) => checksums[at])))
  }

  var tallies = List<Tally>()
  for (tally, _) in take drawn { tallies.push(tally) }
  tallies
}

fn draw_pictures(found: Survey, files: [Draft], criteria: Criteria, bands: Bands) -> Findings {
  (kinds, limits) = (maps.kinds(with_plots: criteria.request is not none), criteria.limits)
  if not criteria.may_drop_patches(found.terrain.cell_size) {
    return findings.gather(
      found.terrain,
      draw(found, bands, kinds, files, limits, :within(limits), for_map: false),
      criteria,
    )
  }

  // Some patches may be dropped, so their map has to wait until all of them are known.
  last = Int(Kind.patches)
  results = findings.gather(
    found.terrain,
    draw(found, bands, kinds[..last], files, limits, :within(limits), for_map: true),
    criteria,
  )
  _ = draw(
    found,
    bands,
    kinds[last..],
    files[last..],
    limits,
    :listed(results.suitable, results.chosen),
    for_map: false,
  )
  results
}

// Writes the grids of shade, steepness and facing, and returns each band's tally and gentle cells.
fn write_surface(
  found: Survey,
  bands: Bands,
  head: Str,
  files: [Draft],
  limits: Limits,
) -> List<(Tally, MaskRows)> {
  width = found.terrain.width
  with Turns = Order() {
    written = turns.map_bands(
      bands.count(),
      () => (Walk(found, limits), files.map(_ => Lines())),
      (edit scratch, band) => {
        edit walk = scratch.0
        edit texts = scratch.1
        var gentle = List<u64>()
        gentle.reserve_exact(found.groups() * (bands.end(band) - bands.first(band)))
        for edit text in texts { text.clear() }
        tally = walk.go_down(found, bands, band, for_map: true, (_, row) => {
          texts[Int(Kind.shade)].add_shade(row.surface, width)
          texts[Int(Kind.steepness)].add_steepness(row.surface, width)
          texts[Int(Kind.facing)].add_facing(row.surface, width)
          gentle.extend(row.gentle)
        })

        drafts.write_in_turn(files, head, band, bands.count(), texts.map(text => text.text()))
        rows = bands.end(band) - bands.first(band)
        (tally, MaskRows(rows, found.groups(), (y, at) => gentle[y * found.groups() + at]))
      },
    )

    drafts.trim(files, head)
    written
  }
}

// Only one core at a time can write to a file, so the map of patches, which has to come last, would
// leave the others idle. The landforms are held back to keep them company.
fn save_grids(
  found: Survey,
  top: Header,
  files: [Draft],
  criteria: Criteria,
  bands: Bands,
) -> Findings {
  (early, late) = (files[..Int(Kind.landform)], files[Int(Kind.landform)..])
  head = maps.head(top)
  var tallies = List<Tally>(), gentle = List<MaskRows>()
  for (tally, cells) in take write_surface(found, bands, head, early, criteria.limits) {
    tallies.push(tally)
    gentle.push(cells)
  }

  results = findings.gather(found.terrain, tallies, criteria)
  with Turns = Order() {
    turns.each_band(
      bands.count(),
      () => (late.map(_ => Lines()), maps.PatchWords()),
      (edit scratch, band) => {
        edit texts = scratch.0
        edit words = scratch.1
        for edit text in texts { text.clear() }
        var reliefs = List.filled(found.groups(), Relief {})
        var row_gentle = List.filled(found.groups(), u64(0))
        for y in bands.first(band)..bands.end(band) {
          found.reliefs.unpack(y, edit reliefs)
          gentle[band].each_in(y - bands.first(band), (at, mask) => { row_gentle[at] = mask })
          texts[0].add_landforms(reliefs, row_gentle, top.width)
          texts[1].add_patch_numbers(reliefs, results.suitable, y, top.width, edit words)
          if results.chosen is some(chosen) {
            texts[2].add_plot_numbers(reliefs, chosen, y, top.width, edit words)
          }
        }

        drafts.write_in_turn(late, head, band, bands.count(), texts.map(text => text.text()))
      },
    )

    drafts.trim(late, head)
  }

  results
}

const patches_at_once = 4096

fn save_table(top: Header, suitable: Patches, file: Draft) {
  count = max(suitable.size().ceil_div(patches_at_once), 1)
  with Turns = Order() {
    turns.each_band(
      count,
      () => List<u8>(),
      (edit text, band) => {
        text.clear()
        first = band * patches_at_once
        report.add_csv(
          edit text,
          top,
          suitable,
          first,
          min(first + patches_at_once, suitable.size()),
        )
        drafts.write_in_turn([file], report.csv_header, band, count, [text[..]])
      },
    )

    drafts.trim([file], report.csv_header)
  }
}

// A band of a grid waits its turn as text, which has to stay in a core's cache. A picture's
// doesn't.
table band_cells_for(format: Format) -> Side {
  :png => 1 << 21
  :asc => 160_000
}

// The results and the maps' cells are the same for any `band_cells`.
pub fn save(
  folder: Path,
  format: Format,
  top: Header,
  found: Survey,
  criteria: Criteria,
  band_cells: Side? = none,
) -> Findings {
  io.make_folders(folder, durable: false)
  bands = Bands(found, band_cells else band_cells_for(format))
  with_plots = criteria.request is not none
  drafts.with_drafts(io.Folder.open_to_edit(folder), names(format, with_plots), files => {
    count = maps.kinds(with_plots).size
    (all, tables) = (files[..count], files[count..])
    results = match format {
      :png => draw_pictures(found, all, criteria, bands)
      :asc => save_grids(found, top, all, criteria, bands)
    }

    save_table(top, results.suitable, tables[0])
    if results.chosen is some(chosen) { tables[1].write_at(0, report.plots_csv(top, chosen)) }
    results
  })
}
