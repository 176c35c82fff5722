// Saves the maps as pictures.
import ./clearance { group }
import ./criteria { Criteria }
import ./findings { Findings }
import ./maps { MapFile }
import ./pictures { Shown }
import ./png { Encoder, Layout }
import ./runs { Limits }
import ./survey { Survey }
import ./turns { Order, Turns }
import ./walks { Bands, Tally, Walk }

type Painter { walk: Walk, line: List<u8>, encoders: List<Encoder> }

// Draws some pictures in one walk down the grid.
fn draw(
  found: Survey,
  bands: Bands,
  files: [MapFile],
  limits: Limits,
  shown: Shown,
  for_map: Bool,
) -> List<Tally> {
  (width, rows) = (found.terrain.width, found.terrain.rows)
  layouts = files.map(file => Layout(width, rows, bands.band_rows, pictures.palette(file.kind)))
  for at, layout in layouts {
    files[at].draft.make_room(0, layout.tail_place() + png.tail([]).size)
    files[at].draft.write_at(0, layout.head)
  }

  drawn = with Turns = Order() {
    turns.map_bands(
      bands.count(),
      () => Painter {
        walk: Walk(found, limits),
        line: List.filled(1 + group * found.groups(), 0),
        encoders: files.map(_ => Encoder()),
      },
      (edit painter, band) => {
        for at, layout in layouts { painter.encoders[at].start(layout, bands.first(band)) }
        tally = painter.walk.go_down(found, bands, band, for_map, (y, row) => {
          for at, file in files {
            pictures.paint(file.kind, y, row, shown, edit painter.line[1..])
            painter.encoders[at].add(
              painter.line[..1 + width],
              (place, bytes) => file.draft.write_at(place, bytes),
            )
          }
        })

        (tally, painter.encoders.map(encoder => encoder.adler))
      },
    )
  }

  for at, layout in layouts {
    files[at].draft.write_at(
      layout.tail_place(),
      png.tail(drawn.map(((_, checksums)) => checksums[at])),
    )
  }

  var tallies = List<Tally>()
  for (tally, _) in take drawn { tallies.push(tally) }
  tallies
}

fn shows_patches(file: MapFile) -> Bool { file.kind is :patches | :plots }

pub fn save(found: Survey, files: [MapFile], criteria: Criteria, bands: Bands) -> Findings {
  limits = criteria.limits
  if not criteria.may_drop_patches(found.terrain.cell_size) {
    tallies = draw(found, bands, files, limits, :within(limits), for_map: false)
    return findings.gather(found.terrain, tallies, criteria)
  }

  // Some patches may be dropped, so the maps that show them have to wait until all are known.
  (early, late) = (files.filter(file => not shows_patches(file)), files.filter(shows_patches))
  tallies = draw(found, bands, early, limits, :within(limits), for_map: true)
  results = findings.gather(found.terrain, tallies, criteria)
  _ = draw(found, bands, late, limits, :listed(results.suitable, results.chosen), for_map: false)
  results
}
