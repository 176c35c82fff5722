// Saves the maps as Esri ASCII grids.
import ./criteria { Criteria }
import ./drafts
import ./findings { Findings }
import ./header { Header }
import ./landform { Relief }
import ./maps { Kind, Lines, MapFile }
import ./runs { Limits }
import ./sparse { MaskRows }
import ./survey { Survey }
import ./turns { Order, Turns }
import ./walks { Bands, Tally, Walk }

// A core's text of one band, for each kind of map
type Texts { by_kind: List<Lines> }

fn Texts.new() -> Texts { Texts { by_kind: Kind.all.map(_ => Lines()) } }
fn Texts.of(self, kind: Kind) -> edit Lines { @by_kind[Int(kind)] }

// Writes a band of some maps once the earlier bands have been placed, and makes way for the next.
fn Texts.flush(edit self, files: [MapFile], head: Str, band: Size, count: Size) {
  texts = files.map(file => @of(file.kind).text())
  drafts.write_in_turn(files.map(file => file.draft), head, band, count, texts)
  for edit lines in @by_kind { lines.clear() }
}

// Writes the grids of shade, steepness and facing, and returns each band's tally and gentle cells.
fn write_surface(
  found: Survey,
  bands: Bands,
  head: Str,
  files: [MapFile],
  limits: Limits,
) -> List<(Tally, MaskRows)> {
  width = found.terrain.width
  with Turns = Order() {
    written = turns.map_bands(
      bands.count(),
      () => (Walk(found, limits), Texts()),
      (edit scratch, band) => {
        edit walk = scratch.0
        edit texts = scratch.1
        var gentle = List<u64>()
        gentle.reserve_exact(found.groups() * (bands.end(band) - bands.first(band)))
        tally = walk.go_down(found, bands, band, for_map: true, (_, row) => {
          texts.of(:shade).add_shade(row.surface, width)
          texts.of(:steepness).add_steepness(row.surface, width)
          texts.of(:facing).add_facing(row.surface, width)
          gentle.extend(row.gentle)
        })

        texts.flush(files, head, band, bands.count())
        rows = bands.end(band) - bands.first(band)
        (tally, MaskRows(rows, found.groups(), (y, at) => gentle[y * found.groups() + at]))
      },
    )

    drafts.trim(files.map(file => file.draft), head)
    written
  }
}

// Writes the grids of landforms and patches, and that of any plots. `gentle` has each band's gentle
// cells.
fn write_findings(
  found: Survey,
  bands: Bands,
  head: Str,
  files: [MapFile],
  gentle: [MaskRows],
  results: Findings,
) {
  width = found.terrain.width
  with Turns = Order() {
    turns.each_band(
      bands.count(),
      () => (Texts(), maps.RecentWords()),
      (edit scratch, band) => {
        edit texts = scratch.0
        edit words = scratch.1
        var reliefs = List.filled(found.groups(), Relief {})
        var row_gentle = List.filled(found.groups(), u64(0))
        for y in bands.first(band)..bands.end(band) {
          found.reliefs.unpack(y, edit reliefs)
          gentle[band].each_in(y - bands.first(band), (at, mask) => { row_gentle[at] = mask })
          texts.of(:landform).add_landforms(reliefs, row_gentle, width)
          texts.of(:patches).add_numbers(reliefs, results.suitable, y, width, edit words)
          if results.chosen is some(chosen) {
            texts.of(:plots).add_numbers(reliefs, chosen, y, width, edit words)
          }
        }

        texts.flush(files, head, band, bands.count())
      },
    )

    drafts.trim(files.map(file => file.draft), head)
  }
}

fn is_surface(file: MapFile) -> Bool { file.kind is :shade | :steepness | :facing }

// Only one core at a time can write to a file, so the map of patches, which has to come last, would
// leave the others idle. The landforms are held back to keep them company.
pub fn save(
  found: Survey,
  top: Header,
  files: [MapFile],
  criteria: Criteria,
  bands: Bands,
) -> Findings {
  (early, late) = (files.filter(is_surface), files.filter(file => not is_surface(file)))
  head = maps.head(top)
  var tallies = List<Tally>(), gentle = List<MaskRows>()
  for (tally, cells) in take write_surface(found, bands, head, early, criteria.limits) {
    tallies.push(tally)
    gentle.push(cells)
  }

  results = findings.gather(found.terrain, tallies, criteria)
  write_findings(found, bands, head, late, gentle, results)
  results
}
