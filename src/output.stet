// Which files a run writes, and saving them together. Each core works out a band of rows and writes
// it at once, so no map is ever whole in memory.
import io
import ./asc_maps
import ./criteria { Criteria }
import ./drafts { Draft }
import ./findings { Findings }
import ./grid { Side }
import ./header { Header }
import ./maps { Kind, MapFile }
import ./options { Format }
import ./patches { Patches }
import ./png_maps
import ./report
import ./survey { Survey }
import ./turns { Order, Turns }
import ./walks { Bands }

type File = map(Kind) | patch_table | plot_table

fn File.name(self, format: Format) -> Text {
  match self {
    :map(kind) => "{kind.name}.{format.name}"
    :patch_table => "patches.csv"
    :plot_table => "plots.csv"
  }
}

fn File.draft_in(self, all: [Draft], format: Format) -> Draft { drafts.named(all, @name(format)) }

// The map and the table of plots are only written if plots were asked for.
fn files_for(criteria: Criteria) -> List<File> {
  var files = Kind.all.map(kind => File.map(kind)) + [File.patch_table, :plot_table]
  if criteria.request is none { files.retain(file => file is not :map(:plots) | :plot_table) }
  files
}

// Returns the names of the files that `save` writes.
pub fn names(format: Format, criteria: Criteria) -> List<Text> {
  files_for(criteria).map(file => file.name(format))
}

const patches_at_once = 4096

fn save_patch_table(top: Header, suitable: Patches, file: Draft) {
  count = max(suitable.size().ceil_div(patches_at_once), 1)
  with Turns = Order() {
    turns.each_band(
      count,
      () => List<u8>(),
      (edit text, band) => {
        text.clear()
        first = band * patches_at_once
        report.add_patch_lines(
          edit text,
          top,
          suitable,
          first,
          min(first + patches_at_once, suitable.size()),
        )
        drafts.write_in_turn([file], report.patches_header, band, count, [text[..]])
      },
    )

    drafts.trim([file], report.patches_header)
  }
}

// A band of a grid waits its turn as text, which has to stay in a core's cache. A picture's
// doesn't.
table band_cells_for(format: Format) -> Side {
  :png => 1 << 21
  :asc => 160_000
}

// The results and the maps' cells are the same for any `band_cells`.
pub fn save(
  folder: Path,
  format: Format,
  top: Header,
  found: Survey,
  criteria: Criteria,
  band_cells: Side? = none,
) -> Findings {
  io.make_folders(folder, durable: false)
  bands = Bands(found, band_cells else band_cells_for(format))
  drafts.with_drafts(io.Folder.open_to_edit(folder), names(format, criteria), all => {
    map_files = files_for(criteria).filter_map(file => {
      :map(kind) = file else return none
      MapFile { kind, draft: file.draft_in(all, format) }
    })

    results = match format {
      :png => png_maps.save(found, map_files, criteria, bands)
      :asc => asc_maps.save(found, top, map_files, criteria, bands)
    }

    save_patch_table(top, results.suitable, File.patch_table.draft_in(all, format))
    if results.chosen is some(chosen) {
      File.plot_table.draft_in(all, format).write_at(0, report.plots_csv(top, chosen))
    }

    results
  })
}
