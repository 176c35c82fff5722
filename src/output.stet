// Which files a run writes, and saving them together. Each core works out a band of rows and writes
// it at once, so no map is ever whole in memory.
import io
import ./asc_maps
import ./criteria { Criteria }
import ./drafts { Draft }
import ./findings { Findings }
import ./grid { Side }
import ./header { Header }
import ./maps { Kind, MapFile }
import ./options { Format }
import ./png_maps
import ./survey { Survey }
import ./tables
import ./walks { Bands }

type File = map(Kind) | patch_table | plot_table

fn File.name(self, format: Format) -> Text {
  match self {
    :map(kind) => "{kind.name}.{format.name}"
    :patch_table => "patches.csv"
    :plot_table => "plots.csv"
  }
}

fn File.draft_in(self, all: [Draft], format: Format) -> Draft { drafts.named(all, @name(format)) }

// The map and the table of plots are only written if plots were asked for.
fn files_for(criteria: Criteria) -> List<File> {
  var files = Kind.all.map(kind => File.map(kind)) + [File.patch_table, :plot_table]
  if criteria.request is none { files.retain(file => file is not :map(:plots) | :plot_table) }
  files
}

// Returns the names of the files that `save` writes.
pub fn names(format: Format, criteria: Criteria) -> List<Text> {
  files_for(criteria).map(file => file.name(format))
}

// A band of a grid waits its turn as text, which has to stay in a core's cache. A picture's
// doesn't.
table band_cells_for(format: Format) -> Side {
  :png => 1 << 21
  :asc => 160_000
}

// The results and the maps' cells are the same for any `band_cells`.
pub fn save(
  folder: Path,
  format: Format,
  top: Header,
  found: Survey,
  criteria: Criteria,
  band_cells: Side? = none,
) -> Findings {
  io.make_folders(folder, durable: false)
  bands = Bands(found, band_cells else band_cells_for(format))
  drafts.with_drafts(io.Folder.open_to_edit(folder), names(format, criteria), all => {
    map_files = files_for(criteria).filter_map(file => {
      :map(kind) = file else return none
      MapFile { kind, draft: file.draft_in(all, format) }
    })

    results = match format {
      :png => png_maps.save(found, map_files, criteria, bands)
      :asc => asc_maps.save(found, top, map_files, criteria, bands)
    }

    tables.save_patches(top, results.suitable, File.patch_table.draft_in(all, format))
    if results.chosen is some(chosen) {
      tables.save_plots(top, chosen, File.plot_table.draft_in(all, format))
    }

    results
  })
}
