// Output files that any core can write to, and that replace their namesakes whole.
import cores
import file_changes { PendingFile, SaveOptions }
import io
import system { Disk }
import ./turns

pub type Draft { pending: read PendingFile, name: Text }

// Calls `fill` with an empty draft for each name. Any that it doesn't publish are dropped.
pub fn with_drafts<T: Owned, E>(
  folder: io.Folder,
  names: [Text],
  made: [Draft] = [],
  fill: fn([Draft]) -> T fails E | io.Error,
) -> T {
  name = names.get(made.size) else return fill(made)
  file_changes.with_uncommitted_file_in(folder, name, SaveOptions { mode: 0o666 }, pending => {
    var all = made.list()
    all.push(Draft { pending, name: folder.name_of(name) })
    with_drafts(folder, names, all, fill)
  })
}

pub fn Draft.write_at(self, at: Size, bytes: [u8]) {
  if Disk.write_at(@pending.file, at, bytes) is :failed(reason) {
    fail io.Error { path: @name, reason }
  }
}

// Says that these bytes will be written. A disk that has made room is quicker to write to, and to
// rename on. If it can't, the writes will say why.
pub fn Draft.make_room(self, at: Size, size: Size) {
  if size > 0 { _ = Disk.reserve(@pending.file, at, size) }
}

// Writes a band's text for each of the drafts, after `head` and the text of all the earlier bands.
pub fn write_in_turn(drafts: [Draft], head: Str, band: Size, texts: [[u8]]) {
  sizes: List<Size> = texts.map(text => text.size)
  places = turns.places(band, sizes) else fail io.Error { path: drafts[0].name, reason: :canceled }
  for at, draft in drafts {
    start = if band == 0 { 0 } else { head.size + places[at] }
    draft.make_room(start, head.size + places[at] + sizes[at] - start)
    if band == 0 { draft.write_at(0, head) }
    draft.write_at(head.size + places[at], texts[at])
  }
}

// Everything here can be made again, so it isn't worth waiting for the disk. Dropping a large old
// file takes a while, so each has a core.
pub fn publish(drafts: [Draft]) {
  _ = cores.map(drafts, draft => draft.pending.commit_unsynced())
}
