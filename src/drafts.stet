// Output files that any core can write to, and that replace their namesakes whole.
import cores
import file_changes { PendingFile, SaveOptions }
import io
import system { Disk }
import ./turns { Turns }

// `name` is in the folder, and `path` is for messages.
pub type Draft { pending: read PendingFile, name: Text, path: Text }

// Calls `fill` with an empty draft for each name. They replace their namesakes once it has
// returned, and are dropped if it fails.
pub fn with_drafts<T: Owned, E>(
  folder: io.Folder,
  names: [Text],
  made: [Draft] = [],
  fill: fn([Draft]) -> T fails E | io.Error,
) -> T {
  name = names.get(made.size) else {
    filled = fill(made)
    publish(made)
    return filled
  }

  file_changes.with_uncommitted_file_in(folder, name, SaveOptions { mode: 0o666 }, pending => {
    var all = made.list()
    all.push(Draft { pending, name, path: folder.name_of(name) })
    with_drafts(folder, names, all, fill)
  })
}

pub fn named(drafts: [Draft], name: Str) -> Draft {
  drafts.first_where(draft => draft.name == name) else panic("each file has a draft")
}

pub fn Draft.write_at(self, at: Size, bytes: [u8]) {
  if Disk.write_at(@pending.file, at, bytes) is :failed(reason) {
    fail io.Error { path: @path, reason }
  }
}

// Says that these bytes will be written. A disk that has made room is quicker to write to, and to
// rename on. If it can't, the writes will say why.
pub fn Draft.make_room(self, at: Size, size: Size) {
  if size > 0 { _ = Disk.reserve(@pending.file, at, size) }
}

// The size of a text isn't known until it ends, so room is made for it in steps of this much.
const step = 16 << 20

// This room may go unused, so it's only taken while the other drafts can't miss it.
fn Draft.make_room_ahead(self, at: Size, size: Size) {
  if Disk.free_space(@pending.file) is :ok(free) and free >= 32 * step { @make_room(at, size) }
}

// Writes the text of one of `count` bands for each of the drafts, after `head` and the text of all
// the earlier bands. Call `trim` after the last.
pub fn write_in_turn(drafts: [Draft], head: Str, band: Size, count: Size, texts: [[u8]]) {
  sizes: List<Size> = texts.map(text => text.size)
  ahead = sizes.map(size => size + min(2 * step, 4 * size * (count - band - 1)))
  if band == 0 {
    for at, draft in drafts {
      draft.make_room_ahead(0, head.size + ahead[at])
      draft.write_at(0, head)
    }
  }

  places = turns.places(band, sizes) else fail io.Error { path: drafts[0].path, reason: :canceled }
  for at, draft in drafts {
    start = head.size + places[at]
    if start / step != (start + sizes[at]) / step { draft.make_room_ahead(start, ahead[at]) }
    draft.write_at(start, texts[at])
  }
}

// Gives back the room that the bands didn't need.
pub fn trim(drafts: [Draft], head: Str) {
  for at, size in Turns.totals() {
    if Disk.resize(drafts[at].pending.file, head.size + size) is :failed(reason) {
      fail io.Error { path: drafts[at].path, reason }
    }
  }
}

// Dropping a large old file takes a while, so each draft has a thread. Everything here can be made
// again, so it isn't worth waiting for the disk.
fn publish(drafts: [Draft]) {
  cores.each(drafts.size, at => drafts[at].pending.commit_unsynced())
}
