// landform GRID --out FOLDER
import cli
import cores
import io
import system
import ./blocks { Factor }
import ./grid { Grid }
import ./header { Header }
import ./options { Options }
import ./output
import ./reader
import ./source { Source }
import ./summary
import ./surface { Sun }
import ./survey { Survey }

table Trouble | exit_code: u8 {
  damaged     | 1
  unusable    | 2
  not_written | 3
  closed_pipe | 141
}

type Failure { trouble: Trouble, message: Text }

fn parse(text: Source) -> (Header, Grid) {
  (top, start) = reader.read_header(text) catch header.Problem(e) {
    fail Failure { trouble: :damaged, message: e.message() }
  }

  terrain = reader.read(top, text, start) catch reader.Problem(e) {
    fail Failure { trouble: :damaged, message: e.message() }
  }

  (top, terrain)
}

// What a grid's file is known by. A stream doesn't say where it comes from, so that's its text,
// which may have started partway through the file.
type Input = file(system.Stat) | stream(text: [u8])

fn Input.is_at(self, path: Path) -> Bool {
  found = io.stat(path) else return false
  match self {
    :file(input) => found.is_same_file(input)
    :stream(text) => found.kind is :file
      and found.size >= text.size
      and has_text(io.open(path), found.size - text.size, text)
  }
}

fn has_text(file: io.File, from: Size, text: [u8]) -> Bool {
  var at = from
  for piece in text.chunks(1 << 16) {
    if file.read_exact(at, piece.size) is not some(found) or found != piece { return false }
    at += piece.size
  }

  true
}

fn refuse_to_overwrite(input: Input, folder: Path, names: [Text]) {
  for name in names {
    if input.is_at("{folder}/{name}") {
      fail Failure { trouble: :unusable, message: "{name} would replace the grid" }
    }
  }
}

type Parsed = valid(Header, Grid) | refused(Failure)

// A file that changes while its pieces are read is read again, in one go. The change may be why it
// looked damaged, so a refusal waits until that's been ruled out.
fn parse_file(file: io.File) -> (Header, Grid) {
  parsed = file.fail_if_changed(() => {
    (top, terrain) = parse(:on_disk(file, file.size())) catch Failure(e) {
      return Parsed.refused(e)
    }

    Parsed.valid(top, terrain)
  }) catch io.Error { reason: :changed, .. } {
    return parse(:in_memory(file.read_all()))
  }

  match take parsed {
    :valid(top, terrain) => (top, terrain)
    :refused(failure) => fail failure
  }
}

// It's parsed first, since any file ends with an empty text.
fn load_stream(text: [u8], folder: Path, names: [Text]) -> (Header, Grid) {
  parsed = parse(:in_memory(text))
  refuse_to_overwrite(:stream(text), folder, names)
  parsed
}

// Reads the named file or else standard input, unless it's one of the files to be written.
fn load(path: Path?, folder: Path, names: [Text]) -> (Header, Grid) {
  claim if succeeds { refuse_to_overwrite returned _ }

  if path is some(named) {
    if io.stat(named) is some(input) {
      refuse_to_overwrite(:file(input), folder, names)
      if input.kind is :file and input.size > 0 { return parse_file(io.open(named)) }
    }

    return load_stream(io.reader(named).read_all(), folder, names)
  }

  redirected = io.open_stdin() else return load_stream(io.read_stdin(), folder, names)
  refuse_to_overwrite(:file(redirected.stat()), folder, names)
  parse_file(redirected)
}

fn merge(take top: Header, take fine: Grid, factor: Factor) -> (Header, Grid) {
  claim if factor == 1 { succeeds and identical(result, (old top, old fine)) }

  if factor == 1 { return (top, fine) }
  merged = top.merged(factor) catch e {
    fail Failure { trouble: :unusable, message: "--merge {factor} {e.message}" }
  }

  (merged, blocks.average(fine, factor, merged.cell_size))
}

fn run(asked: Options) {
  // A run only succeeds if the files were saved and the summary was delivered.
  claim if succeeds { output.save returned _ and io.write_stdout returned _ }

  // A merge that's refused writes nothing.
  claim before output.save { merge returned _ }

  (folder, criteria) = (asked.out.path(), asked.criteria())
  names = output.names(asked.format, criteria)
  (fine_top, fine) = load(asked.grid.path(), folder, names) catch io.Error(e) {
    fail Failure { trouble: :unusable, message: "{e}" }
  }

  (top, terrain) = merge(fine_top, fine, asked.merge)
  found = Survey(terrain, Sun(asked.sun_azimuth, asked.sun_altitude), asked.rules())
  results = output.save(folder, asked.format, top, found, criteria) catch e {
    fail Failure { trouble: :not_written, message: "the output is incomplete: {e}" }
  }

  io.write_stdout(summary.of(top, criteria.limits, results)) catch e {
    trouble: Trouble = if e.reason is :closed { :closed_pipe } else { :not_written }
    fail Failure { trouble, message: "the maps were saved, but the summary was lost: {e}" }
  }
}

fn main() -> u8 {
  asked = cli.read<Options>("landform") catch e { return cli.report(e) }
  cores.use_huge_pages()
  run(asked) catch e {
    if e.trouble is :closed_pipe { return e.trouble.exit_code }  // Tools are quiet after `| head`.
    return io.report(e.trouble.exit_code, "landform: {system.unquoted_line(e.message)}")
  }

  0
}
