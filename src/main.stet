// landform GRID --out FOLDER
import cli
import io
import system
import ./grid { Grid }
import ./header { Header }
import ./landform
import ./options { Options }
import ./patches
import ./reader
import ./report
import ./surface { Sun }
import ./survey

table Trouble | exit_code: u8 {
  damaged     | 1
  unusable    | 2
  not_written | 3
}

type Failure { trouble: Trouble, message: Text }

fn load(path: Path?) -> (Header, Grid) {
  file = io.reader_or_stdin(path).read_all() catch e {
    fail Failure { trouble: :unusable, message: "{e}" }
  }

  (top, body) = header.parse(file) catch e {
    fail Failure { trouble: :damaged, message: e.message() }
  }

  terrain = reader.read(top, body) catch e {
    fail Failure { trouble: :damaged, message: e.message() }
  }

  (top, terrain)
}

fn run(asked: Options) {
  (top, terrain) = load(asked.grid.path())
  found = survey.run(terrain, Sun(asked.sun_azimuth, asked.sun_altitude), asked.rules())
  suitable =
    patches.find(found.steepness, top.width, asked.limits(), asked.min_cells(top.cell_size))
  summary = report.summary(top, landform.count(found.landforms), asked.limits(), suitable.list)

  // Everything here can be made again, so it isn't worth waiting for the disk.
  folder = asked.out.path()
  {
    io.make_folders(folder, durable: false)
    io.save_with("{folder}/patches.csv", durable: false, add => {
      report.write_csv(top, suitable.list, add)
    })
  } catch e {
    fail Failure { trouble: :not_written, message: "the output is incomplete: {e}" }
  }

  Console.print(summary.trim_end())
}

fn main() -> u8 {
  asked = cli.read<Options>("landform") catch e { return cli.report(e) }
  run(asked) catch e {
    return io.report(e.trouble.exit_code, "landform: {system.unquoted_line(e.message)}")
  }

  0
}
