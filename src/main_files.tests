// The grid is never overwritten, and the folder is left tidy.
import sim
import server/scenarios { run_command, write_file }
import ./main { file_names, names_in, refusal, saved, slope_ending_in, terrace, with_tool }
import ./options { Format }
import ./tables

test "no output replaces the grid, whether that's named or piped" with scenarios {
  format = each(Format.all)
  name = each(file_names(format))

  // A script may have read a title from the file before it hands over the rest.
  (operand, title) = each((name[..], ""), ("-", ""), ("-", "My survey\n"))
  with_tool(() => {
    write_file(name, title + terrace)
    expect run_command("{operand} -o . --format {format.name}", input: terrace)
      == refusal(2, "{name} would replace the grid")
    expect saved(name) == title + terrace
  })
}

test "the files of plots don't replace the grid, and are only written with --plot" with scenarios {
  (name, is_named) = (each("plots.asc", "plots.csv"), each(true, false))
  with_tool(() => {
    write_file(name, terrace)
    arguments = "{if is_named { name } else { "-" }} -o . --format asc"
    expect run_command("{arguments} --plot 20x20", input: terrace)
      == refusal(2, "{name} would replace the grid")
    expect run_command(arguments, input: terrace).exit_code == 0
    expect saved(name) == terrace
  })
}

test "a run that would replace its grid writes nothing" with scenarios {
  with_tool(() => {
    write_file("maps/facing.asc", slope_ending_in("404"))
    expect run_command("maps/facing.asc -o maps --format asc")
      == refusal(2, "facing.asc would replace the grid")
    expect names_in("maps") == ["facing.asc"]
    expect saved("maps/facing.asc") == slope_ending_in("404")
  })
}

test "a namesake that can't be looked at may be the grid, so the run is refused" with scenarios {
  (format, operand) = (each(Format.all), each("in", "-"))
  name = each(file_names(format))
  with_tool(() => {
    write_file("maps/{name}", terrace.replace("1000", "1001"))
    scenarios.main_host().edit_disk(disk => { disk.denied = ["maps/{name}"] })
    expect run_command("{operand} -o maps --format {format.name}", input: terrace).exit_code == 2
  })
}

test "a file that's only like the piped grid is replaced" with scenarios {
  other = each(terrace.replace("1000", "1001"), terrace.replace("1000", "1"), "")
  with_tool(() => {
    write_file("patches.csv", other)
    expect run_command("- -o .", input: terrace).exit_code == 0
    expect saved("patches.csv").starts_with(tables.patches_header)
  })
}

test "two runs may write to one folder at once" with scenarios {
  operation = 1 + 9 * each(0..=30)
  with_tool(() => {
    alone = run_command("in -o alone --format asc")
    (first, second) = sim.pause_at_file_operation(
      operation,
      1m,
      () => run_command("in -o maps --format asc"),
      _ => run_command("in -o maps --format asc"),
    )

    expect first == alone and (second else alone) == alone
    for name in file_names(:asc) { expect saved("maps/{name}") == saved("alone/{name}") }
  })
}

// Kills a run just before one of its file operations, if it has so many, and returns whether it
// did.
fn kill_at(operation: Int, arguments: Str) -> Bool {
  (_, killed) = sim.pause_at_file_operation(
    operation,
    1m,
    () => run_command(arguments),
    process => {
      sim.kill(process)
      true
    },
  )

  killed is not none
}

test "wherever a run is killed, the next leaves just its own files and mine" with scenarios {
  (with_plots, stride, last) = each((false, 9, 40), (true, 23, 21))
  (step, format) = (each(0..=last), each(Format.all))
  arguments = "in -o maps --format {format.name}{if with_plots { " --plot 20x20" } else { "" }}"
  with_tool(() => {
    write_file("maps/.notes~", "mine")
    was_killed = kill_at(1 + stride * step, arguments)
    if step == last { expect not was_killed }  // So the whole run was covered.
    expect run_command(arguments).exit_code == 0
    expect names_in("maps") == (file_names(format, with_plots) + [".notes~"]).sorted()
  })
}
