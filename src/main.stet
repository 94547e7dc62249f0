// The command: reads the coach's files, and prints what was asked for.
import cli
import io
import system
import ./gyms
import ./report
import ./sheet { Mistake }

// Rounds a training plan's percentages to weights that a gym's plates can make.
data Options { command: Command }

type Command =
  | loads(gyms: cli.File)  // list every load that each gym can build

Options is cli.Cli { command as "COMMAND" }

type BadInput { message: Text }

fn read_sheet<T: Owned>(file: cli.File, parse: fn(Str) -> T fails Mistake) -> T {
  text = io.read_text(file.path()) catch e { fail BadInput { message: "{e.unquoted()}" } }
  parse(text) catch mistake {
    fail BadInput { message: "{file.text()}:{mistake.line}: {mistake.message}" }
  }
}

fn print_loads(gyms_file: cli.File) -> u8 {
  inventory = read_sheet(gyms_file, text => gyms.read(text))
  io.with_stdout(add => {
    for at, gym in inventory {
      if at > 0 { add("\n") }
      add(report.loads(gym))
    }
  })

  0
}

fn main() -> u8 {
  options = cli.read<Options>("loadable") catch e { return cli.report(e) }
  match options.command {
    :loads(gyms_file) => print_loads(gyms_file)
  } catch e {
    match e {
      BadInput(bad) => io.report(2, "loadable: {system.unquoted_line(bad.message)}")
      io.Error(reason) => io.report(101, "loadable: the output is incomplete: {reason}")
    }
  }
}
