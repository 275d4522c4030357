// The command: reads the options and the files, and prints what the other modules make of them.
import cli
import io
import system
import ./logs

// Estimates the remaining capacity of solar batteries from their voltage and current logs.
data Options {
  // CSV files with the columns unit, time, voltage and current, or - for standard input
  logs: Files,
}

type Files = List<cli.FileOrDash> where it.size > 0

Options is cli.Cli { logs as "LOG" }

type Failure = bad_input(Text) | read_failed(Text) | write_failed(Text)

fn read_units(files: [cli.FileOrDash]) -> List<logs.Unit> {
  var fleet = logs.Fleet()
  for file in files {
    var parser = logs.Parser()
    io.reader_or_stdin(file.path()).each_line(line => parser.add_line(line, edit fleet)) catch e {
      match e {
        logs.BadLog(bad) => fail Failure.bad_input("{file.text()}:{bad.line}: {bad.problem}")
        io.Error(reason) => fail Failure.read_failed(reason.unquoted())
      }
    }
  }

  fleet.into_units()
}

fn run(options: Options) {
  units = read_units(options.logs)
  io.with_stdout(add => {
    for unit in units {
      add("{unit.name}: {unit.log.readings.size.with_noun("reading", "readings")}\n")
    }
  }) catch e {
    fail Failure.write_failed("the output is incomplete: {e.unquoted()}")
  }
}

fn report_error(exit_code: u8, message: Str) -> u8 {
  io.report(exit_code, "battery-health: {system.unquoted_line(message)}")
}

fn main() -> u8 {
  options = cli.read<Options>("battery-health") catch e { return cli.report(e) }
  run(options) catch failure {
    return match failure {
      :bad_input(message) => report_error(1, message)
      :read_failed(message) => report_error(2, message)
      :write_failed(message) => report_error(3, message)
    }
  }

  0
}
