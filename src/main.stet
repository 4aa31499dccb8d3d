import cli
import io
import system
import ./office
import ./report

// Counts the clash-free timetables that are open to each degree program. FILE is the office's JSON
// file, or - for standard input.
data Options { command: Command }

type Command =
  | summary(file: cli.FileOrDash)  // count each program's timetables

Options is cli.Cli { command as "COMMAND" }

fn read_text(file: cli.FileOrDash) -> Text {
  input = io.reader_or_stdin(file.path())
  input.read_all().into_text() else fail office.Mistake { message: "the file isn't UTF-8" }
}

fn run(command: Command) -> Text {
  match command {
    :summary(file) => report.summary(office.read_catalog(read_text(file)))
  }
}

fn main() -> u8 {
  options = cli.read<Options>("timetables") catch e { return cli.report(e) }
  text = run(options.command) catch e {
    return match e {
      office.Mistake(it) => io.report(1, "timetables: {system.unquoted_line(it.message)}")
      io.Error(reason) => io.report(2, "timetables: {reason}")
    }
  }

  io.with_stdout(add => add(text)) catch e {
    return io.report(3, "timetables: the output is incomplete: {e}")
  }

  0
}
