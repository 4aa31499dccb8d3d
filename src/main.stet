import cli
import io
import system
import ./catalog { Catalog }
import ./office
import ./planner { StepLimit }
import ./report

// Counts the clash-free timetables that are open to each degree program. FILE is the office's JSON
// file, or - for standard input.
data Options { command: Command }

type Command =
  | summary(file: cli.FileOrDash)         // count timetables, and list unusable sections
  | detail(file: cli.FileOrDash, Detail)  // show shares, free days and one timetable
  | moves(file: cli.FileOrDash)           // rank the proposed moves
  | plan(file: cli.FileOrDash, Plan)      // find moves to make, one after another

data Detail {
  program: Text?,  // show only this program
}

data Plan {
  steps: StepLimit = 3,  // make up to this many steps
}

data UnknownProgram { name: Text }

Options is cli.Cli { command as "COMMAND" }
Detail is cli.Cli { program as "--program NAME" }
Plan is cli.Cli { steps as "--steps N" }

fn load(file: cli.FileOrDash) -> Catalog {
  input = io.reader_or_stdin(file.path())
  text = input.read_all().into_text() else fail office.Mistake { message: "the file isn't UTF-8" }
  office.read_catalog(text)
}

fn run(command: Command) -> Text {
  match command {
    :summary(file) => report.summary(load(file))
    :detail(file, detail) => {
      catalog = load(file)
      name = detail.program else return report.detail(catalog, catalog.programs)
      program = catalog.programs.first_where(it => it.name == name)
        else fail UnknownProgram { name }
      report.detail(catalog, [program])
    }
    :moves(file) => report.ranked_moves(load(file))
    :plan(file, plan) => report.plan(load(file), plan.steps)
  }
}

fn main() -> u8 {
  options = cli.read<Options>("timetables") catch e { return cli.report(e) }
  text = run(options.command) catch e {
    return match e {
      office.Mistake(it) => io.report(1, "timetables: {system.unquoted_line(it.message)}")
      UnknownProgram(it) => io.report(2, "timetables: there's no program called {it.name}")
      io.Error(reason) => io.report(2, "timetables: {reason}")
    }
  }

  io.with_stdout(add => add(text)) catch e {
    return io.report(3, "timetables: the output is incomplete: {e}")
  }

  0
}
