import cli
import io
import system
import ./catalog { Catalog }
import ./entries { Mistake }
import ./office
import ./planner { StepLimit }
import ./ranking { Aim }
import ./report

// Counts the clash-free timetables that are open to each degree program. FILE is the office's JSON
// file, or - for standard input.
data Options { command: Command }

type Command =
  | summary(file: cli.FileOrDash)         // count timetables, and list unusable sections
  | detail(file: cli.FileOrDash, Detail)  // show shares, free days and one timetable
  | moves(file: cli.FileOrDash, Moves)    // rank the proposed moves
  | plan(file: cli.FileOrDash, Plan)      // find moves to make, one after another

data Detail {
  program: Text?,  // show only this program
}

data Moves {
  program: Text?,  // advise on this program, and not the worst served
}

data Plan {
  steps: StepLimit = 3,  // make up to this many steps
  program: Text?,        // plan for this program, and not the worst served
}

data UnknownProgram { name: Text }

Options is cli.Cli { command as "COMMAND" }
Detail is cli.Cli { program as "--program NAME" }
Moves is cli.Cli { program as "--program NAME" }
Plan is cli.Cli { steps as "--steps N", program as "--program NAME" }

fn load(file: cli.FileOrDash) -> Catalog {
  input = io.reader_or_stdin(file.path())
  text = input.read_all().into_text() else fail Mistake { message: "the file isn't UTF-8" }
  office.read_catalog(text)
}

fn find_program(catalog: Catalog, name: Str) -> Size {
  catalog.programs.find_where(it => it.name == name) else fail UnknownProgram { name }
}

fn aim_at(catalog: Catalog, program: Text?) -> Aim {
  if program is some(name) { :program(find_program(catalog, name)) } else { :worst_served }
}

fn run(command: Command) -> Text {
  match command {
    :summary(file) => report.summary(load(file))
    :detail(file, detail) => {
      catalog = load(file)
      name = detail.program else return report.detail(catalog, catalog.programs)
      report.detail(catalog, [catalog.programs[find_program(catalog, name)]])
    }
    :moves(file, moves) => {
      catalog = load(file)
      report.ranked_moves(catalog, aim_at(catalog, moves.program))
    }
    :plan(file, plan) => {
      catalog = load(file)
      report.plan(catalog, aim_at(catalog, plan.program), plan.steps)
    }
  }
}

fn main() -> u8 {
  options = cli.read<Options>("timetables") catch e { return cli.report(e) }
  text = run(options.command) catch e {
    return match e {
      Mistake(it) => io.report(1, "timetables: {system.unquoted_line(it.message)}")
      UnknownProgram(it) => io.report(2, "timetables: there's no program called {it.name}")
      io.Error(reason) => io.report(2, "timetables: {reason}")
    }
  }

  io.with_stdout(add => add(text)) catch e {
    return io.report(3, "timetables: the output is incomplete: {e}")
  }

  0
}
