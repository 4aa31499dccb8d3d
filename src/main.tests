// The command line and the exit codes. The tests in commands/ run each command by these helpers.

import json
import server/scenarios { CommandResult, run_command }
import ./commands/builders {
  biology_at_eleven, p3_on_wednesday, t1_on_tuesday, two_programs, with_an_own_move,
}
import ./entries { File }

pub const science: [u8] = embed "../examples/science.json"

pub fn with_example(scene: fn()) {
  files: [(Str, [u8])] = [("science.json", science)]
  scenarios.run(main, autostart: false, files: files, scene)
}

// Every command refuses the file with this message.
pub fn expect_refusal(file: File, message: Str) {
  with_example(() => {
    for command in ["summary", "detail", "moves", "plan"] {
      expect run_command("{command} -", input: json.encode(file))
        == CommandResult { exit_code: 1, stderr: "timetables: {message}\n" }
    }
  })
}

pub fn expect_report(command: Str, file: File, report: Str) {
  with_example(() => {
    expect run_command("{command} -", input: json.encode(file)) == CommandResult { stdout: report }
  })
}

test "a mistake in the file exits with 1, and a wrong command with 2" with scenarios {
  with_example(() => {
    expect run_command("summary -", input: `{"courses": [], "programs": []}`)
      == CommandResult { exit_code: 1, stderr: "timetables: there are no programs\n" }
    expect run_command("summary -", input: [255])
      == CommandResult { exit_code: 1, stderr: "timetables: the file isn't UTF-8\n" }
    expect run_command("summary none")
      == CommandResult { exit_code: 2, stderr: "timetables: \"none\": no such file or folder\n" }
    expect run_command("summary").exit_code == 2
  })
}

test "detail, moves and plan all refuse an unknown program" with scenarios {
  file = two_programs([p3_on_wednesday, biology_at_eleven, t1_on_tuesday])
  with_example(() => {
    for command in ["detail", "moves", "plan"] {
      expect run_command("{command} - --program physics", input: json.encode(file))
        == CommandResult { exit_code: 2, stderr: "timetables: there's no program called physics\n" }
    }
  })
}

test "the number of steps has to be whole, and at least 1" with scenarios {
  with_example(() => {
    for steps in ["0", "-1", "1.5", "two"] {
      ran = run_command("plan - --steps {steps}", input: json.encode(with_an_own_move()))
      expect ran.exit_code == 2 and ran.stdout == "" and ran.stderr.contains("--steps")
    }
  })
}
