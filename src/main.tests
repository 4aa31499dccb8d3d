import server/scenarios { CommandResult, run_command }

const science: [u8] = embed "../examples/science.json"

fn with_example(scene: fn()) {
  files: [(Str, [u8])] = [("science.json", science)]
  scenarios.run(main, autostart: false, files: files, scene)
}

const summary = """
  Program    Timetables
  Chemistry           1
  Biology             3
  Physics             6

  """

test "summary lists the worst-served program first" with scenarios {
  with_example(() => {
    expect run_command("summary science.json") == CommandResult { stdout: summary }
    expect run_command("summary -", input: science) == CommandResult { stdout: summary }
  })
}

test "a mistake in the file exits with 1, and a wrong command with 2" with scenarios {
  with_example(() => {
    expect run_command("summary -", input: `{"courses": [], "programs": []}`)
      == CommandResult { exit_code: 1, stderr: "timetables: there are no programs\n" }
    expect run_command("summary -", input: [255])
      == CommandResult { exit_code: 1, stderr: "timetables: the file isn't UTF-8\n" }
    expect run_command("summary none")
      == CommandResult { exit_code: 2, stderr: "timetables: \"none\": no such file or folder\n" }
    expect run_command("summary").exit_code == 2
  })
}
