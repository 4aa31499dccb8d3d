// What `detail` prints.

import server/scenarios { CommandResult, run_command }
import ../main { with_example }

const chemistry = """
  Chemistry has 1 timetable.

  Section              Timetables  Share
  CHEM101 lecture A             0     0%  ruled out by PHYS101 lecture
  CHEM101 lecture B             1   100%
  CHEM101 lab L1                0     0%  ruled out by CHEM101 lecture and PHYS101 lecture
  CHEM101 lab L2                0     0%  ruled out by CHEM101 lecture and PHYS101 lecture
  CHEM101 lab L3                1   100%
  PHYS101 lecture A             1   100%
  PHYS101 lab P1                1   100%
  PHYS101 lab P2                0     0%  ruled out by CHEM101 lecture, CHEM101 lab and PHYS101 lecture
  PHYS101 lab P3                0     0%  ruled out by CHEM101 lecture and PHYS101 lecture
  PHYS101 lab P4                0     0%  ruled out by CHEM101 lecture and PHYS101 lecture
  MATH101 lecture A             1   100%
  MATH101 tutorial T1           0     0%  ruled out by CHEM101 lecture, PHYS101 lecture and PHYS101 lab
  MATH101 tutorial T2           1   100%

  Free for work  Timetables  Share
  Mon                     0     0%
  Tue                     0     0%
  Wed                     0     0%
  Thu                     0     0%
  Fri                     0     0%
  Any weekday             0     0%

  The only timetable:
  Mon  10:00-10:50  PHYS101 lecture A    Observatory
  Mon  12:00-12:50  MATH101 lecture A    Main
  Tue  09:00-09:50  CHEM101 lecture B    Science
  Wed  10:00-10:50  PHYS101 lecture A    Observatory
  Wed  12:00-12:50  MATH101 lecture A    Main
  Wed  14:00-17:00  CHEM101 lab L3       Science      odd weeks
  Wed  14:00-17:00  PHYS101 lab P1       Science      even weeks
  Thu  09:00-09:50  CHEM101 lecture B    Science
  Fri  10:00-10:50  MATH101 tutorial T2  Main

  """

test "detail describes one program, or all of them" with scenarios {
  with_example(() => {
    expect run_command("detail science.json --program Chemistry")
      == CommandResult { stdout: chemistry }
    all = run_command("detail science.json").stdout
    expect all.starts_with("Biology has 3 timetables.\n")
    expect all.contains("\n\n{chemistry}\nPhysics has 6 timetables.\n")
    expect all.contains("Fri                     2  33.3%\nAny weekday             6   100%\n")
    expect run_command("detail science.json --program Art")
      == CommandResult { exit_code: 2, stderr: "timetables: there's no program called Art\n" }
  })
}
