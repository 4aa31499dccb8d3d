# Timetables Left to Students

A university's timetable can look fine while it leaves chemistry students only one workable week. This command is for the office that makes the timetable. It counts the clash-free weeks that are open to each degree program, lists the class sections that nobody can use, and says which move would restore the most choice.

The office describes its courses in one JSON file. A course has *components*, such as its lecture and its lab, and each component is offered in one or more *sections*. A student's *timetable* has one section of each component that their program requires, with no clash and with time to walk between classes.

## A first run
Build the command from the top of this project.

    stet build -o tmp/timetables

Then ask for a summary of the example, which is a small science faculty.

    $ tmp/timetables summary examples/science.json
    Program    Timetables  With a free weekday
    Chemistry           1                    0
    Biology             3                    1
    Physics             6                    6

    Sections that no program can use:
      CHEM101 lab L1

Chemistry students have just one timetable, and it leaves them no weekday free for work. The file proposes three moves, and `moves` says which of them to make.

    $ tmp/timetables moves examples/science.json
    Worst served today: Chemistry, with 1 timetable

    1. Start the physics lecture at 10:30: better than today
       Worst served: Biology, with 3 timetables
       Chemistry  1  ->  13

    2. Hold the biology lab on Monday: better than today
       Worst served: Chemistry, with 1 timetable
       Biology  3  ->  5

    3. Hold both chemistry lectures at 11:30: ruled out, since it takes away a program's last timetable
       Worst served: Biology, with 0 timetables
       Biology    3  ->   0
       Chemistry  1  ->  15

    Recommended: Start the physics lecture at 10:30

The third move would help Chemistry most, but it's ruled out because it would leave Biology with no timetable.

It's proved that the counts are exact, and that no advice takes away a program's last timetable or double-books two sections that aren't double-booked today. Reading the file, looking up walking times, explaining dead ends and printing the reports are only tested. [How far to trust it](#how-far-to-trust-it) has the full list. Read [What to watch for](#what-to-watch-for) before you act on any advice.

## The commands
Each command reads the office's file, or standard input if you give `-` as the file. It exits with 1 for a mistake in the file, with 2 for a wrong command, an unknown program or a file that can't be read, and with 3 if its output can't be written.

### `summary`
This command counts each program's timetables, and lists the worst-served program first. A free weekday is a day from Monday to Friday with no class in odd weeks or in even ones.

A section is listed as unusable if some program requires its course and no program's timetable has it. Courses that no program requires are listed apart, and aren't judged.

### `detail`
This command shows the share of a program's timetables that uses each section, and what rules out the unused sections. It also counts the timetables that leave each weekday free, and shows one timetable in full. Without `--program`, it describes every program.

    tmp/timetables detail examples/science.json --program Chemistry

### `moves`
This command ranks the moves that the file proposes, and invents none. It goes by the number of timetables that the worst-served program would have. A tie goes to the next worst, and so on.

A move is ruled out, and listed last, for the first of these reasons that applies:
1. It takes away a program's last timetable.
2. It double-books two sections that aren't double-booked today. Two sections are double-booked if they're in one room at overlapping times in the same week. They also are if they have a teacher in common and clash as they would for a student, walk included. Courses that no program requires count too.
3. A section that it changes would clash with itself, walk and weeks included. That holds even if no program requires the section, or it clashes with itself today. The verdict names the first such section in the file.

### `plan`
This command finds moves to make one after another. It makes up to three steps, or as many as you give with `--steps N`, and stops early when nothing helps. Each step is the candidate that `moves` would recommend once the earlier steps were made, so you can stop following the plan anywhere. No section is changed twice.

    $ tmp/timetables plan examples/science.json
    Worst served today: Chemistry, with 1 timetable

    Step 1: Start the physics lecture at 10:30
       Worst served: Biology, with 3 timetables
       Chemistry  1  ->  13

    Step 2: Hold the biology lab on Monday
       Worst served: Biology, with 5 timetables
       Biology  3  ->  5

    No further move helps.

There are two kinds of candidate, and the earliest candidate wins a tie:
1. Your own moves come first. They may change a fixed section.
2. Then each section that isn't `fixed`, and has exactly one entry in `meetings`, tries each of the `slots` that has as many days and the same length. It keeps its building, room, teachers and links. A weekly section stays weekly. One in odd or even weeks tries a slot in its own weeks and then in the others, before it tries the next slot. Such a step reads `CHEM101 lab L1 to Tue Thu 14:00-17:00, even weeks`.

**A gain that needs two moves at once is only found if you propose them as one.** Each step has to help by itself, so `plan` won't swap two sections, or clear a room for a later step.

### Advice for one program
`moves` and `plan` take `--program NAME`, to advise on that program in place of the worst served. A move is then better than today only if it gives that program more timetables, and the best move gives it the most. Moves that give it the same number go in their usual order. **The advice may cost other programs timetables, even the worst served,** but a move is still ruled out for the same three reasons.

    $ tmp/timetables plan examples/science.json --program Biology
    Advice for Biology, with 3 timetables today

    Step 1: Hold the biology lab on Monday
       Worst served: Chemistry, with 1 timetable
       Biology  3  ->  5

    No further move helps.

## What to watch for
The command gives no warning of any of these.

- A misspelled walk can go unnoticed when there's no `buildings` and no default.
- Sections at the same hour count as separate timetables, so a large count can hide a single workable week.
- When a program has no timetable, `summary` calls every section of its courses unusable, unless another program can use it. `detail` gives the cause.
- Two sections that are double-booked today may be left double-booked in a new way, at any time, and by a room or a teacher.
- Advice can leave a section that nobody can use, so run `summary` afterward.
- `plan` can split a joint class unless both its sections are `fixed`.
- `plan` never puts a section into a slot if its days are separate entries in `meetings`.

## The office's file
This small file has every field.

```json
{
  "buildings": ["Main", "Science", "Library"],
  "walks": [{"from": "Main", "to": "Science", "minutes": 10}],
  "default_walk_minutes": 15,
  "slots": [{"days": ["mon", "wed"], "time": "10:00-10:50"}],
  "courses": [{"name": "CHEM101", "components": [
    {"name": "lecture", "sections": [
      {"name": "A", "teachers": ["Dr Okafor"], "fixed": true,
       "meetings": [{"days": ["mon", "wed"], "time": "09:00-09:50", "building": "Main", "room": "101"}]}
    ]},
    {"name": "lab", "sections": [
      {"name": "L1", "linked_to": ["A"],
       "meetings": [{"days": ["mon"], "time": "09:55-12:00", "building": "Science", "weeks": "odd"}]}
    ]}
  ]}],
  "programs": [{"name": "Chemistry", "courses": ["CHEM101"]}],
  "moves": [{"name": "Start the lab later", "changes": [
    {"course": "CHEM101", "section": "L1",
     "meetings": [{"days": ["mon"], "time": "10:00-12:05", "building": "Science", "weeks": "odd"}]}
  ]}]
}
```

- A student takes one section of each component of each course in their program. A section's name is unique within its course.
- Times are on the 24-hour clock. A start or end whose hour is one digit from 1 to 7, as in `2:00-4:50`, is refused, in a section, a move or a slot. **Any other is taken as it's written,** so `02:00` is at night, and `8:00` is in the morning.
- `days` are `mon` to `sun`. `weeks` is `odd`, `even` or, if it's left out, `weekly`.
- `linked_to` names sections of the same course. For each component that it mentions, this section's students have to take one of those named. The other components stay free.
- A walk takes as long on the way back, unless that's listed too. Every two buildings need a walk, unless there's a `default_walk_minutes`. Staying in a building takes no time, unless a walk from it to itself is listed.
- If there's a list of `buildings`, even an empty one, every building in a walk, a section's meetings or a move's meetings has to be on it, spelled exactly the same. It may have buildings that nothing uses, and it changes no count.
- With a `default_walk_minutes` and no `buildings`, both ends of each listed walk have to be buildings where some class meets, in any section or any move. To keep a table of the whole campus, list `buildings`.
- **With a default walk and no `buildings`, a building that's misspelled in a meeting can still go unnoticed,** and its walks then take the default. List `buildings` to catch that.
- The direct walk has to fit between two classes even with a third between them. So a long walk can rule out a week that a student could keep by way of the middle class's building.
- No walk is checked from Sunday night into Monday. A class that ends at 24:00 on Sunday goes with one at 00:00 on Monday, however far apart they are. On other nights, the walk has to fit.
- A move replaces all the meetings of each section that it changes, so a swap is one move with two changes. `moves` judges each move alone, with all its changes made.
- A move can't cancel a section, so a change with no meetings is refused. A section that's listed under its course with no meetings fits any timetable, and a move may give it some.
- A `room` is known by its building and its name. Give it in a move's meetings too, or they have none. **A misspelled room or teacher is taken for another one,** so its double-bookings go unnoticed.
- `slots` is the grid of teaching times, and only `plan` uses it. A slot that's listed twice, with its days in any order, is refused, and so is a teacher who's listed twice in one section.
- `buildings`, `walks`, `default_walk_minutes`, `linked_to`, `moves`, `room`, `teachers`, `fixed` and `slots` are optional. The last four change no count.

## Speed
Counts are exact at any size. Unrelated components are counted apart and multiplied, repeated subproblems are reused, and programs are shared among the cores. All these times are of made-up files, on four cores. With more cores, more counts are made at once, which takes more memory.

A university of 1,000 courses, 200 programs and 200 moves takes under a second for each command. A move is counted again for each program that requires its course, so `moves` took 14 seconds when each move touched a third of the programs.

**Time and memory grow exponentially with the number of components that compete for the same hours in one program,** and sooner if its sections meet at unrelated times. `detail` usually takes from one to three times as long as `summary`, even where labs run side by side or there's no timetable.

| One program | `summary` |
|-|-|
| 15 components, with 30 labs a course that run six at a time | 0.1 s |
| 15 components of up to 30 sections, in lectures, labs and tutorials | 2 s, 0.9 GB |
| 18 such components of up to 24 | 1 s, 0.8 GB |
| 21 such components of up to 16 | 7 s, 4 GB |
| 27 such components of up to 10 | 22 s, 2 GB |
| 8 courses of 30 sections, which each meet twice at unrelated times | 2 s, 0.2 GB |
| 8 such courses of 40 sections, 10 of 20, or 18 of 7 | 11 s, up to 1.4 GB |
| 9 such courses of 30 sections | 18 s, 0.8 GB |
| **10 such courses of 30 sections** | **205 s,** 2.4 GB |

Each further course of that last kind takes about ten times as long. A crowded program with more than about 10^19 timetables is counted in a much slower way.

`plan` counts a candidate only while it could still be the best. With `--program`, every candidate that touches that program is counted for it, so the time depends on how hard that program is to count. These are for three steps and 44 slots, and the faculties have 20 programs.

| File | `plan` |
|-|-|
| A faculty of 400 sections, in programs of five courses of 10 or 20 sections | under 1 s |
| The same, with 40 sections in each course | 7 s, 0.6 GB |
| **The same, in programs of six such courses** | **71 s, 6.5 GB** |
| **The university of 1,000 courses** | **85 s,** 3 GB |

| The program that's named | `plan --program` |
|-|-|
| Five courses of 10 or 20 sections | under 1 s |
| Five courses of 40 sections | 5 to 14 s, up to 2 GB |
| The same, with every tutorial linked to a lecture | 36 s, 3 GB |
| Five courses of 50 sections, or six of 32 | 20 to 26 s, 3 GB |
| **Five courses of 70 sections** | **97 s, 9 GB** |

## How far to trust it
Most of the proofs start once the file has been read, and end at the numbers and moves that the reports are given. They hold at any size, of a run that finishes, and don't limit its time or memory.

These things are **proved about the counts:**
- Two meetings clash exactly when they run in the same week and a student can't walk from either to the other in time. So classes in different weeks never clash, and overlapping classes in the same week always do.
- Every counted timetable has exactly one section of each required component, no other sections, and follows its links. It never has a student in two places at once, and leaves time to walk from each class to every later one that week.
- The counts are exact. Every such timetable is counted once in its program's total, in the share of each of its sections, under each day that it leaves free, and among those with a free weekday. That holds for each of the three ways of counting that the program chooses among.
- Each move's count for each program is the number of such timetables once that move is made.

A move is safe if it takes away no program's last timetable, double-books no two sections that aren't today, and leaves no section that it changes clashing with itself. These things are **proved about `moves`:**
- A new double-booking is found exactly when there is one. If there are several, the pair that's found is the first in the file. The same goes for a changed section that would clash with itself.
- The move that's printed as recommended is safe, and gives some program more timetables. With `--program`, it gives that program more.
- Without `--program`, moves are compared by the worst-served program, then the next worst, and so on. With it, they're compared by that program's count first, and only a move that raises that count is better than today.
- A move is chosen exactly when a safe one is better than today. It's the best safe move, and the earliest if several tie.
- Each move's verdict follows the same comparison with today. The ranking has every move once, with the safe ones first and from best to worst.

These things are **proved about `plan`:**
- After each step, the counts are exact, every program that had a timetable before that step has one, and no two sections are double-booked that aren't today. No section is changed twice, or left clashing with itself by the step that changes it.
- With `--program`, each step gives that program more timetables than it had just before.
- Each step should be the candidate that `moves` would recommend. What's proved is that the search for a step picks that one from the candidates that it's given, and picks none only if `moves` would recommend none. Building the plan from those searches is only tested.
- A candidate that isn't one of your own moves changes just one section, which was read as movable, and keeps its building and room.

These things are **proved about a file that's accepted:**
- No time in a section, a move or a slot has an hour that's one digit from 1 to 7. Spotting such an hour in a time's text is only tested.
- Each section is read as part of just one component, and no program requires a component twice.
- If it lists its `buildings`, both ends of each walk are on the list, and so is the building of every class, today or after a move.
- If it has a default walk and no such list, some class meets at each end of each listed walk, today or after a move.
- Neither of those two checks of buildings refuses a file that keeps its rule.

It's **checked on every run** that the timetable that `detail` prints has exactly one section of each required component, follows its links and has no clash. It's proved that this check accepts just the valid timetables.

**A type rules out** a move that holds a change with no meetings, so no such move is ranked or recommended.

The rest is **only tested:**
- The file is read as it's written, with its times, walks, links, rooms, teachers, requirements, moves and slots, and the right sections are taken as movable.
- A file with any other mistake is refused, and each refusal has the right message and exit code.
- The right walking time is looked up, which every clash depends on.
- `--program` finds the program that it names.
- The reports are printed correctly. That includes the percentages, naming the worst served, and gathering the shares into the list of sections that nobody can use.
- The right components are blamed for an unused section, or for a program with no timetable.
- A plan's candidates are all there, in order and at the slots' times, and a step's wording gives the section, days, time and weeks that were counted.
- Each step of a plan is the one that the search picked, and the plan goes on until its limit or until no move helps. So without `--program`, it's only tested that each step is an improvement.
- Moves that tie in the ranking, and those that are ruled out, are listed in the right order.

The tests compare the counts, the unusable sections, the blame, the shown timetable, the double-bookings, the sections that clash with themselves, the advice and the plans with a plain model that lists every timetable of small random universities. Those have walks past midnight, within a building and between classes that aren't neighbors, and links in both directions. The two ways of counting a crowded program are compared with a list of every timetable of small graphs of conflicts. Large inputs are checked against a formula, and for shares that add up. Each step of a 400-section faculty's plan is checked against `summary`, with and without `--program`. Drawn programs that are quick to count have to be quick to explain, and so do those whose labs are short of afternoons. Drawn programs whose sections meet at unrelated times have to be soon counted, and those of five big courses soon planned for.
