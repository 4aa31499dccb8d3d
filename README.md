# Timetables Left to Students

A university's timetable can look fine while it leaves chemistry students one workable week. This command counts the clash-free timetables that are open to each degree program, lists the sections that nobody can use, says which proposed move would restore the most choice, and plans moves around rooms and teachers.

## Running it
Build it with `stet build -o tmp/timetables`. Each command reads the office's file, or standard input for `-`.

    $ tmp/timetables summary examples/science.json
    Program    Timetables  With a free weekday
    Chemistry           1                    0
    Biology             3                    1
    Physics             6                    6

    Sections that no program can use:
      CHEM101 lab L1

A free weekday is a day from Monday to Friday with no class in odd weeks or in even ones. A section is listed as unusable if some program requires its course and no program's timetable has it. Courses that no program requires are listed apart, and aren't judged.

`detail` shows the share of a program's timetables that uses each section, what rules out the unused ones, how many leave each weekday free for work, and one timetable in full. Without `--program`, it describes every program.

    $ tmp/timetables detail examples/science.json --program Chemistry

`moves` ranks the proposed moves by the number of timetables that the worst-served program would have. A tie goes to the next worst, and so on. A move that takes away a program's last timetable is ruled out, and listed last. So is one that leaves two sections double-booked that aren't today. That means in one room at overlapping times in the same week, or with one teacher and clashing as they would for a student, walk included. Unrequired courses count too, and today's double-bookings may stay.

A move is also ruled out if any section that it changes would clash with itself, walk and weeks included, even one that's unrequired or that does so today. The verdict names the first such section in the file, unless the move is ruled out for one of the other two reasons.

    $ tmp/timetables moves examples/science.json
    Worst served today: Chemistry, with 1 timetable

    1. Start the physics lecture at 10:30: better than today
       Worst served: Biology, with 3 timetables
       Chemistry  1  ->  13
    …
    Recommended: Start the physics lecture at 10:30

`plan` makes up to three steps, or `--steps N`. Each is the candidate that `moves` would recommend once the earlier steps were made, so you can stop following it anywhere. No section is changed twice, and it stops early when nothing helps.

    $ tmp/timetables plan examples/science.json
    Worst served today: Chemistry, with 1 timetable

    Step 1: Start the physics lecture at 10:30
       Worst served: Biology, with 3 timetables
       Chemistry  1  ->  13

    Step 2: Hold the biology lab on Monday
       Worst served: Biology, with 5 timetables
       Biology  3  ->  5

    No further move helps.

The candidates are these, and the earliest wins a tie:
1. Your own moves, which may change a fixed section.
2. Each section that isn't `fixed` and has exactly one entry in `meetings`, put into each of the `slots` that has as many days and the same length. It keeps its building, room, teachers and links. A weekly section stays weekly, and one in odd or even weeks tries each slot in its own weeks and then in the others. Such a step reads `CHEM101 lab L1 to Tue Thu 14:00-17:00, even weeks`.

**A gain that needs two moves at once is only found if you propose them as one.** Each step has to help by itself, so `plan` won't swap two sections, or clear a room for a later step.

`moves` and `plan` take `--program NAME`, to advise on that program in place of the worst served. A move is then better than today only if it gives that program more timetables, and the best gives it the most. Moves that give it the same number go in their usual order. **The advice may cost other programs timetables, even the worst served,** but a move that takes away a last timetable, adds a double-booking or leaves a section that it changes clashing with itself is still ruled out.

    $ tmp/timetables plan examples/science.json --program Biology
    Advice for Biology, with 3 timetables today

    Step 1: Hold the biology lab on Monday
       Worst served: Chemistry, with 1 timetable
       Biology  3  ->  5

    No further move helps.

It exits with 1 for a mistake in the file, 2 for a wrong command, an unknown program or a file that can't be read, and 3 if its output can't be written.

## The office's file
```json
{
  "buildings": ["Main", "Science", "Library"],
  "walks": [{"from": "Main", "to": "Science", "minutes": 10}],
  "default_walk_minutes": 15,
  "slots": [{"days": ["mon", "wed"], "time": "10:00-10:50"}],
  "courses": [{"name": "CHEM101", "components": [
    {"name": "lecture", "sections": [
      {"name": "A", "teachers": ["Dr Okafor"], "fixed": true,
       "meetings": [{"days": ["mon", "wed"], "time": "09:00-09:50", "building": "Main", "room": "101"}]}
    ]},
    {"name": "lab", "sections": [
      {"name": "L1", "linked_to": ["A"],
       "meetings": [{"days": ["mon"], "time": "09:55-12:00", "building": "Science", "weeks": "odd"}]}
    ]}
  ]}],
  "programs": [{"name": "Chemistry", "courses": ["CHEM101"]}],
  "moves": [{"name": "Start the lab later", "changes": [
    {"course": "CHEM101", "section": "L1",
     "meetings": [{"days": ["mon"], "time": "10:00-12:05", "building": "Science", "weeks": "odd"}]}
  ]}]
}
```
- A student takes one section of each component of each course in their program. A section's name is unique within its course.
- Times are on the 24-hour clock. A start or end whose hour is one digit from 1 to 7, as in `2:00-4:50`, is refused, in a section, a move or a slot. **Any other is taken as it's written,** so `02:00` is at night, and `8:00` is in the morning.
- `days` are `mon` to `sun`. `weeks` is `odd`, `even` or, if it's left out, `weekly`.
- `linked_to` names sections of the same course. For each component that it mentions, this section's students have to take one of those named. The other components stay free.
- A walk takes as long on the way back, unless that's listed too. Every two buildings need a walk, unless there's a `default_walk_minutes`. Staying in a building takes no time, unless a walk from it to itself is listed.
- If there's a list of `buildings`, even an empty one, every building in a walk, a section's meetings or a move's meetings has to be on it, spelled exactly the same. It may have buildings that nothing uses, and it changes no count.
- With a `default_walk_minutes` and no `buildings`, both ends of each listed walk have to be buildings where some class meets, in any section or any move. To keep a table of the whole campus, list `buildings`.
- **With a default walk and no `buildings`, a building that's misspelled in a meeting can still go unnoticed,** and its walks then take the default. List `buildings` to catch that.
- The direct walk has to fit between two classes even with a third between them. So a long walk can rule out a week that a student could keep by way of the middle class's building.
- No walk is checked from Sunday night into Monday. A class that ends at 24:00 on Sunday goes with one at 00:00 on Monday, however far apart they are. On other nights, the walk has to fit.
- A move replaces all the meetings of each section that it changes, so a swap is one move with two changes. `moves` judges each move alone, with all its changes made.
- A move can't cancel a section, so a change with no meetings is refused. A section that's listed under its course with no meetings fits any timetable, and a move may give it some.
- A `room` is known by its building and its name. Give it in a move's meetings too, or they have none. **A misspelled room or teacher is taken for another one,** so its double-bookings go unnoticed.
- `slots` is the grid of teaching times, and only `plan` uses it. A slot that's listed twice, with its days in any order, is refused, and so is a teacher who's listed twice in one section.
- `buildings`, `walks`, `default_walk_minutes`, `linked_to`, `moves`, `room`, `teachers`, `fixed` and `slots` are optional. The last four change no count.

## What to watch for
The program gives no warning of any of these.

- A misspelled walk can go unnoticed when there's no `buildings` and no default.
- Sections at the same hour count as separate timetables, so a large count can hide a single workable week.
- When a program has no timetable, `summary` calls every section of its courses unusable, unless another program can use it. `detail` gives the cause.
- Two sections that are double-booked today may be left double-booked in a new way, at any time, and by a room or a teacher.
- Advice can leave a section that nobody can use, so run `summary` afterward.
- `plan` can split a joint class unless both its sections are `fixed`.
- `plan` never puts a section into a slot if its days are separate entries in `meetings`.

## Speed
Counts are exact at any size. Unrelated components are counted apart and multiplied, repeated subproblems are reused, and programs are shared among the cores. All these times are of made-up files, on four cores. With more cores, more counts are made at once, which takes more memory.

A university of 1,000 courses, 200 programs and 200 moves takes under a second for each command. A move is counted again for each program that requires its course, so `moves` took 14 seconds when each move touched a third of the programs.

**Time and memory grow exponentially with the number of components that compete for the same hours in one program,** and sooner if its sections meet at unrelated times. `detail` usually takes from one to three times as long as `summary`, even where labs run side by side or there's no timetable.

| One program | `summary` |
|-|-|
| 15 components, with 30 labs a course that run six at a time | 0.1 s |
| 15 components of up to 30 sections, in lectures, labs and tutorials | 2 s, 0.9 GB |
| 18 such components of up to 24 | 1 s, 0.8 GB |
| 21 such components of up to 16 | 7 s, 4 GB |
| 27 such components of up to 10 | 22 s, 2 GB |
| 8 courses of 30 sections, which each meet twice at unrelated times | 2 s, 0.2 GB |
| 8 such courses of 40 sections, 10 of 20, or 18 of 7 | 11 s, up to 1.4 GB |
| 9 such courses of 30 sections | 18 s, 0.8 GB |
| **10 such courses of 30 sections** | **205 s,** 2.4 GB |

Each further course of that last kind takes about ten times as long. A crowded program with more than about 10^19 timetables is counted in a much slower way.

`plan` counts a candidate only while it could still be the best. With `--program`, every candidate that touches that program is counted for it, so the time depends on how hard that program is to count. These are for three steps and 44 slots, and the faculties have 20 programs.

| File | `plan` |
|-|-|
| A faculty of 400 sections, in programs of five courses of 10 or 20 sections | under 1 s |
| The same, with 40 sections in each course | 7 s, 0.6 GB |
| **The same, in programs of six such courses** | **71 s, 6.5 GB** |
| **The university of 1,000 courses** | **85 s,** 3 GB |

| The program that's named | `plan --program` |
|-|-|
| Five courses of 10 or 20 sections | under 1 s |
| Five courses of 40 sections | 5 to 14 s, up to 2 GB |
| The same, with every tutorial linked to a lecture | 36 s, 3 GB |
| Five courses of 50 sections, or six of 32 | 20 to 26 s, 3 GB |
| **Five courses of 70 sections** | **97 s, 9 GB** |

## How far to trust it
Most of the proofs start once the file has been read, and end at the numbers and moves that the reports are given. They hold at any size, of a run that finishes, and don't limit its time or memory.

**Proved, about the counts:**
- Two meetings clash exactly when they run in the same week and a student can't walk from either to the other in time. So classes in different weeks never clash, and overlapping classes in the same week always do.
- Every counted timetable has exactly one section of each required component, no other sections, and follows its links. It never has a student in two places at once, and leaves time to walk from each class to every later one that week.
- The counts are exact. Every such timetable is counted once in its program's total, in the share of each of its sections, under each day that it leaves free, and among those with a free weekday. That holds for each of the three ways of counting that the program chooses among.
- Each move's count for each program is the number of such timetables once that move is made.

**Proved, about `moves`.** A move is safe if it takes away no program's last timetable, double-books no two sections that aren't today, and leaves no section that it changes clashing with itself.
- A new double-booking is found exactly when there is one. If there are several, the pair that's found is the first in the file. The same goes for a changed section that would clash with itself.
- The move that's printed as recommended is safe, and gives some program more timetables. With `--program`, it gives that program more.
- Without `--program`, moves are compared by the worst-served program, then the next worst, and so on. With it, they're compared by that program's count first, and only a move that raises that count is better than today.
- A move is chosen exactly when a safe one is better than today. It's the best safe move, and the earliest if several tie.
- Each move's verdict follows the same comparison with today. The ranking has every move once, with the safe ones first and from best to worst.

**Proved, about `plan`:**
- After each step, the counts are exact, every program that had a timetable before that step has one, and no two sections are double-booked that aren't today. No section is changed twice, or left clashing with itself by the step that changes it.
- With `--program`, each step gives that program more timetables than it had just before.
- Each step should be the candidate that `moves` would recommend. What's proved is that the search for a step picks that one from the candidates that it's given, and picks none only if `moves` would recommend none. Building the plan from those searches is only tested.
- A candidate that isn't one of your own moves changes just one section, which was read as movable, and keeps its building and room.

**Proved, about a file that's accepted:**
- No time in a section, a move or a slot has an hour that's one digit from 1 to 7. Spotting such an hour in a time's text is only tested.
- Each section is read as part of just one component, and no program requires a component twice.
- If it lists its `buildings`, both ends of each walk are on the list, and so is the building of every class, today or after a move.
- If it has a default walk and no such list, some class meets at each end of each listed walk, today or after a move.
- Neither of those two checks of buildings refuses a file that keeps its rule.

**Checked on every run:** the timetable that `detail` prints has exactly one section of each required component, follows its links and has no clash. It's proved that this check accepts just the valid timetables.

**Ruled out by a type:** a move can't hold a change with no meetings, so no such move is ranked or recommended.

**Only tested:**
- That the file is read as it's written: its times, walks, links, rooms, teachers, requirements, moves and slots, and which sections are movable. Also the refusal of a file with any other mistake, and every refusal's message and exit code.
- Looking up how long a walk takes, which every clash depends on.
- Finding the program that `--program` names.
- Printing the reports, which includes the percentages, naming the worst served, and gathering the shares into the list of sections that nobody can use.
- The components that are blamed for an unused section, or for a program with no timetable.
- That a plan's candidates are all there, in order and at the slots' times, and that a step's wording gives the section, days, time and weeks that were counted.
- That each step of a plan is the one that the search picked, and that the plan goes on until its limit or until no move helps. So without `--program`, it's only tested that each step is an improvement.
- The order of moves that tie in the ranking, and of those that are ruled out.

The tests compare the counts, the unusable sections, the blame, the shown timetable, the double-bookings, the sections that clash with themselves, the advice and the plans with a plain model that lists every timetable of small random universities. Those have walks past midnight, within a building and between classes that aren't neighbors, and links in both directions. The two ways of counting a crowded program are compared with a list of every timetable of small graphs of conflicts. Large inputs are checked against a formula, and for shares that add up. Each step of a 400-section faculty's plan is checked against `summary`, with and without `--program`. Drawn programs that are quick to count have to be quick to explain, and so do those whose labs are short of afternoons. Drawn programs whose sections meet at unrelated times have to be soon counted, and those of five big courses soon planned for.
