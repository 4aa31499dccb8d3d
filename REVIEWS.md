# Reviews

## 2027-01-09, of commit 40e1f57
One bug, in speed. No wrong count, wrong advice or panic was found.

### What I tried
- 4,000 small random files against a separate model that lists every timetable: all four commands, with and without `--program`, and plans of up to eight steps. They had links, rooms, teachers, odd and even weeks, one-way and overnight walks, and many ties. Every count, share, blame, verdict, order and step agreed.
- Odd files and options: a byte order mark, CRLF, UTF-16, one file twice, a repeated key, names in other scripts, bad times and numbers, and the edges of `--steps`. Each was read rightly or refused with a reason.
- Size: a component of 30,000 sections, a count of 301 digits, more labs than afternoons, `detail` on 622 tight programs, and plans for seven faculties of about 400 sections.

### Bug: a plan for one program in a faculty of 400 sections takes minutes
**Input.** A faculty of 400 sections, 20 programs of five courses and 44 slots. P0 takes five big courses, each with 8 lectures, 16 labs and 16 tutorials, as a first year might. The other programs share 20 small courses.

    { sed '/^test_counts_match_a_formula()/,$d' test/size.py; cat <<'END'; } | python3 - > tmp/faculty.json
    big, file = faculty(5, 8, 16, False), faculty(20, 2, 4, False)
    for it in big["courses"]: it["name"] = "BIG" + it["name"]
    file["courses"] += big["courses"]
    file["programs"][0]["courses"] = [it["name"] for it in big["courses"]]
    print(json.dumps(file))
    END
    tmp/main plan tmp/faculty.json --program P0

**The right answer** is the three steps within seconds. TICKET.md says "A plan for one program in a faculty of 400 sections should still take seconds." On this file, `summary` takes 4.2 seconds and `plan` without the option 4.5.

**What it did.** It took 262 seconds and 7 GB on four cores, and printed nothing until the end. README.md admits to 86 seconds where `plan` takes 20 already, but here `plan` is quick. This machine took about twice README.md's time on one of its other cases, so expect two minutes or more on a faster one.

### Gaps, for the owner to decide
I saw each of these, and none comes with a warning. Most are named in README.md or NOTES.md, and may be wanted.

A timetable is counted that a student can't keep:
1. **A misspelled walk, with no `buildings` and no default.** List Main to Science as 10 minutes, and "Sceince" to Main as 20. A class in Science that ends at 09:50 then goes with one in Main at 10:00, so the count is 1 where it should be 0. A misspelled walk within one building is lost in the same way. README.md only warns of files that have a default.
2. **A misspelled building in a meeting, with a default and no `buildings`.** A default of 5 minutes stood in for a listed walk of 20, and 0 became 1.
3. **A section with no meetings fits any timetable.** One whose time isn't set yet made a program with no workable week show 1.
4. **No walk is checked from Sunday night into Monday.** That's unlikely to matter.

The advice may not be safe to follow:

5. **A move that leaves out `room` escapes the check of rooms.** Moving X to Tuesday at 09:00, when Z has room 101, is ruled out if the move repeats X's `"room": "101"`. If it doesn't, it's recommended.
6. **A room or teacher that's spelled two ways.** With "101 " for "101", that move is recommended too. With "Dr. Okafor" for "Dr Okafor", `plan` put one teacher in two classes at once.
7. **Two sections that are double-booked today may be double-booked in a new way.** X and Z share a teacher on Monday. `plan` moved X to Tuesday at 09:00 in room 101, where Z also meets.
8. **A joint class can be split.** X and Z have one teacher, room and time. `plan` moved X alone, so the teacher would give the class twice. Marking both as `fixed` should prevent it.
9. **A move may make a section clash with itself.** One change helped, and the other gave a section two meetings on Thursday at 09:00 in different rooms. The move was recommended, though nobody can teach or take that section.

Choice is missed or lost:

10. **The direct walk has to fit past a class in between.** Walks of 5 minutes from A to B and B to C, with a default of 60 for A to C, gave 0 for a week that a student could keep.
11. **`plan` finds no swap.** It said "No further move helps" to a program with no timetable, which two sections trading slots in one room would rescue.
12. **`--program` may cost the others.** It took Q from 2 timetables to 1, to take P from 1 to 2. The ticket asks for this, and the step shows it.

## 2027-01-09, a second review, of commit b7a7bb8
Two more bugs, both in speed. No wrong count, wrong advice or panic was found. The code hasn't changed since the review above, so its bug and its gaps still stand.

### What I tried
- Shapes that test/size.py seldom or never draws: many labs at one hour, each lab linked to its own tutorial, and sections that meet twice at unrelated times. I timed `detail` against `summary` on about 55 programs of the first kind.
- Answers too large to list, against separate solvers: a count of 852 million, and the blame for 57 unused sections. Both agreed.
- Ties among 3,000 programs and among 20,000 moves, which kept the file's order. A plan with `--steps 400` ended by itself after 268 steps and 26 seconds.
- Names with invisible characters or a leading dash, values of the wrong JSON type, deep nesting, and repeated options. Also a link, a pipe or a folder as the file, closed input and output, and the program piped into itself. Each was read rightly or refused with a reason.

### Bug 1: `detail` takes two minutes where labs run side by side
**Input.** One program of five courses. Each has 6 lectures, 28 tutorials and 30 labs, which run six at a time on every weekday from 14:00 to 16:50. The five labs fill the five afternoons, so nobody can use an afternoon tutorial.

    { sed '/^test_counts_match_a_formula()/,$d' test/size.py; cat <<'END'; } | python3 - > tmp/labs.json
    rng = random.Random(1)
    courses = [course(rng, f"C{n}", 6, 28) for n in range(5)]
    for it in courses:
        it["components"][1]["sections"] = [
            {"name": f"lab{day}{n}", "meetings": [meeting(rng, [day], 14 * 60, 170)]}
            for day in DAYS for n in range(6)]
    program = {"name": "P0", "courses": [it["name"] for it in courses]}
    print(json.dumps({"walks": walks(rng), "courses": courses, "programs": [program]}))
    END
    tmp/main detail tmp/labs.json

**The right answer** is the report within seconds. `summary` takes under 3 seconds and 0.2 GB on this file. README.md gives 2 seconds for fifteen components of up to 30 sections, and says "Explaining a dead end usually adds little to that." A short Python script found the same 57 unused sections, with the same blame, in 21 seconds.

**What it did.** The report was right, but took 114 and 129 seconds in two runs, and 7.7 GB. It isn't one unlucky file: with 20 to 30 tutorials a course, `detail` usually took 7 to 40 times as long as `summary`. A program with no timetable is slow too. With three courses whose labs all run on Monday or Tuesday, `summary` took 3 seconds, and `detail` took 68 to print its one line.

### Bug 2: eight courses whose sections meet twice a week aren't counted in minutes
**Input.** One program of eight courses, each with one component of 30 sections. A section has two 50-minute classes at unrelated times, such as Monday at 09:00 and Thursday at 14:00.

    { sed '/^test_counts_match_a_formula()/,$d' test/size.py; cat <<'END'; } | python3 - > tmp/twice.json
    rng = random.Random(1)
    courses = [{"name": f"C{n}", "components": [{"name": "class", "sections": [
        {"name": f"S{i}", "meetings": [tutorial(rng), tutorial(rng)]} for i in range(30)]}]}
        for n in range(8)]
    program = {"name": "P0", "courses": [it["name"] for it in courses]}
    print(json.dumps({"walks": walks(rng), "courses": courses, "programs": [program]}))
    END
    tmp/main summary tmp/twice.json  # Watch its memory.

**The right answer** is 21,081,454,613 timetables, within seconds. Plain backtracking in C found that total in 5 seconds on one core, with no splitting or reuse. README.md warns that time grows exponentially with the components, and the owner accepted its limits. But those are 2 seconds for fifteen components of this size and 20 for eighteen, and this file has eight.

**What it did.** It had printed nothing when I stopped it, after 277 seconds and at 18 GB. With 20 sections a course, it gave the right total in 22 seconds and 2.4 GB, where the backtracking took 0.6 seconds.

### More gaps, for the owner to decide
I saw each of these, and none comes with a warning. They may be wanted.

13. **An afternoon class that's written on the 12-hour clock is put at night.** A lab at "2:00-4:50" went with a lecture at "14:00-14:50" on the same day, so the count was 1 where it should be 0. NOTES.md has this rule, but README.md doesn't.
14. **Sections at the same hour hide a program that has one workable week.** Chemistry, with six labs all on Monday at 14:00, has 6 timetables. Biology, with labs on three different days, has 3, and is named as the worst served. NOTES.md has this rule, but SPEC.md's own example is of students left with one week.
15. **Advice can leave a section that nobody can use.** `plan` rescued P by moving X to Tuesday at 09:00. Section A of Z meets then, and only Q requires Z, along with X. The step showed Q going from 2 to 1, but only a new `summary` showed that Z's section A had become unusable.
16. **How a section's days are written decides whether `plan` will move it.** With one entry for Monday and Wednesday, it was moved, and its program went from 0 timetables to 1. With an entry for each day, at the same time and place, the answer was "No further move helps." The ticket asked for this, but `plan` doesn't say which sections it passed over.
