# Reviews

## 2027-01-09, of commit 40e1f57
One bug, in speed. No wrong count, wrong advice or panic was found.

### What I tried
- 4,000 small random files against a separate model that lists every timetable: all four commands, with and without `--program`, and plans of up to eight steps. They had links, rooms, teachers, odd and even weeks, one-way and overnight walks, and many ties. Every count, share, blame, verdict, order and step agreed.
- Odd files and options: a byte order mark, CRLF, UTF-16, one file twice, a repeated key, names in other scripts, bad times and numbers, and the edges of `--steps`. Each was read rightly or refused with a reason.
- Size: a component of 30,000 sections, a count of 301 digits, more labs than afternoons, `detail` on 622 tight programs, and plans for seven faculties of about 400 sections.

### Bug: a plan for one program in a faculty of 400 sections takes minutes
**Input.** A faculty of 400 sections, 20 programs of five courses and 44 slots. P0 takes five big courses, each with 8 lectures, 16 labs and 16 tutorials, as a first year might. The other programs share 20 small courses.

    { sed '/^test_counts_match_a_formula()/,$d' test/size.py; cat <<'END'; } | python3 - > tmp/faculty.json
    big, file = faculty(5, 8, 16, False), faculty(20, 2, 4, False)
    for it in big["courses"]: it["name"] = "BIG" + it["name"]
    file["courses"] += big["courses"]
    file["programs"][0]["courses"] = [it["name"] for it in big["courses"]]
    print(json.dumps(file))
    END
    tmp/main plan tmp/faculty.json --program P0

**The right answer** is the three steps within seconds. TICKET.md says "A plan for one program in a faculty of 400 sections should still take seconds." On this file, `summary` takes 4.2 seconds and `plan` without the option 4.5.

**What it did.** It took 262 seconds and 7 GB on four cores, and printed nothing until the end. README.md admits to 86 seconds where `plan` takes 20 already, but here `plan` is quick. This machine took about twice README.md's time on one of its other cases, so expect two minutes or more on a faster one.

### Gaps, for the owner to decide
I saw each of these, and none comes with a warning. Most are named in README.md or NOTES.md, and may be wanted.

A timetable is counted that a student can't keep:
1. **A misspelled walk, with no `buildings` and no default.** List Main to Science as 10 minutes, and "Sceince" to Main as 20. A class in Science that ends at 09:50 then goes with one in Main at 10:00, so the count is 1 where it should be 0. A misspelled walk within one building is lost in the same way. README.md only warns of files that have a default.
2. **A misspelled building in a meeting, with a default and no `buildings`.** A default of 5 minutes stood in for a listed walk of 20, and 0 became 1.
3. **A section with no meetings fits any timetable.** One whose time isn't set yet made a program with no workable week show 1.
4. **No walk is checked from Sunday night into Monday.** That's unlikely to matter.

The advice may not be safe to follow:

5. **A move that leaves out `room` escapes the check of rooms.** Moving X to Tuesday at 09:00, when Z has room 101, is ruled out if the move repeats X's `"room": "101"`. If it doesn't, it's recommended.
6. **A room or teacher that's spelled two ways.** With "101 " for "101", that move is recommended too. With "Dr. Okafor" for "Dr Okafor", `plan` put one teacher in two classes at once.
7. **Two sections that are double-booked today may be double-booked in a new way.** X and Z share a teacher on Monday. `plan` moved X to Tuesday at 09:00 in room 101, where Z also meets.
8. **A joint class can be split.** X and Z have one teacher, room and time. `plan` moved X alone, so the teacher would give the class twice. Marking both as `fixed` should prevent it.
9. **A move may make a section clash with itself.** One change helped, and the other gave a section two meetings on Thursday at 09:00 in different rooms. The move was recommended, though nobody can teach or take that section.

Choice is missed or lost:

10. **The direct walk has to fit past a class in between.** Walks of 5 minutes from A to B and B to C, with a default of 60 for A to C, gave 0 for a week that a student could keep.
11. **`plan` finds no swap.** It said "No further move helps" to a program with no timetable, which two sections trading slots in one room would rescue.
12. **`--program` may cost the others.** It took Q from 2 timetables to 1, to take P from 1 to 2. The ticket asks for this, and the step shows it.
