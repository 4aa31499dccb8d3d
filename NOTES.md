# Notes

## Open questions about the spec
None.

## Rules that must always hold
1. Every timetable that's counted has exactly one section of each component that my program requires, and a lab only with a lecture that it's linked to.
2. No counted timetable has me in two places at once, or leaves too little time to walk from one class to the next.
3. Classes in different weeks never clash.
4. The numbers are exact. Every valid timetable is counted once, in the total, in the share of each of its sections and under each day that it leaves free.
5. A move is never recommended if it leaves a program that had a timetable with none.
6. The recommended move is an improvement, and no other safe move does more for the worst-served program, or for the program that I name with `--program`. A safe move is one that keeps rules 5, 10 and 17.
7. If I list my buildings, no count rests on a building that isn't on my list.
8. A walk that I listed is never passed over for the default because it names a building that appears nowhere but in the walks.
9. No move that leaves a section it changes without meetings is ever ranked or recommended.
10. Neither a recommended move nor a plan, wherever I stop following it, double-books two sections that aren't double-booked today.
11. No step of a plan takes away a program's last timetable, even one that an earlier step gave it.
12. Each step's counts are exact, given the steps before it.
13. Each step is the candidate that `moves` would recommend after the earlier steps, and no section is changed twice. With `--program`, it's the one that `moves` would recommend for that program.
14. With `--program`, the recommended move and every step of a plan give that program more timetables than it had just before.
15. Every count that's shown is exact, for every program, whichever one I name.
16. No count or advice rests on a time whose hour is one digit from 1 to 7.
17. No recommended move, and no step of a plan, leaves a section that it changes clashing with itself.

## Other rules
- A gap that's exactly as long as the walk is enough.
- The direct walk has to fit between two classes even with a third between them.
- No walk is checked from Sunday night into Monday. On other nights, the walk has to fit.
- A section whose own meetings clash, or a component with no sections, isn't a mistake in the file. Nobody can take it, and the reports say so.
- Two sections that meet at the same times are still two choices.
- A section is unusable if some program requires its course and no program's timetable has it. Courses that no program requires are listed apart, and not judged.
- The components named as the cause of a dead end are enough to cause it, and none can be left out. There may be other causes.
- A free day is a weekday with no class in odd weeks or in even ones. Saturday and Sunday don't count, though classes may meet on them.
- `moves` ranks the office's own moves, and invents none. Only `plan` tries the slots.
- A section in odd or even weeks tries the first slot in both kinds of week before the second slot.
- A double-booking is a pair of sections. Two that are double-booked just before a move may be so after it, at any time, and by a room or a teacher. Once a step has parted them, no later step may join them again.
- A room needs no time between two classes, even in a building that has a walk to itself.
- Two sections of one teacher clash only by their meetings. Being in one component, or not being linked, doesn't double-book them.
- A move's meeting with no `room` has none, and doesn't keep the section's old one.
- A section counts as changed once a step names it, even if the step gave it the meetings that it had.
- Two slots are the same if their days and times are, even if one says 9:00 and the other 09:00.
- The worst-served program has the fewest timetables once the move is made, and may not be the one that has the fewest today. Its number of students isn't weighed.
- Without `--program`, a move that leaves the worst-served program as it is can be recommended for what it does for the next worst. A recommended move may cost a better-served program some timetables.
- Advice for a named program may cost any other program timetables, even the worst served, but never its last one.
- With `--program`, a move that's ruled out is still listed last, however much it gives that program. Among themselves, such moves go in the same order as the safe ones.
- Programs or moves that tie stay in the file's order.
- A share is shown as 0% or 100% only if it's exactly that.
- Names are compared exactly. An unknown field, a repeated name, a program with no courses and a course with no components are all refused.
- `"buildings": null` is refused, as any other null list is, and doesn't turn the check off. `"room": null` means no room.
