# Notes

## Open questions about the spec
None.

## Rules that must always hold
1. Every timetable that's counted has exactly one section of each component that its program requires, and a lab only with a lecture that it's linked to.
2. No counted timetable has a student in two places at once, or leaves too little time to walk from one class to the next.
3. Classes in different weeks never clash.
4. Every count that's shown is exact, for every program, whichever one is named, and after each step of a plan. Each valid timetable is counted once in the total, in the share of each of its sections and under each day that it leaves free.
5. No count or advice rests on a building that's missing from the office's list, if it has one. A listed walk is never passed over for the default because it names a building that appears nowhere but in the walks.
6. No count or advice rests on a time whose hour is one digit from 1 to 7.
7. No move that leaves a section it changes without meetings is ever ranked or recommended.
8. Every recommended move and every step of a plan is safe, wherever the office stops following it. That means that:
   - it takes away no program's last timetable, even one that an earlier step gave it,
   - it double-books no two sections that aren't double-booked today, and
   - it leaves no section that it changes clashing with itself.
9. The recommended move is an improvement, and no other safe move does more for the worst-served program. With `--program`, it gives the named program more timetables, and no other safe move gives it more.
10. Each step of a plan is the candidate that `moves` would recommend after the earlier steps, with the same `--program`. No section is changed twice.

## Other rules
- A gap that's exactly as long as the walk is enough.
- A section whose own meetings clash, or a component with no sections, isn't a mistake in the file. Nobody can take it, and the reports say so.
- The components named as the cause of a dead end are enough to cause it, and none can be left out. There may be other causes.
- A share is shown as 0% or 100% only if it's exactly that.
- Once a step has parted two sections that were double-booked, no later step may join them again.
- A room needs no time between two classes, even in a building that has a walk to itself.
- Two sections of one teacher clash only by their meetings. Being in one component, or not being linked, doesn't double-book them.
- A section counts as changed once a step names it, even if the step gave it the meetings that it had.
- The worst-served program has the fewest timetables once the move is made, and may not be the one that has the fewest today. Its number of students isn't weighed.
- Without `--program`, a move that leaves the worst-served program as it is can be recommended for what it does for the next worst. A recommended move may cost a better-served program some timetables.
- Among themselves, moves that are ruled out go in the same order as the safe ones.
- Programs or moves that tie stay in the file's order.
- Two slots are the same if their days and times are, even if one says 9:00 and the other 09:00.
- Names are compared exactly. An unknown field, a repeated name, a program with no courses and a course with no components are all refused.
- `"buildings": null` is refused, as any other null list is, and doesn't turn the check off. `"room": null` means no room.
