# Notes

## Open questions about the spec
None.

## Rules that must always hold
1. Every timetable that's counted has exactly one section of each component that my program requires, and a lab only with a lecture that it's linked to.
2. No counted timetable has me in two places at once, or leaves too little time to walk from one class to the next.
3. Classes in different weeks never clash.
4. The numbers are exact. Every valid timetable is counted once, in the total, in the share of each of its sections and under each day that it leaves free.
5. A move is never recommended if it leaves a program that had a timetable with none.
6. The recommended move is an improvement, and no other safe move does more for the worst-served program.
7. If I list my buildings, no count rests on a building that isn't on my list.
8. A walk that I listed is never passed over for the default because it names a building that appears nowhere but in the walks.
9. No move that leaves a section it changes without meetings is ever ranked or recommended.

## Other rules
- A gap that's exactly as long as the walk is enough.
- The direct walk has to fit between two classes even with a third between them.
- No walk is checked from Sunday night into Monday. On other nights, the walk has to fit.
- Times are on the 24-hour clock, so 1:00 is at night.
- A section whose own meetings clash, or a component with no sections, isn't a mistake in the file. Nobody can take it, and the reports say so.
- Two sections that meet at the same times are still two choices.
- A section is unusable if some program requires its course and no program's timetable has it. Courses that no program requires are listed apart, and not judged.
- The components named as the cause of a dead end are enough to cause it, and none can be left out. There may be other causes.
- A free day is a weekday with no class in odd weeks or in even ones. Saturday and Sunday don't count, though classes may meet on them.
- The office proposes the moves. The command ranks those, and invents none.
- The worst-served program has the fewest timetables once the move is made, and may not be the one that has the fewest today. Its number of students isn't weighed.
- A move that leaves the worst-served program as it is can be recommended for what it does for the next worst. A recommended move may cost a better-served program some timetables.
- Programs or moves that tie stay in the file's order.
- A share is shown as 0% or 100% only if it's exactly that.
- Names are compared exactly. An unknown field, a repeated name, a program with no courses and a course with no components are all refused.
- `"buildings": null` is refused, as any other null list is, and doesn't turn the check off.
