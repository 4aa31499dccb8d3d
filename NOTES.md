# Notes

## Open questions about the spec
- **Who proposes the moves?** The office does, in its file. The command ranks those, and invents none, since it knows nothing of rooms or teachers.
- **Who is worst served?** The program with the fewest timetables once the move is made, which may not be the one that has the fewest today. The number of students in a program isn't known, so it isn't weighed.
- **What is a day free for work?** A weekday with no class in odd weeks or in even ones, since a job wants the same day each week.

## Rules that must always hold
1. Every timetable that's counted has exactly one section of each component that my program requires, and a lab only with a lecture that it's linked to.
2. No counted timetable has me in two places at once, or leaves too little time to walk from one class to the next.
3. Classes in different weeks never clash.
4. The numbers are exact. Every valid timetable is counted once, in the total, in the share of each of its sections and under each day that it leaves free.
5. A move is never recommended if it leaves a program that had a timetable with none.
6. The recommended move is an improvement, and no other safe move does more for the worst-served program.

## Other rules
- A gap that's exactly as long as the walk is enough.
- The listed walk has to fit between any two classes, even if there's a third between them. No quicker route through other buildings is inferred.
- A walk may go on past midnight, but not from Sunday into the next week.
- A section whose own meetings clash, or a component with no sections, isn't a mistake in the file. Nobody can take it, and the reports say so.
- A section with no meetings fits any timetable. So a move that gives a section no meetings doesn't cancel it.
- Two sections that meet at the same times are still two choices.
- A section is unusable if some program requires its course and no program's timetable has it. Courses that no program requires are listed apart, and not judged.
- The components named as the cause of a dead end are enough to cause it, and none can be left out. There may be other causes.
- Saturday and Sunday don't count as free days, though classes may meet on them.
- A move that leaves the worst-served program as it is can be recommended for what it does for the next worst. A recommended move may cost a better-served program some timetables.
- Programs or moves that tie stay in the file's order.
- A share is shown as 0% or 100% only if it's exactly that.
- Names are compared exactly. An unknown field, a repeated name, a program with no courses and a course with no components are all refused.
