# Notes

## Open questions about the spec
- **Who proposes the moves?** The office does, in its file. The command ranks those, and invents none, since it knows nothing of rooms or teachers.
- **Who is worst served?** The program with the fewest timetables once the move is made, which may not be the one that has the fewest today. The number of students in a program isn't known, so it isn't weighed.
- **What is a day free for work?** A weekday with no class in odd weeks or in even ones, since a job wants the same day each week.

## Rules that must always hold
1. Every timetable that's counted has exactly one section of each component that my program requires, and a lab only with a lecture that it's linked to.
2. No counted timetable has me in two places at once, or leaves too little time to walk from one class to the next.
3. Classes in different weeks never clash.
4. The numbers are exact. Every valid timetable is counted once, in the total, in the share of each of its sections and under each day that it leaves free.
5. A move is never recommended if it leaves a program that had a timetable with none.
6. The recommended move is an improvement, and no other safe move does more for the worst-served program.
