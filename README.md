# Timetables Left to Students

Counts the clash-free weeks that are open to each degree program. SPEC.md describes it.
