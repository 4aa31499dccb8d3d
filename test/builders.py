"""Makes up the large files that size.py runs.

Some tests expect exact counts of drawn files, so keep the order in which numbers are drawn.
"""
import random

DAYS = ["mon", "tue", "wed", "thu", "fri"]
BUILDINGS = [f"Hall {n}" for n in range(20)]

# Two whole days away from classes, as (days, start, length).
PLACEMENT = (["tue", "thu"], 8 * 60, 9 * 60)


def meeting(rng, days, start, length, weeks="weekly"):
    end = start + length
    span = f"{start // 60:02}:{start % 60:02}-{end // 60:02}:{end % 60:02}"
    return {"days": days, "time": span, "building": rng.choice(BUILDINGS), "weeks": weeks}


def lecture(rng):
    if rng.random() < 0.6:
        return meeting(rng, ["mon", "wed", "fri"], 60 * rng.randrange(8, 17), 50)
    return meeting(rng, ["tue", "thu"], 480 + 90 * rng.randrange(6), 80)


def lab(rng):
    weeks = rng.choice(["weekly", "odd", "even"])
    return meeting(rng, [rng.choice(DAYS)], 60 * rng.choice([8, 11, 14, 18]), 170, weeks)


def tutorial(rng):
    return meeting(rng, [rng.choice(DAYS)], 60 * rng.randrange(8, 18), 50)


def course(rng, name, lectures, groups):
    """Has these many lectures, and `groups` each of labs and tutorials. Half link their labs."""
    is_linked = rng.random() < 0.5
    components = []
    for kind, size in [(lecture, lectures), (lab, groups), (tutorial, groups)]:
        sections = [{"name": f"{kind.__name__}{n}", "meetings": [kind(rng)]} for n in range(size)]
        if kind is lab and is_linked:
            for n, section in enumerate(sections):
                section["linked_to"] = [f"lecture{n % lectures}"]
        components.append({"name": kind.__name__, "sections": sections})
    return {"name": name, "components": components}


def walks(rng):
    return [
        {"from": a, "to": b, "minutes": rng.randint(2, 12)}
        for a in BUILDINGS for b in BUILDINGS if a < b
    ]


def university():
    """Has 1,000 courses, 200 programs of five courses each, and 200 moves."""
    rng = random.Random(1)
    names = [f"C{n}" for n in range(1000)]
    programs = [{"name": f"P{n}", "courses": rng.sample(names, 5)} for n in range(200)]
    changes = [
        {"course": program["courses"][0], "section": "lecture0", "meetings": [lecture(rng)]}
        for program in programs
    ]
    return {
        "walks": walks(rng),
        "courses": [course(rng, name, rng.randint(2, 4), rng.randint(4, 12)) for name in names],
        "programs": programs,
        "moves": [{"name": f"M{n}", "changes": [change]} for n, change in enumerate(changes)],
    }


def faculty(course_count, lectures, groups, is_staffed):
    """Has 20 programs of five courses each, and 44 slots."""
    rng = random.Random(1)
    courses = [course(rng, f"C{n}", lectures, groups) for n in range(course_count)]
    times = (
        [(["mon", "wed", "fri"], 60 * hour, 50) for hour in range(8, 17)]
        + [(["tue", "thu"], 480 + 90 * n, 80) for n in range(5)]
        + [([day], 60 * hour, 170) for day in DAYS for hour in [8, 11, 14]]
        + [([day], 60 * hour, 50) for day in DAYS for hour in [9, 12, 15]]
    )
    file = {
        "walks": walks(rng),
        "slots": [{"days": when[0], "time": meeting(rng, *when)["time"]} for when in times],
        "courses": courses,
        "programs": [
            {"name": f"P{n}", "courses": [it["name"] for it in rng.sample(courses, 5)]}
            for n in range(20)
        ],
    }
    if is_staffed:
        for section in sections_by_label(file).values():
            section["teachers"] = [f"T{rng.randrange(130)}"]
            section["meetings"][0]["room"] = f"R{rng.randrange(4)}"
    return file


def sections_by_label(file):
    return {
        f"{course['name']} {component['name']} {section['name']}": section
        for course in file["courses"]
        for component in course["components"]
        for section in component["sections"]
    }


def faculty_with_a_first_year(courses):
    """Has 400 sections. P0 takes these five courses, and the other programs share 20 small ones."""
    file = faculty(20, 2, 4, False)
    file["courses"] += [{**it, "name": "BIG" + it["name"]} for it in courses]
    file["programs"][0]["courses"] = ["BIG" + it["name"] for it in courses]
    return file


def big_courses(rng, linked):
    """Returns five courses of 40 sections, of which the first `linked` link their labs."""
    courses = [course(rng, f"C{n}", 8, 16) for n in range(5)]
    for at, it in enumerate(courses):
        for n, section in enumerate(it["components"][1]["sections"]):
            section["linked_to"] = [f"lecture{n % 8}"] if at < linked else []
    return courses


def one_program(courses, **other_fields):
    """Has a single program, P0, which requires all of these courses."""
    program = {"name": "P0", "courses": [it["name"] for it in courses]}
    return {**other_fields, "courses": courses, "programs": [program]}


def one_component_course(name, sections):
    return {"name": name, "components": [{"name": "class", "sections": sections}]}


def commitment_courses(rng, commitments):
    """Returns a one-section course for each (days, start, length)."""
    return [
        one_component_course(f"FIXED{n}", [{"name": "A", "meetings": [meeting(rng, *when)]}])
        for n, when in enumerate(commitments)
    ]


def tight_program(rng, course_count, lectures, groups, commitments):
    """Has one program, which begins with a course for each commitment."""
    campus = walks(rng)
    flexible = [course(rng, f"C{n}", lectures, groups) for n in range(course_count)]
    return one_program(commitment_courses(rng, commitments) + flexible, walks=campus)


def shared_slots_program():
    """Has ten courses that each have a section in the same 30 slots, which are six a day."""
    rng = random.Random(1)
    sections = [
        {"name": f"{day}{hour}", "meetings": [meeting(rng, [day], 60 * hour, 50)]}
        for day in DAYS for hour in range(9, 15)
    ]
    courses = [one_component_course(f"C{n}", sections) for n in range(10)]
    return one_program(courses, default_walk_minutes=10)


def blocked_component_program():
    """Has a component whose 396 sections all clash with a fixed class, and have 88 places to go."""
    rng = random.Random(1)
    campus = walks(rng)
    fixed = commitment_courses(rng, [([day], 7 * 60, 50) for day in DAYS[:4]])
    for it in fixed:
        it["components"][0]["sections"][0]["fixed"] = True
    sections = [
        {"name": f"T{n}", "meetings": [meeting(rng, ["mon"], 7 * 60, 50, "odd")]}
        for n in range(396)
    ]
    slots = [
        {"days": [day], "time": f"{hour}:00-{hour}:50"} for day in DAYS[:4] for hour in range(9, 20)
    ]
    return one_program(fixed + [one_component_course("C", sections)], walks=campus, slots=slots)


def scattered_program(rng, course_count, size, meetings=2, ordinary_courses=()):
    """Has one program, whose sections each meet several times a week at unrelated hours."""
    courses = [
        one_component_course(f"C{n}", [
            {"name": f"S{i}", "meetings": [tutorial(rng) for _ in range(meetings)]}
            for i in range(size)
        ])
        for n in range(course_count)
    ]
    return one_program(courses + list(ordinary_courses), walks=walks(rng))


def side_by_side_program(rng, tutorials, at_once, lab_days):
    """Has a course for each list of days, with `at_once` labs on each of those afternoons."""
    courses = [course(rng, f"C{n}", 6, tutorials) for n in range(len(lab_days))]
    for it, days in zip(courses, lab_days):
        it["components"][1]["sections"] = [
            {"name": f"lab{day}{n}", "meetings": [meeting(rng, [day], 14 * 60, 170)]}
            for day in days for n in range(at_once)
        ]
    return one_program(courses, walks=walks(rng))
