#!/usr/bin/env python3
"""Runs the built program, $PROGRAM, on inputs that have far too many timetables to list.

To run some of the tests, give a word from their names, as in `test/size.py -k labs`.
"""
import collections
import json
import math
import os
import random
import re
import subprocess
import time
import unittest

from builders import (
    BUILDINGS, DAYS, PLACEMENT, big_courses, blocked_component_program, course, faculty,
    faculty_with_a_first_year, scattered_program, sections_by_label, shared_slots_program,
    side_by_side_program, tight_program, university,
)

# Each has 400 sections.
FACULTY_SHAPES = [
    {"course_count": 40, "lectures": 2, "groups": 4, "is_staffed": True},
    {"course_count": 20, "lectures": 4, "groups": 8, "is_staffed": False},
]


def run(command, file, seconds=None, program=None, steps=None):
    options = ["--program", program] if program else []
    options += ["--steps", str(steps)] if steps else []
    start = time.monotonic()
    done = subprocess.run(
        [os.environ["PROGRAM"], command, "-", *options],
        input=json.dumps(file), stdout=subprocess.PIPE, text=True, check=True, timeout=seconds,
    )
    print(f"{command} of {len(file['courses'])} courses took {time.monotonic() - start:.1f} s")
    return done.stdout


def number(text):
    return int(text.replace(",", ""))


def summary(file, seconds=None):
    """Returns each program's total, and how many of those leave a weekday free."""
    rows = re.findall(r"^(P\d+) +([\d,]+) +([\d,]+)$", run("summary", file, seconds), re.M)
    return {name: (number(total), number(free)) for name, total, free in rows}


def sums_of_shares(report):
    """Adds up the shares of each component in one program's detail."""
    sums = collections.Counter()
    for component, count in re.findall(r"^(C\d+ \w+) \w+ +([\d,]+) ", report, re.M):
        sums[component] += number(count)
    return list(sums.values())


def check_plan_against_summary(file, program=None, limit=3):
    """Makes each step in `file`, and returns the totals of today and of each step."""
    sections = sections_by_label(file)
    assert len(sections) == 400 and len(file["slots"]) == 44
    steps = run("plan", file, seconds=20 * limit, program=program, steps=limit).split("\n\n")[1:]
    assert steps.pop() == f"Stopped after step {limit}.\n" and len(steps) == limit
    before = {name: total for name, (total, _) in summary(file).items()}
    history = [before]
    for step in steps:
        label, days, span, weeks = re.match(
            r"Step \d: (.+) to (\D+) ([\d:-]+)(?:, (\w+) weeks)?\n", step
        ).groups("weekly")
        [moved] = sections.pop(label)["meetings"]
        moved.update(days=days.lower().split(), time=span, weeks=weeks)
        after = {name: total for name, (total, _) in summary(file).items()}
        rows = re.findall(r"^   (P\d+) +([\d,]+) +-> +([\d,]+)$", step, re.M)
        assert {name: (number(old), number(new)) for name, old, new in rows} == {
            name: (before[name], after[name]) for name in before if before[name] != after[name]
        }
        assert all(after[name] > 0 for name in before if before[name] > 0)
        history.append(after)
        before = after
    return history


def detail_about_as_soon_as_summary(file):
    start = time.monotonic()
    run("summary", file)
    return run("detail", file, seconds=5 + 5 * (time.monotonic() - start))


class Counting(unittest.TestCase):
    def test_counts_match_a_formula(self):
        with_free_day = sum(
            (-1) ** (free + 1) * math.comb(5, free) * math.perm(30 - 6 * free, 10)
            for free in range(1, 6)
        )
        assert summary(shared_slots_program()) == {"P0": (math.perm(30, 10), with_free_day)}

    def test_a_whole_campus_of_buildings_changes_no_count(self):
        file = {**university(), "default_walk_minutes": 10}
        before = summary(file)
        sheds = [f"Shed {n}" for n in range(100_000)]
        file["buildings"] = sheds + BUILDINGS
        file["walks"] += [{"from": BUILDINGS[0], "to": shed, "minutes": 30} for shed in sheds]
        assert len(before) == 200 and summary(file) == before

    def test_each_components_shares_add_up_to_the_total(self):
        file = university()
        totals = summary(file)
        reports = re.split(r"^(?=P\d+ has )", run("detail", file), flags=re.M)[1:]
        assert len(totals) == len(reports) == 200
        for report in reports:
            total, _ = totals[report.split()[0]]
            assert sums_of_shares(report) == ([total] * 15 if total else []), report

    def test_eight_courses_that_meet_twice_a_week_are_soon_counted(self):
        file = scattered_program(random.Random(1), 8, 30)
        assert summary(file, seconds=30) == {"P0": (21_081_454_613, 1_085_173_268)}

    def test_scattered_programs_are_soon_counted_and_their_shares_add_up(self):
        """They have few large courses or many small ones, and perhaps an ordinary course too."""
        rng = random.Random(2)
        ordinary = [course(rng, "C6", 4, 10)]
        for shape in [(8, 30), (6, 80), (11, 12), (8, 30, 3), (6, 30, 2, ordinary), (3, 500)]:
            file = scattered_program(rng, *shape)
            report = run("detail", file, seconds=30)
            total = number(re.match(r"P0 has ([\d,]+) timetables", report)[1])
            components = sum(len(it["components"]) for it in file["courses"])
            assert total > 10_000_000 and sums_of_shares(report) == [total] * components


class Explaining(unittest.TestCase):
    def test_the_sections_that_a_placement_rules_out_are_soon_explained(self):
        report = run("detail", tight_program(random.Random(1), 6, 6, 24, [PLACEMENT]), seconds=15)
        unused = re.findall(r"^C\d+ \w+ \w+ +0 +0%(.*)$", report, re.M)
        assert len(unused) > 200 and all(reason.startswith("  ruled out by ") for reason in unused)

    def test_a_program_that_is_quick_to_count_is_quick_to_explain(self):
        """Each is held down by a few fixed classes, and has far more timetables without any one."""
        reports = []
        for seed in range(60):
            rng = random.Random(seed)
            half_days = [([day], 60 * rng.choice([8, 12]), 300) for day in ["mon", "wed", "fri"]]
            clash = [(["mon"], 9 * 60, 50)] * 2
            commitments = [[PLACEMENT], half_days, clash][seed % 3]
            sizes = rng.randint(5, 7), rng.randint(5, 8), rng.choice([12, 20, 24])
            reports.append(detail_about_as_soon_as_summary(tight_program(rng, *sizes, commitments)))
        for explanation in ["ruled out by", "can't be taken together"]:
            assert sum(explanation in report for report in reports) >= 10, explanation

    def test_the_sections_that_labs_side_by_side_rule_out_are_soon_explained(self):
        file = side_by_side_program(random.Random(1), 28, 6, [DAYS] * 5)
        report = run("detail", file, seconds=15)
        reasons = re.findall(r"^C\d+ \w+ \w+ +0 +0%  (.*)$", report, re.M)
        assert len(reasons) == 57 and all(re.match(r"ruled out by .*C\d lab", it) for it in reasons)

    def test_a_program_whose_labs_are_short_of_afternoons_is_soon_explained(self):
        """Some of its courses share as many afternoons as there are of them, or one too few."""
        reports = []
        for seed in range(20):
            rng = random.Random(seed)
            tight = rng.randint(3, 5)
            lab_days = [rng.sample(DAYS, tight - seed % 2)] * tight + [DAYS] * (5 - tight)
            rng.shuffle(lab_days)
            file = side_by_side_program(rng, rng.randint(20, 30), rng.randint(4, 15), lab_days)
            reports.append(detail_about_as_soon_as_summary(file))
        assert all("ruled out by" in report for report in reports[0::2])
        assert all("can't be taken together" in report for report in reports[1::2])


class Advising(unittest.TestCase):
    def test_the_recommended_move_helps_and_strands_nobody(self):
        file = university()
        before = summary(file)
        best = re.search(r"^Recommended: M(\d+)$", run("moves", file), re.M)
        [change] = file["moves"][int(best[1])]["changes"]
        moved = next(course for course in file["courses"] if course["name"] == change["course"])
        moved["components"][0]["sections"][0]["meetings"] = change["meetings"]
        after = summary(file)
        assert all(after[name][0] > 0 for name in before if before[name][0] > 0)
        assert sorted(row[0] for row in after.values()) > sorted(row[0] for row in before.values())

    def test_a_faculty_is_soon_planned_and_each_step_has_the_summarys_counts(self):
        for shape in FACULTY_SHAPES:
            history = check_plan_against_summary(faculty(**shape))
            for before, after in zip(history, history[1:]):
                assert sorted(after.values()) > sorted(before.values())

    def test_the_best_served_program_is_soon_planned_for_and_gains_at_each_step(self):
        """It's the one with the most to count, and a plan without --program seldom has to."""
        for shape in FACULTY_SHAPES:
            file = faculty(**shape)
            totals = summary(file)
            program = max(totals, key=totals.get)
            history = check_plan_against_summary(file, program)
            for before, after in zip(history, history[1:]):
                assert after[program] > before[program]

    def test_a_component_of_hundreds_of_sections_is_soon_planned(self):
        file = blocked_component_program()
        assert re.findall(r"^Step \d: (.+)$", run("plan", file, seconds=60), re.M) == [
            f"C class T{n} to Mon 09:00-09:50, odd weeks" for n in range(3)
        ]

    def test_a_program_of_five_big_courses_is_soon_planned_for(self):
        file = faculty_with_a_first_year(faculty(5, 8, 16, False)["courses"])
        totals = [counts["P0"] for counts in check_plan_against_summary(file, "P0")]
        assert totals == [18_047_250_619, 22_301_012_389, 25_890_293_070, 29_278_410_653]

    def test_five_big_courses_are_soon_planned_for_however_many_link_their_labs(self):
        for linked in [0, 2, 5]:
            file = faculty_with_a_first_year(big_courses(random.Random(linked), linked))
            before, after = check_plan_against_summary(file, "P0", 1)
            assert after["P0"] > before["P0"]


if __name__ == "__main__":
    unittest.main()
