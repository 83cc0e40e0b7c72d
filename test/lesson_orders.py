#!/usr/bin/env python3
"""Runs the built program, $PROGRAM, on large courses with their lessons declared in several orders."""
import random
import re
import resource

from courses import check, expect


def words(name, count):
    names = [f"{name}_{n}" for n in range(count)]
    return [f"word {it}: noun m sg nom\n  form: {it}" for it in names] + [f"list {name}: " + " ".join(names)]


def course(requirements, is_forgetful):
    """Returns each lesson's lines. A placement test teaches everything, and lesson 0 may forget the basics."""
    lessons = [["lesson placement", "  teaches basics " + " ".join(f"u{n}" for n in range(len(requirements)))]]
    for n, lines in enumerate(requirements):
        lesson = words(f"u{n}", 7) + [f"template t{n}: {{basics}} {{u{n}}}"]
        lesson += [f"lesson l{n}", f"  teaches u{n}", f"  exercise t{n}"]
        lesson += ["  requires " + " or ".join(options) for options in lines]
        lessons += [lesson + ["  teaches basics"] * (n == 0 and not is_forgetful)]
    return lessons


def timed_check(lessons):
    """Returns the problems and the last line, and the processor's time, which other scripts hardly sway."""
    before = resource.getrusage(resource.RUSAGE_CHILDREN).ru_utime
    code, report = check(words("basics", 2) + [line for lesson in lessons for line in lesson])
    seconds = resource.getrusage(resource.RUSAGE_CHILDREN).ru_utime - before
    return (code, report.splitlines()[-1], sorted(re.findall(r"(?m)^course:\d+: (.*)", report))), seconds


def check_in_any_order(lessons):
    """Returns the report's last line. Each order has to find the same problems in about the same time."""
    orders = [lessons, lessons[::-1], random.Random(0).sample(lessons, len(lessons))]
    outcomes, times = zip(*map(timed_check, orders))
    for outcome in outcomes:
        expect(outcome, outcomes[0])
    assert max(times) < 4 * min(times) + 0.5, f"in order, reversed and shuffled, it took {times} seconds"
    return outcomes[0][1]


# Each lesson requires the one before, or the placement test.
chain = [[]] + [[[f"l{n - 1}", "placement"]] for n in range(1, 1500)]
expect(check_in_any_order(course(chain, False)), "No problems in 1,501 lessons, with 21,000 ways to fill the exercises.")
expect(check_in_any_order(course(chain, True)), "3,000 problems.")


def random_requirements(rng, count):
    """Each lesson builds on some near it. It may have a way in from far back, or from a later one."""
    reach, most_lines = rng.choice([1, 2, 5]), rng.choice([1, 2, 3])
    shortcut = rng.choice([lambda n: "placement", lambda n: f"l{n // 100 * 100 - 1}" if n >= 100 else "placement"])
    requirements = [[]]
    for n in range(1, count):
        near = [f"l{it}" for it in range(max(n - reach, 0), n)]
        lines = [rng.choices(near, k=rng.randint(1, 2)) + [shortcut(n)] for _ in range(rng.randint(1, most_lines))]
        rng.choice(lines).extend([f"l{min(n + 2, count - 1)}"] * (rng.randrange(10) == 0))
        requirements += [lines]

    # Exams at the end require every lesson, or any of the later half.
    names = [f"l{n}" for n in range(count)]
    return requirements + [[[name] for name in names]] * 3 + [[names[count // 2:]]] * 3


for seed in range(6):
    rng = random.Random(seed)
    passing, forgetful = course(random_requirements(rng, 1500), False), course(random_requirements(rng, 700), True)
    expect(check_in_any_order(passing), "No problems in 1,507 lessons, with 21,084 ways to fill the exercises.")
    expect(check_in_any_order(forgetful), "1,412 problems.")

# With no placement test to open them, the lessons are searched just once, so this takes many more.
chain = [["lesson s0"]] + [[f"lesson s{n}", f"  requires s{n - 1}"] for n in range(1, 40_000)]
expect(check_in_any_order(chain), "No problems in 40,000 lessons, with 0 ways to fill the exercises.")
