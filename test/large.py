#!/usr/bin/env python3
"""Runs the built program, $PROGRAM, on courses far too large to check sentence by sentence."""
import random
import re

from courses import GRAMMAR, check, expect, long_course, many_changes, nested


def random_nesting(rng, depth):
    """Returns templates t1 to t{depth}, each at that level, and the last one's sentence with `deep`."""
    blocks = [
        ["word w: noun m", "  form: w"],
        ["word deep: noun m", "  form: deep"],
        ["list words: deep"],
        ["template t1: {words}", "  head words"],
        ["template flat: {w}", "  head w"],
    ]
    before, after = [], []
    for level in range(2, depth + 1):
        sources = f"t{level - 1}"
        for n in range(rng.randrange(3) + 1):
            names = [sources] + rng.sample(["w", "flat"], rng.randrange(3))
            rng.shuffle(names)
            blocks += [[f"list l{level}_{n}: " + " ".join(names)]]
            sources = rng.choice([" ".join(names), f"l{level}_{n}"])
        text, details, first, last = rng.choice([
            ("{a: %s}", ["head a"], [], []),
            ("{the} {a: %s}", ["head a", "agree the with a"], ["the"], []),
            ("{a: %s} {the}", ["head the", "agree the with a"], [], ["the"]),
            ("{a: %s} {flat}", ["head flat", "agree a with flat: gender number case"], [], ["w"]),
        ])
        blocks += [[f"template t{level}: " + text % sources] + ["  " + line for line in details]]
        before += first
        after += last
    rng.shuffle(blocks)
    return [line for block in blocks for line in block], " ".join(before[::-1] + ["deep"] + after)


def too_deep(lines, name):
    """The refusal that names this template."""
    line = GRAMMAR.count("\n") + 1 + [it.startswith(f"template {name}:") for it in lines].index(True)
    return 2, f"course:{line}: `{name}` has templates nested more than 10,000 levels deep\n"


# 10,000 words, 1,000 templates and 1,500 lessons. A phrase has its nouns times its adjectives, and a
# sentence has two phrases, two numbers and four cases for the second phrase.
ways = sum((10 * min(unit + 1, 10)) ** 4 * 2 * 4 for unit in range(500))
expect(check(long_course(500)), (0, f"No problems in 1,500 lessons, with {ways:,} ways to fill the exercises.\n"))

# Ten reviews use the four plural forms of the ten nouns that one lesson forgets.
code, report = check(long_course(500, forgetful_unit=250))
expect((code, report.splitlines()[-1], report.count("> right250 >")), (1, "400 problems.", 400))

code, report = check(nested(1000, copies=1))
expect((code, report.splitlines()[1]), (1, "  sentence from `t1000`: w"))

code, report = check(nested(100, copies=2))
expect((code, report.splitlines()[1]), (1, "  the sentence from `t100` is too long to show"))

# Nesting is limited to 10,000 levels.
chain = ["word w: noun m", "template t1: {w}"] + [f"template t{n}: {{t{n - 1}}}" for n in range(2, 80_001)]
expect(check(chain + ["lesson one", "  exercise t80000"]), too_deep(chain, "t10001"))

# However the levels are joined, 10,000 are checked down to the last, and more are refused, used or not.
for seed in range(3):
    rng = random.Random(seed)
    lines, sentence = random_nesting(rng, 10_000)
    code, report = check(lines + ["lesson one", "  teaches the w", "  exercise t10000: sg"])
    expect((code, report.splitlines()[1:]), (1, [f"  sentence from `t10000`: {sentence}", "  no lesson teaches it", "1 problem."]))
    expect(check(lines), (0, "No problems in 0 lessons, with 0 ways to fill the exercises.\n"))

    for depth in [10_001, rng.randrange(10_002, 20_000)]:
        lines, _ = random_nesting(rng, depth)
        for lesson in [[], ["lesson one", "  exercise t1"], ["lesson one", f"  exercise t{depth}"]]:
            expect(check(lines + lesson), too_deep(lines, "t10001"))

# Lists and lessons can form chains too, and those have no limit.
chain = ["word w: noun m", "  form: w", "list l0: w", "template t: {l100000}", "lesson s0", "  teaches w"]
for n in range(1, 100_001):
    chain += [f"list l{n}: l{n - 1}", f"lesson s{n}", f"  requires s{n - 1}"]
expect(check(chain + ["  exercise t"]), (0, "No problems in 100,001 lessons, with 8 ways to fill the exercises.\n"))


def untaught_changes(lines, exercise):
    """Returns each change that's reported in a lesson which teaches every word, with its example."""
    code, report = check(lines + ["lesson one", "  teaches all", f"  exercise {exercise}"])
    found = re.findall(r"untaught change: lesson `one` uses `(\w+)`\n  (.*)\n", report)
    expect((code, report.splitlines()[-1]), (1, f"{len(found):,} problem{'s' * (len(found) > 1)}."))
    return dict(found)


# Forty slots agree in pairs, in an order that has nothing to do with the text. Each has 300 words.
slots = [f"{{x{n}: all}}" for n in range(40)]
random.Random(0).shuffle(slots)
pairs = [f"  agree x{n + 1} with x{n}: gender number" for n in range(0, 40, 2)]
found = untaught_changes(many_changes(100) + ["template t: " + " ".join(slots)] + pairs, "t")
expect(len(found), 200)
for change, example in found.items():
    expect(bool(re.search(rf" {change}\b|'{change}\b", example)), True)

# With a comma after all but one slot, just the changes between those two can apply.
text = ", ".join(slots[:20]) + ", {s7} " + ", ".join(slots[20:])
expect(list(untaught_changes(many_changes(100) + ["template t: " + text] + pairs, "t")), ["v7"])

# The two words of a merge are 10,000 levels apart.
chain = ["template t1: {s3}"] + [f"template t{n}: {{t{n - 1}}}" for n in range(2, 10_000)]
found = untaught_changes(many_changes(10) + chain + ["template t: {f3} {t9999}"], "t")
expect(found, {"m3": "sentence from `t`: m3"})

# Each of the 500 exercises is searched for a change that's never taught, and never applies.
never = ["sound vowel: a", "change never", "  spell a0_0 before vowel: x"]
expect(check(long_course(500) + never), (0, f"No problems in 1,500 lessons, with {ways:,} ways to fill the exercises.\n"))
