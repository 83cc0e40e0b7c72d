#!/usr/bin/env python3
"""Runs the built program, $PROGRAM, on courses far too large to check sentence by sentence."""
import os
import subprocess

GRAMMAR = """\
feature gender: m f
feature number: sg pl
feature case: nom acc dat gen
class noun
  has gender
  inflects number case
class modifier
  inflects gender number case
  agrees gender number case
word the: modifier
  form: the
"""


def check(lines):
    with open("course", "w") as file:
        file.write(GRAMMAR + "\n".join(lines))
    run = subprocess.run([os.environ["PROGRAM"], "course"], capture_output=True, text=True, timeout=60)
    return run.returncode, run.stdout + run.stderr


def expect(actual, expected):
    assert actual == expected, f"expected {expected}, but got {str(actual)[:2000]}"


def long_course(units, forgetful_unit=None):
    """Each unit has two alternative lessons that teach 20 words, and a review of the last 10 units."""
    lines = []
    # The lessons are declared last to first, which is the slowest order to search.
    for unit in reversed(range(units)):
        for n in range(10):
            lines += [f"word n{unit}_{n}: noun {'mf'[n % 2]}", "  form sg: noun", "  form pl: nouns"]
            lines += [f"word a{unit}_{n}: modifier", "  form: adjective"]
        for kind in "na":
            lines += [f"list {kind}{unit}: " + " ".join(f"{kind}{unit}_{n}" for n in range(10))]
        nouns, adjectives = (" ".join(f"{kind}{u}" for u in range(max(unit - 9, 0), unit + 1)) for kind in "na")
        lines += [f"template p{unit}: {{the}} {{a: {adjectives}}} {{n: {nouns}}}", "  agree the a with n", "  head n"]
        lines += [f"template s{unit}: {{x: p{unit}}} {{y: p{unit}}}.", "  only x: nom", "  agree y with x: number"]
        for side in ["left", "right"]:
            forgets = side == "right" and unit == forgetful_unit
            lines += [f"lesson {side}{unit}", f"  teaches the a{unit}", f"  teaches n{unit}{': sg' if forgets else ''}"]
            lines += [f"  requires review{unit - 1}"] if unit else []
        lines += [f"lesson review{unit}", f"  requires left{unit} or right{unit}", f"  exercise s{unit}"]
    return lines


def nested(depth, copies):
    lines = ["word w: noun m", "  form: w", "template t0: {a: w}", "  head a"]
    for level in range(1, depth + 1):
        slots = " ".join(f"{{{name}: t{level - 1}}}" for name in "ab"[:copies])
        lines += [f"template t{level}: {slots}", "  head a"]
    return lines + ["lesson one", f"  exercise t{depth}: sg nom"]


def too_deep(lines, name):
    """The refusal that names this template."""
    line = GRAMMAR.count("\n") + 1 + [it.startswith(f"template {name}:") for it in lines].index(True)
    return 2, f"course:{line}: `{name}` has templates nested more than 10,000 levels deep\n"


# 10,000 words, 1,000 templates and 1,500 lessons. A phrase has its nouns times its adjectives, and a
# sentence has two phrases, two numbers and four cases for the second phrase.
ways = sum((10 * min(unit + 1, 10)) ** 4 * 2 * 4 for unit in range(500))
expect(check(long_course(500)), (0, f"No problems in 1,500 lessons, with {ways:,} ways to fill the exercises.\n"))

# Ten reviews use the four plural forms of the ten nouns that one lesson forgets.
code, report = check(long_course(500, forgetful_unit=250))
expect((code, report.splitlines()[-1], report.count("> right250 >")), (1, "400 problems.", 400))

code, report = check(nested(1000, copies=1))
expect((code, report.splitlines()[1]), (1, "  sentence from `t1000`: w"))

code, report = check(nested(100, copies=2))
expect((code, report.splitlines()[1]), (1, "  the sentence from `t100` is too long to show"))

# Nesting is limited to 10,000 levels.
chain = ["word w: noun m", "template t1: {w}"] + [f"template t{n}: {{t{n - 1}}}" for n in range(2, 80_001)]
expect(check(chain + ["lesson one", "  exercise t80000"]), too_deep(chain, "t10001"))
