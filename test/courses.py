"""Large courses, and a way to run $PROGRAM on them, for the scripts in this folder."""
import os
import subprocess

GRAMMAR = """\
feature gender: m f
feature number: sg pl
feature case: nom acc dat gen
class noun
  has gender
  inflects number case
class modifier
  inflects gender number case
  agrees gender number case
word the: modifier
  form: the
"""


def check(lines, *options):
    with open("course", "w") as file:
        file.write(GRAMMAR + "\n".join(lines))
    run = subprocess.run([os.environ["PROGRAM"], *options, "course"], capture_output=True, text=True, timeout=60)
    return run.returncode, run.stdout + run.stderr


def expect(actual, expected):
    assert actual == expected, f"expected {expected}, but got {str(actual)[:2000]}"


def long_course(units, forgetful_unit=None):
    """Each unit has two alternative lessons that teach 20 words, and a review of the last 10 units."""
    lines = []
    for unit in reversed(range(units)):
        for n in range(10):
            lines += [f"word n{unit}_{n}: noun {'mf'[n % 2]}", "  form sg: noun", "  form pl: nouns"]
            lines += [f"word a{unit}_{n}: modifier", "  form: adjective"]
        for kind in "na":
            lines += [f"list {kind}{unit}: " + " ".join(f"{kind}{unit}_{n}" for n in range(10))]
        nouns, adjectives = (" ".join(f"{kind}{u}" for u in range(max(unit - 9, 0), unit + 1)) for kind in "na")
        lines += [f"template p{unit}: {{the}} {{a: {adjectives}}} {{n: {nouns}}}", "  agree the a with n", "  head n"]
        lines += [f"template s{unit}: {{x: p{unit}}} {{y: p{unit}}}.", "  only x: nom", "  agree y with x: number"]
        for side in ["left", "right"]:
            forgets = side == "right" and unit == forgetful_unit
            lines += [f"lesson {side}{unit}", f"  teaches the a{unit}", f"  teaches n{unit}{': sg' if forgets else ''}"]
            lines += [f"  requires review{unit - 1}"] if unit else []
        lines += [f"lesson review{unit}", f"  requires left{unit} or right{unit}", f"  exercise s{unit}"]
    return lines


def nested(depth, copies):
    lines = ["word w: noun m", "  form: w", "template t0: {a: w}", "  head a"]
    for level in range(1, depth + 1):
        slots = " ".join(f"{{{name}: t{level - 1}}}" for name in "ab"[:copies])
        lines += [f"template t{level}: {slots}", "  head a"]
    return lines + ["lesson one", f"  exercise t{depth}: sg nom"]


def many_changes(count):
    """Change m{n} merges f{n} with s{n}, and v{n} respells s{n} before a vowel. No word is in two."""
    lines = ["sound vowel: a", "list all: " + " ".join(f"{kind}{n}" for kind in "fsa" for n in range(count))]
    for n in range(count):
        for kind in "fsa":
            lines += [f"word {kind}{n}: noun {'mf'[n % 2]}", f"  form: {kind}{n}"]
        lines += [f"change m{n}", f"  merge f{n} with s{n}: m{n}"]
        lines += [f"change v{n}", f"  spell s{n} before vowel: v{n}'"]
    return lines
