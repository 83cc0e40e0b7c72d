#!/usr/bin/env python3
"""Runs the built program, $PROGRAM, with --samples on courses far too large to list."""
import random
import re

from courses import check, expect, long_course, many_changes, nested


def samples(lines):
    """Returns the sentences of each block of --samples 100, which mustn't change the report."""
    code, report = check(lines)
    its_code, output = check(lines, "--samples", "100")
    expect((its_code, output[-len(report):]), (code, report))
    blocks = [block.splitlines() for block in re.split(r"(?m)^course:.*\n", output[:-len(report)])[1:]]
    for block in blocks:
        expect(block, sorted(set(block)))
    return [[line[2:] for line in block] for block in blocks]


def exercise(name):
    return ["lesson one", f"  exercise {name}"]


# Each of the 500 exercises has up to 800 million ways, which are spelled in just two.
expect(samples(long_course(500)), [[f"the adjective {noun} the adjective {noun}." for noun in ["noun", "nouns"]]] * 500)

# Each of forty slots has a mix of its 300 words. A comma keeps the changes out of it.
slots = [f"{{x{n}: all}}" for n in range(40)]
random.Random(0).shuffle(slots)
pairs = [f"  agree x{n + 1} with x{n}: gender number" for n in range(0, 40, 2)]
[block] = samples(many_changes(100) + ["template t: " + ", ".join(slots)] + pairs + exercise("t"))
expect((len(block), {len(set(words)) for words in zip(*(line.split(", ") for line in block))}), (100, {100}))

# Sentences of 10,000 words and 10,000 levels, of which there are plenty, or too few.
words = ["word a: noun m sg nom", "  form: a", "word b: noun m sg nom", "  form: b", "template t1: {x: a b}"]
[block] = samples(words + [f"template t{n}: {{t{n - 1}}} {{x: a b}}" for n in range(2, 10_001)] + exercise("t10000"))
expect([len(line.split()) for line in block], [10_000] * 100)
chain = [f"template t{n}: {{t{n - 1}}} {{x: a{' b' * (n <= 6)}}}" for n in range(2, 10_001)]
expect(len(samples(words + chain + exercise("t10000"))[0]), 64)
expect(samples(nested(100, copies=2)), [[]])

# Each level halves the chance of going deeper, so most of these sentences have to be listed.
chain = [f"template t{n}: ({{x: t{n - 1} b}})" for n in range(2, 10_001)]
expect(len(samples(words + chain + exercise("t10000"))[0]), 100)

# Forty shuffled pairs have 2^40 ways, but only 41 sentences.
words = ["word ha: noun m sg nom", "  form: ha", "word haha: noun f sg nom", "  form: ha ha"]
words += ["word echo: modifier sg nom", "  form m: ha", "  form f: ha ha"]
slots = [f"{{x{n}: ha haha}}" for n in range(40)] + [f"{{y{n}: echo}}" for n in range(40)]
random.Random(0).shuffle(slots)
lines = words + ["template t: " + " ".join(slots)] + [f"  agree y{n} with x{n}" for n in range(40)]
expect(samples(lines + exercise("t")), [[" ".join(["ha"] * count) for count in range(80, 161, 2)]])
