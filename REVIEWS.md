# Reviews

## 2027-01-08, at b075ea4

Two bugs, both in the blocks of `--samples`. None was found in the report or the exit code.

### Bugs

**1. A block loses its mix of words when a slot draws from a few words and a nested template.** That's an
everyday shape: a subject that's either a name or a noun phrase.

    python3 - > mix.course <<'END'
    print("class plain")
    for kind, count in ("name", 5), ("adj", 100), ("noun", 100):
        for n in range(count): print(f"word {kind}{n}: plain\n  form: {kind}{n}")
        print(f"list {kind}s:", *(f"{kind}{n}" for n in range(count)))
    print("template phrase: {adjs} {nouns}\ntemplate subject: {who: names phrase}")
    print("lesson one\n  teaches names adjs nouns\n  exercise subject")
    END
    tmp/main --samples 100 mix.course

- Right: the 95 lines that aren't names have many different adjectives. The ticket asks to "prefer a mix of
  words in every slot", and README.md says that a block's sentences have one. With `{who: phrase}`, the
  block has all 100 adjectives.
- Seen: 93 of the 95 start with `adj0`, and 97 adjectives never appear. With `--samples 20`, it's 13 of 15.
  So a designer proofreads one word over and over, and won't see a "le été" in that slot. It also happens
  with 6, 8, 10 or 20 names, and with 20 or 30 words in each list. With 3 or 4 names, the mix is good.

**2. A block is short, though no slot agrees across another.** This takes contrived words, so it's minor.

    python3 - > short.course <<'END'
    print("feature g: m f\nclass plain\nclass noun\n  has g")
    for name, kind, text in (("ha", "plain", "ha"), ("haha", "plain", "ha ha"), ("x", "noun m", "ha"), ("y", "noun m", "ho")):
        print(f"word {name}: {kind}\n  form: {text}")
    slots = [f"{{a{n}: ha haha}} {{b{n}: x}} {{c{n}: x}}" for n in range(10)]
    print("template t:", *slots[:5], "{p: x y} {q: x} {r: x}", *slots[5:])
    for n in range(10): print(f"  agree c{n} with b{n}: g")
    print("  agree q with p: g\n  agree r with q: g\nlesson one\n  teaches ha haha x y\n  exercise t")
    END
    tmp/main --samples 100 short.course

- Right: all 47 sentences, which are 11 lengths without "ho" and 6 × 6 with it. README.md and NOTES.md only
  allow a short block where slots agree across others, and here each `agree` line ties two slots that stand
  side by side. Without the `agree` lines, which rule nothing out, all 47 are shown.
- Seen: 42 sentences and no warning, also with `--samples 45`.

### For the owner to decide

- A block that's short looks just like one that has every sentence, also in the case that NOTES.md allows.
  Should it say so?
- A word with a rare value crowds out the others. With one feminine noun, 29 masculine ones, an agreeing
  article and a slot of 30 verbs, the feminine noun was in 10 of 20 samples. Is that the mix that's wanted?
- As README.md warns, `{el} {vaca}` with `head el` and no `agree` line passes and yields "el vaca", if an outer
  template ties it to a masculine noun. One forgotten line lets a disagreement reach learners.
- `sound vowel: a, e, é, i, o, u, h` is accepted, with the commas as parts of the beginnings. The French
  course then passes, and yields "le ami". Should a beginning that ends in a comma be refused?
- README.md's "about a second more" for `--samples` holds where slots draw from 100 words. Where they draw
  from every word taught so far, `--samples 1` took the course of 10,000 words from 39 to 65 seconds.

### What was tried

- About 28,000 random courses against a new model that lists every sentence, with nested templates, empty
  lists, missing forms, repeated spellings, changes and narrowed exercises. It compared the blocks, the
  untaught words and changes, the example sentences and the count of ways, and the report and exit code with
  and without `--samples`. Nothing differed, and nothing panicked. Each course had one lesson.
- Odd values of N, and N left out or given twice.
- A file that's given twice, empty, cut short, linked, piped, in CR LF or not UTF-8, a folder, and a full disk.
- The course of 10,000 words and 1,500 lessons, also with all its words spelled differently, and with a
  `requires` line left out.
- The mix in lopsided slots, and about 500 templates whose words run together.
