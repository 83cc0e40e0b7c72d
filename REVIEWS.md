# Reviews

## 2027-01-08, at b075ea4

Two bugs, both in the blocks of `--samples`. None was found in the report or the exit code.

### Bugs

**1. A block loses its mix of words when a slot draws from a few words and a nested template.** That's an
everyday shape: a subject that's either a name or a noun phrase.

    python3 - > mix.course <<'END'
    print("class plain")
    for kind, count in ("name", 5), ("adj", 100), ("noun", 100):
        for n in range(count): print(f"word {kind}{n}: plain\n  form: {kind}{n}")
        print(f"list {kind}s:", *(f"{kind}{n}" for n in range(count)))
    print("template phrase: {adjs} {nouns}\ntemplate subject: {who: names phrase}")
    print("lesson one\n  teaches names adjs nouns\n  exercise subject")
    END
    tmp/main --samples 100 mix.course

- Right: the 95 lines that aren't names have many different adjectives. The ticket asks to "prefer a mix of
  words in every slot", and README.md says that a block's sentences have one. With `{who: phrase}`, the
  block has all 100 adjectives.
- Seen: 93 of the 95 start with `adj0`, and 97 adjectives never appear. With `--samples 20`, it's 13 of 15.
  So a designer proofreads one word over and over, and won't see a "le été" in that slot. It also happens
  with 6, 8, 10 or 20 names, and with 20 or 30 words in each list. With 3 or 4 names, the mix is good.

**2. A block is short, though no slot agrees across another.** This takes contrived words, so it's minor.

    python3 - > short.course <<'END'
    print("feature g: m f\nclass plain\nclass noun\n  has g")
    for name, kind, text in (("ha", "plain", "ha"), ("haha", "plain", "ha ha"), ("x", "noun m", "ha"), ("y", "noun m", "ho")):
        print(f"word {name}: {kind}\n  form: {text}")
    slots = [f"{{a{n}: ha haha}} {{b{n}: x}} {{c{n}: x}}" for n in range(10)]
    print("template t:", *slots[:5], "{p: x y} {q: x} {r: x}", *slots[5:])
    for n in range(10): print(f"  agree c{n} with b{n}: g")
    print("  agree q with p: g\n  agree r with q: g\nlesson one\n  teaches ha haha x y\n  exercise t")
    END
    tmp/main --samples 100 short.course

- Right: all 47 sentences, which are 11 lengths without "ho" and 6 × 6 with it. README.md and NOTES.md only
  allow a short block where slots agree across others, and here each `agree` line ties two slots that stand
  side by side. Without the `agree` lines, which rule nothing out, all 47 are shown.
- Seen: 42 sentences and no warning, also with `--samples 45`.

### For the owner to decide

- A block that's short looks just like one that has every sentence, also in the case that NOTES.md allows.
  Should it say so?
- A word with a rare value crowds out the others. With one feminine noun, 29 masculine ones, an agreeing
  article and a slot of 30 verbs, the feminine noun was in 10 of 20 samples. Is that the mix that's wanted?
- As README.md warns, `{el} {vaca}` with `head el` and no `agree` line passes and yields "el vaca", if an outer
  template ties it to a masculine noun. One forgotten line lets a disagreement reach learners.
- `sound vowel: a, e, é, i, o, u, h` is accepted, with the commas as parts of the beginnings. The French
  course then passes, and yields "le ami". Should a beginning that ends in a comma be refused?
- README.md's "about a second more" for `--samples` holds where slots draw from 100 words. Where they draw
  from every word taught so far, `--samples 1` took the course of 10,000 words from 39 to 65 seconds.

### What was tried

- About 28,000 random courses against a new model that lists every sentence, with nested templates, empty
  lists, missing forms, repeated spellings, changes and narrowed exercises. It compared the blocks, the
  untaught words and changes, the example sentences and the count of ways, and the report and exit code with
  and without `--samples`. Nothing differed, and nothing panicked. Each course had one lesson.
- Odd values of N, and N left out or given twice.
- A file that's given twice, empty, cut short, linked, piped, in CR LF or not UTF-8, a folder, and a full disk.
- The course of 10,000 words and 1,500 lessons, also with all its words spelled differently, and with a
  `requires` line left out.
- The mix in lopsided slots, and about 500 templates whose words run together.

## 2027-01-08, again, at a8b54e2

This looks where the review above didn't: courses of several lessons and files, blank slots, the report's
order, and large reports. Two more bugs: one of speed, and a minor one of order. No problem was missed or
wrongly reported. The two bugs above are still open.

### Bugs

**1. A check takes minutes in place of seconds if the lessons aren't declared in the order they're taken.**
This course has the size that README.md times. A placement test lets a learner start anywhere, and the first
lesson has lost its one line `teaches basics`. The lessons are shuffled, as files named by topic would be.

    python3 - > slow.course <<'END'
    import random
    order = list(range(1500))
    random.Random(0).shuffle(order)
    def words(name, count):
        for n in range(count): print(f"word {name}_{n}: plain\n  form: {name}_{n}")
        print(f"list {name}:", *(f"{name}_{n}" for n in range(count)))
    print("class plain\nlesson placement\n  teaches basics", *(f"u{n}" for n in range(1500)))
    words("basics", 50)
    for n in order:
        words(f"u{n}", 7)
        print(f"template t{n}: {{basics}} {{u{n}}}\nlesson l{n}\n  teaches u{n}\n  exercise t{n}")
        if n: print(f"  requires l{n - 1} or placement")
    END
    time tmp/main slow.course | tail -1

- Right: "75,000 problems." in seconds. Without the `shuffle` line, the same problems take 6 seconds, and
  README.md allows declarations in any order.
- Seen: the right count, after nearly four minutes, and longer with the lessons last to first. With
  `teaches basics` put back, the course passes in 3.5 seconds, against 0.2 in order. README.md gives "under a
  second" for a course of this size.

**2. An untaught change can come ahead of its exercise's untaught word.** Only the order is wrong, so it's minor.

    cat > order.course <<'END'
    class plain
    word le: plain
      form: le
    word ami: plain
      form: ami
    word été: plain
      form: été
    sound vowel: a é
    change elision
      spell le before vowel: l'
    template long: {le} {ami}, {other: ami}
    template short: {le} {été}
    lesson one
      teaches le ami
      exercise long
      exercise short
    END
    tmp/main order.course

- Right: the word `été`, and then the change `elision`. NOTES.md says that "the untaught changes that one
  exercise brings up come after its untaught words and forms". That's the order without `exercise long`.
- Seen: `elision`, and then `été`, both at line 16 and both with "l'été" from `short`.

### For the owner to decide

- One forgotten line gave the 75,000 problems above, in 400 MB, since each spells out its whole route. Should
  a long route be shortened?
- A head stops giving a feature if just one of its fillers lacks it, and the next head then gives it without
  a word. With `{a: gato y} {b: gato}` and `head a b`, where `y` has no number, `exercise t: sg` passes and
  yields "gatos gato". Should that be refused, as an `agree` or `only` line on `a` is?
- `list l: C# x` silently loses `x`, if there's a word `C`. A lesson that draws from `l` then passes without
  teaching `x`. README.md does say that any `#` starts a comment there.
- Some characters that read as words pass outside a slot, unchecked: 〇, Ⅻ, ⓐ, and radicals such as ⽇ (U+2F47),
  which looks just like 日 and can come from text that's copied out of a PDF.
- Case is ignored in one way for all languages, so the sound `i` doesn't cover the Turkish "İzmir". And the
  Korean letter ᄋ doesn't cover "아". The change is then left out with no warning.
- NOTES.md says that a template which no lesson reaches is checked by itself. It isn't if another unused
  template holds it: with `only inner: sg` there, the inner one's missing plural goes unreported.
- README.md says that `only` narrows all the slots that are linked, but it doesn't reach out of a template. If
  an adjective phrase has `only adj: sg`, an outer noun's plural is reported as having no fitting word.
- One empty list is reported three times if its template is used plainly, with `sg` and with `sg pl`.
- The count of ways counts an exercise once if two lessons use it, but twice if one of them adds `: sg pl`.

### What was tried

- About 21,500 random courses against a new model that lists every sentence and every order of lessons. They
  had up to nine lessons and eight templates, shuffled over three files, with circles in `requires`, blank
  slots, missing forms, forgotten agreements, unused templates and changes. It compared the problems, their
  order, best examples, teachers and routes, the count of ways and the exit code. Only bug 2 showed, 64 times.
- 60,000 damaged copies of the example courses, of which about 8,300 could still be read. None panicked.
- Sounds in seven scripts, odd characters outside a slot, and keywords used as names.
- Words with up to 960 forms, a richly inflected course of 300 lessons, 20,000 `spell` lines, a template of
  10,000 linked slots, and reports of 50,000 problems. None took over eight seconds.
