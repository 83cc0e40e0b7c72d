# concord

concord checks the sentence exercises of a language course, for the people who design its lessons.

An exercise is written as a template whose slots draw from word lists and other templates, so it may yield
billions of sentences. Without listing them, concord finds the slots with no fitting word, the missing
forms and the forgotten agreements. It also finds the words, forms and changes (such as "le ami" to
"l'ami") that a lesson uses before they're taught.

- [Checking a course](#checking-a-course)
- [Writing a course](#writing-a-course)
- [Words that change beside their neighbors](#words-that-change-beside-their-neighbors)
- [Proofreading](#proofreading)
- [What is proved, and what is only tested](#what-is-proved-and-what-is-only-tested)
- [Details and limits](#details-and-limits)
- [Working on the code](#working-on-the-code)

## Checking a course

Build the program, and give it the files that make up a course. This course passes:

    $ stet build -o tmp/concord
    $ tmp/concord examples/spanish.course
    No problems in 4 lessons, with 30 ways to fill the exercises.

With one more lesson, it has five problems:

    $ tmp/concord examples/spanish.course examples/faulty-lesson.course
    examples/faulty-lesson.course:3: missing form: `pez` has no form for pl
      incomplete sentence from `an_animal`: unos [pez: pl]
    examples/faulty-lesson.course:10: no fitting word: slot `un` of `an_animal` has nothing that is f sg
      incomplete sentence from `an_animal`: [un?] vaca
    examples/faulty-lesson.course:10: no fitting word: slot `un` of `an_animal` has nothing that is f pl
      incomplete sentence from `an_animal`: [un?] vacas
    examples/faulty-lesson.course:16: untaught form: lesson `pets` uses `gato` as pl
      sentence from `an_animal`: unos gatos
      taught in `plurals`, but not on the route basics > about_me > pets
    examples/faulty-lesson.course:16: untaught form: lesson `pets` uses `vaca` as pl
      incomplete sentence from `an_animal`: [un?] vacas
      taught in `plurals`, but not on the route basics > about_me > pets
    5 problems.

A `sentence` is one that the template really yields. Where there's none, an `incomplete sentence` shows
the gaps in brackets.

The program exits with 0 if there are no problems, 1 if there are some, 2 if the course can't be read, and
3 if the report can't be written.

## Writing a course

A course is one or more UTF-8 files, with declarations in any order. An indented line belongs to the
declaration above it, and `#` starts a [comment](#comments). This is a whole course, which yields
"¡el gato!" and "¡la vaca!":

    feature gender: m f
    feature number: sg pl

    class noun
      has gender
      inflects number
    class article
      inflects gender number
      agrees gender number

    word gato: noun m
      form sg: gato
      form pl: gatos
    word vaca: noun f
      form sg: vaca
    word el: article
      form m sg: el
      form f sg: la

    list animals: gato vaca

    template the_animal: ¡{el} {noun: animals}!
      agree el with noun
      head noun

    lesson first
      teaches el animals: sg
      exercise the_animal: sg

In the tables below, a bold line starts a declaration, and the lines under it are indented. Wherever values
are listed, two of the same feature mean either, and a feature that's left out is free.

### Words

| Line | Meaning |
|-|-|
| **`feature NAME: VALUE...`** | Declares a feature, such as gender. No two features may share a value's name. |
| **`class NAME`** | Declares a kind of word, such as nouns. |
| `has FEATURE...` | Each word has to state these, as a noun does its gender. |
| `is VALUE...` | Every word of the class has these values. |
| `inflects FEATURE...` | A word has a form for each combination of these. |
| `agrees FEATURE...` | In a template, the word has to follow another slot in these. |
| **`word NAME: CLASS VALUE...`** | Declares a word. The values may also limit its forms, as `noun f pl` does for a word with no singular. |
| `form VALUE...: SPELLING` | Spells some forms. `form sg: grande` covers both genders, and `form: muy` covers everything. Two lines may not overlap. |
| **`list NAME: NAME...`** | Names a group of words, templates and other lists. It may go on over indented lines. |

### Templates

| Line | Meaning |
|-|-|
| **`template NAME: TEXT`** | In the text, `{SLOT: NAME...}` is a slot that draws from these words, lists and templates. |
| `agree SLOT... with SLOT` | The first slots follow the last, in the features that their class `agrees` in. Add `: FEATURE...` to name the features yourself. |
| `only SLOT...: VALUE...` | Narrows the slots, and all that are linked to them in this template. |
| `alone SLOT...` | Lets these slots follow nothing, as a verb with no subject does. |
| `head SLOT...` | The template has these slots' features, for an outer template or a lesson to use. |
| `is VALUE...` | The template has these values whatever its heads have, as "A and B" is plural. |

`{NAME}` is short for `{NAME: NAME}`. Every word has to be in a slot, so a fixed word is a slot with one
filler, as in `{y}`. The [text outside the slots](#text-outside-the-slots) is for punctuation.

Agreement has a direction. A slot that others follow is their *leader*. Leaders are filled first, in every
way that the `only` lines allow, and each of those ways needs a fitting word in every slot that follows. So
a feminine noun with only masculine articles is a problem, but a spare feminine article isn't.
[Nested templates](#nested-templates) have a few more rules.

### Lessons

| Line | Meaning |
|-|-|
| **`lesson NAME`** | Declares a lesson. |
| `requires LESSON or LESSON...` | A learner has taken at least one of these. Every `requires` line has to be met. |
| `teaches NAME...` | Teaches all the forms of these words and lists. Add `: VALUE...` for only some forms. A line with no values may name changes too. |
| `exercise NAME...` | Uses these templates, or lists of them. Add `: VALUE...` to narrow them. |

A *permitted route* is any order of lessons in which each one's prerequisites come before it. A word or
form counts as taught only if every permitted route to the lesson teaches it, or the lesson itself does. A
lesson with no route is a problem.

## Words that change beside their neighbors

These lines of [examples/french.course](examples/french.course) turn "je aime le ami de le chat" into
"j'aime l'ami du chat":

    sound vowel: a e é i o u h
      except héros

    change elision
      spell je before vowel: j'
      spell le sg before vowel: l'

    change contraction
      merge de with le m sg: du
      merge de with le pl: des

| Line | Meaning |
|-|-|
| **`sound NAME: BEGINNING...`** | A form has the sound if its `form` spelling starts with one of these [beginnings](#sounds-and-changes). |
| `except NAME...` | These words, and lists of words, don't have the sound. |
| **`change NAME`** | Declares a change, which a lesson can teach. |
| `spell WORD VALUE... before SOUND: SPELLING` | Gives the word a new spelling when its next neighbor has the sound. Values are optional, and pick forms as in `teaches`. |
| `merge WORD VALUE... with WORD VALUE...: SPELLING` | Replaces two neighbors and the space between them. It may have `before SOUND` ahead of its colon. |

Two words are neighbors if only spaces, tabs or nothing stand between them, however deep in templates each
is. Three rules decide which line applies:

1. A merge with `before` applies wherever it fits.
2. Otherwise a plain merge applies wherever it fits, unless a `spell` line fits its second word there. So
   it's "du chat", but "de l'ami".
3. A `spell` line applies wherever it fits a word that isn't merged.

Spaces and tabs are dropped after a new spelling that ends in ' or ’. Every example is shown with its
changes, taught or not.

A change is taught as a word is. If it's untaught, and applies in any way of filling a lesson's exercises,
it's reported once for that lesson. Here the French course loses its `teaches contraction` line:

    $ grep -v 'teaches contraction' examples/french.course > tmp/french.course
    $ tmp/concord tmp/french.course
    tmp/french.course:59: untaught change: lesson `liking` uses `contraction`
      sentence from `likes`: j'aime l'ami du chat.
      no lesson teaches it
    1 problem.

The forms beneath a change still have to be written and taught, and the count of ways stays the same.

## Proofreading

A course that passes may still read badly: if `sound vowel` leaves out `é`, "le été" passes. To see what
learners will, add `--samples N`, where N is a whole number from 1 to 100. Any other N exits with 2.

    $ tmp/concord --samples 2 examples/french.course
    examples/french.course:54: lesson `articles`, exercise `the_noun`
      le chat
      les héros
    examples/french.course:60: lesson `liking`, exercise `likes`
      j'aime l'ami des héros.
      j'aime les héros du chat.
    No problems in 2 lessons, with 42 ways to fill the exercises.

Ahead of the usual report, there's a *block* for each template on each `exercise` line. It has N different
sentences of the exercise, as its line narrows it, or all of them if there are fewer. They're chosen for a
mix of words in every slot, and the same command always prints the same ones. The report and the exit code
stay the same. [Blocks](#blocks) lists the exceptions.

## What is proved, and what is only tested

The main proof is that a course which passes has no exercise that breaks its own agreement rules, or uses a
missing or untaught form. It isn't proved that every slot with no fitting word is found, or every untaught
change. The proofs mostly start from the course once it has been read, and end at the problems and
sentences that are handed over to be printed.

A *filling* of an exercise gives each slot one of its own fillers, at every depth, so that every `agree`
and `only` line holds as it was written. src/fillings.stet defines it. *The search* is the code that goes
through an exercise's fillings without listing them.

### Proved for all inputs

**A course that passes**
- Every lesson has a route, and every form in every filling of its exercises is written down and taught.
- In those fillings, each word whose class `agrees` in a feature has the value of a slot that it follows,
  unless `alone` lets it off. Where an outer template makes that link, each head on the way that has the
  feature and isn't `alone` has the same value.

A word only has to agree with the slots that a template's lines tie it to. If `{el} {noun}` has `head el`
and no `agree` line, `el` follows the outer template and not the noun, so "el vaca" passes.

**The problems**
- Whatever else is wrong, each missing or untaught form in a filling of an exercise is found, or else its
  untaught word is.
- What's reported as untaught really is, and a form that's reported as missing has no spelling.
- When the search comes to a slot in which nothing fits, it marks the slot. Each mark that's passed on
  becomes a problem.
- Once a change is found in an exercise, it's reported for each lesson that uses the exercise and hasn't
  been taught the change.

**Lessons and routes**
- A word, form or change counts as taught exactly when every permitted route to the lesson has a `teaches`
  line for it, counting the lesson's own. That includes the answers that are remembered.
- A lesson counts as having no route exactly when it has none.
- A route that's worked out for the report is permitted, ends at the lesson, and has none of the lessons
  that introduce the material.

**Examples and blocks**
- Before its changes are made, a `sentence` is the template's own text with each word's written spelling,
  and it stays so if no line of a change applies.
- An example with a blank or a missing form is never called a sentence.
- At most N sentences are chosen for a block, and they're sorted and all different.

**Changes**
- Given a word's neighbors, a merge is chosen just as [rules 1 and 2](#words-that-change-beside-their-neighbors)
  say, and a `spell` line is found exactly when one fits.
- No word is merged with both its neighbors, and two lines of one kind never fit in the same place.

**Reading a course**
- In a word's table of forms, each spelling is from a `form` line that covers those values, and a form is
  missing exactly when no line does. A word is never spelled by a form with a value that it doesn't have there.
- A class keeps each feature that any of its `agrees` lines names, and a template keeps each slot that any
  of its `head` or `alone` lines names.
- No course that has been read nests its templates more than 10,000 levels deep.

### Checked on every run

The program stops with a panic if one of these checks fails.

- Each example is checked against its slots' lists and its templates' lines as written, by code that
  shares nothing with the search. For an example with no blank slot, that check is proved to accept just
  the fillings.
- Each sentence of a block gets the same check, and has no gap.
- An untaught change applies in its example, unless that's too long to show. This is judged from the whole
  sentence, by the code that shows it.
- The search fills each slot after those that it takes a value from, and each word that it finds is part
  of some way through the template. The proofs about every filling rely on both.

### Only tested

Tests check each of these statements, but no proof does.

**A course that passes**
- Every leader has a partner, and every exercise has at least one filling.
- Every change that a lesson uses is taught. That needs every exercise to be searched for changes, and
  every change in it to be found.

**The problems**
- The search comes to each slot with all that its leaders could need of it, and passes on all its marks.
- No slot is wrongly reported as having no fitting word, and no forgotten agreement is wrongly reported.
- A lesson or a template really uses what's reported as missing or untaught.
- A template that no lesson reaches is checked too.
- The report's wording, its order, the count of ways and the exit code are right, and the check is quick.

**Examples and blocks**
- An example has the word that it's about, and is the best one.
- An incomplete sentence has the right text, and the check of an example with a blank slot is right.
- Blocks are in order and under the right headings, with enough sentences and a mix of words.
- Sentences that are spelled alike count as one.
- `--samples` leaves the report and the exit code alone, and always prints the same blocks.

**Changes**
- A line covers the right forms and sounds, and the right words count as neighbors.
- Rule 3 is followed, and the changed text is right.

**Reading a course**
- The rest of a course is read as this page says. That includes where a comment starts, which sounds a form
  has, and that no letter is outside a slot.
- A word gets its class's features, and has a form for each combination of values.
- A slot has the right fillers, an `agree` line is about the right features, and the right head gives each
  feature.
- A lesson's `requires`, `teaches` and `exercise` lines cover what they should.
- A course with 10,000 levels is read, and fits on the stack.

The main tests compare the program with a slow model that lists every sentence and every route. They use
thousands of random courses, with every kind of line, two to eight features, and up to three templates and
four lessons. Changes are also compared on courses of eight nested templates, and blocks on courses whose
spellings repeat and run together. Other tests look for a word that disagrees unreported, and compare the
fillings that the proofs are about with the model's sentences. Scripts run very large courses, and time
them with their lessons in order, reversed and shuffled.

## Details and limits

### Nested templates

- A nested template fits a slot if each of its own slots that's asked for a value has a filler with it.
- A head only has a feature if all its fillers do. If two heads have it, the first gives it.
- An outer template may link what a head has to agree in. Any other head with that feature then has to be
  linked to that head, or be `alone`.
- An `only` line doesn't narrow a leader in an outer template, so some of that leader's words may then have
  nothing to fit them.
- Templates may be nested up to 10,000 levels deep. A course with a deeper one is refused, whether or not a
  lesson uses it. A template with no template among its fillers is at level 1, and lists add no level.

### Text outside the slots

There may be no letters, accents or vowel signs outside a template's slots. Digits and signs there aren't
checked, so `3 {gato}` can pass, and yield "3 gato". Nor is anything else that Unicode doesn't class as a
letter, such as 〇, Ⅻ, ⓐ or the radical ⽇.

### Comments

In any spelling and in a template's text, `\#` stands for the sign `#`, and any other backslash is
an ordinary character. There the first other `#` has to start a comment that's set apart: it has a space
or a tab before it, and a space, a tab or the line's end after it. After a template's text, the comment
may not hold a `{`. Otherwise the course is refused. Everywhere else, any `#` starts a comment, so
`list l: C# x` has just `C`.

    word csharp: plain
      form: C\#                       # spelled C#
    template t: {room} \#{number}     # as in "room #five"

### Sounds and changes

- A sound's beginnings are parted by spaces, and one with `,` or `;` anywhere in it is refused. Any other
  is allowed, such as `8` or `'t`.
- A beginning ignores case, and how an accent was typed, but `e` doesn't cover `é`.
- Case is ignored in one way for all languages, so `i` doesn't cover the Turkish `İ`. Nor does the Korean
  letter `ᄋ` cover `아`.
- `before` goes by the next neighbor's `form` spelling, even if that word is changed too.
- A blank or a missing form is nobody's neighbor.
- Changes share their names with words, lists and templates, but can't be in a list or a slot.
- A course is refused if a word comes first in any merge and second in any merge.
- A course is refused if two `spell` lines, two plain merges, or two merges with `before` cover the same
  form or pair of forms. That's allowed only if they name sounds, and no written form has both.

### Blocks

- A course with problems gets its blocks too, and one that can't be read gets none.
- Blocks go by file name and line, and then in the order written, with lists opened in place and each
  template once for a line. A block's sentences are sorted by Unicode code point.
- A slot's words are mixed however deep it's nested, and whatever stands beside its template. But the
  values that slots agree in are mixed too, so one feminine noun among 29 masculine ones may be in half the
  sentences.
- Incomplete sentences, and those of more than 10,000 words, are left out, and others take their places.
  If there are no others, the block is just a heading.
- Sentences that are spelled alike before their changes count as one, even if their changes differ.
- Each sentence is shown with its changes, taught or not. If two then read alike, the line is shown once,
  and the block is that much shorter.
- A block may be short, and nothing says so, if a template's slots agree across one another and one
  sentence can be divided among them in more than 100 ways. That takes words that run together, such as
  "ha" and "ha ha". It never happens if each `agree` line only ties slots that stand side by side.
- Texts are compared by a 61-bit hash, so by a remote chance a block could miss a sentence.

### Speed

The time doesn't grow with the number of sentences, and the order in which lessons are declared hardly
matters. But each exercise goes through all the forms of the words that it draws from. The time also
multiplies with the values that one template has to keep track of at once, such as those of a slot's
several leaders.

A course with 10,000 words, 1,500 lessons and 400 billion ways to fill its exercises takes under a second
if its slots draw from 100 words each, and about a second more with `--samples 100`. If they draw from
every word taught so far, it takes a minute or two, and two or three times as long with `--samples`, even
for a small N.

The search for changes grows with the words that come first in merges times those that come second, and
with the slots that agree across one another. These courses were contrived to be hard:

| Course | Time |
|-|-|
| Twelve slots that each draw from 2,500 words, with 1,000 changes among them | under a second |
| Changes in a template with 300 pairs of slots that agree across one another | two seconds, and over a gigabyte |
| A hundred samples of 10,000 words each | about a second |
| Samples of twenty slots that each nest 10,000 levels deep | ten seconds |
| Samples of 60 pairs of slots that agree across one another, with words that run together | six seconds |
| The same with 300 pairs | a minute |

## Working on the code

A change has to pass `stet prove --thorough` and `stet test --thorough --scripts`. [NOTES.md](NOTES.md) has
the rules that must always hold, and the smaller rules that this page leaves out.

| To find | Start in src/ at |
|-|-|
| How a course is read | course.stet, grammar.stet and template_reader.stet |
| The search, and the forest of fillings that it builds | propagation.stet and forest.stet |
| The checks, and the report | findings.stet, neighbors.stet and report.stet |
| The blocks of `--samples` | blocks.stet, mixing.stet and listing.stet |
| The tests that run the whole command | command/ |
| The slow models, and their random courses | model.tests and random_courses.tests |

The spec functions, the check of each example in drafts.stet and rules.stet, and the slow models look like
copies of the code that they check. They're kept apart on purpose, so that one slip can't change both.
