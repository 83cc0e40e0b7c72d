# concord

Checks a language course's sentence exercises. A template's slots draw from word lists and other
templates, so it may yield billions of sentences. Without listing them, concord finds the slots with no
fitting word, the missing forms, the forgotten agreements, and the words, forms and
[changes](#words-that-change-beside-their-neighbors) that are used before they're taught.

    stet build -o tmp/concord
    tmp/concord examples/spanish.course
    tmp/concord examples/spanish.course examples/faulty-lesson.course

The first course passes. The second has [five problems](examples/faulty-lesson.report), such as:

    examples/faulty-lesson.course:3: missing form: `pez` has no form for pl
      incomplete sentence from `an_animal`: unos [pez: pl]
    examples/faulty-lesson.course:10: no fitting word: slot `un` of `an_animal` has nothing that is f sg
      incomplete sentence from `an_animal`: [un?] vaca
    examples/faulty-lesson.course:16: untaught form: lesson `pets` uses `gato` as pl
      sentence from `an_animal`: unos gatos
      taught in `plurals`, but not on the route basics > about_me > pets

A `sentence` is one that the template really yields. Where there's none, an `incomplete sentence` shows
the gaps in brackets.

It exits with 0 if there are no problems, 1 if there are some, 2 if the course can't be read, and 3 if
the report can't be written.

## Proofreading

A course that passes may still read badly: if `sound vowel` leaves out `é`, "le été" passes. To see what
learners will, add `--samples N`, where N is a whole number from 1 to 100. Any other N exits with 2.

    $ tmp/concord --samples 2 examples/french.course
    examples/french.course:54: lesson `articles`, exercise `the_noun`
      le chat
      les héros
    examples/french.course:60: lesson `liking`, exercise `likes`
      j'aime l'ami des héros.
      j'aime les héros du chat.
    No problems in 2 lessons, with 42 ways to fill the exercises.

Ahead of the usual report, there's a block for each template on each `exercise` line. The report and the
exit code stay the same. A course with problems gets its blocks too, and one that can't be read gets none.

- Blocks go by file name and line, and then in the order written, with lists opened in place and each
  template once for a line.
- A block has N different sentences of the exercise, as its line narrows it, or all if it has fewer. The
  same command always prints the same ones.
- They have a mix of words in every slot, however deep it's nested and whatever stands beside its template.
  But the values that slots agree in are mixed too, so one feminine noun among 29 masculine ones may be in
  half the sentences.
- Incomplete sentences, and those of more than 10,000 words, are left out. So a block may be empty.
- Sentences that are spelled alike before their changes count as one.
- Each is shown with its changes, taught or not. If two then read alike, the line is shown once, and the
  block is that much shorter.
- A block is sorted by Unicode code point.

With `--samples 100`, the course of 10,000 words below took about a second more if its slots draw from 100
words each, and so did a hundred sentences of 10,000 words. If they draw from every word taught so far, the
check takes two or three times as long, even with a small N. Twenty slots that each nest 10,000 levels deep
took ten seconds. The hardest case is a template whose slots agree across one another, with words that run
together, such as "ha" and "ha ha". Sixty such pairs of slots took six seconds, and 300 took a minute. If
one sentence can be divided among such slots in more than 100 ways, its block may be short, and nothing
says so.

## Writing a course

A course is one or more UTF-8 files, with declarations in any order. An indented line belongs to the
declaration above it, and `#` starts a comment ([with care](#comments) after a spelling or a template's
text). This is a whole course:

    feature gender: m f
    feature number: sg pl

    class noun
      has gender
      inflects number
    class article
      inflects gender number
      agrees gender number

    word gato: noun m
      form sg: gato
      form pl: gatos
    word vaca: noun f
      form sg: vaca
    word el: article
      form m sg: el
      form f sg: la

    list animals: gato vaca

    template the_animal: ¡{el} {noun: animals}!
      agree el with noun
      head noun

    lesson first
      teaches el animals: sg
      exercise the_animal: sg

Wherever values are listed, two of the same feature mean either, and a feature that's left out is free.

| Line | Meaning |
|-|-|
| **`feature NAME: VALUE...`** | No two features may share a value's name. |
| **`class NAME`** | |
| `has FEATURE...` | Each word has to state these, as a noun does its gender. |
| `is VALUE...` | Every word of the class has these values. |
| `inflects FEATURE...` | A word has a form for each combination of these. |
| `agrees FEATURE...` | The agreement rule: in a template, the word has to follow another slot in these. |
| **`word NAME: CLASS VALUE...`** | The values may also limit its forms, as `noun f pl` does for a word with no singular. |
| `form VALUE...: SPELLING` | `form sg: grande` covers both genders, and `form: muy` covers everything. Two lines may not overlap. |
| **`list NAME: NAME...`** | Words, templates and other lists. It may go on over indented lines. |
| **`template NAME: TEXT`** | `{SLOT: NAME...}` draws from words, lists and templates, and `{NAME}` is short for `{NAME: NAME}`. There may be no letters, accents or vowel signs outside the slots. Digits and signs there aren't checked, so `3 {gato}` can pass, and yield "3 gato". Nor is anything else that Unicode doesn't class as a letter, such as 〇, Ⅻ, ⓐ or the radical ⽇. |
| `agree SLOT... with SLOT` | The first slots follow the last, in the features that their class `agrees` in. Add `: FEATURE...` to name the features yourself. |
| `only SLOT...: VALUE...` | Narrows the slots, and all that are linked to them in this template. It doesn't narrow a slot that leads it in an outer template, which may then have no fitting word. |
| `alone SLOT...` | Lets these slots follow nothing, as a verb with no subject does. |
| `head SLOT...` | The template has its heads' features, for an outer template or a lesson to use. A head only has a feature if all its fillers do. If two have it, the first gives it. An outer template may link what a head has to agree in, but any other head with that feature has to be linked to it, or be `alone`. |
| `is VALUE...` | The template has these values whatever its heads have, as "A and B" is plural. |
| **`lesson NAME`** | |
| `requires LESSON or LESSON...` | A learner has taken at least one of these. Every `requires` line has to be met. |
| `teaches NAME...` | All the forms of these words and lists. Add `: VALUE...` for only some forms. A line with no values may name changes too. |
| `exercise NAME...` | Uses these templates, or lists of them. Add `: VALUE...` to narrow them. |

Leaders are filled first, in every way that the `only` lines allow, and each of those ways needs a fitting
word in every slot that follows. A nested template fits if the slots that are asked for a value have a
filler with it.

Templates may be nested up to 10,000 levels deep. A course with a deeper one is refused, whether or not a
lesson uses it. A template with no template among its fillers is at level 1, and lists add no level.

The time doesn't grow with the number of sentences, but each exercise goes through all the forms of the
words that it draws from. A course with 10,000 words, 1,500 lessons and 400 billion ways to fill its
exercises takes under a second if its slots draw from 100 words each. If they draw from every word taught
so far, it takes a minute or two. The order in which lessons are declared hardly matters. The time also
multiplies with the values that one template has to keep track of at once, such as those of a slot's
several leaders.

### Words that change beside their neighbors

These lines of [examples/french.course](examples/french.course) turn "je aime le ami de le chat" into
"j'aime l'ami du chat":

    sound vowel: a e é i o u h
      except héros

    change elision
      spell je before vowel: j'
      spell le sg before vowel: l'

    change contraction
      merge de with le m sg: du
      merge de with le pl: des

| Line | Meaning |
|-|-|
| **`sound NAME: BEGINNING...`** | A form has the sound if its `form` spelling starts with one of these, ignoring case and how an accent was typed. `e` doesn't cover `é`. Case is ignored in one way for all languages, so `i` doesn't cover the Turkish `İ`. Nor does the Korean letter `ᄋ` cover `아`. Beginnings are parted by spaces, and one with `,` or `;` anywhere in it is refused. Any other is allowed, such as `8` or `'t`. |
| `except NAME...` | These words, and lists of words, don't have the sound. |
| **`change NAME`** | Changes share their names with words, lists and templates, but can't be in a list or a slot. |
| `spell WORD VALUE... before SOUND: SPELLING` | The word's new spelling when its next neighbor has the sound. Values are optional, and pick forms as in `teaches`. |
| `merge WORD VALUE... with WORD VALUE...: SPELLING` | Replaces two neighbors and the space between them. It may have `before SOUND` ahead of its colon. |

Two words are neighbors if only spaces, tabs or nothing stand between them, however deep in templates each
is. A blank or a missing form is nobody's neighbor. `before` goes by the next neighbor's `form` spelling,
even if that word is changed too.

1. A merge with `before` applies wherever it fits.
2. Otherwise a plain merge applies wherever it fits, unless a `spell` line fits its second word there. So
   it's "du chat", but "de l'ami".
3. A `spell` line applies wherever it fits a word that isn't merged.

Spaces and tabs are dropped after a new spelling that ends in ' or ’. Every example is shown with its
changes, taught or not.

A change is taught as a word is. If it's untaught, and applies in some filling of a lesson's exercises,
it's reported once for that lesson. Without its `teaches contraction` line, the French course gets:

    french.course:59: untaught change: lesson `liking` uses `contraction`
      sentence from `likes`: j'aime l'ami du chat.
      no lesson teaches it

The forms beneath a change still have to be written and taught, and the count of ways stays the same.

A course is refused if:
- a word comes first in any merge and second in any merge.
- two `spell` lines, two plain merges, or two merges with `before` cover the same form or pair of forms.
  That's allowed only if they name sounds, and no written form has both.

Changes are found without listing sentences too. Twelve slots that each draw from 2,500 words, with 1,000
changes among them, take under a second. The work grows with the words that come first in merges times
those that come second, and with the slots that agree across one another: a template with 300 such pairs
took two seconds and over a gigabyte.

### Comments

In any spelling and in a template's text, `\#` stands for the sign `#`, and any other backslash is
an ordinary character. There the first other `#` has to start a comment that's set apart: it has a space
or a tab before it, and a space, a tab or the line's end after it. After a template's text, the comment
may not hold a `{`. Otherwise the course is refused. Everywhere else, any `#` starts a comment, so
`list l: C# x` has just `C`.

    word csharp: plain
      form: C\#                       # spelled C#
    template t: {room} \#{number}     # as in "room #five"

## How far to trust it

A *filling* of an exercise gives each slot one of its own fillers, at every depth, so that every `agree`
and `only` line holds as it was written. src/fillings.stet defines it. The proofs mostly start from the
course once it has been read, and end at the problems and sentences that are handed over to be printed.
*The search* is the code that goes through an exercise's fillings without listing them.

Proved, for all inputs:
- If no problem is found, every lesson has a route, and in every filling of its exercises:
  - each word whose class `agrees` in a feature has the value of a slot that it follows, unless it's let
    off by `alone`. Where an outer template makes that link, each head on the way that has the feature
    and isn't `alone` has the same value.
  - each form is written down, and is taught. That each change is taught too is only tested.
- Whatever else is wrong, each missing or untaught form in a filling of an exercise is found, or else its
  untaught word is.
- A word, form or change counts as taught exactly when every permitted route to the lesson has a `teaches` line
  for it, counting the lesson's own. That includes the answers that are remembered.
- When the search comes to a slot in which no word or template fits, it marks the slot. Each mark that's
  passed on becomes a problem. That all of them are passed on is only tested.
- What's reported as untaught really is, and a form that's reported as missing has no spelling. That the
  lesson or a template really uses it is only tested.
- A lesson counts as having no route exactly when it has none. A route that's worked out for the report
  is permitted, ends at the lesson, and has none of the lessons that introduce the material.
- Before its changes are made, a `sentence` is the template's own text with each word's written spelling,
  and it stays so if no line of a change applies. An example with a blank or a missing form is never called
  a sentence.
- Given a word's neighbors, a merge is chosen just as [rules 1 and 2 for changes](#words-that-change-beside-their-neighbors)
  say, and a `spell` line is found exactly when one fits. No word of a sentence is merged with both its
  neighbors, and two lines of one kind never fit in the same place. Which forms and sounds a line covers,
  which words are neighbors, rule 3 and the changed text are only tested.
- Once a change is found in an exercise, it's reported for each lesson that uses the exercise and hasn't
  been taught the change. That every exercise is searched, and every change in it found, is only tested.
- In a word's table of forms, each spelling is from a `form` line that covers those values, and a form
  is missing exactly when no line does. A word is never spelled by a form with a value that it doesn't
  have there. That the table has a form for each combination of values is only tested.
- A class keeps each feature that any of its `agrees` lines names, and a template keeps each slot that
  any of its `head` or `alone` lines names.
- No course that has been read nests its templates more than 10,000 levels deep. That one with 10,000
  levels is read, and fits on the stack, is only tested.
- At most N sentences are chosen for a block of `--samples`, and they're sorted and all different. That
  there are enough of them, and that they're printed under the right heading, is only tested.

A word only has to agree with the slots that a template's lines tie it to. If `{el} {noun}` has `head el`
and no `agree` line, `el` follows the outer template and not the noun, so "el vaca" passes.

Checked on every run, which stops with a panic if one fails:
- Each example is checked against its slots' lists and its templates' lines as written, by code that
  shares nothing with the search. For an example with no blank slot, that check is proved to accept just
  the fillings. For one with a blank, it's only tested.
- Each sentence of a block gets the same check, and has no gap.
- An untaught change applies in its example, unless that's too long to show. This is judged from the whole
  sentence, by the code that shows it.
- The search fills each slot after those that it takes a value from, and each word that it finds is part
  of some way through the template. The first two proofs above rely on both.

Only tested:
- The rest of reading a course. That includes where a comment starts, that a word gets its class's
  features, which fillers a slot has, which features an `agree` line is about, which head gives a
  feature, what a lesson's `requires`, `teaches` and `exercise` lines cover, which sounds a form has, and
  that no letter is outside a slot.
- That the search comes to each slot with all that its leaders could need of it, and that no slot is
  wrongly reported as having no fitting word. So it isn't proved that every leader has a partner, or that
  an exercise which passes has any filling at all.
- That no forgotten agreement is reported wrongly, and the checks on a template that no lesson reaches.
- That an example has the word that it's about and is the best one, and the text of an incomplete
  sentence, with its gaps in brackets.
- That `--samples` leaves the report and the exit code alone, and always prints the same blocks.
- The order of the blocks, their mix of words, and that sentences which are spelled alike count as one.
  Texts are compared by a 61-bit hash, so by a remote chance a block could miss a sentence.
- The count of ways, the report's wording and order, the exit code and the speed.

Reports on thousands of random courses are compared with a model that lists every sentence and every
route. Those courses use every kind of line, written as one line or as several, with two to eight
features and up to three templates and four lessons. Other tests look through their sentences for a word
that disagrees unreported, and compare the fillings that the proofs are about with the model's sentences.
The model also makes every sentence's changes, and the search for them is compared with it on courses of
eight nested templates. Blocks are compared with the model's sentences, and so is the search for their last
sentences, on courses whose spellings repeat and run together. That search is also tried on random templates
of up to 44 slots that only agree side by side, and the mix on random slots that nest a large template
among small fillers. Large courses are timed with their lessons in order, reversed and shuffled.
