# Notes

## Open questions about the spec
None.

## Rules that must always hold
1. A word, form or change counts as taught only if every permitted route to the lesson introduces it,
   or the lesson itself does. The order in which lessons are declared never changes that.
2. Every example sentence can really come from its template.
3. A missing form is never replaced with a guessed one.
4. If a course passes, every way of filling its exercises agrees wherever its templates' lines tie two
   slots, and uses only forms that are written down and taught, and changes that are taught.
5. Nothing is reported that no way of filling a template runs into. An untaught change is reported exactly
   when it applies in some filling of that lesson's exercises.
6. Checking doesn't generate every sentence, so a template that yields billions is still quick, with
   changes too. Any order of the lessons is about as quick as the best.
7. No slot, and no part of a spelling, is lost to a comment unless that comment is set apart as README.md
   says. That doesn't cover the names on other lines, such as a list's.
8. The report and the exit code are the same with `--samples` as without it, and without it no block is
   printed or worked out.
9. A block has N different sentences, or all that there are, but for the exceptions that README.md gives.
   It never repeats a line, and the same command always prints the same blocks.

## Other rules

### Reading a course
- Reading stops at the first mistake in a course, and nothing is checked until it's mended.
- Lines end in LF or CR LF. Any other line break, or a control character other than a tab, is refused, even in a comment.
- Names match by case, but not by how an accent was typed. Sounds have a set of names of their own.
- A word's name is never used as its spelling, and spellings are shown as written, with no capitals added.
- A template can't contain itself.

### Agreement
- A slot follows at most one slot in each feature. Two slots can't follow each other, even in different features, and that's refused as a circle.
- An `agree` or `only` line is refused if any of its slots' fillers lacks the feature.
- A slot that's neither a head nor has to agree stays free, since a verb's object looks just the same.
- A forgotten agreement is judged from a slot's lists and its template's lines. So it's reported even where the words match by chance, or the filler that has to agree never fits. That meets rule 5, since the slot itself is in every filling.
- A slot with no fitting word is left blank, with the slots that take a value that it would have chosen. A value that it only passes on still reaches them. The rest of that sentence is still checked.

### Lessons
- A form is one combination of values, even where one `form` line covers several. Teaching `grande: m` doesn't teach its feminine.
- Teaching any form introduces the word. An untaught word is reported once for a lesson, in place of its forms.
- A lesson with no route isn't checked for untaught material, and is no route to other lessons.
- A template that no lesson reaches is checked by itself, for all but untaught material. But if another such template holds it, it's only checked as that one uses it.

### Sounds and changes
- A sound needs at least one beginning. A beginning doesn't cover a spelling that puts another accent on its last letter, even one that Unicode has no single character for. A vowel sign, as in Hindi or Arabic, isn't an accent.
- A `spell` or `merge` line names single words, and not lists. Its words may be named `with` or `before`: the first `with` after a merge's first word is the keyword, and so is a `before` that's last but one, unless it's the second word.
- Two lines that cover the same form clash even if that form is missing. A line may cover no form at all, as a `teaches` line may.
- A change counts even if it only applies in an incomplete sentence, as a word does. So "de le [noun?]" uses the merge "du", though a noun with a vowel might have stopped it.
- A no-break space parts two words, as punctuation does.

### The report
- Each problem is reported once, in order of file name and line. A slot with no fitting word is a problem for each set of values that it's asked for, so one empty list may be reported several times.
- Among the problems reported at one exercise, untaught changes come after untaught words and forms, in the order that they're declared, whatever other exercises use them too. Each template on an `exercise` line is an exercise of its own, so one's change may come before another's word.
- A problem's example has the fewest gaps, and then the fewest words. A merge counts as two words. An example of more than 10,000 words isn't shown, but its problem is reported.
- A route is shown in full, however long it is.
- The count of ways tells apart fillings that are spelled alike, such as "yo" as masculine and as feminine. It counts an exercise once however many lessons use it, but again for each other way that it's narrowed, even one such as `: sg pl` that rules nothing out.

### Blocks
- Spellings are compared as written, so two that only differ in how an accent was typed are different.
- A slot with enough words shows at least half as many different ones as the times it's filled. Words with a rare value are the exception, as README.md says.
- An exercise gets the same sentences on every line that narrows it in the same way.
