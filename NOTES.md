# Notes

## Open questions about the spec
- **When does a slot have "no fitting word"?** Agreement is taken to have a direction: an article
  follows its noun. Every filler of the leading slot needs a partner in each slot that follows it,
  so a feminine noun with only masculine articles is reported. A spare follower, such as a feminine
  article with only masculine nouns, isn't.
- **Can a template contain fixed words?** Not as bare text, where nothing could check their
  agreement or whether they're taught. A fixed word is a slot with one filler, as in `{y}`.
- **What is a "permitted route"?** Any order of lessons in which each one's prerequisites come before
  it. A lesson with no route is reported, and isn't treated as knowing everything.
- **Can a template contain itself?** No. That's refused as a mistake in the course.

## Rules that must always hold
1. A word or form counts as taught only if every permitted route to the lesson introduces it, or the
   lesson itself does.
2. Every example sentence can really come from its template.
3. A missing form is never replaced with a guessed one.
4. If a course passes, every way of filling its exercises agrees, and uses only forms that are written
   down and taught.
5. Nothing is reported that no way of filling a template runs into.
6. Checking doesn't generate every sentence, so a template that yields billions is still quick.
