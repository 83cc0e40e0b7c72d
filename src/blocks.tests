import ./helpers { plain_words, with_spanish }

// Returns the lines below the heading of template t's block.
fn shown(count: SampleCount, lines: [Str]) -> List<Text> {
  words = plain_words("a an b de le du")
  course = Course.read(with_spanish(["lesson one\n  exercise t", lines.join("\n"), words]))
  var text = ""
  each_block(course, count, piece => text.add(piece))
  text.strip_prefix("c:2: lesson `one`, exercise `t`\n")?.lines().map(line => copy line.trim())
    else panic("the block has no heading")
}

test "an exercise with no whole sentence has just its heading" {
  expect shown(5, [`template t: {a} {lost}`]) == []
}

test "two sentences that read alike after their changes are one line" {
  expect shown(3, [
    `template t: {x: of_the du b}`,
    `template of_the: {de} {le}`,
    "change contraction\n  merge de with le: du",
  ]) == ["b", "du"]
}

test "two sentences that are spelled alike count as one, even if their changes differ" {
  lines = shown(3, [
    `template t: {x: a letter b} {an}`,
    "word letter: plain\n  form: a",
    "sound vowel: a",
    "change liaison\n  spell a before vowel: an",
  ])

  expect lines == ["a an", "b an"] or lines == ["an an", "b an"]
}

test "sentences are sorted by code point, after their changes" {
  expect shown(5, [
    `template t: {x: a b face wide acute} {an}`,
    "word face: plain\n  form: \u{1f600}",
    "word wide: plain\n  form: \u{ff41}",
    "word acute: plain\n  form: é",
    "sound vowel: a",
    "change liaison\n  spell a before vowel: z",
  ]) == ["b an", "z an", "é an", "\u{ff41} an", "\u{1f600} an"]
}
