import ./findings
import ./helpers { mistake_in, outline_of, with_spanish }
import ./report
import ./random_courses { RandomCourse }

fn refusal(detail: Str) -> Text {
  mistake_in(() => {
    Course.read(with_spanish([
      "lesson a",
      detail,
      `template t: {gato}`,
      "  head gato",
      "  only gato: sg",
    ]))
  })
}

fn word_named(course: Course, name: Str) -> WordId {
  for id: WordId, word in course.grammar.lexicon.words {
    if word.name == name { return id }
  }

  panic("the course has this word")
}

test "a lesson teaches all of a word's forms, or those that it names" {
  course = Course.read(with_spanish([
    "list words: gato un",
    "lesson a",
    "  teaches words: pl",
    "lesson b",
    "  teaches gato",
    "  teaches gato: sg",
  ]))
  gato = word_named(course, "gato")
  expect course.teachers(:word(gato)) == [0, 1]
  expect course.teachers(:form(gato, 0)) == [1] and course.teachers(:form(gato, 1)) == [0, 1]

  // "un" has no plural, so the first lesson teaches nothing of it.
  expect course.teachers(:word(word_named(course, each("un", "casa")))).is_empty()
}

test "each `requires` line has to be met, by any of its lessons" {
  course = Course.read(with_spanish([
    "lesson last",
    "  requires a",
    "  requires b or c",
    "lesson a",
    "lesson b",
    "lesson c",
  ]))
  expect course.routes.where_taught([1])[0] and course.routes.where_taught([2, 3])[0]
  expect not course.routes.where_taught([2])[0]
}

test "a malformed lesson is refused" {
  expect refusal(each("  requires a a", "  requires a and a", "  requires a or", "  requires"))
    == "2: expected `requires LESSON` or `requires LESSON or LESSON...`"
  expect refusal("  requires b") == "2: there's no lesson named `b`"
  expect refusal("  teaches gato:")
    == "2: expected `teaches NAME...` or `teaches NAME...: VALUE...`"
  expect refusal("  teaches t") == "2: `t` is a template, and only words and changes are taught"
  expect refusal("  teaches gato: f") == "2: `gato` doesn't inflect for gender"
  expect refusal("  exercise gato") == "2: `gato` is a word, and not a template"
  expect refusal("  exercise t: pl") == "2: `t` is never pl"
}

test "a generated course can be read" (seed: u64) {
  generated = RandomCourse(seed, each(2..=8))
  expect Course.read(outline_of(generated.text)).lessons.size == generated.lessons.size
}

// Each run of the test changes one byte of a valid course, or cuts the course off there.
test "a damaged course is refused or checked, and never panics" (
  seed: u64,
  position: u16,
  new_byte: u8?,
) {
  var bytes = RandomCourse(seed).text.into_bytes()
  at = Int(position) % bytes.size
  if new_byte is some(byte) { bytes[at] = byte } else { bytes.truncate(at) }
  course = Course.read(outline_of(bytes.utf8_lossy())) catch _ { return }
  expect report.render(course, findings.check(course)).ends_with(".\n")
}

test "a lesson teaches changes beside words, on a line with no values" {
  course = Course.read(with_spanish([
    "change c",
    "change d",
    "lesson a",
    "  teaches gato c c",
    "lesson b",
    "  teaches c",
  ]))
  expect course.teachers(:change(ChangeId.at(course.grammar.changes.names, 0))) == [0, 1]
  expect course.teachers(:change(ChangeId.at(course.grammar.changes.names, 1))).is_empty()
  expect course.teachers(:word(word_named(course, "gato"))) == [0]

  expect refusal("  teaches gato c: sg\nchange c")
    == "2: `c` is a change, so it's taught on a line with no values"
  expect refusal("  exercise c\nchange c") == "2: `c` is a change, and not a word, list or template"
}
