import ./helpers { with_spanish }

test "words that share their teachers, or a form's position, don't share their answers" {
  course = Course.read(with_spanish([
    "lesson a",
    "  teaches gato casa: sg",
    "lesson b",
    "  requires a",
    "  teaches gato: pl",
  ]))
  [gato, casa, pez] =
    [0, 1, 2].map(at => WordId.at(course.grammar.lexicon.words, at)) else panic("there are three")

  // The second round only has remembered answers.
  var syllabus = Syllabus.new(course)
  for _ in 0..2 {
    expect syllabus.untaught(0, gato, 0) is none and syllabus.untaught(1, casa, 0) is none
    expect syllabus.untaught(0, gato, 1) == :form(gato, 1) and syllabus.untaught(1, gato, 1) is none
    expect syllabus.untaught(1, casa, 1) == :form(casa, 1)
    expect syllabus.untaught(1, pez, 0) == :word(pez)
  }
}
