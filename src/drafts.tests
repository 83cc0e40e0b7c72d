import ./course { Course }
import ./helpers { with_spanish }

fn sample() -> Course {
  Course.read(with_spanish([
    `template phrase: {el} {noun: gato casa pez}`,
    "  agree el with noun",
    "  head noun",
    `template question: ¿{phrase} {rojo}?`,
    "  agree rojo with phrase",
    "  only rojo: pl",
    "  head phrase",
    "lesson one",
    "  exercise question: m",
  ]))
}

fn word(course: Course, name: Str, values: Str) -> Fill {
  for id: WordId, entry in course.grammar.lexicon.words {
    reading = entry.readings.find_where(it => course.grammar.features.describe(it.values) == values)
    if entry.name == name and reading is some(at) { return :word(id, at) }
  }

  :blank
}

// Returns none if the draft is rejected. Each argument but `noun` gives a word's values.
fn example(article: Str, noun: Str, noun_values: Str, adjective: Str) -> Example? {
  course = sample()
  exercise = course.lessons[0].assignments[0].exercise
  phrase = Draft {
    template: TemplateId.at(course.grammar.templates, 0),
    fills: [word(course, "el", article), word(course, noun, noun_values)],
  }

  draft = Draft {
    template: exercise.template,
    fills: [:phrase(phrase), word(course, "rojo", adjective)],
  }

  if not draft.comes_from(course.grammar, exercise) { return none }
  draft.example(course.grammar, exercise)
}

test "a draft with no gaps is a sentence" {
  expect example("m pl", "gato", "m pl", "m pl") == :sentence("¿los gatos rojos?")
}

test "a missing form and an empty slot are shown as gaps" {
  expect example("m pl", "pez", "m pl", "m pl") == :sketch("¿los [pez: pl] rojos?")
  expect example("", "gato", "m pl", "m pl") == :sketch("¿[el?] gatos rojos?")
}

test "a draft that can't come from its template is rejected" {
  expect example("f pl", "gato", "m pl", "m pl") is none  // It disagrees inside the phrase.
  expect example("m pl", "gato", "m pl", "f pl") is none  // It disagrees with the phrase.
  expect example("m sg", "gato", "m sg", "m sg") is none  // The template is only plural.
  expect example("f pl", "casa", "f pl", "f pl") is none  // The exercise is only masculine.
  expect example("m pl", "rojo", "m pl", "m pl") is none  // The slot doesn't draw from "rojo".
}
