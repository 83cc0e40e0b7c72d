import ./course { Course }
import ./helpers { outline_of, with_spanish }
import ./model
import ./random_courses { RandomCourse }

fn question_course() -> Course {
  Course.read(with_spanish([
    `template phrase: {el} {noun: gato casa pez}`,
    "  agree el with noun",
    "  head noun",
    `template question: ¿{phrase} {rojo}?`,
    "  agree rojo with phrase",
    "  only rojo: pl",
    "  head phrase",
    "lesson one",
    "  exercise question: m",
  ]))
}

fn word(course: Course, name: Str, values: Str) -> Fill {
  for id: WordId, entry in course.grammar.lexicon.words {
    reading = entry.readings.find_where(it => course.grammar.features.describe(it.values) == values)
    if entry.name == name and reading is some(at) { return :word(id, at) }
  }

  :blank
}

// Returns none if the draft is rejected. Each argument but `noun` gives a word's values.
fn example(article: Str, noun: Str, noun_values: Str, adjective: Str) -> Example? {
  course = question_course()
  exercise = course.lessons[0].assignments[0].exercise
  phrase = Draft {
    template: TemplateId.at(course.grammar.templates, 0),
    fills: [word(course, "el", article), word(course, noun, noun_values)],
  }

  draft = Draft {
    template: exercise.template,
    fills: [:phrase(phrase), word(course, "rojo", adjective)],
  }

  if not draft.comes_from(course.grammar, exercise) { return none }
  draft.example(course.grammar, exercise)
}

test "a draft with no gaps is a sentence" {
  expect example("m pl", "gato", "m pl", "m pl") == :sentence("¿los gatos rojos?")
}

test "a missing form and an empty slot are shown as gaps" {
  expect example("m pl", "pez", "m pl", "m pl") == :sketch("¿los [pez: pl] rojos?")
  expect example("", "gato", "m pl", "m pl") == :sketch("¿[el?] gatos rojos?")
}

test "a draft that can't come from its template is rejected" {
  expect example("f pl", "gato", "m pl", "m pl") is none  // It disagrees inside the phrase.
  expect example("m pl", "gato", "m pl", "f pl") is none  // It disagrees with the phrase.
  expect example("m sg", "gato", "m sg", "m sg") is none  // The template is only plural.
  expect example("f pl", "casa", "f pl", "f pl") is none  // The exercise is only masculine.
  expect example("m pl", "rojo", "m pl", "m pl") is none  // The slot doesn't draw from "rojo".
}

// Says whether the words can fill a chain in which only the middle slot is narrowed, to `f`.
fn fills_chain(adjective: Str, article: Str, noun: Str, noun_values: Str) -> Bool {
  course = Course.read(with_spanish([
    `template t: {rojo} {el} {noun: gato casa}`,
    "  agree rojo with el",
    "  agree el with noun",
    "  only el: f",
    "  head el",
    "lesson one",
    "  exercise t: sg",
  ]))
  exercise = course.lessons[0].assignments[0].exercise
  fills: List<Fill> = [
    word(course, "rojo", adjective),
    word(course, "el", article),
    word(course, noun, noun_values),
  ]
  Draft { template: exercise.template, fills }.comes_from(course.grammar, exercise)
}

test "a line holds through a blank in the middle of a chain" {
  article = each("f sg", "")
  expect fills_chain("f sg", article, "casa", "f sg") and fills_chain("", "", "", "")
  expect not fills_chain("f pl", article, "casa", "f sg")  // The two ends disagree.
  expect not fills_chain("m sg", "", "gato", "m sg")       // The blank is only feminine.
  expect not fills_chain("f pl", "", "casa", "f pl")       // The blank is the exercise's head.
  expect not fills_chain("f sg", article, "", "")          // There's nothing to follow.
}

// Returns every draft with no blank, whether or not it meets the template's lines.
fn all_drafts(grammar: Grammar, template: TemplateId) -> List<Draft> {
  var rows: List<List<Fill>> = [[]]
  for slot in grammar.templates[template].slots {
    choices = slot.fillers.flat_map(filler => match filler {
      :word(id) => List.filled_by(grammar.lexicon.words[id].readings.size, at => Fill.word(id, at))
      :template(inner) => all_drafts(grammar, inner).map(draft => Fill.phrase(draft))
    })

    rows = rows.flat_map(row => choices.map(choice => row + [choice]))
  }

  rows.map(fills => Draft { template, fills })
}

// The check is proved to accept just what fillings.stet calls valid. So this tests that the proofs
// are about the right sentences, and that a template's lines are read as they were written.
test "the drafts that pass the check are exactly the model's sentences" (seed: u64) {
  set_time_limit(120s)
  generated = RandomCourse(seed, each(2, 5))
  course = Course.read(outline_of(generated.text))
  for at, lesson in course.lessons {
    var texts = List<Text>()
    for assignment in lesson.assignments {
      for draft in all_drafts(course.grammar, assignment.exercise.template) {
        if not draft.comes_from(course.grammar, assignment.exercise) { continue }
        texts.push(match draft.example(course.grammar, assignment.exercise) {
          :sentence(text) | :sketch(text) => text
        })
      }
    }

    expected = generated.lessons[at].exercises.flat_map(it => model.sentences_of(generated, it))
    expect texts.sorted() == expected.map(it => it.text).sorted()
  }
}
