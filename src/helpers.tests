// Helpers that several modules' tests share.
import ./course { Course, Exercise }
import ./drafts { Draft }
import ./forest { Expansion }
import ./outline { Mistake, Outline }
import ./propagation { expand }

pub fn outline_of(text: Str) -> Outline {
  var parsed = Outline.new()
  parsed.add_file("c", text)
  parsed
}

// Returns the line and the message of the mistake that `attempt` fails with.
pub fn mistake_in<T>(attempt: fn() -> T fails Mistake) -> Text {
  _ = attempt() catch mistake { return "{mistake.place.line}: {mistake.message}" }
  "no mistake"
}

// A few words of Spanish. It goes after a test's own lines, so that those are numbered from 1.
pub const spanish = """
  feature gender: m f
  feature number: sg pl
  class noun
    has gender
    inflects number
  class modifier
    inflects gender number
    agrees gender number
  class verb
    inflects number
    agrees number
  class particle
  word gato: noun m
    form sg: gato
    form pl: gatos
  word casa: noun f
    form sg: casa
    form pl: casas
  word pez: noun m
    form sg: pez
  word el: modifier
    form m sg: el
    form f sg: la
    form m pl: los
    form f pl: las
  word un: modifier m sg
    form: un
  word rojo: modifier
    form m sg: rojo
    form f sg: roja
    form m pl: rojos
    form f pl: rojas
  word ser: verb
    form sg: es
    form pl: son
  word y: particle
    form: y
  word muy: particle
    form: muy
  """

pub fn with_spanish(lines: [Str]) -> Outline { outline_of("{lines.join("\n")}\n{spanish}") }

// A course whose only exercise is template t, in lesson `one` on line 2.
pub data OneExercise { course: Course, exercise: Exercise }

// The lines declare t, and may draw on the Spanish words.
pub fn OneExercise.new(lines: [Str]) -> OneExercise {
  course = Course.read(with_spanish(["lesson one", "  exercise t", lines.join("\n")]))
  exercise = course.lessons[0].assignments[0].exercise
  OneExercise { course, exercise }
}

pub fn OneExercise.expand(self) -> Expansion { expand(@course.grammar, @exercise) }

// Returns the draft as a report shows it, with or without gaps.
pub fn OneExercise.example(self, draft: Draft) -> Text {
  match draft.example(@course.grammar, @exercise) {
    :sentence(text) | :sketch(text) => text
  }
}

// Words that don't inflect, each spelled as its name, and one whose form is missing.
pub fn plain_words(names: Str) -> Text {
  words = names.words().map(name => "word {name}: plain\n  form: {name}\n")
  "{words.join("")}word lost: plain\nclass plain"
}
