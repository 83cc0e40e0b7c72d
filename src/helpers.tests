// Helpers that several modules' tests share.
import ./outline { Mistake, Outline }

pub fn outline_of(text: Str) -> Outline {
  var parsed = Outline.new()
  parsed.add_file("c", text)
  parsed
}

// Returns the line and the message of the mistake that `attempt` fails with.
pub fn mistake_in<T>(attempt: fn() -> T fails Mistake) -> Text {
  _ = attempt() catch mistake { return "{mistake.place.line}: {mistake.message}" }
  "no mistake"
}

// A few words of Spanish. It goes after a test's own lines, so that those are numbered from 1.
const spanish = """
  feature gender: m f
  feature number: sg pl
  class noun
    has gender
    inflects number
  class modifier
    inflects gender number
    agrees gender number
  class verb
    inflects number
    agrees number
  class particle
  word gato: noun m
    form sg: gato
    form pl: gatos
  word casa: noun f
    form sg: casa
    form pl: casas
  word pez: noun m
    form sg: pez
  word el: modifier
    form m sg: el
    form f sg: la
    form m pl: los
    form f pl: las
  word un: modifier m sg
    form: un
  word rojo: modifier
    form m sg: rojo
    form f sg: roja
    form m pl: rojos
    form f pl: rojas
  word ser: verb
    form sg: es
    form pl: son
  word y: particle
    form: y
  word muy: particle
    form: muy
  """

pub fn with_spanish(lines: [Str]) -> Outline { outline_of("{lines.join("\n")}\n{spanish}") }

// Words that don't inflect, each spelled as its name, and one whose form is missing.
pub fn plain_words(names: Str) -> Text {
  words = names.words().map(name => "word {name}: plain\n  form: {name}\n")
  "{words.join("")}word lost: plain\nclass plain"
}
