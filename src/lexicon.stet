// Word classes, and words with their forms.
import ./features { Feature, Features, Pattern, Value }
import ./outline { Declaration, Line, Names, Place }

type Class {
  inherent: List<Feature> = [],  // as a noun's gender is
  inflects: List<Feature> = [],
  agrees: List<Feature> = [],
  fixed: Pattern = Pattern {},  // the inherent values that the whole class shares
}

fn read_class(features: Features, declaration: Declaration) -> Class {
  // Every `agrees` line counts.
  claim if succeeds {
    every line in declaration.details {
      if line.keyword == "agrees" { features.are_among(line.names, result.agrees) }
    }
  }

  var class = Class {}
  for line in declaration.details {
    match line.keyword {
      "has" => class.inherent += read_features(features, line)
      "inflects" => class.inflects += read_features(features, line)
      "agrees" => class.agrees += read_features(features, line)
      "is" => {
        fixed = features.pattern(line, line.only_names("is VALUE..."))
        class.inherent += fixed.features()
        class.fixed.values += fixed.values
      }
      else => fail line.unknown_keyword("has, inflects, agrees or is")
    }
  }

  all = class.inherent + class.inflects
  if all.first_where(feature => all.count(other => other == feature) > 1) is some(feature) {
    fail declaration.line.mistake("`{declaration.name}` is given {features.name(feature)} twice")
  }

  features.check_available(declaration.line, class.agrees, all, "`{declaration.name}`")
  class
}

fn read_features(features: Features, line: Line) -> List<Feature> {
  features.find_all(line, line.only_names("{line.keyword} FEATURE..."))
}

// One cell of a word's inflection table. It's missing if it has no spelling.
pub data Form { values: List<Value>, spelling: Text? }

// One way to use a word: a form, and a value for each of the word's features. A form has several
// readings if the word has several inherent values, as "yo" has both genders.
pub data Reading { form: Size, values: List<Value> }

pub type Word {
  pub readonly name: Text,
  pub readonly place: Place,
  pub readonly features: List<Feature>,
  pub readonly inflects: List<Feature>,
  pub readonly agrees: List<Feature>,
  pub readonly forms: List<Form>,
  pub readonly readings: List<Reading>,
}
  // A reading is never spelled by a form with a value that it doesn't have.
  claim every reading in @readings {
    reading.form < @forms.size
      and (every value in @forms[reading.form].values { reading.values.has(value) })
  }
  claim every reading in @readings {
    every value in reading.values { @features.has(value.feature) }
  }

pub fn Word.form_of(self, reading: Size) -> read Form { @forms[@readings[reading].form] }

pub fn Word.readings_that_fit(self, pattern: Pattern) -> List<Size> {
  claim every at in result { at < @readings.size }
  claim every at, reading in @readings { result.has(at) == pattern.allows_all(reading.values) }
  claim result.is_empty() or any reading in @readings { pattern.allows_all(reading.values) }

  var fitting = List<Size>()
  for at, reading in @readings {
    invariant every done in fitting { done < at }

    if pattern.allows_all(reading.values) { fitting.push(at) }
  }

  fitting
}

// A `form` line, which gives the spelling of every cell that its pattern allows.
data FormLine { pattern: Pattern, spelling: Text }

fn spell_forms(cells: [List<Value>], lines: [FormLine]) -> List<Form> {
  claim result.size == cells.size
  claim every at, form in result { form.values == cells[at] }

  // A spelling is never guessed: it's the one that was written for those very values.
  claim every form in result {
    if form.spelling is some(spelling) {
      any line in lines {
        line.pattern.allows_all(form.values) and line.spelling == spelling
      }
    } else {
      every line in lines { not line.pattern.allows_all(form.values) }
    }
  }

  cells.map(values => Form {
    values,
    spelling: lines.first_where(line => line.pattern.allows_all(values))?.spelling,
  })
}

fn read_form_lines(
  features: Features,
  declaration: Declaration,
  inflects: [Feature],
  word_values: Pattern,
) -> List<FormLine> {
  var lines = List<FormLine>()
  for line in declaration.details {
    if line.keyword != "form" { fail line.unknown_keyword("form") }
    spelling = line.rest else ""
    if spelling.is_empty() { fail line.expected("form VALUE...: SPELLING") }

    written = features.pattern(line, line.names)
    check_inflects(features, line, written, inflects, declaration.name)
    pattern = written.intersect(word_values.about(inflects))
      else fail line.mistake("`{declaration.name}` is never {features.describe(written.values)}")
    if lines.first_where(other => other.pattern.intersect(pattern) is not none) is some(other) {
      fail line.mistake("this form overlaps `{other.spelling}`, so one of them would be a guess")
    }

    lines.push(FormLine { pattern, spelling })
  }

  lines
}

fn check_inflects(
  features: Features,
  line: Line,
  pattern: Pattern,
  inflects: [Feature],
  word: Str,
) {
  if pattern.values.first_where(value => not inflects.has(value.feature)) is some(value) {
    fail line.mistake("`{word}` doesn't inflect for {features.name(value.feature)}")
  }
}

// Refuses a line that picks out forms by a feature that they don't differ in.
pub fn Word.check_inflects(self, features: Features, line: Line, pattern: Pattern) {
  check_inflects(features, line, pattern, @inflects, @name)
}

fn read_word(features: Features, classes: Names<Class>, declaration: Declaration) -> Word {
  line = declaration.line
  names = line.names_after_colon()
  class_name = names.first() else fail line.expected("word NAME: CLASS VALUE...")
  class = classes.find(line, class_name)
  all = class.inherent + class.inflects

  stated = features.pattern(line, names[1..])
  features.check_available(line, stated.features(), all, "class `{class_name}`")
  pattern = stated.intersect(class.fixed)
    else fail line.mistake("every `{class_name}` is {features.describe(class.fixed.values)}")

  // If this were left free, a noun whose gender was forgotten would agree with any article.
  if class.inherent.first_where(feature => not pattern.mentions(feature)) is some(feature) {
    fail line.mistake("`{declaration.name}` has to state its {features.name(feature)}")
  }

  lines = read_form_lines(features, declaration, class.inflects, pattern)
  forms = spell_forms(features.combinations(class.inflects, pattern), lines)
  var readings = List<Reading>()
  for inherent in features.combinations(class.inherent, pattern) {
    for at, form in forms {
      readings.push(Reading { form: at, values: inherent + form.values })
    }
  }

  Word {
    name: declaration.name,
    place: line.place,
    features: all,
    inflects: class.inflects,
    agrees: class.agrees,
    forms,
    readings,
  }
}

pub type WordId = index of Lexicon.words

// One form of one word, by its position among the word's forms.
pub data WordForm { word: WordId, form: Size }

pub type Lexicon { pub readonly words: List<Word> }

pub fn Lexicon.read(features: Features, classes: [Declaration], words: [Declaration]) -> Lexicon {
  var by_name = Names<Class>.new("class")
  for class in classes {
    by_name.declare(class.line, class.name, read_class(features, class))
  }

  Lexicon { words: words.map(word => read_word(features, by_name, word)) }
}
