// Compares the report on a random course with a slow model, which lists every sentence and every
// route. The model follows README.md, and calls none of the program's code.
import ./course { Course }
import ./findings
import ./helpers { outline_of }
import ./report
import ./samples { Filler, Reading, Sample, Template, feature_names }

// A filled slot or template. `blanks` has the headline of each slot that nothing fits.
data Filling {
  text: Text,
  values: List<Text> = [],
  words: List<Reading> = [],
  blanks: List<Text> = [],
}

fn about(values: [Text], feature: Str) -> List<Text> {
  values.filter(it => it.starts_with(feature))
}

fn allows(pattern: [Text], values: [Text]) -> Bool {
  values.all(value => pattern.has(value) or about(pattern, value[..1]).is_empty())
}

fn word_fillings(sample: Sample, word: Size) -> List<Filling> {
  sample.words[word].map(it => Filling {
    text: it.spelling else "[{it.word}: {it.form}]",
    values: it.values,
    words: [it],
  })
}

// `source` says which slot a feature of the whole template is read from.
fn joined(template: Template, slots: [Filling], source: fn(Str) -> Size) -> Filling {
  Filling {
    text: template.shown.map(at => slots[at].text).join(" "),
    values: feature_names.flat_map(feature => {
      about(
        if is_own(template, feature) { template.own } else { slots[source(feature)].values },
        feature,
      )
    }),
    words: slots.flat_map(slot => slot.words),
    blanks: slots.flat_map(slot => slot.blanks),
  }
}

fn is_own(template: Template, feature: Str) -> Bool { not about(template.own, feature).is_empty() }

// The first model tries every combination of fillers, and keeps those that meet each line as
// written.
fn agreeing(sample: Sample, filler: Filler) -> List<Filling> {
  template = match filler {
    :word(word) => return word_fillings(sample, word)
    :template(at) => sample.templates[at]
  }

  var rows: List<List<Filling>> = [[]]
  for slot in template.slots {
    choices = slot.fillers.flat_map(inner => agreeing(sample, inner))
    rows = rows.flat_map(row => choices.map(choice => row + [choice]))
  }

  for at, slot in template.slots {
    rows.retain(row => allows(slot.only, row[at].values))
    for feature, leader in slot.leaders {
      rows.retain(row => about(row[at].values, feature) == about(row[leader].values, feature))
    }
  }

  rows.map(row => joined(template, row, _ => template.head))
}

// The second model fills the slots one by one, leaders first, so it also meets those that nothing
// fits.
fn attempts(sample: Sample, id: Size, demand: [Text], edit reached: Set<Size>) -> List<Filling> {
  reached.add(id)
  template = sample.templates[id]
  var rows: List<List<Filling>> = [[]]
  for at in 0..template.slots.size {
    rows = rows.flat_map(row => {
      slot_attempts(sample, id, at, demand, row, edit reached).map(choice => row + [choice])
    })
  }

  rows.map(row => joined(template, row, feature => origin(template, template.head, feature)))
}

fn slot_attempts(
  sample: Sample,
  id: Size,
  at: Size,
  demand: [Text],
  row: [Filling],
  edit reached: Set<Size>,
) -> List<Filling> {
  template = sample.templates[id]
  var needed = restrictions(template, at, demand) else panic("the demand was checked")
  for feature, _ in template.slots[at].leaders {
    value = about(row[origin(template, at, feature)].values, feature)
    if value.is_empty() { return [Filling { text: "[s{at}?]" }] }
    needed += value
  }

  choices = template.slots[at].fillers
    .filter(filler => fits(sample, filler, needed))
    .flat_map(filler => match filler {
      :word(word) => word_fillings(sample, word).filter(it => allows(needed, it.values))
      :template(inner) => attempts(sample, inner, needed, edit reached)
    })

  if not choices.is_empty() { return choices }

  wanted = feature_names.map(feature => about(needed, feature).join("/")).join(" ")
  [
    Filling {
      text: "[s{at}?]",
      blanks: ["no fitting word: slot `s{at}` of `t{id}` has nothing that is {wanted.trim()}"],
    },
  ]
}

fn origin(template: Template, slot: Size, feature: Str) -> Size {
  origin(template, template.slots[slot].leaders.get(feature) else return slot, feature)
}

fn is_demanded(template: Template, slot: Size, demand: [Text], feature: Str) -> Bool {
  origin(template, template.head, feature) == slot
    and not is_own(template, feature)
    and not about(demand, feature).is_empty()
}

// Returns the values that a slot may choose from, or none if a feature has none left.
fn restrictions(template: Template, slot: Size, demand: [Text]) -> List<Text>? {
  var allowed = List<Text>()
  for feature in feature_names {
    var values = List<Text>()
    for at, other in template.slots {
      if origin(template, at, feature) == slot { values += about(other.only, feature) }
    }

    if is_demanded(template, slot, demand, feature) {
      values = about(demand, feature).filter(value => allows(values, [value]))
      if values.is_empty() { return none }
    }

    allowed += values
  }

  allowed
}

fn fits(sample: Sample, filler: Filler, demand: [Text]) -> Bool {
  template = match filler {
    :word(word) => return sample.words[word].any(reading => allows(demand, reading.values))
    :template(at) => sample.templates[at]
  }

  for at, slot in template.slots {
    if not feature_names.any(feature => is_demanded(template, at, demand, feature)) { continue }
    needed = restrictions(template, at, demand) else return false
    if not slot.fillers.any(inner => fits(sample, inner, needed)) { return false }
  }

  allows(demand, template.own)
}

// Returns every permitted route that starts with this one.
fn routes_from(sample: Sample, route: List<Size>) -> List<List<Size>> {
  var routes = List<List<Size>>()
  for at, lesson in sample.lessons {
    if not route.has(at) and lesson.requirements.all(options => options.any(it => route.has(it))) {
      longer = route + [at]
      routes += [longer] + routes_from(sample, longer)
    }
  }

  routes
}

// An empty form stands for any form of the word.
fn introduces(sample: Sample, route: [Size], word: Str, form: Str) -> Bool {
  forms = sample.words
    .flat_map(it => it)
    .filter(it => it.word == word and (form == "" or it.form == form))
  route.any(lesson => sample.lessons[lesson].teaches.any(((taught, values)) => {
    taught == word and forms.any(it => allows(values, it.values))
  }))
}

// For each headline, the lines that could be its example.
type Expected { examples: Map<Text, Set<Text>> = Map() }

fn Expected.add(edit self, headline: Str, template: Size, filling: Filling) {
  label = if filling.text.has('[') { "incomplete sentence" } else { "sentence" }
  @examples.get_or_insert(headline, Set()).add("  {label} from `t{template}`: {filling.text}")
}

fn Expected.add_gaps(edit self, template: Size, fillings: [Filling]) {
  for filling in fillings {
    for headline in filling.blanks { @add(headline, template, filling) }
    for it in filling.words {
      if it.spelling is none {
        @add("missing form: `{it.word}` has no form for {it.form}", template, filling)
      }
    }
  }
}

fn Expected.add_untaught(edit self, sample: Sample, lesson: Size, fillings: [Filling]) {
  routes = routes_from(sample, []).filter(route => route.last() == lesson)
  if routes.is_empty() {
    @examples["no route: the prerequisites of lesson `l{lesson}` can never be met"] = Set()
  }

  for it in sample.words.flat_map(readings => readings) {
    headline = if not routes.all(route => introduces(sample, route, it.word, "")) {
      "untaught word: lesson `l{lesson}` uses `{it.word}`"
    } else if not routes.all(route => introduces(sample, route, it.word, it.form)) {
      "untaught form: lesson `l{lesson}` uses `{it.word}` as {it.form}"
    } else {
      continue
    }

    for filling in fillings {
      if filling.words.has(it) { @add(headline, sample.lessons[lesson].template, filling) }
    }
  }
}

// Also returns the number of ways to fill the lessons' exercises.
fn expected_for(sample: Sample) -> (Expected, Int) {
  var expected = Expected {}, reached = Set<Size>(), ways = Map<(Size, List<Text>), Int>()
  for at, lesson in sample.lessons {
    fillings = attempts(sample, lesson.template, lesson.demand, edit reached)
    expected.add_gaps(lesson.template, fillings)
    expected.add_untaught(sample, at, fillings)
    ways[(lesson.template, lesson.demand)] = fillings.size
  }

  for at in reverse 0..sample.templates.size {
    if not reached.has(at) {
      expected.add_gaps(at, attempts(sample, at, [], edit reached))
    }
  }

  (expected, ways.values().sum())
}

test "the attempts with no blank are exactly the combinations that agree" (seed: u64) {
  sample = Sample(seed)
  var reached = Set<Size>()
  for lesson in sample.lessons {
    whole = attempts(sample, lesson.template, lesson.demand, edit reached)
      .filter(it => it.blanks.is_empty())
    all = agreeing(sample, :template(lesson.template))
      .filter(it => allows(lesson.demand, it.values))
    expect whole == all
  }
}

test "the report has just the model's problems, each with one of its best examples" (seed: u64) {
  sample = Sample(seed)
  (expected, ways) = expected_for(sample)
  course = Course.read(outline_of(sample.text))
  found = findings.check(course)
  expect found.ways == ways

  text = report.render(course, found)
  lines = text.lines()
  var headlines = List<Text>()
  for at, line in lines {
    if not line.starts_with("c:") { continue }
    headline = try line.cut(' ').1
    headlines.push(headline)
    examples = expected.examples.get(headline) else continue
    if examples.is_empty() { continue }
    example = lines[at + 1]
    expect examples.has(example) and examples.all(other => other.count("[") >= example.count("["))

    // A route that's shown is permitted, leads to the lesson and misses the material.
    (_, some(shown)) = lines[at + 2].cut_text("but not on the route ") else continue
    route: List<Size> =
      shown.split_text(" > ").map(name => Size(name[1..].to_int() else panic("it's l1 or so")))
    names = headline.split('`').list()
    expect routes_from(sample, []).has(route) and "l{try route.last()}" == names[1]
    expect not introduces(sample, route, names[3], names[4].trim_prefix(" as "))
  }

  expect headlines.sorted() == expected.examples.keys().sorted()
}
