// Slow models of the program, which list every sentence and every route of a random course. They
// follow README.md, and call none of the program's code. Each module's own tests compare it with
// them.
import ./random_courses {
  ChangeLine, Exercise, Filler, RandomCourse, Reading, Template, about, allows, each_course,
}

// A word that's written down, or else a gap or some of a template's text.
pub data Token { text: Text, word: Reading? = none }

// A filled slot or template. `blanks` has the headline of each slot that nothing fits.
pub data Filling {
  tokens: List<Token>,
  text: Text = "",           // only of a whole sentence, and with its changes
  changes: List<Text> = [],  // those that apply in a whole sentence
  values: List<Text> = [],
  words: List<Reading> = [],
  blanks: List<Text> = [],
  loose: List<Text> = [],   // the values that its words still have to find a match for
  has_clash: Bool = false,  // among its own slots, and not inside them
}

fn word_fillings(course: RandomCourse, word: Size) -> List<Filling> {
  course.words[word].map(it => Filling {
    tokens: [
      match it.spelling {
        some(text) => Token { text, word: it }
        none => Token { text: if it.form == "" { "[{it.word}]" } else { "[{it.word}: {it.form}]" } }
      },
    ],
    values: it.values,
    words: [it],
    loose: it.agrees.flat_map(feature => about(it.values, feature)),
  })
}

// `source` says which slot a head's feature is read from.
fn joined(
  course: RandomCourse,
  template: Template,
  slots: [Filling],
  source: fn(Size, Str) -> Size,
) -> Filling {
  var tokens: List<Token> = [Token { text: template.texts[0] }]
  for position, at in template.shown {
    tokens += slots[at].tokens + [Token { text: template.texts[position + 1] }]
  }

  Filling {
    tokens,
    values: course.feature_names().flat_map(feature => {
      head = course.head(template, feature) else return about(template.own, feature)
      about(slots[source(head, feature)].values, feature)
    }),
    words: slots.flat_map(slot => slot.words),
    blanks: slots.flat_map(slot => slot.blanks),
  }
}

// Returns the position of the word's next neighbor.
fn next_neighbor(tokens: [Token], at: Size) -> Size? {
  for next in at + 1..tokens.size {
    if tokens[next].word is not none { return next }
    if not tokens[next].text.chars.all(c => c is ' ' | '\t') { return none }
  }

  none
}

// Returns the position of the last word that the line would replace, if it fits at `at`.
fn fit_of(course: RandomCourse, line: ChangeLine, tokens: [Token], at: Size) -> Size? {
  if not line.first.covers(try tokens[at].word) { return none }
  var last = at
  if line.second is some(second) {
    last = try next_neighbor(tokens, at)
    if not second.covers(try tokens[last].word) { return none }
  }

  sound = line.sound else return last
  if course.has_sound(try tokens[try next_neighbor(tokens, last)].word, sound) {
    last
  } else {
    none
  }
}

// Makes a pass over the sentence for each of the three kinds of line.
fn with_changes(course: RandomCourse, take filling: Filling) -> Filling {
  tokens = copy filling.tokens
  spells = course.change_lines.filter(line => line.second is none)
  merges = course.change_lines.filter(line => line.second is not none)
  var new_texts = Map<Size, Text>()
  for line in merges.filter(it => it.sound is not none)
      + merges.filter(it => it.sound is none)
      + spells {
    for at in 0..tokens.size {
      last = fit_of(course, line, tokens, at) else continue
      if new_texts.has(at) or new_texts.has(last) { continue }
      if line.sound is none and spells.any(it => fit_of(course, it, tokens, last) is not none) {
        continue
      }

      for replaced in at..=last { new_texts[replaced] = "" }
      new_texts[at] = line.spelling
      filling.changes.push(line.change)
    }
  }

  var drops_space = false
  for at, token in tokens {
    var text = new_texts.get(at) else token.text
    while drops_space and text.bytes.first() is some(' ' | '\t') { text = copy text[1..] }
    if text.is_empty() { continue }
    filling.text += text
    drops_space = new_texts.has(at) and (text.ends_with("'") or text.ends_with("’"))
  }

  filling
}

// The first model tries every combination of fillers, and keeps those that meet each line as
// written.
pub fn agreeing(course: RandomCourse, filler: Filler) -> List<Filling> {
  template = match filler {
    :word(word) => return word_fillings(course, word)
    :template(at) => course.templates[at]
  }

  var rows: List<List<Filling>> = [[]]
  for slot in template.slots {
    choices = slot.fillers.flat_map(inner => agreeing(course, inner))
    rows = rows.flat_map(row => choices.map(choice => row + [choice]))
  }

  for at, slot in template.slots {
    rows.retain(row => allows(slot.only, row[at].values))
    for feature, leader in slot.leaders {
      rows.retain(row => about(row[at].values, feature) == about(row[leader].values, feature))
    }
  }

  rows.map(row => judged(template, row, joined(course, template, row, (head, _) => head)))
}

// Notes whether a reader would see a word disagree. This only compares the values in one filling,
// and knows nothing of how the program decides that an agreement was forgotten.
fn judged(template: Template, row: [Filling], take whole: Filling) -> Filling {
  heads = template.heads.filter(head => not template.slots[head].is_alone)
  for at, slot in template.slots {
    if slot.is_alone { continue }
    for value in row[at].loose {
      if slot.leaders.get(value[..1]) is some(leader) {
        if not row[leader].values.has(value) { whole.has_clash = true }
      } else if whole.values.has(value) and heads.all(head => allows([value], row[head].values)) {
        whole.loose.push(value)
      } else {
        whole.has_clash = true
      }
    }
  }

  whole
}

// The second model fills the slots one by one, leaders first, so it also meets those that nothing
// fits.
fn attempts(
  course: RandomCourse,
  id: Size,
  demand: [Text],
  edit reached: Set<Size>,
) -> List<Filling> {
  reached.add(id)
  template = course.templates[id]
  var rows: List<List<Filling>> = [[]]
  for at in 0..template.slots.size {
    rows = rows.flat_map(row => {
      slot_attempts(course, id, at, demand, row, edit reached).map(choice => row + [choice])
    })
  }

  rows.map(row => joined(course, template, row, (head, feature) => template.origin(head, feature)))
}

pub fn whole_attempts(
  course: RandomCourse,
  id: Size,
  demand: [Text],
  edit reached: Set<Size>,
) -> List<Filling> {
  attempts(course, id, demand, edit reached).map(it => with_changes(course, it))
}

fn slot_attempts(
  course: RandomCourse,
  id: Size,
  at: Size,
  demand: [Text],
  row: [Filling],
  edit reached: Set<Size>,
) -> List<Filling> {
  template = course.templates[id]
  var needed = restrictions(course, template, at, demand) else panic("the demand was checked")
  for feature, _ in template.slots[at].leaders {
    value = about(row[template.origin(at, feature)].values, feature)
    if value.is_empty() { return [Filling { tokens: [Token { text: "[s{at}?]" }] }] }
    needed += value
  }

  choices = template.slots[at].fillers
    .filter(filler => fits(course, filler, needed))
    .flat_map(filler => match filler {
      :word(word) => word_fillings(course, word).filter(it => allows(needed, it.values))
      :template(inner) => attempts(course, inner, needed, edit reached)
    })

  if not choices.is_empty() { return choices }

  wanted = course.feature_names().map(feature => about(needed, feature).join("/"))
  why = if needed.is_empty() {
    "draws from an empty list"
  } else {
    "has nothing that is {wanted.filter(it => it != "").join(" ")}"
  }

  [
    Filling {
      tokens: [Token { text: "[s{at}?]" }],
      blanks: ["no fitting word: slot `s{at}` of `t{id}` {why}"],
    },
  ]
}

fn is_demanded(
  course: RandomCourse,
  template: Template,
  slot: Size,
  demand: [Text],
  feature: Str,
) -> Bool {
  course.head(template, feature) is some(head)
    and template.origin(head, feature) == slot
    and not about(demand, feature).is_empty()
}

// Returns the values that a slot may choose from, or none if a feature has none left.
fn restrictions(
  course: RandomCourse,
  template: Template,
  slot: Size,
  demand: [Text],
) -> List<Text>? {
  var allowed = List<Text>()
  for feature in course.feature_names() {
    var limits = List<List<Text>>()
    for at, other in template.slots {
      if template.origin(at, feature) == slot { limits.push(about(other.only, feature)) }
    }

    if is_demanded(course, template, slot, demand, feature) { limits.push(about(demand, feature)) }
    first = limits.first_where(limit => not limit.is_empty()) else continue
    values = first.filter(value => limits.all(limit => allows(limit, [value])))
    if values.is_empty() { return none }
    allowed += values
  }

  allowed
}

fn fits(course: RandomCourse, filler: Filler, demand: [Text]) -> Bool {
  template = match filler {
    :word(word) => return course.words[word].any(reading => allows(demand, reading.values))
    :template(at) => course.templates[at]
  }

  for at, slot in template.slots {
    if not course.feature_names()
        .any(feature => is_demanded(course, template, at, demand, feature)) {
      continue
    }

    needed = restrictions(course, template, at, demand) else return false
    if not slot.fillers.any(inner => fits(course, inner, needed)) { return false }
  }

  allows(demand, template.own)
}

// Returns every permitted route that starts with this one.
pub fn routes_from(course: RandomCourse, route: List<Size>) -> List<List<Size>> {
  var routes = List<List<Size>>()
  for at, lesson in course.lessons {
    if not route.has(at) and lesson.requirements.all(options => options.any(it => route.has(it))) {
      longer = route + [at]
      routes += [longer] + routes_from(course, longer)
    }
  }

  routes
}

// An empty form stands for any form of the word, or for a change of that name.
pub fn introduces(course: RandomCourse, route: [Size], word: Str, form: Str) -> Bool {
  if route.any(lesson => course.lessons[lesson].changes.any(it => it == word)) { return true }
  forms = course.words
    .flat_map(it => it)
    .filter(it => it.word == word and (form == "" or it.form == form))
  route.any(lesson => course.lessons[lesson].teaches.any(((taught, values)) => {
    taught == word and forms.any(it => allows(values, it.values))
  }))
}

// For each headline, the lines that could be its example.
pub data Expected { examples: Map<Text, Set<Text>> = Map() }

fn Expected.add(edit self, headline: Str, template: Size, filling: Filling) {
  label = if filling.text.has('[') { "incomplete sentence" } else { "sentence" }
  @examples.get_or_insert(headline, Set()).add("  {label} from `t{template}`: {filling.text}")
}

fn Expected.add_gaps(edit self, template: Size, fillings: [Filling]) {
  for filling in fillings {
    for headline in filling.blanks { @add(headline, template, filling) }
    for it in filling.words {
      if it.spelling is not none { continue }
      which = if it.form == "" { "" } else { " for {it.form}" }
      @add("missing form: `{it.word}` has no form{which}", template, filling)
    }
  }
}

pub fn routes_to(course: RandomCourse, lesson: Size) -> List<List<Size>> {
  routes_from(course, []).filter(route => route.last() == lesson)
}

fn Expected.add_untaught(
  edit self,
  course: RandomCourse,
  lesson: Size,
  template: Size,
  fillings: [Filling],
) {
  routes = routes_to(course, lesson)
  for it in course.words.flat_map(readings => readings) {
    headline = if not routes.all(route => introduces(course, route, it.word, "")) {
      "untaught word: lesson `l{lesson}` uses `{it.word}`"
    } else if not routes.all(route => introduces(course, route, it.word, it.form)) {
      "untaught form: lesson `l{lesson}` uses `{it.word}` as {it.form}"
    } else {
      continue
    }

    for filling in fillings {
      if filling.words.has(it) { @add(headline, template, filling) }
    }
  }

  for change in Set.of(fillings.flat_map(filling => filling.changes)) {
    if routes.all(route => introduces(course, route, change, "")) { continue }
    for filling in fillings {
      if filling.changes.has(change) {
        @add("untaught change: lesson `l{lesson}` uses `{change}`", template, filling)
      }
    }
  }
}

// A slot may leave a feature to the outer template if it gives the value of every head.
fn speaks_for_heads(course: RandomCourse, template: Template, slot: Size, feature: Str) -> Bool {
  course.head(template, feature) is some(first)
    and template.origin(first, feature) == slot
    and template.heads.all(head => {
      template.origin(head, feature) == slot
        or template.slots[head].is_alone
        or template.slots[head].fillers.all(filler => not course.all_have([filler], feature))
    })
}

fn Expected.add_unlinked(edit self, what: Str, features: [Text]) {
  if features.is_empty() { return }
  @examples["no agreement: {what} agree in {features.join(" and ")}"] = Set()
}

// Also returns the number of ways to fill the lessons' exercises.
pub fn expected_for(course: RandomCourse) -> (Expected, Int) {
  var expected = Expected {}, reached = Set<Size>(), ways = Map<Exercise, Int>()
  for at, lesson in course.lessons {
    if routes_to(course, at).is_empty() {
      expected.examples["no route: the prerequisites of lesson `l{at}` can never be met"] = Set()
    }

    for exercise in lesson.exercises {
      template = exercise.template
      fillings = whole_attempts(course, template, exercise.demand, edit reached)
      expected.add_gaps(template, fillings)
      expected.add_untaught(course, at, template, fillings)
      ways[exercise] = fillings.size
      expected.add_unlinked(
        "`t{template}` is an exercise, so nothing makes its head",
        course.feature_names().filter(feature => course.agrees_in(:template(template), feature)),
      )
    }
  }

  for id, template in course.templates {
    for at, slot in template.slots {
      expected.add_unlinked(
        "nothing makes slot `s{at}` of `t{id}`",
        course.feature_names().filter(feature => {
          course.is_loose(slot, feature) and not speaks_for_heads(course, template, at, feature)
        }),
      )
    }
  }

  for at in reverse 0..course.templates.size {
    if not reached.has(at) {
      expected.add_gaps(at, whole_attempts(course, at, [], edit reached))
    }
  }

  (expected, ways.values().sum())
}

// Returns an example's gaps and words. Each word has one "w", and each blank has one "?".
pub fn cost(example: Str) -> (Int, Int) {
  (example.count("["), example.count("w") + example.count("?"))
}

pub fn sentences_of(course: RandomCourse, exercise: Exercise) -> List<Filling> {
  agreeing(course, :template(exercise.template))
    .filter(it => allows(exercise.demand, it.values))
    .map(it => with_changes(course, it))
}

// For each text that a whole sentence has before its changes, the ways that it may be shown.
pub fn shown_by_written(course: RandomCourse, exercise: Exercise) -> Map<Text, List<Text>> {
  var shown = Map<Text, List<Text>>()
  for it in sentences_of(course, exercise) {
    if it.words.any(word => word.spelling is none) { continue }
    shown.get_or_insert(it.tokens.map(token => token.text).join(""), []).push(it.text)
  }

  shown
}

test "the attempts with no blank are exactly the combinations that agree" (seed: u64) {
  set_time_limit(120s)
  generated = each_course(seed)
  var reached = Set<Size>()
  for exercise in generated.lessons.flat_map(lesson => lesson.exercises) {
    whole = whole_attempts(generated, exercise.template, exercise.demand, edit reached)
      .filter(it => it.blanks.is_empty())
    expect whole
      == sentences_of(generated, exercise).map(it => Filling { ..it, loose: [], has_clash: false })
  }
}
