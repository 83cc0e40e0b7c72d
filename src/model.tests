// Compares the report on a random course with a slow model, which lists every sentence and every
// route. The model follows README.md, and calls none of the program's code.
import random
import ./blocks { each_block }
import ./changes { ChangeId }
import ./course { Course }
import ./features { Pattern }
import ./findings
import ./grammar { TemplateId }
import ./helpers { mistake_in, outline_of }
import ./listing { list_sentences }
import ./neighbors { find_uses }
import ./propagation { expand }
import ./report
import ./random_courses {
  ChangeLine, Exercise, Filler, Reading, RandomCourse, Template, about, allows,
}
import ./selection { Selection }

// A word that's written down, or else a gap or some of a template's text.
pub data Token { text: Text, word: Reading? = none }

// A filled slot or template. `blanks` has the headline of each slot that nothing fits.
pub data Filling {
  tokens: List<Token>,
  text: Text = "",           // only of a whole sentence, and with its changes
  changes: List<Text> = [],  // those that apply in a whole sentence
  values: List<Text> = [],
  words: List<Reading> = [],
  blanks: List<Text> = [],
  loose: List<Text> = [],   // the values that its words still have to find a match for
  has_clash: Bool = false,  // among its own slots, and not inside them
}

fn word_fillings(course: RandomCourse, word: Size) -> List<Filling> {
  course.words[word].map(it => Filling {
    tokens: [
      match it.spelling {
        some(text) => Token { text, word: it }
        none => Token { text: if it.form == "" { "[{it.word}]" } else { "[{it.word}: {it.form}]" } }
      },
    ],
    values: it.values,
    words: [it],
    loose: it.agrees.flat_map(feature => about(it.values, feature)),
  })
}

// `source` says which slot a head's feature is read from.
fn joined(
  course: RandomCourse,
  template: Template,
  slots: [Filling],
  source: fn(Size, Str) -> Size,
) -> Filling {
  var tokens: List<Token> = [Token { text: template.texts[0] }]
  for position, at in template.shown {
    tokens += slots[at].tokens + [Token { text: template.texts[position + 1] }]
  }

  Filling {
    tokens,
    values: course.feature_names().flat_map(feature => {
      head = course.head(template, feature) else return about(template.own, feature)
      about(slots[source(head, feature)].values, feature)
    }),
    words: slots.flat_map(slot => slot.words),
    blanks: slots.flat_map(slot => slot.blanks),
  }
}

// Returns the position of the word's next neighbor.
fn next_neighbor(tokens: [Token], at: Size) -> Size? {
  for next in at + 1..tokens.size {
    if tokens[next].word is not none { return next }
    if not tokens[next].text.chars.all(c => c is ' ' | '\t') { return none }
  }

  none
}

// Returns the position of the last word that the line would replace, if it fits at `at`.
fn fit_of(course: RandomCourse, line: ChangeLine, tokens: [Token], at: Size) -> Size? {
  if not line.first.covers(try tokens[at].word) { return none }
  var last = at
  if line.second is some(second) {
    last = try next_neighbor(tokens, at)
    if not second.covers(try tokens[last].word) { return none }
  }

  sound = line.sound else return last
  if course.has_sound(try tokens[try next_neighbor(tokens, last)].word, sound) {
    last
  } else {
    none
  }
}

// Makes a pass over the sentence for each of the three kinds of line.
fn with_changes(course: RandomCourse, take filling: Filling) -> Filling {
  tokens = copy filling.tokens
  spells = course.change_lines.filter(line => line.second is none)
  merges = course.change_lines.filter(line => line.second is not none)
  var new_texts = Map<Size, Text>()
  for line in merges.filter(it => it.sound is not none)
      + merges.filter(it => it.sound is none)
      + spells {
    for at in 0..tokens.size {
      last = fit_of(course, line, tokens, at) else continue
      if new_texts.has(at) or new_texts.has(last) { continue }
      if line.sound is none and spells.any(it => fit_of(course, it, tokens, last) is not none) {
        continue
      }

      for replaced in at..=last { new_texts[replaced] = "" }
      new_texts[at] = line.spelling
      filling.changes.push(line.change)
    }
  }

  var drops_space = false
  for at, token in tokens {
    var text = new_texts.get(at) else token.text
    while drops_space and text.bytes.first() is some(' ' | '\t') { text = copy text[1..] }
    if text.is_empty() { continue }
    filling.text += text
    drops_space = new_texts.has(at) and (text.ends_with("'") or text.ends_with("’"))
  }

  filling
}

// The first model tries every combination of fillers, and keeps those that meet each line as
// written.
fn agreeing(course: RandomCourse, filler: Filler) -> List<Filling> {
  template = match filler {
    :word(word) => return word_fillings(course, word)
    :template(at) => course.templates[at]
  }

  var rows: List<List<Filling>> = [[]]
  for slot in template.slots {
    choices = slot.fillers.flat_map(inner => agreeing(course, inner))
    rows = rows.flat_map(row => choices.map(choice => row + [choice]))
  }

  for at, slot in template.slots {
    rows.retain(row => allows(slot.only, row[at].values))
    for feature, leader in slot.leaders {
      rows.retain(row => about(row[at].values, feature) == about(row[leader].values, feature))
    }
  }

  rows.map(row => judged(template, row, joined(course, template, row, (head, _) => head)))
}

// Notes whether a reader would see a word disagree. This only compares the values in one filling,
// and knows nothing of how the program decides that an agreement was forgotten.
fn judged(template: Template, row: [Filling], take whole: Filling) -> Filling {
  heads = template.heads.filter(head => not template.slots[head].is_alone)
  for at, slot in template.slots {
    if slot.is_alone { continue }
    for value in row[at].loose {
      if slot.leaders.get(value[..1]) is some(leader) {
        if not row[leader].values.has(value) { whole.has_clash = true }
      } else if whole.values.has(value) and heads.all(head => allows([value], row[head].values)) {
        whole.loose.push(value)
      } else {
        whole.has_clash = true
      }
    }
  }

  whole
}

// The second model fills the slots one by one, leaders first, so it also meets those that nothing
// fits.
fn attempts(
  course: RandomCourse,
  id: Size,
  demand: [Text],
  edit reached: Set<Size>,
) -> List<Filling> {
  reached.add(id)
  template = course.templates[id]
  var rows: List<List<Filling>> = [[]]
  for at in 0..template.slots.size {
    rows = rows.flat_map(row => {
      slot_attempts(course, id, at, demand, row, edit reached).map(choice => row + [choice])
    })
  }

  rows.map(row => joined(course, template, row, (head, feature) => template.origin(head, feature)))
}

fn whole_attempts(
  course: RandomCourse,
  id: Size,
  demand: [Text],
  edit reached: Set<Size>,
) -> List<Filling> {
  attempts(course, id, demand, edit reached).map(it => with_changes(course, it))
}

fn slot_attempts(
  course: RandomCourse,
  id: Size,
  at: Size,
  demand: [Text],
  row: [Filling],
  edit reached: Set<Size>,
) -> List<Filling> {
  template = course.templates[id]
  var needed = restrictions(course, template, at, demand) else panic("the demand was checked")
  for feature, _ in template.slots[at].leaders {
    value = about(row[template.origin(at, feature)].values, feature)
    if value.is_empty() { return [Filling { tokens: [Token { text: "[s{at}?]" }] }] }
    needed += value
  }

  choices = template.slots[at].fillers
    .filter(filler => fits(course, filler, needed))
    .flat_map(filler => match filler {
      :word(word) => word_fillings(course, word).filter(it => allows(needed, it.values))
      :template(inner) => attempts(course, inner, needed, edit reached)
    })

  if not choices.is_empty() { return choices }

  wanted = course.feature_names().map(feature => about(needed, feature).join("/"))
  why = if needed.is_empty() {
    "draws from an empty list"
  } else {
    "has nothing that is {wanted.filter(it => it != "").join(" ")}"
  }

  [
    Filling {
      tokens: [Token { text: "[s{at}?]" }],
      blanks: ["no fitting word: slot `s{at}` of `t{id}` {why}"],
    },
  ]
}

fn is_demanded(
  course: RandomCourse,
  template: Template,
  slot: Size,
  demand: [Text],
  feature: Str,
) -> Bool {
  course.head(template, feature) is some(head)
    and template.origin(head, feature) == slot
    and not about(demand, feature).is_empty()
}

// Returns the values that a slot may choose from, or none if a feature has none left.
fn restrictions(
  course: RandomCourse,
  template: Template,
  slot: Size,
  demand: [Text],
) -> List<Text>? {
  var allowed = List<Text>()
  for feature in course.feature_names() {
    var limits = List<List<Text>>()
    for at, other in template.slots {
      if template.origin(at, feature) == slot { limits.push(about(other.only, feature)) }
    }

    if is_demanded(course, template, slot, demand, feature) { limits.push(about(demand, feature)) }
    first = limits.first_where(limit => not limit.is_empty()) else continue
    values = first.filter(value => limits.all(limit => allows(limit, [value])))
    if values.is_empty() { return none }
    allowed += values
  }

  allowed
}

fn fits(course: RandomCourse, filler: Filler, demand: [Text]) -> Bool {
  template = match filler {
    :word(word) => return course.words[word].any(reading => allows(demand, reading.values))
    :template(at) => course.templates[at]
  }

  for at, slot in template.slots {
    if not course.feature_names()
        .any(feature => is_demanded(course, template, at, demand, feature)) {
      continue
    }

    needed = restrictions(course, template, at, demand) else return false
    if not slot.fillers.any(inner => fits(course, inner, needed)) { return false }
  }

  allows(demand, template.own)
}

// Returns every permitted route that starts with this one.
fn routes_from(course: RandomCourse, route: List<Size>) -> List<List<Size>> {
  var routes = List<List<Size>>()
  for at, lesson in course.lessons {
    if not route.has(at) and lesson.requirements.all(options => options.any(it => route.has(it))) {
      longer = route + [at]
      routes += [longer] + routes_from(course, longer)
    }
  }

  routes
}

// An empty form stands for any form of the word, or for a change of that name.
fn introduces(course: RandomCourse, route: [Size], word: Str, form: Str) -> Bool {
  if route.any(lesson => course.lessons[lesson].changes.any(it => it == word)) { return true }
  forms = course.words
    .flat_map(it => it)
    .filter(it => it.word == word and (form == "" or it.form == form))
  route.any(lesson => course.lessons[lesson].teaches.any(((taught, values)) => {
    taught == word and forms.any(it => allows(values, it.values))
  }))
}

// For each headline, the lines that could be its example.
type Expected { examples: Map<Text, Set<Text>> = Map() }

fn Expected.add(edit self, headline: Str, template: Size, filling: Filling) {
  label = if filling.text.has('[') { "incomplete sentence" } else { "sentence" }
  @examples.get_or_insert(headline, Set()).add("  {label} from `t{template}`: {filling.text}")
}

fn Expected.add_gaps(edit self, template: Size, fillings: [Filling]) {
  for filling in fillings {
    for headline in filling.blanks { @add(headline, template, filling) }
    for it in filling.words {
      if it.spelling is not none { continue }
      which = if it.form == "" { "" } else { " for {it.form}" }
      @add("missing form: `{it.word}` has no form{which}", template, filling)
    }
  }
}

fn routes_to(course: RandomCourse, lesson: Size) -> List<List<Size>> {
  routes_from(course, []).filter(route => route.last() == lesson)
}

fn Expected.add_untaught(
  edit self,
  course: RandomCourse,
  lesson: Size,
  template: Size,
  fillings: [Filling],
) {
  routes = routes_to(course, lesson)
  for it in course.words.flat_map(readings => readings) {
    headline = if not routes.all(route => introduces(course, route, it.word, "")) {
      "untaught word: lesson `l{lesson}` uses `{it.word}`"
    } else if not routes.all(route => introduces(course, route, it.word, it.form)) {
      "untaught form: lesson `l{lesson}` uses `{it.word}` as {it.form}"
    } else {
      continue
    }

    for filling in fillings {
      if filling.words.has(it) { @add(headline, template, filling) }
    }
  }

  for change in Set.of(fillings.flat_map(filling => filling.changes)) {
    if routes.all(route => introduces(course, route, change, "")) { continue }
    for filling in fillings {
      if filling.changes.has(change) {
        @add("untaught change: lesson `l{lesson}` uses `{change}`", template, filling)
      }
    }
  }
}

// A slot may leave a feature to the outer template if it gives the value of every head.
fn speaks_for_heads(course: RandomCourse, template: Template, slot: Size, feature: Str) -> Bool {
  course.head(template, feature) is some(first)
    and template.origin(first, feature) == slot
    and template.heads.all(head => {
      template.origin(head, feature) == slot
        or template.slots[head].is_alone
        or template.slots[head].fillers.all(filler => not course.all_have([filler], feature))
    })
}

fn Expected.add_unlinked(edit self, what: Str, features: [Text]) {
  if features.is_empty() { return }
  @examples["no agreement: {what} agree in {features.join(" and ")}"] = Set()
}

// Also returns the number of ways to fill the lessons' exercises.
fn expected_for(course: RandomCourse) -> (Expected, Int) {
  var expected = Expected {}, reached = Set<Size>(), ways = Map<Exercise, Int>()
  for at, lesson in course.lessons {
    if routes_to(course, at).is_empty() {
      expected.examples["no route: the prerequisites of lesson `l{at}` can never be met"] = Set()
    }

    for exercise in lesson.exercises {
      template = exercise.template
      fillings = whole_attempts(course, template, exercise.demand, edit reached)
      expected.add_gaps(template, fillings)
      expected.add_untaught(course, at, template, fillings)
      ways[exercise] = fillings.size
      expected.add_unlinked(
        "`t{template}` is an exercise, so nothing makes its head",
        course.feature_names().filter(feature => course.agrees_in(:template(template), feature)),
      )
    }
  }

  for id, template in course.templates {
    for at, slot in template.slots {
      expected.add_unlinked(
        "nothing makes slot `s{at}` of `t{id}`",
        course.feature_names().filter(feature => {
          course.is_loose(slot, feature) and not speaks_for_heads(course, template, at, feature)
        }),
      )
    }
  }

  for at in reverse 0..course.templates.size {
    if not reached.has(at) {
      expected.add_gaps(at, whole_attempts(course, at, [], edit reached))
    }
  }

  (expected, ways.values().sum())
}

// Returns an example's gaps and words. Each word has one "w", and each blank has one "?".
fn cost(example: Str) -> (Int, Int) {
  (example.count("["), example.count("w") + example.count("?"))
}

const feature_counts: List<Size> = [2, 2, 2, 2, 2, 2, 2, 2, 3, 4, 5, 8]

// Some mixes of lines are rare, so each seed gives several courses.
fn each_course(seed: u64) -> RandomCourse {
  at = each(0..feature_counts.size)
  RandomCourse(seed +% u64(at), feature_counts[at])
}

// The report names features in the order that the slot's fillers have them.
fn with_features_sorted(headline: Str) -> Text {
  (start, some(features)) = headline.cut_text(" agree in ") else return headline
  "{start} agree in {features.split_text(" and ").sorted().join(" and ")}"
}

test "the attempts with no blank are exactly the combinations that agree" (seed: u64) {
  set_time_limit(120s)
  generated = each_course(seed)
  var reached = Set<Size>()
  for exercise in generated.lessons.flat_map(lesson => lesson.exercises) {
    whole = whole_attempts(generated, exercise.template, exercise.demand, edit reached)
      .filter(it => it.blanks.is_empty())
    expect whole
      == sentences_of(generated, exercise).map(it => Filling { ..it, loose: [], has_clash: false })
  }
}

test "the report has just the model's problems, each with one of its best examples" (seed: u64) {
  set_time_limit(120s)
  generated = each_course(seed)
  (expected, ways) = expected_for(generated)
  course = Course.read(outline_of(generated.text))
  found = findings.check(course)
  expect found.ways == ways

  text = report.render(course, found)
  lines = text.lines()
  var headlines = List<Text>()
  for at, line in lines {
    if not line.starts_with("c:") { continue }
    headline = with_features_sorted(try line.cut(' ').1)
    headlines.push(headline)
    examples = expected.examples.get(headline) else continue
    if examples.is_empty() { continue }
    example = lines[at + 1]
    expect examples.has(example) and examples.all(other => cost(other) >= cost(example))

    // A route that's shown is permitted, leads to the lesson and misses the material.
    (_, some(shown)) = lines[at + 2].cut_text("but not on the route ") else continue
    route: List<Size> =
      shown.split_text(" > ").map(name => Size(name[1..].to_int() else panic("it's l1 or so")))
    names = headline.split('`').list()
    expect routes_from(generated, []).has(route) and "l{try route.last()}" == names[1]
    expect not introduces(generated, route, names[3], names[4].trim_prefix(" as "))
  }

  expect headlines.sorted() == expected.examples.keys().sorted()
}

fn report_on(generated: RandomCourse) -> Text {
  course = Course.read(outline_of(generated.text))
  report.render(course, findings.check(course))
}

// An untaught word, form or change. A change's rank is its position among the changes, counting
// from 1.
data Untaught { line: Int, template: Text, rank: Int }

test "problems go by line, and an exercise's changes come last and as declared" (seed: u64) {
  set_time_limit(120s)

  // The templates share their few changes, and each lesson has them all, in any order, on a few
  // lines.
  var rng = random.new(seed), generated = RandomCourse.deeply_nested(seed +% u64(each(0..4)))
  for lesson in 0..2 {
    var names = List.filled_by(generated.templates.size, at => "t{at}")
    rng.shuffle(edit names)
    generated.text += "lesson l{lesson}\n  teaches w{rng.below(5)} w{rng.below(5)}\n"
    for some_names in names.chunks(1 + rng.below(3)) {
      generated.text += "  exercise {some_names.join(" ")}\n"
    }
  }

  text = report_on(generated)
  lines = text.lines()
  var found = List<Untaught>()
  for at, line in lines {
    if not line.contains(": untaught ") { continue }
    material = try line.split('`').get(3)
    found.push(Untaught {
      line: try (try line.split(':').get(1)).to_int(),
      template: try lines[at + 1].split('`').get(1),
      rank: if line.contains("untaught change") { 1 + try material[1..].to_int() } else { 0 },
    })
  }

  expect found.map(it => it.line).is_sorted()
  for _, its in found.group_by(it => (it.line, it.template)) {
    expect its.map(it => it.rank).is_sorted()
  }
}

pub fn sentences_of(generated: RandomCourse, exercise: Exercise) -> List<Filling> {
  agreeing(generated, :template(exercise.template))
    .filter(it => allows(exercise.demand, it.values))
    .map(it => with_changes(generated, it))
}

// An unlinked word may match its own template by chance, and only clash further out. So it's enough
// that the report blames a slot of the template, or of one inside it.
fn is_blamed(generated: RandomCourse, text: Str, id: Size) -> Bool {
  text.contains("of `t{id}` agree in") or generated.templates[id].slots.any(slot => {
    slot.fillers.any(filler => filler is :template(inner) and is_blamed(generated, text, inner))
  })
}

test "no sentence disagrees unless the report says that an agreement is forgotten" (seed: u64) {
  set_time_limit(120s)
  generated = each_course(seed)
  text = report_on(generated)
  for id in 0..generated.templates.size {
    if agreeing(generated, :template(id)).any(it => it.has_clash) {
      expect is_blamed(generated, text, id)
    }
  }

  for exercise in generated.lessons.flat_map(lesson => lesson.exercises) {
    if sentences_of(generated, exercise).any(it => not it.loose.is_empty()) {
      expect text.contains("no agreement: `t{exercise.template}` is an exercise")
        or is_blamed(generated, text, exercise.template)
    }
  }
}

test "a course that passes has sentences, and shows no learner a gap or a new form" (seed: u64) {
  set_time_limit(120s)
  generated = each_course(seed)
  if not report_on(generated).starts_with("No problems") { return }
  for at, lesson in generated.lessons {
    routes = routes_to(generated, at)
    for exercise in lesson.exercises {
      sentences = sentences_of(generated, exercise)
      expect not routes.is_empty() and not sentences.is_empty()
      for it in Set.of(sentences.flat_map(sentence => sentence.words)) {
        expect it.spelling is not none
        expect routes.all(route => introduces(generated, route, it.word, it.form))
      }

      for change in Set.of(sentences.flat_map(sentence => sentence.changes)) {
        expect routes.all(route => introduces(generated, route, change, ""))
      }
    }
  }
}

test "just the changes that apply in nested templates are found, with their best examples" (
  seed: u64,
) {
  set_time_limit(120s)
  generated = RandomCourse.deeply_nested(seed +% u64(each(0..4)))
  grammar = Course.read(outline_of(generated.text)).grammar
  for id: TemplateId, template in grammar.templates {
    var reached = Set<Size>(), expanded = Set<TemplateId>()
    at = Size(try template.name[1..].to_int())
    fillings = whole_attempts(generated, at, [], edit reached)
    exercise = course.Exercise { template: id, demand: Pattern {} }
    found = find_uses(grammar, expand(grammar, exercise, edit expanded))
    for change: ChangeId, name in grammar.changes.names {
      examples = fillings.filter(it => it.changes.has(name)).map(it => it.text)
      expect found.cost_with(change).map(it => (it.gaps, it.words))
        == examples.map(it => cost(it)).min()
      if examples.is_empty() { continue }
      example = (try found.draft_with(change)).example(grammar, exercise)
      expect example is :sentence(text) | :sketch(text) and examples.has(text)
    }
  }
}

// For each text that a whole sentence has before its changes, the ways that it may be shown.
fn shown_by_written(generated: RandomCourse, exercise: Exercise) -> Map<Text, List<Text>> {
  var shown = Map<Text, List<Text>>()
  for it in sentences_of(generated, exercise) {
    if it.words.any(word => word.spelling is none) { continue }
    shown.get_or_insert(it.tokens.map(token => token.text).join(""), []).push(it.text)
  }

  shown
}

test "each block has as many of the model's sentences as it should, in order" (seed: u64) {
  set_time_limit(120s)
  generated = each_course(seed)
  var rng = random.new(seed), text = "\n"
  count = [1, 2, 3, 5, 10, 30, 100][rng.below(7)]
  each_block(Course.read(outline_of(generated.text)), count, piece => text.add(piece))
  blocks = text.split_text("\nc:").list()[1..].map(block => block.lines().map(line => copy line))

  var next = 0
  for at, lesson in generated.lessons {
    for exercise in lesson.exercises {
      expect blocks[next][0].ends_with(": lesson `l{at}`, exercise `t{exercise.template}`")
      lines = blocks[next][1..].map(line => copy line[2..])
      next += 1

      shown = shown_by_written(generated, exercise).values()
      expect lines == Set.of(lines).keys().sorted()
      expect lines.all(line => shown.any(texts => texts.has(line)))

      // A line stands for more than one sentence only if they read alike after their changes.
      stood_for = shown.count(texts => texts.any(it => lines.has(it)))
      expect lines.size <= min(count, shown.size) <= stood_for
    }
  }

  expect next == blocks.size
}

test "enough sentences are listed where many ways are spelled alike" (seed: u64) {
  set_time_limit(120s)
  generated = RandomCourse.spelled_alike(seed +% u64(each(0..4)))
  grammar = Course.read(outline_of(generated.text)).grammar
  for id: TemplateId, template in grammar.templates {
    var reached = Set<TemplateId>()
    at = Size(try template.name[1..].to_int())
    all = shown_by_written(generated, Exercise { template: at, demand: [] })
    exercise = course.Exercise { template: id, demand: Pattern {} }
    expansion = expand(grammar, exercise, edit reached)
    for wanted in [1, 2, 3, all.size - 1, all.size, all.size + 1] {
      count = wanted.clamp(1, 100)
      var selection = Selection.new(grammar, exercise, count)
      list_sentences(grammar, expansion, edit selection)
      listed = selection.lines()
      expect listed.size == min(count, all.size) and listed.all(text => all.has(text))
    }
  }
}

test "a line of a change is refused just where the model refuses it" (seed: u64) {
  generated = each_course(seed)
  if generated.sounds.is_empty() { return }
  var rng = random.new(seed)
  line = generated.random_line(edit rng, "extra")
  text = "{generated.text}change extra\n{line.written()}"
  refusal = mistake_in(() => Course.read(outline_of(text)))
  expect if generated.refuses(line) {
    refusal.starts_with("{text.count("\n")}: ")
  } else {
    refusal == "no mistake"
  }
}

// The tests above would pass on courses that never use a rule, so this one watches the generator.
test "random courses have every kind of problem, and pass with every kind of line" {
  set_time_limit(120s)
  var seen = Map<Text, Int>()
  for seed in 0..1000 {
    generated = RandomCourse(u64(seed))
    text = report_on(generated)
    for kind in problem_kinds {
      if text.contains(kind) { seen.increment(kind) }
    }

    if not text.starts_with("No problems") { continue }
    for (kind, is_used) in uses_of_lines(generated) {
      if is_used { seen.increment(kind) }
    }
  }

  kinds = problem_kinds + uses_of_lines(RandomCourse(0)).map(((kind, _)) => kind)
  expect kinds.filter(kind => (seen.get(kind) else 0) < 5) == []
}

test "random courses with many features pass, and have slots that nothing fits in all of them" {
  set_time_limit(120s)
  reports = List.filled_by(200, seed => report_on(RandomCourse(u64(seed), 8)))
  needs = reports.flat_map(text => text.lines().filter_map(line => {
    (try line.cut_text("has nothing that is ").1).words().count()
  }))

  expect reports.count(text => text.starts_with("No problems")) >= 5
  expect needs.count(features => features == 8) >= 5
}

const problem_kinds: List<Text> = [
  "nothing makes slot",
  "is an exercise",
  "has nothing that is",
  "an empty list",
  "missing form",
  "no route",
  "untaught word",
  "untaught form",
  "untaught change",
  "not on the route",
]

fn uses_of_lines(generated: RandomCourse) -> List<(Text, Bool)> {
  slots = generated.templates.flat_map(template => template.slots)
  agreeing_slots = slots.filter(slot => slot.fillers.any(it => generated.agrees_in(it, "a")))
  used = generated.lessons
    .flat_map(lesson => lesson.exercises)
    .flat_map(exercise => sentences_of(generated, exercise))
    .flat_map(sentence => sentence.changes)
  applied = generated.change_lines.filter(line => used.has(line.change))
  [
    ("a class's agreement", agreeing_slots.any(slot => slot.leaders.has("a"))),
    ("alone", agreeing_slots.any(slot => slot.is_alone)),
    ("only on a follower", slots.any(slot => not slot.only.is_empty() and slot.leaders.size > 0)),
    ("a list", slots.any(slot => slot.sources.has('g'))),
    ("a nested template", slots.any(slot => slot.sources.has('t'))),
    ("a filler without a feature", slots.any(slot => not generated.all_have(slot.fillers, "a"))),
    ("two heads", generated.templates.any(template => template.heads.size > 1)),
    ("own values", generated.templates.any(template => not template.own.is_empty())),
    ("two exercises", generated.lessons.any(lesson => Set.of(lesson.exercises).size > 1)),
    ("a new spelling", applied.any(line => line.second is none)),
    ("a plain merge", applied.any(line => line.sound is none)),
    ("two `agrees` lines", has_two_lines(generated, "agrees")),
    ("two `head` lines", has_two_lines(generated, "head")),
    ("two `alone` lines", has_two_lines(generated, "alone")),
  ]
}

fn has_two_lines(generated: RandomCourse, keyword: Str) -> Bool {
  declarations = generated.text.replace("\n  ", "|")
  declarations.lines().any(it => it.count("|{keyword} ") > 1)
}
