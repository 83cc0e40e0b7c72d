// Compares the report on a random course with the slow models.
import ./helpers { outline_of }
import ./model
import ./random_courses { RandomCourse, each_course }
import ./report

fn report_on(generated: RandomCourse) -> Text {
  course = Course.read(outline_of(generated.text))
  report.render(course, check(course))
}

// The report names features in the order that the slot's fillers have them.
fn with_features_sorted(headline: Str) -> Text {
  (start, some(features)) = headline.cut_text(" agree in ") else return headline
  "{start} agree in {features.split_text(" and ").sorted().join(" and ")}"
}

test "the report has just the model's problems, each with one of its best examples" (seed: u64) {
  set_time_limit(120s)
  generated = each_course(seed)
  (expected, ways) = model.expected_for(generated)
  course = Course.read(outline_of(generated.text))
  found = check(course)
  expect found.way_count == ways

  text = report.render(course, found)
  lines = text.lines()
  var headlines = List<Text>()
  for at, line in lines {
    if not line.starts_with("c:") { continue }
    headline = with_features_sorted(try line.cut(' ').1)
    headlines.push(headline)
    examples = expected.examples.get(headline) else continue
    if examples.is_empty() { continue }
    example = lines[at + 1]
    expect examples.has(example) and examples.all(other => model.cost(other) >= model.cost(example))

    // A route that's shown is permitted, leads to the lesson and misses the material.
    (_, some(shown)) = lines[at + 2].cut_text("but not on the route ") else continue
    route: List<Size> =
      shown.split_text(" > ").map(name => Size(name[1..].to_int() else panic("it's l1 or so")))
    names = headline.split('`').list()
    expect model.routes_from(generated, []).has(route) and "l{try route.last()}" == names[1]
    expect not model.introduces(generated, route, names[3], names[4].trim_prefix(" as "))
  }

  expect headlines.sorted() == expected.examples.keys().sorted()
}

// An unlinked word may match its own template by chance, and only clash further out. So it's enough
// that the report blames a slot of the template, or of one inside it.
fn is_blamed(generated: RandomCourse, text: Str, id: Size) -> Bool {
  text.contains("of `t{id}` agree in") or generated.templates[id].slots.any(slot => {
    slot.fillers.any(filler => filler is :template(inner) and is_blamed(generated, text, inner))
  })
}

test "no sentence disagrees unless the report says that an agreement is forgotten" (seed: u64) {
  set_time_limit(120s)
  generated = each_course(seed)
  text = report_on(generated)
  for id in 0..generated.templates.size {
    if model.agreeing(generated, :template(id)).any(it => it.has_clash) {
      expect is_blamed(generated, text, id)
    }
  }

  for exercise in generated.lessons.flat_map(lesson => lesson.exercises) {
    if model.sentences_of(generated, exercise).any(it => not it.loose.is_empty()) {
      expect text.contains("no agreement: `t{exercise.template}` is an exercise")
        or is_blamed(generated, text, exercise.template)
    }
  }
}

test "a course that passes has sentences, and shows no learner a gap or a new form" (seed: u64) {
  set_time_limit(120s)
  generated = each_course(seed)
  if not report_on(generated).starts_with("No problems") { return }
  for at, lesson in generated.lessons {
    routes = model.routes_to(generated, at)
    for exercise in lesson.exercises {
      sentences = model.sentences_of(generated, exercise)
      expect not routes.is_empty() and not sentences.is_empty()
      for it in Set.of(sentences.flat_map(sentence => sentence.words)) {
        expect it.spelling is not none
        expect routes.all(route => model.introduces(generated, route, it.word, it.form))
      }

      for change in Set.of(sentences.flat_map(sentence => sentence.changes)) {
        expect routes.all(route => model.introduces(generated, route, change, ""))
      }
    }
  }
}

// The tests above would pass on courses that never use a rule, so this one watches the generator.
test "random courses have every kind of problem, and pass with every kind of line" {
  set_time_limit(120s)
  var seen = Map<Text, Int>()
  for seed in 0..1000 {
    generated = RandomCourse(u64(seed))
    text = report_on(generated)
    for kind in problem_kinds {
      if text.contains(kind) { seen.increment(kind) }
    }

    if not text.starts_with("No problems") { continue }
    for (kind, is_used) in kinds_of_line(generated) {
      if is_used { seen.increment(kind) }
    }
  }

  kinds = problem_kinds + kinds_of_line(RandomCourse(0)).map(((kind, _)) => kind)
  expect kinds.filter(kind => (seen.get(kind) else 0) < 5) == []
}

test "random courses with many features pass, and have slots that nothing fits in all of them" {
  set_time_limit(120s)
  reports = List.filled_by(200, seed => report_on(RandomCourse(u64(seed), 8)))
  needs = reports.flat_map(text => text.lines().filter_map(line => {
    (try line.cut_text("has nothing that is ").1).words().count()
  }))

  expect reports.count(text => text.starts_with("No problems")) >= 5
  expect needs.count(features => features == 8) >= 5
}

const problem_kinds: List<Text> = [
  "nothing makes slot",
  "is an exercise",
  "has nothing that is",
  "an empty list",
  "missing form",
  "no route",
  "untaught word",
  "untaught form",
  "untaught change",
  "not on the route",
]

fn kinds_of_line(generated: RandomCourse) -> List<(Text, Bool)> {
  slots = generated.templates.flat_map(template => template.slots)
  agreeing_slots = slots.filter(slot => slot.fillers.any(it => generated.agrees_in(it, "a")))
  used = generated.lessons
    .flat_map(lesson => lesson.exercises)
    .flat_map(exercise => model.sentences_of(generated, exercise))
    .flat_map(sentence => sentence.changes)
  applied = generated.change_lines.filter(line => used.has(line.change))
  [
    ("a class's agreement", agreeing_slots.any(slot => slot.leaders.has("a"))),
    ("alone", agreeing_slots.any(slot => slot.is_alone)),
    ("only on a follower", slots.any(slot => not slot.only.is_empty() and slot.leaders.size > 0)),
    ("a list", slots.any(slot => slot.sources.has('g'))),
    ("a nested template", slots.any(slot => slot.sources.has('t'))),
    ("a filler without a feature", slots.any(slot => not generated.all_have(slot.fillers, "a"))),
    ("two heads", generated.templates.any(template => template.heads.size > 1)),
    ("own values", generated.templates.any(template => not template.own.is_empty())),
    ("two exercises", generated.lessons.any(lesson => Set.of(lesson.exercises).size > 1)),
    ("a new spelling", applied.any(line => line.second is none)),
    ("a plain merge", applied.any(line => line.sound is none)),
    ("two `agrees` lines", has_two_lines(generated, "agrees")),
    ("two `head` lines", has_two_lines(generated, "head")),
    ("two `alone` lines", has_two_lines(generated, "alone")),
  ]
}

fn has_two_lines(generated: RandomCourse, keyword: Str) -> Bool {
  declarations = generated.text.replace("\n  ", "|")
  declarations.lines().any(it => it.count("|{keyword} ") > 1)
}
