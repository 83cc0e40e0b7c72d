// Words the findings for the person who wrote the course.
import ./course { Course }
import ./features { Feature }
import ./findings { Fault, Findings, Witness }
import ./forest { Site }
import ./grammar { Grammar }
import ./report_order { in_order }

// Lists the findings, and then sums them up.
pub fn render(course: Course, found: Findings) -> Text {
  var text = "", reasons = Map<(Size, List<Size>), Text>()
  for problem in in_order(found) {
    text.add("{problem.finding.place}: {headline(course, problem.fault)}\n")
    if problem.finding.witness is some(witness) {
      text.add("  {witness_line(course.grammar, witness)}\n")
    }

    if problem.fault is :untaught(lesson, material) {
      // A lesson often lacks much that's taught together, and its route is only found once for
      // that.
      teachers = course.teachers(material)
      reason =
        reasons.get_or_insert_by((lesson, teachers), () => why_untaught(course, lesson, teachers))
      text.add("  {reason}\n")
    }
  }

  text + summary(course, found)
}

fn headline(course: Course, fault: Fault) -> Text {
  grammar = course.grammar
  match fault {
    :unlinked_slot(site, features) => "no agreement: nothing makes {slot_name(grammar, site)} agree in {feature_names(grammar, features)}"
    :unlinked_exercise(id) => {
      template = grammar.templates[id]
      features = feature_names(grammar, template.agrees)
      "no agreement: `{template.name}` is an exercise, so nothing makes its head agree in {features}"
    }
    :no_fit(site, needed) if needed.values.is_empty() =>
      "no fitting word: {slot_name(grammar, site)} draws from an empty list"
    :no_fit(site, needed) => "no fitting word: {slot_name(grammar, site)} has nothing that is {grammar.features.describe(needed.values)}"
    :missing_form(id, form) => {
      word = grammar.lexicon.words[id]
      values = grammar.features.describe(word.forms[form].values)
      "missing form: `{word.name}` has no form{if values.is_empty() { "" } else { " for {values}" }}"
    }
    :no_route(lesson) =>
      "no route: the prerequisites of lesson `{course.lessons[lesson].name}` can never be met"
    :untaught(lesson, :word(id)) => "untaught word: lesson `{course.lessons[lesson].name}` uses `{grammar.lexicon.words[id].name}`"
    :untaught(lesson, :form(id, form)) => {
      word = grammar.lexicon.words[id]
      values = grammar.features.describe(word.forms[form].values)
      "untaught form: lesson `{course.lessons[lesson].name}` uses `{word.name}` as {values}"
    }
    :untaught(lesson, :change(id)) =>
      "untaught change: lesson `{course.lessons[lesson].name}` uses `{grammar.changes.names[id]}`"
  }
}

// A route is only worth showing if there's a teacher among the prerequisites for it to go around.
fn why_untaught(course: Course, lesson: Size, teachers: [Size]) -> Text {
  if teachers.is_empty() { return "no lesson teaches it" }

  taught_in = "taught in {teachers.map(at => "`{course.lessons[at].name}`").join(", ")}"
  ancestors = course.routes.ancestors(lesson)
  if not teachers.any(teacher => ancestors.has(teacher)) {
    return "{taught_in}, which this lesson doesn't require"
  }

  route = course.routes.route_around(teachers, lesson).map(at => course.lessons[at].name)
  "{taught_in}, but not on the route {route.join(" > ")}"
}

fn slot_name(grammar: Grammar, site: Site) -> Text {
  template = grammar.templates[site.template]
  "slot `{template.slots[site.slot].name}` of `{template.name}`"
}

fn feature_names(grammar: Grammar, features: [Feature]) -> Text {
  features.map(feature => grammar.features.name(feature)).join(" and ")
}

fn witness_line(grammar: Grammar, witness: Witness) -> Text {
  name = grammar.templates[witness.template].name
  match witness.example {
    some(:sentence(text)) => "sentence from `{name}`: {text}"
    some(:sketch(text)) => "incomplete sentence from `{name}`: {text}"
    none => "the sentence from `{name}` is too long to show"
  }
}

fn summary(course: Course, found: Findings) -> Text {
  if not found.by_fault.is_empty() {
    return "{found.by_fault.size.with_noun("problem", "problems")}.\n"
  }

  ways = match found.way_count {
    some(1) => "1 way"
    some(count) => "{count.with_commas()} ways"
    none => "more than {Int.max_value().with_commas()} ways"
  }

  "No problems in {course.lessons.size.with_noun("lesson", "lessons")}, with {ways} to fill the exercises.\n"
}
