// Checks a course, and gives each fault that it finds the best example that can be built.
import ./agreement
import ./course { Course, Exercise, Material }
import ./drafts { Example }
import ./features { Feature, Pattern }
import ./forest { Cost, Expansion, Leaf, Site }
import ./grammar { Grammar, TemplateId }
import ./lexicon { WordId }
import ./outline { Place }
import ./propagation { expand }
import ./syllabus { Syllabus }

pub type Fault =
  | unlinked_slot(Site, List<Feature>)
  // Its head has to agree, and there's no outer template to link it.
  | unlinked_exercise(TemplateId)
  | no_fit(Site, needed: Pattern)
  | missing_form(WordId, form: Size)
  | no_route(lesson: Size)
  | untaught(lesson: Size, Material)

// The example is none if it's too long to show.
pub data Witness { template: TemplateId, cost: Cost, example: Example? }

pub data Finding { place: Place, witness: Witness? }

pub type Findings {
  pub readonly by_fault: Map<Fault, Finding> = Map(),
  // How many ways there are to fill the lessons' exercises, or none if that's more than an Int
  // holds.
  pub readonly ways: Int? = 0,
}

pub fn check(course: Course) -> Findings {
  grammar = course.grammar
  var findings = Findings {}
  findings.check_links(grammar)

  // All material is taught on every route to such a lesson, but only because there are none.
  for at, lesson in course.lessons {
    if not course.routes.can_reach(at) { findings.add(:no_route(at), lesson.place) }
  }

  var reached = Set<TemplateId>(), syllabus = Syllabus.new(course)
  for exercise, users in uses_by_exercise(course) {
    template = grammar.templates[exercise.template]
    if not template.agrees.is_empty() {
      findings.add(:unlinked_exercise(exercise.template), template.place)
    }

    expansion = expand(grammar, exercise, edit reached)
    findings.ways = sum(findings.ways, expansion.ways())
    findings.check_fillers(grammar, exercise, expansion)
    findings.check_taught(course, edit syllabus, exercise, expansion, users)
  }

  // A template that no lesson reaches is checked by itself. The outermost go first, so that a
  // nested one is only asked for the forms that its uses need.
  for at in reverse 0..grammar.templates.size {
    exercise = Exercise { template: TemplateId.at(grammar.templates, at), demand: Pattern {} }
    if reached.has(exercise.template) { continue }
    findings.check_fillers(grammar, exercise, expand(grammar, exercise, edit reached))
  }

  findings
}

fn sum(a: Int?, b: Int?) -> Int? { (try a).checked_add(try b) }

// Returns the lessons that use each exercise, with the lines where they do.
fn uses_by_exercise(course: Course) -> Map<Exercise, List<(Size, Place)>> {
  var uses_of = Map<Exercise, List<(Size, Place)>>()
  for at, lesson in course.lessons {
    for assignment in lesson.assignments {
      uses_of.get_or_insert(assignment.exercise, []).push((at, assignment.place))
    }
  }

  uses_of
}

fn Findings.check_links(edit self, grammar: Grammar) {
  for id: TemplateId, template in grammar.templates {
    for at in 0..template.slots.size {
      features = agreement.forgotten(grammar, template, at)
      if features.is_empty() { continue }
      @add(:unlinked_slot(Site { template: id, slot: at }, features), template.place)
    }
  }
}

fn Findings.check_fillers(edit self, grammar: Grammar, exercise: Exercise, expansion: Expansion) {
  for (leaf, cost) in expansion.leaves() {
    (fault, place) = grammar_fault(grammar, leaf) else continue
    @offer(fault, place, cost, () => witness(grammar, exercise, expansion, leaf, cost))
  }
}

fn grammar_fault(grammar: Grammar, leaf: Leaf) -> (Fault, Place)? {
  match leaf {
    :no_fit(site, needed) => (:no_fit(site, needed), grammar.templates[site.template].place)
    :word(id, reading) => {
      word = grammar.lexicon.words[id]
      if word.form_of(reading).spelling is not none { return none }
      (:missing_form(id, word.readings[reading].form), word.place)
    }
    :skipped => none  // The slot that it follows is reported.
  }
}

fn Findings.check_taught(
  edit self,
  course: Course,
  edit syllabus: Syllabus,
  exercise: Exercise,
  expansion: Expansion,
  users: [(Size, Place)],
) {
  for (leaf, cost) in expansion.leaves() {
    :word(word, reading) = leaf else continue
    form = course.grammar.lexicon.words[word].readings[reading].form
    for (lesson, place) in users {
      material = syllabus.untaught(lesson, word, form) else continue
      @offer(:untaught(lesson, material), place, cost, () => {
        witness(course.grammar, exercise, expansion, leaf, cost)
      })
    }
  }
}

fn witness(
  grammar: Grammar,
  exercise: Exercise,
  expansion: Expansion,
  leaf: Leaf,
  cost: Cost,
) -> Witness {
  example = expansion.draft_with(leaf).map(draft => draft.example(grammar, exercise))
  Witness { template: exercise.template, cost, example }
}

fn Findings.add(edit self, fault: Fault, place: Place) {
  @by_fault[fault] = Finding { place, witness: none }
}

// Records the fault, unless it already has an example that costs no more.
fn Findings.offer(edit self, fault: Fault, place: Place, cost: Cost, build: fn() -> Witness) {
  if @by_fault.get(fault)?.witness is some(known) and known.cost <= cost { return }
  @by_fault[fault] = Finding { place, witness: build() }
}
