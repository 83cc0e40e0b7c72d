// Checks a course, and gives each fault that it finds the best example that can be built.
part proofs/findings

import ./agreement { is_all_linked, is_linked, linked_fillings_agree }
import ./changes { ChangeId }
import ./course { Course, Exercise, Material }
import ./drafts { Example, Fill }
import ./features { Feature, Pattern }
import ./fillings {
  agrees, has_word, is_filling, is_spelled, is_valid, owes, reading_of, spelling_of,
}
import ./forest { Cost, Expansion, Leaf, Site }
import ./grammar { Grammar, TemplateId }
import ./lexicon { WordId }
import ./neighbors { AppliedChanges, find_applied_changes }
import ./outline { Place }
import ./propagation { expand }
import ./syllabus { Syllabus }

pub type Fault =
  | unlinked_slot(Site, List<Feature>)
  // Its head has to agree, and there's no outer template to link it.
  | unlinked_exercise(TemplateId)
  | no_fit(Site, needed: Pattern)
  | missing_form(WordId, form: Size)
  | no_route(lesson: Size)
  | untaught(lesson: Size, Material)

// The example is none if it's too long to show.
pub data Witness { template: TemplateId, cost: Cost, example: Example? }

pub data Finding {
  place: Place,
  witness: Witness?,
  found_at: Size,  // how many other faults had been found when this one first was
}

// An `exercise` line, and the lesson that it's in.
data ExerciseLine { lesson: Size, place: Place }

// A change that the lesson of this line hasn't been taught.
data UntaughtChange { change: ChangeId, line: ExerciseLine }

pub type Findings {
  pub readonly by_fault: Map<Fault, Finding> = Map(),
  // How many ways there are to fill the lessons' exercises, or none if that's more than an Int
  // holds.
  pub readonly way_count: Int? = 0,
}

// Says that a learner can be shown this filling in this lesson.
spec fn is_fit_to_show(course: Course, lesson: Size, fill: Fill) -> Bool {
  grammar = course.grammar
  agrees(grammar, fill)
    and (every feature: Feature { not owes(grammar, fill, feature) })
    and is_spelled(grammar, fill)
    and every word: WordId {
      every at: Size {
        if has_word(fill, word, at) {
          reading_of(grammar, word, at) is some(reading)
            and course.is_taught(lesson, :form(word, reading.form))
        }
      }
    }
}

// Says that the findings have what's wrong with using this reading of a word in this lesson.
spec fn Findings.account_for(self, course: Course, lesson: Size, word: WordId, at: Size) -> Bool {
  @account_for_spelling(course.grammar, word, at)
    and @account_for_teaching(course, lesson, word, at)
}

spec fn Findings.account_for_spelling(self, grammar: Grammar, word: WordId, at: Size) -> Bool {
  reading_of(grammar, word, at) is some(reading)
    and (spelling_of(grammar, word, at) is not none
      or @by_fault.has(:missing_form(word, reading.form)))
}

spec fn Findings.account_for_teaching(
  self,
  course: Course,
  lesson: Size,
  word: WordId,
  at: Size,
) -> Bool {
  reading_of(course.grammar, word, at) is some(reading)
    and (course.is_taught(lesson, :form(word, reading.form))
      or @by_fault.has(:untaught(lesson, :form(word, reading.form)))
      or @by_fault.has(:untaught(lesson, :word(word))))
}

spec fn Findings.account_for_fit(self, leaf: Leaf) -> Bool {
  :no_fit(site, needed) = leaf else return true
  @by_fault.has(:no_fit(site, needed))
}

spec fn Findings.cover(self, course: Course, lesson: Size, exercise: Exercise) -> Bool {
  every fill: Fill {
    every word: WordId {
      every at: Size {
        if is_filling(course.grammar, exercise, fill) and has_word(fill, word, at) {
          @account_for(course, lesson, word, at)
        }
      }
    }
  }
}

// This says nothing about forgotten agreements, or slots with no fitting word.
spec fn Findings.are_true(self, course: Course) -> Bool {
  every fault, _ in @by_fault { is_true(course, fault) }
}

spec fn is_true(course: Course, fault: Fault) -> Bool {
  match fault {
    :untaught(lesson, material) => not course.is_taught(lesson, material)
    :missing_form(id, at) => course.grammar.lexicon.words.get(Int(id)) is some(word)
      and word.forms.get(at) is some(form)
      and form.spelling is none
    :no_route(lesson) => not has_route(course, lesson)
    :unlinked_slot(_, _) | :unlinked_exercise(_) | :no_fit(_, _) => true
  }
}

spec fn has_route(course: Course, lesson: Size) -> Bool {
  any route: List<Size> { course.routes.permits(route, lesson) }
}

pub fn check(course: Course) -> Findings {
  // In a course that passes, each lesson has a route, and every way of filling its exercises agrees
  // and uses only forms that are written down and taught.
  claim if result.by_fault.is_empty() {
    every at, lesson in course.lessons {
      has_route(course, at) and every assignment in lesson.assignments {
        every fill: Fill {
          if is_filling(course.grammar, assignment.exercise, fill) {
            is_fit_to_show(course, at, fill)
          }
        }
      }
    }
  }

  // One problem never hides a missing or untaught form.
  claim every at, lesson in course.lessons {
    every assignment in lesson.assignments { result.cover(course, at, assignment.exercise) }
  }

  // What's reported as missing, untaught or without a route really is.
  claim result.are_true(course)

  // The order of these checks shows in the report, among the problems on one line.
  var findings = Findings {}
  findings.check_links(course)
  findings.check_routes(course)
  spec linked = findings

  var reached = Set<TemplateId>(), syllabus = Syllabus.new(course)
  lines_of = lines_by_exercise(course)
  for exercise, lines in lines_of {
    invariant identical(syllabus.course, course) and findings.build_on(linked, course)
    invariant every done, its_lines in lines_of {
      _rest.has(done) or findings.settle(course, done, its_lines)
    }

    spec before = findings
    findings.check_exercise(course, edit syllabus, edit reached, exercise, lines)
    proof stay_settled(course, before, findings)
  }

  spec used = findings
  findings.check_unused(course, edit reached)
  proof stay_settled(course, used, findings)
  proof settled_course_is_sound(course, findings, lines_of)
  findings
}

// All material is taught on every route to a lesson with no route, but only because there are none.
fn Findings.check_routes(edit self, course: Course) {
  claim @build_on(old self, course)
  claim every at in 0..course.lessons.size { has_route(course, at) or @by_fault.has(:no_route(at)) }

  for at, lesson in course.lessons {
    if not course.routes.can_reach(at) { @add(:no_route(at), lesson.place) }
  }
}

fn Findings.check_exercise(
  edit self,
  course: Course,
  edit syllabus: Syllabus,
  edit reached: Set<TemplateId>,
  exercise: Exercise,
  lines: [ExerciseLine],
) {
  proved require identical(syllabus.course, course)
  claim identical(syllabus.course, course) and @build_on(old self, course)
  claim @settle(course, exercise, lines)

  template = course.grammar.templates[exercise.template]
  if not template.agrees.is_empty() { @add(:unlinked_exercise(exercise.template), template.place) }

  expansion = expand(course.grammar, exercise)
  reached.add_all(expansion.templates())
  @way_count = sum(@way_count, expansion.way_count())
  @check_fillers(course, exercise, expansion)
  @check_taught(course, edit syllabus, exercise, expansion, lines)
  @check_changes(course, edit syllabus, exercise, expansion, lines)
}

// A template that no lesson reaches is checked by itself. The outermost go first, so that a nested
// one is only asked for the forms that its uses need.
fn Findings.check_unused(edit self, course: Course, edit reached: Set<TemplateId>) {
  claim @build_on(old self, course)

  grammar = course.grammar
  for at in reverse 0..grammar.templates.size {
    exercise = Exercise { template: TemplateId.at(grammar.templates, at), demand: Pattern {} }
    if reached.has(exercise.template) { continue }
    expansion = expand(grammar, exercise)
    reached.add_all(expansion.templates())
    @check_fillers(course, exercise, expansion)
  }
}

fn sum(a: Int?, b: Int?) -> Int? { (try a).checked_add(try b) }

// Returns the lines that assign each exercise.
fn lines_by_exercise(course: Course) -> Map<Exercise, List<ExerciseLine>> {
  claim every at, lesson in course.lessons {
    every assignment in lesson.assignments { is_listed(result, assignment.exercise, at) }
  }

  var lines_of = Map<Exercise, List<ExerciseLine>>()
  for at, lesson in course.lessons {
    invariant every done, its in course.lessons[..at] {
      every assignment in its.assignments { is_listed(lines_of, assignment.exercise, done) }
    }

    for index, assignment in lesson.assignments {
      invariant every done, its in course.lessons[..at] {
        every earlier in its.assignments { is_listed(lines_of, earlier.exercise, done) }
      }

      invariant every earlier in lesson.assignments[..index] {
        is_listed(lines_of, earlier.exercise, at)
      }

      line = ExerciseLine { lesson: at, place: assignment.place }
      lines_of.get_or_insert(assignment.exercise, []).push(line)
    }
  }

  lines_of
}

fn Findings.check_links(edit self, course: Course) {
  claim @build_on(old self, course)
  claim if @by_fault.is_empty() { is_all_linked(course.grammar) }

  grammar = course.grammar
  for id: TemplateId, template in grammar.templates {
    for at in 0..template.slots.size {
      invariant @build_on(old self, course)
      invariant if @by_fault.is_empty() {
        (every done in grammar.templates[..Int(id)] {
          every slot in 0..done.slots.size { is_linked(grammar, done, slot) }
        }) and every slot in 0..at { is_linked(grammar, template, slot) }
      }

      features = agreement.forgotten(grammar, template, at)
      if features.is_empty() { continue }
      @add(:unlinked_slot(Site { template: id, slot: at }, features), template.place)
    }
  }
}

fn Findings.check_fillers(edit self, course: Course, exercise: Exercise, expansion: Expansion) {
  proved require expansion.uses_every_leaf()
  claim @build_on(old self, course)
  claim every word: WordId {
    every at: Size {
      if expansion.has(:word(word, at)) { @account_for_spelling(course.grammar, word, at) }
    }
  }

  // Each slot that the search marks as having no fitting word is reported.
  claim every leaf: Leaf {
    if expansion.has(leaf) { @account_for_fit(leaf) }
  }

  grammar = course.grammar
  leaves = expansion.leaves()
  for index, (leaf, cost) in leaves {
    invariant every (done, _) in leaves[..index] { @account_for_fit(done) }
    invariant every (done, _) in leaves[..index] {
      if done is :word(word, at) { @account_for_spelling(grammar, word, at) }
    }

    (fault, place) = grammar_fault(grammar, leaf) else continue
    @offer(fault, place, cost, () => witness(grammar, exercise, expansion, leaf, cost))
  }
}

fn grammar_fault(grammar: Grammar, leaf: Leaf) -> (Fault, Place)? {
  match leaf {
    :no_fit(site, needed) => (:no_fit(site, needed), grammar.templates[site.template].place)
    :word(id, reading) => {
      word = grammar.lexicon.words[id]
      if word.form_of(reading).spelling is not none { return none }
      (:missing_form(id, word.readings[reading].form), word.place)
    }
    :skipped => none  // The slot that it follows is reported.
  }
}

fn Findings.check_taught(
  edit self,
  course: Course,
  edit syllabus: Syllabus,
  exercise: Exercise,
  expansion: Expansion,
  lines: [ExerciseLine],
) {
  proved require identical(syllabus.course, course) and expansion.uses_every_leaf()
  claim identical(syllabus.course, course) and @build_on(old self, course)
  claim every word: WordId {
    every at: Size {
      if expansion.has(:word(word, at)) {
        every line in lines { @account_for_teaching(course, line.lesson, word, at) }
      }
    }
  }

  leaves = expansion.leaves()
  for index, (leaf, cost) in leaves {
    invariant identical(syllabus.course, course) and @build_on(old self, course)
    invariant every (done, _) in leaves[..index] {
      if done is :word(its_word, at) {
        every line in lines { @account_for_teaching(course, line.lesson, its_word, at) }
      }
    }

    :word(word, reading) = leaf else continue
    form = course.grammar.lexicon.words[word].readings[reading].form
    spec before = self
    for position, line in lines {
      invariant identical(syllabus.course, course) and @build_on(before, course)
      invariant every done in lines[..position] {
        @account_for_teaching(course, done.lesson, word, reading)
      }

      material = syllabus.untaught(line.lesson, word, form) else continue
      @offer(:untaught(line.lesson, material), line.place, cost, () => {
        witness(course.grammar, exercise, expansion, leaf, cost)
      })
    }
  }
}

fn Findings.check_changes(
  edit self,
  course: Course,
  edit syllabus: Syllabus,
  exercise: Exercise,
  expansion: Expansion,
  lines: [ExerciseLine],
) {
  proved require identical(syllabus.course, course)
  claim identical(syllabus.course, course) and @build_on(old self, course)

  // Each change that the search finds is reported for each lesson that lacks it.
  claim every change: ChangeId, _ in course.grammar.changes.names {
    every line in lines {
      course.is_taught(line.lesson, :change(change))
        or find_applied_changes(course.grammar, expansion).cost_with(change) is none
        or @by_fault.has(:untaught(line.lesson, :change(change)))
    }
  }

  // Changes are only searched for if some lesson lacks one.
  untaught = untaught_changes(course, edit syllabus, lines)
  if untaught.is_empty() { return }

  found = find_applied_changes(course.grammar, expansion)
  for index, UntaughtChange { change, line } in untaught {
    invariant every done in untaught[..index] {
      found.cost_with(done.change) is none
        or @by_fault.has(:untaught(done.line.lesson, :change(done.change)))
    }

    cost = found.cost_with(change) else continue
    @offer(:untaught(line.lesson, :change(change)), line.place, cost, () => {
      change_witness(course.grammar, exercise, found, change, cost)
    })
  }
}

fn untaught_changes(
  course: Course,
  edit syllabus: Syllabus,
  lines: [ExerciseLine],
) -> List<UntaughtChange> {
  proved require identical(syllabus.course, course)
  claim identical(syllabus.course, course)
  claim every it in result { not course.is_taught(it.line.lesson, :change(it.change)) }
  claim every change: ChangeId, _ in course.grammar.changes.names {
    every line in lines {
      course.is_taught(line.lesson, :change(change)) or result.has(UntaughtChange { change, line })
    }
  }

  var untaught = List<UntaughtChange>()
  for change: ChangeId, _ in course.grammar.changes.names {
    for line in lines {
      if not syllabus.is_taught(line.lesson, :change(change)) {
        untaught.push(UntaughtChange { change, line })
      }
    }
  }

  untaught
}

fn change_witness(
  grammar: Grammar,
  exercise: Exercise,
  found: AppliedChanges,
  change: ChangeId,
  cost: Cost,
) -> Witness {
  example = found.draft_with(change).map(draft => {
    if not draft.has_change(grammar, change) { panic("a change doesn't apply in its example") }
    draft.example(grammar, exercise)
  })

  Witness { template: exercise.template, cost, example }
}

fn witness(
  grammar: Grammar,
  exercise: Exercise,
  expansion: Expansion,
  leaf: Leaf,
  cost: Cost,
) -> Witness {
  example = expansion.draft_with(leaf).map(draft => draft.example(grammar, exercise))
  Witness { template: exercise.template, cost, example }
}

// A fault that's found again takes the new place and example.
fn Findings.add(edit self, fault: Fault, place: Place, take witness: Witness? = none) {
  found_at = @by_fault.get(fault)?.found_at else @by_fault.size
  @by_fault[fault] = Finding { place, witness, found_at }
}

// Records the fault, unless it already has an example that costs no more.
fn Findings.offer(edit self, fault: Fault, place: Place, cost: Cost, build: fn() -> Witness) {
  if @by_fault.get(fault)?.witness is some(known) and known.cost <= cost { return }
  @add(fault, place, build())
}
