// Why a course with no findings is sound. Each check only adds faults, so what one has accounted
// for stays accounted for.
part of findings

// Says that no fault was dropped, and that each new one is true.
spec fn Findings.build_on(self, earlier: Findings, course: Course) -> Bool {
  (every fault, _ in earlier.by_fault { @by_fault.has(fault) })
    and every fault, _ in @by_fault { earlier.by_fault.has(fault) or is_true(course, fault) }
}

spec fn is_listed(
  lines_of: Map<Exercise, List<ExerciseLine>>,
  exercise: Exercise,
  lesson: Size,
) -> Bool {
  lines_of.get(exercise) is some(lines) and any line in lines { line.lesson == lesson }
}

spec fn Findings.account_for_head(self, grammar: Grammar, exercise: Exercise) -> Bool {
  grammar.templates.get(Int(exercise.template)) is some(template)
    and (template.agrees.is_empty() or @by_fault.has(:unlinked_exercise(exercise.template)))
}

spec fn Findings.settle(self, course: Course, exercise: Exercise, lines: [ExerciseLine]) -> Bool {
  @account_for_head(course.grammar, exercise)
    and every line in lines { @cover(course, line.lesson, exercise) }
}

proof fn spelled_if_its_words_are(grammar: Grammar, fill: Fill) {
  require is_valid(grammar, fill)
  require every word: WordId {
    every at: Size {
      if has_word(fill, word, at) { spelling_of(grammar, word, at) is not none }
    }
  }

  claim is_spelled(grammar, fill)

  if fill is :phrase(draft) {
    prove every inner in draft.fills { is_spelled(grammar, inner) } by {
      spelled_if_its_words_are(grammar, inner)
    }
  }
}

proof fn passes(course: Course, findings: Findings, lesson: Size, exercise: Exercise, fill: Fill) {
  require findings.by_fault.is_empty(), is_all_linked(course.grammar)
  require findings.account_for_head(course.grammar, exercise),
    findings.cover(course, lesson, exercise)
  require is_filling(course.grammar, exercise, fill)
  claim is_fit_to_show(course, lesson, fill)

  linked_fillings_agree(course.grammar, fill)
  spelled_if_its_words_are(course.grammar, fill)
}

proof fn stay_settled(course: Course, before: Findings, after: Findings) {
  require after.build_on(before, course)
  claim every exercise: Exercise {
    every lines: List<ExerciseLine> {
      if before.settle(course, exercise, lines) { after.settle(course, exercise, lines) }
    }
  } by {
    prove every line in lines { after.cover(course, line.lesson, exercise) }
  }
}

proof fn settled_course_is_sound(
  course: Course,
  findings: Findings,
  lines_of: Map<Exercise, List<ExerciseLine>>,
) {
  require every exercise, lines in lines_of { findings.settle(course, exercise, lines) }
  require every at, lesson in course.lessons {
    every assignment in lesson.assignments { is_listed(lines_of, assignment.exercise, at) }
  }

  require if findings.by_fault.is_empty() { is_all_linked(course.grammar) }
  claim every at, lesson in course.lessons {
    every assignment in lesson.assignments { findings.cover(course, at, assignment.exercise) }
  }

  claim every at, lesson in course.lessons {
    every assignment in lesson.assignments {
      every fill: Fill {
        if findings.by_fault.is_empty() and is_filling(course.grammar, assignment.exercise, fill) {
          is_fit_to_show(course, at, fill)
        }
      }
    }
  } by {
    passes(course, findings, at, assignment.exercise, fill)
  }
}
