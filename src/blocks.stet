// The blocks of sentences that `--samples` prints, for a designer to proofread.
import ./course { Course, Exercise }
import ./grammar { Grammar, TemplateId }
import ./listing { list_sentences }
import ./propagation { expand }

pub type SampleCount = Int where 1 <= it <= 100

// Passes on a block for each template on each `exercise` line, in the order of files and lines.
pub fn each_block<E>(course: Course, count: SampleCount, print: fn(Str) fails E) {
  grammar = course.grammar
  assignments = course.lessons.flat_map(lesson => lesson.assignments.map(it => (lesson.name, it)))
  var known = Map<Exercise, List<Text>>()
  for (lesson, assignment) in assignments.sorted_by(((_, it)) => it.place) {
    exercise = assignment.exercise
    name = grammar.templates[exercise.template].name
    print("{assignment.place}: lesson `{lesson}`, exercise `{name}`\n")
    for line in known.get_or_insert_by(exercise, () => sample_lines(grammar, exercise, count)) {
      print("  {line}\n")
    }
  }
}

// Returns some of the exercise's sentences, with their changes.
fn sample_lines(grammar: Grammar, exercise: Exercise, count: SampleCount) -> List<Text> {
  var reached = Set<TemplateId>(), lines = List<Text>()
  for _, draft in list_sentences(grammar, expand(grammar, exercise, edit reached), count) {
    :sentence(text) = draft.example(grammar, exercise) else panic("a sample has a gap")
    lines.push(text)
  }

  lines.sort()
  lines.dedup()
  lines
}
