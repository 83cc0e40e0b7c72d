// The blocks of sentences that `--samples` prints, for a designer to proofread.
import ./course { Course, Exercise }
import ./drafts { is_sentence }
import ./grammar { Grammar }
import ./listing { list_sentences }
import ./mixing { draw_sentences }
import ./propagation { expand }
import ./selection { SampleCount, Selection }

// Passes on a block for each template on each `exercise` line, in the order of files and lines.
pub fn each_block<E>(course: Course, count: SampleCount, print: fn(Str) fails E) {
  grammar = course.grammar
  assignments = course.lessons.flat_map(lesson => lesson.assignments.map(it => (lesson.name, it)))
  var known = Map<Exercise, List<Text>>()
  for (lesson, assignment) in assignments.sorted_by(((_, it)) => it.place) {
    exercise = assignment.exercise
    name = grammar.templates[exercise.template].name
    print("{assignment.place}: lesson `{lesson}`, exercise `{name}`\n")
    for line in known.get_or_insert_by(exercise, () => sample_lines(grammar, exercise, count)) {
      print("  {line}\n")
    }
  }
}

// Returns some of the exercise's sentences, with their changes.
fn sample_lines(grammar: Grammar, exercise: Exercise, count: SampleCount) -> List<Text> {
  claim result.size <= count

  // The lines are sorted, and none is repeated.
  claim every at in 1..result.size { result[at - 1] < result[at] }

  // No line has a gap, or is a sentence that the exercise can't yield.
  claim every line in result { is_sentence(grammar, exercise, line) }

  var selection = Selection.new(grammar, exercise, count)
  expansion = expand(grammar, exercise)

  // Drawing gives the better mix, but only listing can find the last few sentences.
  draw_sentences(expansion, edit selection)
  if not selection.is_full() { list_sentences(grammar, expansion, edit selection) }
  selection.lines()
}
