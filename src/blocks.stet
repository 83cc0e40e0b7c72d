// The blocks of sentences that `--samples` prints, for a designer to proofread.
import ./course { Course, Exercise }
import ./drafts { Draft }
import ./grammar { Grammar, TemplateId }
import ./listing { list_sentences }
import ./mixing { draw_sentences }
import ./propagation { expand }

pub type SampleCount = Int where 1 <= it <= 100

// Passes on a block for each template on each `exercise` line, in the order of files and lines.
pub fn each_block<E>(course: Course, count: SampleCount, print: fn(Str) fails E) {
  grammar = course.grammar
  assignments = course.lessons.flat_map(lesson => lesson.assignments.map(it => (lesson.name, it)))
  var known = Map<Exercise, List<Text>>()
  for (lesson, assignment) in assignments.sorted_by(((_, it)) => it.place) {
    exercise = assignment.exercise
    name = grammar.templates[exercise.template].name
    print("{assignment.place}: lesson `{lesson}`, exercise `{name}`\n")
    for line in known.get_or_insert_by(exercise, () => sample_lines(grammar, exercise, count)) {
      print("  {line}\n")
    }
  }
}

// Returns some of the exercise's sentences, with their changes.
fn sample_lines(grammar: Grammar, exercise: Exercise, count: SampleCount) -> List<Text> {
  var lines = List<Text>()
  for _, draft in choose_sentences(grammar, exercise, count) {
    :sentence(text) = draft.example(grammar, exercise) else panic("a sample has a gap")
    lines.push(text)
  }

  lines.sort()
  lines.dedup()
  lines
}

// Drawing gives the better mix, but only listing can find the last few sentences.
fn choose_sentences(grammar: Grammar, exercise: Exercise, count: SampleCount) -> Map<Text, Draft> {
  var reached = Set<TemplateId>()
  expansion = expand(grammar, exercise, edit reached)
  var chosen = draw_sentences(grammar, expansion, count)
  if chosen.size == count { return chosen }
  for (text, draft) in list_sentences(grammar, expansion, count).into_list() {
    if chosen.size < count and not chosen.has(text) { chosen[text] = draft }
  }

  chosen
}
