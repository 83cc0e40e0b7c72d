import ./course { Course, Exercise }
import ./features { Pattern }
import ./helpers { OneExercise, outline_of }
import ./model
import ./propagation { expand }
import ./random_courses { RandomCourse }

const declared = """
  sound back: c
  change stress
    spell el f sg before back: ell'
    spell el m sg before back: never
  change joined
    merge y with el sg: yel
  change vowel
    spell y before front: e
  sound front: e l
  change intense
    spell muy before back: mui
  """

// Returns each change that applies in template t, with its best example.
fn applied(lines: [Str]) -> List<Text> {
  t = OneExercise([lines.join("\n"), declared])
  found = find_applied_changes(t.course.grammar, t.expand())
  var examples = List<Text>()
  for id: ChangeId, name in t.course.grammar.changes.names {
    if found.cost_with(id) is none { continue }
    example = found.draft_with(id).map(draft => t.example(draft)) else "too long"
    examples.push("{name}: {example}")
  }

  examples
}

test "words that agreement keeps apart don't count" {
  phrase = `template t: {el} {noun: gato casa}` + "\n  agree el with noun"
  expect applied([phrase]) == ["stress: ell'casa"]
  expect applied([phrase, each("  only el: m", "  only noun: pl")]) == []
}

test "words that a slot far away keeps apart don't count" {
  lines = `template t: {muy} {noun: gato casa}, {y}, {x: el}` + "\n  agree x with noun"
  expect applied([lines, "  only x: f sg"]) == ["intense: mui casa, y, la"]
  expect applied([lines, "  only x: m"]) == []
}

test "a line that's always overruled doesn't count" {
  start = `template t: {y} {el} {noun: gato casa}` + "\n  agree el with noun"
  expect applied([start, "  only noun: m sg"]) == ["joined: yel gato"]
  expect applied([start, "  only noun: f sg"]) == ["stress: e ell'casa", "vowel: e ell'casa"]
}

test "three words in a row are found however templates divide them" {
  expect applied([
    each(
      `template t: {a} {b} {c}`,
      `template t: {x: ab} {c}`,
      `template t: {a} {x: bc}`,
      `template t: {x: abc}`,
    ),
    `template a: {y}`,
    `template b: {el}` + "\n  only el: f sg\n  alone el",
    `template c: {casa}` + "\n  only casa: sg",
    `template ab: {a}{b}`,
    `template bc: {b} {c}`,
    `template abc: {a} {bc}`,
  ]).map(it => copy it.cut(':').0) == ["stress", "vowel"]
}

test "punctuation at a nested template's end parts its word from the next" {
  inner = `template x: ({casa}` + "\n  only casa: sg"
  expect applied([`template t: {muy} {x}`, inner]) == []
  expect applied([`template t: {x} {casa}`, `template x: {muy})`]) == []
  expect applied([`template t: {y} {el} {x}`, "  only el: f sg", inner]) == ["joined: yel (casa"]
  expect applied([`template t: {x} {el} {casa}`, "  only el casa: sg", `template x: {y})`])
    == ["stress: y) never casa"]
}

test "the example has the fewest gaps, and then the fewest words" {
  expect applied([
    `template t: {x: broken long short y} {casa}`,
    "  only casa: sg",
    `template broken: {pez} {muy}` + "\n  only pez: pl",
    `template long: {a: y} {b: y} {c: y} {muy}`,
    `template short: {a: y} {b: y} {muy}`,
  ]) == ["intense: y y mui casa"]
}

test "a change is found in a sentence of 2^100 words, where its two halves meet" {
  levels = List.filled_by(100, n => "template t{n + 1}: \{a: t{n}} \{b: t{n}}").join("\n")
  expect applied([`template t0: {casa} {muy}`, levels, `template t: {t100}`])
    == ["intense: too long"]
}

test "just the changes that apply in nested templates are found, with their best examples" (
  seed: u64,
) {
  set_time_limit(120s)
  generated = RandomCourse.deeply_nested(seed +% u64(each(0..4)))
  grammar = Course.read(outline_of(generated.text)).grammar
  for id: TemplateId, template in grammar.templates {
    var reached = Set<Size>()
    at = Size(try template.name[1..].to_int())
    fillings = model.whole_attempts(generated, at, [], edit reached)
    exercise = Exercise { template: id, demand: Pattern {} }
    found = find_applied_changes(grammar, expand(grammar, exercise))
    for change: ChangeId, name in grammar.changes.names {
      examples = fillings.filter(it => it.changes.has(name)).map(it => it.text)
      expect found.cost_with(change).map(it => (it.gaps, it.words))
        == examples.map(it => model.cost(it)).min()
      if examples.is_empty() { continue }
      example = (try found.draft_with(change)).example(grammar, exercise)
      expect example is :sentence(text) | :sketch(text) and examples.has(text)
    }
  }
}
