import random
import ./findings { check }
import ./helpers { outline_of, with_spanish }
import ./random_courses { RandomCourse }

fn report_on(lines: [Str]) -> List<Text> {
  course = Course.read(with_spanish(lines))
  render(course, check(course)).lines().map(line => copy line)
}

test "a slot with no fitting word is shown with what it should have agreed with" {
  expect report_on([
    `template t: {un} {noun: gato casa}`,
    "  agree un with noun",
    "  only noun: sg",
  ])
    == [
      "c:1: no fitting word: slot `un` of `t` has nothing that is f sg",
      "  incomplete sentence from `t`: [un?] casa",
      "1 problem.",
    ]
}

test "an empty list leaves its slot with no word" {
  expect report_on([`template t: {el} {nouns}`, "  agree el with nouns", "list nouns:"]) == [
    "c:1: no fitting word: slot `nouns` of `t` draws from an empty list",
    "  incomplete sentence from `t`: [el?] [nouns?]",
    "1 problem.",
  ]
}

test "a missing form is reported once, with its best example" {
  expect report_on([
    `template long: {el} {pez} {y}`,
    "  agree el with pez",
    `template short: {el} {pez}`,
    "  agree el with pez",
    `template broken: {un} {pez}`,
    "  agree un with pez",
  ])
    == [
      "c:5: no fitting word: slot `un` of `broken` has nothing that is m pl",
      "  incomplete sentence from `broken`: [un?] [pez: pl]",
      "c:25: missing form: `pez` has no form for pl",
      "  incomplete sentence from `short`: los [pez: pl]",
      "2 problems.",
    ]
}

test "a form that no use of a template needs isn't missed" {
  expect report_on([`template np: {pez}`, "  head pez", `template t: {np}`, "  only np: sg"])
    == ["No problems in 0 lessons, with 0 ways to fill the exercises."]
}

test "a nested template that nothing can use is still checked" {
  expect report_on([
    `template np: {pez}`,
    "  head pez",
    `template t: {x: np casa}`,
    "  only x: f",
  ])[0] == "c:23: missing form: `pez` has no form for pl"
}

test "a forgotten agreement is reported" {
  expect report_on([
    `template t: {gato} {rojo} {ser}`,
    "  head ser",
    "lesson a",
    "  exercise t",
    "  teaches gato rojo ser",
  ])
    == [
      "c:1: no agreement: nothing makes slot `rojo` of `t` agree in gender and number",
      "c:1: no agreement: `t` is an exercise, so nothing makes its head agree in number",
      "2 problems.",
    ]
}

// Links a phrase with these lines to a subject. Left unlinked inside, it yields "gato es el casa".
fn report_on_heads(nouns: Str, details: Str) -> List<Text> {
  report_on([
    "template t: \{el} \{n: {nouns}}\n{details}",
    `template u: {gato} {ser} {t}`,
    "  agree ser with gato",
    "  agree t with gato: gender number",
    "lesson a",
    "  teaches gato casa ser el muy",
    "  exercise u",
  ])
}

test "a head that has to agree is reported if another head goes its own way" {
  expect report_on_heads(each("gato casa", "casa muy"), "  head el n") == [
    "c:1: no agreement: nothing makes slot `el` of `t` agree in gender and number",
    "1 problem.",
  ]
  expect report_on_heads("gato casa", "  head n el") == [
    "c:1: no agreement: nothing makes slot `el` of `t` agree in gender and number",
    "1 problem.",
  ]
  expect report_on_heads("gato casa", "  head el n\n  agree n with el: number")
    == ["c:1: no agreement: nothing makes slot `el` of `t` agree in gender", "1 problem."]
}

test "two heads pass if they're linked, share no feature, or one stands alone" {
  link = each("agree el with n", "agree n with el: gender number", "alone el", "alone n")
  expect report_on_heads("gato casa", "  head el n\n  {link}")[0].starts_with("No problems")
  expect report_on_heads("muy", "  head el n")[0].starts_with("No problems")
}

test "untaught material is shown with a sentence, and with why it doesn't count" {
  expect report_on([
    `template t: {el} {noun: gato casa}`,
    "  agree el with noun",
    "  head noun",
    "lesson start",
    "  teaches el: m",
    "lesson left",
    "  requires start",
    "  teaches gato",
    "lesson right",
    "  requires start",
    "  teaches gato: sg",
    "lesson goal",
    "  requires left or right",
    "  exercise t: m",
    "  exercise t: f sg",
    "lesson later",
    "  requires goal",
    "  teaches casa",
  ])
    == [
      "c:14: untaught form: lesson `goal` uses `gato` as pl",
      "  sentence from `t`: los gatos",
      "  taught in `left`, but not on the route start > right > goal",
      "c:15: untaught word: lesson `goal` uses `casa`",
      "  sentence from `t`: la casa",
      "  taught in `later`, which this lesson doesn't require",
      "c:15: untaught form: lesson `goal` uses `el` as f sg",
      "  sentence from `t`: la casa",
      "  no lesson teaches it",
      "3 problems.",
    ]
}

test "an untaught word's example avoids a missing form if it can" {
  expect report_on([`template t: {x: pez} {y}`, "lesson a", "  teaches pez", "  exercise t"])[..2]
    == ["c:4: untaught word: lesson `a` uses `y`", "  sentence from `t`: pez y"]
}

test "a lesson that no route reaches doesn't pass" {
  expect report_on([`template t: {y}`, "lesson a", "  requires a", "  exercise t"])
    == ["c:2: no route: the prerequisites of lesson `a` can never be met", "1 problem."]
}

test "a count or a sentence that's too large is said to be" {
  slots = List.filled_by(64, n => "\{s{n}: gato}").join(" ")
  expect report_on(["template t: {slots}", "lesson a", "  teaches gato", "  exercise t"]) == [
    "No problems in 1 lesson, with more than 9,223,372,036,854,775,807 ways to fill the exercises.",
  ]

  // The limit is 10,000 words, and each row has 100.
  row = List.filled_by(100, n => "\{s{n}: y}").join("")
  rows = List.filled_by(100, n => "\{s{n}: row}").join("")
  rest = "template row: {row}\nlesson a\n  exercise t"
  expect report_on(["template t: {rows}", rest])[1] == "  sentence from `t`: {"y".repeat(10_000)}"
  expect report_on(["template t: {rows}\{y}", rest])[1]
    == "  the sentence from `t` is too long to show"
}

test "a nested template with three features is passed over if any of them doesn't fit" {
  value = each("f", "pl", "dat")
  expect report_on([
    `template t: {np}`,
    "  only np: {value}",
    `template np: {mann}`,
    "  head mann",
    "word mann: german m sg nom",
    "  form: Mann",
    "feature case: nom dat",
    "class german",
    "  has gender number case",
  ])
    == [
      "c:1: no fitting word: slot `np` of `t` has nothing that is {value}",
      "  incomplete sentence from `t`: [np?]",
      "1 problem.",
    ]
}

const joined = "change joined\n  merge y with muy: ymuy"

test "an untaught change is reported once for a lesson, at the exercise with the best example" {
  expect report_on([
    "lesson a",
    "  teaches y muy",
    "  exercise long",
    "  exercise short",
    "  exercise same",
    "lesson b",
    "  teaches y muy",
    "  exercise long",
    "lesson c",
    "  teaches joined",
    `template long: {y} {muy} {x: y}`,
    `template short: {y} {muy}`,
    `template same: {y} {muy}!`,
    joined,
  ])
    == [
      "c:4: untaught change: lesson `a` uses `joined`",
      "  sentence from `short`: ymuy",
      "  taught in `c`, which this lesson doesn't require",
      "c:8: untaught change: lesson `b` uses `joined`",
      "  sentence from `long`: ymuy y",
      "  taught in `c`, which this lesson doesn't require",
      "2 problems.",
    ]
}

test "the words beneath a change have to be taught, whether or not it is" {
  lines = report_on(["lesson a", "  teaches y", "  exercise t", `template t: {y} {muy}`, joined])
  expect lines.filter(line => line.starts_with("c:")) == [
    "c:3: untaught word: lesson `a` uses `muy`",
    "c:3: untaught change: lesson `a` uses `joined`",
  ]
}

test "a change isn't untaught in a lesson with no route, or a template with no lesson" {
  template = `template t: {y} {muy}`
  expect report_on([template, joined])[0].starts_with("No problems")
  expect report_on(["lesson a", "  requires a", "  exercise t", template, joined])
    == ["c:1: no route: the prerequisites of lesson `a` can never be met", "1 problem."]
}

test "the exercises on one line each have their own words and then their own changes" {
  lines = report_on([
    "lesson a",
    "  teaches y",
    "  exercise {each("short other", "long short other")}",
    `template long: {y} {muy} {x: y}`,
    `template short: {y} {muy}`,
    `template other: {un}`,
    "  alone un",
    joined,
  ])

  expect lines.filter(line => line.starts_with("c:")) == [
    "c:3: untaught word: lesson `a` uses `muy`",
    "c:3: untaught change: lesson `a` uses `joined`",
    "c:3: untaught word: lesson `a` uses `un`",
  ]
}

// An untaught word, form or change. A change's rank is its position among the changes, counting
// from 1.
data Untaught { line: Int, template: Text, rank: Int }

test "problems go by line, and an exercise's changes come last and as declared" (seed: u64) {
  set_time_limit(120s)

  // The templates share their few changes, and each lesson has them all, in any order, on a few
  // lines.
  var rng = random.new(seed), generated = RandomCourse.deeply_nested(seed +% u64(each(0..4)))
  for lesson in 0..2 {
    var names = List.filled_by(generated.templates.size, at => "t{at}")
    rng.shuffle(edit names)
    generated.text += "lesson l{lesson}\n  teaches w{rng.below(5)} w{rng.below(5)}\n"
    for some_names in names.chunks(1 + rng.below(3)) {
      generated.text += "  exercise {some_names.join(" ")}\n"
    }
  }

  course = Course.read(outline_of(generated.text))
  text = render(course, check(course))
  lines = text.lines()
  var found = List<Untaught>()
  for at, line in lines {
    if not line.contains(": untaught ") { continue }
    material = try line.split('`').get(3)
    found.push(Untaught {
      line: try (try line.split(':').get(1)).to_int(),
      template: try lines[at + 1].split('`').get(1),
      rank: if line.contains("untaught change") { 1 + try material[1..].to_int() } else { 0 },
    })
  }

  expect found.map(it => it.line).is_sorted()
  for _, its in found.group_by(it => (it.line, it.template)) {
    expect its.map(it => it.rank).is_sorted()
  }
}
