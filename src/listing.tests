import random
import ./course { Course, Exercise }
import ./features { Pattern }
import ./grammar { TemplateId }
import ./helpers { OneExercise, outline_of, plain_words }
import ./model
import ./random_courses { RandomCourse }
import ./selection { SampleCount }

const declared = """
  word yo: noun m f sg
    form: yo
  word aa_m: noun m sg
    form: aa
  word a_f: noun f sg
    form: a
  word a_or_aa: modifier sg
    form m: a
    form f: aa
  word a_or_b: noun m f
    form sg: a
    form pl: b
  """

// Lists up to `count` sentences of template t.
fn listed(count: SampleCount, lines: [Str]) -> List<Text> {
  t = OneExercise([lines.join("\n"), declared, plain_words("a aa b")])
  var selection = Selection.new(t.course.grammar, t.exercise, count)
  list_sentences(t.course.grammar, t.expand(), edit selection)
  selection.lines()
}

fn slots(count: Size, sources: Str) -> Text {
  List.filled_by(count, n => "\{s{n}: {sources}}").join("")
}

test "as many sentences are listed as are asked for, or else all of them" {
  lines = `template t: ¡{el} {noun: gato casa}!` + "\n  agree el with noun"
  all: List<Text> = ["¡el gato!", "¡la casa!", "¡las casas!", "¡los gatos!"]
  count = each(1..=5)
  found = listed(count, [lines])
  expect found.size == min(count, 4) and found.all(it => all.has(it))
}

test "a sentence with a gap isn't listed" {
  expect listed(9, [`template t: {un} {noun: pez casa}`, "  agree un with noun"]) == ["un pez"]
  expect listed(9, [`template t: {a} {lost}`]) == []
}

test "2^70 ways that are spelled alike don't hide the one that isn't" {
  expect listed(each(2, 100), [`template t: {x: many b}`, "template many: {slots(70, "yo")}"])
    == ["b", "yo".repeat(70)]
}

test "it doesn't matter how a sentence is divided among its slots" {
  expect listed(100, ["template t: {slots(40, "a aa")}"])
    == List.filled_by(41, extra => "a".repeat(40 + extra))
}

test "two ways are told apart if any word between them does so" {
  lines = `template t: {x: aa_m a_f}{between: a b}{a_or_aa}` + "\n  agree a_or_aa with x"
  expect listed(each(3, 4), [lines]) == ["aaaa", "aaba", "abaa"]
}

test "a template's own text tells sentences apart, by where it stands" {
  templates = [`template x: -{a}`, `template z: {a}-`, `template w: {a}`].join("\n")
  expect listed(9, [`template t: {s: x z w}`, templates]) == ["-a", "a", "a-"]
}

// Template t{n} has 10^n words.
fn powers_of_ten(highest: Size) -> Text {
  levels = List.filled_by(highest, n => "template t{n + 1}: {slots(10, "t{n}")}")
  "template t0: \{a}\n{levels.join("\n")}"
}

test "a sentence is listed if it has up to 10,000 words, and longer ones take no place" {
  lines = `template t: {x: t30 over t4 b}` + "\n" + `template over: {t4}{b}`
  expect listed(each(2, 3), [lines, powers_of_ten(30)]) == ["a".repeat(10_000), "b"]
}

test "of two ways to spell a text, the one with fewer words is kept" {
  // With `twice` in both slots, the sentence is one word too long.
  rest = List.filled_by(4, n => slots(if n == 0 { 7 } else { 9 }, "t{n}").replace("\{s", "\{s{n}_"))
  found = listed(9, [
    "template t: \{x: {each("twice aa b", "aa twice b", "b twice aa")}}\{y: twice b}{rest.join("")}",
    `template twice: {one: a}{two: a}`,
    powers_of_ten(3),
  ])

  expect found.map(text => copy text[..text.size - 9997]) == ["aaaa", "aab", "baa", "bb"]
}

test "thirty linked pairs can divide a sentence in millions of ways, and are still quick" {
  var names =
    List.filled_by(30, n => "\{x{n}: aa_m a_f}") + List.filled_by(30, n => "\{y{n}: a_or_aa}")
  var rng = random.new(0)
  rng.shuffle(edit names)
  links = List.filled_by(30, n => "  agree y{n} with x{n}").join("\n")
  expect listed(100, [`template t: {x: pairs b}`, "template pairs: {names.join("")}", links])
    == ["a".repeat(90), "b"]
}

test "sixty-four ways to divide one sentence are all followed, since other words tell them apart" {
  // The pairs are the smallest groups of linked slots. In the second text they also start first, so
  // they're filled before those between in either order.
  text = each(
    List.filled_by(6, n => "\{x{n}: aa_m a_f}\{between{n}: a_or_b}\{y{n}: a_or_aa}"),
    List.filled_by(6, n => "\{x{n}: aa_m a_f}")
      + List.filled_by(6, n => "\{between{n}: a_or_b}\{y{n}: a_or_aa}"),
  ).join("")
  links = List.filled_by(6, n => "  agree y{n} with x{n}")
    + List.filled_by(5, n => "  agree between{n + 1} with between0: number")
  count = each(64, 100)
  expect listed(count, ["template t: {text}", links.join("\n")]).size == min(count, 1 + 64)
}

// These have every gender and number. The last is spelled by its gender.
const free_words = """
  class free
    inflects gender number
  word one: free
    form: a
  word two: free
    form: aa
  word other: free
    form: b
  word by_gender: free
    form m: a
    form f: aa
  """

// A text so far, and the gender of its last slot.
data Start { text: Text, is_feminine: Bool }

fn continued(starts: Set<Start>, sources: Str, shares_gender: Bool) -> Set<Start> {
  var longer = Set<Start>()
  for start in starts {
    for is_feminine in [false, true] {
      if shares_gender and is_feminine != start.is_feminine { continue }
      for word in sources.words() {
        is_long = word == "two" or (word == "by_gender" and is_feminine)
        text = start.text + if word == "other" { "b" } else if is_long { "aa" } else { "a" }
        longer.add(Start { text, is_feminine })
      }
    }
  }

  longer
}

test "no sentence is left out where slots only agree with those beside them" (seed: u64) {
  set_time_limit(120s)
  var rng = random.new(seed), text = "", links = List<Text>(), follows = List<Text>()
  var starts = Set.of([Start { text: "", is_feminine: false }])
  count = 30 + rng.below(15)
  for n in 0..count {
    // Every third slot or so varies in length, and one in the middle tells the divisions apart.
    varied = ["one two", "one two", "one two", "by_gender"][rng.below(4)]
    sources = if n == count / 2 { "one other" } else if n % 3 == 0 { varied } else { "one" }
    text += "\{s{n}: {sources}}"

    // A slot follows at most one other in each feature. `follows` has those of the slot before.
    goes_right = rng.below(2) == 0
    odds = if n % 3 == 2 or (n - count / 2).abs() < 2 { 1 + rng.below(2) } else { 8 }
    var features: List<Text> = ["gender", "number"]
    features.retain(it => n > 0 and rng.below(odds) == 0 and not (goes_right and follows.has(it)))
    (follower, leader) = if goes_right { (n - 1, n) } else { (n, n - 1) }
    links += features.map(feature => "  agree s{follower} with s{leader}: {feature}")
    follows = features.filter(_ => not goes_right)
    starts = continued(starts, sources, features.has("gender"))
  }

  if rng.below(2) == 0 { links.push("  head s{rng.below(count)}") }
  all = Set.of(starts.map(start => start.text))
  found = listed(100, ["template t: {text}", links.join("\n"), free_words])
  expect found.size == min(100, all.size) and found.all(it => all.has(it))
}

test "slots that agree across others leave the rest of their template complete" {
  // Only the slots between the ends divide a sentence, whichever end leads.
  parts = List.filled_by(10, n => "\{v{n}: one two}\{l{n}: one}\{m{n}: one}\{r{n}: one}")
  middle = `{p: one other}{q: one}{r: one}`
  found = listed(100, [
    "template t: \{start: one}{parts[..5].join("")}{middle}{parts[5..].join("")}\{end: one}",
    each("  agree start with end: gender", "  agree end with start: gender"),
    "  agree q r with p: gender",
    List.filled_by(10, n => "  agree l{n} with r{n}: number").join("\n"),
    free_words,
  ])

  expect found.size == 11 + 6 * 6
}

test "enough sentences are listed where many ways are spelled alike" (seed: u64) {
  set_time_limit(120s)
  generated = RandomCourse.spelled_alike(seed +% u64(each(0..4)))
  grammar = Course.read(outline_of(generated.text)).grammar
  for id: TemplateId, template in grammar.templates {
    at = Size(try template.name[1..].to_int())
    all = model.shown_by_written(generated, random_courses.Exercise { template: at, demand: [] })
    exercise = Exercise { template: id, demand: Pattern {} }
    expansion = expand(grammar, exercise)
    for wanted in [1, 2, 3, all.size - 1, all.size, all.size + 1] {
      count = wanted.clamp(1, 100)
      var selection = Selection.new(grammar, exercise, count)
      list_sentences(grammar, expansion, edit selection)
      listed = selection.lines()
      expect listed.size == min(count, all.size) and listed.all(text => all.has(text))
    }
  }
}
