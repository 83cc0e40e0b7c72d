import random
import ./helpers { OneExercise }

// Returns the distinct best examples of all the leaves of template t.
fn examples(lines: [Str]) -> List<Text> {
  t = OneExercise(lines)
  expansion = t.expand()
  texts = expansion.leaves().map(((leaf, _)) => {
    t.example(expansion.draft_with(leaf) else panic("it's short"))
  })

  Set.of(texts).into_list().sorted()
}

const noun_phrase = `template np: {el} {noun: gato casa}` + "\n  agree el with noun\n  head noun"

test "values come up out of a nested template" {
  expect examples([noun_phrase, `template t: {np} {ser} {rojo}`, "  agree ser rojo with np"])
    == ["el gato es rojo", "la casa es roja", "las casas son rojas", "los gatos son rojos"]
}

test "demands go down into a nested template" {
  expect examples([
    noun_phrase,
    `template t: {np} {rojo}`,
    "  agree rojo with np",
    "  only rojo: f pl",
  ]) == ["las casas rojas"]
}

test "a leader with no partner leaves a blank, and a spare follower doesn't" {
  expect examples([`template t: {un} {noun: gato casa}`, "  agree un with noun", "  only noun: sg"])
    == ["[un?] casa", "un gato"]
  expect examples([`template t: {x: un el} {casa}`, "  agree x with casa", "  only casa: sg"])
    == ["la casa"]
}

test "a slot that follows a blank is left blank" {
  expect examples([`template t: {el} {gato} {y}`, "  agree el with gato", "  only gato: f"])
    == ["[el?] [gato?] y"]
}

test "a template that can't meet a demand is passed over" {
  both = `template both: {gato} {y} {pez}` + "\n  only gato pez: sg\n  head gato\n  is pl"
  expect examples([both, `template t: {x: both casa}`, "  only x: sg"]) == ["casa"]
  expect examples([both, `template t: {x: both casa}`, "  only x: f pl"]) == ["casas"]
  expect examples([both, `template t: {x: both} {ser}`, "  agree ser with x"]) == ["gato y pez son"]
}

test "a nested template is only reached if it can meet its demand" {
  t = OneExercise([
    `template t: {x: used passed_over}` + "\n  only x: sg",
    `template used: {gato}` + "\n  head gato",
    `template passed_over: {gato}` + "\n  is pl",
  ])
  expect t.expand().templates().map(id => t.course.grammar.templates[id].name) == ["used", "t"]
}

test "independent choices multiply the ways, but not the work" {
  // Filling the 30 nouns before the articles would take 4^30 states.
  nouns = List.filled_by(30, n => "\{n{n}: gato casa}").join(" ")
  articles = List.filled_by(30, n => "\{a{n}: el}").join(" ")
  links = List.filled_by(30, n => "  agree a{n} with n{n}").join("\n")
  expect OneExercise(["template t: {nouns} {articles}", links]).expand().way_count() == 1 << 60
}

test "a long chain of leaders with a follower each is no more work, in either order" {
  // Each link of the chain takes one feature from the link before it, and chooses the other.
  nouns = List.filled_by(30, n => "\{n{n}: rojo}").join(" ")
  articles = List.filled_by(30, n => "\{a{n}: el}").join(" ")
  followers = List.filled_by(30, n => "  agree a{n} with n{n}").join("\n")
  chain =
    List.filled_by(29, n => "  agree n{n + 1} with n{n}: {["gender", "number"][n % 2]}").join("\n")
  slots = each("{nouns} {articles}", "{articles} {nouns}")
  expect OneExercise(["template t: {slots}", followers, chain]).expand().way_count() == 1 << 31
}

test "a template with two heads has the features of both" {
  expect examples([
    `template predicate: {ser} {rojo}`,
    "  agree rojo with ser: number",
    "  head ser rojo",
    `template t: {casa} {predicate}`,
    "  agree predicate with casa",
  ]) == ["casa es roja", "casas son rojas"]
}

// Returns the most combinations of values that the search keeps at once for template t, whose slots
// may draw from a word w with three features. It gives up once they pass 10,000.
fn most_states(lines: [Str]) -> Int {
  word = "feature case: nom acc\nclass c\n  inflects gender number case\nword w: c"
  OneExercise { course, exercise } = OneExercise([word, lines.join("\n")])
  grammar = course.grammar
  plan = Plan.new(grammar, exercise.template, exercise.demand)
  var search = Search {}, most = 1
  var states: List<State> = [State { chosen: Chosen {}, node: none }]
  for turn in 0..grammar.templates[exercise.template].slots.size {
    states = search.fill_turn(grammar, plan, turn, states)
    most = max(most, states.size)
    if most > 10_000 { break }
  }

  most
}

test "a chain is no more work if its followers take a feature of their own" {
  // Only a link's own case and one of its other values ever have to be kept.
  nouns = List.filled_by(30, n => "\{n{n}: w}").join(" ")
  articles = List.filled_by(30, n => "\{a{n}: w}").join(" ")
  followers = List.filled_by(30, n => "  agree a{n} with n{n}: case").join("\n")
  chain =
    List.filled_by(29, n => "  agree n{n + 1} with n{n}: {["gender", "number"][n % 2]}").join("\n")
  slots = each("{nouns} {articles}", "{articles} {nouns}")
  expect most_states(["template t: {slots}", followers, chain]) <= 4
}

const random_slots = 60

// Returns a template whose slots are written in any order. Each has up to `max_links` of the
// features from slots that are numbered just before it.
fn random_template(seed: u64, features: [Str], max_links: Int) -> Text {
  var rng = random.new(seed)
  var slots = List.filled_by(random_slots, n => "\{s{n}: w}")
  rng.shuffle(edit slots)
  var text = "template t: {slots.join(" ")}", shuffled = copy features
  for slot in 1..random_slots {
    rng.shuffle(edit shuffled)
    for feature in shuffled.first_items(1 + rng.below(max_links)) {
      text += "\n  agree s{slot} with s{slot - 1 - rng.below(min(slot, 4))}: {feature}"
    }
  }

  text
}

test "the work only grows with the slots if each has one leader, in any shape" (seed: u64) {
  expect most_states([random_template(seed, ["gender", "number"], 1)]) <= 2 * random_slots
}

// The order is only a good guess here, so the seeds are fixed. 10,000 states take milliseconds.
test "slots with several leaders near them are little work" {
  for seed in 0..200 {
    expect most_states([random_template(u64(seed), ["gender", "number", "case"], 2)]) <= 10_000
  }
}
