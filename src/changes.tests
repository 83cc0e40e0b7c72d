import random
import ./course { Course }
import ./helpers { mistake_in, outline_of, with_spanish }
import ./random_courses { each_course }

const more_names = """
  sound front: e
  sound back: u
  sound vowel: e u
  sound only_un: e u
    except el ser
  sound unheard: x
  word with: particle
  word before: particle
  list just_el: el
  template t: \{el}
  """

// The change is on line 1, so these lines are numbered from 2.
fn refusal(lines: [Str]) -> Text {
  mistake_in(() => Grammar.read(with_spanish(["change c", lines.join("\n"), more_names])))
}

test "a malformed line of a change is refused" {
  expect refusal([
    each(
      "  spell el: l'",
      "  spell before vowel: l'",
      "  spell el before: l'",
      "  spell el before vowel back: l'",
      "  spell el before vowel",
      "  spell el before vowel: # nothing",
    ),
  ]) == "2: expected `{spell_shape}`"
  expect refusal([
    each(
      "  merge: x",
      "  merge y: x",
      "  merge y el: x",
      "  merge with el: x",
      "  merge y with: x",
      "  merge y with el",
      "  merge y with el:",
    ),
  ]) == "2: expected `{merge_shape}`"
  expect refusal(["  form: x"]) == "2: expected spell or merge, but found `form`"
  expect refusal([each("change", "change d e", "change d: e")]) == "2: expected `change NAME`"
}

test "a line names words, their own values and a sound" {
  expect refusal([each("  spell z before vowel: x", "  merge y with z: x")])
    == "2: there's no word, list or template named `z`"
  expect refusal([each("  spell el before z: x", "  merge y with el before z: x")])
    == "2: there's no sound named `z`"
  expect refusal(["  merge y with el z: x"]) == "2: there's no value named `z`"
  expect refusal([each("  spell gato m before vowel: x", "  merge y with gato m: x")])
    == "2: `gato` doesn't inflect for gender"

  name = each("just_el", "t", "c")
  expect refusal(["  spell {name} before vowel: x"]) == "2: `{name}` isn't a word"
}

test "words may be named `with` and `before`" {
  expect refusal([
    each(
      "  spell before before vowel: x",
      "  merge with with before: x",
      "  merge before with with before vowel: x",
      "  merge with with before before vowel: x",
    ),
  ]) == "no mistake"
}

test "a new spelling has the same rule for `#` as a form's" {
  start = each("  spell el before vowel:", "  merge y with el:")
  expect refusal(["{start} C#"]).starts_with(`2: write `)
  expect refusal(["{start} C\\# # a \{note}"]) == "no mistake"
}

test "a change has a name of its own, and can't be drawn from" {
  expect refusal([each("change c", "list c: y", `template c: {y}`)])
    == "2: `c` is already declared at c:1"
  expect refusal(["word c: particle"]) == "1: `c` is already declared at c:2"
  expect refusal([each("list l: y c", `template u: {c}`, `template u: {x: y c}`)])
    == "2: `c` is a change, and not a word, list or template"
  expect refusal(["sound c: c", "  except c"])
    == "3: `c` is a change, and not a word, list or template"
}

test "no word comes first in a merge and second in a merge" {
  message = "a word can't come both first and second in merges, here and at c:2"
  expect refusal(["  merge el m with el f: x"]) == "2: {message}"
  expect refusal([
    "  merge y with el m: x",
    "change d",
    each("  merge el f with gato: x", "  merge muy with y before vowel: x"),
  ]) == "4: {message}"
}

fn clash(a: Str, b: Str) -> Bool {
  message = refusal(["  {a}: x", each("", "change d"), "  {b}: x"])
  if message == "no mistake" { return false }
  expect message == "4: this line overlaps the one at c:2, so one of them would be a guess"
  true
}

test "lines of one kind may not cover the same forms" {
  expect clash("spell el m before vowel", "spell el sg before vowel")
  expect clash("merge un with el m", "merge un sg with el pl")
  expect clash("spell pez pl before vowel", "spell pez before vowel")  // The form is missing.
  expect not clash("spell el m before vowel", "spell el f before vowel")
  expect not clash("merge gato sg with el", "merge gato pl with el")
  expect not clash("merge gato with el sg", "merge gato with el pl")
  expect not clash("spell un pl before vowel", "spell un before vowel")  // There's no such form.
}

test "lines may cover the same forms if no written form has both their sounds" {
  start = each("spell el", "merge y with el")
  expect clash("{start} before front", "{start} before vowel")
  expect not clash("{start} before front", "{start} before {each("back", "only_un")}")
  expect not clash("{start} before unheard", "{start} before unheard")
}

test "lines of different kinds may cover the same forms" {
  expect not clash("merge y with el", "merge y with el before vowel")
  expect not clash("merge y with el before vowel", "spell {each("y", "el")} before vowel")
}

test "a line of a change is refused just where the model refuses it" (seed: u64) {
  generated = each_course(seed)
  if generated.sounds.is_empty() { return }
  var rng = random.new(seed)
  line = generated.random_line(edit rng, "extra")
  text = "{generated.text}change extra\n{line.written()}"
  refusal = mistake_in(() => Course.read(outline_of(text)))
  expect if generated.refuses(line) {
    refusal.starts_with("{text.count("\n")}: ")
  } else {
    refusal == "no mistake"
  }
}
