import random { Rng }
import ./helpers { OneExercise, outline_of, plain_words }
import ./model
import ./random_courses { each_course }

// Returns the lines below the heading of template t's block.
fn shown(count: SampleCount, lines: [Str]) -> List<Text> {
  t = OneExercise([lines.join("\n"), plain_words("a an b de le du")])
  var text = ""
  each_block(t.course, count, piece => text.add(piece))
  text.strip_prefix("c:2: lesson `one`, exercise `t`\n")?.lines().map(line => copy line.trim())
    else panic("the block has no heading")
}

test "an exercise with no whole sentence has just its heading" {
  expect shown(5, [`template t: {a} {lost}`]) == []
}

test "two sentences that read alike after their changes are one line" {
  expect shown(3, [
    `template t: {x: of_the du b}`,
    `template of_the: {de} {le}`,
    "change contraction\n  merge de with le: du",
  ]) == ["b", "du"]
}

test "two sentences that are spelled alike count as one, even if their changes differ" {
  lines = shown(3, [
    `template t: {x: a letter b} {an}`,
    "word letter: plain\n  form: a",
    "sound vowel: a",
    "change liaison\n  spell a before vowel: an",
  ])

  expect lines == ["a an", "b an"] or lines == ["an an", "b an"]
}

test "sentences are sorted by code point, after their changes" {
  expect shown(5, [
    `template t: {x: a b face wide acute} {an}`,
    "word face: plain\n  form: \u{1f600}",
    "word wide: plain\n  form: \u{ff41}",
    "word acute: plain\n  form: é",
    "sound vowel: a",
    "change liaison\n  spell a before vowel: z",
  ]) == ["b an", "z an", "é an", "\u{ff41} an", "\u{1f600} an"]
}

// Declares `count` words of a class, named and spelled n0, n1 and so on, and a list n of them all.
fn many_words(count: Size, name: Str, class: fn(Size) -> Text) -> Text {
  words = List.filled_by(count, n => "word {name}{n}: {class(n)}\n  form: {name}{n}\n")
  "{words.join("")}list {name}: {List.filled_by(count, n => "{name}{n}").join(" ")}"
}

// Returns how many different words the lines have in each place.
fn variety(lines: [Text]) -> List<Int> {
  rows = lines.map(line => line.words().map(word => copy word))
  List.filled_by(rows[0].size, at => Set.of(rows.map(row => row[at])).size)
}

test "no slot repeats a word while it has others, however it's nested or linked" {
  count = each(2, 10, 20)
  expect variety(shown(count, [
    `template t: {x: phrase} {v} {y: phrase}`,
    "  agree v with x",
    `template phrase: {m} {n}`,
    "  agree m with n",
    "  head n",
    many_words(60, "n", n => "noun {["m", "f"][n % 2]}"),
    many_words(20, "m", _ => "modifier"),
    many_words(20, "v", _ => "verb"),
  ])) == List.filled(5, count)
}

test "each of forty slots shows all of its few words" {
  slots = List.filled_by(40, n => "\{s{n}: a b de}").join(" ")
  expect variety(shown(3, ["template t: {slots}"])) == List.filled(40, 3)
}

test "a word isn't crowded out by a template with many sentences" {
  lines = shown(2, [
    `template t: {x: pair b}`,
    `template pair: {n} {m: n}`,
    many_words(50, "n", _ => "plain"),
  ])
  expect lines.size == 2 and lines.has("b")
}

test "a template's words are mixed, however many names stand beside it" {
  count = each(20, 100)
  names = each(3, 5, 15)
  lines = shown(count, [
    `template t: {who: name phrase}`,
    `template phrase: {adj} {noun}`,
    many_words(names, "name", _ => "plain"),
    many_words(100, "adj", _ => "plain"),
    many_words(100, "noun", _ => "plain"),
  ])

  phrases = lines.filter(line => line.starts_with("adj"))
  expect lines.size == count and variety(phrases).all(words => 2 * words >= phrases.size)
}

test "a head's word with a rare value neither crowds out the others nor is left out" {
  lines = shown(20, [
    `template t: {x: n casa} {v}`,
    "  head x",
    many_words(50, "n", _ => "noun m"),
    many_words(3, "v", _ => "plain"),
  ])
  expect lines.any(line => line.starts_with("casa")) and variety(lines)[0] >= 15
}

test "a repeat in one slot doesn't narrow the mix in another" {
  slots = List.filled_by(20, n => "\{x{n}: alike}").join("")
  lines = shown(100, [
    `template t: {who: name phrase}`,
    `template phrase: {first: adj many_ways} {noun}`,
    "template many_ways: {slots}",
    "word alike: noun m f\n  form: x",
    many_words(40, "name", _ => "plain").replace("form: name", "form: same # "),
    many_words(100, "adj", _ => "plain"),
    many_words(100, "noun", _ => "plain"),
  ])

  expect variety(lines.filter(line => line != "same")) == [99, 99]
}

// What may share a slot with a large template. None of it has a space, or many different texts.
type Company = word | word_with_forms | wrapped_word | small_template | many_ways | homograph

// Declares a filler of this kind. It's masculine, and may be of either number.
fn Company.declared(self, name: Str) -> Text {
  inner = "word {name}w: noun m\n  form: {name}"
  match self {
    :word => "word {name}: noun m\n  form: {name}"
    :word_with_forms => "word {name}: noun m f\n  form sg: {name}\n  form pl: {name}s"
    :wrapped_word => "{inner}\ntemplate {name}: \{x: {name}w}\n  head x"
    :small_template => "{inner}\ntemplate {name}: \{x: {name}w}-\{y: a b de}\n  head x"
    :many_ways => {
      slots = List.filled_by(20, n => "\{x{n}: {name}w}")
      "{inner}\ntemplate {name}: {slots.join("")}\n  head x0"
    }
    :homograph => "word {name}: noun m\n  form: same"
  }
}

// Declares a template that has `inner` one to three levels down, with some company at each.
fn nested_in_company(edit rng: Rng, name: Str, inner: Str, kinds: [Company]) -> Text {
  var lines = List<Text>(), below = copy inner
  for level in reverse 0..=rng.below(3) {
    var sources: List<Text> = [below]
    for kind in kinds {
      for _ in 0..[0, 0, 0, 0, 1, 2, 5, 15][rng.below(8)] {
        sources.push("{name}_{level}_{sources.size}")
        lines.push(kind.declared(sources[sources.size - 1]))
      }
    }

    rng.shuffle(edit sources)
    below = if level == 0 { copy name } else { "{name}{level}" }
    lines.push("template {below}: \{x: {sources.join(" ")}}\n  head x")
  }

  lines.join("\n")
}

test "a slot shows many of its words at any depth, whatever else is drawn from" (seed: u64) {
  set_time_limit(120s)
  var rng = random.new(seed)
  count = [10, 20, 50, 100, 100][rng.below(5)]

  // Homographs are different words that the test couldn't tell apart, so a phrase has none.
  kinds = Company.all.filter(kind => kind != :homograph)
  lines = shown(count, [
    nested_in_company(edit rng, "t", "phrase", Company.all),
    `template phrase: {first} {second}`,
    "  head second",
    ["", "  agree first with second: number"][rng.below(2)],
    nested_in_company(edit rng, "first", "adj", kinds),
    nested_in_company(edit rng, "second", "noun", kinds),
    many_words(100, "adj", _ => "noun m"),
    many_words(100, "noun", n => "noun {["m", "f"][n % 2]}"),
  ])

  phrases = lines.filter(line => line.has(' '))
  expect lines.size == count
  expect phrases.is_empty() or variety(phrases).all(words => 2 * words >= phrases.size)
}

test "sentences that are too rare to draw are still shown" {
  // Each level has forty ways to say "a", and one that leads further down.
  alike = List.filled_by(40, n => "word a{n}: plain\n  form: a").join("\n")
  names = List.filled_by(40, n => "a{n}").join(" ")
  levels = List.filled_by(8, n => "template t{n + 1}: \{x: t{n} {names}}").join("\n")
  expect shown(each(3, 100), [`template t: {t8}`, `template t0: {x: b de}`, levels, alike])
    == ["a", "b", "de"]
}

test "words that are chosen one by one don't add up to a sentence that's too long" {
  // Template t{n} has 2^n words, so only one of the three slots has room for t13.
  levels = List.filled_by(13, n => "template t{n + 1}: \{x: t{n}}\{y: t{n}}").join("\n")
  lines = shown(100, [`template t: {x: t13 b}{y: t13 b}{z: t13 b}`, `template t0: {a}`, levels])
  expect lines.map(line => line.replace("a".repeat(8192), "A")) == ["Abb", "bAb", "bbA", "bbb"]
}

test "each block has as many of the model's sentences as it should, in order" (seed: u64) {
  set_time_limit(120s)
  generated = each_course(seed)
  var rng = random.new(seed), text = "\n"
  count = [1, 2, 3, 5, 10, 30, 100][rng.below(7)]
  each_block(Course.read(outline_of(generated.text)), count, piece => text.add(piece))
  blocks = text.split_text("\nc:").list()[1..].map(block => block.lines().map(line => copy line))

  var next = 0
  for at, lesson in generated.lessons {
    for exercise in lesson.exercises {
      expect blocks[next][0].ends_with(": lesson `l{at}`, exercise `t{exercise.template}`")
      lines = blocks[next][1..].map(line => copy line[2..])
      next += 1

      shown = model.shown_by_written(generated, exercise).values()
      expect lines == Set.of(lines).keys().sorted()
      expect lines.all(line => shown.any(texts => texts.has(line)))

      // A line stands for more than one sentence only if they read alike after their changes.
      stood_for = shown.count(texts => texts.any(it => lines.has(it)))
      expect lines.size <= min(count, shown.size) <= stood_for
    }
  }

  expect next == blocks.size
}
