import random
import ./helpers { mistake_in, outline_of, with_spanish }

fn has_sound(grammar: Grammar, form: WordForm) -> Bool {
  line = outline_of("lesson one").all(:lesson)[0].line
  grammar.sounds.onset(form) is some(onset) and grammar.sounds.onsets_with(line, "s").has(onset)
}

// Says whether a form with this spelling has a sound with these beginnings.
fn covers(beginnings: Str, spelling: Str) -> Bool {
  grammar =
    Grammar.read(outline_of("sound s: {beginnings}\nclass c\nword w: c\n  form: {spelling}"))
  form = WordForm { word: WordId.at(grammar.lexicon.words, 0), form: 0 }
  has_sound(grammar, form)
}

test "a form has a sound if it starts with any of its beginnings" {
  expect covers("z gn sp", each("zio", "gnomo", "sp"))
  expect not covers("z gn sp", each("gatto", "s", "pizza", "'z"))
}

test "case is ignored, and so is how an accent was typed" {
  expect covers(
    each("é", "É", "e\u{301}", "E\u{301}"),
    each("été", "Été", "e\u{301}t", "E\u{301}t"),
  )
  expect covers("ΟΣ", "οσμή") and covers("ij", "IJs")
}

test "a letter doesn't cover itself with an accent" {
  expect not covers("e", each("été", "E\u{301}té", "e\u{331}")) and not covers("é", each("et", "è"))
  expect not covers("ɛ", "ɛ\u{303}") and covers("ɛ\u{303}", "Ɛ\u{303}t")
  expect not covers("ẹ", "ẹ\u{301}") and covers("e\u{301}\u{323}", "ẹ\u{301}")
}

test "a letter covers itself with a vowel sign" {
  expect covers("क", "किताब") and covers("ش", "ش\u{64e}مس")
}

// Returns the spellings that have the sound s.
fn spellings_with_sound(lines: [Str]) -> List<Text> {
  grammar = Grammar.read(with_spanish(lines))
  var spellings = List<Text>()
  for id: WordId, word in grammar.lexicon.words {
    for at, form in word.forms {
      if has_sound(grammar, WordForm { word: id, form: at }) {
        spellings.push(form.spelling else "missing")
      }
    }
  }

  spellings
}

test "each form is judged by its own spelling, and a missing one has no sound" {
  expect spellings_with_sound(["sound s: e p"]) == ["pez", "el", "es"]
}

test "every `except` line takes words and lists out of its own sound" {
  expect spellings_with_sound([
    "sound s: e p g u",
    "  except pez",
    "  except some un",
    "sound other: e",
    "  except el",
    "list some: gato ser",
  ]) == ["el"]
}

fn refusal(lines: [Str]) -> Text { mistake_in(() => Grammar.read(with_spanish(lines))) }

test "a malformed sound is refused" {
  expect refusal([each("sound s", "sound s:", "sound: a", "sound s t: a")])
    == "1: expected `sound NAME: BEGINNING...`"
  expect refusal(["sound s: a", "sound s: e"]) == "2: `s` is already declared at c:1"
  expect refusal(["sound s: a", "  e i"]) == "2: expected except, but found `e`"
  expect refusal(["sound s: a", each("  except", "  except el: sg")])
    == "2: expected `except NAME...`"
  expect refusal(["sound s: a", "  except z"]) == "2: there's no word, list or template named `z`"
  expect refusal(["sound s: a", each("  except t", "  except l"), `template t: {y}`, "list l: y t"])
    == "2: `t` is a template, and not a word"
}

expect refusal(["sound gato: g"]) == "no mistake"

const signs: List<Text> = ["a", "é", "8", "'", "-", ".", "/", ":", "¿", "、", ",", ";"]

// The Greek question mark looks like a semicolon, and NFC turns it into one.
expect covers("\u{37e}", "\u{37e}a")

test "a sound is refused if it has a comma or a semicolon, and else has each beginning" (
  seed: u64,
) {
  var rng = random.new(seed)
  beginnings = List.filled_by(1 + rng.below(3), _ => {
    List.filled_by(1 + rng.below(3), _ => signs[rng.below(signs.size)]).join("")
  })

  written = beginnings.join([" ", "\t", "\u{a0}"][rng.below(3)])
  if written.has(',') or written.has(';') {
    expect refusal(["sound s: {written}"]).starts_with("1: beginnings are parted by spaces")
  } else {
    expect beginnings.all(beginning => covers("{written} # a, b; c", "{beginning}z"))
  }
}
