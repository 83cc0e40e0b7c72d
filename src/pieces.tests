import ./course { Course }
import ./findings
import ./helpers { outline_of, plain_words }

const italian = """
  sound vowel: a e i o u
  sound impure: z
  change articles
    spell il before vowel: l’
    spell il before impure: lo
    spell un before impure: uno
  change euphony
    spell di before vowel: d'
    spell e before vowel: ed
    spell amico before impure: zamico
  change merged
    merge di with il: del
    merge di with il before impure: dello
    merge in with il: n'  # as if it were so
    merge in with un before vowel: nun
  list nothing:
  template opens: (\{il}
  template closes: \{il})
  template ends: \{e} \{di}
  template starts: \{il} \{zio}
  """

// Returns the example for a template with this text, which may use a word more than once.
fn shown(text: Str) -> Text {
  pieces = text.split('{').list()
  var wording = copy pieces[0]
  for at, piece in pieces[1..] { wording += "\{s{at}: {piece}" }
  words = plain_words("di in il un e amico zio gatto")
  course =
    Course.read(outline_of("template t: {wording}\nlesson one\n  exercise t\n{italian}\n{words}"))
  for fault, finding in findings.check(course).by_fault {
    if fault is :untaught(_, _) and finding.witness?.example is some(:sentence(it) | :sketch(it)) {
      return it
    }
  }

  panic("no word is taught")
}

test "a word is spelled by the sound of the next" {
  expect shown(`{il} {amico} {e} {il} {zio}, {il} {gatto}`) == "l’amico ed lo zio, il gatto"
}

test "the next word is judged by its form's spelling, even if it's changed too" {
  expect shown(`{il} {amico} {zio}`) == "l’zamico zio"
  expect shown(`{e} {in} {un} {amico}`) == "ed nun amico"
}

test "a merge with a sound comes before any other line" {
  expect shown(`{di} {il} {zio}`) == "dello zio"
  expect shown(`{in} {un} {gatto}`) == "in un gatto"
}

test "a plain merge gives way to a `spell` line for its second word, but not for its first" {
  expect shown(`{di} {il} {gatto}`) == "del gatto" and shown(`{di} {il}`) == "del"
  expect shown(`{di} {il} {amico}`) == "d'l’amico"
}

test "only spaces and tabs can stand between neighbors" {
  expect shown("\{di}{each("", " ", " \t ")}\{il}\t\{gatto}") == "del\tgatto"
  between = each(", ", " - ", " 3 ", "\u{a0}", " \u{202f}")
  expect shown("\{di}{between}\{il}{between}\{amico}") == "di{between}il{between}amico"
}

test "words are neighbors across templates, unless their text parts them" {
  expect shown(`{ends} {starts}`) == "e dello zio"
  expect shown(`{di} {opens} {zio}`) == "di (lo zio"
  expect shown(`{di} {closes} {zio}`) == "del) zio"
}

test "a gap is nobody's neighbor" {
  expect shown(`{di} {lost} {il} {nothing} {amico}`) == "di [lost] il [s3?] amico"
  expect shown(`{di} {il} {lost}`) == "del [lost]"
}

test "space is dropped after a new spelling that ends in an apostrophe, whatever follows" {
  expect shown("\{in} \{il} \t, \{in} \{il} \{lost} \{in} \{il}\u{a0}!") == "n', n'[lost] n'\u{a0}!"
}
