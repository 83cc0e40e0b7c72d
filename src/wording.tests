import ./helpers { mistake_in, outline_of }

fn wording(text: Str) -> Wording {
  Wording.read(outline_of("template t: {text}").all(:template)[0].line)
}

fn refusal(text: Str) -> Text { mistake_in(() => wording(text)) }

test "slots are set between punctuation" {
  expect wording(`¿{el}{noun: animals foods}: 3?`) == Wording {
    parts: [:text("¿"), :slot(0), :slot(1), :text(": 3?")],
    slots: [
      SlotText { name: "el", sources: ["el"] },
      SlotText { name: "noun", sources: ["animals", "foods"] },
    ],
  }
}

test "a word outside a slot is refused" {
  expect refusal(`{a} 和 {b}`)
    == "1: `和` can't be checked outside a slot; declare the word, and put it in braces"
}

test "an ending that's written with marks is refused outside a slot" {
  // This is the plural ending that makes Hindi "kitab" into "kitaben".
  expect refusal("\{kitab}\u{947}\u{902}")
    == "1: `\u{947}\u{902}` can't be checked outside a slot; declare the word, and put it in braces"
}

fn chars_with(property: Str) -> List<Char> {
  bounds = unicode.property_ranges(property) else panic("Unicode has this property")
  var chars = List<Char>()
  for range in bounds.chunks(2) {
    for code in range[0]..=range[1] { chars.push(Char.of(u32(code)) else continue) }
  }

  chars
}

test "nothing that spells a word in any script can go outside a slot" {
  // Names are made of what words are, and also of numbers, joining punctuation and invisible hints.
  spelling = chars_with("ID_Continue").filter(c => {
    not unicode.category(c).label.starts_with("N")
      and not unicode.is_punctuation_or_symbol(c)
      and not unicode.is_default_ignorable(c)
  })

  expect spelling.size > 100_000
  expect spelling.count(c => refusal("\{a}{c}") == "no mistake") == 0
}

test "punctuation, digits and emoji can go outside a slot" {
  for c in chars_with("Punctuation") + chars_with("Nd") + chars_with("Emoji_Component") {
    written = if c == '#' { `\#` } else { "{c}" }
    if c is not '\{' | '}' { expect refusal("\{a}{written}") == "no mistake" }
  }

  expect refusal("1\u{fe0f}\u{20e3} \{a} ❤\u{fe0f}") == "no mistake"
}

test "a malformed slot is refused" {
  expect refusal(`{a {b}`) == "1: a `\{` has no `}`"
  expect refusal(`{a}}`) == "1: a `}` has no `\{`"
  expect refusal(each(`{}`, `{a b}`, `{a:}`, `{:a}`))
    == "1: expected `\{NAME}` or `\{SLOT: NAME...}`"
  expect refusal(`{y} {y}`) == "1: two slots are named `y`; rename one, as in `\{other: y}`"
  expect refusal("?") == "1: a template needs at least one slot"
}
