import ./helpers { with_spanish }

// Returns how many features each slot of the outermost template forgets.
fn forgotten_counts(lines: [Str]) -> List<Int> {
  grammar = Grammar.read(with_spanish(lines))
  template = grammar.templates.last() else panic("the test has a template")
  List.filled_by(template.slots.size, slot => Int(forgotten(grammar, template, slot).size))
}

test "a slot that has to agree is noted unless it follows a slot or stands alone" {
  expect forgotten_counts([
    `template t: {el} {gato} {rojo} {ser}`,
    "  agree el with gato",
    "  agree rojo with gato: number",
    "  only rojo: m",
    "  alone ser",
  ]) == [0, 0, 1, 0]
}

test "a head hands its duty to agree to the outer template" {
  inner = `template inner: {muy} {rojo}`
  expect forgotten_counts([inner, "  head rojo"]) == [0, 0]
  expect forgotten_counts([inner, "  head rojo", "  is sg"]) == [0, 1]
  expect forgotten_counts([inner, "  head rojo", `template t: {inner}`]) == [2]
}

test "each `alone` line of a template counts" {
  expect forgotten_counts([`template t: {el} {rojo} {ser}`, "  alone el", "  alone ser"])
    == [0, 2, 0]
}
