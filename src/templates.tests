import ./helpers { mistake_in, with_spanish }

// Returns the outermost template.
fn template(lines: [Str]) -> Template {
  Grammar.read(with_spanish(lines)).templates.last() else panic("the test has a template")
}

fn refusal(detail: Str) -> Text {
  mistake_in(() => template([`template t: {el} {gato} {rojo} {y}`, "  agree el with gato", detail]))
}

test "a restriction on a follower moves to the origin" {
  t = template([
    `template t: {rojo} {el} {gato}`,
    "  only rojo: f",
    "  agree rojo with el",
    "  agree el with gato",
  ])
  expect t.order[0] == 2
  expect t.leaders_by_slot() == [[1, 1], [2, 2], []]
  expect t.slots.map(slot => slot.follows.map(link => link.origin)) == [[2, 2], [2, 2], []]
  expect t.slots.map(slot => slot.pattern.values.size) == [0, 0, 1]
}

test "there's a margin on each side of every slot, even an empty one" {
  expect template([`template t: ¿{el}{gato}, {y}`]).margins() == ["¿", "", ", ", ""]
}

test "constraints that can't be met are refused" {
  expect refusal("  agree rojo with y") == "3: `y` has no gender"
  expect refusal("  only y: sg") == "3: `y` has no number"
  expect refusal("  agree el with rojo: number") == "3: `el` already follows a slot in number"
  expect refusal("  agree gato with el: number")
    == "1: these slots follow each other in a circle: el, gato"
  expect refusal("  only el: sg\n  only gato: pl") == "4: this leaves `gato` with no number"
  expect refusal("  is sg pl") == "3: `t` is given number twice"
}

test "malformed constraints are refused" {
  expect refusal("  head noun") == "3: `t` has no slot named `noun`"
  expect refusal("  agree y with gato")
    == "3: name the features that `y` agrees in, since its words' class doesn't"
  expect refusal(each("  agree rojo gato", "  agree rojo with gato:"))
    .starts_with("3: expected `agree")
  expect refusal("  only el") == "3: expected `only SLOT...: VALUE...`"
  expect refusal("  form: x") == "3: expected agree, only, head, is or alone, but found `form`"
}
