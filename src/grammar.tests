import ./helpers { mistake_in, outline_of }

fn grammar_of(lines: [Str]) -> Grammar {
  Grammar.read(outline_of("{lines.join("\n")}\nclass c\nword a: c\nword b: c"))
}

fn refusal(lines: [Str]) -> Text { mistake_in(() => grammar_of(lines)) }

test "a slot draws from words, lists and templates, wherever they're declared" {
  grammar = grammar_of([
    `template outer: {x: b all}`,
    "list all: few",
    "  inner b",
    "list few: a",
    `template inner: {a}`,
  ])
  expect grammar.templates.map(template => template.name) == ["inner", "outer"]
  expect grammar.templates[1].slots[0].fillers.map(filler => grammar.name_of(filler))
    == ["b", "a", "inner"]
}

test "nothing may contain itself" {
  expect refusal([`template t: {x: l}`, "list l: a t"]) == "2: `l` contains itself: l > t > l"
  expect refusal([`template t: {t}`]) == "1: `t` contains itself: t > t"
}

test "words, lists and templates share their names" {
  expect refusal(["list a: b"]) == "1: `a` is already declared at c:3"
  expect refusal(["list l: a", `template l: {a}`]) == "2: `l` is already declared at c:1"
  expect refusal(["list l: a", "  z"]) == "2: there's no word, list or template named `z`"
}

test "a list's later lines have only names" {
  expect refusal(["list l: a", "  b: a"]) == "2: expected `NAME...`"
}
