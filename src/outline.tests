import ./helpers { mistake_in, outline_of }

fn refusal(text: Str) -> Text { mistake_in(() => outline_of(text)) }

test "details belong to the declaration above them" {
  text = "\u{feff}# Nouns\r\nword gato: noun m  # cat\r\n\r\n\tform sg:  el: gato \r\nlesson one"
  [word] = outline_of(text).all(:word) else panic("there's one word")
  expect word.name == "gato" and word.line.names_after_colon() == ["noun", "m"]
  expect word.details == [
    Line { place: Place { file: "c", line: 4 }, keyword: "form", names: ["sg"], rest: "el: gato" },
  ]
}

test "a name is the same however its accent was typed" {
  expect split_names("aqui\u{301}\u{a0}aquí") == ["aquí", "aquí"]
}

test "a malformed line is refused" {
  expect refusal("\nwrod a: b")
    == "2: expected feature, class, word, list, template, sound, change or lesson, but found `wrod`"
  expect refusal("word a b: noun") == "1: expected `word NAME: CLASS VALUE...`"
  expect refusal("word a") == "1: expected `word NAME: CLASS VALUE...`"
  expect refusal("lesson a: b") == "1: expected `lesson NAME`"
  expect refusal(": b") == "1: expected a keyword before the colon"
  expect refusal("lesson \u{1b}a") == "1: this line has a control character"
  expect refusal("lesson a # \u{1b}") == "1: this line has a control character"
}

// All that Unicode says must end a line.
const line_breaks: List<Text> = [
  "\n",
  "\r\n",
  "\r",
  "\u{b}",
  "\u{c}",
  "\u{85}",
  "\u{2028}",
  "\u{2029}",
]

test "no line that an editor shows is lost in the line before it" (comment: Text) {
  lines = ["# Unit 1", "word a: c", "  form sg: a", "  form pl: b", "lesson one", "  teaches a"]
  line_break = line_breaks[each(0..line_breaks.size)]
  at = each(1..lines.size)
  mark = if lines[at - 1].contains("form") { " # " } else { " #" }
  before = lines[..at].join("\n") + each("", mark + comment)
  after = lines[at..].join("\n")

  parsed = outline_of(before + line_break + after) catch _ {
    // A refusal loses nothing, but it needs a reason.
    expect not line_break.ends_with("\n") or not comment.chars.all(c => unicode.is_printable(c))
    return
  }

  expect parsed == outline_of("{before}\n{after}")
}

// Returns every text of up to `size` characters, from those that could matter to a comment.
fn all_texts(size: Int) -> List<Text> {
  if size == 0 { return [""] }
  [""] + all_texts(size - 1).flat_map(start => "é#\\ \t\u{a0}\{:".chars.map(c => "{start}{c}"))
}

// Returns the spelling or the template's text that's read after the colon, or none if it's refused.
fn text_read(kind: Kind, written: Str) -> Text? {
  start = if kind is :word { "word w: c\n  form sg:" } else { "template t:" }
  declaration = (outline_of(start + written) catch _ { return none }).all(kind)[0]
  (declaration.details.first() else declaration.line).rest
}

test "any spelling or template's text can be written, and is read back whole" {
  kind = each(Kind.word, Kind.template)
  comment = each("", " #", "\t#\t", ` # a #4 \# b: c}`)
  for text in all_texts(4) {
    if unicode.trim(text) != text { continue }
    expect text_read(kind, text.replace("#", `\#`) + comment) == text
  }
}

// Tries every way to see what's written as a text and then a comment that's set apart, or none.
fn text_meant(kind: Kind, written: Str) -> Text? {
  for size in 0..=written.size {
    text = written.first_bytes(size)
    comment = written[text.size..]
    is_set_apart = "{comment} ".replace("\t", " ").starts_with(" # ")
    hides_a_slot = kind is :template and comment.has('{')
    if text.count("#") == text.count(`\#`)
        and (comment.is_empty() or (is_set_apart and not hides_a_slot)) {
      return unicode.trim(text).replace(`\#`, "#")
    }
  }

  none
}

test "no slot or part of a spelling is lost to a comment that isn't set apart" {
  kind = each(Kind.word, Kind.template)
  for written in all_texts(5) {
    expect (written, text_read(kind, written)) == (written, text_meant(kind, written))
  }
}

test "any other `#` starts a comment" {
  before = each(
    "",
    "feature f: a",
    "class c\n  has f",
    "word w: c",
    `word w: c\`,
    "word w: c\n  form",
    "list l: a\n  form",
    "list l: a\n  form: a",
    "template t: \{a}\n  only a: sg",
    "lesson l\n  template t: a",
  )

  for comment in all_texts(3) {
    expect outline_of("{before}#{comment}") == outline_of(before)
  }
}

test "a declaration doesn't go on into the next file" {
  var parsed = outline_of("lesson one")
  expect mistake_in(() => parsed.add_file("d", "  requires one"))
    == "1: this line is indented, but there's no declaration above it"
}

test "a name is declared once, and before it's looked up" {
  line = outline_of("lesson one").all(:lesson)[0].line
  var names = Names<Int>.new("lesson")
  names.declare(line, "one", 7)
  expect names.find(line, "one") == 7
  expect mistake_in(() => names.declare(line, "one", 8)) == "1: `one` is already declared at c:1"
  expect mistake_in(() => copy names.find(line, "two")) == "1: there's no lesson named `two`"
}
