// Splits a course file into declarations. Every line has the same shape, `keyword names: rest`, and
// an indented line is a detail of the declaration above it.
import unicode

pub data Place { file: Text, line: Int }

pub Place is Ordered

pub Place is Shown {
  fn text(self) -> Text { "{@file}:{@line}" }
}

// Something that keeps a course from being read at all, such as a name that isn't declared.
pub data Mistake { place: Place, message: Text }

pub data Line {
  place: Place,
  keyword: Text,
  names: List<Text>,
  rest: Text?,  // what follows the first colon, if there is one
}

pub data Declaration { name: Text, line: Line, details: List<Line> }

pub table Kind | shape: Str {
  feature      | "feature NAME: VALUE..."
  class        | "class NAME"
  word         | "word NAME: CLASS VALUE..."
  list         | "list NAME: NAME..."
  template     | "template NAME: TEXT"
  sound        | "sound NAME: BEGINNING..."
  change       | "change NAME"
  lesson       | "lesson NAME"
}

pub type Outline { declarations: List<(Kind, Declaration)> = [] }

pub fn Outline.new() -> Outline { Outline {} }

pub fn Outline.all(self, kind: Kind) -> List<Declaration> {
  @declarations.filter_map(((its_kind, declaration)) => {
    if its_kind == kind { declaration } else { none }
  })
}

pub fn Outline.add_file(edit self, file: Str, text: Str) {
  first_of_file = @declarations.size
  for index, written in text.trim_prefix("\u{feff}").lines() {
    place = Place { file, line: index + 1 }
    check_characters(place, written)
    (content, _comment) = written.cut('#')
    var line = read_line(place, content) else continue
    if not is_indented(content) {
      if line.keyword == Kind.template.name { line.read_text(written, has_slots: true) }
      @declarations.push(read_heading(line))
    } else if @declarations.size > first_of_file {
      edit above = @declarations[@declarations.size - 1]
      if has_spelling(above.0, line.keyword) { line.read_text(written, has_slots: false) }
      above.1.details.push(line)
    } else {
      fail line.mistake("this line is indented, but there's no declaration above it")
    }
  }
}

table has_spelling(above: Kind, keyword: Str) -> Bool {
  :word   | "form"             => true
  :change | "spell" or "merge" => true
  _       | _                  => false
}

// This has to see the comment too, or the comment could take in what an editor shows as more lines.
fn check_characters(place: Place, written: Str) {
  for c in written.chars {
    if c is '\r' | '\u{85}' | '\u{2028}' | '\u{2029}' {
      fail Mistake { place, message: "this line has a line break that isn't LF or CR LF" }
    }

    if c != '\t' and unicode.category(c) is :control {
      fail Mistake { place, message: "this line has a control character" }
    }
  }
}

fn is_indented(content: Str) -> Bool { not content.starts_with(unicode.trim(content)) }

// Returns none for a blank line.
fn read_line(place: Place, content: Str) -> Line? {
  (before, after) = content.cut(':')
  names = split_names(before)
  if names.is_empty() and after is none { return none }
  keyword = names.first()
    else fail Mistake { place, message: "expected a keyword before the colon" }
  Line { place, keyword, names: copy names[1..], rest: after.map(rest => copy unicode.trim(rest)) }
}

// A learner sees a spelling and a template's text, so there a `#` may be meant as the sign. This
// reads what follows the colon again, from the whole line.
fn Line.read_text(edit self, written: Str, has_slots: Bool) {
  if @rest is none { return }
  after_colon = written.cut(':').1 else panic("the line has a colon")
  text = without_comment(after_colon, has_slots) else {
    advice = "write `\\#` for the sign `#`, or start a comment with a space on each side of the `#`"
    fail @mistake(if has_slots { "{advice} and no `\{` after it" } else { advice })
  }

  @rest = unicode.trim(text).replace(`\#`, "#")
}

// Returns none if the first `#` that isn't written `\#` can't be taken for a comment.
fn without_comment(text: Str, has_slots: Bool) -> Str? {
  for at, byte in text.bytes {
    if byte != '#' or text[..at].ends_with(`\`) { continue }
    before = text[..at]
    comment = text[at + 1..]
    is_set_apart =
      before.bytes.last() is some(' ' | '\t') and comment.bytes.first() is none | some(' ' | '\t')
    if not is_set_apart or (has_slots and comment.has('{')) { return none }
    return before
  }

  text
}

fn read_heading(line: Line) -> (Kind, Declaration) {
  kind = Kind.from_name(line.keyword)
    else fail line.unknown_keyword("feature, class, word, list, template, sound, change or lesson")
  [name] = line.names else fail line.expected(kind.shape)
  if (line.rest is none) != (kind is :class | :change | :lesson) { fail line.expected(kind.shape) }
  (kind, Declaration { name, line, details: [] })
}

// A name is the same whether an accented letter in it was typed as one character or as two.
pub fn split_names(text: Str) -> List<Text> { unicode.words(text).map(word => unicode.nfc(word)) }

pub fn Line.names_after_colon(self) -> List<Text> { split_names(@rest else "") }

// Returns the names on a line that has to have some, and no colon.
pub fn Line.only_names(self, shape: Str) -> [Text] {
  from self

  if @names.is_empty() or @rest is not none { fail @expected(shape) }
  @names
}

pub fn Line.mistake(self, message: Str) -> Mistake { Mistake { place: @place, message } }

pub fn Line.expected(self, shape: Str) -> Mistake { @mistake("expected `{shape}`") }

pub fn Line.unknown_keyword(self, choices: Str) -> Mistake {
  @mistake("expected {choices}, but found `{@keyword}`")
}

// The names that have been declared for one kind of thing, and what each stands for.
pub type Names<T> { what: Text, entries: Map<Text, (Place, T)> }

pub fn Names.new<T>(what: Str) -> Names<T> { Names { what, entries: Map() } }

pub fn Names.declare(edit self, line: Line, name: Str, take meaning: T) {
  if @entries.get(name) is some((first, _)) {
    fail line.mistake("`{name}` is already declared at {first}")
  }

  @entries[name] = (line.place, meaning)
}

pub spec fn Names.meaning(self, name: Str) -> T? { @entries.get(name)?.1 }

// `line` is where the name is used.
pub fn Names.find(self, line: Line, name: Str) -> read T {
  from self

  entry = @entries.get(name) else fail line.mistake("there's no {@what} named `{name}`")
  entry.1
}
