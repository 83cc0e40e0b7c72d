// The text of a template, such as `¿{article: articles} {noun: animals foods}?`.
import unicode
import ./outline { Line, split_names }

pub type Part = text(Text) | slot(Size)

// `sources` names the words, lists and templates that the slot draws from.
pub data SlotText { name: Text, sources: List<Text> }

pub data Wording { parts: List<Part>, slots: List<SlotText> }

pub fn Wording.read(line: Line) -> Wording {
  var wording = Wording { parts: [], slots: [] }
  pieces = (line.rest else "").split('{').list()
  wording.add_text(line, pieces[0])
  for piece in pieces[1..] {
    (inside, some(after)) = piece.cut('}') else fail line.mistake("a `\{` has no `}`")
    wording.add_slot(line, inside)
    wording.add_text(line, after)
  }

  if wording.slots.is_empty() { fail line.mistake("a template needs at least one slot") }
  wording
}

fn Wording.add_text(edit self, line: Line, text: Str) {
  if text.has('}') { fail line.mistake("a `}` has no `\{`") }

  // A word outside a slot would escape every check.
  for word in unicode.words(text) {
    if word.chars.any(spells_words) {
      fail line.mistake(
        "`{word}` can't be checked outside a slot; declare the word, and put it in braces"
      )
    }
  }

  if not text.is_empty() { @parts.push(:text(text)) }
}

// Many scripts write vowels, tones and whole endings as marks. An invisible mark, such as the one
// that follows an emoji, spells nothing.
fn spells_words(c: Char) -> Bool {
  is_mark = unicode.category(c) is :nonspacing_mark | :spacing_mark
  unicode.is_letter(c) or (is_mark and not unicode.is_default_ignorable(c))
}

fn Wording.add_slot(edit self, line: Line, inside: Str) {
  (before, after) = inside.cut(':')
  sources = split_names(after else before)
  ([name], [_, ..]) =
    (split_names(before), sources) else fail line.expected("\{NAME}` or `\{SLOT: NAME...}")
  if @slots.any(slot => slot.name == name) {
    fail line.mistake("two slots are named `{name}`; rename one, as in `\{other: {sources[0]}}`")
  }

  @parts.push(:slot(@slots.size))
  @slots.push(SlotText { name, sources })
}
