// One way to fill a template, and how it's shown. This module checks a draft against the template's
// lines as they were written, and shares nothing with the search that proposes it.
import ./changes { ChangeId }
import ./course { Exercise }
import ./features { Value }
import ./fillings { is_filling, is_spelled, is_valid, spelling_of, text_of, values_of }
import ./grammar { Grammar, TemplateId }
import ./lexicon { WordId }
import ./pieces { Piece, add_text, applies_in, changed_text, written_text }

pub type Fill =
  | word(WordId, reading: Size)
  | phrase(Draft)
  | blank  // No word fits here, or in a slot that this one follows.

// There's a fill for each of the template's slots.
pub data Draft { template: TemplateId, fills: List<Fill> }

// Each fill comes with its slot, and they may be in any order.
pub fn Draft.of_slots(template: TemplateId, take fills: List<(Size, Fill)>) -> Draft {
  fills.sort_by(((slot, _)) => slot)
  var draft = Draft { template, fills: [] }
  for (_, fill) in take fills { draft.fills.push(fill) }
  draft
}

// A sketch has gaps in brackets, so it isn't a sentence that a learner could be shown.
pub type Example = sentence(Text) | sketch(Text)

pub fn Draft.example(self, grammar: Grammar, exercise: Exercise) -> Example {
  claim @comes_from(grammar, exercise)
  claim (result is :sketch(_)) == not is_spelled(grammar, :phrase(self))

  // A sentence is a way to fill the exercise, in the spellings that were written for its forms,
  // with the changes made to those.
  claim if result is :sentence(text) {
    is_filling(grammar, exercise, :phrase(self))
      and written_text(@pieces(grammar)) == text_of(grammar, :phrase(self))
      and text == changed_text(grammar.changes, @pieces(grammar))
  }

  if not @comes_from(grammar, exercise) { panic("an example doesn't come from its template") }
  text = changed_text(grammar.changes, @pieces(grammar))
  if @has_gap(grammar) { :sketch(text) } else { :sentence(text) }
}

// Says that the text is a whole sentence of the exercise, with its changes made.
pub spec fn is_sentence(grammar: Grammar, exercise: Exercise, text: Text) -> Bool {
  any draft: Draft {
    is_filling(grammar, exercise, :phrase(draft))
      and is_spelled(grammar, :phrase(draft))
      and text == changed_text(grammar.changes, draft.pieces(grammar))
  }
}

// Returns the text before any change is made.
pub fn Draft.written(self, grammar: Grammar) -> Text {
  claim if is_spelled(grammar, :phrase(self)) { result.bytes == text_of(grammar, :phrase(self)) }

  var text = ""
  for piece in @pieces(grammar) {
    text.add(piece.text)
    text.add(piece.space)
  }

  text
}

pub fn Draft.has_change(self, grammar: Grammar, change: ChangeId) -> Bool {
  applies_in(grammar.changes, @pieces(grammar), change)
}

fn Draft.comes_from(self, grammar: Grammar, exercise: Exercise) -> Bool {
  @template == exercise.template
    and @checked_values(grammar, @has_blank()) is some(values)
    and exercise.demand.allows_all(values)
}

// Returns the values that the draft has as a whole, or none if it breaks any of its lines.
fn Draft.checked_values(self, grammar: Grammar, may_have_blanks: Bool) -> List<Value>? {
  claim if not may_have_blanks {
    (result is not none) == is_valid(grammar, :phrase(self))
      and if result is some(values) { values == values_of(grammar, :phrase(self)) }
  }

  template = grammar.templates[@template]
  if @fills.size != template.slots.size { return none }

  var rows = List<List<Value>>()
  for at, slot in template.slots {
    rows.push(match @fills[at] {
      :word(word, reading) if slot.fillers.has(:word(word)) =>
        grammar.lexicon.words[word].readings[reading].values
      :phrase(inner) if slot.fillers.has(:template(inner.template)) =>
        try inner.checked_values(grammar, may_have_blanks)
      :blank if may_have_blanks => []
      else => return none
    })
  }

  if may_have_blanks { template.rules.check_with_blanks(rows) } else { template.rules.check(rows) }
}

fn Draft.has_blank(self) -> Bool {
  claim if result {
    every grammar: Grammar { not is_spelled(grammar, :phrase(self)) }
  }

  @fills.any(fill => fill is :blank or (fill is :phrase(inner) and inner.has_blank()))
}

fn Draft.has_gap(self, grammar: Grammar) -> Bool {
  claim result == not is_spelled(grammar, :phrase(self))

  @fills.any(fill => match fill {
    :word(word, reading) => grammar.lexicon.words[word].form_of(reading).spelling is none
    :phrase(inner) => inner.has_gap(grammar)
    :blank => true
  })
}

fn Draft.pieces(self, grammar: Grammar) -> List<Piece> {
  claim if is_spelled(grammar, :phrase(self)) {
    written_text(result) == text_of(grammar, :phrase(self))
  }

  var pieces = List<Piece>()
  @write(grammar, edit pieces)
  pieces
}

fn Draft.write(self, grammar: Grammar, edit pieces: List<Piece>) {
  claim if is_spelled(grammar, :phrase(self)) {
    written_text(pieces) == written_text(old pieces) + text_of(grammar, :phrase(self))
  }

  template = grammar.templates[@template]
  for part in template.parts {
    match part {
      :text(fixed) => add_text(edit pieces, fixed)
      :slot(at) => match @fills[at] {
        :word(word, reading) => pieces.push(Piece {
          word: grammar.neighbor(word, reading),
          text: word_text(grammar, word, reading),
        })
        :phrase(inner) => inner.write(grammar, edit pieces)
        :blank => pieces.push(Piece { text: "[{template.slots[at].name}?]" })
      }
    }
  }
}

fn word_text(grammar: Grammar, id: WordId, reading: Size) -> Text {
  // A missing form is only ever shown in brackets.
  claim match spelling_of(grammar, id, reading) {
    some(spelling) => result == spelling
    none => result.starts_with("[") and result.ends_with("]")
  }

  word = grammar.lexicon.words[id]
  form = word.form_of(reading)
  if form.spelling is some(spelling) { return spelling }
  if form.values.is_empty() { return "[{word.name}]" }
  "[{word.name}: {grammar.features.describe(form.values)}]"
}
