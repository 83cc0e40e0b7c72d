// A sentence as a row of pieces, in which neighbors stand side by side, and its text once the
// changes are made.
import ./changes { ChangeId, Changes, Neighbor, Rewrite, nobody }

// A word, a gap or some punctuation, with the spaces and tabs that follow it.
pub data Piece { word: Neighbor = nobody, text: Text, space: Text = "" }

// The text with no changes made.
pub spec fn written_text(pieces: [Piece]) -> [u8] {
  pieces.flat_map(piece => piece.text.bytes + piece.space.bytes)
}

const spaces = ascii_set(" \t")

// Says whether the words on either side of this text of a template are neighbors.
pub fn is_space(text: Str) -> Bool { text.bytes.skip(0, spaces) == text.size }

pub fn add_text(edit pieces: List<Piece>, text: Str) {
  claim written_text(pieces) == written_text(old pieces) + text.bytes

  size = text.bytes.skip(0, spaces)
  if size > 0 {
    // A template's text is trimmed, so something comes before any space.
    pieces[pieces.size - 1].space.add(text[..size])
  }

  if size < text.size { pieces.push(Piece { text: text[size..] }) }
}

// There's nobody beyond either end.
fn word_at(pieces: [Piece], at: Int) -> Neighbor { pieces.get(at)?.word else nobody }

fn merge_at(changes: Changes, pieces: [Piece], at: Int) -> read Rewrite? {
  from changes

  changes.merge_for(word_at(pieces, at), word_at(pieces, at + 1), word_at(pieces, at + 2))
}

// Returns the line that applies to this piece. A merge applies to both of its words.
fn rewrite_at(changes: Changes, pieces: [Piece], at: Size) -> read Rewrite? {
  from changes

  // A gap is never covered up with a spelling, and no punctuation is replaced.
  claim if pieces.get(at)?.word.form is none { result is none }

  // No word is in two merges.
  claim merge_at(changes, pieces, at - 1) is none or merge_at(changes, pieces, at) is none

  merge_at(changes, pieces, at - 1)
    else merge_at(changes, pieces, at)
    else changes.spell_for(word_at(pieces, at), word_at(pieces, at + 1))
}

// A merge is shown in place of its second word, and so has the space that follows that one.
fn shown_at(changes: Changes, pieces: [Piece], at: Size) -> Text {
  piece = pieces[at]
  rewrite = rewrite_at(changes, pieces, at) else return piece.text + piece.space
  if merge_at(changes, pieces, at) is not none { return "" }
  if rewrite.spelling.ends_with("'") or rewrite.spelling.ends_with("’") { return rewrite.spelling }
  rewrite.spelling + piece.space
}

pub fn changed_text(changes: Changes, pieces: [Piece]) -> Text {
  // Where no line applies, the text is just as it was written.
  claim if every at in 0..pieces.size { rewrite_at(changes, pieces, at) is none } {
    result.bytes == written_text(pieces)
  }

  var text = ""
  for at in 0..pieces.size { text.add(shown_at(changes, pieces, at)) }
  text
}

pub fn applies_in(changes: Changes, pieces: [Piece], change: ChangeId) -> Bool {
  for at in 0..pieces.size {
    if rewrite_at(changes, pieces, at)?.change == change { return true }
  }

  false
}
