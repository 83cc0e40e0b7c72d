// The sentences that have been chosen for one block.
import ./course { Exercise }
import ./drafts { Draft, is_sentence }
import ./grammar { Grammar }

pub type SampleCount = Int where 1 <= it <= 100

// It keeps no drafts, since a deeply nested one is far larger than its text.
pub type Selection {
  pub readonly grammar: read Grammar,
  pub readonly exercise: Exercise,
  pub readonly count: SampleCount,
  // Each sentence with its changes, by its text before they're made.
  shown: Map<Text, Text> = Map(),
}
  claim @shown.size <= @count
  claim every _, text in @shown { is_sentence(@grammar, @exercise, text) }

pub fn Selection.new(grammar: Grammar, exercise: Exercise, count: SampleCount) -> Selection {
  Selection { grammar, exercise, count }
}

pub fn Selection.size(self) -> Size { @shown.size }

pub fn Selection.is_full(self) -> Bool { @shown.size == @count }

// Adds a way that has no gap, unless one that's spelled alike is there. Returns that spelling.
pub fn Selection.add(edit self, draft: Draft) -> Text {
  require not @is_full()

  written = draft.written(@grammar)
  if @shown.has(written) { return written }
  :sentence(text) = draft.example(@grammar, @exercise) else panic("a sample has a gap")
  @shown[written] = text
  written
}

pub fn Selection.lines(self) -> List<Text> {
  claim result.size <= @count
  claim every at in 1..result.size { result[at - 1] < result[at] }
  claim every line in result { is_sentence(@grammar, @exercise, line) }

  var lines = @shown.values().sorted()
  lines.dedup()
  lines
}
