import ./grammar { Grammar }
import ./helpers { with_spanish }

// The forest doesn't look inside words and templates, so any ids will do.
fn some_ids() -> (WordId, TemplateId) {
  grammar = Grammar.read(with_spanish([`template t: {y}`]))
  (WordId.at(grammar.lexicon.words, 0), TemplateId.at(grammar.templates, 0))
}

// Returns a phrase with two slots, which are both filled by `fill`.
fn Forest.twice(edit self, template: TemplateId, fill: NodeId) -> NodeId {
  first = @step(none, Site { template, slot: 1 }, fill)
  both = @step(first, Site { template, slot: 0 }, fill)
  @phrase(template, both)
}

test "an example has the leaf that was asked for, and no other gap that it can avoid" {
  (word, template) = some_ids()
  var forest = Forest.new()
  gap = forest.leaf(:word(word, 0), true)
  whole = forest.leaf(:word(word, 1), false)
  _unused = forest.leaf(:skipped, true)
  choice = forest.either([gap, whole])
  root = forest.twice(template, choice)
  expansion = forest.finish(root)

  expect expansion.way_count() == 4
  expect expansion.leaves()
    == [(:word(word, 0), Cost { gaps: 1, words: 2 }), (:word(word, 1), Cost { gaps: 0, words: 2 })]

  // The gap could go in either slot, and a tie goes to the one that's filled first.
  expect expansion.draft_with(:word(word, 0))
    == Draft { template, fills: [:word(word, 1), :word(word, 0)] }
  expect expansion.draft_with(:word(word, 1))
    == Draft { template, fills: [:word(word, 1), :word(word, 1)] }
}

test "a sentence of 2^100 words is neither counted nor built" {
  (word, template) = some_ids()
  var forest = Forest.new()
  a = forest.leaf(:word(word, 0), false)
  b = forest.leaf(:word(word, 1), false)
  var root = forest.either([a, b])
  for _ in 0..100 { root = forest.twice(template, root) }
  expansion = forest.finish(root)

  expect expansion.way_count() is none and expansion.leaves().size == 2
  expect expansion.draft_with(:word(word, 0)) is none
}
