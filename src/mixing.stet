// Draws sentences from an exercise's forest, with a mix of words in every slot.
import random { Rng }
import ./drafts { Draft, Fill }
import ./forest { Expansion, NodeId, Site, max_example_words }
import ./lexicon { WordId }
import ./selection { Selection }

// After this many repeats in a row, the sentences that are left are too few or too rare to draw.
const max_repeats = 10

// A slot as it's reached from the exercise, so a template that fills two slots is mixed in each.
// The exercise itself is 0.
type Position = Size

type Mixer {
  expansion: read Expansion,
  rng: Rng = random.new(0),  // The seed is fixed, so that a command always prints the same blocks.
  positions: Map<(Position, Site), Position> = Map(),
  word_uses: Map<(Position, WordId), Int> = Map(),
  node_uses: Map<(Position, NodeId), Int> = Map(),
  spare_words: Int = 0,  // how many more the sentence that's being drawn may have than it needs
}

// This may leave the selection short, even if the exercise has other sentences.
pub fn draw_sentences(expansion: Expansion, edit selection: Selection) {
  least = expansion.forest.cost(expansion.root)
  if not least.can_be_shown() { return }

  var mixer = Mixer { expansion }, repeats = 0
  while not selection.is_full() and repeats < max_repeats {
    mixer.spare_words = max_example_words - least.words
    :phrase(draft) = mixer.fill(0, expansion.root) else panic("the root is a choice among phrases")
    size = selection.size()
    _ = selection.add(draft)
    repeats = if selection.size() == size { repeats + 1 } else { 0 }
  }
}

fn Mixer.fill(edit self, position: Position, id: NodeId) -> Fill {
  expansion = @expansion
  forest = expansion.forest
  shape = forest.nodes[@choose(position, id)].shape
  if shape is :leaf(:word(word, reading)) { return :word(word, reading) }
  :phrase(template, steps) = shape else panic("a slot with no gap has a word or a phrase")

  var fills = List<(Size, Fill)>(), rest: NodeId? = steps
  while rest is some(earlier) {
    :step(before, site, fill) =
      forest.nodes[@choose(position, earlier)].shape else panic("a phrase is made of steps")
    unused = @positions.size + 1
    inner = copy @positions.get_or_insert((position, site), unused)
    fills.push((site.slot, @fill(inner, fill)))
    rest = before
  }

  :phrase(Draft.of_slots(template, fills))
}

// Returns the node itself, or if it's a choice, the one that has been used least at this position.
fn Mixer.choose(edit self, position: Position, id: NodeId) -> NodeId {
  expansion = @expansion
  forest = expansion.forest
  :either(choices) = forest.nodes[id].shape else return id

  var best = choices[0], fewest = (Int.max_value(), 0)
  start = @rng.below(choices.size)
  for offset in 0..choices.size {
    choice = choices[(start + offset) % choices.size]
    cost = forest.cost(choice)
    if cost.gaps > 0 or cost.words - forest.cost(id).words > @spare_words { continue }
    uses = @uses(position, choice)
    if uses < fewest { (best, fewest) = (choice, uses) }
    if uses == (0, 0) { break }
  }

  @spare_words -= forest.cost(best).words - forest.cost(id).words
  @node_uses.increment((position, best))
  if forest.nodes[best].shape is :leaf(:word(word, _)) { @word_uses.increment((position, word)) }
  best
}

// Another word makes for a better mix than another form of the same word, so that counts first.
fn Mixer.uses(self, position: Position, id: NodeId) -> (Int, Int) {
  own = @node_uses.get((position, id)) else 0
  :leaf(:word(word, _)) = @expansion.forest.nodes[id].shape else return (own, own)
  (@word_uses.get((position, word)) else 0, own)
}
