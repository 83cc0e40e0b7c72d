// Draws sentences from an exercise's forest, with a mix of words in every slot.
import random { Rng }
import ./drafts { Draft, Fill }
import ./forest { Expansion, Forest, NodeId, Site, max_example_words }
import ./ruts { Rut }
import ./selection { Selection }
import ./tally { Position, Rank, Tally }

type Mixer {
  forest: read Forest,
  rng: Rng = random.new(0),  // The seed is fixed, so that a command always prints the same blocks.
  positions: Map<(Position, Site), Position> = Map(),
  tally: Tally,
  rut: Rut = Rut.new(),
  spare_words: Int = 0,  // how many more the sentence that's being drawn may have than it needs
}

// This may leave the selection short, even if the exercise has other sentences.
pub fn draw_sentences(expansion: Expansion, edit selection: Selection) {
  least = expansion.forest.cost(expansion.root)
  if not least.can_be_shown() { return }

  var mixer = Mixer { forest: expansion.forest, tally: Tally.new(expansion.forest) }
  while not selection.is_full() and not mixer.rut.is_hopeless() {
    mixer.spare_words = max_example_words - least.words
    :phrase(draft) = mixer.fill(0, expansion.root) else panic("the root is a choice among phrases")
    size = selection.size()
    _ = selection.add(draft)
    mixer.rut.end_draw(is_new: selection.size() > size)
  }
}

fn Mixer.fill(edit self, position: Position, id: NodeId) -> Fill {
  forest = @forest
  shape = forest.nodes[@choose(position, id)].shape
  if shape is :leaf(:word(word, reading)) { return :word(word, reading) }
  :phrase(template, steps) = shape else panic("a slot with no gap has a word or a phrase")

  var fills = List<(Size, Fill)>(), rest: NodeId? = steps
  while rest is some(earlier) {
    :step(before, site, fill) =
      forest.nodes[@choose(position, earlier)].shape else panic("a phrase is made of steps")
    unused = @positions.size + 1
    inner = copy @positions.get_or_insert((position, site), unused)
    fills.push((site.slot, @fill(inner, fill)))
    rest = before
  }

  :phrase(Draft.of_slots(template, fills))
}

// Returns the node itself, or one of its choices if it has any.
fn Mixer.choose(edit self, position: Position, id: NodeId) -> NodeId {
  forest = @forest
  :either(choices) = forest.nodes[id].shape else return id

  most_words = forest.cost(id).words + @spare_words
  way_out = @rut.visit(position, choices, @tally, choice => can_afford(forest, choice, most_words))
  best = way_out else @best_ranked(position, choices, most_words)
  @spare_words = most_words - forest.cost(best).words
  @tally.add(position, best)
  best
}

// The search starts at a random choice, and a tie goes to the first that it meets.
fn Mixer.best_ranked(edit self, position: Position, choices: [NodeId], most_words: Int) -> NodeId {
  var best: NodeId? = none, best_rank: Rank? = none
  start = @rng.below(choices.size)
  for offset in 0..choices.size {
    choice = choices[(start + offset) % choices.size]
    if not can_afford(@forest, choice, most_words) { continue }
    rank = @tally.rank(position, choice)
    if rank.is_best_possible() { return choice }
    if best_rank is some(lowest) and lowest <= rank { continue }
    (best, best_rank) = (choice, rank)
  }

  best else panic("the cheapest choice can always be afforded")
}

// Says that the choice has no gap, and leaves the sentence short enough to show.
fn can_afford(forest: Forest, choice: NodeId, most_words: Int) -> Bool {
  cost = forest.cost(choice)
  cost.gaps == 0 and cost.words <= most_words
}
