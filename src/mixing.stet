// Draws sentences from an exercise's forest, with a mix of words in every slot.
import random { Rng }
import ./drafts { Draft, Fill }
import ./forest { Expansion, Forest, NodeId, Shape, Site, max_example_words }
import ./grammar { Filler, TemplateId }
import ./selection { Selection }

// After this many repeats in a row, the sentences that are left are too few or too rare to draw.
const max_repeats = 10

// A slot as it's reached from the exercise, so a template that fills two slots is mixed in each.
// The exercise itself is 0.
type Position = Size

// The repeats since the last new sentence: where they had a choice, and the ways out that they
// tried.
type Rut {
  repeats: Int = 0,
  positions: Set<Position> = Set(),
  tries: Map<(Position, NodeId), Int> = Map(),
}

type Mixer {
  expansion: read Expansion,
  rng: Rng = random.new(0),  // The seed is fixed, so that a command always prints the same blocks.
  positions: Map<(Position, Site), Position> = Map(),
  widths: Widths,
  filler_uses: Map<(Position, Filler), Int> = Map(),
  node_uses: Map<(Position, NodeId), Int> = Map(),
  rut: Rut = Rut {},
  visited: List<Position> = [],  // where the sentence that's being drawn has had a choice
  spare_words: Int = 0,  // how many more the sentence that's being drawn may have than it needs
}

// This may leave the selection short, even if the exercise has other sentences.
pub fn draw_sentences(expansion: Expansion, edit selection: Selection) {
  least = expansion.forest.cost(expansion.root)
  if not least.can_be_shown() { return }

  var mixer = Mixer { expansion, widths: Widths.of(expansion.forest) }
  while not selection.is_full() and mixer.rut.repeats < max_repeats {
    mixer.spare_words = max_example_words - least.words
    :phrase(draft) = mixer.fill(0, expansion.root) else panic("the root is a choice among phrases")
    size = selection.size()
    _ = selection.add(draft)
    visited = replace(edit mixer.visited, [])
    if selection.size() > size {
      mixer.rut = Rut {}
    } else {
      mixer.rut.repeats += 1
      mixer.rut.positions.extend(visited)
    }
  }
}

fn Mixer.fill(edit self, position: Position, id: NodeId) -> Fill {
  expansion = @expansion
  forest = expansion.forest
  shape = forest.nodes[@choose(position, id)].shape
  if shape is :leaf(:word(word, reading)) { return :word(word, reading) }
  :phrase(template, steps) = shape else panic("a slot with no gap has a word or a phrase")

  var fills = List<(Size, Fill)>(), rest: NodeId? = steps
  while rest is some(earlier) {
    :step(before, site, fill) =
      forest.nodes[@choose(position, earlier)].shape else panic("a phrase is made of steps")
    unused = @positions.size + 1
    inner = copy @positions.get_or_insert((position, site), unused)
    fills.push((site.slot, @fill(inner, fill)))
    rest = before
  }

  :phrase(Draft.of_slots(template, fills))
}

// Returns the node itself, or one of its choices if it has any.
fn Mixer.choose(edit self, position: Position, id: NodeId) -> NodeId {
  expansion = @expansion
  forest = expansion.forest
  :either(choices) = forest.nodes[id].shape else return id

  @visited.push(position)
  best = @way_out(position, id, choices) else @least_used(position, id, choices)
  @spare_words -= forest.cost(best).words - forest.cost(id).words
  @node_uses.increment((position, best))
  if filler_of(forest, best) is some(filler) { @filler_uses.increment((position, filler)) }
  best
}

fn Mixer.least_used(edit self, position: Position, id: NodeId, choices: [NodeId]) -> NodeId {
  var best = choices[0], fewest = (Int.max_value(), 0, 0)
  start = @rng.below(choices.size)
  for offset in 0..choices.size {
    choice = choices[(start + offset) % choices.size]
    if not @can_afford(id, choice) { continue }
    rank = @rank(position, choice)
    if rank < fewest { (best, fewest) = (choice, rank) }
    if rank == (0, 0, 0) { break }
  }

  best
}

// In each round, a choice gets a turn for each word that it has to show, so a word comes up as
// often however deep it's nested. Another filler makes for a better mix than another form of the
// same one, so a filler's forms share its turns.
fn Mixer.rank(self, position: Position, id: NodeId) -> (Int, Int, Int) {
  own = @node_uses.get((position, id)) else 0
  round = own / @widths.by_node[id]
  filler = filler_of(@expansion.forest, id) else return (round, own, own)
  shared = @filler_uses.get((position, filler)) else 0
  width = if filler is :template(template) { @widths.by_template[template] } else { 1 }
  (max(round, shared / width), shared, own)
}

// A slot that was in a repeat may have run out of single words, and a new sentence is likeliest
// from its widest choice. If that repeats too, the next widest is tried.
fn Mixer.way_out(edit self, position: Position, id: NodeId, choices: [NodeId]) -> NodeId? {
  if not @rut.positions.has(position) { return none }
  wide = choices.filter(choice => @widths.by_node[choice] > 1 and @can_afford(id, choice))
  best = try wide.min_by(choice => {
    (@rut.tries.get((position, choice)) else 0, -@widths.by_node[choice], @rank(position, choice))
  })

  @rut.tries.increment((position, best))
  best
}

// Says that a choice of this node has no gap, and leaves the sentence short enough to show.
fn Mixer.can_afford(self, id: NodeId, choice: NodeId) -> Bool {
  cost = @expansion.forest.cost(choice)
  cost.gaps == 0 and cost.words - @expansion.forest.cost(id).words <= @spare_words
}

fn filler_of(forest: Forest, id: NodeId) -> Filler? {
  match forest.nodes[id].shape {
    :leaf(:word(word, _)) => :word(word)
    :phrase(template, _) => :template(template)
    else => none
  }
}

// About how many draws it takes to show all the words of each node, and of each template in its
// widest form. That only ranks choices, so it may saturate.
type Widths {
  by_node: SideTable<NodeId, Int> = SideTable.new(),
  by_template: Map<TemplateId, Int> = Map(),
}

fn Widths.of(forest: Forest) -> Widths {
  var widths = Widths {}
  for id: NodeId, node in forest.nodes {
    width = if forest.cost(id).gaps > 0 { 0 } else { widths.of_shape(forest, node.shape) }
    widths.by_node.push(width)
    if node.shape is :phrase(template, _) {
      widths.by_template[template] = max(width, widths.by_template.get(template) else 0)
    }
  }

  widths
}

fn Widths.of_shape(self, forest: Forest, shape: Shape) -> Int {
  :either(choices) = shape else return @widest(shape.children())
  var total = 0
  for forms in choices.chunks_by(choice => filler_of(forest, choice)) {
    total = total.saturating_add(@widest(forms))
  }

  total
}

fn Widths.widest(self, nodes: [NodeId]) -> Int { nodes.map(id => @by_node[id]).max() else 1 }
