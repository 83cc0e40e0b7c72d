// Counts what has been picked for each slot, to say which choice would mix its words best.
import ./forest { Forest, NodeId, Shape }
import ./grammar { Filler, TemplateId }

// A slot as it's reached from the exercise, so a template that fills two slots is mixed in each.
// The exercise itself is 0.
pub type Position = Size

// The choice with the lowest rank is the best. Ranks are compared field by field.
pub data Rank {
  // In each round, a choice gets a turn for each word that it has to show, so a word comes up as
  // often however deep it's nested. A filler's forms share its turns.
  round: Int,
  // Another filler makes for a better mix than another form of the same one.
  filler_picks: Int,
  // Among one filler's forms, the one that has been shown least goes first.
  own_picks: Int,
}

pub Rank is Ordered

// No choice ranks better than one whose filler has never been picked.
pub fn Rank.is_best_possible(self) -> Bool { @filler_picks == 0 }

pub type Tally {
  forest: read Forest,
  widths: Widths,
  filler_picks: Map<(Position, Filler), Int> = Map(),
  node_picks: Map<(Position, NodeId), Int> = Map(),
}

pub fn Tally.new(forest: Forest) -> Tally { Tally { forest, widths: Widths.of(forest) } }

pub fn Tally.add(edit self, position: Position, choice: NodeId) {
  @node_picks.increment((position, choice))
  if filler_of(@forest, choice) is some(filler) { @filler_picks.increment((position, filler)) }
}

// A choice among a template's steps has no filler, so only its own picks count.
pub fn Tally.rank(self, position: Position, choice: NodeId) -> Rank {
  own_picks = @node_picks.get((position, choice)) else 0
  round = own_picks / @width(choice)
  filler = filler_of(@forest, choice) else return Rank { round, filler_picks: own_picks, own_picks }
  filler_picks = @filler_picks.get((position, filler)) else 0
  filler_width = if filler is :template(template) { @widths.by_template[template] } else { 1 }
  Rank { round: max(round, filler_picks / filler_width), filler_picks, own_picks }
}

// Returns about how many draws it takes to show all the words of this choice.
pub fn Tally.width(self, choice: NodeId) -> Int { @widths.by_node[choice] }

fn filler_of(forest: Forest, id: NodeId) -> Filler? {
  match forest.nodes[id].shape {
    :leaf(:word(word, _)) => :word(word)
    :phrase(template, _) => :template(template)
    else => none
  }
}

// About how many draws it takes to show all the words of each node, and of each template in its
// widest form. That only ranks choices, so it may saturate.
type Widths {
  by_node: SideTable<NodeId, Int> = SideTable.new(),
  by_template: Map<TemplateId, Int> = Map(),
}

fn Widths.of(forest: Forest) -> Widths {
  var widths = Widths {}
  for id: NodeId, node in forest.nodes {
    width = if forest.cost(id).gaps > 0 { 0 } else { widths.of_shape(forest, node.shape) }
    widths.by_node.push(width)
    if node.shape is :phrase(template, _) {
      widths.by_template[template] = max(width, widths.by_template.get(template) else 0)
    }
  }

  widths
}

fn Widths.of_shape(self, forest: Forest, shape: Shape) -> Int {
  :either(choices) = shape else return @widest(shape.children())
  var total = 0
  for forms in choices.chunks_by(choice => filler_of(forest, choice)) {
    total = total.saturating_add(@widest(forms))
  }

  total
}

fn Widths.widest(self, nodes: [NodeId]) -> Int { nodes.map(id => @by_node[id]).max() else 1 }
