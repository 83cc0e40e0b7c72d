// All the ways to fill one exercise, packed into a graph in which they share their common parts.
// Its size goes with the sum of the word lists, where the number of ways goes with their product.
import ./drafts { Draft, Fill }
import ./features { Pattern }
import ./grammar { TemplateId }
import ./lexicon { WordId }

// Templates that each hold the next one twice can describe a sentence that no memory would hold.
pub const max_example_words = 10_000

pub data Site { template: TemplateId, slot: Size }

pub type Leaf =
  | word(WordId, reading: Size)
  | no_fit(Site, needed: Pattern)
  | skipped  // The slot follows one that has no word, so what it needs isn't known.

// The best example has the fewest gaps, and then the fewest words. A cost only ranks examples, so
// its sums may saturate.
pub data Cost { gaps: Int = 0, words: Int = 0 }

pub Cost is Ordered

fn Cost.plus(self, other: Cost) -> Cost {
  Cost { gaps: @gaps.saturating_add(other.gaps), words: @words.saturating_add(other.words) }
}

// Says that a whole way with this cost is a sentence, and isn't too long.
pub fn Cost.can_be_shown(self) -> Bool { @gaps == 0 and @words <= max_example_words }

pub type NodeId = index of Forest.nodes

pub type Shape =
  | leaf(Leaf)
  | either(List<NodeId>)                       // any one of these, with the cheapest first
  | step(before: NodeId?, Site, fill: NodeId)  // some of a template's slots, and one more
  | phrase(TemplateId, steps: NodeId)

pub fn Shape.children(self) -> List<NodeId> {
  match self {
    :leaf(_) => []
    :either(choices) => choices
    :step(none, _, fill) => [fill]
    :step(some(before), _, fill) => [before, fill]
    :phrase(_, steps) => [steps]
  }
}

pub type Node {
  pub readonly shape: Shape,
  cost: Cost,       // of its cheapest way
  way_count: Int?,  // none if there are more than an Int holds
}

// A node comes after all of its children.
pub type Forest { pub readonly nodes: List<Node> = [], leaves: Map<Leaf, NodeId> = Map() }

pub fn Forest.new() -> Forest { Forest {} }

pub spec fn Forest.has(self, leaf: Leaf) -> Bool { @leaves.has(leaf) }

fn Forest.add(edit self, take node: Node) -> NodeId {
  @nodes.push(node)
  NodeId.at(@nodes, @nodes.size - 1)
}

pub fn Forest.leaf(edit self, leaf: Leaf, is_gap: Bool) -> NodeId {
  if @leaves.get(leaf) is some(known) { return known }
  cost = Cost { gaps: if is_gap { 1 } else { 0 }, words: 1 }
  id = @add(Node { shape: :leaf(leaf), cost, way_count: 1 })
  @leaves[leaf] = id
  id
}

pub fn Forest.either(edit self, take choices: List<NodeId>) -> NodeId {
  cheapest = choices.find_min_by(id => @nodes[id].cost) else panic("there's at least one choice")
  if choices.size == 1 { return choices[0] }
  choices.swap(0, cheapest)
  cost = @nodes[choices[0]].cost
  way_count = @total_way_count(choices)
  @add(Node { shape: :either(choices), cost, way_count })
}

fn Forest.total_way_count(self, choices: [NodeId]) -> Int? {
  var total = 0
  for id in choices { total = try total.checked_add(try @nodes[id].way_count) }
  total
}

pub fn Forest.cost(self, id: NodeId) -> Cost { @nodes[id].cost }

pub fn Forest.cost_of_step(self, before: NodeId?, fill: NodeId) -> Cost {
  if before is some(earlier) { @cost(fill).plus(@cost(earlier)) } else { @cost(fill) }
}

pub fn Forest.step(edit self, before: NodeId?, site: Site, fill: NodeId) -> NodeId {
  var way_count = @nodes[fill].way_count
  if before is some(earlier) { way_count = product(way_count, @nodes[earlier].way_count) }
  @add(Node { shape: :step(before, site, fill), cost: @cost_of_step(before, fill), way_count })
}

fn product(a: Int?, b: Int?) -> Int? { (try a).checked_mul(try b) }

// `steps` has to fill each of the template's slots once.
pub fn Forest.phrase(edit self, template: TemplateId, steps: NodeId) -> NodeId {
  @add(Node {
    shape: :phrase(template, steps),
    cost: @nodes[steps].cost,
    way_count: @nodes[steps].way_count,
  })
}

// The cheapest way to complete a node into a whole exercise: what that adds, and its next node up.
data Context { cost: Cost, parent: NodeId? }

// A finished forest, which knows the best example for each of its leaves.
pub type Expansion {
  pub readonly forest: Forest,
  pub readonly root: NodeId,
  contexts: SideTable<NodeId, Context?>,
}

// The root has to be a choice among phrases.
pub fn Forest.finish(take self, root: NodeId) -> Expansion {
  claim every leaf: Leaf { result.has(leaf) == (old self).has(leaf) }

  var contexts = SideTable<NodeId, Context?>.filled(@nodes, none)
  contexts[root] = Context { cost: Cost {}, parent: none }
  for at in reverse 0..@nodes.size {
    parent = NodeId.at(@nodes, at)
    cost = contexts[parent]?.cost else continue
    match @nodes[parent].shape {
      :leaf(_) => {}
      :either(choices) => for id in choices { offer(edit contexts[id], parent, cost) }
      :step(none, _, fill) => offer(edit contexts[fill], parent, cost)
      :step(some(before), _, fill) => {
        offer(edit contexts[before], parent, cost.plus(@nodes[fill].cost))
        offer(edit contexts[fill], parent, cost.plus(@nodes[before].cost))
      }
      :phrase(_, steps) => offer(edit contexts[steps], parent, cost)
    }
  }

  Expansion { forest: self, root, contexts }
}

fn offer(edit best: Context?, parent: NodeId, cost: Cost) {
  if best is some(known) and known.cost < cost { return }
  best = Context { cost, parent }
}

// Returns how many ways there are to fill the exercise, or none if that's more than an Int holds.
pub fn Expansion.way_count(self) -> Int? { @forest.nodes[@root].way_count }

// Returns the exercise's template, and each nested one that it can use.
pub fn Expansion.templates(self) -> Set<TemplateId> {
  var templates = Set<TemplateId>()
  for node in @forest.nodes {
    if node.shape is :phrase(template, _) { templates.add(template) }
  }

  templates
}

pub spec fn Expansion.has(self, leaf: Leaf) -> Bool { @forest.has(leaf) }

// Says that each leaf is in some way of filling the exercise.
pub fn Expansion.uses_every_leaf(self) -> Bool {
  every _, id in @forest.leaves { @contexts[id] is not none }
}

// Returns each leaf that some way of filling the exercise has, with the cost of its best example.
pub fn Expansion.leaves(self) -> List<(Leaf, Cost)> {
  claim if @uses_every_leaf() {
    every leaf: Leaf {
      if @has(leaf) {
        any found in result { found.0 == leaf }
      }
    }
  }

  @forest.leaves.filter_map((leaf, id) => (leaf, (try @cost_with(id))))
}

fn Expansion.cost_with(self, id: NodeId) -> Cost? {
  (try @contexts[id]).cost.plus(@forest.nodes[id].cost)
}

// Returns the best way to fill the exercise that has this leaf, or none if it's too long to show.
pub fn Expansion.draft_with(self, leaf: Leaf) -> Draft? {
  id = @forest.leaves[leaf]
  cost = @cost_with(id) else panic("the leaf is one of `leaves`")
  if cost.words > max_example_words { return none }
  @forest.draft_along(@path_to(id), id)
}

// Says whether a way of this node that has this cost is part of some sentence that can be shown.
pub fn Expansion.has_room(self, id: NodeId, cost: Cost) -> Bool {
  @contexts[id] is some(context) and context.cost.plus(cost).can_be_shown()
}

// Returns the nodes from the root down to this one, in its best example.
pub fn Expansion.path_to(self, id: NodeId) -> List<NodeId> {
  var path: List<NodeId> = [id]
  while @contexts[path[path.size - 1]]?.parent is some(parent) { path.push(parent) }
  path.reverse()
  path
}

// Returns the cheapest way along a path from the root, with `end` in place of the path's last node.
pub fn Forest.draft_along(self, path: [NodeId], end: NodeId) -> Draft {
  :phrase(draft) = @fill(path[0], path, end) else panic("the root is a choice among phrases")
  draft
}

// Returns the cheapest way of a phrase, or none if it's too long to show.
pub fn Forest.cheapest_draft(self, id: NodeId) -> Draft? {
  if @cost(id).words > max_example_words { return none }
  :phrase(draft) = @fill(id, [], id) else panic("the node is a phrase")
  draft
}

// Returns the rest of a path that starts at this node, and nothing of a path that doesn't.
fn below(id: NodeId, path: [NodeId]) -> [NodeId] {
  if path.first() == id { path[1..] } else { path[..0] }
}

// This and `add_fills` follow the path as far as it goes, and take the cheapest way elsewhere.
fn Forest.fill(self, id: NodeId, path: [NodeId], end: NodeId) -> Fill {
  rest = below(id, path)
  match @nodes[if path == [id] { end } else { id }].shape {
    :leaf(:word(word, reading)) => :word(word, reading)
    :leaf(:no_fit(_, _) | :skipped) => :blank
    :either(choices) => @fill(rest.first() else choices[0], rest, end)
    :phrase(template, steps) => {
      var fills = List<(Size, Fill)>()
      @add_fills(steps, rest, end, edit fills)
      :phrase(Draft.of_slots(template, fills))
    }
    :step(_, _, _) => panic("a step is only found below a phrase")
  }
}

fn Forest.add_fills(self, id: NodeId, path: [NodeId], end: NodeId, edit fills: List<(Size, Fill)>) {
  rest = below(id, path)
  match @nodes[if path == [id] { end } else { id }].shape {
    :either(choices) => @add_fills(rest.first() else choices[0], rest, end, edit fills)
    :step(before, site, fill) => {
      if before is some(earlier) { @add_fills(earlier, rest, end, edit fills) }
      fills.push((site.slot, @fill(fill, rest, end)))
    }
    :leaf(_) | :phrase(_, _) => panic("a phrase is made of steps")
  }
}
