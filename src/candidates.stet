// Proposes ways to fill an exercise, among which are all its different sentences.
//
// Billions of ways may come to a handful of sentences. So this goes up through the exercise's
// forest, and keeps one way for each text that a node can have. As soon as a node has enough of
// them, each is put in its best example and proposed, so the rest of the forest is seldom needed.
import ./drafts { Draft }
import ./fingerprints { Fingerprint, Patchwork }
import ./forest { Cost, Expansion, Forest, NodeId, Site }
import ./grammar { Grammar, TemplateId }
import ./walk { Walk }

// A whole sentence, built around one of the node's ways.
pub data Candidate { node: NodeId, draft: Draft }

// What to do with a candidate's way.
pub type Verdict =
  | follow  // Build on it at the nodes above.
  | skip    // Leave it out of them.
  | stop    // No more candidates are wanted.

// For each text of a node, a node for the way to have it in the fewest words. A way is left out if
// it has a gap, or only makes sentences that are too long to show.
type Texts = Map<Patchwork, NodeId>

type Proposer {
  grammar: read Grammar,
  expansion: read Expansion,
  forest: Forest,  // a copy of the expansion's, with the ways added
  walk: Walk<Texts>,
  margins: Map<TemplateId, List<Fingerprint>> = Map(),
}

// One node's candidates all come together. Only the root proposes fewer than `wanted`.
pub fn each_candidate<E>(
  grammar: Grammar,
  expansion: Expansion,
  wanted: Size,
  judge: fn(Candidate) -> Verdict fails E,
) {
  walk = Walk<Texts>.new(expansion.forest)
  var proposer = Proposer { grammar, expansion, forest: copy expansion.forest, walk }
  while proposer.walk.current() is some(id) {
    var texts = proposer.texts_of(id)
    if id == expansion.root or (texts.size >= wanted and proposer.has_grown(id, texts)) {
      texts = proposer.propose(id, texts, judge) else return
    }

    proposer.walk.advance(texts)
  }
}

// Putting ways in an example is slow, so it's only worth it if the node has more than its children.
fn Proposer.has_grown(self, id: NodeId, texts: Texts) -> Bool {
  @forest.nodes[id].shape.children().all(child => @walk.table_of(child).size < texts.size)
}

// Returns the texts whose ways are to be followed, or none to stop.
fn Proposer.propose<E>(
  self,
  node: NodeId,
  texts: Texts,
  judge: fn(Candidate) -> Verdict fails E,
) -> Texts? {
  path = @expansion.path_to(node)
  var followed = Texts()
  for text, way in texts {
    match judge(Candidate { node, draft: @forest.draft_along(path, way) }) {
      :follow => followed[text] = way
      :skip => {}
      :stop => return none
    }
  }

  followed
}

fn Proposer.texts_of(edit self, id: NodeId) -> Texts {
  var texts = Texts()
  expansion = @expansion
  if not expansion.has_room(id, @forest.cost(id)) { return texts }
  match expansion.forest.nodes[id].shape {
    :leaf(leaf) => {
      :word(word, reading) = leaf else panic("a blank is a gap")
      spelling =
        @grammar.lexicon.words[word].form_of(reading).spelling else panic("a missing form is a gap")
      texts[Patchwork.of(Fingerprint.of(spelling))] = id
    }
    :either(choices) => for choice in choices {
      for text, way in @walk.table_of(choice) {
        if @is_wanted(id, @forest.cost(way), texts.get(text)) { texts[text] = way }
      }
    }
    :step(before, site, fill) => texts = @texts_of_step(id, before, site, fill)
    :phrase(template, steps) => {
      opening = @margin(template, 0)
      for text, way in @walk.table_of(steps) {
        texts[Patchwork.of(opening.then(text.whole()))] = @forest.phrase(template, way)
      }
    }
  }

  texts
}

fn Proposer.texts_of_step(
  edit self,
  id: NodeId,
  before: NodeId?,
  site: Site,
  fill: NodeId,
) -> Texts {
  starts: List<(Patchwork, NodeId?)> = match before {
    some(earlier) => @walk.table_of(earlier).map((text, way) => (text, some(way)))
    none => [(Patchwork.empty(), none)]
  }

  closing = @margin(site.template, site.slot + 1)
  var texts = Texts()
  for fill_text, fill_way in @walk.table_of(fill) {
    print = fill_text.whole().then(closing)
    for (start, start_way) in starts {
      text = start.with_slot(site.slot, print)
      if @is_wanted(id, @forest.cost_of_step(start_way, fill_way), texts.get(text)) {
        texts[text] = @forest.step(start_way, site, fill_way)
      }
    }
  }

  texts
}

// `known` is the way that the node already has for the same text.
fn Proposer.is_wanted(self, id: NodeId, cost: Cost, known: NodeId?) -> Bool {
  @expansion.has_room(id, cost) and cost < @forest.cost(known else return true)
}

// Returns the template's own text before this slot, or after the last.
fn Proposer.margin(edit self, id: TemplateId, slot: Size) -> Fingerprint {
  template = @grammar.templates[id]
  @margins.get_or_insert_by(id, () => template.margins().map(text => Fingerprint.of(text)))[slot]
}
