// Lists an exercise's different sentences, until there are enough or there are no more.
//
// Billions of ways may come to a handful of sentences. So this goes up through the exercise's
// forest, and keeps one way for each text that a node can have. As soon as a node has enough of
// them, they're put in its best example, and the rest of the forest is never looked at.
import ./fingerprints { Fingerprint, Patchwork }
import ./forest { Cost, Expansion, Forest, NodeId, Site }
import ./grammar { Grammar, TemplateId }
import ./propagation { expand }
import ./selection { Selection }
import ./walk { Walk }

// For each text of a node, a node for the way to have it in the fewest words. A way is left out if
// it has a gap, or only makes sentences that are too long to show.
type Texts = Map<Patchwork, NodeId>

// Two ways with an open slot may differ and still come to one sentence, as "ha ha _ ha" and
// "ha _ ha ha" may. Such ways can double with each pair of linked slots, so only this many are
// followed for a sentence. Elsewhere, the listing leaves nothing out.
const max_divisions = 100

type Listing {
  grammar: read Grammar,
  expansion: read Expansion,
  forest: Forest,  // a copy of the expansion's, with the ways added
  walk: Walk<Texts>,
  margins: Map<TemplateId, List<Fingerprint>> = Map(),
}

// Fills the selection, or gives it all the exercise's sentences if there are too few.
pub fn list_sentences(grammar: Grammar, expansion: Expansion, edit selection: Selection) {
  require not selection.is_full()

  if list_from(grammar, expansion, edit selection, may_skip: false) { return }

  // The usual order of filling keeps the forest small, but may leave any slot open. The text's
  // order only has that many divisions where slots agree across others.
  in_text_order = expand(grammar.in_text_order(), selection.exercise)
  _ = list_from(grammar, in_text_order, edit selection, may_skip: true)
}

// At a sentence with too many divisions, this skips the rest of them, or else returns false.
fn list_from(
  grammar: Grammar,
  expansion: Expansion,
  edit selection: Selection,
  may_skip: Bool,
) -> Bool {
  forest = expansion.forest
  var listing = Listing { grammar, expansion, forest: copy forest, walk: Walk<Texts>.new(forest) }
  while listing.walk.current() is some(id) {
    var texts = listing.texts_of(id)

    // Putting ways in an example is slow, and only a node that has grown is worth it.
    has_grown =
      forest.nodes[id].shape.children().all(child => listing.walk.table_of(child).size < texts.size)
    if (has_grown and texts.size >= selection.count) or id == expansion.root {
      path = expansion.path_to(id)
      var kept = Texts(), divisions = Map<Text, Int>()
      for text, way in texts {
        written = selection.add(listing.forest.draft_along(path, way))
        if selection.is_full() { return true }
        divisions.increment(written)
        if divisions[written] <= max_divisions {
          kept[text] = way
        } else if not may_skip {
          return false
        }
      }

      texts = kept
    }

    listing.walk.advance(texts)
  }

  true
}

fn Listing.texts_of(edit self, id: NodeId) -> Texts {
  var texts = Texts()
  expansion = @expansion
  if not expansion.has_room(id, @forest.cost(id)) { return texts }
  match expansion.forest.nodes[id].shape {
    :leaf(leaf) => {
      :word(word, reading) = leaf else panic("a blank is a gap")
      spelling =
        @grammar.lexicon.words[word].form_of(reading).spelling else panic("a missing form is a gap")
      texts[Patchwork.of(Fingerprint.of(spelling))] = id
    }
    :either(choices) => for choice in choices {
      for text, way in @walk.table_of(choice) {
        if @is_wanted(id, @forest.cost(way), texts.get(text)) { texts[text] = way }
      }
    }
    :step(before, site, fill) => texts = @texts_of_step(id, before, site, fill)
    :phrase(template, steps) => {
      opening = @margin(template, 0)
      for text, way in @walk.table_of(steps) {
        texts[Patchwork.of(opening.then(text.whole()))] = @forest.phrase(template, way)
      }
    }
  }

  texts
}

fn Listing.texts_of_step(
  edit self,
  id: NodeId,
  before: NodeId?,
  site: Site,
  fill: NodeId,
) -> Texts {
  starts: List<(Patchwork, NodeId?)> = match before {
    some(earlier) => @walk.table_of(earlier).map((text, way) => (text, some(way)))
    none => [(Patchwork.empty(), none)]
  }

  closing = @margin(site.template, site.slot + 1)
  var texts = Texts()
  for fill_text, fill_way in @walk.table_of(fill) {
    print = fill_text.whole().then(closing)
    for (start, start_way) in starts {
      text = start.with_slot(site.slot, print)
      if @is_wanted(id, @forest.cost_of_step(start_way, fill_way), texts.get(text)) {
        texts[text] = @forest.step(start_way, site, fill_way)
      }
    }
  }

  texts
}

// `known` is the way that the node already has for the same text.
fn Listing.is_wanted(self, id: NodeId, cost: Cost, known: NodeId?) -> Bool {
  @expansion.has_room(id, cost) and cost < @forest.cost(known else return true)
}

// Returns the template's own text before this slot, or after the last.
fn Listing.margin(edit self, id: TemplateId, slot: Size) -> Fingerprint {
  template = @grammar.templates[id]
  @margins.get_or_insert_by(id, () => template.margins().map(text => Fingerprint.of(text)))[slot]
}
