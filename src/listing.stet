// Lists an exercise's different sentences, until there are enough or there are no more.
import ./candidates { Candidate, Verdict, each_candidate }
import ./forest { Expansion, NodeId }
import ./grammar { Grammar }
import ./propagation { expand }
import ./selection { Selection }

// Two ways with an open slot may differ and still come to one sentence, as "ha ha _ ha" and
// "ha _ ha ha" may. Such ways can double with each pair of linked slots, so only this many are
// followed for a sentence. Elsewhere, the listing leaves nothing out.
const max_divisions = 100

// How many of one node's ways have come to each sentence.
type Divisions { node: NodeId? = none, by_sentence: Map<Text, Int> = Map() }

// Counts one more, and returns the count so far. Each node starts again from nothing.
fn Divisions.add(edit self, node: NodeId, sentence: Text) -> Int {
  if @node != node { self = Divisions { node } }
  @by_sentence.increment(sentence)
  @by_sentence[sentence]
}

type TooManyDivisions {}

// Fills the selection, or gives it all the exercise's sentences if there are too few.
pub fn list_sentences(grammar: Grammar, expansion: Expansion, edit selection: Selection) {
  require not selection.is_full()

  list_every_division(grammar, expansion, edit selection) catch TooManyDivisions {} {
    // The usual order of filling keeps the forest small, but may leave any slot open. The text's
    // order only has that many divisions where slots agree across others.
    in_text_order = expand(grammar.in_text_order(), selection.exercise)
    list_first_divisions(grammar, in_text_order, edit selection)
  }
}

// Fails rather than leave anything out. The selection keeps what it has been given by then.
fn list_every_division(grammar: Grammar, expansion: Expansion, edit selection: Selection) {
  var divisions = Divisions {}
  each_candidate(grammar, expansion, selection.count, candidate => {
    verdict = select(candidate, edit selection, edit divisions)
    if verdict is :skip { fail TooManyDivisions {} }
    verdict
  })
}

// This may miss a sentence that only a skipped division leads to.
fn list_first_divisions(grammar: Grammar, expansion: Expansion, edit selection: Selection) {
  var divisions = Divisions {}
  each_candidate(grammar, expansion, selection.count, candidate => {
    select(candidate, edit selection, edit divisions)
  })
}

fn select(candidate: Candidate, edit selection: Selection, edit divisions: Divisions) -> Verdict {
  written = selection.add(candidate.draft)
  if selection.is_full() { return :stop }
  if divisions.add(candidate.node, written) <= max_divisions { :follow } else { :skip }
}
