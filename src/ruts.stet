// Gets the drawing out of a rut, which is a run of draws that only repeat earlier sentences.
//
// The tally can't tell that two choices are spelled alike, so it may go on picking words that make
// no new sentence. A slot that had a choice in a repeat therefore tries a way out instead: a choice
// with many words inside it, which is the likeliest to have something new.
import ./forest { NodeId }
import ./tally { Position, Rank, Tally }

// After this many repeats in a row, the sentences that are left are too few or too rare to draw.
const max_repeats = 10

// All of this is since the last new sentence.
pub type Rut {
  repeats: Int = 0,
  stuck: Set<Position> = Set(),                 // where those repeats had a choice
  visited: List<Position> = [],                 // where the sentence that's being drawn has had one
  tries: Map<(Position, NodeId), Int> = Map(),  // how often each way out has been taken
}

pub fn Rut.new() -> Rut { Rut {} }

pub fn Rut.is_hopeless(self) -> Bool { @repeats >= max_repeats }

// A new sentence ends the rut, and a repeat deepens it.
pub fn Rut.end_draw(edit self, is_new: Bool) {
  if is_new {
    self = Rut {}
  } else {
    @repeats += 1
    @stuck.extend(replace(edit @visited, []))
  }
}

// The way out with the lowest key is taken. Keys are compared field by field.
data WayOutKey {
  tries: Int,       // One that has only led to a repeat goes behind those that haven't been tried.
  narrowness: Int,  // This is the width negated, so that the widest goes first.
  rank: Rank,
}

WayOutKey is Ordered

// Notes that the sentence has a choice here. Returns the way out to take, if the position is stuck
// and has one.
pub fn Rut.visit(
  edit self,
  position: Position,
  choices: [NodeId],
  tally: Tally,
  is_allowed: fn(NodeId) -> Bool,
) -> NodeId? {
  @visited.push(position)
  if not @stuck.has(position) { return none }

  ways_out = choices.filter(choice => tally.width(choice) > 1 and is_allowed(choice))
  best = try ways_out.min_by(choice => WayOutKey {
    tries: @tries.get((position, choice)) else 0,
    narrowness: -tally.width(choice),
    rank: tally.rank(position, choice),
  })

  @tries.increment((position, best))
  best
}
