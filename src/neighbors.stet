// Finds the changes that apply in some way of filling an exercise, without listing the ways.
//
// Three words in a row are enough to tell that a change applies, and one such window is enough to
// report it. So this goes up through the exercise's forest, and notes at each node the cheapest way
// to have each part of a window. A way is only ever marked with one window, so the work doesn't
// multiply with the slots, whatever order they're filled in.
import ./changes { ChangeId, Neighbor, nobody }
import ./drafts { Draft }
import ./forest { Cost, Expansion, Forest, Leaf, NodeId, Site }
import ./grammar { Grammar, TemplateId }
import ./pieces { is_space }
import ./templates { Template }
import ./walk { Walk }

// Three places in a row. A place is none while it's still to be filled, from just beside the
// others. The first word is never second in a merge, and the middle one is never first in a merge.
data Window { first: Neighbor? = none, middle: Neighbor? = none, last: Neighbor? = none }

type Places = (Bool, Bool, Bool)

fn Window.filled_places(self) -> Places {
  (@first is not none, @middle is not none, @last is not none)
}

fn overlap(a: Places, b: Places) -> Bool { (a.0 and b.0) or (a.1 and b.1) or (a.2 and b.2) }

// Fills the places that are still open from the other window.
fn Window.join(self, other: Window) -> Window {
  Window {
    first: @first else other.first,
    middle: @middle else other.middle,
    last: @last else other.last,
  }
}

// Returns the slot that has the middle place, if this part of a window is in the slot `at`.
fn Window.middle_slot(self, at: Int) -> Int {
  if @middle is not none { at } else if @first is not none { at + 1 } else { at - 1 }
}

// Returns the parts that a word can play. Each keeps only what matters there, so most words are
// alike.
fn windows_of(grammar: Grammar, word: Neighbor) -> List<Window> {
  changes = grammar.changes
  sounds = Neighbor { ..nobody, onset: word.onset }
  form = Neighbor { ..nobody, form: word.form }
  is_first = changes.is_first_in_a_merge(word)
  var windows: List<Window> = [
    Window { first: if is_first { form } else { nobody } },
    Window { last: sounds },
  ]
  if changes.is_second_in_a_merge(word) {
    windows.push(Window { middle: word })
  } else {
    // It's not merged with the word before it, so each side of it can be judged without the other.
    windows.push(Window { middle: sounds, last: nobody })
    if not is_first and changes.has_spell(word) {
      windows.push(Window { first: nobody, middle: form })
    }
  }

  windows
}

// How a template's slots stand in its text, where they're in the order of their positions.
data Layout {
  is_parted: List<Bool>,  // by more than space, before each slot and after the last
  turns: List<Size>,      // when each slot is filled
}

fn Layout.new(template: Template) -> Layout {
  var turns = List.filled(template.slots.size, Size(0))
  for turn, slot in template.order { turns[slot] = turn }
  Layout { is_parted: template.margins().map(text => not is_space(text)), turns }
}

// Puts a filler's part of a window in the slot. Returns none if it can't reach the middle place.
fn Layout.place(self, window: Window, at: Size) -> Window? {
  if window.middle is none {
    return if @is_parted[if window.first is none { at } else { at + 1 }] { none } else { window }
  }

  var placed = window
  if window.first is none and @is_parted[at] { placed.first = nobody }
  if window.last is none and @is_parted[at + 1] { placed.last = nobody }
  placed
}

// Returns the parts that the template's own text plays for the words on either side of it.
fn Layout.punctuation_at_ends(self) -> List<Window> {
  var windows = List<Window>()
  if @is_parted[0] { windows.push(Window { last: nobody }) }
  if @is_parted[@turns.size] { windows.push(Window { first: nobody }) }
  windows
}

// Says whether the rest of a window can still be filled, once the slot `done` has been.
fn Layout.can_finish(self, mark: Mark, done: Size) -> Bool {
  :open(window, middle_slot) = mark else return true
  if window.middle is none { return @is_to_come(middle_slot, done) }
  (window.first is not none or @is_to_come(middle_slot - 1, done))
    and (window.last is not none or @is_to_come(middle_slot + 1, done))
}

// What's beyond either end comes from an outer template.
fn Layout.is_to_come(self, slot: Int, done: Size) -> Bool {
  turn = @turns.get(slot) else return true
  turn > @turns[done]
}

// What some of a node's ways have. `middle_slot` is 0 outside a template's steps.
type Mark = applied(ChangeId) | open(Window, middle_slot: Int)

// Passes on what a window comes to, now that it has more places filled.
fn settle(grammar: Grammar, window: Window, middle_slot: Int, keep: fn(Mark)) {
  changes = grammar.changes
  (some(first), some(middle)) = (window.first, window.middle) else {
    keep(:open(window, middle_slot))
    return
  }

  if window.last is some(last) {
    if changes.merge_for(first, middle, last) is some(rewrite) {
      keep(:applied(rewrite.change))
      return
    }

    if changes.spell_for(middle, last) is some(rewrite) { keep(:applied(rewrite.change)) }
  } else if changes.has_merge(first, middle) {
    keep(:open(window, middle_slot))
    return
  } else {
    keep(:open(Window { ..window, first: nobody }, middle_slot))
  }

  if changes.spell_for(first, middle) is some(rewrite) { keep(:applied(rewrite.change)) }
}

// For each mark, a node for the cheapest way that has it.
type Marks = Map<Mark, NodeId>

fn is_cheaper(forest: Forest, cost: Cost, known: NodeId?) -> Bool {
  cost < forest.cost(known else return true)
}

fn offer(forest: Forest, edit marks: Marks, mark: Mark, way: NodeId) {
  if is_cheaper(forest, forest.cost(way), marks.get(mark)) { marks[mark] = way }
}

fn offer_step(edit forest: Forest, edit marks: Marks, mark: Mark, step: Step) {
  if is_cheaper(forest, forest.cost_of_step(step.before, step.fill), marks.get(mark)) {
    marks[mark] = forest.step(step.before, step.site, step.fill)
  }
}

fn mark_leaf(grammar: Grammar, id: NodeId, leaf: Leaf) -> Marks {
  word = if leaf is :word(its_word, reading) { grammar.neighbor(its_word, reading) } else { nobody }
  Map.of(windows_of(grammar, word), window => (Mark.open(window, 0), id))
}

fn mark_either(forest: Forest, walk: Walk<Marks>, choices: [NodeId]) -> Marks {
  var marks = Marks()
  for choice in choices {
    for mark, way in walk.table_of(choice) { offer(forest, edit marks, mark, way) }
  }

  marks
}

data Step { before: NodeId?, site: Site, fill: NodeId }

// A mark is from the earlier slots, or from this one, or is joined from both.
fn mark_step(
  edit forest: Forest,
  grammar: Grammar,
  walk: Walk<Marks>,
  layout: Layout,
  step: Step,
) -> Marks {
  at = step.site.slot
  var marks = Marks(), earlier = Map<(Int, Places), List<(Window, NodeId)>>()
  if step.before is some(before) {
    for mark, way in walk.table_of(before) {
      if layout.can_finish(mark, at) {
        offer_step(edit forest, edit marks, mark, Step { ..step, before: way })
      }

      if mark is :open(window, middle_slot) and (middle_slot - at).abs() <= 1 {
        earlier.get_or_insert((middle_slot, window.filled_places()), []).push((window, way))
      }
    }
  }

  for its_mark, fill in walk.table_of(step.fill) {
    :open(inner, _) = its_mark else {
      offer_step(edit forest, edit marks, its_mark, Step { ..step, fill })
      continue
    }

    window = layout.place(inner, at) else continue
    middle_slot = window.middle_slot(at)
    var whole: List<(Window, NodeId?)> = [(window, step.before)]
    for (its_middle_slot, places), others in earlier {
      if its_middle_slot != middle_slot or overlap(places, window.filled_places()) { continue }
      for (other, way) in others { whole.push((window.join(other), way)) }
    }

    for (joined, before) in whole {
      settle(grammar, joined, middle_slot, mark => if layout.can_finish(mark, at) {
        offer_step(edit forest, edit marks, mark, Step { ..step, before, fill })
      })
    }
  }

  marks
}

// The windows that are still open reach out of the template.
fn mark_phrase(
  edit forest: Forest,
  walk: Walk<Marks>,
  layout: Layout,
  template: TemplateId,
  steps: NodeId,
) -> Marks {
  var marks = Marks()
  for mark, way in walk.table_of(steps) {
    outer = if mark is :open(window, _) { Mark.open(window, 0) } else { mark }
    phrase = forest.phrase(template, way)
    offer(forest, edit marks, outer, phrase)
  }

  for window in layout.punctuation_at_ends() {
    marks[:open(window, 0)] = forest.phrase(template, steps)
  }

  marks
}

// The changes that apply in an exercise, each with its best example.
pub type AppliedChanges { forest: Forest, by_change: Map<ChangeId, NodeId> }

pub fn find_applied_changes(grammar: Grammar, expansion: Expansion) -> AppliedChanges {
  // The marked ways are added to a copy of the forest.
  var forest = copy expansion.forest
  var walk = Walk<Marks>.new(expansion.forest), layouts = Map<TemplateId, Layout>()
  while walk.current() is some(id) {
    marks = match expansion.forest.nodes[id].shape {
      :leaf(leaf) => mark_leaf(grammar, id, leaf)
      :either(choices) => mark_either(forest, walk, choices)
      :step(before, site, fill) => {
        template = grammar.templates[site.template]
        layout = layouts.get_or_insert_by(site.template, () => Layout.new(template))
        mark_step(edit forest, grammar, walk, layout, Step { before, site, fill })
      }
      :phrase(template, steps) => mark_phrase(edit forest, walk, layouts[template], template, steps)
    }

    walk.advance(marks)
  }

  // There's nobody beyond the ends of the sentence.
  var marks = Marks()
  for mark, way in walk.table_of(expansion.root) {
    :open(window, _) = mark else {
      offer(forest, edit marks, mark, way)
      continue
    }

    whole = window.join(Window { first: nobody, middle: nobody, last: nobody })
    settle(grammar, whole, 0, settled => offer(forest, edit marks, settled, way))
  }

  var by_change = Map<ChangeId, NodeId>()
  for mark, way in marks {
    if mark is :applied(change) { by_change[change] = way }
  }

  AppliedChanges { forest, by_change }
}

// Returns the cost of the change's best example, or none if it never applies.
pub fn AppliedChanges.cost_with(self, change: ChangeId) -> Cost? {
  @forest.cost(try @by_change.get(change))
}

// Returns the best way to fill the exercise in which the change applies, or none if it's too long
// to show.
pub fn AppliedChanges.draft_with(self, change: ChangeId) -> Draft? {
  @forest.cheapest_draft(@by_change[change])
}
