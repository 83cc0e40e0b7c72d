// Finds all the ways to fill an exercise without listing them.
//
// What matters about a filler to the other slots is only its feature values, so fillers with the
// same values are handled as one. Demands go down into nested templates, their values come back up,
// and each is worked out once for each demand.
part proofs/propagation

import ./course { Exercise }
import ./drafts { Draft, Fill }
import ./features { Pattern, Value }
import ./fillings { has_word, is_drawn_by, is_filling, is_valid, matches, rows_of, values_of }
import ./forest { Expansion, Forest, Leaf, NodeId, Site }
import ./grammar { Filler, Grammar, TemplateId }
import ./lexicon { WordId }
import ./rules { value_at }
import ./templates { Filled, Link, Slot, Template, all_allow, is_below }

// A node for all the ways to fill a slot or a template that give it these values. A value is absent
// if its origin has no word.
data Outcome { values: List<Value>, node: NodeId }

// The values that the slots filled so far have chosen, and that something still has to follow.
data Chosen { values: List<(Size, Value)> = [] }

fn Chosen.get(self, link: Link) -> Value? {
  @values.first_where(((slot, value)) => slot == link.origin and value.feature == link.feature)?.1
}

// A node for all the ways to fill the slots so far that choose these values.
data State { chosen: Chosen, node: NodeId? }

// A template that's being filled, with what each of its slots has to match.
data Plan { template: TemplateId, patterns: List<Pattern>, last_use: Map<Link, Int> }

type Search {
  forest: Forest = Forest.new(),
  phrases: Map<(TemplateId, Pattern), List<Outcome>> = Map(),
  choices: Map<(Site, Pattern), List<Outcome>> = Map(),
  fitting: Map<(TemplateId, Pattern), Bool> = Map(),
}

pub fn expand(grammar: Grammar, exercise: Exercise) -> Expansion {
  // The search misses no word or form of any way to fill the exercise.
  claim result.uses_every_leaf()
  claim every fill: Fill {
    every word: WordId {
      every reading: Size {
        if is_filling(grammar, exercise, fill) and has_word(fill, word, reading) {
          result.has(:word(word, reading))
        }
      }
    }
  }

  var search = Search {}
  outcomes = search.fill_template(grammar, exercise.template, exercise.demand)
  root = search.forest.either(outcomes.map(outcome => outcome.node))
  expansion = (take search.forest).finish(root)
  if not expansion.uses_every_leaf() { panic("a word that was found is in no sentence") }
  expansion
}

// The demand mustn't contradict the template.
fn Search.fill_template(
  edit self,
  grammar: Grammar,
  id: TemplateId,
  demand: Pattern,
) -> List<Outcome> {
  proved require @is_sound(grammar)
  claim @is_sound(grammar) and grew(old @forest, @forest)
  claim covers_filler(grammar, @forest, :template(id), demand, result)

  if @phrases.get((id, demand)) is some(known) { return known }

  template = grammar.templates[id]
  plan = Plan.new(grammar, id, demand)
  var states: List<State> = [State { chosen: Chosen {}, node: none }]
  for turn in 0..template.order.size {
    invariant @is_sound(grammar) and grew(old @forest, @forest)

    // Each valid draft has a state with its values, and the words of its earlier slots were seen.
    invariant every draft: Draft {
      if plan.admits(grammar, draft) {
        (any state in states { tracks(grammar, draft, state.chosen, turn) })
          and every done in 0..turn { is_seen_at(grammar, @forest, draft, done) }
      }
    }

    states = @fill_turn(grammar, plan, turn, states)
  }

  outcomes = finish_phrases(edit @forest, grammar, id, states)
  proof covers_after_last_turn(grammar, @forest, plan, demand, states, outcomes)
  @phrases[(id, demand)] = outcomes
  outcomes
}

fn Plan.new(grammar: Grammar, id: TemplateId, demand: Pattern) -> Plan {
  claim result.template == id and result.is_ready(grammar)
  claim every draft: Draft {
    if is_use_of(grammar, :template(id), demand, :phrase(draft)) { result.admits(grammar, draft) }
  }

  template = grammar.templates[id]
  patterns = template.slot_patterns(demand) else panic("the demand was checked")
  Plan { template: id, patterns, last_use: last_uses(template) }
}

// Returns the last turn at which each origin's value is read. Exports are read after the last slot.
fn last_uses(template: Template) -> Map<Link, Int> {
  claim every link in template.exports { result.get(link) == template.order.size }
  claim are_read_late_enough(template, result, template.order.size)

  var last_use = Map<Link, Int>()
  for turn, slot in template.order {
    for at, link in template.slots[slot].follows {
      invariant are_read_late_enough(template, last_use, turn)
      invariant every done in template.slots[slot].follows[..at] { last_use.get(done) == turn }

      last_use[link] = turn
    }
  }

  for at, link in template.exports {
    invariant every done in template.exports[..at] { last_use.get(done) == template.order.size }

    last_use[link] = template.order.size
  }

  last_use
}

// Fills the template's next slot, in every way that can follow one of the states.
fn Search.fill_turn(
  edit self,
  grammar: Grammar,
  plan: Plan,
  turn: Size,
  states: [State],
) -> List<State> {
  proved require @is_sound(grammar) and plan.is_ready(grammar)
  claim @is_sound(grammar) and grew(old @forest, @forest)
  claim every draft: Draft {
    if plan.admits(grammar, draft)
        and any state in states { tracks(grammar, draft, state.chosen, turn) } {
      (any state in result { tracks(grammar, draft, state.chosen, turn + 1) })
        and is_seen_at(grammar, @forest, draft, turn)
    }
  }

  template = grammar.templates[plan.template]
  at = template.order[turn]
  var next = Map<Chosen, List<NodeId>>()
  for index, state in states {
    invariant every draft: Draft {
      if plan.admits(grammar, draft)
          and any done in states[..index] { tracks(grammar, draft, done.chosen, turn) } {
        (any chosen, _ in next { tracks(grammar, draft, chosen, turn + 1) })
          and is_seen_at(grammar, @forest, draft, turn)
      }
    }

    needed = needed_pattern(template.slots[at], plan.patterns[at], state.chosen)
    outcomes = @fill_slot(grammar, plan, at, needed)
    proof fills_next_slot(grammar, @forest, plan, turn, state.chosen, needed, outcomes)
    add_steps(edit @forest, edit next, grammar, plan, turn, state, outcomes)
  }

  merge_states(edit @forest, next)
}

// Returns what a slot's filler has to match, or none if the slot follows one that has no word.
fn needed_pattern(slot: Slot, own: Pattern, chosen: Chosen) -> Pattern? {
  claim is_needed_pattern(slot, own, chosen, result)

  var values = copy own.values
  for at, link in slot.follows {
    invariant every value: Value {
      values.has(value)
        == (own.values.has(value) or any done in slot.follows[..at] { chosen.get(done) == value })
    }

    values.push(try chosen.get(link))
  }

  values.sort()
  Pattern { values }
}

// Adds a step from the state for each of the slot's outcomes, under the values that it leaves
// chosen.
fn add_steps(
  edit forest: Forest,
  edit next: Map<Chosen, List<NodeId>>,
  grammar: Grammar,
  plan: Plan,
  turn: Size,
  state: State,
  outcomes: [Outcome],
) {
  proved require plan.is_ready(grammar)
  claim grew(old forest, forest)
  claim every chosen, _ in old next { next.has(chosen) }
  claim every draft: Draft {
    if plan.admits(grammar, draft)
        and tracks(grammar, draft, state.chosen, turn)
        and any outcome in outcomes { supplies_at(grammar, draft, turn, outcome.values) } {
      any chosen, _ in next { tracks(grammar, draft, chosen, turn + 1) }
    }
  }

  site = Site { template: plan.template, slot: grammar.templates[plan.template].order[turn] }
  for index, outcome in outcomes {
    invariant grew(old forest, forest)
    invariant every chosen, _ in old next { next.has(chosen) }
    invariant every draft: Draft {
      if plan.admits(grammar, draft)
          and tracks(grammar, draft, state.chosen, turn)
          and any done in outcomes[..index] { supplies_at(grammar, draft, turn, done.values) } {
        any chosen, _ in next { tracks(grammar, draft, chosen, turn + 1) }
      }
    }

    after = state.chosen.after(grammar, plan, turn, outcome.values)
    next.get_or_insert(after, []).push(forest.step(state.node, site, outcome.node))
  }
}

// Forgets the values that nothing reads after this turn, and adds those that its slot chose.
fn Chosen.after(self, grammar: Grammar, plan: Plan, turn: Size, values: [Value]) -> Chosen {
  proved require plan.is_ready(grammar)
  claim every draft: Draft {
    if plan.admits(grammar, draft)
        and tracks(grammar, draft, self, turn)
        and supplies_at(grammar, draft, turn, values) {
      tracks(grammar, draft, result, turn + 1)
    }
  }

  at = grammar.templates[plan.template].order[turn]
  kept = @values.filter(((origin, value)) => {
    plan.last_use[Link { feature: value.feature, origin }] > turn
  })

  Chosen { values: kept + values.map(value => (at, value)) }
}

fn merge_states(edit forest: Forest, take next: Map<Chosen, List<NodeId>>) -> List<State> {
  claim grew(old forest, forest)
  claim every chosen, _ in old next {
    any state in result { state.chosen == chosen }
  }

  var states = List<State>()
  for (chosen, nodes) in next.into_list() {
    states.push(State { chosen, node: forest.either(nodes) })
  }

  states
}

fn finish_phrases(
  edit forest: Forest,
  grammar: Grammar,
  id: TemplateId,
  states: [State],
) -> List<Outcome> {
  claim grew(old forest, forest)
  claim are_finished(grammar.templates[id], states, result)

  template = grammar.templates[id]
  var outcomes = List<Outcome>()
  for at, state in states {
    invariant grew(old forest, forest) and are_finished(template, states[..at], outcomes)

    values = template.rules.own + template.exports.filter_map(link => state.chosen.get(link))
    node = forest.phrase(id, state.node else panic("a template has a slot"))
    outcomes.push(Outcome { values, node })
  }

  outcomes
}

// There's always an outcome, since a slot that nothing fits is left blank. That way one fault
// doesn't hide those in the rest of the template. The outcomes only have the values that something
// reads.
fn Search.fill_slot(
  edit self,
  grammar: Grammar,
  plan: Plan,
  slot: Size,
  needed: Pattern?,
) -> List<Outcome> {
  proved require @is_sound(grammar) and plan.is_ready(grammar)
  claim @is_sound(grammar) and grew(old @forest, @forest)
  claim if needed is some(pattern) {
    covers_slot(grammar, @forest, Site { template: plan.template, slot }, pattern, result)
  }

  // A slot that nothing fits is always marked.
  claim if needed is some(pattern) {
    is_fit_or_marked(grammar, @forest, Site { template: plan.template, slot }, pattern)
  }

  pattern = needed else return [Outcome { values: [], node: @forest.leaf(:skipped, true) }]
  site = Site { template: plan.template, slot }
  if @choices.get((site, pattern)) is some(known) { return known }

  template = grammar.templates[plan.template]
  fillers = template.slots[slot].fillers
  var groups = Map<List<Value>, List<NodeId>>()
  for at, filler in fillers {
    invariant groups.is_empty() or any done in fillers[..at] { can_fit(grammar, done, pattern) }
    invariant @is_sound(grammar) and grew(old @forest, @forest)
    invariant every fill: Fill {
      if any done in fillers[..at] { is_use_of(grammar, done, pattern, fill) } {
        is_seen(@forest, fill)
          and any values, _ in groups { supplies(template, slot, values_of(grammar, fill), values) }
      }
    }

    outcomes = @use_filler(grammar, filler, pattern)
    add_to_groups(edit groups, grammar, plan, slot, outcomes)
  }

  if groups.is_empty() { groups[[]] = [@forest.leaf(:no_fit(site, pattern), true)] }

  outcomes = merge_outcomes(edit @forest, groups)
  @choices[(site, pattern)] = outcomes
  outcomes
}

// Groups the outcomes by their values that something reads.
fn add_to_groups(
  edit groups: Map<List<Value>, List<NodeId>>,
  grammar: Grammar,
  plan: Plan,
  slot: Size,
  outcomes: [Outcome],
) {
  proved require plan.is_ready(grammar)
  claim every values, _ in old groups { groups.has(values) }
  claim if outcomes.is_empty() { groups.size == (old groups).size }
  claim every outcome in outcomes {
    any values, _ in groups {
      supplies(grammar.templates[plan.template], slot, outcome.values, values)
    }
  }

  for at, outcome in outcomes {
    invariant every values, _ in old groups { groups.has(values) }
    invariant every done in outcomes[..at] {
      any values, _ in groups {
        supplies(grammar.templates[plan.template], slot, done.values, values)
      }
    }

    var values = outcome.values.filter(value => plan.last_use.has(Link {
      feature: value.feature,
      origin: slot,
    }))

    values.sort()
    prove supplies(grammar.templates[plan.template], slot, outcome.values, values)
    groups.get_or_insert(values, []).push(outcome.node)
  }
}

fn merge_outcomes(
  edit forest: Forest,
  take groups: Map<List<Value>, List<NodeId>>,
) -> List<Outcome> {
  claim grew(old forest, forest)
  claim every values, _ in old groups {
    any outcome in result { outcome.values == values }
  }

  var outcomes = List<Outcome>()
  for (values, nodes) in groups.into_list() {
    outcomes.push(Outcome { values, node: forest.either(nodes) })
  }

  outcomes
}

fn Search.use_filler(
  edit self,
  grammar: Grammar,
  filler: Filler,
  pattern: Pattern,
) -> List<Outcome> {
  proved require @is_sound(grammar)
  claim @is_sound(grammar) and grew(old @forest, @forest)
  claim covers_filler(grammar, @forest, filler, pattern, result)
  claim result.is_empty() or can_fit(grammar, filler, pattern)

  match filler {
    :word(id) => use_word(edit @forest, grammar, id, pattern)
    :template(id) => if template_fits(edit @fitting, grammar, id, pattern) {
      @fill_template(grammar, id, pattern)
    } else {
      []
    }
  }
}

fn use_word(edit forest: Forest, grammar: Grammar, id: WordId, pattern: Pattern) -> List<Outcome> {
  claim grew(old forest, forest)
  claim covers_filler(grammar, forest, :word(id), pattern, result)
  claim result.is_empty() or can_fit(grammar, :word(id), pattern)

  word = grammar.lexicon.words[id]
  readings = word.readings_that_fit(pattern)
  var outcomes = List<Outcome>()
  for index, at in readings {
    invariant grew(old forest, forest)
    invariant every done in readings[..index] {
      forest.has(:word(id, done))
        and any outcome in outcomes { outcome.values == word.readings[done].values }
    }

    node = forest.leaf(:word(id, at), word.form_of(at).spelling is none)
    outcomes.push(Outcome { values: word.readings[at].values, node })
  }

  outcomes
}

// A template fits if each slot that the demand narrows has a filler left. What goes wrong in its
// other slots is a fault to report, and no reason to pass the template over.
fn template_fits(
  edit fitting: Map<(TemplateId, Pattern), Bool>,
  grammar: Grammar,
  id: TemplateId,
  demand: Pattern,
) -> Bool {
  proved require are_fair(grammar, fitting)
  claim are_fair(grammar, fitting)
  claim result or has_no_use(grammar, :template(id), demand)
  claim if result { can_fit(grammar, :template(id), demand) }

  if fitting.get((id, demand)) is some(known) { return known }

  template = grammar.templates[id]
  patterns = template.slot_patterns(demand) else return false

  var fits = true
  for at, link in template.exports {
    invariant fits or has_no_use(grammar, :template(id), demand)
    invariant not fits or every done in template.exports[..at] {
      if demand.mentions(done.feature) {
        any inner in template.slots[done.origin].fillers {
          can_fit(grammar, inner, patterns[done.origin])
        }
      }
    }

    if not fits or not demand.mentions(link.feature) { continue }
    fits =
      any_fits(edit fitting, grammar, template.slots[link.origin].fillers, patterns[link.origin])
    prove if not fits { has_no_use(grammar, :template(id), demand) } by {
      unfillable_slot(grammar, id, demand, link.origin, patterns)
    }
  }

  prove if fits { can_fit(grammar, :template(id), demand) }
  fitting[(id, demand)] = fits
  fits
}

fn any_fits(
  edit fitting: Map<(TemplateId, Pattern), Bool>,
  grammar: Grammar,
  fillers: [Filler],
  pattern: Pattern,
) -> Bool {
  proved require are_fair(grammar, fitting)
  claim are_fair(grammar, fitting)
  claim result or every filler in fillers { has_no_use(grammar, filler, pattern) }
  claim if result {
    any filler in fillers { can_fit(grammar, filler, pattern) }
  }

  for filler in fillers {
    fits = match filler {
      :word(word) => not grammar.lexicon.words[word].readings_that_fit(pattern).is_empty()
      :template(inner) => template_fits(edit fitting, grammar, inner, pattern)
    }

    if fits { return true }
  }

  false
}
