// Why the search misses nothing. Take any valid way to fill a template. After each turn, some state
// *tracks* it, by holding its values. So its next slot is searched with a pattern that its filler
// matches, that filler's words are seen, and one of the slot's outcomes leads to the next state.
//
// A slot only gets a filler that can fit, so a slot with no such filler is always marked.
part of propagation

spec fn is_use_of(grammar: Grammar, filler: Filler, pattern: Pattern, fill: Fill) -> Bool {
  is_valid(grammar, fill) and matches(grammar, fill, pattern) and match fill {
    :word(word, _) => filler == :word(word)
    :phrase(draft) => filler == :template(draft.template)
    :blank => false
  }
}

spec fn has_no_use(grammar: Grammar, filler: Filler, pattern: Pattern) -> Bool {
  every fill: Fill { not is_use_of(grammar, filler, pattern, fill) }
}

spec fn is_seen(forest: Forest, fill: Fill) -> Bool {
  every word: WordId {
    every reading: Size {
      if has_word(fill, word, reading) { forest.has(:word(word, reading)) }
    }
  }
}

spec fn grew(before: Forest, after: Forest) -> Bool {
  every leaf: Leaf {
    if before.has(leaf) { after.has(leaf) }
  }
}

spec fn are_same(a: [Value], b: [Value]) -> Bool {
  (every value in a { b.has(value) }) and every value in b { a.has(value) }
}

// Says that each use of the filler has been seen, and has an outcome with its values.
spec fn covers_filler(
  grammar: Grammar,
  forest: Forest,
  filler: Filler,
  pattern: Pattern,
  outcomes: [Outcome],
) -> Bool {
  every fill: Fill {
    if is_use_of(grammar, filler, pattern, fill) {
      is_seen(forest, fill)
        and any outcome in outcomes { are_same(outcome.values, values_of(grammar, fill)) }
    }
  }
}

// Says that an origin's value is read at this turn or later.
spec fn is_read(template: Template, link: Link, turn: Int) -> Bool {
  template.exports.has(link) or any later, slot in template.order {
    later >= turn and slot < template.slots.size and template.slots[slot].follows.has(link)
  }
}

// Says that `values` are from the slot's row, and include all of it that's ever read.
spec fn supplies(template: Template, slot: Size, row: [Value], values: [Value]) -> Bool {
  (every value in values { row.has(value) }) and every value in row {
    if is_read(template, Link { feature: value.feature, origin: slot }, 0) { values.has(value) }
  }
}

spec fn covers_slot(
  grammar: Grammar,
  forest: Forest,
  site: Site,
  pattern: Pattern,
  outcomes: [Outcome],
) -> Bool {
  template = grammar.templates.get(Int(site.template)) else return true
  slot = template.slots.get(site.slot) else return true
  every fill: Fill {
    if any filler in slot.fillers { is_use_of(grammar, filler, pattern, fill) } {
      is_seen(forest, fill) and any outcome in outcomes {
        supplies(template, site.slot, values_of(grammar, fill), outcome.values)
      }
    }
  }
}

spec fn level_of(grammar: Grammar, filler: Filler) -> Int {
  :template(id) = filler else return 0
  grammar.templates.get(Int(id))?.level else 0
}

// A word fits if it has a reading that the pattern allows. A template fits if each slot that's
// asked for a value has a filler that fits.
spec fn can_fit(grammar: Grammar, filler: Filler, pattern: Pattern) -> Bool {
  decreases level_of(grammar, filler)

  match filler {
    :word(id) => grammar.lexicon.words.get(Int(id)) is some(word)
      and any reading in word.readings { pattern.allows_all(reading.values) }
    :template(id) => grammar.templates.get(Int(id)) is some(template)
      and pattern.allows_all(template.rules.own)
      and every link in template.exports {
        if pattern.mentions(link.feature) {
          template.slots.get(link.origin) is some(slot) and any narrowed: Pattern {
            template.narrows(link.origin, pattern, narrowed) and any inner in slot.fillers {
              is_below(grammar.templates, inner, template.level)
                and can_fit(grammar, inner, narrowed)
            }
          }
        }
      }
  }
}

// Says that a template only counts as fitting if it can, and is only passed over if it has no use.
spec fn are_fair(grammar: Grammar, fitting: Map<(TemplateId, Pattern), Bool>) -> Bool {
  every key, fits in fitting {
    if fits {
      can_fit(grammar, :template(key.0), key.1)
    } else {
      has_no_use(grammar, :template(key.0), key.1)
    }
  }
}

// Says that the slot has a filler that fits, or else is marked as having none.
spec fn is_fit_or_marked(grammar: Grammar, forest: Forest, site: Site, pattern: Pattern) -> Bool {
  forest.has(:no_fit(site, pattern))
    or (grammar.templates.get(Int(site.template)) is some(template)
      and template.slots.get(site.slot) is some(slot)
      and any filler in slot.fillers { can_fit(grammar, filler, pattern) })
}

// Says that no remembered answer leaves anything out.
spec fn Search.is_sound(self, grammar: Grammar) -> Bool {
  are_fair(grammar, @fitting)
    and (every key, _ in @choices { is_fit_or_marked(grammar, @forest, key.0, key.1) })
    and (every key, outcomes in @phrases {
      covers_filler(grammar, @forest, :template(key.0), key.1, outcomes)
    })
    and every key, outcomes in @choices { covers_slot(grammar, @forest, key.0, key.1, outcomes) }
}

spec fn are_read_late_enough(template: Template, last_use: Map<Link, Int>, turns: Int) -> Bool {
  every turn, slot in template.order {
    if turn < turns and slot < template.slots.size {
      every link in template.slots[slot].follows {
        last_use.get(link) is some(last) and last >= turn
      }
    }
  }
}

spec fn Plan.is_ready(self, grammar: Grammar) -> Bool {
  grammar.templates.get(Int(@template)) is some(template)
    and @patterns.size == template.slots.size
    and are_read_late_enough(template, @last_use, template.order.size)
    and every link in template.exports { @last_use.get(link) == template.order.size }
}

spec fn Plan.admits(self, grammar: Grammar, draft: Draft) -> Bool {
  draft.template == @template
    and is_valid(grammar, :phrase(draft))
    and all_allow(@patterns, rows_of(grammar, draft.fills))
}

// Says that what's chosen is from the draft, and has all that's still to be read of its earlier
// slots.
spec fn tracks(grammar: Grammar, draft: Draft, chosen: Chosen, turn: Int) -> Bool {
  template = grammar.templates.get(Int(draft.template)) else return false
  holds_values(template, rows_of(grammar, draft.fills), chosen, turn)
}

spec fn holds_values(template: Template, rows: [List<Value>], chosen: Chosen, turn: Int) -> Bool {
  (every it in chosen.values { it.0 < rows.size and rows[it.0].has(it.1) })
    and every earlier, slot in template.order {
      if earlier < turn and slot < rows.size {
        every value in rows[slot] {
          if is_read(template, Link { feature: value.feature, origin: slot }, turn) {
            chosen.values.has((slot, value))
          }
        }
      }
    }
}

spec fn supplies_at(grammar: Grammar, draft: Draft, turn: Size, values: [Value]) -> Bool {
  grammar.templates.get(Int(draft.template)) is some(template)
    and template.order.get(turn) is some(slot)
    and draft.fills.get(slot) is some(fill)
    and supplies(template, slot, values_of(grammar, fill), values)
}

spec fn is_seen_at(grammar: Grammar, forest: Forest, draft: Draft, turn: Size) -> Bool {
  grammar.templates.get(Int(draft.template)) is some(template)
    and template.order.get(turn) is some(slot)
    and draft.fills.get(slot) is some(fill)
    and is_seen(forest, fill)
}

spec fn is_needed_pattern(slot: Slot, own: Pattern, chosen: Chosen, needed: Pattern?) -> Bool {
  pattern = needed else return any link in slot.follows { chosen.get(link) is none }
  every value: Value {
    pattern.values.has(value)
      == (own.values.has(value) or any link in slot.follows { chosen.get(link) == value })
  }
}

spec fn are_finished(template: Template, states: [State], outcomes: [Outcome]) -> Bool {
  outcomes.size == states.size and every at, state in states {
    every value: Value {
      outcomes[at].values.has(value)
        == (template.rules.own.has(value)
          or any link in template.exports { state.chosen.get(link) == value })
    }
  }
}

proof fn has_a_turn(template: Template, slot: Size) {
  require template.is_ordered(), slot < template.slots.size
  claim template.order.has(slot)
}

proof fn reads_back(template: Template, filled: Filled, chosen: Chosen, turn: Size, link: Link) {
  require holds_values(template, filled.rows, chosen, turn), is_read(template, link, turn)
  require turn <= template.order.size and template.order[..turn].has(link.origin)
  require value_at(filled.rows, link.origin, link.feature) is not none
  claim chosen.get(link) == value_at(filled.rows, link.origin, link.feature)
}

proof fn matches_needed(
  grammar: Grammar,
  plan: Plan,
  turn: Size,
  chosen: Chosen,
  needed: Pattern?,
  draft: Draft,
) {
  require plan.is_ready(grammar), plan.admits(grammar, draft), tracks(grammar, draft, chosen, turn)

  spec template = grammar.templates[plan.template]

  require turn < template.order.size

  spec at = template.order[turn]

  require at < template.slots.size,
    is_needed_pattern(template.slots[at], plan.patterns[at], chosen, needed)

  claim needed is some(pattern) and matches(grammar, draft.fills[at], pattern)

  filled = Filled { rows: rows_of(grammar, draft.fills) }
  prove template.is_ordered() and template.constraints_allow(filled.rows)
  prove every link in template.slots[at].follows {
    value_at(filled.rows, at, link.feature) is some(value) and chosen.get(link) == value
  } by {
    reads_back(template, filled, chosen, turn, link)
  }
}

proof fn fills_next_slot(
  grammar: Grammar,
  forest: Forest,
  plan: Plan,
  turn: Size,
  chosen: Chosen,
  needed: Pattern?,
  outcomes: [Outcome],
) {
  require plan.is_ready(grammar)

  spec template = grammar.templates[plan.template]

  require turn < template.order.size

  spec at = template.order[turn]

  require at < template.slots.size,
    is_needed_pattern(template.slots[at], plan.patterns[at], chosen, needed)
  require if needed is some(pattern) {
    covers_slot(grammar, forest, Site { template: plan.template, slot: at }, pattern, outcomes)
  }

  claim every draft: Draft {
    if plan.admits(grammar, draft) and tracks(grammar, draft, chosen, turn) {
      is_seen_at(grammar, forest, draft, turn)
        and any outcome in outcomes { supplies_at(grammar, draft, turn, outcome.values) }
    }
  } by {
    matches_needed(grammar, plan, turn, chosen, needed, draft)
  }
}

proof fn exports_read_back(grammar: Grammar, draft: Draft, chosen: Chosen) {
  require is_valid(grammar, :phrase(draft))

  spec template = grammar.templates[draft.template]

  require tracks(grammar, draft, chosen, template.order.size)

  claim every value: Value {
    values_of(grammar, :phrase(draft)).has(value)
      == (template.rules.own.has(value)
        or any link in template.exports { chosen.get(link) == value })
  }

  filled = Filled { rows: rows_of(grammar, draft.fills) }

  // The draft meets its lines, so each export's origin has the same value as its head.
  prove template.is_ordered() and template.constraints_allow(filled.rows)
  prove every at, link in template.exports {
    chosen.get(link)
      == value_at(filled.rows, template.rules.gifts[at].head, template.rules.gifts[at].feature)
  } by {
    // By the last turn the export's origin has been filled, so its value was chosen and kept.
    has_a_turn(template, link.origin)

    // What was kept is the draft's own value.
    reads_back(template, filled, chosen, template.order.size, link)
  }
}

proof fn covers_after_last_turn(
  grammar: Grammar,
  forest: Forest,
  plan: Plan,
  demand: Pattern,
  states: [State],
  outcomes: [Outcome],
) {
  require plan.is_ready(grammar)

  spec template = grammar.templates[plan.template]

  require are_finished(template, states, outcomes)
  require every draft: Draft {
    if is_use_of(grammar, :template(plan.template), demand, :phrase(draft)) {
      (any state in states { tracks(grammar, draft, state.chosen, template.order.size) })
        and every turn in 0..template.order.size { is_seen_at(grammar, forest, draft, turn) }
    }
  }

  claim covers_filler(grammar, forest, :template(plan.template), demand, outcomes)

  prove every draft: Draft {
    if is_use_of(grammar, :template(plan.template), demand, :phrase(draft)) {
      is_seen(forest, :phrase(draft))
        and any outcome in outcomes { are_same(outcome.values, values_of(grammar, :phrase(draft))) }
    }
  } by {
    prove every at, state in states {
      if tracks(grammar, draft, state.chosen, template.order.size) {
        are_same(outcomes[at].values, values_of(grammar, :phrase(draft)))
      }
    } by {
      exports_read_back(grammar, draft, state.chosen)
    }
  }
}

proof fn unfillable_slot(
  grammar: Grammar,
  id: TemplateId,
  demand: Pattern,
  slot: Size,
  patterns: [Pattern],
) {
  require Int(id) < grammar.templates.size,
    slot < grammar.templates[id].slots.size,
    slot < patterns.size
  require every filler in grammar.templates[id].slots[slot].fillers {
    has_no_use(grammar, filler, patterns[slot])
  }

  require every draft: Draft {
    if is_use_of(grammar, :template(id), demand, :phrase(draft)) {
      all_allow(patterns, rows_of(grammar, draft.fills))
    }
  }

  claim has_no_use(grammar, :template(id), demand)

  prove every draft: Draft {
    if is_use_of(grammar, :template(id), demand, :phrase(draft)) {
      any filler in grammar.templates[id].slots[slot].fillers {
        is_use_of(grammar, filler, patterns[slot], draft.fills[slot])
      }
    }
  }
}
