// Templates, and the constraints on their slots.
//
// Agreement has a direction: a slot follows its leader in some features. Going from leader to
// leader ends at the feature's *origin*, the slot that chooses its value for all of them. Every
// constraint on the feature is moved there, so that the origin never chooses a value that a
// follower is denied.
part template_reader

import graph
import ./features { Feature, Pattern, Value }
import ./grammar { Filler, Grammar }
import ./outline { Declaration, Line, Place }
import ./rules { Agreement, Gift, Restriction, Rules, value_at }
import ./slot_orders { filling_order, text_order }
import ./wording { Part, Wording }

// The search and its examples recurse once for each level, so this keeps them within the stack.
const max_level = 10_000

// A template is one level above the highest template among its fillers.
pub type Level = Int where 1 <= it <= max_level

// The slot that an `agree` line names, for a follower to take this feature from.
pub data Leader { feature: Feature, slot: Size }

// A feature's value is chosen by the slot at this position, which follows no other in it.
pub data Link { feature: Feature, origin: Size }

pub data Slot {
  name: Text,
  fillers: List<Filler>,
  leaders: List<Leader> = [],
  follows: List<Link> = [],       // the origin behind each of its leaders
  pattern: Pattern = Pattern {},  // only about features that this slot is the origin of
}

pub type Template {
  pub readonly name: Text,
  pub readonly place: Place,
  pub readonly parts: List<Part>,
  pub readonly slots: List<Slot>,
  pub readonly level: Level,
  pub readonly rules: Rules = Rules {},
  pub readonly order: List<Size> = [],  // the order to fill the slots in
  // When the template fills another's slot, its features are its own values and its heads'.
  pub readonly exports: List<Link> = [],
  pub readonly agrees: List<Feature> = [],  // the exports that an outer template has to link
}
  claim @exports.size == @rules.gifts.size
  claim every at, link in @exports { link.feature == @rules.gifts[at].feature }

  // A slot only has the leaders that its lines give it.
  claim every follower, slot in @slots {
    every it in slot.leaders {
      @rules.agreements.has(Agreement { follower, leader: it.slot, feature: it.feature })
    }
  }

  // Moving the constraints to their origins never rules out a filling that the lines allow.
  claim every filled: Filled {
    if @rules.are_met_by(filled.rows) { @constraints_allow(filled.rows) }
  }

pub spec data Filled { rows: List<List<Value>> }

pub spec fn Slot.allows(self, rows: [List<Value>], at: Int) -> Bool {
  (every value in rows.get(at) else [] { @pattern.allows(value) }) and every link in @follows {
    value_at(rows, at, link.feature) is some(value)
      and value_at(rows, link.origin, link.feature) == value
  }
}

pub spec fn Template.constraints_allow(self, rows: [List<Value>]) -> Bool {
  (every at, slot in @slots { slot.allows(rows, at) }) and every at, link in @exports {
    @rules.gifts.get(at) is some(gift)
      and value_at(rows, link.origin, link.feature) == value_at(rows, gift.head, link.feature)
  }
}

pub spec fn Template.gives(self, feature: Feature) -> Bool {
  (any value in @rules.own { value.feature == feature })
    or any gift in @rules.gifts { gift.feature == feature }
}

pub fn Template.features(self) -> List<Feature> {
  claim every feature: Feature { result.has(feature) == @gives(feature) }

  @rules.own.map(value => value.feature) + @exports.map(link => link.feature)
}

// Returns the template's own text before each slot, and after the last.
pub fn Template.margins(self) -> List<Str> {
  var margins: List<Str> = [""]
  for part in @parts {
    match part {
      :text(text) => margins[margins.size - 1] = text
      :slot(_) => margins.push("")
    }
  }

  margins
}

pub spec fn all_allow(patterns: [Pattern], rows: [List<Value>]) -> Bool {
  every at, pattern in patterns {
    every value in rows.get(at) else [] { pattern.allows(value) }
  }
}

pub spec fn is_below(templates: [Template], filler: Filler, level: Int) -> Bool {
  :template(id) = filler else return true
  templates.get(Int(id)) is some(template) and template.level < level
}

pub spec fn Template.is_above_its_fillers(self, templates: [Template]) -> Bool {
  every slot in @slots {
    every filler in slot.fillers { is_below(templates, filler, @level) }
  }
}

// Says that the pattern holds a slot to its own lines, and to the demand on each value that it
// gives.
pub spec fn Template.narrows(self, slot: Int, demand: Pattern, pattern: Pattern) -> Bool {
  @slots.get(slot) is some(its) and every value: Value {
    if pattern.allows(value) {
      its.pattern.allows(value) and every link in @exports {
        link.origin != slot or link.feature != value.feature or demand.allows(value)
      }
    }
  }
}

// Says that the order has every slot, each after its origins.
pub fn Template.is_ordered(self) -> Bool {
  (every slot in 0..@slots.size { @order.has(slot) }) and every turn, slot in @order {
    slot < @slots.size and @slots[slot].follows.all(link => @order[..turn].has(link.origin))
  }
}

// Returns each slot's pattern when the whole template has to match `demand`, or none if that
// contradicts the template.
pub fn Template.slot_patterns(self, demand: Pattern) -> List<Pattern>? {
  claim if result is some(patterns) { patterns.size == @slots.size }

  // No part of the demand is lost.
  claim if result is some(patterns) {
    demand.allows_all(@rules.own)
      and every at, pattern in patterns { @narrows(at, demand, pattern) }
  }

  // No filling that matches the demand is ruled out.
  claim every filled: Filled {
    if @rules.are_met_by(filled.rows)
        and every value in @rules.values(filled.rows) { demand.allows(value) } {
      result is some(patterns) and all_allow(patterns, filled.rows)
    }
  }

  if not demand.allows_all(@rules.own) { return none }
  var patterns = @slots.map(slot => slot.pattern)
  for index, link in @exports {
    invariant patterns.size == @slots.size
    invariant every at, pattern in patterns {
      every value: Value {
        if pattern.allows(value) {
          @slots[at].pattern.allows(value) and every done in @exports[..index] {
            done.origin != at or done.feature != value.feature or demand.allows(value)
          }
        }
      }
    }

    invariant every filled: Filled {
      if @rules.are_met_by(filled.rows)
          and every value in @rules.values(filled.rows) { demand.allows(value) } {
        all_allow(patterns, filled.rows)
      }
    }

    prove every filled: Filled {
      if @rules.are_met_by(filled.rows) {
        value_at(filled.rows, link.origin, link.feature) is some(value)
          and @rules.values(filled.rows).has(value)
      }
    }

    patterns[link.origin] = try patterns[link.origin].intersect(demand.about([link.feature]))
  }

  patterns
}

fn Slot.agrees(self, grammar: Grammar) -> List<Feature> {
  Set.of(@fillers.flat_map(filler => grammar.agrees_in(filler))).into_list()
}

// A slot that has no leader in the feature is its own origin.
pub fn Template.origin(self, slot: Size, feature: Feature) -> Size {
  @slots[slot].follows.first_where(link => link.feature == feature)?.origin else slot
}

fn Template.leaders_by_slot(self) -> List<List<Int>> {
  @slots.map(slot => slot.leaders.map(leader => Int(leader.slot)))
}

fn Template.origins_by_slot(self) -> List<List<Int>> {
  @slots.map(slot => slot.follows.map(link => Int(link.origin)))
}

// Returns the same template, with its slots filled from left to right where they can be.
pub fn Template.in_text_order(self) -> Template {
  claim result.is_ordered() and result.slots == @slots and result.level == @level

  template = Template { ..self, order: text_order(@leaders_by_slot(), @order) }
  if not template.is_ordered() { panic("a slot is filled before its origin") }
  template
}

// Returns the features that a slot has to agree in, and that no line of this template sees to.
pub fn Template.loose_features(self, grammar: Grammar, slot: Size) -> List<Feature> {
  claim every feature: Feature {
    result.has(feature)
      == (@rules.leaves_loose(slot, feature)
        and any filler in @slots[slot].fillers { grammar.must_agree(filler, feature) })
  }

  @slots[slot].agrees(grammar).filter(feature => {
    not @rules.alone.has(slot)
      and not @rules.agreements.any(it => it.follower == slot and it.feature == feature)
  })
}
