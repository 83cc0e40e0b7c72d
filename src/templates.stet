// Templates, and the constraints on their slots.
//
// Agreement has a direction: a slot follows its leader in some features. Going from leader to
// leader ends at the feature's *origin*, the slot that chooses its value for all of them. Every
// constraint on the feature is moved there, so that the origin never chooses a value that a
// follower is denied.
import graph
import ./features { Feature, Pattern, Value }
import ./grammar { Filler, Grammar }
import ./outline { Declaration, Line, Place }
import ./rules { Agreement, Gift, Restriction, Rules, value_at }
import ./wording { Part, Wording }

// The search and its examples recurse once for each level, so this keeps them within the stack.
const max_level = 10_000

// A template is one level above the highest template among its fillers.
pub type Level = Int where 1 <= it <= max_level

// A feature's value comes from the slot at this position.
pub data Link { feature: Feature, origin: Size }

pub data Slot {
  name: Text,
  fillers: List<Filler>,
  follows: List<Link> = [],
  pattern: Pattern = Pattern {},  // only about features that this slot is the origin of
}

pub type Template {
  pub readonly name: Text,
  pub readonly place: Place,
  pub readonly parts: List<Part>,
  pub readonly slots: List<Slot>,
  pub readonly level: Level,
  pub readonly rules: Rules = Rules {},
  pub readonly order: List<Size> = [],  // the order to fill the slots in
  // When the template fills another's slot, its features are its own values and its heads'.
  pub readonly exports: List<Link> = [],
  pub readonly agrees: List<Feature> = [],  // the exports that an outer template has to link
}
  claim @exports.size == @rules.gifts.size
  claim every at, link in @exports { link.feature == @rules.gifts[at].feature }

  // Moving the constraints to their origins never rules out a filling that the lines allow.
  claim every filled: Filled {
    if @rules.are_met_by(filled.rows) { @constraints_allow(filled.rows) }
  }

pub spec data Filled { rows: List<List<Value>> }

pub spec fn Slot.allows(self, rows: [List<Value>], at: Int) -> Bool {
  (every value in rows.get(at) else [] { @pattern.allows(value) }) and every link in @follows {
    value_at(rows, at, link.feature) is some(value)
      and value_at(rows, link.origin, link.feature) == value
  }
}

pub spec fn Template.constraints_allow(self, rows: [List<Value>]) -> Bool {
  (every at, slot in @slots { slot.allows(rows, at) }) and every at, link in @exports {
    @rules.gifts.get(at) is some(gift)
      and value_at(rows, link.origin, link.feature) == value_at(rows, gift.head, link.feature)
  }
}

pub spec fn Template.gives(self, feature: Feature) -> Bool {
  (any value in @rules.own { value.feature == feature })
    or any gift in @rules.gifts { gift.feature == feature }
}

pub fn Template.features(self) -> List<Feature> {
  claim every feature: Feature { result.has(feature) == @gives(feature) }

  @rules.own.map(value => value.feature) + @exports.map(link => link.feature)
}

pub spec fn all_allow(patterns: [Pattern], rows: [List<Value>]) -> Bool {
  every at, pattern in patterns {
    every value in rows.get(at) else [] { pattern.allows(value) }
  }
}

pub spec fn is_below(templates: [Template], filler: Filler, level: Int) -> Bool {
  :template(id) = filler else return true
  templates.get(Int(id)) is some(template) and template.level < level
}

pub spec fn Template.is_above_its_fillers(self, templates: [Template]) -> Bool {
  every slot in @slots {
    every filler in slot.fillers { is_below(templates, filler, @level) }
  }
}

// Says that the pattern holds a slot to its own lines, and to the demand on each value that it
// gives.
pub spec fn Template.narrows(self, slot: Int, demand: Pattern, pattern: Pattern) -> Bool {
  @slots.get(slot) is some(its) and every value: Value {
    if pattern.allows(value) {
      its.pattern.allows(value) and every link in @exports {
        link.origin != slot or link.feature != value.feature or demand.allows(value)
      }
    }
  }
}

// Says that the order has every slot, each after its origins.
pub fn Template.is_ordered(self) -> Bool {
  (every slot in 0..@slots.size { @order.has(slot) }) and every turn, slot in @order {
    slot < @slots.size and @slots[slot].follows.all(link => @order[..turn].has(link.origin))
  }
}

// Returns each slot's pattern when the whole template has to match `demand`, or none if that
// contradicts the template.
pub fn Template.slot_patterns(self, demand: Pattern) -> List<Pattern>? {
  claim if result is some(patterns) { patterns.size == @slots.size }

  // No part of the demand is lost.
  claim if result is some(patterns) {
    demand.allows_all(@rules.own)
      and every at, pattern in patterns { @narrows(at, demand, pattern) }
  }

  // No filling that matches the demand is ruled out.
  claim every filled: Filled {
    if @rules.are_met_by(filled.rows)
        and every value in @rules.values(filled.rows) { demand.allows(value) } {
      result is some(patterns) and all_allow(patterns, filled.rows)
    }
  }

  if not demand.allows_all(@rules.own) { return none }
  var patterns = @slots.map(slot => slot.pattern)
  for index, link in @exports {
    invariant patterns.size == @slots.size
    invariant every at, pattern in patterns {
      every value: Value {
        if pattern.allows(value) {
          @slots[at].pattern.allows(value) and every done in @exports[..index] {
            done.origin != at or done.feature != value.feature or demand.allows(value)
          }
        }
      }
    }

    invariant every filled: Filled {
      if @rules.are_met_by(filled.rows)
          and every value in @rules.values(filled.rows) { demand.allows(value) } {
        all_allow(patterns, filled.rows)
      }
    }

    prove every filled: Filled {
      if @rules.are_met_by(filled.rows) {
        value_at(filled.rows, link.origin, link.feature) is some(value)
          and @rules.values(filled.rows).has(value)
      }
    }

    patterns[link.origin] = try patterns[link.origin].intersect(demand.about([link.feature]))
  }

  patterns
}

// Says that `kept` has each slot that any line with this keyword names.
spec fn has_named_slots(kept: [Size], slots: [Slot], lines: [Line], keyword: Str) -> Bool {
  every line in lines {
    line.keyword != keyword or every name in line.names {
      any at in kept { slots.get(at) is some(slot) and slot.name == name }
    }
  }
}

spec fn Template.keeps_lines(self, lines: [Line]) -> Bool {
  has_named_slots(@rules.heads, @slots, lines, "head")
    and has_named_slots(@rules.alone, @slots, lines, "alone")
}

// The grammar has to have all that the template draws from already.
pub fn Template.read(grammar: Grammar, declaration: Declaration) -> Template {
  claim if succeeds {
    result.is_ordered() and result.is_above_its_fillers(grammar.templates)
  }

  // Every `head` and `alone` line counts.
  claim if succeeds { result.keeps_lines(declaration.details) }

  wording = Wording.read(declaration.line)
  slots = wording.slots.map(slot => Slot {
    name: slot.name,
    fillers: grammar.fillers(declaration.line, slot.sources),
  })

  level = Level.of(grammar.highest_level(slots.flat_map(slot => slot.fillers)) + 1)
    else fail declaration.line.mistake(
      "`{declaration.name}` has templates nested more than {max_level.with_commas()} levels deep"
    )

  var template = Template {
    name: declaration.name,
    place: declaration.line.place,
    parts: wording.parts,
    slots,
    level,
  }

  // The other lines need to know each feature's origin.
  for line in declaration.details {
    if line.keyword == "agree" { template.read_agreement(grammar, line) }
  }

  template.resolve_origins(declaration.line)

  for at, line in declaration.details {
    // No line undoes an earlier one.
    invariant template.keeps_lines(declaration.details[..at])

    match line.keyword {
      "agree" => {}
      "only" => template.read_restriction(grammar, line)
      "is" => template.read_own_values(grammar, line)
      "head" => template.rules.heads += template.find_slots(line, line.only_names("head SLOT..."))
      "alone" => template.rules.alone += template.find_slots(line, line.only_names("alone SLOT..."))
      else => fail line.unknown_keyword("agree, only, head, is or alone")
    }
  }

  for head in copy template.rules.heads { template.export_features(grammar, head) }
  for slot in 0..template.slots.size {
    for feature in template.loose_features(grammar, slot) {
      if template.exports.has(Link { feature, origin: slot }) { template.agrees.push(feature) }
    }
  }

  // A slot that came before its origin would be skipped, and nothing would be reported.
  if not template.is_ordered() { panic("a slot is filled before its origin") }
  template
}

fn Template.find_slot(self, line: Line, name: Str) -> Size {
  @slots.find_where(slot => slot.name == name)
    else fail line.mistake("`{@name}` has no slot named `{name}`")
}

fn Template.find_slots(self, line: Line, names: [Text]) -> List<Size> {
  claim if succeeds {
    every name in names {
      any at in result { @slots.get(at) is some(slot) and slot.name == name }
    }
  }

  names.map(name => @find_slot(line, name))
}

// Until `resolve_origins` has run, each link names the slot's direct leader.
fn Template.read_agreement(edit self, grammar: Grammar, line: Line) {
  count = line.names.size
  if count < 3 or line.names[count - 2] != "with" or line.rest == "" {
    fail line.expected("agree SLOT... with SLOT` or `agree SLOT... with SLOT: FEATURE...")
  }

  leader = @find_slot(line, line.names[count - 1])
  named = grammar.features.find_all(line, line.names_after_colon())
  for follower in @find_slots(line, line.names[..count - 2]) {
    name = @slots[follower].name
    features = if named.is_empty() { @slots[follower].agrees(grammar) } else { copy named }
    if features.is_empty() and not @slots[follower].fillers.is_empty() {
      fail line.mistake("name the features that `{name}` agrees in, since its words' class doesn't")
    }

    grammar.check_all_have(line, @slots[follower].fillers + @slots[leader].fillers, features)
    for feature in features {
      if @leader(follower, feature) is not none {
        fail line.mistake("`{name}` already follows a slot in {grammar.features.name(feature)}")
      }

      @rules.agreements.push(Agreement { follower, leader, feature })
      @slots[follower].follows.push(Link { feature, origin: leader })
    }
  }
}

fn Slot.agrees(self, grammar: Grammar) -> List<Feature> {
  Set.of(@fillers.flat_map(filler => grammar.agrees_in(filler))).into_list()
}

fn Template.leader(self, slot: Size, feature: Feature) -> Size? {
  @slots[slot].follows.first_where(link => link.feature == feature)?.origin
}

pub fn Template.origin(self, slot: Size, feature: Feature) -> Size {
  @leader(slot, feature) else slot
}

fn Template.leaders(self) -> List<List<Int>> {
  @slots.map(slot => slot.follows.map(link => Int(link.origin)))
}

fn Template.resolve_origins(edit self, line: Line) {
  leaders_first = graph.Graph.of_lists(@leaders()).reverse_toposort() catch cycle {
    names = cycle.nodes.map(slot => @slots[slot].name).join(", ")
    fail line.mistake("these slots follow each other in a circle: {names}")
  }

  for slot in leaders_first {
    @slots[slot].follows = @slots[slot].follows.map(link => {
      Link { ..link, origin: @origin(link.origin, link.feature) }
    })
  }

  @order = filling_order(@leaders())
}

// Puts each slot after its origins. An origin's values have to be remembered until its last
// follower is filled, and the search tries every combination of what's remembered. So whenever the
// unfilled slots fall into groups with no link between them, the smaller groups are finished first.
fn filling_order(origins: [List<Int>]) -> List<Size> {
  var order = List<Size>(), groups = largest_groups_first(origins, depth_first_order(origins))
  while groups.pop() is some(group) {
    order.push(group[0])
    groups += largest_groups_first(origins, group[1..])
  }

  order
}

// Splits the slots into groups that are linked among themselves, and keeps their order in each.
fn largest_groups_first(origins: [List<Int>], slots: [Size]) -> List<List<Size>> {
  members = Set.of(slots)
  var linked = graph.UnionFind.new()
  for slot in slots {
    for origin in origins[slot] {
      if members.has(origin) { _ = linked.union(slot, origin) }
    }
  }

  slots.group_by(slot => linked.find(slot)).values().sorted_by(group => group.size).reversed()
}

// Puts each slot after its origins, and keeps linked slots together.
fn depth_first_order(origins: [List<Int>]) -> List<Size> {
  var neighbors = copy origins
  for slot, its_origins in origins {
    for origin in its_origins { neighbors[origin].push(slot) }
  }

  depth_first =
    graph.Graph.of_lists(neighbors).postorder(List.filled_by(origins.size, slot => slot))
  starts = depth_first.reversed().map(slot => Int(slot))
  graph.Graph.of_lists(origins).postorder(starts).map(slot => Size(slot))
}

// Returns the template with an order that finishes each group of linked slots before the next, from
// left to right. In a group that only links slots side by side, the filled ones are in at most two
// pieces. Any other group keeps its order, since its text's might have far more to remember.
pub fn Template.in_text_order(self) -> Template {
  claim result.is_ordered() and result.slots == @slots and result.level == @level

  var leaders = List.filled(@slots.size, List<Int>()), linked = graph.UnionFind.new()
  for it in @rules.agreements {
    leaders[it.follower].push(it.leader)
    _ = linked.union(it.follower, it.leader)
  }

  far_links = @rules.agreements.filter(it => (it.follower - it.leader).abs() > 1)
  tangled = Set.of(far_links.map(it => linked.find(it.leader)))
  usual = @order.group_by(slot => linked.find(slot))
  leaders_first = graph.Graph.of_lists(leaders).postorder(List.filled_by(@slots.size, slot => slot))
  var order = List<Size>()
  for group, slots in leaders_first.map(slot => Size(slot)).group_by(slot => linked.find(slot)) {
    order.extend(if tangled.has(group) { usual[group] } else { slots })
  }

  template = Template { ..self, order }
  if not template.is_ordered() { panic("a slot is filled before its origin") }
  template
}

fn Template.read_restriction(edit self, grammar: Grammar, line: Line) {
  claim @slots.size == (old @slots).size
    and every at, slot in @slots { slot.name == (old @slots)[at].name }
  claim @rules.heads == old @rules.heads and @rules.alone == old @rules.alone

  pattern = grammar.features.pattern(line, line.names_after_colon())
  if line.names.is_empty() or pattern.values.is_empty() {
    fail line.expected("only SLOT...: VALUE...")
  }

  for slot in @find_slots(line, line.names) {
    grammar.check_all_have(line, @slots[slot].fillers, pattern.features())
    for feature in pattern.features() {
      if not @restrict(slot, feature, pattern.about([feature])) {
        origin = @slots[@origin(slot, feature)]
        fail line.mistake("this leaves `{origin.name}` with no {grammar.features.name(feature)}")
      }
    }
  }
}

// Returns false if that would leave the feature with no value.
fn Template.restrict(edit self, slot: Size, feature: Feature, pattern: Pattern) -> Bool {
  proved require every value in pattern.values { value.feature == feature }

  origin = @origin(slot, feature)
  narrowed = @slots[origin].pattern.intersect(pattern) else return false
  @slots[origin].pattern = narrowed
  @rules.restrictions.push(Restriction { slot, pattern })
  true
}

fn Template.read_own_values(edit self, grammar: Grammar, line: Line) {
  for value in grammar.features.pattern(line, line.only_names("is VALUE...")).values {
    if @features().has(value.feature) {
      fail line.mistake("`{@name}` is given {grammar.features.name(value.feature)} twice")
    }

    @rules.own.push(value)
  }
}

// A feature that the template has already, of its own or from an earlier head, is left as it is.
fn Template.export_features(edit self, grammar: Grammar, head: Size) {
  for feature in grammar.shared_features(@slots[head].fillers) {
    if not @features().has(feature) {
      @exports.push(Link { feature, origin: @origin(head, feature) })
      @rules.gifts.push(Gift { head, feature })
    }
  }
}

// Returns the features that a slot has to agree in, and that no line of this template sees to.
pub fn Template.loose_features(self, grammar: Grammar, slot: Size) -> List<Feature> {
  claim every feature: Feature {
    result.has(feature)
      == (@rules.leaves_loose(slot, feature)
        and any filler in @slots[slot].fillers { grammar.must_agree(filler, feature) })
  }

  @slots[slot].agrees(grammar).filter(feature => {
    not @rules.alone.has(slot)
      and not @rules.agreements.any(it => it.follower == slot and it.feature == feature)
  })
}
