// Reads a template and the lines below it, and moves each constraint to its origin.
part of templates

// Says that `kept` has each slot that any line with this keyword names.
spec fn has_named_slots(kept: [Size], slots: [Slot], lines: [Line], keyword: Str) -> Bool {
  every line in lines {
    line.keyword != keyword or every name in line.names {
      any at in kept { slots.get(at) is some(slot) and slot.name == name }
    }
  }
}

spec fn Template.keeps_lines(self, lines: [Line]) -> Bool {
  has_named_slots(@rules.heads, @slots, lines, "head")
    and has_named_slots(@rules.alone, @slots, lines, "alone")
}

// The grammar has to have all that the template draws from already.
pub fn Template.read(grammar: Grammar, declaration: Declaration) -> Template {
  claim if succeeds {
    result.is_ordered() and result.is_above_its_fillers(grammar.templates)
  }

  // Every `head` and `alone` line counts.
  claim if succeeds { result.keeps_lines(declaration.details) }

  wording = Wording.read(declaration.line)
  slots = wording.slots.map(slot => Slot {
    name: slot.name,
    fillers: grammar.fillers(declaration.line, slot.sources),
  })

  level = Level.of(grammar.highest_level(slots.flat_map(slot => slot.fillers)) + 1)
    else fail declaration.line.mistake(
      "`{declaration.name}` has templates nested more than {max_level.with_commas()} levels deep"
    )

  var template = Template {
    name: declaration.name,
    place: declaration.line.place,
    parts: wording.parts,
    slots,
    level,
  }

  // The other lines need to know each feature's origin.
  for line in declaration.details {
    if line.keyword == "agree" { template.read_agreement(grammar, line) }
  }

  template.link_to_origins(declaration.line)
  template.order = filling_order(template.origins_by_slot())

  for at, line in declaration.details {
    // No line undoes an earlier one.
    invariant template.keeps_lines(declaration.details[..at])

    match line.keyword {
      "agree" => {}
      "only" => template.read_restriction(grammar, line)
      "is" => template.read_own_values(grammar, line)
      "head" => template.rules.heads += template.find_slots(line, line.only_names("head SLOT..."))
      "alone" => template.rules.alone += template.find_slots(line, line.only_names("alone SLOT..."))
      else => fail line.unknown_keyword("agree, only, head, is or alone")
    }
  }

  for head in copy template.rules.heads { template.export_features(grammar, head) }
  for slot in 0..template.slots.size {
    for feature in template.loose_features(grammar, slot) {
      if template.exports.has(Link { feature, origin: slot }) { template.agrees.push(feature) }
    }
  }

  // A slot that came before its origin would be skipped, and nothing would be reported.
  if not template.is_ordered() { panic("a slot is filled before its origin") }
  template
}

fn Template.find_slot(self, line: Line, name: Str) -> Size {
  @slots.find_where(slot => slot.name == name)
    else fail line.mistake("`{@name}` has no slot named `{name}`")
}

fn Template.find_slots(self, line: Line, names: [Text]) -> List<Size> {
  claim if succeeds {
    every name in names {
      any at in result { @slots.get(at) is some(slot) and slot.name == name }
    }
  }

  names.map(name => @find_slot(line, name))
}

fn Template.read_agreement(edit self, grammar: Grammar, line: Line) {
  count = line.names.size
  if count < 3 or line.names[count - 2] != "with" or line.rest == "" {
    fail line.expected("agree SLOT... with SLOT` or `agree SLOT... with SLOT: FEATURE...")
  }

  leader = @find_slot(line, line.names[count - 1])
  named = grammar.features.find_all(line, line.names_after_colon())
  for follower in @find_slots(line, line.names[..count - 2]) {
    name = @slots[follower].name
    features = if named.is_empty() { @slots[follower].agrees(grammar) } else { copy named }
    if features.is_empty() and not @slots[follower].fillers.is_empty() {
      fail line.mistake("name the features that `{name}` agrees in, since its words' class doesn't")
    }

    grammar.check_all_have(line, @slots[follower].fillers + @slots[leader].fillers, features)
    for feature in features {
      if @slots[follower].leaders.any(known => known.feature == feature) {
        fail line.mistake("`{name}` already follows a slot in {grammar.features.name(feature)}")
      }

      @rules.agreements.push(Agreement { follower, leader, feature })
      @slots[follower].leaders.push(Leader { feature, slot: leader })
    }
  }
}

// Links each follower to its origins. Leaders go first, so that theirs are known.
fn Template.link_to_origins(edit self, line: Line) {
  leaders_first = graph.Graph.of_lists(@leaders_by_slot()).reverse_toposort() catch cycle {
    names = cycle.nodes.map(slot => @slots[slot].name).join(", ")
    fail line.mistake("these slots follow each other in a circle: {names}")
  }

  for slot in leaders_first {
    @slots[slot].follows = @slots[slot].leaders.map(leader => {
      Link { feature: leader.feature, origin: @origin(leader.slot, leader.feature) }
    })
  }
}

fn Template.read_restriction(edit self, grammar: Grammar, line: Line) {
  claim @slots.size == (old @slots).size
    and every at, slot in @slots { slot.name == (old @slots)[at].name }
  claim @rules.heads == old @rules.heads and @rules.alone == old @rules.alone

  pattern = grammar.features.pattern(line, line.names_after_colon())
  if line.names.is_empty() or pattern.values.is_empty() {
    fail line.expected("only SLOT...: VALUE...")
  }

  for slot in @find_slots(line, line.names) {
    grammar.check_all_have(line, @slots[slot].fillers, pattern.features())
    for feature in pattern.features() {
      if not @restrict(slot, feature, pattern.about([feature])) {
        origin = @slots[@origin(slot, feature)]
        fail line.mistake("this leaves `{origin.name}` with no {grammar.features.name(feature)}")
      }
    }
  }
}

// Returns false if that would leave the feature with no value.
fn Template.restrict(edit self, slot: Size, feature: Feature, pattern: Pattern) -> Bool {
  proved require every value in pattern.values { value.feature == feature }

  origin = @origin(slot, feature)
  narrowed = @slots[origin].pattern.intersect(pattern) else return false
  @slots[origin].pattern = narrowed
  @rules.restrictions.push(Restriction { slot, pattern })
  true
}

fn Template.read_own_values(edit self, grammar: Grammar, line: Line) {
  for value in grammar.features.pattern(line, line.only_names("is VALUE...")).values {
    if @features().has(value.feature) {
      fail line.mistake("`{@name}` is given {grammar.features.name(value.feature)} twice")
    }

    @rules.own.push(value)
  }
}

// A feature that the template has already, of its own or from an earlier head, is left as it is.
fn Template.export_features(edit self, grammar: Grammar, head: Size) {
  for feature in grammar.shared_features(@slots[head].fillers) {
    if not @features().has(feature) {
      @exports.push(Link { feature, origin: @origin(head, feature) })
      @rules.gifts.push(Gift { head, feature })
    }
  }
}
