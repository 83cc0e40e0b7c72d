// Finds all the ways to fill an exercise without listing them.
//
// What matters about a filler to the other slots is only its feature values, so fillers with the
// same values are handled as one. Demands go down into nested templates, their values come back up,
// and each is worked out once for each demand.
import ./course { Exercise }
import ./features { Feature, Pattern, Value, values_for }
import ./forest { Expansion, Forest, NodeId, Site }
import ./grammar { Filler, Grammar, TemplateId }
import ./templates { Link, Slot, Template }

// A node for all the ways to fill a slot or a template that give it these values. A value is absent
// if its origin has no word.
data Outcome { values: List<Value>, node: NodeId }

// The values that the slots filled so far have chosen, and that something still has to follow.
data Chosen { values: List<(Size, Value)> = [] }

fn Chosen.get(self, link: Link) -> Value? {
  @values.first_where(((slot, value)) => slot == link.origin and value.feature == link.feature)?.1
}

type Search {
  forest: Forest = Forest.new(),
  phrases: Map<(TemplateId, Pattern), List<Outcome>> = Map(),
  choices: Map<(Site, Pattern), List<Outcome>> = Map(),
  fitting: Map<(TemplateId, Pattern), Bool> = Map(),
}

// Adds the exercise's template to `reached`, with each nested one that it can use.
pub fn expand(grammar: Grammar, exercise: Exercise, edit reached: Set<TemplateId>) -> Expansion {
  var search = Search {}
  outcomes = search.fill_template(grammar, exercise.template, exercise.demand)
  root = search.forest.either(outcomes.map(outcome => outcome.node))
  for (template, _), _ in search.phrases { reached.add(template) }
  (take search.forest).finish(root)
}

// The demand mustn't contradict the template.
fn Search.fill_template(
  edit self,
  grammar: Grammar,
  id: TemplateId,
  demand: Pattern,
) -> List<Outcome> {
  if @phrases.get((id, demand)) is some(known) { return known }

  template = grammar.templates[id]
  patterns = template.slot_patterns(demand) else panic("the demand was checked")
  last_use = last_uses(template)
  var states: List<(Chosen, NodeId?)> = [(Chosen {}, none)]
  for turn, at in template.order {
    site = Site { template: id, slot: at }
    supplies = grammar.features.all().filter(feature => last_use.has(Link { feature, origin: at }))
    var next = Map<Chosen, List<NodeId>>()
    for (chosen, before) in states {
      kept = chosen.values.filter(((origin, value)) => {
        last_use[Link { feature: value.feature, origin }] > turn
      })

      needed = needed_pattern(template.slots[at], patterns[at], chosen)
      for outcome in @fill_slot(grammar, site, needed, supplies) {
        after = Chosen { values: copy kept + outcome.values.map(value => (at, value)) }
        next.get_or_insert(after, []).push(@forest.step(before, at, outcome.node))
      }
    }

    states = []
    for (chosen, nodes) in next.into_list() { states.push((chosen, @forest.either(nodes))) }
  }

  var outcomes = List<Outcome>()
  for (chosen, steps) in states {
    values = template.rules.own + template.exports.filter_map(link => chosen.get(link))
    node = @forest.phrase(id, steps else panic("a template has a slot"))
    outcomes.push(Outcome { values, node })
  }

  @phrases[(id, demand)] = outcomes
  outcomes
}

// Returns the last turn at which each origin's value is read. Exports are read after the last slot.
fn last_uses(template: Template) -> Map<Link, Int> {
  var last_use = Map<Link, Int>()
  for turn, slot in template.order {
    for link in template.slots[slot].follows { last_use[link] = turn }
  }

  for link in template.exports { last_use[link] = template.order.size }
  last_use
}

// Returns what a slot's filler has to match, or none if the slot follows one that has no word.
fn needed_pattern(slot: Slot, own: Pattern, chosen: Chosen) -> Pattern? {
  var values = copy own.values
  for link in slot.follows { values.push(try chosen.get(link)) }
  values.sort()
  Pattern { values }
}

// There's always an outcome, since a slot that nothing fits is left blank. That way one fault
// doesn't hide those in the rest of the template. The outcomes only have values for what the slot
// `supplies`.
fn Search.fill_slot(
  edit self,
  grammar: Grammar,
  site: Site,
  needed: Pattern?,
  supplies: [Feature],
) -> List<Outcome> {
  pattern = needed else return [Outcome { values: [], node: @forest.leaf(:skipped, true) }]
  if @choices.get((site, pattern)) is some(known) { return known }

  var groups = Map<List<Value>, List<NodeId>>()
  for filler in grammar.templates[site.template].slots[site.slot].fillers {
    for outcome in @use_filler(grammar, filler, pattern) {
      groups.get_or_insert(values_for(outcome.values, supplies).sorted(), []).push(outcome.node)
    }
  }

  if groups.is_empty() { groups[[]] = [@forest.leaf(:no_fit(site, pattern), true)] }

  var outcomes = List<Outcome>()
  for (values, nodes) in groups.into_list() {
    outcomes.push(Outcome { values, node: @forest.either(nodes) })
  }

  @choices[(site, pattern)] = outcomes
  outcomes
}

fn Search.use_filler(
  edit self,
  grammar: Grammar,
  filler: Filler,
  pattern: Pattern,
) -> List<Outcome> {
  match filler {
    :word(id) => {
      word = grammar.lexicon.words[id]
      word.readings_that_fit(pattern).map(at => Outcome {
        values: word.readings[at].values,
        node: @forest.leaf(:word(id, at), word.form_of(at).spelling is none),
      })
    }
    :template(id) if @template_fits(grammar, id, pattern) => @fill_template(grammar, id, pattern)
    :template(_) => []
  }
}

// A template fits if each slot that the demand narrows has a filler left. What goes wrong in its
// other slots is a fault to report, and no reason to pass the template over.
fn Search.template_fits(edit self, grammar: Grammar, id: TemplateId, demand: Pattern) -> Bool {
  if @fitting.get((id, demand)) is some(known) { return known }

  template = grammar.templates[id]
  patterns = template.slot_patterns(demand) else return false
  narrowed = template.exports.filter(link => demand.mentions(link.feature))
  fits = narrowed.all(link => {
    pattern = patterns[link.origin]
    template.slots[link.origin].fillers.any(filler => match filler {
      :word(word) => not grammar.lexicon.words[word].readings_that_fit(pattern).is_empty()
      :template(inner) => @template_fits(grammar, inner, pattern)
    })
  })

  @fitting[(id, demand)] = fits
  fits
}
