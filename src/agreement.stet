// Finds the agreements that a template forgets, and proves that there's no other way to disagree.
import ./drafts { Fill }
import ./features { Feature }
import ./fillings { agrees, is_valid, owes, rows_of, values_of }
import ./grammar { Filler, Grammar }
import ./templates { Filled, Link, Template }

// Returns the features that a slot has to agree in, though nothing makes it.
pub fn forgotten(grammar: Grammar, template: Template, slot: Size) -> List<Feature> {
  claim result.is_empty() == is_linked(grammar, template, slot)

  template.loose_features(grammar, slot).filter(feature => {
    not template.agrees.has(feature)
      or not template.exports.has(Link { feature, origin: slot })
      or has_rival(grammar, template, slot, feature)
  })
}

// An outer template only reaches the slot that gives the feature. If another head chooses its own
// value, the two can still disagree, as in "el vaca".
fn has_rival(grammar: Grammar, template: Template, slot: Size, feature: Feature) -> Bool {
  claim result == not speaks_for_heads(grammar, template, slot, feature)

  template.rules.heads.any(head => {
    not template.rules.alone.has(head)
      and template.origin(head, feature) != slot
      and grammar.any_has(template.slots[head].fillers, feature)
  })
}

spec fn speaks_for_heads(
  grammar: Grammar,
  template: Template,
  slot: Size,
  feature: Feature,
) -> Bool {
  every head in template.rules.heads {
    template.rules.alone.has(head)
      or (head < template.slots.size
        and (template.origin(head, feature) == slot
          or every filler in template.slots[head].fillers { not grammar.gives(filler, feature) }))
  }
}

pub spec fn is_linked(grammar: Grammar, template: Template, slot: Size) -> Bool {
  slot < template.slots.size and every feature: Feature {
    if template.rules.leaves_loose(slot, feature)
        and any filler in template.slots[slot].fillers { grammar.must_agree(filler, feature) } {
      template.agrees.has(feature)
        and template.exports.has(Link { feature, origin: slot })
        and speaks_for_heads(grammar, template, slot, feature)
    }
  }
}

pub spec fn is_all_linked(grammar: Grammar) -> Bool {
  every template in grammar.templates {
    every slot in 0..template.slots.size { is_linked(grammar, template, slot) }
  }
}

spec fn filler_of(fill: Fill) -> Filler? {
  match fill {
    :word(word, _) => :word(word)
    :phrase(draft) => :template(draft.template)
    :blank => none
  }
}

proof fn values_are_given(grammar: Grammar, fill: Fill) {
  claim every value in values_of(grammar, fill) {
    filler_of(fill) is some(filler) and grammar.gives(filler, value.feature)
  }
}

// If no agreement is forgotten, every filling agrees, and only owes what its template says it does.
pub proof fn linked_fillings_agree(grammar: Grammar, fill: Fill) {
  require is_all_linked(grammar), is_valid(grammar, fill)
  claim agrees(grammar, fill)
  claim every feature: Feature {
    if owes(grammar, fill, feature) {
      filler_of(fill) is some(filler) and grammar.must_agree(filler, feature)
    }
  }

  if fill is :phrase(draft) {
    template = grammar.templates[draft.template]
    rows = rows_of(grammar, draft.fills)
    filled = Filled { rows }
    prove template.constraints_allow(filled.rows)
    prove every inner in draft.fills {
      agrees(grammar, inner) and every feature: Feature {
        if owes(grammar, inner, feature) {
          filler_of(inner) is some(filler) and grammar.must_agree(filler, feature)
        }
      }
    } by {
      linked_fillings_agree(grammar, inner)
    }

    prove every at, inner in draft.fills {
      every value in rows[at] {
        any filler in template.slots[at].fillers { grammar.gives(filler, value.feature) }
      }
    } by {
      values_are_given(grammar, inner)
    }
  }
}
