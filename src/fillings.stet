// Defines a way to fill an exercise, for the claims in other modules. It only reads a template's
// lines as they were written, and none of it runs.
import ./course { Exercise }
import ./drafts { Fill }
import ./features { Feature, Pattern, Value }
import ./grammar { Grammar }
import ./lexicon { Reading, WordId }
import ./rules { Rules, value_at }
import ./templates { Slot }

pub spec fn reading_of(grammar: Grammar, word: WordId, reading: Size) -> Reading? {
  (try grammar.lexicon.words.get(Int(word))).readings.get(reading)
}

pub spec fn spelling_of(grammar: Grammar, word: WordId, reading: Size) -> Text? {
  forms = (try grammar.lexicon.words.get(Int(word))).forms
  (try forms.get((try reading_of(grammar, word, reading)).form)).spelling
}

pub spec fn values_of(grammar: Grammar, fill: Fill) -> [Value] {
  match fill {
    :word(word, at) => if reading_of(grammar, word, at) is some(reading) {
      reading.values
    } else {
      []
    }
    :phrase(draft) => {
      template = grammar.templates.get(Int(draft.template)) else return []
      template.rules.values(draft.fills.map(inner => values_of(grammar, inner)))
    }
    :blank => []
  }
}

pub spec fn rows_of(grammar: Grammar, fills: [Fill]) -> [List<Value>] {
  fills.map(inner => values_of(grammar, inner))
}

pub spec fn is_drawn_by(slot: Slot, fill: Fill) -> Bool {
  match fill {
    :word(word, _) => slot.fillers.has(:word(word))
    :phrase(draft) => slot.fillers.has(:template(draft.template))
    :blank => false
  }
}

// Says that each slot has one of its own fillers, and that every line is met, at every depth.
pub spec fn is_valid(grammar: Grammar, fill: Fill) -> Bool {
  match fill {
    :word(word, at) => reading_of(grammar, word, at) is not none
    :phrase(draft) => grammar.templates.get(Int(draft.template)) is some(template)
      and draft.fills.size == template.slots.size
      and (every at, inner in draft.fills {
        is_drawn_by(template.slots[at], inner) and is_valid(grammar, inner)
      })
      and template.rules.are_met_by(rows_of(grammar, draft.fills))
    :blank => false
  }
}

pub spec fn matches(grammar: Grammar, fill: Fill, pattern: Pattern) -> Bool {
  every value in values_of(grammar, fill) { pattern.allows(value) }
}

pub spec fn is_filling(grammar: Grammar, exercise: Exercise, fill: Fill) -> Bool {
  fill is :phrase(draft)
    and draft.template == exercise.template
    and is_valid(grammar, fill)
    and matches(grammar, fill, exercise.demand)
}

// Says that the fill has this reading of the word, at any depth.
pub spec fn has_word(fill: Fill, word: WordId, reading: Size) -> Bool {
  match fill {
    :word(its_word, its_reading) => its_word == word and its_reading == reading
    :phrase(draft) => any inner in draft.fills { has_word(inner, word, reading) }
    :blank => false
  }
}

// Says that there's no blank, and that every form is written down.
pub spec fn is_spelled(grammar: Grammar, fill: Fill) -> Bool {
  match fill {
    :word(word, reading) => spelling_of(grammar, word, reading) is not none
    :phrase(draft) => every inner in draft.fills { is_spelled(grammar, inner) }
    :blank => false
  }
}

// The template's own text, with the written spelling of each slot's filler.
pub spec fn text_of(grammar: Grammar, fill: Fill) -> [u8] {
  match fill {
    :word(word, reading) => if spelling_of(grammar, word, reading) is some(text) {
      text.bytes
    } else {
      []
    }
    :phrase(draft) => {
      template = grammar.templates.get(Int(draft.template)) else return []
      texts = draft.fills.map(inner => text_of(grammar, inner))
      template.parts.flat_map(part => match part {
        :text(fixed) => fixed.bytes
        :slot(at) => texts.get(at) else []
      })
    }
    :blank => []
  }
}

// Says that the fill has to agree with something outside itself in this feature.
pub spec fn owes(grammar: Grammar, fill: Fill, feature: Feature) -> Bool {
  match fill {
    :word(id, _) => grammar.lexicon.words.get(Int(id)) is some(word) and word.agrees.has(feature)
    :phrase(draft) => grammar.templates.get(Int(draft.template)) is some(template)
      and any at, inner in draft.fills {
        owes(grammar, inner, feature) and template.rules.leaves_loose(at, feature)
      }
    :blank => false
  }
}

// Says that whatever has to agree does, at every depth, unless it's marked `alone`.
pub spec fn agrees(grammar: Grammar, fill: Fill) -> Bool {
  :phrase(draft) = fill else return true
  template = grammar.templates.get(Int(draft.template)) else return false
  every at, inner in draft.fills {
    agrees(grammar, inner) and every feature: Feature {
      if owes(grammar, inner, feature) and not template.rules.alone.has(at) {
        is_matched(template.rules, rows_of(grammar, draft.fills), at, feature)
      }
    }
  }
}

// A slot has to have its leader's value. If it has no leader, its value has to be that of the whole
// template and of each head, for an outer template to match.
pub spec fn is_matched(rules: Rules, rows: [List<Value>], slot: Size, feature: Feature) -> Bool {
  value = value_at(rows, slot, feature) else return false
  if rules.leaves_loose(slot, feature) {
    rules.values(rows).has(value) and every head in rules.heads {
      rules.alone.has(head)
        or every other in rows.get(head) else [] { other.feature != feature or other == value }
    }
  } else {
    any it in rules.agreements {
      it.follower == slot and value_at(rows, it.leader, feature) == value
    }
  }
}
