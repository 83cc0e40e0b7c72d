// Templates, and what their slots draw from.
import ./grammar { Filler, Grammar }
import ./outline { Declaration, Place }
import ./wording { Part, Wording }

pub data Slot { name: Text, fillers: List<Filler> }

pub data Template { name: Text, place: Place, parts: List<Part>, slots: List<Slot> }

// The grammar has to have all that the template draws from already.
pub fn Template.read(grammar: Grammar, declaration: Declaration) -> Template {
  line = declaration.line
  wording = Wording.read(line)
  slots = wording.slots.map(slot => Slot {
    name: slot.name,
    fillers: grammar.fillers(line, slot.sources),
  })

  Template { name: declaration.name, place: line.place, parts: wording.parts, slots }
}
