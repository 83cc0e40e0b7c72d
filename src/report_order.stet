// The order of the problems in the report.
//
// They go by file and line, and on one line in the order that they were first found. But an
// untaught change may have been found at another exercise first, and would then come too early. So
// it waits for its own exercise's untaught words and forms, and for the changes that are declared
// before it.
import ./changes { ChangeId }
import ./findings { Fault, Finding, Findings }
import ./grammar { TemplateId }
import ./outline { Place }

// Keys are compared field by field. A change that has waited comes just after what it waited for.
data SortKey {
  place: Place,
  ready_at: Size,  // when the problem had been found, and so had all that it waits for
  is_change: Bool = false,
  declared_at: Int = 0,  // a change's position among the changes
}

SortKey is Ordered

pub type Problem { pub readonly fault: Fault, pub readonly finding: Finding, key: SortKey }

pub fn in_order(found: Findings) -> List<Problem> {
  ready_at = when_changes_are_ready(found)
  var problems = found.by_fault.map((fault, finding) => {
    place = finding.place
    key = if fault is :untaught(_, :change(change)) {
      SortKey { place, ready_at: ready_at[fault], is_change: true, declared_at: Int(change) }
    } else {
      SortKey { place, ready_at: finding.found_at }
    }

    Problem { fault, finding, key }
  })

  problems.sort_with((a, b) => a.key < b.key)
  problems
}

// What's reported as untaught at one template of one `exercise` line.
data Untaught {
  words_found_at: Size = 0,  // when the last of its words and forms was found
  changes: Map<ChangeId, Fault> = Map(),
}

fn when_changes_are_ready(found: Findings) -> Map<Fault, Size> {
  var ready_at = Map<Fault, Size>()
  for _, untaught in untaught_by_exercise(found) {
    var latest = untaught.words_found_at
    for change in untaught.changes.keys().sorted() {
      fault = untaught.changes[change]
      latest = max(latest, found.by_fault[fault].found_at)
      ready_at[fault] = latest
    }
  }

  ready_at
}

fn untaught_by_exercise(found: Findings) -> Map<(Place, TemplateId), Untaught> {
  var by_exercise = Map<(Place, TemplateId), Untaught>()
  for fault, finding in found.by_fault {
    :untaught(_, material) = fault else continue
    template = finding.witness?.template else panic("untaught material is found in a template")
    edit untaught = by_exercise.get_or_insert((finding.place, template), Untaught {})
    match material {
      :word(_) | :form(_, _) =>
        untaught.words_found_at = max(untaught.words_found_at, finding.found_at)
      :change(change) => untaught.changes[change] = fault
    }
  }

  by_exercise
}
