// The order of the problems in the report.
//
// They go by file and line, and on one line in the order that they were first found. But an
// untaught change may have been found at another exercise first, and would then come too early. So
// it waits for its own exercise's untaught words and forms, and for the changes that are declared
// before it.
import ./changes { ChangeId }
import ./findings { Fault, Finding, Findings }
import ./grammar { TemplateId }
import ./outline { Place }

// Orders the problems on one line. Keys are compared field by field, so a change that has waited
// comes just after what it waited for.
data SortKey {
  ready_at: Size,  // when the problem had been found, and so had all that it waits for
  is_change: Bool = false,
  declared_at: Int = 0,  // a change's position among the changes
}

SortKey is Ordered

pub type Problem {
  pub readonly fault: read Fault,
  pub readonly finding: read Finding,
  key: SortKey,
}

pub fn in_order(found: Findings) -> List<Problem> {
  ready_at = when_changes_are_ready(found)
  var by_place = Map<Place, List<Problem>>()
  for fault, finding in found.by_fault {
    key = if fault is :untaught(_, :change(change)) {
      SortKey { ready_at: ready_at[fault], is_change: true, declared_at: Int(change) }
    } else {
      SortKey { ready_at: finding.found_at }
    }

    by_place.get_or_insert(finding.place, []).push(Problem { fault, finding, key })
  }

  by_place.keys().sorted().flat_map(place => by_place[place].sorted_by(problem => problem.key))
}

data FoundChange { id: ChangeId, found_at: Size, fault: Fault }

// What's reported as untaught at one template of one `exercise` line.
data Untaught {
  words_found_at: Size = 0,  // when the last of its words and forms was found
  changes: List<FoundChange> = [],
}

fn when_changes_are_ready(found: Findings) -> Map<Fault, Size> {
  var ready_at = Map<Fault, Size>()
  for _, untaught in untaught_by_exercise(found) {
    var latest = untaught.words_found_at
    for change in untaught.changes.sorted_by(it => Int(it.id)) {
      latest = max(latest, change.found_at)
      ready_at[change.fault] = latest
    }
  }

  ready_at
}

fn untaught_by_exercise(found: Findings) -> Map<(Place, TemplateId), Untaught> {
  var by_exercise = Map<(Place, TemplateId), Untaught>()
  for fault, finding in found.by_fault {
    :untaught(_, material) = fault else continue
    template = finding.witness?.template else panic("untaught material is found in a template")
    edit untaught = by_exercise.get_or_insert((finding.place, template), Untaught {})
    match material {
      :word(_) | :form(_, _) =>
        untaught.words_found_at = max(untaught.words_found_at, finding.found_at)
      :change(id) => untaught.changes.push(FoundChange { id, found_at: finding.found_at, fault })
    }
  }

  by_exercise
}
