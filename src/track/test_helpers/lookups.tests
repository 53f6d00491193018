// Helpers that read a policy or a register. The model uses them, so they call none of the
// library's functions.
import ../defect { Entry }
import ../policy { Kind, Policy }
import ../records { Run }
import ../register { Register }
import ../stretch { Stretch }

pub fn rules_of(policy: Policy, kind: Str) -> Kind {
  policy.kinds.get(kind) else panic("a history only has its policy's kinds")
}

pub fn meters_of(stretch: Stretch) -> List<Int> {
  List.filled_by(stretch.to - stretch.from + 1, offset => stretch.from + offset)
}

// Returns the index of the defect that each of the run's findings went to.
pub fn owners_in(register: Register, run: Run) -> List<Int> {
  var owners = List.filled(run.findings.size, List<Int>())
  for owner, defect in register.defects {
    for entry in defect.history {
      if entry.record == run.id and entry.event is :found(index, _, _) { owners[index].push(owner) }
    }
  }

  expect owners.all(each => each.size == 1)
  owners.flatten()
}

pub fn is_about_a_clamp(entry: Entry) -> Bool { entry.event is :clamped(_) | :clamp_failed }
