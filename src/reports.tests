import ./track/test_helpers/histories { apply, each_history }

// Returns what each line begins with, which for a defect is its number.
fn first_words(report: Str) -> List<Text> { report.lines().map(line => "{line.cut(' ').0}") }

// Trains may pass it faster than its grade allows.
fn is_eased(defect: Defect, register: Register, now: Moment) -> Bool {
  own = register.policy.grades[defect.grade(register.policy)].speed else return false
  not defect.is_cleared()
    and restrictions.allowed_speeds(register, now)
      .any(section => section.stretch.has(defect.at) and section.speed > own)
}

test "the clamps report has each clamp that holds, and so each that trains rely on" (seed: u64) {
  history = each_history(seed)
  var register = Register(history.policy)
  for step in history.steps {
    apply(edit register, step)
    for now in [step.time(), step.time() + 48h] {
      listed = first_words(clamp_list(register, now))
      for index, defect in register.defects {
        times_listed = listed.count(word => word == "D{index + 1}")
        if is_eased(defect, register, now) { expect times_listed == 1 }
        expect times_listed == if defect.clamp_at(now) is none { 0 } else { 1 }
      }
    }
  }
}
