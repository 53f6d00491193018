// Helpers for the tests of the register's parts, which are beside them in register/.
import ./test_helpers/samples { crack, repair_on, run_on, sample_policy, today }

fn Register.grades(self) -> List<Text> {
  @defects.map(defect => "{@policy.grades[defect.grade(@policy)].name}")
}

fn Register.reported_positions(self) -> List<List<Int>> {
  @defects.map(defect => defect.history.filter_map(entry => {
    if entry.event is :found(_, at, _) { some(Int(at)) } else { none }
  }))
}

// A major crack at 1000 m, found on day 1 and repaired on day 2.
fn with_repaired_crack() -> Register {
  var register = Register(sample_policy())
  register.record_run(run_on(1, [crack(1000, 12)]), today)
  register.record_repair(repair_on(2, 1000, 1000), today)
  register
}

fn Register.statuses(self) -> List<defect.Status> { @defects.map(each => each.status) }
