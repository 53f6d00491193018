// Which defect each finding goes to. model.tests also compares each match with every other.
import random
import ../restrictions
import ../test_helpers/histories { apply, each_history, each_tied_history }
import ../test_helpers/samples {
  crack, day, policy_with, repair_on, run_on, sample_policy, today, twist,
}

test "findings of one kind that are within tolerance join into one defect" {
  var register = Register(sample_policy())
  register.record_run(run_on(1, [crack(1000, 1), twist(5000, 1)]), today)
  register.record_run(run_on(2, [twist(4990, 1), crack(1005, 1), crack(5000, 1)]), today)
  expect register.reported_positions() == [[1000, 1005], [5000, 4990], [5000]]
}

test "a defect doesn't creep along the line" {
  var register = Register(sample_policy())
  for number in 0..3 {
    register.record_run(run_on(number, [crack(1000 + 4 * number, 1)]), today)
  }

  expect register.reported_positions() == [[1000, 1004], [1008]]
}

test "two findings of one run are two defects, even on the same meter" {
  var register = Register(sample_policy())
  register.record_run(run_on(1, [crack(1000, 1), crack(1000, 1)]), today)
  register.record_run(run_on(2, [crack(1002, 1), crack(1001, 1)]), today)
  expect register.reported_positions() == [[1000, 1001], [1000, 1002]]
}

test "two faults on one meter don't seem to grow when a run lists them the other way" {
  var register = Register(policy_with(each(none, 1)))
  register.record_run(run_on(1, [crack(1000, 9), crack(1000, 1)]), today)
  register.record_run(run_on(2, [crack(1002, 1), crack(1002, 9)]), today)
  expect register.grades() == ["minor", "watch"]
}

test "of two tied defects, the newer gets the larger finding, or else the one that began smaller" {
  var register = Register(policy_with(each(none, 1)))
  register.record_run(run_on(1, [crack(1000, 6), crack(2000, 6), crack(2000, 7)]), today)
  alike = [crack(1000, 8), crack(1000, 8), crack(2000, 8), crack(2000, 8)]
  register.record_run(run_on(2, alike), today)
  grown = [crack(1000, 10), crack(1000, 8), crack(2000, 8), crack(2000, 10)]
  register.record_run(run_on(3, grown), today)
  expect register.defects.map(defect => defect.size) == [8, 10, 8, 10]
}

test "a crack's growth isn't hidden by a small new one on the same meter" {
  var register = Register(policy_with(each(none, 1)))
  register.record_run(run_on(1, [crack(1000, 9)]), today)
  register.record_run(run_on(2, [crack(1000, 12), crack(1000, 1)]), today)
  expect register.grades() == ["severe", "watch"]
}

test "a crack doesn't seem to grow when a run misses the small one on its meter" {
  var register = Register(policy_with(each(none, 1)))
  register.record_run(run_on(1, [crack(1000, 25), crack(1000, 1)]), today)
  register.record_run(run_on(2, [crack(1000, 25)]), today)
  expect register.grades() == ["severe", "watch"]
}

test "a finding midway between two defects goes to the one of its size" {
  var register = Register(policy_with(each(none, 1)))
  (large, small) = each((998, 1002), (1002, 998))
  register.record_run(run_on(1, [crack(large, 25), crack(small, 1)]), today)
  register.record_run(run_on(2, [crack(1000, 25)]), today)
  expect register.grades() == ["severe", "watch"]
}

test "two faults don't swap readings when only one of the runs puts them on one meter" {
  var register = Register(policy_with(each(none, 1)))
  (first_gap, second_gap) = each((0, 1), (1, 0))
  register.record_run(run_on(1, [crack(1000, 25), crack(1000 + first_gap, 1)]), today)
  register.record_run(run_on(2, [crack(1002, 25), crack(1002 + second_gap, 1)]), today)
  expect register.grades() == ["severe", "watch"]
}

test "with a size per meter, a crack's growth isn't hidden by a small new one that's nearer" {
  var register = Register(policy_with(1))
  register.record_run(run_on(1, [crack(1000, 9)]), today)
  register.record_run(run_on(2, [crack(1000, 1), crack(1001, 12)]), today)
  expect register.reported_positions() == [[1000, 1001], [1000]]
  expect register.grades() == ["severe", "watch"]
}

fn grades_after_drift(policy: Policy) -> List<Text> {
  var register = Register(policy)
  register.record_run(run_on(1, [crack(1000, 1), crack(1003, 25)]), today)
  register.record_run(run_on(2, [crack(1001, 25)]), today)
  register.grades()
}

test "only with a size per meter is a large crack told from a small one that's nearer" {
  expect grades_after_drift(policy_with(1)) == ["watch", "severe"]
  expect grades_after_drift(policy_with(none)) == ["critical", "severe"]
}

test "distance settles a tie in misfit, a thousandth breaks it, and tolerance outranks it" {
  var register = Register(policy_with(2))
  pairs = [crack(1000, 6), crack(1004, 10), crack(2000, 6), crack(2004, 10.001)]
  register.record_run(run_on(1, pairs + [crack(3000, 25), crack(3007, 1)]), today)
  register.record_run(run_on(2, [crack(1001, 10), crack(2001, 10.001), crack(3006, 25)]), today)
  expect register.reported_positions()
    == [[1000, 1001], [1004], [2000], [2004, 2001], [3000], [3007, 3006]]
  expect register.grades() == ["severe", "major", "minor", "major", "severe", "critical"]
}

test "a repaired defect's size counts toward misfit, and a cleared one's doesn't" {
  var register = Register(policy_with(1))
  register.record_run(run_on(1, [crack(1000, 6), crack(2000, 25), crack(2004, 1)]), today)
  register.record_repair(repair_on(2, 1000, 1000), today)
  register.record_repair(repair_on(3, 2000, 2000), today)
  register.record_run(run_on(4, [crack(2001, 1)]), today)
  register.record_run(run_on(5, [crack(1001, 25), crack(1004, 6)]), today)
  expect register.reported_positions() == [[1000, 1001], [2000], [2004, 2001], [1004]]
  expect register.statuses() == [:open, :cleared(day(5)), :open, :open]
  expect register.grades() == ["critical", "severe", "watch", "minor"]
}

test "a finding that an open defect explains doesn't reopen a cleared one" {
  var register = Register(sample_policy())
  register.record_run(run_on(1, [crack(1000, 1), crack(1007, 1)]), today)
  register.record_repair(repair_on(2, 1000, 1000), today)
  register.record_run(run_on(3, [crack(1007, 1)]), today)
  register.record_run(run_on(4, [crack(1002, 1)]), today)
  expect register.statuses() == [:cleared(day(3)), :open]
}

type Offset = Int where 0 <= it <= 5
data Crack { offset: Offset, size: Reading, is_missed: Bool }
type Spot = List<Crack> where it.size <= 8

fn expect_no_change(policy: Policy, first: [Finding], second: [Finding]) {
  var register = Register(policy)
  register.record_run(run_on(1, first), today)
  register.record_run(run_on(2, second), today)
  expect register.defects.map(defect => defect.size) == first.map(finding => finding.size)
}

test "faults that haven't changed keep their sizes, where distance can't tell them apart" (
  spot: Spot,
) {
  seen = spot.filter(fault => not fault.is_missed)
  together = spot.map(fault => crack(1002, fault.size))
  apart = spot.map(fault => crack(1000 + fault.offset, fault.size))
  seen_apart = seen.map(fault => crack(1000 + fault.offset, fault.size))

  policy = policy_with(each(none, 1))
  expect_no_change(policy, together, seen_apart)
  expect_no_change(policy, apart, seen_apart)
  expect_no_change(policy, apart, together)
}

test "two faults of very different sizes keep them, wherever in tolerance they're reported" (
  first: (Offset, Offset),
  second: (Offset, Offset),
) {
  before = [crack(1000 + first.0, 1), crack(1000 + first.1, 6.001)]
  after = [crack(1000 + second.0, 1), crack(1000 + second.1, 6.001)]
  expect_no_change(policy_with(1), before, each(after[..], after[..1], after[1..]))
}

// Returns all that's known of each defect, apart from its number and its findings' places in their
// runs.
fn unnumbered(register: Register) -> List<Text> {
  described = register.defects.map(defect => {
    history = defect.history.map(entry => {
      :found(_, at, size) = entry.event else return entry
      Entry { ..entry, event: :found(0, at, size) }
    })

    grade = defect.grade(register.policy)
    "{(defect.kind, defect.status, grade, defect.due, defect.assessment, history)}"
  })

  described.sorted()
}

test "the order of a run's findings only numbers the defects" (seed: u64) {
  history = if each(true, false) { each_tied_history(seed) } else { each_history(seed) }
  var rng = random.new(seed)
  var listed = Register(history.policy), shuffled = Register(history.policy)
  for step in history.steps {
    var other = copy step
    if edit other is :run(run) { rng.shuffle(edit run.findings) }
    apply(edit listed, step)
    apply(edit shuffled, other)

    expect restrictions.allowed_speeds(listed, step.time())
      == restrictions.allowed_speeds(shuffled, step.time())
  }

  expect unnumbered(listed) == unnumbered(shuffled)
  expect listed.warnings.map(warning => warning.text()).sorted()
    == shuffled.warnings.map(warning => warning.text()).sorted()
}
