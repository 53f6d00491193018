// Follows clamps through a register. Found on day 0, a crack of 25 is severe and due on day 3, and
// one of 42 is critical and due on day 1.
import ../fitting { Fitting }
import ../policy { Grade }
import ../restrictions
import ../test_helpers/histories { apply, each_history }
import ../test_helpers/lookups { is_about_a_clamp, meters_of }
import ../test_helpers/samples { after_run, clamp_on, crack, day, repair_on, run_on, today, twist }

fn clamped_until(register: Register) -> List<Moment?> {
  register.defects.map(defect => defect.clamp?.until)
}

fn warnings(register: Register) -> List<Text> { register.warnings.map(warning => warning.text()) }

test "a clamp has its grade's speed, and holds for its days or until the deadline" {
  var register = after_run([crack(1000, 25), crack(1000, 42)])
  register.record_clamp(clamp_on(0, 1005), today)
  expect register.defects[0].clamp == Fitting { since: day(0), until: day(2), speed: 80, size: 25 }
  expect register.defects[1].clamp == Fitting { since: day(0), until: day(1), speed: 30, size: 42 }
  expect warnings(register).is_empty()
}

test "a new clamp replaces the old one, and never reaches past the deadline" {
  var register = after_run([crack(1000, 25)])
  for number in 0..=4 {
    register.record_clamp(clamp_on(number, 1000), today)
    expect clamped_until(register) == [day(min(number + 2, 3))]
  }

  expect warnings(register) == ["C4: the crack at 1000 m is overdue, so the clamp doesn't count"]
}

test "a clamp picks the nearest defect of its kind, even if it can't be fitted there" {
  var register = after_run([crack(1000, 25), crack(1007, 1), twist(2000, 7)])
  register.record_clamp(clamp_on(1, 1004), today)
  register.record_clamp(clamp_on(2, 2000), today)
  register.record_clamp(Clamp { ..clamp_on(3, 2001), kind: "twist" }, today)
  expect clamped_until(register) == [none, none, none]
  expect warnings(register) == [
    "C1: the crack at 1007 m is watch, so the clamp doesn't count",
    "C2: there was no crack to clamp at 2000 m",
    "C3: the twist at 2000 m is severe, so the clamp doesn't count",
  ]
}

test "a clamp midway between two defects is fitted to neither, even if one is repaired" {
  var register = after_run([crack(1000, 25), crack(1008, 25)])
  if each(true, false) { register.record_repair(repair_on(1, 1000, 1000), today) }
  register.record_clamp(clamp_on(1, 1004), today)
  expect clamped_until(register) == [none, none]
  expect warnings(register)
    == ["C1: the crack at 1000 m is as near as the one at 1008 m, so it counts for neither"]
}

test "each defect that a clamp isn't fitted to is warned of, by number, for the first reason" {
  var register = after_run([crack(1000, 12), crack(1000, 1), crack(1000, 42)])
  register.record_repair(repair_on(1, 1000, 1000), today)
  register.record_run(run_on(2, [crack(1000, 12), crack(1000, 1)]), today)
  register.record_clamp(clamp_on(4, 1000), today)
  register.record_repair(repair_on(17, 0, 0), today)
  register.record_clamp(clamp_on(17, 1000), today)
  expect warnings(register) == [
    "C4: the crack at 1000 m is overdue, so the clamp doesn't count",
    "C4: the crack at 1000 m is major, so the clamp doesn't count",
    "C4: the crack at 1000 m is repaired, so the clamp doesn't count",
    "W17: there was no crack to repair from 0 to 0 m",
    "C17: the crack at 1000 m is overdue, so the clamp doesn't count",
    "C17: the crack at 1000 m is overdue, so the clamp doesn't count",
    "C17: the crack at 1000 m is repaired, so the clamp doesn't count",
  ]
  expect register.unmatched_repairs.map(listed => "{listed.repair.id}") == ["W17"]
}

test "a bad clamp is refused" {
  var register = after_run([crack(1000, 25)])
  before = copy register
  good = clamp_on(0, 1000)
  expect register.record_clamp(Clamp { ..good, id: "R0" }, today) fails Refusal {
    reason: :repeated_id,
    ..,
  }

  expect register.record_clamp(clamp_on(-1, 1000), today) fails Refusal {
    reason: :out_of_order,
    ..,
  }

  expect register.record_clamp(clamp_on(0, -1), today) fails Refusal {
    reason: :off_the_line(-1),
    ..,
  }

  expect register.record_clamp(Clamp { ..good, kind: "dip" }, today) fails Refusal {
    record: "C0",
    reason: :unknown_kind("dip"),
  }

  expect register == before
}

// The crack at 1000 m has this size, and was clamped on day 0.
fn with_clamped_crack(size: policy.Reading) -> Register {
  var register = after_run([crack(1000, size)])
  register.record_clamp(clamp_on(0, 1000), today)
  register
}

fn holds(register: Register, time: Moment) -> Bool {
  register.defects[0].clamp_at(time) is not none
}

// Returns the first defect's entries from one record.
fn events_of(register: Register, record: Str) -> List<Text> {
  entries = register.defects[0].history.filter(entry => entry.record == record)
  entries.map(entry => "{entry.event.name}")
}

test "a clamp holds from when it's fitted to its last moment" {
  register = with_clamped_crack(25)
  expect holds(register, each(day(0), day(2)))
  expect not holds(register, each(day(0) - 1us, day(2) + 1us))
}

// It already counted as growing when it was clamped at 42, so more growth adds no grade.
fn with_clamped_growing_crack() -> Register {
  var register = after_run([crack(1000, 39)])
  register.record_run(Run { ..run_on(0, [crack(1000, 42)]), id: "grown" }, today)
  register.record_clamp(clamp_on(0, 1000), today)
  register
}

test "a clamp fails at the kind's growth above the size when it was fitted" {
  var register = with_clamped_growing_crack()
  register.record_run(Run { ..run_on(0, [crack(1000, 40)]), id: "smaller" }, today)
  register.record_run(run_on(1, [crack(1000, 44.999)]), today)
  expect holds(register, day(1))

  register.record_run(Run { ..run_on(1, [crack(1000, 45)]), id: "larger" }, today)
  expect not holds(register, day(1)) and events_of(register, "larger") == ["found", "clamp_failed"]

  register.record_run(Run { ..run_on(1, [crack(1000, 42)]), id: "smaller again" }, today)
  expect not holds(register, day(1)) and events_of(register, "smaller again") == ["found"]
}

test "a new clamp counts growth from the latest size" {
  var register = with_clamped_growing_crack()
  register.record_run(run_on(1, [crack(1000, 44)]), today)
  register.record_clamp(clamp_on(1, 1000), today)
  register.record_run(Run { ..run_on(1, [crack(1000, 46.999)]), id: "larger" }, today)
  expect holds(register, day(1))
}

test "a clamp fails when a cluster raises its defect's grade, even if that's repaired" {
  var register = with_clamped_crack(25)
  if each(true, false) { register.record_repair(repair_on(1, 1000, 1000), today) }
  register.record_run(
    Run { ..run_on(2, [twist(1040, 1), twist(1080, 1)]), measures: ["twist"] },
    today,
  )
  expect not holds(register, day(2)) and events_of(register, "R2") == ["graded", "clamp_failed"]
}

test "a defect that returns after clearing can lose a clamp while it's milder than it once was" {
  var register = after_run([crack(1000, 42), crack(1020, 1), crack(1040, 1)])
  register.record_run(run_on(1, [crack(1000, 45)]), today)
  register.record_repair(repair_on(1, 1000, 1040), today)
  register.record_run(run_on(2, []), today)
  register.record_run(run_on(3, [crack(1000, 25)]), today)
  register.record_clamp(clamp_on(3, 1000), today)
  register.record_run(run_on(4, [twist(1040, 1), twist(1080, 1)]), today)
  expect events_of(register, "R4") == ["clamp_failed"]
}

test "a clamp fails once, after the run's other entries" {
  var register = with_clamped_crack(25)
  register.record_repair(repair_on(1, 1000, 1000), today)
  register.record_run(run_on(9, [crack(1000, 40)]), today)
  expect events_of(register, "R9") == ["found", "graded", "clamp_failed"]
}

test "a clamp that has lapsed doesn't fail" {
  var register = with_clamped_crack(25)
  register.record_run(run_on(2, [crack(1000, 40)], time: day(2) + 1us), today)
  expect events_of(register, "R2") == ["found", "graded"]
}

test "after a repair a clamp holds until the defect clears, and not when it returns" {
  var register = with_clamped_crack(42)
  register.record_repair(repair_on(1, 1000, 1000), today)
  register.record_clamp(clamp_on(2, 1000), today)
  register.record_repair(repair_on(5, 1000, 1000), today)
  register.record_run(Run { ..run_on(6, []), covered: [] }, today)
  expect holds(register, day(1_000_000))

  register.record_run(run_on(7, []), today)
  expect not holds(register, day(7)) and events_of(register, "R7") == ["cleared"]

  register.record_run(run_on(8, [crack(1000, 42)]), today)
  expect not holds(register, day(8)) and events_of(register, "R8") == ["found", "graded"]
}

test "a repair doesn't bring back a clamp that has lapsed" {
  var register = with_clamped_crack(25)
  register.record_repair(repair_on(2, 1000, 1000, time: day(2) + 1us), today)
  expect not holds(register, day(2) + 1us)
}

test "a clamp fails if its defect is found after the repair, however small" {
  var register = with_clamped_crack(42)
  register.record_repair(repair_on(0, 1000, 1000), today)
  register.record_run(run_on(1, [crack(1000, 1)]), today)
  register.record_repair(repair_on(1, 1000, 1000), today)
  expect not holds(register, day(1)) and events_of(register, "R1") == ["found", "clamp_failed"]
}

test "clamps change no match, grade, deadline or clearing, and no stretch's being restricted" (
  seed: u64,
) {
  history = each_history(seed)
  var clamped = Register(history.policy), plain = Register(history.policy)
  for step in history.steps {
    apply(edit clamped, step)
    if step is not :clamp(_) { apply(edit plain, step) }

    expect clamped.unmatched_repairs == plain.unmatched_repairs
    expect clamped.defects.size == plain.defects.size
    for index, defect in clamped.defects {
      other = plain.defects[index]
      expect defect.status == other.status and defect.peak_level == other.peak_level
      expect defect.due == other.due and defect.assessment == other.assessment
      expect defect.history.filter(entry => not is_about_a_clamp(entry)) == other.history
    }

    expect restricted_meters(clamped, step.time()) == restricted_meters(plain, step.time())
  }
}

fn restricted_meters(register: Register, now: Moment) -> List<Int> {
  restrictions.current(register, now).flat_map(restriction => meters_of(restriction.stretch))
}

// Drops the worse grades. Few defects of a history reach its own worst while they're clamped.
fn with_worst_grade(policy: Policy, rank: Size) -> Policy {
  grades = copy policy.grades[..rank + 1]
  var kinds = copy policy.kinds
  for _, edit kind in kinds {
    kind.bands.retain((name, _) => grades.any(grade => grade.name == name))
    edit rule = kind.clamp else continue
    rule.speeds.retain((name, _) => grades.any(grade => grade.name == name))
  }

  Policy { ..policy, grades, kinds }
}

// Adds a grade beyond the worst for each escalation, with the worst's speeds and days.
fn with_room_to_rise(policy: Policy) -> Policy {
  worst = policy.grades[policy.grades.size - 1]
  beyond = List.filled_by(3, step => Grade { ..worst, name: "{worst.name} + {step + 1}" })
  var kinds = copy policy.kinds
  for _, edit kind in kinds {
    edit rule = kind.clamp else continue
    speed = rule.speeds.get(worst.name) else continue
    for grade in beyond { rule.speeds[grade.name] = speed }
  }

  Policy { ..policy, grades: policy.grades + beyond, kinds }
}

test "a clamp fails for the same causes at the worst grade as at any other" (seed: u64) {
  history = each_history(seed)
  for rank in 0..history.policy.grades.size {
    policy = with_worst_grade(history.policy, rank)
    var capped = Register(policy), roomy = Register(with_room_to_rise(policy))
    for step in history.steps {
      apply(edit capped, step)
      apply(edit roomy, step)

      expect capped.defects.map(defect => defect.history.filter(is_about_a_clamp))
        == roomy.defects.map(defect => defect.history.filter(is_about_a_clamp))
      expect restrictions.allowed_speeds(capped, step.time())
        == restrictions.allowed_speeds(roomy, step.time())
    }
  }
}
