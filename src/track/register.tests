import ./test_helpers/samples {
  crack, day, policy_with, repair_on, run_on, sample_policy, span, today, twist,
}

fn Register.grades(self) -> List<Text> {
  @defects.map(defect => "{@policy.grades[defect.grade(@policy)].name}")
}

fn Register.reported_positions(self) -> List<List<Int>> {
  @defects.map(defect => defect.history.filter_map(entry => {
    if entry.event is :found(_, at, _) { some(Int(at)) } else { none }
  }))
}

test "findings of one kind that are within tolerance join into one defect" {
  var register = Register(sample_policy())
  register.record_run(run_on(1, [crack(1000, 1), twist(5000, 1)]), today)
  register.record_run(run_on(2, [twist(4990, 1), crack(1005, 1), crack(5000, 1)]), today)
  expect register.reported_positions() == [[1000, 1005], [5000, 4990], [5000]]
}

test "a defect doesn't creep along the line" {
  var register = Register(sample_policy())
  for number in 0..3 {
    register.record_run(run_on(number, [crack(1000 + 4 * number, 1)]), today)
  }

  expect register.reported_positions() == [[1000, 1004], [1008]]
}

test "two findings of one run are two defects, even on the same meter" {
  var register = Register(sample_policy())
  register.record_run(run_on(1, [crack(1000, 1), crack(1000, 1)]), today)
  register.record_run(run_on(2, [crack(1002, 1), crack(1001, 1)]), today)
  expect register.reported_positions() == [[1000, 1001], [1000, 1002]]
}

test "a finding counts even where the run says that it wasn't measuring" {
  var register = Register(sample_policy())
  register.record_run(Run { ..run_on(1, [crack(1000, 12)]), covered: [span(0, 10)] }, today)
  expect register.grades() == ["major"]
}

test "a higher band brings the deadline forward, and a lower one changes nothing" {
  var register = Register(sample_policy())
  register.record_run(run_on(0, [crack(1000, 9)]), today)
  expect register.grades() == ["minor"] and register.defects[0].due == day(60)

  register.record_run(run_on(10, [crack(1000, 10)]), today)
  expect register.grades() == ["major"] and register.defects[0].due == day(24)

  register.record_run(run_on(20, [crack(1000, 1)]), today)
  expect register.grades() == ["major"] and register.defects[0].due == day(24)
}

test "getting worse just before the deadline buys no time" {
  var register = Register(sample_policy())
  register.record_run(run_on(0, [crack(1000, 9)]), today)
  register.record_run(run_on(59, [crack(1000, 10)]), today)
  expect register.defects[0].due == day(60)
}

test "a bad run is refused whole" {
  var register = Register(sample_policy())
  register.record_run(run_on(5, []), today)

  good = crack(1000, 1)
  expect register.record_run(run_on(5, [good]), today) fails Refusal {
    record: "R5",
    reason: :repeated_id,
  }

  expect register.record_run(run_on(4, [good]), today) fails Refusal { reason: :out_of_order, .. }
  expect register.record_run(run_on(6, [good, crack(20_001, 1)]), today) fails Refusal {
    reason: :off_the_line(20_001),
    ..,
  }

  expect register.record_run(
    run_on(6, [good, records.Finding { ..good, kind: "dip" }]),
    today,
  ) fails Refusal { reason: :unknown_kind("dip"), .. }
  expect register.record_run(Run { ..run_on(6, [good]), measures: ["dip"] }, today) fails Refusal {
    reason: :unknown_kind("dip"),
    ..,
  }

  expect register.defects.is_empty()

  register.record_run(run_on(6, [good]), today)
  expect register.defects.size == 1
}

// A major crack at 1000 m, found on day 1 and repaired on day 2.
fn with_repaired_crack() -> Register {
  var register = Register(sample_policy())
  register.record_run(run_on(1, [crack(1000, 12)]), today)
  register.record_repair(repair_on(2, 1000, 1000), today)
  register
}

fn Register.statuses(self) -> List<defect.Status> { @defects.map(each => each.status) }

fn Register.unmatched(self) -> List<(Text, Miss)> {
  @unmatched_repairs.map(listed => ("{listed.repair.id}", listed.reason))
}

test "a defect clears after a repair and then a clean run" {
  var register = with_repaired_crack()
  expect register.statuses() == [:repaired(day(2))]

  register.record_run(run_on(3, []), today)
  expect register.statuses() == [:cleared(day(3))]
  expect register.defects[0].history.map(entry => "{entry.record}") == ["R1", "R1", "W2", "R3"]
}

test "a clean run doesn't clear a defect that nobody repaired" {
  var register = Register(sample_policy())
  register.record_run(run_on(1, [crack(1000, 12)]), today)
  register.record_run(run_on(2, []), today)
  expect register.statuses() == [:open]
}

test "a run that skipped even a meter within tolerance clears nothing" {
  var register = with_repaired_crack()
  skipped = each(995, 1000, 1005)
  covered = [span(0, skipped - 1), span(skipped + 1, 20_000)]
  register.record_run(Run { ..run_on(3, []), covered }, today)
  expect register.statuses() == [:repaired(day(2))]
}

test "two runs that each cover half aren't one clean measurement" {
  var register = with_repaired_crack()
  register.record_run(Run { ..run_on(3, []), covered: [span(0, 1000)] }, today)
  register.record_run(Run { ..run_on(4, []), covered: [span(1000, 2000)] }, today)
  expect register.statuses() == [:repaired(day(2))]
}

test "a run at the very time of the repair isn't after it" {
  var register = with_repaired_crack()
  register.record_run(run_on(2, []), today)
  expect register.statuses() == [:repaired(day(2))]
}

test "a finding within tolerance stops a defect from clearing, even if it's the neighbor's" {
  var register = Register(sample_policy())
  register.record_run(run_on(1, [crack(1000, 1), crack(1004, 1)]), today)
  register.record_repair(repair_on(2, 1000, 1000), today)
  register.record_run(run_on(3, [crack(1004, 1)]), today)
  expect register.statuses() == [:repaired(day(2)), :open]
}

test "a defect at the end of the line can clear" {
  var register = Register(sample_policy())
  register.record_run(run_on(1, [crack(0, 1), crack(20_000, 1)]), today)
  register.record_repair(repair_on(2, 0, 20_000), today)
  register.record_run(run_on(3, []), today)
  expect register.statuses() == [:cleared(day(3)), :cleared(day(3))]
}

test "a defect that's found after its repair needs another" {
  var register = with_repaired_crack()
  register.record_run(run_on(3, [crack(1001, 1)]), today)
  register.record_run(run_on(4, []), today)
  expect register.statuses() == [:open]
}

test "a repair beside two defects counts for the nearer one of its kind" {
  var register = Register(sample_policy())
  register.record_run(run_on(1, [crack(1000, 1), crack(1007, 1), twist(1004, 1)]), today)
  register.record_repair(repair_on(2, 1004, 1004), today)
  expect register.statuses() == [:open, :repaired(day(2)), :open]
}

test "a repair midway between two defects counts for neither, so neither can clear" {
  var register = Register(sample_policy())
  register.record_run(run_on(1, [crack(1000, 6), crack(1008, 25)]), today)
  reach = each(0..4)
  register.record_repair(repair_on(2, 1004 - reach, 1004 + reach), today)
  expect register.statuses() == [:open, :open]
  expect register.unmatched() == [("W2", :midway(1000, 1008))]

  register.record_run(run_on(3, []), today)
  expect register.statuses() == [:open, :open]
}

test "a repair that's midway doesn't fall to a further defect" {
  var register = Register(sample_policy())
  register.record_run(
    run_on(1, [crack(1006, 1), crack(1002, 1), crack(1002, 1), crack(1000, 1)]),
    today,
  )
  register.record_repair(repair_on(2, 1004, 1004), today)
  expect register.statuses() == [:open, :open, :open, :open]
  expect register.unmatched() == [("W2", :midway(1002, 1006))]
}

test "a defect on a repair's other side is a rival until it has cleared" {
  var register = Register(sample_policy())
  register.record_run(run_on(1, [crack(1000, 1), crack(1008, 1), twist(1000, 1)]), today)
  register.record_repair(repair_on(2, 1000, 1000), today)
  register.record_repair(repair_on(3, 1004, 1004), today)
  expect register.statuses() == [:repaired(day(2)), :open, :open]

  register.record_run(run_on(4, []), today)
  register.record_repair(repair_on(5, 1004, 1004), today)
  expect register.statuses() == [:cleared(day(4)), :repaired(day(5)), :open]
  expect register.unmatched() == [("W3", :midway(1000, 1008))]
}

test "a repair that matches nothing is listed, and doesn't count for a later defect" {
  var register = Register(sample_policy())
  register.record_repair(repair_on(1, 1000, 1000), today)
  register.record_run(run_on(2, [crack(1000, 1)]), today)
  register.record_repair(repair_on(3, 1006, 1100), today)
  expect register.statuses() == [:open]
  expect register.unmatched() == [("W1", :nothing_in_reach), ("W3", :nothing_in_reach)]
}

test "a bad repair is refused" {
  var register = with_repaired_crack()
  expect register.record_repair(repair_on(2, 5, 5), today) fails Refusal {
    reason: :repeated_id,
    ..,
  }

  expect register.record_repair(repair_on(1, 5, 5), today) fails Refusal {
    reason: :out_of_order,
    ..,
  }

  expect register.record_repair(repair_on(3, -1, 5), today) fails Refusal {
    reason: :off_the_line(-1),
    ..,
  }

  expect register.record_repair(Repair { ..repair_on(3, 5, 5), kind: "dip" }, today) fails Refusal {
    reason: :unknown_kind("dip"),
    ..,
  }
}

test "a defect that grows slowly is raised a grade once it's gained enough" {
  var register = Register(sample_policy())
  register.record_run(run_on(1, [crack(1000, 5)]), today)
  register.record_run(run_on(2, [crack(1000, 7.999)]), today)
  expect register.grades() == ["minor"]

  register.record_run(run_on(3, [crack(1000, 8)]), today)
  expect register.grades() == ["major"] and register.defects[0].due == day(17)

  // The same growth isn't counted again.
  register.record_run(run_on(4, [crack(1000, 8)]), today)
  expect register.grades() == ["major"]
}

test "two faults on one meter don't seem to grow when a run lists them the other way" {
  var register = Register(policy_with(each(none, 1)))
  register.record_run(run_on(1, [crack(1000, 9), crack(1000, 1)]), today)
  register.record_run(run_on(2, [crack(1002, 1), crack(1002, 9)]), today)
  expect register.grades() == ["minor", "watch"]
}

test "of two tied defects, the newer gets the larger finding, or else the one that began smaller" {
  var register = Register(policy_with(each(none, 1)))
  register.record_run(run_on(1, [crack(1000, 6), crack(2000, 6), crack(2000, 7)]), today)
  alike = [crack(1000, 8), crack(1000, 8), crack(2000, 8), crack(2000, 8)]
  register.record_run(run_on(2, alike), today)
  grown = [crack(1000, 10), crack(1000, 8), crack(2000, 8), crack(2000, 10)]
  register.record_run(run_on(3, grown), today)
  expect register.defects.map(defect => defect.size) == [8, 10, 8, 10]
}

test "a crack's growth isn't hidden by a small new one on the same meter" {
  var register = Register(policy_with(each(none, 1)))
  register.record_run(run_on(1, [crack(1000, 9)]), today)
  register.record_run(run_on(2, [crack(1000, 12), crack(1000, 1)]), today)
  expect register.grades() == ["severe", "watch"]
}

test "a crack doesn't seem to grow when a run misses the small one on its meter" {
  var register = Register(policy_with(each(none, 1)))
  register.record_run(run_on(1, [crack(1000, 25), crack(1000, 1)]), today)
  register.record_run(run_on(2, [crack(1000, 25)]), today)
  expect register.grades() == ["severe", "watch"]
}

test "a finding midway between two defects goes to the one of its size" {
  var register = Register(policy_with(each(none, 1)))
  (large, small) = each((998, 1002), (1002, 998))
  register.record_run(run_on(1, [crack(large, 25), crack(small, 1)]), today)
  register.record_run(run_on(2, [crack(1000, 25)]), today)
  expect register.grades() == ["severe", "watch"]
}

test "two faults don't swap readings when only one of the runs puts them on one meter" {
  var register = Register(policy_with(each(none, 1)))
  (first_gap, second_gap) = each((0, 1), (1, 0))
  register.record_run(run_on(1, [crack(1000, 25), crack(1000 + first_gap, 1)]), today)
  register.record_run(run_on(2, [crack(1002, 25), crack(1002 + second_gap, 1)]), today)
  expect register.grades() == ["severe", "watch"]
}

test "with a size per meter, a crack's growth isn't hidden by a small new one that's nearer" {
  var register = Register(policy_with(1))
  register.record_run(run_on(1, [crack(1000, 9)]), today)
  register.record_run(run_on(2, [crack(1000, 1), crack(1001, 12)]), today)
  expect register.reported_positions() == [[1000, 1001], [1000]]
  expect register.grades() == ["severe", "watch"]
}

fn grades_after_drift(policy: Policy) -> List<Text> {
  var register = Register(policy)
  register.record_run(run_on(1, [crack(1000, 1), crack(1003, 25)]), today)
  register.record_run(run_on(2, [crack(1001, 25)]), today)
  register.grades()
}

test "only with a size per meter is a large crack told from a small one that's nearer" {
  expect grades_after_drift(policy_with(1)) == ["watch", "severe"]
  expect grades_after_drift(policy_with(none)) == ["critical", "severe"]
}

test "distance settles a tie in misfit, a thousandth breaks it, and tolerance outranks it" {
  var register = Register(policy_with(2))
  pairs = [crack(1000, 6), crack(1004, 10), crack(2000, 6), crack(2004, 10.001)]
  register.record_run(run_on(1, pairs + [crack(3000, 25), crack(3007, 1)]), today)
  register.record_run(run_on(2, [crack(1001, 10), crack(2001, 10.001), crack(3006, 25)]), today)
  expect register.reported_positions()
    == [[1000, 1001], [1004], [2000], [2004, 2001], [3000], [3007, 3006]]
  expect register.grades() == ["severe", "major", "minor", "major", "severe", "critical"]
}

test "a repaired defect's size counts toward misfit, and a cleared one's doesn't" {
  var register = Register(policy_with(1))
  register.record_run(run_on(1, [crack(1000, 6), crack(2000, 25), crack(2004, 1)]), today)
  register.record_repair(repair_on(2, 1000, 1000), today)
  register.record_repair(repair_on(3, 2000, 2000), today)
  register.record_run(run_on(4, [crack(2001, 1)]), today)
  register.record_run(run_on(5, [crack(1001, 25), crack(1004, 6)]), today)
  expect register.reported_positions() == [[1000, 1001], [2000], [2004, 2001], [1004]]
  expect register.statuses() == [:open, :cleared(day(5)), :open, :open]
  expect register.grades() == ["critical", "severe", "watch", "minor"]
}

test "a repair that didn't hold raises the grade" {
  var register = with_repaired_crack()
  register.record_run(run_on(3, [crack(1002, 12)]), today)
  expect register.grades() == ["severe"] and register.defects[0].due == day(6)
}

test "a fault that returns rejoins its history, a grade above its new size" {
  var register = with_repaired_crack()
  register.record_run(run_on(3, []), today)
  register.record_run(run_on(368, [crack(1003, 1)]), today)
  expect register.reported_positions() == [[1000, 1003]]
  expect register.grades() == ["minor"] and register.defects[0].due == day(428)
}

test "a fault that comes after the recurrence days is new" {
  var register = with_repaired_crack()
  register.record_run(run_on(3, []), today)
  register.record_run(run_on(369, [crack(1003, 1)]), today)
  expect register.statuses() == [:cleared(day(3)), :open] and register.grades()[1] == "watch"
}

test "escalations add up, and stop at the worst grade" {
  var register = with_repaired_crack()
  register.record_run(run_on(3, [crack(1000, each(15, 50))]), today)
  expect register.grades() == ["critical"]
}

test "a finding that an open defect explains doesn't reopen a cleared one" {
  var register = Register(sample_policy())
  register.record_run(run_on(1, [crack(1000, 1), crack(1007, 1)]), today)
  register.record_repair(repair_on(2, 1000, 1000), today)
  register.record_run(run_on(3, [crack(1007, 1)]), today)
  register.record_run(run_on(4, [crack(1002, 1)]), today)
  expect register.statuses() == [:cleared(day(3)), :open]
}

test "a cluster raises each of its defects, whichever run or kind it came from" {
  var register = Register(sample_policy())
  register.record_run(run_on(1, [crack(1000, 1), crack(1100, 5), crack(1151, 1)]), today)
  expect register.grades() == ["watch", "minor", "watch"]

  register.record_run(Run { ..run_on(2, [twist(1050, 1)]), measures: ["twist"] }, today)
  expect register.grades() == ["minor", "major", "watch", "minor"]
}

test "a defect keeps its grade when the rest of its cluster clears" {
  var register = Register(sample_policy())
  register.record_run(run_on(1, [crack(1000, 1), crack(1020, 1), crack(1040, 1)]), today)
  register.record_repair(repair_on(2, 1000, 1020), today)
  register.record_run(run_on(3, [crack(1040, 1)]), today)
  expect register.grades()[2] == "minor" and not register.defects[2].assessment.is_clustered
}

test "a defect that this run cleared isn't part of a cluster" {
  var register = with_repaired_crack()
  register.record_run(run_on(3, [crack(1020, 1), crack(1040, 1)]), today)
  expect register.grades()[1..] == ["watch", "watch"]
}
