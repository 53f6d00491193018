// How a run clears defects, and grades them.
import ../test_helpers/samples { crack, day, repair_on, run_on, sample_policy, span, today, twist }

test "a bad run is refused whole" {
  var register = Register(sample_policy())
  register.record_run(run_on(5, []), today)

  good = crack(1000, 1)
  expect register.record_run(run_on(5, [good]), today) fails Refusal {
    record: "R5",
    reason: :repeated_id,
  }

  expect register.record_run(run_on(4, [good]), today) fails Refusal { reason: :out_of_order, .. }
  expect register.record_run(run_on(6, [good, crack(20_001, 1)]), today) fails Refusal {
    reason: :off_the_line(20_001),
    ..,
  }

  expect register.record_run(
    run_on(6, [good, records.Finding { ..good, kind: "dip" }]),
    today,
  ) fails Refusal { reason: :unknown_kind("dip"), .. }
  expect register.record_run(Run { ..run_on(6, [good]), measures: ["dip"] }, today) fails Refusal {
    reason: :unknown_kind("dip"),
    ..,
  }

  expect register.defects.is_empty()

  register.record_run(run_on(6, [good]), today)
  expect register.defects.size == 1
}

test "a defect clears after a repair and then a clean run" {
  var register = with_repaired_crack()
  expect register.statuses() == [:repaired(day(2))]

  register.record_run(run_on(3, []), today)
  expect register.statuses() == [:cleared(day(3))]
  expect register.defects[0].history.map(entry => "{entry.record}") == ["R1", "R1", "W2", "R3"]
}

test "a clean run doesn't clear a defect that nobody repaired" {
  var register = Register(sample_policy())
  register.record_run(run_on(1, [crack(1000, 12)]), today)
  register.record_run(run_on(2, []), today)
  expect register.statuses() == [:open]
}

test "a run that skipped even a meter within tolerance clears nothing" {
  var register = with_repaired_crack()
  skipped = each(995, 1000, 1005)
  covered = [span(0, skipped - 1), span(skipped + 1, 20_000)]
  register.record_run(Run { ..run_on(3, []), covered }, today)
  expect register.statuses() == [:repaired(day(2))]
}

test "two runs that each cover half aren't one clean measurement" {
  var register = with_repaired_crack()
  register.record_run(Run { ..run_on(3, []), covered: [span(0, 1000)] }, today)
  register.record_run(Run { ..run_on(4, []), covered: [span(1000, 2000)] }, today)
  expect register.statuses() == [:repaired(day(2))]
}

test "a run at the very time of the repair isn't after it" {
  var register = with_repaired_crack()
  register.record_run(run_on(2, []), today)
  expect register.statuses() == [:repaired(day(2))]
}

test "a finding within tolerance stops a defect from clearing, even if it's the neighbor's" {
  var register = Register(sample_policy())
  register.record_run(run_on(1, [crack(1000, 1), crack(1004, 1)]), today)
  register.record_repair(repair_on(2, 1000, 1000), today)
  register.record_run(run_on(3, [crack(1004, 1)]), today)
  expect register.statuses() == [:repaired(day(2)), :open]
}

test "a defect at the end of the line can clear" {
  var register = Register(sample_policy())
  register.record_run(run_on(1, [crack(0, 1), crack(20_000, 1)]), today)
  register.record_repair(repair_on(2, 0, 20_000), today)
  register.record_run(run_on(3, []), today)
  expect register.statuses() == [:cleared(day(3)), :cleared(day(3))]
}

test "a defect that's found after its repair needs another" {
  var register = with_repaired_crack()
  register.record_run(run_on(3, [crack(1001, 1)]), today)
  register.record_run(run_on(4, []), today)
  expect register.statuses() == [:open]
}

test "a finding counts even where the run says that it wasn't measuring" {
  var register = Register(sample_policy())
  register.record_run(Run { ..run_on(1, [crack(1000, 12)]), covered: [span(0, 10)] }, today)
  expect register.grades() == ["major"]
}

test "a higher band brings the deadline forward, and a lower one changes nothing" {
  var register = Register(sample_policy())
  register.record_run(run_on(0, [crack(1000, 9)]), today)
  expect register.grades() == ["minor"] and register.defects[0].due == day(60)

  register.record_run(run_on(10, [crack(1000, 10)]), today)
  expect register.grades() == ["major"] and register.defects[0].due == day(24)

  register.record_run(run_on(20, [crack(1000, 1)]), today)
  expect register.grades() == ["major"] and register.defects[0].due == day(24)
}

test "getting worse just before the deadline buys no time" {
  var register = Register(sample_policy())
  register.record_run(run_on(0, [crack(1000, 9)]), today)
  register.record_run(run_on(59, [crack(1000, 10)]), today)
  expect register.defects[0].due == day(60)
}

test "a defect that grows slowly is raised a grade once it's gained enough" {
  var register = Register(sample_policy())
  register.record_run(run_on(1, [crack(1000, 5)]), today)
  register.record_run(run_on(2, [crack(1000, 7.999)]), today)
  expect register.grades() == ["minor"]

  register.record_run(run_on(3, [crack(1000, 8)]), today)
  expect register.grades() == ["major"] and register.defects[0].due == day(17)

  // The same growth isn't counted again.
  register.record_run(run_on(4, [crack(1000, 8)]), today)
  expect register.grades() == ["major"]
}

test "a repair that didn't hold raises the grade" {
  var register = with_repaired_crack()
  register.record_run(run_on(3, [crack(1002, 12)]), today)
  expect register.grades() == ["severe"] and register.defects[0].due == day(6)
}

test "a fault that returns rejoins its history, a grade above its new size" {
  var register = with_repaired_crack()
  register.record_run(run_on(3, []), today)
  register.record_run(run_on(368, [crack(1003, 1)]), today)
  expect register.reported_positions() == [[1000, 1003]]
  expect register.grades() == ["minor"] and register.defects[0].due == day(428)
}

test "a fault that comes after the recurrence days is new" {
  var register = with_repaired_crack()
  register.record_run(run_on(3, []), today)
  register.record_run(run_on(369, [crack(1003, 1)]), today)
  expect register.statuses() == [:cleared(day(3)), :open] and register.grades()[1] == "watch"
}

test "escalations add up, and stop at the worst grade" {
  var register = with_repaired_crack()
  register.record_run(run_on(3, [crack(1000, each(15, 50))]), today)
  expect register.grades() == ["critical"]
}

test "a cluster raises each of its defects, whichever run or kind it came from" {
  var register = Register(sample_policy())
  register.record_run(run_on(1, [crack(1000, 1), crack(1100, 5), crack(1151, 1)]), today)
  expect register.grades() == ["watch", "minor", "watch"]

  register.record_run(Run { ..run_on(2, [twist(1050, 1)]), measures: ["twist"] }, today)
  expect register.grades() == ["minor", "major", "watch", "minor"]
}

test "a defect keeps its grade when the rest of its cluster clears" {
  var register = Register(sample_policy())
  register.record_run(run_on(1, [crack(1000, 1), crack(1020, 1), crack(1040, 1)]), today)
  register.record_repair(repair_on(2, 1000, 1020), today)
  register.record_run(run_on(3, [crack(1040, 1)]), today)
  expect register.grades()[2] == "minor" and not register.defects[2].assessment.is_clustered
}

test "a defect that this run cleared isn't part of a cluster" {
  var register = with_repaired_crack()
  register.record_run(run_on(3, [crack(1020, 1), crack(1040, 1)]), today)
  expect register.grades()[1..] == ["watch", "watch"]
}
