// Which defects a repair counts for.
import ../test_helpers/samples { crack, day, repair_on, run_on, sample_policy, today, twist }

fn Register.unmatched(self) -> List<(Text, Miss)> {
  @unmatched_repairs.map(listed => ("{listed.repair.id}", listed.reason))
}

test "a repair beside two defects counts for the nearer one of its kind" {
  var register = Register(sample_policy())
  register.record_run(run_on(1, [crack(1000, 1), crack(1007, 1), twist(1004, 1)]), today)
  register.record_repair(repair_on(2, 1004, 1004), today)
  expect register.statuses() == [:open, :repaired(day(2)), :open]
}

test "a repair midway between two defects counts for neither, so neither can clear" {
  var register = Register(sample_policy())
  register.record_run(run_on(1, [crack(1000, 6), crack(1008, 25)]), today)
  reach = each(0..4)
  register.record_repair(repair_on(2, 1004 - reach, 1004 + reach), today)
  expect register.statuses() == [:open, :open]
  expect register.unmatched() == [("W2", :midway(1000, 1008))]

  register.record_run(run_on(3, []), today)
  expect register.statuses() == [:open, :open]
}

test "a repair that's midway doesn't fall to a further defect" {
  var register = Register(sample_policy())
  register.record_run(
    run_on(1, [crack(1006, 1), crack(1002, 1), crack(1002, 1), crack(1000, 1)]),
    today,
  )
  register.record_repair(repair_on(2, 1004, 1004), today)
  expect register.statuses() == [:open, :open, :open, :open]
  expect register.unmatched() == [("W2", :midway(1002, 1006))]
}

test "a defect on a repair's other side is a rival until it has cleared" {
  var register = Register(sample_policy())
  register.record_run(run_on(1, [crack(1000, 1), crack(1008, 1), twist(1000, 1)]), today)
  register.record_repair(repair_on(2, 1000, 1000), today)
  register.record_repair(repair_on(3, 1004, 1004), today)
  expect register.statuses() == [:repaired(day(2)), :open, :open]

  register.record_run(run_on(4, []), today)
  register.record_repair(repair_on(5, 1004, 1004), today)
  expect register.statuses() == [:cleared(day(4)), :repaired(day(5)), :open]
  expect register.unmatched() == [("W3", :midway(1000, 1008))]
}

test "a repair that matches nothing is listed, and doesn't count for a later defect" {
  var register = Register(sample_policy())
  register.record_repair(repair_on(1, 1000, 1000), today)
  register.record_run(run_on(2, [crack(1000, 1)]), today)
  register.record_repair(repair_on(3, 1006, 1100), today)
  expect register.statuses() == [:open]
  expect register.unmatched() == [("W1", :nothing_in_reach), ("W3", :nothing_in_reach)]
}

test "a bad repair is refused" {
  var register = with_repaired_crack()
  expect register.record_repair(repair_on(2, 5, 5), today) fails Refusal {
    reason: :repeated_id,
    ..,
  }

  expect register.record_repair(repair_on(1, 5, 5), today) fails Refusal {
    reason: :out_of_order,
    ..,
  }

  expect register.record_repair(repair_on(3, -1, 5), today) fails Refusal {
    reason: :off_the_line(-1),
    ..,
  }

  expect register.record_repair(Repair { ..repair_on(3, 5, 5), kind: "dip" }, today) fails Refusal {
    reason: :unknown_kind("dip"),
    ..,
  }
}
