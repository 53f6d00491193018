import random
import ./records { Clamp, Run }
import ./refusal { Refusal }
import ./test_helpers/histories { each_history }
import ./test_helpers/samples { clamp_on, crack, day, repair_on, run_on, sample_policy, today }

fn filed_late() -> Records {
  Records {
    runs: [run_on(3, []), run_on(1, [crack(1000, 12)])],
    repairs: [repair_on(2, 990, 1010)],
  }
}

test "records take effect in order of time" {
  expect filed_late().replay(sample_policy(), today).defects[0].status == :cleared(day(3))
}

test "a repair can be of what a run found at the same time" {
  records = Records { runs: [run_on(1, [crack(1000, 12)])], repairs: [repair_on(1, 990, 1010)] }
  expect records.replay(sample_policy(), today).defects[0].status == :repaired(day(1))
}

test "runs of the same time go in order of id" {
  first = Run { ..run_on(1, [crack(1000, 1)]), id: "A" }
  second = Run { ..run_on(1, [crack(1004, 1)]), id: "B" }
  records = Records { runs: if each(true, false) { [first, second] } else { [second, first] } }
  expect records.replay(sample_policy(), today).defects.map(each => Int(each.at)) == [1000]
}

test "of two runs of the same time, the ids decide whether a repaired defect's grade starts again" {
  (clean_id, grade) = each(("R10", "minor"), ("R90", "severe"))
  clean = Run { ..run_on(9, []), id: clean_id }
  records = Records {
    runs: [run_on(1, [crack(1000, 25)]), run_on(9, [crack(1000, 1)]), clean],
    repairs: [repair_on(2, 1000, 1000)],
  }

  register = records.replay(sample_policy(), today)
  expect register.policy.grades[register.defects[0].grade(register.policy)].name == grade
}

test "dropping later records shows the line as it was" {
  var records = filed_late()
  expect records.find_after(day(2)) == "R3" and records.find_after(day(3)) is none

  records.drop_after(day(2))
  expect records.find_after(day(1)) == "W2"
  expect records.replay(sample_policy(), today).defects[0].status == :repaired(day(2))
}

test "a record that's filed twice is refused" {
  var records = filed_late()
  records.append(filed_late())
  expect records.replay(sample_policy(), today) fails Refusal { record: "R1", reason: :repeated_id }
}

test "at the same time, clamps come after runs and before repairs, in order of id" {
  clamp = clamp_on(1, 1000)
  records = Records {
    runs: [run_on(1, [crack(1000, 25)])],
    repairs: [repair_on(1, 1000, 1000)],
    clamps: [Clamp { ..clamp, id: "Z" }, Clamp { ..clamp, id: "A" }],
  }

  expect records.replay(sample_policy(), today).defects[0].history.map(entry => "{entry.record}")
    == ["R1", "R1", "A", "Z", "W1"]
}

test "a later clamp is found and dropped like any other record" {
  var records = filed_late()
  records.append(Records { clamps: [clamp_on(5, 1000), clamp_on(4, 1000)] })
  expect records.find_after(day(4)) == "C5" and records.find_after(day(5)) is none

  records.drop_after(day(4))
  expect records.clamps == [clamp_on(4, 1000)]
}

test "a clean run that's dated 2072 by mistake is refused, in a replay or by itself" {
  var records = Records {
    runs: [run_on(1, [crack(1000, 42)])],
    repairs: [repair_on(2, 1000, 1000)],
  }

  var register = records.replay(sample_policy(), today)
  misdated = run_on(3, [], time: day(16_803))
  records.runs.push(misdated)

  expect records.replay(sample_policy(), today) fails Refusal {
    record: "R3",
    reason: :in_the_future,
  }

  expect register.record_run(misdated, today) fails Refusal { record: "R3", reason: :in_the_future }

  // The line is still closed, and the run can be filed with its true date.
  expect register.defects[0].status == :repaired(day(2))
  register.record_run(run_on(3, []), today)
  expect register.defects[0].status == :cleared(day(3))
}

test "each sort of record is accepted at its own time, and not a moment before" {
  var register = Register(sample_policy())
  (run, clamp, repair) = (run_on(1, [crack(1000, 42)]), clamp_on(1, 1000), repair_on(1, 1000, 1000))
  early = day(1) - 1us
  expect register.record_run(run, early) fails Refusal { reason: :in_the_future, .. }
  expect register.record_clamp(clamp, early) fails Refusal { reason: :in_the_future, .. }
  expect register.record_repair(repair, early) fails Refusal { reason: :in_the_future, .. }

  register.record_run(run, day(1))
  register.record_clamp(clamp, day(1))
  register.record_repair(repair, day(1))
  records = Records { runs: [run], clamps: [clamp], repairs: [repair] }
  expect records.replay(sample_policy(), day(1)) == register
}

test "the order in which records are filed doesn't matter" (seed: u64) {
  history = each_history(seed)
  var filed = Records {}
  for step in history.steps {
    match step {
      :run(run) => filed.runs.push(run)
      :clamp(clamp) => filed.clamps.push(clamp)
      :repair(repair) => filed.repairs.push(repair)
    }
  }

  expected = filed.replay(history.policy, today)
  var rng = random.new(seed)
  rng.shuffle(edit filed.runs)
  rng.shuffle(edit filed.clamps)
  rng.shuffle(edit filed.repairs)
  expect filed.replay(history.policy, today) == expected
}
