import ./samples { crack, day, run_on, sample_policy, span, twist }

fn Register.grades(self) -> List<Text> {
  @defects.map(defect => "{@policy.grades[defect.grade].name}")
}

fn Register.reported_positions(self) -> List<List<Int>> {
  @defects.map(defect => defect.history.filter_map(entry => {
    if entry.event is :found(_, at, _) { some(Int(at)) } else { none }
  }))
}

test "findings of one kind that are within tolerance join into one defect" {
  var register = Register(sample_policy())
  register.record_run(run_on(1, [crack(1000, 1), twist(5000, 1)]))
  register.record_run(run_on(2, [twist(4990, 1), crack(1005, 1), crack(5000, 1)]))
  expect register.reported_positions() == [[1000, 1005], [5000, 4990], [5000]]
}

test "a defect doesn't creep along the line" {
  var register = Register(sample_policy())
  for number in 0..3 {
    register.record_run(run_on(number, [crack(1000 + 4 * number, 1)]))
  }

  expect register.reported_positions() == [[1000, 1004], [1008]]
}

test "two findings of one run are two defects, even on the same meter" {
  var register = Register(sample_policy())
  register.record_run(run_on(1, [crack(1000, 1), crack(1000, 1)]))
  register.record_run(run_on(2, [crack(1002, 1), crack(1001, 1)]))
  expect register.reported_positions() == [[1000, 1001], [1000, 1002]]
}

test "a finding counts even where the run says that it wasn't measuring" {
  var register = Register(sample_policy())
  register.record_run(Run { ..run_on(1, [crack(1000, 12)]), covered: [span(0, 10)] })
  expect register.grades() == ["major"]
}

test "a higher band brings the deadline forward, and a lower one changes nothing" {
  var register = Register(sample_policy())
  register.record_run(run_on(0, [crack(1000, 9)]))
  expect register.grades() == ["minor"] and register.defects[0].due == day(60)

  register.record_run(run_on(10, [crack(1000, 10)]))
  expect register.grades() == ["major"] and register.defects[0].due == day(24)

  register.record_run(run_on(20, [crack(1000, 1)]))
  expect register.grades() == ["major"] and register.defects[0].due == day(24)
}

test "getting worse just before the deadline buys no time" {
  var register = Register(sample_policy())
  register.record_run(run_on(0, [crack(1000, 9)]))
  register.record_run(run_on(59, [crack(1000, 10)]))
  expect register.defects[0].due == day(60)
}

test "a bad run is refused whole" {
  var register = Register(sample_policy())
  register.record_run(run_on(5, []))

  good = crack(1000, 1)
  expect register.record_run(run_on(5, [good])) fails Refusal { record: "R5", reason: :repeated_id }
  expect register.record_run(run_on(4, [good])) fails Refusal { reason: :out_of_order, .. }
  expect register.record_run(run_on(6, [good, crack(20_001, 1)])) fails Refusal {
    reason: :off_the_line(20_001),
    ..,
  }

  expect register.record_run(run_on(6, [
    good,
    records.Finding { ..good, kind: "dip" },
  ])) fails Refusal { reason: :unknown_kind("dip"), .. }
  expect register.record_run(Run { ..run_on(6, [good]), measures: ["dip"] }) fails Refusal {
    reason: :unknown_kind("dip"),
    ..,
  }

  expect register.defects.is_empty()

  register.record_run(run_on(6, [good]))
  expect register.defects.size == 1
}
