import ./policy { ClusterRule }
import ./test_helpers/samples {
  after_run, clamp_on, crack, day, repair_on, run_on, sample_policy, span, today, twist,
  without_clamps,
}

fn summary(register: Register, now: Moment = day(2)) -> List<Text> {
  current(register, now).map(restriction => {
    jobs = restriction.jobs.map(job => "{job.defect} {job.role.name}").join(", ")
    "{restriction.stretch} at {restriction.speed}: {jobs}"
  })
}

test "a restriction reaches the tolerance and the margin, and stays until the clean run" {
  var register = after_run([crack(1000, 12)])
  measure = Task.measure(span(995, 1005))
  expect summary(register) == ["945 to 1055 m at 80: 0 governs"]
  expect current(register, day(2))[0].jobs[0].tasks == [:repair(1000, day(14)), measure]

  register.record_repair(repair_on(1, 1000, 1000), today)
  expect summary(register) == ["945 to 1055 m at 80: 0 governs"]
  expect current(register, day(2))[0].jobs[0].tasks == [measure]

  register.record_run(run_on(2, []), today)
  expect allowed_speeds(register, day(2)) == [Limit { stretch: span(0, 20_000), speed: 160 }]
}

test "where restrictions overlap, the milder defect is still part of the work" {
  expect summary(after_run([twist(30, 4), crack(100, 40)]))
    == ["0 to 44 m at 120: 0 governs", "45 to 155 m at 0: 1 governs, 0 underlies"]
}

test "a neighbor that could spoil the measurement is part of the work" {
  register = after_run([crack(1000, 12), crack(1010, 1)])
  expect summary(register) == ["945 to 1055 m at 80: 0 governs, 1 masks"]
  expect current(register, day(2))[0].jobs[1].tasks == [:repair(1010, day(180))]

  expect summary(after_run([crack(1000, 12), each(crack(1011, 1), twist(1000, 1))]))
    == ["945 to 1055 m at 80: 0 governs"]
}

test "a finding that may be a failed repair restricts the line, though the listed work was done" {
  var register =
    Register(Policy { ..sample_policy(), cluster: ClusterRule { count: 9, within: 0 } })
  register.record_run(run_on(0, [crack(1000, 12), crack(1008, 1), crack(1014, 1)]), today)
  expect summary(register) == ["945 to 1055 m at 80: 0 governs, 1 masks"]

  register.record_repair(repair_on(1, 1000, 1008), today)
  var reads_short = copy register
  register.record_run(run_on(2, [crack(1012, 1)]), today)
  expect summary(register).is_empty()

  reads_short.record_run(run_on(2, [crack(1010, 1)]), today)
  expect summary(reads_short) == ["953 to 1063 m at 120: 1 governs, 2 masks"]
}

test "on a slow line, a grade that allows the line speed restricts nothing" {
  var register = Register(Policy { ..without_clamps(), line_speed: 80 })
  register.record_run(run_on(0, [crack(1000, 12), crack(1050, 20)]), today)
  expect summary(register) == ["995 to 1105 m at 30: 1 governs"]
}

test "a clamp eases its own defect while it holds, and its neighbor's limit still applies" {
  var register = after_run([crack(1000, 42), crack(1080, 25)])
  unclamped = summary(register)
  expect unclamped
    == ["945 to 1055 m at 0: 0 governs, 1 underlies", "1056 to 1135 m at 30: 1 governs"]

  register.record_clamp(clamp_on(0, 1000), today)
  expect summary(register, day(1)) == ["945 to 1135 m at 30: 0 governs, 1 governs"]
  expect summary(register, each(day(0) - 1us, day(1) + 1us)) == unclamped
}

test "a clamp can leave a milder defect to set the speed" {
  var register = after_run([crack(1000, 25), twist(1000, 7)])
  register.record_clamp(clamp_on(0, 1000), today)
  expect summary(register, day(2)) == ["940 to 1060 m at 30: 1 governs, 0 underlies"]
  expect summary(register, day(3)) == ["940 to 1060 m at 30: 0 governs, 1 governs"]
}
