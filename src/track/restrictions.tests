import ./policy { ClusterRule }
import ./records { Finding, Repair, Run }
import ./test_helpers/histories { apply, each_history }
import ./test_helpers/lookups { meters_of, owners_in, rules_of }
import ./test_helpers/samples {
  after_run, clamp_on, crack, day, repair_on, run_on, sample_policy, span, today, twist,
  without_clamps,
}

fn summary(register: Register, now: Moment = day(2)) -> List<Text> {
  current(register, now).map(restriction => {
    jobs = restriction.jobs.map(job => "{job.defect} {job.role.name}").join(", ")
    "{restriction.stretch} at {restriction.speed}: {jobs}"
  })
}

test "a restriction reaches the tolerance and the margin, and stays until the clean run" {
  var register = after_run([crack(1000, 12)])
  measure = Task.measure(span(995, 1005))
  expect summary(register) == ["945 to 1055 m at 80: 0 governs"]
  expect current(register, day(2))[0].jobs[0].tasks == [:repair(1000, day(14)), measure]

  register.record_repair(repair_on(1, 1000, 1000), today)
  expect summary(register) == ["945 to 1055 m at 80: 0 governs"]
  expect current(register, day(2))[0].jobs[0].tasks == [measure]

  register.record_run(run_on(2, []), today)
  expect allowed_speeds(register, day(2)) == [Limit { stretch: span(0, 20_000), speed: 160 }]
}

test "where restrictions overlap, the milder defect is still part of the work" {
  expect summary(after_run([twist(30, 4), crack(100, 40)]))
    == ["0 to 44 m at 120: 0 governs", "45 to 155 m at 0: 1 governs, 0 underlies"]
}

test "a neighbor that could spoil the measurement is part of the work" {
  register = after_run([crack(1000, 12), crack(1010, 1)])
  expect summary(register) == ["945 to 1055 m at 80: 0 governs, 1 masks"]
  expect current(register, day(2))[0].jobs[1].tasks == [:repair(1010, day(180))]

  expect summary(after_run([crack(1000, 12), each(crack(1011, 1), twist(1000, 1))]))
    == ["945 to 1055 m at 80: 0 governs"]
}

test "a finding that may be a failed repair restricts the line, though the listed work was done" {
  var register =
    Register(Policy { ..sample_policy(), cluster: ClusterRule { count: 9, within: 0 } })
  register.record_run(run_on(0, [crack(1000, 12), crack(1008, 1), crack(1014, 1)]), today)
  expect summary(register) == ["945 to 1055 m at 80: 0 governs, 1 masks"]

  register.record_repair(repair_on(1, 1000, 1008), today)
  var reads_short = copy register
  register.record_run(run_on(2, [crack(1012, 1)]), today)
  expect summary(register).is_empty()

  reads_short.record_run(run_on(2, [crack(1010, 1)]), today)
  expect summary(reads_short) == ["953 to 1063 m at 120: 1 governs, 2 masks"]
}

test "on a slow line, a grade that allows the line speed restricts nothing" {
  var register = Register(Policy { ..without_clamps(), line_speed: 80 })
  register.record_run(run_on(0, [crack(1000, 12), crack(1050, 20)]), today)
  expect summary(register) == ["995 to 1105 m at 30: 1 governs"]
}

test "a clamp eases its own defect while it holds, and its neighbor's limit still applies" {
  var register = after_run([crack(1000, 42), crack(1080, 25)])
  unclamped = summary(register)
  expect unclamped
    == ["945 to 1055 m at 0: 0 governs, 1 underlies", "1056 to 1135 m at 30: 1 governs"]

  register.record_clamp(clamp_on(0, 1000), today)
  expect summary(register, day(1)) == ["945 to 1135 m at 30: 0 governs, 1 governs"]
  expect summary(register, each(day(0) - 1us, day(1) + 1us)) == unclamped
}

test "a clamp can leave a milder defect to set the speed" {
  var register = after_run([crack(1000, 25), twist(1000, 7)])
  register.record_clamp(clamp_on(0, 1000), today)
  expect summary(register, day(2)) == ["940 to 1060 m at 30: 1 governs, 0 underlies"]
  expect summary(register, day(3)) == ["940 to 1060 m at 30: 0 governs, 1 governs"]
}

// Records a restriction's repairs, and returns a run that measures only what it asks for.
fn do_repairs(edit register: Register, restriction: Restriction) -> Run {
  var run = Run { id: "check", time: day(101), measures: [], covered: [], findings: [] }
  for job in restriction.jobs {
    kind = register.defects[job.defect].kind
    for task in job.tasks {
      match task {
        :repair(at, _) => register.record_repair(
          Repair { id: "fix {job.defect}", time: day(100), kind, stretch: span(at, at) },
          today,
        )
        :measure(stretch) => {
          run.measures.push(kind)
          run.covered.push(stretch)
        }
      }
    }
  }

  run
}

fn limit_at(policy: Policy, defect: Defect, meter: Int) -> Speed? {
  reach = rules_of(policy, defect.kind).tolerance + policy.margin
  if (meter - defect.at).abs() <= reach { policy.grades[defect.grade(policy)].speed } else { none }
}

test "doing the work that's listed for a restriction lifts it" (seed: u64, reads_long: Bool) {
  history = each_history(seed)
  var before = Register(history.policy)
  for step in history.steps { apply(edit before, step) }

  for restriction in current(before, history.steps[history.steps.size - 1].time()) {
    var quiet = copy before
    var run = do_repairs(edit quiet, restriction)
    var noisy = copy quiet

    quiet.record_run(run, today)
    expect not current(quiet, run.time).any(left => left.stretch.overlaps(restriction.stretch))

    // Its defects clear even if the run finds all the others, as far off as tolerance allows.
    var sources = List<Int>()
    for index, defect in noisy.defects {
      if defect.status is not :open { continue }

      sources.push(index)
      at = if reads_long { defect.window.to } else { defect.window.from }
      run.findings.push(Finding { kind: defect.kind, at, size: defect.size })
    }

    noisy.record_run(run, today)
    expect restriction.jobs.all(job => job.role == :masks or noisy.defects[job.defect].is_cleared())

    // And it's lifted, unless a finding fits a neighbor better, and raises that one's grade. The
    // register can't tell that from a neighbor that has really grown or returned.
    owners = owners_in(noisy, run)
    raised = owners.filter(owner => {
      is_mistaken = sources.find(owner) != owners.find(owner)
      is_mistaken
        and noisy.defects[owner].grade(history.policy) > before.defects[owner].grade(history.policy)
    })

    left = current(noisy, run.time)
    for meter in meters_of(restriction.stretch) {
      limits = raised.filter_map(owner => limit_at(history.policy, noisy.defects[owner], meter))
      expect left.first_where(each => each.stretch.has(meter))?.speed
        == limits.filter(speed => speed < history.policy.line_speed).min()
    }
  }
}
