// Tries the whole library on long, random histories of a short, crowded line, beside a slow model.
// The model reads a policy's numbers, and calls none of the library's helpers.
import ./defect { Entry }
import ./policy { Policy, Reading, Speed }
import ./records { Clamp, Finding, Repair, Run }
import ./register { Register }
import ./restrictions
import ./test_helpers/histories { apply, each_history }
import ./test_helpers/lookups { is_about_a_clamp, meters_of, owners_in, rules_of }
import ./test_helpers/samples { span }

data Fault {
  kind: Text,
  at: Int,
  tolerance: Int,
  sizes: List<Reading> = [],
  repaired: Moment? = none,
  cleared: Moment? = none,
  has_returned: Bool = false,
  scores: List<Int> = [],  // Its band plus its escalations, after each run since it last cleared.
  deadlines: List<Moment> = [],
  brace: Brace? = none,
  clamp_entries: List<Entry> = [],
}

// A fault's latest clamp. The model never takes one off, and only notes what has happened to it.
data Brace { fitted: Moment, size: Reading, is_kept: Bool = false, has_failed: Bool = false }

fn Fault.deadline(self) -> Moment {
  @deadlines.min() else panic("the run that found it graded it")
}

fn Fault.clamp_speed(self, policy: Policy) -> Speed? {
  rule = try rules_of(policy, @kind).clamp
  rule.speeds.get(policy.grades[@grade(policy)].name)
}

fn Fault.is_braced(self, policy: Policy, time: Moment) -> Bool {
  brace = @brace else return false
  rule = rules_of(policy, @kind).clamp else panic("it was fitted by this rule")
  is_in_time = time - brace.fitted <= 24h * rule.days and time <= @deadline()
  @cleared is none and not brace.has_failed and (brace.is_kept or is_in_time)
}

fn Fault.is_near(self, meter: Int, extra: Int = 0) -> Bool {
  (meter - @at).abs() <= @tolerance + extra
}

fn Fault.fits(self, policy: Policy, finding: Finding, time: Moment) -> Bool {
  is_forgotten = @cleared is some(since) and time - since > 24h * policy.recurrence_days
  finding.kind == @kind and @is_near(finding.at) and not is_forgotten
}

fn Fault.may_need(self, repair: Repair) -> Bool { @kind == repair.kind and @cleared is none }

fn Fault.top_score(self) -> Int { @scores.max() else panic("the run that found it graded it") }

fn Fault.grade(self, policy: Policy) -> Int { min(@top_score(), policy.grades.size - 1) }

fn Fault.speed_at(self, policy: Policy, meter: Int, now: Moment) -> Int {
  if @cleared is not none or not @is_near(meter, policy.margin) { return policy.line_speed }
  if @is_braced(policy, now) {
    return @clamp_speed(policy) else panic("its grade hasn't risen")
  }

  min(policy.grades[@grade(policy)].speed else policy.line_speed, policy.line_speed)
}

// New defects, defects reopened, misfit, meters off and change in size. Less is better.
type Cost = (Int, Int, Int, Int, Int)

// The misfit is multiplied by the size per meter, to make it whole. A kind without one has none.
fn Fault.added_to(self, cost: Cost, policy: Policy, finding: Finding) -> Cost {
  meters = (finding.at - @at).abs()
  last_measured = if @cleared is none { @sizes[@sizes.size - 1].units } else { 0 }
  change = (finding.size.units - last_measured).abs()
  misfit = if rules_of(policy, @kind).size_per_meter is some(rate) {
    meters * rate.units + if @cleared is none { change } else { 0 }
  } else {
    0
  }

  reopened = if @cleared is none { 0 } else { 1 }
  (cost.0 - 1, cost.1 + reopened, cost.2 + misfit, cost.3 + meters, cost.4 + change)
}

// Gives each fault in turn any finding that's left, or none. It knows nothing of their order along
// the line, and keeps the least cost for each set of findings, which has a bit for each.
fn least_cost(faults: [Fault], policy: Policy, run: Run) -> Cost {
  var costs = Map<Int, Cost>.of_pairs([(0, (run.findings.size, 0, 0, 0, 0))])
  for fault in faults {
    before = copy costs
    for index, finding in run.findings {
      if not fault.fits(policy, finding, run.time) { continue }

      bit = 1 << index
      for used, cost in before {
        if (used & bit) != 0 { continue }

        longer = fault.added_to(cost, policy, finding)
        costs[used | bit] = min(longer, costs.get(used | bit) else longer)
      }
    }
  }

  costs.values().min() else panic("it began with one")
}

// Returns a match's cost, or none if a finding doesn't fit its fault.
fn judge(faults: [Fault], policy: Policy, run: Run, owners: [Int]) -> Cost? {
  var cost: Cost = (run.findings.size, 0, 0, 0, 0)
  for index, finding in run.findings {
    fault = faults.get(owners[index]) else continue
    if not fault.fits(policy, finding, run.time) { return none }

    cost = fault.added_to(cost, policy, finding)
  }

  cost
}

// Splits the indexes of a run's findings into groups that have no fault to compete for between
// them.
fn crowds_in(faults: [Fault], policy: Policy, run: Run) -> List<List<Int>> {
  var crowds = List.filled_by(run.findings.size, index => List.filled(1, Int(index)))
  for fault in faults {
    rivals =
      crowds.filter(crowd => crowd.any(index => fault.fits(policy, run.findings[index], run.time)))
    crowds.retain(crowd => not rivals.has(crowd))
    if not rivals.is_empty() { crowds.push(rivals.flatten()) }
  }

  crowds
}

// The run has just one crowd's findings, so they're all of one kind.
fn expect_best_match(faults: [Fault], policy: Policy, run: Run, owners: [Int]) {
  chosen = judge(faults, policy, run, owners) else panic("a finding doesn't fit its defect")
  least = least_cost(faults, policy, run)
  in_reach =
    faults.count(fault => run.findings.any(finding => fault.fits(policy, finding, run.time)))
  expect chosen.0 == least.0 and chosen.1 == least.1
  if rules_of(policy, run.findings[0].kind).size_per_meter is none { expect chosen.3 == least.3 }
  if run.findings.size <= 2 and in_reach <= 2 { expect chosen == least }

  // In any crowd, no finding would fit better if it traded for another fault.
  for index, finding in run.findings {
    for other, fault in faults {
      if not fault.fits(policy, finding, run.time) { continue }

      var traded = copy owners
      if owners.find(other) is some(rival) { traded[rival] = owners[index] }
      traded[index] = other
      if judge(faults, policy, run, traded) is some(judged) { expect chosen <= judged }
    }
  }
}

fn model_findings(edit faults: List<Fault>, policy: Policy, run: Run, owners: [Int]) {
  expect Set.of(owners).size == owners.size
  for crowd in crowds_in(faults, policy, run) {
    part = Run { ..run, findings: crowd.map(index => run.findings[index]) }
    expect_best_match(faults, policy, part, crowd.map(index => owners[index]))
  }

  for index, finding in run.findings {
    if owners[index] == faults.size {
      for other, fault in faults {
        expect owners.has(other) or not fault.fits(policy, finding, run.time)
      }

      tolerance = rules_of(policy, finding.kind).tolerance
      faults.push(Fault { kind: finding.kind, at: finding.at, tolerance })
    }

    edit fault = faults[owners[index]]
    expect fault.fits(policy, finding, run.time)
    has_returned = fault.has_returned or fault.repaired is not none
    if fault.cleared is not none {
      fault = Fault { ..fault, sizes: [], cleared: none, scores: [], deadlines: [], brace: none }
    }

    fault.has_returned = has_returned
    fault.repaired = none
    fault.sizes.push(finding.size)
  }
}

fn model_clearing(edit faults: List<Fault>, policy: Policy, run: Run) {
  skipped = meters_of(policy.line)
    .filter(meter => run.covered.all(part => meter < part.from or meter > part.to))
  for edit fault in faults {
    repaired = fault.repaired else continue
    if fault.cleared is not none or repaired >= run.time { continue }
    if not run.measures.any(kind => kind == fault.kind) { continue }
    if skipped.any(meter => fault.is_near(meter)) { continue }
    if not run.findings.any(finding => fault.fits(policy, finding, run.time)) {
      fault.cleared = run.time
    }
  }
}

fn model_grading(edit faults: List<Fault>, policy: Policy, time: Moment) {
  standing = faults.filter(fault => fault.cleared is none).map(fault => fault.at)
  within = policy.cluster.within
  cluster_starts = standing.filter(
    start => standing.count(at => start <= at <= start + within) >= policy.cluster.count
  )
  for edit fault in faults {
    if fault.cleared is not none { continue }

    latest = fault.sizes[fault.sizes.size - 1]
    rules = rules_of(policy, fault.kind)
    var grade = 0
    for rank, each in policy.grades {
      if rules.bands.get(each.name) is some(least) and least <= latest { grade = rank }
    }

    if cluster_starts.any(start => start <= fault.at <= start + within) { grade += 1 }
    if fault.sizes.any(size => size + rules.growth <= latest) { grade += 1 }
    if fault.has_returned { grade += 1 }

    fault.scores.push(grade)
    grade = min(grade, policy.grades.size - 1)
    fault.deadlines.push(time + 24h * policy.grades[grade].repair_days)
  }
}

// `before` has the faults as they were when the run began.
fn model_failures(
  edit faults: List<Fault>,
  before: [Fault],
  policy: Policy,
  run: Run,
  owners: [Int],
) {
  for index, was in before {
    if not was.is_braced(policy, run.time) { continue }

    edit fault = faults[index]
    is_raised = fault.top_score() > was.top_score()
    edit brace = fault.brace else panic("it was braced")
    is_worse = owners.find(index) is some(found)
      and (was.repaired is not none
        or run.findings[found].size >= brace.size + rules_of(policy, was.kind).growth)
    if is_raised or is_worse {
      brace.has_failed = true
      fault.clamp_entries.push(Entry { time: run.time, record: run.id, event: :clamp_failed })
    }
  }
}

// Widens the repair a meter at a time, until it meets a fault. If that takes in one at each end at
// once, it picks neither. Returns their indexes, or the warning's words for why there are none.
fn model_pick(faults: [Fault], policy: Policy, repair: Repair) -> (List<Int>, Text?) {
  standing = faults.filter(fault => fault.may_need(repair)).map(fault => fault.at)
  for slack in 0..=rules_of(policy, repair.kind).tolerance {
    (from, to) = (repair.stretch.from - slack, repair.stretch.to + slack)
    if not standing.any(at => from <= at <= to) { continue }
    if slack > 0 and standing.has(from) and standing.has(to) {
      tie = "the {repair.kind} at {from} m is as near as the one at {to} m"
      return ([], "{tie}, so it counts for neither")
    }

    var picked = List<Int>()
    for index, fault in faults {
      if fault.may_need(repair) and from <= fault.at <= to { picked.push(index) }
    }

    return (picked, none)
  }

  ([], none)
}

fn model_repair(edit faults: List<Fault>, policy: Policy, repair: Repair) {
  for index in model_pick(faults, policy, repair).0 {
    edit fault = faults[index]
    if fault.is_braced(policy, repair.time) and edit fault.brace is some(brace) {
      brace.is_kept = true
    }

    fault.repaired = repair.time
  }
}

// Returns its warnings, without the clamp's id.
fn model_clamp(edit faults: List<Fault>, policy: Policy, clamp: Clamp) -> List<Text> {
  Clamp { id, time, kind, at } = clamp
  (picked, tie) = model_pick(faults, policy, Repair { id, time, kind, stretch: span(at, at) })
  if picked.is_empty() { return [tie else "there was no {kind} to clamp at {at} m"] }

  var warnings = List<Text>()
  for index in picked {
    edit fault = faults[index]
    var reasons = List<Text>()
    if fault.repaired is not none { reasons.push("repaired") }
    if fault.deadline() < time { reasons.push("overdue") }
    if fault.clamp_speed(policy) is none { reasons.push(policy.grades[fault.grade(policy)].name) }
    if reasons.first() is some(reason) {
      warnings.push("the {kind} at {fault.at} m is {reason}, so the clamp doesn't count")
      continue
    }

    fault.brace = Brace { fitted: time, size: fault.sizes[fault.sizes.size - 1] }
    var until = time
    while fault.is_braced(policy, until + 24h) { until += 24h }  // Records are whole days apart.
    fault.clamp_entries.push(Entry { time, record: id, event: :clamped(until) })
  }

  warnings
}

fn expect_same_defects(register: Register, faults: [Fault]) {
  expect register.defects.size == faults.size
  for index, defect in register.defects {
    fault = faults[index]
    expect defect.grade(register.policy) == fault.grade(register.policy)
      and fault.deadlines.min() == defect.due
    expect defect.history.filter(is_about_a_clamp) == fault.clamp_entries
    match defect.status {
      :open => expect fault.repaired is none and fault.cleared is none
      :repaired(time) => expect fault.repaired == time and fault.cleared is none
      :cleared(time) => expect fault.cleared == time
    }
  }
}

fn expect_same_restrictions(register: Register, faults: [Fault], now: Moment) {
  policy = register.policy
  var speeds = Map<Int, Int>()
  for restriction in restrictions.current(register, now) {
    var causes = Set<(Int, Bool)>()
    for meter in restriction.stretch.from..=restriction.stretch.to {
      speeds[meter] = restriction.speed
      for index, fault in faults {
        speed = fault.speed_at(policy, meter, now)
        if speed < policy.line_speed { causes.add((index, speed == restriction.speed)) }
      }
    }

    jobs = restriction.jobs.filter(job => job.role != :masks)
    expect jobs.map(job => (Int(job.defect), job.role == :governs)).sorted()
      == causes.keys().sorted()
  }

  for meter in meters_of(policy.line) {
    lowest = faults.map(fault => fault.speed_at(policy, meter, now)).min() else policy.line_speed
    expect (speeds.get(meter) else policy.line_speed) == lowest
  }
}

test "defects, grades, deadlines and speeds agree with the model" (seed: u64) {
  history = each_history(seed)
  policy = history.policy
  var register = Register(policy), faults = List<Fault>()
  for step in history.steps {
    warned = register.warnings.size
    apply(edit register, step)
    match step {
      :clamp(clamp) => expect register.warnings[warned..].map(warning => warning.text())
        == model_clamp(edit faults, policy, clamp).map(warning => "{clamp.id}: {warning}")
      :repair(repair) => model_repair(edit faults, policy, repair)
      :run(run) => {
        before = copy faults

        // Pairings can tie, so the model takes the register's and checks that no other is better.
        owners = owners_in(register, run)
        model_findings(edit faults, policy, run, owners)
        model_clearing(edit faults, policy, run)
        model_grading(edit faults, policy, run.time)
        model_failures(edit faults, before, policy, run, owners)
      }
    }

    expect_same_defects(register, faults)
    for wait in [0s, 1us, 48h] {
      expect_same_restrictions(register, faults, step.time() + wait)
    }
  }
}
