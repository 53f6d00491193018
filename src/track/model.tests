// Tries the whole library on long, random histories of a short, crowded line, beside a slow model.
// The model reads a policy's numbers, and calls none of the library's helpers.
import random
import ./defect { Defect, Entry }
import ./policy { Grade, Kind, Policy, Reading, Speed }
import ./records { Clamp, Finding, Repair, Run }
import ./register { Register }
import ./replay { Records }
import ./restrictions
import ./test_helpers/histories { apply, each_history, each_tied_history }
import ./test_helpers/lookups { is_about_a_clamp, meters_of, owners_in, rules_of }
import ./test_helpers/samples { crack, day, policy_with, run_on, span, today }

data Fault {
  kind: Text,
  at: Int,
  tolerance: Int,
  sizes: List<Reading> = [],
  repaired: Moment? = none,
  cleared: Moment? = none,
  has_returned: Bool = false,
  scores: List<Int> = [],  // Its band plus its escalations, after each run since it last cleared.
  deadlines: List<Moment> = [],
  brace: Brace? = none,
  clamp_entries: List<Entry> = [],
}

// A fault's latest clamp. The model never takes one off, and only notes what has happened to it.
data Brace { fitted: Moment, size: Reading, is_kept: Bool = false, has_failed: Bool = false }

fn Fault.deadline(self) -> Moment {
  @deadlines.min() else panic("the run that found it graded it")
}

fn Fault.clamp_speed(self, policy: Policy) -> Speed? {
  rule = try rules_of(policy, @kind).clamp
  rule.speeds.get(policy.grades[@grade(policy)].name)
}

fn Fault.is_braced(self, policy: Policy, time: Moment) -> Bool {
  brace = @brace else return false
  rule = rules_of(policy, @kind).clamp else panic("it was fitted by this rule")
  is_in_time = time - brace.fitted <= 24h * rule.days and time <= @deadline()
  @cleared is none and not brace.has_failed and (brace.is_kept or is_in_time)
}

fn Fault.is_near(self, meter: Int, extra: Int = 0) -> Bool {
  (meter - @at).abs() <= @tolerance + extra
}

fn Fault.fits(self, policy: Policy, finding: Finding, time: Moment) -> Bool {
  is_forgotten = @cleared is some(since) and time - since > 24h * policy.recurrence_days
  finding.kind == @kind and @is_near(finding.at) and not is_forgotten
}

fn Fault.may_need(self, repair: Repair) -> Bool { @kind == repair.kind and @cleared is none }

fn Fault.top_score(self) -> Int { @scores.max() else panic("the run that found it graded it") }

fn Fault.grade(self, policy: Policy) -> Int { min(@top_score(), policy.grades.size - 1) }

fn Fault.speed_at(self, policy: Policy, meter: Int, now: Moment) -> Int {
  if @cleared is not none or not @is_near(meter, policy.margin) { return policy.line_speed }
  if @is_braced(policy, now) {
    return @clamp_speed(policy) else panic("its grade hasn't risen")
  }

  min(policy.grades[@grade(policy)].speed else policy.line_speed, policy.line_speed)
}

// New defects, defects reopened, misfit, meters off and change in size. Less is better.
type Cost = (Int, Int, Int, Int, Int)

// The misfit is multiplied by the size per meter, to make it whole. A kind without one has none.
fn Fault.added_to(self, cost: Cost, policy: Policy, finding: Finding) -> Cost {
  meters = (finding.at - @at).abs()
  last_measured = if @cleared is none { @sizes[@sizes.size - 1].units } else { 0 }
  change = (finding.size.units - last_measured).abs()
  misfit = if rules_of(policy, @kind).size_per_meter is some(rate) {
    meters * rate.units + if @cleared is none { change } else { 0 }
  } else {
    0
  }

  reopened = if @cleared is none { 0 } else { 1 }
  (cost.0 - 1, cost.1 + reopened, cost.2 + misfit, cost.3 + meters, cost.4 + change)
}

// Gives each fault in turn any finding that's left, or none. It knows nothing of their order along
// the line, and keeps the least cost for each set of findings, which has a bit for each.
fn least_cost(faults: [Fault], policy: Policy, run: Run) -> Cost {
  var costs = Map<Int, Cost>.of_pairs([(0, (run.findings.size, 0, 0, 0, 0))])
  for fault in faults {
    before = copy costs
    for index, finding in run.findings {
      if not fault.fits(policy, finding, run.time) { continue }

      bit = 1 << index
      for used, cost in before {
        if (used & bit) != 0 { continue }

        longer = fault.added_to(cost, policy, finding)
        costs[used | bit] = min(longer, costs.get(used | bit) else longer)
      }
    }
  }

  costs.values().min() else panic("it began with one")
}

// Returns a match's cost, or none if a finding doesn't fit its fault.
fn judge(faults: [Fault], policy: Policy, run: Run, owners: [Int]) -> Cost? {
  var cost: Cost = (run.findings.size, 0, 0, 0, 0)
  for index, finding in run.findings {
    fault = faults.get(owners[index]) else continue
    if not fault.fits(policy, finding, run.time) { return none }

    cost = fault.added_to(cost, policy, finding)
  }

  cost
}

// Splits the indexes of a run's findings into groups that have no fault to compete for between
// them.
fn crowds_in(faults: [Fault], policy: Policy, run: Run) -> List<List<Int>> {
  var crowds = List.filled_by(run.findings.size, index => List.filled(1, Int(index)))
  for fault in faults {
    rivals =
      crowds.filter(crowd => crowd.any(index => fault.fits(policy, run.findings[index], run.time)))
    crowds.retain(crowd => not rivals.has(crowd))
    if not rivals.is_empty() { crowds.push(rivals.flatten()) }
  }

  crowds
}

// The run has just one crowd's findings, so they're all of one kind.
fn expect_best_match(faults: [Fault], policy: Policy, run: Run, owners: [Int]) {
  chosen = judge(faults, policy, run, owners) else panic("a finding doesn't fit its defect")
  least = least_cost(faults, policy, run)
  in_reach =
    faults.count(fault => run.findings.any(finding => fault.fits(policy, finding, run.time)))
  expect chosen.0 == least.0 and chosen.1 == least.1
  if rules_of(policy, run.findings[0].kind).size_per_meter is none { expect chosen.3 == least.3 }
  if run.findings.size <= 2 and in_reach <= 2 { expect chosen == least }

  // In any crowd, no finding would fit better if it traded for another fault.
  for index, finding in run.findings {
    for other, fault in faults {
      if not fault.fits(policy, finding, run.time) { continue }

      var traded = copy owners
      if owners.find(other) is some(rival) { traded[rival] = owners[index] }
      traded[index] = other
      if judge(faults, policy, run, traded) is some(judged) { expect chosen <= judged }
    }
  }
}

fn model_findings(edit faults: List<Fault>, policy: Policy, run: Run, owners: [Int]) {
  expect Set.of(owners).size == owners.size
  for crowd in crowds_in(faults, policy, run) {
    part = Run { ..run, findings: crowd.map(index => run.findings[index]) }
    expect_best_match(faults, policy, part, crowd.map(index => owners[index]))
  }

  for index, finding in run.findings {
    if owners[index] == faults.size {
      for other, fault in faults {
        expect owners.has(other) or not fault.fits(policy, finding, run.time)
      }

      tolerance = rules_of(policy, finding.kind).tolerance
      faults.push(Fault { kind: finding.kind, at: finding.at, tolerance })
    }

    edit fault = faults[owners[index]]
    expect fault.fits(policy, finding, run.time)
    has_returned = fault.has_returned or fault.repaired is not none
    if fault.cleared is not none {
      fault = Fault { ..fault, sizes: [], cleared: none, scores: [], deadlines: [], brace: none }
    }

    fault.has_returned = has_returned
    fault.repaired = none
    fault.sizes.push(finding.size)
  }
}

fn model_clearing(edit faults: List<Fault>, policy: Policy, run: Run) {
  skipped = meters_of(policy.line)
    .filter(meter => run.covered.all(part => meter < part.from or meter > part.to))
  for edit fault in faults {
    repaired = fault.repaired else continue
    if fault.cleared is not none or repaired >= run.time { continue }
    if not run.measures.any(kind => kind == fault.kind) { continue }
    if skipped.any(meter => fault.is_near(meter)) { continue }
    if not run.findings.any(finding => fault.fits(policy, finding, run.time)) {
      fault.cleared = run.time
    }
  }
}

fn model_grading(edit faults: List<Fault>, policy: Policy, time: Moment) {
  standing = faults.filter(fault => fault.cleared is none).map(fault => fault.at)
  within = policy.cluster.within
  cluster_starts = standing.filter(
    start => standing.count(at => start <= at <= start + within) >= policy.cluster.count
  )
  for edit fault in faults {
    if fault.cleared is not none { continue }

    latest = fault.sizes[fault.sizes.size - 1]
    rules = rules_of(policy, fault.kind)
    var grade = 0
    for rank, each in policy.grades {
      if rules.bands.get(each.name) is some(least) and least <= latest { grade = rank }
    }

    if cluster_starts.any(start => start <= fault.at <= start + within) { grade += 1 }
    if fault.sizes.any(size => size + rules.growth <= latest) { grade += 1 }
    if fault.has_returned { grade += 1 }

    fault.scores.push(grade)
    grade = min(grade, policy.grades.size - 1)
    fault.deadlines.push(time + 24h * policy.grades[grade].repair_days)
  }
}

// `before` has the faults as they were when the run began.
fn model_failures(
  edit faults: List<Fault>,
  before: [Fault],
  policy: Policy,
  run: Run,
  owners: [Int],
) {
  for index, was in before {
    if not was.is_braced(policy, run.time) { continue }

    edit fault = faults[index]
    is_raised = fault.top_score() > was.top_score()
    edit brace = fault.brace else panic("it was braced")
    is_worse = owners.find(index) is some(found)
      and (was.repaired is not none
        or run.findings[found].size >= brace.size + rules_of(policy, was.kind).growth)
    if is_raised or is_worse {
      brace.has_failed = true
      fault.clamp_entries.push(Entry { time: run.time, record: run.id, event: :clamp_failed })
    }
  }
}

// Widens the repair a meter at a time, until it meets a fault. If that takes in one at each end at
// once, it picks neither. Returns their indexes, or the warning's words for why there are none.
fn model_pick(faults: [Fault], policy: Policy, repair: Repair) -> (List<Int>, Text?) {
  standing = faults.filter(fault => fault.may_need(repair)).map(fault => fault.at)
  for slack in 0..=rules_of(policy, repair.kind).tolerance {
    (from, to) = (repair.stretch.from - slack, repair.stretch.to + slack)
    if not standing.any(at => from <= at <= to) { continue }
    if slack > 0 and standing.has(from) and standing.has(to) {
      tie = "the {repair.kind} at {from} m is as near as the one at {to} m"
      return ([], "{tie}, so it counts for neither")
    }

    var picked = List<Int>()
    for index, fault in faults {
      if fault.may_need(repair) and from <= fault.at <= to { picked.push(index) }
    }

    return (picked, none)
  }

  ([], none)
}

fn model_repair(edit faults: List<Fault>, policy: Policy, repair: Repair) {
  for index in model_pick(faults, policy, repair).0 {
    edit fault = faults[index]
    if fault.is_braced(policy, repair.time) and edit fault.brace is some(brace) {
      brace.is_kept = true
    }

    fault.repaired = repair.time
  }
}

// Returns its warnings, without the clamp's id.
fn model_clamp(edit faults: List<Fault>, policy: Policy, clamp: Clamp) -> List<Text> {
  Clamp { id, time, kind, at } = clamp
  (picked, tie) = model_pick(faults, policy, Repair { id, time, kind, stretch: span(at, at) })
  if picked.is_empty() { return [tie else "there was no {kind} to clamp at {at} m"] }

  var warnings = List<Text>()
  for index in picked {
    edit fault = faults[index]
    var reasons = List<Text>()
    if fault.repaired is not none { reasons.push("repaired") }
    if fault.deadline() < time { reasons.push("overdue") }
    if fault.clamp_speed(policy) is none { reasons.push(policy.grades[fault.grade(policy)].name) }
    if reasons.first() is some(reason) {
      warnings.push("the {kind} at {fault.at} m is {reason}, so the clamp doesn't count")
      continue
    }

    fault.brace = Brace { fitted: time, size: fault.sizes[fault.sizes.size - 1] }
    var until = time
    while fault.is_braced(policy, until + 24h) { until += 24h }  // Records are whole days apart.
    fault.clamp_entries.push(Entry { time, record: id, event: :clamped(until) })
  }

  warnings
}

fn expect_same_defects(register: Register, faults: [Fault]) {
  expect register.defects.size == faults.size
  for index, defect in register.defects {
    fault = faults[index]
    expect defect.grade(register.policy) == fault.grade(register.policy)
      and fault.deadlines.min() == defect.due
    expect defect.history.filter(is_about_a_clamp) == fault.clamp_entries
    match defect.status {
      :open => expect fault.repaired is none and fault.cleared is none
      :repaired(time) => expect fault.repaired == time and fault.cleared is none
      :cleared(time) => expect fault.cleared == time
    }
  }
}

fn expect_same_restrictions(register: Register, faults: [Fault], now: Moment) {
  policy = register.policy
  var speeds = Map<Int, Int>()
  for restriction in restrictions.current(register, now) {
    var causes = Set<(Int, Bool)>()
    for meter in restriction.stretch.from..=restriction.stretch.to {
      speeds[meter] = restriction.speed
      for index, fault in faults {
        speed = fault.speed_at(policy, meter, now)
        if speed < policy.line_speed { causes.add((index, speed == restriction.speed)) }
      }
    }

    jobs = restriction.jobs.filter(job => job.role != :masks)
    expect jobs.map(job => (Int(job.defect), job.role == :governs)).sorted()
      == causes.keys().sorted()
  }

  for meter in meters_of(policy.line) {
    lowest = faults.map(fault => fault.speed_at(policy, meter, now)).min() else policy.line_speed
    expect (speeds.get(meter) else policy.line_speed) == lowest
  }
}

test "defects, grades, deadlines and speeds agree with the model" (seed: u64) {
  history = each_history(seed)
  policy = history.policy
  var register = Register(policy), faults = List<Fault>()
  for step in history.steps {
    warned = register.warnings.size
    apply(edit register, step)
    match step {
      :clamp(clamp) => expect register.warnings[warned..].map(warning => warning.text())
        == model_clamp(edit faults, policy, clamp).map(warning => "{clamp.id}: {warning}")
      :repair(repair) => model_repair(edit faults, policy, repair)
      :run(run) => {
        before = copy faults

        // Pairings can tie, so the model takes the register's and checks that no other is better.
        owners = owners_in(register, run)
        model_findings(edit faults, policy, run, owners)
        model_clearing(edit faults, policy, run)
        model_grading(edit faults, policy, run.time)
        model_failures(edit faults, before, policy, run, owners)
      }
    }

    expect_same_defects(register, faults)
    for wait in [0s, 1us, 48h] {
      expect_same_restrictions(register, faults, step.time() + wait)
    }
  }
}

type Offset = Int where 0 <= it <= 5
data Crack { offset: Offset, size: Reading, is_missed: Bool }
type Spot = List<Crack> where it.size <= 8

fn expect_no_change(policy: Policy, first: [Finding], second: [Finding]) {
  var register = Register(policy)
  register.record_run(run_on(1, first), today)
  register.record_run(run_on(2, second), today)
  expect register.defects.map(defect => defect.size) == first.map(finding => finding.size)
}

test "faults that haven't changed keep their sizes, where distance can't tell them apart" (
  spot: Spot,
) {
  seen = spot.filter(fault => not fault.is_missed)
  together = spot.map(fault => crack(1002, fault.size))
  apart = spot.map(fault => crack(1000 + fault.offset, fault.size))
  seen_apart = seen.map(fault => crack(1000 + fault.offset, fault.size))

  policy = policy_with(each(none, 1))
  expect_no_change(policy, together, seen_apart)
  expect_no_change(policy, apart, seen_apart)
  expect_no_change(policy, apart, together)
}

test "two faults of very different sizes keep them, wherever in tolerance they're reported" (
  first: (Offset, Offset),
  second: (Offset, Offset),
) {
  before = [crack(1000 + first.0, 1), crack(1000 + first.1, 6.001)]
  after = [crack(1000 + second.0, 1), crack(1000 + second.1, 6.001)]
  expect_no_change(policy_with(1), before, each(after[..], after[..1], after[1..]))
}

// Records a restriction's repairs, and returns a run that measures only what it asks for.
fn do_repairs(edit register: Register, restriction: restrictions.Restriction) -> Run {
  var run = Run { id: "check", time: day(101), measures: [], covered: [], findings: [] }
  for job in restriction.jobs {
    kind = register.defects[job.defect].kind
    for task in job.tasks {
      match task {
        :repair(at, _) => register.record_repair(
          Repair { id: "fix {job.defect}", time: day(100), kind, stretch: span(at, at) },
          today,
        )
        :measure(stretch) => {
          run.measures.push(kind)
          run.covered.push(stretch)
        }
      }
    }
  }

  run
}

fn limit_at(policy: Policy, defect: Defect, meter: Int) -> Speed? {
  reach = rules_of(policy, defect.kind).tolerance + policy.margin
  if (meter - defect.at).abs() <= reach { policy.grades[defect.grade(policy)].speed } else { none }
}

test "doing the work that's listed for a restriction lifts it" (seed: u64, reads_long: Bool) {
  history = each_history(seed)
  var before = Register(history.policy)
  for step in history.steps { apply(edit before, step) }

  for restriction in restrictions.current(before, history.steps[history.steps.size - 1].time()) {
    var quiet = copy before
    var run = do_repairs(edit quiet, restriction)
    var noisy = copy quiet

    quiet.record_run(run, today)
    expect not restrictions.current(quiet, run.time)
      .any(left => left.stretch.overlaps(restriction.stretch))

    // Its defects clear even if the run finds all the others, as far off as tolerance allows.
    var sources = List<Int>()
    for index, defect in noisy.defects {
      if defect.status is not :open { continue }

      sources.push(index)
      at = if reads_long { defect.window.to } else { defect.window.from }
      run.findings.push(Finding { kind: defect.kind, at, size: defect.size })
    }

    noisy.record_run(run, today)
    expect restriction.jobs.all(job => job.role == :masks or noisy.defects[job.defect].is_cleared())

    // And it's lifted, unless a finding fits a neighbor better, and raises that one's grade. The
    // register can't tell that from a neighbor that has really grown or returned.
    owners = owners_in(noisy, run)
    raised = owners.filter(owner => {
      is_mistaken = sources.find(owner) != owners.find(owner)
      is_mistaken
        and noisy.defects[owner].grade(history.policy) > before.defects[owner].grade(history.policy)
    })

    left = restrictions.current(noisy, run.time)
    for meter in meters_of(restriction.stretch) {
      limits = raised.filter_map(owner => limit_at(history.policy, noisy.defects[owner], meter))
      expect left.first_where(each => each.stretch.has(meter))?.speed
        == limits.filter(speed => speed < history.policy.line_speed).min()
    }
  }
}

test "the order in which records are filed doesn't matter" (seed: u64) {
  history = each_history(seed)
  var filed = Records {}
  for step in history.steps {
    match step {
      :run(run) => filed.runs.push(run)
      :clamp(clamp) => filed.clamps.push(clamp)
      :repair(repair) => filed.repairs.push(repair)
    }
  }

  expected = filed.replay(history.policy, today)
  var rng = random.new(seed)
  rng.shuffle(edit filed.runs)
  rng.shuffle(edit filed.clamps)
  rng.shuffle(edit filed.repairs)
  expect filed.replay(history.policy, today) == expected
}

// Returns all that's known of each defect, apart from its number and its findings' places in their
// runs.
fn unnumbered(register: Register) -> List<Text> {
  described = register.defects.map(defect => {
    history = defect.history.map(entry => {
      :found(_, at, size) = entry.event else return entry
      Entry { ..entry, event: :found(0, at, size) }
    })

    grade = defect.grade(register.policy)
    "{(defect.kind, defect.status, grade, defect.due, defect.assessment, history)}"
  })

  described.sorted()
}

test "the order of a run's findings only numbers the defects" (seed: u64) {
  history = if each(true, false) { each_tied_history(seed) } else { each_history(seed) }
  var rng = random.new(seed)
  var listed = Register(history.policy), shuffled = Register(history.policy)
  for step in history.steps {
    var other = copy step
    if edit other is :run(run) { rng.shuffle(edit run.findings) }
    apply(edit listed, step)
    apply(edit shuffled, other)

    expect restrictions.allowed_speeds(listed, step.time())
      == restrictions.allowed_speeds(shuffled, step.time())
  }

  expect unnumbered(listed) == unnumbered(shuffled)
  expect listed.warnings.map(warning => warning.text()).sorted()
    == shuffled.warnings.map(warning => warning.text()).sorted()
}

test "clamps change no match, grade, deadline or clearing, and no stretch's being restricted" (
  seed: u64,
) {
  history = each_history(seed)
  var clamped = Register(history.policy), plain = Register(history.policy)
  for step in history.steps {
    apply(edit clamped, step)
    if step is not :clamp(_) { apply(edit plain, step) }

    expect clamped.unmatched_repairs == plain.unmatched_repairs
    expect clamped.defects.size == plain.defects.size
    for index, defect in clamped.defects {
      other = plain.defects[index]
      expect defect.status == other.status and defect.peak_level == other.peak_level
      expect defect.due == other.due and defect.assessment == other.assessment
      expect defect.history.filter(entry => not is_about_a_clamp(entry)) == other.history
    }

    expect restricted_meters(clamped, step.time()) == restricted_meters(plain, step.time())
  }
}

fn restricted_meters(register: Register, now: Moment) -> List<Int> {
  restrictions.current(register, now).flat_map(restriction => meters_of(restriction.stretch))
}

// Drops the worse grades. Few defects of a history reach its own worst while they're clamped.
fn with_worst_grade(policy: Policy, rank: Size) -> Policy {
  grades = copy policy.grades[..rank + 1]
  var kinds = copy policy.kinds
  for _, edit kind in kinds {
    kind.bands.retain((name, _) => grades.any(grade => grade.name == name))
    edit rule = kind.clamp else continue
    rule.speeds.retain((name, _) => grades.any(grade => grade.name == name))
  }

  Policy { ..policy, grades, kinds }
}

// Adds a grade beyond the worst for each escalation, with the worst's speeds and days.
fn with_room_to_rise(policy: Policy) -> Policy {
  worst = policy.grades[policy.grades.size - 1]
  beyond = List.filled_by(3, step => Grade { ..worst, name: "{worst.name} + {step + 1}" })
  var kinds = copy policy.kinds
  for _, edit kind in kinds {
    edit rule = kind.clamp else continue
    speed = rule.speeds.get(worst.name) else continue
    for grade in beyond { rule.speeds[grade.name] = speed }
  }

  Policy { ..policy, grades: policy.grades + beyond, kinds }
}

test "a clamp fails for the same causes at the worst grade as at any other" (seed: u64) {
  history = each_history(seed)
  for rank in 0..history.policy.grades.size {
    policy = with_worst_grade(history.policy, rank)
    var capped = Register(policy), roomy = Register(with_room_to_rise(policy))
    for step in history.steps {
      apply(edit capped, step)
      apply(edit roomy, step)

      expect capped.defects.map(defect => defect.history.filter(is_about_a_clamp))
        == roomy.defects.map(defect => defect.history.filter(is_about_a_clamp))
      expect restrictions.allowed_speeds(capped, step.time())
        == restrictions.allowed_speeds(roomy, step.time())
    }
  }
}
