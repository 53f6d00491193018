// Tries the whole library on long, random histories of a short, crowded line, beside a slow model.
import json
import random
import ./policy { Policy, Reading }
import ./records { Finding, Repair, Run }
import ./register { Register }
import ./replay { Records }
import ./restrictions
import ./samples { day, span }

const last_meter = 59
const line_speed = 100
const margin = 2
const recurrence_days = 4

// For each grade.
const grade_speeds = [100, 80, 80, 40, 0]
const grade_days = [30, 12, 6, 2, 0]

fn tolerance_of(kind: Str) -> Int {
  if kind == "crack" { 2 } else { 3 }
}

fn band_of(kind: Str, size: Reading) -> Int {
  if kind == "twist" {
    return if size >= 6 { 2 } else { 0 }
  }

  if size >= 7 { 3 } else if size >= 4 { 1 } else { 0 }
}

const short_line_json = `
  {
    "line": {"from": 0, "to": 59}, "line_speed": 100, "margin": 2, "recurrence_days": 4,
    "cluster": {"count": 3, "within": 6},
    "grades": [
      {"name": "a", "repair_days": 30},
      {"name": "b", "speed": 80, "repair_days": 12},
      {"name": "c", "speed": 80, "repair_days": 6},
      {"name": "d", "speed": 40, "repair_days": 2},
      {"name": "e", "speed": 0, "repair_days": 0}
    ],
    "kinds": {
      "crack": {"tolerance": 2, "bands": {"b": 4, "d": 7}, "growth": 3},
      "twist": {"tolerance": 3, "bands": {"c": 6}, "growth": 3}
    }
  }
  `

fn short_line() -> Policy { json.decode_strict<Policy>(short_line_json) }

type Step = run(Run) | repair(Repair)

fn random_steps(seed: u64) -> List<Step> {
  var rng = random.new(seed), steps = List<Step>(), today = 0
  for number in 0..30 {
    today += rng.below(2)
    from = rng.below(last_meter + 1)
    to = min(from + rng.below(2) * rng.below(30), last_meter)
    if rng.below(2) == 0 {
      kind = random_kind(edit rng)
      steps.push(:repair(Repair {
        id: "W{number}",
        time: day(today),
        kind,
        stretch: span(from, to),
      }))

      continue
    }

    var run = Run { id: "R{number}", time: day(today), measures: [], covered: [], findings: [] }
    run.covered = [span(to + rng.below(2), 70), span(-5, from - 1)]
    for _ in 0..2 { run.measures.push(random_kind(edit rng)) }
    for _ in 0..rng.below(4) {
      kind = random_kind(edit rng)
      run.findings.push(Finding {
        kind,
        at: rng.below(last_meter + 1),
        size: Reading.units(1000 * rng.below(8)),
      })
    }

    steps.push(:run(run))
  }

  steps
}

fn random_kind(edit rng: random.Rng) -> Text {
  if rng.below(3) == 0 { "twist" } else { "crack" }
}

fn apply(edit register: Register, step: Step) {
  match step {
    :run(run) => register.record_run(run)
    :repair(repair) => register.record_repair(repair)
  }
}

data Fault {
  kind: Text,
  at: Int,
  sizes: List<Reading> = [],
  repaired: Moment? = none,
  cleared: Moment? = none,
  has_returned: Bool = false,
  grades: List<Int> = [],  // Every grade that it's earned since it last cleared.
  deadlines: List<Moment> = [],
}

fn Fault.is_near(self, meter: Int, extra: Int = 0) -> Bool {
  (meter - @at).abs() <= tolerance_of(@kind) + extra
}

fn Fault.fits(self, finding: Finding, time: Moment) -> Bool {
  is_forgotten = @cleared is some(since) and time - since > 24h * recurrence_days
  finding.kind == @kind and @is_near(finding.at) and not is_forgotten
}

fn Fault.grade(self) -> Int { @grades.max() else panic("the run that found it graded it") }

fn Fault.speed_at(self, meter: Int) -> Int {
  if @cleared is none and @is_near(meter, margin) { grade_speeds[@grade()] } else { line_speed }
}

// Pairings can tie, so the model takes the register's and checks that it's a fair one. That it's
// the best one is tested in matching.tests.
fn owners_in(register: Register, run: Run) -> List<Int> {
  var owners = List.filled(run.findings.size, List<Int>())
  for owner, defect in register.defects {
    for entry in defect.history {
      if entry.record == run.id and entry.event is :found(index, _, _) { owners[index].push(owner) }
    }
  }

  expect owners.all(each => each.size == 1)
  owners.flatten()
}

fn model_findings(edit faults: List<Fault>, run: Run, owners: [Int]) {
  expect Set.of(owners).size == owners.size
  for index, finding in run.findings {
    if owners[index] == faults.size {
      for other, fault in faults {
        expect owners.has(other) or not fault.fits(finding, run.time)
      }

      faults.push(Fault { kind: finding.kind, at: finding.at })
    }

    edit fault = faults[owners[index]]
    expect fault.fits(finding, run.time)
    has_returned = fault.has_returned or fault.repaired is not none
    if fault.cleared is not none { fault = Fault { kind: fault.kind, at: fault.at } }
    fault.has_returned = has_returned
    fault.repaired = none
    fault.sizes.push(finding.size)
  }
}

fn model_clearing(edit faults: List<Fault>, run: Run) {
  skipped = List
    .filled_by(last_meter + 1, meter => meter)
    .filter(meter => run.covered.all(part => meter < part.from or meter > part.to))
  for edit fault in faults {
    repaired = fault.repaired else continue
    if fault.cleared is not none or repaired >= run.time { continue }
    if not run.measures.any(kind => kind == fault.kind) { continue }
    if skipped.any(meter => fault.is_near(meter)) { continue }
    if not run.findings.any(finding => fault.fits(finding, run.time)) { fault.cleared = run.time }
  }
}

fn model_grading(edit faults: List<Fault>, time: Moment) {
  standing = faults.filter(fault => fault.cleared is none).map(fault => fault.at)
  cluster_starts = standing.filter(start => standing.count(at => start <= at <= start + 6) >= 3)
  for edit fault in faults {
    if fault.cleared is not none { continue }

    latest = fault.sizes[fault.sizes.size - 1]
    var grade = band_of(fault.kind, latest)
    if cluster_starts.any(start => start <= fault.at <= start + 6) { grade += 1 }
    if fault.sizes.any(size => size + 3 <= latest) { grade += 1 }
    if fault.has_returned { grade += 1 }

    grade = min(grade, 4)
    fault.grades.push(grade)
    fault.deadlines.push(time + 24h * grade_days[grade])
  }
}

// Widens the repair a meter at a time, until it has something to mend.
fn model_repair(edit faults: List<Fault>, repair: Repair) {
  for slack in 0..=tolerance_of(repair.kind) {
    var is_used = false
    for edit fault in faults {
      is_inside = repair.stretch.from - slack <= fault.at <= repair.stretch.to + slack
      if is_inside and fault.kind == repair.kind and fault.cleared is none {
        fault.repaired = repair.time
        is_used = true
      }
    }

    if is_used { return }
  }
}

fn expect_same_defects(register: Register, faults: [Fault]) {
  expect register.defects.size == faults.size
  for index, defect in register.defects {
    fault = faults[index]
    expect defect.grade == fault.grade() and fault.deadlines.min() == defect.due
    match defect.status {
      :open => expect fault.repaired is none and fault.cleared is none
      :repaired(time) => expect fault.repaired == time and fault.cleared is none
      :cleared(time) => expect fault.cleared == time
    }
  }
}

fn expect_same_restrictions(register: Register, faults: [Fault]) {
  var speeds = List<Int>.filled(last_meter + 1, line_speed)
  for restriction in restrictions.current(register) {
    var causes = Set<(Int, Bool)>()
    for meter in restriction.stretch.from..=restriction.stretch.to {
      speeds[meter] = restriction.speed
      for index, fault in faults {
        speed = fault.speed_at(meter)
        if speed < line_speed { causes.add((index, speed == restriction.speed)) }
      }
    }

    jobs = restriction.jobs.filter(job => job.role != :masks)
    expect jobs.map(job => (Int(job.defect), job.role == :governs)).sorted()
      == causes.keys().sorted()
  }

  for meter, speed in speeds {
    expect speed == (faults.map(fault => fault.speed_at(meter)).min() else line_speed)
  }
}

test "defects, grades, deadlines and speeds agree with the model" (seed: u64) {
  var register = Register(short_line()), faults = List<Fault>()
  for step in random_steps(seed) {
    apply(edit register, step)
    match step {
      :repair(repair) => model_repair(edit faults, repair)
      :run(run) => {
        model_findings(edit faults, run, owners_in(register, run))
        model_clearing(edit faults, run)
        model_grading(edit faults, run.time)
      }
    }

    expect_same_defects(register, faults)
    expect_same_restrictions(register, faults)
  }
}

// Records a restriction's repairs, and returns a run that measures only what it asks for.
fn do_repairs(edit register: Register, restriction: restrictions.Restriction) -> Run {
  var run = Run { id: "check", time: day(101), measures: [], covered: [], findings: [] }
  for job in restriction.jobs {
    kind = register.defects[job.defect].kind
    for task in job.tasks {
      match task {
        :repair(at, _) => register.record_repair(Repair {
          id: "fix {job.defect}",
          time: day(100),
          kind,
          stretch: span(at, at),
        })
        :measure(stretch) => {
          run.measures.push(kind)
          run.covered.push(stretch)
        }
      }
    }
  }

  run
}

test "doing the work that's listed for a restriction lifts it" (seed: u64, reads_long: Bool) {
  var before = Register(short_line())
  for step in random_steps(seed) { apply(edit before, step) }

  for restriction in restrictions.current(before) {
    var quiet = copy before
    var run = do_repairs(edit quiet, restriction)
    var noisy = copy quiet

    quiet.record_run(run)
    expect not restrictions.current(quiet).any(left => left.stretch.overlaps(restriction.stretch))

    // Its defects clear even if the run finds all the others, as far off as tolerance allows.
    for defect in noisy.defects.filter(each => each.status is :open) {
      at = if reads_long { defect.window.to } else { defect.window.from }
      run.findings.push(Finding { kind: defect.kind, at, size: defect.size })
    }

    noisy.record_run(run)
    expect restriction.jobs.all(job => job.role == :masks or noisy.defects[job.defect].is_cleared())
  }
}

test "the order in which records are filed doesn't matter" (seed: u64) {
  var filed = Records {}
  for step in random_steps(seed) {
    match step {
      :run(run) => filed.runs.push(run)
      :repair(repair) => filed.repairs.push(repair)
    }
  }

  expected = filed.replay(short_line())
  var rng = random.new(seed)
  rng.shuffle(edit filed.runs)
  rng.shuffle(edit filed.repairs)
  expect filed.replay(short_line()) == expected
}
