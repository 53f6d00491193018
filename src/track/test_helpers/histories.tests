// Helpers that make random policies for a short line, and long, random histories that crowd it with
// faults. The tests that use them are beside what they test.
import json
import random { Rng }
import ../policy { ClampRule, ClusterRule, Grade, Kind, Policy, Reading, SizePerMeter, Speed }
import ../records { Clamp, Finding, Repair, Run }
import ../register { Register }
import ./samples { day, span }

pub type Step = run(Run) | clamp(Clamp) | repair(Repair)

pub fn Step.time(self) -> Moment {
  match self {
    :run(run) => run.time
    :clamp(clamp) => clamp.time
    :repair(repair) => repair.time
  }
}

pub data History { policy: Policy, steps: List<Step> }

pub fn apply(edit register: Register, step: Step) {
  match step {
    :run(run) => register.record_run(run, step.time())
    :clamp(clamp) => register.record_clamp(clamp, step.time())
    :repair(repair) => register.record_repair(repair, step.time())
  }
}

// A test runs once with a policy that's known to reach every grade, and once with a random one.
pub fn each_history(seed: u64) -> History {
  var rng = random.new(seed)
  policy = if each(true, false) {
    json.decode_strict<Policy>(fixed_policy)
  } else {
    random_policy(edit rng)
  }

  steps = random_steps(edit rng, policy)
  History { policy, steps }
}

// All of its records are on one or two meters, so that defects often tie in position and size.
pub fn each_tied_history(seed: u64) -> History {
  var rng = random.new(seed)
  policy = each_history(seed).policy
  line = span(policy.line.from, min(policy.line.from + rng.below(2), policy.line.to))
  History { policy, steps: random_steps(edit rng, Policy { ..policy, line }) }
}

const fixed_policy = `
  {
    "line": {"from": 0, "to": 59}, "line_speed": 100, "margin": 2, "recurrence_days": 4,
    "cluster": {"count": 3, "within": 6},
    "grades": [
      {"name": "a", "repair_days": 30},
      {"name": "b", "speed": 80, "repair_days": 12},
      {"name": "c", "speed": 80, "repair_days": 6},
      {"name": "d", "speed": 40, "repair_days": 2},
      {"name": "e", "speed": 0, "repair_days": 0}
    ],
    "kinds": {
      "crack": {
        "tolerance": 2, "bands": {"b": 4, "d": 7}, "growth": 3,
        "clamp": {"days": 3, "speeds": {"b": 90, "d": 60, "e": 20}}
      },
      "twist": {"tolerance": 3, "bands": {"c": 6}, "growth": 3}
    }
  }
  `

fn reading(whole: Int) -> Reading { Reading.units(1000 * whole) }

// The line may be a single meter, cross zero, or lie at either end of the range of positions.
fn random_policy(edit rng: Rng) -> Policy {
  far = 1_000_000_000_000_000_000 - 100
  from = [-far, -30, 1000, far][rng.below(4)]
  grades = random_grades(edit rng)
  line_speed = 20 * rng.between(3, 6)

  var kinds = Map<Text, Kind>()
  for name in ["crack", "twist", "dip"][..rng.between(1, 3)] {
    kinds[name] = random_kind(edit rng, grades, line_speed)
  }

  Policy {
    line: span(from, from + if rng.below(4) == 0 { rng.below(4) } else { rng.between(20, 59) }),
    line_speed,
    margin: rng.below(4),
    grades,
    kinds,
    cluster: ClusterRule { count: rng.between(2, 5), within: rng.below(8) },
    recurrence_days: rng.below(6),
  }
}

// The mildest grades may have no speed, or one that's above the line speed.
fn random_grades(edit rng: Rng) -> List<Grade> {
  unrestricted = rng.below(3)
  var grades = List<Grade>(), speed = 120, repair_days = 20
  for rank in 0..rng.between(1, 7) {
    speed = max(0, speed - 20 * rng.below(3))
    repair_days = max(0, repair_days - rng.below(8))
    grades.push(Grade {
      name: "grade {rank}",
      speed: if rank < unrestricted { none } else { speed },
      repair_days,
    })
  }

  grades
}

fn random_kind(edit rng: Rng, grades: [Grade], line_speed: Speed) -> Kind {
  var bands = List<(Text, Reading)>(), least = rng.below(3)
  for grade in grades {
    if rng.below(2) == 0 { continue }

    bands.push((grade.name, reading(least)))
    least += rng.between(1, 3)
  }

  rng.shuffle(edit bands)
  rates: List<SizePerMeter> = [0.001, 0.333, 1, 2, 50]
  Kind {
    tolerance: rng.below(5),
    bands: Map.of_pairs(bands),
    growth: reading(rng.between(1, 4)),
    size_per_meter: if rng.below(2) == 0 { none } else { rng.choice(rates) },
    clamp: if rng.below(4) == 0 { none } else { random_clamp_rule(edit rng, grades, line_speed) },
  }
}

// Most of the grades that have room for a clamp speed get one.
fn random_clamp_rule(edit rng: Rng, grades: [Grade], line_speed: Speed) -> ClampRule {
  var speeds = Map<Text, Speed>(), highest = line_speed - 1
  for grade in grades {
    own = grade.speed else continue
    if own < highest and rng.below(4) > 0 {
      highest = rng.between(max(own + 1, highest - 10), highest)
      speeds[grade.name] = highest
    } else {
      highest = min(highest, own)
    }
  }

  ClampRule { days: rng.between(1, 4), speeds }
}

fn random_steps(edit rng: Rng, policy: Policy) -> List<Step> {
  line = policy.line
  var steps = List<Step>(), reported = List<Finding>(), elapsed_days = 0
  for number in 0..30 {
    if rng.below(2) == 0 and rng.choice(reported.last_items(6)) is some(finding) {
      at = (finding.at + rng.below(2) * rng.between(-3, 3)).clamp(line.from, line.to)
      steps.push(:clamp(Clamp { id: "C{number}", time: day(elapsed_days), kind: finding.kind, at }))
    }

    elapsed_days += rng.below(2)
    from = rng.between(line.from, line.to)
    to = min(from + rng.below(2) * rng.below(30), line.to)
    if rng.below(2) == 0 {
      kind = random_name(edit rng, policy)
      steps.push(:repair(Repair {
        id: "W{number}",
        time: day(elapsed_days),
        kind,
        stretch: span(from, to),
      }))

      continue
    }

    var run = Run {
      id: "R{number}",
      time: day(elapsed_days),
      measures: [],
      covered: [],
      findings: [],
    }

    run.covered = [span(to + rng.below(2), line.to + 11), span(line.from - 5, from - 1)]
    for _ in 0..2 { run.measures.push(random_name(edit rng, policy)) }
    for _ in 0..rng.below(4) {
      kind = random_name(edit rng, policy)
      at = rng.between(line.from, line.to)
      run.findings.push(Finding { kind, at, size: reading(rng.below(8)) })
    }

    if rng.below(2) == 0 {
      run.findings.append(reported_again(edit rng, policy, reported))
    }

    rng.shuffle(edit run.findings)
    reported.extend(run.findings)
    steps.push(:run(run))
  }

  steps
}

// Reports some earlier findings again, as a train that reads long or short would. They may be out
// of tolerance, or there twice, so several findings compete for the same defects.
fn reported_again(edit rng: Rng, policy: Policy, reported: [Finding]) -> List<Finding> {
  center = rng.choice(reported) else return []
  nearby = reported.filter(finding => (finding.at - center.at).abs() <= 6)
  drift = rng.between(-3, 3)

  var findings = List<Finding>()
  for earlier in rng.sample(nearby, rng.between(1, min(nearby.size, 7))) {
    at = (earlier.at + drift + rng.between(-1, 1)).clamp(policy.line.from, policy.line.to)
    size = earlier.size + Reading.units([0, 0, 1, 999, 1000][rng.below(5)])
    findings.push(Finding { kind: earlier.kind, at, size })
  }

  findings
}

// The first kind is the likeliest, so that its defects are often close together.
fn random_name(edit rng: Rng, policy: Policy) -> Text {
  policy.kinds.keys()[min(rng.below(policy.kinds.size), rng.below(policy.kinds.size))]
}
