// Helpers that make the policy, times and records of the hand-written tests.
import json
import ../policy { Policy, Reading, SizePerMeter }
import ../records { Clamp, Finding, Repair, Run }
import ../register { Register }
import ../stretch { Meter, Stretch }

pub const policy_json: Str = embed "../../../example/policy.json"

pub fn sample_policy() -> Policy { json.decode_strict<Policy>(policy_json) }

// The sample policy, with this size per meter for its cracks.
pub fn policy_with(size_per_meter: SizePerMeter?) -> Policy {
  policy = sample_policy()
  var kinds = copy policy.kinds
  if edit kinds.get("crack") is some(kind) { kind.size_per_meter = size_per_meter }
  Policy { ..policy, kinds }
}

pub fn without_clamps() -> Policy {
  policy = sample_policy()
  var kinds = copy policy.kinds
  for _, edit kind in kinds { kind.clamp = none }
  Policy { ..policy, kinds }
}

pub fn span(from: Meter, to: Meter) -> Stretch { Stretch { from, to } }

// Both count from the start of 2026, so day 0 is 1 January.
pub fn day(number: Int) -> Moment { Moment.epoch() + 24h * (20_454 + number) }
pub fn hour(number: Int) -> Moment { day(0) + 1h * number }

// A day in January 2027, which tests give the library as `now`.
pub const today: Moment = day(373)

pub fn crack(at: Meter, size: Reading) -> Finding { Finding { kind: "crack", at, size } }
pub fn twist(at: Meter, size: Reading) -> Finding { Finding { kind: "twist", at, size } }

// A run that measures everything, along the whole line. Here and below, the number makes the id,
// and is also the record's day unless it's given a time.
pub fn run_on(number: Int, findings: [Finding], time: Moment? = none) -> Run {
  Run {
    id: "R{number}",
    time: time else day(number),
    measures: ["crack", "twist"],
    covered: [span(0, 20_000)],
    findings,
  }
}

pub fn repair_on(number: Int, from: Meter, to: Meter, time: Moment? = none) -> Repair {
  Repair { id: "W{number}", time: time else day(number), kind: "crack", stretch: span(from, to) }
}

pub fn clamp_on(number: Int, at: Meter, time: Moment? = none) -> Clamp {
  Clamp { id: "C{number}", time: time else day(number), kind: "crack", at }
}

// A register with the sample policy and one run, on day 0.
pub fn after_run(findings: [Finding]) -> Register {
  var register = Register(sample_policy())
  register.record_run(run_on(0, findings), today)
  register
}
