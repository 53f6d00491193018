// Values that the library's tests share.
import json
import ./policy { Policy, Reading, SizePerMeter }
import ./records { Clamp, Finding, Repair, Run }
import ./stretch { Meter, Stretch }

pub const policy_json: Str = embed "../../example/policy.json"

pub fn sample_policy() -> Policy { json.decode_strict<Policy>(policy_json) }

// The sample policy, with this size per meter for its cracks.
pub fn policy_with(size_per_meter: SizePerMeter?) -> Policy {
  policy = sample_policy()
  var kinds = copy policy.kinds
  if edit kinds.get("crack") is some(kind) { kind.size_per_meter = size_per_meter }
  Policy { ..policy, kinds }
}

pub fn without_clamps() -> Policy {
  policy = sample_policy()
  var kinds = copy policy.kinds
  for _, edit kind in kinds { kind.clamp = none }
  Policy { ..policy, kinds }
}

pub fn span(from: Meter, to: Meter) -> Stretch { Stretch { from, to } }

pub fn day(number: Int) -> Moment { Moment.epoch() + 24h * number }

// A day in January 2027.
pub const today: Moment = day(20_827)

pub fn crack(at: Meter, size: Reading) -> Finding { Finding { kind: "crack", at, size } }
pub fn twist(at: Meter, size: Reading) -> Finding { Finding { kind: "twist", at, size } }

// A run that measures everything, along the whole line.
pub fn run_on(number: Int, findings: [Finding]) -> Run {
  Run {
    id: "R{number}",
    time: day(number),
    measures: ["crack", "twist"],
    covered: [span(0, 20_000)],
    findings,
  }
}

pub fn repair_on(number: Int, from: Meter, to: Meter) -> Repair {
  Repair { id: "W{number}", time: day(number), kind: "crack", stretch: span(from, to) }
}

pub fn clamp_on(number: Int, at: Meter) -> Clamp {
  Clamp { id: "C{number}", time: day(number), kind: "crack", at }
}
