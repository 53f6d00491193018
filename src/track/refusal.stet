// Why a record can't go in the register.
import ./policy { Name, Policy }
import ./records { Clamp, Repair, Run }
import ./stretch { Meter }
import ./worksite { Worksite }

pub data Refusal { record: Name, reason: Reason }

pub type Reason =
  | repeated_id
  | out_of_order
  | in_the_future
  | unknown_kind(Name)
  | off_the_line(Meter)

pub Refusal is Shown {
  fn text(self) -> Text {
    match @reason {
      :repeated_id => "{@record}: another record has the same id"
      :out_of_order => "{@record}: a later record is already in the register"
      :in_the_future => "{@record}: its time is in the future"
      :unknown_kind(kind) => "{@record}: the policy has no kind called {kind}"
      :off_the_line(at) => "{@record}: {at} m isn't on the line"
    }
  }
}

// The policy has all of the run's kinds, and its findings are on the line.
pub spec fn is_valid_run(policy: Policy, run: Run) -> Bool {
  (every kind in run.measures { policy.kinds.has(kind) }) and every finding in run.findings {
    policy.kinds.has(finding.kind) and policy.line.from <= finding.at <= policy.line.to
  }
}

pub spec fn is_valid_repair(policy: Policy, repair: Repair) -> Bool {
  policy.kinds.has(repair.kind)
    and policy.line.from <= repair.stretch.from
    and repair.stretch.to <= policy.line.to
}

pub spec fn is_valid_clamp(policy: Policy, clamp: Clamp) -> Bool {
  policy.kinds.has(clamp.kind) and policy.line.from <= clamp.at <= policy.line.to
}

// A finding outside the run's own covered stretches is accepted, since it's still a fault.
internal fn reason_against_run(policy: Policy, run: Run) -> Reason? {
  claim (result is none) == is_valid_run(policy, run)

  for kind in run.measures {
    if not policy.kinds.has(kind) { return :unknown_kind(kind) }
  }

  for finding in run.findings {
    if not policy.kinds.has(finding.kind) { return :unknown_kind(finding.kind) }
    if not policy.line.has(finding.at) { return :off_the_line(finding.at) }
  }

  none
}

internal fn reason_against_site(policy: Policy, site: Worksite) -> Reason? {
  claim (result is none)
    == (policy.kinds.has(site.kind)
      and policy.line.from <= site.stretch.from
      and site.stretch.to <= policy.line.to)

  if not policy.kinds.has(site.kind) { return :unknown_kind(site.kind) }
  for end in [site.stretch.from, site.stretch.to] {
    if not policy.line.has(end) { return :off_the_line(end) }
  }

  none
}
