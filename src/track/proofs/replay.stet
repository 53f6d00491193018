// What the helpers of `replay` claim, and the lemmas for its own claims.
part of replay

spec fn Record.is_valid(self, policy: Policy) -> Bool {
  match self {
    :run(run) => is_valid_run(policy, run)
    :clamp(clamp) => is_valid_clamp(policy, clamp)
    :repair(repair) => is_valid_repair(policy, repair)
  }
}

spec fn Record.has_finding(self, entry: Entry) -> Bool {
  self is :run(run) and entry.is_among(run, run.findings.size)
}

spec fn Record.time(self) -> Moment {
  match self {
    :run(run) => run.time
    :clamp(clamp) => clamp.time
    :repair(repair) => repair.time
  }
}

proof fn has_one_order(filed: [Record], shuffled: [Record], sorted: [Record], other: [Record]) {
  require is_permutation(filed, shuffled), filed.all_distinct(record => record.id())
  require is_permutation(sorted, filed), is_in_order(sorted)
  require is_permutation(other, shuffled), is_in_order(other)
  claim identical(sorted, other)

  permutation_distinct(other, filed, record => record.id())
  permutation_sorted(sorted, other, (a, b) => a.order() < b.order())
}
