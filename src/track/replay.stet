// Builds a register from records that were filed in any order.
part proofs/replay

import json { Json }
import ./defect { Defect, Entry, entry_for }
import ./policy { Name, Policy }
import ./records { Clamp, Repair, Run }
import ./refusal { Refusal, is_valid_clamp, is_valid_repair, is_valid_run }
import ./register { Register, times_found }
import ./survey { measured_clean }

pub data Records { runs: List<Run> = [], repairs: List<Repair> = [], clamps: List<Clamp> = [] }

pub Records is Json

pub fn Records.append(edit self, take other: Records) {
  claim @runs == old @runs + (old other).runs and @repairs == old @repairs + (old other).repairs
  claim @clamps == old @clamps + (old other).clamps

  @runs.append(take other.runs)
  @repairs.append(take other.repairs)
  @clamps.append(take other.clamps)
}

pub spec fn Records.have_happened_by(self, time: Moment) -> Bool {
  @runs.all(run => run.time <= time)
    and @repairs.all(repair => repair.time <= time)
    and @clamps.all(clamp => clamp.time <= time)
}

// Returns the id of a record that's later than `time`, if there is one.
pub fn Records.find_after(self, time: Moment) -> Name? {
  claim (result is none) == @have_happened_by(time)

  if @runs.first_where(run => run.time > time) is some(run) { return run.id }
  if @repairs.first_where(repair => repair.time > time) is some(repair) { return repair.id }
  if @clamps.first_where(clamp => clamp.time > time) is some(clamp) { return clamp.id }
  none
}

pub fn Records.drop_after(edit self, time: Moment) {
  claim @runs == (old @runs).filter(run => run.time <= time)
  claim @repairs == (old @repairs).filter(repair => repair.time <= time)
  claim @clamps == (old @clamps).filter(clamp => clamp.time <= time)

  @runs.retain(run => run.time <= time)
  @repairs.retain(repair => repair.time <= time)
  @clamps.retain(clamp => clamp.time <= time)
}

type Record = run(read Run) | clamp(read Clamp) | repair(read Repair)

// At the same time a run is first, so that a clamp or a repair can be of what it found. A repair is
// last, since a repaired defect takes no clamp.
fn Record.order(self) -> (Moment, Int, Str) {
  match self {
    :run(run) => (run.time, 0, run.id)
    :clamp(clamp) => (clamp.time, 1, clamp.id)
    :repair(repair) => (repair.time, 2, repair.id)
  }
}

spec fn is_in_order(records: [Record]) -> Bool { records.sorted((a, b) => a.order() < b.order()) }

fn Records.in_order(self) -> List<Record> {
  claim is_permutation(result, @all_records())
  claim is_in_order(result)

  var records = @runs.map(run => Record.run(run))
    + @clamps.map(clamp => Record.clamp(clamp))
    + @repairs.map(repair => Record.repair(repair))
  records.sort_by(record => record.order())
  records
}

spec fn Records.all_records(self) -> [Record] {
  @runs.map(run => Record.run(run))
    + @clamps.map(clamp => Record.clamp(clamp))
    + @repairs.map(repair => Record.repair(repair))
}

spec fn Record.id(self) -> Str {
  match self {
    :run(run) => run.id
    :clamp(clamp) => clamp.id
    :repair(repair) => repair.id
  }
}

// Each record is valid, and has an id of its own.
pub spec fn Records.are_valid(self, policy: Policy) -> Bool {
  (every run in @runs { is_valid_run(policy, run) })
    and (every clamp in @clamps { is_valid_clamp(policy, clamp) })
    and (every repair in @repairs { is_valid_repair(policy, repair) })
    and @all_records().all_distinct(record => record.id())
}

// Each of the run's findings is in just one history, which is of its kind and within tolerance.
spec fn has_findings_of(defects: [Defect], run: Run) -> Bool {
  every index, finding in run.findings {
    times_found(defects, entry_for(run, index)) == 1 and any defect in defects {
      defect.could_be(finding) and defect.history.has(entry_for(run, index))
    }
  }
}

// One of the records is a repair at this time, of the defect's kind and within tolerance of it.
spec fn has_repair_of(records: [Record], defect: Defect, policy: Policy, time: Moment) -> Bool {
  any record in records {
    record is :repair(repair)
      and repair.time == time
      and repair.kind == defect.kind
      and policy.kinds.get(defect.kind) is some(kind)
      and repair.stretch.from - kind.tolerance <= defect.at <= repair.stretch.to + kind.tolerance
  }
}

// If it's repaired, the records have its repair. If it's cleared, they also have a later run that
// measured all of its window clean.
spec fn bear_out(records: [Record], defect: Defect, policy: Policy) -> Bool {
  match defect.status {
    :open => true
    :repaired(time) => has_repair_of(records, defect, policy, time)
    :cleared(time) => (any record in records {
      record is :run(run) and run.time == time and measured_clean(run, defect.kind, defect.window)
    })
      and any repaired: Moment {
        repaired < time and has_repair_of(records, defect, policy, repaired)
      }
  }
}

pub fn Records.replay(self, take policy: Policy, now: Moment) -> Register {
  claim never panics

  // Valid records are accepted in whatever order they were filed, unless one is in the future, and
  // none is left out.
  claim succeeds == (@are_valid(old policy) and @have_happened_by(now))
  claim if succeeds { identical(result.policy, old policy) }
  claim if succeeds {
    every id: Text {
      result.has_record(id)
        == (@runs.any(run => run.id == id)
          or @clamps.any(clamp => clamp.id == id)
          or @repairs.any(repair => repair.id == id))
    }
  }

  // Each finding that was filed belongs to exactly one defect, and the histories have no others.
  claim if succeeds {
    every run in @runs { has_findings_of(result.defects, run) }
  }

  claim if succeeds {
    every entry: Entry {
      times_found(result.defects, entry) == 0
        or @runs.any(run => entry.is_among(run, run.findings.size))
    }
  }

  // No defect is cleared without a repair, or by a run that skipped any of its window.
  claim if succeeds {
    every defect in result.defects { bear_out(@all_records(), defect, result.policy) }
  }

  // A wrong date puts its record out of place, so it's reported before any other fault.
  if @find_after(now) is some(record) { fail Refusal { record, reason: :in_the_future } }

  records = @in_order()
  prove every run in @runs { records.has(:run(run)) }
  prove every record in records {
    if record is :run(run) { @runs.has(run) }
  }

  prove @are_valid(policy)
    == (records.all(record => record.is_valid(policy))
      and records.all_distinct(record => record.id()))

  register_of(records, policy, now)
}

fn register_of(records: [Record], take policy: Policy, now: Moment) -> Register {
  proved require is_in_order(records), every record in records { record.time() <= now }
  claim succeeds
    == (records.all(record => record.is_valid(old policy))
      and records.all_distinct(record => record.id()))
  claim if succeeds { identical(result.policy, old policy) }
  claim if succeeds {
    every id: Text {
      result.has_record(id) == records.any(record => record.id() == id)
    }
  }

  claim if succeeds {
    every record in records {
      if record is :run(run) { has_findings_of(result.defects, run) }
    }
  }

  claim if succeeds {
    every entry: Entry {
      times_found(result.defects, entry) == 0 or records.any(record => record.has_finding(entry))
    }
  }

  claim if succeeds {
    every defect in result.defects { bear_out(records, defect, result.policy) }
  }

  var register = Register(policy)
  for done, record in records {
    // A defect is only repaired or cleared by the record that's being added.
    invariant every defect in register.defects { bear_out(records, defect, register.policy) }
    invariant every earlier in records[..done] {
      if earlier is :run(run) { has_findings_of(register.defects, run) }
    }

    invariant every id: Text {
      register.has_record(id) == records[..done].any(each => each.id() == id)
    }

    invariant every later in records[done..] { not register.has_record_after(later.time()) }

    match record {
      :run(run) => register.record_run(run, now)
      :clamp(clamp) => register.record_clamp(clamp, now)
      :repair(repair) => register.record_repair(repair, now)
    }
  }

  register
}

// The order in which records are filed doesn't matter.
pub proof fn filing_order_is_ignored(
  filed: Records,
  shuffled: Records,
  policy: Policy,
  now: Moment,
) {
  require is_permutation(filed.runs, shuffled.runs), is_permutation(filed.repairs, shuffled.repairs)
  require is_permutation(filed.clamps, shuffled.clamps)
  claim filed.are_valid(policy) == shuffled.are_valid(policy)
  claim filed.have_happened_by(now) == shuffled.have_happened_by(now)
  claim if filed.replay(policy, now) returns register {
    if shuffled.replay(policy, now) returns other { identical(register, other) }
  }

  prove is_permutation(filed.all_records(), shuffled.all_records())
  prove if filed.are_valid(policy) { identical(filed.in_order(), shuffled.in_order()) } by {
    has_one_order(
      filed.all_records(),
      shuffled.all_records(),
      filed.in_order(),
      shuffled.in_order(),
    )
  }
}
