// Keeps every defect of a line, and updates them as records arrive in order of time. It reads no
// clock, so each record comes with the caller's `now`.
//
// This file has the type, what's always true of it, and what the three sorts of record share. Each
// sort is recorded by its own part, in register/.
part register/runs, register/repairs, register/clamps, register/lineup, register/picking
part register/positions, proofs/register

import ./area { Area }
import ./clusters { is_in_cluster, neighbors }
import ./defect { Defect, Entry, entry_for, needs_no_regrading, readings_in }
import ./matching { Sighting, Target, shares_none }
import ./policy { ClusterRule, Name, Policy, Reading }
import ./records { Clamp, Finding, Repair, Run }
import ./refusal { Refusal, is_valid_clamp, is_valid_repair, is_valid_run }
import ./stretch { Distance, Meter, Stretch, is_covered }
import ./survey { Survey }
import ./warning { UnmatchedRepair, Warning }
import ./worksite { Miss, Worksite }

pub type Register {
  pub readonly policy: Policy,
  // In the order that they were first found. None is ever removed, so an index names a defect.
  pub readonly defects: List<Defect> = [],
  // The repairs that counted for no defect and the clamps that weren't fitted, in the order that
  // they took effect.
  pub readonly warnings: List<Warning> = [],
  // Just the repairs among those. Nothing here reads it, but README.md gives callers this field,
  // so that they can list the repairs to correct without taking the warnings apart.
  pub readonly unmatched_repairs: List<UnmatchedRepair> = [],
  by_position: List<Size> = [],  // The index of every defect, in order along the line.
  repaired: Set<Size> = Set(),   // The indexes of those that are waiting for a clean measurement.
  record_ids: Set<Text> = Set(),
  latest: Moment? = none,
}
  claim have_true_windows(@defects, @policy)
  claim is_in_position_order(@by_position, @defects)
  claim has_every_repaired(@repaired, @defects)
  // Each uncleared defect's band and escalations are the true ones.
  claim all_assessed(@defects, @policy)
  // None is graded below what those earn, or has longer than its grade allows from the last record.
  claim every defect in @defects {
    (defect.is_cleared() or defect.peak_level >= defect.assessment.earns_level())
      and @latest is some(time)
      and defect.is_due_in_time(@policy, time)
  }
  // No defect is graded below a size that's been found since it last cleared.
  claim all_answer_readings(@defects, @policy)
  // No clamp outlasts its defect's grade, or an open defect's deadline.
  claim have_sound_clamps(@defects, @policy)
  // No finding is in two histories, or twice in one.
  claim every entry: Entry {
    times_found(@defects, entry) <= if @record_ids.has(entry.record) { 1 } else { 0 }
  }

pub fn Register.new(take policy: Policy) -> Register { Register { policy } }

// Every record passes through here before it changes anything else.
fn Register.admit(edit self, record: Name, time: Moment, now: Moment) {
  // A mistyped year would hide findings if its record were skipped, or clear a defect if it
  // weren't.
  if time > now { fail Refusal { record, reason: :in_the_future } }
  if @record_ids.has(record) { fail Refusal { record, reason: :repeated_id } }
  if @latest is some(latest) and time < latest { fail Refusal { record, reason: :out_of_order } }

  @record_ids.add(record)
  @latest = time
}

pub spec fn Register.has_record(self, id: Str) -> Bool { @record_ids.has(id) }

pub spec fn Register.has_record_after(self, time: Moment) -> Bool {
  @latest is some(latest) and latest > time
}

// It has the records that `earlier` had, and this one, which is the latest.
pub spec fn Register.has_added(self, earlier: Register, id: Text, time: Moment) -> Bool {
  @latest == time and every other: Text {
    @has_record(other) == (other == id or earlier.has_record(other))
  }
}

spec fn have_true_windows(defects: [Defect], policy: Policy) -> Bool {
  every defect in defects { defect.has_true_window(policy) }
}

spec fn has_every_repaired(indexes: Set<Size>, defects: [Defect]) -> Bool {
  (every index in indexes { index < defects.size }) and every index, defect in defects {
    if defect.status is :repaired(_) { indexes.has(index) }
  }
}

spec fn uncleared_positions(defects: [Defect]) -> [Meter] {
  defects.filter(defect => defect.status is not :cleared(_)).map(defect => defect.at)
}

spec fn all_assessed(defects: [Defect], policy: Policy) -> Bool {
  every defect in defects {
    defect.is_cleared()
      or (defect.is_assessed(policy)
        and defect.assessment.is_clustered
          == is_in_cluster(defect.at, uncleared_positions(defects), policy.cluster))
  }
}

spec fn all_answer_readings(defects: [Defect], policy: Policy) -> Bool {
  every defect in defects {
    every size in readings_in(defect.history) { defect.answers(size, policy) }
  }
}

spec fn have_sound_clamps(defects: [Defect], policy: Policy) -> Bool {
  every defect in defects { defect.has_sound_clamp(policy) }
}

pub spec fn times_found(defects: [Defect], finding: Entry) -> Int {
  defects.sum(defect => defect.times_found(finding))
}

spec fn has_same_findings(defects: [Defect], earlier: [Defect]) -> Bool {
  every entry: Entry { times_found(defects, entry) == times_found(earlier, entry) }
}

// Every defect is still there with its history, and none that was uncleared has been eased.
spec fn all_continue(defects: [Defect], earlier: [Defect]) -> Bool {
  defects.size >= earlier.size and every index, was in earlier { defects[index].continues(was) }
}
