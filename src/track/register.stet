// Keeps every defect of a line, and updates them as records arrive in order of time. It reads no
// clock, so each record comes with the caller's `now`.
part clamping, positions, proofs/register

import ./area { Area }
import ./clusters { is_in_cluster, neighbors }
import ./defect { Defect, Entry, entry_for, needs_no_regrading, readings_in }
import ./matching { Sighting, Target, shares_none }
import ./policy { ClusterRule, Name, Policy }
import ./records { Clamp, Finding, Repair, Run }
import ./refusal { Refusal, is_valid_clamp, is_valid_repair, is_valid_run }
import ./stretch { Distance, Meter, Stretch, is_covered }
import ./survey { Survey }
import ./unmatched { UnmatchedRepair }
import ./warning { Warning }

pub type Register {
  pub readonly policy: Policy,
  // In the order that they were first found. None is ever removed, so an index names a defect.
  pub readonly defects: List<Defect> = [],
  // The repairs that counted for no defect, in the order that they took effect.
  pub readonly unmatched_repairs: List<UnmatchedRepair> = [],
  // Those repairs and the clamps that weren't fitted, in the order that they took effect.
  pub readonly warnings: List<Warning> = [],
  by_position: List<Size> = [],  // The index of every defect, in order along the line.
  repaired: Set<Size> = Set(),   // The indexes of those that are waiting for a clean measurement.
  record_ids: Set<Text> = Set(),
  latest: Moment? = none,
}
  claim have_true_windows(@defects, @policy)
  claim is_in_position_order(@by_position, @defects)
  claim has_every_repaired(@repaired, @defects)
  // Each uncleared defect's band and escalations are the true ones.
  claim all_assessed(@defects, @policy)
  claim all_capped(@defects, @policy)
  // None is graded below what those earn, or has longer than its grade allows from the last record.
  claim every defect in @defects {
    (defect.is_cleared() or defect.uncapped_grade >= defect.assessment.earns_uncapped())
      and @latest is some(time)
      and defect.is_due_in_time(@policy, time)
  }
  // No defect is graded below a size that's been found since it last cleared.
  claim all_answer_readings(@defects, @policy)
  // No clamp outlasts its defect's grade, or an open defect's deadline.
  claim have_sound_clamps(@defects, @policy)
  // No finding is in two histories, or twice in one.
  claim every entry: Entry {
    times_found(@defects, entry) <= if @record_ids.has(entry.record) { 1 } else { 0 }
  }

pub fn Register.new(take policy: Policy) -> Register { Register { policy } }

pub spec fn Register.has_record(self, id: Str) -> Bool { @record_ids.has(id) }

pub spec fn Register.has_record_after(self, time: Moment) -> Bool {
  @latest is some(latest) and latest > time
}

// It has the records that `earlier` had, and this one, which is the latest.
pub spec fn Register.has_added(self, earlier: Register, id: Text, time: Moment) -> Bool {
  @latest == time and every other: Text {
    @has_record(other) == (other == id or earlier.has_record(other))
  }
}

spec fn have_true_windows(defects: [Defect], policy: Policy) -> Bool {
  every defect in defects { defect.has_true_window(policy) }
}

spec fn has_no_repeats(indexes: [Size]) -> Bool {
  every later in 0..indexes.size {
    every earlier in 0..later { indexes[earlier] != indexes[later] }
  }
}

spec fn has_every_repaired(indexes: Set<Size>, defects: [Defect]) -> Bool {
  (every index in indexes { index < defects.size }) and every index, defect in defects {
    if defect.status is :repaired(_) { indexes.has(index) }
  }
}

spec fn uncleared_positions(defects: [Defect]) -> [Meter] {
  defects.filter(defect => defect.status is not :cleared(_)).map(defect => defect.at)
}

spec fn all_assessed(defects: [Defect], policy: Policy) -> Bool {
  every defect in defects {
    defect.is_cleared()
      or (defect.is_assessed(policy)
        and defect.assessment.is_clustered
          == is_in_cluster(defect.at, uncleared_positions(defects), policy.cluster))
  }
}

spec fn all_capped(defects: [Defect], policy: Policy) -> Bool {
  every defect in defects { defect.is_capped(policy) }
}

spec fn all_answer_readings(defects: [Defect], policy: Policy) -> Bool {
  every defect in defects {
    every size in readings_in(defect.history) { defect.answers(size, policy) }
  }
}

// A defect that's new or has returned has just the grade and deadline that it earns. Any other
// that's uncleared keeps its old ones where they're stricter.
spec fn has_earned_grades(
  defects: [Defect],
  earlier: [Defect],
  policy: Policy,
  time: Moment,
) -> Bool {
  every index, defect in defects {
    earned = defect.assessment.earns(policy)
    if defect.is_cleared() {
      true
    } else if earlier.get(index) is some(was) and not was.is_cleared() {
      defect.is_raised_from(was, policy, time)
    } else {
      defect.grade == earned
        and defect.uncapped_grade == defect.assessment.earns_uncapped()
        and defect.due == policy.due_after(earned, time)
    }
  }
}

spec fn have_sound_clamps(defects: [Defect], policy: Policy) -> Bool {
  every defect in defects { defect.has_sound_clamp(policy) }
}

// Each defect has the clamp that it had, unless the run has ended that. A new one has none.
spec fn have_clamps_left(defects: [Defect], earlier: [Defect], policy: Policy) -> Bool {
  every index, defect in defects {
    if earlier.get(index) is some(was) {
      defect.has_clamp_left_from(was, policy)
    } else {
      defect.clamp is none
    }
  }
}

spec fn all_continue(defects: [Defect], earlier: [Defect]) -> Bool {
  defects.size >= earlier.size and every index, was in earlier { defects[index].continues(was) }
}

pub spec fn times_found(defects: [Defect], finding: Entry) -> Int {
  defects.sum(defect => defect.times_found(finding))
}

spec fn has_same_findings(defects: [Defect], earlier: [Defect]) -> Bool {
  every entry: Entry { times_found(defects, entry) == times_found(earlier, entry) }
}

// The histories have gained the run's first `count` findings once each, and no other has changed.
spec fn has_joined(defects: [Defect], earlier: [Defect], run: Run, count: Int) -> Bool {
  every entry: Entry {
    times_found(defects, entry)
      == times_found(earlier, entry) + if entry.is_among(run, count) { 1 } else { 0 }
  }
}

// No defect has gained more than one finding, and a new one has just one.
spec fn has_one_each(defects: [Defect], earlier: [Defect]) -> Bool {
  every index, defect in defects {
    if index < earlier.size {
      defect.finding_count() <= earlier[index].finding_count() + 1
    } else {
      defect.finding_count() == 1
    }
  }
}

// No uncleared defect has lost a reading, or gained any but its latest.
spec fn keeps_readings(defects: [Defect], earlier: [Defect]) -> Bool {
  every index, defect in defects {
    readings = readings_in(defect.history)
    if earlier.get(index) is some(was) {
      defect.is_cleared()
        or readings == readings_in(was.history)
        or readings == readings_in(was.history) + [defect.size]
    } else {
      readings == [defect.size]
    }
  }
}

spec fn is_open_in(defects: [Defect], run: Run, index: Size) -> Bool {
  any defect in defects { defect.is_open_with(run, index) }
}

// The defect is in the repair's stretch. Or it's within tolerance, and nearer than any on another
// meter that the repair could be of.
spec fn counts_for(repair: Repair, defect: Defect, defects: [Defect], tolerance: Distance) -> Bool {
  defect.is_in_reach_of(repair, tolerance)
    and (repair.stretch.has(defect.at) or every other in defects {
      if other.is_in_reach_of(repair, tolerance) and other.at != defect.at {
        repair.stretch.distance_to(defect.at) < repair.stretch.distance_to(other.at)
      }
    })
}

spec fn counts_for_any(repair: Repair, defects: [Defect], tolerance: Distance) -> Bool {
  any defect in defects { counts_for(repair, defect, defects, tolerance) }
}

// The reason is true of the defects that the repair could be of.
spec fn is_true_reason(
  reason: unmatched.Reason,
  repair: Repair,
  defects: [Defect],
  tolerance: Distance,
) -> Bool {
  match reason {
    :nothing_in_reach => not defects.any(defect => defect.is_in_reach_of(repair, tolerance))
    :midway(lower, higher) => repair.stretch.from - lower == higher - repair.stretch.to > 0
      and defects.any(defect => defect.is_in_reach_of(repair, tolerance) and defect.at == lower)
      and defects.any(defect => defect.is_in_reach_of(repair, tolerance) and defect.at == higher)
      and every defect in defects {
        if lower < defect.at < higher { not defect.is_in_reach_of(repair, tolerance) }
      }
  }
}

// The defects that the repair counts for are repaired, and the others are just as they were.
spec fn has_mended(
  defects: [Defect],
  earlier: [Defect],
  repair: Repair,
  tolerance: Distance,
) -> Bool {
  defects.size == earlier.size and every index, was in earlier {
    if counts_for(repair, was, earlier, tolerance) {
      defects[index].is_mended(was, repair)
    } else {
      defects[index] == was
    }
  }
}

pub fn Register.record_run(edit self, run: Run, now: Moment) {
  claim never panics

  // A valid run is accepted, unless it's in the future, its id is taken or a later record is
  // already in.
  claim succeeds
    == (is_valid_run(@policy, run)
      and run.time <= now
      and not (old self).has_record(run.id)
      and not (old self).has_record_after(run.time))
  claim if succeeds { @has_added(old self, run.id, run.time) }
  claim if fails { identical(self, old self) }
  claim all_continue(@defects, old @defects)

  // Each finding belongs to exactly one defect.
  claim if succeeds {
    has_joined(@defects, old @defects, run, run.findings.size)
      and every index in 0..run.findings.size { times_found(@defects, entry_for(run, index)) == 1 }
  }

  // Two findings of one run are never the same defect.
  claim has_one_each(@defects, old @defects)

  // Each defect gets just the grade and deadline that it earns, and keeps the readings that those
  // rest on.
  claim if succeeds { has_earned_grades(@defects, old @defects, @policy, run.time) }
  claim keeps_readings(@defects, old @defects)

  // A clamp ends just when its defect clears, grows enough or is found after its repair, or would
  // be raised if the grades went on past the worst.
  claim if succeeds { have_clamps_left(@defects, old @defects, @policy) }

  // Nothing that the run found is left looking repaired or cleared.
  claim if succeeds {
    every index in 0..run.findings.size { is_open_in(@defects, run, index) }
  }

  // A defect clears just when it was repaired earlier, and this run measured all of it clean.
  claim if succeeds {
    every index, was in old @defects {
      was.is_cleared() or @defects[index].is_cleared() == was.is_cleared_by(run)
    }
  }

  // A run reopens only a defect that it may have found, and never marks one as repaired.
  claim every index, was in old @defects {
    @defects[index].status == was.status
      or (@defects[index].status is :open and run.findings.any(finding => was.could_be(finding)))
      or (was.is_cleared_by(run) and @defects[index].status == :cleared(run.time))
  }

  // A run that skipped a stretch never clears a defect there.
  claim every index, was in old @defects {
    every meter in was.window.from..=was.window.to {
      if not was.is_cleared() and not is_covered(meter, run.covered) {
        not @defects[index].is_cleared()
      }
    }
  }

  claim every index in (old @defects).size..@defects.size { @defects[index].status is :open }

  if refusal.reason_against_run(@policy, run) is some(reason) {
    fail Refusal { record: run.id, reason }
  }

  @admit(run.id, run.time, now)
  found = join_findings(edit @defects, @by_position, @policy, run)
  index_new_defects(edit @by_position, @defects)
  cleared = clear_repaired(edit @defects, edit @repaired, run)
  prove all_continue(@defects, old @defects)  // The proof is slow without this.
  changed = found + cleared
  changes = changed.map(index => @defects[index].at)
  proof the_rest_are_settled(changed, changes, @defects, old @defects, @policy)
  spec ungraded = @defects
  regrade(edit @defects, @by_position, changes, @policy, run)
  proof grading_settles_clamps(@defects, ungraded, old @defects, @policy, run.time)
  prove every defect in @defects {
    defect.is_cleared()
      or @policy.due_after(defect.assessment.earns(@policy), run.time)
        <= @policy.due_after(0, run.time)
  }

  proof grades_answer_readings(@defects, old @defects, @policy, run.time)
}

// A repair counts for each defect of its kind in its stretch. If there's none, it counts for the
// nearest within tolerance, since a crew's position differs from a train's. If those are on both of
// its sides it counts for neither, since the crew may have mended just one.
pub fn Register.record_repair(edit self, repair: Repair, now: Moment) {
  claim never panics

  // A valid repair is accepted, unless it's in the future, its id is taken or a later record is
  // already in.
  claim succeeds
    == (is_valid_repair(@policy, repair)
      and repair.time <= now
      and not (old self).has_record(repair.id)
      and not (old self).has_record_after(repair.time))
  claim if succeeds { @has_added(old self, repair.id, repair.time) }
  claim if fails { identical(self, old self) }
  claim all_continue(@defects, old @defects) and @defects.size == (old @defects).size
  claim has_same_findings(@defects, old @defects)
  claim every index, was in old @defects { @defects[index].is_graded_as(was) }

  // A repair alone clears nothing, and only touches defects of its kind that are within tolerance.
  claim every index, was in old @defects {
    @defects[index].status == was.status
      or (@policy.kinds.get(repair.kind) is some(kind)
        and was.is_in_reach_of(repair, kind.tolerance)
        and @defects[index].status == :repaired(repair.time))
  }

  // It counts for every uncleared defect of its kind in its stretch.
  claim every index, was in old @defects {
    if succeeds
        and was.kind == repair.kind
        and not was.is_cleared()
        and repair.stretch.has(was.at) {
      @defects[index].status == :repaired(repair.time)
    }
  }

  // One repair never signs off two places, unless the crew worked on both.
  claim every one, was in old @defects {
    every other, neighbor in old @defects {
      if @defects[one] != was and @defects[other] != neighbor and was.at != neighbor.at {
        repair.stretch.has(was.at) and repair.stretch.has(neighbor.at)
      }
    }
  }

  // It counts for just the nearest defects in its reach, or else is listed with the reason.
  claim if succeeds {
    @policy.kinds.get(repair.kind) is some(kind)
      and has_mended(@defects, old @defects, repair, kind.tolerance)
      and if counts_for_any(repair, old @defects, kind.tolerance) {
        @unmatched_repairs == old @unmatched_repairs and @warnings == old @warnings
      } else {
        @unmatched_repairs.last() is some(listed)
          and @unmatched_repairs == old @unmatched_repairs + [listed]
          and @warnings == old @warnings + [Warning.unmatched_repair(listed)]
          and listed.repair == repair
          and is_true_reason(listed.reason, repair, old @defects, kind.tolerance)
      }
  }

  if refusal.reason_against_repair(@policy, repair) is some(reason) {
    fail Refusal { record: repair.id, reason }
  }

  @admit(repair.id, repair.time, now)
  tolerance = @policy.kind(repair.kind).tolerance
  if mend_nearest(edit @defects, edit @repaired, @by_position, repair, tolerance) is some(reason) {
    listed = UnmatchedRepair { repair, reason }
    @unmatched_repairs.push(listed)
    @warnings.push(:unmatched_repair(listed))
  }

  proof same_uncleared_positions(@defects, old @defects)
  proof mending_keeps_clamps_sound(@defects, old @defects, repair, tolerance, @policy)
}

fn Register.admit(edit self, record: Name, time: Moment, now: Moment) {
  // A mistyped year would hide findings if its record were skipped, or clear a defect if it
  // weren't.
  if time > now { fail Refusal { record, reason: :in_the_future } }
  if @record_ids.has(record) { fail Refusal { record, reason: :repeated_id } }
  if @latest is some(latest) and time < latest { fail Refusal { record, reason: :out_of_order } }

  @record_ids.add(record)
  @latest = time
}

// Adds each finding to the defect that it matches, or to a new one, and returns their indexes.
fn join_findings(
  edit defects: List<Defect>,
  by_position: [Size],
  policy: Policy,
  run: Run,
) -> List<Size> {
  proved require is_valid_run(policy, run), have_true_windows(defects, policy)
  proved require is_in_position_order(by_position, defects)
  claim never panics
  claim differ_only_at(result, defects, old defects)
  claim has_joined(defects, old defects, run, run.findings.size)
  claim has_one_each(defects, old defects)
  claim keeps_readings(defects, old defects)
  claim has_starting_grades(defects, old defects, policy, run.time)
  claim keeps_clamps(defects, old defects)
  claim every index in 0..run.findings.size { is_open_in(defects, run, index) }
  claim all_continue(defects, old defects)
  claim every index, was in old defects {
    defects[index].status == was.status
      or (defects[index].status is :open and run.findings.any(finding => was.could_be(finding)))
  }

  claim every index in (old defects).size..defects.size {
    defects[index].status is :open and defects[index].has_true_window(policy)
  }

  owners = match_findings(defects, by_position, policy, run)
  var found = List<Size>()
  for index, owner in owners {
    invariant differ_only_at(found, defects, old defects)
    invariant has_one_each(defects, old defects)
    invariant keeps_readings(defects, old defects)
    invariant has_starting_grades(defects, old defects, policy, run.time)
    invariant keeps_clamps(defects, old defects)
    invariant every later in index..owners.size {
      if owners[later] is some(known) { defects[known] == (old defects)[known] }
    }

    invariant all_continue(defects, old defects)  // The proof is slow without this.
    invariant has_joined(defects, old defects, run, index)
    invariant defects.size >= (old defects).size
    invariant every done in 0..index {
      if owners[done] is some(known) {
        defects[known].is_open_with(run, done)
      } else {
        any new in (old defects).size..defects.size { defects[new].is_open_with(run, done) }
      }
    }

    found.push(owner else defects.size)
    if owner is some(known) {
      defects[known].add_finding(policy, run, index)
    } else {
      defects.push(Defect(policy, run, index))
    }
  }

  found
}

// Returns the index of each finding's defect, or none if it's new.
fn match_findings(defects: [Defect], by_position: [Size], policy: Policy, run: Run) -> List<Size?> {
  proved require is_valid_run(policy, run), have_true_windows(defects, policy)
  proved require is_in_position_order(by_position, defects)
  claim never panics
  claim result.size == run.findings.size
  claim shares_none(result)
  claim every index, owner in result {
    if owner is some(known) {
      known < defects.size and defects[known].could_be(run.findings[index])
    }
  }

  var owners = List<Size?>.filled(run.findings.size, none)
  for name, kind in policy.kinds {
    invariant shares_none(owners)
    invariant every index, owner in owners {
      if owner is some(known) {
        known < defects.size
          and defects[known].could_be(run.findings[index])
          and not _rest.has(run.findings[index].kind)
      }
    }

    var found = indexes_where(run.findings, finding => finding.kind == name)
    if found.is_empty() { continue }

    reach = Area.around(found.map(index => run.findings[index].at), kind.tolerance)
    var known = indexes_in(reach, defects, by_position)
    known.retain(index => {
      defects[index].kind == name and defects[index].may_be_found(policy, run.time)
    })

    // Ordering each meter by size makes the match the same however a run lists its findings.
    // Defects that still tie keep their order from `by_position`.
    found.sort_by(index => (run.findings[index].at, run.findings[index].size))
    known.sort_by(index => (defects[index].at, defects[index].size))

    sightings = found.map(index => sighting_of(run.findings[index]))
    targets = known.map(index => target_for(defects[index]))
    pairs = matching.pair_up(sightings, targets, kind.tolerance, kind.size_per_meter)
    prove has_no_repeats(known)
    prove every finding, paired in pairs {
      if paired is some(target) {
        defects[known[target]].could_be(run.findings[found[finding]])
      }
    }

    for finding, paired in pairs {
      invariant shares_none(owners)
      invariant every later in finding..pairs.size {
        if pairs[later] is some(target) { not owners.has(some(known[target])) }
      }

      if paired is some(target) { owners[found[finding]] = known[target] }
    }
  }

  owners
}

fn sighting_of(finding: Finding) -> Sighting { Sighting { at: finding.at, size: finding.size } }

// A cleared defect was last measured clean, so its old size says nothing of a finding.
fn target_for(defect: Defect) -> Target {
  is_cleared = defect.is_cleared()
  Target { at: defect.at, size: if is_cleared { 0 } else { defect.size }, is_cleared }
}

// Returns the indexes of the defects that it cleared.
fn clear_repaired(edit defects: [Defect], edit repaired: Set<Size>, run: Run) -> List<Size> {
  proved require has_every_repaired(repaired, defects)
  claim never panics
  claim has_every_repaired(repaired, defects)
  claim differ_only_at(result, defects, old defects)
  claim has_same_findings(defects, old defects)
  claim all_continue(defects, old defects)
  claim every index, was in old defects { defects[index].finding_count() == was.finding_count() }
  claim every index, was in old defects {
    defects[index].grade == was.grade
      and defects[index].uncapped_grade == was.uncapped_grade
      and defects[index].due == was.due
  }

  claim every index, was in old defects { defects[index].is_cleared() or defects[index] == was }
  claim every index, was in old defects {
    defects[index].status == if was.is_cleared_by(run) { :cleared(run.time) } else { was.status }
  }

  survey = Survey(run)
  cleared = repaired.keys().filter(index => defects[index].is_clean_in(survey))
  prove every index, defect in defects { cleared.has(index) == defect.is_cleared_by(run) }
  for done, index in cleared {
    invariant every each, was in old defects {
      if cleared[..done].has(each) {
        defects[each].is_closed(was, run)
      } else {
        defects[each] == was
      }
    }

    defects[index].clear(run)
  }

  repaired.retain(index => defects[index].status is :repaired(_))
  cleared
}

// Grades the defects whose grades could have changed, given where a run has found or cleared one.
// Every defect that hasn't cleared counts toward a cluster, whatever its kind, and whether or not
// this run saw it.
fn regrade(
  edit defects: [Defect],
  by_position: [Size],
  changes: [Meter],
  policy: Policy,
  run: Run,
) {
  proved require is_in_position_order(by_position, defects)
  proved require have_true_windows(defects, policy), all_capped(defects, policy)
  proved require every defect in defects { defect.is_due_in_time(policy, run.time) }
  proved require is_settled_beyond(changes, defects, policy)
  claim never panics
  claim all_assessed(defects, policy)
  claim all_regraded(defects, old defects, policy, run.time)
  claim has_same_findings(defects, old defects)
  claim all_continue(defects, old defects)
  claim every index, was in old defects { defects[index].status == was.status }

  // A change can make or break a cluster for its neighbors, which depends on their neighbors too.
  affected = Area.around(changes, policy.cluster.within)
  context = Area.around(changes, 2 * policy.cluster.within)
  standing =
    indexes_in(context, defects, by_position).filter(index => not defects[index].is_cleared())
  prove has_no_repeats(standing)
  prove every index, defect in defects {
    standing.has(index) == (not defect.is_cleared() and context.has(defect.at))
  }

  prove every defect in defects {
    if affected.has(defect.at) { context.has(defect.at) }
  }

  positions = standing.map(index => defects[index].at)
  is_clustered = clusters.mark(positions, policy.cluster)
  prove every place, index in standing {
    if affected.has(defects[index].at) {
      is_clustered[place]
        == is_in_cluster(defects[index].at, uncleared_positions(defects), policy.cluster)
    }
  } by {
    area_shows_cluster(defects[index].at, context, positions, by_position, defects, policy.cluster)
  }

  prove every defect in defects {
    if not defect.is_cleared() and not affected.has(defect.at) {
      defect.is_regraded(defect, policy, run.time)
    }
  } by {
    needs_no_regrading(defect, policy, run.time)
  }

  for place, index in standing {
    invariant every each, was in old defects {
      if standing[..place].has(each) and affected.has(was.at) {
        defects[each].is_regraded(was, policy, run.time)
      } else {
        defects[each] == was
      }
    }

    invariant every done in 0..place {
      if affected.has(positions[done]) {
        defects[standing[done]].assessment.is_clustered == is_clustered[done]
      }
    }

    prove not standing[..place].has(index) and defects[index] == (old defects)[index]
    if affected.covers(Stretch { from: positions[place], to: positions[place] }) {
      defects[index].regrade(policy, run, is_clustered[place])
    }
  }

  proof regrading_keeps_the_rest(defects, old defects, policy, run.time)
}

// If the repair counts for no defect, this returns why.
fn mend_nearest(
  edit defects: [Defect],
  edit repaired: Set<Size>,
  by_position: [Size],
  repair: Repair,
  tolerance: Distance,
) -> unmatched.Reason? {
  proved require is_in_position_order(by_position, defects)
  proved require has_every_repaired(repaired, defects)
  claim never panics
  claim has_every_repaired(repaired, defects)
  claim has_mended(defects, old defects, repair, tolerance)
  claim every index, was in old defects { defects[index].is_graded_as(was) }
  claim (result is none) == counts_for_any(repair, old defects, tolerance)
  claim if result is some(reason) { is_true_reason(reason, repair, old defects, tolerance) }
  claim has_same_findings(defects, old defects)
  claim all_continue(defects, old defects)
  claim every index, was in old defects {
    defects[index].status == was.status
      or (was.is_in_reach_of(repair, tolerance) and defects[index].status == :repaired(repair.time))
  }

  picked = match pick_nearest(defects, by_position, repair, tolerance) {
    :defects(indexes) => indexes
    :unmatched(reason) => return reason
  }

  for done, index in picked {
    invariant every each, was in old defects {
      if picked[..done].has(each) {
        defects[each].is_mended(was, repair)
      } else {
        defects[each] == was
      }
    }

    prove not picked[..done].has(index) and defects[index] == (old defects)[index]
    defects[index].add_repair(repair)
    repaired.add(index)
  }

  proof mending_keeps_the_rest(defects, old defects, repair, tolerance)
  none
}

type Pick = defects(List<Size>) | unmatched(unmatched.Reason)

// Returns the indexes of the defects that a repair counts for, or why there are none.
fn pick_nearest(
  defects: [Defect],
  by_position: [Size],
  repair: Repair,
  tolerance: Distance,
) -> Pick {
  proved require is_in_position_order(by_position, defects)
  claim never panics
  claim (result is :defects(_)) == counts_for_any(repair, defects, tolerance)
  claim if result is :unmatched(reason) { is_true_reason(reason, repair, defects, tolerance) }
  claim if result is :defects(indexes) {
    has_no_repeats(indexes)
      and (every index in indexes { index < defects.size })
      and every index, defect in defects {
        indexes.has(index) == counts_for(repair, defect, defects, tolerance)
      }
  }

  nearby = indexes_in_reach(defects, by_position, repair, tolerance)
  places = nearby.map(index => defects[index].at)
  nearest =
    places.map(at => repair.stretch.distance_to(at)).min() else return :unmatched(:nothing_in_reach)
  (lower, higher) = (repair.stretch.from - nearest, repair.stretch.to + nearest)
  if nearest > 0 and places.any(at => at == lower) and places.any(at => at == higher) {
    return :unmatched(:midway(lower, higher))
  }

  prove every index in nearby {
    counts_for(repair, defects[index], defects, tolerance)
      == (repair.stretch.distance_to(defects[index].at) == nearest)
  }

  :defects(nearby.filter(index => repair.stretch.distance_to(defects[index].at) == nearest))
}

fn indexes_where<T>(items: [T], is_wanted: pure fn(T) -> Bool) -> List<Size> {
  claim every index in result { index < items.size and is_wanted(items[index]) }
  claim has_no_repeats(result)

  var indexes = List<Size>()
  for index, item in items {
    if is_wanted(item) { indexes.push(index) }
  }

  indexes
}
