// How the register records a run: it joins the findings to defects, clears what was measured clean,
// and then grades. Each step is followed by the terms that its claims bring in.
part of register

pub fn Register.record_run(edit self, run: Run, now: Moment) {
  claim never panics

  // A valid run is accepted, unless it's in the future, its id is taken or a later record is
  // already in.
  claim succeeds
    == (is_valid_run(@policy, run)
      and run.time <= now
      and not (old self).has_record(run.id)
      and not (old self).has_record_after(run.time))
  claim if succeeds { @has_added(old self, run.id, run.time) }
  claim if fails { identical(self, old self) }
  claim all_continue(@defects, old @defects)

  // Each finding belongs to exactly one defect.
  claim if succeeds {
    has_joined(@defects, old @defects, run, run.findings.size)
      and every index in 0..run.findings.size { times_found(@defects, entry_for(run, index)) == 1 }
  }

  // Two findings of one run are never the same defect.
  claim has_one_each(@defects, old @defects)

  // Each defect gets just the grade and deadline that it earns, and keeps the readings that those
  // rest on.
  claim if succeeds { has_earned_grades(@defects, old @defects, @policy, run.time) }
  claim keeps_readings(@defects, old @defects)

  // Until a defect clears, its grade never falls.
  claim every index, was in old @defects {
    was.is_cleared() or @defects[index].grade(@policy) >= was.grade(old @policy)
  }

  // A clamp ends just when its defect clears, grows enough or is found after its repair, or would
  // be raised if the grades went on past the worst.
  claim if succeeds { have_clamps_left(@defects, old @defects, @policy) }

  // Nothing that the run found is left looking repaired or cleared.
  claim if succeeds {
    every index in 0..run.findings.size { is_open_in(@defects, run, index) }
  }

  // A defect clears just when it was repaired earlier, and this run measured all of it clean.
  claim if succeeds {
    every index, was in old @defects {
      was.is_cleared() or @defects[index].is_cleared() == was.is_cleared_by(run)
    }
  }

  // A run reopens only a defect that it may have found, and never marks one as repaired.
  claim every index, was in old @defects {
    @defects[index].status == was.status
      or (@defects[index].status is :open and run.findings.any(finding => was.could_be(finding)))
      or (was.is_cleared_by(run) and @defects[index].status == :cleared(run.time))
  }

  // A run that skipped a stretch never clears a defect there.
  claim every index, was in old @defects {
    every meter in was.window.from..=was.window.to {
      if not was.is_cleared() and not is_covered(meter, run.covered) {
        not @defects[index].is_cleared()
      }
    }
  }

  claim every index in (old @defects).size..@defects.size { @defects[index].status is :open }

  if refusal.reason_against_run(@policy, run) is some(reason) {
    fail Refusal { record: run.id, reason }
  }

  @admit(run.id, run.time, now)
  found = join_findings(edit @defects, @by_position, @policy, run)
  index_new_defects(edit @by_position, @defects)
  cleared = clear_repaired(edit @defects, edit @repaired, run)
  prove all_continue(@defects, old @defects)  // The proof is slow without this.
  changed = found + cleared
  changes = changed.map(index => @defects[index].at)
  proof the_rest_are_settled(changed, changes, @defects, old @defects, @policy)
  spec ungraded = @defects
  regrade(edit @defects, @by_position, changes, @policy, run)
  proof grading_settles_clamps(@defects, ungraded, old @defects, @policy, run.time)
  prove every defect in @defects {
    defect.is_cleared()
      or @policy.due_after(defect.assessment.earns(@policy), run.time)
        <= @policy.due_after(0, run.time)
  }

  proof grades_answer_readings(@defects, old @defects, @policy, run.time)
}

// The histories have gained the run's first `count` findings once each, and no other has changed.
spec fn has_joined(defects: [Defect], earlier: [Defect], run: Run, count: Int) -> Bool {
  every entry: Entry {
    times_found(defects, entry)
      == times_found(earlier, entry) + if entry.is_among(run, count) { 1 } else { 0 }
  }
}

// No defect has gained more than one finding, and a new one has just one.
spec fn has_one_each(defects: [Defect], earlier: [Defect]) -> Bool {
  every index, defect in defects {
    if index < earlier.size {
      defect.finding_count() <= earlier[index].finding_count() + 1
    } else {
      defect.finding_count() == 1
    }
  }
}

// A defect that's new or has returned has just the grade and deadline that it earns. Any other
// that's uncleared keeps its old ones where they're stricter.
spec fn has_earned_grades(
  defects: [Defect],
  earlier: [Defect],
  policy: Policy,
  time: Moment,
) -> Bool {
  every index, defect in defects {
    if defect.is_cleared() {
      true
    } else if earlier.get(index) is some(was) and not was.is_cleared() {
      defect.is_raised_from(was, policy, time)
    } else {
      defect.peak_level == defect.assessment.earns_level()
        and defect.due == policy.due_after(defect.assessment.earns(policy), time)
    }
  }
}

// No uncleared defect has lost a reading, or gained any but its latest.
spec fn keeps_readings(defects: [Defect], earlier: [Defect]) -> Bool {
  every index, defect in defects {
    readings = readings_in(defect.history)
    if earlier.get(index) is some(was) {
      defect.is_cleared()
        or readings == readings_in(was.history)
        or readings == readings_in(was.history) + [defect.size]
    } else {
      readings == [defect.size]
    }
  }
}

// Each defect has the clamp that it had, unless the run has ended that. A new one has none.
spec fn have_clamps_left(defects: [Defect], earlier: [Defect], policy: Policy) -> Bool {
  every index, defect in defects {
    if earlier.get(index) is some(was) {
      defect.has_clamp_left_from(was, policy)
    } else {
      defect.clamp is none
    }
  }
}

spec fn is_open_in(defects: [Defect], run: Run, index: Size) -> Bool {
  any defect in defects { defect.is_open_with(run, index) }
}

// Adds each finding to the defect that it matches, or to a new one, and returns their indexes.
fn join_findings(
  edit defects: List<Defect>,
  by_position: [Size],
  policy: Policy,
  run: Run,
) -> List<Size> {
  proved require is_valid_run(policy, run), have_true_windows(defects, policy)
  proved require is_in_position_order(by_position, defects)
  claim never panics
  claim differ_only_at(result, defects, old defects)
  claim has_joined(defects, old defects, run, run.findings.size)
  claim has_one_each(defects, old defects)
  claim keeps_readings(defects, old defects)
  claim has_starting_grades(defects, old defects, policy, run.time)
  claim keeps_clamps(defects, old defects)
  claim every index in 0..run.findings.size { is_open_in(defects, run, index) }
  claim all_continue(defects, old defects)
  claim every index, was in old defects {
    defects[index].status == was.status
      or (defects[index].status is :open and run.findings.any(finding => was.could_be(finding)))
  }

  claim every index in (old defects).size..defects.size {
    defects[index].status is :open and defects[index].has_true_window(policy)
  }

  owners = match_findings(defects, by_position, policy, run)
  older_count = defects.size
  var found = List<Size>()
  for index, owner in owners {
    invariant has_one_each(defects, old defects)
    invariant keeps_readings(defects, old defects)
    invariant has_starting_grades(defects, old defects, policy, run.time)
    invariant keeps_clamps(defects, old defects)
    invariant every later in index..owners.size {
      if owners[later] is some(known) { defects[known] == (old defects)[known] }
    }

    invariant all_continue(defects, old defects)  // The proof is slow without this.
    invariant has_joined(defects, old defects, run, index)
    invariant defects.size >= (old defects).size
    invariant every done in 0..index {
      if owners[done] is some(known) {
        defects[known].is_open_with(run, done)
      } else {
        any new in (old defects).size..defects.size { defects[new].is_open_with(run, done) }
      }
    }

    found.push(owner else defects.size)
    if owner is some(known) {
      defects[known].add_finding(policy, run, index)
    } else {
      defects.push(Defect(policy, run, index, older_count))
    }
  }

  found
}

// Each defect that's new or has changed has its index in the list.
spec fn differ_only_at(indexes: [Size], defects: [Defect], earlier: [Defect]) -> Bool {
  (every index in indexes { index < defects.size }) and every index, defect in defects {
    indexes.has(index) or (index < earlier.size and defect == earlier[index])
  }
}

// A defect that's new or has returned starts at the mildest grade, and the rest keep theirs.
spec fn has_starting_grades(
  defects: [Defect],
  earlier: [Defect],
  policy: Policy,
  time: Moment,
) -> Bool {
  every index, defect in defects {
    if earlier.get(index) is some(was) and (defect.is_cleared() or not was.is_cleared()) {
      defect.peak_level == was.peak_level and defect.due == was.due
    } else {
      defect.peak_level == 0 and defect.due == policy.due_after(0, time)
    }
  }
}

// Until the run's defects are graded, only those that it cleared have lost their clamps.
spec fn keeps_clamps(defects: [Defect], earlier: [Defect]) -> Bool {
  every index, defect in defects {
    defect.is_cleared() or defect.clamp == earlier.get(index)?.clamp
  }
}

// Returns the indexes of the defects that it cleared.
fn clear_repaired(edit defects: [Defect], edit repaired: Set<Size>, run: Run) -> List<Size> {
  proved require has_every_repaired(repaired, defects)
  claim never panics
  claim has_every_repaired(repaired, defects)
  claim differ_only_at(result, defects, old defects)
  claim has_same_findings(defects, old defects)
  claim all_continue(defects, old defects)
  claim every index, was in old defects { defects[index].finding_count() == was.finding_count() }
  claim every index, was in old defects {
    defects[index].peak_level == was.peak_level and defects[index].due == was.due
  }

  claim every index, was in old defects { defects[index].is_cleared() or defects[index] == was }
  claim every index, was in old defects {
    defects[index].status == if was.is_cleared_by(run) { :cleared(run.time) } else { was.status }
  }

  survey = Survey(run)
  cleared = repaired.keys().filter(index => defects[index].is_clean_in(survey))
  prove every index, defect in defects { cleared.has(index) == defect.is_cleared_by(run) }
  for done, index in cleared {
    invariant every each, was in old defects {
      if cleared[..done].has(each) {
        defects[each].is_cleared_from(was, run)
      } else {
        defects[each] == was
      }
    }

    defects[index].clear(run)
  }

  repaired.retain(index => defects[index].status is :repaired(_))
  cleared
}

// Grades the defects whose grades could have changed, given where a run has found or cleared one.
// Every defect that hasn't cleared counts toward a cluster, whatever its kind, and whether or not
// this run saw it.
fn regrade(
  edit defects: [Defect],
  by_position: [Size],
  changes: [Meter],
  policy: Policy,
  run: Run,
) {
  proved require is_in_position_order(by_position, defects)
  proved require have_true_windows(defects, policy)
  proved require every defect in defects { defect.is_due_in_time(policy, run.time) }
  proved require is_settled_beyond(changes, defects, policy)
  claim never panics
  claim all_assessed(defects, policy)
  claim all_regraded(defects, old defects, policy, run.time)
  claim has_same_findings(defects, old defects)
  claim all_continue(defects, old defects)
  claim every index, was in old defects { defects[index].status == was.status }

  // A change can make or break a cluster for its neighbors, which depends on their neighbors too.
  affected = Area.around(changes, policy.cluster.within)
  context = Area.around(changes, 2 * policy.cluster.within)
  standing =
    indexes_in(context, defects, by_position).filter(index => not defects[index].is_cleared())
  prove has_no_repeats(standing)
  prove every index, defect in defects {
    standing.has(index) == (not defect.is_cleared() and context.has(defect.at))
  }

  prove every defect in defects {
    if affected.has(defect.at) { context.has(defect.at) }
  }

  positions = standing.map(index => defects[index].at)
  is_clustered = clusters.mark(positions, policy.cluster)
  prove every place, index in standing {
    if affected.has(defects[index].at) {
      is_clustered[place]
        == is_in_cluster(defects[index].at, uncleared_positions(defects), policy.cluster)
    }
  } by {
    area_shows_cluster(defects[index].at, context, positions, by_position, defects, policy.cluster)
  }

  prove every defect in defects {
    if not defect.is_cleared() and not affected.has(defect.at) {
      defect.is_regraded(defect, policy, run.time)
    }
  } by {
    needs_no_regrading(defect, policy, run.time)
  }

  for place, index in standing {
    invariant every each, was in old defects {
      if standing[..place].has(each) and affected.has(was.at) {
        defects[each].is_regraded(was, policy, run.time)
      } else {
        defects[each] == was
      }
    }

    invariant every done in 0..place {
      if affected.has(positions[done]) {
        defects[standing[done]].assessment.is_clustered == is_clustered[done]
      }
    }

    prove not standing[..place].has(index) and defects[index] == (old defects)[index]
    if affected.covers(Stretch { from: positions[place], to: positions[place] }) {
      defects[index].regrade(policy, run, is_clustered[place])
    }
  }

  proof regrading_keeps_the_rest(defects, old defects, policy, run.time)
}

spec fn all_regraded(defects: [Defect], earlier: [Defect], policy: Policy, time: Moment) -> Bool {
  defects.size == earlier.size and every index, was in earlier {
    if was.is_cleared() {
      defects[index] == was
    } else {
      defects[index].is_regraded(was, policy, time)
    }
  }
}

// Each uncleared defect that's too far from the changes to share a cluster is graded as it should
// be.
spec fn is_settled_beyond(changes: [Meter], defects: [Defect], policy: Policy) -> Bool {
  every defect in defects {
    defect.is_cleared()
      or is_near_any(defect.at, changes, policy.cluster.within)
      or (defect.is_up_to_date(policy)
        and defect.assessment.is_clustered
          == is_in_cluster(defect.at, uncleared_positions(defects), policy.cluster))
  }
}

spec fn is_near_any(at: Int, changes: [Meter], reach: Int) -> Bool {
  any change in changes { change - reach <= at <= change + reach }
}
