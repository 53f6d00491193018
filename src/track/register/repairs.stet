// How the register records a repair.
part of register

// A repair counts for the defects that its worksite picks, which then wait for a clean measurement.
// If there are none, it's still accepted, and is warned of.
pub fn Register.record_repair(edit self, repair: Repair, now: Moment) {
  claim never panics

  // A valid repair is accepted, unless it's in the future, its id is taken or a later record is
  // already in.
  claim succeeds
    == (is_valid_repair(@policy, repair)
      and repair.time <= now
      and not (old self).has_record(repair.id)
      and not (old self).has_record_after(repair.time))
  claim if succeeds { @has_added(old self, repair.id, repair.time) }
  claim if fails { identical(self, old self) }
  claim all_continue(@defects, old @defects) and @defects.size == (old @defects).size
  claim has_same_findings(@defects, old @defects)
  claim every index, was in old @defects { @defects[index].is_graded_as(was) }

  // A repair alone clears nothing.
  claim every index, was in old @defects { @defects[index].is_cleared() == was.is_cleared() }

  // One repair never signs off two places, unless the crew worked on both.
  claim every one, was in old @defects {
    every other, neighbor in old @defects {
      if @defects[one] != was and @defects[other] != neighbor and was.at != neighbor.at {
        repair.stretch.has(was.at) and repair.stretch.has(neighbor.at)
      }
    }
  }

  // It counts for just the nearest defects in its reach, or else is listed with the reason.
  claim if succeeds {
    @policy.kinds.get(repair.kind) is some(kind)
      and has_mended(@defects, old @defects, repair, kind.tolerance)
      and if picks_any(repair.site(), old @defects, kind.tolerance) {
        @unmatched_repairs == old @unmatched_repairs and @warnings == old @warnings
      } else {
        @unmatched_repairs.last() is some(listed)
          and @unmatched_repairs == old @unmatched_repairs + [listed]
          and @warnings == old @warnings + [Warning.unmatched_repair(listed)]
          and listed.repair == repair
          and is_true_reason(listed.reason, repair.site(), old @defects, kind.tolerance)
      }
  }

  if refusal.reason_against_site(@policy, repair.site()) is some(reason) {
    fail Refusal { record: repair.id, reason }
  }

  @admit(repair.id, repair.time, now)
  tolerance = @policy.kind(repair.kind).tolerance
  if mend_nearest(edit @defects, edit @repaired, @by_position, repair, tolerance) is some(reason) {
    listed = UnmatchedRepair { repair, reason }
    @unmatched_repairs.push(listed)
    @warnings.push(:unmatched_repair(listed))
  }

  proof mending_keeps_the_rest(@defects, old @defects, repair, tolerance, @policy)
  proof same_uncleared_positions(@defects, old @defects)
}

// The defects that the repair counts for are repaired, and the others are just as they were.
spec fn has_mended(
  defects: [Defect],
  earlier: [Defect],
  repair: Repair,
  tolerance: Distance,
) -> Bool {
  defects.size == earlier.size and every index, was in earlier {
    if picks(repair.site(), was, earlier, tolerance) {
      defects[index].is_mended(was, repair)
    } else {
      defects[index] == was
    }
  }
}

// If the repair counts for no defect, this returns why.
fn mend_nearest(
  edit defects: [Defect],
  edit repaired: Set<Size>,
  by_position: [Size],
  repair: Repair,
  tolerance: Distance,
) -> Miss? {
  proved require is_in_position_order(by_position, defects)
  proved require has_every_repaired(repaired, defects)
  claim never panics
  claim has_every_repaired(repaired, defects)
  claim has_mended(defects, old defects, repair, tolerance)
  claim (result is none) == picks_any(repair.site(), old defects, tolerance)
  claim if result is some(reason) {
    is_true_reason(reason, repair.site(), old defects, tolerance)
  }

  picked = match pick_nearest(defects, by_position, repair.site(), tolerance) {
    :defects(indexes) => indexes
    :unmatched(reason) => return reason
  }

  for done, index in picked {
    invariant every each, was in old defects {
      if picked[..done].has(each) {
        defects[each].is_mended(was, repair)
      } else {
        defects[each] == was
      }
    }

    prove not picked[..done].has(index) and defects[index] == (old defects)[index]
    defects[index].add_repair(repair)
    repaired.add(index)
  }

  none
}
