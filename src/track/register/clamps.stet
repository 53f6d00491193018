// How the register records a clamp.
part of register

// Of the defects that its worksite picks, a clamp is fitted to each that's open, isn't overdue and
// has a clamp speed for its grade. The rest are warned of.
pub fn Register.record_clamp(edit self, clamp: Clamp, now: Moment) {
  claim never panics

  // A valid clamp is accepted, unless it's in the future, its id is taken or a later record is
  // already in.
  claim succeeds
    == (is_valid_clamp(@policy, clamp)
      and clamp.time <= now
      and not (old self).has_record(clamp.id)
      and not (old self).has_record_after(clamp.time))
  claim if succeeds { @has_added(old self, clamp.id, clamp.time) }
  claim if fails { identical(self, old self) }
  claim if succeeds { has_clamped(@defects, old @defects, clamp, @policy) }

  // It's warned of just when it picks no defect, or one that can't take it.
  claim (old @warnings).is_prefix_of(@warnings) and @unmatched_repairs == old @unmatched_repairs
  claim if succeeds {
    (@warnings.size == (old @warnings).size) == fits_throughout(clamp, old @defects, @policy)
  }

  // It changes no finding, grade, deadline or status.
  claim all_continue(@defects, old @defects) and @defects.size == (old @defects).size
  claim has_same_findings(@defects, old @defects)
  claim every index, was in old @defects {
    @defects[index].is_graded_as(was) and @defects[index].status == was.status
  }

  if refusal.reason_against_site(@policy, clamp.site()) is some(reason) {
    fail Refusal { record: clamp.id, reason }
  }

  @admit(clamp.id, clamp.time, now)
  @warnings.append(clamp_nearest(edit @defects, @by_position, clamp, @policy))
  proof clamping_keeps_the_rest(@defects, old @defects, clamp, @policy)
  proof same_uncleared_positions(@defects, old @defects)
}

// The clamp's worksite picks the defect.
spec fn is_clamp_for(clamp: Clamp, defect: Defect, defects: [Defect], policy: Policy) -> Bool {
  policy.kinds.get(clamp.kind) is some(kind)
    and picks(clamp.site(), defect, defects, kind.tolerance)
}

// It's fitted to the defects that it picks and that can take it. The others are just as they were.
spec fn has_clamped(defects: [Defect], earlier: [Defect], clamp: Clamp, policy: Policy) -> Bool {
  defects.size == earlier.size and every index, was in earlier {
    if is_clamp_for(clamp, was, earlier, policy) and was.can_take(clamp, policy) {
      defects[index].is_clamped(was, clamp, policy)
    } else {
      defects[index] == was
    }
  }
}

// It picks a defect, and each that it picks can take it.
spec fn fits_throughout(clamp: Clamp, defects: [Defect], policy: Policy) -> Bool {
  (any defect in defects { is_clamp_for(clamp, defect, defects, policy) })
    and every defect in defects {
      if is_clamp_for(clamp, defect, defects, policy) { defect.can_take(clamp, policy) }
    }
}

fn clamp_nearest(
  edit defects: [Defect],
  by_position: [Size],
  clamp: Clamp,
  policy: Policy,
) -> List<Warning> {
  proved require is_in_position_order(by_position, defects), policy.kinds.has(clamp.kind)
  claim never panics
  claim has_clamped(defects, old defects, clamp, policy)
  claim result.is_empty() == fits_throughout(clamp, old defects, policy)

  tolerance = policy.kind(clamp.kind).tolerance
  picked = match pick_nearest(defects, by_position, clamp.site(), tolerance) {
    :defects(indexes) => indexes.sorted()  // So that its warnings are in order of defect number.
    :unmatched(reason) => return [:unmatched_clamp(clamp, reason)]
  }

  var warnings = List<Warning>()
  for done, index in picked {
    invariant every each, was in old defects {
      if picked[..done].has(each) and was.can_take(clamp, policy) {
        defects[each].is_clamped(was, clamp, policy)
      } else {
        defects[each] == was
      }
    }

    invariant warnings.is_empty()
      == every each in picked[..done] { (old defects)[each].can_take(clamp, policy) }

    prove not picked[..done].has(index) and defects[index] == (old defects)[index]
    if defects[index].fit(clamp, policy) is some(obstacle) {
      warnings.push(:unfitted_clamp(clamp, index, defects[index].at, obstacle))
    }
  }

  warnings
}
