// Lemmas for the register's claims. The terms that those claims use are defined beside the code.
part of register

proof fn same_uncleared_positions(defects: [Defect], earlier: [Defect]) {
  require defects.size == earlier.size
  require every index, was in earlier {
    defects[index].at == was.at and defects[index].is_cleared() == was.is_cleared()
  }

  claim uncleared_positions(defects) == uncleared_positions(earlier)

  if defects.size > 0 {
    same_uncleared_positions(defects[..defects.size - 1], earlier[..earlier.size - 1])
  }
}

spec fn positions_by_index(indexes: [Size], defects: [Defect]) -> [Meter] {
  require every index in indexes { index < defects.size }

  indexes.filter(index => defects[index].status is not :cleared(_)).map(index => defects[index].at)
}

proof fn filter_then_look_up(indexes: [Size], defects: [Defect]) {
  require every index in indexes { index < defects.size }
  claim positions_by_index(indexes, defects)
    == uncleared_positions(indexes.map(index => defects[index]))

  if indexes.size > 0 { filter_then_look_up(indexes[..indexes.size - 1], defects) }
}

proof fn indexes_give_positions(by_position: [Size], defects: [Defect]) {
  require is_in_position_order(by_position, defects)
  claim is_permutation(positions_by_index(by_position, defects), uncleared_positions(defects))

  indexes = by_position.map(index => Int(index))
  permutation_map(indexes, range_list(0, defects.size), index => defects[index])
  prove range_list(0, defects.size).map(index => defects[index]) == defects
  in_order = by_position.map(index => defects[index])
  prove in_order == indexes.map(index => defects[index])
  filter_then_look_up(by_position, defects)
}

proof fn regrading_keeps_the_rest(
  defects: [Defect],
  earlier: [Defect],
  policy: Policy,
  time: Moment,
) {
  require all_regraded(defects, earlier, policy, time)
  claim has_same_findings(defects, earlier) and all_continue(defects, earlier)
  claim every index, was in earlier {
    defects[index].status == was.status and defects[index].at == was.at
  }

  claim every defect in defects { defect.is_cleared() or defect.is_assessed(policy) }
  claim uncleared_positions(defects) == uncleared_positions(earlier)

  same_uncleared_positions(defects, earlier)
}

// An earlier reading is answered since the grade hasn't fallen, and the latest since it's the band.
proof fn grades_answer_readings(
  defects: [Defect],
  earlier: [Defect],
  policy: Policy,
  time: Moment,
) {
  require all_answer_readings(earlier, policy),
    all_continue(defects, earlier),
    keeps_readings(defects, earlier)
  require all_assessed(defects, policy), has_earned_grades(defects, earlier, policy, time)
  claim all_answer_readings(defects, policy)
}

proof fn same_neighbors(at: Int, defects: [Defect], earlier: [Defect], rule: ClusterRule) {
  require defects.size >= earlier.size
  require every index, was in earlier { defects[index].at == was.at }
  require every index, defect in defects {
    if at - rule.within <= defect.at <= at + rule.within {
      index < earlier.size and defect.is_cleared() == earlier[index].is_cleared()
    }
  }

  claim neighbors(at, uncleared_positions(defects), rule)
    == neighbors(at, uncleared_positions(earlier), rule)

  if defects.size > 0 {
    same_neighbors(
      at,
      defects[..defects.size - 1],
      earlier[..min(earlier.size, defects.size - 1)],
      rule,
    )
  }
}

proof fn the_rest_are_settled(
  changed: [Size],
  changes: [Meter],
  defects: [Defect],
  earlier: [Defect],
  policy: Policy,
) {
  require differ_only_at(changed, defects, earlier), defects.size >= earlier.size
  require every index, was in earlier { defects[index].at == was.at }
  require every index in changed { changes.has(defects[index].at) }
  require all_assessed(earlier, policy), have_sound_clamps(earlier, policy)
  require every was in earlier {
    was.is_cleared() or was.peak_level >= was.assessment.earns_level()
  }

  claim is_settled_beyond(changes, defects, policy)

  prove every defect in defects {
    if not is_near_any(defect.at, changes, policy.cluster.within) {
      is_in_cluster(defect.at, uncleared_positions(defects), policy.cluster)
        == is_in_cluster(defect.at, uncleared_positions(earlier), policy.cluster)
    }
  } by {
    same_neighbors(defect.at, defects, earlier, policy.cluster)
    clusters.only_neighbors_count(defect.at, uncleared_positions(defects), policy.cluster)

    // The same was true before the run, so the two answers agree.
    clusters.only_neighbors_count(defect.at, uncleared_positions(earlier), policy.cluster)
  }
}

proof fn area_has_neighbors(
  at: Int,
  area: Area,
  indexes: [Size],
  defects: [Defect],
  rule: ClusterRule,
) {
  require every index in indexes { index < defects.size }
  require every meter: Meter {
    if at - rule.within <= meter <= at + rule.within { area.has(meter) }
  }

  claim neighbors(
    at,
    positions_by_index(indexes.filter(index => area.has(defects[index].at)), defects),
    rule,
  ) == neighbors(at, positions_by_index(indexes, defects), rule)

  if indexes.size > 0 {
    area_has_neighbors(at, area, indexes[..indexes.size - 1], defects, rule)
  }
}

// An area that has all of a meter's neighbors shows whether it's in a cluster.
proof fn area_shows_cluster(
  at: Int,
  area: Area,
  positions: [Meter],
  by_position: [Size],
  defects: [Defect],
  rule: ClusterRule,
) {
  require is_in_position_order(by_position, defects)
  require every meter: Meter {
    if at - rule.within <= meter <= at + rule.within { area.has(meter) }
  }

  require positions
    == positions_by_index(by_position.filter(index => area.has(defects[index].at)), defects)
  claim is_in_cluster(at, positions, rule) == is_in_cluster(at, uncleared_positions(defects), rule)

  whole_line = positions_by_index(by_position, defects)
  area_has_neighbors(at, area, by_position, defects, rule)
  clusters.only_neighbors_count(at, positions, rule)

  // The whole line has the same neighbors, so it gives the same answer.
  clusters.only_neighbors_count(at, whole_line, rule)
  indexes_give_positions(by_position, defects)
  clusters.order_is_ignored(at, whole_line, uncleared_positions(defects), rule)
}

proof fn grading_settles_clamps(
  defects: [Defect],
  ungraded: [Defect],
  earlier: [Defect],
  policy: Policy,
  time: Moment,
) {
  require have_sound_clamps(earlier, policy)
  require all_continue(ungraded, earlier)
  require keeps_clamps(ungraded, earlier), has_starting_grades(ungraded, earlier, policy, time)
  require all_regraded(defects, ungraded, policy, time)
  claim have_clamps_left(defects, earlier, policy) and have_sound_clamps(defects, policy)
}

proof fn mending_keeps_the_rest(
  defects: [Defect],
  earlier: [Defect],
  repair: Repair,
  tolerance: Distance,
  policy: Policy,
) {
  require has_mended(defects, earlier, repair, tolerance), have_sound_clamps(earlier, policy)
  claim has_same_findings(defects, earlier) and all_continue(defects, earlier)
  claim every index, was in earlier { defects[index].is_graded_as(was) }
  claim have_sound_clamps(defects, policy)
}

proof fn clamping_keeps_the_rest(
  defects: [Defect],
  earlier: [Defect],
  clamp: Clamp,
  policy: Policy,
) {
  require has_clamped(defects, earlier, clamp, policy), have_sound_clamps(earlier, policy)
  claim has_same_findings(defects, earlier) and all_continue(defects, earlier)
  claim every index, was in earlier {
    defects[index].is_graded_as(was) and defects[index].status == was.status
  }

  claim have_sound_clamps(defects, policy)
}
