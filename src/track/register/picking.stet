// Which defects a repair or a clamp is for.
part of register

type Pick = defects(List<Size>) | unmatched(unmatched.Reason)

// Returns the indexes of the defects that a repair counts for, or why there are none.
fn pick_nearest(
  defects: [Defect],
  by_position: [Size],
  repair: Repair,
  tolerance: Distance,
) -> Pick {
  proved require is_in_position_order(by_position, defects)
  claim never panics
  claim (result is :defects(_)) == counts_for_any(repair, defects, tolerance)
  claim if result is :unmatched(reason) { is_true_reason(reason, repair, defects, tolerance) }
  claim if result is :defects(indexes) {
    has_no_repeats(indexes)
      and (every index in indexes { index < defects.size })
      and every index, defect in defects {
        indexes.has(index) == counts_for(repair, defect, defects, tolerance)
      }
  }

  nearby = indexes_in_reach(defects, by_position, repair, tolerance)
  places = nearby.map(index => defects[index].at)
  nearest =
    places.map(at => repair.stretch.distance_to(at)).min() else return :unmatched(:nothing_in_reach)
  (lower, higher) = (repair.stretch.from - nearest, repair.stretch.to + nearest)
  if nearest > 0 and places.any(at => at == lower) and places.any(at => at == higher) {
    return :unmatched(:midway(lower, higher))
  }

  prove every index in nearby {
    counts_for(repair, defects[index], defects, tolerance)
      == (repair.stretch.distance_to(defects[index].at) == nearest)
  }

  :defects(nearby.filter(index => repair.stretch.distance_to(defects[index].at) == nearest))
}

// The defect is in the repair's stretch. Or it's within tolerance, and nearer than any on another
// meter that the repair could be of.
spec fn counts_for(repair: Repair, defect: Defect, defects: [Defect], tolerance: Distance) -> Bool {
  defect.is_in_reach_of(repair, tolerance)
    and (repair.stretch.has(defect.at) or every other in defects {
      if other.is_in_reach_of(repair, tolerance) and other.at != defect.at {
        repair.stretch.distance_to(defect.at) < repair.stretch.distance_to(other.at)
      }
    })
}

spec fn counts_for_any(repair: Repair, defects: [Defect], tolerance: Distance) -> Bool {
  any defect in defects { counts_for(repair, defect, defects, tolerance) }
}

// The reason is true of the defects that the repair could be of.
spec fn is_true_reason(
  reason: unmatched.Reason,
  repair: Repair,
  defects: [Defect],
  tolerance: Distance,
) -> Bool {
  match reason {
    :nothing_in_reach => not defects.any(defect => defect.is_in_reach_of(repair, tolerance))
    :midway(lower, higher) => repair.stretch.from - lower == higher - repair.stretch.to > 0
      and defects.any(defect => defect.is_in_reach_of(repair, tolerance) and defect.at == lower)
      and defects.any(defect => defect.is_in_reach_of(repair, tolerance) and defect.at == higher)
      and every defect in defects {
        if lower < defect.at < higher { not defect.is_in_reach_of(repair, tolerance) }
      }
  }
}

fn indexes_in_reach(
  defects: [Defect],
  by_position: [Size],
  repair: Repair,
  tolerance: Distance,
) -> List<Size> {
  proved require is_in_position_order(by_position, defects)
  claim never panics
  claim has_no_repeats(result)
  claim every index in result { index < defects.size }
  claim every index, defect in defects {
    result.has(index) == defect.is_in_reach_of(repair, tolerance)
  }

  first = by_position.partition_point(index => defects[index].at < repair.stretch.from - tolerance)
  end = by_position.partition_point(index => defects[index].at <= repair.stretch.to + tolerance)
  prove every place, index in by_position {
    if defects[index].is_in_reach_of(repair, tolerance) {
      first <= place < end and by_position[first..end][place - first] == index
    }
  }

  by_position[first..end].filter(index => defects[index].is_in_reach_of(repair, tolerance))
}
