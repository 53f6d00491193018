// Which defects the worksite of a repair or a clamp picks. It picks each uncleared one of its kind
// in its stretch. If there's none, it picks the nearest within tolerance, since a crew's position
// differs from a train's. If those are on both of its sides it picks neither, since the crew may
// have worked on just one.
part of register

type Pick = defects(List<Size>) | unmatched(Miss)

// Returns the indexes of the defects that a worksite picks, or why there are none.
fn pick_nearest(
  defects: [Defect],
  by_position: [Size],
  site: Worksite,
  tolerance: Distance,
) -> Pick {
  proved require is_in_position_order(by_position, defects)
  claim never panics
  claim (result is :defects(_)) == picks_any(site, defects, tolerance)
  claim if result is :unmatched(reason) { is_true_reason(reason, site, defects, tolerance) }
  claim if result is :defects(indexes) {
    has_no_repeats(indexes)
      and (every index in indexes { index < defects.size })
      and every index, defect in defects {
        indexes.has(index) == picks(site, defect, defects, tolerance)
      }
  }

  nearby = indexes_in_reach(defects, by_position, site, tolerance)
  places = nearby.map(index => defects[index].at)
  nearest =
    places.map(at => site.stretch.distance_to(at)).min() else return :unmatched(:nothing_in_reach)
  (lower, higher) = (site.stretch.from - nearest, site.stretch.to + nearest)
  if nearest > 0 and places.any(at => at == lower) and places.any(at => at == higher) {
    return :unmatched(:midway(lower, higher))
  }

  prove every index in nearby {
    picks(site, defects[index], defects, tolerance)
      == (site.stretch.distance_to(defects[index].at) == nearest)
  }

  :defects(nearby.filter(index => site.stretch.distance_to(defects[index].at) == nearest))
}

// The defect is in the worksite's stretch. Or it's within tolerance, and nearer than any on another
// meter that the work could be for.
spec fn picks(site: Worksite, defect: Defect, defects: [Defect], tolerance: Distance) -> Bool {
  defect.is_in_reach_of(site, tolerance)
    and (site.stretch.has(defect.at) or every other in defects {
      if other.is_in_reach_of(site, tolerance) and other.at != defect.at {
        site.stretch.distance_to(defect.at) < site.stretch.distance_to(other.at)
      }
    })
}

spec fn picks_any(site: Worksite, defects: [Defect], tolerance: Distance) -> Bool {
  any defect in defects { picks(site, defect, defects, tolerance) }
}

// The reason is true of the defects that the work could be for.
spec fn is_true_reason(
  reason: Miss,
  site: Worksite,
  defects: [Defect],
  tolerance: Distance,
) -> Bool {
  match reason {
    :nothing_in_reach => not defects.any(defect => defect.is_in_reach_of(site, tolerance))
    :midway(lower, higher) => site.stretch.from - lower == higher - site.stretch.to > 0
      and defects.any(defect => defect.is_in_reach_of(site, tolerance) and defect.at == lower)
      and defects.any(defect => defect.is_in_reach_of(site, tolerance) and defect.at == higher)
      and every defect in defects {
        if lower < defect.at < higher { not defect.is_in_reach_of(site, tolerance) }
      }
  }
}

fn indexes_in_reach(
  defects: [Defect],
  by_position: [Size],
  site: Worksite,
  tolerance: Distance,
) -> List<Size> {
  proved require is_in_position_order(by_position, defects)
  claim never panics
  claim has_no_repeats(result)
  claim every index in result { index < defects.size }
  claim every index, defect in defects {
    result.has(index) == defect.is_in_reach_of(site, tolerance)
  }

  first = by_position.partition_point(index => defects[index].at < site.stretch.from - tolerance)
  end = by_position.partition_point(index => defects[index].at <= site.stretch.to + tolerance)
  prove every place, index in by_position {
    if defects[index].is_in_reach_of(site, tolerance) {
      first <= place < end and by_position[first..end][place - first] == index
    }
  }

  by_position[first..end].filter(index => defects[index].is_in_reach_of(site, tolerance))
}
