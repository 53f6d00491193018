// Finds the defect that each of a run's findings goes to, by lining both up for matching.stet.
//
// The tie rule is here. Where pairings fit equally well, `pair_up` goes by the order of its two
// lists, so these two orders can change a speed. Each is total, and owes nothing to the order that
// the indexes came in. Their last part follows how a run listed its findings, so it only comes
// into play between those that were reported alike.
part of register

// Defects on one meter with the same latest size are lined up oldest first, and those that one run
// found by their first size, largest first. The one that began smallest is then last, where it gets
// the largest finding, and so shows the most growth.
fn defect_order(defect: Defect, index: Size) -> (Meter, Reading, Size, Int, Size) {
  (defect.at, defect.size, defect.older_count, -defect.first_size.units, index)
}

// Findings on one meter are lined up smallest first.
fn finding_order(finding: Finding, index: Size) -> (Meter, Reading, Size) {
  (finding.at, finding.size, index)
}

// Returns the index of each finding's defect, or none if it's new.
fn match_findings(defects: [Defect], by_position: [Size], policy: Policy, run: Run) -> List<Size?> {
  proved require is_valid_run(policy, run), have_true_windows(defects, policy)
  proved require is_in_position_order(by_position, defects)
  claim never panics
  claim result.size == run.findings.size
  claim shares_none(result)
  claim every index, owner in result {
    if owner is some(known) {
      known < defects.size and defects[known].could_be(run.findings[index])
    }
  }

  var owners = List<Size?>.filled(run.findings.size, none)
  for name, kind in policy.kinds {
    invariant shares_none(owners)
    invariant every index, owner in owners {
      if owner is some(known) {
        known < defects.size
          and defects[known].could_be(run.findings[index])
          and not _rest.has(run.findings[index].kind)
      }
    }

    var found = indexes_where(run.findings, finding => finding.kind == name)
    if found.is_empty() { continue }

    reach = Area.around(found.map(index => run.findings[index].at), kind.tolerance)
    var known = indexes_in(reach, defects, by_position)
    known.retain(index => {
      defects[index].kind == name and defects[index].may_be_found(policy, run.time)
    })

    found.sort_by(index => finding_order(run.findings[index], index))
    known.sort_by(index => defect_order(defects[index], index))

    sightings = found.map(index => sighting_of(run.findings[index]))
    targets = known.map(index => target_for(defects[index]))
    pairs = matching.pair_up(sightings, targets, kind.tolerance, kind.size_per_meter)
    prove has_no_repeats(known)
    prove every finding, paired in pairs {
      if paired is some(target) {
        defects[known[target]].could_be(run.findings[found[finding]])
      }
    }

    for finding, paired in pairs {
      invariant shares_none(owners)
      invariant every later in finding..pairs.size {
        if pairs[later] is some(target) { not owners.has(some(known[target])) }
      }

      if paired is some(target) { owners[found[finding]] = known[target] }
    }
  }

  owners
}

fn sighting_of(finding: Finding) -> Sighting { Sighting { at: finding.at, size: finding.size } }

// A cleared defect was last measured clean, so its old size says nothing of a finding.
fn target_for(defect: Defect) -> Target {
  is_cleared = defect.is_cleared()
  Target { at: defect.at, size: if is_cleared { 0 } else { defect.size }, is_cleared }
}

fn indexes_where<T>(items: [T], is_wanted: pure fn(T) -> Bool) -> List<Size> {
  claim every index in result { index < items.size and is_wanted(items[index]) }
  claim has_no_repeats(result)

  var indexes = List<Size>()
  for index, item in items {
    if is_wanted(item) { indexes.push(index) }
  }

  indexes
}
