fn seen(at: Meter) -> Sighting { Sighting { at, size: 1 } }
fn known(at: Meter) -> Target { Target { at, size: 1, is_cleared: false } }
fn cleared(at: Meter) -> Target { Target { at, size: 0, is_cleared: true } }

test "a finding matches up to the tolerance, on either side" {
  expect pair_up([seen(each(95, 100, 105))], [known(100)], 5) == [some(0)]
  expect pair_up([seen(each(94, 106))], [known(100)], 5) == [none]
}

test "a run that reads long still finds both of two close defects" {
  expect pair_up([seen(103), seen(107)], [known(100), known(104)], 5) == [some(0), some(1)]
}

test "of two findings near one defect, the further is new" {
  expect pair_up([seen(97), seen(101)], [known(100)], 5) == [none, some(0)]
}

test "a defect that's still there is chosen before a nearer one that has cleared" {
  expect pair_up([seen(101)], [cleared(100), known(104)], 5) == [some(1)]
}

test "two faults that are reported in the other order keep their sizes" {
  findings = [Sighting { at: 100, size: 25 }, seen(101)]
  targets = [known(100), Target { ..known(101), size: 25 }]
  expect pair_up(findings, targets, 5, 1) == [some(1), some(0)]
  expect pair_up(findings, targets, 5, 24) == [some(0), some(1)]
}

test "misfit is exact for the largest sizes and distances" {
  far = 1_000_000_000_000_000_000
  most = Int.max_value()
  findings = List.filled(40, Sighting { at: 0, size: Reading.units(most) })
  small = List.filled(40, Target { at: far - 1, size: 0, is_cleared: false })
  large = List.filled(40, Target { at: far, size: Reading.units(most), is_cleared: false })

  // The large ones are a meter further off, which at most just makes up for their size.
  (units, takes_large) = each((1, true), (most - 1, true), (most, false))
  paired = pair_up(findings, small + large, far, SizePerMeter.units(units))
  expect paired.all(choice => choice is some(target) and (target >= 40) == takes_large)
}

type Near = Int where 0 <= it <= 14
type Small = Int where 0 <= it <= 9
type Few<T> = List<T> where it.size <= 5

// Findings left over, defects reopened and meters off. Less is better.
fn cost(findings: [Sighting], targets: [Target], paired: [Size?]) -> (Int, Int, Int) {
  var meters = 0
  for finding, choice in paired {
    if choice is some(target) { meters += (findings[finding].at - targets[target].at).abs() }
  }

  reopened = paired.count(choice => choice is some(target) and targets[target].is_cleared)
  (paired.count(choice => choice is none), reopened, meters)
}

fn size_change(findings: [Sighting], targets: [Target], paired: [Size?]) -> Int {
  var change = 0
  for finding, choice in paired {
    if choice is some(target) {
      change += (findings[finding].size.units - targets[target].size.units).abs()
    }
  }

  change
}

// Lists every way to pair them, including those whose pairs cross.
fn all_pairings(findings: [Sighting], targets: [Target], tolerance: Int) -> List<List<Size?>> {
  var pairings: List<List<Size?>> = [[]]
  for finding in findings {
    var longer = List<List<Size?>>()
    for pairing in pairings {
      longer.push(pairing + [none])
      for index, target in targets {
        if (finding.at - target.at).abs() <= tolerance and not pairing.has(some(index)) {
          longer.push(pairing + [some(index)])
        }
      }
    }

    pairings = longer
  }

  pairings
}

test "no other pairing is better" (
  reported: Few<(Near, Small)>,
  defects: Few<(Near, Small, Bool)>,
  tolerance: Near,
) {
  findings = reported.sorted().map(((at, size)) => Sighting { at, size: Reading.units(size) })
  targets = defects.sorted()
    .map(((at, size, is_cleared)) => Target { at, size: Reading.units(size), is_cleared })

  paired = pair_up(findings, targets, tolerance)
  pairings = all_pairings(findings, targets, tolerance)
  expect pairings.has(paired)
  expect pairings.all(other => cost(findings, targets, paired) <= cost(findings, targets, other))

  // Of those that tie, only one whose pairs cross, among three or more, may fit the sizes better.
  for other in pairings {
    if cost(findings, targets, other) != cost(findings, targets, paired) { continue }

    if other.filter_map(choice => choice).is_sorted() or max(findings.size, targets.size) <= 2 {
      expect size_change(findings, targets, paired) <= size_change(findings, targets, other)
    }
  }
}

// It's multiplied by the size per meter, to make it whole.
fn misfit(findings: [Sighting], targets: [Target], paired: [Size?], rate: SizePerMeter) -> Int {
  var total = 0
  for finding, choice in paired {
    target = targets[choice else continue]
    total += (findings[finding].at - target.at).abs() * rate.units
    if not target.is_cleared {
      total += (findings[finding].size.units - target.size.units).abs()
    }
  }

  total
}

// It differs only by two findings that swap, or by one that takes a free target or another's.
fn is_one_trade(paired: [Size?], other: [Size?]) -> Bool {
  moved = List
    .filled_by(paired.size, finding => finding)
    .filter(finding => paired[finding] != other[finding])
  [one, two] = moved else return moved.size == 1
  other[one] == paired[two] and other[two] == paired[one]
}

test "with a size per meter, no trade is better, nor any pairing of two and two" (
  reported: Few<(Near, Small)>,
  defects: Few<(Near, Small, Bool)>,
  tolerance: Near,
  units: Small,
) {
  rate = SizePerMeter.units(1 + units)
  findings = reported.sorted().map(((at, size)) => Sighting { at, size: Reading.units(size) })
  targets = defects.sorted()
    .map(((at, size, is_cleared)) => Target { at, size: Reading.units(size), is_cleared })

  paired = pair_up(findings, targets, tolerance, rate)
  pairings = all_pairings(findings, targets, tolerance)
  ranks = pairings.map(pairing => {
    (left_over, reopened, meters) = cost(findings, targets, pairing)
    change = size_change(findings, targets, pairing)
    (left_over, reopened, misfit(findings, targets, pairing, rate), meters, change)
  })

  chosen = ranks[pairings.find(paired) else panic("it isn't a pairing")]
  for index, other in pairings {
    expect (chosen.0, chosen.1) <= (ranks[index].0, ranks[index].1)
    if is_one_trade(paired, other) or max(findings.size, targets.size) <= 2 {
      expect chosen <= ranks[index]
    }
  }
}
