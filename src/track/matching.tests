fn known(at: Meter) -> Target { Target { at, is_cleared: false } }
fn cleared(at: Meter) -> Target { Target { at, is_cleared: true } }

test "a finding matches up to the tolerance, on either side" {
  expect pair_up([each(95, 100, 105)], [known(100)], 5) == [some(0)]
  expect pair_up([each(94, 106)], [known(100)], 5) == [none]
}

test "a run that reads long still finds both of two close defects" {
  expect pair_up([103, 107], [known(100), known(104)], 5) == [some(0), some(1)]
}

test "of two findings near one defect, the further is new" {
  expect pair_up([97, 101], [known(100)], 5) == [none, some(0)]
}

test "a defect that's still there is chosen before a nearer one that has cleared" {
  expect pair_up([101], [cleared(100), known(104)], 5) == [some(1)]
}

type Near = Int where 0 <= it <= 14
type Few<T> = List<T> where it.size <= 5

// Findings left over, defects reopened and meters off. Less is better.
fn cost(findings: [Meter], targets: [Target], paired: [Size?]) -> (Int, Int, Int) {
  var meters = 0
  for finding, choice in paired {
    if choice is some(target) { meters += (findings[finding] - targets[target].at).abs() }
  }

  reopened = paired.count(choice => choice is some(target) and targets[target].is_cleared)
  (paired.count(choice => choice is none), reopened, meters)
}

// Lists every way to pair them, including those whose pairs cross.
fn all_pairings(findings: [Meter], targets: [Target], tolerance: Int) -> List<List<Size?>> {
  var pairings: List<List<Size?>> = [[]]
  for at in findings {
    var longer = List<List<Size?>>()
    for pairing in pairings {
      longer.push(pairing + [none])
      for index, target in targets {
        if (at - target.at).abs() <= tolerance and not pairing.has(some(index)) {
          longer.push(pairing + [some(index)])
        }
      }
    }

    pairings = longer
  }

  pairings
}

test "no other pairing is better" (
  reported: Few<Near>,
  defects: Few<(Near, Bool)>,
  tolerance: Near,
) {
  findings: List<Meter> = reported.sorted().map(at => Meter(at))
  targets = defects.sorted().map(((at, is_cleared)) => Target { at, is_cleared })

  paired = pair_up(findings, targets, tolerance)
  pairings = all_pairings(findings, targets, tolerance)
  expect pairings.has(paired)
  expect pairings.all(other => cost(findings, targets, paired) <= cost(findings, targets, other))
}
