// Pairs one run's findings of one kind with the defects that are already known.
//
// Taking the nearest defect for each finding isn't enough. If a run reads 3 m long, it reports
// defects at 100 and 104 as 103 and 107. Giving 103 to 104 would leave 107 as a third defect.
import ./policy { Reading, SizePerMeter }
import ./stretch { Distance, Meter }

// A finding, without its kind.
pub data Sighting { at: Meter, size: Reading }

// A known defect that a finding may be matched to, with the size that it was last measured at.
pub data Target { at: Meter, size: Reading, is_cleared: Bool }

spec fn is_in_reach(finding: Sighting, target: Target, tolerance: Distance) -> Bool {
  -tolerance <= finding.at - target.at <= tolerance
}

// What a set of pairs is judged by.
data Score {
  pairs: Int = 0,
  reopened: Int = 0,
  meters_off: i128 = 0,
  size_off: i128 = 0,            // In thousandths.
  uncleared_size_off: i128 = 0,  // The part of that which counts toward misfit.
}

// It's of no more than `count` pairs, so its sums are far from overflowing.
spec fn Score.has_at_most(self, count: Int) -> Bool {
  0 <= @reopened <= @pairs <= count
    and 0 <= @meters_off <= count << 62
    and 0 <= @uncleared_size_off <= @size_off <= count << 63
}

fn Score.with_pair(self, finding: Sighting, target: Target) -> Score {
  change = (finding.size.units - target.size.units).abs()
  Score {
    pairs: @pairs + 1,
    reopened: @reopened + if target.is_cleared { 1 } else { 0 },
    meters_off: @meters_off + (finding.at - target.at).abs(),
    size_off: @size_off + change,
    uncleared_size_off: @uncleared_size_off + if target.is_cleared { 0 } else { change },
  }
}

// The total misfit times the size per meter, in thousandths.
spec fn Score.scaled_misfit(self, size_per_meter: SizePerMeter) -> Int {
  @meters_off * size_per_meter.units + @uncleared_size_off
}

// Returns the total misfit as whole meters and the size that's left over. As a single number, it
// would have to be rounded, or could overflow.
fn Score.misfit(self, size_per_meter: SizePerMeter) -> (i128, i128) {
  rate = size_per_meter.units
  (@meters_off + @uncleared_size_off / rate, @uncleared_size_off % rate)
}

// A dense crowd spends most of its time here, and is much slower if this isn't inlined.
inline fn Score.beats(self, other: Score, size_per_meter: SizePerMeter?) -> Bool {
  proved require @uncleared_size_off >= 0, other.uncleared_size_off >= 0

  // Misfit comes before distance and size, and nothing is rounded.
  claim if size_per_meter is some(rate) and @pairs == other.pairs and @reopened == other.reopened {
    result
      == ((@scaled_misfit(rate), @meters_off, @size_off)
        < (other.scaled_misfit(rate), other.meters_off, other.size_off))
  }

  if @pairs != other.pairs { return @pairs > other.pairs }
  if @reopened != other.reopened { return @reopened < other.reopened }
  if size_per_meter is some(rate) {
    (mine, theirs) = (@misfit(rate), other.misfit(rate))
    if mine != theirs { return mine < theirs }
  }

  if @meters_off != other.meters_off { return @meters_off < other.meters_off }
  @size_off < other.size_off
}

// A set of pairs is a chain of links, so that sets can share their beginnings.
data Link { finding: Size, target: Size, previous: Size? }
data Chain { score: Score = Score {}, last_link: Size? = none }

spec fn Link.is_allowed(
  self,
  findings: [Sighting],
  targets: [Target],
  tolerance: Distance,
) -> Bool {
  @finding < findings.size
    and @target < targets.size
    and is_in_reach(findings[@finding], targets[@target], tolerance)
}

// No two findings have the same partner.
pub spec fn shares_none(partners: [Size?]) -> Bool {
  every later in 0..partners.size {
    every earlier in 0..later {
      partners[later] is none or partners[later] != partners[earlier]
    }
  }
}

// The chain that ends with this link has only targets before `end`.
spec fn ends_before(last_link: Size?, links: [Link], end: Int) -> Bool {
  if last_link is some(index) { index < links.size and links[index].target < end } else { true }
}

// It has a target within tolerance or none for each finding, and uses no target twice.
pub spec fn is_pairing(
  paired: [Size?],
  findings: [Sighting],
  targets: [Target],
  tolerance: Distance,
) -> Bool {
  paired.size == findings.size and shares_none(paired) and every finding, partner in paired {
    if partner is some(target) {
      target < targets.size and is_in_reach(findings[finding], targets[target], tolerance)
    }
  }
}

// Returns each finding's target, or none if it's a new defect. It pairs as many as it can, then
// reopens as few cleared defects as it can, then seeks the least misfit if it has a size per meter,
// and then the least distance. Sizes settle what's still tied, or two faults could swap readings,
// which would hide or invent growth. Both lists have to be in order of position. Their order within
// a meter settles any tie that's left, and is chosen in register/lineup.stet.
pub fn pair_up(
  findings: [Sighting],
  targets: [Target],
  tolerance: Distance,
  size_per_meter: SizePerMeter? = none,
) -> List<Size?> {
  require findings.is_sorted_by(finding => finding.at), targets.is_sorted_by(target => target.at)
  claim never panics
  claim is_pairing(result, findings, targets, tolerance)

  var paired = align(findings, targets, tolerance, size_per_meter)
  trade_partners(edit paired, findings, targets, tolerance, size_per_meter)
  paired
}

// Returns where the targets that are within tolerance of a finding begin and end.
fn reach_of(finding: Sighting, targets: [Target], tolerance: Distance) -> (Size, Size) {
  (
    targets.partition_point(target => target.at < finding.at - tolerance),
    targets.partition_point(target => target.at <= finding.at + tolerance),
  )
}

// Returns the best pairing in which no two pairs cross, by aligning the two lists as a diff does.
// Uncrossing two pairs never adds distance, so only sizes can make another pairing better.
fn align(
  findings: [Sighting],
  targets: [Target],
  tolerance: Distance,
  size_per_meter: SizePerMeter?,
) -> List<Size?> {
  proved require findings.is_sorted_by(finding => finding.at)
  proved require targets.is_sorted_by(target => target.at)
  claim never panics
  claim is_pairing(result, findings, targets, tolerance)

  // best[n] is the best chain for the findings so far and the first n targets.
  var links = List<Link>(), best: List<Chain> = [Chain {}]
  for finding, sighting in findings {
    invariant every link in links { ends_before(link.previous, links, link.target) }
    invariant every count, chain in best { ends_before(chain.last_link, links, count) }
    invariant every count, chain in best { chain.score.has_at_most(count) }
    invariant every link in links { link.is_allowed(findings, targets, tolerance) }

    (first, end) = reach_of(sighting, targets, tolerance)
    best.grow_to(end + 1, best[best.size - 1])

    // The best chain that uses neither this finding nor the target that's being tried.
    var without_either = best[first]
    for target in first..end {
      invariant every link in links { ends_before(link.previous, links, link.target) }
      invariant every count, chain in best { ends_before(chain.last_link, links, count) }
      invariant ends_before(without_either.last_link, links, target)
      invariant without_either.score.has_at_most(target)
      invariant every link in links { link.is_allowed(findings, targets, tolerance) }

      score = without_either.score.with_pair(sighting, targets[target])
      previous = without_either.last_link
      without_either = best[target + 1]

      if best[target].score.beats(best[target + 1].score, size_per_meter) {
        best[target + 1] = best[target]
      }

      if score.beats(best[target + 1].score, size_per_meter) {
        best[target + 1] = Chain { score, last_link: links.size }
        links.push(Link { finding, target, previous })
      }
    }
  }

  var paired = List<Size?>.filled(findings.size, none), next = best[best.size - 1].last_link
  while next is some(index) {
    invariant every partner in paired {
      if partner is some(target) { ends_before(next, links, target) }
    }

    link = links[index]
    paired[link.finding] = link.target
    next = link.previous
  }

  paired
}

// It has each target's finding, as `paired` has each finding's target.
spec fn are_holders(holders: [Size?], paired: [Size?]) -> Bool {
  (every target, holder in holders {
    if holder is some(finding) { finding < paired.size and paired[finding] == target }
  })
    and every finding, partner in paired {
      if partner is some(target) { target < holders.size and holders[target] == finding }
    }
}

// Gives a finding another target wherever that scores better, until none can gain. The finding that
// had that target gets the first one's in exchange, so this finds the pairs that ought to cross.
fn trade_partners(
  edit paired: [Size?],
  findings: [Sighting],
  targets: [Target],
  tolerance: Distance,
  size_per_meter: SizePerMeter?,
) {
  proved require is_pairing(paired, findings, targets, tolerance)
  proved require targets.is_sorted_by(target => target.at)
  claim never panics
  claim is_pairing(paired, findings, targets, tolerance)

  var holders = List<Size?>.filled(targets.size, none)
  for finding, partner in paired {
    invariant holders.size == targets.size and are_holders(holders, paired[..finding])

    if partner is some(target) { holders[target] = finding }
  }

  var has_traded = true
  while has_traded {
    invariant is_pairing(paired, findings, targets, tolerance)
    invariant holders.size == targets.size and are_holders(holders, paired)

    has_traded = false
    for finding, sighting in findings {
      invariant is_pairing(paired, findings, targets, tolerance)
      invariant holders.size == targets.size and are_holders(holders, paired)

      (first, end) = reach_of(sighting, targets, tolerance)
      for wanted in first..end {
        invariant is_pairing(paired, findings, targets, tolerance)
        invariant holders.size == targets.size and are_holders(holders, paired)

        held = paired[finding]
        rival = holders[wanted]
        if held == wanted { continue }

        var kept = Score {}, traded = Score {}.with_pair(sighting, targets[wanted])
        if held is some(target) { kept = kept.with_pair(sighting, targets[target]) }
        if rival is some(other) { kept = kept.with_pair(findings[other], targets[wanted]) }
        if held is some(target) and rival is some(other) {
          if (findings[other].at - targets[target].at).abs() > tolerance { continue }
          traded = traded.with_pair(findings[other], targets[target])
        }

        if not traded.beats(kept, size_per_meter) { continue }

        paired[finding] = wanted
        holders[wanted] = finding
        if rival is some(other) { paired[other] = held }
        if held is some(target) { holders[target] = rival }
        has_traded = true
      }
    }
  }
}
