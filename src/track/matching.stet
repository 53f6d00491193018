// Pairs one run's findings of one kind with the defects that are already known.
//
// Taking the nearest defect for each finding isn't enough. If a run reads 3 m long, it reports
// defects at 100 and 104 as 103 and 107. Giving 103 to 104 would leave 107 as a third defect.
import ./stretch { Distance, Meter }

// A known defect that a finding may be matched to.
pub data Target { at: Meter, is_cleared: Bool }

// What a set of pairs is judged by.
data Score { pairs: Int = 0, reopened: Int = 0, meters_off: i128 = 0 }

// It's of no more than `count` pairs, so its sums are far from overflowing.
spec fn Score.has_at_most(self, count: Int) -> Bool {
  0 <= @reopened <= @pairs <= count and 0 <= @meters_off <= count << 62
}

fn Score.with_pair(self, finding: Meter, target: Target) -> Score {
  Score {
    pairs: @pairs + 1,
    reopened: @reopened + if target.is_cleared { 1 } else { 0 },
    meters_off: @meters_off + (finding - target.at).abs(),
  }
}

fn Score.beats(self, other: Score) -> Bool {
  if @pairs != other.pairs { return @pairs > other.pairs }
  if @reopened != other.reopened { return @reopened < other.reopened }
  @meters_off < other.meters_off
}

// A set of pairs is a chain of links, so that sets can share their beginnings.
data Link { finding: Size, target: Size, previous: Size? }
data Chain { score: Score = Score {}, last_link: Size? = none }

// No two findings have the same partner.
pub spec fn shares_none(partners: [Size?]) -> Bool {
  every later in 0..partners.size {
    every earlier in 0..later {
      partners[later] is none or partners[later] != partners[earlier]
    }
  }
}

// The chain that ends with this link has only targets before `end`.
spec fn ends_before(last_link: Size?, links: [Link], end: Int) -> Bool {
  if last_link is some(index) { index < links.size and links[index].target < end } else { true }
}

// Returns each finding's target, or none if it's a new defect. No target is used twice. It pairs as
// many as it can, then reopens as few cleared defects as it can, and then keeps the total distance
// least. Both lists have to be in order of position.
pub fn pair_up(findings: [Meter], targets: [Target], tolerance: Distance) -> List<Size?> {
  require findings.is_sorted(), targets.is_sorted_by(target => target.at)
  claim never panics
  claim result.size == findings.size
  claim shares_none(result)
  claim every finding, paired in result {
    if paired is some(target) {
      target < targets.size and -tolerance <= findings[finding] - targets[target].at <= tolerance
    }
  }

  // Uncrossing two pairs never makes them worse, so this aligns the two lists, as a diff does.
  // best[n] is the best chain for the findings so far and the first n targets.
  var links = List<Link>(), best: List<Chain> = [Chain {}]
  for finding, at in findings {
    invariant every link in links { ends_before(link.previous, links, link.target) }
    invariant every count, chain in best { ends_before(chain.last_link, links, count) }
    invariant every count, chain in best { chain.score.has_at_most(count) }
    invariant every link in links { link.finding < findings.size }

    first = targets.partition_point(target => target.at < at - tolerance)
    end = targets.partition_point(target => target.at <= at + tolerance)
    best.grow_to(end + 1, best[best.size - 1])

    // The best chain that uses neither this finding nor the target that's being tried.
    var without_either = best[first]
    for target in first..end {
      invariant every link in links { ends_before(link.previous, links, link.target) }
      invariant every count, chain in best { ends_before(chain.last_link, links, count) }
      invariant ends_before(without_either.last_link, links, target)
      invariant every count, chain in best { chain.score.has_at_most(count) }
      invariant without_either.score.has_at_most(target)

      score = without_either.score.with_pair(at, targets[target])
      previous = without_either.last_link
      without_either = best[target + 1]

      if best[target].score.beats(best[target + 1].score) { best[target + 1] = best[target] }
      if score.beats(best[target + 1].score) {
        best[target + 1] = Chain { score, last_link: links.size }
        links.push(Link { finding, target, previous })
      }
    }
  }

  var paired = List<Size?>.filled(findings.size, none), next = best[best.size - 1].last_link
  while next is some(index) {
    invariant shares_none(paired)
    invariant every partner in paired {
      if partner is some(target) { ends_before(next, links, target) }
    }

    link = links[index]
    paired[link.finding] = link.target
    next = link.previous
  }

  paired
}
