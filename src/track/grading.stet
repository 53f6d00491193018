// How a defect earns its grade.
import ./policy { Kind, Policy, Rank, Reading }

// The rank that a grade would have if the grades went on past the worst.
pub type Level = Int where it >= 0

// What one run makes of a defect.
pub data Assessment {
  band: Rank = 0,  // The grade for its size alone.
  is_clustered: Bool = false,
  is_growing: Bool = false,
  is_recurring: Bool = false,
}

pub fn Assessment.escalations(self) -> Int {
  [@is_clustered, @is_growing, @is_recurring].count(applies => applies)
}

// Each escalation adds one to the band.
pub spec fn Assessment.earns_level(self) -> Int {
  @band
    + (if @is_clustered { 1 } else { 0 })
    + (if @is_growing { 1 } else { 0 })
    + (if @is_recurring { 1 } else { 0 })
}

// Escalation stops at the worst grade.
pub spec fn Assessment.earns(self, policy: Policy) -> Int {
  min(@earns_level(), policy.grades.size - 1)
}

pub fn Assessment.level(self) -> Level {
  claim result == @earns_level()

  @band + @escalations()
}

pub fn Assessment.grade(self, policy: Policy) -> Rank {
  require @band < policy.grades.size
  claim result == @earns(policy)

  min(@level(), policy.grades.size - 1)
}

// It has gained its kind's `growth`, or more, between the two readings.
internal fn has_grown(kind: Kind, earlier: Reading, latest: Reading) -> Bool {
  latest - earlier >= kind.growth
}
