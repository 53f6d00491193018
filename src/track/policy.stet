// What the technicians decide: tolerances, severity bands, speeds and repair deadlines.
import json { Json }
import ./stretch { Distance, Meter, Stretch }

pub type Name = Text where not it.is_blank(), "can't be blank"

// In km/h. At 0 the line is closed.
pub type Speed = Int where it >= 0

// How large a fault is, in whatever unit its kind is measured in. Larger is worse.
pub type Reading = Decimal(3) where it >= 0

// A difference of this much in size counts like one meter of distance in a match.
pub type SizePerMeter = Decimal(3) where it > 0

pub type Days = Int where it >= 0

// A grade's position in the policy's list, so a higher rank is worse.
pub type Rank = Size

pub data Grade {
  name: Name,
  speed: Speed?,  // A grade with no speed restricts nothing.
  repair_days: Days,
}

// A clamp holds for at most `days`. For a grade's name, `speeds` has what a clamped defect allows.
pub data ClampRule { days: Days, speeds: Map<Text, Speed> }
  where days >= 1, "a clamp has to hold for at least 1 day"

pub data Kind {
  tolerance: Distance,                   // How far from a defect a finding of it may be reported.
  bands: Map<Text, Reading>,             // For a grade's name, the smallest reading that earns it.
  growth: Reading,                       // A defect that has gained this much is growing.
  size_per_meter: SizePerMeter? = none,  // Without it, sizes only settle a tie in distance.
  clamp: ClampRule? = none,
} where growth > 0, "its growth has to be above 0"

// Defects are a cluster if `count` of them lie with the first and last `within` meters apart.
pub data ClusterRule { count: Size, within: Distance }
  where count >= 2, "a cluster needs at least 2 defects"

pub data Policy {
  line: Stretch,
  line_speed: Speed,
  margin: Distance,     // How far a restriction reaches beyond a defect's tolerance, on each side.
  grades: List<Grade>,  // The mildest is first.
  kinds: Map<Text, Kind>,
  cluster: ClusterRule,
  recurrence_days: Days,  // A fault that's found this soon after it cleared has returned.
}
  where line_speed > 0, "the line speed has to be above 0",
    grades.size > 0, "at least one grade is needed",
    has_unique_names(grades), "two grades have the same name",
    is_mildest_first(grades), "a grade allows more speed or more days than a milder one",
    kinds.all((_, kind) => kind.has_only(grades)), "a band names a grade that isn't listed",
    kinds.all((_, kind) => kind.has_rising_bands(grades)), "bands have to rise with the grades",
    kinds.all((_, kind) => kind.clamps_only(grades)), "a clamp names a grade that isn't listed",
    kinds.all((_, kind) => kind.has_easing_clamps(grades, line_speed)),
    "a clamp's grade needs a speed, and the clamp's has to be between that and the line speed",
    kinds.all((_, kind) => is_mildest_first(kind.clamped_grades(grades))),
    "with a clamp, a grade allows more speed than a milder one"

pub Policy is Json

fn has_unique_names(grades: [Grade]) -> Bool {
  Set.of(grades.map(grade => grade.name)).size == grades.size
}

// No grade allows more days or more speed than a milder one.
pub spec fn never_eases(grades: [Grade]) -> Bool {
  every worse in 0..grades.size {
    every milder in 0..worse {
      grades[worse].repair_days <= grades[milder].repair_days
        and if grades[milder].speed is some(limit) {
          grades[worse].speed is some(speed) and speed <= limit
        } else {
          true
        }
    }
  }
}

// Without this, raising a defect's grade could let trains run faster over it.
fn is_mildest_first(grades: [Grade]) -> Bool {
  claim result == never_eases(grades)

  for rank in 1..grades.size {
    if not grades[rank].is_as_strict_as(grades[rank - 1]) { return false }
  }

  true
}

fn Grade.is_as_strict_as(self, other: Grade) -> Bool {
  if @repair_days > other.repair_days { return false }
  limit = other.speed else return true
  @speed is some(speed) and speed <= limit
}

fn Kind.has_only(self, grades: [Grade]) -> Bool {
  @bands.all((name, _) => grades.any(grade => grade.name == name))
}

fn Kind.has_rising_bands(self, grades: [Grade]) -> Bool {
  starts = grades.filter_map(grade => @bands.get(grade.name))
  for at in 1..starts.size {
    if starts[at] <= starts[at - 1] { return false }
  }

  true
}

fn Kind.clamp_speed(self, grade: Grade) -> Speed? {
  rule = try @clamp
  rule.speeds.get(grade.name)
}

fn Kind.clamps_only(self, grades: [Grade]) -> Bool {
  rule = @clamp else return true
  rule.speeds.all((name, _) => grades.any(grade => grade.name == name))
}

fn Kind.has_easing_clamps(self, grades: [Grade], line_speed: Speed) -> Bool {
  grades.all(grade => {
    eased = @clamp_speed(grade) else return true
    grade.speed is some(own) and own < eased < line_speed
  })
}

// Returns the grades with this kind's clamp speeds in place of their own.
fn Kind.clamped_grades(self, grades: [Grade]) -> List<Grade> {
  grades.map(grade => Grade { ..grade, speed: @clamp_speed(grade) else grade.speed })
}

fn Kind.reaches(self, grade: Grade, size: Reading) -> Bool {
  @bands.get(grade.name) is some(least) and size >= least
}

// For this kind of fault, the grade has a band that begins at or below the size.
pub spec fn Policy.calls_for(self, rank: Int, kind: Str, size: Reading) -> Bool {
  0 <= rank < @grades.size
    and @kinds.get(kind) is some(rules)
    and rules.bands.get(@grades[rank].name) is some(least)
    and least <= size
}

// It's the worst grade that the size calls for, or the mildest if there's none.
pub spec fn Policy.is_band(self, rank: Int, kind: Str, size: Reading) -> Bool {
  (rank == 0 or @calls_for(rank, kind, size))
    and every worse in rank + 1..@grades.size { not @calls_for(worse, kind, size) }
}

// Returns the grade that a reading earns by its size alone. Below every band, that's the mildest.
pub fn Policy.band(self, kind: Kind, size: Reading) -> Rank {
  claim result < @grades.size
  claim result == 0 or kind.reaches(@grades[result], size)
  claim every rank in result + 1..@grades.size { not kind.reaches(@grades[rank], size) }

  @grades.find_last_where(grade => kind.reaches(grade, size)) else 0
}

internal fn Policy.kind(self, name: Str) -> read Kind {
  @kinds.get(name) else panic("a record with an unknown kind is refused")
}

// Returns the part of the line where a finding may be of a defect that was first reported at `at`.
internal fn Policy.window(self, kind: Str, at: Meter) -> Stretch {
  @line.around(Stretch { from: at, to: at }, @kind(kind).tolerance)
}

// If a clamp can be fitted to this kind at this grade, this is the speed that it allows.
pub spec fn Policy.clamp_allows(self, kind: Str, rank: Int) -> Speed? {
  rule = try (try @kinds.get(kind)).clamp
  rule.speeds.get((try @grades.get(rank)).name)
}

// A clamp allows more than its grade does, and never the line speed.
pub proof fn clamp_is_between(policy: Policy, kind: Str, rank: Int) {
  claim if policy.clamp_allows(kind, rank) is some(eased) {
    policy.grades.get(rank)?.speed is some(own) and own < eased < policy.line_speed
  }
}

// A clamped defect allows no more than one of a milder grade would, with its clamp if it has one.
pub proof fn worse_is_clamped_no_faster(policy: Policy, kind: Str, worse: Int, milder: Int) {
  require 0 <= milder <= worse < policy.grades.size
  claim if policy.clamp_allows(kind, worse) is some(eased)
      and policy.grades[milder].speed is some(own) {
    eased <= (policy.clamp_allows(kind, milder) else own)
  }
}

// The grade's repair days after `since`. For a grade that isn't listed, there are none.
pub spec fn Policy.due_after(self, rank: Int, since: Moment) -> Moment {
  since + 24h * (@grades.get(rank)?.repair_days else 0)
}

// So an escalation never buys time.
pub proof fn worse_is_due_no_later(
  policy: Policy,
  worse: Int,
  milder: Int,
  since: Moment,
  later: Moment,
) {
  require 0 <= milder <= worse < policy.grades.size, since <= later
  claim policy.due_after(worse, since) <= policy.due_after(milder, later)
}

internal fn Policy.deadline(self, grade: Rank, since: Moment) -> Moment {
  claim result == @due_after(grade, since)

  since + 24h * @grades[grade].repair_days
}
