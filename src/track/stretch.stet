// Positions along the line, in whole meters.
import json { Json }

// This bound is only here so that sums of positions and distances can't overflow.
internal const max_meters = 1_000_000_000_000_000_000

// A position may be negative, since some lines begin before their zero post.
pub type Meter = Int where -max_meters <= it <= max_meters
pub type Distance = Int where 0 <= it <= max_meters
pub type Length = Int where it >= 1

// Both ends are included, so a stretch from 7 to 7 is one meter of track.
pub data Stretch { from: Meter, to: Meter } where from <= to, "ends before it begins"

pub Stretch is Json

pub Stretch is Shown {
  fn text(self) -> Text { "{@from} to {@to} m" }
}

pub fn Stretch.has(self, meter: Int) -> Bool {
  claim result == not (meter < @from or meter > @to)

  @from <= meter <= @to
}

pub fn Stretch.length(self) -> Length { @to - @from + 1 }

pub fn Stretch.overlaps(self, other: Stretch) -> Bool { @from <= other.to and other.from <= @to }

pub fn Stretch.distance_to(self, meter: Meter) -> Int {
  claim result >= 0 and (result == 0) == @has(meter)
  claim if meter < @from { result == @from - meter }
  claim if meter > @to { result == meter - @to }

  max(0, max(@from - meter, meter - @to))
}

// Returns the part of this stretch that's within `reach` of `center`.
pub fn Stretch.around(self, center: Stretch, reach: Distance) -> Stretch {
  require @overlaps(center)
  claim every meter: Int {
    result.has(meter) == (@has(meter) and center.from - reach <= meter <= center.to + reach)
  }

  Stretch { from: max(@from, center.from - reach), to: min(@to, center.to + reach) }
}

pub spec fn is_covered(meter: Int, parts: [Stretch]) -> Bool {
  any part in parts { part.from <= meter <= part.to }
}
