// Why a repair or a clamp that was accepted didn't count, and the words for that.
import ./policy { Name }
import ./records { Clamp, Repair }
import ./stretch { Meter }
import ./worksite { Miss }

pub type Warning =
  | unmatched_repair(UnmatchedRepair)
  | unmatched_clamp(clamp: Clamp, reason: Miss)
  // It picked the defect that has this index and position, and wasn't fitted to it.
  | unfitted_clamp(clamp: Clamp, defect: Size, at: Meter, obstacle: Obstacle)

pub data UnmatchedRepair { repair: Repair, reason: Miss }

pub type Obstacle =
  | repaired
  | overdue
  | grade(Name)  // The defect's grade has no clamp speed.

pub Warning is Shown {
  fn text(self) -> Text {
    match self {
      :unmatched_repair(repair) => repair.text()
      :unmatched_clamp(clamp, :nothing_in_reach) => {
        "{clamp.id}: there was no {clamp.kind} to clamp at {clamp.at} m"
      }
      :unmatched_clamp(clamp, :midway(lower, higher)) => {
        "{clamp.id}: {tie_text(clamp.kind, lower, higher)}"
      }
      :unfitted_clamp(clamp, _, at, obstacle) => {
        "{clamp.id}: the {clamp.kind} at {at} m is {obstacle.word()}, so the clamp doesn't count"
      }
    }
  }
}

pub UnmatchedRepair is Shown {
  fn text(self) -> Text {
    Repair { id, kind, stretch, .. } = @repair
    match @reason {
      :nothing_in_reach => "{id}: there was no {kind} to repair from {stretch}"
      :midway(lower, higher) => "{id}: {tie_text(kind, lower, higher)}"
    }
  }
}

fn tie_text(kind: Str, lower: Meter, higher: Meter) -> Text {
  "the {kind} at {lower} m is as near as the one at {higher} m, so it counts for neither"
}

fn Obstacle.word(self) -> Text {
  match self {
    :repaired => "repaired"
    :overdue => "overdue"
    :grade(name) => name
  }
}
