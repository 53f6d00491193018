// Why a repair or a clamp that was accepted didn't count.
import ./policy { Name }
import ./records { Clamp }
import ./stretch { Meter }
import ./unmatched { UnmatchedRepair }

pub type Warning =
  | unmatched_repair(UnmatchedRepair)
  | unmatched_clamp(clamp: Clamp, reason: unmatched.Reason)
  // It picked the defect that has this index and position, and wasn't fitted to it.
  | unfitted_clamp(clamp: Clamp, defect: Size, at: Meter, obstacle: Obstacle)

pub type Obstacle =
  | repaired
  | overdue
  | grade(Name)  // The defect's grade has no clamp speed.

pub Warning is Shown {
  fn text(self) -> Text {
    match self {
      :unmatched_repair(repair) => repair.text()
      :unmatched_clamp(clamp, :nothing_in_reach) => {
        "{clamp.id}: there was no {clamp.kind} to clamp at {clamp.at} m"
      }
      :unmatched_clamp(clamp, :midway(lower, higher)) => {
        "{clamp.id}: {unmatched.tie_text(clamp.kind, lower, higher)}"
      }
      :unfitted_clamp(clamp, _, at, obstacle) => {
        "{clamp.id}: the {clamp.kind} at {at} m is {obstacle.word()}, so the clamp doesn't count"
      }
    }
  }
}

fn Obstacle.word(self) -> Text {
  match self {
    :repaired => "repaired"
    :overdue => "overdue"
    :grade(name) => name
  }
}
