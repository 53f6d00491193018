// Why a repair that was accepted counts for no defect.
import ./records { Repair }
import ./stretch { Meter }

pub data UnmatchedRepair { repair: Repair, reason: Reason }

pub type Reason =
  | nothing_in_reach                     // It may have a wrong place, kind or time.
  | midway(lower: Meter, higher: Meter)  // The nearest defects are equally near on its two sides.

pub UnmatchedRepair is Shown {
  fn text(self) -> Text {
    Repair { id, kind, stretch, .. } = @repair
    match @reason {
      :nothing_in_reach => "{id}: there was no {kind} to repair from {stretch}"
      :midway(lower, higher) => "{id}: {tie_text(kind, lower, higher)}"
    }
  }
}

internal fn tie_text(kind: Str, lower: Meter, higher: Meter) -> Text {
  "the {kind} at {lower} m is as near as the one at {higher} m, so it counts for neither"
}
