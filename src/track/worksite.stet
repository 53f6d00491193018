// Where a crew worked. A repair or a clamp names no defect, so its worksite has to pick them.
import ./stretch { Meter, Stretch }

pub data Worksite { kind: Str, stretch: Stretch }

// Why a worksite picks no defect.
pub type Miss =
  | nothing_in_reach                     // Its record may have a wrong place, kind or time.
  | midway(lower: Meter, higher: Meter)  // The nearest defects are equally near on its two sides.
