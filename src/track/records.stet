// What inspection trains and repair crews report.
import json { Json }
import ./policy { Name, Reading }
import ./stretch { Meter, Stretch }
import ./worksite { Worksite }

pub data Finding { kind: Name, at: Meter, size: Reading }

// No field has a default, since a run that left one out could clear a defect by accident.
pub data Run {
  id: Name,
  time: Moment,            // When the run began.
  measures: List<Name>,    // The kinds of fault that this train can find.
  covered: List<Stretch>,  // Where it was measuring. It skipped everything else.
  findings: List<Finding>,
}

// A repair names a place and not a defect, so it means the same if an earlier run is filed late.
pub data Repair {
  id: Name,
  time: Moment,  // When the work was finished.
  kind: Name,
  stretch: Stretch,
}

// A clamp lets trains pass over a defect slowly, until it's repaired.
pub data Clamp { id: Name, time: Moment, kind: Name, at: Meter }

pub Run is Json
pub Repair is Json
pub Clamp is Json

pub fn Repair.site(self) -> Worksite {
  claim result.kind == @kind and result.stretch == @stretch

  Worksite { kind: @kind, stretch: @stretch }
}

// A clamp's worksite is its one meter.
pub fn Clamp.site(self) -> Worksite {
  claim result.kind == @kind and result.stretch.from == @at and result.stretch.to == @at

  Worksite { kind: @kind, stretch: Stretch { from: @at, to: @at } }
}
