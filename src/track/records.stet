// What inspection trains and repair crews report.
import json { Json }
import ./policy { Name, Reading }
import ./stretch { Meter, Stretch }

pub data Finding { kind: Name, at: Meter, size: Reading }

// No field has a default, since a run that left one out could clear a defect by accident.
pub data Run {
  id: Name,
  time: Moment,            // When the run began.
  measures: List<Name>,    // The kinds of fault that this train can find.
  covered: List<Stretch>,  // Where it was measuring. It skipped everything else.
  findings: List<Finding>,
}

// A repair names a place and not a defect, so it means the same if an earlier run is filed late.
pub data Repair {
  id: Name,
  time: Moment,  // When the work was finished.
  kind: Name,
  stretch: Stretch,
}

pub Run is Json
pub Repair is Json
