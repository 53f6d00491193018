// What inspection trains and repair crews report.
import json { Json }
import ./policy { Name, Reading }
import ./stretch { Meter, Stretch }

pub data Finding { kind: Name, at: Meter, size: Reading }

// No field has a default, since a run that left one out could clear a defect by accident.
pub data Run {
  id: Name,
  time: Moment,            // When the run began.
  measures: List<Name>,    // The kinds of fault that this train can find.
  covered: List<Stretch>,  // Where it was measuring. It skipped everything else.
  findings: List<Finding>,
}

pub Run is Json
