// A clamp that's been fitted to one defect.
import ./policy { Reading, Speed }

pub data Fitting {
  since: Moment,
  until: Moment?,  // The last moment that it holds, or none if the defect was repaired by then.
  speed: Speed,
  size: Reading,  // The defect's latest reading when it was fitted.
}

pub fn Fitting.holds(self, time: Moment) -> Bool {
  claim result == not (time < @since or (@until is some(last) and time > last))

  if @until is some(last) { @since <= time <= last } else { @since <= time }
}
