// A clamp that's been fitted to one defect.
import ./policy { Reading, Speed }

pub data Fitting {
  since: Moment,
  until: Moment,  // The last moment that it holds.
  speed: Speed,
  size: Reading,  // The defect's latest reading when it was fitted.
}
