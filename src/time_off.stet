// Says when the site wasn't working. No phase is timed through that, and no machine is blamed.
import ./breaks { Breaks }

pub data TimeOff {
  breaks: Breaks,
  off_shift: Duration,  // a machine that takes longer over anything has gone off shift
}
