// What a boot that was set leaves for the next one that is.

import ./estimate { Estimate, Frequency }
import ./sample { Sample }
import ./tracker { Source, Tracker }

// It holds none of that boot's samples, since the ticks of two boots can't be compared.
pub type Handover { pub readonly frequency: Frequency, pub readonly source: Source }

pub fn Handover.of(tracker: Tracker) -> Handover {
  Handover { frequency: tracker.estimate.frequency, source: tracker.source.carried() }
}

pub fn Handover.tracker_from(self, first: Sample) -> Tracker {
  Tracker.resume(Estimate { anchor: first, frequency: @frequency }, @source)
}
