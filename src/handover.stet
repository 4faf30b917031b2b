// What a boot that was set leaves for the next one that is.

import ./estimate { Estimate, Frequency }
import ./sample { Sample }
import ./timeline { Timeline }
import ./tracker { Source, Tracker }
import ./units { Floor }

// It holds none of that boot's samples, since the ticks of two boots can't be compared.
pub type Handover {
  pub readonly frequency: Frequency,
  pub readonly source: Source,
  pub readonly floor: Floor,
}

// Boot after boot could add up to any floor. This one is already so far beyond an Int of
// nanoseconds that every time and offset is out of range until a step, so a higher one would make
// no difference.
const highest_floor: i128 = 1 << 106

pub fn Handover.of(tracker: Tracker, timeline: Timeline) -> Handover {
  Handover {
    frequency: tracker.estimate.frequency,
    source: tracker.source.carried(),
    floor: min(timeline.end(), highest_floor),
  }
}

pub fn Handover.tracker_from(self, first: Sample) -> Tracker {
  Tracker.resume(Estimate { anchor: first, frequency: @frequency }, @source)
}
