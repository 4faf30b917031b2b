// What the exchanges that aren't false say about the frequency, for claims. None of this is built.

import ./sample { Sample }
import ./settings { Settings }
import ./units { Rate }

// Some samples, and a range of rates.
pub spec data Consensus { samples: List<Sample>, low: Rate, high: Rate }

// The range holds the rate between any two of the samples, and reaches what the settings allow.
pub spec fn Consensus.is_sound(self, settings: Settings) -> Bool {
  @low <= settings.max_drift_ppb and -settings.max_drift_ppb <= @high and every first in @samples {
    every last in @samples {
      if first.tick < last.tick { rate_is_between(first, last, @low, @high) }
    }
  }
}

pub spec fn Consensus.has_rate(self, rate: Int) -> Bool { @low <= rate <= @high }

// The sample is one of them, unless it's at the one tick where a false sample is allowed.
pub spec fn Consensus.admits(self, sample: Sample, false_tick: Int) -> Bool {
  sample.tick == false_tick or @samples.has(sample)
}

pub spec fn rate_is_between(first: Sample, last: Sample, low: Int, high: Int) -> Bool {
  ticks = i128(last.tick - first.tick)
  low * ticks <= last.offset - first.offset <= high * ticks
}
