// What the exchanges that aren't false say about the frequency, for claims. None of this is built.

import ./sample { Sample }
import ./settings { Settings }
import ./units { Rate }

// Some samples, and a range of rates.
pub spec data Consensus { samples: List<Sample>, low: Rate, high: Rate }

// The range reaches what the settings allow, and holds what the samples show in one of two ways.
pub spec fn Consensus.is_sound(self, settings: Settings) -> Bool {
  @low <= settings.max_drift_ppb
    and -settings.max_drift_ppb <= @high
    and (@holds_every_rate() or @holds_every_measurement(settings))
}

// It holds the rate between any two of the samples.
pub spec fn Consensus.holds_every_rate(self) -> Bool {
  every first in @samples {
    every last in @samples {
      if first.tick < last.tick { rate_is_between(first, last, @low, @high) }
    }
  }
}

// It holds all that the round trips allow, but only of pairs that are far enough apart to count.
pub spec fn Consensus.holds_every_measurement(self, settings: Settings) -> Bool {
  every first in @samples {
    every last in @samples { measurement_is_between(first, last, @low, @high, settings) }
  }
}

pub spec fn Consensus.has_rate(self, rate: Int) -> Bool { @low <= rate <= @high }

// The sample is one of them, unless it's at the one tick where a false sample is allowed.
pub spec fn Consensus.admits(self, sample: Sample, false_tick: Int) -> Bool {
  sample.tick == false_tick or @samples.has(sample)
}

pub spec fn rate_is_between(first: Sample, last: Sample, low: Int, high: Int) -> Bool {
  ticks = i128(last.tick - first.tick)
  low * ticks <= last.offset - first.offset <= high * ticks
}

// A pair doesn't count if its round trips could hide twice the drift that the settings allow. The 2
// that's added is for rounding.
pub spec fn measurement_is_between(
  first: Sample,
  last: Sample,
  low: Int,
  high: Int,
  settings: Settings,
) -> Bool {
  ticks = i128(last.tick - first.tick)
  doubt = first.margin + last.margin
  if doubt < ticks * 2 * settings.max_drift_ppb {
    (low + 2) * ticks + doubt <= last.offset - first.offset <= (high - 2) * ticks - doubt
  } else {
    true
  }
}
