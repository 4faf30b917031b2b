// Measures the frequency from samples that are far apart.

import ./estimate { Frequency }
import ./sample { Sample }
import ./settings { Settings }
import ./units { Rate }

// Enough to choose good samples from, and few enough to try every pair.
const capacity = 16

// Samples in order of their ticks. Those with short round trips are kept longest.
pub type Baseline { pub readonly samples: List<Sample> }
  claim is_in_order(@samples)

spec fn is_in_order(samples: [Sample]) -> Bool {
  every j in 0..samples.size {
    every i in 0..j { samples[i].tick < samples[j].tick }
  }
}

pub spec fn Baseline.ends_before(self, tick: Int) -> Bool {
  every sample in @samples { sample.tick < tick }
}

type Parity = Int where 0 <= it <= 1

// The average rate between two samples, give or take `margin`, in parts per billion.
data Slope {
  rate: i128 where -(1 << 106) <= it <= 1 << 106,
  margin: i128 where 0 <= it <= 1 << 107,
}

pub fn Baseline.new() -> Baseline { Baseline { samples: [] } }

pub fn Baseline.newest(self) -> Sample? { @samples.last() }

pub fn Baseline.add(edit self, sample: Sample, settings: Settings) {
  proved require @ends_before(sample.tick)
  claim @ends_before(sample.tick + 1)

  @samples.push(sample)
  if @samples.size > capacity { _ = @samples.remove(least_useful(@samples, settings)) }
}

// A longer baseline gives a finer measurement, but a staler one. So the oldest sample goes once the
// rest can measure well within the oscillator's wander. Until then, crowded samples are thinned
// out.
fn least_useful(samples: [Sample], settings: Settings) -> Int {
  proved require samples.size >= 3 and is_in_order(samples)
  claim 0 <= result < samples.size

  rest = slope(samples[1], samples[samples.size - 1])
  if rest.margin <= min(settings.max_wander_ppb, settings.max_drift_ppb) / 4 { return 0 }

  var closest = 1
  for at in 2..samples.size {
    if gap_before(samples, at) < gap_before(samples, closest) { closest = at }
  }

  if samples[closest - 1].margin > samples[closest].margin { closest - 1 } else { closest }
}

fn gap_before(samples: [Sample], at: Int) -> Int {
  require 1 <= at < samples.size

  samples[at].tick - samples[at - 1].tick
}

// Returns a better frequency than `known`, or else `known` itself.
//
// It measures twice, from samples at even positions and from those at odd ones, and moves only as
// far as both measurements ask. No sample is in both, so no sample can move the frequency by
// itself.
pub fn Baseline.refine(self, known: Frequency, settings: Settings) -> Frequency {
  claim if known.is_within(settings.max_drift_ppb) { result.is_within(settings.max_drift_ppb) }

  even = best_slope(@samples, 0) else return known
  odd = best_slope(@samples, 1) else return known

  // Such a measurement says less than the settings do.
  drift = i128(settings.max_drift_ppb)
  if max(even.margin, odd.margin) >= drift { return known }

  agreed = i128(known.rate).clamp(min(even.rate, odd.rate), max(even.rate, odd.rate))
  rate = Rate(agreed.clamp(-drift, drift))
  measured = max(even.furthest_from(rate), odd.furthest_from(rate)) + settings.max_wander_ppb
  Frequency { rate, margin: Int(min(measured, drift + rate.abs())) }
}

// The most precise slope between two samples whose positions have the given parity.
fn best_slope(samples: [Sample], parity: Parity) -> Slope? {
  proved require is_in_order(samples)
  claim if result is some(found) { is_measured(found, samples, parity) }

  var best: Slope? = none
  for last in parity..samples.size by 2 {
    invariant if best is some(found) { is_measured(found, samples, parity) }

    for first in parity..last by 2 {
      candidate = slope(samples[first], samples[last])
      if best is some(found) and found.margin <= candidate.margin { continue }
      best = candidate
    }
  }

  best
}

fn slope(first: Sample, last: Sample) -> Slope {
  require first.tick < last.tick

  ticks = last.tick - first.tick

  // Each division loses less than 1, which the margin makes up for.
  Slope {
    rate: (last.offset - first.offset) / ticks,
    margin: (first.margin + last.margin) / ticks + 2,
  }
}

// How far the true average rate may be from `rate`.
fn Slope.furthest_from(self, rate: Rate) -> i128 { (@rate - rate).abs() + @margin }

// Whatever one sample says, the frequency stays in any range that holds both the old frequency and
// every rate that the other samples show.
pub proof fn one_sample_is_outvoted(
  baseline: Baseline,
  liar: Size,
  known: Frequency,
  low: Rate,
  high: Rate,
  settings: Settings,
) {
  require known.is_within(settings.max_drift_ppb) and low <= known.rate <= high
  require others_agree(baseline.samples, liar, low, high)
  claim low <= baseline.refine(known, settings).rate <= high

  if best_slope(baseline.samples, 1 - liar % 2) is some(honest) { prove low <= honest.rate <= high }
}

// Leaving one sample out, the rate between any two of the others is in the range.
spec fn others_agree(samples: [Sample], left_out: Int, low: Int, high: Int) -> Bool {
  every j in 0..samples.size {
    every i in 0..j {
      if i != left_out and j != left_out { rate_is_between(samples[i], samples[j], low, high) }
    }
  }
}

spec fn rate_is_between(first: Sample, last: Sample, low: Int, high: Int) -> Bool {
  ticks = i128(last.tick - first.tick)
  low * ticks <= last.offset - first.offset <= high * ticks
}

spec fn is_measured(found: Slope, samples: [Sample], parity: Parity) -> Bool {
  any j in 0..samples.size {
    any i in 0..j {
      i % 2 == parity
        and j % 2 == parity
        and samples[i].tick < samples[j].tick
        and found == slope(samples[i], samples[j])
    }
  }
}
