// Measures the frequency from samples that are far apart.

import ./estimate { Frequency }
import ./sample { Sample }
import ./settings { Settings }
import ./units { Rate }

// Enough to choose good samples from, and few enough to try every pair.
const capacity = 16

// Samples in order of their ticks. Those with short round trips are kept longest.
pub type Baseline { pub readonly samples: List<Sample> }

// The average rate between two samples, give or take `margin`, in parts per billion.
data Slope { rate: i128, margin: i128 }

pub fn Baseline.new() -> Baseline { Baseline { samples: [] } }

pub fn Baseline.newest(self) -> Sample? { @samples.last() }

pub fn Baseline.add(edit self, sample: Sample, settings: Settings) {
  require @newest() is none or (@newest() is some(newest) and newest.tick < sample.tick)

  @samples.push(sample)
  if @samples.size > capacity { _ = @samples.remove(least_useful(@samples, settings)) }
}

// A longer baseline gives a finer measurement, but a staler one. So the oldest sample goes once the
// rest can measure well within the oscillator's wander. Until then, crowded samples are thinned
// out.
fn least_useful(samples: [Sample], settings: Settings) -> Int {
  require samples.size >= 3

  rest = slope(samples[1], samples[samples.size - 1])
  if rest.margin <= min(settings.max_wander_ppb, settings.max_drift_ppb) / 4 { return 0 }

  var closest = 1
  for at in 2..samples.size {
    if gap_before(samples, at) < gap_before(samples, closest) { closest = at }
  }

  if samples[closest - 1].margin > samples[closest].margin { closest - 1 } else { closest }
}

fn gap_before(samples: [Sample], at: Int) -> Int { samples[at].tick - samples[at - 1].tick }

// Returns a better frequency than `known`, or else `known` itself.
//
// It measures twice, from samples at even positions and from those at odd ones, and moves only as
// far as both measurements ask. No sample is in both, so no sample can move the frequency by
// itself.
pub fn Baseline.refine(self, known: Frequency, settings: Settings) -> Frequency {
  even = best_slope(@samples, 0) else return known
  odd = best_slope(@samples, 1) else return known

  // Such a measurement says less than the settings do.
  drift = i128(settings.max_drift_ppb)
  if max(even.margin, odd.margin) >= drift { return known }

  agreed = i128(known.rate).clamp(min(even.rate, odd.rate), max(even.rate, odd.rate))
  rate = agreed.clamp(-drift, drift)
  measured = max(even.furthest_from(rate), odd.furthest_from(rate)) + settings.max_wander_ppb
  Frequency { rate: Rate(rate), margin: Int(min(measured, drift + rate.abs())) }
}

// The most precise slope between two samples whose positions have the given parity.
fn best_slope(samples: [Sample], parity: Int) -> Slope? {
  var best: Slope? = none
  for last in parity..samples.size by 2 {
    for first in parity..last by 2 {
      candidate = slope(samples[first], samples[last])
      if best is some(found) and found.margin <= candidate.margin { continue }
      best = candidate
    }
  }

  best
}

fn slope(first: Sample, last: Sample) -> Slope {
  require first.tick < last.tick

  ticks = last.tick - first.tick

  // Each division loses less than 1, which the margin makes up for.
  Slope {
    rate: (last.offset - first.offset) / ticks,
    margin: (first.margin + last.margin) / ticks + 2,
  }
}

// How far the true average rate may be from `rate`.
fn Slope.furthest_from(self, rate: i128) -> i128 { (@rate - rate).abs() + @margin }
