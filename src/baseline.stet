// Measures the frequency from samples that are far apart.

part baseline_proofs

import bytes { Bytes }
import ./consensus { Consensus, measurement_is_between, rate_is_between }
import ./estimate { Frequency, worst_margin }
import ./sample { Sample }
import ./settings { Settings }
import ./truth { Truth, drift_adds_up }
import ./units { Rate, Tick }

// Enough to choose good samples from, and few enough to try every pair.
const capacity = 16

// Samples in order of their ticks. Those with short round trips are kept longest.
pub type Baseline { pub readonly samples: List<Sample> }
  // allow(slow-guard): the size is tested first, and it's small.
  claim @samples.size <= capacity and is_in_order(@samples)

pub Baseline is Bytes

spec fn is_in_order(samples: [Sample]) -> Bool {
  every j in 0..samples.size {
    every i in 0..j { samples[i].tick < samples[j].tick }
  }
}

// There's an even pair and an odd pair that are far enough apart for their round trips, and so are
// the three pairs that decide between them.
pub spec fn Baseline.can_measure(self, settings: Settings) -> Bool {
  if @samples.size < 4 { return false }

  span = @samples.size - 3
  drift = settings.max_drift_ppb
  deciding = @deciding_margin(settings)
  (every at in 0..2 { are_apart(@samples[at], @samples[at + 2], drift) })
    and every at in 0..3 { are_apart(@samples[at], @samples[at + span], deciding) }
}

// There's an even pair and an odd pair that each give the rate to within the wander.
pub spec fn Baseline.is_precise(self, settings: Settings) -> Bool {
  measures_to(@samples, settings.max_wander_ppb + 1)
}

spec fn Baseline.deciding_margin(self, settings: Settings) -> Int {
  drift = settings.max_drift_ppb
  2 * if @samples.size == 4 { drift } else { min(settings.max_wander_ppb, drift) }
}

// The two give a rate to better than `margin`. The 2 is for rounding.
spec fn are_apart(first: Sample, last: Sample, margin: Int) -> Bool {
  first.margin + last.margin < (last.tick - first.tick) * (margin - 2)
}

// The samples measure to any margin that `others` do, down to a quarter of the wander.
spec fn is_as_sharp(samples: [Sample], others: [Sample], settings: Settings) -> Bool {
  every margin: Int {
    if 4 * margin > settings.max_wander_ppb and measures_to(others, margin) {
      measures_to(samples, margin)
    }
  }
}

spec fn measures_to(samples: [Sample], margin: Int) -> Bool {
  has_pair(samples, 0, margin) and has_pair(samples, 1, margin)
}

spec fn has_pair(samples: [Sample], parity: Parity, margin: Int) -> Bool {
  any j in 0..samples.size {
    any i in 0..j {
      i % 2 == parity
        and j % 2 == parity
        and samples[i].tick < samples[j].tick
        and slope(samples[i], samples[j]).margin < margin
    }
  }
}

type Parity = Int where 0 <= it <= 1

// The average rate between two samples, give or take `margin`, in parts per billion.
data Slope {
  rate: i128 where -(1 << 106) <= it <= 1 << 106,
  margin: i128 where 0 <= it <= 1 << 107,
}

// The rate that the samples show, and the two slopes that it lies between.
pub type Measurement { pub readonly rate: Rate, even: Slope, odd: Slope }

pub fn Baseline.new() -> Baseline { Baseline { samples: [] } }

pub fn Baseline.ends_before(self, tick: Tick) -> Bool { @samples.all(sample => sample.tick < tick) }

pub fn Baseline.add(edit self, sample: Sample, settings: Settings) {
  proved require @ends_before(sample.tick)
  claim if old @samples.size < capacity { @samples == old @samples + [sample] }
  claim @samples.size >= old @samples.size
  claim every kept in @samples { kept == sample or (old @samples).has(kept) }

  // Making room never makes the measurement vaguer, unless it stays well within the wander.
  claim if old @samples.size == capacity { is_as_sharp(@samples, old @samples, settings) }
  claim if (old self).is_precise(settings) { @is_precise(settings) }

  @samples.push(sample)
  if @samples.size > capacity { _ = @samples.remove(least_useful(@samples, settings)) }
}

pub fn Baseline.clear(edit self) { @samples.clear() }

pub fn Baseline.keep_after(edit self, tick: Tick) {
  claim every kept in @samples { (old @samples).has(kept) }

  @samples.remove_range(0, @samples.partition_point(sample => sample.tick <= tick))
}

// A longer baseline gives a finer measurement, but a staler one. So the oldest sample goes once the
// rest can measure well within the oscillator's wander. Until then, crowded samples are thinned
// out, apart from any that the measurement needs. It can always do without the one that's just
// come.
fn least_useful(samples: [Sample], settings: Settings) -> Int {
  proved require samples.size >= 5 and is_in_order(samples)
  claim 0 <= result < samples.size
  claim is_as_sharp(samples.without(result), samples.without(samples.size - 1), settings)

  fine = min(settings.max_wander_ppb, settings.max_drift_ppb) / 4
  if doubt_without(samples, 0) <= fine { return 0 }

  var choice = samples.size - 1, least_gap = Int.max_value()
  allowed = doubt_without(samples, choice)
  for at in 1..samples.size {
    // Whatever has been chosen so far, the measurement can do without it.
    invariant 0 <= choice < samples.size and doubt_without(samples, choice) <= allowed

    slower = if samples[at - 1].margin > samples[at].margin { at - 1 } else { at }
    gap = gap_before(samples, at)
    if gap < least_gap and doubt_without(samples, slower) <= allowed {
      choice = slower
      least_gap = gap
    }
  }

  choice
}

// The margin of the vaguer of the two measurements that the other samples would give.
fn doubt_without(samples: [Sample], at: Int) -> i128 {
  proved require samples.size >= 5 and 0 <= at < samples.size and is_in_order(samples)
  claim every margin: Int {
    measures_to(samples.without(at), margin) == (result < margin)
  }

  rest = samples[..at] + samples[at + 1..]
  even = best_slope(rest, 0) else panic("four samples have an even pair")
  odd = best_slope(rest, 1) else panic("four samples have an odd pair")
  max(even.margin, odd.margin)
}

fn gap_before(samples: [Sample], at: Int) -> Int {
  require 1 <= at < samples.size

  samples[at].tick - samples[at - 1].tick
}

// Returns what the samples show, or none if they don't settle it.
//
// It measures twice, from samples at even positions and from those at odd ones. No sample is in
// both, so one of the two is right whatever any one sample says. Where they differ, `end_to_end`
// decides. The old rate mustn't, or a false sample could stop the frequency partway to the truth.
pub fn Baseline.measure(self, settings: Settings) -> Measurement? {
  claim if result is some(found) {
    @samples.size >= 4 and found.rate.abs() <= settings.max_drift_ppb
  }

  claim if result is some(found) { found.is_precise(settings) == @is_precise(settings) }

  even = try best_slope(@samples, 0)
  odd = try best_slope(@samples, 1)

  // Such a measurement says less than the settings do.
  drift = i128(settings.max_drift_ppb)
  doubt = max(even.margin, odd.margin)
  if doubt >= drift { return none }

  // A third measurement that's far vaguer than these two would choose between them by its noise.
  // The first four samples are held to less, so that there's a frequency as soon as there can be.
  decider = end_to_end(@samples)
  wanted = if @samples.size == 4 { drift } else { min(doubt + settings.max_wander_ppb, drift) }
  if not even.agrees_with(odd) and decider.margin >= 2 * wanted { return none }

  Measurement {
    rate: Rate(median(even.rate, odd.rate, decider.rate).clamp(-drift, drift)),
    even,
    odd,
  }
}

// Both slopes give the rate to within the wander, so it doesn't rest on any one sample.
pub fn Measurement.is_precise(self, settings: Settings) -> Bool {
  max(@even.margin, @odd.margin) <= settings.max_wander_ppb
}

// Gives any rate a margin that holds the truth, whichever of the two slopes is right.
pub fn Measurement.frequency_at(self, rate: Rate, settings: Settings) -> Frequency {
  measured = max(@even.furthest_from(rate), @odd.furthest_from(rate)) + settings.max_wander_ppb
  Frequency { rate, margin: Int(min(measured, worst_margin(rate, settings))) }
}

// The middle one of the rates from the first three samples to the last three, with the widest of
// their margins. No one sample can sway it: a sample that ends one pair and starts another pulls
// their rates in opposite directions.
fn end_to_end(samples: [Sample]) -> Slope {
  proved require samples.size >= 4 and is_in_order(samples)

  span = samples.size - 3
  a = slope(samples[0], samples[span])
  b = slope(samples[1], samples[span + 1])
  c = slope(samples[2], samples[span + 2])
  Slope { rate: median(a.rate, b.rate, c.rate), margin: max(a.margin, max(b.margin, c.margin)) }
}

fn median(a: i128, b: i128, c: i128) -> i128 { c.clamp(min(a, b), max(a, b)) }

// The most precise slope between two samples whose positions have the given parity.
fn best_slope(samples: [Sample], parity: Parity) -> Slope? {
  proved require is_in_order(samples)
  claim if result is some(found) { is_measured(found, samples, parity) }
  claim is_best(result, samples, parity, samples.size)

  var best: Slope? = none
  for last in parity..samples.size by 2 {
    invariant if best is some(found) { is_measured(found, samples, parity) }
    invariant is_best(best, samples, parity, last)

    for first in parity..last by 2 {
      invariant if best is some(found) { is_measured(found, samples, parity) }
      invariant is_best(best, samples, parity, last)
      invariant every i in 0..min(first, last) {
        if i % 2 == parity { is_as_good(best, samples[i], samples[last]) }
      }

      candidate = slope(samples[first], samples[last])
      if best is some(found) and found.margin <= candidate.margin { continue }
      best = candidate
    }
  }

  best
}

fn slope(first: Sample, last: Sample) -> Slope {
  require first.tick < last.tick

  ticks = last.tick - first.tick

  // Each division loses less than 1, which the margin makes up for.
  Slope {
    rate: (last.offset - first.offset) / ticks,
    margin: (first.margin + last.margin) / ticks + 2,
  }
}

// Each rate is within the other's margin, so either will do, even if one is false.
fn Slope.agrees_with(self, other: Slope) -> Bool {
  (@rate - other.rate).abs() <= min(@margin, other.margin)
}

// How far the true average rate may be from `rate`.
fn Slope.furthest_from(self, rate: Rate) -> i128 { (@rate - rate).abs() + @margin }

// No pair of that parity before `end` gives a more precise slope.
spec fn is_best(best: Slope?, samples: [Sample], parity: Parity, end: Int) -> Bool {
  every j in 0..min(end, samples.size) {
    every i in 0..j {
      if i % 2 == parity and j % 2 == parity { is_as_good(best, samples[i], samples[j]) }
    }
  }
}

spec fn is_as_good(best: Slope?, first: Sample, last: Sample) -> Bool {
  first.tick < last.tick and best is some(found) and found.margin <= slope(first, last).margin
}

spec fn is_measured(found: Slope, samples: [Sample], parity: Parity) -> Bool {
  any j in 0..samples.size {
    any i in 0..j {
      i % 2 == parity
        and j % 2 == parity
        and samples[i].tick < samples[j].tick
        and found == slope(samples[i], samples[j])
    }
  }
}
