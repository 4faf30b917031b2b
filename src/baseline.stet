// Measures the frequency from samples that are far apart.

import ./consensus { Consensus, rate_is_between }
import ./estimate { Frequency }
import ./sample { Sample }
import ./settings { Settings }
import ./truth { Truth, drift_adds_up }
import ./units { Rate }

// Enough to choose good samples from, and few enough to try every pair.
const capacity = 16

// Samples in order of their ticks. Those with short round trips are kept longest.
pub type Baseline { pub readonly samples: List<Sample> }
  claim is_in_order(@samples) and @samples.size <= capacity

spec fn is_in_order(samples: [Sample]) -> Bool {
  every j in 0..samples.size {
    every i in 0..j { samples[i].tick < samples[j].tick }
  }
}

pub spec fn Baseline.ends_before(self, tick: Int) -> Bool {
  every sample in @samples { sample.tick < tick }
}

// There's an even pair and an odd pair that are far enough apart for their round trips.
pub spec fn Baseline.can_measure(self, settings: Settings) -> Bool {
  @samples.size >= 4 and every first in 0..2 {
    @samples[first].margin + @samples[first + 2].margin
      < (@samples[first + 2].tick - @samples[first].tick) * (settings.max_drift_ppb - 2)
  }
}

type Parity = Int where 0 <= it <= 1

// The average rate between two samples, give or take `margin`, in parts per billion.
data Slope {
  rate: i128 where -(1 << 106) <= it <= 1 << 106,
  margin: i128 where 0 <= it <= 1 << 107,
}

pub fn Baseline.new() -> Baseline { Baseline { samples: [] } }

pub fn Baseline.newest(self) -> Sample? { @samples.last() }

pub fn Baseline.add(edit self, sample: Sample, settings: Settings) {
  proved require @ends_before(sample.tick)
  claim @ends_before(sample.tick + 1)
  claim if old @samples.size < capacity { @samples == old @samples + [sample] }
  claim @samples.size >= old @samples.size
  claim every kept in @samples { kept == sample or (old @samples).has(kept) }

  @samples.push(sample)
  if @samples.size > capacity { _ = @samples.remove(least_useful(@samples, settings)) }
}

// A longer baseline gives a finer measurement, but a staler one. So the oldest sample goes once the
// rest can measure well within the oscillator's wander. Until then, crowded samples are thinned
// out.
fn least_useful(samples: [Sample], settings: Settings) -> Int {
  proved require samples.size >= 3 and is_in_order(samples)
  claim 0 <= result < samples.size

  rest = slope(samples[1], samples[samples.size - 1])
  if rest.margin <= min(settings.max_wander_ppb, settings.max_drift_ppb) / 4 { return 0 }

  var closest = 1
  for at in 2..samples.size {
    if gap_before(samples, at) < gap_before(samples, closest) { closest = at }
  }

  if samples[closest - 1].margin > samples[closest].margin { closest - 1 } else { closest }
}

fn gap_before(samples: [Sample], at: Int) -> Int {
  require 1 <= at < samples.size

  samples[at].tick - samples[at - 1].tick
}

// Returns a better frequency than `known`, or else `known` itself.
//
// It measures twice, from samples at even positions and from those at odd ones. No sample is in
// both, so one of the two is right whatever any one sample says. Where they differ, `end_to_end`
// decides. The known rate mustn't, or a false sample could stop the frequency partway to the truth.
pub fn Baseline.refine(self, known: Frequency, settings: Settings) -> Frequency {
  claim if known.is_within(settings.max_drift_ppb) { result.is_within(settings.max_drift_ppb) }
  claim if @samples.size < 4 { result == known }

  even = best_slope(@samples, 0) else return known
  odd = best_slope(@samples, 1) else return known

  // Such a measurement says less than the settings do.
  drift = i128(settings.max_drift_ppb)
  if max(even.margin, odd.margin) >= drift { return known }

  rate = Rate(median(even.rate, odd.rate, end_to_end(@samples)).clamp(-drift, drift))
  measured = max(even.furthest_from(rate), odd.furthest_from(rate)) + settings.max_wander_ppb
  Frequency { rate, margin: Int(min(measured, drift + rate.abs())) }
}

// The middle one of the rates from the first three samples to the last three. It takes no account
// of round trips, but no one sample can sway it: a sample that ends one pair and starts another
// pulls their rates in opposite directions.
fn end_to_end(samples: [Sample]) -> i128 {
  proved require samples.size >= 4 and is_in_order(samples)

  span = samples.size - 3
  median(
    slope(samples[0], samples[span]).rate,
    slope(samples[1], samples[span + 1]).rate,
    slope(samples[2], samples[span + 2]).rate,
  )
}

fn median(a: i128, b: i128, c: i128) -> i128 { c.clamp(min(a, b), max(a, b)) }

// The most precise slope between two samples whose positions have the given parity.
fn best_slope(samples: [Sample], parity: Parity) -> Slope? {
  proved require is_in_order(samples)
  claim if result is some(found) { is_measured(found, samples, parity) }
  claim is_best(result, samples, parity, samples.size)

  var best: Slope? = none
  for last in parity..samples.size by 2 {
    invariant if best is some(found) { is_measured(found, samples, parity) }
    invariant is_best(best, samples, parity, last)

    for first in parity..last by 2 {
      invariant if best is some(found) { is_measured(found, samples, parity) }
      invariant is_best(best, samples, parity, last)
      invariant every i in 0..min(first, last) {
        if i % 2 == parity { is_as_good(best, samples[i], samples[last]) }
      }

      candidate = slope(samples[first], samples[last])
      if best is some(found) and found.margin <= candidate.margin { continue }
      best = candidate
    }
  }

  best
}

fn slope(first: Sample, last: Sample) -> Slope {
  require first.tick < last.tick

  ticks = last.tick - first.tick

  // Each division loses less than 1, which the margin makes up for.
  Slope {
    rate: (last.offset - first.offset) / ticks,
    margin: (first.margin + last.margin) / ticks + 2,
  }
}

// How far the true average rate may be from `rate`.
fn Slope.furthest_from(self, rate: Rate) -> i128 { (@rate - rate).abs() + @margin }

// Whatever one sample says, the frequency either stays as it was or lands in any range that holds
// every rate that the other samples show. The range has to reach the rates that the settings allow.
pub proof fn one_sample_is_outvoted(
  baseline: Baseline,
  liar: Size,
  known: Frequency,
  low: Rate,
  high: Rate,
  settings: Settings,
) {
  require low <= settings.max_drift_ppb and -settings.max_drift_ppb <= high
  require others_agree(baseline.samples, liar, low, high)

  spec refined = baseline.refine(known, settings)
  claim low <= refined.rate <= high or refined == known and not baseline.can_measure(settings)

  if baseline.can_measure(settings) {
    is_precise_enough(baseline, 0, settings)
    is_precise_enough(baseline, 1, settings)
  }

  if baseline.samples.size >= 4 { end_to_end_is_not_swayed(baseline.samples, liar, low, high) }
  if best_slope(baseline.samples, 1 - liar % 2) is some(honest) { prove low <= honest.rate <= high }
}

// The same, for samples that are known by their values and not by their positions.
pub proof fn follows_the_consensus(
  baseline: Baseline,
  false_tick: Int,
  known: Frequency,
  settings: Settings,
  consensus: Consensus,
) {
  require consensus.is_sound(settings)
  require every sample in baseline.samples { consensus.admits(sample, false_tick) }

  spec refined = baseline.refine(known, settings)
  claim consensus.has_rate(refined.rate) or refined == known and not baseline.can_measure(settings)

  liar = baseline.samples.find_where(sample => sample.tick == false_tick) else baseline.samples.size
  one_sample_is_outvoted(baseline, liar, known, consensus.low, consensus.high, settings)
}

proof fn is_precise_enough(baseline: Baseline, parity: Parity, settings: Settings) {
  require baseline.can_measure(settings)
  claim best_slope(baseline.samples, parity) is some(best) and best.margin < settings.max_drift_ppb

  first = baseline.samples[parity]
  last = baseline.samples[parity + 2]
  prove slope(first, last).margin < settings.max_drift_ppb
  prove is_as_good(best_slope(baseline.samples, parity), first, last)
}

proof fn end_to_end_is_not_swayed(samples: [Sample], liar: Size, low: Rate, high: Rate) {
  require 4 <= samples.size <= capacity and is_in_order(samples)
  require others_agree(samples, liar, low, high)
  claim low <= end_to_end(samples) <= high

  span = samples.size - 3
  rounds_into_range(samples[0], samples[span], low, high)
  rounds_into_range(samples[1], samples[span + 1], low, high)
  rounds_into_range(samples[2], samples[span + 2], low, high)

  // With four or five samples, the false one may be in two of the pairs.
  if span <= liar <= 2 {
    pulls_both_ways(samples[liar - span], samples[liar], samples[liar + span], low, high)
  }
}

// Rounding doesn't take a rate out of a range.
proof fn rounds_into_range(first: Sample, last: Sample, low: Rate, high: Rate) {
  require first.tick < last.tick
  claim if rate_is_between(first, last, low, high) { low <= slope(first, last).rate <= high }
}

// The rates into and out of a sample can't both be above the rate across it, or both below.
proof fn pulls_both_ways(first: Sample, middle: Sample, last: Sample, low: Rate, high: Rate) {
  require first.tick < middle.tick < last.tick and rate_is_between(first, last, low, high)
  claim low <= max(slope(first, middle).rate, slope(middle, last).rate)
  claim min(slope(first, middle).rate, slope(middle, last).rate) <= high
}

// Leaving one sample out, the rate between any two of the others is in the range.
spec fn others_agree(samples: [Sample], left_out: Int, low: Int, high: Int) -> Bool {
  every j in 0..samples.size {
    every i in 0..j {
      if i != left_out and j != left_out { rate_is_between(samples[i], samples[j], low, high) }
    }
  }
}

// No pair of that parity before `end` gives a more precise slope.
spec fn is_best(best: Slope?, samples: [Sample], parity: Parity, end: Int) -> Bool {
  every j in 0..min(end, samples.size) {
    every i in 0..j {
      if i % 2 == parity and j % 2 == parity { is_as_good(best, samples[i], samples[j]) }
    }
  }
}

spec fn is_as_good(best: Slope?, first: Sample, last: Sample) -> Bool {
  first.tick < last.tick and best is some(found) and found.margin <= slope(first, last).margin
}

spec fn is_measured(found: Slope, samples: [Sample], parity: Parity) -> Bool {
  any j in 0..samples.size {
    any i in 0..j {
      i % 2 == parity
        and j % 2 == parity
        and samples[i].tick < samples[j].tick
        and found == slope(samples[i], samples[j])
    }
  }
}

// The true frequency stays within the margin, even if the sample at one tick is false.
pub proof fn refined_frequency_holds(
  baseline: Baseline,
  false_tick: Int,
  known: Frequency,
  settings: Settings,
  truth: Truth,
) {
  require truth.keeps_to(settings) and known.holds(truth)
  require every sample in baseline.samples { sample.tick == false_tick or sample.holds(truth) }
  claim baseline.refine(known, settings).holds(truth)

  samples = baseline.samples
  liar = samples.find_where(sample => sample.tick == false_tick) else samples.size
  prove every j in 0..samples.size {
    every i in 0..j {
      if i != liar and j != liar { slope(samples[i], samples[j]).holds(truth) }
    }
  } by {
    slope_holds(samples[i], samples[j], settings, truth)
  }

  if best_slope(samples, 1 - liar % 2) is some(honest) { prove honest.holds(truth) }
}

// The margin reaches the range over which the drift wanders.
spec fn Slope.holds(self, truth: Truth) -> Bool {
  @rate - @margin <= truth.most_drift and truth.least_drift <= @rate + @margin
}

proof fn slope_holds(first: Sample, last: Sample, settings: Settings, truth: Truth) {
  require truth.keeps_to(settings) and first.tick < last.tick
  require first.holds(truth) and last.holds(truth)
  claim slope(first, last).holds(truth)

  drift_adds_up(truth, settings, first.tick, last.tick)
}
