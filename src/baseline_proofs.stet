// Why no one sample can sway the frequency, or take the truth out of its margin.

part of baseline

// Whatever one sample says, a measured rate is in any range that holds every rate that the other
// samples show. The range has to reach the rates that the settings allow.
pub proof fn one_sample_is_outvoted(
  baseline: Baseline,
  liar: Size,
  low: Rate,
  high: Rate,
  settings: Settings,
) {
  require low <= settings.max_drift_ppb and -settings.max_drift_ppb <= high
  require others_agree(baseline.samples, liar, low, high)
    or others_measure(baseline.samples, liar, low, high, settings)
  claim if baseline.measure(settings) is some(found) {
    low <= found.rate <= high
  } else {
    not baseline.can_measure(settings)
  }

  samples = baseline.samples
  if baseline.can_measure(settings) {
    is_precise_enough(baseline, 0, settings)
    is_precise_enough(baseline, 1, settings)
    can_decide(baseline, settings)
  }

  if samples.size >= 4 and best_slope(samples, 1 - liar % 2) is some(honest) {
    if others_agree(samples, liar, low, high) {
      end_to_end_is_not_swayed(samples, liar, low, high)
      prove low <= honest.rate <= high
    } else {
      precise_end_to_end_is_not_swayed(samples, liar, low, high, settings)
      prove every j in 0..samples.size {
        every i in 0..j {
          if i != liar and j != liar { slope(samples[i], samples[j]).fits(low, high, settings) }
        }
      } by {
        measurement_fits(samples[i], samples[j], low, high, settings)
      }

      prove honest.fits(low, high, settings)
    }
  }
}

// The same, for samples that are known by their values and not by their positions.
pub proof fn follows_the_consensus(
  baseline: Baseline,
  false_tick: Int,
  settings: Settings,
  consensus: Consensus,
) {
  require consensus.is_sound(settings)
  require every sample in baseline.samples { consensus.admits(sample, false_tick) }
  claim if baseline.measure(settings) is some(found) {
    consensus.has_rate(found.rate)
  } else {
    not baseline.can_measure(settings)
  }

  liar = baseline.samples.find_where(sample => sample.tick == false_tick) else baseline.samples.size
  one_sample_is_outvoted(baseline, liar, consensus.low, consensus.high, settings)
}

proof fn is_precise_enough(baseline: Baseline, parity: Parity, settings: Settings) {
  require baseline.can_measure(settings)
  claim best_slope(baseline.samples, parity) is some(best) and best.margin < settings.max_drift_ppb

  first = baseline.samples[parity]
  last = baseline.samples[parity + 2]
  prove slope(first, last).margin < settings.max_drift_ppb
}

proof fn can_decide(baseline: Baseline, settings: Settings) {
  require baseline.can_measure(settings)

  spec margin = end_to_end(baseline.samples).margin
  claim margin < 2 * settings.max_drift_ppb
  claim baseline.samples.size == 4 or margin < 2 * settings.max_wander_ppb

  // Each of the three pairs is far enough apart, so the widest margin is narrow enough.
  samples = baseline.samples
  span = samples.size - 3
  deciding = baseline.deciding_margin(settings)
  apart_is_precise(samples[0], samples[span], deciding)
  apart_is_precise(samples[1], samples[span + 1], deciding)
  apart_is_precise(samples[2], samples[span + 2], deciding)
}

proof fn apart_is_precise(first: Sample, last: Sample, margin: Int) {
  require first.tick < last.tick
  claim are_apart(first, last, margin) == (slope(first, last).margin < margin)
}

proof fn end_to_end_is_not_swayed(samples: [Sample], liar: Size, low: Rate, high: Rate) {
  require 4 <= samples.size <= capacity and is_in_order(samples)
  require others_agree(samples, liar, low, high)
  claim low <= end_to_end(samples).rate <= high

  // Each pair that leaves out the false sample is in the range.
  span = samples.size - 3
  rounds_into_range(samples[0], samples[span], low, high)
  rounds_into_range(samples[1], samples[span + 1], low, high)
  rounds_into_range(samples[2], samples[span + 2], low, high)

  // With four or five samples, the false one may be in two of the pairs.
  if span <= liar <= 2 {
    pulls_both_ways(samples[liar - span], samples[liar], samples[liar + span], low, high)
  }
}

// If it's precise enough to decide, then each of its pairs is far enough apart to count.
proof fn precise_end_to_end_is_not_swayed(
  samples: [Sample],
  liar: Size,
  low: Rate,
  high: Rate,
  settings: Settings,
) {
  require 4 <= samples.size <= capacity and is_in_order(samples)
  require others_measure(samples, liar, low, high, settings)

  spec decider = end_to_end(samples)
  claim if decider.margin < 2 * settings.max_drift_ppb { low <= decider.rate <= high }

  span = samples.size - 3
  measurement_fits(samples[0], samples[span], low, high, settings)
  measurement_fits(samples[1], samples[span + 1], low, high, settings)
  measurement_fits(samples[2], samples[span + 2], low, high, settings)
  if span <= liar <= 2 and decider.margin < 2 * settings.max_drift_ppb {
    counts_across(samples[liar - span], samples[liar], samples[liar + span], low, high, settings)
    pulls_both_ways(samples[liar - span], samples[liar], samples[liar + span], low, high)
  }
}

// If it's precise enough to count, the range holds all of its margin.
spec fn Slope.fits(self, low: Int, high: Int, settings: Settings) -> Bool {
  @margin >= 2 * settings.max_drift_ppb or low <= @rate - @margin and @rate + @margin <= high
}

proof fn measurement_fits(first: Sample, last: Sample, low: Rate, high: Rate, settings: Settings) {
  require first.tick < last.tick
  claim if measurement_is_between(first, last, low, high, settings) {
    slope(first, last).fits(low, high, settings)
  }
}

// If the pairs into and out of a sample both count, so does the pair across it.
proof fn counts_across(
  first: Sample,
  middle: Sample,
  last: Sample,
  low: Rate,
  high: Rate,
  settings: Settings,
) {
  require first.tick < middle.tick < last.tick
  require max(slope(first, middle).margin, slope(middle, last).margin) < 2 * settings.max_drift_ppb
  require measurement_is_between(first, last, low, high, settings)
  claim rate_is_between(first, last, low, high)

  apart_is_precise(first, middle, 2 * settings.max_drift_ppb)
  apart_is_precise(middle, last, 2 * settings.max_drift_ppb)
}

// Rounding doesn't take a rate out of a range.
proof fn rounds_into_range(first: Sample, last: Sample, low: Rate, high: Rate) {
  require first.tick < last.tick
  claim if rate_is_between(first, last, low, high) { low <= slope(first, last).rate <= high }
}

// The rates into and out of a sample can't both be above the rate across it, or both below.
proof fn pulls_both_ways(first: Sample, middle: Sample, last: Sample, low: Rate, high: Rate) {
  require first.tick < middle.tick < last.tick and rate_is_between(first, last, low, high)
  claim low <= max(slope(first, middle).rate, slope(middle, last).rate)
  claim min(slope(first, middle).rate, slope(middle, last).rate) <= high
}

// Leaving one sample out, the rate between any two of the others is in the range.
spec fn others_agree(samples: [Sample], left_out: Int, low: Int, high: Int) -> Bool {
  every j in 0..samples.size {
    every i in 0..j {
      if i != left_out and j != left_out { rate_is_between(samples[i], samples[j], low, high) }
    }
  }
}

// The same for the pairs that are far enough apart to count, with all that their margins allow.
spec fn others_measure(
  samples: [Sample],
  left_out: Int,
  low: Int,
  high: Int,
  settings: Settings,
) -> Bool {
  every j in 0..samples.size {
    every i in 0..j {
      if i != left_out and j != left_out {
        measurement_is_between(samples[i], samples[j], low, high, settings)
      }
    }
  }
}

// The true frequency stays within the margin, even if the sample at one tick is false.
pub proof fn measured_frequency_holds(
  baseline: Baseline,
  false_tick: Int,
  rate: Rate,
  settings: Settings,
  truth: Truth,
) {
  require truth.keeps_to(settings)
  require every sample in baseline.samples { sample.tick == false_tick or sample.holds(truth) }
  claim if baseline.measure(settings) is some(found) {
    found.frequency_at(rate, settings).holds(truth)
  }

  samples = baseline.samples
  liar = samples.find_where(sample => sample.tick == false_tick) else samples.size
  prove every j in 0..samples.size {
    every i in 0..j {
      if i != liar and j != liar { slope(samples[i], samples[j]).holds(truth) }
    }
  } by {
    slope_holds(samples[i], samples[j], settings, truth)
  }

  if best_slope(samples, 1 - liar % 2) is some(honest) { prove honest.holds(truth) }
}

// What honest samples measure precisely is within the wander of the truth.
pub proof fn precise_rate_is_near(baseline: Baseline, settings: Settings, truth: Truth) {
  require truth.keeps_to(settings) and every sample in baseline.samples { sample.holds(truth) }
  claim if baseline.measure(settings) is some(found) and found.is_precise(settings) {
    truth.is_near(found.rate, settings.max_wander_ppb)
  }

  samples = baseline.samples
  prove every j in 0..samples.size {
    every i in 0..j { slope(samples[i], samples[j]).holds(truth) }
  } by {
    slope_holds(samples[i], samples[j], settings, truth)
  }

  // The rate lies between these two, so it's no further from the truth than the worse of them.
  if best_slope(samples, 0) is some(even) { prove even.holds(truth) }
  if best_slope(samples, 1) is some(odd) { prove odd.holds(truth) }
}

// The margin reaches the range over which the drift wanders.
spec fn Slope.holds(self, truth: Truth) -> Bool {
  @rate - @margin <= truth.most_drift and truth.least_drift <= @rate + @margin
}

proof fn slope_holds(first: Sample, last: Sample, settings: Settings, truth: Truth) {
  require truth.keeps_to(settings) and first.tick < last.tick
  require first.holds(truth) and last.holds(truth)
  claim slope(first, last).holds(truth)

  drift_adds_up(truth, settings, first.tick, last.tick)
}
