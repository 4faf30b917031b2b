// A belief about the reference's time: a line through one sample, with a margin that widens away
// from it.

import ./sample { Sample }
import ./settings { Settings }
import ./truth { Truth, drift_adds_up }
import ./units { Rate, Tick }

// In parts per billion. It's wide enough for the difference between any two rates.
pub type RateMargin = Int where 0 <= it < 2_000_000_000

// The reference runs faster than the counter by `rate`, give or take `margin`.
pub data Frequency { rate: Rate, margin: RateMargin }

// The margin that allows for all the drift there may be, so no rate needs a wider one.
pub fn worst_margin(rate: Rate, settings: Settings) -> RateMargin {
  settings.max_drift_ppb + rate.abs()
}

// All that can be said before anything is measured.
pub fn Frequency.unknown(settings: Settings) -> Frequency {
  Frequency { rate: 0, margin: worst_margin(0, settings) }
}

// Moves to a rate that's only a guess, so the margin grows to cover all that it did before, as far
// as the settings allow such drift.
pub fn Frequency.moved_to(self, rate: Rate, settings: Settings) -> Frequency {
  margin = min(@margin + (rate - @rate).abs(), worst_margin(rate, settings))
  Frequency { rate, margin }
}

// The margin is no wider than the settings alone would make it.
pub spec fn Frequency.is_no_vaguer_than(self, drift: Int) -> Bool {
  @margin <= drift + max(@rate, -@rate)
}

pub spec fn Frequency.is_within(self, limit: Int) -> Bool { -limit <= @rate <= limit }

// No tick's drift is outside the margin, in the past or the future.
pub spec fn Frequency.holds(self, truth: Truth) -> Bool {
  @rate - @margin <= truth.least_drift and truth.most_drift <= @rate + @margin
}

pub data Estimate { anchor: Sample, frequency: Frequency }

pub spec fn Estimate.holds(self, truth: Truth) -> Bool {
  @anchor.holds(truth) and @frequency.holds(truth)
}

pub spec fn Estimate.holds_but_for(self, false_tick: Int, truth: Truth) -> Bool {
  (@anchor.tick == false_tick or @anchor.holds(truth)) and @frequency.holds(truth)
}

pub fn Estimate.offset_at(self, tick: Tick) -> i128 {
  @anchor.offset + i128(tick - @anchor.tick) * @frequency.rate
}

pub fn Estimate.margin_at(self, tick: Tick) -> i128 {
  @anchor.margin + i128(tick - @anchor.tick).abs() * @frequency.margin
}

// Whether the estimate and the sample can both be true.
pub fn Estimate.explains(self, sample: Sample) -> Bool {
  (sample.offset - @offset_at(sample.tick)).abs() <= sample.margin + @margin_at(sample.tick)
}

// An estimate that holds the truth at its anchor holds it at every other tick.
pub proof fn holds_at_any_tick(estimate: Estimate, tick: Tick, settings: Settings, truth: Truth) {
  require truth.keeps_to(settings) and estimate.holds(truth)

  spec margin = estimate.margin_at(tick)
  claim -margin <= truth.offset_at(tick) - estimate.offset_at(tick) <= margin

  drift_adds_up(truth, settings, min(tick, estimate.anchor.tick), max(tick, estimate.anchor.tick))
}
