// Works out which rates some samples rule out, and whether and where they contradict each other.

import ./sample { Sample }
import ./settings { Settings }
import ./truth { Truth, drift_adds_up }
import ./units { Rate, Tick }

// Whether the rate is more than the wander from every steady rate that fits some two of them.
pub fn rules_out(samples: [Sample], rate: Rate, settings: Settings) -> Bool {
  not allows(samples, rate - settings.max_wander_ppb, rate + settings.max_wander_ppb, settings)
}

// The same, but where they contradict each other, no one of them can rule it out against the rest.
pub fn tells_against(samples: [Sample], rate: Rate, settings: Settings) -> Bool {
  claim if result { rules_out(samples, rate, settings) }
  claim if is_consistent(samples, settings) { result == rules_out(samples, rate, settings) }

  if not rules_out(samples, rate, settings) { return false }
  if is_consistent(samples, settings) { return true }
  for at in 0..samples.size {
    if not rules_out(samples[..at] + samples[at + 1..], rate, settings) { return false }
  }

  true
}

// Whether they could all be honest, which takes a range of rates that's no wider than the wander.
pub fn is_consistent(samples: [Sample], settings: Settings) -> Bool {
  claim result == any low: Rate {
    allows(samples, low, low + settings.max_wander_ppb, settings)
  }

  // If any range will do, the highest that doesn't start too high will.
  var highest: i128 = 999_999_999
  for i, a in samples {
    invariant highest <= 999_999_999 and leaves_out_no_range(highest, samples, settings)
    invariant every done in samples[..i] { is_under(highest, done, samples, settings) }

    for b in samples {
      invariant highest <= 999_999_999 and leaves_out_no_range(highest, samples, settings)

      ticks = ticks_between(a, b)
      if ticks > 0 {
        highest = min(highest, most_gained(a, b, settings).floor_div(ticks))
      }
    }
  }

  if highest < -999_999_999 { return false }
  allows(samples, Int(highest), Int(highest) + settings.max_wander_ppb, settings)
}

// If they contradict each other whichever one is left out, no one false sample is to blame. The
// oscillator has changed or the reference has jumped, and this returns about when.
//
// The lowest ceiling on the rate is then far below the highest floor, so the later of those two
// pairs shows the new rate. It may still start before the change, and a sample from then could rule
// that rate out for days. So only its second half is trusted.
pub fn find_change(samples: [Sample], likely_rate: Rate, settings: Settings) -> Tick? {
  claim (result is not none) == show_a_change(samples, settings)

  // The first test is far quicker, and usually settles it.
  if fit_a_line(samples, likely_rate, settings) or is_consistent(samples, settings) { return none }
  for at in 0..samples.size {
    if is_consistent(samples[..at] + samples[at + 1..], settings) { return none }
  }

  max(middle_of_tightest(samples, 1, settings), middle_of_tightest(samples, -1, settings))
}

pub spec fn show_a_change(samples: [Sample], settings: Settings) -> Bool {
  not is_consistent(samples, settings)
    and every at in 0..samples.size { not is_consistent(samples.without(at), settings) }
}

// Whether an oscillator that kept to just this rate could have given them all.
fn fit_a_line(samples: [Sample], rate: Rate, settings: Settings) -> Bool {
  claim if result {
    allows(samples, rate, rate + settings.max_wander_ppb, settings)
  }

  // The offset that the line has at tick 0 can be no lower than this.
  least = samples.map(a => a.least_at_end(settings) - a.end_tick() * rate).max() else return true
  samples.all(b => least <= b.most_at_start(settings) - i128(b.sent_tick) * rate)
}

// 1 is for a ceiling on the rate, and -1 for a floor.
type Side = Int where it == 1 or it == -1

// The tick that's halfway through the pair which limits the rate the most on that side.
fn middle_of_tightest(samples: [Sample], side: Side, settings: Settings) -> Tick {
  var tightest: i128? = none, middle: Tick = 0
  for a in samples {
    for b in samples {
      ticks = side * ticks_between(a, b)
      if ticks <= 0 { continue }
      limit = most_gained(a, b, settings) / ticks
      if tightest is some(found) and found <= limit { continue }
      tightest = limit
      middle = a.tick + (b.tick - a.tick) / 2
    }
  }

  middle
}

// A rate, with or without the wander.
pub type Limit = Int where -2_000_000_000 < it < 2_000_000_000

// Whether every two of the samples fit an oscillator whose rate keeps between `low` and `high`.
fn allows(samples: [Sample], low: Limit, high: Limit, settings: Settings) -> Bool {
  samples.all(a => samples.all(b => pair_allows(a, b, low, high, settings)))
}

// If `b` came later, the pair puts a ceiling on the rate. Otherwise it puts a floor under it.
pub fn pair_allows(a: Sample, b: Sample, low: Limit, high: Limit, settings: Settings) -> Bool {
  ticks = ticks_between(a, b)
  ticks == 0 or ticks * (if ticks > 0 { low } else { high }) <= most_gained(a, b, settings)
}

// From the end of `a` to the start of `b`, which may be backward.
fn ticks_between(a: Sample, b: Sample) -> i128 { b.sent_tick - a.end_tick() }

// The most that the reference can have gained on the counter over those ticks.
fn most_gained(a: Sample, b: Sample, settings: Settings) -> i128 {
  b.most_at_start(settings) - a.least_at_end(settings)
}

spec fn leaves_out_no_range(highest: i128, samples: [Sample], settings: Settings) -> Bool {
  every low: Rate {
    if allows(samples, low, low + settings.max_wander_ppb, settings) { low <= highest }
  }
}

// The rate is under each ceiling that `a` and one of the others put on it.
spec fn is_under(rate: i128, a: Sample, others: [Sample], settings: Settings) -> Bool {
  every b in others {
    ticks = ticks_between(a, b)
    ticks <= 0 or rate <= most_gained(a, b, settings).floor_div(ticks)
  }
}

// Honest samples never contradict each other.
pub proof fn honest_samples_are_consistent(samples: [Sample], settings: Settings, truth: Truth) {
  require truth.keeps_to(settings) and samples.size <= 1 << 48
  require every sample in samples { sample.holds_at_both_ends(truth, settings) }
  claim is_consistent(samples, settings)

  low = truth.least_drift
  truth_is_allowed(samples, low, low + settings.max_wander_ppb, settings, truth)
}

// So one false sample never passes for a change.
pub proof fn one_false_sample_shows_no_change(
  samples: [Sample],
  false_at: Size,
  settings: Settings,
  truth: Truth,
) {
  require truth.keeps_to(settings) and false_at < samples.size <= 1 << 48
  require every at, sample in samples {
    at == false_at or sample.holds_at_both_ends(truth, settings)
  }

  claim not show_a_change(samples, settings)

  honest_samples_are_consistent(samples.without(false_at), settings, truth)
}

// Honest samples don't rule out a rate that the oscillator may run at.
pub proof fn true_rate_is_not_ruled_out(
  samples: [Sample],
  rate: Rate,
  settings: Settings,
  truth: Truth,
) {
  require truth.keeps_to(settings) and truth.is_near(rate, 0) and samples.size <= 1 << 48
  require every sample in samples { sample.holds_at_both_ends(truth, settings) }
  claim not rules_out(samples, rate, settings)

  wander = settings.max_wander_ppb
  truth_is_allowed(samples, rate - wander, rate + wander, settings, truth)
}

proof fn truth_is_allowed(
  samples: [Sample],
  low: Limit,
  high: Limit,
  settings: Settings,
  truth: Truth,
) {
  require truth.keeps_to(settings) and low <= truth.least_drift and truth.most_drift <= high
  require samples.size <= 1 << 48
    and every sample in samples { sample.holds_at_both_ends(truth, settings) }
  claim allows(samples, low, high, settings)

  prove every a in samples {
    every b in samples { pair_allows(a, b, low, high, settings) }
  } by {
    drift_adds_up(truth, settings, min(a.end_tick(), b.sent_tick), max(a.end_tick(), b.sent_tick))
  }
}
