// The terms that Tracker's claims are written in, and the lemmas that they need. None of this is
// built.

part of tracker

// The sample is further from the anchor, at the estimated rate, than both of their margins and the
// doubt about that rate can explain.
pub spec fn is_wild(sample: Sample, estimate: Estimate) -> Bool {
  ticks = sample.tick - estimate.anchor.tick
  surprise = sample.offset - estimate.anchor.offset - i128(ticks) * estimate.frequency.rate
  allowed = sample.margin + estimate.anchor.margin + i128(ticks).abs() * estimate.frequency.margin
  surprise < -allowed or allowed < surprise
}

// The two are further apart than their margins and any drift that the settings allow can explain.
pub spec fn contradicts(sample: Sample, other: Sample, settings: Settings) -> Bool {
  drift = i128(sample.tick - other.tick).abs() * settings.max_drift_ppb
  (sample.offset - other.offset).abs() > sample.margin + other.margin + drift
}

// The frequency holds the truth, and so does every sample that's kept, apart from any at one tick.
pub spec fn Tracker.holds_but_for(self, false_tick: Int, truth: Truth) -> Bool {
  @estimate.holds_but_for(false_tick, truth)
    and every sample in @baseline.samples { sample.tick == false_tick or sample.holds(truth) }
}

pub spec fn Tracker.rests_on(self, consensus: Consensus, false_tick: Int) -> Bool {
  consensus.admits(@estimate.anchor, false_tick)
    and every sample in @baseline.samples { consensus.admits(sample, false_tick) }
}

// All the samples that it has kept, oldest first.
pub spec fn Tracker.samples(self) -> [Sample] { @baseline.samples + [@estimate.anchor] }

pub spec fn Tracker.can_measure(self, settings: Settings) -> Bool {
  @baseline.can_measure(settings)
}

pub spec fn Tracker.is_precise(self, settings: Settings) -> Bool { @baseline.is_precise(settings) }

// The samples could all be honest, and two of them rule the rate out.
pub spec fn Tracker.refutes(self, rate: Rate, settings: Settings) -> Bool {
  rules_out(@samples(), rate, settings) and is_consistent(@samples(), settings)
}

pub spec fn Tracker.refutes_its_measurement(self, settings: Settings) -> Bool {
  @baseline.measure(settings) is some(found) and @refutes(found.rate, settings)
}

// The rate is carried over or calibrated, and the samples are too vague to replace it.
pub spec fn Tracker.holds_over(self, settings: Settings) -> Bool {
  @source is :carried_over | :calibrated
    and not @is_precise(settings)
    and not tells_against(@samples(), @estimate.frequency.rate, settings)
}

// All that it has kept is true. Its rate is a true one that's carried over or calibrated, or else
// it's near the truth and only precise measurements are to come.
pub spec fn Tracker.has_good_rate(self, truth: Truth, settings: Settings) -> Bool {
  rate = @estimate.frequency.rate
  @estimate.frequency.holds(truth)
    and (every sample in @samples() { sample.is_honest(truth, settings) })
    and (@source is :carried_over | :calibrated and truth.is_near(rate, 0)
      or @is_precise(settings) and truth.is_near(rate, settings.max_wander_ppb))
}

// Together with the next sample, those that it has kept show a change.
pub spec fn Tracker.sees_a_change(self, next: Sample, settings: Settings) -> Bool {
  show_a_change(@baseline.samples + [@estimate.anchor, next], settings)
}

pub spec fn Tracker.is_same_but_for_suspect(self, other: Tracker) -> Bool {
  @estimate == other.estimate
    and @source == other.source
    and @is_inherited == other.is_inherited
    and @baseline == other.baseline
}

// Two samples that both hold the truth never contradict each other.
pub proof fn honest_samples_agree(sample: Sample, other: Sample, settings: Settings, truth: Truth) {
  require truth.keeps_to(settings) and sample.holds(truth) and other.holds(truth)
  claim not contradicts(sample, other, settings)

  holds_at_any_tick(trusting(other, settings), sample.tick, settings, truth)
}

// Whatever one false sample says, a measurement gives any rate a margin that holds the truth, and
// its own rate is one that the other samples show.
proof fn measurement_withstands_a_lie(tracker: Tracker, settings: Settings) {
  spec baseline = tracker.baseline
  claim every truth: Truth {
    every false_tick: Int {
      every rate: Rate {
        if truth.keeps_to(settings)
            and tracker.holds_but_for(false_tick, truth)
            and baseline.measure(settings) is some(found) {
          found.frequency_at(rate, settings).holds(truth)
        }
      }
    }
  } by {
    measured_frequency_holds(baseline, false_tick, rate, settings, truth)
  }

  claim every consensus: Consensus {
    every false_tick: Int {
      if consensus.is_sound(settings)
          and every sample in baseline.samples { consensus.admits(sample, false_tick) } {
        if baseline.measure(settings) is some(found) {
          consensus.has_rate(found.rate)
        } else {
          not tracker.can_measure(settings)
        }
      }
    }
  } by {
    follows_the_consensus(baseline, false_tick, settings, consensus)
  }
}

// Honest samples don't rule out a true rate, and what they measure precisely is near the truth.
proof fn honest_samples_favor_the_truth(tracker: Tracker, settings: Settings) {
  spec samples = tracker.samples()
  spec rate = tracker.estimate.frequency.rate
  claim every truth: Truth {
    if truth.keeps_to(settings) and every sample in samples { sample.is_honest(truth, settings) } {
      (not truth.is_near(rate, 0) or not rules_out(samples, rate, settings))
        and if tracker.baseline.measure(settings) is some(found) and found.is_precise(settings) {
          truth.is_near(found.rate, settings.max_wander_ppb)
        }
    }
  } by {
    if truth.is_near(rate, 0) { true_rate_is_not_ruled_out(samples, rate, settings, truth) }
    precise_rate_is_near(tracker.baseline, settings, truth)
  }
}
