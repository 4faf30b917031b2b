// Decides which samples to believe, and keeps the best estimate of the reference.

part tracker_proofs

import bytes { Bytes }
import ./baseline {
  Baseline, Measurement, follows_the_consensus, measured_frequency_holds, precise_rate_is_near,
}
import ./consensus { Consensus }
import ./estimate { Estimate, Frequency, RateMargin, holds_at_any_tick, worst_margin }
import ./evidence {
  find_change, honest_samples_are_consistent, is_consistent, rules_out, show_a_change,
  tells_against, true_rate_is_not_ruled_out,
}
import ./sample { Sample, are_in_turn }
import ./settings { Settings }
import ./truth { Truth }
import ./units { Rate, Tick }

// What became of an exchange. Only `used` and `relocked` steer the clock, but the others can still
// change it. Any verdict can move its latest tick on, a wild exchange is remembered and may call
// for a save, and a slow one can have that forgotten.
pub type Verdict =
  // The clock now steers by it.
  | used
  // It agrees with the estimate, but its round trip was too long to improve on it.
  | slow
  // It ended before the exchange that the clock steers by was sent, or it overlaps that one and
  // doesn't improve on it, as a second copy wouldn't.
  | stale
  // Its timestamps contradict each other.
  | impossible
  // It's further from the estimate than round trips and drift can explain, or it has this boot
  // begin before the last one ended.
  | wild
  // It agrees with the last wild one, and nothing between them was used or contradicted that. So
  // it's the estimate that was wrong, and the clock now steers by this.
  | relocked

// Where the frequency's rate came from.
pub type Source =
  // Nothing has been measured or given, so it's 0.
  | nominal
  // Nothing has been measured, and the caller gave it.
  | calibrated
  | measured
  // It was measured before a relock, a restart or a change that the samples showed.
  | carried_over

pub type Tracker {
  pub readonly estimate: Estimate,
  pub readonly source: Source = :nominal,
  // The frequency's margin is from an earlier boot, and so no sample may widen it.
  pub readonly is_inherited: Bool = false,
  // Earlier anchors, to measure the frequency from. A relock drops them all, and a change drops
  // those from before it. An anchor only joins them once a later sample has been used after it.
  baseline: Baseline = Baseline.new(),
  // The last wild sample, until one that's used or slow tells against it.
  pub readonly suspect: Sample? = none,
}

pub Tracker is Bytes

pub fn Tracker.new(estimate: Estimate, source: Source, is_inherited: Bool) -> Tracker {
  Tracker { estimate, source, is_inherited }
}

pub fn Source.was_measured(self) -> Bool { self is :measured | :carried_over }

// What the source becomes when measuring starts again.
pub fn Source.carried(self) -> Source {
  if self is :measured { :carried_over } else { self }
}

pub fn Tracker.calibrate(edit self, rate: Rate, settings: Settings) {
  apply_calibration(edit @estimate.frequency, edit @source, rate, settings)
}

// A Handover uses this too. It takes the two fields, since a saved Tracker keeps them apart.
pub fn apply_calibration(
  edit frequency: Frequency,
  edit source: Source,
  rate: Rate,
  settings: Settings,
) {
  frequency = frequency.moved_to(rate, settings)
  source = :calibrated
}

pub fn Tracker.record(edit self, sample: Sample, settings: Settings) -> Verdict {
  // --- The verdict

  // A sample that's new and isn't wild is used, unless the estimate is already more precise.
  spec anchor = old @estimate.anchor
  spec is_new = sample.sent_tick > anchor.sent_tick and sample.tick > anchor.tick
  claim if is_new and not is_wild(sample, old @estimate) {
    result == if sample.margin <= (old @estimate).margin_at(sample.tick) { :used } else { :slow }
  }

  // Any other is stale, unless it overlaps the anchor and leaves less doubt from there on.
  spec later = max(sample.tick, anchor.tick)
  spec doubt = sample.margin + (later - sample.tick) * old @estimate.frequency.margin
  spec is_better = sample.end_tick() > anchor.sent_tick and doubt < (old @estimate).margin_at(later)
  claim if is_new {
    result is not :stale
  } else {
    result == if is_better and not is_wild(sample, old @estimate) { :used } else { :stale }
  }

  claim if result is :used | :relocked { @estimate.anchor == sample }

  claim if result is not :used | :relocked {
    identical(self, Tracker { ..old self, suspect: @suspect })
  }

  // --- Wild samples and the suspect

  claim if is_wild(sample, old @estimate) {
    result is :wild | :relocked | :stale
      and @estimate.frequency.rate == old @estimate.frequency.rate
  }

  // It takes two wild samples to change anything but the suspect.
  claim if result is :relocked {
    old @suspect is some(first) and first.sent_tick < sample.sent_tick
  }

  claim @suspect == match result {
    :wild => some(sample)
    :used | :relocked => none
    :slow if old @suspect is some(first) and contradicts(sample, first, settings) => none
    else => old @suspect
  }

  claim if result is :wild and old @suspect is some(first) and sample.is_after(first) {
    contradicts(sample, first, settings)
  }

  // --- The samples that it keeps

  claim every kept in @samples() { kept == sample or (old self).samples().has(kept) }

  claim if result is :used and (old self).samples().size < 5 {
    @samples() == (old self).samples() + [sample]
      or not are_in_turn((old self).samples() + [sample])
  }

  // Only a relock or a change leaves it with fewer samples.
  claim @samples().size >= (old self).samples().size
    or result is :relocked
    or (old self).sees_a_change(sample, settings)

  // --- The frequency

  // The frequency never moves to a rate that the samples refute.
  claim @estimate.frequency.rate == old @estimate.frequency.rate
    or not @refutes(@estimate.frequency.rate, settings)

  claim every consensus: Consensus {
    every false_tick: Int {
      if consensus.is_sound(settings) and (old self).rests_on(consensus, false_tick) {
        (@rests_on(consensus, false_tick) or not consensus.admits(sample, false_tick))
          and (consensus.has_rate(@estimate.frequency.rate) and @source is :measured
            or @estimate.frequency.rate == old @estimate.frequency.rate
              and (result is not :used
                or not @can_measure(settings)
                or @refutes_its_measurement(settings)
                or @holds_over(settings)))
      }
    }
  }

  // A relock starts the measuring again. It carries over a rate that was measured, and keeps a
  // calibration as one.
  claim if result is :relocked {
    @samples().size == 1
      and @source == if old @source is :nominal | :calibrated { old @source } else { :carried_over }
      and @estimate.frequency.margin == settings.max_drift_ppb + @estimate.frequency.rate.abs()
  }

  claim @source is :measured or @estimate.frequency.rate == old @estimate.frequency.rate
  claim result is :relocked
    or @source == old @source
    or @source is :measured and result is :used and @samples().size >= 5
    or @source is :carried_over
      and old @source is :measured
      and (old self).sees_a_change(sample, settings)

  // A rate that's carried over or calibrated stays until the samples rule it out, or are precise.
  claim if old @source is :carried_over | :calibrated and @source != old @source {
    rules_out(@samples(), old @estimate.frequency.rate, settings) or @is_precise(settings)
  }

  // An inherited margin doesn't grow, and it's only given up in a relock or for a measured rate.
  claim if @is_inherited {
    old @is_inherited and @estimate.frequency.margin <= old @estimate.frequency.margin
  } else {
    not old @is_inherited or result is :relocked or @source is :measured
  }

  claim every truth: Truth {
    if truth.keeps_to(settings)
        and (old self).has_good_rate(truth, settings)
        and sample.is_honest(truth, settings) {
      @has_good_rate(truth, settings)
    }
  }

  // --- The true time

  claim every truth: Truth {
    every false_tick: Int {
      if truth.keeps_to(settings)
          and (old self).holds_but_for(false_tick, truth)
          and (sample.tick == false_tick or sample.holds(truth)) {
        @holds_but_for(false_tick, truth)
      }
    }
  }

  claim every truth: Truth {
    if truth.keeps_to(settings) and (old @estimate).holds(truth) and sample.holds(truth) {
      result is :used | :slow | :stale
    }
  }

  prove every truth: Truth {
    if truth.keeps_to(settings) and @estimate.holds(truth) and sample.holds(truth) {
      @estimate.explains(sample)
    }
  } by {
    holds_at_any_tick(@estimate, sample.tick, settings, truth)
  }

  verdict = @judge(sample, settings)
  if verdict is :used | :relocked { @suspect = none }
  match verdict {
    :used => @follow(sample, settings)
    :relocked => @relock(sample, settings)
    :wild => @suspect = sample
    // A long round trip can fit both the estimate and the suspect, and then it settles nothing.
    :slow => if not @suspect_explains(sample, settings) { @suspect = none }
    :stale | :impossible => {}
  }

  verdict
}

fn Tracker.judge(self, sample: Sample, settings: Settings) -> Verdict {
  if not sample.is_after(@estimate.anchor) {
    return if @has_worse_anchor_than(sample) { :used } else { :stale }
  }

  if @estimate.explains(sample) {
    return if sample.margin > @estimate.margin_at(sample.tick) { :slow } else { :used }
  }

  if @suspect is some(first) and confirms(sample, first, settings) { :relocked } else { :wild }
}

// A wild sample relocks if it's later than the last wild one, and agrees with it.
pub fn confirms(sample: Sample, suspect: Sample, settings: Settings) -> Bool {
  sample.is_after(suspect) and trusting(suspect, settings).explains(sample)
}

fn Tracker.suspect_explains(self, sample: Sample, settings: Settings) -> Bool {
  @suspect is some(suspect) and trusting(suspect, settings).explains(sample)
}

// A quick exchange can be over before the middle of a slow one, and one that the reference held can
// be sent before a worse one. The two are compared from the later of their ticks on.
fn Tracker.has_worse_anchor_than(self, sample: Sample) -> Bool {
  later = max(sample.tick, @estimate.anchor.tick)
  sample.end_tick() > @estimate.anchor.sent_tick
    and @estimate.explains(sample)
    and Estimate { ..@estimate, anchor: sample }.margin_at(later) < @estimate.margin_at(later)
}

// An anchor that overlaps its successor is just dropped, and so is one that overlaps the baseline.
fn Tracker.follow(edit self, sample: Sample, settings: Settings) {
  claim every truth: Truth {
    if truth.keeps_to(settings)
        and (old self).has_good_rate(truth, settings)
        and sample.is_honest(truth, settings) {
      @has_good_rate(truth, settings)
    }
  }

  anchor = @estimate.anchor
  if sample.is_after(anchor) and @baseline.ends_before(anchor.tick) {
    change = @change_shown_by(sample, settings)
    @baseline.add(anchor, settings)
    if change is some(tick) {
      @baseline.keep_after(tick)
      @doubt_rate(settings)
    }
  }

  @estimate.anchor = sample
  @refine(settings)
}

// This looks before the baseline makes room, which may drop the very samples that show the change.
// The first five are left alone, so that there's a frequency as soon as there can be.
fn Tracker.change_shown_by(self, sample: Sample, settings: Settings) -> Tick? {
  claim every truth: Truth {
    if truth.keeps_to(settings)
        and every kept in @samples() + [sample] { kept.is_honest(truth, settings) } {
      result is none
    }
  }

  if @baseline.samples.size < 4 { return none }
  samples = @baseline.samples + [@estimate.anchor, sample]
  prove every truth: Truth {
    if truth.keeps_to(settings) and every kept in samples { kept.is_honest(truth, settings) } {
      is_consistent(samples, settings)
    }
  } by {
    honest_samples_are_consistent(samples, settings, truth)
  }

  find_change(samples, @estimate.frequency.rate, settings)
}

// Updates the frequency from the baseline. Even a rate that stays gets its margin from there.
fn Tracker.refine(edit self, settings: Settings) {
  claim every truth: Truth {
    if truth.keeps_to(settings) and (old self).has_good_rate(truth, settings) {
      @has_good_rate(truth, settings)
    }
  }

  proof measurement_withstands_a_lie(self, settings)
  proof honest_samples_favor_the_truth(self, settings)

  measurement = @baseline.measure(settings) else return
  if @accepts(measurement, settings) {
    @estimate.frequency.rate = measurement.rate
    @source = :measured
    @is_inherited = false
  }

  @set_margin(measurement.frequency_at(@estimate.frequency.rate, settings).margin)
}

// Whether the measured rate should replace the one in use.
fn Tracker.accepts(self, measurement: Measurement, settings: Settings) -> Bool {
  samples = @baseline.samples + [@estimate.anchor]

  // No rate is taken up that the samples rule out. Those that contradict each other get no such
  // say, since a false one could rule out the truth.
  if rules_out(samples, measurement.rate, settings) and is_consistent(samples, settings) {
    return false
  }

  // A rate that's carried over or calibrated stays until the new one is precise, or they tell
  // against it.
  @source is :nominal | :measured
    or measurement.is_precise(settings)
    or tells_against(samples, @estimate.frequency.rate, settings)
}

// Two samples have contradicted the anchor. It may have been false, or the reference may have
// jumped or the oscillator changed. A margin can hide any of those, so no older sample is trusted,
// and nor is a margin from an earlier boot.
pub fn Tracker.relock(edit self, sample: Sample, settings: Settings) {
  @estimate.anchor = sample
  @baseline.clear()
  @is_inherited = false
  @doubt_rate(settings)
}

// Keeps the rate as a guess until it's measured again, but allows for all the drift there may be.
fn Tracker.doubt_rate(edit self, settings: Settings) {
  @source = @source.carried()
  @set_margin(worst_margin(@estimate.frequency.rate, settings))
}

// A margin that's inherited can only narrow.
fn Tracker.set_margin(edit self, margin: RateMargin) {
  if @is_inherited and margin > @estimate.frequency.margin { return }
  @estimate.frequency.margin = margin
}

// What follows from one sample alone.
fn trusting(sample: Sample, settings: Settings) -> Estimate {
  Estimate { anchor: sample, frequency: Frequency.unknown(settings) }
}
