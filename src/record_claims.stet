// The claims of DriftClock.record, in the order that it lists them. None of this is built.

part of driftclock

// What `record` is given. Each claim compares that with the clock `after` the call, or the verdict.
internal spec data Recording { before: DriftClock, exchange: Exchange }

internal spec fn Recording.sample(self) -> Sample? { Sample.of(@exchange, @before.settings) }

internal spec fn Recording.keeps_the_rate(self, after: DriftClock) -> Bool {
  after.frequency_ppb() == @before.frequency_ppb()
}

internal spec fn Recording.is_honest(self, truth: Truth) -> Bool {
  truth.allows(@exchange, @before.settings)
}

// --- What it takes from the exchange

internal spec fn Recording.reaches_the_received_tick(self, after: DriftClock) -> Bool {
  if after.state is not none {
    after.latest() == max(@before.latest(), @exchange.received_tick)
  }
}

// A boot is set by the first exchange that's used or relocks. It's only wild if it's too early.
internal spec fn Recording.sets_a_boot_unless_too_early(
  self,
  after: DriftClock,
  verdict: Verdict,
) -> Bool {
  if @before.state is none {
    (after.state is not none) == (verdict is :used | :relocked)
      and (verdict is :used) == (@sample() is some(first) and not @before.is_too_early(first))
  }
}

// An exchange that's accepted leaves the estimate at least as precise as it is itself.
internal spec fn Recording.is_as_precise_as_the_exchange(
  self,
  after: DriftClock,
  verdict: Verdict,
) -> Bool {
  if verdict is :used | :slow | :relocked {
    @sample() is some(accepted) and after.is_as_precise_as(accepted)
  }
}

// While it's still collecting samples, it uses any that's worth the wait and isn't wild. It keeps
// them all, unless they overlap. With a frequency from an earlier boot, it's choosier.
internal spec fn Recording.collects_five_samples(
  self,
  after: DriftClock,
  verdict: Verdict,
) -> Bool {
  kept = @before.samples()
  if kept.size < 5 and not @before.inherits() and @sample() is some(next) {
    if verdict is :used {
      after.samples() == kept + [next] or not are_in_turn(kept + [next])
    } else {
      kept.last() is some(last)
        and (verdict is :wild | :relocked
          or next.sent_tick <= last.sent_tick
          or next.tick <= last.tick
          or next.margin > (next.tick - last.tick) * @before.settings.max_drift_ppb)
    }
  }
}

internal spec fn Recording.makes_up_no_sample(self, after: DriftClock) -> Bool {
  every kept in after.samples() { @sample() == kept or @before.samples().has(kept) }
}

// --- Wild exchanges and the suspect

internal spec fn Recording.uses_no_wild_sample(self, verdict: Verdict) -> Bool {
  if @before.state is some(state) and @sample() is some(given) {
    if tracker.is_wild(given, state.tracker.estimate) { verdict is not :used }
  }
}

internal spec fn Recording.does_not_steer_if_ignored(
  self,
  after: DriftClock,
  verdict: Verdict,
) -> Bool {
  if verdict is not :used | :relocked and @before.state is some(earlier) {
    after.state is some(later) and every tick: Tick {
      later.timeline.correction_at(tick) == earlier.timeline.correction_at(tick)
    }
  }
}

// A wild exchange is remembered until another one is used, is wild or contradicts it.
internal spec fn Recording.remembers_the_suspect(
  self,
  after: DriftClock,
  verdict: Verdict,
) -> Bool {
  after.suspect() == match verdict {
    :wild => as_suspect(@sample())
    :used | :relocked => none
    :slow if @contradicts_the_suspect() => none
    else => @before.suspect()
  }
}

// A later exchange is only wild again if it contradicts the suspect.
internal spec fn Recording.confirms_within_a_boot(self, verdict: Verdict) -> Bool {
  if @before.suspect() is some(:this_boot(first)) and @sample() is some(given) {
    if verdict is :wild and given.is_after(first) { @contradicts_the_suspect() }
  }
}

// One from an earlier boot is confirmed by any that's too early as well, unless that has this boot
// begin before it.
internal spec fn Recording.confirms_across_boots(self, verdict: Verdict) -> Bool {
  if @before.suspect() is some(:earlier_boot(first)) {
    (verdict is :relocked)
      == (@sample() is some(given)
        and @before.is_too_early(given)
        and not @before.begins_before(given, first.time - first.margin))
  }
}

internal spec fn Recording.contradicts_the_suspect(self) -> Bool {
  @before.suspect() is some(:this_boot(first))
    and @sample() is some(given)
    and contradicts(given, first, @before.settings)
}

// --- When the frequency moves

// The frequency only ever moves into the range that the other samples show, and does once it may.
internal spec fn Recording.follows(
  self,
  after: DriftClock,
  verdict: Verdict,
  consensus: Consensus,
  false_tick: Int,
) -> Bool {
  if consensus.is_sound(@before.settings) and @before.rests_on(consensus, false_tick) {
    (after.rests_on(consensus, false_tick)
        or @sample() is some(other) and not consensus.admits(other, false_tick))
      and (consensus.has_rate(after.frequency_ppb()) and after.has_measured()
        or @keeps_the_rate(after)
          and (verdict is not :used
            or not after.can_measure()
            or after.refutes_its_measurement()
            or after.holds_over()))
  }
}

internal spec fn Recording.takes_no_refuted_rate(self, after: DriftClock) -> Bool {
  @keeps_the_rate(after) or not after.refutes(after.frequency_ppb())
}

internal spec fn Recording.needs_five_samples_to_measure(
  self,
  after: DriftClock,
  verdict: Verdict,
) -> Bool {
  if after.has_measured() and not @before.has_measured() {
    verdict is :used and after.samples().size >= 5
  }
}

// --- When the frequency stays

internal spec fn Recording.carries_a_rate_over_a_relock(
  self,
  after: DriftClock,
  verdict: Verdict,
) -> Bool {
  if verdict is :relocked and @before.has_measured() { after.source() is :carried_over }
}

// Only a relock or a change carries a rate over within a boot, and it then stays until it may go.
internal spec fn Recording.holds_a_carried_rate(self, after: DriftClock, verdict: Verdict) -> Bool {
  was_carried = @before.source() is :carried_over
  if after.source() is :carried_over {
    (was_carried or verdict is :relocked or @before.sees_a_change(@exchange))
      and @keeps_the_rate(after)
  } else {
    not was_carried or @may_replace_the_rate(after)
  }
}

internal spec fn Recording.holds_a_calibration(self, after: DriftClock) -> Bool {
  if @before.source() is :calibrated and after.source() is not :calibrated {
    @may_replace_the_rate(after)
  }
}

// The samples rule the old rate out, or are precise.
internal spec fn Recording.may_replace_the_rate(self, after: DriftClock) -> Bool {
  rules_out(after.samples(), @before.frequency_ppb(), @before.settings) or after.is_precise()
}

// After a restart, the doubt grows no faster until a relock or until that frequency is replaced.
internal spec fn Recording.holds_an_inherited_margin(
  self,
  after: DriftClock,
  verdict: Verdict,
) -> Bool {
  if after.inherits() {
    @before.inherits() and after.frequency().margin <= @before.frequency().margin
  } else {
    not @before.inherits() or verdict is :relocked or after.source() is :measured
  }
}

// Only a false exchange can spoil a good rate.
internal spec fn Recording.keeps_a_good_rate(self, after: DriftClock, truth: Truth) -> Bool {
  if truth.keeps_to(@before.settings) and @before.has_good_rate(truth) {
    after.has_good_rate(truth) or @sample() is not none and not @is_honest(truth)
  }
}

// After an honest relock, a true rate that was measured or given is good, whatever came before.
internal spec fn Recording.relocks_to_a_good_rate(
  self,
  after: DriftClock,
  verdict: Verdict,
  truth: Truth,
) -> Bool {
  if truth.keeps_to(@before.settings) and @is_honest(truth) and verdict is :relocked {
    after.has_good_rate(truth)
      or @before.source() is :nominal
      or not truth.is_near(after.frequency_ppb(), 0)
  }
}

// --- The true time

// Only an exchange that's both false and believed can mislead the clock.
internal spec fn Recording.is_only_misled_by_a_lie(
  self,
  after: DriftClock,
  verdict: Verdict,
  false_tick: Int,
  truth: Truth,
) -> Bool {
  if @before.holds_but_for(false_tick, truth) {
    after.holds_but_for(false_tick, truth)
      or verdict is :used | :relocked and not @is_honest(truth) and @sample()?.tick != false_tick
  }
}

// An honest one that steers it puts it right again.
internal spec fn Recording.recovers_from_a_lie(
  self,
  after: DriftClock,
  verdict: Verdict,
  false_tick: Int,
  truth: Truth,
) -> Bool {
  if @before.holds_but_for(false_tick, truth) and @is_honest(truth) {
    verdict is not :used | :relocked or after.estimate_holds(truth)
  }
}

// Once it's back on the true time, it takes another false exchange to put it off.
internal spec fn Recording.stays_recovered(
  self,
  after: DriftClock,
  verdict: Verdict,
  since: Int,
  truth: Truth,
) -> Bool {
  if @before.holds_after(since, truth) {
    after.holds_after(since, truth)
      or verdict is :used | :relocked and not after.estimate_holds(truth)
  }
}

// A clock that hasn't been misled never takes an honest exchange for a false one.
internal spec fn Recording.accepts_an_honest_exchange(
  self,
  verdict: Verdict,
  truth: Truth,
) -> Bool {
  if @before.holds(truth) and @is_honest(truth) { verdict is :used | :slow | :stale }
}
