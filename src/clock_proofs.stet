// The terms that DriftClock's claims are written in, and the lemmas that proved.stet needs. None of
// this is built, and users can't import it.

part of driftclock

// The reading covers the whole of the tick.
internal spec fn Reading.holds(self, tick: Tick, settings: Settings, truth: Truth) -> Bool {
  (@time_ns - @uncertainty_ns) * settings.ticks_per_second <= truth.start_of(tick)
    and truth.start_of(tick + 1) <= (@time_ns + @uncertainty_ns) * settings.ticks_per_second
}

// All that the clock believes is true, apart from any sample at one tick. If there is such a tick,
// it may also be wrong about when the last boot ended.
internal spec fn DriftClock.holds_but_for(self, false_tick: Int, truth: Truth) -> Bool {
  if not truth.keeps_to(@settings) { return false }
  if @state is some(state) {
    return state.tracker.holds_but_for(false_tick, truth)
      and state.timeline.holds_but_for(false_tick, truth)
  }

  @frequency().holds(truth)
    and if false_tick < 0 and @last_boot() is some(last) { last.earliest_end <= truth.origin }
}

internal spec fn DriftClock.holds(self, truth: Truth) -> Bool { @holds_but_for(-1, truth) }

// Every tick after `since`, even one that's still to come, is steered by an estimate that's true.
internal spec fn DriftClock.holds_after(self, since: Int, truth: Truth) -> Bool {
  @state is some(state) and state.timeline.holds_after(since, truth)
}

internal spec fn DriftClock.estimate_holds(self, truth: Truth) -> Bool {
  @state is some(state) and state.tracker.estimate.holds(truth)
}

// The reference's time when a tick begins, as the clock now estimates it, in nanoticks.
internal spec fn DriftClock.estimate_at(self, tick: Tick) -> Int {
  state = @state else return 0
  estimate = state.tracker.estimate
  tick * 1_000_000_000 + estimate.anchor.offset + (tick - estimate.anchor.tick) * @frequency_ppb()
}

// How far that estimate may be off, in nanoticks.
internal spec fn DriftClock.doubt_at(self, tick: Tick) -> Int {
  @state?.tracker.estimate.margin_at(tick) else 0
}

internal spec fn DriftClock.is_as_precise_as(self, given: Sample) -> Bool {
  @state is some(state)
    and state.tracker.estimate.anchor.tick <= given.tick
    and @doubt_at(given.tick) <= given.margin
}

internal spec fn DriftClock.has_step_after(self, tick: Tick) -> Bool {
  @state is some(state) and state.timeline.steps.has(tick)
}

// A tick's time before it's rounded, in nanoticks.
internal spec fn DriftClock.exact_time(self, tick: Tick) -> Int {
  tick * 1_000_000_000 + (@state?.timeline.offset_at(tick) else 0)
}

internal spec fn DriftClock.remembers(self, tick: Int) -> Bool {
  @state is some(state) and state.timeline.earliest <= tick <= state.timeline.latest
}

internal spec fn DriftClock.latest(self) -> Int { @state?.timeline.latest else -1 }

// Every sample that the clock has kept is one of these, apart from any at one tick.
internal spec fn DriftClock.rests_on(self, consensus: Consensus, false_tick: Int) -> Bool {
  if @state is some(state) { state.tracker.rests_on(consensus, false_tick) } else { true }
}

internal spec fn DriftClock.samples(self) -> [Sample] {
  if @state is some(state) { state.tracker.samples() } else { [] }
}

internal spec fn DriftClock.keeps(self, exchange: Exchange) -> Bool {
  Sample.of(exchange, @settings) is some(kept) and @samples().has(kept)
}

internal spec fn DriftClock.can_measure(self) -> Bool {
  @state is some(state) and state.tracker.can_measure(@settings)
}

internal spec fn DriftClock.refutes(self, rate: Rate) -> Bool {
  @state is some(state) and state.tracker.refutes(rate, @settings)
}

// Its samples could all be honest, and two of them rule out the rate that they measure.
internal spec fn DriftClock.refutes_its_measurement(self) -> Bool {
  @state is some(state) and state.tracker.refutes_its_measurement(@settings)
}

// In this boot or an earlier one.
internal spec fn DriftClock.has_measured(self) -> Bool { @source() is :measured | :carried_over }

internal spec fn DriftClock.frequency(self) -> Frequency {
  @state?.tracker.estimate.frequency else @handover_or_new().frequency
}

// The last boot that was set, until the current one is.
internal spec fn DriftClock.last_boot(self) -> LastBoot? { @handover_or_new().last_boot }

// The doubt in its frequency is still from an earlier boot.
internal spec fn DriftClock.inherits(self) -> Bool {
  @last_boot() is not none or @state is some(state) and state.tracker.is_inherited
}

// The sample has this boot begin before the last one can have ended.
internal spec fn DriftClock.is_too_early(self, given: Sample) -> Bool {
  @last_boot() is some(last) and @begins_before(given, last.earliest_end)
}

// Even with all its doubt, the sample has this boot begin before that time, in nanoticks.
internal spec fn DriftClock.begins_before(self, given: Sample, time: Int) -> Bool {
  least_gained = given.tick * (@frequency().rate - @frequency().margin)
  given.offset + given.margin - least_gained < time
}

// No tick of this boot is earlier than the floor, and none will be without a step.
internal spec fn DriftClock.stays_above(self, floor: Floor) -> Bool {
  @last_boot() is some(last) and last.floor >= floor
    or @state is some(state) and state.timeline.stays_above(floor)
}

// A step was accepted at this tick or a later one.
internal spec fn DriftClock.has_step_since(self, tick: Tick) -> Bool {
  @state is some(state) and state.timeline.steps.any(step => tick <= step)
}

internal spec fn DriftClock.sees_a_change(self, exchange: Exchange) -> Bool {
  @state is some(state)
    and Sample.of(exchange, @settings) is some(next)
    and state.tracker.sees_a_change(next, @settings)
}

internal spec fn DriftClock.is_precise(self) -> Bool {
  @state is some(state) and state.tracker.is_precise(@settings)
}

internal spec fn DriftClock.holds_over(self) -> Bool {
  @state is some(state) and state.tracker.holds_over(@settings)
}

internal spec fn DriftClock.has_good_rate(self, truth: Truth) -> Bool {
  if @state is some(state) { return state.tracker.has_good_rate(truth, @settings) }
  @source() is :carried_over | :calibrated
    and @frequency().holds(truth)
    and truth.is_near(@frequency().rate, 0)
}

// The wild sample that a second one could still confirm.
internal spec fn DriftClock.suspect(self) -> Suspect? {
  if @state is some(state) { as_suspect(state.tracker.suspect) } else { @last_boot()?.suspect }
}

internal spec fn as_suspect(wild: Sample?) -> Suspect? {
  if wild is some(found) { :this_boot(found) } else { none }
}

internal spec fn DriftClock.is_same_but_for_suspect(self, other: DriftClock) -> Bool {
  @settings == other.settings
    and @boot == other.boot
    and @earliest_boot == other.earliest_boot
    and identical(@earlier, other.earlier)
    and @state is some(ours)
    and other.state is some(theirs)
    and ours.timeline == theirs.timeline
    and ours.tracker.is_same_but_for_suspect(theirs.tracker)
}

// The 1 is for the part of a nanosecond that `offset_ns` rounds away.
internal spec fn DriftClock.is_time_to_slew(self, offset_ns: Int, ticks: Int) -> Bool {
  spare_ppb = @settings.max_correction_ppb - @frequency_ppb().abs()
  ticks >= @settings.slew_seconds * @settings.ticks_per_second
    and ticks * spare_ppb >= (max(offset_ns, -offset_ns) + 1) * @settings.ticks_per_second
}

// Without a step, the latest tick is no earlier than one that's remembered.
internal proof fn time_moves_on(clock: DriftClock, since: Tick, latest: Tick) {
  require clock.remembers(since) and latest == clock.latest()
  require not clock.has_step_between(since, latest)
  claim clock.exact_time(since) <= clock.exact_time(latest)

  if clock.state is some(state) {
    timeline.smooth_over_a_stretch(state.timeline, clock.settings.max_correction_ppb, since, latest)
  }
}

// A reading holds the true time, unless a false exchange was steering the clock at that tick.
internal proof fn reading_holds(clock: DriftClock, tick: Tick, truth: Truth) {
  require truth.keeps_to(clock.settings)
  require clock.holds(truth) or clock.holds_after(tick - 1, truth)
  claim if clock.time_at(tick) returns reading { reading.holds(tick, clock.settings, truth) }

  if clock.state is some(state) {
    holds_at_any_tick(state.timeline.correction_at(tick).target, tick, clock.settings, truth)
  }
}

// The doubt grows no faster than the settings alone would make it.
internal proof fn doubt_grows_slowly(clock: DriftClock, given: Sample, since: Tick, tick: Tick) {
  require clock.is_as_precise_as(given) and since <= given.tick <= tick

  spec fastest = clock.settings.max_drift_ppb + clock.frequency_ppb().abs()
  claim clock.doubt_at(tick) <= given.margin + (tick - since) * fastest

  if clock.state is some(state) {
    growth = state.tracker.estimate.frequency.margin
    prove (tick - given.tick) * growth <= (tick - given.tick) * fastest
  }
}

// Without a step, the clock has got at least as far as any tick that it remembers.
internal proof fn ends_no_earlier(clock: DriftClock, tick: Tick) {
  require clock.remembers(tick) and not clock.has_step_since(tick)
  claim clock.state is some(state) and clock.exact_time(tick) <= state.timeline.end()

  if clock.state is some(state) { timeline.ends_no_earlier(state.timeline, tick) }
}

// If the first tick that it remembers is above the floor, so are the rest.
internal proof fn tick_is_above(clock: DriftClock, tick: Tick, floor: Floor) {
  require clock.remembers(tick) and clock.stays_above(floor)
  claim clock.exact_time(tick) >= floor

  if clock.state is some(state) {
    timeline.never_goes_back(state.timeline, state.timeline.earliest, tick)
  }
}
