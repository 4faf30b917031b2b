// Learns a local counter's offset and drift from one reference, and steers a corrected clock
// smoothly toward it.
//
// Give `record` each exchange with the reference, and give `now` the counter to get the time. The
// package reads no counter, and sends and stores nothing itself. Times are nanoseconds since the
// reference's epoch, whatever that is.

pub module

must not panic

part src/clock_proofs, src/record_claims

import bytes { Bytes }
import crc
import ./src/consensus { Consensus }
import ./src/correction { lag_runs_out }
import ./src/estimate { Estimate, Frequency, holds_at_any_tick }
import ./src/evidence { rules_out }
import ./src/handover { Handover, LastBoot, Suspect }
import ./src/sample { Sample, are_in_turn, honest_exchange_holds }
import ./src/settings
import ./src/timeline { Timeline }
import ./src/tracker { Tracker, contradicts }
import ./src/truth { Truth }
import ./src/units { Floor, Rate, nanoticks_per_tick }

pub type Boot = units.Boot
pub type Exchange = sample.Exchange
pub type RateLimit = units.RateLimit
pub type Settings = settings.Settings
pub type Tick = units.Tick
pub type Verdict = tracker.Verdict

// The reference's time during a tick was `time_ns`, give or take `uncertainty_ns`.
pub data Reading { time_ns: Int, uncertainty_ns: Int }

pub type ClockError = not_set | counter_went_back | not_reached | forgotten | out_of_range

ClockError is Shown {
  fn text(self) -> Text {
    match self {
      :not_set => "the clock has had no exchange with its reference yet"
      :counter_went_back => "the counter is below a tick that it had already reached"
      :not_reached => "the counter isn't known to have reached that tick yet"
      :forgotten => "the clock was told to forget that tick"
      :out_of_range => "the answer doesn't fit in 64 bits of nanoseconds"
    }
  }
}

pub type CalibrationError = too_large | already_measured

CalibrationError is Shown {
  fn text(self) -> Text {
    match self {
      :too_large => "the frequency is further from 0 than max_drift_ppb"
      :already_measured => "the clock has already measured its frequency"
    }
  }
}

// The bytes aren't a save, or not all of one.
pub data DamagedSave {}

DamagedSave is Shown {
  fn text(self) -> Text { "the saved clock is damaged" }
}

// The boot's number doesn't fit in an Int. Only a forged save can get that far.
pub data TooManyBoots {}

pub type DriftClock {
  pub readonly settings: Settings,
  // The current boot, which is the one that a call means unless it names another.
  pub readonly boot: Boot = 0,
  state: State? = none,
  // It's dropped once the clock is set. Until then, read it by `handover_or_new`.
  handover: Handover? = none,
  // The lowest boot that hasn't been forgotten.
  earliest_boot: Boot = 0,
  // The earlier boots from that one on, apart from those that were never set.
  earlier: Map<Boot, Timeline> = Map(),
}
  claim @earliest_boot <= @boot and every boot, _ in @earlier { @earliest_boot <= boot < @boot }
  claim if @state is some(state) {
    state.tracker.estimate.frequency.is_within(@settings.max_drift_ppb)
      and state.tracker.estimate.frequency.is_no_vaguer_than(@settings.max_drift_ppb)
  }
  claim if @state is some(state) { state.timeline.is_smooth(@settings.max_correction_ppb) }
  claim if @state is some(state) { state.timeline.current().target == state.tracker.estimate }
  claim if @state is some(state) { state.timeline.current().is_closing_in(@settings) }
  // Until the frequency has been measured, it allows for all the drift that there may be.
  claim if @state is some(state) and state.tracker.samples().size < 5 {
    state.tracker.is_inherited or state.tracker.estimate.frequency.margin >= @settings.max_drift_ppb
  }
  claim if @state is some(state) and state.tracker.source is :nominal {
    state.tracker.estimate.frequency.rate == 0
  }
  claim if @handover is some(left) {
    @state is none
      and (left.source is :carried_over | :calibrated
        or left.source is :nominal and left.frequency.rate == 0)
      and left.frequency.is_within(@settings.max_drift_ppb)
      and left.frequency.is_no_vaguer_than(@settings.max_drift_ppb)
  }
  claim if @handover is some(left) and left.last_boot is none {
    left.frequency.margin >= @settings.max_drift_ppb
  }
  // Rule 2: a past tick always converts to the same time, until the caller has it forgotten.
  claim every pub method except [forget_before, forget_before_in_boot] {
    every boot: Boot {
      every tick: Tick {
        if (old self).time_in_boot(boot, tick) returns reading {
          @time_in_boot(boot, tick) == reading
        }
      }
    }
  }
  // Rule 2: so does the latest tick, even if it's too large to convert.
  claim every pub method except [restart] {
    every tick: Tick {
      if tick == (old self).latest() {
        @remembers(tick) and @exact_time(tick) == (old self).exact_time(tick)
      }
    }
  }
  claim every pub method { @settings == old @settings }
  claim every pub method except [restart] { @boot == old @boot }
  claim every pub method except [record, restart, calibrate] {
    @state?.tracker == (old @state)?.tracker and @handover == old @handover
  }
  // A measurement is never forgotten, and until there is one only the caller changes the frequency.
  claim every pub method { @has_measured() or not (old self).has_measured() }
  claim every pub method except [calibrate] {
    @has_measured()
      or @source() == (old self).source() and @frequency_ppb() == (old self).frequency_ppb()
  }
  // Only the caller can make the clock jump, or take it below a floor.
  claim every pub method except [accept_step, restart] {
    every a: Tick {
      every b: Tick { @has_step_between(a, b) == (old self).has_step_between(a, b) }
    }
  }
  claim every pub method except [accept_step] {
    every floor: Floor {
      if (old self).stays_above(floor) { @stays_above(floor) }
    }
  }
  // Within a boot, only an exchange can mislead it.
  claim every pub method except [record, restart] {
    every truth: Truth {
      every false_tick: Int {
        if (old self).holds_but_for(false_tick, truth) { @holds_but_for(false_tick, truth) }
      }
    }
  }
  claim every pub method except [record, restart, calibrate] {
    every truth: Truth {
      every since: Int {
        if (old self).holds_after(since, truth) { @holds_after(since, truth) }
      }
    }
  }

// All that exists only once an exchange has set the clock in this boot.
data State { tracker: Tracker, timeline: Timeline }

// A clock that's read from bytes is tested against the claims above, so even a forged one keeps
// them.
DriftClock is Bytes

const checksum_size = 4

pub fn DriftClock.new(settings: Settings) -> DriftClock {
  claim result.settings == settings and result.suspect() is none and result.boot == 0
  claim result.source() is :nominal
  claim every a: Tick {
    every b: Tick { not result.has_step_between(a, b) }
  }

  DriftClock { settings }
}

// Turns the whole clock into bytes for `restore`.
pub fn DriftClock.save(self) -> List<u8> {
  claim DriftClock.restore(result) returns restored and identical(restored, self)

  proof maps_go_by_entries()
  var saved = bytes.encode(self)
  spec body = saved
  prove bytes.spells(body, self)
  saved.put_le32(crc.crc32c(0, saved))
  prove saved[..body.size] == body
  prove saved.le32(body.size) == crc.crc32c(0, body)
  saved
}

// Turns them back into that clock. Call `restart` next, unless the counter has kept running.
//
// The checksum catches a byte that's changed. A save that's cut short or added to is refused even
// if its end happens to look like a checksum, since the encoding says where it ends.
pub fn DriftClock.restore(saved: [u8]) -> DriftClock fails DamagedSave {
  size = saved.size - checksum_size
  body = saved.slice(0, size) else fail DamagedSave {}
  if saved.le32(size) != crc.crc32c(0, body) { fail DamagedSave {} }
  bytes.try_decode<DriftClock>(body) else fail DamagedSave {}
}

// Learns from an exchange. A boot's first one sets the clock, and later ones only change its rate,
// from the latest tick on. Whatever the verdict, a clock that's set takes `received_tick` as
// reached.
pub fn DriftClock.record(edit self, exchange: Exchange) -> Verdict {
  // These are spelled out in src/record_claims.stet, and the rules are those of NOTES.md.
  spec call = Recording { before: old self, exchange }

  // What it takes from the exchange.
  claim call.reaches_the_received_tick(self)
  claim call.sets_a_boot_unless_too_early(self, result)
  claim call.is_as_precise_as_the_exchange(self, result)
  claim call.collects_five_samples(self, result)
  claim call.makes_up_no_sample(self)
  claim if result is :relocked { @samples().size == 1 }

  // Wild exchanges and the suspect (rule 3).
  claim call.uses_no_wild_sample(result)
  claim call.does_not_steer_if_ignored(self, result)
  claim call.remembers_the_suspect(self, result)
  claim call.confirms_within_a_boot(result)
  claim call.confirms_across_boots(result)
  claim if result is :relocked { (old self).suspect() is not none }

  // When the frequency moves (rules 3, 4 and 7).
  claim result is :used or call.keeps_the_rate(self)
  claim every consensus: Consensus, false_tick: Int {
    call.follows(self, result, consensus, false_tick)
  }

  claim call.takes_no_refuted_rate(self)
  claim call.needs_five_samples_to_measure(self, result)

  // When the frequency stays (rule 8).
  claim call.carries_a_rate_over_a_relock(self, result)
  claim call.holds_a_carried_rate(self, result)
  claim call.holds_a_calibration(self)
  claim call.holds_an_inherited_margin(self, result)
  claim every truth: Truth { call.keeps_a_good_rate(self, truth) }
  claim every truth: Truth { call.relocks_to_a_good_rate(self, result, truth) }

  // The true time (rules 6 and 11).
  claim every truth: Truth, false_tick: Int {
    call.is_only_misled_by_a_lie(self, result, false_tick, truth)
  }

  claim every truth: Truth, false_tick: Int {
    call.recovers_from_a_lie(self, result, false_tick, truth)
  }

  claim every truth: Truth, since: Int { call.stays_recovered(self, result, since, truth) }
  claim every truth: Truth { call.accepts_an_honest_exchange(result, truth) }

  measured = Sample.of(exchange, @settings)
  prove every truth: Truth {
    if truth.keeps_to(@settings) and truth.allows(exchange, @settings) {
      measured is some(honest) and honest.is_honest(truth, @settings)
    }
  } by {
    honest_exchange_holds(exchange, @settings, truth)
  }

  // Until there's a frequency, a sample has to be vaguer than all the drift to count as slow.
  prove if @samples().size < 5
      and not @inherits()
      and @samples().last() is some(last)
      and measured is some(next) {
    @doubt_at(next.tick) >= (next.tick - last.tick) * @settings.max_drift_ppb
  }

  if edit @state is some(state) {
    state.timeline.reach(exchange.received_tick)
    verdict = state.tracker.record(measured else return :impossible, @settings)
    if verdict is :used | :relocked { state.timeline.steer(state.tracker.estimate, @settings) }
    return verdict
  }

  // An honest sample can't have the boot begin earlier than it did.
  prove every truth: Truth {
    if @holds(truth) and measured is some(honest) and honest.holds(truth) {
      not @is_too_early(honest)
    }
  } by {
    if measured is some(anchor) {
      holds_at_any_tick(Estimate { anchor, frequency: @frequency() }, 0, @settings, truth)
    }
  }

  @set(measured else return :impossible, exchange.received_tick)
}

// Starts the current boot's time from a sample, unless that's wild.
fn DriftClock.set(edit self, first: Sample, latest: Tick) -> Verdict {
  proved require @state is none and first.end_tick() > 0

  var left = @handover_or_new()
  verdict = left.judge(first, @settings)
  if verdict is :wild {
    left.remember(first)
    @handover = left
    return :wild
  }

  var started = left.start_tracker(first)
  if verdict is :relocked { started.relock(first, @settings) }
  timeline = left.start_timeline(latest, started.estimate, @settings)
  @handover = none
  @state = State { tracker: started, timeline }
  verdict
}

// What a clock that isn't set has to go on. A new clock's handover isn't stored until it changes,
// since such a clock has always been saved without one, and saves have to keep their bytes.
fn DriftClock.handover_or_new(self) -> Handover { @handover else Handover.new(@settings) }

// Gives the clock a frequency to start from, in the terms of `frequency_ppb`. It stays until the
// exchanges rule it out or are precise, and doesn't narrow the uncertainty. A clock that's set
// changes its rate from the latest tick on.
pub fn DriftClock.calibrate(edit self, frequency_ppb: Int) fails CalibrationError {
  claim if max(frequency_ppb, -frequency_ppb) > @settings.max_drift_ppb {
    fails :too_large
  } else if (old self).has_measured() {
    fails :already_measured
  } else {
    succeeds and @frequency_ppb() == frequency_ppb and @source() is :calibrated
  }

  claim if fails { identical(self, old self) }

  // It doesn't set the clock, or touch what the exchanges have left.
  claim @latest() == (old self).latest() and @samples() == (old self).samples()
  claim @suspect() == (old self).suspect() and @inherits() == (old self).inherits()
  claim @last_boot() == (old self).last_boot()

  // It's only a guess, so the clock still allows for any drift that it allowed for before.
  spec before = (old self).frequency()
  claim every drift in -@settings.max_drift_ppb..=@settings.max_drift_ppb {
    if (drift - before.rate).abs() <= before.margin {
      (drift - @frequency().rate).abs() <= @frequency().margin
    }
  }

  claim every truth: Truth {
    every since: Int {
      if truth.keeps_to(@settings) and (old self).holds_after(since, truth) {
        @holds_after(since, truth)
      }
    }
  }

  limit = @settings.max_drift_ppb
  if frequency_ppb < -limit or limit < frequency_ppb { fail :too_large }
  if @source().was_measured() { fail :already_measured }

  if edit @state is some(state) {
    is_new = frequency_ppb != state.tracker.estimate.frequency.rate
    state.tracker.calibrate(frequency_ppb, @settings)
    if is_new { state.timeline.steer(state.tracker.estimate, @settings) }
  } else {
    var left = @handover_or_new()
    left.calibrate(frequency_ppb, @settings)
    @handover = left
  }
}

internal fn DriftClock.source(self) -> tracker.Source {
  @state?.tracker.source else @handover_or_new().source
}

// Begins a new boot, once the counter has started again from 0. The clock keeps its frequency, but
// has no time until an exchange sets it again, and that's no earlier than where it had got to.
pub fn DriftClock.restart(edit self) fails TooManyBoots {
  claim fails == (old @boot == Int.max_value())
  claim if fails { identical(self, old self) } else { @boot == old @boot + 1 and @state is none }

  // Only a boot that wasn't set passes on a wild exchange.
  claim if succeeds {
    @suspect() == if old @state is none { (old self).suspect()?.after_restart() } else { none }
  }

  // The frequency stays, and so does the doubt in it.
  claim @frequency() == (old self).frequency()
  claim if succeeds and (old self).has_measured() { @source() is :carried_over }
  claim @has_measured() == (old self).has_measured()

  // The floor is where the clock had got to.
  claim if succeeds and old @state is some(before) {
    @inherits() and @last_boot()?.floor == min(before.timeline.end(), 1 << 106)
  }

  // What it believes is still true, however long the outage.
  claim every truth: Truth {
    every later: Truth {
      if succeeds
          and (old self).holds(truth)
          and later.follows(truth, (old self).latest(), @settings) {
        @holds(later)
      }
    }
  }

  prove every truth: Truth {
    if @state is some(state) and @holds(truth) {
      @estimate_at(state.timeline.latest) - @doubt_at(state.timeline.latest)
        <= truth.start_of(state.timeline.latest)
    }
  } by {
    if @state is some(state) {
      holds_at_any_tick(state.tracker.estimate, state.timeline.latest, @settings, truth)
    }
  }

  proof {
    if @state is some(state) {
      timeline.ends_no_earlier(state.timeline, state.timeline.earliest)
    }
  }

  next = @boot.checked_add(1) else fail TooManyBoots {}
  if @state.take() is some(ended) {
    @handover = Handover.of(ended.tracker, ended.timeline)
    @earlier[@boot] = ended.timeline
  } else if edit @handover is some(left) {
    left.restart()
  }

  @boot = next
}

// Returns the time, given the counter's current value. That settles every tick up to this one.
pub fn DriftClock.now(edit self, tick: Tick) -> Reading fails ClockError {
  claim if succeeds { @time_at(tick) == result } else { identical(self, old self) }
  claim if old @state is some(before) and tick >= before.timeline.latest {
    succeeds or fails :out_of_range
  }

  // The time and the offset add up to the estimate, unless a step has just been accepted here.
  claim if succeeds and not @has_step_after(tick) and @offset_ns() returns offset {
    0
      <= @estimate_at(tick) - (result.time_ns + offset) * @settings.ticks_per_second
      < 2 * @settings.ticks_per_second
  }

  // The uncertainty is just the estimate's doubt, the offset and the length of a tick.
  claim if succeeds and tick > (old self).latest() and @offset_ns() returns offset {
    (result.uncertainty_ns - max(offset, -offset) - 3) * @settings.ticks_per_second
      <= @doubt_at(tick) + 1_000_000_000 + @settings.max_drift_ppb
  }

  claim every later: Tick { @doubt_at(later) == (old self).doubt_at(later) }

  // The offset is slewed away without overshooting. That takes the slew time, or as long as it must
  // at the rate that the drift leaves over.
  claim if succeeds and (old self).offset_ns() returns before {
    @offset_ns() returns after and (0 <= after <= before or before <= after <= 0)
  }

  claim if succeeds and (old self).offset_ns() returns before {
    if @is_time_to_slew(before, tick - (old self).latest()) { @offset_ns() == 0 }
  }

  edit state = @state else fail :not_set
  if tick < state.timeline.latest { fail :counter_went_back }
  proof lag_runs_out(state.timeline.current(), @settings, state.timeline.latest, tick)
  reading = reading_at(state.timeline, tick, @settings)
  state.timeline.reach(tick)
  reading
}

// Converts a tick that was recorded earlier, even before the first exchange. The answer never
// changes.
pub fn DriftClock.time_at(self, tick: Tick) -> Reading fails ClockError {
  claim @remembers(tick) == (succeeds or fails :out_of_range)
  claim if succeeds {
    result.time_ns == @exact_time(tick).floor_div(@settings.ticks_per_second)
  }

  state = @state else fail :not_set
  past_reading(state.timeline, tick, @settings)
}

// The same for a tick of any boot.
pub fn DriftClock.time_in_boot(self, boot: Boot, tick: Tick) -> Reading fails ClockError {
  claim if boot > @boot { fails :not_reached }
  claim if boot == @boot and @time_at(tick) returns reading { succeeds and result == reading }

  if boot == @boot { return @time_at(tick) }
  if boot > @boot { fail :not_reached }
  if boot < @earliest_boot { fail :forgotten }
  timeline = @earlier.get(boot) else fail :not_set
  past_reading(timeline, tick, @settings)
}

// How much longer than nominal a tick is estimated to be, in parts per billion. It's negative for
// an oscillator that runs fast. Until it has been measured, it's the calibration, or else 0.
pub fn DriftClock.frequency_ppb(self) -> Int {
  @state?.tracker.estimate.frequency.rate else @handover_or_new().frequency.rate
}

// How far the reference is estimated to be ahead of the clock, just after the latest tick. That's
// what is still to be slewed away, and how far `accept_step` would jump.
pub fn DriftClock.offset_ns(self) -> Int fails ClockError {
  state = @state else fail :not_set
  to_ns(state.timeline.current().lag_at(state.timeline.latest), @settings)
}

// Jumps to the estimate of the reference's time, which may be backward. The latest tick keeps its
// time, and the jump comes just after it.
pub fn DriftClock.accept_step(edit self) fails ClockError {
  claim if old @state is none { fails :not_set } else { succeeds and @offset_ns() == 0 }
  claim @frequency_ppb() == (old self).frequency_ppb() and @latest() == (old self).latest()

  // It makes one step, and no other.
  claim every a: Tick {
    every b: Tick {
      @has_step_between(a, b)
        == ((old self).has_step_between(a, b) or min(a, b) <= @latest() < max(a, b))
    }
  }

  edit state = @state else fail :not_set
  state.timeline.step()
}

// Whether a step was accepted between two ticks, in which case the difference between their times
// isn't the time that passed.
pub fn DriftClock.has_step_between(self, a: Tick, b: Tick) -> Bool {
  @state is some(state) and state.timeline.steps.any(step => min(a, b) <= step < max(a, b))
}

// Frees the history from before a tick, or before the latest tick if that's lower, and that of all
// earlier boots. Those ticks are then refused. Without this, the history grows with each exchange
// that's used.
pub fn DriftClock.forget_before(edit self, tick: Tick) {
  claim every past: Tick {
    if (old self).time_at(past) returns reading {
      @time_at(past) returns kept and kept == reading
        or past < tick and @time_at(past) fails :forgotten
    }
  }

  claim every boot in 0..@boot {
    every past: Tick { @time_in_boot(boot, past) fails :forgotten }
  }

  // It forgets just those ticks, and doesn't steer the clock.
  claim every past: Tick {
    @remembers(past) == ((old self).remembers(past) and past >= min(tick, @latest()))
  }

  claim @state?.timeline.current() == (old @state)?.timeline.current()

  @forget_before_in_boot(@boot, tick)
}

// The same for a tick of any boot. It forgets nothing if that boot hasn't begun.
pub fn DriftClock.forget_before_in_boot(edit self, boot: Boot, tick: Tick) {
  claim if boot > @boot { identical(self, old self) }
  claim every past_boot: Boot {
    every past: Tick {
      if (old self).time_in_boot(past_boot, past) returns reading {
        @time_in_boot(past_boot, past) returns kept and kept == reading
          or (past_boot < boot or past_boot == boot and past < tick)
            and @time_in_boot(past_boot, past) fails :forgotten
      }
    }
  }

  claim every past_boot: Boot {
    every past: Tick {
      if past_boot < boot <= @boot { @time_in_boot(past_boot, past) fails :forgotten }
    }
  }

  claim @latest() == (old self).latest()
  claim @state?.timeline.current() == (old @state)?.timeline.current()

  if boot > @boot { return }
  if boot > @earliest_boot {
    @earlier.retain((kept, _) => kept >= boot)
    @earliest_boot = boot
  }

  if boot == @boot {
    if edit @state is some(state) { state.timeline.forget_before(tick) }
  } else if edit @earlier.get(boot) is some(timeline) {
    timeline.forget_before(tick)
  }
}

fn past_reading(timeline: Timeline, tick: Tick, settings: Settings) -> Reading fails ClockError {
  if tick > timeline.latest { fail :not_reached }
  if tick < timeline.earliest { fail :forgotten }
  reading_at(timeline, tick, settings)
}

fn reading_at(timeline: Timeline, tick: Tick, settings: Settings) -> Reading {
  correction = timeline.correction_at(tick)
  time = tick * nanoticks_per_tick + correction.offset_at(tick)

  // The time is that of the tick's start, rounded down, and the uncertainty reaches to its end.
  longest_tick = nanoticks_per_tick + settings.max_drift_ppb
  uncertainty = correction.margin_at(tick) + longest_tick + 2 * settings.ticks_per_second - 1
  Reading { time_ns: to_ns(time, settings), uncertainty_ns: to_ns(uncertainty, settings) }
}

// Rounds down.
fn to_ns(nanoticks: i128, settings: Settings) -> Int {
  spec limit = (1 << 63) * settings.ticks_per_second
  claim succeeds == (-limit <= nanoticks < limit)

  Int.of(nanoticks.floor_div(settings.ticks_per_second)) else fail ClockError.out_of_range
}

// Between steps, a later tick never has an earlier time.
pub proof fn never_runs_backward(clock: DriftClock, a: Tick, b: Tick) {
  require a <= b and not clock.has_step_between(a, b)
  claim if clock.time_at(a) returns earlier and clock.time_at(b) returns later {
    earlier.time_ns <= later.time_ns
  }

  keeps_to_the_limit(clock, a, b)
}

// Between steps, the time that passes is what the counter says, give or take the limit and less
// than a nanosecond of rounding. Both sides are multiplied by the ticks in a second.
pub proof fn keeps_to_the_limit(clock: DriftClock, a: Tick, b: Tick) {
  require a <= b and not clock.has_step_between(a, b)

  spec per_second = clock.settings.ticks_per_second
  spec allowed = (b - a) * clock.settings.max_correction_ppb + per_second
  claim if clock.time_at(a) returns earlier and clock.time_at(b) returns later {
    -allowed < (later.time_ns - earlier.time_ns) * per_second - (b - a) * 1_000_000_000 < allowed
  }

  if clock.state is some(state) and state.timeline.earliest <= a and b <= state.timeline.latest {
    timeline.smooth_over_a_stretch(state.timeline, clock.settings.max_correction_ppb, a, b)
  }
}

// If some bytes are a save, then they aren't one after a change to any one of them.
pub proof fn a_changed_byte_is_refused(saved: [u8], at: Size, byte: u8) {
  require at < saved.size <= 1 << 48 and byte != saved[at]
  claim if DriftClock.restore(saved) returns _ {
    DriftClock.restore(saved.with_item_at(at, byte)) fails DamagedSave {}
  }

  // Either the stored checksum has changed, or the one that's worked out has.
  size = saved.size - checksum_size
  if at < size { crc.crc32c_shows_change(0, saved[..size], at, byte) }
}
