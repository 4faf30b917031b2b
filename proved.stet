// Laws about several calls. This file is only here for its proofs, and users can't import it.

import ./driftclock { Boot, DriftClock, Exchange, Reading, Settings, Tick, Verdict }
import ./src/consensus { Consensus }
import ./src/estimate { Estimate, holds_at_any_tick }
import ./src/evidence { honest_samples_are_consistent, pair_allows, rules_out }
import ./src/sample { Sample, are_in_turn, honest_exchange_holds }
import ./src/tracker { contradicts, honest_samples_agree }
import ./src/truth { Truth, drift_adds_up }
import ./src/units { Floor, Margin, Rate }

// Every call that changes a clock within one boot.
pub type Call =
  | record(Exchange)
  | now(Tick)
  | accept_step
  | calibrate(Int)
  | forget_before(Tick)
  | forget_before_in_boot(Boot, Tick)

fn make(edit clock: DriftClock, call: Call) -> Verdict? {
  claim every consensus: Consensus {
    every false_tick: Int {
      if consensus.is_sound(clock.settings)
          and (old clock).rests_on(consensus, false_tick)
          and (call.is_in(consensus, clock.settings)
            or call.sample(clock.settings)?.tick == false_tick) {
        clock.rests_on(consensus, false_tick)
          and (clock.frequency_ppb() == (old clock).frequency_ppb()
            or consensus.has_rate(clock.frequency_ppb())
            or call == :calibrate(clock.frequency_ppb()) and not (old clock).has_measured())
      }
    }
  }

  match call {
    :record(exchange) => return clock.record(exchange)
    :now(tick) => _ = clock.now(tick) catch _ { return none }
    :accept_step => clock.accept_step() catch _ {}
    :calibrate(frequency) => clock.calibrate(frequency) catch _ {}
    :forget_before(tick) => clock.forget_before(tick)
    :forget_before_in_boot(boot, tick) => clock.forget_before_in_boot(boot, tick)
  }

  none
}

// A new clock, after some calls. Every moment of a run is the end of a shorter one.
fn run(settings: Settings, calls: [Call]) -> DriftClock {
  claim result.settings == settings
  claim is_not_misled(result, calls) and is_with_the_consensus(result, calls)
  claim keeps_only_samples_of(result, calls)

  var clock = DriftClock.new(settings)
  for call in calls {
    // A new clock starts this way, and every call keeps it so.
    invariant is_not_misled(clock, calls) and is_with_the_consensus(clock, calls)

    _ = make(edit clock, call)
  }

  clock
}

spec fn is_not_misled(clock: DriftClock, calls: [Call]) -> Bool {
  every truth: Truth {
    every false_tick: Int {
      if truth.keeps_to(clock.settings) and every call in calls {
        call.is_honest(clock.settings, truth) or call.sample(clock.settings)?.tick == false_tick
      } {
        clock.holds_but_for(false_tick, truth)
      }
    }
  }
}

spec fn is_with_the_consensus(clock: DriftClock, calls: [Call]) -> Bool {
  every consensus: Consensus {
    every false_tick: Int {
      if consensus.is_sound(clock.settings) and every call in calls {
        call.is_in(consensus, clock.settings) or call.sample(clock.settings)?.tick == false_tick
      } {
        clock.rests_on(consensus, false_tick)
          and (is_unmeasured(clock.frequency_ppb(), calls)
            or consensus.has_rate(clock.frequency_ppb()))
      }
    }
  }
}

// The rate is the nominal one, or one that the caller gave.
spec fn is_unmeasured(rate: Int, calls: [Call]) -> Bool {
  rate == 0 or any call in calls { call is :calibrate(given) and given == rate }
}

// Any calibration among the calls is refused.
spec fn takes_no_calibration(clock: DriftClock, calls: [Call]) -> Bool {
  clock.has_measured() or every call in calls { call is not :calibrate(_) }
}

spec fn keeps_only_samples_of(clock: DriftClock, calls: [Call]) -> Bool {
  every kept in clock.samples() {
    any call in calls { call.sample(clock.settings) == kept }
  }
}

spec fn Call.sample(self, settings: Settings) -> Sample? {
  if self is :record(exchange) { Sample.of(exchange, settings) } else { none }
}

// A call that gives no sample can't be false, and is in any consensus.
spec fn Call.is_honest(self, settings: Settings, truth: Truth) -> Bool {
  @sample(settings) is none or self is :record(exchange) and truth.allows(exchange, settings)
}

spec fn Call.is_in(self, consensus: Consensus, settings: Settings) -> Bool {
  if @sample(settings) is some(sample) { consensus.samples.has(sample) } else { true }
}

// While the oscillator and the reference keep to the settings, every reading holds the true time.
pub proof fn truth_is_within_the_uncertainty(
  settings: Settings,
  calls: [Call],
  tick: Tick,
  truth: Truth,
) {
  require truth.keeps_to(settings) and every call in calls { call.is_honest(settings, truth) }
  claim if run(settings, calls).time_at(tick) returns reading {
    reading.holds(tick, settings, truth)
  }

  driftclock.reading_holds(run(settings, calls), tick, truth)
}

// A false exchange spoils the uncertainty only until the next honest one steers the clock. Every
// tick that's reached after that holds the true time again.
pub fn uncertainty_recovers(
  settings: Settings,
  before: [Call],
  false_at: Size,
  next: Exchange,
  after: [Call],
  tick: Tick,
  truth: ProofOnly<Truth>,
) -> ProofOnly<Bool> {
  proved require false_at < before.size and truth.keeps_to(settings)
  proved require every at, call in before { at == false_at or call.is_honest(settings, truth) }
  proved require truth.allows(next, settings)
  proved require every call in after { call.is_honest(settings, truth) }
  claim result

  spec false_tick = before[false_at].sample(settings)?.tick else -1
  var clock = run(settings, before)
  prove clock.holds_but_for(false_tick, truth)
  if clock.record(next) is not :used | :relocked { return proof_only(true) }

  spec since = clock.latest()
  for call in after {
    invariant clock.holds_but_for(false_tick, truth)
    invariant clock.holds_after(since, truth)

    make_honestly(edit clock, call, proof_only(false_tick), proof_only(since), truth)
  }

  reading = clock.time_at(tick) catch _ { return proof_only(true) }
  prove if tick > since { reading.holds(tick, settings, truth) } by {
    driftclock.reading_holds(clock, tick, truth)
  }

  proof_only(tick <= since or reading.holds(tick, settings, truth))
}

// One of those later calls.
fn make_honestly(
  edit clock: DriftClock,
  call: Call,
  false_tick: ProofOnly<Int>,
  since: ProofOnly<Int>,
  truth: ProofOnly<Truth>,
) {
  proved require call.is_honest(clock.settings, truth)
  proved require clock.holds_but_for(false_tick, truth) and clock.holds_after(since, truth)
  claim clock.settings == old clock.settings and clock.latest() >= (old clock).latest()
  claim clock.holds_but_for(false_tick, truth)
  claim clock.holds_after(since, truth)

  _ = make(edit clock, call)
}

// However the clock was misled, and even if the reference has jumped, it doesn't go on calling
// honest exchanges wild. No exchange that it ignores can make it reject a second one.
pub fn honest_exchanges_are_wild_only_once(
  edit clock: DriftClock,
  first: Exchange,
  between: [Call],
  second: Exchange,
  truth: ProofOnly<Truth>,
) -> Bool {
  proved require truth.keeps_to(clock.settings) and first.received_tick < second.sent_tick
  proved require truth.allows(first, clock.settings) and truth.allows(second, clock.settings)
  proved require every call in between { call.is_honest(clock.settings, truth) }
  claim result

  spec settings = clock.settings
  if clock.record(first) is not :wild { return true }
  for call in between {
    invariant clock.settings == settings
      and clock.suspect() == driftclock.as_suspect(Sample.of(first, settings))

    // An honest exchange that's slow can't contradict the suspect, so that stays.
    proof {
      if call is :record(exchange) and truth.allows(exchange, settings) {
        honest_exchanges_agree(exchange, first, settings, truth)
      }
    }

    if make(edit clock, call) is some(:used | :relocked | :wild) { return true }
  }

  proof honest_exchanges_agree(second, first, settings, truth)
  clock.record(second) is :used | :relocked | :slow | :stale
}

proof fn honest_exchanges_agree(a: Exchange, b: Exchange, settings: Settings, truth: Truth) {
  require truth.keeps_to(settings) and truth.allows(a, settings) and truth.allows(b, settings)
  claim Sample.of(a, settings) is some(one)
    and Sample.of(b, settings) is some(other)
    and not contradicts(one, other, settings)

  // Both hold the same truth.
  honest_exchange_holds(a, settings, truth)
  honest_exchange_holds(b, settings, truth)
  if Sample.of(a, settings) is some(one) and Sample.of(b, settings) is some(other) {
    honest_samples_agree(one, other, settings, truth)
  }
}

// With one false exchange or without it, the frequency is still 0, or a calibration, or in any
// range that holds the rates between the other exchanges.
pub proof fn one_false_exchange_is_outvoted(
  settings: Settings,
  calls: [Call],
  false_at: Size,
  consensus: Consensus,
) {
  require false_at < calls.size and consensus.is_sound(settings)
  require every at, call in calls { at == false_at or call.is_in(consensus, settings) }

  spec with_it = run(settings, calls).frequency_ppb()
  spec without_it = run(settings, calls.without(false_at)).frequency_ppb()
  claim is_unmeasured(with_it, calls) or consensus.has_rate(with_it)
  claim is_unmeasured(without_it, calls.without(false_at)) or consensus.has_rate(without_it)

  false_tick = calls[false_at].sample(settings)?.tick else -1
  prove run(settings, calls).rests_on(consensus, false_tick)
}

// Honest exchanges never move the frequency to a rate that's ruled out by two that the clock keeps.
pub fn honest_exchanges_give_no_rate_that_they_rule_out(
  settings: Settings,
  calls: [Call],
  next: Exchange,
  a: Exchange,
  b: Exchange,
  truth: ProofOnly<Truth>,
) -> ProofOnly<Bool> {
  proved require truth.keeps_to(settings) and truth.allows(next, settings)
  proved require every call in calls { call.is_honest(settings, truth) }
  claim result

  var clock = run(settings, calls)
  before = clock.frequency_ppb()
  _ = clock.record(next)
  rate = clock.frequency_ppb()

  // Honest samples never contradict each other, so the clock heeds what they rule out.
  proof honest_samples_are_consistent(clock.samples(), settings, truth)
  prove rate == before or not rules_out(clock.samples(), rate, settings)
  prove if clock.keeps(a) and clock.keeps(b) and are_against(a, b, rate, settings) {
    rules_out(clock.samples(), rate, settings)
  } by {
    their_samples_rule_it_out(a, b, clock.samples(), rate, settings)
  }

  proof_only(
    rate == before or not (clock.keeps(a) and clock.keeps(b) and are_against(a, b, rate, settings))
  )
}

// From the end of one exchange to the start of the other, more time would pass than their
// timestamps allow, at any steady rate that's within the wander of this one. Both of those times
// are negative if `b` came first. The last 1 is a nanotick of rounding.
spec fn are_against(a: Exchange, b: Exchange, rate: Int, settings: Settings) -> Bool {
  ticks = b.sent_tick - (a.received_tick + 1)
  least = ticks * (1_000_000_000 + rate) - max(ticks, -ticks) * settings.max_wander_ppb
  most_ns = b.reference_received_ns - a.reference_replied_ns + 2 * settings.reference_error_ns
  ticks != 0 and least > most_ns * settings.ticks_per_second + 1
}

proof fn their_samples_rule_it_out(
  a: Exchange,
  b: Exchange,
  samples: [Sample],
  rate: Rate,
  settings: Settings,
) {
  require are_against(a, b, rate, settings) and samples.size <= 1 << 48
  require Sample.of(a, settings) is some(one) and samples.has(one)
  require Sample.of(b, settings) is some(other) and samples.has(other)
  claim rules_out(samples, rate, settings)

  wander = settings.max_wander_ppb
  if Sample.of(a, settings) is some(one) and Sample.of(b, settings) is some(other) {
    prove not pair_allows(one, other, rate - wander, rate + wander, settings)
  }
}

// No relock spoils a good frequency, whatever the clock had been told before it. If the oscillator
// does run at that rate, honest exchanges never take it more than the wander from the truth.
pub fn relock_keeps_a_good_frequency(
  edit clock: DriftClock,
  relocking: Exchange,
  calls: [Call],
  truth: ProofOnly<Truth>,
) -> ProofOnly<Bool> {
  proved require truth.keeps_to(clock.settings) and truth.allows(relocking, clock.settings)
  proved require every call in calls { call.is_honest(clock.settings, truth) }
  proved require clock.source() is not :nominal and truth.is_near(clock.frequency_ppb(), 0)
  proved require takes_no_calibration(clock, calls)
  claim result

  spec settings = clock.settings
  if clock.record(relocking) is not :relocked { return proof_only(true) }
  for call in calls {
    invariant takes_no_calibration(clock, calls)
    invariant clock.has_good_rate(truth)

    _ = make(edit clock, call)
  }

  proof_only(truth.is_near(clock.frequency_ppb(), settings.max_wander_ppb))
}

// Five exchanges give a frequency, if each waits for the drift to outgrow their doubt and none is
// wild, unless they could all be honest and two of them rule out the rate that they measure. From
// then on it's in the range of the rates between the exchanges, even if one is false.
pub fn five_exchanges_give_the_frequency(
  settings: Settings,
  five: [Exchange],
  later: [Call],
  doubt: Margin,
  false_tick: Int,
  consensus: ProofOnly<Consensus>,
) -> ProofOnly<Bool> {
  proved require five.size == 5 and consensus.is_sound(settings) and settings.max_drift_ppb > 2
  proved require every exchange in five {
    Sample.of(exchange, settings) is some(sample)
      and consensus.admits(sample, false_tick)
      and exchange.doubt(settings) <= doubt
  }

  proved require every at in 1..5 {
    is_long_enough(five[at].sent_tick - five[at - 1].received_tick, doubt, settings)
  }

  proved require every call in later {
    call.is_in(consensus, settings) or call.sample(settings)?.tick == false_tick
  }

  claim result

  var clock = DriftClock.new(settings)
  for at, exchange in five {
    // Each of them is kept.
    invariant clock.samples().size == at and is_collecting(clock, doubt)

    // The fifth gives a measurement, after which any calibration is refused.
    invariant if at == 5 {
      consensus.has_rate(clock.frequency_ppb()) and clock.has_measured()
        or clock.refutes_its_measurement()
    }

    if collect(edit clock, exchange, doubt, false_tick, consensus) is :wild {
      return proof_only(true)
    }
  }

  spec must_wait = clock.refutes_its_measurement()
  for call in later {
    invariant clock.settings == settings and clock.rests_on(consensus, false_tick)
    invariant must_wait or consensus.has_rate(clock.frequency_ppb()) and clock.has_measured()

    _ = make(edit clock, call)
  }

  proof_only(must_wait or consensus.has_rate(clock.frequency_ppb()))
}

// Records one of those five.
fn collect(
  edit clock: DriftClock,
  exchange: Exchange,
  doubt: Margin,
  false_tick: Int,
  consensus: ProofOnly<Consensus>,
) -> Verdict {
  spec count = (old clock).samples().size
  proved require clock.samples().size < 5
    and is_collecting(clock, doubt)
    and clock.settings.max_drift_ppb > 2
  proved require consensus.is_sound(clock.settings) and clock.rests_on(consensus, false_tick)
  proved require Sample.of(exchange, clock.settings) is some(sample)
    and consensus.admits(sample, false_tick)
    and sample.margin <= doubt
  proved require clock.samples().size == 0
    or is_long_enough(exchange.sent_tick - clock.latest(), doubt, clock.settings)
  claim clock.settings == old clock.settings and clock.rests_on(consensus, false_tick)
  claim clock.latest() == exchange.received_tick
  claim result is :wild or clock.samples().size == count + 1 and is_collecting(clock, doubt)
  claim result is :wild
    or count < 4
    or consensus.has_rate(clock.frequency_ppb()) and clock.has_measured()
    or clock.refutes_its_measurement()

  spec settings = clock.settings
  spec before = clock.samples()
  next = Sample.of(exchange, clock.settings) else return :impossible
  prove if before.last() is some(last) {
    exchange.sent_tick > clock.latest()
      and is_long_enough(next.tick - last.tick, doubt, settings)
      and next.margin <= (next.tick - last.tick) * settings.max_drift_ppb
  }

  verdict = clock.record(exchange)
  prove verdict is :wild or is_collecting(clock, doubt)
  prove verdict is :wild or count < 4 or clock.can_measure()
  verdict
}

spec fn is_collecting(clock: DriftClock, doubt: Margin) -> Bool {
  samples = clock.samples()
  clock.suspect() is none
    and clock.source() is not :carried_over | :calibrated
    and not clock.inherits()
    and are_in_turn(samples)
    and every at, sample in samples {
      sample.margin <= doubt
        and sample.sent_tick <= sample.tick <= clock.latest()
        and (at == 0 or is_long_enough(sample.tick - samples[at - 1].tick, doubt, clock.settings))
    }
}

// The 2 is for rounding.
spec fn is_long_enough(ticks: Int, doubt: Margin, settings: Settings) -> Bool {
  ticks * (settings.max_drift_ppb - 2) > doubt
}

// A clock that's given a lone wild exchange can't be told from one that only read the counter then,
// whatever calls follow. It's lone if an exchange is used before the next wild one. This leaves out
// a restarted clock that isn't set yet, whose counter can't be read.
pub fn wild_exchange_leaves_no_trace(
  clock: DriftClock,
  wild: Exchange,
  calls: [Call],
  tick: Tick,
) -> Bool {
  proved require clock.latest() >= 0 or not clock.inherits()
  claim if succeeds { result } else { fails :out_of_range }

  var disturbed = clock, undisturbed = clock, was_lone = false
  if disturbed.record(wild) is not :wild { return true }
  _ = undisturbed.now(wild.received_tick) catch :counter_went_back {
    Reading { time_ns: 0, uncertainty_ns: 0 }
  }

  for call in calls {
    invariant disturbed.is_same_but_for_suspect(undisturbed)
    invariant if was_lone { disturbed == undisturbed }

    (verdict, other) = make_both(edit undisturbed, edit disturbed, call)
    if verdict is some(:wild | :relocked) and not was_lone { return true }
    if other != verdict { return false }
    if verdict is some(:used) { was_lone = true }
  }

  observe(disturbed, tick) == observe(undisturbed, tick)
}

// A suspect makes no difference until there's another wild exchange.
fn make_both(edit one: DriftClock, edit other: DriftClock, call: Call) -> (Verdict?, Verdict?) {
  proved require one.is_same_but_for_suspect(other)
  claim if result.0 is not some(:wild | :relocked) or old one == old other {
    result.0 == result.1 and one.is_same_but_for_suspect(other)
  }

  claim if result.0 is some(:used) or old one == old other { one == other }

  if call is :record(exchange) { return record_both(edit one, edit other, exchange) }
  verdicts = (make(edit one, call), make(edit other, call))
  prove one.is_same_but_for_suspect(other) by { cases call }
  verdicts
}

fn record_both(
  edit one: DriftClock,
  edit other: DriftClock,
  exchange: Exchange,
) -> (Verdict?, Verdict?) {
  proved require one.is_same_but_for_suspect(other)
  claim if result.0 is not some(:wild | :relocked) { result.0 == result.1 }
  claim if result.0 is not some(:wild | :relocked) { one.is_same_but_for_suspect(other) }
  claim if result.0 is some(:used) { one == other }
  claim if old one == old other {
    result.0 == result.1 and one == other and one.is_same_but_for_suspect(other)
  }

  (one.record(exchange), other.record(exchange))
}

// All that a caller can ask about a tick. A call that's refused gives none.
data Observation { past: Reading?, now: Reading?, offset_ns: Int?, frequency_ppb: Int }

fn observe(clock: DriftClock, tick: Tick) -> Observation {
  var reader = copy clock
  Observation {
    past: clock.time_at(tick) catch _ { none },
    now: reader.now(tick) catch _ { none },
    offset_ns: clock.offset_ns() catch _ { none },
    frequency_ppb: clock.frequency_ppb(),
  }
}

// The clock heads for one line, which starts at its time plus its offset and runs at its frequency.
// A step lands on that line at once, and slewing is off it by just the offset that's left. Both
// sides are multiplied by the ticks in a second, and may differ by 2 ns of rounding.
pub fn heads_for_its_estimate(
  edit clock: DriftClock,
  from: Tick,
  is_stepping: Bool,
  to: Tick,
) -> Bool {
  proved require from < to and not clock.has_step_between(from, to)
  claim if succeeds { result }

  per_second = i128(clock.settings.ticks_per_second)
  start = i128(clock.now(from).time_ns) + clock.offset_ns()
  line = start * per_second + i128(to - from) * (1_000_000_000 + clock.frequency_ppb())
  spec aim = clock.estimate_at(to)
  prove 0 <= aim - line < 2 * per_second
  if is_stepping { clock.accept_step() }
  prove not clock.has_step_after(to)
  time = i128(clock.now(to).time_ns)
  left = if is_stepping { 0 } else { clock.offset_ns() }
  ((time + left) * per_second - line).abs() < 2 * per_second
}

// The uncertainty isn't just made large enough to be right. Once an exchange has been accepted,
// it's at most that exchange's doubt, all the drift there can have been since, the offset that's
// left and one tick, with 3 ns for rounding.
pub fn uncertainty_is_small(
  edit clock: DriftClock,
  exchange: Exchange,
  tick: Tick,
) -> ProofOnly<Bool> {
  claim if succeeds { result }

  if clock.record(exchange) is not :used | :slow | :relocked { return proof_only(true) }
  spec settings = clock.settings
  spec is_new = tick > clock.latest()
  spec drift = (tick - exchange.sent_tick) * (settings.max_drift_ppb + clock.frequency_ppb().abs())
  spec allowed = exchange.doubt(settings) + drift + 1_000_000_000 + settings.max_drift_ppb
  prove if is_new { clock.doubt_at(tick) <= exchange.doubt(settings) + drift } by {
    if Sample.of(exchange, settings) is some(sample) {
      driftclock.doubt_grows_slowly(clock, sample, exchange.sent_tick, tick)
    }
  }

  uncertainty = clock.now(tick).uncertainty_ns
  offset = i128(clock.offset_ns()).abs()
  proof_only(not is_new or (uncertainty - offset - 3) * settings.ticks_per_second <= allowed)
}

// Whatever is recorded or forgotten between two readings of the time, and whichever ticks they're
// given, the second isn't earlier than the first. The first has to come after any step that was
// accepted.
pub fn now_never_goes_back(edit clock: DriftClock, first: Tick, calls: [Call], last: Tick) -> Bool {
  proved require not clock.has_step_between(first, last)
  proved require every call in calls { call is not :accept_step }
  claim if succeeds { result }

  earlier = clock.now(first)
  spec since = clock.exact_time(first)
  for call in calls {
    invariant clock.latest() >= first and not clock.has_step_between(first, last)
    invariant clock.latest() > last or clock.exact_time(clock.latest()) >= since

    spec latest = clock.latest()
    _ = make(edit clock, call)
    prove clock.remembers(latest) and not clock.has_step_between(first, last)
    proof {
      if clock.latest() <= last { driftclock.time_moves_on(clock, latest, clock.latest()) }
    }
  }

  spec latest = clock.latest()
  later = clock.now(last)
  proof driftclock.time_moves_on(clock, latest, last)
  earlier.time_ns <= later.time_ns
}

// A call, or the start of a new boot.
pub type Event = call(Call) | restart

fn happen(edit clock: DriftClock, event: Event) {
  match event {
    :call(call) => _ = make(edit clock, call)
    :restart => clock.restart()
  }
}

// Whatever is recorded or forgotten after a restart, and however many more there are, no tick is
// earlier than one from before it. The first has to come after any step that was accepted.
pub fn restarts_never_go_back(
  edit clock: DriftClock,
  first: Tick,
  events: [Event],
  last: Tick,
) -> Bool {
  proved require not clock.has_step_since(first)
  proved require every event in events { event is not :call(:accept_step) }
  claim if succeeds { result }

  earlier = clock.time_at(first)
  spec floor: Floor = earlier.time_ns * clock.settings.ticks_per_second
  proof driftclock.ends_no_earlier(clock, first)
  clock.restart()
  for event in events {
    invariant clock.settings == old clock.settings and clock.stays_above(floor)

    happen(edit clock, event)
  }

  later = clock.time_at(last)
  proof driftclock.tick_is_above(clock, last, floor)
  earlier.time_ns <= later.time_ns
}

// If a clock hasn't been misled, every reading in its next boot holds the true time, however long
// the outage. It still hasn't been misled then, so the same goes for each boot after that.
pub fn truth_survives_a_restart(
  edit clock: DriftClock,
  calls: [Call],
  tick: Tick,
  before: ProofOnly<Truth>,
  after: ProofOnly<Truth>,
) -> ProofOnly<Bool> {
  proved require clock.holds(before) and after.follows(before, clock.latest(), clock.settings)
  proved require every call in calls { call.is_honest(clock.settings, after) }
  claim if succeeds { result and clock.holds(after) }

  clock.restart()
  for call in calls {
    invariant clock.settings == old clock.settings and clock.holds(after)

    _ = make(edit clock, call)
  }

  proof driftclock.reading_holds(clock, tick, after)
  reading = clock.time_at(tick) catch _ { return proof_only(true) }
  proof_only(reading.holds(tick, clock.settings, after))
}

// However wrong the clock is about when the last boot ended, it doesn't go without a time for good.
// If an honest exchange is wild in a boot that isn't set, the next one sets any later boot.
pub fn honest_boots_are_wild_only_once(
  edit clock: DriftClock,
  first: Exchange,
  between: [Event],
  second: Exchange,
  before: ProofOnly<Truth>,
  after: ProofOnly<Truth>,
) -> Bool {
  proved require clock.latest() < 0 and clock.frequency().holds(before)
  proved require before.keeps_to(clock.settings) and before.allows(first, clock.settings)
  proved require after.follows(before, first.received_tick, clock.settings)
  proved require after.allows(second, clock.settings)
  proved require every event in between { event is not :call(:record(_)) }
  claim if succeeds { result }

  if clock.record(first) is not :wild { return true }
  clock.restart()

  // The new boot began after the first exchange, and no later than the second allows.
  proof honest_exchange_holds(first, clock.settings, before)
  proof honest_exchange_holds(second, clock.settings, after)
  proof {
    if Sample.of(first, clock.settings) is some(wild) {
      drift_adds_up(before, clock.settings, wild.tick, first.received_tick)
    }
  }

  for event in between {
    invariant clock.settings == old clock.settings and awaits_a_second(clock, after)

    happen(edit clock, event)
  }

  proof {
    if Sample.of(second, clock.settings) is some(anchor) {
      holds_at_any_tick(Estimate { anchor, frequency: clock.frequency() }, 0, clock.settings, after)
    }
  }

  clock.record(second) is :used | :relocked
}

// The clock isn't set, and has a suspect from an earlier boot that this one did begin after.
spec fn awaits_a_second(clock: DriftClock, truth: Truth) -> Bool {
  clock.latest() < 0
    and clock.frequency().holds(truth)
    and clock.suspect() is some(:earlier_boot(wild))
    and wild.time - wild.margin <= truth.origin
}

// A restart doesn't spoil a good frequency. If the oscillator does run at that rate, honest
// exchanges never take it more than the wander from the truth.
pub fn restart_keeps_a_good_frequency(
  edit clock: DriftClock,
  calls: [Call],
  truth: ProofOnly<Truth>,
) -> ProofOnly<Bool> {
  proved require truth.keeps_to(clock.settings) and clock.frequency().holds(truth)
  proved require every call in calls { call.is_honest(clock.settings, truth) }
  proved require clock.source() is not :nominal and truth.is_near(clock.frequency_ppb(), 0)
  proved require takes_no_calibration(clock, calls)
  claim if succeeds { result }

  clock.restart()
  for call in calls {
    invariant clock.settings == old clock.settings and clock.has_good_rate(truth)
    invariant takes_no_calibration(clock, calls)

    _ = make(edit clock, call)
  }

  proof_only(truth.is_near(clock.frequency_ppb(), clock.settings.max_wander_ppb))
}

// Once an exchange has moved the frequency, no calibration changes it again, whatever is called in
// between and however many restarts there are.
pub fn measurement_outranks_a_calibration(
  edit clock: DriftClock,
  exchange: Exchange,
  events: [Event],
  given: Int,
) -> Bool {
  claim if succeeds { result }

  first = clock.frequency_ppb()
  _ = clock.record(exchange)
  if clock.frequency_ppb() == first { return true }
  for event in events {
    invariant clock.has_measured()

    happen(edit clock, event)
  }

  measured = clock.frequency_ppb()
  clock.calibrate(given) catch _ { return clock.frequency_ppb() == measured }
  false
}

// A calibration lasts through relocks and restarts, until the clock measures a frequency or is
// given another.
pub fn calibration_lasts(edit clock: DriftClock, given: Int, events: [Event]) -> ProofOnly<Bool> {
  proved require every event in events { event is not :call(:calibrate(_)) }
  claim if succeeds { result }

  clock.calibrate(given)
  for event in events {
    invariant clock.has_measured()
      or clock.source() is :calibrated and clock.frequency_ppb() == given

    happen(edit clock, event)
  }

  proof_only(clock.has_measured() or clock.frequency_ppb() == given)
}

// Whatever calibration a clock is given, and whenever, it takes no honest exchange for a false one.
// `truth_survives_a_restart` carries that over to later boots.
pub fn no_calibration_makes_an_honest_exchange_wild(
  settings: Settings,
  calls: [Call],
  next: Exchange,
  truth: ProofOnly<Truth>,
) -> Bool {
  proved require truth.keeps_to(settings) and truth.allows(next, settings)
  proved require every call in calls { call.is_honest(settings, truth) }
  claim result

  var clock = run(settings, calls)
  clock.record(next) is :used | :slow | :stale
}

// If a new clock is given a rate that the oscillator does run at, honest exchanges never take it
// more than the wander from the truth. A first frequency that's rough could be much further off.
pub fn good_calibration_is_never_spoiled(
  settings: Settings,
  given: Int,
  calls: [Call],
  truth: ProofOnly<Truth>,
) -> ProofOnly<Bool> {
  proved require truth.keeps_to(settings) and truth.is_near(given, 0)
  proved require every call in calls {
    call.is_honest(settings, truth) and call is not :calibrate(_)
  }

  claim succeeds and result

  var clock = DriftClock.new(settings)
  clock.calibrate(given)
  for call in calls {
    invariant clock.settings == settings and clock.has_good_rate(truth)

    _ = make(edit clock, call)
  }

  proof_only(truth.is_near(clock.frequency_ppb(), settings.max_wander_ppb))
}
