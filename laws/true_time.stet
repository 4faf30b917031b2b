// Readings hold the true time (rule 6), and honest exchanges aren't taken for false ones (rule 11).

part of proved

// While the oscillator and the reference keep to the settings, every reading holds the true time.
pub proof fn truth_is_within_the_uncertainty(
  settings: Settings,
  calls: [Call],
  tick: Tick,
  truth: Truth,
) {
  require truth.keeps_to(settings) and every call in calls { call.is_honest(settings, truth) }
  claim if run(settings, calls).time_at(tick) returns reading {
    reading.holds(tick, settings, truth)
  }

  driftclock.reading_holds(run(settings, calls), tick, truth)
}

// If a clock hasn't been misled, every reading in its next boot holds the true time, however long
// the outage. It still hasn't been misled then, so the same goes for each boot after that.
pub fn truth_survives_a_restart(
  edit clock: DriftClock,
  calls: [Call],
  tick: Tick,
  before: ProofOnly<Truth>,
  after: ProofOnly<Truth>,
) -> ProofOnly<Bool> {
  proved require clock.holds(before) and after.follows(before, clock.latest(), clock.settings)
  proved require every call in calls { call.is_honest(clock.settings, after) }
  claim if succeeds { result and clock.holds(after) }

  clock.restart()
  for call in calls {
    invariant clock.settings == old clock.settings and clock.holds(after)

    _ = make(edit clock, call)
  }

  proof driftclock.reading_holds(clock, tick, after)
  reading = clock.time_at(tick) catch _ { return proof_only(true) }
  proof_only(reading.holds(tick, clock.settings, after))
}

// In any honest run, whatever calibrations it has, no exchange is called wild or impossible.
// `truth_survives_a_restart` carries that over to later boots.
pub fn honest_exchanges_are_never_wild(
  settings: Settings,
  calls: [Call],
  next: Exchange,
  truth: ProofOnly<Truth>,
) -> Bool {
  proved require truth.keeps_to(settings) and truth.allows(next, settings)
  proved require every call in calls { call.is_honest(settings, truth) }
  claim result

  var clock = run(settings, calls)
  clock.record(next) is :used | :slow | :stale
}

// A false exchange spoils the uncertainty only until the next honest one steers the clock. Every
// tick that's reached after that holds the true time again.
pub fn uncertainty_recovers(
  settings: Settings,
  before: [Call],
  false_at: Size,
  next: Exchange,
  after: [Call],
  tick: Tick,
  truth: ProofOnly<Truth>,
) -> ProofOnly<Bool> {
  proved require false_at < before.size and truth.keeps_to(settings)
  proved require every at, call in before { at == false_at or call.is_honest(settings, truth) }
  proved require truth.allows(next, settings)
  proved require every call in after { call.is_honest(settings, truth) }
  claim result

  spec false_tick = before[false_at].sample(settings)?.tick else -1
  var clock = run(settings, before)
  prove clock.holds_but_for(false_tick, truth)
  if clock.record(next) is not :used | :relocked { return proof_only(true) }

  spec since = clock.latest()
  for call in after {
    invariant clock.holds_but_for(false_tick, truth)
    invariant clock.holds_after(since, truth)

    make_honestly(edit clock, call, proof_only(false_tick), proof_only(since), truth)
  }

  reading = clock.time_at(tick) catch _ { return proof_only(true) }
  prove if tick > since { reading.holds(tick, settings, truth) } by {
    driftclock.reading_holds(clock, tick, truth)
  }

  proof_only(tick <= since or reading.holds(tick, settings, truth))
}

// One of those later calls.
fn make_honestly(
  edit clock: DriftClock,
  call: Call,
  false_tick: ProofOnly<Int>,
  since: ProofOnly<Int>,
  truth: ProofOnly<Truth>,
) {
  proved require call.is_honest(clock.settings, truth)
  proved require clock.holds_but_for(false_tick, truth) and clock.holds_after(since, truth)
  claim clock.settings == old clock.settings and clock.latest() >= (old clock).latest()
  claim clock.holds_but_for(false_tick, truth)
  claim clock.holds_after(since, truth)

  _ = make(edit clock, call)
}

// The uncertainty isn't just made large enough to be right. Once an exchange has been accepted,
// it's at most that exchange's doubt, all the drift there can have been since, the offset that's
// left and one tick, with 3 ns for rounding.
pub fn uncertainty_is_small(
  edit clock: DriftClock,
  exchange: Exchange,
  tick: Tick,
) -> ProofOnly<Bool> {
  claim if succeeds { result }

  if clock.record(exchange) is not :used | :slow | :relocked { return proof_only(true) }
  spec settings = clock.settings
  spec is_new = tick > clock.latest()
  spec drift = (tick - exchange.sent_tick) * (settings.max_drift_ppb + clock.frequency_ppb().abs())
  spec allowed = exchange.doubt(settings) + drift + 1_000_000_000 + settings.max_drift_ppb
  prove if is_new { clock.doubt_at(tick) <= exchange.doubt(settings) + drift } by {
    if Sample.of(exchange, settings) is some(sample) {
      driftclock.doubt_grows_slowly(clock, sample, exchange.sent_tick, tick)
    }
  }

  uncertainty = clock.now(tick).uncertainty_ns
  offset = i128(clock.offset_ns()).abs()
  proof_only(not is_new or (uncertainty - offset - 3) * settings.ticks_per_second <= allowed)
}
