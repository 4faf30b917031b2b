// One wild exchange changes nothing (rule 3), and honest ones aren't called wild for long.

part of proved

// A clock that's given a lone wild exchange can't be told from one that only read the counter then,
// whatever calls follow. It's lone if an exchange is used before the next wild one. This leaves out
// a restarted clock that isn't set yet, whose counter can't be read.
pub fn wild_exchange_leaves_no_trace(
  clock: DriftClock,
  wild: Exchange,
  calls: [Call],
  tick: Tick,
) -> Bool {
  proved require clock.latest() >= 0 or not clock.inherits()
  claim if succeeds { result } else { fails :out_of_range }

  var disturbed = clock, undisturbed = clock, was_lone = false
  if disturbed.record(wild) is not :wild { return true }
  read_counter(edit undisturbed, wild.received_tick)
  for call in calls {
    invariant disturbed.is_same_but_for_suspect(undisturbed)
    invariant if was_lone { disturbed == undisturbed }

    (verdict, other) = make_both(edit undisturbed, edit disturbed, call)
    if verdict is some(:wild | :relocked) and not was_lone { return true }
    if other != verdict { return false }
    if verdict is some(:used) { was_lone = true }
  }

  observe(disturbed, tick) == observe(undisturbed, tick)
}

// A slow exchange makes it lone too, by contradicting it. The two clocks are then equal, if there
// was no suspect to begin with.
pub fn contradicted_exchange_leaves_no_trace(
  clock: DriftClock,
  wild: Exchange,
  slow: Exchange,
) -> Bool {
  proved require clock.latest() >= 0 and clock.suspect() is none
  proved require Sample.of(wild, clock.settings) is some(first)
    and Sample.of(slow, clock.settings) is some(second)
    and contradicts(second, first, clock.settings)
  claim if succeeds { result } else { fails :out_of_range }

  var disturbed = clock, undisturbed = clock
  if disturbed.record(wild) is not :wild { return true }
  read_counter(edit undisturbed, wild.received_tick)
  (verdict, other) = record_both(edit undisturbed, edit disturbed, slow)
  verdict is not some(:slow) or other == verdict and disturbed == undisturbed
}

fn read_counter(edit clock: DriftClock, tick: Tick) {
  _ = clock.now(tick) catch :counter_went_back { return }
}

// A suspect makes no difference until there's another wild exchange.
fn make_both(edit one: DriftClock, edit other: DriftClock, call: Call) -> (Verdict?, Verdict?) {
  proved require one.is_same_but_for_suspect(other)
  claim if result.0 is not some(:wild | :relocked) or old one == old other {
    result.0 == result.1 and one.is_same_but_for_suspect(other)
  }

  claim if result.0 is some(:used) or old one == old other { one == other }

  if call is :record(exchange) { return record_both(edit one, edit other, exchange) }
  verdicts = (make(edit one, call), make(edit other, call))
  prove one.is_same_but_for_suspect(other) by { cases call }
  verdicts
}

fn record_both(
  edit one: DriftClock,
  edit other: DriftClock,
  exchange: Exchange,
) -> (Verdict?, Verdict?) {
  proved require one.is_same_but_for_suspect(other)
  claim if result.0 is not some(:wild | :relocked) { result.0 == result.1 }
  claim if result.0 is not some(:wild | :relocked) { one.is_same_but_for_suspect(other) }
  claim if result.0 is some(:used) { one == other }
  claim if old one == old other {
    result.0 == result.1 and one == other and one.is_same_but_for_suspect(other)
  }

  (one.record(exchange), other.record(exchange))
}

// All that a caller can ask about a tick. A call that's refused gives none.
data Observation { past: Reading?, now: Reading?, offset_ns: Int?, frequency_ppb: Int }

fn observe(clock: DriftClock, tick: Tick) -> Observation {
  var reader = copy clock
  Observation {
    past: clock.time_at(tick) catch _ { none },
    now: reader.now(tick) catch _ { none },
    offset_ns: clock.offset_ns() catch _ { none },
    frequency_ppb: clock.frequency_ppb(),
  }
}

// However the clock was misled, and even if the reference has jumped, it doesn't go on calling
// honest exchanges wild. No exchange that it ignores can make it reject a second one.
pub fn honest_exchanges_are_wild_only_once(
  edit clock: DriftClock,
  first: Exchange,
  between: [Call],
  second: Exchange,
  truth: ProofOnly<Truth>,
) -> Bool {
  proved require truth.keeps_to(clock.settings) and first.received_tick < second.sent_tick
  proved require truth.allows(first, clock.settings) and truth.allows(second, clock.settings)
  proved require every call in between { call.is_honest(clock.settings, truth) }
  claim result

  spec settings = clock.settings
  if clock.record(first) is not :wild { return true }
  for call in between {
    invariant clock.settings == settings
      and clock.suspect() == driftclock.as_suspect(Sample.of(first, settings))

    // An honest exchange that's slow can't contradict the suspect, so that stays.
    proof {
      if call is :record(exchange) and truth.allows(exchange, settings) {
        honest_exchanges_agree(exchange, first, settings, truth)
      }
    }

    if make(edit clock, call) is some(:used | :relocked | :wild) { return true }
  }

  proof honest_exchanges_agree(second, first, settings, truth)
  clock.record(second) is :used | :relocked | :slow | :stale
}

proof fn honest_exchanges_agree(a: Exchange, b: Exchange, settings: Settings, truth: Truth) {
  require truth.keeps_to(settings) and truth.allows(a, settings) and truth.allows(b, settings)
  claim Sample.of(a, settings) is some(one)
    and Sample.of(b, settings) is some(other)
    and not contradicts(one, other, settings)

  // Both hold the same truth.
  honest_exchange_holds(a, settings, truth)
  honest_exchange_holds(b, settings, truth)
  if Sample.of(a, settings) is some(one) and Sample.of(b, settings) is some(other) {
    honest_samples_agree(one, other, settings, truth)
  }
}

// However wrong the clock is about when the last boot ended, it doesn't go without a time for good.
// If an honest exchange is wild in a boot that isn't set, the next one sets any later boot.
pub fn honest_boots_are_wild_only_once(
  edit clock: DriftClock,
  first: Exchange,
  between: [Event],
  second: Exchange,
  before: ProofOnly<Truth>,
  after: ProofOnly<Truth>,
) -> Bool {
  proved require clock.latest() < 0 and clock.frequency().holds(before)
  proved require before.keeps_to(clock.settings) and before.allows(first, clock.settings)
  proved require after.follows(before, first.received_tick, clock.settings)
  proved require after.allows(second, clock.settings)
  proved require every event in between { event is not :call(:record(_)) }
  claim if succeeds { result }

  if clock.record(first) is not :wild { return true }
  clock.restart()

  // The new boot began after the first exchange, and no later than the second allows.
  proof honest_exchange_holds(first, clock.settings, before)
  proof honest_exchange_holds(second, clock.settings, after)
  proof {
    if Sample.of(first, clock.settings) is some(wild) {
      drift_adds_up(before, clock.settings, wild.tick, first.received_tick)
    }
  }

  for event in between {
    invariant clock.settings == old clock.settings and awaits_a_second(clock, after)

    happen(edit clock, event)
  }

  proof {
    if Sample.of(second, clock.settings) is some(anchor) {
      holds_at_any_tick(Estimate { anchor, frequency: clock.frequency() }, 0, clock.settings, after)
    }
  }

  clock.record(second) is :used | :relocked
}

// The clock isn't set, and has a suspect from an earlier boot that this one did begin after.
spec fn awaits_a_second(clock: DriftClock, truth: Truth) -> Bool {
  clock.latest() < 0
    and clock.frequency().holds(truth)
    and clock.suspect() is some(:earlier_boot(wild))
    and wild.time - wild.margin <= truth.origin
}
