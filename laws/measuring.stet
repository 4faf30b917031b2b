// Where a measurement can take the frequency (rules 4 and 7), and when there is one.

part of proved

// With one false exchange or without it, the frequency is still 0, or a calibration, or in any
// range that holds the rates between the other exchanges.
pub proof fn one_false_exchange_is_outvoted(
  settings: Settings,
  calls: [Call],
  false_at: Size,
  consensus: Consensus,
) {
  require false_at < calls.size and consensus.is_sound(settings)
  require every at, call in calls { at == false_at or call.is_in(consensus, settings) }

  spec with_it = run(settings, calls).frequency_ppb()
  spec without_it = run(settings, calls.without(false_at)).frequency_ppb()
  claim is_unmeasured(with_it, calls) or consensus.has_rate(with_it)
  claim is_unmeasured(without_it, calls.without(false_at)) or consensus.has_rate(without_it)

  false_tick = calls[false_at].sample(settings)?.tick else -1
  prove run(settings, calls).rests_on(consensus, false_tick)
}

// Honest exchanges never move the frequency to a rate that's ruled out by two that the clock keeps.
pub fn honest_exchanges_give_no_rate_that_they_rule_out(
  settings: Settings,
  calls: [Call],
  next: Exchange,
  a: Exchange,
  b: Exchange,
  truth: ProofOnly<Truth>,
) -> ProofOnly<Bool> {
  proved require truth.keeps_to(settings) and truth.allows(next, settings)
  proved require every call in calls { call.is_honest(settings, truth) }
  claim result

  var clock = run(settings, calls)
  before = clock.frequency_ppb()
  _ = clock.record(next)
  rate = clock.frequency_ppb()

  // Honest samples never contradict each other, so the clock heeds what they rule out.
  proof honest_samples_are_consistent(clock.samples(), settings, truth)
  prove rate == before or not rules_out(clock.samples(), rate, settings)
  prove if clock.keeps(a) and clock.keeps(b) and are_against(a, b, rate, settings) {
    rules_out(clock.samples(), rate, settings)
  } by {
    their_samples_rule_it_out(a, b, clock.samples(), rate, settings)
  }

  proof_only(
    rate == before or not (clock.keeps(a) and clock.keeps(b) and are_against(a, b, rate, settings))
  )
}

// From the end of one exchange to the start of the other, more time would pass than their
// timestamps allow, at any steady rate that's within the wander of this one. Both of those times
// are negative if `b` came first. The last 1 is a nanotick of rounding.
spec fn are_against(a: Exchange, b: Exchange, rate: Int, settings: Settings) -> Bool {
  ticks = b.sent_tick - (a.received_tick + 1)
  least = ticks * (1_000_000_000 + rate) - max(ticks, -ticks) * settings.max_wander_ppb
  most_ns = b.reference_received_ns - a.reference_replied_ns + 2 * settings.reference_error_ns
  ticks != 0 and least > most_ns * settings.ticks_per_second + 1
}

proof fn their_samples_rule_it_out(
  a: Exchange,
  b: Exchange,
  samples: [Sample],
  rate: Rate,
  settings: Settings,
) {
  require are_against(a, b, rate, settings) and samples.size <= 1 << 48
  require Sample.of(a, settings) is some(one) and samples.has(one)
  require Sample.of(b, settings) is some(other) and samples.has(other)
  claim rules_out(samples, rate, settings)

  wander = settings.max_wander_ppb
  if Sample.of(a, settings) is some(one) and Sample.of(b, settings) is some(other) {
    prove not pair_allows(one, other, rate - wander, rate + wander, settings)
  }
}

// Five exchanges give a frequency, if each waits for the drift to outgrow their doubt and none is
// wild, unless they could all be honest and two of them rule out the rate that they measure. From
// then on it's in the range of the rates between the exchanges, even if one is false.
pub fn five_exchanges_give_the_frequency(
  settings: Settings,
  five: [Exchange],
  later: [Call],
  doubt: Margin,
  false_tick: Int,
  consensus: ProofOnly<Consensus>,
) -> ProofOnly<Bool> {
  proved require five.size == 5 and consensus.is_sound(settings) and settings.max_drift_ppb > 2
  proved require every exchange in five {
    Sample.of(exchange, settings) is some(sample)
      and consensus.admits(sample, false_tick)
      and exchange.doubt(settings) <= doubt
  }

  proved require every at in 1..5 {
    is_long_enough(five[at].sent_tick - five[at - 1].received_tick, doubt, settings)
  }

  proved require every call in later {
    call.is_in(consensus, settings) or call.sample(settings)?.tick == false_tick
  }

  claim result

  var clock = DriftClock.new(settings)
  for at, exchange in five {
    // Each of them is kept.
    invariant clock.samples().size == at and is_collecting(clock, doubt)

    // The fifth gives a measurement, after which any calibration is refused.
    invariant if at == 5 {
      consensus.has_rate(clock.frequency_ppb()) and clock.has_measured()
        or clock.refutes_its_measurement()
    }

    if collect(edit clock, exchange, doubt, false_tick, consensus) is :wild {
      return proof_only(true)
    }
  }

  spec must_wait = clock.refutes_its_measurement()
  for call in later {
    invariant clock.settings == settings and clock.rests_on(consensus, false_tick)
    invariant must_wait or consensus.has_rate(clock.frequency_ppb()) and clock.has_measured()

    _ = make(edit clock, call)
  }

  proof_only(must_wait or consensus.has_rate(clock.frequency_ppb()))
}

// Records one of those five.
fn collect(
  edit clock: DriftClock,
  exchange: Exchange,
  doubt: Margin,
  false_tick: Int,
  consensus: ProofOnly<Consensus>,
) -> Verdict {
  spec count = (old clock).samples().size
  proved require clock.samples().size < 5
    and is_collecting(clock, doubt)
    and clock.settings.max_drift_ppb > 2
  proved require consensus.is_sound(clock.settings) and clock.rests_on(consensus, false_tick)
  proved require Sample.of(exchange, clock.settings) is some(sample)
    and consensus.admits(sample, false_tick)
    and sample.margin <= doubt
  proved require clock.samples().size == 0
    or is_long_enough(exchange.sent_tick - clock.latest(), doubt, clock.settings)
  claim clock.settings == old clock.settings and clock.rests_on(consensus, false_tick)
  claim clock.latest() == exchange.received_tick
  claim result is :wild or clock.samples().size == count + 1 and is_collecting(clock, doubt)
  claim result is :wild
    or count < 4
    or consensus.has_rate(clock.frequency_ppb()) and clock.has_measured()
    or clock.refutes_its_measurement()

  spec settings = clock.settings
  spec before = clock.samples()
  next = Sample.of(exchange, clock.settings) else return :impossible
  prove if before.last() is some(last) {
    exchange.sent_tick > clock.latest()
      and is_long_enough(next.tick - last.tick, doubt, settings)
      and next.margin <= (next.tick - last.tick) * settings.max_drift_ppb
  }

  verdict = clock.record(exchange)
  prove verdict is :wild or is_collecting(clock, doubt)
  prove verdict is :wild or count < 4 or clock.can_measure()
  verdict
}

spec fn is_collecting(clock: DriftClock, doubt: Margin) -> Bool {
  samples = clock.samples()
  clock.suspect() is none
    and clock.source() is not :carried_over | :calibrated
    and not clock.inherits()
    and are_in_turn(samples)
    and every at, sample in samples {
      sample.margin <= doubt
        and sample.sent_tick <= sample.tick <= clock.latest()
        and (at == 0 or is_long_enough(sample.tick - samples[at - 1].tick, doubt, clock.settings))
    }
}

// The 2 is for rounding.
spec fn is_long_enough(ticks: Int, doubt: Margin, settings: Settings) -> Bool {
  ticks * (settings.max_drift_ppb - 2) > doubt
}
