// A frequency that was measured or given is kept (rules 8 and 10).

part of proved

// No relock spoils a good frequency, whatever the clock had been told before it. If the oscillator
// does run at that rate, honest exchanges never take it more than the wander from the truth.
pub fn relock_keeps_a_good_frequency(
  edit clock: DriftClock,
  relocking: Exchange,
  calls: [Call],
  truth: ProofOnly<Truth>,
) -> ProofOnly<Bool> {
  proved require truth.keeps_to(clock.settings) and truth.allows(relocking, clock.settings)
  proved require every call in calls { call.is_honest(clock.settings, truth) }
  proved require clock.source() is not :nominal and truth.is_near(clock.frequency_ppb(), 0)
  proved require takes_no_calibration(clock, calls)
  claim result

  if clock.record(relocking) is not :relocked { return proof_only(true) }
  good_frequency_stays_good(edit clock, calls, truth)
}

// A restart doesn't spoil a good frequency. If the oscillator does run at that rate, honest
// exchanges never take it more than the wander from the truth.
pub fn restart_keeps_a_good_frequency(
  edit clock: DriftClock,
  calls: [Call],
  truth: ProofOnly<Truth>,
) -> ProofOnly<Bool> {
  proved require truth.keeps_to(clock.settings) and clock.frequency().holds(truth)
  proved require every call in calls { call.is_honest(clock.settings, truth) }
  proved require clock.source() is not :nominal and truth.is_near(clock.frequency_ppb(), 0)
  proved require takes_no_calibration(clock, calls)
  claim if succeeds { result }

  clock.restart()
  good_frequency_stays_good(edit clock, calls, truth)
}

// If a new clock is given a rate that the oscillator does run at, honest exchanges never take it
// more than the wander from the truth. A first frequency that's rough could be much further off.
pub fn good_calibration_is_never_spoiled(
  settings: Settings,
  given: Int,
  calls: [Call],
  truth: ProofOnly<Truth>,
) -> ProofOnly<Bool> {
  proved require truth.keeps_to(settings) and truth.is_near(given, 0)
  proved require every call in calls {
    call.is_honest(settings, truth) and call is not :calibrate(_)
  }

  claim succeeds and result

  var clock = DriftClock.new(settings)
  clock.calibrate(given)
  good_frequency_stays_good(edit clock, calls, truth)
}

// What those three have in common, once each has left the clock with a good rate.
fn good_frequency_stays_good(
  edit clock: DriftClock,
  calls: [Call],
  truth: ProofOnly<Truth>,
) -> ProofOnly<Bool> {
  proved require truth.keeps_to(clock.settings) and clock.has_good_rate(truth)
  proved require every call in calls { call.is_honest(clock.settings, truth) }
  proved require takes_no_calibration(clock, calls)
  claim result

  for call in calls {
    invariant clock.settings == old clock.settings and clock.has_good_rate(truth)
    invariant takes_no_calibration(clock, calls)

    _ = make(edit clock, call)
  }

  proof_only(truth.is_near(clock.frequency_ppb(), clock.settings.max_wander_ppb))
}

// Any calibration among the calls is refused.
spec fn takes_no_calibration(clock: DriftClock, calls: [Call]) -> Bool {
  clock.has_measured() or every call in calls { call is not :calibrate(_) }
}

// A calibration lasts through relocks and restarts, until the clock measures a frequency or is
// given another.
pub fn calibration_lasts(edit clock: DriftClock, given: Int, events: [Event]) -> ProofOnly<Bool> {
  proved require every event in events { event is not :call(:calibrate(_)) }
  claim if succeeds { result }

  clock.calibrate(given)
  for event in events {
    invariant clock.has_measured()
      or clock.source() is :calibrated and clock.frequency_ppb() == given

    happen(edit clock, event)
  }

  proof_only(clock.has_measured() or clock.frequency_ppb() == given)
}

// Once an exchange has moved the frequency, no calibration changes it again, whatever is called in
// between and however many restarts there are.
pub fn measurement_outranks_a_calibration(
  edit clock: DriftClock,
  exchange: Exchange,
  events: [Event],
  given: Int,
) -> Bool {
  claim if succeeds { result }

  first = clock.frequency_ppb()
  _ = clock.record(exchange)
  if clock.frequency_ppb() == first { return true }
  for event in events {
    invariant clock.has_measured()

    happen(edit clock, event)
  }

  measured = clock.frequency_ppb()
  clock.calibrate(given) catch _ { return clock.frequency_ppb() == measured }
  false
}
