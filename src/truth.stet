// What really happened, for claims to compare the clock with. None of this is built.
//
// It's written from what the settings promise, and shares no arithmetic with the clock.

import ./sample { Exchange }
import ./settings { Settings }

// One boot of an oscillator. Times are the reference's, in nanoticks.
pub spec data Truth {
  // When tick 0 began.
  origin: Int,
  // How much longer than nominal each tick was. Those beyond the list had the least drift.
  drifts: List<Int>,
  least_drift: Int,
  most_drift: Int,
}

pub spec fn Truth.keeps_to(self, settings: Settings) -> Bool {
  -settings.max_drift_ppb <= @least_drift <= @most_drift <= settings.max_drift_ppb
    and @most_drift - @least_drift <= settings.max_wander_ppb
    and every drift in @drifts { @least_drift <= drift <= @most_drift }
}

// The rate is no more than `margin` outside the range over which the drift wanders.
pub spec fn Truth.is_near(self, rate: Int, margin: Int) -> Bool {
  @least_drift - margin <= rate <= @most_drift + margin
}

// How far the reference was ahead of the counter when a tick began.
pub spec fn Truth.offset_at(self, tick: Int) -> Int {
  if tick <= 0 { return @origin }
  @offset_at(tick - 1) + (@drifts.get(tick - 1) else @least_drift)
}

pub spec fn Truth.start_of(self, tick: Int) -> Int { tick * 1_000_000_000 + @offset_at(tick) }

// This is a later boot of the same oscillator, which began at any time after the other one had
// reached the tick `last`.
pub spec fn Truth.follows(self, before: Truth, last: Int, settings: Settings) -> Bool {
  @keeps_to(settings)
    and @least_drift == before.least_drift
    and @most_drift == before.most_drift
    and @origin >= before.start_of(max(last, 0))
}

// Allowing for the reference's error, its timestamps are in order, and fall between the start of
// the tick in which the request left and the end of the one in which the reply came. Either message
// may have taken any time.
pub spec fn Truth.allows(self, exchange: Exchange, settings: Settings) -> Bool {
  asked = exchange.reference_received_ns * settings.ticks_per_second
  replied = exchange.reference_replied_ns * settings.ticks_per_second
  error = settings.reference_error_ns * settings.ticks_per_second
  exchange.sent_tick <= exchange.received_tick
    and @start_of(exchange.sent_tick) <= asked + error
    and asked - error <= replied + error
    and replied - error <= @start_of(exchange.received_tick + 1)
}

// What holds for each tick's drift holds for a stretch of them.
pub proof fn drift_adds_up(truth: Truth, settings: Settings, a: Int, b: Int) {
  require truth.keeps_to(settings) and 0 <= a <= b
  claim truth.least_drift * (b - a) <= truth.offset_at(b) - truth.offset_at(a)
  claim truth.offset_at(b) - truth.offset_at(a) <= truth.most_drift * (b - a)
  decreases b - a

  if a < b { drift_adds_up(truth, settings, a, b - 1) }
}

// The claims that suppose a Truth aren't empty: here's one, with an exchange that it allows.
pub proof fn a_fast_crystal_is_possible() {
  spec settings = Settings { ticks_per_second: 1000 }
  spec truth = Truth { origin: 0, drifts: [], least_drift: -87_000, most_drift: -87_000 }
  spec exchange = Exchange {
    sent_tick: 1_000_000,
    reference_received_ns: 999_923_000_000,
    reference_replied_ns: 999_923_000_000,
    received_tick: 1_000_019,
  }

  claim truth.keeps_to(settings) and truth.allows(exchange, settings)

  drift_adds_up(truth, settings, 0, exchange.sent_tick)
  drift_adds_up(truth, settings, 0, exchange.received_tick + 1)
}
