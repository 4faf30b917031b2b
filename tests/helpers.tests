// The units, exchanges and clocks that the tests share.

import driftclock { DriftClock, Exchange, Reading, Settings, Tick, Verdict }

// In nanoseconds.
pub const ms = 1_000_000
pub const second_ns = 1000 * ms
pub const day_ns = 86_400 * second_ns
pub const epoch = 1_800_000_000 * second_ns

pub const millis = Settings { ticks_per_second: 1000 }

// In ticks of a counter that has those settings.
pub const hour_ticks = 3_600_000
pub const day_ticks = 24 * hour_ticks

// One boot of a counter, whose tick 0 was truly `began_ns` after the epoch.
pub data Counter { began_ns: Int, tick_ns: Int = 999_980 }

pub const first_boot = Counter { began_ns: 0 }
pub const second_boot = Counter { began_ns: 25_200 * second_ns }

// It has no drift, and its tick 0 is at time 0.
pub const perfect = Counter { began_ns: -epoch, tick_ns: ms }

pub fn Counter.true_time(self, tick: Tick) -> Int { epoch + @began_ns + tick * @tick_ns }

// The same counter, once its ticks have become longer by `ppm` at that tick.
pub fn Counter.changed(self, at: Tick, ppm: Int) -> Counter {
  Counter { began_ns: @began_ns - at * ppm, tick_ns: @tick_ns + ppm }
}

// The request takes `out` ticks and the reply takes `back`.
pub fn Counter.exchange(
  self,
  sent_tick: Tick,
  ahead_ns: Int = 0,
  out: Int = 10,
  back: Int = 10,
) -> Exchange {
  time = @true_time(sent_tick + out) + ahead_ns
  Exchange {
    sent_tick,
    reference_received_ns: time,
    reference_replied_ns: time,
    received_tick: sent_tick + out + back,
  }
}

// The nth of some exchanges that are 64,000 ticks apart. Numbers 0 to 3 are lopsided, so the first
// five measure a frequency of -20,000 as -51,249.
pub fn Counter.rough_exchange(self, n: Int, first_tick: Tick = 5000) -> Exchange {
  out = if n is 0 | 1 { 14 } else { 10 }
  back = if n is 2 | 3 { 14 } else { 10 }
  @exchange(first_tick + n * 64_000, 0, out, back)
}

// The same exchange with a reference that's further ahead.
pub fn shifted(exchange: Exchange, ahead_ns: Int) -> Exchange {
  Exchange {
    ..exchange,
    reference_received_ns: exchange.reference_received_ns + ahead_ns,
    reference_replied_ns: exchange.reference_replied_ns + ahead_ns,
  }
}

// Records an exchange, and another 2,000 ticks later if that's wild.
pub fn Counter.contact(
  self,
  edit clock: DriftClock,
  sent_tick: Tick,
  ahead_ns: Int = 0,
) -> List<Verdict> {
  first = clock.record(@exchange(sent_tick, ahead_ns))
  if first is not :wild { return [first] }
  [first, clock.record(@exchange(sent_tick + 2000, ahead_ns))]
}

pub fn Counter.error_ns(self, tick: Tick, reading: Reading) -> Int {
  (reading.time_ns - @true_time(tick)).abs()
}

// The time of tick 21,600,000, where `six_hours_old` has got to.
pub const six_hours_ns = epoch + 21_599_567_499_900

pub fn six_hours_old() -> DriftClock {
  var clock = DriftClock.new(millis)
  for n in 0..6 {
    expect clock.record(first_boot.exchange(n * hour_ticks)) == :used
  }

  expect clock.now(6 * hour_ticks).time_ns == six_hours_ns and clock.frequency_ppb() == -20_000
  clock
}

// How much the uncertainty grows in a day, once any offset has been slewed away.
pub fn daily_growth(clock: DriftClock) -> Int {
  var reader = copy clock
  before = reader.now(100 * day_ticks).uncertainty_ns
  reader.now(101 * day_ticks).uncertainty_ns - before
}

pub fn restarted() -> DriftClock {
  var clock = six_hours_old()
  clock.restart()
  clock
}
