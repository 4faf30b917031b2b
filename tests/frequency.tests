// Checks that the clock only takes up a frequency that its exchanges support.

import driftclock { DriftClock, Exchange, Settings }
import ./world { ms }

const millis = Settings { ticks_per_second: 1000 }
const epoch = 1_800_000_000_000 * ms
const hour = 3_600_000
const day = 24 * hour

// The true time, for a counter that's 20 ppm fast.
fn true_time(tick: Int) -> Int { epoch + tick * 999_980 }

// The request takes `out` ticks and the reply takes `back`.
fn exchange(sent_tick: Int, out: Int = 10, back: Int = 10, ahead_ns: Int = 0) -> Exchange {
  time = true_time(sent_tick + out) + ahead_ns
  Exchange {
    sent_tick,
    reference_received_ns: time,
    reference_replied_ns: time,
    received_tick: sent_tick + out + back,
  }
}

test "two held-up exchanges don't overrule the quick ones" {
  var clock = DriftClock.new(millis)
  for n in 0..10 {
    out = if n == 0 { 1500 } else { 10 }
    back = if n == 2 { 1000 } else { 10 }
    expect clock.record(exchange(n * hour, out, back)) == :used
    expect clock.frequency_ppb() is 0 | -33_000..=-7000
  }

  expect (clock.frequency_ppb() + 20_000).abs() <= 1000
}

test "five quick exchanges give the frequency at the fifth" {
  var clock = DriftClock.new(millis)
  for n in 0..5 {
    expect clock.record(exchange(n * hour)) == :used
    expect clock.frequency_ppb() == if n < 4 { 0 } else { -20_000 }
  }
}

test "a false exchange that contradicts the rest can't make the frequency wait" {
  // The smaller errors only just contradict the rest, since the wander can hide 864 ms in a day.
  error_ns = each(-10_000, -1300, -950, 950, 1300) * ms
  false_at = each(0..5)
  var clock = DriftClock.new(millis)
  for n in 0..5 {
    expect clock.record(exchange(n * day, ahead_ns: if n == false_at { error_ns } else { 0 }))
      == :used
    expect clock.frequency_ppb() == if n < 4 { 0 } else { -20_000 }
  }
}
