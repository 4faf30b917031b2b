// Checks exchanges that overlap because the reference was slow to answer one.

import driftclock { DriftClock, Exchange }
import ./helpers { day_ticks, first_boot, hour_ticks, millis, ms }

fn five_days_old() -> DriftClock {
  var clock = DriftClock.new(millis)
  for n in 0..=5 { _ = clock.record(first_boot.exchange(n * day_ticks)) }
  clock
}

// Its messages take 10 ticks each, and the reference holds it for 3,000.
const held = Exchange {
  ..first_boot.exchange(6 * day_ticks),
  reference_replied_ns: first_boot.true_time(6 * day_ticks + 3010),
  received_tick: 6 * day_ticks + 3020,
}

test "the better of two is used, though it was sent first and its reply came last" {
  worse = first_boot.exchange(6 * day_ticks + 1000, out: 1500)
  var clock = five_days_old()
  if each(true, false) {
    expect clock.record(worse) == :used and clock.record(held) == :used
  } else {
    expect clock.record(held) == :used and clock.record(worse) == :slow
  }

  if each(false, true) {
    expect clock.record(worse) == :slow and clock.record(held) == :stale
  }

  reading = clock.now(145 * hour_ticks)
  expect first_boot.error_ns(145 * hour_ticks, reading) <= ms and reading.uncertainty_ns < 50 * ms
}

test "a better one is still stale if it ended before the one in use was sent" {
  ticks_later = each(0, 1)
  var clock = five_days_old()
  expect clock.record(first_boot.exchange(held.received_tick + ticks_later, out: 1500)) == :used
  expect clock.record(held) == if ticks_later == 0 { :used } else { :stale }
}
