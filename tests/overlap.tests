// Checks exchanges that overlap, because a message was held up or the reference was slow to answer.

import driftclock { DriftClock, Exchange }
import ./helpers { day_ticks, first_boot, hour_ticks, millis, ms, perfect, second_ns, shifted }

fn five_days_old() -> DriftClock {
  var clock = DriftClock.new(millis)
  for n in 0..=5 { _ = clock.record(first_boot.exchange(n * day_ticks)) }
  clock
}

// Its messages take 10 ticks each, and the reference holds it for 3,000.
const held = Exchange {
  ..first_boot.exchange(6 * day_ticks),
  reference_replied_ns: first_boot.true_time(6 * day_ticks + 3010),
  received_tick: 6 * day_ticks + 3020,
}

test "the better of two is used, though it was sent first and its reply came last" {
  worse = first_boot.exchange(6 * day_ticks + 1000, out: 1500)
  var clock = five_days_old()
  if each(true, false) {
    expect clock.record(worse) == :used and clock.record(held) == :used
  } else {
    expect clock.record(held) == :used and clock.record(worse) == :slow
  }

  if each(false, true) {
    expect clock.record(worse) == :slow and clock.record(held) == :stale
  }

  reading = clock.now(145 * hour_ticks)
  expect first_boot.error_ns(145 * hour_ticks, reading) <= ms and reading.uncertainty_ns < 50 * ms
}

test "a better one is still stale if it ended before the one in use was sent" {
  ticks_later = each(0, 1)
  var clock = five_days_old()
  expect clock.record(first_boot.exchange(held.received_tick + ticks_later, out: 1500)) == :used
  expect clock.record(held) == if ticks_later == 0 { :used } else { :stale }
}

test "a wild one that was sent first is stale, and confirms nothing" {
  ahead_ns = 60 * second_ns
  var clock = five_days_old()
  expect clock.record(first_boot.exchange(6 * day_ticks + 1000, out: 1500)) == :used
  expect clock.record(shifted(held, ahead_ns)) == :stale
  expect clock.record(first_boot.exchange(145 * hour_ticks, ahead_ns)) == :wild
  expect clock.record(first_boot.exchange(146 * hour_ticks, ahead_ns)) == :relocked
}

// A request that leaves `wait_ms` after the one before, without waiting for its reply.
data Trip { wait_ms: u8, out_ms: u8, held_ms: u8, back_ms: u8 }

test "exchanges that overlap leave the clock as sure as the best of them would alone" (
  trips: [Trip; 8],
) {
  var exchanges = List<Exchange>(), sent_tick = 0
  is_held = each(false, true)
  for trip in trips {
    sent_tick += trip.wait_ms
    arrived = sent_tick + trip.out_ms
    replied = arrived + if is_held { trip.held_ms } else { 0 }
    exchanges.push(Exchange {
      sent_tick,
      reference_received_ns: arrived * ms,
      reference_replied_ns: replied * ms,
      received_tick: replied + trip.back_ms,
    })
  }

  // They're recorded in the order that they were sent, or in the order that the replies came.
  if each(false, true) { exchanges.sort_by(one => one.received_tick) }
  uncertainty = uncertainty_after(exchanges)
  for one in exchanges { expect uncertainty <= uncertainty_after([one]) }
}

fn uncertainty_after(exchanges: [Exchange]) -> Int {
  var clock = DriftClock.new(millis)
  for one in exchanges { expect clock.record(one) is :used | :slow | :stale }
  clock.accept_step()
  clock.now(10_000).uncertainty_ns
}

test "a quick exchange is used even if a held-up one that was sent just before it is recorded first" {
  var clock = DriftClock.new(millis)
  expect clock.record(perfect.exchange(0, back: 1990)) == :used
  expect clock.record(perfect.exchange(5, back: 9)) == :used
  clock.accept_step()
  reading = clock.now(3000)
  expect perfect.error_ns(3000, reading) == 0 and reading.uncertainty_ns < 12 * ms
}
