// Checks what a clock takes with it when its counter starts again.

import driftclock { DriftClock, Exchange, Settings }
import ./helpers {
  Counter, daily_growth, day_ns, day_ticks, epoch, first_boot, hour_ticks, millis, ms, restarted,
  second_boot, second_ns, six_hours_ns, six_hours_old,
}

test "a restarted clock has its frequency, but no time" {
  var clock = restarted()
  expect clock.boot == 1 and clock.frequency_ppb() == -20_000
  expect clock.now(100) fails :not_set
  expect clock.time_at(100) fails :not_set
  expect clock.offset_ns() fails :not_set
  expect clock.accept_step() fails :not_set
}

test "one exchange sets it again, and it keeps good time for a day" {
  var clock = restarted()
  for _ in 0..each(0, 1) { clock.restart() }
  expect clock.record(second_boot.exchange(5000)) == :used
  expect second_boot.error_ns(0, clock.time_at(0)) <= 2 * ms
  reading = clock.now(day_ticks)
  expect second_boot.error_ns(day_ticks, reading) <= 2 * ms and reading.uncertainty_ns < 1200 * ms
}

test "a clock that was never set restarts as a new one" {
  var clock = DriftClock.new(millis), fresh = DriftClock.new(millis)
  clock.restart()
  for n in 0..6 {
    expect clock.record(second_boot.exchange(n * hour_ticks))
      == fresh.record(second_boot.exchange(n * hour_ticks))
    expect clock.now((n + 1) * hour_ticks) == fresh.now((n + 1) * hour_ticks)
  }

  expect clock.boot == 1 and fresh.boot == 0
}

test "exchanges from different boots are never paired" {
  var clock = DriftClock.new(millis)
  for n in 0..4 { _ = clock.record(first_boot.exchange(n * hour_ticks)) }
  clock.restart()
  for n in 0..5 {
    expect clock.record(second_boot.exchange((n + 4) * hour_ticks)) == :used
    expect clock.frequency_ppb() == if n < 4 { 0 } else { -20_000 }
  }
}

test "rough exchanges change neither the kept frequency nor how fast the uncertainty grows" {
  var clock = restarted()
  for n in 0..5 {
    expect clock.record(second_boot.rough_exchange(n)) == :used
    expect clock.frequency_ppb() == -20_000 and daily_growth(clock) == daily_growth(six_hours_old())
  }
}

test "a frequency that the new boot rules out, or measures precisely, is replaced" {
  counter = Counter { ..second_boot, tick_ns: each(999_920, 999_975) }
  var clock = restarted()
  for n in 0..24 { _ = clock.record(counter.exchange(5000 + n * hour_ticks)) }
  expect (clock.frequency_ppb() - (counter.tick_ns - ms) * 1000).abs() <= 1000
}

test "a frequency that had lost its margin in a relock is kept, and narrows again" {
  var clock = six_hours_old()
  expect clock.record(first_boot.exchange(6 * hour_ticks, second_ns)) == :wild
  expect clock.record(first_boot.exchange(6 * hour_ticks + 64_000, second_ns)) == :relocked
  worst = daily_growth(clock)
  clock.restart()
  for n in 0..5 {
    expect clock.record(second_boot.exchange(n * 600_000)) == :used
    expect clock.frequency_ppb() == -20_000
    expect if n < 4 { daily_growth(clock) == worst } else { daily_growth(clock) < worst / 4 }
  }
}

test "a clock that was ahead starts the next boot from its floor, and slews back" {
  var clock = DriftClock.new(millis)
  _ = clock.record(first_boot.exchange(0))
  floor = clock.now(day_ticks).time_ns
  expect floor == epoch + 86_399_999_499_700

  // Neither a boot that isn't set nor forgetting loses the floor.
  if each(false, true) { clock.forget_before(day_ticks) }
  for _ in 0..each(1, 2) { clock.restart() }
  counter = Counter { began_ns: 86_398_772 * ms }
  expect clock.record(counter.exchange(1000)) == :used
  expect clock.time_at(0).time_ns == floor and (clock.offset_ns() + 1228 * ms).abs() <= 5 * ms
  _ = clock.now(hour_ticks)
  expect clock.offset_ns() == 0 and not clock.has_step_between(0, hour_ticks)
  for tick in [0, 1020, hour_ticks] {
    expect counter.error_ns(tick, clock.time_at(tick)) <= clock.time_at(tick).uncertainty_ns
  }
}

// It was set a year ahead, and has relocked at tick 128,020.
fn a_year_ahead() -> DriftClock {
  var clock = DriftClock.new(millis)
  expect clock.record(first_boot.exchange(0, 365 * day_ns)) == :used
  expect clock.record(first_boot.exchange(64_000)) == :wild
  expect clock.record(first_boot.exchange(128_000)) == :relocked
  clock
}

const soon_after = Counter { began_ns: 200 * second_ns }

test "a step at the very end of a boot lowers the floor" {
  var clock = a_year_ahead()
  clock.accept_step()
  clock.restart()
  expect clock.record(soon_after.exchange(5000)) == :used
  expect soon_after.error_ns(5020, clock.now(5020)) <= 2 * ms
  expect first_boot.error_ns(128_020, clock.time_in_boot(0, 128_020)) / second_ns == 365 * 86_400
}

test "without that step the floor stands, until one is accepted in the new boot" {
  var clock = a_year_ahead()
  floor = clock.now(128_020).time_ns
  clock.restart()
  expect clock.record(soon_after.exchange(5000)) == :used
  expect clock.time_at(0).time_ns == floor and clock.now(5020).time_ns > floor
  clock.accept_step()
  expect soon_after.error_ns(5021, clock.now(5021)) <= 2 * ms
}

test "floors that add up beyond any time are out of range, until a step" {
  var clock = DriftClock.new(Settings { ticks_per_second: 1_000_000_000_000 })
  last = Int.max_value()
  at_the_end = Exchange {
    sent_tick: last,
    reference_received_ns: last,
    reference_replied_ns: last,
    received_tick: last,
  }

  for _ in 0..10_000 {
    expect clock.record(Exchange { ..at_the_end, sent_tick: 0 }) == :used
    clock.restart()
  }

  at_the_start = Exchange { ..at_the_end, sent_tick: 0, received_tick: 0 }
  expect clock.record(at_the_start) == :used
  expect clock.now(0) fails :out_of_range
  expect clock.offset_ns() fails :out_of_range
  clock.accept_step()
  expect clock.offset_ns() == 0
}

const a_day_early = -day_ns

test "an exchange from before the last boot ended is wild, and an honest one then sets the clock" {
  var clock = restarted()
  expect clock.record(second_boot.exchange(5000, a_day_early)) == :wild
  expect clock.now(5020) fails :not_set
  expect clock.record(second_boot.exchange(69_000)) == :used
  expect second_boot.error_ns(69_020, clock.now(69_020)) <= 2 * ms
}

test "it does so even if it was sent first, since the wild one's ticks aren't taken as reached" {
  var clock = restarted()
  expect clock.record(second_boot.exchange(69_000, a_day_early)) == :wild
  expect clock.record(second_boot.exchange(5000)) == :used
  expect second_boot.error_ns(6000, clock.now(6000)) <= ms
}

test "a second that agrees with the wild one relocks, still from the floor" {
  var clock = restarted()
  expect clock.record(second_boot.exchange(5000, a_day_early)) == :wild
  expect clock.record(second_boot.exchange(69_000, a_day_early)) == :relocked
  expect clock.time_at(0).time_ns == six_hours_ns and clock.frequency_ppb() == -20_000
  expect (clock.offset_ns() + 82_799_600 * ms).abs() <= second_ns

  // As after any relock, the uncertainty then grows at the worst rate.
  clock.accept_step()
  expect daily_growth(clock) == day_ticks * 220
}

test "a wild exchange isn't confirmed by its copy, or by one that disagrees" {
  var clock = restarted()
  for _ in 0..2 {
    expect clock.record(second_boot.exchange(5000, a_day_early)) == :wild
  }

  expect clock.record(second_boot.exchange(69_000, 2 * a_day_early)) == :wild
  clock.restart()

  // This has the new boot begin 69 s before that exchange.
  expect clock.record(second_boot.exchange(133_000, 2 * a_day_early)) == :wild
  expect clock.record(second_boot.exchange(197_000, 2 * a_day_early)) == :relocked
}

test "an exchange is only wild once the doubt in both boots can't explain it" {
  // The last boot ended give or take 10.5 ms and 200 ppm of 1,000 s, and so does this one begin.
  var clock = DriftClock.new(millis)
  _ = clock.record(first_boot.exchange(0))
  ended = clock.now(1_000_010).time_ns - epoch
  clock.restart()
  early_ms = each(420, 422)
  counter = Counter { began_ns: ended - early_ms * ms, tick_ns: ms }
  expect clock.record(counter.exchange(1_000_000)) == if early_ms == 420 { :used } else { :wild }
}

test "the last boot's end counts an offset that was still to be slewed away" {
  var clock = DriftClock.new(millis)
  _ = clock.record(first_boot.exchange(0, -365 * day_ns))
  _ = clock.record(first_boot.exchange(64_000))
  expect clock.record(first_boot.exchange(128_000)) == :relocked
  clock.restart()
  expect clock.record(soon_after.exchange(5000, a_day_early)) == :wild
}
