// Checks what a clock takes with it when its counter starts again.

import driftclock { DriftClock }
import ./boots {
  Counter, day, first_boot, hour, millis, restarted, second, second_boot, six_hours_old,
}
import ./world { ms }

test "a restarted clock has its frequency, but no time" {
  var clock = restarted()
  expect clock.boot == 1 and clock.frequency_ppb() == -20_000
  expect clock.now(100) fails :not_set
  expect clock.time_at(100) fails :not_set
  expect clock.offset_ns() fails :not_set
  expect clock.accept_step() fails :not_set
}

test "one exchange sets it again, and it keeps good time for a day" {
  var clock = restarted()
  for _ in 0..each(0, 1) { clock.restart() }
  expect clock.record(second_boot.exchange(5000)) == :used
  expect second_boot.error_ns(0, clock.time_at(0)) <= 2 * ms
  reading = clock.now(day)
  expect second_boot.error_ns(day, reading) <= 2 * ms and reading.uncertainty_ns < 1200 * ms
}

test "a clock that was never set restarts as a new one" {
  var clock = DriftClock.new(millis), fresh = DriftClock.new(millis)
  clock.restart()
  for n in 0..6 {
    expect clock.record(second_boot.exchange(n * hour))
      == fresh.record(second_boot.exchange(n * hour))
    expect clock.now((n + 1) * hour) == fresh.now((n + 1) * hour)
  }

  expect clock.boot == 1 and fresh.boot == 0
}

test "exchanges from different boots are never paired" {
  var clock = DriftClock.new(millis)
  for n in 0..4 { _ = clock.record(first_boot.exchange(n * hour)) }
  clock.restart()
  for n in 0..5 {
    expect clock.record(second_boot.exchange((n + 4) * hour)) == :used
    expect clock.frequency_ppb() == if n < 4 { 0 } else { -20_000 }
  }
}

// How much the uncertainty grows in a day, once any offset has been slewed away.
fn daily_growth(clock: DriftClock) -> Int {
  var reader = copy clock
  before = reader.now(100 * day).uncertainty_ns
  reader.now(101 * day).uncertainty_ns - before
}

test "rough exchanges change neither the kept frequency nor how fast the uncertainty grows" {
  var clock = restarted()
  for n in 0..5 {
    out = if n < 2 { 14 } else { 10 }
    back = if n is 2 | 3 { 14 } else { 10 }
    expect clock.record(second_boot.exchange(5000 + n * 64_000, 0, out, back)) == :used
    expect clock.frequency_ppb() == -20_000 and daily_growth(clock) == daily_growth(six_hours_old())
  }
}

test "a frequency that the new boot rules out, or measures precisely, is replaced" {
  counter = Counter { ..second_boot, tick_ns: each(999_920, 999_975) }
  var clock = restarted()
  for n in 0..24 { _ = clock.record(counter.exchange(5000 + n * hour)) }
  expect (clock.frequency_ppb() - (counter.tick_ns - ms) * 1000).abs() <= 1000
}

test "a frequency that had lost its margin in a relock is kept, and narrows again" {
  var clock = six_hours_old()
  expect clock.record(first_boot.exchange(6 * hour, second)) == :wild
  expect clock.record(first_boot.exchange(6 * hour + 64_000, second)) == :relocked
  worst = daily_growth(clock)
  clock.restart()
  for n in 0..5 {
    expect clock.record(second_boot.exchange(n * 600_000)) == :used
    expect clock.frequency_ppb() == -20_000
    expect if n < 4 { daily_growth(clock) == worst } else { daily_growth(clock) < worst / 4 }
  }
}
