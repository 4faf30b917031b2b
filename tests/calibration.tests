// Checks a clock that's given a frequency to start from.

import driftclock { DriftClock, Verdict }
import ./helpers {
  Counter, daily_growth, day_ns, day_ticks, first_boot, hour_ticks, millis, ms, second_ns,
}

fn calibrated(frequency_ppb: Int) -> DriftClock {
  var clock = DriftClock.new(millis)
  clock.calibrate(frequency_ppb)
  clock
}

test "a calibration doesn't set the clock, but dates the ticks before and after an exchange" {
  var clock = calibrated(-20_000), plain = DriftClock.new(millis)
  expect clock.frequency_ppb() == -20_000
  expect clock.now(100) fails :not_set
  expect clock.record(first_boot.exchange(day_ticks)) == :used
  expect first_boot.error_ns(0, clock.time_at(0)) <= ms
  reading = clock.now(2 * day_ticks)
  expect first_boot.error_ns(2 * day_ticks, reading) <= ms

  _ = plain.record(first_boot.exchange(day_ticks))
  expect reading.uncertainty_ns >= plain.now(2 * day_ticks).uncertainty_ns >= 17_290 * ms
}

test "one that's beyond the drift is refused" {
  for frequency in [200_001, -200_001, Int.max_value(), Int.min_value()] {
    var clock = DriftClock.new(millis)
    expect clock.calibrate(frequency) fails :too_large
    expect clock.save() == DriftClock.new(millis).save()
  }

  for frequency in [200_000, -200_000] { expect calibrated(frequency).frequency_ppb() == frequency }
}

fn expect_refusals(edit clock: DriftClock) {
  saved = clock.save()
  expect clock.calibrate(-30_000) fails :already_measured
  expect clock.save() == saved
  expect clock.calibrate(200_001) fails :too_large
  expect clock.save() == saved
}

test "a measured frequency is never replaced, even if it's 0 or from before a relock or a restart" {
  counter = Counter { began_ns: 0, tick_ns: each(999_980, ms) }
  var clock = DriftClock.new(millis)
  for n in 0..6 { _ = clock.record(counter.exchange(n * hour_ticks)) }
  expect clock.frequency_ppb() == (counter.tick_ns - ms) * 1000
  expect_refusals(edit clock)
  if each(false, true) {
    expect clock.record(counter.exchange(6 * hour_ticks, 60 * second_ns)) == :wild
    expect clock.record(counter.exchange(7 * hour_ticks, 60 * second_ns)) == :relocked
    expect_refusals(edit clock)
  }

  clock.restart()
  expect_refusals(edit clock)
  expect clock.record(Counter { began_ns: day_ns }.exchange(0)) == :used
  expect_refusals(edit clock)
}

test "the last one that's given lasts through saves and restarts" {
  var clock = calibrated(-10_000)
  clock.calibrate(-20_000)
  expect clock.save() == calibrated(-20_000).save()
  for boot in 0..3 {
    counter = Counter { began_ns: boot * 2 * day_ns }
    expect clock.record(counter.exchange(5000)) == :used
    expect clock.frequency_ppb() == -20_000
      and counter.error_ns(day_ticks, clock.now(day_ticks)) <= ms
    clock = DriftClock.restore(clock.save())
    clock.restart()
  }

  clock.calibrate(-21_000)
  expect clock.frequency_ppb() == -21_000
}

test "it lasts through boots that are never set, and no first exchange is too early for it" {
  var clock = DriftClock.restore(calibrated(-20_000).save())
  clock.restart()
  counter = Counter { began_ns: -9_000_000_000 * second_ns }
  expect clock.record(counter.exchange(day_ticks)) == :used
  expect counter.error_ns(0, clock.time_at(0)) <= ms and clock.offset_ns() == 0
}

test "it lasts through a relock, and can still be replaced" {
  var clock = calibrated(-20_000)
  for n, verdict in [Verdict.used, :used, :wild, :relocked] {
    expect clock.record(first_boot.exchange(n * hour_ticks, if n < 2 { 0 } else { day_ns }))
      == verdict
    expect clock.frequency_ppb() == -20_000
  }

  clock.calibrate(-21_000)
  expect clock.frequency_ppb() == -21_000
}

// It has run at the nominal speed for a day since its one exchange, and so is 1.728 s ahead.
fn a_day_adrift() -> DriftClock {
  var clock = DriftClock.new(millis)
  _ = clock.record(first_boot.exchange(hour_ticks))
  _ = clock.now(hour_ticks + day_ticks)
  clock
}

test "a clock that's set keeps its past, and slews away what it gained since the last exchange" {
  var clock = a_day_adrift()
  clock.calibrate(-20_000)
  for tick in [0, hour_ticks, hour_ticks + day_ticks] {
    expect clock.time_at(tick) == a_day_adrift().time_at(tick)
  }

  expect (clock.offset_ns() + 1728 * ms).abs() <= ms
  expect first_boot.error_ns(hour_ticks + day_ticks + 1, clock.now(hour_ticks + day_ticks + 1))
    > 1700 * ms
  expect first_boot.error_ns(2 * day_ticks, clock.now(2 * day_ticks)) <= ms
  expect not clock.has_step_between(0, 2 * day_ticks)
}

test "the same one again changes nothing, so it can be given at each wake" {
  var clock = a_day_adrift()
  clock.calibrate(-20_000)
  _ = clock.now(hour_ticks + day_ticks + 1000)
  saved = clock.save()
  clock.calibrate(-20_000)
  expect clock.save() == saved
}

test "one that's given after a restart dates the new boot, and keeps the floor and the suspect" {
  var clock = a_day_adrift()
  floor = clock.time_at(hour_ticks + day_ticks).time_ns
  clock.restart()
  counter = Counter { began_ns: 89_999 * second_ns }
  expect clock.record(counter.exchange(0, -day_ns)) == :wild
  clock.calibrate(-20_000)
  expect clock.now(100) fails :not_set
  if each(false, true) {
    expect clock.record(counter.exchange(hour_ticks, -day_ns)) == :relocked
  } else {
    expect clock.record(counter.exchange(hour_ticks)) == :used
    expect counter.error_ns(day_ticks, clock.now(day_ticks)) <= ms
  }

  expect clock.time_at(0).time_ns == floor and clock.frequency_ppb() == -20_000
}

test "the worst one there can be makes no honest exchange wild, whenever it's given" {
  sign = each(-1, 1)
  given_at = each(0..5)
  counter = Counter { began_ns: 0, tick_ns: ms + sign * 200 }
  var clock = DriftClock.new(millis)
  for n in 0..8 {
    if n == given_at { clock.calibrate(-sign * 200_000) }
    reading = clock.now(n * day_ticks) catch :not_set { none }
    expect reading is none
      or reading is some(read) and counter.error_ns(n * day_ticks, read) <= read.uncertainty_ns
    expect clock.record(counter.exchange(n * day_ticks)) == :used
  }

  expect clock.frequency_ppb() == sign * 200_000
}

fn after_rough_exchanges(take clock: DriftClock) -> DriftClock {
  for n in 0..5 { expect clock.record(first_boot.rough_exchange(n)) == :used }
  clock
}

test "a rough frequency that was measured first shuts it out, even after a restart" {
  var clock = after_rough_exchanges(DriftClock.new(millis))
  for _ in 0..2 {
    expect clock.calibrate(-20_000) fails :already_measured
    expect clock.frequency_ppb() == -51_249
    clock.restart()
  }
}

test "rough exchanges don't replace it, even if it's 0, or was given among them" {
  expect after_rough_exchanges(DriftClock.new(millis)).frequency_ppb() == -51_249
  frequency = each(-19_000, 0)
  given_at = each(0..5)
  var clock = DriftClock.new(millis)
  for n in 0..5 {
    if n == given_at { clock.calibrate(frequency) }
    expect clock.record(first_boot.rough_exchange(n)) == :used
    expect clock.frequency_ppb() == if n < given_at { 0 } else { frequency }
  }
}

test "nor do they after a restart or a relock" {
  frequency = each(-19_000, 0)
  var clock = calibrated(frequency)
  _ = clock.record(first_boot.exchange(0))
  counter = Counter { began_ns: 60 * second_ns }
  if each(false, true) { clock.restart() } else { _ = clock.record(counter.exchange(1000)) }
  for n in 0..5 {
    expect clock.record(counter.rough_exchange(n))
      == if n == 0 and clock.boot == 0 { :relocked } else { :used }
    expect clock.frequency_ppb() == frequency
  }
}

test "it's replaced once the exchanges rule it out, or are precise" {
  frequency = each(50_000, -19_000)
  var clock = calibrated(frequency)
  for n in 0..24 {
    expect clock.record(first_boot.exchange(n * hour_ticks)) == :used
    expect clock.frequency_ppb() == if n < 4 { frequency } else { -20_000 }
  }

  expect clock.calibrate(-20_000) fails :already_measured
}

test "rough exchanges are enough to replace one that they rule out" {
  expect after_rough_exchanges(calibrated(150_000)).frequency_ppb() == -51_249
}

// Five exchanges this far apart measure to 35 ppm. That isn't precise, and doesn't rule out 0.
const five_minutes = 300_000

test "it doesn't narrow the uncertainty, but measurements do while it stays" {
  frequency = each(-19_000, 0)
  var clock = calibrated(frequency)
  worst = day_ticks * (200_000 - frequency) / 1000
  for n in 0..5 {
    _ = clock.record(first_boot.exchange(n * five_minutes))
    expect clock.frequency_ppb() == frequency
    expect if n < 4 { daily_growth(clock) == worst } else { daily_growth(clock) < worst / 3 }
  }
}

test "another keeps what they showed, and adds its distance from the first" {
  var clock = calibrated(-19_000)
  for n in 0..5 { _ = clock.record(first_boot.exchange(n * five_minutes)) }
  narrowed = daily_growth(clock)
  is_restarted = each(false, true)
  if is_restarted { clock.restart() }
  clock.calibrate(-24_000)
  if is_restarted { _ = clock.record(Counter { began_ns: day_ns }.exchange(0)) }
  expect clock.frequency_ppb() == -24_000 and daily_growth(clock) == narrowed + day_ticks * 5
}

test "one that's already ruled out is taken, until the next exchange" {
  var clock = after_rough_exchanges(calibrated(-19_000))
  clock.calibrate(150_000)
  expect clock.frequency_ppb() == 150_000
  expect clock.record(first_boot.rough_exchange(5)) == :used
  expect clock.frequency_ppb() < 0
}
