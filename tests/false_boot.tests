// Checks how a clock that has one exchange in each boot gets over a false time that's far ahead.

import driftclock { DriftClock, Verdict }
import ./helpers { Counter, day_ns, hour_ticks, millis, ms }

// Boot n truly begins n days after the first.
fn counter(boot: Int) -> Counter { Counter { began_ns: boot * day_ns } }

// Begins the next boot, and gives it its one exchange.
fn boot(edit clock: DriftClock, is_saved: Bool, ahead_ns: Int = 0) -> Verdict {
  if is_saved { clock = DriftClock.restore(clock.save()) }
  clock.restart()
  verdict = clock.record(counter(clock.boot).exchange(5000, ahead_ns))
  expect clock.frequency_ppb() == -20_000
  verdict
}

// It's in boot 3, whose exchange was a year ahead.
fn misled(is_saved: Bool) -> DriftClock {
  var clock = DriftClock.new(millis)
  clock.calibrate(-20_000)
  expect clock.record(counter(0).exchange(5000)) == :used
  for n in 1..=3 {
    _ = clock.now(hour_ticks)
    expect boot(edit clock, is_saved, if n == 3 { 365 * day_ns } else { 0 }) == :used
  }

  clock
}

test "the second boot after a false time relocks, and starts from the floor until a step" {
  is_saved = each(false, true)
  var clock = misled(is_saved)
  floor = clock.now(hour_ticks).time_ns
  expect boot(edit clock, is_saved) == :wild
  expect clock.now(hour_ticks) fails :not_set
  expect boot(edit clock, is_saved) == :relocked
  expect clock.time_in_boot(4, 5020) fails :not_set
  expect clock.time_at(0).time_ns >= floor
  expect -364 * day_ns <= clock.offset_ns() <= -363 * day_ns
  clock.accept_step()
  expect counter(5).error_ns(hour_ticks, clock.now(hour_ticks)) <= ms
  expect boot(edit clock, is_saved) == :used
}

test "one that has its boot begin before the last wild exchange is wild, and takes its place" {
  is_saved = each(false, true)
  var clock = misled(is_saved)
  _ = clock.now(hour_ticks)
  expect boot(edit clock, is_saved) == :wild
  expect boot(edit clock, is_saved, -10 * day_ns) == :wild
  expect clock.now(hour_ticks) fails :not_set
  expect boot(edit clock, is_saved) == :relocked
}

test "a wild exchange from a boot that was set isn't confirmed by a later boot" {
  is_saved = each(false, true)
  var clock = misled(is_saved)
  expect clock.record(counter(3).exchange(69_000)) == :wild
  _ = clock.now(hour_ticks)
  expect boot(edit clock, is_saved) == :wild
}

test "nor is one from before a boot that was set" {
  var clock = misled(false)
  expect boot(edit clock, false) == :wild
  expect boot(edit clock, false, 365 * day_ns) == :used
  expect boot(edit clock, false) == :wild
}

test "two boots only disagree once the doubt in both exchanges can't explain it" {
  var clock = misled(false)
  expect boot(edit clock, false) == :wild
  clock.restart()

  // Each is good to 10.5 ms, and the calibration may hide 220 ppm of the new boot's 1,000 s.
  early_ms = each(240, 242)
  next = Counter { began_ns: counter(4).true_time(5010) - counter(0).true_time(0) - early_ms * ms }
  expect clock.record(next.exchange(1_000_000)) == if early_ms == 240 { :relocked } else { :wild }
}

test "a wild exchange is still confirmed after an idle boot, a calibration, forgetting and a save" {
  var clock = misled(false)
  floor = clock.now(hour_ticks).time_ns
  expect boot(edit clock, false) == :wild
  clock.restart()
  clock.calibrate(-19_000)
  clock.forget_before(0)
  clock = DriftClock.restore(clock.save())
  clock.restart()
  expect clock.record(counter(6).exchange(5000)) == :relocked
  expect clock.frequency_ppb() == -19_000
  expect clock.time_in_boot(3, hour_ticks) fails :forgotten
  expect clock.time_at(0).time_ns == floor
  clock.accept_step()
  expect counter(6).error_ns(hour_ticks, clock.now(hour_ticks)) <= 5 * ms
}
