// Checks converting and forgetting by boot and tick.

import driftclock { DriftClock }
import ./helpers {
  day_ticks, epoch, first_boot, hour_ticks, millis, ms, restarted, second_boot, six_hours_old,
}

test "a tick of an earlier boot keeps its time and uncertainty, and a later one isn't reached" {
  var clock = restarted()
  if each(false, true) { _ = clock.record(second_boot.exchange(day_ticks)) }
  expect clock.time_in_boot(0, 1_000_000).time_ns == epoch + 999_999_499_700
  for tick in [0, 1_000_000, 6 * hour_ticks] {
    expect clock.time_in_boot(0, tick) == six_hours_old().time_at(tick)
  }

  expect clock.time_in_boot(0, 6 * hour_ticks + 1) fails :not_reached
  expect clock.time_in_boot(2, 0) fails :not_reached
}

test "the current boot can be named too" {
  var clock = restarted()
  expect clock.time_in_boot(1, 0) fails :not_set
  _ = clock.record(second_boot.exchange(5000))
  clock.forget_before_in_boot(1, 100)
  expect clock.time_in_boot(1, 100) == clock.time_at(100)
  expect clock.time_at(99) fails :forgotten
}

test "forgetting takes in all earlier boots, but not the floor or the frequency" {
  var clock = restarted()
  clock.restart()
  expect clock.boot == 2 and clock.frequency_ppb() == -20_000
  expect clock.time_in_boot(1, each(0, day_ticks)) fails :not_set

  clock.forget_before_in_boot(0, 2_000_000)
  expect clock.time_in_boot(0, 2_000_000) == six_hours_old().time_at(2_000_000)
  expect clock.time_in_boot(0, 1_000_000) fails :forgotten

  if each(false, true) { clock.forget_before_in_boot(2, 0) } else { clock.forget_before(0) }
  for tick in [0, 6 * hour_ticks, day_ticks] {
    expect clock.time_in_boot(0, tick) fails :forgotten
    expect clock.time_in_boot(1, tick) fails :forgotten
  }

  expect clock.frequency_ppb() == -20_000
  expect clock.record(second_boot.exchange(5000, -24_205_010 * ms)) == :wild
}

test "forgetting leaves a boot that hasn't begun, later boots and the named one's latest tick" {
  var clock = restarted()
  _ = clock.record(second_boot.exchange(5000))
  first = clock.time_at(0)
  clock.forget_before_in_boot(2, day_ticks)
  expect clock.time_in_boot(0, 0) == six_hours_old().time_at(0)
  clock.forget_before_in_boot(0, day_ticks)
  expect clock.time_in_boot(0, 6 * hour_ticks - 1) fails :forgotten
  expect clock.time_in_boot(0, 6 * hour_ticks) == six_hours_old().time_at(6 * hour_ticks)
  expect clock.time_at(0) == first
}

test "what's forgotten stays forgotten, if an earlier boot is named later" {
  var clock = restarted()
  clock.forget_before(0)
  clock.forget_before_in_boot(0, 0)
  expect clock.time_in_boot(0, 0) fails :forgotten
}

test "a step is still known once its tick is forgotten, but not after a restart" {
  var clock = DriftClock.new(millis)
  _ = clock.record(first_boot.exchange(0))
  _ = clock.now(1000)
  clock.accept_step()
  _ = clock.now(5000)
  clock.forget_before(5000)
  expect clock.time_at(1000) fails :forgotten
  expect clock.has_step_between(1000, 1001) and not clock.has_step_between(1001, 5000)
  clock.restart()
  expect not clock.has_step_between(1000, 1001)
}
