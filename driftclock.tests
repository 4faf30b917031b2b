import ./tests/helpers { Counter, epoch, millis, ms }

// An exchange that takes 20 ticks, with a reference that's `ahead_ns` from the counter.
fn exchange(sent_tick: Tick, ahead_ns: Int = 0) -> Exchange {
  Counter { began_ns: 0, tick_ns: ms }.exchange(sent_tick, ahead_ns, back: 9)
}

fn clock_set_at(tick: Tick) -> DriftClock {
  var clock = DriftClock.new(millis)
  _ = clock.record(exchange(tick))
  clock
}

fn DriftClock.ahead_ns(edit self, tick: Tick) -> Int { @now(tick).time_ns - epoch - tick * ms }

test "there's no time until an exchange sets the clock" {
  var clock = DriftClock.new(millis)
  expect clock.record(Exchange { ..exchange(100), received_tick: 99 }) == :impossible
  expect clock.now(100) fails :not_set
  expect clock.time_at(100) fails :not_set
  expect clock.frequency_ppb() == 0
  expect clock.record(exchange(200)) == :used
  expect clock.now(300).time_ns == epoch + 300 * ms
}

test "ticks from before the first exchange are dated too" {
  expect clock_set_at(5000).time_at(10)
    == Reading { time_ns: epoch + 10 * ms, uncertainty_ns: 12 * ms + 2000 + 200 + 1 }
}

test "the uncertainty grows between contacts, and falls after one" {
  var clock = clock_set_at(0)
  early = clock.now(1000).uncertainty_ns
  expect clock.now(101_000).uncertainty_ns == early + 20 * ms
  expect clock.record(exchange(101_000)) == :used
  expect clock.now(102_000).uncertainty_ns == early
}

test "an offset is slewed away, and ticks that were already dated keep their times" {
  var clock = clock_set_at(0)
  before = clock.now(70_000)

  // This is reported late, so the correction can only start at tick 70,000.
  expect clock.record(exchange(60_000, ahead_ns: -6 * ms)) == :used
  expect clock.now(70_000) == before
  expect clock.ahead_ns(85_000) == -3 * ms
  expect clock.ahead_ns(100_000) == -6 * ms
  expect clock.ahead_ns(200_000) == -6 * ms
  expect clock.time_at(70_000) == before
}

test "drift is learned and cancelled" {
  var clock = DriftClock.new(millis)
  for n in 0..10 {
    _ = clock.record(exchange(n * 100_000, ahead_ns: n * -5 * ms))
  }

  expect clock.frequency_ppb() == -50_000
  expect clock.ahead_ns(100 * 100_000 + 10) == -500 * ms
}

test "a wild or impossible exchange changes no reading" {
  var clock = clock_set_at(0), undisturbed = clock_set_at(0)
  expect clock.record(exchange(1000, ahead_ns: 900 * ms)) == :wild
  expect clock.record(Exchange { ..exchange(2000), reference_replied_ns: 0 }) == :impossible
  expect clock.time_at(2019) == undisturbed.now(2019)
  expect clock.now(50_000) == undisturbed.now(50_000)
}

test "a counter that wraps or restarts is refused, and so is a tick that's still to come" {
  var clock = clock_set_at(1000)
  expect clock.now(1018) fails :counter_went_back
  expect clock.time_at(1020) fails :not_reached
  expect clock.now(1020) == clock.time_at(1020)
}

test "a time that doesn't fit is refused, and settles nothing" {
  var clock = clock_set_at(0)
  expect clock.now(Int.max_value()) fails :out_of_range
  expect clock.ahead_ns(100) == 0
}

test "a time before the epoch rounds down like any other" {
  var clock = DriftClock.new(Settings { ticks_per_second: 3 })
  _ = clock.record(Exchange {
    sent_tick: 0,
    reference_received_ns: 0,
    reference_replied_ns: 0,
    received_tick: 1,
  })

  expect clock.time_at(0).time_ns == -333_333_334 and clock.now(2).time_ns == 333_333_333
}

// The reference has gone back by an hour, and the clock has followed it since tick 2019.
fn clock_an_hour_ahead() -> DriftClock {
  var clock = clock_set_at(0)
  expect clock.record(exchange(1000, ahead_ns: -3_600_000 * ms)) == :wild
  expect clock.record(exchange(2000, ahead_ns: -3_600_000 * ms)) == :relocked
  clock
}

test "without a step, even an hour is slewed away at the limit, and the uncertainty owns up" {
  var clock = clock_an_hour_ahead()
  expect clock.offset_ns() == -3_600_000 * ms
  expect clock.ahead_ns(1_002_019) == -500 * ms
  expect clock.offset_ns() == -3_599_500 * ms
  expect clock.time_at(1_002_019).uncertainty_ns > 3_599_500 * ms
  expect not clock.has_step_between(0, 1_002_019)
}

test "an accepted step jumps just after the latest tick" {
  var clock = clock_an_hour_ahead()
  before = clock.now(3000)
  clock.accept_step()
  expect clock.offset_ns() == 0 and clock.now(3000) == before
  expect clock.ahead_ns(3001) == -3_600_000 * ms
  expect clock.time_at(3001).uncertainty_ns < 12 * ms
  expect clock.has_step_between(3000, 3001) and clock.has_step_between(3001, 0)
  expect not clock.has_step_between(0, 3000) and not clock.has_step_between(3001, 4000)
}

test "a clock that isn't set has no offset, and can't step" {
  var clock = DriftClock.new(millis)
  expect clock.offset_ns() fails :not_set
  expect clock.accept_step() fails :not_set
}

test "a forgotten tick is refused, and the others keep their times" {
  var clock = clock_an_hour_ahead()
  kept = clock.now(5000)
  clock.forget_before(5000)
  clock.forget_before(0)
  expect clock.time_at(4999) fails :forgotten
  expect clock.time_at(5000) == kept
}

test "the latest tick can't be forgotten" {
  var clock = clock_set_at(0)
  latest = clock.now(5000)
  clock.forget_before(Int.max_value())
  expect clock.time_at(5000) == latest and clock.ahead_ns(5001) == 0
}

test "an offset that doesn't fit is refused, but a step still corrects it" {
  var clock = DriftClock.new(millis)
  garbage = Int.min_value()
  _ = clock.record(Exchange {
    ..exchange(0),
    reference_received_ns: garbage,
    reference_replied_ns: garbage,
  })

  expect clock.record(exchange(1000)) == :wild
  expect clock.record(exchange(2000)) == :relocked
  expect clock.offset_ns() fails :out_of_range
  clock.accept_step()
  expect clock.ahead_ns(3000) == 0
}

test "a restart that can't be numbered is refused, and changes nothing" {
  var clock = DriftClock { ..clock_set_at(0), boot: Int.max_value() }
  expect clock.restart() fails TooManyBoots {}
  expect clock.ahead_ns(100) == 0
}
