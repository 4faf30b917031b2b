// Checks what one false exchange can do to a whole run.

import driftclock { DriftClock, Exchange, Tick }
import random
import ./helpers {
  day_ns, day_ticks, first_boot, hour_ticks, millis, ms, perfect, second_ns, shifted,
}
import ./world { World, internet, watch_crystal }

const drift_ppb = -87_000
const fast_counter = perfect.changed(0, drift_ppb / 1000)

// The tests below count on each exchange lasting 20 ticks.
fn exchange(sent_tick: Tick, error_ns: Int = 0) -> Exchange {
  fast_counter.exchange(sent_tick, error_ns, back: 9)
}

test "a first exchange that's 10 s early is used, but doesn't bend the frequency" {
  var clock = DriftClock.new(millis)
  for n in 0..30 {
    expect clock.record(exchange(n * day_ticks, if n == 0 { -10_000 * ms } else { 0 })) == :used
    expect clock.frequency_ppb() == if n < 4 { 0 } else { drift_ppb }
  }
}

test "wherever the false exchange is, the frequency goes straight from 0 to the truth" {
  gap = each(600_000, hour_ticks, day_ticks)
  false_at = each(0..20)

  // From far less than the drift between two exchanges can hide, to far more.
  error_ns = gap * each(1, 9, 60, 115, 280, 5000) * each(-1, 1)
  var clock = DriftClock.new(millis), undisturbed = DriftClock.new(millis), frequency = 0
  for n in 0..30 {
    _ = clock.record(exchange(n * gap, if n == false_at { error_ns } else { 0 }))
    if n != false_at { _ = undisturbed.record(exchange(n * gap)) }
    expect undisturbed.frequency_ppb() == 0 or undisturbed.frequency_ppb() == drift_ppb
    expect clock.frequency_ppb() == frequency or clock.frequency_ppb() == drift_ppb
    frequency = clock.frequency_ppb()

    // A relock, two exchanges after the false one, costs all before it. Measuring then takes five.
    if n >= if false_at == 3 { 9 } else { 8 } {
      expect frequency == drift_ppb and undisturbed.frequency_ppb() == drift_ppb
    }
  }
}

test "in a noisy run, a false exchange doesn't hold an early guess in place" (seed: u64) {
  gap = 64_000
  noise_ns = 2 * ms
  false_at = each(0..4)
  error_ns = each(-20 * ms, 20 * ms)
  var clock = DriftClock.new(millis), undisturbed = DriftClock.new(millis), rng = random.new(seed)
  noises = List.filled_by(60, _ => rng.between(-noise_ns, noise_ns))

  // How far the false exchange and one other, with their 20 ms of doubt, put the rate from the
  // truth.
  var push_ppb = 0
  for n, noise in noises {
    if n == false_at { continue }
    hidden_ns = (error_ns - noise).abs() - 20 * ms
    push_ppb = max(push_ppb, hidden_ns * 1000 / ((n - false_at).abs() * gap))
  }

  for n, noise in noises {
    before = clock.frequency_ppb()
    _ = clock.record(exchange(n * gap, if n == false_at { error_ns } else { noise }))
    if n != false_at { _ = undisturbed.record(exchange(n * gap, noise)) }
    if n < 16 { continue }

    // That's the most that the noise can do to a rate that's measured over half of the run.
    allowed_ppb = 2 * noise_ns * 1000 / (n * gap / 2)
    expect (undisturbed.frequency_ppb() - drift_ppb).abs() <= allowed_ppb

    // It has to wait while that pair rules out such a rate, and the rest are too vague to
    // contradict it.
    vague_ppb = allowed_ppb + 20 * ms * 1000 / (n * gap / 2)
    may_wait = -allowed_ppb <= push_ppb - millis.max_wander_ppb <= vague_ppb
    expect (clock.frequency_ppb() - drift_ppb).abs() <= allowed_ppb
      or may_wait and clock.frequency_ppb() == before
  }
}

test "after a burst at startup, an exchange that's 8 s late doesn't set the frequency" {
  var clock = DriftClock.new(millis)
  for n in 0..4 { expect clock.record(exchange(n * 2000, n * 3 * ms)) == :used }
  for n in 1..8 {
    expect clock.record(exchange(n * day_ticks, if n == 1 { 8000 * ms } else { 0 })) == :used
    if clock.frequency_ppb() != 0 { expect (clock.frequency_ppb() - drift_ppb).abs() < 100 }
  }

  expect clock.frequency_ppb() != 0
}

test "however a run began, a false daily exchange only ever moves the frequency to the truth" (
  burst_gap_seconds: u8,
  error_ms: i16,
  seed: u64,
) {
  burst_size = each(3..9)
  false_at = each(1..5)
  noise_ns = 2 * ms
  var clock = DriftClock.new(millis), rng = random.new(seed), days_used = 0
  for n in 0..burst_size {
    _ = clock.record(
      exchange(n * (Int(burst_gap_seconds) + 1) * 1000, rng.between(-noise_ns, noise_ns))
    )
  }

  for n in 1..12 {
    before = clock.frequency_ppb()
    error_ns = if n == false_at { Int(error_ms) * ms } else { rng.between(-noise_ns, noise_ns) }
    if clock.record(exchange(n * day_ticks, error_ns)) is :used { days_used += 1 }

    // The first two can still bring a rough estimate from the burst itself.
    if days_used > 2 and clock.frequency_ppb() != before {
      expect (clock.frequency_ppb() - drift_ppb).abs() < millis.max_wander_ppb / 2
    }
  }

  expect (clock.frequency_ppb() - drift_ppb).abs() < 100
}

test "a false exchange that contradicts the rest can't make the frequency wait" {
  // The smaller errors only just contradict the rest, since the wander can hide 864 ms in a day.
  error_ns = each(-10_000, -1300, -950, 950, 1300) * ms
  false_at = each(0..5)
  var clock = DriftClock.new(millis)
  for n in 0..5 {
    expect clock.record(
      first_boot.exchange(n * day_ticks, ahead_ns: if n == false_at { error_ns } else { 0 })
    ) == :used
    expect clock.frequency_ppb() == if n < 4 { 0 } else { -20_000 }
  }
}

test "a wild exchange anywhere in a noisy run never shows in the frequency or the time" {
  var world = World.new(watch_crystal, internet, -87_000, 1), clock = DriftClock.new(watch_crystal)
  var undisturbed = DriftClock.new(watch_crystal)
  wild_at = each(1..60)
  error = each(-10 * second_ns, day_ns)
  for n in 0..80 {
    exchange = world.exchange()
    if n == wild_at {
      expect clock.record(shifted(exchange, error)) == :wild
    } else {
      expect clock.record(exchange) == undisturbed.record(exchange)
    }

    expect clock.frequency_ppb() == undisturbed.frequency_ppb()
    world.wait(64 * second_ns)
    expect clock.now(world.tick) == undisturbed.now(world.tick)
  }

  expect (clock.frequency_ppb() - world.drift_ppb).abs() < 2000
}

test "a false exchange spoils the uncertainty only until an honest one steers the clock" (
  error_ms: i16,
  seed: u64,
) {
  var world = World.new(watch_crystal, internet, -87_000, seed)
  var clock = DriftClock.new(watch_crystal)
  false_at = each(0, 1, 3, 20)
  gap = each(64, 86_400) * second_ns
  var is_misled = false
  for n in 0..40 {
    exchange = world.exchange()
    verdict = clock.record(if n == false_at { shifted(exchange, error_ms * ms) } else { exchange })
    if verdict is :used | :relocked { is_misled = n == false_at }
    world.change_temperature()
    world.wait(gap)
    reading = clock.now(world.tick)
    expect is_misled or (reading.time_ns - world.time_ns).abs() <= reading.uncertainty_ns
  }

  expect not is_misled
}

test "a reply's tick is trusted even if it's far too high, so only time_at takes the real ones" {
  var clock = DriftClock.new(millis)
  for n in 0..=5 { _ = clock.record(first_boot.exchange(n * hour_ticks)) }
  expect clock.record(first_boot.exchange(6 * hour_ticks, back: 1 << 32)) == :slow
  expect clock.now(7 * hour_ticks) fails :counter_went_back
  expect first_boot.error_ns(7 * hour_ticks, clock.time_at(7 * hour_ticks)) <= ms
  expect clock.frequency_ppb() == -20_000
}
