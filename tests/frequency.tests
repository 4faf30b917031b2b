// Checks that the clock only takes up a frequency that its exchanges support.

import driftclock { DriftClock, Exchange, Settings }
import ./helpers { first_boot, hour_ticks, millis, ms, second_ns, shifted }
import ./ruling_out { any_two_rule_out }
import ./world { Network, World, internet }

test "two held-up exchanges don't overrule the quick ones" {
  var clock = DriftClock.new(millis)
  for n in 0..10 {
    out = if n == 0 { 1500 } else { 10 }
    back = if n == 2 { 1000 } else { 10 }
    expect clock.record(first_boot.exchange(n * hour_ticks, 0, out, back)) == :used
    expect clock.frequency_ppb() is 0 | -33_000..=-7000
  }

  expect (clock.frequency_ppb() + 20_000).abs() <= 1000
}

test "five quick exchanges give the frequency at the fifth" {
  var clock = DriftClock.new(millis)
  for n in 0..5 {
    expect clock.record(first_boot.exchange(n * hour_ticks)) == :used
    expect clock.frequency_ppb() == if n < 4 { 0 } else { -20_000 }
  }
}

const devices: List<Settings> = [
  millis,
  Settings { ticks_per_second: 1, max_wander_ppb: 2000 },
  Settings { ticks_per_second: 32_768, reference_error_ns: 5 * ms },
  Settings { ticks_per_second: 3_000_000_000, max_wander_ppb: 0 },
  Settings {
    ticks_per_second: 8_000_000,
    max_drift_ppb: 50_000_000,
    max_wander_ppb: 100_000,
    max_correction_ppb: 80_000_000,
  },
]

test "however they're held up, honest exchanges never give a rate that two of them rule out" (
  gap_seconds: u16,
  jam_percent: u8,
  seed: u64,
) {
  network = Network { ..internet, jam_percent: 20 + jam_percent % 50 }
  for settings in devices {
    var world = World.new(settings, network, -87_000, seed), clock = DriftClock.new(settings)
    var used = List<Exchange>()

    // That's as many as the clock is sure to keep.
    for _ in 0..17 {
      before = clock.frequency_ppb()
      next = world.exchange()
      if clock.record(next) is :used { used.push(next) }
      rate = clock.frequency_ppb()
      expect rate == before or not any_two_rule_out(used, rate, settings)
      world.change_temperature()
      world.wait((Int(gap_seconds) + 1) * 1000 * ms)
    }
  }
}

test "the first frequency is no rougher than its round trips allow" (gap_seconds: u16, seed: u64) {
  network = Network { ..internet, jam_percent: each(0, 20) }
  var world = World.new(millis, network, -87_000, seed), clock = DriftClock.new(millis)
  var longest_ms = 0
  seconds = Int(gap_seconds) + 10
  while clock.frequency_ppb() == 0 {
    next = world.exchange()
    longest_ms = max(longest_ms, next.received_tick + 1 - next.sent_tick)
    _ = clock.record(next)
    world.wait(seconds * 1000 * ms)
  }

  allowed_ppb = min(longest_ms * ms / (2 * seconds), millis.max_drift_ppb)
  expect (clock.frequency_ppb() - world.drift_ppb).abs() <= allowed_ppb
}

test "a reference that counts whole seconds gives a rough frequency, and the uncertainty owns up" {
  var clock = DriftClock.new(Settings { ..millis, reference_error_ns: second_ns })
  for n in 0..=6 {
    exact = first_boot.exchange(n * hour_ticks + 100)
    expect clock.record(shifted(exact, -(exact.reference_received_ns % second_ns))) == :used
    expect clock.frequency_ppb() == if n < 6 { 0 } else { -69_444 }
  }

  reading = clock.now(30 * hour_ticks)
  expect first_boot.error_ns(30 * hour_ticks, reading) <= reading.uncertainty_ns < 15 * second_ns
}
