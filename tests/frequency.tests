// Checks that the clock only takes up a frequency that its exchanges support.

import driftclock { DriftClock, Exchange, Settings }
import ./helpers { day_ticks, first_boot, hour_ticks, millis, ms, second_ns, shifted }
import ./world { Network, World, internet }

test "two held-up exchanges don't overrule the quick ones" {
  var clock = DriftClock.new(millis)
  for n in 0..10 {
    out = if n == 0 { 1500 } else { 10 }
    back = if n == 2 { 1000 } else { 10 }
    expect clock.record(first_boot.exchange(n * hour_ticks, 0, out, back)) == :used
    expect clock.frequency_ppb() is 0 | -33_000..=-7000
  }

  expect (clock.frequency_ppb() + 20_000).abs() <= 1000
}

test "five quick exchanges give the frequency at the fifth" {
  var clock = DriftClock.new(millis)
  for n in 0..5 {
    expect clock.record(first_boot.exchange(n * hour_ticks)) == :used
    expect clock.frequency_ppb() == if n < 4 { 0 } else { -20_000 }
  }
}

test "a false exchange that contradicts the rest can't make the frequency wait" {
  // The smaller errors only just contradict the rest, since the wander can hide 864 ms in a day.
  error_ns = each(-10_000, -1300, -950, 950, 1300) * ms
  false_at = each(0..5)
  var clock = DriftClock.new(millis)
  for n in 0..5 {
    expect clock.record(
      first_boot.exchange(n * day_ticks, ahead_ns: if n == false_at { error_ns } else { 0 })
    ) == :used
    expect clock.frequency_ppb() == if n < 4 { 0 } else { -20_000 }
  }
}

const gap = 64_000

// The reference jumps by a second at exchange 100, and the four after it are a little lopsided.
fn around_a_jump(n: Int) -> Exchange {
  shifted(first_boot.rough_exchange(n - 101, 101 * gap), if n >= 100 { second_ns } else { 0 })
}

test "a jump in the reference doesn't spoil a good frequency" {
  var clock = DriftClock.new(millis)
  for n in 0..=105 {
    expect clock.record(around_a_jump(n)) == match n {
      100 => :wild
      101 => :relocked
      else => :used
    }

    if n >= 99 { expect clock.frequency_ppb() == -20_000 }
  }

  tick = 105 * gap + day_ticks
  expect (clock.now(tick).time_ns - first_boot.true_time(tick) - 1000 * ms).abs() <= 10 * ms
}

test "after a jump, the clock becomes sure of its frequency again" {
  var clock = DriftClock.new(millis)
  for n in 0..=199 {
    _ = clock.record(around_a_jump(n))
    if n >= 99 { expect (clock.frequency_ppb() + 20_000).abs() <= 10_000 }
  }

  expect clock.now(199 * gap + day_ticks).uncertainty_ns < 2000 * ms
}

test "an oscillator that changes as the reference jumps is measured again" {
  var clock = DriftClock.new(millis)
  for n in 0..=139 {
    // From exchange 100 on, each tick is 60 ns shorter.
    ahead_ns = if n >= 100 { 1000 * ms - ((n - 100) * gap + 10) * 60 } else { 0 }
    _ = clock.record(first_boot.exchange(n * gap, ahead_ns))
  }

  expect (clock.frequency_ppb() + 80_000).abs() <= 1000
}

test "a false exchange that contradicts the rest can't unseat a frequency after a jump" {
  false_at = each(103, 104)
  error_ns = each(-30, 30) * ms
  var clock = DriftClock.new(millis)
  for n in 0..=110 {
    _ = clock.record(shifted(around_a_jump(n), if n == false_at { error_ns } else { 0 }))
    if n >= 99 { expect clock.frequency_ppb() == -20_000 }
  }
}

test "a relock doesn't put off the first frequency, however rough that is" {
  var clock = DriftClock.new(millis)
  for n in 98..=105 {
    _ = clock.record(around_a_jump(n))
    expect clock.frequency_ppb() == if n < 105 { 0 } else { -51_249 }
  }
}

test "after a jump, the fifth exchange replaces the frequency if they rule it out or are precise" {
  // Ten minutes apart, they can only rule it out. An hour apart, they give the rate to 3 ppm.
  (ticks, change_ppm) = each((600_000, 30), (hour_ticks, 4))
  var clock = DriftClock.new(millis)
  for n in 0..=25 {
    ahead_ns = if n >= 20 { 1000 * ms + ((n - 20) * ticks + 10) * change_ppm } else { 0 }
    _ = clock.record(first_boot.exchange(n * ticks, ahead_ns))
    if n >= 4 {
      expect clock.frequency_ppb() == -20_000 + if n < 25 { 0 } else { change_ppm * 1000 }
    }
  }
}

test "the uncertainty narrows after a jump, even if no measurement can be precise enough" {
  var clock = DriftClock.new(Settings { ..millis, max_wander_ppb: 0 })
  for n in 0..=199 { _ = clock.record(around_a_jump(n)) }
  expect clock.frequency_ppb() == -20_000
  expect clock.now(199 * gap + day_ticks).uncertainty_ns < 1000 * ms
}

const devices: List<Settings> = [
  millis,
  Settings { ticks_per_second: 1, max_wander_ppb: 2000 },
  Settings { ticks_per_second: 32_768, reference_error_ns: 5 * ms },
  Settings { ticks_per_second: 3_000_000_000, max_wander_ppb: 0 },
  Settings {
    ticks_per_second: 8_000_000,
    max_drift_ppb: 50_000_000,
    max_wander_ppb: 100_000,
    max_correction_ppb: 80_000_000,
  },
]

// Whether all the rates within the wander of this one make more time pass between the first's reply
// and the second's request than their timestamps allow. Either may be the earlier.
fn rules_out(first: Exchange, second: Exchange, rate: Int, settings: Settings) -> Bool {
  ticks = i128(second.sent_tick - first.received_tick - 1)
  most_ns =
    second.reference_received_ns - first.reference_replied_ns + 2 * settings.reference_error_ns
  [-1, 1].all(side => {
    tick_length = 1_000_000_000 + rate + side * settings.max_wander_ppb
    ticks * tick_length > i128(most_ns) * settings.ticks_per_second
  })
}

fn any_two_rule_out(exchanges: [Exchange], rate: Int, settings: Settings) -> Bool {
  exchanges.any(first => exchanges.any(second => rules_out(first, second, rate, settings)))
}

test "however they're held up, honest exchanges never give a rate that two of them rule out" (
  gap_seconds: u16,
  jam_percent: u8,
  seed: u64,
) {
  network = Network { ..internet, jam_percent: 20 + jam_percent % 50 }
  for settings in devices {
    var world = World.new(settings, network, -87_000, seed), clock = DriftClock.new(settings)
    var used = List<Exchange>()

    // That's as many as the clock is sure to keep.
    for _ in 0..17 {
      before = clock.frequency_ppb()
      next = world.exchange()
      if clock.record(next) is :used { used.push(next) }
      rate = clock.frequency_ppb()
      expect rate == before or not any_two_rule_out(used, rate, settings)
      world.change_temperature()
      world.wait((Int(gap_seconds) + 1) * 1000 * ms)
    }
  }
}

test "the first frequency is no rougher than its round trips allow" (gap_seconds: u16, seed: u64) {
  network = Network { ..internet, jam_percent: each(0, 20) }
  var world = World.new(millis, network, -87_000, seed), clock = DriftClock.new(millis)
  var longest_ms = 0
  seconds = Int(gap_seconds) + 10
  while clock.frequency_ppb() == 0 {
    next = world.exchange()
    longest_ms = max(longest_ms, next.received_tick + 1 - next.sent_tick)
    _ = clock.record(next)
    world.wait(seconds * 1000 * ms)
  }

  allowed_ppb = min(longest_ms * ms / (2 * seconds), millis.max_drift_ppb)
  expect (clock.frequency_ppb() - world.drift_ppb).abs() <= allowed_ppb
}

// How much longer than 10 ticks each message takes.
data Delay { out: u8, back: u8 }

test "after any jump, the frequency stays until it's ruled out or the new one is precise" (
  change_ppm: i8,
  gap_seconds: u8,
  delays: [Delay; 12],
) {
  // A frequency that was measured to be 0 is as good as any other.
  old_ppm = each(0, -20)
  new_ppm = old_ppm + each(0, Int(change_ppm))
  var clock = DriftClock.new(millis), tick = 0
  for n in 0..20 {
    tick = n * hour_ticks
    _ = clock.record(first_boot.exchange(tick, ahead_ns: (tick + 10) * (old_ppm + 20)))
  }

  // The reference may jump again before the clock has measured anything.
  changed_at = tick
  var jump_ns = 0, since = List<Exchange>(), is_replaced = false
  second_jump_at = each(none, some(3))
  for n, delay in delays[..] + List.filled(12, Delay { out: 0, back: 0 }) {
    if n == 0 or n == second_jump_at { jump_ns += 5000 * ms }
    tick += if n < delays.size { (Int(gap_seconds) + 1) * 1000 } else { hour_ticks }
    arrived = tick + 10 + delay.out
    ahead_ns = jump_ns + arrived * (old_ppm + 20) + (arrived - changed_at) * (new_ppm - old_ppm)
    next = first_boot.exchange(tick, ahead_ns, 10 + Int(delay.out), 10 + Int(delay.back))
    verdict = clock.record(next)
    if verdict is :relocked { since.clear() }
    if verdict is :used | :relocked { since.push(next) }

    if not is_replaced and clock.frequency_ppb() != old_ppm * 1000 {
      is_replaced = true
      expect any_two_rule_out(since, old_ppm * 1000, millis)
        or (clock.frequency_ppb() - new_ppm * 1000).abs() <= millis.max_wander_ppb
    }

    // Whether or not the frequency waits, the uncertainty holds the time until the next jump.
    if verdict is :used | :relocked {
      var offline = copy clock
      reading = offline.now(arrived + day_ticks)
      time = first_boot.true_time(arrived + day_ticks) + ahead_ns + day_ticks * (new_ppm + 20)
      expect (reading.time_ns - time).abs() <= reading.uncertainty_ns
    }
  }

  expect (clock.frequency_ppb() - new_ppm * 1000).abs() <= 1000
}
