// Checks how the clock follows a jump in the reference, and what that does to its frequency.

import driftclock { DriftClock, Exchange, Settings }
import ./helpers { day_ticks, first_boot, hour_ticks, millis, ms, perfect, second_ns, shifted }
import ./ruling_out { any_two_rule_out }

test "a reference that's a second ahead for three hours doesn't move the frequency" {
  var clock = DriftClock.new(millis)
  for n in 0..=31 {
    verdicts =
      first_boot.contact(edit clock, n * hour_ticks, if n is 20..=22 { second_ns } else { 0 })
    expect verdicts == if n is 20 | 23 { [:wild, :relocked] } else { [:used] }
    if n >= 4 { expect (clock.frequency_ppb() + 20_000).abs() <= 1000 }
  }
}

test "a jump of a second doesn't move a calibration that's right" {
  var clock = DriftClock.new(millis)
  clock.calibrate(-20_000)
  for n in 0..=12 {
    _ = first_boot.contact(edit clock, n * hour_ticks, if n >= 4 { second_ns } else { 0 })
    expect (clock.frequency_ppb() + 20_000).abs() <= 1000
  }
}

test "a jump soon after a held-up exchange doesn't move the frequency" {
  var clock = DriftClock.new(millis)
  for n in 0..=5 { _ = clock.record(first_boot.exchange(n * hour_ticks)) }
  for n in 0..6 {
    ahead_ns = if n >= 2 { 1400 * ms } else { 0 }
    out = if n == 0 { 1500 } else { 10 }
    verdict = clock.record(first_boot.exchange(29 * hour_ticks + n * 64_000, ahead_ns, out))
    expect (verdict is :relocked) == (n == 3) and clock.frequency_ppb() == -20_000
  }
}

const gap = 64_000

// The reference jumps by a second at exchange 100, and the four after it are a little lopsided.
fn around_a_jump(n: Int) -> Exchange {
  shifted(first_boot.rough_exchange(n - 101, 101 * gap), if n >= 100 { second_ns } else { 0 })
}

test "a jump in the reference doesn't spoil a good frequency" {
  var clock = DriftClock.new(millis)
  for n in 0..=105 {
    expect clock.record(around_a_jump(n)) == match n {
      100 => :wild
      101 => :relocked
      else => :used
    }

    if n >= 99 { expect clock.frequency_ppb() == -20_000 }
  }

  tick = 105 * gap + day_ticks
  expect (clock.now(tick).time_ns - first_boot.true_time(tick) - 1000 * ms).abs() <= 10 * ms
}

test "after a jump, the clock becomes sure of its frequency again" {
  var clock = DriftClock.new(millis)
  for n in 0..=199 {
    _ = clock.record(around_a_jump(n))
    if n >= 99 { expect (clock.frequency_ppb() + 20_000).abs() <= 10_000 }
  }

  expect clock.now(199 * gap + day_ticks).uncertainty_ns < 2000 * ms
}

test "a false exchange that contradicts the rest can't unseat a frequency after a jump" {
  false_at = each(103, 104)
  error_ns = each(-30, 30) * ms
  var clock = DriftClock.new(millis)
  for n in 0..=110 {
    _ = clock.record(shifted(around_a_jump(n), if n == false_at { error_ns } else { 0 }))
    if n >= 99 { expect clock.frequency_ppb() == -20_000 }
  }
}

test "the first frequency comes with the fifth exchange from a relock on, however rough it is" {
  var clock = DriftClock.new(millis)
  for n in 98..=105 {
    _ = clock.record(around_a_jump(n))
    expect clock.frequency_ppb() == if n < 105 { 0 } else { -51_249 }
  }
}

test "after a jump, the fifth exchange replaces the frequency if they rule it out or are precise" {
  // Ten minutes apart, they can only rule it out. An hour apart, they give the rate to 3 ppm.
  (ticks, change_ppm) = each((600_000, 30), (hour_ticks, 4))
  var clock = DriftClock.new(millis)
  for n in 0..=25 {
    ahead_ns = if n >= 20 { 1000 * ms + ((n - 20) * ticks + 10) * change_ppm } else { 0 }
    _ = clock.record(first_boot.exchange(n * ticks, ahead_ns))
    if n >= 4 {
      expect clock.frequency_ppb() == -20_000 + if n < 25 { 0 } else { change_ppm * 1000 }
    }
  }
}

test "the uncertainty narrows after a jump, even if no measurement can be precise enough" {
  var clock = DriftClock.new(Settings { ..millis, max_wander_ppb: 0 })
  for n in 0..=199 { _ = clock.record(around_a_jump(n)) }
  expect clock.frequency_ppb() == -20_000
  expect clock.now(199 * gap + day_ticks).uncertainty_ns < 1000 * ms
}

// How much longer than 10 ticks each message takes.
data Delay { out: u8, back: u8 }

test "after any jump, the frequency stays until it's ruled out or the new one is precise" (
  change_ppm: i8,
  gap_seconds: u8,
  delays: [Delay; 12],
) {
  // A frequency that was measured to be 0 is as good as any other.
  old_ppm = each(0, -20)
  new_ppm = old_ppm + each(0, Int(change_ppm))
  var clock = DriftClock.new(millis), tick = 0
  for n in 0..20 {
    tick = n * hour_ticks
    _ = clock.record(first_boot.exchange(tick, ahead_ns: (tick + 10) * (old_ppm + 20)))
  }

  // The reference may jump again before the clock has measured anything.
  changed_at = tick
  var jump_ns = 0, since = List<Exchange>(), is_replaced = false
  second_jump_at = each(none, some(3))
  for n, delay in delays[..] + List.filled(12, Delay { out: 0, back: 0 }) {
    if n == 0 or n == second_jump_at { jump_ns += 5000 * ms }
    tick += if n < delays.size { (Int(gap_seconds) + 1) * 1000 } else { hour_ticks }
    arrived = tick + 10 + delay.out
    ahead_ns = jump_ns + arrived * (old_ppm + 20) + (arrived - changed_at) * (new_ppm - old_ppm)
    next = first_boot.exchange(tick, ahead_ns, 10 + Int(delay.out), 10 + Int(delay.back))
    verdict = clock.record(next)
    if verdict is :relocked { since.clear() }
    if verdict is :used | :relocked { since.push(next) }

    if not is_replaced and clock.frequency_ppb() != old_ppm * 1000 {
      is_replaced = true
      expect any_two_rule_out(since, old_ppm * 1000, millis)
        or (clock.frequency_ppb() - new_ppm * 1000).abs() <= millis.max_wander_ppb
    }

    // Whether or not the frequency waits, the uncertainty holds the time until the next jump.
    if verdict is :used | :relocked {
      var offline = copy clock
      reading = offline.now(arrived + day_ticks)
      time = first_boot.true_time(arrived + day_ticks) + ahead_ns + day_ticks * (new_ppm + 20)
      expect (reading.time_ns - time).abs() <= reading.uncertainty_ns
    }
  }

  expect (clock.frequency_ppb() - new_ppm * 1000).abs() <= 1000
}

// How long each message is held up.
data LongDelay { out_ms: u16, back_ms: u16 }

const quick = LongDelay { out_ms: 0, back_ms: 0 }

test "two quick exchanges follow any jump in the reference, whatever is held up between them" (
  jump_ms: i16,
  delays: [LongDelay; 3],
) {
  var clock = DriftClock.new(millis), tick = 20 * hour_ticks
  for n in 0..20 { _ = clock.record(perfect.exchange(n * hour_ticks, back: 9)) }
  for delay in [quick] + delays[..each(0..=3)] + [quick] {
    exchange = perfect.exchange(tick, jump_ms * ms, 10 + Int(delay.out_ms), 9 + Int(delay.back_ms))
    _ = clock.record(exchange)
    tick = exchange.received_tick + 1000
  }

  clock.accept_step()
  reading = clock.now(tick)
  expect (reading.time_ns - (tick + jump_ms) * ms).abs() <= reading.uncertainty_ns < 12 * ms
}

test "a held-up exchange between two quick ones doesn't keep the clock from following them" {
  var clock = DriftClock.new(millis)
  _ = clock.record(perfect.exchange(0, back: 9))
  expect clock.record(perfect.exchange(60_000, -300 * ms, back: 9)) == :wild

  // This request took a second and a half to get out, so it fits the old time as well as the new.
  expect clock.record(perfect.exchange(120_000, -300 * ms, out: 1510, back: 9)) == :slow
  expect clock.record(perfect.exchange(122_000, -300 * ms, back: 9)) == :relocked
  expect clock.offset_ns() == -300 * ms
}
