// Checks that a relock doesn't cost the clock a good frequency.

import driftclock { DriftClock }
import ./helpers { first_boot, hour_ticks, millis, ms, second_ns }

test "a reference that's a second ahead for three hours doesn't move the frequency" {
  var clock = DriftClock.new(millis)
  for n in 0..=31 {
    verdicts =
      first_boot.contact(edit clock, n * hour_ticks, if n is 20..=22 { second_ns } else { 0 })
    expect verdicts == if n is 20 | 23 { [:wild, :relocked] } else { [:used] }
    if n >= 4 { expect (clock.frequency_ppb() + 20_000).abs() <= 1000 }
  }
}

test "a jump of a second doesn't move a calibration that's right" {
  var clock = DriftClock.new(millis)
  clock.calibrate(-20_000)
  for n in 0..=12 {
    _ = first_boot.contact(edit clock, n * hour_ticks, if n >= 4 { second_ns } else { 0 })
    expect (clock.frequency_ppb() + 20_000).abs() <= 1000
  }
}

test "a jump soon after a held-up exchange doesn't move the frequency" {
  var clock = DriftClock.new(millis)
  for n in 0..=5 { _ = clock.record(first_boot.exchange(n * hour_ticks)) }
  for n in 0..6 {
    ahead_ns = if n >= 2 { 1400 * ms } else { 0 }
    out = if n == 0 { 1500 } else { 10 }
    verdict = clock.record(first_boot.exchange(29 * hour_ticks + n * 64_000, ahead_ns, out))
    expect (verdict is :relocked) == (n == 3) and clock.frequency_ppb() == -20_000
  }
}
