// Checks saving and restoring.

import crc
import driftclock { DamagedSave, DriftClock, Exchange, Settings }
import ./helpers {
  Counter, day_ns, day_ticks, epoch, first_boot, hour_ticks, millis, ms, restarted, second_boot,
  second_ns, six_hours_old,
}

test "a restored clock answers as the original does, and remembers a wild exchange" {
  var original = six_hours_old()
  expect original.record(first_boot.exchange(7 * hour_ticks, second_ns)) == :wild
  var restored = DriftClock.restore(original.save())
  expect restored.time_at(1_000_000).time_ns == epoch + 999_999_499_700
  expect restored.time_at(1_000_000) == original.time_at(1_000_000)
  expect restored.record(first_boot.exchange(8 * hour_ticks, second_ns)) == :relocked
  expect original.record(first_boot.exchange(8 * hour_ticks, second_ns)) == :relocked
  expect restored.now(8 * hour_ticks + day_ticks) == original.now(8 * hour_ticks + day_ticks)
}

test "a clock that isn't set is restored too, with its settings" (settings: Settings) {
  restored = DriftClock.restore(DriftClock.new(settings).save())
  expect restored.settings == settings and restored.time_at(0) fails :not_set
}

test "a clock that's restored and restarted carries on" {
  var clock = DriftClock.restore(six_hours_old().save())
  clock.restart()
  clock = DriftClock.restore(clock.save())
  expect clock.boot == 1 and clock.frequency_ppb() == -20_000
  expect clock.time_in_boot(0, 1_000_000) == six_hours_old().time_at(1_000_000)
  expect clock.record(second_boot.exchange(5000)) == :used
  reading = clock.now(day_ticks)
  expect second_boot.error_ns(day_ticks, reading) <= 2 * ms and reading.uncertainty_ns < 1200 * ms
}

test "a save that's cut short, lengthened or changed in any byte is refused" {
  set_time_limit(120s)
  saved = six_hours_old().save()
  for size in 0..saved.size {
    expect DriftClock.restore(saved[..size]) fails DamagedSave {}
  }

  for at in 0..=saved.size {
    for byte in 0..256 {
      var damaged = copy saved
      damaged.insert(at, u8(byte))
      expect DriftClock.restore(damaged) fails DamagedSave {}
      if at == saved.size or saved[at] == byte { continue }
      _ = damaged.remove(at + 1)
      expect DriftClock.restore(damaged) fails DamagedSave {}
    }
  }
}

fn with_checksum(body: [u8]) -> List<u8> { concat([body, crc.crc32c(0, body).le_bytes()]) }

test "one that's cut short or added to is refused even if its checksum is right" {
  saved = restarted().save()
  body = saved[..saved.size - 4]
  expect with_checksum(body) == saved
  for size in 0..body.size {
    expect DriftClock.restore(with_checksum(body[..size])) fails DamagedSave {}
  }

  expect DriftClock.restore(with_checksum(saved)) fails DamagedSave {}
}

test "a forged save is refused, or gives a clock whose time doesn't run backward" {
  var clock = restarted()
  _ = clock.record(second_boot.exchange(5000))
  _ = clock.record(second_boot.exchange(hour_ticks, 5 * ms))
  saved = clock.save()
  for at in 0..saved.size - 4 {
    for bit in 0..8 {
      var body = copy saved[..saved.size - 4]
      body[at] ^= 1 << bit
      var forged = DriftClock.restore(with_checksum(body)) catch _ { continue }
      _ = forged.record(second_boot.exchange(2 * hour_ticks))
      _ = forged.time_in_boot(0, hour_ticks) catch _ { continue }
      times = [0, 5020, 5021, hour_ticks + 20, hour_ticks + 21, 2 * hour_ticks].filter_map(
        tick => forged.time_at(tick).time_ns catch _ { none }
      )
      expect times.is_sorted()
    }
  }
}

test "after a thousand boots, a save without its history is small" {
  var clock = DriftClock.new(millis)
  for boot in 0..1000 {
    if boot > 0 { clock.restart() }
    counter = Counter { began_ns: boot * day_ns }
    for n in 0..20 {
      expect clock.record(counter.exchange(n * hour_ticks)) == :used
    }
  }

  clock.forget_before(19 * hour_ticks + 20)
  expect clock.save().size <= 4096

  // Boots that are never set add nothing.
  for _ in 0..10_000 { clock.restart() }
  expect clock.save().size <= 4096
}

test "it stays small with huge numbers, late exchanges and steps" {
  var clock = DriftClock.new(Settings { ticks_per_second: 1_000_000_000_000 })
  last = Int.max_value()
  steps = each(0, 1000)
  for n in 0..1000 {
    sent_tick = last / 2 + n * 1_000_000_000_000_000
    time = Int.min_value() + n * 1000 * second_ns
    expect clock.record(Exchange {
      sent_tick,
      reference_received_ns: time,
      reference_replied_ns: time,
      received_tick: sent_tick + 1_000_000_000,
    }) == :used

    _ = clock.now(last)
    if n < steps { clock.accept_step() }
  }

  clock.forget_before(last)
  expect clock.save().size <= 4096 + 16 * steps
}

test "ticks that were logged after the last save are dated by reaching them before the restart" {
  var clock = six_hours_old()
  saved = clock.save()
  logged = clock.now(7 * hour_ticks - 1000)

  // The power is cut.
  clock = DriftClock.restore(saved)
  _ = clock.now(7 * hour_ticks - 1000)
  clock.restart()
  expect clock.time_in_boot(0, 7 * hour_ticks - 1000) == logged
  expect clock.record(second_boot.exchange(5000)) == :used
  expect clock.time_at(0).time_ns >= logged.time_ns
}
