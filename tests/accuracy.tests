// Compares the clock with the true time in a simulated world.

import driftclock { DriftClock, Settings }
import ./helpers { day_ns, ms, second_ns }
import ./world { Network, World, internet, watch_crystal }

const devices: List<Settings> = [
  watch_crystal,
  Settings { ticks_per_second: 1 },
  Settings { ticks_per_second: 1_000_000, reference_error_ns: ms },
  Settings { ticks_per_second: 3_000_000_000, max_wander_ppb: 0 },
  Settings {
    ticks_per_second: 8_000_000,
    max_drift_ppb: 50_000_000,
    max_wander_ppb: 5_000_000,
    max_correction_ppb: 80_000_000,
  },
]

const networks: List<Network> = [
  internet,
  Network { least_delay_ns: 0, jitter_ns: 0 },
  Network { least_delay_ns: 0, jitter_ns: 200_000, jam_percent: 50 },
]

type Event = contact | wait_ms(u16) | wait_seconds(u16) | change_temperature | step

test "in a world that keeps to the settings, the truth is always within the uncertainty" (
  events: List<Event>,
  drift_percent: u8,
  seed: u64,
) {
  for settings in devices {
    for network in networks {
      room = 2 * settings.max_drift_ppb - settings.max_wander_ppb
      drift = room * min(drift_percent, 100) / 100 - settings.max_drift_ppb
      var world = World.new(settings, network, drift, seed), clock = DriftClock.new(settings)
      world.wait(100 * second_ns)
      early = (world.tick, world.time_ns)
      world.wait(100 * second_ns)
      expect clock.record(world.exchange()) == :used
      expect (clock.time_at(early.0).time_ns - early.1).abs()
        <= clock.time_at(early.0).uncertainty_ns

      // The events are repeated so that the run is long enough to fill the baseline.
      for _ in 0..10 {
        for event in events {
          act(edit world, edit clock, event)
          reading = clock.now(world.tick)
          expect (reading.time_ns - world.time_ns).abs() <= reading.uncertainty_ns
        }
      }
    }
  }
}

fn act(edit world: World, edit clock: DriftClock, event: Event) {
  match event {
    :contact => expect clock.record(world.exchange()) is :used | :slow | :stale
    :wait_ms(n) => world.wait(n * ms)
    :wait_seconds(n) => world.wait(n * second_ns)
    :change_temperature => world.change_temperature()
    :step => clock.accept_step()
  }
}

fn run(edit world: World, edit clock: DriftClock, seconds: Int, every_seconds: Int) {
  for _ in 0..seconds / every_seconds {
    _ = clock.record(world.exchange())
    world.wait(every_seconds * second_ns)
  }
}

test "on a jammed network, it learns the drift to 1 ppm and the time to 3 ms" {
  var world = World.new(watch_crystal, internet, each(-87_000, 150_000), u64(each(0..10)))
  var clock = DriftClock.new(watch_crystal)
  run(edit world, edit clock, 6 * 3600, every_seconds: each(2, 64, 600))
  expect (clock.frequency_ppb() - world.drift_ppb).abs() < 1000
  reading = clock.now(world.tick)
  expect (reading.time_ns - world.time_ns).abs() < 3 * ms and reading.uncertainty_ns < 50 * ms
}

test "the frequency follows a change in temperature that's within the wander" (seed: u64) {
  var world = World.new(watch_crystal, internet, -87_000, seed)
  var clock = DriftClock.new(watch_crystal)
  gap = each(64, 600)
  run(edit world, edit clock, 12 * 3600, every_seconds: gap)
  while world.drift_ppb == -87_000 { world.change_temperature() }
  run(edit world, edit clock, 12 * 3600, every_seconds: gap)
  expect (clock.frequency_ppb() - world.drift_ppb).abs() < 1000
}

test "after a day without contact, it's far better than the bare counter, and says how sure it is" {
  var world = World.new(watch_crystal, internet, -87_000, u64(each(0..10)))
  var clock = DriftClock.new(watch_crystal)
  run(edit world, edit clock, 6 * 3600, every_seconds: 64)
  var uncertainty = clock.now(world.tick).uncertainty_ns
  for _ in 0..24 {
    world.wait(3600 * second_ns)
    expect clock.now(world.tick).uncertainty_ns > uncertainty
    uncertainty = clock.now(world.tick).uncertainty_ns
  }

  // The counter has gained 7.5 seconds.
  expect (clock.now(world.tick).time_ns - world.time_ns).abs() < 100 * ms
  expect uncertainty < 1300 * ms
}

test "a few minutes of contact don't undo what a day has shown about the frequency" {
  var world =
    World.new(watch_crystal, Network { ..internet, jam_percent: 0 }, -87_000, u64(each(0..10)))
  var clock = DriftClock.new(watch_crystal)
  for day in 0..4 {
    run(edit world, edit clock, 600, every_seconds: 10)
    world.wait(day_ns)

    // The wander alone accounts for 864 ms.
    if day > 0 { expect clock.now(world.tick).uncertainty_ns < 1000 * ms }
  }
}

data Contact { exchanges: u8, gap_seconds: u8 }

test "however each day's contact goes, a frequency that's well measured stays so" (
  contacts: List<Contact>,
  seed: u64,
) {
  var world = World.new(watch_crystal, Network { ..internet, jam_percent: 0 }, -87_000, seed)
  var clock = DriftClock.new(watch_crystal)
  for _ in 0..2 {
    run(edit world, edit clock, 3600, every_seconds: 600)
    world.wait(day_ns)
  }

  for contact in contacts {
    gap = Int(contact.gap_seconds) + 1
    run(edit world, edit clock, (Int(contact.exchanges) + 1) * gap, every_seconds: gap)
    world.wait(day_ns)

    // That's the wander and half as much again.
    expect clock.now(world.tick).uncertainty_ns < 1300 * ms
  }
}
