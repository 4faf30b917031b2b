// Takes a clock through restarts and saves in a simulated world, against a plain record of its
// readings.

import driftclock { Boot, DriftClock, Reading, Settings, Tick }
import ./helpers { ms, second_ns, shifted }
import ./world { World, internet }

type Event =
  | contact
  | brief_contact
  // In steps of 7 ppb, so that some are too large.
  | calibrate(i16)
  // The reference is off by this many seconds, in two exchanges or in one.
  | lie(i16, Bool)
  | wait_seconds(u16)
  | change_temperature
  | step
  | restart_after_ms(u8)
  | restart_after_hours(u8)
  | restore
  // Forgets before one of the logged ticks.
  | forget(u8)

data Entry { boot: Boot, tick: Tick, reading: Reading }

const devices: List<Settings> = [
  Settings { ticks_per_second: 32_768 },
  Settings { ticks_per_second: 1 },
  Settings { ticks_per_second: 3_000_000_000, max_wander_ppb: 0, reference_error_ns: ms },
]

type Device {
  world: World,
  clock: DriftClock,
  // It's given the same calls, but is never saved or restored.
  twin: DriftClock,
  is_honest: Bool,
  log: List<Entry> = [],
  forgotten_before: (Boot, Tick) = (0, 0),
  // No later tick may be earlier than this.
  floor_ns: Int = Int.min_value(),
  // A step was accepted at this tick of the current boot.
  stepped_at: Tick? = none,
  // An exchange has moved the frequency.
  has_measured: Bool = false,
}

test "through restarts and saves, time goes forward, the past stays put and the truth is held" (
  events: List<Event>,
  drift_ppm: i8,
  seed: u64,
) {
  for settings in devices {
    for is_honest in [true, false] {
      var device = Device {
        world: World.new(settings, internet, Int(drift_ppm) * 1000, seed),
        clock: DriftClock.new(settings),
        twin: DriftClock.new(settings),
        is_honest,
      }

      for event in events + events {
        // Contact comes in fives, so that there's often a frequency to carry over.
        for _ in 0..if event is :contact { 5 } else { 1 } {
          device.act(event)
          device.read()
        }
      }

      device.check_log()
    }
  }
}

fn Device.act(edit self, event: Event) {
  match event {
    :contact | :brief_contact => {
      @world.wait(600 * second_ns)
      @contact(0)
    }
    :calibrate(n) => @calibrate(Int(n) * 7)
    :lie(seconds, is_repeated) => if not @is_honest {
      for _ in 0..if is_repeated { 2 } else { 1 } { @contact(Int(seconds) * second_ns) }
    }
    :wait_seconds(n) => @world.wait(n * second_ns)
    :change_temperature => @world.change_temperature()
    :step => {
      offset = @clock.offset_ns() catch :not_set { return }
      @clock.accept_step()
      @twin.accept_step()
      @floor_ns += offset
      @stepped_at = @world.tick
    }
    :restart_after_ms(n) => @restart(n * ms)
    :restart_after_hours(n) => @restart(Int(n) * 3600 * second_ns)
    :restore => @clock = DriftClock.restore(@clock.save())
    :forget(n) => if not @log.is_empty() {
      entry = @log[n % @log.size]
      @clock.forget_before_in_boot(entry.boot, entry.tick)
      @twin.forget_before_in_boot(entry.boot, entry.tick)
      @forgotten_before = max(@forgotten_before, (entry.boot, entry.tick))
    }
  }
}

fn Device.contact(edit self, error_ns: Int) {
  exchange = shifted(@world.exchange(), error_ns)
  was_set = @log.last()?.boot == @clock.boot
  frequency = @clock.frequency_ppb()
  verdict = @clock.record(exchange)
  if @clock.frequency_ppb() != frequency { @has_measured = true }
  expect verdict == @twin.record(exchange) and @clock.frequency_ppb() == @twin.frequency_ppb()
  expect not @is_honest or verdict is :used | :slow | :stale
  if not was_set and verdict is :used | :relocked { expect @clock.time_at(0).time_ns >= @floor_ns }
}

fn Device.calibrate(edit self, frequency: Int) {
  saved = @clock.save()
  is_too_large = frequency.abs() > @clock.settings.max_drift_ppb
  @clock.calibrate(frequency) catch refusal {
    expect refusal == if is_too_large { :too_large } else { :already_measured }
    expect @clock.save() == saved
    return
  }

  @twin.calibrate(frequency)
  expect not is_too_large and not @has_measured and @clock.frequency_ppb() == frequency
}

fn Device.restart(edit self, outage_ns: Int) {
  frequency = @clock.frequency_ppb()
  @world.restart(outage_ns)
  @clock.restart()
  @twin.restart()
  @stepped_at = none
  expect @clock.frequency_ppb() == frequency
}

fn Device.read(edit self) {
  tick = @world.tick
  reading = @clock.now(tick) catch :not_set { return }
  expect reading == @twin.now(tick)
  expect not @is_honest or (reading.time_ns - @world.time_ns).abs() <= reading.uncertainty_ns
  @log.push(Entry { boot: @clock.boot, tick, reading })

  // The tick of a step keeps its time from before it.
  if @stepped_at == tick { return }
  expect reading.time_ns >= @floor_ns
  @floor_ns = reading.time_ns
}

fn Device.check_log(self) {
  for entry in @log {
    if (entry.boot, entry.tick) < @forgotten_before {
      expect @clock.time_in_boot(entry.boot, entry.tick) fails :forgotten
    } else {
      expect @clock.time_in_boot(entry.boot, entry.tick) == entry.reading
    }
  }
}
