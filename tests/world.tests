// A simulated oscillator, network and reference, which know the true time.

import driftclock { Exchange, Settings, Tick }
import random
import ./helpers { epoch, ms }

const billion = 1_000_000_000

pub data Network { least_delay_ns: Int, jitter_ns: Int, jam_percent: Int = 0 }

pub const watch_crystal = Settings { ticks_per_second: 32_768 }
pub const internet = Network { least_delay_ns: 10 * ms, jitter_ns: 4 * ms, jam_percent: 20 }

pub type World {
  settings: Settings,
  network: Network,
  rng: random.Rng,
  // A tick is longer than nominal by `drift_ppb`, which wanders upward from `least_drift_ppb`.
  least_drift_ppb: Int,
  pub readonly drift_ppb: Int,
  pub readonly tick: Tick = 0,
  // The true time at which that tick began, in nanoseconds times ticks per second.
  tick_began: i128,
  pub readonly time_ns: Int,
}

pub fn World.new(settings: Settings, network: Network, drift_ppb: Int, seed: u64) -> World {
  World {
    settings,
    network,
    rng: random.new(seed),
    least_drift_ppb: drift_ppb,
    drift_ppb,
    tick_began: i128(epoch) * settings.ticks_per_second,
    time_ns: epoch,
  }
}

pub fn World.wait(edit self, ns: Int) {
  @time_ns += ns
  tick_length = billion + @drift_ppb
  ticks = (i128(@time_ns) * @settings.ticks_per_second - @tick_began) / tick_length
  @tick += Int(ticks)
  @tick_began += ticks * tick_length
}

// Moves the oscillator to one end of its wander. The current tick is waited out first, since its
// length is already settled.
pub fn World.change_temperature(edit self) {
  tick_ends = @tick_began + billion + @drift_ppb
  @wait(Int(tick_ends / @settings.ticks_per_second) + 1 - @time_ns)
  @drift_ppb = @least_drift_ppb + @rng.below(2) * @settings.max_wander_ppb
}

// The counter starts again from 0, after an outage.
pub fn World.restart(edit self, outage_ns: Int) {
  @time_ns += outage_ns
  @tick = 0
  @tick_began = i128(@time_ns) * @settings.ticks_per_second
}

pub fn World.exchange(edit self) -> Exchange {
  sent_tick = @tick
  @travel()
  reference_received_ns = @reference_time()
  @wait(@rng.below(50_000))
  reference_replied_ns = @reference_time()
  @travel()
  Exchange { sent_tick, reference_received_ns, reference_replied_ns, received_tick: @tick }
}

fn World.reference_time(edit self) -> Int {
  @time_ns + @rng.between(-@settings.reference_error_ns, @settings.reference_error_ns)
}

fn World.travel(edit self) {
  jam = if @rng.below(100) < @network.jam_percent { @rng.below(2000 * ms) } else { 0 }
  @wait(@network.least_delay_ns + @rng.between(0, @network.jitter_ns) + jam)
}
