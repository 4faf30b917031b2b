// Checks how soon the clock measures an oscillator that has changed by more than its wander.

import driftclock { DriftClock, Tick }
import ./boots { Counter, first_boot, hour, millis }

// The first boot's counter, once its ticks have become longer by `ppm` at that tick.
fn changed(at: Tick, ppm: Int) -> Counter {
  Counter { began_ns: -at * ppm, tick_ns: first_boot.tick_ns + ppm }
}

fn twenty_hours_old() -> DriftClock {
  var clock = DriftClock.new(millis)
  for n in 0..20 { _ = clock.record(first_boot.exchange(n * hour)) }
  clock
}

test "after a month offline, a change is measured in a day by a caller that asks again" {
  var clock = twenty_hours_old()
  for n in 740..=764 { _ = changed(740 * hour, 20).contact(edit clock, n * hour) }
  expect clock.frequency_ppb().abs() <= 1000
}
