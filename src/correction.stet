// One stretch of the corrected clock, which closes in on an estimate and then follows it.

import bytes { Bytes }
import ./estimate { Estimate }
import ./settings { Settings }
import ./units { Rate, Tick }

// The clock's offset is `offset` at the tick `start`. From there it's as near to the target as it
// can get at rates between `slowest` and `fastest`.
pub type Correction {
  pub readonly start: Tick,
  pub readonly offset: i128,
  pub readonly slowest: Rate,
  pub readonly fastest: Rate,
  pub readonly target: Estimate,
}
  claim @slowest <= @target.frequency.rate <= @fastest
  claim is_reachable(@offset, @start)

pub Correction is Bytes

// No offset strays further than a rate can take it from a sample's or a floor, so none overflows.
fn is_reachable(offset: i128, tick: Tick) -> Bool {
  reach = (i128(1) << 106) + i128(tick) * 1_000_000_000
  -reach <= offset <= reach
}

pub spec fn Correction.is_within(self, limit: Int) -> Bool {
  -limit <= @slowest and @fastest <= limit
}

// It reaches the target within the slew time, or else it goes as fast as the limit allows.
// A save is tested against this, so it divides where a product could overflow.
pub fn Correction.is_closing_in(self, settings: Settings) -> Bool {
  lag = @target.offset_at(@start) - @offset
  ticks = i128(settings.slew_seconds) * settings.ticks_per_second
  rate = @target.frequency.rate
  (is_covered(lag, ticks, @fastest - rate) or @fastest == settings.max_correction_ppb)
    and (is_covered(-lag, ticks, rate - @slowest) or @slowest == -settings.max_correction_ppb)
}

fn is_covered(distance: i128, ticks: i128, speed: Int) -> Bool {
  proved require ticks >= 1 and distance > -(1 << 120)
  claim result == (distance <= ticks * speed)

  (distance - 1).floor_div(ticks) < speed
}

// Starts right on the target.
pub fn Correction.jump(start: Tick, target: Estimate) -> Correction {
  rate = target.frequency.rate
  Correction { start, offset: target.offset_at(start), slowest: rate, fastest: rate, target }
}

// Starts at `offset`, and spreads the distance to the target over the slew time.
pub fn Correction.slew(
  start: Tick,
  offset: i128,
  target: Estimate,
  settings: Settings,
) -> Correction {
  proved require is_reachable(offset, start)
  proved require target.frequency.is_within(settings.max_correction_ppb)
  claim result.start == start and result.target == target
  claim result.offset_at(start) == offset
  claim result.is_within(settings.max_correction_ppb) and result.is_closing_in(settings)

  distance = (target.offset_at(start) - offset).abs()
  ticks = i128(settings.slew_seconds) * settings.ticks_per_second
  speed = (distance + ticks - 1) / ticks
  limit = i128(settings.max_correction_ppb)
  slowest = Int(max(target.frequency.rate - speed, -limit))
  fastest = Int(min(target.frequency.rate + speed, limit))
  Correction { start, offset, slowest, fastest, target }
}

// Before its start, a correction is just its target. That dates ticks from before the first
// contact.
pub fn Correction.offset_at(self, tick: Tick) -> i128 {
  claim is_reachable(result, tick)

  wanted = @target.offset_at(tick)
  if tick < @start { return wanted }
  elapsed = i128(tick - @start)
  wanted.clamp(@offset + elapsed * @slowest, @offset + elapsed * @fastest)
}

// How far the target is ahead of the clock, which is what's still to be corrected.
pub fn Correction.lag_at(self, tick: Tick) -> i128 { @target.offset_at(tick) - @offset_at(tick) }

// How far the clock may be from the reference.
pub fn Correction.margin_at(self, tick: Tick) -> i128 {
  @lag_at(tick).abs() + @target.margin_at(tick)
}

// The lag only shrinks, and is gone once there's been time for it.
pub proof fn lag_runs_out(correction: Correction, settings: Settings, a: Tick, b: Tick) {
  require correction.is_closing_in(settings) and correction.start <= a <= b

  spec before = correction.lag_at(a)
  spec after = correction.lag_at(b)
  spec spare_rate = settings.max_correction_ppb - correction.target.frequency.rate.abs()
  claim 0 <= after <= before or before <= after <= 0
  claim if b - a >= settings.slew_seconds * settings.ticks_per_second
      and (b - a) * spare_rate >= before.abs() {
    after == 0
  }

  // Each side closes at a steady speed, until it meets the target.
  lag = correction.target.offset_at(correction.start) - correction.offset
  up = correction.fastest - correction.target.frequency.rate
  down = correction.target.frequency.rate - correction.slowest
  prove before
    == max(lag - (a - correction.start) * up, 0) + min(lag + (a - correction.start) * down, 0)
  prove after
    == max(lag - (b - correction.start) * up, 0) + min(lag + (b - correction.start) * down, 0)
}
