import ./units { RateLimit }

// What the clock may assume about its oscillator and its reference, and how hard it may steer.
// The defaults suit a cheap crystal. Rates are in parts per billion, so 1 ppm is 1_000.
pub data Settings {
  // The counter's nominal speed.
  ticks_per_second: Int where 1 <= it <= 1_000_000_000_000,
  // How far a tick's real length may be from its nominal one.
  max_drift_ppb: RateLimit = 200_000,
  // How much that length may differ from one time to another, as with temperature.
  max_wander_ppb: RateLimit = 10_000,
  // How far the reference's timestamps may be off, as when they're rounded to milliseconds.
  reference_error_ns: Int where it >= 0 = 0,
  // The most that the corrected clock may run faster or slower than the counter. Cancelling drift
  // comes out of this, and what's left works off the offset.
  max_correction_ppb: RateLimit = 500_000,
  // How long a correction to the offset is spread over, if that limit doesn't make it longer.
  slew_seconds: Int where it >= 1 = 30,
} where max_drift_ppb < max_correction_ppb, "needs room to correct more than the drift"
