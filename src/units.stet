// The units that the package counts in.
//
// Callers deal in ticks and nanoseconds. Inside, time is counted in nanoticks, which are billionths
// of a tick's nominal length. A nanosecond is `ticks_per_second` nanoticks, and a rate of one part
// per billion gains one nanotick on each tick. So the clock's arithmetic is exact, and no rounding
// error builds up however often it's corrected.

pub const nanoticks_per_tick: i128 = 1_000_000_000

// A value of the local counter, which never wraps, and only starts again with a new boot.
pub type Tick = Int where it >= 0

// How many times the counter had started again.
pub type Boot = Int where it >= 0

// A limit on a rate, in parts per billion. At a whole billion, a clock could stand still.
pub type RateLimit = Int where 0 <= it < 1_000_000_000

// How much faster than the counter something runs, in parts per billion.
pub type Rate = Int where -1_000_000_000 < it < 1_000_000_000

// How far a clock is ahead of the counter, in nanoticks. The range is wide enough for any Int of
// nanoseconds at any counter speed.
pub type Offset = i128 where -(1 << 105) <= it <= 1 << 105

// The time below which a boot can't start, in nanoticks. It's an offset too, since that's at
// tick 0.
pub type Floor = i128 where -(1 << 106) <= it <= 1 << 106

// How far an offset may be from the truth, in nanoticks.
pub type Margin = i128 where 0 <= it <= 1 << 105
