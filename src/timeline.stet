// The corrected clock's history in one boot. It only ever changes after the latest tick.

import ./correction { Correction }
import ./estimate { Estimate }
import ./settings { Settings }
import ./truth { Truth }
import ./units { Floor, RateLimit, Tick, nanoticks_per_tick }

pub type Timeline {
  // The lowest tick that hasn't been forgotten.
  pub readonly earliest: Tick = 0,
  // The highest tick that the counter is known to have reached.
  pub readonly latest: Tick,
  // The ticks after which the clock jumped, in order.
  pub readonly steps: List<Tick>,
  // In order of their starts. Each governs the ticks after its start, up to and including the next
  // one's start, and the first also governs all before it.
  corrections: List<Correction>,
} where corrections.size >= 1
  claim @earliest <= @latest
  claim @steps.is_sorted() and every step in @steps { step <= @latest }
  claim is_in_order(@corrections) and @corrections[@corrections.size - 1].start <= @latest
  claim are_joined(@corrections, @steps) and leads_into(@corrections[0], @earliest)

// Only the first can start where the next one does, since it alone would still govern a tick.
spec fn is_in_order(corrections: [Correction]) -> Bool {
  every j in 0..corrections.size {
    every i in 0..j {
      corrections[i].start < corrections[j].start
        or j == 1 and corrections[i].start == corrections[j].start
    }
  }
}

// Except at a step, each starts where the one before has got to.
spec fn are_joined(corrections: [Correction], steps: [Tick]) -> Bool {
  every at in 1..corrections.size {
    next = corrections[at]
    next.offset == corrections[at - 1].offset_at(next.start) or steps.has(next.start)
  }
}

// The ticks before the first correction are dated by its target, so if there are any, it starts
// there.
fn leads_into(first: Correction, earliest: Tick) -> Bool {
  first.start <= earliest or first.offset == first.target.offset_at(first.start)
}

// A timeline is saved as its bare fields, so that its claims can be tested in one pass. As they're
// written, they would take a time that's quadratic in the length of the history.
pub data Fields { earliest: Tick, latest: Tick, steps: List<Tick>, corrections: List<Correction> }

pub Timeline is StandIn {
  fn stand_in(self) -> Fields {
    Fields { earliest: @earliest, latest: @latest, steps: @steps, corrections: @corrections }
  }

  fn from_stand_in(take fields: Fields) -> Timeline? {
    if not fields.are_valid() { return none }
    Fields { earliest, latest, steps, corrections } = take fields
    Timeline { earliest, latest, steps, corrections }
  }
}

fn Fields.are_valid(self) -> Bool {
  claim result
    == (@corrections.size >= 1
      and @earliest <= @latest
      and @steps.is_sorted()
      and (every step in @steps { step <= @latest })
      and is_in_order(@corrections)
      and @corrections[@corrections.size - 1].start <= @latest
      and are_joined(@corrections, @steps)
      and leads_into(@corrections[0], @earliest))

  last = @corrections.last() else return false
  if max(@earliest, last.start) > @latest { return false }
  if not @steps.is_sorted() or @steps.any(step => step > @latest) { return false }
  for at in 1..@corrections.size {
    // Comparing each with the one before is enough to put them all in order.
    invariant is_in_order(@corrections[..at]) and are_joined(@corrections[..at], @steps)

    before = @corrections[at - 1]
    next = @corrections[at]
    if next.start < before.start or next.start == before.start and at > 1 { return false }
    if next.offset != before.offset_at(next.start) and not is_among(next.start, @steps) {
      return false
    }
  }

  leads_into(@corrections[0], @earliest)
}

fn is_among(tick: Tick, steps: [Tick]) -> Bool {
  proved require steps.is_sorted()
  claim result == steps.has(tick)

  steps.get(steps.partition_point(step => step < tick)) == tick
}

// Every tick that was settled before, and hasn't been forgotten, is under the same correction.
pub spec fn Timeline.keeps_past_of(self, before: Timeline) -> Bool {
  @latest >= before.latest and @earliest >= before.earliest and every tick: Tick {
    if @earliest <= tick <= before.latest { @correction_at(tick) == before.correction_at(tick) }
  }
}

// Since the corrections are joined, this means that no tick changes the offset by more than the
// limit, except at a step. `smooth_over_a_stretch` proves that.
pub spec fn Timeline.is_smooth(self, limit: Int) -> Bool {
  every correction in @corrections { correction.is_within(limit) }
}

pub spec fn Timeline.stays_smooth(self, before: Timeline) -> Bool {
  every limit: RateLimit {
    if before.is_smooth(limit) { @is_smooth(limit) }
  }
}

pub spec fn Timeline.offset_at(self, tick: Tick) -> i128 { @correction_at(tick).offset_at(tick) }

// A tick's time, in nanoticks.
pub spec fn Timeline.time_of(self, tick: Tick) -> Int { tick * 1_000_000_000 + @offset_at(tick) }

// It has no steps, and the first tick that it remembers is no earlier than the floor.
pub spec fn Timeline.stays_above(self, floor: Floor) -> Bool {
  @steps.is_empty() and @time_of(@earliest) >= floor
}

pub spec fn Timeline.holds_but_for(self, false_tick: Int, truth: Truth) -> Bool {
  every correction in @corrections { correction.target.holds_but_for(false_tick, truth) }
}

// Every correction that governs a tick after `since` heads for an estimate that's true.
pub spec fn Timeline.holds_after(self, since: Int, truth: Truth) -> Bool {
  every at, correction in @corrections {
    if at == @corrections.size - 1 or @corrections[at + 1].start > since {
      correction.target.holds(truth)
    }
  }
}

pub fn Timeline.new(tick: Tick, target: Estimate) -> Timeline {
  claim every limit: RateLimit {
    if target.frequency.is_within(limit) { result.is_smooth(limit) }
  }

  Timeline { latest: tick, steps: [], corrections: [Correction.jump(tick, target)] }
}

// The same, but if the target is below the floor at tick 0, the clock slews to it from there.
pub fn Timeline.above(floor: Floor, tick: Tick, target: Estimate, settings: Settings) -> Timeline {
  proved require target.frequency.is_within(settings.max_correction_ppb)
  claim result.time_of(0) == max(target.offset_at(0), floor)

  if target.offset_at(0) >= floor { return Timeline.new(tick, target) }
  Timeline { latest: tick, steps: [], corrections: [Correction.slew(0, floor, target, settings)] }
}

// The time that the clock has got to, which is after any step at the latest tick, in nanoticks.
pub fn Timeline.end(self) -> i128 { @latest * nanoticks_per_tick + @current().offset_at(@latest) }

pub fn Timeline.reach(edit self, tick: Tick) {
  claim identical(self, Timeline { ..old self, latest: max(old @latest, tick) })
  claim @stays_smooth(old self)

  @latest = max(@latest, tick)
}

// Heads for a new target, from the latest tick on.
pub fn Timeline.steer(edit self, target: Estimate, settings: Settings) {
  proved require target.frequency.is_within(settings.max_correction_ppb)
  claim @keeps_past_of(old self) and @steps == old @steps
  claim if (old self).is_smooth(settings.max_correction_ppb) {
    @is_smooth(settings.max_correction_ppb)
  }

  @begin(Correction.slew(@latest, @current().offset_at(@latest), target, settings))
}

// Jumps to the current target, just after the latest tick.
pub fn Timeline.step(edit self) {
  claim @keeps_past_of(old self) and @steps == old @steps + [@latest]
  claim @stays_smooth(old self)

  @steps.push(@latest)
  @begin(Correction.jump(@latest, @current().target))
}

// Replaces a correction that hasn't governed a tick yet. Otherwise those of late exchanges would
// pile up at the latest tick, where they can't be forgotten.
fn Timeline.begin(edit self, correction: Correction) {
  proved require correction.start == @latest
  proved require correction.offset == @current().offset_at(@latest) or @steps.has(@latest)

  if @corrections.size > 1 and @current().start == @latest {
    @corrections[@corrections.size - 1] = correction
  } else {
    @corrections.push(correction)
  }
}

// Frees the corrections that only govern ticks before `tick`. The latest tick is always kept.
pub fn Timeline.forget_before(edit self, tick: Tick) {
  claim @keeps_past_of(old self)
  claim @stays_smooth(old self)
  claim if @steps.is_empty() { @time_of(@earliest) >= (old self).time_of(old @earliest) }

  proof never_goes_back(self, @earliest, max(@earliest, min(tick, @latest)))
  @earliest = max(@earliest, min(tick, @latest))
  @corrections.remove_range(0, @position_of(@earliest))
}

// The correction that governs the ticks after the latest.
pub fn Timeline.current(self) -> Correction { @corrections[@corrections.size - 1] }

pub fn Timeline.correction_at(self, tick: Tick) -> Correction { @corrections[@position_of(tick)] }

fn Timeline.position_of(self, tick: Tick) -> Int {
  claim 0 <= result < @corrections.size
  claim result == 0 or @corrections[result].start < tick
  claim result == @corrections.size - 1 or tick <= @corrections[result + 1].start

  max(@corrections.partition_point(correction => correction.start < tick) - 1, 0)
}

// What holds for each tick holds for a stretch of them.
pub proof fn smooth_over_a_stretch(timeline: Timeline, limit: RateLimit, a: Tick, b: Tick) {
  require timeline.is_smooth(limit) and timeline.earliest <= a <= b <= timeline.latest
  require every step in timeline.steps { step < a or b <= step }
  claim -limit * (b - a) <= timeline.offset_at(b) - timeline.offset_at(a) <= limit * (b - a)
  decreases b - a

  if a < b { smooth_over_a_stretch(timeline, limit, a, b - 1) }
}

// No rate is enough to stop the clock.
pub proof fn never_goes_back(timeline: Timeline, a: Tick, b: Tick) {
  require timeline.earliest <= a <= b <= timeline.latest
  claim timeline.steps.any(step => a <= step < b) or timeline.time_of(a) <= timeline.time_of(b)

  if not timeline.steps.any(step => a <= step < b) {
    smooth_over_a_stretch(timeline, 999_999_999, a, b)
  }
}

pub proof fn ends_no_earlier(timeline: Timeline, tick: Tick) {
  require timeline.earliest <= tick <= timeline.latest
  claim timeline.steps.any(step => tick <= step) or timeline.time_of(tick) <= timeline.end()

  never_goes_back(timeline, tick, timeline.latest)
}
