// The time never goes back (rule 1), and heads for the estimate.

part of proved

// Whatever is recorded or forgotten between two readings of the time, and whichever ticks they're
// given, the second isn't earlier than the first. The first has to come after any step that was
// accepted.
pub fn now_never_goes_back(edit clock: DriftClock, first: Tick, calls: [Call], last: Tick) -> Bool {
  proved require not clock.has_step_between(first, last)
  proved require every call in calls { call is not :accept_step }
  claim if succeeds { result }

  earlier = clock.now(first)
  spec since = clock.exact_time(first)
  for call in calls {
    invariant clock.latest() >= first and not clock.has_step_between(first, last)
    invariant clock.latest() > last or clock.exact_time(clock.latest()) >= since

    spec latest = clock.latest()
    _ = make(edit clock, call)
    prove clock.remembers(latest) and not clock.has_step_between(first, last)
    proof {
      if clock.latest() <= last { driftclock.time_moves_on(clock, latest, clock.latest()) }
    }
  }

  spec latest = clock.latest()
  later = clock.now(last)
  proof driftclock.time_moves_on(clock, latest, last)
  earlier.time_ns <= later.time_ns
}

// Whatever is recorded or forgotten after a restart, and however many more there are, no tick is
// earlier than one from before it. The first has to come after any step that was accepted.
pub fn restarts_never_go_back(
  edit clock: DriftClock,
  first: Tick,
  events: [Event],
  last: Tick,
) -> Bool {
  proved require not clock.has_step_since(first)
  proved require every event in events { event is not :call(:accept_step) }
  claim if succeeds { result }

  earlier = clock.time_at(first)
  spec floor: Floor = earlier.time_ns * clock.settings.ticks_per_second
  proof driftclock.ends_no_earlier(clock, first)
  clock.restart()
  for event in events {
    invariant clock.settings == old clock.settings and clock.stays_above(floor)

    happen(edit clock, event)
  }

  later = clock.time_at(last)
  proof driftclock.tick_is_above(clock, last, floor)
  earlier.time_ns <= later.time_ns
}

// The clock heads for one line, which starts at its time plus its offset and runs at its frequency.
// A step lands on that line at once, and slewing is off it by just the offset that's left. Both
// sides are multiplied by the ticks in a second, and may differ by 2 ns of rounding.
pub fn heads_for_its_estimate(
  edit clock: DriftClock,
  from: Tick,
  is_stepping: Bool,
  to: Tick,
) -> Bool {
  proved require from < to and not clock.has_step_between(from, to)
  claim if succeeds { result }

  per_second = i128(clock.settings.ticks_per_second)
  start = i128(clock.now(from).time_ns) + clock.offset_ns()
  line = start * per_second + i128(to - from) * (1_000_000_000 + clock.frequency_ppb())
  spec aim = clock.estimate_at(to)
  prove 0 <= aim - line < 2 * per_second
  if is_stepping { clock.accept_step() }
  prove not clock.has_step_after(to)
  time = i128(clock.now(to).time_ns)
  left = if is_stepping { 0 } else { clock.offset_ns() }
  ((time + left) * per_second - line).abs() < 2 * per_second
}
