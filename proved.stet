// Laws about several calls. This file is only here for its proofs, and users can't import it.

import ./driftclock { DriftClock, Exchange, Tick }

pub type Call = record(Exchange) | now(Tick)

// Whatever is recorded between two readings of the time, and whichever ticks they're given, the
// second isn't earlier than the first. The first has to come after any step that was accepted.
pub fn now_never_goes_back(edit clock: DriftClock, first: Tick, calls: [Call], last: Tick) -> Bool {
  proved require not clock.has_step_between(first, last)
  claim if succeeds { result }

  earlier = clock.now(first)
  for call in calls {
    invariant clock.time_at(first) returns reading and reading == earlier
    invariant not clock.has_step_between(first, last)

    match call {
      :record(exchange) => _ = clock.record(exchange)
      :now(tick) => _ = clock.now(tick) catch _ { continue }
    }
  }

  later = clock.now(last)
  proof driftclock.never_runs_backward(clock, first, last)
  earlier.time_ns <= later.time_ns
}
