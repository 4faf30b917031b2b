// Laws about several calls. This file is only here for its proofs, and users can't import it.

import ./driftclock { DriftClock, Exchange, Settings, Tick }
import ./src/truth { Truth }

// Every call that changes a clock.
pub type Call = record(Exchange) | now(Tick) | accept_step | forget_before(Tick)

fn make(edit clock: DriftClock, call: Call) {
  match call {
    :record(exchange) => _ = clock.record(exchange)
    :now(tick) => _ = clock.now(tick) catch _ { return }
    :accept_step => clock.accept_step() catch _ {}
    :forget_before(tick) => clock.forget_before(tick)
  }
}

// A new clock, after some calls.
fn run(settings: Settings, calls: [Call]) -> DriftClock {
  claim result.settings == settings
  claim every truth: Truth {
    if truth.keeps_to(settings) and are_honest(calls, settings, truth) { result.holds(truth) }
  }

  var clock = DriftClock.new(settings)
  for call in calls {
    invariant clock.settings == settings
    invariant every truth: Truth {
      if truth.keeps_to(settings) and are_honest(calls, settings, truth) { clock.holds(truth) }
    }

    make(edit clock, call)
  }

  clock
}

spec fn are_honest(calls: [Call], settings: Settings, truth: Truth) -> Bool {
  every call in calls {
    if call is :record(exchange) { truth.allows(exchange, settings) }
  }
}

// While the oscillator and the reference keep to the settings, every reading holds the true time.
pub proof fn truth_is_within_the_uncertainty(
  settings: Settings,
  calls: [Call],
  tick: Tick,
  truth: Truth,
) {
  require truth.keeps_to(settings) and are_honest(calls, settings, truth)
  claim if run(settings, calls).time_at(tick) returns reading {
    reading.holds(tick, settings, truth)
  }

  driftclock.reading_holds(run(settings, calls), tick, truth)
}

// Whatever is recorded between two readings of the time, and whichever ticks they're given, the
// second isn't earlier than the first. The first has to come after any step that was accepted.
pub fn now_never_goes_back(edit clock: DriftClock, first: Tick, calls: [Call], last: Tick) -> Bool {
  proved require not clock.has_step_between(first, last)
  proved require every call in calls { call is :record(_) | :now(_) }
  claim if succeeds { result }

  earlier = clock.now(first)
  for call in calls {
    invariant clock.time_at(first) returns reading and reading == earlier
    invariant not clock.has_step_between(first, last)

    make(edit clock, call)
  }

  later = clock.now(last)
  proof driftclock.never_runs_backward(clock, first, last)
  earlier.time_ns <= later.time_ns
}
