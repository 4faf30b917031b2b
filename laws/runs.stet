// Runs of calls, which the laws are stated over.

part of proved

// Every call that changes a clock within one boot.
pub type Call =
  | record(Exchange)
  | now(Tick)
  | accept_step
  | calibrate(Int)
  | forget_before(Tick)
  | forget_before_in_boot(Boot, Tick)

// A call, or the start of a new boot.
pub type Event = call(Call) | restart

fn make(edit clock: DriftClock, call: Call) -> Verdict? {
  claim every consensus: Consensus {
    every false_tick: Int {
      if consensus.is_sound(clock.settings)
          and (old clock).rests_on(consensus, false_tick)
          and (call.is_in(consensus, clock.settings)
            or call.sample(clock.settings)?.tick == false_tick) {
        clock.rests_on(consensus, false_tick)
          and (clock.frequency_ppb() == (old clock).frequency_ppb()
            or consensus.has_rate(clock.frequency_ppb())
            or call == :calibrate(clock.frequency_ppb()) and not (old clock).has_measured())
      }
    }
  }

  match call {
    :record(exchange) => return clock.record(exchange)
    :now(tick) => _ = clock.now(tick) catch _ { return none }
    :accept_step => clock.accept_step() catch _ {}
    :calibrate(frequency) => clock.calibrate(frequency) catch _ {}
    :forget_before(tick) => clock.forget_before(tick)
    :forget_before_in_boot(boot, tick) => clock.forget_before_in_boot(boot, tick)
  }

  none
}

fn happen(edit clock: DriftClock, event: Event) {
  match event {
    :call(call) => _ = make(edit clock, call)
    :restart => clock.restart()
  }
}

// A new clock, after some calls. Every moment of a run is the end of a shorter one.
fn run(settings: Settings, calls: [Call]) -> DriftClock {
  claim result.settings == settings
  claim is_not_misled(result, calls) and is_with_the_consensus(result, calls)
  claim keeps_only_samples_of(result, calls)

  var clock = DriftClock.new(settings)
  for call in calls {
    // A new clock starts this way, and every call keeps it so.
    invariant is_not_misled(clock, calls) and is_with_the_consensus(clock, calls)

    _ = make(edit clock, call)
  }

  clock
}

spec fn is_not_misled(clock: DriftClock, calls: [Call]) -> Bool {
  every truth: Truth {
    every false_tick: Int {
      if truth.keeps_to(clock.settings) and every call in calls {
        call.is_honest(clock.settings, truth) or call.sample(clock.settings)?.tick == false_tick
      } {
        clock.holds_but_for(false_tick, truth)
      }
    }
  }
}

spec fn is_with_the_consensus(clock: DriftClock, calls: [Call]) -> Bool {
  every consensus: Consensus {
    every false_tick: Int {
      if consensus.is_sound(clock.settings) and every call in calls {
        call.is_in(consensus, clock.settings) or call.sample(clock.settings)?.tick == false_tick
      } {
        clock.rests_on(consensus, false_tick)
          and (is_unmeasured(clock.frequency_ppb(), calls)
            or consensus.has_rate(clock.frequency_ppb()))
      }
    }
  }
}

// The rate is the nominal one, or one that the caller gave.
spec fn is_unmeasured(rate: Int, calls: [Call]) -> Bool {
  rate == 0 or any call in calls { call is :calibrate(given) and given == rate }
}

spec fn keeps_only_samples_of(clock: DriftClock, calls: [Call]) -> Bool {
  every kept in clock.samples() {
    any call in calls { call.sample(clock.settings) == kept }
  }
}

spec fn Call.sample(self, settings: Settings) -> Sample? {
  if self is :record(exchange) { Sample.of(exchange, settings) } else { none }
}

// A call that gives no sample can't be false, and is in any consensus.
spec fn Call.is_honest(self, settings: Settings, truth: Truth) -> Bool {
  @sample(settings) is none or self is :record(exchange) and truth.allows(exchange, settings)
}

spec fn Call.is_in(self, consensus: Consensus, settings: Settings) -> Bool {
  if @sample(settings) is some(sample) { consensus.samples.has(sample) } else { true }
}
