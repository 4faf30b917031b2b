// Laws about several calls, which are in laws/. They're only here for their proofs, and users can't
// import them.

part laws/runs, laws/time, laws/wild, laws/measuring, laws/true_time, laws/keeping

import ./driftclock { Boot, DriftClock, Exchange, Reading, Settings, Tick, Verdict }
import ./src/consensus { Consensus }
import ./src/estimate { Estimate, holds_at_any_tick }
import ./src/evidence { honest_samples_are_consistent, pair_allows, rules_out }
import ./src/sample { Sample, are_in_turn, honest_exchange_holds }
import ./src/tracker { contradicts, honest_samples_agree }
import ./src/truth { Truth, drift_adds_up }
import ./src/units { Floor, Margin, Rate }
