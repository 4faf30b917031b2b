// Laws about several calls, which are in laws/. They're only here for their proofs, and users can't
// import them.
//
// This is what proves each rule in NOTES.md. README.md gives the conditions, and what's only
// tested. A name that begins with `call.` is a claim of DriftClock.record, spelled out in
// src/record_claims.stet.
//
// 1. Time never goes back.
//    driftclock.stet: never_runs_backward
//    laws/time.stet: now_never_goes_back, restarts_never_go_back
// 2. A past tick keeps its time.
//    driftclock.stet: the claims marked "Rule 2" on DriftClock, and those of forget_before_in_boot
// 3. One wild sample changes nothing.
//    laws/wild.stet: wild_exchange_leaves_no_trace, contradicted_exchange_leaves_no_trace
//    call.uses_no_wild_sample, call.does_not_steer_if_ignored, call.sets_a_boot_unless_too_early
// 4. A subtle false sample is outvoted.
//    laws/measuring.stet: one_false_exchange_is_outvoted, five_exchanges_give_the_frequency
// 5. The rate keeps to the limit.
//    driftclock.stet: keeps_to_the_limit
// 6. The true time is within the uncertainty.
//    laws/true_time.stet: truth_is_within_the_uncertainty, truth_survives_a_restart
// 7. Honest exchanges give no rate that they rule out.
//    laws/measuring.stet: honest_exchanges_give_no_rate_that_they_rule_out
// 8. A frequency stays until it's ruled out or the new one is precise.
//    call.holds_a_carried_rate, call.holds_a_calibration, call.holds_an_inherited_margin
//    laws/keeping.stet: relock_keeps_a_good_frequency, restart_keeps_a_good_frequency,
//    good_calibration_is_never_spoiled, calibration_lasts
// 9. A save restores the same clock, and a damaged one is refused.
//    driftclock.stet: the claim of DriftClock.save, a_changed_byte_is_refused
// 10. A calibration never replaces a measurement.
//    laws/keeping.stet: measurement_outranks_a_calibration
// 11. No calibration makes an honest exchange wild.
//    laws/true_time.stet: honest_exchanges_are_never_wild

part laws/runs, laws/time, laws/wild, laws/measuring, laws/true_time, laws/keeping

import ./driftclock { Boot, DriftClock, Exchange, Reading, Settings, Tick, Verdict }
import ./src/consensus { Consensus }
import ./src/estimate { Estimate, holds_at_any_tick }
import ./src/evidence { honest_samples_are_consistent, pair_allows, rules_out }
import ./src/sample { Sample, are_in_turn, honest_exchange_holds }
import ./src/tracker { contradicts, honest_samples_agree }
import ./src/truth { Truth, drift_adds_up }
import ./src/units { Floor, Margin, Rate }
