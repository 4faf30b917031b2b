// A plain model of which rates some exchanges rule out. It shares nothing with the clock.

import driftclock { Exchange, Settings }

// Whether all the rates within the wander of this one make more time pass between the first's reply
// and the second's request than their timestamps allow. Either may be the earlier.
fn rules_out(first: Exchange, second: Exchange, rate: Int, settings: Settings) -> Bool {
  ticks = i128(second.sent_tick - first.received_tick - 1)
  most_ns =
    second.reference_received_ns - first.reference_replied_ns + 2 * settings.reference_error_ns
  [-1, 1].all(side => {
    tick_length = 1_000_000_000 + rate + side * settings.max_wander_ppb
    ticks * tick_length > i128(most_ns) * settings.ticks_per_second
  })
}

pub fn any_two_rule_out(exchanges: [Exchange], rate: Int, settings: Settings) -> Bool {
  exchanges.any(first => exchanges.any(second => rules_out(first, second, rate, settings)))
}
