// Turns the four timestamps of an exchange into a measurement of the reference's offset.

import ./settings { Settings }
import ./truth { Truth, drift_adds_up }
import ./units { Margin, Offset, Tick, nanoticks_per_tick }

// One request to the reference, and its reply. NTP calls these timestamps T1 to T4.
pub data Exchange {
  // The counter, just before the request left.
  sent_tick: Tick,
  // The reference's time when the request arrived.
  reference_received_ns: Int,
  // The reference's time when the reply left.
  reference_replied_ns: Int,
  // The counter, just after the reply arrived.
  received_tick: Tick,
}

// Half of the longest that the two messages can have been in transit, plus the reference's error.
pub spec fn Exchange.doubt(self, settings: Settings) -> Int {
  longest = (@received_tick + 1 - @sent_tick) * (1_000_000_000 + settings.max_drift_ppb)
  held = (@reference_replied_ns - @reference_received_ns) * settings.ticks_per_second
  (longest - held + 1) / 2 + settings.reference_error_ns * settings.ticks_per_second
}

// When the counter turned to `tick`, the reference was ahead of it by `offset`, give or take
// `margin`. The margin is about half the round trip, and holds however that was split.
// The reply had come `ticks_back` later.
pub data Sample { sent_tick: Tick, tick: Tick, ticks_back: Tick, offset: Offset, margin: Margin }

pub spec fn Sample.holds(self, truth: Truth) -> Bool {
  -@margin <= truth.offset_at(@tick) - @offset <= @margin
}

pub spec fn Sample.holds_at_both_ends(self, truth: Truth, settings: Settings) -> Bool {
  truth.offset_at(@sent_tick) <= @most_at_start(settings)
    and @least_at_end(settings) <= truth.offset_at(@end_tick())
}

pub spec fn Sample.is_honest(self, truth: Truth, settings: Settings) -> Bool {
  @holds(truth) and @holds_at_both_ends(truth, settings)
}

// Returns none if the timestamps contradict each other: the reply came before the request, on
// either side, or the reference held the request for longer than the whole exchange took.
pub fn Sample.of(exchange: Exchange, settings: Settings) -> Sample? {
  claim if result is some(sample) {
    sample.sent_tick == exchange.sent_tick
      and exchange.sent_tick <= sample.tick <= exchange.received_tick
      and sample.margin <= exchange.doubt(settings)
  }

  // The sample keeps what the timestamps say of each end, but for a nanotick of rounding.
  claim if result is some(sample) {
    per_ns = settings.ticks_per_second
    latest = (exchange.reference_received_ns + settings.reference_error_ns) * per_ns
    earliest = (exchange.reference_replied_ns - settings.reference_error_ns) * per_ns
    sample.end_tick() == exchange.received_tick + 1
      and 0 <= sample.sent_tick * 1_000_000_000 + sample.most_at_start(settings) - latest <= 1
      and sample.end_tick() * 1_000_000_000 + sample.least_at_end(settings) == earliest
  }

  if exchange.received_tick < exchange.sent_tick { return none }

  per_ns = i128(settings.ticks_per_second)
  asked = per_ns * exchange.reference_received_ns
  replied = per_ns * exchange.reference_replied_ns
  reference_error = per_ns * settings.reference_error_ns
  if asked - replied > 2 * reference_error { return none }

  // The reply may have come at the very end of its tick.
  ticks = i128(exchange.received_tick) + 1 - exchange.sent_tick
  ticks_out = ticks / 2
  ticks_back = ticks - ticks_out
  middle = exchange.sent_tick + ticks_out

  // Neither message arrived before it left, which bounds the reference's time at the middle tick.
  longest_tick = nanoticks_per_tick + settings.max_drift_ppb
  latest = asked + reference_error + ticks_out * longest_tick
  earliest = replied - reference_error - ticks_back * longest_tick
  if earliest > latest { return none }

  margin = (latest - earliest + 1) / 2
  Sample {
    sent_tick: exchange.sent_tick,
    tick: Int(middle),
    ticks_back: Int(ticks_back),
    offset: earliest + margin - middle * nanoticks_per_tick,
    margin,
  }
}

// The tick after the one in which the reply came.
pub fn Sample.end_tick(self) -> i128 { i128(@tick) + @ticks_back }

// The most that the offset can have been at `sent_tick`, and the least at `end_tick`. These are
// what the timestamps themselves say, without the drift that the margin allows for.
pub fn Sample.most_at_start(self, settings: Settings) -> i128 {
  @offset + @margin - i128(@tick - @sent_tick) * settings.max_drift_ppb
}

pub fn Sample.least_at_end(self, settings: Settings) -> i128 {
  @offset - @margin + i128(@ticks_back) * settings.max_drift_ppb
}

// Whether this comes from a later request. A second copy of a reply doesn't, though it arrives
// later.
pub fn Sample.is_after(self, other: Sample) -> Bool {
  @sent_tick > other.sent_tick and @tick > other.tick
}

pub spec fn are_in_turn(samples: [Sample]) -> Bool {
  every at in 1..samples.size { samples[at].is_after(samples[at - 1]) }
}

// An honest exchange always gives a sample, and that holds the true time.
pub proof fn honest_exchange_holds(exchange: Exchange, settings: Settings, truth: Truth) {
  require truth.keeps_to(settings) and truth.allows(exchange, settings)
  claim Sample.of(exchange, settings) is some(sample) and sample.is_honest(truth, settings)

  ticks = exchange.received_tick + 1 - exchange.sent_tick
  middle = exchange.sent_tick + ticks / 2
  drift_adds_up(truth, settings, exchange.sent_tick, middle)
  drift_adds_up(truth, settings, middle, exchange.received_tick + 1)
}
