// Checks the rules from outside, against a plain record of every reading, with a reference that may
// say anything.

import driftclock { DriftClock, Exchange, Reading, Settings, Tick }

type Call =
  | now(u8)
  | record(Reply)
  // The reference's time jumps by this many milliseconds.
  | jump(i16)
  | accept_step
  // In steps of 24 ppb, which reaches nearly all the drift.
  | calibrate(i16)
  | forget(u8)

// The exchange began `age` ticks ago, and the reference was off by `error_us`.
data Reply { age: u8, round_trip: u8, error_us: i32 }

const billion = 1_000_000_000

// A tick is exactly a second, so the limit is exactly this many nanoseconds for each tick.
const limit = 900_000
const seconds = Settings { ticks_per_second: 1, max_drift_ppb: 800_000, max_correction_ppb: limit }

test "whatever the reference says, the past stays put and the rate stays within its limit" (
  calls: List<Call>,
) {
  var clock = DriftClock.new(seconds), tick = 300, reference_ns = 0
  var readings = Map<Tick, Reading>(), steps = List<Tick>(), earliest = 0
  _ = clock.record(exchange(0, 0, 0))
  _ = clock.now(tick)
  for call in calls {
    match call {
      :now(ticks) => tick += ticks
      :record(reply) => {
        sent = tick - reply.age
        received = min(sent + reply.round_trip, tick)
        frequency = clock.frequency_ppb()
        verdict = clock.record(exchange(sent, received, reference_ns + reply.error_us * 1000))
        expect verdict is :used or clock.frequency_ppb() == frequency
      }
      :jump(ms) => reference_ns += ms * 1_000_000
      :accept_step => {
        clock.accept_step()
        steps.push(tick)
      }
      :calibrate(n) => clock.calibrate(Int(n) * 24) catch :already_measured {}
      :forget(age) => {
        clock.forget_before(tick - age)
        earliest = max(earliest, tick - age)
      }
    }

    _ = clock.now(tick)
    for past in earliest..=tick {
      reading = clock.time_at(past)
      if readings.get(past) is some(known) {
        expect reading == known
        continue
      }

      readings[past] = reading
      if readings.get(past - 1) is some(before) and not steps.has(past - 1) {
        expect (reading.time_ns - before.time_ns - billion).abs() <= limit
      }
    }
  }
}

fn exchange(sent_tick: Tick, received_tick: Tick, error_ns: Int) -> Exchange {
  time = (sent_tick + received_tick + 1) * billion / 2 + error_ns
  Exchange { sent_tick, reference_received_ns: time, reference_replied_ns: time, received_tick }
}

test "no settings or timestamps make it panic, or run backward" (
  settings: Settings,
  exchanges: List<Exchange>,
  last_tick: Tick,
) {
  var clock = DriftClock.new(settings), time = Int.min_value()
  for each_one in exchanges.sorted_by(one => one.sent_tick) {
    _ = clock.record(each_one)
    _ = clock.offset_ns() catch :not_set | :out_of_range { 0 }
    reading = clock.now(each_one.received_tick) catch _ { continue }
    expect reading.time_ns >= time
    time = reading.time_ns
  }

  expect (clock.now(last_tick).time_ns catch _ { time }) >= time
}
