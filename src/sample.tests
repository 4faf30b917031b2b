// At a billion ticks a second, a tick is a nanosecond.
const ns: i128 = 1_000_000_000
const exact = Settings { ticks_per_second: 1_000_000_000, max_drift_ppb: 0 }

fn exchange(sent_tick: Tick, asked: Int, replied: Int, received_tick: Tick) -> Exchange {
  Exchange { sent_tick, reference_received_ns: asked, reference_replied_ns: replied, received_tick }
}

test "the offset is NTP's, and the margin is half the time in transit" {
  expect Sample.of(exchange(100, 5140, 5160, 199), exact)
    == Sample { sent_tick: 100, tick: 150, ticks_back: 50, offset: 5000 * ns, margin: 40 * ns }
}

test "the margin allows for drift during the exchange, and for the reference's own error" {
  settings = Settings {
    ..exact,
    max_drift_ppb: 100_000_000,
    max_correction_ppb: 200_000_000,
    reference_error_ns: 7,
  }

  expect Sample.of(exchange(100, 5140, 5160, 199), settings)?.margin == (40 + 5 + 7) * ns
}

test "an exchange within one tick is good to half a tick" {
  expect Sample.of(exchange(3, 10 * 1_000_000_000, 10 * 1_000_000_000, 3), Settings {
    ticks_per_second: 1,
    max_drift_ppb: 0,
  }) == Sample { sent_tick: 3, tick: 3, ticks_back: 1, offset: 6_500_000_000, margin: 500_000_000 }
}

test "timestamps that contradict each other give no sample" {
  expect Sample.of(exchange(100, 5000, 5000, 99), exact) is none
  expect Sample.of(exchange(100, 5000, 4999, 199), exact) is none
  expect Sample.of(exchange(100, 5000, 5101, 199), exact) is none
  expect Sample.of(exchange(100, 5000, 5100, 199), exact)?.margin == 0
}

test "the true offset is within the margin, however the round trip is split" (
  sent: u32,
  offset: i32,
  out: u16,
  held: u16,
  back: u16,
) {
  asked = Int(sent) + offset + out
  received = Int(sent) + out + held + back
  sample = Sample.of(exchange(sent, asked, asked + held, received), exact) else panic("no sample")
  expect (sample.offset - offset * ns).abs() <= sample.margin
}

test "a second copy of a reply isn't after the first" {
  first = Sample { sent_tick: 10, tick: 15, ticks_back: 5, offset: 0, margin: 5 }
  expect not Sample { ..first, tick: 20 }.is_after(first)
  expect not Sample { ..first, sent_tick: 11 }.is_after(first)
  expect Sample { ..first, sent_tick: 11, tick: 16 }.is_after(first)
}
