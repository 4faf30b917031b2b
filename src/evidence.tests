import ./helpers { sample_at }
import ./sample { Exchange }

const crystal = Settings { ticks_per_second: 1000, max_wander_ppb: 100 }

// They show a rate of 70, give or take 2.
const pair: List<Sample> = [sample_at(0, 0, margin: 1000), sample_at(1000, 70_000, margin: 1000)]

test "a rate is ruled out once it's more than the wander from all that fit, in either order" {
  samples = if each(false, true) { pair.reversed() } else { pair }
  expect [-33, -32, 172, 173].map(rate => rules_out(samples, rate, crystal))
    == [true, false, false, true]
}

test "the timestamps decide what's ruled out, however much drift the margins allow for" {
  // A tick is a millisecond. The reference holds each request for 100 ms, and may be 1 ms off.
  sloppy = Settings {
    ticks_per_second: 1000,
    max_drift_ppb: each(200_000, 50_000_000),
    max_correction_ppb: 80_000_000,
    reference_error_ns: 1_000_000,
  }

  samples = [0, 100_000].filter_map(
    sent_tick => Sample.of(
      Exchange {
        sent_tick,
        reference_received_ns: (sent_tick + 10) * 1_000_000,
        reference_replied_ns: (sent_tick + 110) * 1_000_000,
        received_tick: sent_tick + 120,
      },
      sloppy,
    )
  )

  // That's 23 ms lost in 100,121 ticks or gained in 99,879, and the wander.
  expect [-239_723, -239_722, 240_278, 240_279].map(rate => rules_out(samples, rate, sloppy))
    == [true, false, false, true]
}

test "samples contradict each other once their rates differ by more than the wander" {
  side = each(-1, 1)
  expect [104, 105].map(change => {
    is_consistent(pair + [sample_at(2000, 140_000 + side * change * 1000, margin: 1000)], crystal)
  }) == [true, false]
}

test "it takes two samples to show a change, which is put halfway through the steepest pair" {
  side = each(-1, 1)
  likely_rate = each(0, 70)
  steady = [0, 1000, 2000].map(tick => sample_at(tick, tick * 70, margin: 1000))
  changed =
    [3000, 4000].map(tick => sample_at(tick, tick * 70 + side * (tick - 2000) * 500, margin: 1000))
  expect find_change(steady, likely_rate, crystal) is none
  expect find_change(steady + changed[..1], likely_rate, crystal) is none
  expect find_change(steady + changed, likely_rate, crystal) == 3000
}
