import ./helpers { sample_at }
import ./units { Margin, Offset }

const crystal = Settings { ticks_per_second: 1000, max_wander_ppb: 400 }

// Samples that are 1000 ticks apart, on a line.
fn steady(count: Size, rate: Int, margin: Margin = 0) -> List<Sample> {
  List.filled_by(count, at => sample_at(at * 1000, at * 1000 * rate, margin))
}

fn baseline_of(samples: [Sample]) -> Baseline {
  var baseline = Baseline.new()
  for sample in samples { baseline.add(sample, crystal) }
  baseline
}

fn frequency_of(samples: [Sample]) -> Frequency? {
  measurement = try baseline_of(samples).measure(crystal)
  measurement.frequency_at(measurement.rate, crystal)
}

test "it takes four samples to measure the frequency" {
  expect frequency_of(steady(each(0..4), 70)) is none
  expect frequency_of(steady(4, 70, margin: 5000)) == Frequency { rate: 70, margin: 5 + 2 + 400 }
}

test "samples that are too close together for their round trips measure nothing" {
  expect frequency_of(steady(4, 70, margin: 200_000_000)) is none
}

test "where the two measurements differ, the third decides, and any rate's margin covers both" {
  var samples = steady(4, 70)
  samples[3].offset += 2000 * 20
  expect frequency_of(samples) == Frequency { rate: 70, margin: 20 + 2 + 400 }
  measurement = baseline_of(samples).measure(crystal) else panic("no measurement")
  expect [0, 80, 200].map(rate => measurement.frequency_at(rate, crystal).margin - 2 - 400)
    == [90, 10, 130]
}

test "the frequency stays within the drift that the settings allow" {
  side = each(-1, 1)
  expect frequency_of(steady(4, side * 900_000))
    == Frequency { rate: side * 200_000, margin: 400_000 }
}

test "samples with short round trips are preferred to a longer baseline" {
  var samples = steady(8, 70, margin: 1000)
  for at in [0, 1] { samples[at] = sample_at(at * 1000, 90_000, margin: 100_000) }
  expect frequency_of(samples)?.rate == 70
}

test "no one sample moves a frequency that the rest agree with" (offset: Offset, margin: u32) {
  var samples = steady(8, 70, margin: 1000)
  at = each(0..8)
  samples[at] = sample_at(at * 1000, offset, margin)
  expect frequency_of(samples)?.rate == 70
}

test "no one sample stops the frequency short of what the rest show" (offset: Offset) {
  var samples = steady(each(4..=8), 70, margin: 1000)
  at = each(0..samples.size)
  samples[at] = sample_at(at * 1000, offset, margin: 1000)
  expect frequency_of(samples)?.rate == 70
}

test "with no precise third measurement, the other two give a frequency only if they agree" {
  var samples = [0, 1, 2, 3, 100_000, 200_000].map(tick => sample_at(tick, tick * 70, 100_000))
  expect frequency_of(samples)?.rate == 70
  at = each(4, 5)
  samples[at].offset += 200_000
  expect frequency_of(samples)?.rate is some(70..=72)
  samples[at].offset += 1_800_000
  expect frequency_of(samples) is none
}

test "old samples go once the rest are precise enough" {
  expect baseline_of(steady(100, 70)).samples == steady(100, 70)[84..]
}

test "until then, samples are thinned out evenly, and the slower of two goes first" {
  var samples = steady(1000, 70, margin: 1_000_000_000)
  samples[501].margin -= 1
  kept = baseline_of(samples).samples
  expect kept.size == capacity and kept[0] == samples[0] and kept.has(samples[501])
  for at in 1..kept.size { expect gap_before(kept, at) <= 130_000 }
}

test "the baseline grows until it can measure a drift that's smaller than the wander" {
  precise = Settings { ..crystal, max_drift_ppb: 100, max_wander_ppb: 10_000 }
  var baseline = Baseline.new()
  for sample in steady(200, 70, margin: 2_000_000) { baseline.add(sample, precise) }
  expect baseline.measure(precise)?.rate == 70
}
