import ./helpers { sample_at }
import ./units { Margin, Offset, Tick }

const crystal = Settings { ticks_per_second: 1000, max_wander_ppb: 100 }
const far = 1_000_000_000_000

// A sample of a reference that gains 70 parts per billion, and is `error` off that line.
fn honest(tick: Tick, error: Int = 0, margin: Margin = 1000) -> Sample {
  sample_at(tick, tick * 70 + error, margin)
}

fn started_by(first: Sample) -> Tracker {
  Tracker.new(trusting(first, crystal), :nominal, is_inherited: false)
}

// It has learned the rate, and its anchor is at tick 9000.
fn locked() -> Tracker {
  var tracker = started_by(honest(0))
  for n in 1..10 { _ = tracker.record(honest(n * 1000), crystal) }
  tracker
}

fn Tracker.verdicts(edit self, samples: [Sample]) -> List<Verdict> {
  var verdicts = List<Verdict>()
  for sample in samples { verdicts.push(@record(sample, crystal)) }
  verdicts
}

test "the fifth sample gives a frequency" {
  var tracker = started_by(honest(0))
  for n in 1..=4 {
    expect tracker.record(honest(n * 1000), crystal) == :used
    expect tracker.estimate.frequency.rate == if n == 4 { 70 } else { 0 }
  }
}

test "a slow sample is ignored, until the estimate has grown as vague as it is" {
  var tracker = locked()
  expect tracker.record(honest(10_000, error: 400_000, margin: 500_000), crystal) == :slow
  expect tracker == locked()
  expect tracker.record(honest(15_000, margin: 500_000), crystal) == :used
}

test "a sample from before the anchor is ignored" {
  var tracker = locked()
  expect tracker.record(honest(each(8000, 9000), error: each(0, far)), crystal) == :stale
  expect tracker == locked()
}

test "a wild sample leaves no trace" {
  var tracker = locked(), undisturbed = locked()
  error = each(110_000, -110_000, far)
  wild = honest(10_000, error)
  expect tracker.record(wild, crystal) == :wild
  expect tracker.estimate == undisturbed.estimate
  next = honest(11_000, margin: each(1000, 900_000))
  expect tracker.record(next, crystal) == undisturbed.record(next, crystal)

  // A slow sample that fits the wild one too leaves it to the next that's used.
  if next.margin > 1000 and error != far {
    expect tracker == Tracker { ..undisturbed, suspect: wild }
    expect tracker.verdicts([honest(12_000)]) == undisturbed.verdicts([honest(12_000)])
  }

  expect tracker == undisturbed
}

test "a wild sample isn't confirmed by its own copy, or by one that disagrees with it" {
  var tracker = locked()
  wild = honest(10_000, error: far)
  expect tracker.verdicts([wild, Sample { ..wild, tick: 10_005 }, honest(11_000, error: -far)])
    == [:wild, :wild, :wild]
  expect tracker.estimate == locked().estimate
}

test "a reference that jumps is followed, and the jump isn't taken for drift" {
  var tracker = locked()
  expect tracker.verdicts([honest(10_000, far), honest(11_000, far)]) == [:wild, :relocked]
  expect tracker.estimate.anchor == honest(11_000, far)
  expect tracker.estimate.frequency == Frequency { rate: 70, margin: 200_070 }
  for n in 12..30 {
    expect tracker.record(honest(n * 1000, far), crystal) == :used
    expect tracker.estimate.frequency.rate == 70
  }

  expect tracker.estimate.frequency.margin < 110
}

test "a wild first sample is outvoted" {
  var tracker = started_by(honest(0, far))
  expect tracker.verdicts(List.filled_by(6, n => honest((n + 1) * 1000)))
    == [:wild, :relocked, :used, :used, :used, :used]
  expect tracker.estimate.frequency.rate == 70
}

test "a false sample that slips in after a long silence is dropped, and the rate is kept" {
  var tracker = locked()
  expect tracker.verdicts([
    honest(1_000_000, error: 50_000_000),
    honest(1_001_000),
    honest(1_002_000),
  ]) == [:used, :wild, :relocked]
  expect tracker.estimate.frequency == Frequency { rate: 70, margin: 200_070 }
  expect tracker.baseline.samples.is_empty()
}

test "an oscillator that changes by more than its wander is measured again" {
  var tracker = locked()
  for n in 1..10 {
    _ = tracker.record(honest(9000 + n * 1000, error: n * 5_000_000), crystal)
  }

  expect tracker.estimate.frequency.rate == 5070
}

test "a jump relocks and empties the baseline, though the sample that confirms it is vague" {
  var tracker = locked()
  vague = honest(11_000, error: 1_000_000, margin: 750_000)
  expect tracker.verdicts([honest(10_000, error: 1_000_000), vague]) == [:wild, :relocked]
  expect tracker.baseline.samples.is_empty()
}

test "a jump relocks and empties the baseline, though its first sample is vague" {
  var tracker = locked()
  vague = honest(10_000, error: 1_000_000, margin: 850_000)
  expect tracker.verdicts([vague, honest(11_000, error: 1_000_000)]) == [:wild, :relocked]
  expect tracker.baseline.samples.is_empty()
}

test "a better sample that overlaps the anchor takes its place, unless it's wild" {
  var tracker = locked()
  slow = Sample { ..honest(20_000, margin: 500_000), sent_tick: 19_000 }
  quick = honest(19_500)
  expect tracker.verdicts([slow, honest(19_500, error: far), quick, quick, slow])
    == [:used, :stale, :used, :stale, :stale]
  expect tracker.estimate.anchor == quick and not tracker.baseline.samples.has(slow)
}

test "the baseline stays in order when the anchor has moved back past its end" {
  var tracker = locked()
  first = Sample { ..honest(20_000, margin: 900_000), sent_tick: 19_996 }
  second = Sample { ..honest(20_001, margin: 900_000), sent_tick: 19_997 }
  expect tracker.verdicts([first, second, honest(19_998), honest(21_000), honest(22_000)])
    == [:used, :used, :used, :used, :used]
  expect tracker.baseline.samples.last_items(2) == [first, honest(21_000)]
}
