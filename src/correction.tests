import ./helpers { line }

const gentle = Settings {
  ticks_per_second: 10,
  max_drift_ppb: 200,
  max_correction_ppb: 500,
  slew_seconds: 10,
}

fn slew_from_zero(target: Estimate) -> Correction { Correction.slew(0, 0, target, gentle) }

test "a small offset is spread evenly over the slew time, and isn't overshot" {
  side = each(-1, 1)
  correction = slew_from_zero(line(side * 3000))
  expect [0, 1, 50, 100, 1000].map(tick => correction.offset_at(tick) * side)
    == [0, 30, 1500, 3000, 3000]
}

test "the smallest offset is still corrected" { expect slew_from_zero(line(1)).lag_at(1) == 0 }

test "a large offset is corrected at the limit, of which the drift takes its share" {
  ahead = slew_from_zero(line(700_000, rate: 150))
  expect ahead.offset_at(100) == 50_000 and ahead.lag_at(1999) == 350 and ahead.lag_at(2000) == 0
  behind = slew_from_zero(line(-650_000, rate: 150))
  expect behind.offset_at(100) == -50_000 and behind.lag_at(1000) == 0
  expect behind.offset_at(1001) - behind.offset_at(1000) == 150
}

test "a new correction starts where an unfinished one had got to" {
  next = Correction.slew(50, slew_from_zero(line(3000)).offset_at(50), line(500), gentle)
  expect next.offset_at(50) == 1500 and next.offset_at(100) == 1000 and next.offset_at(150) == 500
}

test "the margin includes what's still to be corrected" {
  expect slew_from_zero(line(-3000)).margin_at(50) == 1500
}

test "a jump follows its target on both sides of its start" {
  correction = Correction.jump(10, line(100, rate: 2))
  expect correction.offset_at(0) == 100 and correction.offset_at(20) == 140
}
