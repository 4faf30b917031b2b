const estimate = Estimate {
  anchor: Sample { sent_tick: 99, tick: 100, ticks_back: 1, offset: 5000, margin: 40 },
  frequency: Frequency { rate: -3, margin: 2 },
}

test "the offset follows the frequency, and the margin widens on both sides of the anchor" {
  expect estimate.offset_at(110) == 4970 and estimate.margin_at(110) == 60
  expect estimate.offset_at(90) == 5030 and estimate.margin_at(90) == 60
}

test "a sample is explained as long as the two margins touch" {
  side = each(-1, 1)
  touching = Sample {
    sent_tick: 109,
    tick: 110,
    ticks_back: 1,
    offset: 4970 + side * 65,
    margin: 5,
  }

  expect estimate.explains(touching)
  expect not estimate.explains(Sample { ..touching, margin: 4 })
}
