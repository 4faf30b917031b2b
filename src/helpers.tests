import ./estimate { Estimate, Frequency }
import ./sample { Sample }
import ./units { Margin, Offset, Rate, Tick }

pub fn sample_at(tick: Tick, offset: Offset, margin: Margin = 0) -> Sample {
  Sample { sent_tick: tick, tick, ticks_back: 0, offset, margin }
}

// An estimate that has no doubts.
pub fn line(offset_at_zero: Offset, rate: Rate = 0) -> Estimate {
  Estimate { anchor: sample_at(0, offset_at_zero), frequency: Frequency { rate, margin: 0 } }
}
