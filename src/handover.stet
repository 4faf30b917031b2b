// All that a clock has to go on while it isn't set, and how it judges the exchanges that could set
// it.

part saved_handover

import bytes { Bytes }
import ./estimate { Estimate, Frequency }
import ./sample { Sample }
import ./settings { Settings }
import ./timeline { Timeline }
import ./tracker { Source, Tracker, Verdict, apply_calibration, confirms }
import ./units { Floor, Margin, Offset, Rate, Tick, nanoticks_per_tick }

// It holds no samples to measure from, since no rate can be measured across an outage.
pub type Handover {
  pub readonly frequency: Frequency,
  pub readonly source: Source,
  // The last boot that was set, if there has been one.
  pub readonly last_boot: LastBoot?,
}
  // Every exchange lasts at least to the end of tick 0. A save relies on that.
  claim if @last_boot?.suspect is some(:this_boot(sample)) { sample.end_tick() > 0 }

pub data LastBoot {
  floor: Floor,
  // The earliest that it can truly have ended, in nanoticks.
  earliest_end: i128,
  // The last sample that was wild for being earlier than that.
  suspect: Suspect? = none,
}

pub type Suspect = this_boot(Sample) | earlier_boot(SampleTime)

// The reference's time at a sample, give or take `margin`, in nanoticks. That's all a sample can
// say once the counter has started again.
pub data SampleTime { time: Offset, margin: Margin }

// Boot after boot could add up to any floor. This one is already so far beyond an Int of
// nanoseconds that every time and offset is out of range until a step, so a higher one would make
// no difference.
const highest_floor: i128 = 1 << 106

// What a new clock has.
pub fn Handover.new(settings: Settings) -> Handover {
  Handover { frequency: Frequency.unknown(settings), source: :nominal, last_boot: none }
}

// What a boot that was set leaves.
pub fn Handover.of(tracker: Tracker, timeline: Timeline) -> Handover {
  estimate = tracker.estimate
  last = timeline.latest
  last_boot = LastBoot {
    floor: min(timeline.end(), highest_floor),
    earliest_end: last * nanoticks_per_tick + estimate.offset_at(last) - estimate.margin_at(last),
  }

  Handover { frequency: estimate.frequency, source: tracker.source.carried(), last_boot }
}

pub fn Handover.calibrate(edit self, rate: Rate, settings: Settings) {
  apply_calibration(edit @frequency, edit @source, rate, settings)
}

// Passes on to the next boot, from one that was never set.
pub fn Handover.restart(edit self) {
  if edit @last_boot is some(last) { last.suspect = last.suspect?.after_restart() }
}

// It's none if its time is too large, which takes a forged save.
pub fn Suspect.after_restart(self) -> Suspect? {
  :this_boot(sample) = self else return self
  time = try Offset.of(sample.tick * nanoticks_per_tick + sample.offset)
  :earlier_boot(SampleTime { time, margin: sample.margin })
}

// The outage may have been any length, so a sample can be too early but never too late. That goes
// for a suspect from an earlier boot too.
pub fn Handover.judge(self, sample: Sample, settings: Settings) -> Verdict {
  last = @last_boot else return :used
  estimate = Estimate { anchor: sample, frequency: @frequency }
  latest_start = estimate.offset_at(0) + estimate.margin_at(0)
  if latest_start >= last.earliest_end { return :used }

  suspect = last.suspect else return :wild
  is_confirmed = match suspect {
    :this_boot(first) => confirms(sample, first, settings)
    :earlier_boot(first) => latest_start >= first.time - first.margin
  }

  if is_confirmed { :relocked } else { :wild }
}

pub fn Handover.remember(edit self, wild: Sample) {
  proved require wild.end_tick() > 0

  if edit @last_boot is some(last) { last.suspect = :this_boot(wild) }
}

pub fn Handover.start_tracker(self, first: Sample) -> Tracker {
  estimate = Estimate { anchor: first, frequency: @frequency }
  Tracker.new(estimate, @source, is_inherited: @last_boot is not none)
}

pub fn Handover.start_timeline(
  self,
  latest: Tick,
  target: Estimate,
  settings: Settings,
) -> Timeline {
  proved require target.frequency.is_within(settings.max_correction_ppb)

  last = @last_boot else return Timeline.new(latest, target)
  Timeline.above(last.floor, latest, target, settings)
}
