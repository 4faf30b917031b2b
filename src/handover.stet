// What a boot that was set leaves for the next one that is. Before the first, it's just a place for
// a calibration.

import bytes { Bytes }
import ./estimate { Estimate, Frequency }
import ./sample { Sample }
import ./settings { Settings }
import ./timeline { Timeline }
import ./tracker { Source, Tracker, Verdict, judge_wild }
import ./units { Floor, Rate, nanoticks_per_tick }

// It holds none of that boot's samples, since no rate can be measured across an outage.
pub type Handover {
  pub readonly frequency: Frequency,
  pub readonly source: Source,
  pub readonly floor: Floor,
  // The earliest that the boot can truly have ended, in nanoticks, or none if no boot has been set.
  pub readonly earliest_end: i128?,
  // The last wild sample since that boot, which may be from before the current one.
  pub suspect: Sample? = none,
}

pub Handover is Bytes

// Boot after boot could add up to any floor. This one is already so far beyond an Int of
// nanoseconds that every time and offset is out of range until a step, so a higher one would make
// no difference.
const highest_floor: i128 = 1 << 106

// No estimate is below this floor, so it holds nothing back.
const lowest_floor: i128 = -(1 << 106)

pub fn Handover.blank(settings: Settings) -> Handover {
  Handover {
    frequency: Frequency.unknown(settings),
    source: :nominal,
    floor: lowest_floor,
    earliest_end: none,
  }
}

pub fn Handover.of(tracker: Tracker, timeline: Timeline) -> Handover {
  estimate = tracker.estimate
  last = timeline.latest
  Handover {
    frequency: estimate.frequency,
    source: tracker.source.carried(),
    floor: min(timeline.end(), highest_floor),
    earliest_end: last * nanoticks_per_tick + estimate.offset_at(last) - estimate.margin_at(last),
  }
}

pub fn Handover.calibrate(edit self, rate: Rate, settings: Settings) {
  @frequency = @frequency.moved_to(rate, settings)
  @source = :calibrated
}

// The outage may have been any length, so a sample can be too early but never too late. That goes
// for a suspect from an earlier boot too.
pub fn Handover.judge(self, sample: Sample, settings: Settings) -> Verdict {
  earliest_end = @earliest_end else return :used
  estimate = Estimate { anchor: sample, frequency: @frequency }
  latest_start = estimate.offset_at(0) + estimate.margin_at(0)
  if latest_start >= earliest_end { return :used }
  if @suspect is some(first) and first.is_from_earlier_boot() {
    return if latest_start >= first.offset - first.margin { :relocked } else { :wild }
  }

  judge_wild(sample, @suspect, settings)
}

pub fn Handover.tracker_from(self, first: Sample) -> Tracker {
  estimate = Estimate { anchor: first, frequency: @frequency }
  Tracker.resume(estimate, @source, is_inherited: @earliest_end is not none)
}
