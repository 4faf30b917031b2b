// How a Handover is saved. This layout dates from when every handover came from a boot that was
// set, and every suspect from the current one. Saves have to keep their bytes, so it makes do in
// two ways:
// - With no last boot, `earliest_end` is none and the floor is a filler.
// - A suspect from an earlier boot is a sample that was over by tick 0, as no real one is.

part of handover

pub data SavedHandover {
  frequency: Frequency,
  source: Source,
  floor: Floor,
  earliest_end: i128?,
  suspect: Sample? = none,
}

pub SavedHandover is Bytes

const filler_floor: i128 = -(1 << 106)

pub Handover is StandIn {
  fn stand_in(self) -> SavedHandover {
    SavedHandover {
      frequency: @frequency,
      source: @source,
      floor: @last_boot?.floor else filler_floor,
      earliest_end: @last_boot?.earliest_end,
      suspect: @last_boot?.suspect?.to_saved(),
    }
  }

  fn from_stand_in(take saved: SavedHandover) -> Handover? {
    suspect = saved.suspect.map(sample => Suspect.from_saved(sample))
    last_boot =
      saved.earliest_end.map(earliest_end => LastBoot { floor: saved.floor, earliest_end, suspect })
    Handover { frequency: saved.frequency, source: saved.source, last_boot }
  }
}

fn Suspect.to_saved(self) -> Sample {
  match self {
    :this_boot(sample) => sample
    :earlier_boot(earlier) => Sample {
      sent_tick: 0,
      tick: 0,
      ticks_back: 0,
      offset: earlier.time,
      margin: earlier.margin,
    }
  }
}

fn Suspect.from_saved(sample: Sample) -> Suspect {
  if sample.end_tick() > 0 { return :this_boot(sample) }
  :earlier_boot(SampleTime { time: sample.offset, margin: sample.margin })
}
