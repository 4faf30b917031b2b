# Notes

## Rules that must always hold
1. A later tick never gets an earlier time, unless I accepted a step between the two. So no tick after a
   restart is earlier than the *floor*, which is where the last boot that was set ended: the time of its
   latest tick, or the time just after a step there. A restored clock only knows what was saved.
2. A tick that has been converted never converts to any other time or uncertainty. Only ticks up to a
   boot's *latest* are converted, which is the highest that I've passed in.
3. One wild sample alone never sets a boot, and changes neither the frequency estimate nor the time or
   uncertainty of a clock that's set.
   - It's wild if the estimate can't explain it, even after allowing for both round trips and for all that
     the oscillator may have drifted since.
   - Until a boot is set, it's wild if it has that boot begin before the last one that was set ended,
     allowing for the doubt in both. That end counts an offset that was still to be slewed away.
4. A false sample that's too subtle to be noticed can't take the frequency estimate anywhere that the other
   samples wouldn't. With it or without it, the estimate is unmeasured or among the rates that they show.
   It can still bring the first estimate one exchange sooner, or put it off.
5. Apart from steps, the drift correction and the slew together never exceed my limit.
6. While the oscillator and the reference keep to my settings, the true time of the whole tick is within the
   uncertainty that's reported. That's so while the frequency waits, and after an outage of any length.
7. Honest exchanges never move the frequency to a rate that they themselves rule out.
   - Two that the clock keeps, the newest included, *rule out* a rate if it's more than `max_wander_ppb` from
     every steady rate that fits both, given their round trips, a tick's length and `reference_error_ns`.
   - The kept ones *contradict each other* if no oscillator within `max_wander_ppb` could have given them
     all. Then this rule doesn't apply. A false one that doesn't contradict the rest counts as honest.
8. After a relock or a restart, a measured frequency is only replaced once the exchanges since then rule it
   out or are precise. So is a calibration, even of 0, unless I give another. After a restart, the
   uncertainty grows no faster than before, until then, a relock or a new calibration.
   - Exchanges are *precise* once two pairs that share none each give the rate to within `max_wander_ppb`.
   - If they contradict each other, they have to rule the frequency out whichever one is left out.
   - The one that relocked counts. For a calibration, all the kept ones do, even from before it was given.
9. A restored clock answers just as the saved one would have, and saves from earlier versions still restore.
   A save that's cut short, lengthened or changed in any one byte is refused.
10. A calibration never replaces a measured frequency.
11. However wrong a calibration is, honest exchanges aren't called wild because of it, unless a false one has
    misled the clock.

Rules 7 and 8 outrank README.md's promise that a change is measured in a day. They put that off if the kept
exchanges could still all be honest well into the day, or if a relock comes late in it.

## Other rules
**Verdicts**
- An exchange is `:impossible` if its timestamps contradict each other, and `:slow` if its round trip is too
  long to improve on what's known.
- One that doesn't come after the one in use is `:stale`, even if it's wild, and confirms nothing. But it's
  used if it isn't wild, overlaps that one by at least a tick, and leaves less doubt at the ticks after both.
- A wild exchange relocks if it's later than the last wild one and agrees with it, and none between them was
  used or contradicted that. The clock steers by the second, even if the first was more precise.
- The two can be in different boots, if neither the first one's boot nor any since was set. They then agree
  unless the second has its boot begin before the middle of the first, allowing for the doubt in both.

**The time**
- Once the clock is set, every exchange moves the latest tick up to its `received_tick`. A correction starts
  at the latest tick, so an exchange that's reported late changes nothing before it.
- `now` refuses a tick below the latest as `:counter_went_back`. One above it, or of a boot that hasn't
  begun, is `:not_reached` to `time_at` and `time_in_boot`. One of a boot that was never set is `:not_set`,
  and an answer that overflows is `:out_of_range`.
- Between exchanges and calibrations, the offset never grows or overshoots. It's gone after `slew_seconds`,
  or as long as it takes at `max_correction_ppb` less the size of the frequency.
- `accept_step` corrects even an offset that's out of range, and is a step even if there was none.
- Ticks from before a boot's first exchange are dated at the frequency that was kept or given, or else at
  nominal speed. If that puts tick 0 below the floor, it gets the floor, and the rest is slewed away from there.
- Forgetting takes in all earlier boots, whose ticks are then `:forgotten`. It never takes the floor, the
  frequency, the current boot's steps, the latest tick of the boot that it names, or any tick of that boot if
  it isn't set yet. Naming a boot that hasn't begun forgets nothing.
- `restart` only fails if the boot's number would overflow. A refused call changes nothing.

**The uncertainty**
- It's at most half the last accepted round trip, `reference_error_ns`, the offset that's left, one tick, 3 ns
  and an allowance for drift since that request.
- That allowance grows by `max_wander_ppb` plus the doubt in the measured frequency. Until there's a
  measurement it grows at the *worst rate*, which is `max_drift_ppb` plus the size of the frequency. A
  measurement narrows it even if the frequency has to stay.
- A calibration adds its distance from the frequency before it, up to the worst rate. An exchange has to be
  that much further off to be wild.

**The frequency**
- It never exceeds `max_drift_ppb`, and is never measured across boots.
- The first comes with the fifth exchange since the boot began or the clock relocked, if they're far enough
  apart to say more than `max_drift_ppb` does. Without a calibration, it doesn't wait to be precise.
- Where the exchanges disagree about it, and only ones that are close together or held up could settle that, it
  stays until better ones come. One measured across a long silence isn't traded for a rough one from after it.
- The kept exchanges show a *change* if, with the newest, there are six or more and they contradict each other
  whichever one is left out. Two pairs then disagree the most about the rate, and those up to the middle of the
  later pair are dropped. The verdict is `:used`, and the frequency and uncertainty are treated as after a
  relock, except that a doubt kept from an earlier boot doesn't widen (rule 8).
- With hourly contact and 20 ms round trips, a change of any size is measured in a day, whether or not I ask
  again after `:wild`. With contact every 1 to 10 minutes, one within the wander is followed in twelve hours.

**Calibration**
- It doesn't set the clock. On one that's set, it applies from the last exchange that steered it, and what that
  changes up to the latest tick becomes an offset to slew away. The same one again changes nothing.
- Only an exchange that gives a measurement replaces it, so it stays until a fifth even if two rule it out. One
  that's already ruled out is still taken, until the next.
- A rough measurement doesn't count as measured while a calibration is kept in its place.
