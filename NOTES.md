# Notes

## Open questions about the spec
- **What makes a sample wild?** Here, an exchange is wild if the clock's estimate can't explain it,
  even after allowing for both round trips and for all that the oscillator may have drifted since.
  A smaller lie can't be told from the truth, so rule 4 limits what one can do.
- **How far must a run with a false exchange match the same run without it (rule 4)?** Here, the
  frequency estimate of each is either unmeasured or among the rates that the other exchanges show.
  The two needn't be equal, since a false exchange that's believed counts as one of the samples. So it
  can bring the first estimate one exchange sooner, or put it off by making honest ones look wild or
  slow.
- **Should the first frequency come early, or wait until it's precise?** Here it comes with the fifth
  exchange, if they're far enough apart to say more than `max_drift_ppb` does, and the same goes after
  a relock. So it can be rough until more exchanges come. In simulation it was up to 25 ppm off with
  exchanges a minute apart, even where it replaced a good one after a jump in the reference, and up to
  140 ppm off where messages were held up. A false exchange can move it about that far too. Waiting
  would leave a device with few contacts uncorrected for longer.
- **Should a relock steer by the better of its two exchanges?** Here it steers by the second, so one
  that was held up for 2 s can leave the clock 1 s off until the next contact, and the uncertainty
  says so. The first may be far more precise, but it was wild, and the second only confirms it to
  within that 1 s.
- **Should an exchange that's ignored still move the latest tick?** Here it does, since local ticks are
  trusted. So one `received_tick` that's far too high makes `now` refuse every real tick, and puts off
  every correction, until the counter gets there. If it didn't, `time_at` would refuse a recent tick
  after a slow exchange, and a bad tick that's given to `now` would still do the same harm.
- **Does a past tick have to keep its time across a restart of the program?** Here it doesn't, since a
  clock can't be saved. A new clock dates old ticks afresh, and its first time may be earlier than the
  old one's last. Saving would need a stored format, and a counter that survives the restart.
- **Does the limit on the correction rate include the drift correction?** Here it does, which is the
  stricter reading: it limits the whole difference between the corrected clock and the counter.
- **Which ticks are past?** Those up to the highest that the caller has passed in. A later tick isn't
  converted, since a correction could still change its time.

## Rules that must always hold
1. A later tick never gets an earlier time, unless I accepted a step between the two.
2. A tick that has been converted never converts to any other time.
3. One wild sample changes neither the frequency estimate nor the time of a clock that's set.
4. A false sample that's too subtle to be noticed can't take the frequency estimate anywhere that
   the other samples wouldn't.
5. Apart from steps, the clock never runs faster or slower than my limit allows.
6. While the oscillator and the reference keep to my settings, the true time is within the
   uncertainty that's reported.

## Other rules
- The local ticks in an exchange are trusted. Even one that's ignored moves the latest tick up to its
  `received_tick`, once the clock is set.
- A correction starts at the latest tick, so an exchange that's reported late changes nothing before it.
- The first exchange is believed at once. Ticks from before it are dated at the counter's nominal speed.
- A past tick keeps the uncertainty that it had then, even if the clock has since learned better.
- A lone wild exchange doesn't widen the uncertainty.
- The uncertainty covers the whole of a tick, and includes the offset that's still to be slewed away.
- The frequency estimate never exceeds `max_drift_ppb`, and isn't measured until the exchanges are far
  enough apart to say more than that setting does.
- Where the exchanges disagree about the frequency, and only ones that are close together or held up
  could settle it, the frequency stays as it was until better ones come.
- After a relock that contradicts the older exchanges or the frequency, the uncertainty grows at the
  worst rate that the settings allow, until the frequency has been measured again.
- `accept_step` counts as a step even if there was nothing to correct.
- `forget_before` never forgets the latest tick.
