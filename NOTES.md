# Notes

## Rules that must always hold
1. A later tick never gets an earlier time, unless I accepted a step between the two. That's so across
   a restart, too.
2. A tick that has been converted never converts to any other time.
3. One wild sample alone never sets a boot, and changes neither the frequency estimate nor the time of
   a clock that's set.
4. A false sample that's too subtle to be noticed can't take the frequency estimate anywhere that
   the other samples wouldn't.
5. Apart from steps, the clock never runs faster or slower than my limit allows.
6. While the oscillator and the reference keep to my settings, the true time is within the
   uncertainty that's reported. That's so while the frequency waits, and after an outage of any length.
7. Honest exchanges never move the frequency to a rate that they themselves rule out.
8. After a relock or a restart, a measured frequency is only replaced once it's ruled out, or the new
   one is precise. So is a calibration, even of 0, unless I give another. After a restart, the
   uncertainty grows no faster than before, until then, a relock or a new calibration.
9. A restored clock answers just as the saved one would have, and a damaged save is refused. Saves from
   earlier versions still restore.
10. A calibration, which is a starting frequency that I give, never replaces a measured frequency.
11. However wrong a calibration is, honest exchanges aren't called wild because of it.

How they're read:
- Past ticks (rule 2) are those up to the latest, which is the highest that the caller has passed in.
  A later tick isn't converted. Each boot has its own latest tick.
- A new clock owes nothing to an earlier one, and a restored one only knows what was saved (rules 1 and
  2). It dates other ticks afresh, and its first time may be earlier than the old one's last.
- Across a restart (rule 1), no tick is earlier than the floor. That's where the last boot that was set
  ended: the time of its latest tick, or the time just after a step that was accepted there.
- An exchange is wild (rule 3) if the clock's estimate can't explain it, even after allowing for both
  round trips and for all that the oscillator may have drifted since. A smaller lie falls under rule 4.
- Until a new boot is set, an exchange is wild if it puts the start of that boot before the end of the
  last one that was set, allowing for the doubt in both. That end is the estimate's, so it counts an
  offset that was still to be slewed away. No exchange is too late, since the outage may be any length.
- With a false exchange (rule 4), as in the same run without it, the frequency estimate is either
  unmeasured or among the rates that the other exchanges show. The two needn't be equal, since a false
  exchange that's believed counts as one of the samples. So it can bring the first estimate one
  exchange sooner, or put it off by making honest ones look wild or slow.
- The limit (rule 5) covers the drift correction and the slew together.
- Two exchanges rule out a rate (rule 7) if it's more than `max_wander_ppb` from every steady rate that
  fits them both, allowing for their round trips, the length of a tick and `reference_error_ns`. Any
  two count that the clock has used and still keeps, the newest included.
- The kept exchanges contradict each other if no oscillator that keeps within `max_wander_ppb` could
  have given them all. Then rule 7 doesn't apply, and a false one is outvoted. A false one that doesn't
  contradict the rest counts as honest, so it can make the frequency wait.
- Rule 8 applies after every restart and every relock. Only the exchanges since then count, starting with
  the one that relocked. They're precise once two pairs that share no exchange each give the rate to
  within `max_wander_ppb`. If they contradict each other, they have to rule the frequency out whichever
  one is left out. For a calibration, all the kept exchanges count, even those from before it was given.
- Rules 7 and 8 outrank README.md's promise that a changed oscillator is measured in a day. They put that
  off if the kept exchanges could still all be honest well into the day, or if a relock comes late in it.
- A new calibration can make the uncertainty grow faster after a restart (rule 8), since rule 6 needs
  it to. That never happens to a clock that has measured a frequency.
- Rule 11 is about a clock that no false exchange has misled. A calibration widens the clock's doubt, as
  a relock does, so a larger lie can be believed, and the next honest exchange may then look wild.
- A save is damaged (rule 9) if it's cut short, lengthened or changed in any one byte.

## Other rules
- The first frequency comes with the fifth exchange, if they're far enough apart to say more than
  `max_drift_ppb` does, though it may be rough. Without a calibration, it doesn't wait to be precise.
- A calibration is only replaced by an exchange that gives a measurement, so it stays until a fifth one
  even if two rule it out. One that's already ruled out when it's given is still taken, until the next.
- A rough measurement doesn't count as measured while a calibration is kept in its place, so that
  calibration can still be replaced.
- A calibration that's given to a clock that's set applies from the last exchange that steered it. What
  that changes up to the latest tick becomes an offset to slew away. The same one again changes nothing.
- A calibration adds its distance from the frequency before it to the rate at which the uncertainty
  grows, up to `max_drift_ppb` plus its own size. An exchange has to be that much further off to be wild.
- A measured rate that's ruled out isn't taken up, and the frequency stays as it was.
- A relock steers by the second of its two exchanges, even if the first was more precise.
- An exchange overlaps the one in use even if its reply came in the very tick when that one was sent. It
  improves on it if it leaves less doubt at the ticks after both. One that was sent first and is
  wild is called stale, and confirms nothing.
- The local ticks in an exchange are trusted. Even one that's ignored moves the latest tick up to its
  `received_tick`, once the clock is set.
- A correction starts at the latest tick, so an exchange that's reported late changes nothing before it.
- A boot's first exchange is believed at once, unless it's wild. Ticks from before it are dated at the
  frequency that was kept or given, or at the counter's nominal speed if there's none.
- Where that would put tick 0 below the floor, tick 0 gets the floor, and the difference is slewed away
  from tick 0 on. So part or all of it may be gone by the time of that exchange.
- In a boot that isn't set, a wild exchange relocks if it agrees with the last wild one, even from an
  earlier boot, provided that neither that boot nor any since was set. One that isn't wild is just used.
- Across boots, two exchanges agree unless the later one has its boot begin before the middle of the
  earlier one, allowing for the doubt in both. No frequency is measured across boots.
- A past tick keeps the uncertainty that it had then, even if the clock has since learned better.
- A lone wild exchange doesn't widen the uncertainty.
- The uncertainty covers the whole of a tick, and includes the offset that's still to be slewed away.
- The frequency estimate never exceeds `max_drift_ppb`, and isn't measured until the exchanges are far
  enough apart to say more than that setting does.
- Where the exchanges disagree about the frequency, and only ones that are close together or held up
  could settle it, the frequency stays as it was until better ones come.
- The kept exchanges show a change if, with the newest, there are six or more and they contradict each
  other whichever one is left out. Two pairs of them then disagree the most about the rate, and those up
  to the middle of the later pair are dropped. The verdict is still `:used`.
- The frequency then stays, and the uncertainty grows, as after a relock. But rule 8 comes first, so a
  doubt that's been kept from an earlier boot doesn't widen.
- After any relock, the uncertainty grows at the worst rate that the settings allow, until there's a new
  measurement. That narrows it even if the frequency has to stay. A first frequency has to wait for five
  exchanges from the relock on.
- `accept_step` counts as a step even if there was nothing to correct.
- Forgetting never takes the latest tick of the boot that it names, or any tick of that boot if it isn't
  set yet. It takes in all earlier boots, even those that were never set, but never the floor or the
  frequency. Naming a boot that hasn't begun forgets nothing.
- With its history forgotten, a save fits in 4,096 bytes, plus 16 for each step.
