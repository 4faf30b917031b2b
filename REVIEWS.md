# Reviews

## 2027-01-06, at 90ae135
Two bugs, both in measuring an oscillator that has changed. Neither needs a calibration.

In every case below, the settings are the defaults with 1,000 ticks a second. Tick 0 is truly at
1,800,000,000 s, and a tick lasts 999,980 ns, so the true frequency is -20,000. Hour h is tick
h × 3,600,000. Each message takes 10 ticks, and both of the reference's timestamps are the true time at
the tick where the request arrives, unless the case says otherwise.

### Bug 1: asking again after `:wild` keeps a changed oscillator from being measured for weeks
- **Input.** Exchanges are sent at hours 0 to 19, and then none for 30 days. From hour 740 a tick lasts
  1,000,000 ns, and an exchange is sent at that hour and each later one. Whenever one is `:wild`, the
  caller sends another 2,000 ticks after it. All are honest.
- **Right answer.** A frequency of 0 by hour 764. The change is more than `max_wander_ppb`, but README.md
  says that the clock recovers from one: "With hourly contact, a change is measured within a day, however
  long the silence before it." Without the second exchanges, the frequency moves at hour 746.
- **What it did.** It stayed at -20,000 until hour 1,529, which is 33 days. In that time 785 contacts went
  `:wild` and then `:relocked`, and 785 hourly readings missed the true time. At hour 788 the clock is
  72 ms off and reports 48 ms. If it goes offline after that contact, a day later it's 1.728 s off and
  reports 0.911 s. A silence of a week makes it 189 hours, and one of a day 32. It's the same if every
  contact has a second exchange, whose messages take 11 ticks.

### Bug 2: on a slow link, that change takes up to three days to measure
- **Input.** The same hours, with one exchange at each and no second one. Each message takes 150 ticks, and
  from hour 740 a tick lasts 1,000,060 ns.
- **Right answer.** About 60,000 by hour 764, by the same sentence, which sets no limit on round trips.
  The exchanges at hours 740 and 764 give that rate to within 4 ppm.
- **What it did.** After hour 764 it had -17,735, and it took 35 hours to come within 10 ppm. Every verdict
  was `:used`, so nothing warned of the 35 hourly readings that missed the true time. If it goes offline
  after hour 764, a day later it's 6.7 s off and reports 1.0 s. With messages of 300 ticks, it takes 68 hours.

### For the owner to decide
These follow the rules as they're written, but could hurt a user. The worst is first.
1. **One false exchange can leave a device without any time for a year.** A clock is given -20,000, and
   boots daily, with one exchange at tick 5,000 and a reading at hour 1. Boot 3's exchange is 365 days
   ahead, and is used. The honest ones of the next 365 boots are all `:wild`, so those boots are never
   set. A wild exchange is never confirmed by one from another boot, so only a second exchange in the
   same boot gets it out. Should honest boots be able to outvote a false one?
2. **A jump in the reference that hides in an outage spoils a good frequency.** Six exchanges, 64,000
   ticks apart from tick 0, measure -20,000. The reference is then set back 5 s, and six more are sent
   the same way from hour 24. All are used, and the frequency becomes -77,784. At hour 48 the clock is
   5.0 s from the reference, and reports 0.9 s. A calibration of -20,000 is lost in the same way.
3. **A calibration, even the right one, lets in a lie that makes an honest exchange wild.** Exchanges are
   sent at hours 0, 24 and 25, and the second is 18 s early, which is more than `max_drift_ppb` can
   explain. With no calibration they're used, wild and used, and hour 26 is 71 ms off. Given -20,000,
   they're used, used and wild, and it's 3.5 s off. NOTES.md reads rule 11 so as to allow that.
4. **A rough frequency can shut out the right calibration for life.** Take the five exchanges of the
   calibration ticket's case 2 (`rough` in tests/calibration.tests), which measure -51,249. After 99 more
   boots of four daily exchanges each, it's still that, at a cost of 2.7 s a day, and -20,000 is refused
   as `:already_measured`. A clock that was given -20,000 first also ends at -51,249 and refuses it, if the
   fifth exchange is 25 ms early.
5. **A wrong calibration can outlast exchanges that rule it out and are precise.** A clock is given 50,000.
   Exchanges are sent at tick 0, whose request takes 110 ticks, and at tick 64,000. Fourteen more are sent
   64,000 ticks apart from hour 24. All are used, but it keeps 50,000, and is 6.0 s off at hour 48, within
   its uncertainty. It takes four more to replace it. Without that one delay, it's under 1 ms off. This is
   NOTES.md's rule for exchanges that disagree, though here they do so by under 1 ppm.
6. **One bad tick stops the clock.** After six hourly exchanges, one at hour 6 has a `received_tick` that's
   2³² above its `sent_tick`. It's ignored as `:slow`, but `now` then refuses the real counter, which needs
   50 days to catch up. You've already ruled that ticks are trusted.
7. **A calibration that comes just after the first exchange doesn't date the ticks before it.** With that
   exchange at hour 24, tick 0 stays 1.728 s early, though nothing had converted it. NOTES.md asks about this.

### What else I tried, and found right
- 60,000 simulated runs of 200 contacts, from a second to a day apart, in bursts of 1 to 20. They had a
  right, a worst or no calibration, quick, slow and jammed networks, and silences of up to 30 days. In the
  24,000 that kept to the settings, no reading missed the true time and no exchange was wild. The rest had
  a jump, a lie or a changed oscillator, and led to the cases above.
- 4,000 random runs of exchanges, steps, forgetting and restarts, restored from a save after each call.
  The saves' checksums match those of the version before `calibrate`, also for times near and below 0.
- A million exchanges, boots or steps. Time grows in proportion, at about 6 µs an exchange, and saving and
  restoring take under a second. The saves are as small as README.md says.
- README.md's three samples compile, and the first prints what it shows.

Seen but not followed up: with `max_wander_ppb` at 0, a few honest runs never measured a frequency in 200
contacts. They had a 30-day silence or round trips of 2 µs. Their readings held the true time.
