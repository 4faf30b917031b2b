# Reviews

## 2027-01-06, at 90ae135
Two bugs, both in measuring an oscillator that has changed. Neither needs a calibration.

In every case below, the settings are the defaults with 1,000 ticks a second. Tick 0 is truly at
1,800,000,000 s, and a tick lasts 999,980 ns, so the true frequency is -20,000. Hour h is tick
h × 3,600,000. Each message takes 10 ticks, and both of the reference's timestamps are the true time at
the tick where the request arrives, unless the case says otherwise.

### Bug 1: asking again after `:wild` keeps a changed oscillator from being measured for weeks
- **Input.** Exchanges are sent at hours 0 to 19, and then none for 30 days. From hour 740 a tick lasts
  1,000,000 ns, and an exchange is sent at that hour and each later one. Whenever one is `:wild`, the
  caller sends another 2,000 ticks after it. All are honest.
- **Right answer.** A frequency of 0 by hour 764. The change is more than `max_wander_ppb`, but README.md
  says that the clock recovers from one: "With hourly contact, a change is measured within a day, however
  long the silence before it." Without the second exchanges, the frequency moves at hour 746.
- **What it did.** It stayed at -20,000 until hour 1,529, which is 33 days. In that time 785 contacts went
  `:wild` and then `:relocked`, and 785 hourly readings missed the true time. At hour 788 the clock is
  72 ms off and reports 48 ms. If it goes offline after that contact, a day later it's 1.728 s off and
  reports 0.911 s. A silence of a week makes it 189 hours, and one of a day 32. It's the same if every
  contact has a second exchange, whose messages take 11 ticks.

### Bug 2: on a slow link, that change takes up to three days to measure
- **Input.** The same hours, with one exchange at each and no second one. Each message takes 150 ticks, and
  from hour 740 a tick lasts 1,000,060 ns.
- **Right answer.** About 60,000 by hour 764, by the same sentence, which sets no limit on round trips.
  The exchanges at hours 740 and 764 give that rate to within 4 ppm.
- **What it did.** After hour 764 it had -17,735, and it took 35 hours to come within 10 ppm. Every verdict
  was `:used`, so nothing warned of the 35 hourly readings that missed the true time. If it goes offline
  after hour 764, a day later it's 6.7 s off and reports 1.0 s. With messages of 300 ticks, it takes 68 hours.

### For the owner to decide
These follow the rules as they're written, but could hurt a user. The worst is first.
1. **One false exchange can leave a device without any time for a year.** A clock is given -20,000, and
   boots daily, with one exchange at tick 5,000 and a reading at hour 1. Boot 3's exchange is 365 days
   ahead, and is used. The honest ones of the next 365 boots are all `:wild`, so those boots are never
   set. A wild exchange is never confirmed by one from another boot, so only a second exchange in the
   same boot gets it out. Should honest boots be able to outvote a false one?
2. **A jump in the reference that hides in an outage spoils a good frequency.** Six exchanges, 64,000
   ticks apart from tick 0, measure -20,000. The reference is then set back 5 s, and six more are sent
   the same way from hour 24. All are used, and the frequency becomes -77,784. At hour 48 the clock is
   5.0 s from the reference, and reports 0.9 s. A calibration of -20,000 is lost in the same way.
3. **A calibration, even the right one, lets in a lie that makes an honest exchange wild.** Exchanges are
   sent at hours 0, 24 and 25, and the second is 18 s early, which is more than `max_drift_ppb` can
   explain. With no calibration they're used, wild and used, and hour 26 is 71 ms off. Given -20,000,
   they're used, used and wild, and it's 3.5 s off. NOTES.md reads rule 11 so as to allow that.
4. **A rough frequency can shut out the right calibration for life.** Take the five exchanges of the
   calibration ticket's case 2 (`rough` in tests/calibration.tests), which measure -51,249. After 99 more
   boots of four daily exchanges each, it's still that, at a cost of 2.7 s a day, and -20,000 is refused
   as `:already_measured`. A clock that was given -20,000 first also ends at -51,249 and refuses it, if the
   fifth exchange is 25 ms early.
5. **A wrong calibration can outlast exchanges that rule it out and are precise.** A clock is given 50,000.
   Exchanges are sent at tick 0, whose request takes 110 ticks, and at tick 64,000. Fourteen more are sent
   64,000 ticks apart from hour 24. All are used, but it keeps 50,000, and is 6.0 s off at hour 48, within
   its uncertainty. It takes four more to replace it. Without that one delay, it's under 1 ms off. This is
   NOTES.md's rule for exchanges that disagree, though here they do so by under 1 ppm.
6. **One bad tick stops the clock.** After six hourly exchanges, one at hour 6 has a `received_tick` that's
   2³² above its `sent_tick`. It's ignored as `:slow`, but `now` then refuses the real counter, which needs
   50 days to catch up. You've already ruled that ticks are trusted.
7. **A calibration that comes just after the first exchange doesn't date the ticks before it.** With that
   exchange at hour 24, tick 0 stays 1.728 s early, though nothing had converted it. NOTES.md asks about this.

### What else I tried, and found right
- 60,000 simulated runs of 200 contacts, from a second to a day apart, in bursts of 1 to 20. They had a
  right, a worst or no calibration, quick, slow and jammed networks, and silences of up to 30 days. In the
  24,000 that kept to the settings, no reading missed the true time and no exchange was wild. The rest had
  a jump, a lie or a changed oscillator, and led to the cases above.
- 4,000 random runs of exchanges, steps, forgetting and restarts, restored from a save after each call.
  The saves' checksums match those of the version before `calibrate`, also for times near and below 0.
- A million exchanges, boots or steps. Time grows in proportion, at about 6 µs an exchange, and saving and
  restoring take under a second. The saves are as small as README.md says.
- README.md's three samples compile, and the first prints what it shows.

Seen but not followed up: with `max_wander_ppb` at 0, a few honest runs never measured a frequency in 200
contacts. They had a 30-day silence or round trips of 2 µs. Their readings held the true time.

## 2027-01-06, again, at 313d201
Four more bugs, numbered on from those above. I looked where that review didn't: at jumps that do relock,
a reference that takes time to reply, and settings other than the defaults. The cases have the same terms.

### Bug 3: a jump that relocks can still spoil a good frequency
- **Input.** An exchange is sent at each hour from 0. The reference is 1 s ahead at hours 20 to 22, and
  right before and after. Whenever one is `:wild`, the caller sends another 2,000 ticks after it. So hours
  20 and 23 each go `:wild` and then `:relocked`.
- **Right answer.** -20,000 from hour 4 on, as it is if the reference is 2 s ahead instead. The relock at
  hour 23 contradicts the exchanges of hours 20 to 22, so by NOTES.md's rule 8 only those since then count,
  and they all fit -20,000.
- **What it did.** Hour 25 is `:used`, and the frequency becomes -112,592. If the clock goes offline then, a
  day later it's 8.0 s off and reports 1.04 s. Otherwise it calls the honest exchange at hour 26 wild, and
  keeps that frequency until hour 30.
- **One jump does it to a calibration.** A new clock is given -20,000 and has the same caller, with the
  reference 1 s ahead from hour 4, which relocks. After hour 6 it has 72,575, and a day later it's 8.0 s
  from the reference and reports 4.2 s. Jumps of about 0.83 to 1.6 s do that, or 20 to 38 s with daily contact.
- **So does one jump soon after a held-up exchange.** Exchanges are sent at hours 0 to 5, and six more 64,000
  ticks apart from hour 29. The first of those has a request of 1,500 ticks. From the third on, the
  reference is 1.4 s ahead, and the fourth relocks. The frequency ends at -6,137, and at hour 53 the clock
  is 1.19 s from the reference and reports 0.93 s. Without that one delay, it keeps -20,000.

### Bug 4: the better of two overlapping exchanges is lost if the reference was slow to answer it
- **Input.** Exchanges are sent at hours 0, 24 and so on to 120. A is sent at hour 144. Its messages take 10
  ticks each, but the reference holds it for 3,000, as its two timestamps show. B is sent 1,000 ticks after
  A, and its request takes 1,500. They're recorded as their replies come, B and then A.
- **Right answer.** At hour 145, under 1 ms off with an uncertainty of 48 ms, as with A alone, or A and then
  B. SPEC.md favors short round trips, and README.md says: "Exchanges that overlap leave the clock as sure
  as the best of them would, whether you record them in the order that they were sent or received."
- **What it did.** B is `:used` and A is `:stale`. At hour 145 the clock is 744 ms off, and reports 793 ms.
  README.md's table of verdicts does describe that `:stale`, so the table and the promise disagree.

### Bug 5: with a coarse reference, the first frequency is far rougher than README.md says
- **Input.** `reference_error_ns` is 1,000,000,000, and the reference rounds its timestamps down to whole
  seconds, as an HTTP Date does. An exchange is sent 100 ticks after each of hours 0 to 6.
- **Right answer.** A first frequency within 3 ppm of -20,000. README.md's limit is "the longest round trip
  divided by twice the time between exchanges", and it makes no exception for this setting. No clock could
  be sure of that from these timestamps, so the promise may be what's wrong.
- **What it did.** Its first frequency, at hour 6, is -69,444. A day later it's 4.95 s off, within its
  uncertainty. If it goes offline one exchange sooner, it's 0.98 s off.

### Bug 6: with `max_wander_ppb` at 0, honest exchanges give a rate that they rule out
- **Input.** There are 1,000,000 ticks a second, and each lasts a steady 999.9799995 ns, so the true
  frequency is -20,000.5. Five exchanges are sent 604,800,000,000 ticks (a week) apart from tick 0. Each
  message takes 100 ticks, except the first request (1,500,000) and the third reply (1,000,000).
- **Right answer.** By rule 7, no move to a rate that the three quick ones rule out, and they give it to
  within 0.2 ppb. The clock does wait if a tick lasts 999.98 ns, or if `max_wander_ppb` is 1.
- **What it did.** It moved to -20,827. That does little harm, but README.md calls the rule proved, and the
  oscillators in src/truth.stet only drift by whole ppb.

### For the owner to decide
These follow the rules as they're written, but could hurt a user. The worst is first.
1. **A reading just after `accept_step` can be the old time, with a small uncertainty.** An exchange at tick
   0 is 365 days ahead, and honest ones at 64,000 and 128,000 relock. The caller steps and reads the time,
   as README.md's first sample does, while the counter is still at 128,020. It's a year ahead, give or take
   37 ms, though nothing had converted that tick. Tick 128,021 is right. The slower the counter, the likelier
   that is. Should the sample say to wait for the next tick?
2. **A restart hides the steps of earlier boots.** Read that clock at tick 200,000, and restart it.
   `time_in_boot` puts boot 0's tick 200,000 a year before its tick 0, but `has_step_between` only knows the
   current boot, so no call says that there was a step. A small one couldn't be told from time that passed.
3. **With `max_wander_ppb` at 0, the frequency can wait for months,** as the last review saw. There are
   1,000,000 ticks a second, of 999.98 ns. Exchange n is sent on day n, its request takes 50 + n ticks, and
   its reply 100. After 150 of them the frequency is still 0, which costs 1.7 s a day. With a wander of 1,
   it's measured at the fifth. Given this and bug 6, should 0 be allowed?
4. **One held-up exchange a day later undoes a clock that was right.** After 20 daily exchanges, the next
   one's request takes 1,500 ticks. It's used, and an hour later the clock is 744 ms off and reports 793 ms.
   Without it, it's under 1 ms off and reports 913 ms.
5. **One false exchange can widen the uncertainty for life.** Six hourly exchanges measure -20,000. The next
   boot's first exchange is 10 s ahead, and two honest ones relock. After 100 more boots of four hourly
   exchanges each, the uncertainty still grows by 19 s a day, where it had grown by 1.1 s.

### What else I tried, and found right
- 40,500 simulated runs of 150 honest contacts, from a program that got the package by `stet add`. They had
  nine kinds of settings, among them 1 and 3 billion ticks a second, a reference that's 500 ms coarse, a
  drift of 500 ppb and of 5%, and more wander than drift. They mixed bursts, silences, calibrations and
  restarts from saves. No reading missed the true time, went backward or changed later, and no exchange was
  wild. No save without its history was over 1,002 bytes.
- Contacts of two exchanges whose first is always held up, as by a radio that has to wake. The frequency
  settles within 1 ppm.
- A change in temperature after up to 30 days offline, on the jammed network, with contact every 1 or 10
  minutes. All 4,000 runs followed it to 1 ppm within twelve hours.
- Blank storage, all 0x00 or all 0xFF, is refused at every size below 5,000 bytes.

README.md's "six hours give the frequency to 1 ppm and the time to 3 ms" doesn't say how often the contacts
are. In 2,000 runs each, it always held at 64 s. The time missed in 11 at ten minutes, and in 948 at an hour.
