// Checks how soon the clock measures an oscillator that has changed by more than its wander.

import driftclock { DriftClock, Tick, Verdict }
import random
import ./helpers {
  Counter, daily_growth, first_boot, hour_ticks, millis, ms, perfect, restarted, second_boot,
  six_hours_old,
}

fn twenty_hours_old() -> DriftClock {
  var clock = DriftClock.new(millis)
  for n in 0..20 { _ = clock.record(first_boot.exchange(n * hour_ticks)) }
  clock
}

test "after a month offline, a change is measured in a day by a caller that asks again" {
  var clock = twenty_hours_old()
  for n in 740..=764 {
    _ = first_boot.changed(740 * hour_ticks, 20).contact(edit clock, n * hour_ticks)
  }

  expect clock.frequency_ppb().abs() <= 1000
}

// When the caller sends a second exchange.
type Habit = not_at_all | after_wild | each_time

fn Habit.asks_again(self, verdict: Verdict) -> Bool {
  match self {
    :not_at_all => false
    :after_wild => verdict is :wild
    :each_time => true
  }
}

// Any change that leaves the first boot's counter within the drift limit.
type Change = Int where -180 <= it <= 220

test "whenever the caller asks again, any change is measured in a day, after any silence" (
  hours_offline: u16,
  ppm: Change,
) {
  habit = each(Habit.all)
  again_after = each(2000, 64_000)
  back_at = 20 + Int(hours_offline)
  counter = first_boot.changed(back_at * hour_ticks, ppm)
  var clock = twenty_hours_old()
  for n in back_at..=back_at + 24 {
    if habit.asks_again(clock.record(counter.exchange(n * hour_ticks))) {
      _ = clock.record(counter.exchange(n * hour_ticks + again_after, out: 11, back: 11))
    }
  }

  expect (clock.frequency_ppb() - (ppm - 20) * 1000).abs() <= 1000
}

test "on a slow link, a change is measured in a day too" {
  ticks = each(10, 150)
  var clock = DriftClock.new(millis)
  for n in 0..20 {
    _ = clock.record(first_boot.exchange(n * hour_ticks, out: ticks, back: ticks))
  }

  for n in 740..=764 {
    _ = clock.record(
      first_boot.changed(740 * hour_ticks, 80).exchange(n * hour_ticks, out: 150, back: 150)
    )
  }

  expect (clock.frequency_ppb() - 60_000).abs() <= 10_000
}

// How many ticks the request and the reply take. No round trip is over 300.
type Link = quick | slow | varying | lopsided | patchy

fn Link.delays(self, edit rng: random.Rng) -> (Int, Int) {
  out = rng.between(0, 300)
  match self {
    :quick => (10, 10)
    :slow => (150, 150)
    :varying => (out, rng.between(0, 300 - out))
    :lopsided => (out, 300 - out)
    :patchy => if rng.below(3) == 0 { (10, 10) } else { (150, 150) }
  }
}

fn Habit.contact(
  self,
  edit clock: DriftClock,
  counter: Counter,
  tick: Tick,
  link: Link,
  edit rng: random.Rng,
) {
  for sent_tick in [tick, tick + 2000] {
    (out, back) = link.delays(edit rng)
    if not @asks_again(clock.record(counter.exchange(sent_tick, 0, out, back))) { return }
  }
}

type LargeChange = Int where -180 <= it <= -30 or 30 <= it <= 220

test "with round trips of up to 300 ms, any change of 30 ppm or more is measured in a day" (
  hours_offline: u16,
  drawn_ppm: LargeChange,
  habit: Habit,
  before: Link,
  seed: u64,
) {
  ppm = each(drawn_ppm, 30 * drawn_ppm.sign())
  after = each(Link.all)
  back_at = 20 + Int(hours_offline)
  var clock = DriftClock.new(millis), rng = random.new(seed)
  for n in 0..20 {
    habit.contact(edit clock, first_boot, n * hour_ticks, before, edit rng)
  }

  for n in 0..36 {
    habit.contact(
      edit clock,
      first_boot.changed(back_at * hour_ticks, ppm),
      (back_at + n) * hour_ticks,
      after,
      edit rng,
    )
    if n >= 24 {
      expect (clock.frequency_ppb() - (ppm - 20) * 1000).abs() <= 10_000
    }
  }
}

// After these the baseline has no room for a slow exchange, as it can spare none that it has.
const crowding: List<(Int, Int)> = [
  (150, 150),
  (13, 32),
  (150, 150),
  (151, 79),
  (150, 150),
  (91, 91),
  (238, 62),
  (51, 249),
  (97, 97),
  (105, 105),
  (150, 150),
  (108, 42),
  (262, 38),
  (300, 0),
  (118, 118),
  (150, 150),
  (150, 150),
  (7, 148),
  (10, 10),
  (150, 150),
]

// The last of these rules out the new rate, and it takes days for the rest to contradict it.
const lingering: List<(Int, Int)> = [
  (45, 103),
  (106, 150),
  (110, 114),
  (133, 4),
  (111, 64),
  (127, 11),
  (58, 32),
  (65, 35),
  (109, 21),
  (7, 144),
  (68, 52),
  (122, 80),
  (7, 123),
  (110, 118),
  (134, 32),
  (9, 85),
  (80, 24),
  (111, 120),
  (123, 23),
  (114, 127),
]

test "the exchanges from before a change neither crowd out the new ones nor overrule them" {
  (delays, ppm) = each((crowding, -89), (lingering, -96), (List.filled(20, (150, 150)), -30))
  var clock = DriftClock.new(millis)
  for n, (out, back) in delays {
    _ = clock.record(first_boot.exchange(n * hour_ticks, 0, out, back))
  }

  for n in 20..=44 {
    _ = clock.record(first_boot.changed(20 * hour_ticks, ppm).exchange(n * hour_ticks, 0, 150, 150))
  }

  expect clock.frequency_ppb() == (ppm - 20) * 1000
}

test "once the exchanges show a change, the uncertainty allows for it" {
  counter = first_boot.changed(740 * hour_ticks, 80)
  var clock = twenty_hours_old()
  for n in 740..=764 {
    _ = clock.record(counter.exchange(n * hour_ticks, out: 150, back: 150))
    var offline = copy clock
    reading = offline.now((n + 24) * hour_ticks)
    expect n < 743 or counter.error_ns((n + 24) * hour_ticks, reading) <= reading.uncertainty_ns
  }
}

// The reference jumps by 20 ms at each of three exchanges, which is too little to make one wild.
fn creep_ns(n: Int) -> Int { (n - 7).clamp(0, 3) * 20_000_000 }

test "jumps that pass for a change don't trade a good frequency for a rough one" {
  var clock = twenty_hours_old()
  for n in 0..30 {
    lopsided =
      first_boot.exchange(20 * hour_ticks + n * 64_000, creep_ns(n), 10 + n % 3, 12 - n % 3)
    expect clock.record(lopsided) == :used
    expect (clock.frequency_ppb() + 20_000).abs() <= 1000
  }
}

test "nor, after a restart, do they make the uncertainty grow faster" {
  var clock = restarted()
  for n in 0..15 {
    expect clock.record(second_boot.exchange(n * 64_000, creep_ns(n))) == :used
    expect clock.frequency_ppb() == -20_000 and daily_growth(clock) == daily_growth(six_hours_old())
  }
}

test "an oscillator that changes as the reference jumps is measured again" {
  gap = 64_000
  var clock = DriftClock.new(millis)
  for n in 0..=139 {
    // From exchange 100 on, each tick is 60 ns shorter.
    ahead_ns = if n >= 100 { 1000 * ms - ((n - 100) * gap + 10) * 60 } else { 0 }
    _ = clock.record(first_boot.exchange(n * gap, ahead_ns))
  }

  expect (clock.frequency_ppb() + 80_000).abs() <= 1000
}

test "an oscillator that changes just after a month offline is measured again within hours" {
  counter = perfect.changed(740 * hour_ticks + 10, 30)
  var clock = DriftClock.new(millis)
  for n in 0..20 { _ = clock.record(perfect.exchange(n * hour_ticks, back: 9)) }
  for n in 740..750 { _ = clock.record(counter.exchange(n * hour_ticks, back: 9)) }
  expect clock.frequency_ppb() == 30_000
}

test "after any silence, any change in the oscillator is measured within a day of hourly contact" (
  hours_offline: u16,
  ppm: i8,
) {
  back_at = 20 + Int(hours_offline)
  counter = perfect.changed(back_at * hour_ticks + 10, ppm)
  var clock = DriftClock.new(millis)
  for n in 0..20 { _ = clock.record(perfect.exchange(n * hour_ticks, back: 9)) }
  for n in back_at..back_at + 24 { _ = clock.record(counter.exchange(n * hour_ticks, back: 9)) }
  expect clock.frequency_ppb() == Int(ppm) * 1000
}
