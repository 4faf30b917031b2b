// Checks how soon the clock measures an oscillator that has changed by more than its wander.

import driftclock { DriftClock, Tick, Verdict }
import random
import ./boots { Counter, first_boot, hour, millis }

// The first boot's counter, once its ticks have become longer by `ppm` at that tick.
fn changed(at: Tick, ppm: Int) -> Counter {
  Counter { began_ns: -at * ppm, tick_ns: first_boot.tick_ns + ppm }
}

fn twenty_hours_old() -> DriftClock {
  var clock = DriftClock.new(millis)
  for n in 0..20 { _ = clock.record(first_boot.exchange(n * hour)) }
  clock
}

test "after a month offline, a change is measured in a day by a caller that asks again" {
  var clock = twenty_hours_old()
  for n in 740..=764 { _ = changed(740 * hour, 20).contact(edit clock, n * hour) }
  expect clock.frequency_ppb().abs() <= 1000
}

// When the caller sends a second exchange.
type Habit = not_at_all | after_wild | each_time

fn Habit.asks_again(self, verdict: Verdict) -> Bool {
  match self {
    :not_at_all => false
    :after_wild => verdict is :wild
    :each_time => true
  }
}

// Any change that leaves the first boot's counter within the drift limit.
type Change = Int where -180 <= it <= 220

test "whenever the caller asks again, any change is measured in a day, after any silence" (
  hours_offline: u16,
  ppm: Change,
) {
  habit = each(Habit.all)
  again_after = each(2000, 64_000)
  back_at = 20 + Int(hours_offline)
  counter = changed(back_at * hour, ppm)
  var clock = twenty_hours_old()
  for n in back_at..=back_at + 24 {
    if habit.asks_again(clock.record(counter.exchange(n * hour))) {
      _ = clock.record(counter.exchange(n * hour + again_after, out: 11, back: 11))
    }
  }

  expect (clock.frequency_ppb() - (ppm - 20) * 1000).abs() <= 1000
}

test "on a slow link, a change is measured in a day too" {
  ticks = each(10, 150)
  var clock = DriftClock.new(millis)
  for n in 0..20 {
    _ = clock.record(first_boot.exchange(n * hour, out: ticks, back: ticks))
  }

  for n in 740..=764 {
    _ = clock.record(changed(740 * hour, 80).exchange(n * hour, out: 150, back: 150))
  }

  expect (clock.frequency_ppb() - 60_000).abs() <= 10_000
}

// How many ticks the request and the reply take. No round trip is over 300.
type Link = quick | slow | varying | lopsided | patchy

fn Link.delays(self, edit rng: random.Rng) -> (Int, Int) {
  out = rng.between(0, 300)
  match self {
    :quick => (10, 10)
    :slow => (150, 150)
    :varying => (out, rng.between(0, 300 - out))
    :lopsided => (out, 300 - out)
    :patchy => if rng.below(3) == 0 { (10, 10) } else { (150, 150) }
  }
}

fn Habit.contact(
  self,
  edit clock: DriftClock,
  counter: Counter,
  tick: Tick,
  link: Link,
  edit rng: random.Rng,
) {
  for sent_tick in [tick, tick + 2000] {
    (out, back) = link.delays(edit rng)
    if not @asks_again(clock.record(counter.exchange(sent_tick, 0, out, back))) { return }
  }
}

type LargeChange = Int where -180 <= it <= -30 or 30 <= it <= 220

test "with round trips of up to 300 ms, any change of 30 ppm or more is measured in a day" (
  hours_offline: u16,
  drawn_ppm: LargeChange,
  habit: Habit,
  seed: u64,
) {
  ppm = each(drawn_ppm, 30 * drawn_ppm.sign())
  (before, after) = (each(Link.all), each(Link.all))
  back_at = 20 + Int(hours_offline)
  var clock = DriftClock.new(millis), rng = random.new(seed)
  for n in 0..20 {
    habit.contact(edit clock, first_boot, n * hour, before, edit rng)
  }

  for n in 0..36 {
    habit.contact(edit clock, changed(back_at * hour, ppm), (back_at + n) * hour, after, edit rng)
    if n >= 24 {
      expect (clock.frequency_ppb() - (ppm - 20) * 1000).abs() <= 10_000
    }
  }
}
