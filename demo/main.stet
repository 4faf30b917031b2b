// A sensor whose crystal runs 80 ppm fast asks a time server for the time every few minutes. One
// reply is garbage, the network is down for six hours, and later the server is set back by 5
// seconds.
import driftclock { DriftClock, Exchange, Settings, Tick }
import random
import time

const ms = 1_000_000
const minute = 60_000 * ms
const switched_on = 1_800_000_000_000 * ms

// These three stand in for the hardware and the network. Each takes the real time since power-on.
fn counter(elapsed: Int) -> Tick {
  Int(i128(elapsed) * 32_768 * 1_000_080 / 1_000_000_000_000_000)
}

fn server_time(elapsed: Int) -> Int {
  switched_on + elapsed - if elapsed >= 500 * minute { 5000 * ms } else { 0 }
}

fn ask_server(elapsed: Int, edit rng: random.Rng) -> Exchange {
  arrived = elapsed + rng.between(10 * ms, 13 * ms)
  jam = if rng.below(4) == 0 { 300 * ms } else { 0 }
  garbage = if elapsed == 60 * minute { 3 * minute } else { 0 }
  Exchange {
    sent_tick: counter(elapsed),
    reference_received_ns: server_time(arrived) + garbage,
    reference_replied_ns: server_time(arrived) + garbage,
    received_tick: counter(arrived + rng.between(10 * ms, 13 * ms) + jam),
  }
}

fn main() {
  var clock = DriftClock.new(Settings { ticks_per_second: 32_768 }), rng = random.new(1)
  door_opened = counter(45 * minute)
  print_row(["minute", "exchange", "frequency", "error", "uncertainty"])
  for minutes in 0..=530 by 10 {
    is_online = minutes < 120 or minutes >= 480
    if not is_online and minutes % 60 != 0 { continue }

    var event = "offline"
    if is_online {
      event = clock.record(ask_server(minutes * minute, edit rng)).name
    }

    // Slewing away 5 seconds would take hours, and this program would rather jump.
    if clock.offset_ns().abs() > 1000 * ms {
      clock.accept_step()
      event = "stepped"
    }

    a_minute_later = (minutes + 1) * minute
    reading = clock.now(counter(a_minute_later))
    error = reading.time_ns - server_time(a_minute_later)
    frequency = "{(F64(clock.frequency_ppb()) / 1000.0).to_fixed(1)} ppm"
    print_row(["{minutes + 1}", event, frequency, in_ms(error), in_ms(reading.uncertainty_ns)])

    // A tick that was noted earlier gets the same time whenever it's converted.
    if minutes is 50 | 530 {
      opened = time.Timestamp.from_nanos(clock.time_at(door_opened).time_ns)
      Console.print("The door opened at {opened}")
    }
  }
}

fn print_row(cells: [Text]) {
  Console.print(cells.map(cell => cell.pad_start(12)).join(""))
}

fn in_ms(ns: Int) -> Text { "{(F64(ns) / F64(ms)).to_fixed(1)} ms" }
