// Holds saves that earlier versions wrote. Never regenerate them.

import codec
import driftclock { DriftClock }
import ./helpers { day_ns, first_boot, hour_ticks, millis, second_boot }

// A save from before a clock could be calibrated. The clock had this many hourly exchanges, and its
// history was then forgotten.
data OldSave { exchanges: Int, is_restarted: Bool, base64: Text }

const old_saves: List<OldSave> = [
  OldSave {
    exchanges: 0,
    is_restarted: false,
    base64: """
      hg4Tx0pBceqgl8fN74ZRA8pRM4tEkRXPWdYZ6AMAGiChBxkQJxgeGkANA+AAYOAAm0Jc/Q==
      """,
  },
  OldSave {
    exchanges: 1,
    is_restarted: false,
    base64: """
      hg4Tx0pBceqgl8fN74ZRA8pRM4tEkRXPWdYZ6AMAGiChBxkQJxgeGkANA4Ldac17hDYDAZ3hoSrdFEAUoQWKIfRhKLoC
      xyL9ABSCsjNZiILkMgrrABpADQOFhj/ya3GqAscK6wsKAGIYYR8gB07ZMJ8ElBwgVPlxAmIYYR8gB07ZMJ8ElACFFzK6
      PGZKunVHvMCvAOAAgZqvYIKyM1mIguQyCusAGkANA4WGP/JrcaoCxwrrCwoAYhhhHyAHTtkwnwSUHCBU+XECAGDgAOy0
      t44=
      """,
  },
  OldSave {
    exchanges: 1,
    is_restarted: true,
    base64: """
      hg4Tx0pBceqgl8fN74ZRA8pRM4tEkRXPWdYZ6AMAGiChBxkQJxgeGkANA+ABYgCENgMBneGhKt0UQBShBYoh9GEougLH
      Iv0AFIKyM1mIguQyCusAGkANA4WGP/JrcaoCxwrrCwoAYhhhHyAHTtkwnwSUHCBU+XECYhhhHyAHTtkwnwSUAIUXMrIz
      ujz6cPq0wK8AguQyCusAGkANA+BiGGEfgPZNDzOfBJRiGGEfIM9lgTWfBJQAGtJALQ==
      """,
  },
  OldSave {
    exchanges: 5,
    is_restarted: false,
    base64: """
      hg4Tx0pBceqgl8fN74ZRA8pRM4tEkRXPWdYZ6AMAGiChBxkQJxgeGkANA4Ldac17hDYDAZ3hoSrdGhS620AaFLrbogWK
      IfRhKLoCxyL9GiChBxqUy6SCsjNZiILkMgrrABpADQOFhj/ya3GqAscK6wsaisukGoDLpGIYYR8gl7OO/p4ElBwgVPlx
      AmIYYR8gZzxSD58ElDofoQcaIKEHGhS624KyM1mIguQyCus5H04ZdzKFhj/ya3GqAscK6wsaCrrbGgC622IYYR8gxyrL
      7Z4ElBwgVPlxAmIYYR8gl7OO/p4ElDofoQeFFzK6PGZKunVHvMBhGuAAgZqvpAWGP/JrcaoCxwrrCwoAYhhhHyAHTtkw
      nwSUHCBU+XECCxqK7jYagO42YhhhHyA3xRUgnwSUHCBU+XECCxoK3W0aAN1tYhhhHyBnPFIPnwSUHCBU+XECCxqKy6Qa
      gMukYhhhHyCXs47+ngSUHCBU+XECgrIzWYiC5DIK6zkfThl3MoWGP/JrcaoCxwrrCxoKutsaALrbYhhhHyDHKsvtngSU
      HCBU+XECAGDgAHoPgKc=
      """,
  },
  OldSave {
    exchanges: 5,
    is_restarted: true,
    base64: """
      hg4Tx0pBceqgl8fN74ZRA8pRM4tEkRXPWdYZ6AMAGiChBxkQJxgeGkANA+ABYgCENgMBneGhKt0aFLrbQBoUutuiBYoh
      9GEougLHIv0aIKEHGpTLpIKyM1mIguQyCusAGkANA4WGP/JrcaoCxwrrCxqKy6QagMukYhhhHyCXs47+ngSUHCBU+XEC
      YhhhHyBnPFIPnwSUOh+hBxogoQcaFLrbgrIzWYiC5DIK6zkfThl3MoWGP/JrcaoCxwrrCxoKutsaALrbYhhhHyDHKsvt
      ngSUHCBU+XECYhhhHyCXs47+ngSUOh+hB4UXMrIzujz6cPq0wJdfguQyCus5H04ZdzLgYhhhHxo1CEapxzeUYhhhHyBf
      j3u8xzeUAGbLsjg=
      """,
  },
]

fn expect_saved_as(clock: DriftClock, base64: Str) {
  bytes = codec.from_base64(base64.replace("\n", "")) else panic("it's base64")
  expect DriftClock.restore(bytes).save() == bytes and clock.save() == bytes
}

test "an old save restores, and the same clock still saves as those bytes" {
  for saved in old_saves {
    var clock = DriftClock.new(millis)
    for n in 0..saved.exchanges { _ = clock.record(first_boot.exchange(n * hour_ticks)) }
    clock.forget_before(Int.max_value())
    if saved.is_restarted { clock.restart() }
    expect_saved_as(clock, saved.base64)
  }
}

const just_calibrated = """
  hg4Tx0pBceqgl8fN74ZRA8pRM4tEkRXPWdYZ6AMAGiChBxkQJxgeGkANA+AAYIUXMrIzujz6cPq0wCrCguQyCus5H04a
  YFsD4OBiPf//////AwAArmcgLQ==
  """

const wild_in_this_boot = """
  hg4Tx0pBceqgl8fN74ZRA8pRM4tEkRXPWdYZ6AMAGiChBxkQJxgeGkANA+ABYIUXMrIzujz6cPq0wCrCguQyCus5H04a
  YFsDhYY/8mtxqgLHCusLGZITGYgTYhhhHyAmF28dMiuTHCBU+XECYhhhHwDcRw8znwSUYhhhH+DBYoE1nwSUAZcTAtg=
  """

const wild_in_an_earlier_boot = """
  hg4Tx0pBceqgl8fN74ZRA8pRM4tEkRXPWdYZ6AMAGiChBxkQJxgeGkANA+ACYIUXMrIzujz6cPq0wCrCguQyCus5H04a
  YFsDhYY/8mtxqgLHCusAAABiGGEfIFpc6qs2K5McIFT5cQJiGGEfANxHDzOfBJRiGGEf4MFigTWfBJQBdhSYFg==
  """

test "so does that of a clock that isn't set, with a calibration or a wild exchange" {
  var clock = DriftClock.new(millis)
  clock.calibrate(-20_000)
  expect_saved_as(clock, just_calibrated)

  _ = clock.record(first_boot.exchange(0))
  clock.restart()
  clock.forget_before(0)
  expect clock.record(second_boot.exchange(5000, -day_ns)) == :wild
  expect_saved_as(clock, wild_in_this_boot)

  clock.restart()
  expect_saved_as(clock, wild_in_an_earlier_boot)
}
