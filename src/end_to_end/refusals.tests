// Logs that get no verdict, because they can't be read or can't be trusted.
import server/scenarios
import ../main { with_folder }
import ./drives {
  chilly_drive, chilly_report, lukewarm, lukewarm_report, winter_drive, winter_report,
}
import ./harness { ambient_csv, answer, clock_at, csv, plain_csv, write_log }
import ./reports { Report, no_verdict }

test "a damaged log gets no verdict" with scenarios {
  with_folder(() => {
    write_log("bad", "time,coolant\n0,hot\n")
    expect answer("bad") == no_verdict("bad", "line 2: coolant \"hot\" isn't a number")
  })
}

test "a log with unclear columns or an impossible reading is told why" with scenarios {
  (text, reason) = each(
    ("", "it has no time column"),
    ("time,coolant,coolant\n0,5,5\n", "two columns have the same name, on line 1"),
    ("time,coolant (outside hose)\n0,5\n", "one column's heading fits both coolant and ambient"),
    ("time,coolant\n0,5\n30,216\n", `line 3: coolant "216" is outside -60 to 215 °C`),
  )

  with_folder(() => {
    write_log("bad", text)
    expect answer("bad") == no_verdict("bad", reason)
  })
}

test "an engine that warms by less than 10 °C gets no verdict" with scenarios {
  with_folder(() => {
    write_log("flat", plain_csv(List.filled_by(40, i => min(4 + i, 13))))
    expect answer("flat")
      == no_verdict("flat", "the coolant only got to 13.0 °C, so was the engine running?")
  })
}

test "an ambient above 60 °C means no verdict, unless I set another" with scenarios {
  with_folder(() => {
    write_log("oven", ambient_csv(61, chilly_drive))
    expect answer("oven") == no_verdict("oven", "the log's ambient of 61.0 °C can't be right")
    expect answer("oven ambient=2")
      == Report { ..chilly_report, ambient: "2.0 °C, as you set it" }.on("oven")
  })
}

fn too_fast(name: Str, time: Str) -> Text {
  reason = "the coolant changes too fast at {time}, so check the dongle and the time's unit"
  no_verdict(name, reason)
}

// A sound engine, which gets to 88 °C at 10:00.
const sound_climb = [
  0, 6, 11, 17, 22, 27, 32, 37, 42, 46, 51, 55, 60, 64, 68, 72, 76, 80, 83, 87, 88,
]

test "three strays in a row mean no verdict, and two are repaired" with scenarios {
  with_folder(() => {
    write_log("high", plain_csv(lukewarm[..30] + [215, 215, 215] + lukewarm[33..]))
    expect answer("high") == too_fast("high", "15:00")

    write_log("low", plain_csv(sound_climb + [88, 88, 88, -40, -40, -40, 88, 88, 88, 88]))
    expect answer("low") == too_fast("low", "12:00")

    jump = List.filled(3, 0) + List.filled(22, 88)
    write_log("zero", csv("time_s,coolant_c", jump, (at, degrees) => "{at / 30},{degrees}\n"))
    expect answer("zero") == too_fast("zero", "0:03")

    write_log("pair", plain_csv(lukewarm[..30] + [215, 215] + lukewarm[32..]))
    expect answer("pair")
      == Report {
        ..lukewarm_report,
        samples: "41 over 20:00, with 2 glitches repaired",
        model: "heating 12.9 °C/min, time constant 5.1 min, RMS error 0.3 °C",
      }.on("pair")
  })
}

test "minutes that are read as seconds mean no verdict, though each step is small" with scenarios {
  readings = [
    0, 3, 6, 9, 12, 15, 18, 21, 24, 26, 29, 31, 34, 36, 38, 40, 42, 45, 47, 49, 50, 52, 54, 56, 58,
    59, 61, 63, 64, 66, 67, 68, 70, 71, 73, 74, 75, 76, 77, 79, 80, 81, 82, 83, 84, 85, 86, 87, 88,
    88, 88,
  ]

  with_folder(() => {
    write_log("unit", csv("time (m),coolant", readings, (at, degrees) => {
      "{F64(at) / 60.0},{degrees}\n"
    }))

    expect answer("unit") == too_fast("unit", "0:04")
  })
}

test "a fall of 50 °C in 30 seconds is believed, and a tenth more isn't" with scenarios {
  with_folder(() => {
    exact = plain_csv(sound_climb + List.filled(5, 38))
    write_log("exact", exact)
    expect answer("exact")
      == Report {
        samples: "26 over 12:30",
        ambient: "0.0 °C, assumed from the first reading",
        model: "heating 11.5 °C/min, time constant 20.0 min, RMS error 0.2 °C",
        plateau: "38.0 °C",
        expected: "82.0 °C within 13:11",
        verdict: "unsteady: reached 82.0 °C at 9:00, then fell to 38.0 °C",
      }.on("exact")

    write_log("over", exact.replace(",38\n", ",37.9\n"))
    expect answer("over") == too_fast("over", "10:30")
  })
}

test "a long gap is named before a change that's too fast, and a warm start after" with scenarios {
  with_folder(() => {
    strays = [215, 215, 215]
    text = plain_csv(lukewarm[..30] + strays + lukewarm[33..])
    write_log("gap", text.replace("\n1110,58\n", "\n1110,\n"))
    expect answer("gap")
      == no_verdict("gap", "a gap of 60s at 18:00 is longer than the limit of 30s")

    write_log("warm", plain_csv(strays + lukewarm[3..]))
    expect answer("warm") == too_fast("warm", "1:30")
  })
}

test "an engine that boils after its clock has stopped gets no verdict" with scenarios {
  boil = [
    90, 92, 94, 96, 98, 100, 102, 104, 106, 109, 111, 113, 115, 117, 119, 121, 123, 125, 127, 130,
  ]
  readings = winter_drive + List.filled(6, 88) + boil
  text = csv("GPS Time,Device Time,coolant", readings, (at, degrees) => {
    "{clock_at(7h, min(at, 900))},{clock_at(7h, at)},{degrees}\n"
  })

  with_folder(() => {
    write_log("frozen", text)
    stopped = no_verdict("frozen", "the clock stops at 15:00, and 20 more readings follow")
    expect answer("frozen\nfrozen until=12:00\nfrozen gap=599") == stopped.repeat(3)
    expect answer("frozen gap=600")
      == Report { ..winter_report, samples: "31 over 15:00" }.on("frozen")
  })
}

test "a stop is measured at the log's own pace, and blanks don't count" with scenarios {
  quick = [
    -8, -4, -1, 3, 6, 10, 13, 16, 20, 23, 26, 29, 32, 35, 39, 42, 45, 48, 50, 53, 56, 59, 62, 64,
    67, 70, 72, 75, 78, 80, 83, 85, 88, 88, 88, 88, 88,
  ]

  // This has four rows every 20 seconds.
  fourfold = csv("time,coolant", quick, (at, degrees) => "{at * 2 / 3},{degrees}\n".repeat(4))
  with_folder(() => {
    write_log("once", plain_csv(winter_drive) + "720,88\n720,-\n720,\n")
    write_log("twice", plain_csv(winter_drive) + "720,88\n720,88\n")
    write_log("quick", fourfold)
    expect answer("once") == winter_report.on("once")
    quick_report = Report {
      ..winter_report,
      samples: "37 over 12:00",
      model: "heating 10.8 °C/min, time constant 27.3 min, RMS error 0.3 °C",
    }

    expect answer("twice\nquick")
      == no_verdict("twice", "the clock stops at 12:00, and 2 more readings follow")
        + quick_report.on("quick")
  })
}
