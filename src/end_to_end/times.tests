// The units of a time, clock times and dates.
import server/scenarios
import ../main { with_folder }
import ./drives {
  chilly_drive, chilly_report, lukewarm, lukewarm_report, sound_drive, sound_report,
}
import ./harness { answer, clock_at, csv, write_log }
import ./reports { Report, no_verdict }

test "a slow engine is slow in a log whose time is headed minute" with scenarios {
  with_folder(() => {
    readings = List.filled_by(46, i => min(2 * i, 88))
    write_log("late", csv("time_minute,coolant", readings, (at, degrees) => {
      "{F64(at) / 60.0},{degrees}\n"
    }))

    expect answer("late").contains("  Verdict   slow: reached 82.0 °C, but not until 20:30\n")
  })
}

test "minutes count from the first sample, in a log with tabs, CRLF and a byte-order mark"
    with scenarios {
  text = csv("\u{feff}elapsed (min)\tECT", chilly_drive, (at, degrees) => {
    "{(10.0 + F64(at) / 60.0).to_fixed(1)}\t{degrees}\n"
  })

  with_folder(() => {
    write_log("minutes", text.replace("\n", "\r\n"))
    expect answer("minutes") == chilly_report.on("minutes")
  })
}

test "logs that pass midnight, with and without dates, are recalled and compared" with scenarios {
  warmer = [
    14, 20, 26, 31, 36, 40, 43, 47, 50, 52, 55, 57, 59, 61, 62, 64, 65, 66, 67, 68, 69, 69, 70, 71,
    71, 72, 72, 73, 73, 73, 74, 74, 74, 74, 74, 75, 75, 75, 75, 75, 75,
  ]

  night = csv("Time (ms);Coolant", lukewarm, (at, degrees) => {
    "{clock_at(23h + 50m, at).trim_prefix("0")},5;{degrees}\n"
  })

  leap = csv("timestamp,ect", warmer, (at, degrees) => {
    date = if at < 900 { "2024-02-29" } else { "2024-03-01" }
    "{date}T{clock_at(23h + 45m + 10s, at)}Z,{degrees}\n"
  })

  with_folder(() => {
    write_log("night", night)
    write_log("leap", leap)
    leap_report = Report {
      samples: "41 over 20:00",
      ambient: "14.0 °C, assumed from the first reading",
      model: "heating 13.4 °C/min, time constant 4.6 min, RMS error 0.3 °C",
      plateau: "76.0 °C",
      expected: "88.0 °C within 11:33",
      verdict: "STUCK OPEN: stayed below 88.0 °C past the expected time",
    }

    expect answer("night\n!! leap opening=88\ncompare\n")
      == [
        lukewarm_report.on("night"),
        leap_report.on("leap"),
        "Log        Ambient  Opening  Plateau  Expected  Verdict\n",
        "night.csv  -5.0 °C  82.0 °C  60.1 °C     14:16  STUCK OPEN\n",
        "leap.csv   14.0 °C  88.0 °C  76.0 °C     11:33  STUCK OPEN\n",
      ].join("")
  })
}

test "the date counts, so a gap can last a day" with scenarios {
  text = csv("Time,Coolant", lukewarm, (at, degrees) => {
    "2024-01-{if at <= 600 { 12 } else { 13 }} {clock_at(7h, at)},{degrees}\n"
  })

  with_folder(() => {
    write_log("days", text)
    expect answer("days")
      == no_verdict("days", "a gap of 86430s at 10:00 is longer than the limit of 30s")
  })
}

test "the device's clock is chosen from three time columns, over the new year" with scenarios {
  headings = "GPS Time, Device Time, Time since engine start(s), Engine Coolant Temperature(°C)"
  text = csv(headings, sound_drive, (at, degrees) => {
    now = clock_at(23h + 55m, at)
    if at < 300 {
      "Sun Dec 31 {now} GMT 2023,31-Dec-2023 {now}.250,{at},{degrees}\n"
    } else {
      "Mon Jan 01 {now} GMT 2024,01-Jan-2024 {now}.250,{at},{degrees}\n"
    }
  })

  with_folder(() => {
    write_log("new_year", text)
    expect answer("new") == sound_report.on("new_year")
  })
}
