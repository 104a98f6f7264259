// Finding the time, the coolant and the ambient, among columns or among PIDs.
import server/scenarios
import ../main { with_folder }
import ./drives { lukewarm, lukewarm_report, sound_drive, sound_report }
import ./harness { answer, clock_at, csv, fahrenheit, plain_csv, write_log }
import ./reports { Report, cut_short, no_verdict }

test "columns are found by parts of words, unless a whole word finds one" with scenarios {
  with_folder(() => {
    write_log("camel", csv("elapsedMs,coolantTempF,ambientTempF", lukewarm, (at, degrees) => {
      "{1000 * at},{fahrenheit(degrees)},23\n"
    }))

    expect answer("camel")
      == Report { ..lukewarm_report, ambient: "-5.0 °C, from the log" }.on("camel")

    headings = "time_s,runTime,coolant_c"
    write_log("run", csv(headings, lukewarm, (at, degrees) => "{at},{500 + at},{degrees}\n"))
    expect answer("run") == lukewarm_report.on("run")
  })
}

test "coolant readings aren't taken for the ambient or the time" with scenarios {
  (headings, reason) = each(
    ("time,coolant (outside hose)", "one column's heading fits both coolant and ambient"),
    ("t,coolant (real-time)", "one column's heading fits both time and coolant"),
  )

  with_folder(() => {
    write_log("short", plain_csv(lukewarm[..21], headings))
    expect answer("short") == no_verdict("short", reason)
  })
}

// A sound engine, on a morning of -15 °C.
const frosty_climb = [
  -15, -10, -5, 0, 4, 9, 13, 17, 21, 25, 29, 33, 37, 40, 44, 47, 50, 54, 57, 60, 63, 66, 68, 71, 74,
  76, 79, 81, 84, 86, 88, 88, 88, 88, 88, 88, 88,
]

test "a pressure, a humidity or a level isn't taken for a temperature" with scenarios {
  with_folder(() => {
    headings = "time,coolant,Ambient pressure (psi)"
    write_log("psi", csv(headings, frosty_climb, (at, degrees) => "{at},{degrees},14.7\n"))
    expect answer("psi")
      == Report {
        samples: "37 over 18:00",
        ambient: "-15.0 °C, assumed from the first reading",
        model: "heating 10.1 °C/min, time constant 18.3 min, RMS error 0.3 °C",
        plateau: "88.0 °C",
        expected: "82.0 °C within 16:35",
        verdict: "healthy: reached 82.0 °C at 14:00",
      }.on("psi")
  })
}

test "ambientTemp is found among a level, a humidity and a pressure" with scenarios {
  with_folder(() => {
    headings = "time,coolant,Coolant LEVEL (%),outside humidity,ambientPressure,ambientTemp"
    text = csv(headings, frosty_climb, (at, degrees) => "{at},{degrees},80,55,101,-12\n")
    write_log("many", text)
    expect answer("many")
      == Report {
        samples: "37 over 18:00",
        ambient: "-12.0 °C, from the log",
        model: "heating 9.9 °C/min, time constant 18.3 min, RMS error 0.3 °C",
        plateau: "88.0 °C",
        expected: "82.0 °C within 15:52",
        verdict: "healthy: reached 82.0 °C at 14:00",
      }.on("many")
  })
}

fn quoted(row: [Str]) -> Text { row.map(cell => "\"{cell}\";").join("") + "\n" }

test "a scanner's log has one value a row, and changes its unit halfway" with scenarios {
  coolant = "Engine coolant temperature"
  top = quoted(["SECONDS", "PID", "VALUE", "UNITS"])
    + quoted(["n/a", "Fuel system status", "Open loop", ""])
    + quoted(["25190.5", coolant, "-", "℃"])
  text = csv(top.trim_end(), lukewarm, (at, degrees) => {
    second = 25_200 + at
    (value, unit) = if at < 600 { ("{degrees}", "℃") } else { (fahrenheit(degrees), "℉") }
    rows = quoted(["{second}.5", coolant, value, unit])
      + quoted(["{second}.7", "Engine RPM", "1900", "rpm"])
    if at % 300 != 0 { return rows }
    rows
      + quoted(["{second}.8", "Ambient air temperature", "17.6", "°F"])
      + quoted(["{second}.9", "Ambient pressure", "14.7", "psi"])
      + quoted(["{second + 1}", "Coolant level", "100", "%"])
  })

  with_folder(() => {
    write_log("scanner", "{text}\"26430.5\";\"Engine cool")
    expect answer("scanner")
      == Report {
        ..lukewarm_report,
        ambient: "-8.0 °C, from the log",
        model: "heating 13.5 °C/min, time constant 5.0 min, RMS error 0.3 °C",
        expected: "82.0 °C within 14:57",
        cautions: [cut_short],
      }.on("scanner")
  })
}

test "another PID's row doesn't bridge a gap, and the coolant has to be one PID" with scenarios {
  top = "# made by a dongle app\ntime,pid,value"
  hole = csv(top, sound_drive, (at, degrees) => {
    rpm = "{clock_at(7h, at)},rpm,900\n"
    if at == 300 { rpm } else { "{clock_at(7h, at)},coolantTemp,{degrees}\n{rpm}" }
  })

  rows = "07:00:00,*,4\n07:00:00,rpm,900\n07:00:30,*,9\n07:00:30,rpm,900\n"
  with_folder(() => {
    write_log("hole", hole)
    write_log("twin", "{top}\n{rows.replace("*", "Engine coolant temperature")}07:00:31,ECT 2,9\n")
    write_log("bare", "{top}\n{rows.replace("*", "Coolant level")}")
    bridged = Report {
      ..sound_report,
      samples: "30 over 15:00",
      model: "heating 11.0 °C/min, time constant 20.3 min, RMS error 0.2 °C",
    }

    expect answer("hole\n!! gap=60\ntwin\nbare\n")
      == [
        no_verdict("hole", "a gap of 60s at 4:30 is longer than the limit of 30s"),
        bridged.on("hole"),
        no_verdict("twin", "it has more than one coolant column"),
        no_verdict("bare", "it has no coolant column"),
      ].join("")
  })
}
