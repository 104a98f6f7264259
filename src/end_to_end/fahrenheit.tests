// Telling whether a temperature is in Fahrenheit.
import server/scenarios
import ../main { with_folder }
import ./drives { boiling, held_report, lukewarm, lukewarm_report, winter_drive, winter_report }
import ./harness { ambient_csv, answer, csv, fahrenheit, plain_csv, write_log }
import ./reports { Report, stuck_open }

test "a lukewarm engine is stuck open in a log that says ℉ or tempF" with scenarios {
  in_fahrenheit = csv(
    each("time(s),ECT(℉),Ambient(℉)", "time_s,coolant_tempF,outside_TEMPF"),
    lukewarm,
    (at, degrees) => "{at},{fahrenheit(degrees)},23\n",
  )

  with_folder(() => {
    write_log("frosty", each(in_fahrenheit, ambient_csv(23, lukewarm, "time(s),ECT(℃),Ambient(℉)")))
    expect answer("frosty")
      == Report { ..lukewarm_report, ambient: "-5.0 °C, from the log" }.on("frosty")
  })
}

test "a lukewarm engine is stuck open in a log that says degreesFahrenheit" with scenarios {
  with_folder(() => {
    headings = "time_s,coolant (degreesFahrenheit)"
    write_log("word", csv(headings, lukewarm, (at, degrees) => "{at},{fahrenheit(degrees)}\n"))
    expect answer("word") == lukewarm_report.on("word")
  })
}

test "an engine that levels off at 140 °F is stuck open, and not overheating" with scenarios {
  headings =
    each("time_s,coolant (degreesF),ambient (DEGREEF)", "time_s,coolant_waterTempF,outside_airDegF")

  readings = [
    23, 34, 44, 53, 62, 69, 76, 82, 87, 93, 97, 101, 105, 108, 111, 114, 116, 119, 121, 123, 124,
    126, 127, 128, 129, 130, 131, 132, 133, 134, 134, 135, 135, 136, 136, 136, 137, 137, 137, 138,
    138,
  ]

  with_folder(() => {
    write_log("frosty", ambient_csv(23, readings, headings))
    expect answer("frosty")
      == Report {
        samples: "41 over 20:00",
        ambient: "-5.0 °C, from the log",
        model: "heating 13.0 °C/min, time constant 5.0 min, RMS error 0.2 °C",
        plateau: "60.0 °C",
        expected: "82.0 °C within 14:16",
        verdict: stuck_open,
      }.on("frosty")
  })
}

test "an engine that's stuck at 40 °C is stuck open when its °F is under Unit" with scenarios {
  readings = [
    -8, -3, 1, 5, 9, 12, 15, 17, 20, 22, 24, 25, 27, 28, 29, 30, 31, 32, 33, 34, 34, 35, 35, 36, 36,
    37, 37, 37, 38, 38, 38, 38, 38,
  ]
    + List.filled(10, 39)
    + List.filled(8, 40)

  with_folder(() => {
    write_log("unit", csv("time,PID,VALUE,Unit", readings, (at, degrees) => {
      "{at},Coolant,{fahrenheit(degrees)},°F\n"
    }))

    expect answer("unit")
      == Report {
        samples: "51 over 25:00",
        ambient: "-8.0 °C, assumed from the first reading",
        model: "heating 10.2 °C/min, time constant 4.7 min, RMS error 0.3 °C",
        plateau: "40.1 °C",
        expected: "82.0 °C within 14:57",
        verdict: stuck_open,
      }.on("unit")
  })
}

test "other words that end in f don't mean Fahrenheit" with scenarios {
  with_folder(() => {
    write_log("frosty", ambient_csv(-5, lukewarm, "time_s,coolant_ref,ambient_roof"))
    expect answer("frosty")
      == Report { ..lukewarm_report, ambient: "-5.0 °C, from the log" }.on("frosty")
  })
}

test "an f in an accented word or in a code doesn't mean Fahrenheit" with scenarios {
  heading = each("coolant_réf", "Coolant Tempfühler", "coolant für Motor", "ECT 22F405 (°C)")
  with_folder(() => {
    write_log("sound", plain_csv(boiling[..16] + List.filled(25, 88), "time_s,{heading}"))
    expect answer("sound") == held_report.on("sound")
  })
}

test "a sound engine is healthy when a lone F comes with °C" with scenarios {
  with_folder(() => {
    write_log("ford", plain_csv(winter_drive + List.filled(26, 88), "time,F-150 Coolant (°C)"))
    expect answer("ford") == Report { ..winter_report, samples: "51 over 25:00" }.on("ford")

    write_log("hex", csv("time;PID;VALUE;UNITS", winter_drive, (at, degrees) => {
      "{at};Coolant 0x1F;{degrees};℃\n"
    }))

    expect answer("hex") == winter_report.on("hex")
  })
}

test "°C doesn't overrule °F, or another column's lone F" with scenarios {
  with_folder(() => {
    write_log("both", csv("time,Coolant °F (not °C)", winter_drive, (at, degrees) => {
      "{at},{fahrenheit(degrees)}\n"
    }))

    expect answer("both") == winter_report.on("both")

    write_log("lone", csv("time,Coolant F,Ambient (°C)", winter_drive, (at, degrees) => {
      "{at},{fahrenheit(degrees)},-8\n"
    }))

    expect answer("lone") == Report { ..winter_report, ambient: "-8.0 °C, from the log" }.on("lone")
  })
}
