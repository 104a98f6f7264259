// Comments, cut rows, line ends and separators.
import server/scenarios
import ../main { with_folder }
import ./drives {
  chilly_drive, chilly_report, lukewarm, lukewarm_report, winter_drive, winter_report,
}
import ./harness { answer, csv, fahrenheit, plain_csv, write_log }
import ./reports { Report, close_call, cut_short, no_verdict, stuck_open }

test "an export with comments, dashes, repeated headings and a cut row is read" with scenarios {
  comments =
    "# StartTime = 01/12/2024 07:00:00 AM\n# Car; Golf; 1.6; 2009; petrol; manual; estate\n"
  headings = "Time (sec),Engine coolant temperature (°F),Ambient air temperature (°F),Speed,Speed"
  text = csv("{comments}\n{headings}\n0,-,-,0,0", lukewarm, (at, degrees) => {
    row = "{4 + at},{fahrenheit(degrees)},{if at % 300 == 0 { "19.4" } else { " - " }},40,41\n"
    if at == 600 { "{row}{headings}\n" } else { row }
  })

  with_folder(() => {
    write_log("export", "{text}1234,13")
    expect answer("export")
      == Report {
        ..lukewarm_report,
        ambient: "-7.0 °C, from the log",
        model: "heating 13.3 °C/min, time constant 5.0 min, RMS error 0.3 °C",
        expected: "82.0 °C within 14:43",
        cautions: [cut_short],
      }.on("export")
  })
}

test "a cut row's caution comes last, and only with a verdict" with scenarios {
  readings = [
    10, 18, 25, 32, 38, 43, 47, 51, 54, 57, 60, 62, 64, 66, 68, 69, 71, 72, 73, 73, 74, 75, 76, 76,
    77, 77, 77, 78, 78, 78, 78, 79, 79, 79, 79, 79, 79, 79, 79, 79, 80,
  ]

  with_folder(() => {
    write_log("hash", plain_csv(readings, "# time,coolant") + "12")
    expect answer("hash")
      == Report {
        samples: "41 over 20:00",
        ambient: "10.0 °C, assumed from the first reading",
        model: "heating 17.5 °C/min, time constant 4.0 min, RMS error 0.3 °C",
        plateau: "80.0 °C",
        expected: "82.0 °C within 11:09",
        verdict: stuck_open,
        cautions: [close_call, cut_short],
      }.on("hash")

    write_log("brief", plain_csv(readings[..5]) + "15")
    expect answer("brief") == no_verdict("brief", "too few samples (5, and it takes 20)")

    write_log("torn", plain_csv(readings) + "1230\n")
    expect answer("torn")
      == no_verdict("torn", "a row has a different number of cells than the header, on line 43")
  })
}

test "a CR that ends the file counts as CRLF, and no other does" with scenarios {
  with_folder(() => {
    text = plain_csv(winter_drive).trim_end().replace("\n", "\r\n")
    write_log("torn", "{text}\r")
    write_log("short", "{text}\r\n750\r")
    write_log("mac", "{text.replace("\n", "")}\r")
    expect answer("torn") == winter_report.on("torn")
    expect answer("short\nmac")
      == no_verdict("short", "a row has a different number of cells than the header, on line 27")
        + no_verdict(
          "mac",
          "a CR isn't followed by an LF, on line 1 (a line has to end in LF or CRLF)",
        )
  })
}

test "a log with decimal commas is read, though its headings have commas too" with scenarios {
  with_folder(() => {
    write_log("semi", csv("Time, s;Coolant, °C", winter_drive, (at, degrees) => {
      "{at};{degrees},0\n"
    }))

    expect answer("semi") == winter_report.on("semi")

    write_log("tabs", csv("Time, s\tCoolant, °C\tAmbient, °C", winter_drive, (at, degrees) => {
      "{at},0\t{degrees},0\t-7,5\n"
    }))

    expect answer("tabs")
      == Report {
        ..winter_report,
        ambient: "-7.5 °C, from the log",
        model: "heating 10.8 °C/min, time constant 26.8 min, RMS error 0.2 °C",
        expected: "82.0 °C within 14:50",
      }.on("tabs")
  })
}

test "a semicolon comes before a comma that could read the log too" with scenarios {
  with_folder(() => {
    write_log("either", csv("Time, s;Temp, coolant", winter_drive, (at, degrees) => {
      "{at},0;{degrees},0\n"
    }))

    expect answer("either") == winter_report.on("either")
  })
}

test "another separator in a column that isn't used doesn't get a log refused" with scenarios {
  with_folder(() => {
    write_log("gps", csv("time;coolant;GPS (lat, lon, alt, speed)", winter_drive, (at, degrees) => {
      "{at};{degrees};51.5, -0.1, 20, 9\n"
    }))

    write_log("accel", csv("time,coolant,Accel X|Y|Z|T", winter_drive, (at, degrees) => {
      "{at},{degrees},1|2|3|4\n"
    }))

    expect answer("gps\naccel") == winter_report.on("gps") + winter_report.on("accel")
  })
}

test "quotes around a heading keep its bar from being taken for the separator" with scenarios {
  with_folder(() => {
    write_log("quoted", csv(`time,"Speed|Load",coolant`, chilly_drive, (at, degrees) => {
      "{at},40|{20 + at / 30},{degrees}\n"
    }))

    expect answer("quoted") == chilly_report.on("quoted")
  })
}

test "a log that no separator can read has the reason for the likeliest one" with scenarios {
  with_folder(() => {
    text = "time,coolant\n0,-8\n30,-3\n60,NO DATA\n90,8\n"
    write_log("word", text.replace(",", each(",", ";", "\t", "|")))
    expect answer("word") == no_verdict("word", "line 4: coolant \"NO DATA\" isn't a number")
  })
}
