// Saying when you parked, with until=.
import server/scenarios { CommandResult, run_command }
import ../main { with_folder }
import ./drives { winter_drive, winter_report }
import ./harness { answer, clock_at, csv, plain_csv, write_log }
import ./reports { Report, cut_short, no_verdict, poor_fit, still_climbing, stuck_open }

// A sound engine that's parked at 12:30, with a reading every 30 seconds.
const parked_drive = [
  0, 6, 11, 16, 22, 27, 32, 37, 41, 46, 51, 55, 60, 64, 68, 73, 77, 81, 85, 88, 88, 88, 88, 88, 88,
  88, 87, 86, 85, 84, 83, 82, 81, 80, 79, 78, 77, 76, 75, 74, 73, 72, 71, 70, 69, 69, 68, 67, 66,
  65, 64, 64, 63, 62, 61, 60, 60, 59, 58, 58, 57,
]

// The report on that drive with until=12:30.
const parked_report = Report {
  samples: "26 of 61 over 12:30",
  ambient: "0.0 °C, assumed from the first reading",
  model: "heating 11.1 °C/min, time constant 26.5 min, RMS error 0.3 °C",
  plateau: "88.0 °C",
  expected: "82.0 °C within 13:11",
  verdict: "healthy: reached 82.0 °C at 9:00",
}

test "an engine that cools after parking is unsteady, unless until says when" with scenarios {
  with_folder(() => {
    write_log("parked", plain_csv(parked_drive))
    expect answer("parked")
      == Report {
        ..parked_report,
        samples: "61 over 30:00",
        plateau: "74.0 °C",
        verdict: "unsteady: reached 82.0 °C at 9:00, then fell to 57.0 °C",
      }.on("parked")

    expect answer("parked until=12:30") == parked_report.on("parked")
  })
}

test "until keeps the samples up to its time, and only those count" with scenarios {
  with_folder(() => {
    write_log("parked", plain_csv(parked_drive))
    expect answer("parked until=9:29\nparked until=0:00")
      == no_verdict("parked", "too few samples (19, and it takes 20)")
        + no_verdict("parked", "too few samples (1, and it takes 20)")
    expect answer("parked until=09:30")
      == Report { ..parked_report, samples: "20 of 61 over 9:30", plateau: "85.0 °C" }.on("parked")
    expect answer("parked until=12:29")
      == Report { ..parked_report, samples: "25 of 61 over 12:00" }.on("parked")
    expect answer("parked until=30:00\nparked until=9999:59") == answer("parked\nparked")
  })
}

test "until counts from the first sample, over midnight, and a cut row is still told"
    with scenarios {
  top = "# made by a dongle app\ntime;PID;VALUE;UNITS\n23:54:00;Engine coolant temperature;-;℃"
  text = csv(top, parked_drive, (at, degrees) => {
    "{clock_at(23h + 55m, at)};Engine coolant temperature;{degrees};℃\n"
  })

  with_folder(() => {
    write_log("night", "{text}00:25:30;Engine cool")
    expect answer("night until=12:30")
      == Report { ..parked_report, cautions: [cut_short] }.on("night")
  })
}

test "a drive that's parked before the expected time gets no verdict" with scenarios {
  with_folder(() => {
    write_log("shop", plain_csv([
      -10, -6, -1, 3, 7, 11, 15, 19, 23, 26, 30, 33, 37, 40, 44, 47, 50, 53, 57, 60, 63, 62, 61, 61,
      60, 60, 59, 58, 58, 57, 57, 56, 56, 55, 55, 54, 53, 53, 52, 52, 51, 51, 50, 50, 49, 49, 48,
      48, 47, 47, 46,
    ]))
    whole = Report {
      samples: "51 over 25:00",
      ambient: "-10.0 °C, assumed from the first reading",
      model: "heating 17.2 °C/min, time constant 3.8 min, RMS error 6.0 °C",
      plateau: "55.3 °C",
      expected: "82.0 °C within 15:24",
      verdict: stuck_open,
      cautions: [poor_fit],
    }

    expect answer("shop\nshop until=10:00")
      == whole.on("shop")
        + no_verdict("shop", "the log ends at 10:00, and has to go past the expected 15:24")
  })
}

test "an engine that's parked as it warms is still climbing, and not stuck open" with scenarios {
  with_folder(() => {
    write_log("van", plain_csv([
      0, 4, 7, 10, 14, 17, 20, 23, 26, 28, 31, 34, 36, 39, 41, 44, 46, 48, 50, 52, 54, 56, 58, 60,
      62, 63, 65, 67, 68, 70, 71, 73, 74, 73, 72, 71, 70, 70, 69, 68, 67, 66, 65, 65, 64, 63, 62,
      61, 61, 60, 59, 58, 58, 57, 56, 56, 55, 54, 54, 53, 52,
    ]))
    whole = Report {
      samples: "61 over 30:00",
      ambient: "0.0 °C, assumed from the first reading",
      model: "heating 12.3 °C/min, time constant 5.2 min, RMS error 6.5 °C",
      plateau: "64.7 °C",
      expected: "82.0 °C within 13:11",
      verdict: stuck_open,
      cautions: [poor_fit],
    }

    until_parked = Report {
      ..whole,
      samples: "33 of 61 over 16:00",
      model: "heating 7.2 °C/min, time constant 16.8 min, RMS error 0.3 °C",
      plateau: "not in sight",
      verdict: still_climbing,
      cautions: [],
    }

    expect answer("van\nvan until=16:00") == whole.on("van") + until_parked.on("van")
  })
}

test "until can be set, recalled and compared" with scenarios {
  with_folder(() => {
    write_log("cold", plain_csv([
      -8, -1, 5, 10, 15, 19, 23, 27, 30, 33, 35, 38, 40, 42, 43, 45, 46, 47, 48, 49, 50, 51, 52, 52,
      53, 53, 54, 54, 55, 55, 55, 56, 56, 56, 56, 56, 57, 57, 57, 57, 57, 56, 55, 55, 54, 53, 52,
      52, 51, 50, 49, 49, 48, 47, 47, 46, 45, 45, 44, 43, 43,
    ]))
    until_20 = Report {
      samples: "41 of 61 over 20:00",
      ambient: "-8.0 °C, assumed from the first reading",
      model: "heating 14.1 °C/min, time constant 4.7 min, RMS error 0.3 °C",
      plateau: "58.0 °C",
      expected: "82.0 °C within 14:57",
      verdict: stuck_open,
    }

    until_18 = Report { ..until_20, samples: "37 of 61 over 18:00", plateau: "57.9 °C" }

    whole = Report {
      ..until_20,
      samples: "61 over 30:00",
      model: "heating 16.9 °C/min, time constant 3.6 min, RMS error 3.8 °C",
      plateau: "52.5 °C",
      cautions: [poor_fit],
    }

    expect answer(
      "set\nset until=020:00\ncold\n!! until=18:00\n!! until=end\ncompare\nset\nset until=end\n"
    )
      == [
        "ambient=auto opening=82.0 gap=30 samples=20 until=end\n",
        "ambient=auto opening=82.0 gap=30 samples=20 until=20:00\n",
        until_20.on("cold"),
        until_18.on("cold"),
        whole.on("cold"),
        "Log       Ambient  Opening  Plateau  Expected  Verdict\n",
        "cold.csv  -8.0 °C  82.0 °C  58.0 °C     14:57  STUCK OPEN\n",
        "cold.csv  -8.0 °C  82.0 °C  57.9 °C     14:57  STUCK OPEN\n",
        "cold.csv  -8.0 °C  82.0 °C  52.5 °C     14:57  STUCK OPEN\n",
        "ambient=auto opening=82.0 gap=30 samples=20 until=20:00\n",
        "ambient=auto opening=82.0 gap=30 samples=20 until=end\n",
      ].join("")
  })
}

test "a mistaken until changes nothing" with scenarios {
  mistakes = [
    "set until=750",
    "set until=12:60",
    "set until=12:5",
    "set until=-1:00",
    "set until=10000:00",
    "set until=1:00:00",
    "set gap=60 until=",
    "parked until=12:30.5",
  ]

  with_folder(() => {
    write_log("parked", plain_csv(parked_drive))
    run = run_command("logs", input: "set until=5:00\n{mistakes.join("\n")}\nset\n")
    expect run == CommandResult {
      exit_code: 1,
      stdout: "ambient=auto opening=82.0 gap=30 samples=20 until=5:00\n".repeat(2),
      stderr: "warmup: until= takes a time such as 12:30, or end\n".repeat(mistakes.size),
    }
  })
}

test "the whole file still gives the glitches and any gap, but not the ambient" with scenarios {
  with_folder(() => {
    write_log("stray", csv("time_s,coolant_c,ambient_c", parked_drive, (at, degrees) => {
      "{at},{if at == 1200 { -40 } else { degrees }},{if at <= 750 { -4 } else { 2 }}\n"
    }))

    expect answer("stray until=12:30")
      == Report {
        samples: "26 of 61 over 12:30, with 1 glitch repaired",
        ambient: "-4.0 °C, from the log",
        model: "heating 11.3 °C/min, time constant 26.5 min, RMS error 0.3 °C",
        plateau: "88.0 °C",
        expected: "82.0 °C within 14:03",
        verdict: "healthy: reached 82.0 °C at 9:00",
      }.on("stray")

    write_log("hole", csv("time_s,coolant_c", parked_drive, (at, degrees) => {
      if 1200 < at < 1500 { "" } else { "{at},{degrees}\n" }
    }))

    expect answer("hole until=12:30\nhole until=12:30 gap=300\nhole until=5:00")
      == [
        no_verdict("hole", "a gap of 300s at 20:00 is longer than the limit of 30s"),
        Report { ..parked_report, samples: "26 of 52 over 12:30" }.on("hole"),
        no_verdict("hole", "too few samples (11, and it takes 20)"),
      ].join("")
  })
}

test "the garage that I park in doesn't give the ambient" with scenarios {
  drive = [
    -8, -4, 0, 4, 8, 12, 16, 20, 24, 27, 31, 34, 38, 41, 45, 48, 51, 54, 57, 60, 63, 66, 69, 72, 75,
    77, 80, 83, 85, 88, 88,
  ]

  garage = List.filled_by(50, i => 88 - (i + 1) / 2)
  with_folder(() => {
    write_log("garage", csv("time,coolant,ambient", drive + garage, (at, degrees) => {
      "{at},{degrees},{if at <= 900 { -8 } else { 15 }}\n"
    }))

    outdoors = Report {
      samples: "31 of 81 over 15:00",
      ambient: "-8.0 °C, from the log",
      model: "heating 8.5 °C/min, time constant 27.2 min, RMS error 0.2 °C",
      plateau: "85.0 °C",
      expected: "82.0 °C within 14:57",
      verdict: "healthy: reached 82.0 °C at 13:30",
    }

    as_set = Report {
      ..outdoors,
      ambient: "15.0 °C, as you set it",
      model: "heating 7.7 °C/min, time constant 27.2 min, RMS error 0.2 °C",
      expected: "82.0 °C within 10:12",
      verdict: "slow: reached 82.0 °C, but not until 13:30",
    }

    whole = Report {
      ..as_set,
      samples: "81 over 40:00",
      ambient: "15.0 °C, from the log",
      plateau: "76.0 °C",
      verdict: "unsteady: reached 82.0 °C at 13:30, then fell to 63.0 °C",
    }

    expect answer("garage until=15:00\n!! ambient=15\ngarage until=40:00")
      == [outdoors.on("garage"), as_set.on("garage"), whole.on("garage")].join("")
  })
}

test "an ambient row counts if it's before the first left-out sample's, whatever its time"
    with scenarios {
  text = csv("time;PID;VALUE", winter_drive + List.filled(6, 88), (at, degrees) => {
    airs = match at {
      0 => "1;Ambient;-9\n"
      720 => "721;Ambient;-6\n722;Ambient;-6\n"
      750 => "751;Ambient;-12\n"
      780 => "781;Ambient;-12\n"
      else => ""
    }

    "{at};Coolant;{degrees}\n{airs}"
  })

  with_folder(() => {
    write_log("pids", text)
    until_12 = Report {
      samples: "25 of 31 over 12:00",
      ambient: "-6.0 °C, from the log",
      model: "heating 10.8 °C/min, time constant 26.8 min, RMS error 0.2 °C",
      plateau: "88.0 °C",
      expected: "82.0 °C within 14:29",
      verdict: "healthy: reached 82.0 °C at 10:00",
    }

    earlier = Report {
      samples: "24 of 31 over 11:30",
      ambient: "-9.0 °C, from the log",
      model: "heating 10.9 °C/min, time constant 26.8 min, RMS error 0.2 °C",
      plateau: "86.0 °C",
      expected: "82.0 °C within 15:10",
      verdict: "healthy: reached 82.0 °C at 10:00",
    }

    expect answer("pids until=12:00\npids until=11:59") == until_12.on("pids") + earlier.on("pids")
  })
}

test "ambient cells that all come after parking are ignored, unless one is bad" with scenarios {
  text = csv("time,coolant,ambient", winter_drive + List.filled(6, 88), (at, degrees) => {
    "{at},{degrees},{if at <= 720 { "" } else { "15" }}\n"
  })

  with_folder(() => {
    write_log("late", text)
    expect answer("late until=12:00")
      == Report { ..winter_report, samples: "25 of 31 over 12:00" }.on("late")

    write_log("late", "{text}930,88,warm\n")
    expect answer("late until=12:00{each("", " ambient=-8")}")
      == no_verdict("late", "line 33: ambient \"warm\" isn't a number")
  })
}
