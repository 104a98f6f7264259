// Telling an engine that's stuck open from one that's still climbing, by the three-minute rule and
// the rule on a late climb.
import server/scenarios
import ../main { with_folder }
import ./harness { ambient_csv, answer, plain_csv, write_log }
import ./reports { Report, close_call, no_verdict, poor_fit, still_climbing, stuck_open }

test "coolant that warms in town and falls on the motorway is stuck open" with scenarios {
  with_folder(() => {
    write_log("motorway", ambient_csv(0, [
      35, 39, 43, 46, 49, 51, 53, 55, 57, 59, 60, 61, 62, 63, 64, 65, 65, 66, 66, 67, 67, 67, 68,
      68, 68, 68, 69, 69, 69, 69, 69, 65, 61, 58, 56, 54, 52, 50, 49, 48, 47, 46, 46, 45, 45, 44,
      44, 44, 43, 43, 43, 43, 43, 43, 42, 42, 42, 42, 42, 42, 42,
    ]))
    motorway = Report {
      samples: "61 over 30:00",
      ambient: "0.0 °C, from the log",
      model: "heating -7.7 °C/min, no cooling seen, RMS error 8.1 °C",
      plateau: "45.0 °C",
      expected: "82.0 °C within 13:11",
      verdict: stuck_open,
      cautions: [poor_fit],
    }

    expect answer("motorway\ncompare")
      == [
        motorway.on("motorway"),
        "Log           Ambient  Opening  Plateau  Expected  Verdict\n",
        "motorway.csv   0.0 °C  82.0 °C  45.0 °C     13:11  STUCK OPEN\n",
      ].join("")
  })
}

test "coolant that sits at 79 °C for ten minutes is stuck open, and a close call" with scenarios {
  with_folder(() => {
    climb = [
      4, 12, 19, 24, 29, 33, 36, 39, 41, 43, 45, 46, 47, 48, 49, 50, 50, 51, 51, 51, 52, 52, 52, 52,
      52, 56, 59, 61, 63, 65, 67, 68, 70, 71, 72, 73, 74, 74, 75, 75, 76, 76, 77, 77, 77, 78, 78,
      78, 78, 78, 78,
    ]
    write_log("level", ambient_csv(4, climb + List.filled(22, 79)))
    expect answer("level")
      == Report {
        samples: "73 over 36:00",
        ambient: "4.0 °C, from the log",
        model: "heating 7.6 °C/min, time constant 10.4 min, RMS error 3.3 °C",
        plateau: "79.0 °C",
        expected: "82.0 °C within 12:21",
        verdict: stuck_open,
        cautions: [close_call, poor_fit],
      }.on("level")
  })
}

test "exactly 180 seconds at the highest reading is still climbing, and 181 isn't" with scenarios {
  with_folder(() => {
    level = ambient_csv(10, List.filled_by(37, i => min(10 + 2 * i, 70)))
    write_log("level", level)
    write_log("over", "{level}1081,70,10\n")
    climbing = Report {
      samples: "37 over 18:00",
      ambient: "10.0 °C, from the log",
      model: "heating 4.9 °C/min, time constant 29.5 min, RMS error 1.7 °C",
      plateau: "not in sight",
      expected: "82.0 °C within 11:09",
      verdict: still_climbing,
    }

    stopped = Report {
      ..climbing,
      samples: "38 over 18:01",
      model: "heating 5.0 °C/min, time constant 26.1 min, RMS error 1.8 °C",
      plateau: "70.0 °C",
      verdict: stuck_open,
    }

    expect answer("level\nover") == climbing.on("level") + stopped.on("over")
  })
}

test "an early stray that's repaired isn't the highest reading" with scenarios {
  with_folder(() => {
    readings = List.filled_by(31, i => if i == 5 { 80 } else { 10 + 2 * i })
    write_log("stray", ambient_csv(10, readings))
    expect answer("stray")
      == Report {
        samples: "31 over 15:00, with 1 glitch repaired",
        ambient: "10.0 °C, from the log",
        model: "heating 4.0 °C/min, no cooling seen, RMS error 0.3 °C",
        plateau: "not in sight",
        expected: "82.0 °C within 11:09",
        verdict: still_climbing,
      }.on("stray")
  })
}

test "an early peak changes neither a low fitted plateau nor a reason for no verdict"
    with scenarios {
  with_folder(() => {
    write_log("fall", ambient_csv(0, [
      0, 8, 15, 21, 27, 32, 36, 40, 43, 46, 49, 51, 53, 55, 56, 58, 59, 60, 61, 62, 62, 63, 64, 64,
      65, 65, 65, 66, 66, 66, 66, 64, 62, 60, 59, 58, 57, 56, 55, 54, 54, 53, 53, 52, 52, 52, 51,
      51, 51, 51, 51,
    ]))
    short = [0, 19, 32, 40, 45, 49, 51, 52, 53, 54, 54] + List.filled(14, 55)
    write_log("short", ambient_csv(0, short))
    fall = Report {
      samples: "51 over 25:00",
      ambient: "0.0 °C, from the log",
      model: "heating 22.4 °C/min, time constant 2.6 min, RMS error 4.9 °C",
      plateau: "58.9 °C",
      expected: "82.0 °C within 13:11",
      verdict: stuck_open,
      cautions: [poor_fit],
    }

    expect answer("fall\nshort")
      == fall.on("fall")
        + no_verdict("short", "the log ends at 12:00, and has to go past the expected 13:11")
  })
}

test "an engine that idles and is then driven is still climbing, and not stuck open"
    with scenarios {
  with_folder(() => {
    write_log("idle", plain_csv([
      0, 5, 9, 13, 16, 20, 23, 25, 28, 30, 32, 34, 36, 38, 39, 41, 42, 43, 44, 45, 46, 47, 48, 48,
      49, 49, 50, 50, 51, 51, 52, 52, 52, 53, 53, 53, 53, 54, 54, 54, 54, 59, 63, 68, 72, 76, 80,
    ]))
    idle = Report {
      samples: "47 over 23:00",
      ambient: "0.0 °C, assumed from the first reading",
      model: "heating 6.6 °C/min, time constant 10.8 min, RMS error 4.6 °C",
      plateau: "not in sight",
      expected: "82.0 °C within 13:11",
      verdict: still_climbing,
      cautions: [poor_fit],
    }

    expect answer("idle\ncompare")
      == [
        idle.on("idle"),
        "Log       Ambient  Opening       Plateau  Expected  Verdict\n",
        "idle.csv   0.0 °C  82.0 °C  not in sight     13:11  slow\n",
      ].join("")
  })
}

test "a late reading 5.0 °C above the plateau is stuck open, and a tenth more isn't"
    with scenarios {
  (last, plateau, verdict) =
    each(("65.5", "60.5 °C", stuck_open), ("65.6", "not in sight", still_climbing))

  climb = [
    0, 7, 13, 19, 24, 28, 32, 35, 38, 41, 43, 45, 47, 48, 50, 51, 52, 53, 54, 54, 55, 56, 56, 57,
    57, 57, 58, 58, 58, 58,
  ]

  with_folder(() => {
    rising = plain_csv(climb + List.filled(9, 59) + List.filled(10, 60) + [63])
    write_log("late", "{rising}1500,{last}\n")
    expect answer("late")
      == Report {
        samples: "51 over 25:00",
        ambient: "0.0 °C, assumed from the first reading",
        model: "heating 14.9 °C/min, time constant 4.1 min, RMS error 0.9 °C",
        plateau,
        expected: "82.0 °C within 13:11",
        verdict,
      }.on("late")
  })
}

test "a climb past the plateau counts for exactly 180 seconds" with scenarios {
  idle = [
    0, 6, 12, 16, 20, 24, 27, 30, 33, 35, 37, 39, 40, 42, 43, 44, 45, 46, 47, 47, 48, 48, 49, 49,
    49, 50, 50, 50, 50,
  ]
    + List.filled(9, 51)
    + List.filled(13, 52)

  with_folder(() => {
    at = plain_csv(idle + [57, 62] + List.filled(7, 66))
    write_log("at", at)
    write_log("over", "{at}1771,66\n")
    climbing = Report {
      samples: "60 over 29:30",
      ambient: "0.0 °C, assumed from the first reading",
      model: "heating 9.8 °C/min, time constant 5.8 min, RMS error 4.1 °C",
      plateau: "not in sight",
      expected: "82.0 °C within 13:11",
      verdict: still_climbing,
      cautions: [poor_fit],
    }

    stopped = Report {
      ..climbing,
      samples: "61 over 29:31",
      model: "heating 9.5 °C/min, time constant 6.1 min, RMS error 4.2 °C",
      plateau: "57.8 °C",
      verdict: stuck_open,
    }

    expect answer("at\nover") == climbing.on("at") + stopped.on("over")
  })
}
