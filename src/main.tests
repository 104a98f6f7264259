// These tests run the real main on a simulated machine, and so do those in end_to_end/.
import server/scenarios { CommandResult, run_command, start_command }
import ./end_to_end/drives {
  boiling, boiling_report, held_report, lukewarm, lukewarm_report, winter_drive, winter_report,
}
import ./end_to_end/harness { ambient_csv, answer, clock_at, csv, plain_csv, write_log }
import ./end_to_end/reports {
  Report, close_call, cut_short, no_verdict, poor_fit, still_climbing, stuck_open,
}

// Installs the program beside a folder, logs/, that has no log in it yet.
pub fn with_folder(scene: fn()) {
  others: List<(Str, [u8])> = [("logs/notes.txt", ""), ("logs/._cold.csv", "")]
  scenarios.run(main, autostart: false, files: others, scene)
}

test "an engine that boils is overheating, whatever the opening temperature" with scenarios {
  with_folder(() => {
    write_log("boil", plain_csv(boiling))
    expect answer("boil") == boiling_report.on("boil")
    expect answer("boil opening={each(65, 110)}").contains("  Verdict   {boiling_report.verdict}\n")
  })
}

test "exactly 115.0 °C isn't overheating, and a tenth more is" with scenarios {
  with_folder(() => {
    climb = plain_csv(boiling[..22] + [115, 115, 115, 115])
    write_log("level", "{climb}780,115\n")
    write_log("over", "{climb}780,115.1\n")
    level = Report { ..held_report, samples: "27 over 13:00", plateau: "108.0 °C" }
    verdict = "OVERHEATING: passed 115.0 °C at 13:00, and peaked at 115.1 °C"
    expect answer("level\nover\ncompare")
      == [
        level.on("level"),
        Report { ..level, verdict }.on("over"),
        "Log        Ambient  Opening   Plateau  Expected  Verdict\n",
        "level.csv  10.0 °C  82.0 °C  108.0 °C     11:09  healthy\n",
        "over.csv   10.0 °C  82.0 °C  108.0 °C     11:09  OVERHEATING\n",
      ].join("")
  })
}

test "overheating takes the place of slow and unsteady" with scenarios {
  with_folder(() => {
    write_log("late", plain_csv([
      0, 4, 8, 12, 15, 19, 22, 26, 29, 32, 35, 38, 41, 44, 47, 50, 53, 55, 58, 60, 63, 65, 68, 70,
      72, 74, 76, 79, 81, 83, 84, 86, 88, 90, 92, 93, 95, 97, 98, 100, 101, 103, 104, 105, 107, 108,
      109, 111, 112, 113, 114, 115, 116, 117, 119, 120, 121,
    ]))
    expect answer("late")
      == Report {
        samples: "57 over 28:00",
        ambient: "0.0 °C, assumed from the first reading",
        model: "heating 7.8 °C/min, time constant 21.5 min, RMS error 0.3 °C",
        plateau: "104.0 °C",
        expected: "82.0 °C within 13:11",
        verdict: "OVERHEATING: passed 115.0 °C at 26:00, and peaked at 121.0 °C",
      }.on("late")

    write_log("drop", plain_csv(boiling[..24] + [121, 121, 113, 105, 97, 89, 81, 73, 65]))
    expect answer("drop")
      == Report {
        ..boiling_report,
        samples: "33 over 16:00",
        plateau: "101.0 °C",
        verdict: "OVERHEATING: passed 115.0 °C at 11:00, and peaked at 121.0 °C",
      }.on("drop")
  })
}

test "a stray 215 that's repaired isn't overheating" with scenarios {
  with_folder(() => {
    write_log("stray", plain_csv(boiling[..16] + [88, 88, 88, 88, 215, 88, 88, 88, 88]))
    samples = "25 over 12:00, with 1 glitch repaired"
    expect answer("stray") == Report { ..held_report, samples }.on("stray")
  })
}

test "a log that boils still gets no verdict if it's thin or starts warm" with scenarios {
  with_folder(() => {
    write_log("gap", plain_csv(boiling).replace("\n300,65\n", "\n300,\n"))
    write_log("warm", plain_csv(boiling[8..]))
    write_log("boil", plain_csv(boiling))
    expect answer("gap\nwarm\nboil samples=42")
      == [
        no_verdict("gap", "a gap of 60s at 4:30 is longer than the limit of 30s"),
        no_verdict("warm", "not a cold start (it begins at 55.0 °C)"),
        no_verdict("boil", "too few samples (41, and it takes 42)"),
      ].join("")
  })
}

test "coolant that warms in town and falls on the motorway is stuck open" with scenarios {
  with_folder(() => {
    write_log("motorway", ambient_csv(0, [
      35, 39, 43, 46, 49, 51, 53, 55, 57, 59, 60, 61, 62, 63, 64, 65, 65, 66, 66, 67, 67, 67, 68,
      68, 68, 68, 69, 69, 69, 69, 69, 65, 61, 58, 56, 54, 52, 50, 49, 48, 47, 46, 46, 45, 45, 44,
      44, 44, 43, 43, 43, 43, 43, 43, 42, 42, 42, 42, 42, 42, 42,
    ]))
    motorway = Report {
      samples: "61 over 30:00",
      ambient: "0.0 °C, from the log",
      model: "heating -7.7 °C/min, no cooling seen, RMS error 8.1 °C",
      plateau: "45.0 °C",
      expected: "82.0 °C within 13:11",
      verdict: stuck_open,
      cautions: [poor_fit],
    }

    expect answer("motorway\ncompare")
      == [
        motorway.on("motorway"),
        "Log           Ambient  Opening  Plateau  Expected  Verdict\n",
        "motorway.csv   0.0 °C  82.0 °C  45.0 °C     13:11  STUCK OPEN\n",
      ].join("")
  })
}

test "coolant that sits at 79 °C for ten minutes is stuck open, and a close call" with scenarios {
  with_folder(() => {
    climb = [
      4, 12, 19, 24, 29, 33, 36, 39, 41, 43, 45, 46, 47, 48, 49, 50, 50, 51, 51, 51, 52, 52, 52, 52,
      52, 56, 59, 61, 63, 65, 67, 68, 70, 71, 72, 73, 74, 74, 75, 75, 76, 76, 77, 77, 77, 78, 78,
      78, 78, 78, 78,
    ]
    write_log("level", ambient_csv(4, climb + List.filled(22, 79)))
    expect answer("level")
      == Report {
        samples: "73 over 36:00",
        ambient: "4.0 °C, from the log",
        model: "heating 7.6 °C/min, time constant 10.4 min, RMS error 3.3 °C",
        plateau: "79.0 °C",
        expected: "82.0 °C within 12:21",
        verdict: stuck_open,
        cautions: [close_call, poor_fit],
      }.on("level")
  })
}

test "exactly 180 seconds at the highest reading is still climbing, and 181 isn't" with scenarios {
  with_folder(() => {
    level = ambient_csv(10, List.filled_by(37, i => min(10 + 2 * i, 70)))
    write_log("level", level)
    write_log("over", "{level}1081,70,10\n")
    climbing = Report {
      samples: "37 over 18:00",
      ambient: "10.0 °C, from the log",
      model: "heating 4.9 °C/min, time constant 29.5 min, RMS error 1.7 °C",
      plateau: "not in sight",
      expected: "82.0 °C within 11:09",
      verdict: still_climbing,
    }

    stopped = Report {
      ..climbing,
      samples: "38 over 18:01",
      model: "heating 5.0 °C/min, time constant 26.1 min, RMS error 1.8 °C",
      plateau: "70.0 °C",
      verdict: stuck_open,
    }

    expect answer("level\nover") == climbing.on("level") + stopped.on("over")
  })
}

test "an early stray that's repaired isn't the highest reading" with scenarios {
  with_folder(() => {
    readings = List.filled_by(31, i => if i == 5 { 80 } else { 10 + 2 * i })
    write_log("stray", ambient_csv(10, readings))
    expect answer("stray")
      == Report {
        samples: "31 over 15:00, with 1 glitch repaired",
        ambient: "10.0 °C, from the log",
        model: "heating 4.0 °C/min, no cooling seen, RMS error 0.3 °C",
        plateau: "not in sight",
        expected: "82.0 °C within 11:09",
        verdict: still_climbing,
      }.on("stray")
  })
}

test "an early peak changes neither a low fitted plateau nor a reason for no verdict"
    with scenarios {
  with_folder(() => {
    write_log("fall", ambient_csv(0, [
      0, 8, 15, 21, 27, 32, 36, 40, 43, 46, 49, 51, 53, 55, 56, 58, 59, 60, 61, 62, 62, 63, 64, 64,
      65, 65, 65, 66, 66, 66, 66, 64, 62, 60, 59, 58, 57, 56, 55, 54, 54, 53, 53, 52, 52, 52, 51,
      51, 51, 51, 51,
    ]))
    short = [0, 19, 32, 40, 45, 49, 51, 52, 53, 54, 54] + List.filled(14, 55)
    write_log("short", ambient_csv(0, short))
    fall = Report {
      samples: "51 over 25:00",
      ambient: "0.0 °C, from the log",
      model: "heating 22.4 °C/min, time constant 2.6 min, RMS error 4.9 °C",
      plateau: "58.9 °C",
      expected: "82.0 °C within 13:11",
      verdict: stuck_open,
      cautions: [poor_fit],
    }

    expect answer("fall\nshort")
      == fall.on("fall")
        + no_verdict("short", "the log ends at 12:00, and has to go past the expected 13:11")
  })
}

test "an engine that idles and is then driven is still climbing, and not stuck open"
    with scenarios {
  with_folder(() => {
    write_log("idle", plain_csv([
      0, 5, 9, 13, 16, 20, 23, 25, 28, 30, 32, 34, 36, 38, 39, 41, 42, 43, 44, 45, 46, 47, 48, 48,
      49, 49, 50, 50, 51, 51, 52, 52, 52, 53, 53, 53, 53, 54, 54, 54, 54, 59, 63, 68, 72, 76, 80,
    ]))
    idle = Report {
      samples: "47 over 23:00",
      ambient: "0.0 °C, assumed from the first reading",
      model: "heating 6.6 °C/min, time constant 10.8 min, RMS error 4.6 °C",
      plateau: "not in sight",
      expected: "82.0 °C within 13:11",
      verdict: still_climbing,
      cautions: [poor_fit],
    }

    expect answer("idle\ncompare")
      == [
        idle.on("idle"),
        "Log       Ambient  Opening       Plateau  Expected  Verdict\n",
        "idle.csv   0.0 °C  82.0 °C  not in sight     13:11  slow\n",
      ].join("")
  })
}

test "a late reading 5.0 °C above the plateau is stuck open, and a tenth more isn't"
    with scenarios {
  (last, plateau, verdict) =
    each(("65.5", "60.5 °C", stuck_open), ("65.6", "not in sight", still_climbing))

  climb = [
    0, 7, 13, 19, 24, 28, 32, 35, 38, 41, 43, 45, 47, 48, 50, 51, 52, 53, 54, 54, 55, 56, 56, 57,
    57, 57, 58, 58, 58, 58,
  ]

  with_folder(() => {
    rising = plain_csv(climb + List.filled(9, 59) + List.filled(10, 60) + [63])
    write_log("late", "{rising}1500,{last}\n")
    expect answer("late")
      == Report {
        samples: "51 over 25:00",
        ambient: "0.0 °C, assumed from the first reading",
        model: "heating 14.9 °C/min, time constant 4.1 min, RMS error 0.9 °C",
        plateau,
        expected: "82.0 °C within 13:11",
        verdict,
      }.on("late")
  })
}

test "a climb past the plateau counts for exactly 180 seconds" with scenarios {
  idle = [
    0, 6, 12, 16, 20, 24, 27, 30, 33, 35, 37, 39, 40, 42, 43, 44, 45, 46, 47, 47, 48, 48, 49, 49,
    49, 50, 50, 50, 50,
  ]
    + List.filled(9, 51)
    + List.filled(13, 52)

  with_folder(() => {
    at = plain_csv(idle + [57, 62] + List.filled(7, 66))
    write_log("at", at)
    write_log("over", "{at}1771,66\n")
    climbing = Report {
      samples: "60 over 29:30",
      ambient: "0.0 °C, assumed from the first reading",
      model: "heating 9.8 °C/min, time constant 5.8 min, RMS error 4.1 °C",
      plateau: "not in sight",
      expected: "82.0 °C within 13:11",
      verdict: still_climbing,
      cautions: [poor_fit],
    }

    stopped = Report {
      ..climbing,
      samples: "61 over 29:31",
      model: "heating 9.5 °C/min, time constant 6.1 min, RMS error 4.2 °C",
      plateau: "57.8 °C",
      verdict: stuck_open,
    }

    expect answer("at\nover") == climbing.on("at") + stopped.on("over")
  })
}

fn too_fast(name: Str, time: Str) -> Text {
  reason = "the coolant changes too fast at {time}, so check the dongle and the time's unit"
  no_verdict(name, reason)
}

// A sound engine, which gets to 88 °C at 10:00.
const sound_climb = [
  0, 6, 11, 17, 22, 27, 32, 37, 42, 46, 51, 55, 60, 64, 68, 72, 76, 80, 83, 87, 88,
]

test "three strays in a row mean no verdict, and two are repaired" with scenarios {
  with_folder(() => {
    write_log("high", plain_csv(lukewarm[..30] + [215, 215, 215] + lukewarm[33..]))
    expect answer("high") == too_fast("high", "15:00")

    write_log("low", plain_csv(sound_climb + [88, 88, 88, -40, -40, -40, 88, 88, 88, 88]))
    expect answer("low") == too_fast("low", "12:00")

    jump = List.filled(3, 0) + List.filled(22, 88)
    write_log("zero", csv("time_s,coolant_c", jump, (at, degrees) => "{at / 30},{degrees}\n"))
    expect answer("zero") == too_fast("zero", "0:03")

    write_log("pair", plain_csv(lukewarm[..30] + [215, 215] + lukewarm[32..]))
    expect answer("pair")
      == Report {
        ..lukewarm_report,
        samples: "41 over 20:00, with 2 glitches repaired",
        model: "heating 12.9 °C/min, time constant 5.1 min, RMS error 0.3 °C",
      }.on("pair")
  })
}

test "minutes that are read as seconds mean no verdict, though each step is small" with scenarios {
  readings = [
    0, 3, 6, 9, 12, 15, 18, 21, 24, 26, 29, 31, 34, 36, 38, 40, 42, 45, 47, 49, 50, 52, 54, 56, 58,
    59, 61, 63, 64, 66, 67, 68, 70, 71, 73, 74, 75, 76, 77, 79, 80, 81, 82, 83, 84, 85, 86, 87, 88,
    88, 88,
  ]

  with_folder(() => {
    write_log("unit", csv("time (m),coolant", readings, (at, degrees) => {
      "{F64(at) / 60.0},{degrees}\n"
    }))

    expect answer("unit") == too_fast("unit", "0:04")
  })
}

test "a fall of 50 °C in 30 seconds is believed, and a tenth more isn't" with scenarios {
  with_folder(() => {
    exact = plain_csv(sound_climb + List.filled(5, 38))
    write_log("exact", exact)
    expect answer("exact")
      == Report {
        samples: "26 over 12:30",
        ambient: "0.0 °C, assumed from the first reading",
        model: "heating 11.5 °C/min, time constant 20.0 min, RMS error 0.2 °C",
        plateau: "38.0 °C",
        expected: "82.0 °C within 13:11",
        verdict: "unsteady: reached 82.0 °C at 9:00, then fell to 38.0 °C",
      }.on("exact")

    write_log("over", exact.replace(",38\n", ",37.9\n"))
    expect answer("over") == too_fast("over", "10:30")
  })
}

test "a long gap is named before a change that's too fast, and a warm start after" with scenarios {
  with_folder(() => {
    strays = [215, 215, 215]
    text = plain_csv(lukewarm[..30] + strays + lukewarm[33..])
    write_log("gap", text.replace("\n1110,58\n", "\n1110,\n"))
    expect answer("gap")
      == no_verdict("gap", "a gap of 60s at 18:00 is longer than the limit of 30s")

    write_log("warm", plain_csv(strays + lukewarm[3..]))
    expect answer("warm") == too_fast("warm", "1:30")
  })
}

// A sound engine that's parked at 12:30, with a reading every 30 seconds.
const parked_drive = [
  0, 6, 11, 16, 22, 27, 32, 37, 41, 46, 51, 55, 60, 64, 68, 73, 77, 81, 85, 88, 88, 88, 88, 88, 88,
  88, 87, 86, 85, 84, 83, 82, 81, 80, 79, 78, 77, 76, 75, 74, 73, 72, 71, 70, 69, 69, 68, 67, 66,
  65, 64, 64, 63, 62, 61, 60, 60, 59, 58, 58, 57,
]

// The report on that drive with until=12:30.
const parked_report = Report {
  samples: "26 of 61 over 12:30",
  ambient: "0.0 °C, assumed from the first reading",
  model: "heating 11.1 °C/min, time constant 26.5 min, RMS error 0.3 °C",
  plateau: "88.0 °C",
  expected: "82.0 °C within 13:11",
  verdict: "healthy: reached 82.0 °C at 9:00",
}

test "an engine that cools after parking is unsteady, unless until says when" with scenarios {
  with_folder(() => {
    write_log("parked", plain_csv(parked_drive))
    expect answer("parked")
      == Report {
        ..parked_report,
        samples: "61 over 30:00",
        plateau: "74.0 °C",
        verdict: "unsteady: reached 82.0 °C at 9:00, then fell to 57.0 °C",
      }.on("parked")

    expect answer("parked until=12:30") == parked_report.on("parked")
  })
}

test "until keeps the samples up to its time, and only those count" with scenarios {
  with_folder(() => {
    write_log("parked", plain_csv(parked_drive))
    expect answer("parked until=9:29\nparked until=0:00")
      == no_verdict("parked", "too few samples (19, and it takes 20)")
        + no_verdict("parked", "too few samples (1, and it takes 20)")
    expect answer("parked until=09:30")
      == Report { ..parked_report, samples: "20 of 61 over 9:30", plateau: "85.0 °C" }.on("parked")
    expect answer("parked until=12:29")
      == Report { ..parked_report, samples: "25 of 61 over 12:00" }.on("parked")
    expect answer("parked until=30:00\nparked until=9999:59") == answer("parked\nparked")
  })
}

test "a drive that's parked before the expected time gets no verdict" with scenarios {
  with_folder(() => {
    write_log("shop", plain_csv([
      -10, -6, -1, 3, 7, 11, 15, 19, 23, 26, 30, 33, 37, 40, 44, 47, 50, 53, 57, 60, 63, 62, 61, 61,
      60, 60, 59, 58, 58, 57, 57, 56, 56, 55, 55, 54, 53, 53, 52, 52, 51, 51, 50, 50, 49, 49, 48,
      48, 47, 47, 46,
    ]))
    whole = Report {
      samples: "51 over 25:00",
      ambient: "-10.0 °C, assumed from the first reading",
      model: "heating 17.2 °C/min, time constant 3.8 min, RMS error 6.0 °C",
      plateau: "55.3 °C",
      expected: "82.0 °C within 15:24",
      verdict: stuck_open,
      cautions: [poor_fit],
    }

    expect answer("shop\nshop until=10:00")
      == whole.on("shop")
        + no_verdict("shop", "the log ends at 10:00, and has to go past the expected 15:24")
  })
}

test "an engine that's parked as it warms is still climbing, and not stuck open" with scenarios {
  with_folder(() => {
    write_log("van", plain_csv([
      0, 4, 7, 10, 14, 17, 20, 23, 26, 28, 31, 34, 36, 39, 41, 44, 46, 48, 50, 52, 54, 56, 58, 60,
      62, 63, 65, 67, 68, 70, 71, 73, 74, 73, 72, 71, 70, 70, 69, 68, 67, 66, 65, 65, 64, 63, 62,
      61, 61, 60, 59, 58, 58, 57, 56, 56, 55, 54, 54, 53, 52,
    ]))
    whole = Report {
      samples: "61 over 30:00",
      ambient: "0.0 °C, assumed from the first reading",
      model: "heating 12.3 °C/min, time constant 5.2 min, RMS error 6.5 °C",
      plateau: "64.7 °C",
      expected: "82.0 °C within 13:11",
      verdict: stuck_open,
      cautions: [poor_fit],
    }

    until_parked = Report {
      ..whole,
      samples: "33 of 61 over 16:00",
      model: "heating 7.2 °C/min, time constant 16.8 min, RMS error 0.3 °C",
      plateau: "not in sight",
      verdict: still_climbing,
      cautions: [],
    }

    expect answer("van\nvan until=16:00") == whole.on("van") + until_parked.on("van")
  })
}

test "until can be set, recalled and compared" with scenarios {
  with_folder(() => {
    write_log("cold", plain_csv([
      -8, -1, 5, 10, 15, 19, 23, 27, 30, 33, 35, 38, 40, 42, 43, 45, 46, 47, 48, 49, 50, 51, 52, 52,
      53, 53, 54, 54, 55, 55, 55, 56, 56, 56, 56, 56, 57, 57, 57, 57, 57, 56, 55, 55, 54, 53, 52,
      52, 51, 50, 49, 49, 48, 47, 47, 46, 45, 45, 44, 43, 43,
    ]))
    until_20 = Report {
      samples: "41 of 61 over 20:00",
      ambient: "-8.0 °C, assumed from the first reading",
      model: "heating 14.1 °C/min, time constant 4.7 min, RMS error 0.3 °C",
      plateau: "58.0 °C",
      expected: "82.0 °C within 14:57",
      verdict: stuck_open,
    }

    until_18 = Report { ..until_20, samples: "37 of 61 over 18:00", plateau: "57.9 °C" }

    whole = Report {
      ..until_20,
      samples: "61 over 30:00",
      model: "heating 16.9 °C/min, time constant 3.6 min, RMS error 3.8 °C",
      plateau: "52.5 °C",
      cautions: [poor_fit],
    }

    expect answer(
      "set\nset until=020:00\ncold\n!! until=18:00\n!! until=end\ncompare\nset\nset until=end\n"
    )
      == [
        "ambient=auto opening=82.0 gap=30 samples=20 until=end\n",
        "ambient=auto opening=82.0 gap=30 samples=20 until=20:00\n",
        until_20.on("cold"),
        until_18.on("cold"),
        whole.on("cold"),
        "Log       Ambient  Opening  Plateau  Expected  Verdict\n",
        "cold.csv  -8.0 °C  82.0 °C  58.0 °C     14:57  STUCK OPEN\n",
        "cold.csv  -8.0 °C  82.0 °C  57.9 °C     14:57  STUCK OPEN\n",
        "cold.csv  -8.0 °C  82.0 °C  52.5 °C     14:57  STUCK OPEN\n",
        "ambient=auto opening=82.0 gap=30 samples=20 until=20:00\n",
        "ambient=auto opening=82.0 gap=30 samples=20 until=end\n",
      ].join("")
  })
}

test "a mistaken until changes nothing" with scenarios {
  mistakes = [
    "set until=750",
    "set until=12:60",
    "set until=12:5",
    "set until=-1:00",
    "set until=10000:00",
    "set until=1:00:00",
    "set gap=60 until=",
    "parked until=12:30.5",
  ]

  with_folder(() => {
    write_log("parked", plain_csv(parked_drive))
    run = run_command("logs", input: "set until=5:00\n{mistakes.join("\n")}\nset\n")
    expect run == CommandResult {
      exit_code: 1,
      stdout: "ambient=auto opening=82.0 gap=30 samples=20 until=5:00\n".repeat(2),
      stderr: "warmup: until= takes a time such as 12:30, or end\n".repeat(mistakes.size),
    }
  })
}

test "the whole file still gives the glitches and any gap, but not the ambient" with scenarios {
  with_folder(() => {
    write_log("stray", csv("time_s,coolant_c,ambient_c", parked_drive, (at, degrees) => {
      "{at},{if at == 1200 { -40 } else { degrees }},{if at <= 750 { -4 } else { 2 }}\n"
    }))

    expect answer("stray until=12:30")
      == Report {
        samples: "26 of 61 over 12:30, with 1 glitch repaired",
        ambient: "-4.0 °C, from the log",
        model: "heating 11.3 °C/min, time constant 26.5 min, RMS error 0.3 °C",
        plateau: "88.0 °C",
        expected: "82.0 °C within 14:03",
        verdict: "healthy: reached 82.0 °C at 9:00",
      }.on("stray")

    write_log("hole", csv("time_s,coolant_c", parked_drive, (at, degrees) => {
      if 1200 < at < 1500 { "" } else { "{at},{degrees}\n" }
    }))

    expect answer("hole until=12:30\nhole until=12:30 gap=300\nhole until=5:00")
      == [
        no_verdict("hole", "a gap of 300s at 20:00 is longer than the limit of 30s"),
        Report { ..parked_report, samples: "26 of 52 over 12:30" }.on("hole"),
        no_verdict("hole", "too few samples (11, and it takes 20)"),
      ].join("")
  })
}

test "until counts from the first sample, over midnight, and a cut row is still told"
    with scenarios {
  top = "# made by a dongle app\ntime;PID;VALUE;UNITS\n23:54:00;Engine coolant temperature;-;℃"
  text = csv(top, parked_drive, (at, degrees) => {
    "{clock_at(23h + 55m, at)};Engine coolant temperature;{degrees};℃\n"
  })

  with_folder(() => {
    write_log("night", "{text}00:25:30;Engine cool")
    expect answer("night until=12:30")
      == Report { ..parked_report, cautions: [cut_short] }.on("night")
  })
}

test "an engine that boils after until is still overheating" with scenarios {
  with_folder(() => {
    write_log("boil", plain_csv(boiling))
    expect answer("boil until=10:00\ncompare")
      == [
        Report { ..boiling_report, samples: "21 of 41 over 10:00", plateau: "97.0 °C" }.on("boil"),
        "Log       Ambient  Opening  Plateau  Expected  Verdict\n",
        "boil.csv  10.0 °C  82.0 °C  97.0 °C     11:09  OVERHEATING\n",
      ].join("")
  })
}

test "an engine that boils after its clock has stopped gets no verdict" with scenarios {
  boil = [
    90, 92, 94, 96, 98, 100, 102, 104, 106, 109, 111, 113, 115, 117, 119, 121, 123, 125, 127, 130,
  ]
  readings = winter_drive + List.filled(6, 88) + boil
  text = csv("GPS Time,Device Time,coolant", readings, (at, degrees) => {
    "{clock_at(7h, min(at, 900))},{clock_at(7h, at)},{degrees}\n"
  })

  with_folder(() => {
    write_log("frozen", text)
    stopped = no_verdict("frozen", "the clock stops at 15:00, and 20 more readings follow")
    expect answer("frozen\nfrozen until=12:00\nfrozen gap=599") == stopped.repeat(3)
    expect answer("frozen gap=600")
      == Report { ..winter_report, samples: "31 over 15:00" }.on("frozen")
  })
}

test "a stop is measured at the log's own pace, and blanks don't count" with scenarios {
  quick = [
    -8, -4, -1, 3, 6, 10, 13, 16, 20, 23, 26, 29, 32, 35, 39, 42, 45, 48, 50, 53, 56, 59, 62, 64,
    67, 70, 72, 75, 78, 80, 83, 85, 88, 88, 88, 88, 88,
  ]

  // This has four rows every 20 seconds.
  fourfold = csv("time,coolant", quick, (at, degrees) => "{at * 2 / 3},{degrees}\n".repeat(4))
  with_folder(() => {
    write_log("once", plain_csv(winter_drive) + "720,88\n720,-\n720,\n")
    write_log("twice", plain_csv(winter_drive) + "720,88\n720,88\n")
    write_log("quick", fourfold)
    expect answer("once") == winter_report.on("once")
    quick_report = Report {
      ..winter_report,
      samples: "37 over 12:00",
      model: "heating 10.8 °C/min, time constant 27.3 min, RMS error 0.3 °C",
    }

    expect answer("twice\nquick")
      == no_verdict("twice", "the clock stops at 12:00, and 2 more readings follow")
        + quick_report.on("quick")
  })
}

test "the garage that I park in doesn't give the ambient" with scenarios {
  drive = [
    -8, -4, 0, 4, 8, 12, 16, 20, 24, 27, 31, 34, 38, 41, 45, 48, 51, 54, 57, 60, 63, 66, 69, 72, 75,
    77, 80, 83, 85, 88, 88,
  ]

  garage = List.filled_by(50, i => 88 - (i + 1) / 2)
  with_folder(() => {
    write_log("garage", csv("time,coolant,ambient", drive + garage, (at, degrees) => {
      "{at},{degrees},{if at <= 900 { -8 } else { 15 }}\n"
    }))

    outdoors = Report {
      samples: "31 of 81 over 15:00",
      ambient: "-8.0 °C, from the log",
      model: "heating 8.5 °C/min, time constant 27.2 min, RMS error 0.2 °C",
      plateau: "85.0 °C",
      expected: "82.0 °C within 14:57",
      verdict: "healthy: reached 82.0 °C at 13:30",
    }

    as_set = Report {
      ..outdoors,
      ambient: "15.0 °C, as you set it",
      model: "heating 7.7 °C/min, time constant 27.2 min, RMS error 0.2 °C",
      expected: "82.0 °C within 10:12",
      verdict: "slow: reached 82.0 °C, but not until 13:30",
    }

    whole = Report {
      ..as_set,
      samples: "81 over 40:00",
      ambient: "15.0 °C, from the log",
      plateau: "76.0 °C",
      verdict: "unsteady: reached 82.0 °C at 13:30, then fell to 63.0 °C",
    }

    expect answer("garage until=15:00\n!! ambient=15\ngarage until=40:00")
      == [outdoors.on("garage"), as_set.on("garage"), whole.on("garage")].join("")
  })
}

test "an ambient row counts if it's before the first left-out sample's, whatever its time"
    with scenarios {
  text = csv("time;PID;VALUE", winter_drive + List.filled(6, 88), (at, degrees) => {
    airs = match at {
      0 => "1;Ambient;-9\n"
      720 => "721;Ambient;-6\n722;Ambient;-6\n"
      750 => "751;Ambient;-12\n"
      780 => "781;Ambient;-12\n"
      else => ""
    }

    "{at};Coolant;{degrees}\n{airs}"
  })

  with_folder(() => {
    write_log("pids", text)
    until_12 = Report {
      samples: "25 of 31 over 12:00",
      ambient: "-6.0 °C, from the log",
      model: "heating 10.8 °C/min, time constant 26.8 min, RMS error 0.2 °C",
      plateau: "88.0 °C",
      expected: "82.0 °C within 14:29",
      verdict: "healthy: reached 82.0 °C at 10:00",
    }

    earlier = Report {
      samples: "24 of 31 over 11:30",
      ambient: "-9.0 °C, from the log",
      model: "heating 10.9 °C/min, time constant 26.8 min, RMS error 0.2 °C",
      plateau: "86.0 °C",
      expected: "82.0 °C within 15:10",
      verdict: "healthy: reached 82.0 °C at 10:00",
    }

    expect answer("pids until=12:00\npids until=11:59") == until_12.on("pids") + earlier.on("pids")
  })
}

test "ambient cells that all come after parking are ignored, unless one is bad" with scenarios {
  text = csv("time,coolant,ambient", winter_drive + List.filled(6, 88), (at, degrees) => {
    "{at},{degrees},{if at <= 720 { "" } else { "15" }}\n"
  })

  with_folder(() => {
    write_log("late", text)
    expect answer("late until=12:00")
      == Report { ..winter_report, samples: "25 of 31 over 12:00" }.on("late")

    write_log("late", "{text}930,88,warm\n")
    expect answer("late until=12:00{each("", " ambient=-8")}")
      == no_verdict("late", "line 33: ambient \"warm\" isn't a number")
  })
}

test "the folder has to exist, and is the current one by default" with scenarios {
  with_folder(() => {
    expect run_command("x")
      == CommandResult { exit_code: 2, stderr: "warmup: \"x\": no such file or folder\n" }
    expect run_command("", input: "list").stderr == "warmup: there are no .csv logs in the folder\n"
    expect run_command(each("logs logs", "--fast")).exit_code == 2
    expect run_command("--help").stdout.contains("usage")
  })
}

test "a reader that goes away ends the tool with 141" with scenarios {
  with_folder(() => {
    process = start_command("logs")
    process.close_output()
    process.type_text("help\n")
    expect process.wait_for_exit(1m) == 141
  })
}
