// A reading above 115.0 °C.
import server/scenarios
import ../main { with_folder }
import ./drives { boiling, boiling_report, held_report }
import ./harness { answer, plain_csv, write_log }
import ./reports { Report, no_verdict }

test "an engine that boils is overheating, whatever the opening temperature" with scenarios {
  with_folder(() => {
    write_log("boil", plain_csv(boiling))
    expect answer("boil") == boiling_report.on("boil")
    expect answer("boil opening={each(65, 110)}").contains("  Verdict   {boiling_report.verdict}\n")
  })
}

test "exactly 115.0 °C isn't overheating, and a tenth more is" with scenarios {
  with_folder(() => {
    climb = plain_csv(boiling[..22] + [115, 115, 115, 115])
    write_log("level", "{climb}780,115\n")
    write_log("over", "{climb}780,115.1\n")
    level = Report { ..held_report, samples: "27 over 13:00", plateau: "108.0 °C" }
    verdict = "OVERHEATING: passed 115.0 °C at 13:00, and peaked at 115.1 °C"
    expect answer("level\nover\ncompare")
      == [
        level.on("level"),
        Report { ..level, verdict }.on("over"),
        "Log        Ambient  Opening   Plateau  Expected  Verdict\n",
        "level.csv  10.0 °C  82.0 °C  108.0 °C     11:09  healthy\n",
        "over.csv   10.0 °C  82.0 °C  108.0 °C     11:09  OVERHEATING\n",
      ].join("")
  })
}

test "overheating takes the place of slow and unsteady" with scenarios {
  with_folder(() => {
    write_log("late", plain_csv([
      0, 4, 8, 12, 15, 19, 22, 26, 29, 32, 35, 38, 41, 44, 47, 50, 53, 55, 58, 60, 63, 65, 68, 70,
      72, 74, 76, 79, 81, 83, 84, 86, 88, 90, 92, 93, 95, 97, 98, 100, 101, 103, 104, 105, 107, 108,
      109, 111, 112, 113, 114, 115, 116, 117, 119, 120, 121,
    ]))
    expect answer("late")
      == Report {
        samples: "57 over 28:00",
        ambient: "0.0 °C, assumed from the first reading",
        model: "heating 7.8 °C/min, time constant 21.5 min, RMS error 0.3 °C",
        plateau: "104.0 °C",
        expected: "82.0 °C within 13:11",
        verdict: "OVERHEATING: passed 115.0 °C at 26:00, and peaked at 121.0 °C",
      }.on("late")

    write_log("drop", plain_csv(boiling[..24] + [121, 121, 113, 105, 97, 89, 81, 73, 65]))
    expect answer("drop")
      == Report {
        ..boiling_report,
        samples: "33 over 16:00",
        plateau: "101.0 °C",
        verdict: "OVERHEATING: passed 115.0 °C at 11:00, and peaked at 121.0 °C",
      }.on("drop")
  })
}

test "a stray 215 that's repaired isn't overheating" with scenarios {
  with_folder(() => {
    write_log("stray", plain_csv(boiling[..16] + [88, 88, 88, 88, 215, 88, 88, 88, 88]))
    samples = "25 over 12:00, with 1 glitch repaired"
    expect answer("stray") == Report { ..held_report, samples }.on("stray")
  })
}

test "an engine that boils after until is still overheating" with scenarios {
  with_folder(() => {
    write_log("boil", plain_csv(boiling))
    expect answer("boil until=10:00\ncompare")
      == [
        Report { ..boiling_report, samples: "21 of 41 over 10:00", plateau: "97.0 °C" }.on("boil"),
        "Log       Ambient  Opening  Plateau  Expected  Verdict\n",
        "boil.csv  10.0 °C  82.0 °C  97.0 °C     11:09  OVERHEATING\n",
      ].join("")
  })
}

test "a log that boils still gets no verdict if it's thin or starts warm" with scenarios {
  with_folder(() => {
    write_log("gap", plain_csv(boiling).replace("\n300,65\n", "\n300,\n"))
    write_log("warm", plain_csv(boiling[8..]))
    write_log("boil", plain_csv(boiling))
    expect answer("gap\nwarm\nboil samples=42")
      == [
        no_verdict("gap", "a gap of 60s at 4:30 is longer than the limit of 30s"),
        no_verdict("warm", "not a cold start (it begins at 55.0 °C)"),
        no_verdict("boil", "too few samples (41, and it takes 42)"),
      ].join("")
  })
}
