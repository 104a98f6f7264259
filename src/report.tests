import ./engines { Engine, log_of }

fn report_on(log: CoolantLog) -> Text {
  found = diagnosis.diagnose(log, Settings {}) catch refusal {
    return of_refusal(refusal, Settings {})
  }

  of_diagnosis(log, found, Settings {})
}

const stuck = Engine { ambient: -8, rise: 70, time_constant: 300 }

test "a report has the plateau, the expected time and the verdict" {
  expect report_on(stuck.drive(25m)).lines() == [
    "  Samples   301 over 25:00",
    "  Ambient   -8.0 °C, from the log",
    "  Model     heating 14.0 °C/min, time constant 5.0 min, RMS error 0.3 °C",
    "  Plateau   61.9 °C",
    "  Expected  82.0 °C within 14:57",
    "  Verdict   STUCK OPEN: stayed below 82.0 °C past the expected time",
  ]
}

test "each other verdict is explained" {
  climb = List.filled_by(30, i => 3 * i)
  slow = Engine { ambient: -8, rise: 130, time_constant: 1200 }
  expect report_on(log_of(climb)).contains("healthy: reached 82.0 °C at 4:40\n")
  expect report_on(log_of(climb + [70]))
    .contains("unsteady: reached 82.0 °C at 4:40, then fell to 70.0 °C\n")
  expect report_on(slow.drive(30m)).contains("slow: reached 82.0 °C, but not until 23:20\n")
  expect report_on(slow.drive(16m)).contains("Plateau   not in sight\n")
  expect report_on(slow.drive(16m)).contains("slow: still climbing")
}

test "a doubtful verdict gets a caution" {
  expect report_on(Engine { ..stuck, rise: 88 }.drive(25m)).contains("Caution   it's a close call")
  stop_and_go = List.filled_by(150, i => min(3 * i, 55 + i % 20))
  expect report_on(log_of(stop_and_go)).contains("Caution   the model fits poorly")
}

test "no verdict comes with its reason" {
  expect report_on(log_of([1, 2])) == "  No verdict  too few samples (2, and it takes 20)\n"
  expect report_on(stuck.drive(10m))
    == "  No verdict  the log ends at 10:00, and has to go past the expected 14:57\n"

  samples = stuck.drive(25m).samples.filter(sample => not (100s < sample.at < 145s))
  expect report_on(CoolantLog { samples })
    == "  No verdict  a gap of 45s at 1:40 is longer than the limit of 30s\n"
}
