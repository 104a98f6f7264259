import ./engines { Dongle, Engine, log_of, quick_climb, stuck, with_ambient }
import ./expected

// The report on a log, or its reason for no verdict.
pub fn report_on(log: CoolantLog, settings: Settings = Settings {}) -> Text {
  found = diagnosis.diagnose(log, settings) catch refusal { return of_refusal(refusal, settings) }
  of_diagnosis(log, found, settings)
}

test "a report has the plateau, the expected time and the verdict" {
  expect report_on(stuck.drive(25m)).lines() == [
    "  Samples   301 over 25:00",
    "  Ambient   -8.0 °C, from the log",
    "  Model     heating 14.0 °C/min, time constant 5.0 min, RMS error 0.3 °C",
    "  Plateau   61.9 °C",
    "  Expected  82.0 °C within 14:57",
    "  Verdict   STUCK OPEN: stayed below 82.0 °C past the expected time",
  ]
}

test "each other verdict is explained" {
  slow = Engine { ambient: -8, rise: 130, time_constant: 1200 }
  expect report_on(log_of(quick_climb())).contains("healthy: reached 82.0 °C at 4:40\n")
  expect report_on(log_of(quick_climb() + [70]))
    .contains("unsteady: reached 82.0 °C at 4:40, then fell to 70.0 °C\n")
  expect report_on(slow.drive(30m)).contains("slow: reached 82.0 °C, but not until 23:20\n")
  expect report_on(slow.drive(16m)).contains("Plateau   not in sight\n")
  expect report_on(slow.drive(16m)).contains("slow: still climbing")
}

test "a doubtful verdict gets a caution" {
  expect report_on(Engine { ..stuck, rise: 88 }.drive(25m)).contains("Caution   it's a close call")
  stop_and_go = List.filled_by(150, i => min(3 * i, 55 + i % 20))
  expect report_on(log_of(stop_and_go)).contains("Caution   the model fits poorly")
}

test "no verdict comes with its reason" {
  expect report_on(log_of([1, 2])) == "  No verdict  too few samples (2, and it takes 20)\n"
  expect report_on(stuck.drive(10m))
    == "  No verdict  the log ends at 10:00, and has to go past the expected 14:57\n"

  samples = stuck.drive(25m).samples.filter(sample => not (100s < sample.at < 145s))
  expect report_on(CoolantLog { samples })
    == "  No verdict  a gap of 45s at 1:40 is longer than the limit of 30s\n"
}

// The report's verdict, or its reason for none, without the label.
fn conclusion(readings: [Int], settings: Settings, ambient: units.Reading? = none) -> Text {
  text = report_on(with_ambient(log_of(readings), ambient), settings)
  if text.strip_prefix("  No verdict") is some(reason) { return reason.trim() }
  lines = text.lines().map(line => Text(line.trim()))
  verdicts = lines.filter_map(line => Text(try line.strip_prefix("Verdict")?.trim()))
  expect verdicts.size == 1
  verdicts[0]
}

// At this ambient and opening temperature, the expected time is 4:50.
const custom = Settings { ambient: 54.9, opening: 90, min_samples: 5, max_gap: 15s }

test "each verdict's line has its own word and figures, up to the edges of its rule" {
  expect expected.warm_up_time(54.9, 90) == 290s
  climb = copy quick_climb()[..29]
  expect conclusion(climb + [90, 80], custom) == "healthy: reached 90.0 °C at 4:50"
  expect conclusion(climb + [89, 90, 80], custom) == "slow: reached 90.0 °C, but not until 5:00"
  expect conclusion(climb + [87, 89], custom)
    == "slow: still climbing toward 90.0 °C when the log ends"
  expect conclusion(climb + [90, 79, 78, 91], custom)
    == "unsteady: reached 90.0 °C at 4:50, then fell to 78.0 °C"
  expect conclusion(climb + [89, 90, 79], custom)
    == "unsteady: reached 90.0 °C at 5:00, then fell to 79.0 °C"
  expect conclusion(climb + [90, 116, 118, 102, 86, 70], custom)
    == "OVERHEATING: passed 115.0 °C at 5:00, and peaked at 118.0 °C"
  expect conclusion([20, 40, 53, 62, 68, 72, 75, 77] + List.filled(23, 80), custom)
    == "STUCK OPEN: stayed below 90.0 °C past the expected time"
}

test "each reason for no verdict has its own figures" {
  expect conclusion([1, 2, 3, 4], custom) == "too few samples (4, and it takes 5)"
  expect conclusion([1, 2, 3, 4, 5], Settings { ..custom, max_gap: 9.5s })
    == "a gap of 10s at 0:00 is longer than the limit of 9.5s"
  expect conclusion([1, 2, 3, 34, 35], custom)
    == "the coolant changes too fast at 0:30, so check the dongle and the time's unit"
  expect conclusion([51, 60, 70, 80, 90], custom) == "not a cold start (it begins at 51.0 °C)"
  expect conclusion([4, 8, 13, 9, 7], custom)
    == "the coolant only got to 13.0 °C, so was the engine running?"
  expect conclusion([4, 8, 14, 9, 7], Settings { ..custom, ambient: none }, ambient: 60.1)
    == "the log's ambient of 60.1 °C can't be right"
  expect conclusion([4, 8, 14, 9, 7], custom)
    == "the log ends at 0:40, and has to go past the expected 4:50"
}

test "a report says where its ambient came from" {
  log = stuck.drive(25m)
  expect report_on(log, Settings { ambient: 3 }).contains("3.0 °C, as you set it\n")
  expect report_on(with_ambient(log, 2)).contains("2.0 °C, from the log\n")
  expect report_on(with_ambient(log, none)).contains("-8.0 °C, assumed from the first reading\n")
}

test "the Samples line has both counts, and the last kept time, if any sample is left out" {
  log = stuck.drive(25m)
  expect report_on(log, Settings { until: 25m - 1s }).lines()[0]
    == "  Samples   300 of 301 over 24:55"
  expect report_on(CoolantLog { ..log, glitch_count: 2 }, Settings { until: 20m }).lines()[0]
    == "  Samples   241 of 301 over 20:00, with 2 glitches repaired"
}

test "an until that leaves nothing out doesn't change a report" (
  rise: u8,
  length: u8,
  dongle: Dongle,
) {
  // A log can't be read if noise takes it past 215 °C.
  log = dongle.record(Engine { ..stuck, rise, holds_at: 213.0 }.drive(length * 10s))
  expect report_on(log, Settings { until: length * 10s + each(0s, 1h) }) == report_on(log)
}

test "the limits on cautions are exact" {
  log = stuck.drive(25m)
  found = diagnosis.diagnose(log, Settings {})
  expect cautions(log, Diagnosis { ..found, plateau: 79 }, 82).size == 1
  expect cautions(log, Diagnosis { ..found, plateau: 78.9 }, 82).is_empty()
  expect cautions(log, Diagnosis { ..found, plateau: 82, verdict: :healthy(5m) }, 82).is_empty()
  rms_error = each(3.0, 3.001)
  expect cautions(log, Diagnosis { ..found, fit: thermal.Fit { ..found.fit, rms_error } }, 82).size
    == if rms_error == 3.0 { 0 } else { 1 }
}

test "compare prints a line for every fit, in order, however many there are" (count: u8) {
  outcomes = List.filled_by(count, i => Outcome { name: "{i}.csv", opening: 82, found: none })
  names = comparison(outcomes).lines().map(line => Text(line.cut(' ').0))
  expect names == ["Log"] + outcomes.map(outcome => outcome.name)
}
