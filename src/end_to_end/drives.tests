// Drives that several tests use, each with its report as a plain log. Their readings are in °C, and
// 30 seconds apart.
import ./reports { Report, stuck_open }

// A thermostat that's stuck open, on a morning of -5 °C.
pub const lukewarm = [
  -5, 1, 7, 12, 16, 21, 24, 28, 31, 34, 36, 38, 40, 42, 44, 45, 47, 48, 49, 50, 51, 52, 53, 53, 54,
  55, 55, 56, 56, 56, 57, 57, 57, 58, 58, 58, 58, 58, 59, 59, 59,
]

pub const lukewarm_report = Report {
  samples: "41 over 20:00",
  ambient: "-5.0 °C, assumed from the first reading",
  model: "heating 12.9 °C/min, time constant 5.0 min, RMS error 0.3 °C",
  plateau: "60.1 °C",
  expected: "82.0 °C within 14:16",
  verdict: stuck_open,
}

// A sound engine on a morning of 4 °C.
pub const sound_drive = [
  4, 9, 15, 20, 25, 30, 35, 39, 44, 48, 53, 57, 61, 65, 69, 73, 77, 80, 84, 87, 88, 88, 88, 88, 88,
  88, 88, 88, 88, 88, 88,
]

pub const sound_report = Report {
  samples: "31 over 15:00",
  ambient: "4.0 °C, assumed from the first reading",
  model: "heating 11.0 °C/min, time constant 20.1 min, RMS error 0.2 °C",
  plateau: "88.0 °C",
  expected: "82.0 °C within 12:21",
  verdict: "healthy: reached 82.0 °C at 9:00",
}

// A sound engine on a morning of 2 °C, which reaches exactly 82 °C at 9:00.
pub const chilly_drive = [
  2, 7, 13, 18, 23, 28, 33, 37, 42, 46, 51, 55, 59, 63, 67, 71, 75, 78, 82, 85, 88, 88, 88, 88, 88,
  88, 88, 88, 88, 88, 88,
]

pub const chilly_report = Report {
  ..sound_report,
  ambient: "2.0 °C, assumed from the first reading",
  expected: "82.0 °C within 12:46",
}

// A sound engine on a morning of -8 °C, up to 12:00.
pub const winter_drive = [
  -8, -3, 3, 8, 13, 18, 23, 28, 32, 37, 42, 46, 50, 55, 59, 63, 67, 71, 75, 79, 83, 86, 88, 88, 88,
]

pub const winter_report = Report {
  samples: "25 over 12:00",
  ambient: "-8.0 °C, assumed from the first reading",
  model: "heating 10.9 °C/min, time constant 26.8 min, RMS error 0.2 °C",
  plateau: "88.0 °C",
  expected: "82.0 °C within 14:57",
  verdict: "healthy: reached 82.0 °C at 10:00",
}

// A thermostat that stays shut. The log's first 22 readings go up to 112 °C.
pub const boiling = [
  10, 16, 22, 28, 34, 39, 45, 50, 55, 60, 65, 70, 75, 79, 84, 88, 92, 97, 101, 105, 108, 112, 116,
  119, 123, 126, 128, 128, 128, 128, 128, 128, 128, 128, 128, 128, 128, 128, 128, 128, 128,
]

pub const boiling_report = Report {
  samples: "41 over 20:00",
  ambient: "10.0 °C, assumed from the first reading",
  model: "heating 12.4 °C/min, time constant 20.9 min, RMS error 0.2 °C",
  plateau: "128.0 °C",
  expected: "82.0 °C within 11:09",
  verdict: "OVERHEATING: passed 115.0 °C at 11:00, and peaked at 128.0 °C",
}

// A log that warms up as `boiling` does, but holds 88 °C after its first 16 readings.
pub const held_report = Report {
  ..boiling_report,
  plateau: "88.0 °C",
  verdict: "healthy: reached 82.0 °C at 7:00",
}
