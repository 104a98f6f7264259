import ./engines {
  Dongle, Engine, StartTenths, Weather, log_of, quick_climb, steady_climb, stuck, with_ambient,
}
import ./reader/log_file

const sound = Engine { ambient: -8, rise: 220, time_constant: 1200, holds_at: 88.0 }

pub fn verdict_of(log: CoolantLog) -> Verdict { diagnose(log, Settings {}).verdict }

// A log with no strays can start this close to the limit on a cold start.
type WeatherWithHeatwaves = Ambient where -40 <= it <= 45
type SoundRise = Int where 200 <= it <= 400
type SoundTimeConstant = Int where 500 <= it <= 1400
pub type Seconds = Int where 0 <= it <= 2400

test "a sound engine is never called anything but healthy, whenever its log stops" (
  ambient: WeatherWithHeatwaves,
  rise: SoundRise,
  time_constant: SoundTimeConstant,
  seconds: Seconds,
) {
  log = Engine { ambient, rise, time_constant, holds_at: 88.0 }.drive(seconds * 1s)
  verdict = verdict_of(log) catch _ {
    expect seconds < 1500
    return
  }

  expect verdict is :healthy(_)
}

// In a deep frost, a stray -40 can be too near its neighbors to be repaired, and yet too far from a
// later reading.
fn has_stray_left(log: CoolantLog, dongle: Dongle, until: Duration) -> Bool {
  dongle.strays > 0 and log.samples.any(sample => sample.at <= until and sample.coolant == -40)
}

// Noise can delay a reading by a few samples, so these engines have that much time in hand.
type BriskTimeConstant = Int where 500 <= it <= 1100

test "a sound engine is healthy through noise and stray readings, whenever its log stops" (
  ambient: Weather,
  rise: SoundRise,
  time_constant: BriskTimeConstant,
  seconds: Seconds,
  dongle: Dongle,
) {
  log = dongle.record(Engine { ambient, rise, time_constant, holds_at: 88.0 }.drive(seconds * 1s))
  verdict = verdict_of(log) catch refusal {
    expect match refusal {
      :too_few_samples(_) | :never_warmed(_) | :ended_early(_, _) => seconds < 1200
      // A stray first reading gives way to one up to 20 seconds later, and up to 18 °C warmer.
      :warm_start(_) => log.glitch_count > 0 and ambient + 18 > 50
      :too_fast(at) => has_stray_left(log, dongle, at)
      else => false
    }

    return
  }

  expect verdict is :healthy(_)
}

test "a sound engine isn't stuck open, however long the dongle was logging before it started" (
  ambient: Weather,
  rise: SoundRise,
  time_constant: SoundTimeConstant,
  wait: Seconds,
  seconds: Seconds,
  dongle: Dongle,
) {
  engine = Engine { ambient, rise, time_constant, holds_at: 88.0, starts_at: wait }
  log = dongle.record(engine.drive((wait + seconds / 4) * 1s))
  verdict = verdict_of(log) catch _ { return }

  // A few seconds' rise can be lost in the noise. Such a log still gets its verdict, so README.md
  // says to start the log and the engine together.
  is_barely_run = seconds / 4 < 30 and dongle.noise > 0
  expect verdict is :healthy(_) | :opened_late(_) | :still_climbing
    or (verdict is :stuck_open and is_barely_run)
}

test "noise in a long wait doesn't hide the start of a climb" {
  engine = Engine { ambient: 0, rise: 297, time_constant: 500, starts_at: 1932 }
  dongle = Dongle { noise: 1, strays: 4, has_ambient: false, seed: 0 }
  expect verdict_of(dongle.record(engine.drive(1950s))) == :still_climbing
}

type LowPlateau = Int where 56 <= it <= 80
pub type StuckTimeConstant = Int where 120 <= it <= 900

test "an engine that levels off low is flagged, even through noise" (
  ambient: WeatherWithHeatwaves,
  plateau: LowPlateau,
  time_constant: StuckTimeConstant,
) {
  var log = Engine { ambient, rise: plateau - ambient.to_int(:floor), time_constant }.drive(1h)
  noisy = List.filled_by(log.samples.size, i => {
    Sample { ..log.samples[i], coolant: log.samples[i].coolant - Celsius(i * i % 3) }
  })

  expect verdict_of(CoolantLog { ..log, samples: noisy }) == :stuck_open
}

type StuckPlateau = Int where 56 <= it <= 78

test "a stuck engine is flagged, with its own plateau, through noise and stray readings" (
  ambient: Weather,
  plateau: StuckPlateau,
  time_constant: StuckTimeConstant,
  dongle: Dongle,
) {
  engine = Engine { ambient, rise: plateau - ambient.to_int(:floor), time_constant }
  log = dongle.record(engine.drive(45m))
  found = diagnose(log, Settings {}) catch refusal {
    if refusal is :too_fast(at) and has_stray_left(log, dongle, at) { return }
    fail refusal
  }

  expect found.verdict == :stuck_open
  expect found.plateau is some(level) and (level - ambient - Celsius(engine.rise)).abs() <= 1.5
}

test "the plateau is fitted if the thermostat never opens, and measured if it does" {
  expect diagnose(stuck.drive(25m), Settings {}).plateau is some(level)
    and (level - 62).abs() <= 0.3
  expect diagnose(sound.drive(25m), Settings {}).plateau == Celsius(88)
}

test "a slow engine isn't stuck open" {
  slow = Engine { ..sound, rise: 130 }
  expect verdict_of(slow.drive(21m)) == :still_climbing
  expect verdict_of(slow.drive(40m)) is :opened_late(_)
}

fn after_steady_climb(readings: [Int]) -> (Verdict, Celsius?) {
  found = diagnose(log_of(steady_climb() + readings), Settings {})
  (found.verdict, found.plateau)
}

test "only a new highest reading restarts the three minutes" {
  dip = List.filled(18, 69)
  expect after_steady_climb(dip + [70]) == (:stuck_open, 69)
  expect after_steady_climb(dip + [71]) == (:still_climbing, none)
}

test "a fall in the last three minutes goes unnoticed" {
  fall = List.filled_by(19, i => 69 - i / 2)
  expect after_steady_climb(fall[..18]) == (:still_climbing, none)
  expect after_steady_climb(fall) == (:stuck_open, 65)
}

test "the plateau after a peak counts the peak, and nothing before it" {
  expect after_steady_climb(List.filled(10, 69) + List.filled(10, 68)) == (:stuck_open, 69)
  expect after_steady_climb(List.filled(9, 69) + List.filled(10, 68)) == (:stuck_open, 68)
  expect after_steady_climb([72] + List.filled(10, 71) + List.filled(10, 70)) == (:stuck_open, 71)
}

test "the three minutes are exact, whatever time the dongle counts from" (start: StartTenths) {
  overrun = each(0, 1)
  var text = "time,coolant\n"
  for i, reading in steady_climb() + List.filled(18, 70) {
    tenths = start + 100 * i + if i > 120 { overrun } else { 0 }
    text.add("{tenths / 10}.{tenths % 10},{reading}\n")
  }

  expect verdict_of(log_file.parse(text))
    == if overrun == 0 { Verdict.still_climbing } else { Verdict.stuck_open }
}

test "an engine may dip ten degrees after it opens, but no more" {
  expect verdict_of(log_of(quick_climb() + [72, 85])) == :healthy(280s)
  expect verdict_of(log_of(quick_climb() + [71, 85])) == :fell_back(280s, 71)
}

test "ambient comes from the setting, then the column, then the first reading" {
  log = with_ambient(stuck.drive(25m), 3)
  expect diagnose(log, Settings { ambient: 1 }).ambient == 1
  expect diagnose(log, Settings {}).ambient == 3
  expect diagnose(with_ambient(log, none), Settings {}).ambient == -8
  expect verdict_of(with_ambient(log, 215)) fails :impossible_ambient(_)
}

test "any readings get a verdict or a reason" (bytes: List<u8>) {
  // With five minutes between samples, no change is too fast to be fitted.
  stretch = each(1, 30)
  samples = log_of([0] + bytes.map(byte => Int(byte) - 40)).samples
    .map(sample => Sample { ..sample, at: stretch * sample.at })
  settings = Settings { min_samples: 2, max_gap: 5m, ambient: 60, opening: 65 }
  _ = diagnose(CoolantLog { samples }, settings) catch _ { return }
}

test "an engine that starts late, and is climbing fast when its log ends, isn't stuck open" {
  climb = [11, 17, 23, 29, 34, 40, 45, 50, 55, 60, 65, 70, 74]
  readings = List.filled(51, 5) + climb[..each(2..=13)]
  samples = log_of(readings).samples.map(sample => Sample { ..sample, at: 3 * sample.at })
  found = diagnose(CoolantLog { samples }, Settings {})
  expect found.plateau is none and found.verdict == :still_climbing
}

test "nor is one whose log is too long for every sample to be surveyed" {
  engine = Engine { ambient: 5, rise: 250, time_constant: 1200, starts_at: each(3000, 20_000) }
  expect verdict_of(engine.drive((engine.starts_at + each(60, 120, 300)) * 1s)) == :still_climbing
}
