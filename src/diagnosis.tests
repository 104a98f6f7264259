import ./engines { Dongle, Engine, Weather, log_of, quick_climb, steady_climb, stuck, with_ambient }
import ./reader/log_file

const sound = Engine { ambient: -8, rise: 220, time_constant: 1200, holds_at: 88.0 }

fn verdict_of(log: CoolantLog) -> Verdict { diagnose(log, Settings {}).verdict }

// A log with no strays can start this close to the limit on a cold start.
type WeatherWithHeatwaves = Ambient where -40 <= it <= 45
type SoundRise = Int where 200 <= it <= 400
type SoundTimeConstant = Int where 500 <= it <= 1400
type Seconds = Int where 0 <= it <= 2400

test "a sound engine is never called anything but healthy, whenever its log stops" (
  ambient: WeatherWithHeatwaves,
  rise: SoundRise,
  time_constant: SoundTimeConstant,
  seconds: Seconds,
) {
  log = Engine { ambient, rise, time_constant, holds_at: 88.0 }.drive(seconds * 1s)
  verdict = verdict_of(log) catch _ {
    expect seconds < 1500
    return
  }

  expect verdict is :healthy(_)
}

// In a deep frost, a stray -40 can be too near its neighbors to be repaired, and yet too far from a
// later reading.
fn has_stray_left(log: CoolantLog, dongle: Dongle, until: Duration) -> Bool {
  dongle.strays > 0 and log.samples.any(sample => sample.at <= until and sample.coolant == -40)
}

test "a stray that's too small to repair can still be too fast" {
  engine = Engine { ambient: -30, rise: 400, time_constant: 500, holds_at: 88.0 }
  log = Dongle { noise: 2, strays: 30, has_ambient: true, seed: 6 }.record(engine.drive(150s))
  expect log.samples[2].coolant == -40 and log.samples[3].coolant == -12
  expect verdict_of(log) fails :too_fast(15s)
}

// Noise can delay a reading by a few samples, so these engines have that much time in hand.
type BriskTimeConstant = Int where 500 <= it <= 1100

test "a sound engine is healthy through noise and stray readings, whenever its log stops" (
  ambient: Weather,
  rise: SoundRise,
  time_constant: BriskTimeConstant,
  seconds: Seconds,
  dongle: Dongle,
) {
  log = dongle.record(Engine { ambient, rise, time_constant, holds_at: 88.0 }.drive(seconds * 1s))
  verdict = verdict_of(log) catch refusal {
    expect match refusal {
      :too_few_samples(_) | :never_warmed(_) | :ended_early(_, _) => seconds < 1200
      // A stray first reading gives way to one up to 20 seconds later, and up to 18 °C warmer.
      :warm_start(_) => log.glitch_count > 0 and ambient + 18 > 50
      :too_fast(at) => has_stray_left(log, dongle, at)
      else => false
    }

    return
  }

  expect verdict is :healthy(_)
}

test "a sound engine isn't stuck open, however long the dongle was logging before it started" (
  ambient: Weather,
  rise: SoundRise,
  time_constant: SoundTimeConstant,
  wait: Seconds,
  seconds: Seconds,
  dongle: Dongle,
) {
  engine = Engine { ambient, rise, time_constant, holds_at: 88.0, starts_at: wait }
  log = dongle.record(engine.drive((wait + seconds / 4) * 1s))
  verdict = verdict_of(log) catch _ { return }

  // A few seconds' rise can be lost in the noise. Such a log still gets its verdict, so README.md
  // says to start the log and the engine together.
  is_barely_run = seconds / 4 < 30 and dongle.noise > 0
  expect verdict is :healthy(_) | :opened_late(_) | :still_climbing
    or (verdict is :stuck_open and is_barely_run)
}

test "noise in a long wait doesn't hide the start of a climb" {
  engine = Engine { ambient: 0, rise: 297, time_constant: 500, starts_at: 1932 }
  dongle = Dongle { noise: 1, strays: 4, has_ambient: false, seed: 0 }
  expect verdict_of(dongle.record(engine.drive(1950s))) == :still_climbing
}

type LowPlateau = Int where 56 <= it <= 80
type StuckTimeConstant = Int where 120 <= it <= 900

test "an engine that levels off low is flagged, even through noise" (
  ambient: WeatherWithHeatwaves,
  plateau: LowPlateau,
  time_constant: StuckTimeConstant,
) {
  var log = Engine { ambient, rise: plateau - ambient.to_int(:floor), time_constant }.drive(1h)
  noisy = List.filled_by(log.samples.size, i => {
    Sample { ..log.samples[i], coolant: log.samples[i].coolant - Celsius(i * i % 3) }
  })

  expect verdict_of(CoolantLog { ..log, samples: noisy }) == :stuck_open
}

type StuckPlateau = Int where 56 <= it <= 78

test "a stuck engine is flagged, with its own plateau, through noise and stray readings" (
  ambient: Weather,
  plateau: StuckPlateau,
  time_constant: StuckTimeConstant,
  dongle: Dongle,
) {
  engine = Engine { ambient, rise: plateau - ambient.to_int(:floor), time_constant }
  log = dongle.record(engine.drive(45m))
  found = diagnose(log, Settings {}) catch refusal {
    if refusal is :too_fast(at) and has_stray_left(log, dongle, at) { return }
    fail refusal
  }

  expect found.verdict == :stuck_open
  expect found.plateau is some(level) and (level - ambient - Celsius(engine.rise)).abs() <= 1.5
}

test "the plateau is fitted if the thermostat never opens, and measured if it does" {
  expect diagnose(stuck.drive(25m), Settings {}).plateau is some(level)
    and (level - 62).abs() <= 0.3
  expect diagnose(sound.drive(25m), Settings {}).plateau == Celsius(88)
}

test "a log has to go past the expected time, which depends on the ambient" {
  log = stuck.drive(12m)
  expect verdict_of(log) fails :ended_early(_, _)
  expect diagnose(log, Settings { ambient: 15 }).verdict == :stuck_open

  at_20 = Engine { ..stuck, ambient: 20, rise: 40 }.drive(555s).samples
  ending_at_expected = at_20 + [Sample { at: 557s, coolant: 54 }]
  expect verdict_of(CoolantLog { samples: ending_at_expected }) fails :ended_early(_, _)
}

test "a slow engine isn't stuck open" {
  slow = Engine { ..sound, rise: 130 }
  expect verdict_of(slow.drive(21m)) == :still_climbing
  expect verdict_of(slow.drive(40m)) is :opened_late(_)
}

fn after_steady_climb(readings: [Int]) -> (Verdict, Celsius?) {
  found = diagnose(log_of(steady_climb() + readings), Settings {})
  (found.verdict, found.plateau)
}

test "only a new highest reading restarts the three minutes" {
  dip = List.filled(18, 69)
  expect after_steady_climb(dip + [70]) == (:stuck_open, 69)
  expect after_steady_climb(dip + [71]) == (:still_climbing, none)
}

test "a fall in the last three minutes goes unnoticed" {
  fall = List.filled_by(19, i => 69 - i / 2)
  expect after_steady_climb(fall[..18]) == (:still_climbing, none)
  expect after_steady_climb(fall) == (:stuck_open, 65)
}

test "the plateau after a peak counts the peak, and nothing before it" {
  expect after_steady_climb(List.filled(10, 69) + List.filled(10, 68)) == (:stuck_open, 69)
  expect after_steady_climb(List.filled(9, 69) + List.filled(10, 68)) == (:stuck_open, 68)
  expect after_steady_climb([72] + List.filled(10, 71) + List.filled(10, 70)) == (:stuck_open, 71)
}

type StartTenths = Int where 0 <= it <= 20_000_000_000  // Some dongles count from 1970.

test "the three minutes are exact, whatever time the dongle counts from" (start: StartTenths) {
  overrun = each(0, 1)
  var text = "time,coolant\n"
  for i, reading in steady_climb() + List.filled(18, 70) {
    tenths = start + 100 * i + if i > 120 { overrun } else { 0 }
    text.add("{tenths / 10}.{tenths % 10},{reading}\n")
  }

  expect verdict_of(log_file.parse(text))
    == if overrun == 0 { Verdict.still_climbing } else { Verdict.stuck_open }
}

test "the limit on a change is exact, whatever time the dongle counts from" (start: StartTenths) {
  // This moves 1.1 °C a second, so it's 20 °C over the pace after 200 seconds.
  (first, step) = each((-50, 11), (200, -11))
  var text = "time,coolant\n"
  for i in 0..=201 {
    tenths = start + 10 * i
    text.add("{tenths / 10}.{tenths % 10},{F64(10 * first + step * i) / 10.0}\n")
  }

  expect verdict_of(log_file.parse(text)) fails :too_fast(201s)
}

test "an engine may dip ten degrees after it opens, but no more" {
  expect verdict_of(log_of(quick_climb() + [72, 85])) == :healthy(280s)
  expect verdict_of(log_of(quick_climb() + [71, 85])) == :fell_back(280s, 71)
}

test "the limits on samples and gaps are exact" {
  expect verdict_of(log_of([])) fails :too_few_samples(0)
  expect verdict_of(log_of(List.filled_by(19, i => 5 * i))) fails :too_few_samples(19)
  log = log_of(List.filled_by(20, i => 5 * i))
  expect diagnose(log, Settings { max_gap: 10s }).verdict is :healthy(_)
  expect diagnose(log, Settings { max_gap: 9999ms }) fails :long_gap(_, _)
}

test "too few samples are named before a change that's too fast" {
  expect verdict_of(log_of([0, 0, 90])) fails :too_few_samples(3)
}

test "a stopped clock is named after too few samples and a long gap, and before a fast change" {
  log = CoolantLog { ..log_of(List.filled(19, 0) + [90]), repeats_after_last: 4 }
  expect diagnose(log, Settings { until: 1m }) fails :too_few_samples(7)
  expect diagnose(log, Settings { max_gap: 9s }) fails :long_gap(0s, 10s)
  expect diagnose(log, Settings { max_gap: 39s }) fails :clock_stopped(190s, 4)
  expect diagnose(log, Settings { max_gap: 40s }) fails :too_fast(190s)
}

test "a stop is measured exactly, even at the longest times that a log can have" {
  log = log_file.parse("time,coolant\n-5e11,5\n" + "5e11,90\n".repeat(101))
  settings = Settings { min_samples: 2, max_gap: log.samples[1].at }
  expect diagnose(CoolantLog { ..log, repeats_before_last: 98 }, settings) fails :clock_stopped(
    _, _,
  )
  expect diagnose(CoolantLog { ..log, repeats_before_last: 99 }, settings).verdict
    is :opened_late(_)
}

test "a log that isn't of a warm-up gets no verdict" {
  expect verdict_of(log_of(List.filled(200, 60))) fails :warm_start(_)
  expect verdict_of(log_of(List.filled(200, 4))) fails :never_warmed(_)
}

test "ambient comes from the setting, then the column, then the first reading" {
  log = with_ambient(stuck.drive(25m), 3)
  expect diagnose(log, Settings { ambient: 1 }).ambient == 1
  expect diagnose(log, Settings {}).ambient == 3
  expect diagnose(with_ambient(log, none), Settings {}).ambient == -8
  expect verdict_of(with_ambient(log, 215)) fails :impossible_ambient(_)
}

test "any readings get a verdict or a reason" (bytes: List<u8>) {
  // With five minutes between samples, no change is too fast to be fitted.
  stretch = each(1, 30)
  samples = log_of([0] + bytes.map(byte => Int(byte) - 40)).samples
    .map(sample => Sample { ..sample, at: stretch * sample.at })
  settings = Settings { min_samples: 2, max_gap: 5m, ambient: 60, opening: 65 }
  _ = diagnose(CoolantLog { samples }, settings) catch _ { return }
}

test "an engine that starts late, and is climbing fast when its log ends, isn't stuck open" {
  climb = [11, 17, 23, 29, 34, 40, 45, 50, 55, 60, 65, 70, 74]
  readings = List.filled(51, 5) + climb[..each(2..=13)]
  samples = log_of(readings).samples.map(sample => Sample { ..sample, at: 3 * sample.at })
  found = diagnose(CoolantLog { samples }, Settings {})
  expect found.plateau is none and found.verdict == :still_climbing
}

test "nor is one whose log is too long for every sample to be surveyed" {
  engine = Engine { ambient: 5, rise: 250, time_constant: 1200, starts_at: each(3000, 20_000) }
  expect verdict_of(engine.drive((engine.starts_at + each(60, 120, 300)) * 1s)) == :still_climbing
}

fn verdict_until(readings: [Int], until: Duration) -> Verdict {
  diagnose(log_of(readings), Settings { until }).verdict
}

test "a sample at exactly until is kept, and a later one isn't" {
  parked = quick_climb() + [80, 71]
  expect verdict_until(parked, 310s) == :fell_back(280s, 71)
  expect verdict_until(parked, 310s - 1us) == :healthy(280s)
}

test "only kept samples count toward the fewest, the rise and the expected time" {
  expect verdict_until(quick_climb(), 189s) fails :too_few_samples(19)
  expect verdict_until([], 0s) fails :too_few_samples(0)
  expect verdict_until(List.filled(20, 0) + quick_climb(), 235s) fails :never_warmed(9)
  expect verdict_until(quick_climb(), 275s) fails :ended_early(270s, _)
}

test "the three minutes count back from the last kept sample" {
  held = steady_climb() + List.filled(60, 70)
  expect verdict_until(held, 23m + 9s) == :still_climbing
  expect verdict_until(held, 23m + 10s) == :stuck_open
}

test "a gap or a fast change after until still means no verdict" {
  expect verdict_until(quick_climb() + [87, 20], 290s) fails :too_fast(310s)
  samples = log_of(quick_climb()).samples + [Sample { at: 321s, coolant: 87 }]
  expect diagnose(CoolantLog { samples }, Settings { until: 290s }) fails :long_gap(290s, 321s)
  expect diagnose(CoolantLog { samples }, Settings { until: 1m }) fails :too_few_samples(7)
}

test "until never hides overheating from a log that gets a verdict" {
  boil = [90, 105, 116, 121, 110]
  expect verdict_until(quick_climb() + boil, 290s) == :overheating(320s, 121)
  expect verdict_until(quick_climb() + boil, 320s) == :overheating(320s, 116)
  expect verdict_until(quick_climb() + boil, 270s) fails :ended_early(_, _)
  expect verdict_until(quick_climb() + [100, 115], 290s) == :healthy(280s)

  // Without the boiling, these would be still climbing and stuck open.
  held = steady_climb() + List.filled(30, 70)
  expect verdict_until(held + boil, each(20m, 25m)) == :overheating(1530s, 121)
}

type AnyRise = Int where 20 <= it <= 220

test "a log is judged as if it had been trimmed by hand, unless it only overheats later" (
  ambient: Weather,
  rise: AnyRise,
  time_constant: StuckTimeConstant,
  seconds: Seconds,
  after_parking: List<Bool>,
) {
  var samples = Engine { ambient, rise, time_constant, holds_at: 88.0 }.drive(seconds * 1s).samples
  trimmed = with_ambient(CoolantLog { samples }, ambient)
  for is_rise in after_parking {
    last = samples[samples.size - 1]
    coolant = (last.coolant + if is_rise { 15 } else { -10 }).clamp(-60, 215)
    samples.push(Sample { at: last.at + 30s, coolant })
  }

  settings = Settings { until: seconds * 1s }
  by_hand = diagnose(trimmed, Settings {}) catch refusal {
    expect diagnose(with_ambient(CoolantLog { samples }, ambient), settings) fails reason
      and reason == refusal
    return
  }

  found = diagnose(with_ambient(CoolantLog { samples }, ambient), settings)
  expect Diagnosis { ..found, verdict: by_hand.verdict } == by_hand
  if samples.any(sample => sample.coolant > 115) {
    expect found.verdict is :overheating(_, _)
  } else {
    expect found.verdict == by_hand.verdict
  }
}
