// Decides what a log says about the thermostat.
part rules/terms, rules/no_verdict, rules/verdicts, rules/figures, rules/until

import ./checks { Refusal, changes_too_fast, has_long_gap, has_stopped_clock, is_first_too_fast }
import ./coolant_log { AmbientReading, CoolantLog, Sample }
import ./expected
import ./median { is_median, median_of }
import ./parking { kept_samples, logged_ambient }
import ./settings { Settings }
import ./thermal
import ./units { Ambient, Celsius, Opening, Reading }

// A working thermostat lets the coolant dip a little as it opens.
const normal_dip: Celsius = 10

// Coolant that goes longer than this without a new highest reading has stopped climbing.
const longest_pause = 180s

// Coolant that has just climbed further than this above the model's plateau isn't leveling off.
const normal_overshoot: Celsius = 5

// This is above any opening temperature, so an engine that overheats has reached that too.
pub const hottest_normal: Celsius = 115

pub type Verdict =
  | healthy(opened: Duration)
  | opened_late(opened: Duration)
  | fell_back(opened: Duration, low: Reading)
  | still_climbing
  | stuck_open
  | overheating(passed: Duration, peak: Reading)

pub type AmbientSource = setting | column | first_reading

pub data Diagnosis {
  ambient: Ambient,
  ambient_source: AmbientSource,
  expected: Duration,
  fit: thermal.Fit,
  plateau: Celsius?,
  verdict: Verdict,
}

// The rules that this always follows are in rules/, where each has a name and a proof.
pub fn diagnose(log: CoolantLog, settings: Settings) -> Diagnosis {
  // Nothing from after `until` is ever given to the model.
  claim before thermal.fit(fitted, _) {
    every sample in fitted { not (settings.until is some(limit) and sample.at > limit) }
  }

  checks.check_log(log, settings)
  kept = kept_samples(log, settings)
  (reading, ambient_source) = find_ambient(log, settings)
  ambient = checks.check_ambient(reading)
  expected_time = expected.warm_up_time(ambient, settings.opening)
  checks.check_length(kept, settings.opening, expected_time)

  // Once the thermostat opens it sets the temperature, so the model only applies until then.
  opened = kept.find_where(sample => sample.coolant >= settings.opening)
  last = opened else kept.size - 1
  fit = thermal.fit(kept[..last + 1], ambient)
  (plateau, warm_up) = if opened is none {
    level = unopened_plateau(kept, fit, settings.opening)
    (level, judge_unopened(level, settings.opening))
  } else {
    held = kept[last..]
    (measured_plateau(held), judge_opened(held, settings.opening, expected_time))
  }

  // Overheating counts even after `until`. But it only replaces a verdict, so a log that `until`
  // leaves too short for one has already been refused.
  verdict = find_overheating(kept) else find_overheating(log.samples) else warm_up
  Diagnosis { ambient, ambient_source, expected: expected_time, fit, plateau, verdict }
}

fn find_ambient(log: CoolantLog, settings: Settings) -> (Reading, AmbientSource) {
  if settings.ambient is some(given) { return (given, :setting) }
  if logged_ambient(log, settings) is some(logged) { return (logged, :column) }
  (log.samples[0].coolant, :first_reading)
}

// Judges a log from its first sample at the opening temperature onward.
fn judge_opened(held: [Sample], opening: Opening, expected_time: Duration) -> Verdict {
  opened = held[0].at
  low = held.map(sample => sample.coolant).min() else panic("there's a first sample")
  if low < opening - normal_dip { return :fell_back(opened, low) }
  if opened <= expected_time { :healthy(opened) } else { :opened_late(opened) }
}

// Judges a log that never reached the opening temperature, and goes past the expected time.
fn judge_unopened(plateau: Celsius?, opening: Opening) -> Verdict {
  if plateau is some(level) and level < opening { :stuck_open } else { :still_climbing }
}

fn find_overheating(samples: [Sample]) -> Verdict? {
  too_hot = try samples.first_where(sample => sample.coolant > hottest_normal)
  peak = samples.map(sample => sample.coolant).max() else panic("there's a first sample")
  Verdict.overheating(too_hot.at, peak)
}

// Returns the plateau of a log that never reached the opening temperature. One curve can't follow a
// change of load, so it may see a plateau below coolant that's still climbing, or no low one in
// coolant that stopped long ago.
fn unopened_plateau(samples: [Sample], fit: thermal.Fit, opening: Opening) -> Celsius? {
  end = samples[samples.size - 1].at
  fitted = fitted_plateau(fit, end)
  first_peak = find_first_peak(samples)
  if end - samples[first_peak].at <= longest_pause {
    is_passed = fitted is some(level) and level < samples[first_peak].coolant - normal_overshoot
    return if is_passed { none } else { fitted }
  }

  if fitted is some(level) and level < opening { return fitted }
  measured_plateau(samples[first_peak..])
}

fn fitted_plateau(fit: thermal.Fit, end: Duration) -> Celsius? {
  units.celsius(try fit.plateau(end))
}

fn measured_plateau(held: [Sample]) -> Celsius? { median_of(held.map(sample => sample.coolant)) }

fn find_first_peak(samples: [Sample]) -> Int {
  claim 0 <= result < samples.size and first_peaks_at(samples, result)

  samples.find_max_by(sample => sample.coolant) else panic("there's a first sample")
}
