// Decides what a log says about the thermostat.
import ./checks { Refusal, changes_too_fast, has_long_gap, has_stopped_clock, is_first_too_fast }
import ./coolant_log { AmbientReading, CoolantLog, Sample }
import ./expected
import ./median { is_median, median_of }
import ./parking { kept_samples, logged_ambient }
import ./settings { Settings }
import ./thermal
import ./units { Ambient, Celsius, Opening, Reading }

// A working thermostat lets the coolant dip a little as it opens.
const normal_dip: Celsius = 10

// Coolant that goes longer than this without a new highest reading has stopped climbing.
const longest_pause = 180s

// Coolant that has just climbed further than this above the model's plateau isn't leveling off.
const normal_overshoot: Celsius = 5

// This is above any opening temperature, so an engine that overheats has reached that too.
pub const hottest_normal: Celsius = 115

pub type Verdict =
  | healthy(opened: Duration)
  | opened_late(opened: Duration)
  | fell_back(opened: Duration, low: Reading)
  | still_climbing
  | stuck_open
  | overheating(passed: Duration, peak: Reading)

pub type AmbientSource = setting | column | first_reading

pub data Diagnosis {
  ambient: Ambient,
  ambient_source: AmbientSource,
  expected: Duration,
  fit: thermal.Fit,
  plateau: Celsius?,
  verdict: Verdict,
}

// The ambient is the user's setting, or else the log's column, or else the first reading.
spec fn ambient_of(log: CoolantLog, settings: Settings) -> Reading {
  require log.samples.size > 0

  if settings.ambient is some(given) { return given }
  logged_ambient(log, settings) else log.samples[0].coolant
}

spec fn reaches(samples: [Sample], level: Celsius) -> Bool {
  any sample in samples { sample.coolant >= level }
}

spec fn overheats(samples: [Sample]) -> Bool {
  any sample in samples { sample.coolant > 115 }
}

spec fn is_peak(peak: Reading, samples: [Sample]) -> Bool {
  (any sample in samples { sample.coolant == peak })
    and (every sample in samples { sample.coolant <= peak })
}

// Whether the first reading at or above the level is at this time.
spec fn first_reaches(samples: [Sample], level: Celsius, time: Duration) -> Bool {
  samples.find_where(sample => sample.coolant >= level) is some(first) and samples[first].at == time
}

spec fn stays_at_least(samples: [Sample], level: Celsius, from: Duration) -> Bool {
  every sample in samples { sample.at < from or sample.coolant >= level }
}

// Whether the highest reading first comes at this index.
spec fn first_peaks_at(samples: [Sample], index: Int) -> Bool {
  require 0 <= index < samples.size

  is_peak(samples[index].coolant, samples)
    and every i in 0..index { samples[i].coolant < samples[index].coolant }
}

spec fn is_median_from(plateau: Celsius?, samples: [Sample], index: Int) -> Bool {
  require 0 <= index < samples.size

  plateau is some(level) and is_median(level, samples[index..].map(sample => sample.coolant))
}

fn find_ambient(log: CoolantLog, settings: Settings) -> (Reading, AmbientSource) {
  if settings.ambient is some(given) { return (given, :setting) }
  if logged_ambient(log, settings) is some(logged) { return (logged, :column) }
  (log.samples[0].coolant, :first_reading)
}

fn fitted_plateau(fit: thermal.Fit, end: Duration) -> Celsius? {
  units.celsius(try fit.plateau(end))
}

fn measured_plateau(held: [Sample]) -> Celsius? { median_of(held.map(sample => sample.coolant)) }

fn find_first_peak(samples: [Sample]) -> Int {
  claim 0 <= result < samples.size and first_peaks_at(samples, result)

  samples.find_max_by(sample => sample.coolant) else panic("there's a first sample")
}

// Returns the plateau of a log that never reached the opening temperature. One curve can't follow a
// change of load, so it may see a plateau below coolant that's still climbing, or no low one in
// coolant that stopped long ago.
fn unopened_plateau(samples: [Sample], fit: thermal.Fit, opening: Opening) -> Celsius? {
  end = samples[samples.size - 1].at
  fitted = fitted_plateau(fit, end)
  first_peak = find_first_peak(samples)
  if end - samples[first_peak].at <= longest_pause {
    is_passed = fitted is some(level) and level < samples[first_peak].coolant - normal_overshoot
    return if is_passed { none } else { fitted }
  }

  if fitted is some(level) and level < opening { return fitted }
  measured_plateau(samples[first_peak..])
}

fn find_overheating(samples: [Sample]) -> Verdict? {
  too_hot = try samples.first_where(sample => sample.coolant > hottest_normal)
  peak = samples.map(sample => sample.coolant).max() else panic("there's a first sample")
  Verdict.overheating(too_hot.at, peak)
}

// Judges a log from its first sample at the opening temperature onward.
fn judge_opened(held: [Sample], opening: Opening, expected_time: Duration) -> Verdict {
  opened = held[0].at
  low = held.map(sample => sample.coolant).min() else panic("there's a first sample")
  if low < opening - normal_dip { return :fell_back(opened, low) }
  if opened <= expected_time { :healthy(opened) } else { :opened_late(opened) }
}

// Judges a log that never reached the opening temperature, and goes past the expected time.
fn judge_unopened(plateau: Celsius?, opening: Opening) -> Verdict {
  if plateau is some(level) and level < opening { :stuck_open } else { :still_climbing }
}

pub fn diagnose(log: CoolantLog, settings: Settings) -> Diagnosis {
  spec kept = kept_samples(log, settings)

  // A thin log gets no verdict, for the right reason.
  claim if kept.size < settings.min_samples {
    fails Refusal.too_few_samples(count) and count == kept.size
  } else if has_long_gap(log.samples, settings.max_gap) {
    fails Refusal.long_gap(from, to) and to - from > settings.max_gap
  } else {
    not fails Refusal.too_few_samples(_) and not fails Refusal.long_gap(_, _)
  }

  // A long gap's two times are those of neighboring samples, and it's the log's first such gap.
  claim if fails Refusal.long_gap(from, to) {
    any i in 1..log.samples.size {
      log.samples[i - 1].at == from
        and log.samples[i].at == to
        and not has_long_gap(log.samples[..i], settings.max_gap)
    }
  }

  // Nobody gets a verdict from a log whose clock stops, whatever `until` says.
  claim if has_stopped_clock(log, settings.max_gap) { fails }

  // Nobody is blamed for a clock that only repeats its last time once, or not at all.
  claim if fails Refusal.clock_stopped(_, readings) { readings >= 2 }

  // Nobody gets a verdict from readings that no engine could give, however far apart they are in
  // the log.
  claim if changes_too_fast(log.samples) { fails }

  // The time that's named is that of the first sample that's too far from an earlier one.
  claim if fails Refusal.too_fast(time) { is_first_too_fast(log.samples, time) }

  // A log that isn't thin gets a verdict, unless one of these reasons applies. It's told the first
  // that does.
  claim if kept.size >= settings.min_samples and not has_long_gap(log.samples, settings.max_gap) {
    start = kept[0].coolant
    end = kept[kept.size - 1].at
    ambient = ambient_of(log, settings)
    if has_stopped_clock(log, settings.max_gap) {
      fails Refusal.clock_stopped(time, readings)
        and time == log.samples[log.samples.size - 1].at
        and readings == log.repeats_after_last
    } else if changes_too_fast(log.samples) {
      fails Refusal.too_fast(_)
    } else if start > 50 {
      fails Refusal.warm_start(reading) and reading == start
    } else if not reaches(kept, start + 10) {
      fails Refusal.never_warmed(peak) and is_peak(peak, kept)
    } else if ambient > 60 {
      fails Refusal.impossible_ambient(reading) and reading == ambient
    } else if not reaches(kept, settings.opening)
        and end <= expected.warm_up_time(ambient, settings.opening) {
      fails Refusal.ended_early(ended, due)
        and ended == end
        and due == expected.warm_up_time(ambient, settings.opening)
    } else {
      succeeds
    }
  }

  claim if succeeds {
    result.expected == expected.warm_up_time(result.ambient, settings.opening)
  }

  // The ambient is the one for this log, and comes from where it's said to.
  claim if succeeds { result.ambient == ambient_of(log, settings) }
  claim if succeeds {
    match result.ambient_source {
      :setting => settings.ambient == result.ambient
      :column => settings.ambient is none and logged_ambient(log, settings) == result.ambient
      :first_reading => settings.ambient is none and logged_ambient(log, settings) is none
    }
  }

  // It's stuck open exactly when a low plateau outlasts the expected time, unless it overheats
  // later.
  claim if succeeds {
    (result.verdict is :stuck_open)
      == (result.plateau is some(level)
        and level < settings.opening
        and kept[kept.size - 1].at > result.expected
        and not overheats(log.samples)
        and every sample in kept { sample.coolant < settings.opening })
  }

  // Whatever the fit says, nobody is told that the coolant is still climbing unless it has gone
  // higher than every reading from before the last three minutes.
  claim if succeeds and result.verdict is :still_climbing {
    every sample in kept {
      kept[kept.size - 1].at - sample.at <= 180s
        or any higher in kept { higher.coolant > sample.coolant }
    }
  }

  // Whatever the fit says, nobody is sent to replace a thermostat if the coolant has only just got
  // to its highest reading, and that's more than 5 °C above the plateau that they're shown.
  claim if succeeds and result.verdict is :stuck_open {
    result.plateau is some(level) and any peak in 0..kept.size {
      first_peaks_at(kept, peak)
        and (kept[kept.size - 1].at - kept[peak].at > 180s or kept[peak].coolant <= level + 5)
    }
  }

  // It's overheating exactly when a reading is above 115 °C, whether or not that one is kept.
  claim if succeeds {
    (result.verdict is :overheating(_, _)) == overheats(log.samples)
  }

  // That verdict has the time of the first such reading. Its peak is the highest kept reading if
  // that's too hot, and otherwise the highest of all.
  claim if succeeds and result.verdict is :overheating(passed, peak) {
    log.samples.find_where(sample => sample.coolant > 115) is some(first)
      and log.samples[first].at == passed
      and if overheats(kept) { is_peak(peak, kept) } else { is_peak(peak, log.samples) }
  }

  // Healthy, slow and unsteady are as README.md has them. No two of these conditions can both hold.
  claim if succeeds {
    match result.verdict {
      :healthy(opened) => first_reaches(kept, settings.opening, opened)
        and opened <= result.expected
        and stays_at_least(kept, settings.opening - 10, opened)
      :opened_late(opened) => first_reaches(kept, settings.opening, opened)
        and opened > result.expected
        and stays_at_least(kept, settings.opening - 10, opened)
      :fell_back(opened, low) => first_reaches(kept, settings.opening, opened)
        and low < settings.opening - 10
        and stays_at_least(kept, low, opened)
        and (any sample in kept { sample.at > opened and sample.coolant == low })
      :still_climbing => not reaches(kept, settings.opening)
        and kept[kept.size - 1].at > result.expected
        and not (result.plateau is some(level) and level < settings.opening)
      :stuck_open | :overheating(_, _) => true  // These have their own claims above.
    }
  }

  // If the coolant never reaches the opening temperature, the model is fitted to all that's kept,
  // and the plateau is where its heating and cooling balance. There's none before one time
  // constant. But if that gives no plateau below opening, and the highest reading first came over
  // three minutes before the end, the plateau is the median reading from there on. And if it came
  // later, and is more than 5 °C above a low plateau, there's none, and the coolant is still
  // climbing.
  claim if succeeds and not reaches(kept, settings.opening) {
    model = result.fit
    end = kept[kept.size - 1].at
    balance = if model.cooling * end.float_seconds() >= 1.0 {
      Celsius.from_float(F64(result.ambient) + model.heating / model.cooling, :half_even)
    } else {
      none
    }

    is_low = balance is some(level) and level < settings.opening
    identical(model, thermal.fit(kept, result.ambient)) and any peak in 0..kept.size {
      is_recent = end - kept[peak].at <= 180s
      is_passed = balance is some(level) and kept[peak].coolant > level + 5
      first_peaks_at(kept, peak)
        and if is_low and is_recent and is_passed {
          (result.verdict is :still_climbing or overheats(log.samples)) and result.plateau is none
        } else if is_low or is_recent {
          result.plateau == balance
        } else {
          (result.verdict is :stuck_open or overheats(log.samples))
            and is_median_from(result.plateau, kept, peak)
        }
    }
  }

  // If it does reach it, the model is fitted up to there, and the plateau is the median reading
  // from there on.
  claim if succeeds
      and kept.find_where(sample => sample.coolant >= settings.opening) is some(first) {
    identical(result.fit, thermal.fit(kept[..first + 1], result.ambient))
      and is_median_from(result.plateau, kept, first)
  }

  // Nothing from after `until` is ever given to the model.
  claim before thermal.fit(fitted, _) {
    every sample in fitted { not (settings.until is some(limit) and sample.at > limit) }
  }

  checks.check_log(log, settings)
  samples = kept_samples(log, settings)
  (reading, ambient_source) = find_ambient(log, settings)
  ambient = checks.check_ambient(reading)
  expected_time = expected.warm_up_time(ambient, settings.opening)
  checks.check_length(samples, settings.opening, expected_time)

  // Once the thermostat opens it sets the temperature, so the model only applies until then.
  opened = samples.find_where(sample => sample.coolant >= settings.opening)
  last = opened else samples.size - 1
  fit = thermal.fit(samples[..last + 1], ambient)
  (plateau, warm_up) = if opened is none {
    spec peak = find_first_peak(samples)
    prove first_peaks_at(samples, peak)
    proof coolant_log.times_rise(log, peak)
    level = unopened_plateau(samples, fit, settings.opening)
    (level, judge_unopened(level, settings.opening))
  } else {
    held = samples[last..]
    proof coolant_log.times_rise(log, last)
    (measured_plateau(held), judge_opened(held, settings.opening, expected_time))
  }

  // Overheating counts even after `until`. But it only replaces a verdict, so a log that `until`
  // leaves too short for one has already been refused.
  verdict = find_overheating(samples) else find_overheating(log.samples) else warm_up
  Diagnosis { ambient, ambient_source, expected: expected_time, fit, plateau, verdict }
}

// An `until` that leaves no sample out changes neither a diagnosis nor a reason for none.
pub proof fn late_until_changes_nothing(log: CoolantLog, settings: Settings, until: Duration) {
  require settings.until is none
  require every sample in log.samples { sample.at <= until }

  claim if diagnose(log, settings) returns found {
    diagnose(log, Settings { ..settings, until }) returns same and identical(same, found)
  } else if diagnose(log, settings) fails refusal {
    diagnose(log, Settings { ..settings, until }) fails same and same == refusal
  } else {
    false
  }

  prove kept_samples(log, Settings { ..settings, until }) == kept_samples(log, settings)
}

// The ambient readings from a left-out sample's row onward change neither a diagnosis nor a reason
// for none. `longer` is the same log with any such readings added.
pub proof fn late_ambients_change_nothing(
  log: CoolantLog,
  longer: CoolantLog,
  settings: Settings,
  left_out: Int,
  late: [AmbientReading],
) {
  require 0 <= left_out < log.samples.size
  require settings.until is some(limit) and log.samples[left_out].at > limit
  require every air in late { air.samples_so_far > left_out }
  require longer.ambients == log.ambients + late
  require longer == CoolantLog { ..log, ambients: longer.ambients }

  claim if diagnose(log, settings) returns found {
    diagnose(longer, settings) returns same and identical(same, found)
  } else if diagnose(log, settings) fails refusal {
    diagnose(longer, settings) fails same and same == refusal
  } else {
    false
  }

  spec kept = kept_samples(log, settings)
  prove kept_samples(longer, settings) == kept
  prove kept.size <= left_out
  prove late.filter(air => air.samples_so_far <= kept.size).is_empty()
  prove longer.ambients.filter(air => air.samples_so_far <= kept.size)
    == log.ambients.filter(air => air.samples_so_far <= kept.size)
  prove logged_ambient(longer, settings) == logged_ambient(log, settings)
}
