// When a log gets each verdict.
part of diagnosis

pub proof fn stuck_open_needs_a_low_plateau_past_the_expected_time(
  log: CoolantLog,
  settings: Settings,
) {
  spec kept = kept_samples(log, settings)

  // It's stuck open exactly when a low plateau outlasts the expected time, unless it overheats
  // later.
  claim if diagnose(log, settings) returns found {
    (found.verdict is :stuck_open)
      == (found.plateau is some(level)
        and level < settings.opening
        and kept[kept.size - 1].at > found.expected
        and not overheats(log.samples)
        and every sample in kept { sample.coolant < settings.opening })
  }
}

pub proof fn late_climb_is_never_stuck_open(log: CoolantLog, settings: Settings) {
  spec kept = kept_samples(log, settings)

  // Whatever the fit says, nobody is sent to replace a thermostat if the coolant has only just got
  // to its highest reading, and that's more than 5 °C above the plateau that they're shown.
  claim if diagnose(log, settings) returns found and found.verdict is :stuck_open {
    found.plateau is some(level) and any peak in 0..kept.size {
      first_peaks_at(kept, peak)
        and (kept[kept.size - 1].at - kept[peak].at > 180s or kept[peak].coolant <= level + 5)
    }
  }
}

pub proof fn still_climbing_needs_a_recent_peak(log: CoolantLog, settings: Settings) {
  spec kept = kept_samples(log, settings)

  // Whatever the fit says, nobody is told that the coolant is still climbing unless it has gone
  // higher than every reading from before the last three minutes.
  claim if diagnose(log, settings) returns found and found.verdict is :still_climbing {
    every sample in kept {
      kept[kept.size - 1].at - sample.at <= 180s
        or any higher in kept { higher.coolant > sample.coolant }
    }
  }

  // Any sample from before the last three minutes comes before the first peak, and so is lower.
  if kept.size > 0 {
    spec peak = find_first_peak(kept)
    prove first_peaks_at(kept, peak)
    coolant_log.times_rise(log, peak)
  }
}

pub proof fn overheating_is_any_reading_above_115(log: CoolantLog, settings: Settings) {
  spec kept = kept_samples(log, settings)

  // It's overheating exactly when a reading is above 115 °C, whether or not that one is kept.
  claim if diagnose(log, settings) returns found {
    (found.verdict is :overheating(_, _)) == overheats(log.samples)
  }

  // That verdict has the time of the first such reading. Its peak is the highest kept reading if
  // that's too hot, and otherwise the highest of all.
  claim if diagnose(log, settings) returns found and found.verdict is :overheating(passed, peak) {
    log.samples.find_where(sample => sample.coolant > 115) is some(first)
      and log.samples[first].at == passed
      and if overheats(kept) { is_peak(peak, kept) } else { is_peak(peak, log.samples) }
  }
}

pub proof fn other_verdicts_follow_the_table(log: CoolantLog, settings: Settings) {
  spec kept = kept_samples(log, settings)

  // Healthy, slow and unsteady are as README.md has them. No two of these conditions can both hold.
  claim if diagnose(log, settings) returns found {
    match found.verdict {
      :healthy(opened) => first_reaches(kept, settings.opening, opened)
        and opened <= found.expected
        and stays_at_least(kept, settings.opening - 10, opened)
      :opened_late(opened) => first_reaches(kept, settings.opening, opened)
        and opened > found.expected
        and stays_at_least(kept, settings.opening - 10, opened)
      :fell_back(opened, low) => first_reaches(kept, settings.opening, opened)
        and low < settings.opening - 10
        and stays_at_least(kept, low, opened)
        and (any sample in kept { sample.at > opened and sample.coolant == low })
      :still_climbing => not reaches(kept, settings.opening)
        and kept[kept.size - 1].at > found.expected
        and not (found.plateau is some(level) and level < settings.opening)
      :stuck_open | :overheating(_, _) => true  // These have their own claims above.
    }
  }

  // The code goes by a sample's place in the log, and the claim by its time.
  if kept.find_where(sample => sample.coolant >= settings.opening) is some(first) {
    coolant_log.times_rise(log, first)
  }
}

// Whether the first reading at or above the level is at this time.
spec fn first_reaches(samples: [Sample], level: Celsius, time: Duration) -> Bool {
  samples.find_where(sample => sample.coolant >= level) is some(first) and samples[first].at == time
}

spec fn stays_at_least(samples: [Sample], level: Celsius, from: Duration) -> Bool {
  every sample in samples { sample.at < from or sample.coolant >= level }
}
