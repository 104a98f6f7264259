// Where a diagnosis gets its ambient, its expected time, its model and its plateau.
part of diagnosis

pub proof fn ambient_has_the_right_source(log: CoolantLog, settings: Settings) {
  // The ambient is the one for this log, and comes from where it's said to.
  claim if diagnose(log, settings) returns found { found.ambient == ambient_of(log, settings) }
  claim if diagnose(log, settings) returns found {
    match found.ambient_source {
      :setting => settings.ambient == found.ambient
      :column => settings.ambient is none and logged_ambient(log, settings) == found.ambient
      :first_reading => settings.ambient is none and logged_ambient(log, settings) is none
    }
  }
}

pub proof fn expected_time_is_for_that_ambient(log: CoolantLog, settings: Settings) {
  claim if diagnose(log, settings) returns found {
    found.expected == expected.warm_up_time(found.ambient, settings.opening)
  }
}

pub proof fn plateau_is_measured_once_open(log: CoolantLog, settings: Settings) {
  spec kept = kept_samples(log, settings)

  // If the coolant reaches the opening temperature, the model is fitted up to there, and the
  // plateau is the median reading from there on.
  claim if diagnose(log, settings) returns found
      and kept.find_where(sample => sample.coolant >= settings.opening) is some(first) {
    identical(found.fit, thermal.fit(kept[..first + 1], found.ambient))
      and is_median_from(found.plateau, kept, first)
  }
}

pub proof fn plateau_is_fitted_if_never_open(log: CoolantLog, settings: Settings) {
  spec kept = kept_samples(log, settings)

  // If the coolant never reaches the opening temperature, the model is fitted to all that's kept,
  // and the plateau is where its heating and cooling balance. There's none before one time
  // constant. But if that gives no plateau below opening, and the highest reading first came over
  // three minutes before the end, the plateau is the median reading from there on. And if it came
  // later, and is more than 5 °C above a low plateau, there's none, and the coolant is still
  // climbing.
  claim if diagnose(log, settings) returns found and not reaches(kept, settings.opening) {
    model = found.fit
    end = kept[kept.size - 1].at
    balance = if model.cooling * end.float_seconds() >= 1.0 {
      Celsius.from_float(F64(found.ambient) + model.heating / model.cooling, :half_even)
    } else {
      none
    }

    is_low = balance is some(level) and level < settings.opening
    identical(model, thermal.fit(kept, found.ambient)) and any peak in 0..kept.size {
      is_recent = end - kept[peak].at <= 180s
      is_passed = balance is some(level) and kept[peak].coolant > level + 5
      first_peaks_at(kept, peak)
        and if is_low and is_recent and is_passed {
          (found.verdict is :still_climbing or overheats(log.samples)) and found.plateau is none
        } else if is_low or is_recent {
          found.plateau == balance
        } else {
          (found.verdict is :stuck_open or overheats(log.samples))
            and is_median_from(found.plateau, kept, peak)
        }
    }
  }
}

spec fn is_median_from(plateau: Celsius?, samples: [Sample], index: Int) -> Bool {
  require 0 <= index < samples.size

  plateau is some(level) and is_median(level, samples[index..].map(sample => sample.coolant))
}
