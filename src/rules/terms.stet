// The terms that several rules use.
part of diagnosis

// The ambient is the user's setting, or else the log's column, or else the first reading.
spec fn ambient_of(log: CoolantLog, settings: Settings) -> Reading {
  require log.samples.size > 0

  if settings.ambient is some(given) { return given }
  logged_ambient(log, settings) else log.samples[0].coolant
}

spec fn reaches(samples: [Sample], level: Celsius) -> Bool {
  any sample in samples { sample.coolant >= level }
}

spec fn overheats(samples: [Sample]) -> Bool {
  any sample in samples { sample.coolant > 115 }
}

spec fn is_peak(peak: Reading, samples: [Sample]) -> Bool {
  (any sample in samples { sample.coolant == peak })
    and (every sample in samples { sample.coolant <= peak })
}

// Whether the highest reading first comes at this index.
spec fn first_peaks_at(samples: [Sample], index: Int) -> Bool {
  require 0 <= index < samples.size

  is_peak(samples[index].coolant, samples)
    and every i in 0..index { samples[i].coolant < samples[index].coolant }
}
