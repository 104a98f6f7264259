// Which of a log's readings belong to the drive, if `until` says when the car was parked.
import ./coolant_log { CoolantLog, Sample }
import ./median { is_median, median_of }
import ./settings { Settings }
import ./units { Reading }

// Returns the samples that the warm-up is judged on.
pub fn kept_samples(log: CoolantLog, settings: Settings) -> [Sample] {
  // They're the start of the log, and a sample is among them unless it's later than `until`.
  claim result.size <= log.samples.size and result == log.samples[..result.size]
  claim every i, sample in log.samples {
    (i >= result.size) == (settings.until is some(limit) and sample.at > limit)
  }

  until = settings.until else return log.samples
  first_late = log.samples.find_where(sample => sample.at > until) else return log.samples
  log.samples[..first_late]
}

// Returns the ambient that the log's column gives for the drive.
pub fn logged_ambient(log: CoolantLog, settings: Settings) -> Reading? {
  // It's the median of the readings that no left-out sample comes before, or shares a row with.
  spec kept = kept_samples(log, settings)
  spec counted = log.ambients.filter(air => air.samples_so_far <= kept.size).map(air => air.degrees)
  claim if result is some(middle) { is_median(middle, counted) } else { counted.is_empty() }

  // Both sides are counts. A reading is from the drive if all the samples so far are kept, so the
  // rows after the last kept sample still count, up to that of the next sample.
  kept_count = kept_samples(log, settings).size
  on_the_drive = log.ambients.filter(air => air.samples_so_far <= kept_count)
  median_of(on_the_drive.map(air => air.degrees))
}
