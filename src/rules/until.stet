// What `until` may change. That it keeps later samples from the model is claimed in `diagnose`.
part of diagnosis

// An `until` that leaves no sample out changes neither a diagnosis nor a reason for none.
pub proof fn late_until_changes_nothing(log: CoolantLog, settings: Settings, until: Duration) {
  require settings.until is none
  require every sample in log.samples { sample.at <= until }

  claim if diagnose(log, settings) returns found {
    diagnose(log, Settings { ..settings, until }) returns same and identical(same, found)
  } else if diagnose(log, settings) fails refusal {
    diagnose(log, Settings { ..settings, until }) fails same and same == refusal
  } else {
    false
  }
}

// The ambient readings from a left-out sample's row onward change neither a diagnosis nor a reason
// for none. `longer` is the same log with any such readings added.
pub proof fn late_ambients_change_nothing(
  log: CoolantLog,
  longer: CoolantLog,
  settings: Settings,
  left_out: Int,
  late: [AmbientReading],
) {
  require 0 <= left_out < log.samples.size
  require settings.until is some(limit) and log.samples[left_out].at > limit
  require every air in late { air.samples_so_far > left_out }
  require longer.ambients == log.ambients + late
  require longer == CoolantLog { ..log, ambients: longer.ambients }

  claim if diagnose(log, settings) returns found {
    diagnose(longer, settings) returns same and identical(same, found)
  } else if diagnose(log, settings) fails refusal {
    diagnose(longer, settings) fails same and same == refusal
  } else {
    false
  }

  spec kept = kept_samples(log, settings)
  prove kept_samples(longer, settings) == kept
  prove kept.size <= left_out
  prove late.filter(air => air.samples_so_far <= kept.size).is_empty()
  prove longer.ambients.filter(air => air.samples_so_far <= kept.size)
    == log.ambients.filter(air => air.samples_so_far <= kept.size)
  prove logged_ambient(longer, settings) == logged_ambient(log, settings)
}
