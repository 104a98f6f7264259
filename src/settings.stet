// What a user can choose about a diagnosis. options.stet reads these as they're typed.
import ./units { Ambient, Opening }

pub type SampleCount = Int where it >= 2
pub type Gap = Duration where it > 0s

pub data Settings {
  opening: Opening = 82,
  ambient: Ambient? = none,  // This overrides the log's.
  min_samples: SampleCount = 20,
  max_gap: Gap = 30s,
  until: Duration? = none,  // Samples after this time are left out of the warm-up.
}
