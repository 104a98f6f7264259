// A log once it has been read, whatever its file looked like.
import ./units { Reading }

pub data Sample { at: Duration, coolant: Reading }

// `samples_so_far` counts the samples in this reading's row and in those before it.
pub data AmbientReading { degrees: Reading, samples_so_far: Size }

// Times count from the first sample.
pub data CoolantLog {
  samples: List<Sample>,
  ambients: List<AmbientReading> = [],
  glitch_count: Size = 0,
  is_cut_short: Bool = false,  // Whether an unfinished last row was left out.

  // A coolant reading that repeats a time isn't a sample, and is only counted.
  repeats_before_last: Size = 0,
  repeats_after_last: Size = 0,
}
  where samples.is_empty() or samples[0].at == 0s,
    every i in 1..samples.size { samples[i - 1].at < samples[i].at }

// Times rise through the whole log, and not only from each sample to the next.
pub proof fn times_rise(log: CoolantLog, index: Int) {
  require 0 <= index < log.samples.size

  claim every i in 0..index { log.samples[i].at < log.samples[index].at }
  claim every i in index + 1..log.samples.size { log.samples[index].at < log.samples[i].at }
}
