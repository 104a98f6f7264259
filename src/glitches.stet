// Cheap dongles sometimes answer with a stray value, such as -40 or 215 °C. Left in, one of those
// would pass for the thermostat opening, or for the morning's ambient.
import ./coolant_log { Sample }

const window = 5

// Coolant can differ from a nearby reading by this many degrees, and this many more a second.
const believable_jump = 10.0
const believable_rate = 0.5

// Returns the sample with the median reading, of the five that are nearest to this index.
fn typical_near(samples: [Sample], index: Size) -> Sample {
  require samples.size >= window

  first = (index - window / 2).clamp(0, samples.size - window)
  samples[first..first + window].sorted_by(sample => sample.coolant)[window / 2]
}

fn is_believable(sample: Sample, typical: Sample) -> Bool {
  seconds_apart = (sample.at - typical.at).float_seconds().abs()
  F64(sample.coolant - typical.coolant).abs() <= believable_jump + believable_rate * seconds_apart
}

// Replaces each unbelievable reading with its neighbors' median, and returns how many there were.
pub fn repair(edit samples: List<Sample>) -> Size {
  // No sample is added, dropped or moved, so a repair can't hide a gap or a short log.
  claim samples.size == (old samples).size
  claim every i in 0..samples.size { samples[i].at == (old samples)[i].at }

  if samples.size < window { return 0 }
  logged = copy samples
  var count: Size = 0
  for index, sample in logged {
    typical = typical_near(logged, index)
    if is_believable(sample, typical) { continue }
    samples[index].coolant = typical.coolant
    count += 1
  }

  count
}
