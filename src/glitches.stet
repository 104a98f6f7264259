// Cheap dongles sometimes answer with a stray value, such as -40 or 215 °C. Left in, one of those
// would pass for the thermostat opening, or for the morning's ambient.
import ./coolant_log { Sample }
import ./units { Celsius, Reading }

const window = 5

// Coolant can differ from a nearby reading by this many degrees, and by 0.5 °C more each second.
const believable_jump: Celsius = 10
const time_per_tenth = 200ms

// The five samples that are nearest to this index.
spec fn five_nearest(samples: [Sample], index: Int) -> [Sample] {
  require samples.size >= 5, 0 <= index < samples.size

  if index < 2 { return samples[..5] }
  if index + 2 >= samples.size { return samples[samples.size - 5..] }
  samples[index - 2..index + 3]
}

spec fn is_middle(middle: Sample, five: [Sample]) -> Bool {
  five.count(near => near.coolant < middle.coolant) <= 2
    and five.count(near => near.coolant > middle.coolant) <= 2
}

// Whether two readings differ by more than 10 °C, plus 0.5 °C for each second between them.
spec fn is_too_far(a: Sample, b: Sample) -> Bool {
  tenths = (a.coolant.units - b.coolant.units).abs()
  (tenths - 100) * 1_000_000 > 5 * (a.at.micros() - b.at.micros()).abs()
}

// Whether `reading` is what the repair should leave at this index: the median of the five nearest
// if the logged reading is too far from that one, and otherwise the logged reading.
pub spec fn is_repair_of(reading: Reading, logged: [Sample], index: Int) -> Bool {
  require 0 <= index < logged.size

  sample = logged[index]
  if logged.size < 5 { return reading == sample.coolant }
  any middle in five_nearest(logged, index) {
    is_middle(middle, five_nearest(logged, index))
      and reading == if is_too_far(sample, middle) { middle.coolant } else { sample.coolant }
  }
}

spec fn is_gradual(samples: [Sample]) -> Bool {
  every i in 1..samples.size {
    (samples[i].coolant.units - samples[i - 1].coolant.units).abs() * 1_000_000
      <= 5 * (samples[i].at.micros() - samples[i - 1].at.micros())
  }
}

// Returns the sample with the median reading, of the five that are nearest to this index.
fn typical_near(samples: [Sample], index: Size) -> Sample {
  require samples.size >= window, index < samples.size

  claim five_nearest(samples, index).has(result)
  claim is_middle(result, five_nearest(samples, index))

  first = (index - window / 2).clamp(0, samples.size - window)
  ranked = samples[first..first + window].sorted_by(sample => sample.coolant)
  prove ranked == [ranked[0], ranked[1], ranked[2], ranked[3], ranked[4]]
  prove is_middle(ranked[2], ranked)
  ranked[window / 2]
}

fn is_believable(sample: Sample, typical: Sample) -> Bool {
  claim result == not is_too_far(sample, typical)

  excess = (sample.coolant - typical.coolant).abs() - believable_jump
  excess.units * time_per_tenth <= (sample.at - typical.at).abs()
}

// Replaces each unbelievable reading with its neighbors' median, and returns how many there were.
pub fn repair(edit samples: List<Sample>) -> Size {
  // No sample is added, dropped or moved, so a repair can't hide a gap or a short log.
  claim samples.size == (old samples).size
  claim every i in 0..samples.size { samples[i].at == (old samples)[i].at }

  // Each reading is judged by its neighbors as they were logged, and the count is of those changed.
  claim every i in 0..samples.size { is_repair_of(samples[i].coolant, old samples, i) }
  claim result
    == range_list(0, samples.size).count(i => samples[i].coolant != (old samples)[i].coolant)

  // A real warm-up is never altered, so long as it moves by at most 0.5 °C a second.
  claim if is_gradual(old samples) { samples == old samples }

  if samples.size < window { return 0 }
  logged = copy samples
  var count: Size = 0
  for index, sample in logged {
    typical = typical_near(logged, index)
    if is_believable(sample, typical) { continue }
    samples[index].coolant = typical.coolant
    count += 1
  }

  count
}
