// The checks that a log has to pass to get a verdict.
import ./coolant_log { CoolantLog, Sample }
import ./parking { kept_samples }
import ./settings { Gap, Settings }
import ./units { Ambient, Celsius, Opening, Reading }

// Why a log gets no verdict.
pub type Refusal =
  | too_few_samples(count: Int)
  | long_gap(from: Duration, to: Duration)
  | clock_stopped(at: Duration, readings: Int)
  | too_fast(at: Duration)
  | warm_start(Reading)
  | never_warmed(peak: Reading)
  | impossible_ambient(Reading)
  | ended_early(end: Duration, expected: Duration)

const warmest_cold_start: Celsius = 50
const least_warming: Celsius = 10

// Two readings can differ by this many degrees, and by 1 °C more for each second between them.
const largest_jump: Celsius = 20

// Checks all that doesn't depend on the ambient. The first reason that applies is the one that's
// given, and those that find a faulty dongle look at the whole log, whatever `until` says.
pub fn check_log(log: CoolantLog, settings: Settings) {
  kept = kept_samples(log, settings)
  if kept.size < settings.min_samples { fail Refusal.too_few_samples(kept.size) }
  check_gaps(log.samples, settings.max_gap)
  check_clock(log, settings.max_gap)
  check_fast_changes(log.samples)
  check_warm_up(kept)
}

pub spec fn has_long_gap(samples: [Sample], limit: Duration) -> Bool {
  any i in 1..samples.size { samples[i].at - samples[i - 1].at > limit }
}

fn check_gaps(samples: [Sample], max_gap: Gap) {
  for i in 1..samples.size {
    if samples[i].at - samples[i - 1].at > max_gap {
      fail Refusal.long_gap(samples[i - 1].at, samples[i].at)
    }
  }
}

// Whether the readings after the last sample would last longer than the limit, at the pace of those
// before it.
pub spec fn has_stopped_clock(log: CoolantLog, limit: Duration) -> Bool {
  readings_before = log.samples.size - 1 + log.repeats_before_last
  log.samples.last() is some(last)
    and log.repeats_after_last * last.at.micros() > readings_before * limit.micros()
}

// A clock that stops and goes on again leaves a gap, but one that stays stopped hides the log's
// end.
fn check_clock(log: CoolantLog, max_gap: Gap) {
  end = log.samples[log.samples.size - 1].at
  readings_before = log.samples.size - 1 + log.repeats_before_last
  if i128(log.repeats_after_last) * end.micros() > i128(readings_before) * max_gap.micros() {
    fail Refusal.clock_stopped(end, log.repeats_after_last)
  }
}

// Whether two samples differ by more than 20 °C, plus 1 °C for each second between them.
spec fn is_too_fast(earlier: Sample, later: Sample) -> Bool {
  tenths = (later.coolant.units - earlier.coolant.units).abs()
  (tenths - 200) * 100_000 > later.at.micros() - earlier.at.micros()
}

// Whether the sample at this index is too far from some earlier one.
spec fn is_too_fast_at(samples: [Sample], index: Int) -> Bool {
  require 0 <= index < samples.size

  any earlier in 0..index { is_too_fast(samples[earlier], samples[index]) }
}

pub spec fn changes_too_fast(samples: [Sample]) -> Bool {
  any i in 0..samples.size { is_too_fast_at(samples, i) }
}

pub spec fn is_first_too_fast(samples: [Sample], time: Duration) -> Bool {
  any i in 0..samples.size {
    samples[i].at == time
      and is_too_fast_at(samples, i)
      and every earlier in 0..i { not is_too_fast_at(samples, earlier) }
  }
}

// At 1 °C a second, a millionth of a degree takes a microsecond.
fn millionths(degrees: Celsius) -> Int { degrees.units * 100_000 }

fn reading_minus_time(sample: Sample) -> Int { millionths(sample.coolant) - sample.at.micros() }

fn reading_plus_time(sample: Sample) -> Int { millionths(sample.coolant) + sample.at.micros() }

// Holds each sample against all the earlier ones, in one pass. A rise is too fast if the reading
// minus the time has gone up by more than a jump, and a fall if their sum has gone down by more.
fn check_fast_changes(samples: [Sample]) {
  claim if changes_too_fast(samples) {
    fails Refusal.too_fast(time) and is_first_too_fast(samples, time)
  } else {
    succeeds
  }

  // These are the indexes of the least difference and the greatest sum so far.
  var lowest = 0, highest = 0
  for index, sample in samples {
    // No earlier sample was too fast, so one that fails here is the first.
    invariant every i in 0..index { not is_too_fast_at(samples, i) }

    rise = reading_minus_time(sample) - reading_minus_time(samples[lowest])
    fall = reading_plus_time(samples[highest]) - reading_plus_time(sample)
    if max(rise, fall) > millionths(largest_jump) { fail Refusal.too_fast(sample.at) }
    if rise < 0 { lowest = index }
    if fall < 0 { highest = index }
  }
}

// An engine that was warm already, or never ran, shows nothing about a warm-up.
fn check_warm_up(samples: [Sample]) {
  start = samples[0].coolant
  if start > warmest_cold_start { fail Refusal.warm_start(start) }
  peak = samples.map(sample => sample.coolant).max() else panic("there's a first sample")
  if peak - start < least_warming { fail Refusal.never_warmed(peak) }
}

pub fn check_ambient(reading: Reading) -> Ambient {
  Ambient.of(reading) else fail Refusal.impossible_ambient(reading)
}

// Until the expected time has passed, a thermostat that hasn't opened yet may be sound.
pub fn check_length(kept: [Sample], opening: Opening, expected_time: Duration) {
  end = kept[kept.size - 1].at
  if end <= expected_time and kept.all(sample => sample.coolant < opening) {
    fail Refusal.ended_early(end, expected_time)
  }
}
