// Collects a log's readings a row at a time, and makes the log from them.
import ../coolant_log { AmbientReading, CoolantLog, Sample }
import ../glitches
import ../units { Reading }
import ./cells { Sensor, TimeColumn }
import ./clock { Stamp }
import ./columns { Columns }
import ./sheet { Sheet }

// The readings of the rows so far, as they were logged.
pub type Tally {
  samples: List<Sample> = [],
  ambients: List<AmbientReading> = [],
  last_stamp: Stamp? = none,
  repeats_before_last: Size = 0,
  repeats_after_last: Size = 0,
}

pub fn Tally.new() -> Tally { Tally {} }

pub fn Tally.add_row(edit self, rows: Sheet, columns: Columns) {
  // A bad ambient is named before a bad time or coolant, so it's read first. But it's added last,
  // since its own row's sample counts as one of those so far.
  air: Reading? = if columns.ambient is some(sensor) and not sensor.is_blank(rows) {
    sensor.temperature(rows)
  } else {
    none
  }

  if not columns.coolant.is_blank(rows) { @add_coolant(rows, columns.time, columns.coolant) }
  if air is some(degrees) {
    @ambients.push(AmbientReading { degrees, samples_so_far: @samples.size })
  }
}

fn Tally.add_coolant(edit self, rows: Sheet, time: TimeColumn, coolant: Sensor) {
  stamp = time.stamp(rows)
  var sample = Sample { at: stamp.at, coolant: coolant.temperature(rows) }
  if @samples.last() is some(previous) and @last_stamp is some(before) {
    if stamp.kind != before.kind { fail time.bad_time(rows, "isn't like the first") }
    sample.at = previous.at + clock.elapsed(before, stamp)
    if sample.at < previous.at { fail time.bad_time(rows, "is earlier than the row before") }
    if sample.at == previous.at {
      @repeats_after_last += 1
      return
    }
  }

  @samples.push(sample)
  @last_stamp = stamp
  @repeats_before_last += @repeats_after_last
  @repeats_after_last = 0
}

pub fn Tally.into_log(take self, is_cut_short: Bool) -> CoolantLog {
  // The log has each sample, at its time since the first, with its reading after repair.
  spec logged = old @samples
  claim result.samples.size == logged.size
  claim every i, sample in result.samples {
    sample.at == logged[i].at - logged[0].at and glitches.is_repair_of(sample.coolant, logged, i)
  }

  claim result.glitch_count
    == range_list(0, result.samples.size).count(i => result.samples[i].coolant != logged[i].coolant)

  glitch_count = glitches.repair(edit @samples)
  CoolantLog {
    samples: from_zero(@samples),
    ambients: take @ambients,
    glitch_count,
    is_cut_short,
    repeats_before_last: @repeats_before_last,
    repeats_after_last: @repeats_after_last,
  }
}

fn from_zero(samples: [Sample]) -> List<Sample> {
  first = samples.first() else return []
  samples.map(sample => Sample { ..sample, at: sample.at - first.at })
}
