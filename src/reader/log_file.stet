// Reads a dongle's CSV export.
import csv
import ../coolant_log { AmbientReading, CoolantLog, Sample }
import ../glitches
import ../units { Reading }
import ./cells { Sensor, TimeColumn, Unreadable }
import ./clock { Stamp }
import ./columns { Columns }
import ./encoding
import ./sheet { Sheet }

// The coolant readings of the rows so far, as they were logged.
type Tally {
  samples: List<Sample> = [],
  last_stamp: Stamp? = none,
  repeats_before_last: Size = 0,
  repeats_after_last: Size = 0,
}

fn Tally.add_row(edit self, rows: Sheet, time: TimeColumn, coolant: Sensor) {
  stamp = time.stamp(rows)
  var sample = Sample { at: stamp.at, coolant: coolant.temperature(rows) }
  if @samples.last() is some(previous) and @last_stamp is some(before) {
    if stamp.kind != before.kind { fail time.bad_time(rows, "isn't like the first") }
    sample.at = previous.at + clock.elapsed(before, stamp)
    if sample.at < previous.at { fail time.bad_time(rows, "is earlier than the row before") }
    if sample.at == previous.at {
      @repeats_after_last += 1
      return
    }
  }

  @samples.push(sample)
  @last_stamp = stamp
  @repeats_before_last += @repeats_after_last
  @repeats_after_last = 0
}

fn read_rows(text: Str, separator: csv.Separator?) -> CoolantLog {
  var rows = Sheet(text, separator, columns.has_time_and_coolant)
  Columns { time, coolant, ambient } = columns.choose(rows)
  var tally = Tally {}, ambients = List<AmbientReading>()
  while rows.next() {
    air: Reading? = if ambient is some(sensor) and not sensor.is_blank(rows) {
      sensor.temperature(rows)
    } else {
      none
    }

    if not coolant.is_blank(rows) { tally.add_row(rows, time, coolant) }
    if air is some(degrees) {
      ambients.push(AmbientReading { degrees, samples_so_far: tally.samples.size })
    }
  }

  CoolantLog {
    ..assemble(take tally.samples),
    ambients,
    is_cut_short: rows.is_cut_short,
    repeats_before_last: tally.repeats_before_last,
    repeats_after_last: tally.repeats_after_last,
  }
}

// Makes a log from the samples as they were logged.
fn assemble(take samples: List<Sample>) -> CoolantLog {
  // The log has each sample, at its time since the first, with its reading after repair.
  claim result.samples.size == (old samples).size
  claim every i, sample in result.samples {
    sample.at == (old samples)[i].at - (old samples)[0].at
      and glitches.is_repair_of(sample.coolant, old samples, i)
  }

  claim result.glitch_count == range_list(0, result.samples.size)
    .count(i => result.samples[i].coolant != (old samples)[i].coolant)

  glitch_count = glitches.repair(edit samples)
  CoolantLog { samples: from_zero(samples), glitch_count }
}

fn from_zero(samples: [Sample]) -> List<Sample> {
  first = samples.first() else return []
  samples.map(sample => Sample { ..sample, at: sample.at - first.at })
}

// The first of these that can read a log is its separator.
const separators: List<csv.Separator> = ['\t', ';', '|', ',']

pub fn parse(contents: [u8]) -> CoolantLog {
  var text = encoding.decoded(contents)
  if text.ends_with("\r") { text.push('\n') }  // The log was cut inside a line end.

  for separator in separators {
    log = read_rows(text, separator) catch _ { continue }
    return log
  }

  // Each one has its own reason, and the user is told the likeliest one's.
  read_rows(text, none) catch csv.ParseError(e) { fail Unreadable { reason: "{e}" } }
}
