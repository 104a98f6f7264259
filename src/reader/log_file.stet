// Reads a dongle's CSV export.
import csv
import ../coolant_log { AmbientReading, CoolantLog, Sample }
import ../glitches
import ../units { Reading }
import ./cells { PidLayout, Sensor, TimeColumn, Unreadable }
import ./clock { Stamp }
import ./encoding
import ./quantities { Quantity }
import ./sheet { Sheet }
import ./unit_names

fn has_time_and_coolant(headings: [Text]) -> Bool {
  coolants = quantities.fitting(headings, :coolant)
  quantities.fitting(headings, :time).any(time => coolants.any(coolant => coolant != time))
}

// The reason for no verdict when the names at all of these indexes fit a role that only one can
// have.
fn too_many(rows: Sheet, role: Str, names: [Text], rivals: [Size]) -> Unreadable {
  if Set.of(rivals.map(index => names[index])).size < rivals.size {
    same_name = csv.ParseError { line: rows.heading_line, kind: :duplicate_column }
    return Unreadable { reason: "{same_name}" }
  }

  Unreadable { reason: "it has more than one {role} column" }
}

// Returns the index of the one name that fits, among the sheet's headings or its PIDs.
fn find_one(rows: Sheet, names: [Text], quantity: Quantity) -> Size? {
  found = quantities.fitting(names, quantity)
  if found.size > 1 { fail too_many(rows, quantity.name, names, found) }
  found.first()
}

fn missing(quantity: Quantity) -> Unreadable {
  Unreadable { reason: "it has no {quantity.name} column" }
}

fn fits_both(first: Quantity, second: Quantity) -> Unreadable {
  Unreadable { reason: "one column's heading fits both {first.name} and {second.name}" }
}

fn has_clock_times(take rows: Sheet, times: [Size]) -> Bool {
  while (rows.next() catch _ { false }) {
    if times.any(time => cells.clock_time_in(rows, time) is not none) { return true }
  }

  false
}

// Only a clock time can tell several apart, so without one they come before any other reason.
fn time_columns(rows: Sheet) -> List<Size> {
  times = quantities.fitting(rows.headings, :time)
  if times.is_empty() { fail missing(:time) }
  if times.size > 1 and not has_clock_times(rows, times) {
    fail too_many(rows, "time", rows.headings, times)
  }

  times
}

// Of several time columns, returns the leftmost that has a clock time in the first sample's row.
fn choose_time(take rows: Sheet, times: [Size], coolant: Sensor) -> Size {
  if times is [only] { return only }
  while rows.next() {
    if coolant.is_blank(rows) { continue }
    return times.first_where(time => cells.clock_time_in(rows, time) is not none) else break
  }

  fail too_many(rows, "time", rows.headings, times)
}

// Returns the columns that are headed just this name.
fn columns_headed(rows: Sheet, name: Str) -> List<Size> {
  var found = List<Size>()
  for index, heading in rows.headings {
    if heading.trim().equals_no_case_ascii(name) { found.push(index) }
  }

  found
}

fn find_pid_layout(rows: Sheet) -> PidLayout? {
  (pids, values) = (columns_headed(rows, "PID"), columns_headed(rows, "VALUE"))
  if pids.is_empty() or values.is_empty() { return none }
  if pids.size > 1 { fail too_many(rows, "PID", rows.headings, pids) }
  if values.size > 1 { fail too_many(rows, "VALUE", rows.headings, values) }
  unit_columns = columns_headed(rows, "UNITS") + columns_headed(rows, "UNIT")
  PidLayout { pid: pids[0], value: values[0], units: unit_columns }
}

fn different_pids(take rows: Sheet, layout: PidLayout) -> List<Text> {
  var pids = Set<Text>()
  while rows.next() { pids.add(rows.cell(layout.pid)) }
  pids.keys()
}

fn pid_sensor(quantity: Quantity, pid: Str, layout: PidLayout) -> Sensor {
  Sensor { quantity, place: :pid(pid, layout), marking: unit_names.marking_of(pid) }
}

// Returns the coolant and the ambient of a log that has one value a row.
fn find_pid_sensors(rows: Sheet) -> (Sensor, Sensor?) {
  layout = find_pid_layout(rows) else fail missing(:coolant)
  pids = different_pids(rows, layout)
  coolant = find_one(rows, pids, :coolant) else fail missing(:coolant)
  ambient = find_one(rows, pids, :ambient)
  if ambient == coolant { fail fits_both(:coolant, :ambient) }
  (
    pid_sensor(:coolant, pids[coolant], layout),
    ambient.map(index => pid_sensor(:ambient, pids[index], layout)),
  )
}

fn column_sensor(quantity: Quantity, rows: Sheet, index: Size) -> Sensor {
  Sensor { quantity, place: :column(index), marking: unit_names.marking_of(rows.headings[index]) }
}

// Returns the coolant and the ambient.
fn find_sensors(rows: Sheet, times: [Size]) -> (Sensor, Sensor?) {
  coolant = find_one(rows, rows.headings, :coolant) else return find_pid_sensors(rows)
  ambient = find_one(rows, rows.headings, :ambient)
  if times.has(coolant) { fail fits_both(:time, :coolant) }
  if ambient is some(index) and times.has(index) { fail fits_both(:time, :ambient) }
  if ambient == coolant { fail fits_both(:coolant, :ambient) }
  (
    column_sensor(:coolant, rows, coolant),
    ambient.map(index => column_sensor(:ambient, rows, index)),
  )
}

// The coolant readings of the rows so far, as they were logged.
type Tally {
  samples: List<Sample> = [],
  last_stamp: Stamp? = none,
  repeats_before_last: Size = 0,
  repeats_after_last: Size = 0,
}

fn Tally.add_row(edit self, rows: Sheet, time: TimeColumn, coolant: Sensor) {
  stamp = time.stamp(rows)
  var sample = Sample { at: stamp.at, coolant: coolant.temperature(rows) }
  if @samples.last() is some(previous) and @last_stamp is some(before) {
    if stamp.kind != before.kind { fail time.bad_time(rows, "isn't like the first") }
    sample.at = previous.at + clock.elapsed(before, stamp)
    if sample.at < previous.at { fail time.bad_time(rows, "is earlier than the row before") }
    if sample.at == previous.at {
      @repeats_after_last += 1
      return
    }
  }

  @samples.push(sample)
  @last_stamp = stamp
  @repeats_before_last += @repeats_after_last
  @repeats_after_last = 0
}

fn read_rows(text: Str, separator: csv.Separator?) -> CoolantLog {
  var rows = Sheet(text, separator, has_time_and_coolant)
  times = time_columns(rows)
  (coolant, ambient) = find_sensors(rows, times)
  index = choose_time(rows, times, coolant)
  time = TimeColumn { index, tick: unit_names.tick_of(rows.headings[index]) }
  var tally = Tally {}, ambients = List<AmbientReading>()
  while rows.next() {
    air: Reading? = if ambient is some(sensor) and not sensor.is_blank(rows) {
      sensor.temperature(rows)
    } else {
      none
    }

    if not coolant.is_blank(rows) { tally.add_row(rows, time, coolant) }
    if air is some(degrees) {
      ambients.push(AmbientReading { degrees, samples_so_far: tally.samples.size })
    }
  }

  CoolantLog {
    ..assemble(take tally.samples),
    ambients,
    is_cut_short: rows.is_cut_short,
    repeats_before_last: tally.repeats_before_last,
    repeats_after_last: tally.repeats_after_last,
  }
}

// Makes a log from the samples as they were logged.
fn assemble(take samples: List<Sample>) -> CoolantLog {
  // The log has each sample, at its time since the first, with its reading after repair.
  claim result.samples.size == (old samples).size
  claim every i, sample in result.samples {
    sample.at == (old samples)[i].at - (old samples)[0].at
      and glitches.is_repair_of(sample.coolant, old samples, i)
  }

  claim result.glitch_count == range_list(0, result.samples.size)
    .count(i => result.samples[i].coolant != (old samples)[i].coolant)

  glitch_count = glitches.repair(edit samples)
  CoolantLog { samples: from_zero(samples), glitch_count }
}

fn from_zero(samples: [Sample]) -> List<Sample> {
  first = samples.first() else return []
  samples.map(sample => Sample { ..sample, at: sample.at - first.at })
}

// The first of these that can read a log is its separator.
const separators: List<csv.Separator> = ['\t', ';', '|', ',']

pub fn parse(contents: [u8]) -> CoolantLog {
  var text = encoding.decoded(contents)
  if text.ends_with("\r") { text.push('\n') }  // The log was cut inside a line end.

  for separator in separators {
    log = read_rows(text, separator) catch _ { continue }
    return log
  }

  // Each one has its own reason, and the user is told the likeliest one's.
  read_rows(text, none) catch csv.ParseError(e) { fail Unreadable { reason: "{e}" } }
}
