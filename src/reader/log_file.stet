// Reads a dongle's CSV export.
import csv
import ../coolant_log { AmbientReading, CoolantLog, Sample }
import ../glitches
import ../units { Reading }
import ./clock { Stamp }
import ./encoding
import ./sheet { Sheet }
import ./unit_names { Marking, Tick }
import ./wording { with_parts, words_of }

// Within this, the difference between any two times fits in a Duration.
const max_seconds = 5e11

const not_temperatures: List<Text> = ["pressure", "humidity", "level"]

// A column is recognized by any one of the keywords in its heading, unless another word rules it
// out.
table Quantity | keywords: List<Text>                        | ruled_out_by: List<Text> {
  time         | ["time", "timestamp", "seconds", "elapsed"] | []
  coolant      | ["coolant", "ect"]                          | not_temperatures
  ambient      | ["ambient", "outside"]                      | not_temperatures
}

pub type Unreadable { pub readonly reason: Text }

// The columns of a log that has one value a row.
type PidLayout { pid: Size, value: Size, units: List<Size> }

// If there's a `layout`, the heading is a PID, and the column is the values in that PID's rows.
type Column {
  quantity: Quantity,
  heading: Text,
  index: Size,
  tick: Tick,
  marking: Marking,
  layout: PidLayout? = none,
}

fn has_word(heading: Str, wanted: [Text]) -> Bool {
  words_of(heading).any(word => wanted.has(word))
}

fn search_headings(headings: [Text], quantity: Quantity, by_parts: Bool) -> List<Column> {
  var found = List<Column>()
  for index, heading in headings {
    parted = with_parts(heading)
    if not has_word(if by_parts { parted } else { heading }, quantity.keywords) { continue }
    if has_word(parted, quantity.ruled_out_by) { continue }
    found.push(Column {
      quantity,
      heading,
      index,
      tick: unit_names.tick_of(heading),
      marking: unit_names.marking_of(heading),
    })
  }

  found
}

// Whole words come first, so that a runTime column is ignored beside time_s.
fn fitting_columns(headings: [Text], quantity: Quantity) -> List<Column> {
  by_words = search_headings(headings, quantity, by_parts: false)
  if by_words.is_empty() { search_headings(headings, quantity, by_parts: true) } else { by_words }
}

fn has_time_and_coolant(headings: [Text]) -> Bool {
  coolants = fitting_columns(headings, :coolant)
  fitting_columns(headings, :time).any(time => coolants.any(coolant => coolant.index != time.index))
}

// The reason for no verdict when all of these headings fit a role that only one can have.
fn too_many(rows: Sheet, role: Str, rivals: [Text]) -> Unreadable {
  if Set.of(rivals).size < rivals.size {
    same_name = csv.ParseError { line: rows.heading_line, kind: :duplicate_column }
    return Unreadable { reason: "{same_name}" }
  }

  Unreadable { reason: "it has more than one {role} column" }
}

fn too_many_columns(rows: Sheet, rivals: [Column]) -> Unreadable {
  too_many(rows, rivals[0].quantity.name, rivals.map(column => column.heading))
}

// Searches the sheet's headings, or its PIDs.
fn find_column(rows: Sheet, headings: [Text], quantity: Quantity) -> Column? {
  found = fitting_columns(headings, quantity)
  if found.size > 1 { fail too_many_columns(rows, found) }
  found.first()
}

fn missing(quantity: Quantity) -> Unreadable {
  Unreadable { reason: "it has no {quantity.name} column" }
}

fn check_apart(first: Column, second: Column) {
  if first.index == second.index {
    fail Unreadable {
      reason: "one column's heading fits both {first.quantity.name} and {second.quantity.name}",
    }
  }
}

// Dongles ask for one value at a time, so many of their cells are blank.
fn Column.is_blank(self, rows: Sheet) -> Bool {
  if @layout is some(layout) and rows.cell(layout.pid) != @heading { return true }
  cell = rows.cell(@index)
  cell.is_blank() or cell.trim() == "-"
}

fn Column.bad_cell(self, rows: Sheet, problem: Str) -> Unreadable {
  Unreadable { reason: "line {rows.line()}: {@quantity.name} \"{rows.cell(@index)}\" {problem}" }
}

fn Column.number(self, rows: Sheet) -> F64 {
  rows.cell(@index).trim().replace(",", ".").to_float() else fail @bad_cell(rows, "isn't a number")
}

fn Column.clock_time(self, rows: Sheet) -> Stamp? { clock.parse(rows.cell(@index).trim()) }

fn Column.time(self, rows: Sheet) -> Stamp {
  if rows.cell(@index).has(':') {
    return @clock_time(rows) else fail @bad_cell(rows, "isn't a clock time")
  }

  seconds = @tick.in_seconds(@number(rows))
  if seconds.abs() > max_seconds { fail @bad_cell(rows, "is out of range") }
  at = Duration.from_float_seconds(seconds) else panic("the range was checked")
  Stamp { kind: :number, at }
}

// A unit cell that says Celsius overrules a lone F in the row's PID, and nothing else.
fn Column.is_fahrenheit(self, rows: Sheet) -> Bool {
  if @marking is :fahrenheit { return true }
  layout = @layout else return @marking is :lone_f
  unit_cells = layout.units.map(index => unit_names.marking_of(rows.cell(index)))
  unit_cells.any(marking => marking is :fahrenheit | :lone_f)
    or (@marking is :lone_f and not unit_cells.has(:celsius))
}

fn Column.temperature(self, rows: Sheet) -> Reading {
  number = @number(rows)
  degrees = if @is_fahrenheit(rows) { (number - 32.0) / 1.8 } else { number }
  if units.celsius(degrees) is some(rounded) and Reading.of(rounded) is some(reading) {
    return reading
  }

  fail @bad_cell(rows, "is outside -60 to 215 °C")
}

fn has_clock_times(take rows: Sheet, times: [Column]) -> Bool {
  while (rows.next() catch _ { false }) {
    if times.any(time => time.clock_time(rows) is not none) { return true }
  }

  false
}

// Only a clock time can tell several apart, so without one they come before any other reason.
fn time_columns(rows: Sheet) -> List<Column> {
  times = fitting_columns(rows.headings, :time)
  if times.is_empty() { fail missing(:time) }
  if times.size > 1 and not has_clock_times(rows, times) { fail too_many_columns(rows, times) }
  times
}

// Of several time columns, returns the leftmost that has a clock time in the first sample's row.
fn choose_time(take rows: Sheet, times: [Column], coolant: Column) -> Column {
  if times is [only] { return only }
  while rows.next() {
    if coolant.is_blank(rows) { continue }
    return times.first_where(time => time.clock_time(rows) is not none) else break
  }

  fail too_many_columns(rows, times)
}

// Returns the columns that are headed just this name.
fn columns_headed(rows: Sheet, name: Str) -> List<Size> {
  var found = List<Size>()
  for index, heading in rows.headings {
    if heading.trim().equals_no_case_ascii(name) { found.push(index) }
  }

  found
}

fn find_pid_layout(rows: Sheet) -> PidLayout? {
  (pids, values) = (columns_headed(rows, "PID"), columns_headed(rows, "VALUE"))
  if pids.is_empty() or values.is_empty() { return none }
  if pids.size > 1 {
    fail too_many(rows, "PID", pids.map(index => rows.headings[index]))
  }

  if values.size > 1 {
    fail too_many(rows, "VALUE", values.map(index => rows.headings[index]))
  }

  unit_columns = columns_headed(rows, "UNITS") + columns_headed(rows, "UNIT")
  PidLayout { pid: pids[0], value: values[0], units: unit_columns }
}

fn different_pids(take rows: Sheet, layout: PidLayout) -> List<Text> {
  var pids = Set<Text>()
  while rows.next() { pids.add(rows.cell(layout.pid)) }
  pids.keys()
}

// Returns the coolant and the ambient of a log that has one value a row.
fn temperatures_by_pid(rows: Sheet, layout: PidLayout) -> (Column, Column?) {
  pids = different_pids(rows, layout)
  coolant = find_column(rows, pids, :coolant) else fail missing(:coolant)
  ambient = find_column(rows, pids, :ambient)
  if ambient is some(column) { check_apart(coolant, column) }
  (
    Column { ..coolant, index: layout.value, layout },
    ambient.map(column => Column { ..column, index: layout.value, layout }),
  )
}

// Returns the coolant and the ambient.
fn temperature_columns(rows: Sheet, times: [Column]) -> (Column, Column?) {
  coolant = find_column(rows, rows.headings, :coolant) else {
    layout = find_pid_layout(rows) else fail missing(:coolant)
    return temperatures_by_pid(rows, layout)
  }

  ambient = find_column(rows, rows.headings, :ambient)
  for time in times { check_apart(time, coolant) }
  if ambient is some(column) {
    for time in times { check_apart(time, column) }
    check_apart(coolant, column)
  }

  (coolant, ambient)
}

// The coolant readings of the rows so far, as they were logged.
type Tally {
  samples: List<Sample> = [],
  last_stamp: Stamp? = none,
  repeats_before_last: Size = 0,
  repeats_after_last: Size = 0,
}

fn Tally.add_row(edit self, rows: Sheet, time: Column, coolant: Column) {
  stamp = time.time(rows)
  var sample = Sample { at: stamp.at, coolant: coolant.temperature(rows) }
  if @samples.last() is some(previous) and @last_stamp is some(before) {
    if stamp.kind != before.kind { fail time.bad_cell(rows, "isn't like the first") }
    sample.at = previous.at + clock.elapsed(before, stamp)
    if sample.at < previous.at { fail time.bad_cell(rows, "is earlier than the row before") }
    if sample.at == previous.at {
      @repeats_after_last += 1
      return
    }
  }

  @samples.push(sample)
  @last_stamp = stamp
  @repeats_before_last += @repeats_after_last
  @repeats_after_last = 0
}

fn read_rows(text: Str, separator: csv.Separator?) -> CoolantLog {
  var rows = Sheet(text, separator, has_time_and_coolant)
  times = time_columns(rows)
  (coolant, ambient) = temperature_columns(rows, times)
  time = choose_time(rows, times, coolant)
  var tally = Tally {}, ambients = List<AmbientReading>()
  while rows.next() {
    air: Reading? = if ambient is some(column) and not column.is_blank(rows) {
      column.temperature(rows)
    } else {
      none
    }

    if not coolant.is_blank(rows) { tally.add_row(rows, time, coolant) }
    if air is some(degrees) {
      ambients.push(AmbientReading { degrees, samples_so_far: tally.samples.size })
    }
  }

  CoolantLog {
    ..assemble(take tally.samples),
    ambients,
    is_cut_short: rows.is_cut_short,
    repeats_before_last: tally.repeats_before_last,
    repeats_after_last: tally.repeats_after_last,
  }
}

// Makes a log from the samples as they were logged.
fn assemble(take samples: List<Sample>) -> CoolantLog {
  // The log has each sample, at its time since the first, with its reading after repair.
  claim result.samples.size == (old samples).size
  claim every i, sample in result.samples {
    sample.at == (old samples)[i].at - (old samples)[0].at
      and glitches.is_repair_of(sample.coolant, old samples, i)
  }

  claim result.glitch_count == range_list(0, result.samples.size)
    .count(i => result.samples[i].coolant != (old samples)[i].coolant)

  glitch_count = glitches.repair(edit samples)
  CoolantLog { samples: from_zero(samples), glitch_count }
}

fn from_zero(samples: [Sample]) -> List<Sample> {
  first = samples.first() else return []
  samples.map(sample => Sample { ..sample, at: sample.at - first.at })
}

// The first of these that can read a log is its separator.
const separators: List<csv.Separator> = ['\t', ';', '|', ',']

pub fn parse(contents: [u8]) -> CoolantLog {
  var text = encoding.decoded(contents)
  if text.ends_with("\r") { text.push('\n') }  // The log was cut inside a line end.

  for separator in separators {
    log = read_rows(text, separator) catch _ { continue }
    return log
  }

  // Each one has its own reason, and the user is told the likeliest one's.
  read_rows(text, none) catch csv.ParseError(e) { fail Unreadable { reason: "{e}" } }
}
