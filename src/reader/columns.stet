// Chooses where a log's time, coolant and ambient are read from, or says why that's unclear.
import csv
import ./cells { PidLayout, Sensor, TimeColumn, Unreadable }
import ./quantities { Quantity }
import ./sheet { Sheet }
import ./unit_names

pub data Columns { time: TimeColumn, coolant: Sensor, ambient: Sensor? }

pub fn choose(rows: Sheet) -> Columns {
  times = time_columns(rows)
  (coolant, ambient) = find_sensors(rows, times)
  index = choose_time(rows, times, coolant)
  time = TimeColumn { index, tick: unit_names.tick_of(rows.headings[index]) }
  Columns { time, coolant, ambient }
}

// Whether a line that begins with # is the heading row, and not a comment.
pub fn has_time_and_coolant(headings: [Text]) -> Bool {
  coolants = quantities.fitting(headings, :coolant)
  quantities.fitting(headings, :time).any(time => coolants.any(coolant => coolant != time))
}

fn missing(quantity: Quantity) -> Unreadable {
  Unreadable { reason: "it has no {quantity.name} column" }
}

fn fits_both(first: Quantity, second: Quantity) -> Unreadable {
  Unreadable { reason: "one column's heading fits both {first.name} and {second.name}" }
}

// The reason for no verdict when the names at all of these indexes fit a role that only one can
// have.
fn too_many(rows: Sheet, role: Str, names: [Text], rivals: [Size]) -> Unreadable {
  if Set.of(rivals.map(index => names[index])).size < rivals.size {
    same_name = csv.ParseError { line: rows.heading_line, kind: :duplicate_column }
    return Unreadable { reason: "{same_name}" }
  }

  Unreadable { reason: "it has more than one {role} column" }
}

// Returns the index of the one name that fits, among the sheet's headings or its PIDs.
fn find_one(rows: Sheet, names: [Text], quantity: Quantity) -> Size? {
  found = quantities.fitting(names, quantity)
  if found.size > 1 { fail too_many(rows, quantity.name, names, found) }
  found.first()
}

// Only a clock time can tell several apart, so without one they come before any other reason.
fn time_columns(rows: Sheet) -> List<Size> {
  times = quantities.fitting(rows.headings, :time)
  if times.is_empty() { fail missing(:time) }
  if times.size > 1 and not has_clock_times(rows, times) {
    fail too_many(rows, "time", rows.headings, times)
  }

  times
}

fn has_clock_times(rows: Sheet, times: [Size]) -> Bool {
  var ahead = rows.look_ahead()
  while (ahead.next() catch _ { false }) {
    if times.any(time => cells.clock_time_in(ahead, time) is not none) { return true }
  }

  false
}

// Of several time columns, returns the leftmost that has a clock time in the first sample's row.
fn choose_time(rows: Sheet, times: [Size], coolant: Sensor) -> Size {
  if times is [only] { return only }
  var ahead = rows.look_ahead()
  while ahead.next() {
    if coolant.is_blank(ahead) { continue }
    return times.first_where(time => cells.clock_time_in(ahead, time) is not none) else break
  }

  fail too_many(rows, "time", rows.headings, times)
}

// Returns the coolant and the ambient.
fn find_sensors(rows: Sheet, times: [Size]) -> (Sensor, Sensor?) {
  coolant = find_one(rows, rows.headings, :coolant) else return find_pid_sensors(rows)
  ambient = find_one(rows, rows.headings, :ambient)
  if times.has(coolant) { fail fits_both(:time, :coolant) }
  if ambient is some(index) and times.has(index) { fail fits_both(:time, :ambient) }
  if ambient == coolant { fail fits_both(:coolant, :ambient) }
  (
    column_sensor(:coolant, rows, coolant),
    ambient.map(index => column_sensor(:ambient, rows, index)),
  )
}

fn column_sensor(quantity: Quantity, rows: Sheet, index: Size) -> Sensor {
  Sensor { quantity, place: :column(index), marking: unit_names.marking_of(rows.headings[index]) }
}

// Returns the coolant and the ambient of a log that has one value a row.
fn find_pid_sensors(rows: Sheet) -> (Sensor, Sensor?) {
  layout = find_pid_layout(rows) else fail missing(:coolant)
  pids = different_pids(rows, layout)
  coolant = find_one(rows, pids, :coolant) else fail missing(:coolant)
  ambient = find_one(rows, pids, :ambient)
  if ambient == coolant { fail fits_both(:coolant, :ambient) }
  (
    pid_sensor(:coolant, pids[coolant], layout),
    ambient.map(index => pid_sensor(:ambient, pids[index], layout)),
  )
}

fn pid_sensor(quantity: Quantity, pid: Str, layout: PidLayout) -> Sensor {
  Sensor { quantity, place: :pid(pid, layout), marking: unit_names.marking_of(pid) }
}

fn find_pid_layout(rows: Sheet) -> PidLayout? {
  (pids, values) = (columns_headed(rows, "PID"), columns_headed(rows, "VALUE"))
  if pids.is_empty() or values.is_empty() { return none }
  if pids.size > 1 { fail too_many(rows, "PID", rows.headings, pids) }
  if values.size > 1 { fail too_many(rows, "VALUE", rows.headings, values) }
  unit_columns = columns_headed(rows, "UNITS") + columns_headed(rows, "UNIT")
  PidLayout { pid: pids[0], value: values[0], units: unit_columns }
}

// Returns the columns that are headed just this name.
fn columns_headed(rows: Sheet, name: Str) -> List<Size> {
  var found = List<Size>()
  for index, heading in rows.headings {
    if heading.trim().equals_no_case_ascii(name) { found.push(index) }
  }

  found
}

fn different_pids(rows: Sheet, layout: PidLayout) -> List<Text> {
  var ahead = rows.look_ahead(), pids = Set<Text>()
  while ahead.next() { pids.add(ahead.cell(layout.pid)) }
  pids.keys()
}
