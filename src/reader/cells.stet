// Reads a time or a temperature from a sheet's current row.
import ../units { Reading }
import ./clock { Stamp }
import ./quantities { Quantity }
import ./sheet { Sheet }
import ./unit_names { Marking, Tick }

// Within this, the difference between any two times fits in a Duration.
const max_seconds = 5e11

pub data Unreadable { reason: Text }

fn bad_cell(rows: Sheet, column: Size, quantity: Quantity, problem: Str) -> Unreadable {
  Unreadable { reason: "line {rows.line()}: {quantity.name} \"{rows.cell(column)}\" {problem}" }
}

fn number_in(rows: Sheet, column: Size, quantity: Quantity) -> F64 {
  rows.cell(column).trim().replace(",", ".").to_float()
    else fail bad_cell(rows, column, quantity, "isn't a number")
}

pub fn clock_time_in(rows: Sheet, column: Size) -> Stamp? { clock.parse(rows.cell(column).trim()) }

pub data TimeColumn { index: Size, tick: Tick }

pub fn TimeColumn.bad_time(self, rows: Sheet, problem: Str) -> Unreadable {
  bad_cell(rows, @index, :time, problem)
}

pub fn TimeColumn.stamp(self, rows: Sheet) -> Stamp {
  if rows.cell(@index).has(':') {
    return clock_time_in(rows, @index) else fail @bad_time(rows, "isn't a clock time")
  }

  seconds = @tick.in_seconds(number_in(rows, @index, :time))
  if seconds.abs() > max_seconds { fail @bad_time(rows, "is out of range") }
  at = Duration.from_float_seconds(seconds) else panic("the range was checked")
  Stamp { kind: :number, at }
}

// The indexes of the columns in a log that has one value a row.
pub data PidLayout { pid: Size, value: Size, units: List<Size> }

// Where a log has a temperature: in a column of its own, or in the rows of one PID.
pub type Place = column(index: Size) | pid(name: Text, layout: PidLayout)

// The coolant or the ambient. `marking` is what its heading or its PID says of its unit.
pub data Sensor { quantity: Quantity, place: Place, marking: Marking }

fn Sensor.value_column(self) -> Size {
  match @place {
    :column(index) => index
    :pid(_, layout) => layout.value
  }
}

// Dongles ask for one value at a time, so many of their cells are blank.
pub fn Sensor.is_blank(self, rows: Sheet) -> Bool {
  if @place is :pid(name, layout) and rows.cell(layout.pid) != name { return true }
  cell = rows.cell(@value_column())
  cell.is_blank() or cell.trim() == "-"
}

// A unit cell that says Celsius overrules a lone F in the row's PID, and nothing else.
fn Sensor.is_fahrenheit(self, rows: Sheet) -> Bool {
  if @marking is :fahrenheit { return true }
  :pid(_, layout) = @place else return @marking is :lone_f
  unit_cells = layout.units.map(index => unit_names.marking_of(rows.cell(index)))
  unit_cells.any(marking => marking is :fahrenheit | :lone_f)
    or (@marking is :lone_f and not unit_cells.has(:celsius))
}

pub fn Sensor.temperature(self, rows: Sheet) -> Reading {
  column = @value_column()
  number = number_in(rows, column, @quantity)
  degrees = if @is_fahrenheit(rows) { (number - 32.0) / 1.8 } else { number }
  if units.celsius(degrees) is some(rounded) and Reading.of(rounded) is some(reading) {
    return reading
  }

  fail bad_cell(rows, column, @quantity, "is outside -60 to 215 °C")
}
