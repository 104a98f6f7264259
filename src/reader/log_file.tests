import random
import ../coolant_log { AmbientReading, Sample }
import ../engines { column_median, with_ambient }
import ../glitches
import ../units { Reading }
import ./helpers { Separator, TimeUnit, cell, problem, readings }

test "a European export is read" {
  expect readings("\u{feff}Time;Coolant\r\n0,5;7,5\r\n1,5;8\r\n") == "0s 7.5, 1s 8.0"
}

test "blank readings and repeated times aren't samples" {
  expect readings("time,coolant\n0,5\n0,6\n1,\n2,7\n") == "0s 5.0, 2s 7.0"
  expect readings("time,coolant\n") == ""
}

test "a cell of just a dash is blank" {
  log = parse("time,coolant,ambient\n-,-,-\n0,-5, - \n1,\t- ,4\n")
  expect log == with_ambient(CoolantLog { samples: [Sample { at: 0s, coolant: -5 }] }, 4)
  expect problem("time,coolant\n0,--\n") == `line 2: coolant "--" isn't a number`
}

test "a clock time ignores the heading's unit, and passes midnight as often as it has to" {
  expect readings("time_ms,coolant\n23:59:50,5\n 0:00:10 ,6\n0:00:10,7\n13:00:10,8\n0:00:10,9\n")
    == "0s 5.0, 20s 6.0, 46820s 8.0, 86420s 9.0"
  expect readings("time,coolant\n19:00:00.001,5\n07:00:00,6\n") == "0s 5.0, 43199.999s 6.0"
  expect problem("time,coolant\n19:00:00,4\n07:00:00,9\n")
    == `line 3: time "07:00:00" is earlier than the row before`
}

test "a date or a number never passes midnight by going back" {
  (first, next) = each(("2024-01-12 23:59:59", "2024-01-12 00:00:00"), ("86399", "0"))
  expect problem("time,coolant\n{first},5\n{next},6\n")
    == "line 3: time \"{next}\" is earlier than the row before"
}

test "a row that isn't a sample has no say in the time" {
  expect readings("time,coolant\n5,-\n7:00:00,5\n23:00:00,\n7:00 AM,\n7:00:10,6\n")
    == "0s 5.0, 10s 6.0"
}

test "every sample has the first one's kind of time" {
  kinds: List<Text> = ["210", "07:00:00", "2024-01-12 07:00:00"]
  (first, next) = (kinds[each(0..3)], kinds[each(0..3)])
  expect problem("# a comment\ntime,coolant\n{first},5\n{first},5\n{next},6\n")
    == if first == next { Text("none") } else { "line 5: time \"{next}\" isn't like the first" }
  expect readings("time,coolant\n2023-12-31T23:59:59Z,5\n01-Jan-2024 0:00:00,6\n")
    == "0s 5.0, 1s 6.0"
}

test "a time that can't be read is named by whether it has a colon" {
  expect problem("time,coolant\n7:00:00 AM,4\n7:00:30 AM,9\n")
    == `line 2: time "7:00:00 AM" isn't a clock time`
  expect problem("time,coolant\n2023-02-28 23:59:50,4\n2023-02-29 00:00:20,9\n")
    == `line 3: time "2023-02-29 00:00:20" isn't a clock time`
  expect problem("time,coolant\n7:00:00,4\n2024-01-12,9\n")
    == `line 3: time "2024-01-12" isn't a number`
}

test "ambient is the median of its column" {
  expect column_median(parse("time,coolant,outside\n0,5,30\n1,,4\n2,6,\n3,7,3\n")) == Reading(4)
  expect column_median(parse("time,coolant,outside\n0,5,\n")) is none
}

test "a damaged log is refused, with the place" {
  expect problem("") == "it has no time column"
  expect problem("time,oil\n") == "it has no coolant column"
  expect problem("time,coolant,coolant outlet\n") == "it has more than one coolant column"
  expect problem("time,coolant\n0,5\n1,NaN\n") == `line 3: coolant "NaN" isn't a number`
  expect problem("time,coolant\n0,216\n") == `line 2: coolant "216" is outside -60 to 215 °C`
  expect problem("time,coolant\n1e300,5\n") == `line 2: time "1e300" is out of range`
  expect problem("time,coolant\n5,5\n4,5\n") == `line 3: time "4" is earlier than the row before`
  expect problem("time,coolant\n0,5\n1\n")
    == "a row has a different number of cells than the header, on line 3"
}

test "times at the ends of their range don't run together" {
  expect problem("time,coolant\n-1e12,5\n1e12,6\n1.1e12,7\n")
    == `line 2: time "-1e12" is out of range`
}

test "milliseconds since 1970 are read exactly, as a clock time is" {
  expect readings("time_ms,coolant\n2473891199998,0\n2473934399996,0\n") == "0s 0.0, 43199.998s 0.0"
}

test "damage never crashes the reader" (position: u16, new_byte: u8?) {
  var input = copy each(
    "time,coolant,ambient\n0,5,4\n\"1.5\",6,\n3,,4\n4,8,5\n",
    "# é\ntime,elapsed,PID,VALUE,UNITS\n0,23:59:59,ect,5,℉\n1,0:00:00.5,\"ect\",6,\n2,x,outside,4,",
  ).bytes
  index = Int(position) % input.size
  if new_byte is some(byte) { input[index] = byte } else { input.truncate(index) }
  _ = parse(input) catch _ { return }
}

type StepMs = Int where 0 <= it <= 60_000
type StartMs = Int where 0 <= it <= 2_000_000_000_000  // Some dongles count from 1970.
data Row { step_ms: StepMs, coolant: Reading?, ambient: Reading? }

test "a log is made of its own cells, whatever the columns' order, separator and time unit" (
  rows: List<Row>,
  start_ms: StartMs,
  separator: Separator,
  unit: TimeUnit,
  seed: u8,
) {
  var order = [0, 1, 2, 3], rng = random.new(seed)
  rng.shuffle(edit order)

  var lines: List<List<Text>> = [[Text(unit.heading), "Coolant", "Outside", "Oil"]]
  var ms: Int = start_ms, samples = List<Sample>(), repeats = List<Duration>()
  var ambients = List<AmbientReading>()
  for row in rows {
    ms += row.step_ms
    lines.push(["{F64(ms) / unit.ms_each}", cell(row.coolant), cell(row.ambient), "99"])
    at = Duration.from_ms(ms)
    if row.coolant is some(coolant) {
      if samples.any(sample => sample.at == at) {
        repeats.push(at)
      } else {
        samples.push(Sample { at, coolant })
      }
    }

    if row.ambient is some(degrees) {
      ambients.push(AmbientReading { degrees, samples_so_far: samples.size })
    }
  }

  text = lines.map(cells => order.map(column => cells[column]).join(separator.text)).join("\n")
  end = samples.last()?.at
  glitch_count = glitches.repair(edit samples)
  expect parse(text) == CoolantLog {
    samples: samples.map(sample => Sample { ..sample, at: sample.at - samples[0].at }),
    ambients,
    glitch_count,
    repeats_before_last: repeats.count(at => at != end),
    repeats_after_last: repeats.count(at => at == end),
  }
}

// A log's rows, with every cell in quotes, so that only one separator can read them.
fn in_quotes(lines: [Text], separator: Str) -> Text {
  lines.map(line => "\"{line.replace(separator, "\",\"")}\"\n").join("")
}

type Marks = List<Separator> where it.size <= 4

test "a log is read by the first separator that can, whatever marks its cells have" (
  separator: Separator,
  remark: Separator,
  marks: Marks,
  has_decimal_commas: Bool,
  is_damaged: Bool,
  seed: u8,
) {
  var order = [0, 1, 2], rng = random.new(seed)
  rng.shuffle(edit order)

  // A cell may have any mark but the log's own separator.
  other = if remark == separator { " " } else { remark.text }
  point = if has_decimal_commas and separator is not :comma { "," } else { "." }
  unused = marks.filter(mark => mark != separator).map(mark => "{mark.text}1").join("")
  rows: List<List<Text>> = [
    [each("time", "Time{other}s"), each("coolant", "Temp{other}coolant"), "x{unused}"],
    ["0{point}0", "5{point}5", "1{unused}"],
    ["30{point}5", if is_damaged { "216{point}0" } else { "7{point}0" }, "2{unused}"],
  ]

  lines = rows.map(cells => order.map(column => cells[column]).join(separator.text))
  text = "{each("", "# a;b,c|d\te\n")}{lines.join("\n")}\n"
  readable = Separator.all
    .map(mark => in_quotes(lines, mark.text))
    .filter(quoted => problem(quoted) == "none")
  expect is_damaged or not readable.is_empty()
  if readable.first() is some(quoted) {
    expect parse(text) == parse(quoted)
  } else {
    expect problem(text) != "none"
  }
}

test "if no separator can read a log, the reason is that of the one that its shape suggests" {
  expect problem("time;coolant;GPS (lat, lon, alt, speed)\n0;x;51.5, -0.1, 20, 9\n")
    == "one column's heading fits both time and coolant"
  expect problem("time;coolant;GPS (lat, lon)\n0;x;51.5, -0.1\n")
    == `line 2: coolant "x" isn't a number`
}
