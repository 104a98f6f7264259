import random
import ../engines { column_median }
import ../units { Reading }
import ./helpers { Separator, problem, readings }

test "a European export is read" {
  expect readings("\u{feff}Time;Coolant\r\n0,5;7,5\r\n1,5;8\r\n") == "0s 7.5, 1s 8.0"
}

test "ambient is the median of its column" {
  expect column_median(parse("time,coolant,outside\n0,5,30\n1,,4\n2,6,\n3,7,3\n")) == Reading(4)
  expect column_median(parse("time,coolant,outside\n0,5,\n")) is none
}

test "a damaged log is refused, with the place" {
  expect problem("") == "it has no time column"
  expect problem("time,oil\n") == "it has no coolant column"
  expect problem("time,coolant,coolant outlet\n") == "it has more than one coolant column"
  expect problem("time,coolant\n0,5\n1,NaN\n") == `line 3: coolant "NaN" isn't a number`
  expect problem("time,coolant\n0,216\n") == `line 2: coolant "216" is outside -60 to 215 °C`
  expect problem("time,coolant\n1e300,5\n") == `line 2: time "1e300" is out of range`
  expect problem("time,coolant\n5,5\n4,5\n") == `line 3: time "4" is earlier than the row before`
  expect problem("time,coolant\n0,5\n1\n")
    == "a row has a different number of cells than the header, on line 3"
}

test "damage never crashes the reader" (position: u16, new_byte: u8?) {
  var input = copy each(
    "time,coolant,ambient\n0,5,4\n\"1.5\",6,\n3,,4\n4,8,5\n",
    "# é\ntime,elapsed,PID,VALUE,UNITS\n0,23:59:59,ect,5,℉\n1,0:00:00.5,\"ect\",6,\n2,x,outside,4,",
  ).bytes
  index = Int(position) % input.size
  if new_byte is some(byte) { input[index] = byte } else { input.truncate(index) }
  _ = parse(input) catch _ { return }
}

// A log's rows, with every cell in quotes, so that only one separator can read them.
fn in_quotes(lines: [Text], separator: Str) -> Text {
  lines.map(line => "\"{line.replace(separator, "\",\"")}\"\n").join("")
}

type Marks = List<Separator> where it.size <= 4

test "a log is read by the first separator that can, whatever marks its cells have" (
  separator: Separator,
  remark: Separator,
  marks: Marks,
  has_decimal_commas: Bool,
  is_damaged: Bool,
  seed: u8,
) {
  var order = [0, 1, 2], rng = random.new(seed)
  rng.shuffle(edit order)

  // A cell may have any mark but the log's own separator.
  other = if remark == separator { " " } else { remark.text }
  point = if has_decimal_commas and separator is not :comma { "," } else { "." }
  unused = marks.filter(mark => mark != separator).map(mark => "{mark.text}1").join("")
  rows: List<List<Text>> = [
    [each("time", "Time{other}s"), each("coolant", "Temp{other}coolant"), "x{unused}"],
    ["0{point}0", "5{point}5", "1{unused}"],
    ["30{point}5", if is_damaged { "216{point}0" } else { "7{point}0" }, "2{unused}"],
  ]

  lines = rows.map(cells => order.map(column => cells[column]).join(separator.text))
  text = "{each("", "# a;b,c|d\te\n")}{lines.join("\n")}\n"
  readable = Separator.all
    .map(mark => in_quotes(lines, mark.text))
    .filter(quoted => problem(quoted) == "none")
  expect is_damaged or not readable.is_empty()
  if readable.first() is some(quoted) {
    expect parse(text) == parse(quoted)
  } else {
    expect problem(text) != "none"
  }
}

test "if no separator can read a log, the reason is that of the one that its shape suggests" {
  expect problem("time;coolant;GPS (lat, lon, alt, speed)\n0;x;51.5, -0.1, 20, 9\n")
    == "one column's heading fits both time and coolant"
  expect problem("time;coolant;GPS (lat, lon)\n0;x;51.5, -0.1\n")
    == `line 2: coolant "x" isn't a number`
}
