import random
import ../coolant_log { AmbientReading, Sample }
import ../engines { column_median, with_ambient }
import ../glitches
import ../units { Reading }
import ./helpers {
  Separator, TimeUnit, capitalized, cell, first_temperatures, problem, readings, temperatures,
}

test "columns are found by their headings, and times count from the first sample" {
  expect readings("rpm,Engine Coolant Temp,time_s\n900,-4,100\n950,-3.26,102.5\n")
    == "0s -4.0, 2.5s -3.3"
}

test "a keyword has to be a whole word or a whole part" {
  expect readings("time,{each("coolantTempF", "coolantF", "engineECT_F")}\n0,50\n") == "0s 10.0"
  expect problem("time,{each("coolanttempf", "COOLANTTEMPF", "ECTTempF", "directTemp")}\n")
    == "it has no coolant column"
}

test "a European export is read" {
  expect readings("\u{feff}Time;Coolant\r\n0,5;7,5\r\n1,5;8\r\n") == "0s 7.5, 1s 8.0"
}

test "blank readings and repeated times aren't samples" {
  expect readings("time,coolant\n0,5\n0,6\n1,\n2,7\n") == "0s 5.0, 2s 7.0"
  expect readings("time,coolant\n") == ""
}

test "a cell of just a dash is blank" {
  log = parse("time,coolant,ambient\n-,-,-\n0,-5, - \n1,\t- ,4\n")
  expect log == with_ambient(CoolantLog { samples: [Sample { at: 0s, coolant: -5 }] }, 4)
  expect problem("time,coolant\n0,--\n") == `line 2: coolant "--" isn't a number`
}

test "only columns that aren't used may share a heading" {
  expect readings("rpm,time,rpm,coolant,runTime,runTime\n9,0,9,5,9,9\n") == "0s 5.0"
  expect problem("time,coolant,ambient,{each("time", "coolant", "ambient")}\n0,5,4,3\n")
    == "two columns have the same name, on line 1"
}

test "a repeated heading row isn't a sample" {
  expect readings("time,coolant\n0,5\ntime,coolant\n60,6\n") == "0s 5.0, 60s 6.0"
}

test "a first line with a time and a separate coolant is the heading row, even after a #" {
  expect readings("{each("", "\n", "\u{feff}")}# time,coolant\n0,5\n# time,coolant\n") == "0s 5.0"
  expect readings("#;\"run\ntime\";engineEct\n1;0,5;7,5\n") == "0s 7.5"
  expect problem("# time,coolant,ect\n0,5,6\n") == "it has more than one coolant column"
}

test "any other line with a # before the heading row is a comment" {
  comment = each("# coolant by time", "# time,coolant level", "# time,rpm", "#\n# time,coolant")
  expect readings("{comment}\nect,seconds\n5,0\n6,9\n") == "0s 5.0, 9s 6.0"
  expect problem("# a\n# b\ntime,coolant\n0,x\n") == `line 4: coolant "x" isn't a number`
  expect problem("# a\n\ntime,ect,ect\n") == "two columns have the same name, on line 3"
}

test "a clock time ignores the heading's unit, and passes midnight as often as it has to" {
  expect readings("time_ms,coolant\n23:59:50,5\n 0:00:10 ,6\n0:00:10,7\n13:00:10,8\n0:00:10,9\n")
    == "0s 5.0, 20s 6.0, 46820s 8.0, 86420s 9.0"
  expect readings("time,coolant\n19:00:00.001,5\n07:00:00,6\n") == "0s 5.0, 43199.999s 6.0"
  expect problem("time,coolant\n19:00:00,4\n07:00:00,9\n")
    == `line 3: time "07:00:00" is earlier than the row before`
}

test "a date or a number never passes midnight by going back" {
  (first, next) = each(("2024-01-12 23:59:59", "2024-01-12 00:00:00"), ("86399", "0"))
  expect problem("time,coolant\n{first},5\n{next},6\n")
    == "line 3: time \"{next}\" is earlier than the row before"
}

test "a row that isn't a sample has no say in the time" {
  expect readings("time,coolant\n5,-\n7:00:00,5\n23:00:00,\n7:00 AM,\n7:00:10,6\n")
    == "0s 5.0, 10s 6.0"
}

test "every sample has the first one's kind of time" {
  kinds: List<Text> = ["210", "07:00:00", "2024-01-12 07:00:00"]
  (first, next) = (kinds[each(0..3)], kinds[each(0..3)])
  expect problem("# a comment\ntime,coolant\n{first},5\n{first},5\n{next},6\n")
    == if first == next { Text("none") } else { "line 5: time \"{next}\" isn't like the first" }
  expect readings("time,coolant\n2023-12-31T23:59:59Z,5\n01-Jan-2024 0:00:00,6\n")
    == "0s 5.0, 1s 6.0"
}

test "a time that can't be read is named by whether it has a colon" {
  expect problem("time,coolant\n7:00:00 AM,4\n7:00:30 AM,9\n")
    == `line 2: time "7:00:00 AM" isn't a clock time`
  expect problem("time,coolant\n2023-02-28 23:59:50,4\n2023-02-29 00:00:20,9\n")
    == `line 3: time "2023-02-29 00:00:20" isn't a clock time`
  expect problem("time,coolant\n7:00:00,4\n2024-01-12,9\n")
    == `line 3: time "2024-01-12" isn't a number`
}

test "of several time columns, the leftmost with a clock time in the first sample's row is used" {
  // Each column's first cell is one of these. Its second is later by its index plus one second.
  firsts: List<Text> = ["7:00:00", "2024-01-12 7:00:00", "0", "-", "7:00:00 AM"]
  picks = [each(0..5), each(0..5), each(0..5)]
  first = picks.map(pick => firsts[pick]).join(",")
  second = List.filled_by(3, i => firsts[picks[i]].replace("00:00", "00:0{i + 1}")).join(",")
  text = "time,GPS time,elapsed,coolant\n1,2,6:00:00,-\n{first},5\n{second},6\n"
  if picks.find_where(pick => pick < 2) is some(index) {
    expect readings(text) == "0s 5.0, {index + 1}s 6.0"
  } else {
    expect problem(text) == "it has more than one time column"
  }
}

test "several time columns with no clock time come before any other reason" {
  rest = each("coolant\n0,0,4\n30,30000,9\n", "coolant\n", "oil\n0,0,4\n", "coolant\n0\n")
  expect problem("time_s,elapsed_ms,{rest}") == "it has more than one time column"
  expect problem("time,elapsed,coolant\n7:00:00,0,\n") == "it has more than one time column"
}

test "a clock time settles which column is the time, and nothing else" {
  expect readings("time,time,coolant\n0,7:00:00,5\n") == "0s 5.0"
  expect problem("time,elapsed,oil\n7:00:00,0,4\n") == "it has no coolant column"
  expect problem("time,coolant warm-up time\n7:00:00,4\n")
    == "one column's heading fits both time and coolant"
  expect problem("runTime,time,coolant\n7:00:00,x,4\n") == `line 2: time "x" isn't a number`
}

test "ambient is the median of its column" {
  expect column_median(parse("time,coolant,outside\n0,5,30\n1,,4\n2,6,\n3,7,3\n")) == Reading(4)
  expect column_median(parse("time,coolant,outside\n0,5,\n")) is none
}

test "a damaged log is refused, with the place" {
  expect problem("") == "it has no time column"
  expect problem("time,oil\n") == "it has no coolant column"
  expect problem("time,coolant,coolant outlet\n") == "it has more than one coolant column"
  expect problem("time,coolant\n0,5\n1,NaN\n") == `line 3: coolant "NaN" isn't a number`
  expect problem("time,coolant\n0,216\n") == `line 2: coolant "216" is outside -60 to 215 °C`
  expect problem("time,coolant\n1e300,5\n") == `line 2: time "1e300" is out of range`
  expect problem("time,coolant\n5,5\n4,5\n") == `line 3: time "4" is earlier than the row before`
  expect problem("time,coolant\n0,5\n1\n")
    == "a row has a different number of cells than the header, on line 3"
}

test "times at the ends of their range don't run together" {
  expect problem("time,coolant\n-1e12,5\n1e12,6\n1.1e12,7\n")
    == `line 2: time "-1e12" is out of range`
}

test "milliseconds since 1970 are read exactly, as a clock time is" {
  expect readings("time_ms,coolant\n2473891199998,0\n2473934399996,0\n") == "0s 0.0, 43199.998s 0.0"
}

test "damage never crashes the reader" (position: u16, new_byte: u8?) {
  var input = copy each(
    "time,coolant,ambient\n0,5,4\n\"1.5\",6,\n3,,4\n4,8,5\n",
    "# é\ntime,elapsed,PID,VALUE,UNITS\n0,23:59:59,ect,5,℉\n1,0:00:00.5,\"ect\",6,\n2,x,outside,4,",
  ).bytes
  index = Int(position) % input.size
  if new_byte is some(byte) { input[index] = byte } else { input.truncate(index) }
  _ = parse(input) catch _ { return }
}

type StepMs = Int where 0 <= it <= 60_000
type StartMs = Int where 0 <= it <= 2_000_000_000_000  // Some dongles count from 1970.
data Row { step_ms: StepMs, coolant: Reading?, ambient: Reading? }

test "a log is made of its own cells, whatever the columns' order, separator and time unit" (
  rows: List<Row>,
  start_ms: StartMs,
  separator: Separator,
  unit: TimeUnit,
  seed: u8,
) {
  var order = [0, 1, 2, 3], rng = random.new(seed)
  rng.shuffle(edit order)

  var lines: List<List<Text>> = [[Text(unit.heading), "Coolant", "Outside", "Oil"]]
  var ms: Int = start_ms, samples = List<Sample>(), repeats = List<Duration>()
  var ambients = List<AmbientReading>()
  for row in rows {
    ms += row.step_ms
    lines.push(["{F64(ms) / unit.ms_each}", cell(row.coolant), cell(row.ambient), "99"])
    at = Duration.from_ms(ms)
    if row.coolant is some(coolant) {
      if samples.any(sample => sample.at == at) {
        repeats.push(at)
      } else {
        samples.push(Sample { at, coolant })
      }
    }

    if row.ambient is some(degrees) {
      ambients.push(AmbientReading { degrees, samples_so_far: samples.size })
    }
  }

  text = lines.map(cells => order.map(column => cells[column]).join(separator.text)).join("\n")
  end = samples.last()?.at
  glitch_count = glitches.repair(edit samples)
  expect parse(text) == CoolantLog {
    samples: samples.map(sample => Sample { ..sample, at: sample.at - samples[0].at }),
    ambients,
    glitch_count,
    repeats_before_last: repeats.count(at => at != end),
    repeats_after_last: repeats.count(at => at == end),
  }
}

// How a heading has a quantity's keyword.
type Naming = absent | word | part

fn Naming.text(self, keyword: Str) -> Text {
  match self {
    :absent => ""
    :word => " {keyword}"
    :part => " raw{capitalized(keyword)}Value"
  }
}

// The columns that fit a quantity: those that have its word, or else those that have it as a part.
fn fitting(namings: [Naming]) -> List<Int> {
  best = if namings.has(:word) { Naming.word } else { Naming.part }
  [0, 1, 2].filter(index => namings[index] == best)
}

test "a log is read exactly when each quantity has a column to itself, and from those columns" {
  // These are all the ways for three headings to name one quantity.
  ways = List.filled_by(27, n => [Naming.all[n % 3], Naming.all[n / 3 % 3], Naming.all[n / 9]])
  time = each(ways)
  for coolant in ways {
    for ambient in ways {
      headings = List.filled_by(3, i => {
        "{i}{time[i].text("time")}{coolant[i].text("coolant")}{ambient[i].text("outside")}"
      })

      // Each cell of the last row is its column's index plus one.
      text = "{headings.join(",")}\n0,0,0\n1,2,3\n1,2,3\n"
      used = fitting(time) + fitting(coolant) + fitting(ambient)
      is_clear = fitting(time).size == 1
        and fitting(coolant).size == 1
        and fitting(ambient).size <= 1
        and Set.of(used).size == used.size
      expect (problem(text) == "none") == is_clear
      if not is_clear { continue }

      log = parse(text)
      expect log.samples[1] == Sample { at: (used[0] + 1) * 1s, coolant: Reading(used[1] + 1) }
      expect column_median(log) == used.get(2).map(index => Reading(index + 1))
    }
  }
}

// Each bit of `capitals` makes one of the word's letters a capital.
fn in_capitals(word: Str, capitals: u8) -> Text {
  List
    .filled_by(word.size, i => {
      if (capitals >> i) & 1 == 1 { word[i..i + 1].upper_ascii() } else { Text(word[i..i + 1]) }
    })
    .join("")
}

test "a column of pressure, humidity or level never changes a log's temperatures" (
  capitals: u8,
  place: u8,
) {
  name = each("coolant", "ect", "ambient", "outside")
  word = each("pressure", "humidity", "level")
  headings: List<Text> = [
    "{name} {in_capitals(word, capitals)}",
    "{in_capitals(word, capitals)}2_{name} (°F)",
    "{name} air{capitalized(word)}",
    "{name} air{word.upper_ascii()}",
    "{name} {word}Raw",
    "{name}{capitalized(word)}",
    "{word}{capitalized(name)}",
  ]

  others: List<(Text, Int)> = [("time", 0), ("coolant", 10), ("ambient", 5)]
  for count, expected in ["it has no coolant column", "10.0 ", "10.0 5.0"] {
    for heading in headings {
      var columns = copy others[..count + 1]
      columns.insert(Int(place) % (count + 2), (heading, 33))
      expect temperatures(columns) == expected
    }
  }
}

test "those words don't rule out the time, and longer ones rule out nothing" {
  expect temperatures([
    ("time (level road)", 0),
    ("coolant leveled", 10),
    ("unpressured ambient", 5),
  ]) == "10.0 5.0"
}

test "a log has one value a row only if it has no coolant column, and has a PID and a VALUE" {
  expect readings("{each("Value,pid", " VALUE , Pid ")},time_min\n5,ect,0\n6,ect,1\n")
    == "0s 5.0, 60s 6.0"
  expect readings("time,PID,VALUE,coolant\n0,ect,5,7\n") == "0s 7.0"
  expect problem("time,{each("PID,raw value", "PID name,VALUE", "name,VALUE")}\n0,ect,5\n")
    == "it has no coolant column"
  expect problem("PID,VALUE\nect,5\n") == "it has no time column"
  expect problem("time,PID,VALUE,value\n") == "it has more than one VALUE column"
  expect problem("time,PID,VALUE,pid\n") == "it has more than one PID column"
  expect problem("time,PID,VALUE,VALUE\n") == "two columns have the same name, on line 1"
}

test "PIDs are found exactly as headings are" {
  names: List<Text> = [
    "coolant", "ECT 2", "coolantTempF", "rawEct", "Coolant level", "ambient (°F)", "outsideAir",
    "Ambient pressure", "outside coolant", "rpm",
  ]

  for chosen in 0..(1 << names.size) {
    var columns: List<(Text, Int)> = [("time", 0)], text = "time,PID,VALUE\n"
    for i, name in names {
      if (chosen >> i) & 1 == 0 { continue }
      columns.push((name, 40 + i))
      text.add("0,{name},{40 + i}\n".repeat(2))
    }

    expect first_temperatures(text) == temperatures(columns)
  }
}

test "a PID counts wherever it comes, and whatever its values are" {
  expect readings("time,pid,value\n0,rawEct,x\n0,ect,5\n1,rawEct,6\n") == "0s 5.0"
  expect problem("time,pid,value\n0,ect,5\n1,ECT,\n") == "it has more than one coolant column"
  expect readings("time,pid,value\n0,ect,5\n1,ect 2") == "0s 5.0"
}

test "only the coolant's times are read, and only the two temperatures' values" {
  text = "time,pid,value,ambient\nn/a,rpm,fast,9\n7:00:00,ect,5,9\n3,outside,4,9\nx,ect, - ,9\n"
  expect parse("{text},outside,,9\n")
    == with_ambient(CoolantLog { samples: [Sample { at: 0s, coolant: 5 }] }, 4)
  expect problem("{text}0,outside,warm,9\n") == `line 6: ambient "warm" isn't a number`
  expect problem("{text}7:00:01,ect,216,9\n") == `line 6: coolant "216" is outside -60 to 215 °C`
  expect problem("{text}0,rpm\n")
    == "a row has a different number of cells than the header, on line 6"
  expect readings("time,elapsed,pid,value\n7:00:00,0,rpm,1\n0,7:00:00,ect,5\n1,7:00:09,ect,6\n")
    == "0s 5.0, 9s 6.0"
}

// A log's rows, with every cell in quotes, so that only one separator can read them.
fn in_quotes(lines: [Text], separator: Str) -> Text {
  lines.map(line => "\"{line.replace(separator, "\",\"")}\"\n").join("")
}

type Marks = List<Separator> where it.size <= 4

test "a log is read by the first separator that can, whatever marks its cells have" (
  separator: Separator,
  remark: Separator,
  marks: Marks,
  has_decimal_commas: Bool,
  is_damaged: Bool,
  seed: u8,
) {
  var order = [0, 1, 2], rng = random.new(seed)
  rng.shuffle(edit order)

  // A cell may have any mark but the log's own separator.
  other = if remark == separator { " " } else { remark.text }
  point = if has_decimal_commas and separator is not :comma { "," } else { "." }
  unused = marks.filter(mark => mark != separator).map(mark => "{mark.text}1").join("")
  rows: List<List<Text>> = [
    [each("time", "Time{other}s"), each("coolant", "Temp{other}coolant"), "x{unused}"],
    ["0{point}0", "5{point}5", "1{unused}"],
    ["30{point}5", if is_damaged { "216{point}0" } else { "7{point}0" }, "2{unused}"],
  ]

  lines = rows.map(cells => order.map(column => cells[column]).join(separator.text))
  text = "{each("", "# a;b,c|d\te\n")}{lines.join("\n")}\n"
  readable = Separator.all
    .map(mark => in_quotes(lines, mark.text))
    .filter(quoted => problem(quoted) == "none")
  expect is_damaged or not readable.is_empty()
  if readable.first() is some(quoted) {
    expect parse(text) == parse(quoted)
  } else {
    expect problem(text) != "none"
  }
}

test "if no separator can read a log, the reason is that of the one that its shape suggests" {
  expect problem("time;coolant;GPS (lat, lon, alt, speed)\n0;x;51.5, -0.1, 20, 9\n")
    == "one column's heading fits both time and coolant"
  expect problem("time;coolant;GPS (lat, lon)\n0;x;51.5, -0.1\n")
    == `line 2: coolant "x" isn't a number`
}
