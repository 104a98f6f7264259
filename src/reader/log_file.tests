import random
import ../engines { Engine, Rise, Weather }
import ../report { report_on }
import ../units { Reading }
import ./apps { App, Poll, plain_export }
import ./helpers { Separator, problem, readings }

test "a European export is read" {
  expect readings("\u{feff}Time;Coolant\r\n0,5;7,5\r\n1,5;8\r\n") == "0s 7.5, 1s 8.0"
}

test "a damaged log is refused, with the place" {
  expect problem("") == "it has no time column"
  expect problem("time,oil\n") == "it has no coolant column"
  expect problem("time,coolant,coolant outlet\n") == "it has more than one coolant column"
  expect problem("time,coolant\n0,5\n1,NaN\n") == `line 3: coolant "NaN" isn't a number`
  expect problem("time,coolant\n0,216\n") == `line 2: coolant "216" is outside -60 to 215 °C`
  expect problem("time,coolant\n1e300,5\n") == `line 2: time "1e300" is out of range`
  expect problem("time,coolant\n5,5\n4,5\n") == `line 3: time "4" is earlier than the row before`
  expect problem("time,coolant\n0,5\n1\n")
    == "a row has a different number of cells than the header, on line 3"
}

test "damage never crashes the reader" (position: u16, new_byte: u8?) {
  var input = copy each(
    "time,coolant,ambient\n0,5,4\n\"1.5\",6,\n3,,4\n4,8,5\n",
    "# é\ntime,elapsed,PID,VALUE,UNITS\n0,23:59:59,ect,5,℉\n1,0:00:00.5,\"ect\",6,\n2,x,outside,4,",
  ).bytes
  index = Int(position) % input.size
  if new_byte is some(byte) { input[index] = byte } else { input.truncate(index) }
  _ = parse(input) catch _ { return }
}

// A log's rows, with every cell in quotes, so that only one separator can read them.
fn in_quotes(lines: [Text], separator: Str) -> Text {
  lines.map(line => "\"{line.replace(separator, "\",\"")}\"\n").join("")
}

type Marks = List<Separator> where it.size <= 4

test "a log is read by the first separator that can, whatever marks its cells have" (
  separator: Separator,
  remark: Separator,
  marks: Marks,
  has_decimal_commas: Bool,
  is_damaged: Bool,
  seed: u8,
) {
  var order = [0, 1, 2], rng = random.new(seed)
  rng.shuffle(edit order)

  // A cell may have any mark but the log's own separator.
  other = if remark == separator { " " } else { remark.text }
  point = if has_decimal_commas and separator is not :comma { "," } else { "." }
  unused = marks.filter(mark => mark != separator).map(mark => "{mark.text}1").join("")
  rows: List<List<Text>> = [
    [each("time", "Time{other}s"), each("coolant", "Temp{other}coolant"), "x{unused}"],
    ["0{point}0", "5{point}5", "1{unused}"],
    ["30{point}5", if is_damaged { "216{point}0" } else { "7{point}0" }, "2{unused}"],
  ]

  lines = rows.map(cells => order.map(column => cells[column]).join(separator.text))
  text = "{each("", "# a;b,c|d\te\n")}{lines.join("\n")}\n"
  readable = Separator.all
    .map(mark => in_quotes(lines, mark.text))
    .filter(quoted => problem(quoted) == "none")
  expect is_damaged or not readable.is_empty()
  if readable.first() is some(quoted) {
    expect parse(text) == parse(quoted)
  } else {
    expect problem(text) != "none"
  }
}

test "if no separator can read a log, the reason is that of the one that its shape suggests" {
  expect problem("time;coolant;GPS (lat, lon, alt, speed)\n0;x;51.5, -0.1, 20, 9\n")
    == "one column's heading fits both time and coolant"
  expect problem("time;coolant;GPS (lat, lon)\n0;x;51.5, -0.1\n")
    == `line 2: coolant "x" isn't a number`
}

test "a drive gets the same report in every layout and kind of time, with any clutter" (
  ambient: Weather,
  rise: Rise,
  app: App,
) {
  var polls = List<Poll>(), rng = random.new(app.seed)
  for sample in Engine { ambient, rise, time_constant: 300 }.drive(25m).samples {
    ms = sample.at.ms() + rng.below(1000)
    polls.push(Poll { ms, coolant: sample.coolant, ambient: none })
    if rng.chance(0.1) {
      polls.push(Poll { ms, coolant: none, ambient: sample.coolant.clamp(-9, 9) })
    }
  }

  plain = report_on(parse(plain_export(polls)))
  expect plain.contains("  Verdict ")
  caution = if app.cut is none {
    ""
  } else {
    "  Caution   the last row is cut short, so it was left out\n"
  }

  expect report_on(parse(app.export(polls))) == plain + caution
}

type StepMs = Int where 0 <= it < 43_200_000  // A clock with no date can't show every longer step.
data Step { ms: StepMs, coolant: Reading?, ambient: Reading? }

test "any readings make the same log in every layout and kind of time, with any clutter" (
  first: Reading,
  steps: List<Step>,
  app: App,
) {
  var polls: List<Poll> = [Poll { ms: 0, coolant: first, ambient: none }], sampled = 0
  for step in steps {
    ms = sampled + step.ms
    if step.coolant is not none { sampled = ms }
    polls.push(Poll { ms, coolant: step.coolant, ambient: step.ambient })
  }

  expect parse(app.export(polls))
    == CoolantLog { ..parse(plain_export(polls)), is_cut_short: app.cut is not none }
}

// Returns the log, or why it can't be read.
fn outcome_of(contents: [u8]) -> (CoolantLog?, Text) {
  log = parse(contents) catch e { return (none, e.reason) }
  (log, "")
}

type FewSteps = List<Step> where it.size <= 3

test "wherever a log with CRLF is cut, it's read as the same log with LF is" (
  steps: FewSteps,
  app: App,
) {
  var polls = List<Poll>(), ms = 0
  for step in steps {
    ms += step.ms
    polls.push(Poll { ms, coolant: step.coolant, ambient: step.ambient })
  }

  text = App { ..app, has_crlf: true, has_comments: false }.export(polls)
  contents = concat([each("", "# made by a dongle app\r\n\r\n"), text])
  for size in 0..=contents.size {
    with_lf = contents[..size].replace("\r\n", "\n").replace("\r", "\n")
    expect outcome_of(contents[..size]) == outcome_of(with_lf)
  }
}
