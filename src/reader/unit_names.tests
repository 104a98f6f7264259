import random
import sim
import ../engines { Engine, Rise, Weather, column_median }
import ../report { report_on }
import ../units { Reading }
import ./helpers { TimeUnit, capitalized, cell, first_temperatures, readings, temperatures }
import ./log_file { parse }

test "a heading can name another unit" {
  expect readings("Time (ms),Coolant (°F)\n0,32\n1500,212\n") == "0s 0.0, 1.5s 100.0"
  expect readings("time,ECT℉\n0,32\n") == "0s 0.0"
  expect readings("elapsed_min,ECT\n0,1\n0.5,2\n") == "0s 1.0, 30s 2.0"
}

test "a word that ends in a unit is only about its own column" {
  log = parse("time,coolant_c,outside_airDegF,oilTempF\n0,50,50,50\n")
  expect log.samples[0].coolant == 50 and column_median(log) == Reading(10)
}

// Each way to write a unit, short or in full, which may have an s after it.
fn spellings(unit: TimeUnit) -> List<Text> {
  match unit {
    :seconds => ["s", "sec", "second"]
    :millis => ["ms", "msec", "milli", "millisec", "millisecond"]
    :minutes => ["min", "minute"]
  }
}

test "a time is the same, however its unit is spelled" (count: u16) {
  unit = each(TimeUnit.all)
  (before, after) = each(("time_", ""), ("Time (", ")"), ("elapsed [", "s]"))
  for spelling in spellings(unit) {
    for word in [spelling, spelling.upper_ascii()] {
      log = parse("{before}{word}{after},coolant\n0,5\n{Int(count) + 1},6\n")
      expect F64(log.samples[1].at.ms()) == F64(Int(count) + 1) * unit.ms_each
    }
  }
}

// These letters can't spell a keyword or a unit.
type Filler = u8 where 'u' <= it <= 'z'
type Fillers = List<Filler> where 1 <= it.size <= 4

// The word as the last, the first or a middle part of a longer one.
fn as_parts(word: Str, fillers: Fillers) -> List<Text> {
  other = fillers.map(letter => "{Char(letter)}").join("")
  ["{other}{capitalized(word)}", "{other}{word.upper_ascii()}", "{word}{capitalized(other)}"]
    + if word.size > 1 { ["{other}{capitalized(word)}{other.upper_ascii()}"] } else { List<Text>() }
}

test "a time's unit counts as a part of a word, but not inside a part" (fillers: Fillers) {
  unit = each(TimeUnit.all)
  for spelling in spellings(unit) {
    for word in as_parts(spelling, fillers) {
      expect F64(parse("time {word},coolant\n0,5\n1,6\n").samples[1].at.ms()) == unit.ms_each
    }

    for word in as_parts("{spelling}x", fillers) {
      expect parse("time {word},coolant\n0,5\n1,6\n").samples[1].at == 1s
    }
  }
}

test "a temperature's unit counts as a part of a word, but not inside a part" (fillers: Fillers) {
  unit = each("f", "fahrenheit", "degf", "degreef", "degreesf", "tempf")
  for word in as_parts(unit, fillers) {
    expect temperatures([("time", 0), ("coolant {word}", 50), ("ambient", 41)]) == "10.0 41.0"
    expect temperatures([("time", 0), ("coolant", 50), ("{word}_ambient", 41)]) == "50.0 5.0"
  }

  for word in as_parts("{unit}{each("x", "ühler")}", fillers) + ["hoseF150", "hoséF"] {
    expect temperatures([("time", 0), ("coolant {word}", 50)]) == "50.0 "
  }
}

// The ways in which a heading can give its unit, as README.md lists them, and some near misses.
// A * stands for any letters, or none.
table Spelling | text: Str       | is_fahrenheit: Bool {
  letter_f     | "F"             | true
  degree_f     | "°F"            | true
  ordinal_f    | "ºF"            | true
  numbered     | "°F2"           | true
  sign_f       | "℉"             | true
  deg_f        | "*degF"         | true
  degree_word  | "*degreeF"      | true
  degrees_word | "*degreesF"     | true
  temp_f       | "*tempF"        | true
  second_temp  | "*tempF2"       | true
  fahrenheit   | "Fahrenheit"    | true
  no_unit      | ""              | false
  degree_c     | "°C"            | false
  sign_c       | "℃"             | false
  temp_c       | "*tempC"        | false
  degrees_c    | "*degreesC"     | false
  longer_word  | "*tempFiltered" | false
  ends_in_f    | "*ref"          | false
}

type Layout = in_brackets | joined | unit_first

type Letter = u8 where 'a' <= it <= 'z'
type Letters = List<Letter> where it.size <= 8

// Each bit of `capitals` makes one of the heading's characters a capital.
data Style { layout: Layout, prefix: Letters, capitals: u32 }

fn heading(name: Str, unit: Spelling, style: Style) -> Text {
  word = unit.text.replace("*", style.prefix.map(letter => "{Char(letter)}").join(""))
  plain = match style.layout {
    :in_brackets => "{name}({word})"
    :joined => "{name}_{word}"
    :unit_first => "{word} {name}"
  }

  var mixed = ""
  for index, char in plain.char_list() {
    is_capital = (style.capitals >> index) & 1 == 1
    mixed.push_char(if is_capital { char.upper_ascii() } else { char.lower_ascii() })
  }

  mixed
}

// Whether the capitals cut out a part that means Fahrenheit, as they do in reF and tempfIltered.
fn has_fahrenheit_part(heading: Str) -> Bool {
  var parts = List<Text>()
  for i, byte in heading.bytes {
    if not byte.is_letter() { continue }
    is_first = i == 0
      or not heading[i - 1].is_letter()
      or (heading[i - 1] is 'a'..='z' and byte is 'A'..='Z')
    if is_first { parts.push("") }
    parts[parts.size - 1].push_char(Char(byte.lower_ascii()))
  }

  parts.has("f") or parts.any(part => {
    ["degf", "degreef", "degreesf", "tempf"].any(ending => part.ends_with(ending))
  })
}

// A column's heading, and the unit that it says its cells are in.
data Column { heading: Text, is_fahrenheit: Bool }

fn column(name: Str, unit: Spelling, style: Style) -> Column {
  text = heading(name, unit, style)
  Column { heading: text, is_fahrenheit: unit.is_fahrenheit or has_fahrenheit_part(text) }
}

test "a drive gets the same report, however each heading gives its unit" (
  ambient: Weather,
  rise: Rise,
  coolant_style: Style,
  ambient_style: Style,
) {
  engine = Engine { ambient, rise, time_constant: 300 }
  in_celsius = report_on(parse(engine.csv(25m)))
  expect in_celsius.contains("  Verdict ")

  samples = engine.drive(25m).samples
  for coolant_unit in Spelling.all {
    coolant = column("coolant", coolant_unit, coolant_style)
    air = column("ambient", sim.one_of(Spelling.all), ambient_style)
    rows = samples.map(sample => {
      "{sample.at.seconds()},{cell(sample.coolant, coolant.is_fahrenheit)},{cell(ambient, air.is_fahrenheit)}\n"
    })

    text = "time,{coolant.heading},{air.heading}\n{rows.join("")}"
    expect report_on(parse(text)) == in_celsius
  }
}

// Words that have an f in them, and name no unit. A * stands for an accented letter, and a # for a
// number.
table Remark  | text: Str {
  ends_in_f   | "r*f"
  starts_in_f | "f*r"
  two_letters | "*f"
  capitals    | "F*R"
  longer_word | "Tempf*hler"
  longer_part | "TempF*hler"
  model       | "F#"
  model_part  | "hoseF#"
  code        | "#F#"
}

type Latin1Letter = u8 where it >= 0xc0 and it != 0xd7 and it != 0xf7

// Returns the text in UTF-8, and in Latin-1 too if that has all of its characters.
fn encodings(text: Str) -> List<List<u8>> {
  narrow = text.char_list().filter_map(char => u8.of(Int(char)))
  if narrow.size == text.char_count() { [copy text.bytes, narrow] } else { [copy text.bytes] }
}

test "another word in a heading never changes its unit, in UTF-8 or in Latin-1" (
  letter: Latin1Letter,
  number: u16,
  unit: Spelling,
  style: Style,
) {
  accented = sim.one_of(["{Char(letter)}", "ő", "ệ", "e\u{301}"])
  (coolant, air) = (column("coolant", unit, style), column("ambient", unit, style))
  for remark in Remark.all {
    word = remark.text.replace("*", accented).replace("#", "{number}")
    headings = "time,{coolant.heading} {word},{word} {air.heading}"
    row = "0,{cell(10, coolant.is_fahrenheit)},{cell(5, air.is_fahrenheit)}"
    for contents in encodings("{headings}\n{row}\n") {
      log = parse(contents)
      expect log.samples[0].coolant == 10 and column_median(log) == Reading(5)
    }
  }
}

// What a heading, a PID or a unit cell has in it. Each number picks one way to write that.
data Label { fahrenheit: u8?, lone_f: u8?, celsius: u8?, seed: u8 }

fn Label.text(self) -> Text {
  var words = List<Text>(), rng = random.new(@seed)
  fahrenheit: List<Text> = ["°F", "(ºf)", "℉", "Fahrenheit", "degF", "waterTempF", "degreesF"]
  lone_f: List<Text> = ["F", "(f)", "F-150", "0x1F", "hoseF"]
  celsius: List<Text> = ["°C", "(°C)", "℃", "[°c]", "ºC", "ºc", "øC"]
  if @fahrenheit is some(pick) { words.push(fahrenheit[Int(pick) % fahrenheit.size]) }
  if @lone_f is some(pick) { words.push(lone_f[Int(pick) % lone_f.size]) }
  if @celsius is some(pick) { words.push(celsius[Int(pick) % celsius.size]) }
  rng.shuffle(edit words)
  words.join(" ")
}

// Returns the unit that the labels give most plainly, as what a cell of 50 is in Celsius.
fn fifty_under(name: Label, unit_cells: [Label]) -> Text {
  labels = [name] + unit_cells
  if labels.any(label => label.fahrenheit is not none) { return "10.0" }
  if unit_cells.any(unit => unit.lone_f is not none and unit.celsius is none) { return "10.0" }
  if labels.any(label => label.celsius is not none) { return "50.0" }
  if name.lone_f is none { "50.0" } else { "10.0" }
}

test "a column is in the unit that its own heading gives most plainly" (
  coolant: Label,
  air: Label,
) {
  expect first_temperatures("time,{coolant.text()} coolant,ambient {air.text()}\n0,50,50\n")
    == "{fifty_under(coolant, [])} {fifty_under(air, [])}"
}

test "a row is in the unit that its own PID and unit cells give most plainly" (
  coolant: Label,
  air: Label,
  first: Label,
  second: Label,
  third: Label,
) {
  text = "time,pid,value,{each("UNITS", "UNIT", " Unit ")},{each("units", "unit")}\n"
    + "0,{coolant.text()} coolant,50,{first.text()},{second.text()}\n"
    + "0,ambient {air.text()},50,,{third.text()}\n"
  expect first_temperatures(text)
    == "{fifty_under(coolant, [first, second])} {fifty_under(air, [third])}"
}

test "a row is in Fahrenheit if its PID or any of its units says so" {
  unit = each("℉", "°F", "f", "degreesFahrenheit", "degF")
  rows = "0,ect,50,{unit},\n1,ect,50,℃,\n2,ect,50,,{unit}\n3,ect,50,ref,F150\n"
  expect readings("time,pid,value,units,{each("units", "UNITS", "unit")}\n{rows}")
    == "0s 10.0, 1s 50.0, 2s 10.0, 3s 50.0"
  expect readings("time,pid,value,unit name,raw units\n{rows}")
    == "0s 50.0, 1s 50.0, 2s 50.0, 3s 50.0"
  expect first_temperatures("time,pid,value,units\n0,ect {unit},50,℃\n0,ambient,41,{unit}\n")
    == if unit == "f" { "50.0 5.0" } else { "10.0 5.0" }
}
