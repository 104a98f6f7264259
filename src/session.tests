import sim
import ./engines { Engine }
import ./units { Ambient, Reading }

// The ways in which a heading can give its unit, as README.md lists them, and some near misses.
// A * stands for any letters, or none.
table Spelling | text: Str       | is_fahrenheit: Bool {
  letter_f     | "F"             | true
  degree_f     | "°F"            | true
  ordinal_f    | "ºF"            | true
  numbered     | "°F2"           | true
  sign_f       | "℉"             | true
  deg_f        | "*degF"         | true
  degree_word  | "*degreeF"      | true
  degrees_word | "*degreesF"     | true
  temp_f       | "*tempF"        | true
  second_temp  | "*tempF2"       | true
  fahrenheit   | "Fahrenheit"    | true
  no_unit      | ""              | false
  degree_c     | "°C"            | false
  sign_c       | "℃"             | false
  temp_c       | "*tempC"        | false
  degrees_c    | "*degreesC"     | false
  longer_word  | "*tempFiltered" | false
  ends_in_f    | "*ref"          | false
}

type Layout = in_brackets | joined | unit_first

type Letter = u8 where 'a' <= it <= 'z'
type Letters = List<Letter> where it.size <= 8

// Each bit of `capitals` makes one of the heading's characters a capital.
data Style { layout: Layout, prefix: Letters, capitals: u32 }

fn heading(name: Str, unit: Spelling, style: Style) -> Text {
  word = unit.text.replace("*", style.prefix.map(letter => "{Char(letter)}").join(""))
  plain = match style.layout {
    :in_brackets => "{name}({word})"
    :joined => "{name}_{word}"
    :unit_first => "{word} {name}"
  }

  var mixed = ""
  for index, char in plain.char_list() {
    is_capital = (style.capitals >> index) & 1 == 1
    mixed.push_char(if is_capital { char.upper_ascii() } else { char.lower_ascii() })
  }

  mixed
}

// Whether the capitals cut out a part that means Fahrenheit, as they do in reF and tempfIltered.
fn has_fahrenheit_part(heading: Str) -> Bool {
  var parts = List<Text>()
  for i, byte in heading.bytes {
    if not byte.is_letter() { continue }
    is_first = i == 0
      or not heading[i - 1].is_letter()
      or (heading[i - 1] is 'a'..='z' and byte is 'A'..='Z')
    if is_first { parts.push("") }
    parts[parts.size - 1].push_char(Char(byte.lower_ascii()))
  }

  parts.has("f") or parts.any(part => {
    ["degf", "degreef", "degreesf", "tempf"].any(ending => part.ends_with(ending))
  })
}

// A column's heading, and the unit that it says its cells are in.
data Column { heading: Text, is_fahrenheit: Bool }

fn column(name: Str, unit: Spelling, style: Style) -> Column {
  text = heading(name, unit, style)
  Column { heading: text, is_fahrenheit: unit.is_fahrenheit or has_fahrenheit_part(text) }
}

fn Column.cell(self, reading: Reading) -> Text {
  if @is_fahrenheit { (F64(reading) * 1.8 + 32.0).to_fixed(2) } else { "{reading}" }
}

type Weather = Ambient where -40 <= it <= 40
type Rise = Int where 40 <= it <= 160

test "a drive gets the same report, however each heading gives its unit" (
  ambient: Weather,
  rise: Rise,
  coolant_style: Style,
  ambient_style: Style,
) {
  engine = Engine { ambient, rise, time_constant: 300 }
  (in_celsius, found) = examine(engine.csv(25m), Settings {})
  expect found is not none

  samples = engine.drive(25m).samples
  for coolant_unit in Spelling.all {
    coolant = column("coolant", coolant_unit, coolant_style)
    air = column("ambient", sim.one_of(Spelling.all), ambient_style)
    rows = samples.map(sample => {
      "{sample.at.seconds()},{coolant.cell(sample.coolant)},{air.cell(ambient)}\n"
    })

    text = "time,{coolant.heading},{air.heading}\n{rows.join("")}"
    expect examine(text, Settings {}).0 == in_celsius
  }
}

// Words that have an f in them, and name no unit. A * stands for an accented letter, and a # for a
// number.
table Remark  | text: Str {
  ends_in_f   | "r*f"
  starts_in_f | "f*r"
  two_letters | "*f"
  capitals    | "F*R"
  longer_word | "Tempf*hler"
  longer_part | "TempF*hler"
  model       | "F#"
  model_part  | "hoseF#"
  code        | "#F#"
}

type Latin1Letter = u8 where it >= 0xc0 and it != 0xd7 and it != 0xf7

// Returns the text in UTF-8, and in Latin-1 too if that has all of its characters.
fn encodings(text: Str) -> List<List<u8>> {
  narrow = text.char_list().filter_map(char => u8.of(Int(char)))
  if narrow.size == text.char_count() { [copy text.bytes, narrow] } else { [copy text.bytes] }
}

test "another word in a heading never changes its unit, in UTF-8 or in Latin-1" (
  letter: Latin1Letter,
  number: u16,
  unit: Spelling,
  style: Style,
) {
  accented = sim.one_of(["{Char(letter)}", "ő", "ệ", "e\u{301}"])
  (coolant, air) = (column("coolant", unit, style), column("ambient", unit, style))
  for remark in Remark.all {
    word = remark.text.replace("*", accented).replace("#", "{number}")
    headings = "time,{coolant.heading} {word},{word} {air.heading}"
    for contents in encodings("{headings}\n0,{coolant.cell(10)},{air.cell(5)}\n") {
      log = coolant_log.parse(contents)
      expect log.samples[0].coolant == 10 and log.ambient == Reading(5)
    }
  }
}
