import sim
import ./engines { Engine }
import ./units { Ambient, Reading }

// The ways in which a heading can give its unit, as README.md lists them, and some near misses.
// A * stands for any letters, or none.
table Spelling | text: Str       | is_fahrenheit: Bool {
  letter_f     | "F"             | true
  degree_f     | "°F"            | true
  ordinal_f    | "ºF"            | true
  numbered     | "°F2"           | true
  sign_f       | "℉"             | true
  deg_f        | "*degF"         | true
  degree_word  | "*degreeF"      | true
  degrees_word | "*degreesF"     | true
  temp_f       | "*tempF"        | true
  second_temp  | "*tempF2"       | true
  fahrenheit   | "Fahrenheit"    | true
  no_unit      | ""              | false
  degree_c     | "°C"            | false
  sign_c       | "℃"             | false
  temp_c       | "*tempC"        | false
  degrees_c    | "*degreesC"     | false
  longer_word  | "*tempFiltered" | false
  ends_in_f    | "*ref"          | false
}

type Layout = in_brackets | joined | unit_first

type Letter = u8 where 'a' <= it <= 'z'
type Letters = List<Letter> where it.size <= 8

// Each bit of `capitals` makes one of the heading's characters a capital.
data Style { layout: Layout, prefix: Letters, capitals: u32 }

fn heading(name: Str, unit: Spelling, style: Style) -> Text {
  word = unit.text.replace("*", style.prefix.map(letter => "{Char(letter)}").join(""))
  plain = match style.layout {
    :in_brackets => "{name}({word})"
    :joined => "{name}_{word}"
    :unit_first => "{word} {name}"
  }

  var mixed = ""
  for index, char in plain.char_list() {
    is_capital = (style.capitals >> index) & 1 == 1
    mixed.push_char(if is_capital { char.upper_ascii() } else { char.lower_ascii() })
  }

  mixed
}

fn cell(reading: Reading, unit: Spelling) -> Text {
  if unit.is_fahrenheit { (F64(reading) * 1.8 + 32.0).to_fixed(2) } else { "{reading}" }
}

type Weather = Ambient where -40 <= it <= 40
type Rise = Int where 40 <= it <= 160

test "a drive gets the same report, however each heading gives its unit" (
  ambient: Weather,
  rise: Rise,
  coolant_style: Style,
  ambient_style: Style,
) {
  engine = Engine { ambient, rise, time_constant: 300 }
  (in_celsius, found) = examine(engine.csv(25m), Settings {})
  expect found is not none

  samples = engine.drive(25m).samples
  for coolant_unit in Spelling.all {
    ambient_unit = sim.one_of(Spelling.all)
    headings = [
      "time",
      heading("coolant", coolant_unit, coolant_style),
      heading("ambient", ambient_unit, ambient_style),
    ]
    rows = samples.map(sample => {
      "{sample.at.seconds()},{cell(sample.coolant, coolant_unit)},{cell(ambient, ambient_unit)}\n"
    })

    expect examine("{headings.join(",")}\n{rows.join("")}", Settings {}).0 == in_celsius
  }
}

// Words that have an f in them, and name no unit. A * stands for an accented letter, and a # for a
// number.
table Remark  | text: Str {
  ends_in_f   | "r*f"
  starts_in_f | "f*r"
  two_letters | "*f"
  capitals    | "F*R"
  longer_word | "Tempf*hler"
  model       | "F#"
  code        | "#F#"
}

type Latin1Letter = u8 where it >= 0xc0 and it != 0xd7 and it != 0xf7

// Returns the text in UTF-8, and in Latin-1 too if that has all of its characters.
fn encodings(text: Str) -> List<List<u8>> {
  narrow = text.char_list().filter_map(char => u8.of(Int(char)))
  if narrow.size == text.char_count() { [copy text.bytes, narrow] } else { [copy text.bytes] }
}

test "another word in a heading never changes its unit, in UTF-8 or in Latin-1" (
  letter: Latin1Letter,
  number: u16,
  unit: Spelling,
  style: Style,
) {
  accented = sim.one_of(["{Char(letter)}", "ő", "ệ", "e\u{301}"])
  for remark in Remark.all {
    word = remark.text.replace("*", accented).replace("#", "{number}")
    headings =
      "time,{heading("coolant", unit, style)} {word},{word} {heading("ambient", unit, style)}"
    for contents in encodings("{headings}\n0,{cell(10, unit)},{cell(5, unit)}\n") {
      log = coolant_log.parse(contents)
      expect log.samples[0].coolant == 10 and log.ambient == Reading(5)
    }
  }
}
