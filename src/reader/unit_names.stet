// Tells the unit of a time or a temperature from its heading.
import ./wording { with_parts, words_of }

// The unit of a time that's a number.
pub type Tick = millisecond | second | minute

// Whether one of the words is one of the spellings, or its plural.
fn says(words: [Text], spellings: [Str]) -> Bool {
  spellings.any(spelling => words.has(spelling) or words.has("{spelling}s"))
}

pub fn tick_of(heading: Str) -> Tick {
  words = words_of(with_parts(heading))
  if says(words, ["ms", "msec", "milli", "millisec", "millisecond"]) { return :millisecond }
  if says(words, ["min", "minute"]) { :minute } else { :second }
}

// A float can't hold 0.001, so multiplying by that can put a time since 1970 a microsecond off.
pub fn Tick.in_seconds(self, count: F64) -> F64 {
  match self {
    :millisecond => count / 1000.0
    :second => count
    :minute => count * 60.0
  }
}

// What a heading, a PID or a unit cell says of a temperature's unit. A lone F may mean something
// else, as it does in F-150.
pub type Marking = fahrenheit | celsius | lone_f | unmarked

const fahrenheit_endings: List<Text> = ["degf", "degreef", "degreesf", "tempf"]

fn spells_fahrenheit(word: Str) -> Bool {
  word == "fahrenheit" or fahrenheit_endings.any(ending => word.ends_with(ending))
}

// This is for Latin letters, and accents that are written after one. Other scripts may have no
// space before a unit.
fn is_accented(char: Char) -> Bool {
  char is 'À'..='Ö' | 'Ø'..='ö' | 'ø'..='ɏ' | 'Ḁ'..='ỿ' | '\u{300}'..='\u{36f}'
}

// ºF is typed with an ordinal sign, and øF is what becomes of DOS's °F.
const fahrenheit_signs: List<Text> = ["℉", "°F", "°f", "ºF", "ºf", "øF"]
const celsius_signs: List<Text> = ["℃", "°C", "°c", "ºC", "ºc", "øC"]

// An f inside a word such as réf, or a code such as F150, isn't a unit.
pub fn marking_of(heading: Str) -> Marking {
  if fahrenheit_signs.any(sign => heading.contains(sign)) { return :fahrenheit }

  var letters = " "
  for char in with_parts(heading).lower_ascii().chars {
    continues_code = char.is_digit() and letters.ends_with(" f")
    letters.push_char(
      if char is 'a'..='z' or is_accented(char) or continues_code { char } else { ' ' }
    )
  }

  if letters.words().any(word => spells_fahrenheit(word)) { return :fahrenheit }
  if celsius_signs.any(sign => heading.contains(sign)) { return :celsius }
  if letters.words().has("f") { :lone_f } else { :unmarked }
}
