// Settings as they're typed, such as ambient=-5.
import ./command { Mistake }
import ./settings { Gap, SampleCount, Settings }
import ./units { Ambient, Celsius, Opening }

table Key | takes: Str {
  ambient | "-60 to 60 °C, or auto"
  opening | "65 to 110 °C"
  gap     | "a number of seconds above 0"
  samples | "a whole number from 2 up"
  until   | "a time such as 12:30, or end"
}

fn gap_of(value: Str) -> Gap? {
  Gap.of(try Duration.from_float_seconds(try value.trim_suffix("s").to_float()))
}

// Reads one to four digits of minutes, a colon, and two of seconds.
fn time_of(value: Str) -> Duration? {
  (minute_digits, some(second_digits)) = value.cut(':') else return none
  if minute_digits.size > 4 or second_digits.size != 2 { return none }
  minutes = try minute_digits.parse_digits(10)
  seconds = try second_digits.parse_digits(10)
  if seconds < 60 { minutes * 1m + seconds * 1s } else { none }
}

// Returns none if the key doesn't take this value.
fn with_value(settings: Settings, key: Key, value: Str) -> Settings? {
  match key {
    :ambient if value == "auto" => Settings { ..settings, ambient: none }
    :ambient => Settings { ..settings, ambient: try Ambient.of(try degrees(value)) }
    :opening => Settings { ..settings, opening: try Opening.of(try degrees(value)) }
    :gap => Settings { ..settings, max_gap: try gap_of(value) }
    :samples => Settings { ..settings, min_samples: try SampleCount.of(try value.to_int()) }
    :until if value == "end" => Settings { ..settings, until: none }
    :until => Settings { ..settings, until: try time_of(value) }
  }
}

fn degrees(value: Str) -> Celsius? { units.celsius(try value.to_float()) }

// What follows `key=` in the last of the words that's for this key.
spec fn last_value(words: [Text], key: [u8]) -> [u8]? {
  claim if result is some(value) {
    any word in words { value.size <= word.size }
  }

  word = words.last() else return none
  (name, value) = word.cut('=')
  if name == key { value } else { last_value(words[..words.size - 1], key) }
}

spec fn spells_degrees(value: [u8], level: Celsius) -> Bool {
  value.to_float() is some(number) and Celsius.from_float(number, :half_even) == level
}

spec fn spells_time(value: [u8], time: Duration) -> Bool {
  (before, after) = value.cut(':')
  before.parse_digits(10) is some(minutes)
    and after?.parse_digits(10) is some(seconds)
    and time.micros() == (60 * minutes + seconds) * 1_000_000
}

// Whether each setting in `now` is the last that the words give it, or else is as it `was`.
pub spec fn is_as_typed(now: Settings, was: Settings, words: [Text]) -> Bool {
  has_ambient = match last_value(words, "ambient") {
    none => now.ambient == was.ambient
    some(value) => if now.ambient is some(given) {
      spells_degrees(value, given)
    } else {
      value == "auto"
    }
  }

  has_opening = match last_value(words, "opening") {
    none => now.opening == was.opening
    some(value) => spells_degrees(value, now.opening)
  }

  has_gap = match last_value(words, "gap") {
    none => now.max_gap == was.max_gap
    some(value) => (value.strip_suffix("s") else value).to_float() is some(seconds)
      and Duration.from_float_seconds(seconds) == now.max_gap
  }

  has_samples = match last_value(words, "samples") {
    none => now.min_samples == was.min_samples
    some(value) => value.to_int() == now.min_samples
  }

  has_until = match last_value(words, "until") {
    none => now.until == was.until
    some(value) => if now.until is some(time) { spells_time(value, time) } else { value == "end" }
  }

  has_ambient and has_opening and has_gap and has_samples and has_until
}

// Applies words of the form key=value in order, so the last one for a key wins.
pub fn applied(settings: Settings, words: [Text]) -> Settings {
  claim if succeeds { is_as_typed(result, settings, words) }

  var changed = settings
  for at, word in words {
    invariant is_as_typed(changed, settings, words[..at])

    (name, value) = word.cut('=')
    key = Key.from_name(name)
      else fail Mistake { message: "there's no setting \"{name}\" (try help)" }
    changed = with_value(changed, key, value else "")
      else fail Mistake { message: "{key.name}= takes {key.takes}" }
  }

  changed
}

// Writes the settings as they would be typed.
pub fn text(settings: Settings) -> Text {
  ambient = if settings.ambient is some(given) { "{given}" } else { "auto" }
  gap = settings.max_gap.float_seconds()
  until = if settings.until is some(time) { units.minutes(time) } else { "end" }
  "ambient={ambient} opening={settings.opening} gap={gap} "
    + "samples={settings.min_samples} until={until}"
}
