// Settings as they're typed, such as ambient=-5.
import ./command { Mistake }
import ./diagnosis { Gap, SampleCount, Settings }
import ./units { Ambient, Celsius, Opening }

table Key | takes: Str {
  ambient | "-60 to 60 °C, or auto"
  opening | "65 to 110 °C"
  gap     | "a number of seconds above 0"
  samples | "a whole number from 2 up"
}

fn gap_of(value: Str) -> Gap? {
  Gap.of(try Duration.from_float_seconds(try value.trim_suffix("s").to_float()))
}

// Returns none if the key doesn't take this value.
fn with_value(settings: Settings, key: Key, value: Str) -> Settings? {
  match key {
    :ambient if value == "auto" => Settings { ..settings, ambient: none }
    :ambient => Settings { ..settings, ambient: try Ambient.of(try degrees(value)) }
    :opening => Settings { ..settings, opening: try Opening.of(try degrees(value)) }
    :gap => Settings { ..settings, max_gap: try gap_of(value) }
    :samples => Settings { ..settings, min_samples: try SampleCount.of(try value.to_int()) }
  }
}

fn degrees(value: Str) -> Celsius? { units.celsius(try value.to_float()) }

// Applies words of the form key=value in order, so the last one for a key wins.
pub fn applied(settings: Settings, words: [Text]) -> Settings {
  var changed = settings
  for word in words {
    (name, value) = word.cut('=')
    key = Key.from_name(name)
      else fail Mistake { message: "there's no setting \"{name}\" (try help)" }
    changed = with_value(changed, key, value else "")
      else fail Mistake { message: "{key.name}= takes {key.takes}" }
  }

  changed
}

// Writes the settings as they would be typed.
pub fn text(settings: Settings) -> Text {
  ambient = if settings.ambient is some(given) { "{given}" } else { "auto" }
  gap = settings.max_gap.float_seconds()
  "ambient={ambient} opening={settings.opening} gap={gap} samples={settings.min_samples}"
}
