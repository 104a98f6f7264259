// The session's earlier lines, which !! and !N recall.
import printf
import ./command { Mistake, asks_for_fit, fragment_in, others_in, settings_in }

pub type History { pub readonly lines: List<Text> = [] }

pub fn History.new() -> History { History {} }

// Records a line, and returns it with any recall written out.
pub fn History.enter(edit self, typed: Str) -> Text {
  // Only a line that begins with ! is changed, and every line but a blank one is recorded.
  claim if not typed.trim().starts_with("!") { succeeds and result == typed.trim() }
  claim @lines == if succeeds and result != "" { old @lines + [result] } else { old @lines }

  // !! recalls the last line and !N the Nth, which is then amended by the words after it.
  claim if typed.trim().starts_with("!") {
    words = command.words_of(typed)
    number = if words[0] == "!!" { (old @lines).size } else { words[0].trim_prefix("!").to_int() }
    if number is some(position) and (old @lines).get(position - 1) is some(recalled) {
      succeeds and command.words_of(result) == amended(command.words_of(recalled), words[1..])
    } else {
      fails
    }
  }

  line = if typed.trim().starts_with("!") { @recall(typed) } else { Text(typed.trim()) }
  if not line.is_empty() { @lines.push(line) }
  line
}

fn History.recall(self, typed: Str) -> Text {
  words = command.words_of(typed)
  number = if words[0] == "!!" { @lines.size } else { words[0].trim_prefix("!").to_int() }
  if number is some(position) and 1 <= position <= @lines.size {
    changed = amended(command.words_of(@lines[position - 1]), words[1..])
    proof command.words_read_back(changed)
    return changed.join(" ")
  }

  fail Mistake { message: "{words[0]} isn't in the history" }
}

// Adds the words to a line. If they include a fragment, it takes the place of a fit's old one.
fn amended(line: [Text], words: [Text]) -> List<Text> {
  // A recalled fit keeps its settings, with the new ones after them, and its fragment unless
  // there's a new one.
  claim if asks_for_fit(line) {
    asks_for_fit(result)
      and settings_in(result) == settings_in(line) + settings_in(words)
      and fragment_in(result)
        == if others_in(words).is_empty() { fragment_in(line) } else { others_in(words) }
  }

  claim if words.is_empty() { result == line }
  claim every word in result { line.has(word) or words.has(word) or word == "fit" }

  is_fit = (command.parse_words(line) is :fit(_, _)) catch _ { false }
  var kept = copy line
  if is_fit and not words.all(word => command.is_setting(word)) {
    kept.retain(word => command.is_setting(word))
    kept.insert(0, "fit")
  }

  // The claim is about filters of the finished line, and the prover needs these steps to follow
  // them through the edits. First, a new fragment leaves just "fit" and the old settings.
  prove if asks_for_fit(line) and not others_in(words).is_empty() {
    kept[1..] == settings_in(line) and others_in(kept[1..]).is_empty()
  }

  // Either way the old settings are all still there, and the new ones will come after them.
  prove settings_in(settings_in(line)) == settings_in(line)
  prove settings_in(kept) == settings_in(line)
  prove settings_in(kept + words) == settings_in(kept) + settings_in(words)

  // The first word stays first, so no new word is mistaken for a leading "fit".
  prove if kept.size > 0 { (kept + words)[1..] == kept[1..] + words }
  prove if kept.size > 0 {
    fragment_in(kept + words) == fragment_in(kept) + others_in(words)
  }

  kept.extend(words)
  kept
}

pub fn History.listing(self) -> Text {
  var listing = ""
  for index, line in @lines {
    listing.add("!{index + 1}  {printf.replace_control_chars(line)}\n")
  }

  listing
}
