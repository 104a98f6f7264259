// The session's earlier lines, which !! and !N recall.
import printf
import ./command { Mistake }

pub type History { pub readonly lines: List<Text> = [] }

pub fn History.new() -> History { History {} }

// Records a line, and returns it with any recall written out.
pub fn History.enter(edit self, typed: Str) -> Text {
  line = if typed.trim().starts_with("!") { @recall(typed) } else { Text(typed.trim()) }
  if not line.is_empty() { @lines.push(line) }
  line
}

fn History.recall(self, typed: Str) -> Text {
  words = typed.words().map(word => Text(word))
  number = if words[0] == "!!" { @lines.size } else { words[0].trim_prefix("!").to_int() }
  if number is some(position) and 1 <= position <= @lines.size {
    return amended(@lines[position - 1], words[1..])
  }

  fail Mistake { message: "{words[0]} isn't in the history" }
}

// Adds the words to a line. If they include a fragment, it takes the place of a fit's old one.
fn amended(line: Str, words: [Text]) -> Text {
  is_fit = (command.parse(line) is :fit(_, _)) catch _ { false }
  var kept = line.words().map(word => Text(word))
  if is_fit and not words.all(word => command.is_setting(word)) {
    kept.retain(word => command.is_setting(word))
    kept.insert(0, "fit")
  }

  kept.extend(words)
  kept.join(" ")
}

pub fn History.listing(self) -> Text {
  var listing = ""
  for index, line in @lines {
    listing.add("!{index + 1}  {printf.replace_control_chars(line)}\n")
  }

  listing
}
