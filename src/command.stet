// What can be typed at the prompt.

pub type Command =
  | nothing
  | fit(fragment: Text, settings: List<Text>)
  | list(fragment: Text)
  | set(settings: List<Text>)
  | compare
  | history
  | help
  | quit

// Why a line couldn't be carried out.
pub data Mistake { message: Text }

pub const help = """
  FRAGMENT         diagnose the log whose name best matches these letters
  fit FRAGMENT     the same, for a fragment that looks like a command
  list [FRAGMENT]  show the logs that match, best first
  set [SETTINGS]   change the settings for this session, and show them
  compare          show this session's fits side by side
  history          show the earlier commands
  !! or !N         rerun one, with any new fragment or settings after it
  help, quit

  Settings after a fragment apply just that once, as in: cold opening=88
  ambient=°C       the air temperature, or auto to take it from the log
  opening=°C       the thermostat's rated opening temperature
  gap=SECONDS      the longest gap allowed between samples
  samples=N        the fewest samples allowed

  """

pub fn parse(line: Str) -> Command {
  words = line.words().map(word => Text(word))
  match words {
    [] => :nothing
    ["compare"] => :compare
    ["history"] => :history
    ["help"] => :help
    ["quit"] | ["exit"] => :quit
    ["list", ..] => :list(words[1..].join(" "))
    ["set", ..] => :set(copy words[1..])
    ["fit", ..] => parse_fit(words[1..])
    else => parse_fit(words)
  }
}

pub fn is_setting(word: Str) -> Bool { word.has('=') }

fn parse_fit(words: [Text]) -> Command {
  fragment = words.filter(word => not is_setting(word)).join(" ")
  if fragment.is_empty() { fail Mistake { message: "type part of a log's name" } }
  :fit(fragment, words.filter(word => is_setting(word)))
}

expect parse(" \t") == :nothing
expect parse(" 01-12  gap=5 cold ") == :fit("01-12 cold", ["gap=5"])
expect parse("fit list") == :fit("list", [])
expect parse("list") == :list("")
expect parse("gap=5") fails Mistake { .. }
expect parse("fit") fails Mistake { .. }
