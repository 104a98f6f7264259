// What can be typed at the prompt.

pub type Command =
  | nothing
  | fit(fragment: Text, settings: List<Text>)
  | list(fragment: Text)
  | set(settings: List<Text>)
  | compare
  | history
  | help
  | quit

// Why a line couldn't be carried out.
pub data Mistake { message: Text }

pub const help = """
  FRAGMENT         diagnose the log whose name best matches these letters
  fit FRAGMENT     the same, for a fragment that looks like a command
  list [FRAGMENT]  show the logs that match, best first
  set [SETTINGS]   change the settings for this session, and show them
  compare          show this session's fits side by side
  history          show the earlier commands
  !! or !N         rerun one, with any new fragment or settings after it
  help, quit

  Settings after a fragment apply just that once, as in: cold opening=88
  ambient=°C       the air temperature, or auto to take it from the log
  opening=°C       the thermostat's rated opening temperature
  gap=SECONDS      the longest gap allowed between samples
  samples=N        the fewest samples allowed
  until=M:SS       when you parked, counted from the first sample, or end

  """

pub spec fn is_word(word: [u8]) -> Bool {
  word.size > 0 and every byte in word { byte is not ' ' | '\t' | '\n' | '\r' | 0x0c }
}

// Words that are written out with spaces between them are read back as the same words.
pub proof fn words_read_back(words: [Text]) {
  require every word in words { is_word(word) }
  decreases words.size

  claim words.join(" ").word_list() == words

  if words.size > 1 { words_read_back(words[1..]) }
}

pub fn words_of(line: Str) -> List<Text> {
  claim result == line.word_list()
  claim every word in result { is_word(word) }

  line.words().map(word => Text(word))
}

pub spec fn settings_in(words: [Text]) -> [Text] { words.filter(word => word.has('=')) }

pub spec fn others_in(words: [Text]) -> [Text] { words.filter(word => not word.has('=')) }

pub spec fn fragment_in(words: [Text]) -> [Text] {
  others_in(if words.size > 0 and words[0] == "fit" { words[1..] } else { words })
}

// A line asks for a fit if it has a fragment, and isn't another command.
pub spec fn asks_for_fit(words: [Text]) -> Bool {
  words.size > 0
    and fragment_in(words).size > 0
    and words[0] is not "list" | "set"
    and (words.size > 1 or words[0] is not "compare" | "history" | "help" | "quit" | "exit")
}

pub fn parse(line: Str) -> Command { parse_words(words_of(line)) }

pub fn parse_words(words: [Text]) -> Command {
  claim (succeeds and result is :fit(_, _)) == asks_for_fit(words)
  claim if succeeds and result is :fit(fragment, settings) {
    fragment == fragment_in(words).join(" ") and settings == settings_in(words)
  }

  claim if succeeds and result is :set(settings) { words[0] == "set" and settings == words[1..] }
  claim if succeeds and result is :list(fragment) {
    words[0] == "list" and fragment == words[1..].join(" ")
  }

  match words {
    [] => :nothing
    ["compare"] => :compare
    ["history"] => :history
    ["help"] => :help
    ["quit"] | ["exit"] => :quit
    ["list", ..] => :list(words[1..].join(" "))
    ["set", ..] => :set(copy words[1..])
    ["fit", ..] => parse_fit(words[1..])
    else => parse_fit(words)
  }
}

pub fn is_setting(word: Str) -> Bool { word.has('=') }

fn parse_fit(words: [Text]) -> Command {
  fragment = words.filter(word => not is_setting(word))
  if fragment.is_empty() { fail Mistake { message: "type part of a log's name" } }
  :fit(fragment.join(" "), words.filter(word => is_setting(word)))
}

expect parse(" \t") == :nothing
expect parse(" 01-12  gap=5 cold ") == :fit("01-12 cold", ["gap=5"])
expect parse("fit list") == :fit("list", [])
expect parse("list") == :list("")
expect parse("gap=5") fails Mistake { .. }
expect parse("fit") fails Mistake { .. }
