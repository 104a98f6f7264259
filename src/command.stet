// What can be typed at the prompt.

pub type Command = nothing | fit(fragment: Text) | list(fragment: Text) | help | quit

// Why a line couldn't be carried out.
pub data Mistake { message: Text }

pub const help = """
  FRAGMENT         diagnose the log whose name best matches these letters
  fit FRAGMENT     the same, for a fragment that looks like a command
  list [FRAGMENT]  show the logs that match, best first
  help, quit

  """

pub fn parse(line: Str) -> Command {
  words = line.words().map(word => Text(word))
  match words {
    [] => :nothing
    ["help"] => :help
    ["quit"] | ["exit"] => :quit
    ["list", ..] => :list(words[1..].join(" "))
    ["fit", ..] => parse_fit(words[1..])
    else => parse_fit(words)
  }
}

fn parse_fit(words: [Text]) -> Command {
  if words.is_empty() { fail Mistake { message: "type part of a log's name" } }
  :fit(words.join(" "))
}

expect parse(" \t") == :nothing
expect parse(" 01-12  cold ") == :fit("01-12 cold")
expect parse("fit list") == :fit("list")
expect parse("list") == :list("")
expect parse("fit") fails Mistake { .. }
