// Carries out commands, and returns what to print.
import printf
import ./command { Mistake }
import ./diagnosis { Diagnosis }
import ./folder
import ./history { History }
import ./options
import ./reader/log_file
import ./report
import ./search
import ./settings { Settings }

const runners_up_shown = 3

pub type Session {
  logs: Path,
  settings: Settings = Settings {},
  pub readonly history: History,
  outcomes: List<report.Outcome> = [],
}

pub fn Session.new(logs: Path) -> Session { Session { logs, history: History() } }

// Returns none when it's time to quit.
pub fn Session.run(edit self, typed: Str) -> Text? {
  // A fit is of the line's fragment, once any recall is written out, with the line's settings on
  // top of the session's.
  claim before Session.fit(_, fragment, settings) {
    any History.enter(_, entered) returned line {
      words = command.words_of(line)
      entered == typed
        and fragment == command.fragment_in(words).join(" ")
        and options.is_as_typed(settings, old @settings, command.settings_in(words))
    }
  }

  // Each kind of line gets its own answer. Only `set` changes the settings, and only a fit adds to
  // what `compare` shows.
  claim if succeeds {
    any History.enter(_, _) returned line {
      command.parse(line) returns asked and match asked {
        :fit(_, _) => @settings == old @settings
          and @outcomes.size == (old @outcomes).size + 1
          and identical(@outcomes[..@outcomes.size - 1], old @outcomes)
          and (any Session.fit(_, _, _) returned text { result == text })
        :set(words) => options.is_as_typed(@settings, old @settings, words)
          and identical(@outcomes, old @outcomes)
        :compare => @settings == old @settings
          and identical(@outcomes, old @outcomes)
          and result == report.comparison(@outcomes)
        :list(fragment) => @settings == old @settings
          and identical(@outcomes, old @outcomes)
          and (any Session.offers(_, sought) returned names {
            sought == fragment and result == listing(names)
          })
        :nothing | :history | :help | :quit =>
          @settings == old @settings and identical(@outcomes, old @outcomes)
      }
    }
  }

  claim if fails {
    @settings == old @settings and identical(@outcomes, old @outcomes)
  }

  line = @history.enter(typed)
  match command.parse(line) {
    :nothing => ""
    :fit(fragment, words) => @fit(fragment, options.applied(@settings, words))
    :list(fragment) => listing(@offers(fragment))
    :set(words) => {
      @settings = options.applied(@settings, words)
      "{options.text(@settings)}\n"
    }
    :compare if @outcomes.is_empty() => fail Mistake { message: "nothing has been fitted yet" }
    :compare => report.comparison(@outcomes)
    :history => @history.listing()
    :help => Text(command.help)
    :quit => none
  }
}

fn shown(name: Str) -> Text { printf.replace_control_chars(name) }

fn listing(names: [Text]) -> Text { names.map(name => "{shown(name)}\n").join("") }

// Returns at least one name.
fn Session.offers(self, fragment: Str) -> List<Text> {
  claim if succeeds {
    result.size > 0 and any folder.log_names(listed) returned names {
      listed == @logs and result == search.offers(names, fragment)
    }
  }

  claim if succeeds {
    every name in result { search.has_letters(name, fragment) }
  }

  names = folder.log_names(@logs) catch e { fail Mistake { message: "{e}" } }
  if names.is_empty() {
    fail Mistake { message: "there are no .csv logs in the folder" }
  }

  offers = search.offers(names, fragment)
  if offers.is_empty() {
    fail Mistake { message: "no log matches \"{fragment}\" (try list or help)" }
  }

  offers
}

fn Session.fit(edit self, fragment: Str, settings: Settings) -> Text {
  // The answer names the best match, reports on that very file with these settings, and then names
  // the other matches. The same name and diagnosis are kept for `compare`.
  claim if succeeds {
    any Session.offers(_, sought) returned offers {
      any folder.read_log(logs, name) returned contents {
        (text, found) = examine(contents, settings)
        sought == fragment
          and logs == @logs
          and name == offers[0]
          and result == "{shown(name)}\n{text}{runners_up(offers[1..])}"
          and identical(
            @outcomes,
            old @outcomes + [report.Outcome { name, opening: settings.opening, found }],
          )
      }
    }
  }

  claim if fails { identical(@outcomes, old @outcomes) }

  // Every log that's chosen or "also matched" has the letters that were typed.
  claim before folder.read_log(_, name) { search.has_letters(name, fragment) }
  claim before runners_up(names) {
    every name in names { search.has_letters(name, fragment) }
  }

  offers = @offers(fragment)
  contents = folder.read_log(@logs, offers[0]) catch e { fail Mistake { message: "{e}" } }
  (text, found) = examine(contents, settings)
  @outcomes.push(report.Outcome { name: offers[0], opening: settings.opening, found })
  "{shown(offers[0])}\n{text}{runners_up(offers[1..])}"
}

fn examine(contents: [u8], settings: Settings) -> (Text, Diagnosis?) {
  // The text and the diagnosis are both those of these contents, and any reason is passed on.
  claim if log_file.parse(contents) returns log {
    if diagnosis.diagnose(log, settings) returns found {
      result.0 == report.of_diagnosis(log, found, settings) and identical(result.1, some(found))
    } else if diagnosis.diagnose(log, settings) fails refusal {
      result.0 == report.of_refusal(refusal, settings) and result.1 is none
    } else {
      false
    }
  } else {
    log_file.parse(contents) fails unreadable
      and result.0 == report.no_verdict(unreadable.reason)
      and result.1 is none
  }

  log = log_file.parse(contents) catch e { return (report.no_verdict(e.reason), none) }
  found = diagnosis.diagnose(log, settings) catch e {
    return (report.of_refusal(e, settings), none)
  }

  (report.of_diagnosis(log, found, settings), found)
}

fn runners_up(names: [Text]) -> Text {
  // The line has the first three of these names, and no others, and counts the rest.
  claim result == match names {
    [] => ""
    [a] => "Also matched: {shown(a)}\n"
    [a, b] => "Also matched: {shown(a)}, {shown(b)}\n"
    [a, b, c] => "Also matched: {shown(a)}, {shown(b)}, {shown(c)}\n"
    [a, b, c, ..] => "Also matched: {shown(a)}, {shown(b)}, {shown(c)} and {names.size - 3} more\n"
  }

  if names.is_empty() { return "" }
  listed = names.first_items(runners_up_shown).map(name => shown(name)).join(", ")
  hidden = names.size - runners_up_shown
  "Also matched: {listed}{if hidden > 0 { " and {hidden} more" } else { "" }}\n"
}
