// Carries out commands, and returns what to print.
import printf
import ./command { Mistake }
import ./coolant_log
import ./diagnosis { Diagnosis, Settings }
import ./folder
import ./history { History }
import ./options
import ./report
import ./search

const runners_up_shown = 3

pub type Session {
  logs: Path,
  settings: Settings = Settings {},
  pub readonly history: History,
  outcomes: List<report.Outcome> = [],
}

pub fn Session.new(logs: Path) -> Session { Session { logs, history: History() } }

// Returns none when it's time to quit.
pub fn Session.run(edit self, typed: Str) -> Text? {
  line = @history.enter(typed)
  match command.parse(line) {
    :nothing => ""
    :fit(fragment, words) => @fit(fragment, options.applied(@settings, words))
    :list(fragment) => @offers(fragment).map(name => "{shown(name)}\n").join("")
    :set(words) => {
      @settings = options.applied(@settings, words)
      "{options.text(@settings)}\n"
    }
    :compare if @outcomes.is_empty() => fail Mistake { message: "nothing has been fitted yet" }
    :compare => report.comparison(@outcomes)
    :history => @history.listing()
    :help => Text(command.help)
    :quit => none
  }
}

fn shown(name: Str) -> Text { printf.replace_control_chars(name) }

// Returns at least one name.
fn Session.offers(self, fragment: Str) -> List<Text> {
  names = folder.log_names(@logs) catch e { fail Mistake { message: "{e}" } }
  if names.is_empty() {
    fail Mistake { message: "there are no .csv logs in the folder" }
  }

  offers = search.offers(names, fragment)
  if offers.is_empty() {
    fail Mistake { message: "no log matches \"{fragment}\" (try list or help)" }
  }

  offers
}

fn Session.fit(edit self, fragment: Str, settings: Settings) -> Text {
  offers = @offers(fragment)
  contents = folder.read_log(@logs, offers[0]) catch e { fail Mistake { message: "{e}" } }
  (text, found) = examine(contents, settings)
  @outcomes.push(report.Outcome { name: offers[0], opening: settings.opening, found })
  "{shown(offers[0])}\n{text}{runners_up(offers[1..])}"
}

fn examine(contents: [u8], settings: Settings) -> (Text, Diagnosis?) {
  log = coolant_log.parse(contents) catch e { return (report.no_verdict(e.reason), none) }
  found = diagnosis.diagnose(log, settings) catch e {
    return (report.of_refusal(e, settings), none)
  }

  (report.of_diagnosis(log, found, settings), found)
}

fn runners_up(names: [Text]) -> Text {
  if names.is_empty() { return "" }
  listed = names.first_items(runners_up_shown).map(name => shown(name)).join(", ")
  hidden = names.size - runners_up_shown
  "Also matched: {listed}{if hidden > 0 { " and {hidden} more" } else { "" }}\n"
}
