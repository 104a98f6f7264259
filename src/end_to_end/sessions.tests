// Whole sessions, piped and pasted, against a plain model.
import server/scenarios { read_file, run_command, start_command, write_file }
import ../diagnosis
import ../engines { Engine }
import ../main { with_folder }
import ../report
import ../settings { Settings }
import ../units
import ./terminal { pasted, press }

// Each log has a fragment that picks it, and no two get the same report.
table Car    | file: Str    | fragment: Str | also_matched: Str            | ambient: units.Ambient | rise: Int {
  stuck      | "cold.csv"   | "COLD"        | "Also matched: cold 2.csv\n" | -8                     | 70
  borderline | "cold 2.csv" | "cold 2"      | ""                           | 15                     | 70
  sound      | "new.csv"    | "fit new"     | ""                           | 3                      | 100
}

fn Car.engine(self) -> Engine {
  Engine { ambient: @ambient, rise: @rise, time_constant: 200 }
}

table Change   | word: Str {
  frosty       | "ambient=-20"
  automatic    | "ambient=auto"
  high_opening | "opening=92"
  low_opening  | "opening=70.5"
  short_gap    | "gap=4"
  long_gap     | "gap=5s"
  many_samples | "samples=242"
  few_samples  | "samples=241"
  parked       | "until=15:02"
  whole_log    | "until=end"
  mistaken     | "opening=9"
}

// Returns none if one of the changes is a mistake.
fn changed(settings: Settings, changes: [Change]) -> Settings? {
  var now = settings
  for change in changes {
    match change {
      :frosty => now.ambient = -20
      :automatic => now.ambient = none
      :high_opening => now.opening = 92
      :low_opening => now.opening = 70.5
      :short_gap => now.max_gap = 4s
      :long_gap => now.max_gap = 5s
      :many_samples => now.min_samples = 242
      :few_samples => now.min_samples = 241
      :parked => now.until = 902s
      :whole_log => now.until = none
      :mistaken => return none
    }
  }

  now
}

type Changes = List<Change> where it.size <= 2
type Request = fit(Car, List<Change>) | set(List<Change>) | compare
type Step = fit(Car, Changes) | set(Changes) | compare | blank | recall(back: u8, Car?, Changes)
type Steps = List<Step> where it.size <= 12

fn spelled(changes: [Change]) -> Text { changes.map(change => " {change.word}").join("") }

// A session as README.md describes it. It keeps what each line asked for, and never parses one.
data Model {
  settings: Settings = Settings {},
  requests: List<Request> = [],
  fits: List<report.Outcome> = [],
  input: Text = "",
  output: Text = "",
  mistakes: Int = 0,
}

fn Model.take_step(edit self, step: Step) {
  match step {
    :fit(car, changes) => @enter("{car.fragment}{spelled(changes)}", :fit(car, changes))
    :set(changes) => @enter("set{spelled(changes)}", :set(changes))
    :compare => @enter("compare", :compare)
    :blank => @input.add(" \n")
    :recall(_, _, _) if @requests.is_empty() => {
      @input.add("!!\n")
      @mistakes += 1
    }
    :recall(back, other, more) => {
      number = @requests.size - Int(back) % @requests.size
      bang = if back == 0 { "!!" } else { "!{number}" }
      match copy @requests[number - 1] {
        :fit(car, changes) => {
          fragment = if other is some(new) { new.fragment.trim_prefix("fit ") } else { "" }
          @enter("{bang} {fragment}{spelled(more)}", :fit(other else car, changes + more))
        }
        :set(changes) => @enter("{bang}{spelled(more)}", :set(changes + more))
        :compare => @enter(bang, :compare)
      }
    }
  }
}

fn Model.enter(edit self, line: Str, request: Request) {
  @input.add("{line}\n")
  @requests.push(request)
  match request {
    :fit(car, changes) if changed(@settings, changes) is some(settings) => @fit(car, settings)
    :set(changes) if changed(@settings, changes) is some(settings) => {
      @settings = settings
      ambient = if settings.ambient is some(given) { "{given}" } else { "auto" }
      @output.add("ambient={ambient} opening={settings.opening} ")
      @output.add("gap={settings.max_gap.seconds()} samples={settings.min_samples} ")
      @output.add(if settings.until is none { "until=end\n" } else { "until=15:02\n" })
    }
    :compare if not @fits.is_empty() => @output.add(report.comparison(@fits))
    else => @mistakes += 1
  }
}

fn Model.fit(edit self, car: Car, settings: Settings) {
  log = car.engine().drive(20m)
  var outcome = report.Outcome { name: car.file, opening: settings.opening, found: none }
  text = {
    found = diagnosis.diagnose(log, settings)
    outcome.found = found
    report.of_diagnosis(log, found, settings)
  } catch refusal {
    report.of_refusal(refusal, settings)
  }

  @output.add("{car.file}\n{text}{car.also_matched}")
  @fits.push(outcome)
}

test "any session agrees with a plain list of requests, and changes no log" (steps: Steps)
    with scenarios {
  var model = Model {}
  for step in steps { model.take_step(step) }
  model.take_step(:compare)

  with_folder(() => {
    for car in Car.all { write_file("logs/{car.file}", car.engine().csv(20m)) }
    run = run_command("logs", input: model.input)
    expect run.stdout == model.output
    expect run.stderr.lines().size == model.mistakes
    expect run.exit_code == min(model.mistakes, 1)
    for car in Car.all { expect read_file("logs/{car.file}") == car.engine().csv(20m) }
  })
}

test "any session gets the same answers at a terminal, however its lines are grouped into pastes" (
  steps: Steps,
  breaks: u16,
) with scenarios {
  var model = Model {}, keys = "", paste = ""
  for step in steps { model.take_step(step) }
  for index, line in model.input.lines() {
    paste.add("{line}\n")
    if (breaks >> index) & 1 == 1 { keys.add(pasted(replace(edit paste, ""))) }
  }

  with_folder(() => {
    for car in Car.all { write_file("logs/{car.file}", car.engine().csv(20m)) }
    app = start_command("logs", has_terminal: true)
    press(app, "", "warmup>")
    app.type_text(keys + pasted("{paste}quit\nhelp"))
    expect app.wait_for_exit(1m) == 0
    expect app.stdout() == "Type part of a log's name, or list, or help.\n{model.output}"
  })
}
