// What the end-to-end tests share to write logs and run the program on them.
import server/scenarios { run_command, write_file }
import ../engines { Engine, stuck }
import ../main { with_folder }

// Pipes these lines to the program, which has to carry out all of them.
pub fn answer(input: Str) -> Text {
  run = run_command("logs", input: input)
  expect run.exit_code == 0 and run.stderr == ""
  run.stdout
}

pub fn write_log(name: Str, text: Str) { write_file("logs/{name}.csv", text) }

// Returns the headings, and then what `row` writes for each reading and its time in seconds. The
// readings are 30 seconds apart.
pub fn csv(headings: Str, readings: [Int], row: fn(Int, Int) -> Text) -> Text {
  "{headings}\n" + List.filled_by(readings.size, i => row(30 * i, readings[i])).join("")
}

// A log of just the time and the coolant.
pub fn plain_csv(readings: [Int], headings: Str = "time_s,coolant_c") -> Text {
  csv(headings, readings, (at, degrees) => "{at},{degrees}\n")
}

// The same, with a column for an ambient that never changes.
pub fn ambient_csv(
  ambient: Int,
  readings: [Int],
  headings: Str = "time_s,coolant_c,ambient_c",
) -> Text {
  csv(headings, readings, (at, degrees) => "{at},{degrees},{ambient}\n")
}

pub fn fahrenheit(celsius: Int) -> Text { (F64(celsius) * 1.8 + 32.0).to_fixed(1) }

// What a clock shows this many seconds after the time of day `start`.
pub fn clock_at(start: Duration, elapsed: Int) -> Text {
  seconds = (start.seconds() + elapsed) % 86_400
  "{(seconds / 3600).zero_pad(2)}:{(seconds / 60 % 60).zero_pad(2)}:{(seconds % 60).zero_pad(2)}"
}

pub const cold = "2024-01-12_commute_cold.csv"
pub const mild = "2024-04-03_commute_mild.csv"

// Like `with_folder`, with logs of one stuck thermostat on a cold morning and on a mild one.
pub fn with_commutes(scene: fn()) {
  with_folder(() => {
    write_file("logs/{cold}", stuck.csv(25m))
    write_file("logs/{mild}", Engine { ..stuck, ambient: 15 }.csv(25m))
    scene()
  })
}
