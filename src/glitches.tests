import ./diagnosis
import ./engines { Engine, log_of }
import ./reader/log_file
import ./settings { Settings }

fn repaired(readings: [Int]) -> Text {
  var samples = log_of(readings).samples
  count = repair(edit samples)
  "{count}: {samples.map(sample => "{sample.coolant.to_int(:floor)}").join(" ")}"
}

expect repaired([1, 2, 215, 4, 5]) == "1: 1 2 4 4 5"
expect repaired([-40, -40, 3, 4, 5, 215]) == "3: 3 3 3 4 5 4"
expect repaired([0, 8, 16, 24, 32, 40]) == "0: 0 8 16 24 32 40"

test "a reading may be 10 °C from the median, and 0.5 °C more for each second between them" {
  // The medians here are 10 seconds and 20 seconds away.
  expect repaired([50, 51, 68, 53, 54]) == "0: 50 51 68 53 54"
  expect repaired([50, 51, 69, 53, 54]) == "1: 50 51 53 53 54"
  expect repaired([32, 51, 52, 53, 54]) == "0: 32 51 52 53 54"
  expect repaired([31, 51, 52, 53, 54]) == "1: 52 51 52 53 54"
}

// The claims allow any of the samples that have the median reading.
test "equal readings are ranked by time, to choose the one in the middle" {
  expect repaired([50, 50, 50, 50, 70]) == "0: 50 50 50 50 70"
  expect repaired([50, 50, 50, 50, 71]) == "1: 50 50 50 50 50"
  expect repaired([50, 50, 50, 50, 25]) == "0: 50 50 50 50 25"
  expect repaired([50, 50, 50, 50, 24]) == "1: 50 50 50 50 50"
}

test "three strays in a row outvote their neighbors, and four samples are too few to repair" {
  expect repaired([5, 5, 5, 215, 215, 215, 5, 5, 5]) == "0: 5 5 5 215 215 215 5 5 5"
  expect repaired([5, 215, 5, 5]) == "0: 5 215 5 5"
}

test "one stray reading, anywhere, doesn't change a verdict" {
  is_stuck = each(true, false)
  engine = Engine {
    ambient: 5,
    rise: if is_stuck { 60 } else { 250 },
    time_constant: 400,
    holds_at: 88.0,
  }

  var rows = engine.csv(15m).lines().map(row => Text(row))
  index = each(0, 1, 2, 90, 179, 180)
  rows[index + 1] = "{index * 5},{each(-40, 215)},5"

  log = log_file.parse(rows.join("\n"))
  expect log.glitch_count == 1
  verdict = diagnosis.diagnose(log, Settings {}).verdict
  expect if is_stuck { verdict is :stuck_open } else { verdict is :healthy(_) }
}
