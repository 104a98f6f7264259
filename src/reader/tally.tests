import random
import ./helpers { Separator, TimeUnit, cell, problem, readings }
import ./log_file { parse }

test "blank readings and repeated times aren't samples" {
  expect readings("time,coolant\n0,5\n0,6\n1,\n2,7\n") == "0s 5.0, 2s 7.0"
  expect readings("time,coolant\n") == ""
}

test "a row that isn't a sample has no say in the time" {
  expect readings("time,coolant\n5,-\n7:00:00,5\n23:00:00,\n7:00 AM,\n7:00:10,6\n")
    == "0s 5.0, 10s 6.0"
}

test "a clock time ignores the heading's unit, and passes midnight as often as it has to" {
  expect readings("time_ms,coolant\n23:59:50,5\n 0:00:10 ,6\n0:00:10,7\n13:00:10,8\n0:00:10,9\n")
    == "0s 5.0, 20s 6.0, 46820s 8.0, 86420s 9.0"
  expect readings("time,coolant\n19:00:00.001,5\n07:00:00,6\n") == "0s 5.0, 43199.999s 6.0"
  expect problem("time,coolant\n19:00:00,4\n07:00:00,9\n")
    == `line 3: time "07:00:00" is earlier than the row before`
}

test "a date or a number never passes midnight by going back" {
  (first, next) = each(("2024-01-12 23:59:59", "2024-01-12 00:00:00"), ("86399", "0"))
  expect problem("time,coolant\n{first},5\n{next},6\n")
    == "line 3: time \"{next}\" is earlier than the row before"
}

test "every sample has the first one's kind of time" {
  kinds: List<Text> = ["210", "07:00:00", "2024-01-12 07:00:00"]
  (first, next) = (kinds[each(0..3)], kinds[each(0..3)])
  expect problem("# a comment\ntime,coolant\n{first},5\n{first},5\n{next},6\n")
    == if first == next { Text("none") } else { "line 5: time \"{next}\" isn't like the first" }
  expect readings("time,coolant\n2023-12-31T23:59:59Z,5\n01-Jan-2024 0:00:00,6\n")
    == "0s 5.0, 1s 6.0"
}

type StepMs = Int where 0 <= it <= 60_000
type StartMs = Int where 0 <= it <= 2_000_000_000_000  // Some dongles count from 1970.
data Row { step_ms: StepMs, coolant: Reading?, ambient: Reading? }

test "a log is made of its own cells, whatever the columns' order, separator and time unit" (
  rows: List<Row>,
  start_ms: StartMs,
  separator: Separator,
  unit: TimeUnit,
  seed: u8,
) {
  var order = [0, 1, 2, 3], rng = random.new(seed)
  rng.shuffle(edit order)

  var lines: List<List<Text>> = [[Text(unit.heading), "Coolant", "Outside", "Oil"]]
  var ms: Int = start_ms, samples = List<Sample>(), repeats = List<Duration>()
  var ambients = List<AmbientReading>()
  for row in rows {
    ms += row.step_ms
    lines.push(["{F64(ms) / unit.ms_each}", cell(row.coolant), cell(row.ambient), "99"])
    at = Duration.from_ms(ms)
    if row.coolant is some(coolant) {
      if samples.any(sample => sample.at == at) {
        repeats.push(at)
      } else {
        samples.push(Sample { at, coolant })
      }
    }

    if row.ambient is some(degrees) {
      ambients.push(AmbientReading { degrees, samples_so_far: samples.size })
    }
  }

  text = lines.map(cells => order.map(column => cells[column]).join(separator.text)).join("\n")
  end = samples.last()?.at
  glitch_count = glitches.repair(edit samples)
  expect parse(text) == CoolantLog {
    samples: samples.map(sample => Sample { ..sample, at: sample.at - samples[0].at }),
    ambients,
    glitch_count,
    repeats_before_last: repeats.count(at => at != end),
    repeats_after_last: repeats.count(at => at == end),
  }
}
