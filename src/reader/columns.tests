import ../coolant_log { CoolantLog, Sample }
import ../engines { column_median, with_ambient }
import ../units { Reading }
import ./helpers { capitalized, first_temperatures, problem, readings, temperatures }
import ./log_file { parse }

test "columns are found by their headings, and times count from the first sample" {
  expect readings("rpm,Engine Coolant Temp,time_s\n900,-4,100\n950,-3.26,102.5\n")
    == "0s -4.0, 2.5s -3.3"
}

test "only columns that aren't used may share a heading" {
  expect readings("rpm,time,rpm,coolant,runTime,runTime\n9,0,9,5,9,9\n") == "0s 5.0"
  expect problem("time,coolant,ambient,{each("time", "coolant", "ambient")}\n0,5,4,3\n")
    == "two columns have the same name, on line 1"
}

// How a heading has a quantity's keyword.
type Naming = absent | word | part

fn Naming.text(self, keyword: Str) -> Text {
  match self {
    :absent => ""
    :word => " {keyword}"
    :part => " raw{capitalized(keyword)}Value"
  }
}

// The columns that fit a quantity: those that have its word, or else those that have it as a part.
fn fitting(namings: [Naming]) -> List<Int> {
  best = if namings.has(:word) { Naming.word } else { Naming.part }
  [0, 1, 2].filter(index => namings[index] == best)
}

test "a log is read exactly when each quantity has a column to itself, and from those columns" {
  // These are all the ways for three headings to name one quantity.
  ways = List.filled_by(27, n => [Naming.all[n % 3], Naming.all[n / 3 % 3], Naming.all[n / 9]])
  time = each(ways)
  for coolant in ways {
    for ambient in ways {
      headings = List.filled_by(3, i => {
        "{i}{time[i].text("time")}{coolant[i].text("coolant")}{ambient[i].text("outside")}"
      })

      // Each cell of the last row is its column's index plus one.
      text = "{headings.join(",")}\n0,0,0\n1,2,3\n1,2,3\n"
      used = fitting(time) + fitting(coolant) + fitting(ambient)
      is_clear = fitting(time).size == 1
        and fitting(coolant).size == 1
        and fitting(ambient).size <= 1
        and Set.of(used).size == used.size
      expect (problem(text) == "none") == is_clear
      if not is_clear { continue }

      log = parse(text)
      expect log.samples[1] == Sample { at: (used[0] + 1) * 1s, coolant: Reading(used[1] + 1) }
      expect column_median(log) == used.get(2).map(index => Reading(index + 1))
    }
  }
}

test "of several time columns, the leftmost with a clock time in the first sample's row is used" {
  // Each column's first cell is one of these. Its second is later by its index plus one second.
  firsts: List<Text> = ["7:00:00", "2024-01-12 7:00:00", "0", "-", "7:00:00 AM"]
  picks = [each(0..5), each(0..5), each(0..5)]
  first = picks.map(pick => firsts[pick]).join(",")
  second = List.filled_by(3, i => firsts[picks[i]].replace("00:00", "00:0{i + 1}")).join(",")
  text = "time,GPS time,elapsed,coolant\n1,2,6:00:00,-\n{first},5\n{second},6\n"
  if picks.find_where(pick => pick < 2) is some(index) {
    expect readings(text) == "0s 5.0, {index + 1}s 6.0"
  } else {
    expect problem(text) == "it has more than one time column"
  }
}

test "several time columns with no clock time come before any other reason" {
  rest = each("coolant\n0,0,4\n30,30000,9\n", "coolant\n", "oil\n0,0,4\n", "coolant\n0\n")
  expect problem("time_s,elapsed_ms,{rest}") == "it has more than one time column"
  expect problem("time,elapsed,coolant\n7:00:00,0,\n") == "it has more than one time column"
}

test "a clock time settles which column is the time, and nothing else" {
  expect readings("time,time,coolant\n0,7:00:00,5\n") == "0s 5.0"
  expect problem("time,elapsed,oil\n7:00:00,0,4\n") == "it has no coolant column"
  expect problem("time,coolant warm-up time\n7:00:00,4\n")
    == "one column's heading fits both time and coolant"
  expect problem("runTime,time,coolant\n7:00:00,x,4\n") == `line 2: time "x" isn't a number`
}

test "a log has one value a row only if it has no coolant column, and has a PID and a VALUE" {
  expect readings("{each("Value,pid", " VALUE , Pid ")},time_min\n5,ect,0\n6,ect,1\n")
    == "0s 5.0, 60s 6.0"
  expect readings("time,PID,VALUE,coolant\n0,ect,5,7\n") == "0s 7.0"
  expect problem("time,{each("PID,raw value", "PID name,VALUE", "name,VALUE")}\n0,ect,5\n")
    == "it has no coolant column"
  expect problem("PID,VALUE\nect,5\n") == "it has no time column"
  expect problem("time,PID,VALUE,value\n") == "it has more than one VALUE column"
  expect problem("time,PID,VALUE,pid\n") == "it has more than one PID column"
  expect problem("time,PID,VALUE,VALUE\n") == "two columns have the same name, on line 1"
}

test "PIDs are found exactly as headings are" {
  names: List<Text> = [
    "coolant", "ECT 2", "coolantTempF", "rawEct", "Coolant level", "ambient (°F)", "outsideAir",
    "Ambient pressure", "outside coolant", "rpm",
  ]

  for chosen in 0..(1 << names.size) {
    var columns: List<(Text, Int)> = [("time", 0)], text = "time,PID,VALUE\n"
    for i, name in names {
      if (chosen >> i) & 1 == 0 { continue }
      columns.push((name, 40 + i))
      text.add("0,{name},{40 + i}\n".repeat(2))
    }

    expect first_temperatures(text) == temperatures(columns)
  }
}

test "a PID counts wherever it comes, and whatever its values are" {
  expect readings("time,pid,value\n0,rawEct,x\n0,ect,5\n1,rawEct,6\n") == "0s 5.0"
  expect problem("time,pid,value\n0,ect,5\n1,ECT,\n") == "it has more than one coolant column"
  expect readings("time,pid,value\n0,ect,5\n1,ect 2") == "0s 5.0"
}

test "only the coolant's times are read, and only the two temperatures' values" {
  text = "time,pid,value,ambient\nn/a,rpm,fast,9\n7:00:00,ect,5,9\n3,outside,4,9\nx,ect, - ,9\n"
  expect parse("{text},outside,,9\n")
    == with_ambient(CoolantLog { samples: [Sample { at: 0s, coolant: 5 }] }, 4)
  expect problem("{text}0,outside,warm,9\n") == `line 6: ambient "warm" isn't a number`
  expect problem("{text}7:00:01,ect,216,9\n") == `line 6: coolant "216" is outside -60 to 215 °C`
  expect problem("{text}0,rpm\n")
    == "a row has a different number of cells than the header, on line 6"
  expect readings("time,elapsed,pid,value\n7:00:00,0,rpm,1\n0,7:00:00,ect,5\n1,7:00:09,ect,6\n")
    == "0s 5.0, 9s 6.0"
}
