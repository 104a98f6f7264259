fn after(line: Str) -> Text {
  text(applied(Settings {}, line.words().map(word => Text(word)))) catch e { e.message }
}

expect after("") == "ambient=auto opening=82.0 gap=30 samples=20 until=end"

expect after("ambient=-5 opening=88.5 gap=2.5s samples=2 until=020:05")
  == "ambient=-5.0 opening=88.5 gap=2.5 samples=2 until=20:05"

expect after("ambient=3 ambient=auto") == after("")
expect after("until=5:00 until=end") == after("")

test "a value that's out of range is refused" {
  expect after("ambient=61") == "ambient= takes -60 to 60 °C, or auto"
  expect after(each("opening=195", "opening=", "opening")) == "opening= takes 65 to 110 °C"
  expect after(each("gap=0", "gap=-1", "gap=1e300")) == "gap= takes a number of seconds above 0"
  expect after("samples=1") == "samples= takes a whole number from 2 up"
  expect after("wind=3") == `there's no setting "wind" (try help)`
}

type Minutes = Int where 0 <= it <= 9999
type Seconds = Int where 0 <= it <= 59

test "until takes up to four digits of minutes" (minutes: Minutes, seconds: Seconds) {
  word = "until={minutes.zero_pad(each(1..=4))}:{seconds.zero_pad(2)}"
  expect applied(Settings {}, [word]) == Settings { until: (60 * minutes + seconds) * 1s }
  expect after(word).ends_with(" until={minutes}:{seconds.zero_pad(2)}")
}

test "until takes nothing else but end" {
  value = each(
    "",
    "750",
    ":30",
    "12:",
    "12:5",
    "12:030",
    "12:60",
    "10000:00",
    "00001:00",
    "1:00:00",
    "-1:00",
    "+1:00",
    "1:+5",
    "1:-0",
    "1_0:00",
    "1.5:00",
    "12:30.5",
    "12:30s",
    "١:00",
    "END",
    "auto",
  )

  expect after("until={value}") == "until= takes a time such as 12:30, or end"
}
