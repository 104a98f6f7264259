fn after(line: Str) -> Text {
  text(applied(Settings {}, line.words().map(word => Text(word)))) catch e { e.message }
}

expect after("") == "ambient=auto opening=82.0 gap=30 samples=20"

expect after("ambient=-5 opening=88.5 gap=2.5s samples=2")
  == "ambient=-5.0 opening=88.5 gap=2.5 samples=2"

expect after("ambient=3 ambient=auto") == after("")

test "a value that's out of range is refused" {
  expect after("ambient=61") == "ambient= takes -60 to 60 °C, or auto"
  expect after(each("opening=195", "opening=", "opening")) == "opening= takes 65 to 110 °C"
  expect after(each("gap=0", "gap=-1", "gap=1e300")) == "gap= takes a number of seconds above 0"
  expect after("samples=1") == "samples= takes a whole number from 2 up"
  expect after("wind=3") == `there's no setting "wind" (try help)`
}
