fn last_of(lines: [Str]) -> Text {
  var history = History(), last = ""
  for line in lines { last = history.enter(line) }
  last
}

expect last_of(["cold", " ", "!!"]) == "cold"
expect last_of(["cold", "list", "!1 ambient=15", "!!"]) == "cold ambient=15"
expect last_of(["01-12 cold opening=88", "!! mild"]) == "fit opening=88 mild"
expect last_of(["list", "!! mild"]) == "list mild"
expect last_of(["!!"]) fails Mistake { message: "!! isn't in the history" }

test "a number outside the history is refused" {
  expect last_of(["cold", each("!0", "!2", "!", "!x", "!-9223372036854775808")]) fails Mistake {
    ..,
  }
}
