import ./helpers { capitalized, problem, readings, temperatures }

test "a keyword has to be a whole word or a whole part" {
  expect readings("time,{each("coolantTempF", "coolantF", "engineECT_F")}\n0,50\n") == "0s 10.0"
  expect problem("time,{each("coolanttempf", "COOLANTTEMPF", "ECTTempF", "directTemp")}\n")
    == "it has no coolant column"
}

// Each bit of `capitals` makes one of the word's letters a capital.
fn in_capitals(word: Str, capitals: u8) -> Text {
  List
    .filled_by(word.size, i => {
      if (capitals >> i) & 1 == 1 { word[i..i + 1].upper_ascii() } else { Text(word[i..i + 1]) }
    })
    .join("")
}

test "a column of pressure, humidity or level never changes a log's temperatures" (
  capitals: u8,
  place: u8,
) {
  name = each("coolant", "ect", "ambient", "outside")
  word = each("pressure", "humidity", "level")
  headings: List<Text> = [
    "{name} {in_capitals(word, capitals)}",
    "{in_capitals(word, capitals)}2_{name} (°F)",
    "{name} air{capitalized(word)}",
    "{name} air{word.upper_ascii()}",
    "{name} {word}Raw",
    "{name}{capitalized(word)}",
    "{word}{capitalized(name)}",
  ]

  others: List<(Text, Int)> = [("time", 0), ("coolant", 10), ("ambient", 5)]
  for count, expected in ["it has no coolant column", "10.0 ", "10.0 5.0"] {
    for heading in headings {
      var columns = copy others[..count + 1]
      columns.insert(Int(place) % (count + 2), (heading, 33))
      expect temperatures(columns) == expected
    }
  }
}

test "those words don't rule out the time, and longer ones rule out nothing" {
  expect temperatures([
    ("time (level road)", 0),
    ("coolant leveled", 10),
    ("unpressured ambient", 5),
  ]) == "10.0 5.0"
}
