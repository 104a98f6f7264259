const cold = "2024-01-12_commute_cold.csv"
const mild = "2024-04-03_commute_mild.csv"
const logs: List<Text> = [cold, mild]

test "the closest match comes first, and then the newest" {
  expect offers(logs, "cold") == [cold, mild]
  expect offers(logs, "mild") == [mild]
  expect offers(logs, "commute") == [mild, cold]
  expect offers(logs, "") == [mild, cold]
}

test "case and spaces don't count, but order and accents do" {
  expect offers(logs, "01-12 COLD") == [cold]
  expect offers(logs, "cold 01-12").is_empty()
  expect offers(["Été.csv", "ete.csv"], "été") == ["Été.csv"]
  expect offers(["Été.csv", "ete.csv"], "ete") == ["ete.csv"]
}

test "a whole name wins" {
  names: List<Text> = ["A.csv", "a.csv", "a.csv.csv", "a_a.csv", "z a.csv"]
  for name in names { expect offers(names, name)[0] == name }
  expect offers(names, "a")[0] == "a.csv"
}
