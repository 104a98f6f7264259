const cold = "2024-01-12_commute_cold.csv"
const mild = "2024-04-03_commute_mild.csv"
const logs: List<Text> = [cold, mild]

test "the closest match comes first, and then the newest" {
  expect offers(logs, "cold") == [cold, mild]
  expect offers(logs, "mild") == [mild]
  expect offers(logs, "commute") == [mild, cold]
  expect offers(logs, "") == [mild, cold]
}

test "case and spaces don't count, but order and accents do" {
  expect offers(logs, "01-12 COLD") == [cold]
  expect offers(logs, "cold 01-12").is_empty()
  expect offers(["Été.csv", "ete.csv"], "été") == ["Été.csv"]
  expect offers(["Été.csv", "ete.csv"], "ete") == ["ete.csv"]
}

test "a plain e finds an é that's stored as two characters, and a typed é doesn't" {
  expect offers(["cafe\u{301}.csv"], "cafe.csv") == ["cafe\u{301}.csv"]
  expect offers(["cafe\u{301}.csv"], "caf\u{e9}").is_empty()
}

test "a whole name wins" {
  names: List<Text> = ["A.csv", "a.csv", "a.csv.csv", "a_a.csv", "z a.csv"]
  for name in names { expect offers(names, name)[0] == name }
  expect offers(names, "a")[0] == "a.csv"
}

test "a letter matches in either case, wherever it is in a word" {
  // In lower case, Σ is ς at the end of a word and σ elsewhere.
  expect offers(["ΟΔΟΣ.csv"], each("ΟΔΟΣ", "οδος", "οδοσ")) == ["ΟΔΟΣ.csv"]
  expect offers(["İzmir.csv"], each("İzmir", "izmir", "IZMIR")) == ["İzmir.csv"]
}

test "a whole name wins in any case, and with any spaces" {
  names: List<Text> = ["cold.csv", "cold2.csv", "cold_b.csv", "cold.csv_old.csv", "co ld 3.csv"]
  expect offers(names, each("COLD", "Cold", "co ld", "COLD.CSV", "cold .csv"))[0] == "cold.csv"
}

// Each of these is a letter in some case, or a space. With so few, a fragment often matches.
table Key          | text: Str | letter: Str {
  a                | "a"       | "a"
  capital_a        | "A"       | "a"
  b                | "b"       | "b"
  accented         | "á"       | "á"
  capital_accented | "Á"       | "á"
  sigma            | "σ"       | "σ"
  final_sigma      | "ς"       | "σ"
  capital_sigma    | "Σ"       | "σ"
  dash             | "-"       | "-"
  space            | " "       | ""
}

type Keys = List<Key> where it.size <= 5
type Stems = List<Keys> where it.size <= 8

fn spelled(keys: [Key]) -> Text { keys.map(key => key.text).join("") }

fn plain(keys: [Key]) -> Text { keys.map(key => key.letter).join("") }

fn can_be_picked_out(typed: [Key], stem: [Key]) -> Bool {
  List.filled_by(1 << stem.size, mask => mask).any(mask => {
    var picked = List<Key>()
    for i, key in stem {
      if (mask >> i) & 1 == 1 { picked.push(key) }
    }

    plain(picked) == plain(typed)
  })
}

test "the offers are the names that the letters can be picked out of, with a whole name first" (
  stems: Stems,
  typed: Keys,
) {
  offered = offers(stems.map(stem => "{spelled(stem)}.csv"), spelled(typed))
  matching = stems.filter(stem => can_be_picked_out(typed, stem))
  expect offered.sorted() == matching.map(stem => "{spelled(stem)}.csv").sorted()

  whole = stems.filter(stem => plain(stem) == plain(typed))
  expect whole.is_empty() or whole.any(stem => offered[0] == "{spelled(stem)}.csv")
}

test "an ASCII character matches only itself, in either case" {
  for typed in 33..127 {
    for named in 33..127 {
      expect is_match("{Char(u8(named))}", "{Char(u8(typed))}")
        == (u8(named).lower_ascii() == u8(typed).lower_ascii())
    }
  }
}
