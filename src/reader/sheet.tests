// Returns the headings and then each row with its line, or why the text can't be read.
import ./helpers { problem, readings }

fn listing(text: Str) -> Text {
  {
    var sheet = Sheet(text, none, cells => cells.has("b")), listed = sheet.headings.join(" ")
    while sheet.next() {
      listed.add(" / {sheet.line()}: {sheet.reader.row.join(" ")}")
    }

    if sheet.is_cut_short { "{listed} / cut" } else { listed }
  } catch e {
    "{e}"
  }
}

test "a row that repeats the heading row is skipped, and its line still counts" {
  expect listing("a,b\n1,2\na,b\n\"a\",\"b\"\n3,4\na,b") == "a b / 2: 1 2 / 5: 3 4"
  expect listing("a,b\na,2\nb,a\n") == "a b / 2: a 2 / 3: b a"
}

test "a repeated heading row isn't a sample" {
  expect readings("time,coolant\n0,5\ntime,coolant\n60,6\n") == "0s 5.0, 60s 6.0"
}

test "headings may repeat" { expect listing("a,a,,\n1,2,3,4\n") == "a a   / 2: 1 2 3 4" }

test "looking ahead doesn't move a sheet, or tell it of a cut row" {
  var sheet = Sheet("a,b\n1,2\n3,4\n5", none, _ => true)
  expect sheet.next()
  var ahead = sheet.look_ahead()
  expect ahead.next() and ahead.cell(0) == "3"
  expect not ahead.next() and ahead.is_cut_short
  expect sheet.cell(0) == "1" and not sheet.is_cut_short
}

test "comments before the heading row are skipped, and their lines still count" {
  comments = each("#\n\n# 15\" wheels\n", "\u{feff}# x\r\n\r\n#,\"\r\n", "\n#x\n#,b\n")
  expect listing("{comments}a,b\n1,2\n") == "a b / 5: 1 2"
  expect listing("{comments}a,b\n1,\"2\n") == "a quote isn't closed, on line 5"
  expect listing("{comments}a,\"b\n") == "a quote isn't closed, on line 4"
  expect listing("{comments}a,b\n{each("1", "1,2,3", "# late")}\n")
    == "a row has a different number of cells than the header, on line 5"
  expect listing("# nothing else") == ""
}

test "comments don't choose the separator" {
  expect listing("# x;y;z\n".repeat(30) + "a,b\n1,2\n") == "a b / 32: 1 2"
}

test "a first line with a time and a separate coolant is the heading row, even after a #" {
  expect readings("{each("", "\n", "\u{feff}")}# time,coolant\n0,5\n# time,coolant\n") == "0s 5.0"
  expect readings("#;\"run\ntime\";engineEct\n1;0,5;7,5\n") == "0s 7.5"
  expect problem("# time,coolant,ect\n0,5,6\n") == "it has more than one coolant column"
}

test "any other line with a # before the heading row is a comment" {
  comment = each("# coolant by time", "# time,coolant level", "# time,rpm", "#\n# time,coolant")
  expect readings("{comment}\nect,seconds\n5,0\n6,9\n") == "0s 5.0, 9s 6.0"
  expect problem("# a\n# b\ntime,coolant\n0,x\n") == `line 4: coolant "x" isn't a number`
  expect problem("# a\n\ntime,ect,ect\n") == "two columns have the same name, on line 3"
}

test "a last line with no end is left out if it has too few cells or an unclosed quote" {
  last = each("4", "4,5", "4,", "\"4\"", " ", "\"", "4,5,\"6", "4,5,6,\"7", "a,b")
  expect listing("{each("#\n", "\r\n")}a,b,c\n1,2,3\n\n{last}") == "a b c / 3: 1 2 3 / cut"
}

test "any other broken row is refused" {
  miscounted = "a row has a different number of cells than the header, on line 2"
  expect listing("a,b\n{each("1\n", "1\r\n", "1,2,3", "1\n2", "\"1\n\"")}") == miscounted
  expect listing("a,b\n{each("1,\"2\n", "1,\"2\n3", "1,\"2\n3,4\n5")}")
    == "a quote isn't closed, on line 2"
  expect listing("a,b\n1,2\n{each("3\"", "\"3\"x")}").contains(", on line 3")
  expect listing("a,\"b") == "a quote isn't closed, on line 1"
}

test "a last line that ends a cell from the line before isn't cut short" {
  expect listing("a,b\n1,\"2\n{each("3\"", "3\"\n")}") == "a b / 2: 1 2\n3"
  expect listing("a,\"b\n\"") == "a b\n"
}

// The same, by the library's reader of plain CSV.
fn plain_listing(text: Str) -> Text {
  {
    var rows = csv.named_reader(text, csv.guess_separator(text)), listed = rows.names.join(" ")
    while rows.next() { listed.add(" / {rows.line}: {rows.row.join(" ")}") }
    listed
  } catch e {
    "{e}"
  }
}

table Piece | text: Str {
  digit     | "1"
  comma     | ","
  quote     | "\""
  line_end  | "\n"
  cr        | "\r"
  hash      | "#"
  whole_row | "2,3\n"
  two_lines | "4,\"5\n6\""
}

fn joined(pieces: [Piece]) -> Text { pieces.map(piece => Text(piece.text)).join("") }

test "other rows are read or refused as in plain CSV" (pieces: List<Piece>) {
  text = "{each("", "\n", "\u{feff}")}{each("", "#", "# ")}a,b\n{joined(pieces)}\n"
  expect listing(text) == plain_listing(text)
}

test "only the last line is ever left out, and only if plain CSV refuses it" (pieces: List<Piece>) {
  text = "a,b\n{joined(pieces)}"
  if listing(text).strip_suffix(" / cut") is some(kept) {
    expect plain_listing(text).contains(", on line {text.count("\n") + 1}")
    expect kept == plain_listing("{text.cut_last('\n').0}\n")
  } else {
    expect listing(text) == plain_listing(text)
  }
}
