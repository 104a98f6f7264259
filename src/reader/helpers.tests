// What the reader's tests share: short ways to see what a log is read as, and to write its cells.
import ../engines { column_median }
import ../units { Reading }
import ./log_file

// Returns each sample's time and coolant.
pub fn readings(text: Str) -> Text {
  log_file.parse(text).samples.map(sample => "{sample.at} {sample.coolant}").join(", ")
}

// Returns why the log can't be read, or "none".
pub fn problem(text: Str) -> Text {
  _ = log_file.parse(text) catch e { return e.reason }
  "none"
}

// Returns the log's first coolant reading and its ambient, or why it can't be read.
pub fn first_temperatures(text: Str) -> Text {
  log = log_file.parse(text) catch e { return e.reason }
  "{log.samples[0].coolant} {cell(column_median(log))}"
}

// The same for one row of these columns, each a heading and its cell.
pub fn temperatures(columns: [(Text, Int)]) -> Text {
  headings = columns.map(column => column.0).join(",")
  first_temperatures("{headings}\n{columns.map(column => "{column.1}").join(",")}\n")
}

pub fn capitalized(word: Str) -> Text { "{word[..1].upper_ascii()}{word[1..]}" }

// These are in the order in which README.md says that they're tried.
pub table Separator | text: Str {
  tab               | "\t"
  semicolon         | ";"
  bar               | "|"
  comma             | ","
}

pub table TimeUnit | heading: Str   | ms_each: F64 {
  seconds          | "Time (s)"     | 1000.0
  millis           | "timestamp_ms" | 1.0
  minutes          | "Elapsed min"  | 60000.0
}

pub fn cell(reading: Reading?, is_fahrenheit: Bool = false, blank: Str = "") -> Text {
  degrees = reading else return blank
  if is_fahrenheit { (F64(degrees) * 1.8 + 32.0).to_fixed(2) } else { "{degrees}" }
}
