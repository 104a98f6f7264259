// Reads a dongle's CSV export.
import csv
import ../coolant_log { CoolantLog }
import ./cells { Unreadable }
import ./columns
import ./encoding
import ./sheet { Sheet }
import ./tally { Tally }

// The first of these that can read a log is its separator.
const separators: List<csv.Separator> = ['\t', ';', '|', ',']

pub fn parse(contents: [u8]) -> CoolantLog {
  var text = encoding.decoded(contents)
  if text.ends_with("\r") { text.push('\n') }  // The log was cut inside a line end.

  for separator in separators {
    log = read_rows(text, separator) catch _ { continue }
    return log
  }

  // Each one has its own reason, and the user is told the likeliest one's.
  read_rows(text, none) catch csv.ParseError(e) { fail Unreadable { reason: "{e}" } }
}

// With no separator, the sheet guesses one.
fn read_rows(text: Str, separator: csv.Separator?) -> CoolantLog {
  var rows = Sheet(text, separator, columns.has_time_and_coolant), tally = Tally()
  chosen = columns.choose(rows)
  while rows.next() { tally.add_row(rows, chosen) }
  tally.into_log(rows.is_cut_short)
}
