// Simulated apps, which write the same readings in every layout and kind of time that can be read.
import random
import time
import ../units { Reading }
import ./helpers { Separator, cell }

pub type TimeKind = seconds | millis | clock | iso_date | named_date

// Writes a time that's this many milliseconds after 1970.
fn TimeKind.cell(self, ms: Int) -> Text {
  moment = Moment.from_ms(ms)
  iso = time.format_ms(moment)
  month = time.month_names[time.date(moment).month - 1][..3]
  match self {
    :seconds => "{ms / 1000}.{(ms % 1000).zero_pad(3)}"
    :millis => "{ms}"
    :clock => Text(iso[11..23].trim_prefix("0"))
    :iso_date => iso
    :named_date => "{iso[8..10]}-{month}-{iso[..4]} {iso[11..23]}"
  }
}

type Day = Int where 0 <= it <= 30_000
type LeadMs = Int where 0 <= it <= 1_800_000

// How an app writes its logs.
pub data App {
  is_value_a_row: Bool,
  kind: TimeKind,
  day: Day,
  lead_ms: LeadMs,  // The log starts this long before that day's end.
  separator: Separator,
  is_quoted: Bool,
  has_decimal_commas: Bool,
  has_crlf: Bool,
  has_comments: Bool,
  cut: u8?,  // Where an extra row at the end is cut.
  seed: u16,
}

fn App.line(self, cells: [Text]) -> Text {
  separator = @separator.text
  written = cells.map(plain => {
    text = if @has_decimal_commas { plain.replace(".", ",") } else { plain }
    if @is_quoted or text.contains(separator) { "\"{text}\"" } else { text }
  })

  "{written.join(separator)}{if @has_crlf { "\r\n" } else { "\n" }}"
}

// One moment of a drive.
pub data Poll { ms: Int, coolant: Reading?, ambient: Reading? }

pub fn App.export(self, polls: [Poll]) -> Text {
  time_heading = if @kind is :seconds { "Time (s)" } else { "Time (ms)" }
  headings = @line(
    if @is_value_a_row {
      [time_heading, "PID", "Value", "Units"]
    } else {
      [time_heading, "Coolant", "Ambient °F", "Speed", "Speed"]
    }
  )

  comments = if @has_comments {
    "# 15\" wheels\n\n" + "# a;b,c|d\te\n".repeat(25)
  } else {
    Text("")
  }

  var text = comments + headings, rng = random.new(@seed)
  for poll in polls {
    at = @kind.cell((@day + 1) * 86_400_000 - @lead_ms + poll.ms)
    blank = ["", "-", " - "][rng.below(3)]
    ambient = cell(poll.ambient, is_fahrenheit: true, blank: blank)
    if @is_value_a_row {
      is_fahrenheit = rng.chance(0.5)
      unit = if is_fahrenheit { "°F" } else { "℃" }
      text.add(@line([at, "Coolant", cell(poll.coolant, is_fahrenheit, blank), unit]))
      text.add(@line(["n/a", "Coolant level", "low", "%"]))
      text.add(@line([at, "Ambient °F", ambient, ""]))
    } else {
      text.add(@line([at, cell(poll.coolant, blank: blank), ambient, "1.5", "2"]))
    }

    if rng.chance(0.1) { text.add(headings) }
  }

  // This row has a second coolant PID, and is cut before its fourth cell.
  extra = @line(["1.5", "ECT", "99"]).trim_end()
  if @cut is some(place) { text.add(extra[..1 + Int(place) % extra.size]) }
  text
}

pub fn plain_export(polls: [Poll]) -> Text {
  rows = polls.map(poll => "{F64(poll.ms) / 1000.0},{cell(poll.coolant)},{cell(poll.ambient)}\n")
  "time,coolant,ambient\n{rows.join("")}"
}
