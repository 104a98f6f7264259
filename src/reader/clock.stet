// Clock times, and the time that passes from one sample to the next.
import time

pub type Kind = number | clock | dated_clock

// A sample's time as it's written. A clock time counts from midnight, and a dated one from 1970.
pub data Stamp { kind: Kind, at: Duration }

// Reads a number of exactly this many digits.
fn digits(text: Str, count: Int) -> Int? {
  if text.size == count { text.bytes.parse_digits(10) } else { none }
}

// Reads 2024-01-12 or 12-Jan-2024.
fn parse_date(text: Str) -> time.Date? {
  if time.Date.parse(text) is some(date) { return date }
  (day, some(rest)) = text.cut('-') else return none
  (name, some(year)) = rest.cut('-') else return none
  month = try time.month_names.find_where(month => month[..3].equals_no_case_ascii(name))
  time.Date.of(try digits(year, 4), month + 1, try digits(day, 2))
}

// Reads nothing, or a decimal mark and its digits. It's rounded as a time that's a number is.
fn parse_fraction(text: Str) -> Duration? {
  if text.is_empty() { return 0s }
  places = try (text.strip_prefix(".") else text.strip_prefix(","))
  if not places.bytes.all(byte => byte.is_digit()) { return none }
  Duration.from_float_seconds(try ".{places}".to_float())
}

// Reads H:MM:SS or HH:MM:SS, with any fraction and Z.
fn parse_time_of_day(text: Str) -> Duration? {
  (hour, some(rest)) = text.trim_suffix("Z").cut(':') else return none
  (minute, some(second)) = rest.cut(':') else return none
  whole = try time.TimeOfDay.of(
    try (digits(hour, 1) else digits(hour, 2)),
    try digits(minute, 2),
    try digits(try second.slice(0, 2), 2),
  )

  whole.ms_since_midnight() * 1ms + try parse_fraction(second[2..])
}

const after_date = ascii_set(" T")

// Reads a clock time, with or without a date.
pub fn parse(text: Str) -> Stamp? {
  // The search is from the end, since a month may have a T in it too.
  end = text.bytes.find_last_where(byte => after_date.has(byte))
    else return Stamp { kind: :clock, at: try parse_time_of_day(text) }
  date = try parse_date(text[..end])
  Stamp { kind: :dated_clock, at: date.day_number() * 24h + try parse_time_of_day(text[end + 1..]) }
}

// The time from one sample to the next of the same kind. It's negative if they're out of order.
pub fn elapsed(previous: Stamp, next: Stamp) -> Duration {
  require previous.kind == next.kind

  step = next.at - previous.at
  if next.kind is :clock and step < -12h { step + 24h } else { step }
}

// What a clock with no date shows, this long after some midnight.
spec fn shown_at(moment: Duration) -> Stamp {
  Stamp { kind: :clock, at: moment.micros() % 86_400_000_000 * 1us }
}

// Midnight never changes the time between two samples that are less than 12 hours apart.
claim every earlier: Duration, later: Duration {
  if 0s <= earlier <= later and later - earlier < 12h {
    elapsed(shown_at(earlier), shown_at(later)) == later - earlier
  }
}

// A step back is never hidden, unless it's over 12 hours on a clock with no date.
claim every kind: Kind, from: Duration, to: Duration {
  if kind is not :clock or to - from >= -12h {
    elapsed(Stamp { kind, at: from }, Stamp { kind, at: to }) == to - from
  }
}
