test "a clock time has one or two digits of hours, and may have a fraction and a Z" {
  expect parse(each("7:05:09", "07:05:09", "07:05:09Z", "7:05:09.000"))
    == Stamp { kind: :clock, at: 7h + 5m + 9s }
  expect parse(each("23:59:59.25", "23:59:59,25Z", "23:59:59.249999999999999999999999"))?.at
    == 24h - 750ms
  expect parse("0:00:00.0000014")?.at == 1us
}

test "a real date may come first" {
  date = each("2024-10-12", "12-Oct-2024", "12-OCT-2024", "12-oct-2024")
  expect parse("{date}{each(" ", "T")}7:00:00.5{each("", "Z")}")
    == Stamp { kind: :dated_clock, at: 1_728_716_400.5s }
}

test "nothing else is a clock time" {
  times: List<Text> = [
    "", "7:00", "7:00:", "7:0:00", "7:00:0", "7:00:000", ":00:00", "007:00:00", "24:00:00",
    "7:60:00", "7:00:60", "-7:00:00", "+7:00:00", "7:00:00:00", "7:00:00.", "7:00:00.5e1",
    "7:00:00.5.5", "7:00:00z", "7:00:00ZZ", "7:00:00 Z", "7:00:00 AM", "7:00:00+01:00", "7:00:0é",
  ]
  for text in times {
    expect parse(text) is none and parse("2024-01-12 {text}") is none
  }

  dates: List<Text> = [
    "", "2023-02-29", "29-Feb-2100", "31-Apr-2024", "00-Jan-2024", "2024-13-01", "2024-1-12",
    "12-01-2024", "01/12/2024", "2-Jan-2024", "12-Jan-24", "12-Okt-2024", "12-January-2024",
    "2024-01-12 ",
  ]
  for date in dates {
    expect parse("{date} 07:00:00") is none and parse("{date}T07:00:00") is none
  }
}

const months: List<Text> = [
  "Jan", "Feb", "Mar", "Apr", "May", "Jun", "Jul", "Aug", "Sep", "Oct", "Nov", "Dec",
]

type Micros = Int where 0 <= it < 253_402_300_800_000_000  // From 1970 to the end of 9999.

test "any moment reads back from each way to write it" (micros: Micros) {
  at = micros * 1us
  written = time.format(Moment.epoch() + at)
  date = time.date(Moment.epoch() + at)
  named = "{date.day.zero_pad(2)}-{months[date.month - 1]}-{date.year} {written[11..]}"
  expect parse(written) == Stamp { kind: :dated_clock, at }
  expect parse(named) == parse(written) and parse(named.upper_ascii()) == parse(written)
  expect parse(written[11..]) == Stamp { kind: :clock, at: at - at.round_down(24h) }
}

test "no text crashes the reader of clock times" (junk: Text, place: u8) {
  text = each("2024-01-12T07:00:00.5Z", "12-Jan-2024 7:00:00")
  at = Int(place) % text.size
  _ = parse("{text[..at]}{junk}{text[at + 1..]}")
}
