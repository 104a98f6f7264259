import random
import ./diagnosis { diagnose }
import ./engines { Engine, Parked, Weather, column_median }
import ./reader/apps { App, Poll, plain_csv }
import ./reader/log_file { parse }
import ./report { report_on }

test "a sample at exactly until is kept, in every layout and kind of time" (
  parked: Parked,
  app: App,
) {
  polls = Engine { ambient: 0, rise: 70, time_constant: 300 }.drive(25m).samples
    .map(sample => Poll { ms: sample.at.ms(), coolant: sample.coolant, ambient: none })
  log = parse(app.export(polls))
  expect kept_samples(log, Settings { until: parked * 5s }).size == parked + 1
}

test "ambient is the median of its column" {
  expect column_median(parse("time,coolant,outside\n0,5,30\n1,,4\n2,6,\n3,7,3\n")) == Reading(4)
  expect column_median(parse("time,coolant,outside\n0,5,\n")) is none
}

test "the ambient is the median of the readings in rows before the first left-out sample's" (
  airs: List<Weather?>,
  parked: u8,
  app: App,
) {
  // A row is a sample, repeats a time, or has no coolant. The readings are in the last rows.
  var polls = List<Poll>(), rng = random.new(app.seed)
  for i in 0..30 {
    polls.push(Poll { ms: 5000 * i, coolant: Reading(3 * i), ambient: none })
  }

  var ms = polls[29].ms
  for air in airs {
    coolant: Reading? = if rng.chance(0.7) { 88 } else { none }
    if coolant is not none and rng.chance(0.7) { ms += 5000 }
    polls.push(Poll { ms, coolant, ambient: air.map(degrees => Reading(degrees)) })
  }

  // The longest limit keeps any repeats at the end from being a stopped clock.
  until = polls[29 + Int(parked) % (airs.size + 1)].ms + each(0, 4999)
  settings = Settings { until: until * 1ms, max_gap: 24h }
  first_left_out = polls.find_where(poll => poll.ms > until) else polls.size
  counted = polls[..first_left_out].filter_map(poll => poll.ambient).sorted()

  log = parse(App { ..app, cut: none }.export(polls))
  expect diagnose(log, settings).ambient == (counted.get((counted.size - 1) / 2) else 0)

  for edit poll in polls[first_left_out..] { poll.ambient = none }
  expect report_on(log, settings) == report_on(parse(plain_csv(polls)), settings)
}
