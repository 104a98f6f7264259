import random
import ./diagnosis { Diagnosis, Seconds, StuckTimeConstant, Verdict, diagnose }
import ./engines {
  Engine, Parked, Weather, column_median, log_of, quick_climb, steady_climb, with_ambient,
}
import ./reader/apps { App, Poll, plain_export }
import ./reader/log_file { parse }
import ./report { report_on }

fn verdict_until(readings: [Int], until: Duration) -> Verdict {
  diagnose(log_of(readings), Settings { until }).verdict
}

test "a sample at exactly until is kept, and a later one isn't" {
  parked = quick_climb() + [80, 71]
  expect verdict_until(parked, 310s) == :fell_back(280s, 71)
  expect verdict_until(parked, 310s - 1us) == :healthy(280s)
}

test "a sample at exactly until is kept, in every layout and kind of time" (
  parked: Parked,
  app: App,
) {
  polls = Engine { ambient: 0, rise: 70, time_constant: 300 }.drive(25m).samples
    .map(sample => Poll { ms: sample.at.ms(), coolant: sample.coolant, ambient: none })
  log = parse(app.export(polls))
  expect kept_samples(log, Settings { until: parked * 5s }).size == parked + 1
}

test "only kept samples count toward the fewest, the rise and the expected time" {
  expect verdict_until(quick_climb(), 189s) fails :too_few_samples(19)
  expect verdict_until([], 0s) fails :too_few_samples(0)
  expect verdict_until(List.filled(20, 0) + quick_climb(), 235s) fails :never_warmed(9)
  expect verdict_until(quick_climb(), 275s) fails :ended_early(270s, _)
}

test "the three minutes count back from the last kept sample" {
  held = steady_climb() + List.filled(60, 70)
  expect verdict_until(held, 23m + 9s) == :still_climbing
  expect verdict_until(held, 23m + 10s) == :stuck_open
}

test "a gap or a fast change after until still means no verdict" {
  expect verdict_until(quick_climb() + [87, 20], 290s) fails :too_fast(310s)
  samples = log_of(quick_climb()).samples + [Sample { at: 321s, coolant: 87 }]
  expect diagnose(CoolantLog { samples }, Settings { until: 290s }) fails :long_gap(290s, 321s)
  expect diagnose(CoolantLog { samples }, Settings { until: 1m }) fails :too_few_samples(7)
}

test "until never hides overheating from a log that gets a verdict" {
  boil = [90, 105, 116, 121, 110]
  expect verdict_until(quick_climb() + boil, 290s) == :overheating(320s, 121)
  expect verdict_until(quick_climb() + boil, 320s) == :overheating(320s, 116)
  expect verdict_until(quick_climb() + boil, 270s) fails :ended_early(_, _)
  expect verdict_until(quick_climb() + [100, 115], 290s) == :healthy(280s)

  // Without the boiling, these would be still climbing and stuck open.
  held = steady_climb() + List.filled(30, 70)
  expect verdict_until(held + boil, each(20m, 25m)) == :overheating(1530s, 121)
}

type AnyRise = Int where 20 <= it <= 220

test "a log is judged as if it had been trimmed by hand, unless it only overheats later" (
  ambient: Weather,
  rise: AnyRise,
  time_constant: StuckTimeConstant,
  seconds: Seconds,
  after_parking: List<Bool>,
) {
  var samples = Engine { ambient, rise, time_constant, holds_at: 88.0 }.drive(seconds * 1s).samples
  trimmed = with_ambient(CoolantLog { samples }, ambient)
  for is_rise in after_parking {
    last = samples[samples.size - 1]
    coolant = (last.coolant + if is_rise { 15 } else { -10 }).clamp(-60, 215)
    samples.push(Sample { at: last.at + 30s, coolant })
  }

  settings = Settings { until: seconds * 1s }
  by_hand = diagnose(trimmed, Settings {}) catch refusal {
    expect diagnose(with_ambient(CoolantLog { samples }, ambient), settings) fails reason
      and reason == refusal
    return
  }

  found = diagnose(with_ambient(CoolantLog { samples }, ambient), settings)
  expect Diagnosis { ..found, verdict: by_hand.verdict } == by_hand
  if samples.any(sample => sample.coolant > 115) {
    expect found.verdict is :overheating(_, _)
  } else {
    expect found.verdict == by_hand.verdict
  }
}

test "ambient is the median of its column" {
  expect column_median(parse("time,coolant,outside\n0,5,30\n1,,4\n2,6,\n3,7,3\n")) == Reading(4)
  expect column_median(parse("time,coolant,outside\n0,5,\n")) is none
}

test "the ambient is the median of the readings in rows before the first left-out sample's" (
  airs: List<Weather?>,
  parked: u8,
  app: App,
) {
  // A row is a sample, repeats a time, or has no coolant. The readings are in the last rows.
  var polls = List<Poll>(), rng = random.new(app.seed)
  for i in 0..30 {
    polls.push(Poll { ms: 5000 * i, coolant: Reading(3 * i), ambient: none })
  }

  var ms = polls[29].ms
  for air in airs {
    coolant: Reading? = if rng.chance(0.7) { 88 } else { none }
    if coolant is not none and rng.chance(0.7) { ms += 5000 }
    polls.push(Poll { ms, coolant, ambient: air.map(degrees => Reading(degrees)) })
  }

  // The longest limit keeps any repeats at the end from being a stopped clock.
  until = polls[29 + Int(parked) % (airs.size + 1)].ms + each(0, 4999)
  settings = Settings { until: until * 1ms, max_gap: 24h }
  first_left_out = polls.find_where(poll => poll.ms > until) else polls.size
  counted = polls[..first_left_out].filter_map(poll => poll.ambient).sorted()

  log = parse(App { ..app, cut: none }.export(polls))
  expect diagnose(log, settings).ambient == (counted.get((counted.size - 1) / 2) else 0)

  for edit poll in polls[first_left_out..] { poll.ambient = none }
  expect report_on(log, settings) == report_on(parse(plain_export(polls)), settings)
}
