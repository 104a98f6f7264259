import random
import ./coolant_log { CoolantLog }
import ./engines { Engine, Weather }
import ./parking
import ./reader/apps { App, Poll, plain_csv }
import ./reader/log_file { parse }
import ./units { Reading }

type Rise = Int where 40 <= it <= 160

test "a drive gets the same report in every layout and kind of time, with any clutter" (
  ambient: Weather,
  rise: Rise,
  app: App,
) {
  var polls = List<Poll>(), rng = random.new(app.seed)
  for sample in Engine { ambient, rise, time_constant: 300 }.drive(25m).samples {
    ms = sample.at.ms() + rng.below(1000)
    polls.push(Poll { ms, coolant: sample.coolant, ambient: none })
    if rng.chance(0.1) {
      polls.push(Poll { ms, coolant: none, ambient: sample.coolant.clamp(-9, 9) })
    }
  }

  (plain, found) = examine(plain_csv(polls), Settings {})
  expect found is not none
  caution = if app.cut is none {
    ""
  } else {
    "  Caution   the last row is cut short, so it was left out\n"
  }

  expect examine(app.export(polls), Settings {}).0 == plain + caution
}

type Parked = Int where 1 <= it <= 299

test "a sample at exactly until is kept, in every layout and kind of time" (
  parked: Parked,
  app: App,
) {
  polls = Engine { ambient: 0, rise: 70, time_constant: 300 }.drive(25m).samples
    .map(sample => Poll { ms: sample.at.ms(), coolant: sample.coolant, ambient: none })
  log = log_file.parse(app.export(polls))
  expect parking.kept_samples(log, Settings { until: parked * 5s }).size == parked + 1
}

type StepMs = Int where 0 <= it < 43_200_000  // A clock with no date can't show every longer step.
data Step { ms: StepMs, coolant: Reading?, ambient: Reading? }

test "any readings make the same log in every layout and kind of time, with any clutter" (
  first: Reading,
  steps: List<Step>,
  app: App,
) {
  var polls: List<Poll> = [Poll { ms: 0, coolant: first, ambient: none }], sampled = 0
  for step in steps {
    ms = sampled + step.ms
    if step.coolant is not none { sampled = ms }
    polls.push(Poll { ms, coolant: step.coolant, ambient: step.ambient })
  }

  expect log_file.parse(app.export(polls))
    == CoolantLog { ..parse(plain_csv(polls)), is_cut_short: app.cut is not none }
}

type Repeats = Int where 0 <= it <= 3

test "readings at a repeated time change no report, unless those at the end outlast the gap limit" (
  rise: Rise,
  most_repeats: Repeats,
  after_stop: List<Reading?>,
  parked: Parked?,
  app: App,
) {
  var sampled = List<Poll>(), polls = List<Poll>(), rng = random.new(app.seed)
  for sample in Engine { ambient: 0, rise, time_constant: 300 }.drive(25m).samples {
    if polls.last()?.ms is some(ms) {
      for _ in 0..rng.between(0, most_repeats) {
        polls.push(Poll { ms, coolant: if rng.chance(0.8) { 130 } else { none }, ambient: none })
      }
    }

    poll = Poll { ms: sample.at.ms(), coolant: sample.coolant, ambient: none }
    sampled.push(poll)
    polls.push(poll)
  }

  before = polls.count(poll => poll.coolant is not none) - 1
  after = after_stop.count(coolant => coolant is not none)
  polls.extend(after_stop.map(coolant => Poll { ms: 1_500_000, coolant, ambient: none }))
  text = App { ..app, cut: none }.export(polls)

  // This is how long the last readings would take at the log's pace, rounded up.
  lasting = (after * 25m.micros()).ceil_div(before) * 1us
  for max_gap in [lasting - 1us, lasting, 5s - 1us, 5s, 30s].filter(gap => gap > 0s) {
    settings = Settings { max_gap, min_samples: 2, until: parked.map(count => count * 5s) }
    expect examine(text, settings).0
      == if 5s <= max_gap < lasting {
        "  No verdict  the clock stops at 25:00, and {after} more readings follow\n"
      } else {
        examine(plain_csv(sampled), settings).0
      }
  }
}

test "the ambient is the median of the readings in rows before the first left-out sample's" (
  airs: List<Weather?>,
  parked: u8,
  app: App,
) {
  // A row is a sample, repeats a time, or has no coolant. The readings are in the last rows.
  var polls = List<Poll>(), rng = random.new(app.seed)
  for i in 0..30 {
    polls.push(Poll { ms: 5000 * i, coolant: Reading(3 * i), ambient: none })
  }

  var ms = polls[29].ms
  for air in airs {
    coolant: Reading? = if rng.chance(0.7) { 88 } else { none }
    if coolant is not none and rng.chance(0.7) { ms += 5000 }
    polls.push(Poll { ms, coolant, ambient: air.map(degrees => Reading(degrees)) })
  }

  // The longest limit keeps any repeats at the end from being a stopped clock.
  until = polls[29 + Int(parked) % (airs.size + 1)].ms + each(0, 4999)
  settings = Settings { until: until * 1ms, max_gap: 24h }
  first_left_out = polls.find_where(poll => poll.ms > until) else polls.size
  counted = polls[..first_left_out].filter_map(poll => poll.ambient).sorted()

  (text, found) = examine(App { ..app, cut: none }.export(polls), settings)
  expect found?.ambient == (counted.get((counted.size - 1) / 2) else 0)

  for edit poll in polls[first_left_out..] { poll.ambient = none }
  expect text == examine(plain_csv(polls), settings).0
}

// Returns the log, or why it can't be read.
fn outcome_of(contents: [u8]) -> (CoolantLog?, Text) {
  log = log_file.parse(contents) catch e { return (none, e.reason) }
  (log, "")
}

type FewSteps = List<Step> where it.size <= 3

test "wherever a log with CRLF is cut, it's read as the same log with LF is" (
  steps: FewSteps,
  app: App,
) {
  var polls = List<Poll>(), ms = 0
  for step in steps {
    ms += step.ms
    polls.push(Poll { ms, coolant: step.coolant, ambient: step.ambient })
  }

  text = App { ..app, has_crlf: true, has_comments: false }.export(polls)
  contents = concat([each("", "# made by a dongle app\r\n\r\n"), text])
  for size in 0..=contents.size {
    with_lf = contents[..size].replace("\r\n", "\n").replace("\r", "\n")
    expect outcome_of(contents[..size]) == outcome_of(with_lf)
  }
}
