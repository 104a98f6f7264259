import random
import ./engines { Engine, Parked, Rise }
import ./reader/apps { App, Poll, plain_csv }
import ./reader/log_file { parse }
import ./report { report_on }

type Repeats = Int where 0 <= it <= 3

test "readings at a repeated time change no report, unless those at the end outlast the gap limit" (
  rise: Rise,
  most_repeats: Repeats,
  after_stop: List<Reading?>,
  parked: Parked?,
  app: App,
) {
  var sampled = List<Poll>(), polls = List<Poll>(), rng = random.new(app.seed)
  for sample in Engine { ambient: 0, rise, time_constant: 300 }.drive(25m).samples {
    if polls.last()?.ms is some(ms) {
      for _ in 0..rng.between(0, most_repeats) {
        polls.push(Poll { ms, coolant: if rng.chance(0.8) { 130 } else { none }, ambient: none })
      }
    }

    poll = Poll { ms: sample.at.ms(), coolant: sample.coolant, ambient: none }
    sampled.push(poll)
    polls.push(poll)
  }

  before = polls.count(poll => poll.coolant is not none) - 1
  after = after_stop.count(coolant => coolant is not none)
  polls.extend(after_stop.map(coolant => Poll { ms: 1_500_000, coolant, ambient: none }))
  text = App { ..app, cut: none }.export(polls)

  // This is how long the last readings would take at the log's pace, rounded up.
  lasting = (after * 25m.micros()).ceil_div(before) * 1us
  for max_gap in [lasting - 1us, lasting, 5s - 1us, 5s, 30s].filter(gap => gap > 0s) {
    settings = Settings { max_gap, min_samples: 2, until: parked.map(count => count * 5s) }
    expect report_on(parse(text), settings)
      == if 5s <= max_gap < lasting {
        "  No verdict  the clock stops at 25:00, and {after} more readings follow\n"
      } else {
        report_on(parse(plain_csv(sampled)), settings)
      }
  }
}
