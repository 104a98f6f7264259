import random
import ./diagnosis { diagnose, verdict_of }
import ./engines { Dongle, Engine, Parked, Rise, StartTenths, log_of, stuck }
import ./reader/apps { App, Poll, plain_export }
import ./reader/log_file { parse }
import ./report { report_on }

test "the limits on samples and gaps are exact" {
  expect verdict_of(log_of([])) fails :too_few_samples(0)
  expect verdict_of(log_of(List.filled_by(19, i => 5 * i))) fails :too_few_samples(19)
  log = log_of(List.filled_by(20, i => 5 * i))
  expect diagnose(log, Settings { max_gap: 10s }).verdict is :healthy(_)
  expect diagnose(log, Settings { max_gap: 9999ms }) fails :long_gap(_, _)
}

test "a stopped clock is named after too few samples and a long gap, and before a fast change" {
  log = CoolantLog { ..log_of(List.filled(19, 0) + [90]), repeats_after_last: 4 }
  expect diagnose(log, Settings { until: 1m }) fails :too_few_samples(7)
  expect diagnose(log, Settings { max_gap: 9s }) fails :long_gap(0s, 10s)
  expect diagnose(log, Settings { max_gap: 39s }) fails :clock_stopped(190s, 4)
  expect diagnose(log, Settings { max_gap: 40s }) fails :too_fast(190s)
}

test "a stop is measured exactly, even at the longest times that a log can have" {
  log = parse("time,coolant\n-5e11,5\n" + "5e11,90\n".repeat(101))
  settings = Settings { min_samples: 2, max_gap: log.samples[1].at }
  expect diagnose(CoolantLog { ..log, repeats_before_last: 98 }, settings) fails :clock_stopped(
    _, _,
  )
  expect diagnose(CoolantLog { ..log, repeats_before_last: 99 }, settings).verdict
    is :opened_late(_)
}

type Repeats = Int where 0 <= it <= 3

test "readings at a repeated time change no report, unless those at the end outlast the gap limit" (
  rise: Rise,
  most_repeats: Repeats,
  after_stop: List<Reading?>,
  parked: Parked?,
  app: App,
) {
  var sampled = List<Poll>(), polls = List<Poll>(), rng = random.new(app.seed)
  for sample in Engine { ambient: 0, rise, time_constant: 300 }.drive(25m).samples {
    if polls.last()?.ms is some(ms) {
      for _ in 0..rng.between(0, most_repeats) {
        polls.push(Poll { ms, coolant: if rng.chance(0.8) { 130 } else { none }, ambient: none })
      }
    }

    poll = Poll { ms: sample.at.ms(), coolant: sample.coolant, ambient: none }
    sampled.push(poll)
    polls.push(poll)
  }

  before = polls.count(poll => poll.coolant is not none) - 1
  after = after_stop.count(coolant => coolant is not none)
  polls.extend(after_stop.map(coolant => Poll { ms: 1_500_000, coolant, ambient: none }))
  text = App { ..app, cut: none }.export(polls)

  // This is how long the last readings would take at the log's pace, rounded up.
  lasting = (after * 25m.micros()).ceil_div(before) * 1us
  for max_gap in [lasting - 1us, lasting, 5s - 1us, 5s, 30s].filter(gap => gap > 0s) {
    settings = Settings { max_gap, min_samples: 2, until: parked.map(count => count * 5s) }
    expect report_on(parse(text), settings)
      == if 5s <= max_gap < lasting {
        "  No verdict  the clock stops at 25:00, and {after} more readings follow\n"
      } else {
        report_on(parse(plain_export(sampled)), settings)
      }
  }
}

test "too few samples are named before a change that's too fast" {
  expect verdict_of(log_of([0, 0, 90])) fails :too_few_samples(3)
}

test "the limit on a change is exact, whatever time the dongle counts from" (start: StartTenths) {
  // This moves 1.1 °C a second, so it's 20 °C over the pace after 200 seconds.
  (first, step) = each((-50, 11), (200, -11))
  var text = "time,coolant\n"
  for i in 0..=201 {
    tenths = start + 10 * i
    text.add("{tenths / 10}.{tenths % 10},{F64(10 * first + step * i) / 10.0}\n")
  }

  expect verdict_of(parse(text)) fails :too_fast(201s)
}

test "a stray that's too small to repair can still be too fast" {
  engine = Engine { ambient: -30, rise: 400, time_constant: 500, holds_at: 88.0 }
  log = Dongle { noise: 2, strays: 30, has_ambient: true, seed: 6 }.record(engine.drive(150s))
  expect log.samples[2].coolant == -40 and log.samples[3].coolant == -12
  expect verdict_of(log) fails :too_fast(15s)
}

test "a log that isn't of a warm-up gets no verdict" {
  expect verdict_of(log_of(List.filled(200, 60))) fails :warm_start(_)
  expect verdict_of(log_of(List.filled(200, 4))) fails :never_warmed(_)
}

test "a log has to go past the expected time, which depends on the ambient" {
  log = stuck.drive(12m)
  expect verdict_of(log) fails :ended_early(_, _)
  expect diagnose(log, Settings { ambient: 15 }).verdict == :stuck_open

  at_20 = Engine { ..stuck, ambient: 20, rise: 40 }.drive(555s).samples
  ending_at_expected = at_20 + [Sample { at: 557s, coolant: 54 }]
  expect verdict_of(CoolantLog { samples: ending_at_expected }) fails :ended_early(_, _)
}
