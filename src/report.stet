// Puts a diagnosis, or the reason for none, into words.
import unicode
import ./checks { Refusal }
import ./coolant_log { CoolantLog }
import ./diagnosis { AmbientSource, Diagnosis, Verdict }
import ./parking
import ./settings { Settings }
import ./thermal
import ./units { Celsius, minutes }

// A plateau this close to the opening temperature, or a fit this far off, gets a caution.
const close_call: Celsius = 3
const poor_fit = 3.0

table source_text(source: AmbientSource) -> Str {
  :setting       => "as you set it"
  :column        => "from the log"
  :first_reading => "assumed from the first reading"
}

table verdict_name(verdict: Verdict) -> Str {
  :healthy(_)                        => "healthy"
  :opened_late(_) or :still_climbing => "slow"
  :fell_back(_, _)                   => "unsteady"
  :stuck_open                        => "STUCK OPEN"
  :overheating(_, _)                 => "OVERHEATING"
}

// The word that README.md gives each verdict, for the claims to hold `verdict_name` to.
spec fn word_for(verdict: Verdict) -> Str {
  match verdict {
    :stuck_open => "STUCK OPEN"
    :healthy(_) => "healthy"
    :opened_late(_) | :still_climbing => "slow"
    :fell_back(_, _) => "unsteady"
    :overheating(_, _) => "OVERHEATING"
  }
}

fn verdict_text(verdict: Verdict, opening: Celsius) -> Text {
  claim result.starts_with("{word_for(verdict)}: ")

  why = match verdict {
    :healthy(opened) => "reached {opening} °C at {minutes(opened)}"
    :opened_late(opened) => "reached {opening} °C, but not until {minutes(opened)}"
    :still_climbing => "still climbing toward {opening} °C when the log ends"
    :fell_back(opened, low) => "reached {opening} °C at {minutes(opened)}, then fell to {low} °C"
    :stuck_open => "stayed below {opening} °C past the expected time"
    :overheating(passed, peak) =>
      "passed {diagnosis.hottest_normal} °C at {minutes(passed)}, and peaked at {peak} °C"
  }

  "{verdict_name(verdict)}: {why}"
}

fn refusal_text(refusal: Refusal, settings: Settings) -> Text {
  match refusal {
    :too_few_samples(count) => "too few samples ({count}, and it takes {settings.min_samples})"
    :long_gap(from, to) =>
      "a gap of {to - from} at {minutes(from)} is longer than the limit of {settings.max_gap}"
    :clock_stopped(at, readings) =>
      "the clock stops at {minutes(at)}, and {readings} more readings follow"
    :too_fast(at) =>
      "the coolant changes too fast at {minutes(at)}, so check the dongle and the time's unit"
    :warm_start(start) => "not a cold start (it begins at {start} °C)"
    :never_warmed(peak) => "the coolant only got to {peak} °C, so was the engine running?"
    :impossible_ambient(reading) => "the log's ambient of {reading} °C can't be right"
    :ended_early(end, expected) =>
      "the log ends at {minutes(end)}, and has to go past the expected {minutes(expected)}"
  }
}

fn samples_text(log: CoolantLog, settings: Settings) -> Text {
  kept = parking.kept_samples(log, settings)
  last = kept.last() else return "0"
  of_all = if kept.size < log.samples.size { " of {log.samples.size}" } else { "" }
  counted = "{kept.size}{of_all} over {minutes(last.at)}"
  if log.glitch_count == 0 { return counted }
  "{counted}, with {log.glitch_count.with_noun("glitch", "glitches")} repaired"
}

fn model_text(fit: thermal.Fit) -> Text {
  heating = "heating {(fit.heating * 60.0).to_fixed(1)} °C/min"

  // A curve that doesn't bend toward a plateau has no time constant to speak of.
  cooling = if fit.cooling > 1e-5 {
    "time constant {(1.0 / fit.cooling / 60.0).to_fixed(1)} min"
  } else {
    "no cooling seen"
  }

  "{heating}, {cooling}, RMS error {fit.rms_error.to_fixed(1)} °C"
}

fn plateau_text(plateau: Celsius?) -> Text {
  if plateau is some(level) { "{level} °C" } else { "not in sight" }
}

fn cautions(log: CoolantLog, found: Diagnosis, opening: Celsius) -> List<Text> {
  var notes = List<Text>()
  if found.verdict is :stuck_open
      and found.plateau is some(level)
      and opening - level <= close_call {
    notes.push("it's a close call, so check the thermostat's rating")
  }

  if found.fit.rms_error > poor_fit {
    notes.push("the model fits poorly, so try a steadier drive with the engine on throughout")
  }

  if log.is_cut_short { notes.push("the last row is cut short, so it was left out") }
  notes
}

fn row(label: Str, value: Str) -> List<Text> { ["  {label}", value] }

fn diagnosis_rows(log: CoolantLog, found: Diagnosis, settings: Settings) -> List<List<Text>> {
  // The report shows this diagnosis's own ambient, plateau, expected time and verdict.
  claim result.size >= 6
  claim result[1][0] == "  Ambient" and result[1][1].starts_with("{found.ambient} °C, ")
  claim result[3][0] == "  Plateau"
    and result[3][1] == if found.plateau is some(level) { "{level} °C" } else { "not in sight" }
  claim result[4][0] == "  Expected"
    and result[4][1] == "{settings.opening} °C within {minutes(found.expected)}"
  claim result[5][0] == "  Verdict"
    and result[5][1] == verdict_text(found.verdict, settings.opening)
  claim every i in 6..result.size { result[i][0] == "  Caution" }

  var rows: List<List<Text>> = [
    row("Samples", samples_text(log, settings)),
    row("Ambient", "{found.ambient} °C, {source_text(found.ambient_source)}"),
    row("Model", model_text(found.fit)),
    row("Plateau", plateau_text(found.plateau)),
    row("Expected", "{settings.opening} °C within {minutes(found.expected)}"),
    row("Verdict", verdict_text(found.verdict, settings.opening)),
  ]
  for caution in cautions(log, found, settings.opening) { rows.push(row("Caution", caution)) }
  rows
}

pub fn of_diagnosis(log: CoolantLog, found: Diagnosis, settings: Settings) -> Text {
  unicode.format_table(diagnosis_rows(log, found, settings), [])
}

pub fn of_refusal(refusal: Refusal, settings: Settings) -> Text {
  no_verdict(refusal_text(refusal, settings))
}

pub fn no_verdict(reason: Str) -> Text { unicode.format_table([row("No verdict", reason)], []) }

// One fit of the session. `found` is none if the log got no verdict.
pub data Outcome { name: Text, opening: Celsius, found: Diagnosis? }

fn comparison_row(outcome: Outcome) -> List<Text> {
  // A row has one fit's name, with that fit's own figures and the word for its verdict.
  claim result.size == 6 and result[0] == outcome.name
  claim if outcome.found is some(found) {
    result[1] == "{found.ambient} °C"
      and result[2] == "{outcome.opening} °C"
      and result[3] == plateau_text(found.plateau)
      and result[4] == minutes(found.expected)
      and result[5] == word_for(found.verdict)
  } else {
    result[5] == "no verdict"
  }

  found = outcome.found else return [outcome.name, "-", "-", "-", "-", "no verdict"]
  [
    outcome.name,
    "{found.ambient} °C",
    "{outcome.opening} °C",
    plateau_text(found.plateau),
    minutes(found.expected),
    verdict_name(found.verdict),
  ]
}

fn comparison_rows(outcomes: [Outcome]) -> List<List<Text>> {
  // Below the headings, each fit has a row, in order.
  claim result.size == outcomes.size + 1
  claim every i, outcome in outcomes { result[i + 1] == comparison_row(outcome) }

  var rows: List<List<Text>> = [["Log", "Ambient", "Opening", "Plateau", "Expected", "Verdict"]]
  for outcome in outcomes { rows.push(comparison_row(outcome)) }
  rows
}

pub fn comparison(outcomes: [Outcome]) -> Text {
  unicode.format_table(comparison_rows(outcomes), [:left, :right, :right, :right, :right])
}
