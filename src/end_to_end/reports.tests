// The answers that the end-to-end tests expect. Nothing here comes from the code that prints them.

// What each line of a report should say.
pub data Report {
  samples: Text,
  ambient: Text,
  model: Text,
  plateau: Text,
  expected: Text,
  verdict: Text,
  cautions: List<Text> = [],
}

// The report as it's printed for the log of this name.
pub fn Report.on(self, name: Str) -> Text {
  """
    {name}.csv
      Samples   {@samples}
      Ambient   {@ambient}
      Model     {@model}
      Plateau   {@plateau}
      Expected  {@expected}
      Verdict   {@verdict}
    {@cautions.map(caution => "  Caution   {caution}\n").join("")}
    """
}

pub fn no_verdict(name: Str, reason: Str) -> Text { "{name}.csv\n  No verdict  {reason}\n" }

pub const stuck_open = "STUCK OPEN: stayed below 82.0 °C past the expected time"
pub const still_climbing = "slow: still climbing toward 82.0 °C when the log ends"

pub const close_call = "it's a close call, so check the thermostat's rating"
pub const poor_fit = "the model fits poorly, so try a steadier drive with the engine on throughout"
pub const cut_short = "the last row is cut short, so it was left out"
