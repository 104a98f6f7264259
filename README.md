# Thermostat warm-up diagnoser

If your car's heater stays lukewarm in winter, its thermostat may be stuck open. This program reads a
log of the coolant temperature from a cold start, fits a simple model of heating and cooling to it,
and tells you whether the thermostat looks stuck open or the engine is overheating.

## Diagnosing a log
Start your dongle's log and the cold engine together, and drive for about 25 minutes. Save the log as
a .csv file in a folder. Then give the program that folder, or none for the current one, and type part
of the log's name. You can try it on the simulated logs in examples/:

    stet build -o tmp/warmup
    tmp/warmup examples

Type `cold` at the prompt, and `quit` when you're done.

    warmup> cold
    2024-01-12_commute_cold.csv
      Samples   101 over 25:00
      Ambient   -8.0 °C, from the log
      Model     heating 13.4 °C/min, time constant 4.6 min, RMS error 0.4 °C
      Plateau   53.9 °C
      Expected  82.0 °C within 14:57
      Verdict   STUCK OPEN: stayed below 82.0 °C past the expected time
    Also matched: 2024-04-03_commute_mild.csv

The *ambient* is the air's temperature, and the *plateau* is where the coolant levels off. On this
morning, even a slow but healthy engine would reach the thermostat's opening temperature, 82 °C,
within the *expected time* of 14:57. This one levels off at 53.9 °C.

## Verdicts
| Verdict | What the coolant did |
|-|-|
| STUCK OPEN | It never reached the opening temperature, levels off below it, and was logged past the expected time. |
| healthy | It reached that temperature by the expected time, and never fell more than 10 °C below it. |
| slow | It reached it late, or was still climbing after the expected time. If it's still climbing, log for longer. |
| unsteady | It reached it, and then fell more than 10 °C below it. |
| OVERHEATING | It went above 115.0 °C. This takes the place of any other verdict. |

The coolant is still climbing only if its highest reading first came in the last three minutes. If
that late reading is more than 5.0 °C above the model's plateau, the verdict is never STUCK OPEN.

One or two stray readings in a row are repaired first. A log that can't be read gets no verdict, and
you're told why. Nor does a log to which any of these applies, and you're told the first that does:
1. It has too few samples.
2. It has a gap that's longer than the limit.
3. Its clock stops, and the readings go on for longer than that limit.
4. Two samples differ by more than 20 °C, plus 1 °C for each second between them.
5. It starts above 50 °C.
6. It rises by less than 10 °C.
7. Its ambient is above 60 °C.
8. It ends by the expected time, without having reached the opening temperature.

## Commands
You can type commands, paste them or pipe them in, one to a line.

| Type | To |
|-|-|
| `cold`, or `fit cold` | diagnose the log whose name best matches these letters |
| `cold ambient=5 opening=88` | do the same with other settings, just this once |
| `set opening=88 gap=60 samples=10` | change this session's opening temperature (82 °C at first), longest gap (30 s) or fewest samples (20) |
| Up, `!!` or `!1` | recall a command. `!! mild` reruns it on another log, and `!! ambient=15` with another setting |
| `compare` | see this session's fits side by side |
| `list`, `list commute`, `history`, `help`, `quit` | do what they say |

If your phone logged on after you parked, say when you did, as in `cold until=12:30`. That's minutes
and seconds from the first sample, and `until=end` undoes it. Later samples and the garage's air are
left out of the warm-up. The whole log is still checked for damage, for reasons 2 to 4, and for
overheating.

## Logs
A log has a heading row, and columns for the time, the coolant and perhaps the ambient:

    time_s,coolant_c,ambient_c
    0,-5,-8
    30,1,-8

It may instead have one value a row, under `PID` and `VALUE`:

    SECONDS;PID;VALUE;UNITS
    0.5;Engine coolant temperature;-5;℃
    0.8;Ambient air temperature;17.6;°F

- A time is in seconds, unless its heading says `ms` or `min`. It may also be a clock time, such as
  `07:00:00` or `2024-01-12 07:00:00`.
- A temperature is in Celsius, unless its own heading, PID or unit cell says Fahrenheit, as `°F`,
  `coolantTempF` and `Coolant F` do. Reports are always in Celsius.
- The ambient is your `ambient=`, or else the median of the log's ambient readings, or else the first
  coolant reading.
- A log is read by the first separator that can read it, of tabs, semicolons, bars and commas.
- Opening comments, repeated heading rows and other columns are skipped. A last row that's cut short
  is left out, with a caution.

[NOTES.md](NOTES.md) has the exact rules.

## Limits
The expected time isn't that of your make of car, and no real log has been tried, so treat a verdict
as a reason to look.

**How you drive can give a wrong verdict.**
- A sound engine can be STUCK OPEN if it idles in the cold, or is switched off while the log goes on.
  So can one that's a minute from opening, if it idled for long and has only just been driven.
- Time counts from the first sample. A wait before the engine starts can make a sound one look slow or
  stuck open, and a dongle that's slow to connect can make a slow one healthy.
- A stuck engine that's warming in a queue as its log ends may be called slow. A fall in the last
  three minutes can go unnoticed, and noise or rounding can hide a very slow climb.
- Heat that soaks in after you park counts as OVERHEATING, even with `until=`.

**No verdict doesn't mean that all is well.** You aren't told of overheating in such a log. An early
`until=` can take a verdict away, and the reason doesn't mention it, though it may be left over from a
`set`.

**Bad readings can be believed,** usually with no caution.
- If the app repeats its last value after the dongle drops out, a sound engine can be STUCK OPEN.
- One small stray can decide the verdict, such as a 95 in an engine that's stuck at 76 °C, or a last
  reading of 120 in one that holds 88 °C. At a sample every 30 seconds, three strays in a row can be
  up to 50 °C off.
- If the clock stops for less than the gap limit, the readings in that time go unnoticed. So does a
  cut inside a log's last cell, unless that's quoted.
- An unlikely ambient is believed, such as a missing sensor's -40. With no ambient column, so is a
  stray first reading, or a second trip's start at 45 °C. Check the Ambient line, and use `ambient=`.

**A log can be misread,** and a report doesn't name the columns that it used.
- Another quantity can pass for a temperature. `Coolant pump (%)` beats `coolantTemp`, and
  `Ambient baro (inHg)` is taken for the ambient.
- `Coolant (Fahr)` is read as Celsius, and so is a bare `ambient` beside `coolant °F`.
  `F-150 Coolant`, with no `°C`, is read as Fahrenheit.
- The wrong separator may read a log too, and give a wrong verdict. Under `time,Speed|Load,coolant`,
  the row `30,40|55,88` is read at its bar, as 55.88 °C at 30.4 seconds. Put that heading in quotes, or
  rename it.

**A good log can be refused.**
- AM and PM, zone offsets, dates with slashes, and dates such as `2-Jan-2024` or `12-Sept-2024` aren't
  read. A change to or from daylight saving is a gap or a step back.
- A first comment such as `# Start time, coolant in °F` is taken for the heading row, so delete it.
  But `# time,PID,VALUE` is taken for a comment, so delete its `#`.
- If no separator can read a log, the reason may be for one that isn't yours.

**The prompt has limits too.** If a name with an é isn't found, type a plain e. A name with `=` or a
double space can't be typed exactly, so another log may be chosen. Piping the output to `tee` can
garble the screen, though the saved file is right.

## What's proved, and what's tested
The proofs show that the program follows its rules, and not that they suit your engine. They start
from the samples as they were read, so a misread column can still give a wrong verdict.

These are proved for every log that has been read:
- It gets no verdict exactly when one of the eight reasons applies, and is told the first.
- Otherwise its verdict follows the table, and the two rules on the last three minutes. The verdict
  holds the right times and peak.
- The ambient comes from where this page says. For the same opening temperature, a colder ambient
  never gives a shorter expected time.
- If the coolant reaches the opening temperature, the plateau is the median reading from there on.
  Otherwise it's the model's, apart from the exceptions in NOTES.md.
- In a log of five samples or more, the repair replaces just the readings that are too far from the
  median of the five nearest, and counts them. It never adds, drops or moves a sample, or alters a log
  that moves by at most 0.5 °C a second.
- Samples after `until=` are never fitted, though one can count toward the repair of an earlier stray.
  Ambient readings from the first such sample's row onward change no diagnosis, and nor does an
  `until=` that leaves nothing out.

These are proved too:
- The step from one clock time to the next is right across midnight, if it's under 12 hours. A step
  back is taken for midnight only if it's over 12 hours and has no date.
- A log matches exactly when its name has your letters in order, apart from case and spaces. Only
  matching logs are diagnosed or shown as "Also matched", and a name that's typed exactly comes first.
- A report is made from the file that it names, with the session's settings and then its line's. It
  has that diagnosis's ambient, plateau, expected time and word for the verdict.
- Only a `set` with no mistake in it changes the session's settings. A recall reruns its line with your
  changes, and the table for `compare` has each fit as it was, in order.

These are only tested:
- Reading a log is tested, including its separator, columns, units and times, which rows are samples
  or repeats, and where its ambient readings come among them. So is that each layout gives the same
  report, and that a pressure, humidity or level is never taken for a temperature.
- That the model fits well is tested against plain regression and simulated engines, though STUCK OPEN
  usually rests on it. So are the formula for the expected time, and how the repair ranks equal
  readings.
- The prompt is tested for which files it lists and opens, how it ranks other matches, and which
  commands and settings it accepts. Whole sessions, piped and pasted, are compared with a plain model.
- A report's wording, cautions and other figures are tested, as are printing, `list`, `history`, line
  editing and the exit codes.

The compiler checks that the program never changes a file or starts another program. It's also
enforced at run time that it can't write files or use the network.
