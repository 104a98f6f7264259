# Thermostat warm-up diagnoser

Heater lukewarm in winter? Log the coolant temperature from a cold start, for about 25 minutes. This
tool fits the warm-up to a lumped thermal model, `dT/dt = heating - cooling × (T - ambient)`, and
says whether the thermostat looks stuck open, or the engine is overheating.

**Log while driving.** A sound engine that's left idling in the cold, or is switched off while the
log goes on, can level off low and be flagged. If your phone logs on after you park, say when with
`until=`.

**Start the log and the engine together.** Time counts from the first sample, so a wait before the
engine starts can make a sound one look slow, or even stuck open.

    stet build -o tmp/warmup
    tmp/warmup examples

The argument is your folder of logs, or the current folder if you leave it out. The logs in
examples/ are simulated.

    warmup> cold
    2024-01-12_commute_cold.csv
      Samples   101 over 25:00
      Ambient   -8.0 °C, from the log
      Model     heating 13.4 °C/min, time constant 4.6 min, RMS error 0.4 °C
      Plateau   53.9 °C
      Expected  82.0 °C within 14:57
      Verdict   STUCK OPEN: stayed below 82.0 °C past the expected time
    Also matched: 2024-04-03_commute_mild.csv

| Type | To |
|-|-|
| `cold`, or `fit cold` | diagnose the log whose name best matches these letters |
| `cold ambient=5 opening=88` | do the same with other settings, just this once |
| `set opening=88 gap=60 samples=10` | change the thermostat's rating (82 °C), the longest gap (30 s) or the fewest samples (20) for this session |
| `cold until=12:30` | say when you parked, in minutes and seconds from the first sample. `until=end` is the default |
| Up, `!!` or `!1` | recall a command. `!! mild` reruns it on another log, and `!! ambient=15` with another setting |
| `compare` | see this session's fits side by side |
| `list`, `list commute`, `history`, `help`, `quit` | do what they say |

Commands can be piped in too, or pasted, one to a line.

If a name with an é isn't found, type a plain e. That finds an é that's stored as two characters, an
e and an accent, as a Mac may store it.

### Saying when you parked
`until=` takes the time since the first sample, from `0:00` to `9999:59`, or `end`. It works after a
fragment, with `set` and in a recall. Later samples are left out, and the warm-up is judged on those
that are kept, as if the log ended at the last of them. One at exactly that time is kept. If any is
left out, the report gives both counts, and the last kept sample's time:

      Samples   26 of 61 over 12:30, with 1 glitch repaired

The whole file is still read, repaired, and checked for gaps and fast changes. It still gives the
ambient's column, the count of glitches and the caution about a cut row.

**It doesn't hide overheating.** If the log gets a verdict, a reading above 115.0 °C makes that
OVERHEATING, even if it comes after you parked.

## Logs
A log is a .csv file with a heading row. It may have a column for each quantity:

    time_s,coolant_c,ambient_c
    0,-5,-8
    30,1,-8

A time that's a number is in seconds, unless its heading says `ms` or `min`. Without an ambient
column, the first coolant reading stands for the ambient.

Where a capital A to Z follows a small a to z, a word has parts: `coolantTempF` has coolant, Temp and
F. Parts find a quantity's column only if whole words find none, so a `runTime` column is ignored
beside `time_s`. A heading with `pressure`, `humidity` or `level` as a word or a part, in any
capitals, is never the coolant or the ambient.

A temperature column is in Fahrenheit if its own heading has the sign `℉` or `°F`, the word `F` or
`Fahrenheit`, or a word that ends in `degF`, `degreeF`, `degreesF` or `tempF`, in any mix of
capitals. So `coolant_waterTempF` counts, but `coolant_ref`, `coolant_réf` and `coolant_F150` don't.
Any other column is in Celsius, and so is every report.

A part counts as a word for a column's unit. So `elapsedMs` is in milliseconds, and `coolantF` and
`degreesFahrenheit` are in Fahrenheit, but `TempFühler` and `coolantF150` aren't.

### One value a row
A log with no coolant column may have columns headed just `PID` and `VALUE`, in any capitals:

    SECONDS;PID;VALUE;UNITS
    0.5;Engine coolant temperature;-5;℃
    0.7;Engine RPM;1900;rpm
    0.8;Ambient air temperature;17.6;°F

The coolant and the ambient are found among the PIDs just as among headings, and other PIDs' rows
are ignored. A row is in Fahrenheit if its PID, or its cell under `UNITS`, says so as a heading
would.

### Clock times
    GPS Time,Device Time,Coolant
    Fri Jan 12 07:00:00 GMT 2024,12-Jan-2024 07:00:00.250,-5
    Fri Jan 12 07:00:30 GMT 2024,12-Jan-2024 07:00:30.250,1

A time may be `7:00:00` or `07:00:00` on the 24-hour clock, with any fraction and an optional `Z`. A
date may come first, as `2024-01-12` or `12-Jan-2024`, and then a space or `T`. Without a date, a
time more than 12 hours before the previous sample's has passed midnight. A log keeps to one kind of
time: numbers, clock times, or dates with clock times. Of several time columns, the leftmost with a
clock time in the first sample's row is used.

**Limits:** no AM or PM, no dates with slashes, and no zone offsets. There's no allowance for
daylight saving, so a change of the clocks is a gap or a step back. A date's day has two digits, and
a month's name has three letters, so `2-Jan-2024`, `12-Sept-2024` and `12-January-2024` aren't read.

### Clutter
    # StartTime = 01/12/2024 07:00:00 AM
    Time (sec),Coolant,Speed,Speed
    0,-,0,0
    4,-5,40,41
    Time (sec),Coolant,Speed,Speed
    34,1,40,41
    64,7

- Lines that begin with `#` before the heading row are skipped. But a first line with a time column
  and a separate coolant column is the heading row, as `# time,coolant` is. So is a comment that
  happens to read that way, such as `# Start time, coolant in °F`, and you'd have to delete that
  one.
- A row that repeats the heading row is skipped, and columns that aren't used may share a heading.
- A cell of just `-` is blank.
- A last line with no line end is left out, with a caution, if it has too few cells or an unclosed
  quote. A cut inside its last cell can't be seen, unless that's quoted.

**Limit:** a first line of `# time,PID,VALUE` is a comment, since it has no coolant column. That log
gets no verdict until you delete the `#`.

## Verdicts
| Verdict | The coolant |
|-|-|
| STUCK OPEN | never reached the opening temperature, levels off below it, and was logged past the expected time |
| healthy | reached it by the expected time, and never fell more than 10 °C below it |
| slow | reached it late, or was still climbing toward it after the expected time |
| unsteady | reached it, and then fell more than 10 °C below it |
| OVERHEATING | went above 115.0 °C, once stray readings are repaired. This takes the place of healthy, slow and unsteady, whatever the opening temperature |

**The three-minute rule.** The coolant is still climbing only if its highest reading, after repair,
first comes at most 180 seconds before the last sample. If it came earlier, a log that would have
been called still climbing is STUCK OPEN, and its plateau is the median reading from that one on,
that one included. The rule has its limits: a fall in the last three minutes can go unnoticed, and
noise or rounding to whole degrees can hide a very slow climb.

**A late climb.** A log that would have been STUCK OPEN is still climbing, with its plateau not in
sight, if its highest reading first comes in those last 180 seconds and is more than 5.0 °C above the
model's plateau. That can happen when a long idle is followed by a short drive. The rule has a limit
too: a stuck engine that's warming in a queue as its log ends may be called slow. **If it's still
climbing, log for longer.**

**Impossible readings.** One or two strays in a row can be repaired. After that, a log gets no
verdict if any two samples, neighbors or not, differ by more than 20 °C plus 1 °C for each second
between them. That points to a faulty dongle, or to a time that isn't in the unit it's read in.
Smaller runs of strays are still believed: with a sample every 30 seconds, three in a row can be up
to 50 °C off.

A log that fits no row of the table gets no verdict, and a reason. So does one that can't be read,
has too few samples or a long gap, changes too fast, or isn't of a cold start, however hot it gets.
The expected time is that of a slow but healthy engine, and not of your make of car, so treat a
verdict as a reason to look.

## What's proved, and what's tested
**Reading a log.** Finding the columns and picking the numbers out of the CSV are only tested. So is
that a pressure, humidity or level is never taken for a temperature, and that every spelling of
Fahrenheit, layout and kind of time gives the same report. The step from one clock time to the next
is proved to be right across midnight, if it's under 12 hours, and a step back is taken for midnight
only if it's over 12 hours and has no date. Reading clock times and adding up those steps are only
tested.

From the samples' times and readings on, it's proved that:
- The repair never adds, drops or moves a sample. It replaces a reading exactly when it's too far
  from the median of the five nearest, and counts those. Which of several equal readings it
  measures the time from is only tested.
- A log that moves by at most 0.5 °C a second isn't altered.
- The ambient is your setting, or else the median of the log's column, or else the first reading.

**The verdict.** Proved, for the readings after repair. Gaps, fast changes and readings above
115.0 °C are looked for in the whole log. Otherwise "the log" is the samples that `until=` keeps.
- A sample is kept unless it's later than `until=`, and only kept samples are fitted by the model. A
  later one can still count toward the ambient, or toward the repair of a kept stray.
- An `until=` that leaves nothing out changes no verdict, figure or reason. That the report's text
  is the same too is only tested, and so is the Samples line.
- A log with too few samples, or else with a gap over the limit, gets no verdict and that reason.
  The gap that it names is the first such, between two neighboring samples. Each other reason is
  given exactly when it's the first to apply, and a log with none gets a verdict.
- A log that changes too fast never gets a verdict. If that's the reason given, its time is that of
  the first sample that's too far from an earlier one.
- A verdict is STUCK OPEN exactly when the plateau and every reading are below the opening
  temperature, the log goes past the expected time, and it isn't OVERHEATING. It's never STUCK OPEN
  if the highest reading first came in the last 180 seconds, and is more than 5.0 °C above the
  plateau.
- If a log gets a verdict, it's OVERHEATING exactly when a reading is above 115.0 °C. That verdict
  has the time of the first such reading, and the highest kept reading, or the highest of all if no
  kept one is that hot.
- Otherwise it's healthy, slow or unsteady as the table above says, with the time of the first
  reading at the opening temperature. "Still climbing" means that no plateau was found below it,
  and that the highest reading first came in the last 180 seconds.
- The plateau is where the model that's fitted to this log levels off, provided that the log covers
  a time constant. If the coolant reached the opening temperature, it's the median reading from
  there on. If it didn't, the model has no plateau below it, and the highest reading first came over
  180 seconds before the end, it's the median from that reading on, and the verdict is STUCK OPEN.
  After a late climb there's no plateau, and the verdict is still climbing. Both give way to
  OVERHEATING after `until=`.
- For the same opening temperature, a colder ambient never gives a shorter expected time.

That the fitted model is a good one is only tested, and so is the expected time's formula. The fit is
compared with plain regression, and tried on simulated engines with noise, stray readings and late
starts. No real log has been tried.

**Choosing a log.** Proved: the logs that match a fragment are exactly those whose names have its
letters in order, apart from case and spaces, and a name that's exactly the fragment comes first. The
fragment is the line's words with single spaces between them, without any command or settings, so it
can't be exactly a name that has `=` or a double space. The log that's diagnosed and those on the
"Also matched" line all match. Case is as Unicode's tables have it. The rest of the ranking, and
which files count as logs, are only tested.

**Commands.** Proved:
- A report is made from the file that it names, with the session's settings and then those on its
  line. The last value that you type for a setting is the one that's used, and only a `set` with no
  mistake in it changes the session's.
- `!!` and `!N` rerun that line. A fit keeps its settings, with any new ones after them, and keeps
  its fragment unless you give another.
- The table for `compare` has a row for each fit, in order, with the name, figures and verdict that
  it had then.
- A report's cells have that diagnosis's ambient, plateau and expected time, and the word that the
  table above gives its verdict.

Only tested: that every valid setting is accepted, that a badly written `until=` is refused, that
every answer gets printed, that those rows and cells are the ones that are laid out as text, the
rest of the wording, the cautions, how times are written, what `list` and `history` print, opening a
file by its name, the exit codes, line editing and pasting. Whole sessions, piped and pasted, are
compared with a plain model.

**Your files.** The compiler checks that the program only reads files and starts no other program.
It's also enforced at run time that it can't write files or use the network.
