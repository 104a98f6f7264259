# Thermostat warm-up diagnoser

Heater lukewarm in winter? Log the coolant temperature from a cold start, for about 25 minutes. This
tool fits the warm-up to a lumped thermal model, `dT/dt = heating - cooling × (T - ambient)`, and
says whether the thermostat looks stuck open, or the engine is overheating.

**Log while driving.** A sound engine that's left idling in the cold, or is switched off while the
log goes on, can level off low and be flagged. If your phone logs on after you park, say when with
`until=`.

**Start the log and the engine together.** Time counts from the first sample, so a wait before the
engine starts can make a sound one look slow, or even stuck open.

    stet build -o tmp/warmup
    tmp/warmup examples

The argument is your folder of logs, or the current folder if you leave it out. The logs in
examples/ are simulated.

    warmup> cold
    2024-01-12_commute_cold.csv
      Samples   101 over 25:00
      Ambient   -8.0 °C, from the log
      Model     heating 13.4 °C/min, time constant 4.6 min, RMS error 0.4 °C
      Plateau   53.9 °C
      Expected  82.0 °C within 14:57
      Verdict   STUCK OPEN: stayed below 82.0 °C past the expected time
    Also matched: 2024-04-03_commute_mild.csv

| Type | To |
|-|-|
| `cold`, or `fit cold` | diagnose the log whose name best matches these letters |
| `cold ambient=5 opening=88` | do the same with other settings, just this once |
| `set opening=88 gap=60 samples=10` | change the thermostat's rating (82 °C), the longest gap (30 s) or the fewest samples (20) for this session |
| `cold until=12:30` | say when you parked, in minutes and seconds from the first sample. `until=end` is the default |
| Up, `!!` or `!1` | recall a command. `!! mild` reruns it on another log, and `!! ambient=15` with another setting |
| `compare` | see this session's fits side by side |
| `list`, `list commute`, `history`, `help`, `quit` | do what they say |

Commands can be piped in too, or pasted, one to a line.

If a name with an é isn't found, type a plain e. That finds an é that's stored as two characters, an
e and an accent, as a Mac may store it.

### Saying when you parked
`until=` takes the time since the first sample, from `0:00` to `9999:59`, or `end`. It works after a
fragment, with `set` and in a recall. Later samples are left out, and the warm-up is judged on those
that are kept, as if the log ended at the last of them. One at exactly that time is kept. If any is
left out, the report gives both counts, and the last kept sample's time:

      Samples   26 of 61 over 12:30, with 1 glitch repaired

The whole file is still read, repaired, and checked for gaps, a stopped clock and fast changes. It
still gives the count of glitches and the caution about a cut row.

**The garage's air doesn't count.** The ambient comes only from rows before that of the first sample
that's left out, whatever their times. If those have no ambient reading, the first coolant reading
stands for it. `ambient=` still wins, and a bad ambient cell anywhere still means no verdict.

**Overheating after you parked still counts.** If the log gets a verdict, a reading above 115.0 °C
makes that OVERHEATING, whenever it comes, even if the coolant only soaked up that heat once parked.
But an early `until=` can leave too little for a verdict, and then you aren't told of the
overheating. The reason doesn't mention `until=` either, which may be left over from a `set`.

## Logs
A log is a .csv file with a heading row. It may have a column for each quantity:

    time_s,coolant_c,ambient_c
    0,-5,-8
    30,1,-8

A time that's a number is in seconds, unless its heading says `ms` or `min`. Without an ambient
column, the first coolant reading stands for the ambient.

Where a capital A to Z follows a small a to z, a word has parts: `coolantTempF` has coolant, Temp and
F. Parts find a quantity's column only if whole words find none, so a `runTime` column is ignored
beside `time_s`. A heading with `pressure`, `humidity` or `level` as a word or a part, in any
capitals, is never the coolant or the ambient.

A temperature column is in Fahrenheit if its own heading has the sign `℉` or `°F`, the word `F` or
`Fahrenheit`, or a word that ends in `degF`, `degreeF`, `degreesF` or `tempF`, in any mix of
capitals. So `coolant_waterTempF` counts, but `coolant_ref`, `coolant_réf` and `coolant_F150` don't.
Any other column is in Celsius, and so is every report.

A part counts as a word for a column's unit. So `elapsedMs` is in milliseconds, and `coolantF` and
`degreesFahrenheit` are in Fahrenheit, but `TempFühler` and `coolantF150` aren't.

A word or part that's just `F` doesn't count in a heading that has `°C` or `℃`, so
`F-150 Coolant (°C)` is in Celsius. `°F` and the other spellings still win.

### Separators
Cells may be separated by tabs, semicolons, bars or commas. A log is read by the first of those, in
that order, with which its columns are found and no row or cell is refused. So `Time, s;Coolant, °C`
is read at its semicolon. If none can read it, the reason is that of the one that its first rows
suggest, which may not be yours.

**Limit:** the wrong separator may read a log too, and give a wrong verdict. Under
`time,Speed|Load,coolant`, the row `30,40|55,88` is read at its bar, as 55.88 °C at 30.4 seconds. Put
that heading in quotes, or rename it.

### One value a row
A log with no coolant column may have columns headed just `PID` and `VALUE`, in any capitals:

    SECONDS;PID;VALUE;UNITS
    0.5;Engine coolant temperature;-5;℃
    0.7;Engine RPM;1900;rpm
    0.8;Ambient air temperature;17.6;°F

The coolant and the ambient are found among the PIDs just as among headings, and other PIDs' rows
are ignored. A row is in Fahrenheit if its PID, or its cell under `UNITS` or `UNIT`, says so as a
heading would. But a lone `F` in the PID doesn't count if that cell has `°C` or `℃`.

### Clock times
    GPS Time,Device Time,Coolant
    Fri Jan 12 07:00:00 GMT 2024,12-Jan-2024 07:00:00.250,-5
    Fri Jan 12 07:00:30 GMT 2024,12-Jan-2024 07:00:30.250,1

A time may be `7:00:00` or `07:00:00` on the 24-hour clock, with any fraction and an optional `Z`. A
date may come first, as `2024-01-12` or `12-Jan-2024`, and then a space or `T`. Without a date, a
time more than 12 hours before the previous sample's has passed midnight. A log keeps to one kind of
time: numbers, clock times, or dates with clock times. Of several time columns, the leftmost with a
clock time in the first sample's row is used.

**Limits:** no AM or PM, no dates with slashes, and no zone offsets. There's no allowance for
daylight saving, so a change of the clocks is a gap or a step back. A date's day has two digits, and
a month's name has three letters, so `2-Jan-2024`, `12-Sept-2024` and `12-January-2024` aren't read.

### Clutter
    # StartTime = 01/12/2024 07:00:00 AM
    Time (sec),Coolant,Speed,Speed
    0,-,0,0
    4,-5,40,41
    Time (sec),Coolant,Speed,Speed
    34,1,40,41
    64,7

- Lines that begin with `#` before the heading row are skipped. But a first line with a time column
  and a separate coolant column is the heading row, as `# time,coolant` is. So is a comment that
  happens to read that way, such as `# Start time, coolant in °F`, and you'd have to delete that
  one.
- A row that repeats the heading row is skipped, and columns that aren't used may share a heading.
- A cell of just `-` is blank.
- A last line with no line end is left out, with a caution, if it has too few cells or an unclosed
  quote. A cut inside its last cell can't be seen, unless that's quoted.
- A CR that's the file's last byte counts as CRLF, so that line has its end.

**Limit:** a first line of `# time,PID,VALUE` is a comment, since it has no coolant column. That log
gets no verdict until you delete the `#`.

## Verdicts
| Verdict | The coolant |
|-|-|
| STUCK OPEN | never reached the opening temperature, levels off below it, and was logged past the expected time |
| healthy | reached it by the expected time, and never fell more than 10 °C below it |
| slow | reached it late, or was still climbing toward it after the expected time |
| unsteady | reached it, and then fell more than 10 °C below it |
| OVERHEATING | went above 115.0 °C, once stray readings are repaired. This takes the place of healthy, slow and unsteady, whatever the opening temperature |

**The three-minute rule.** The coolant is still climbing only if its highest reading, after repair,
first comes at most 180 seconds before the last sample. If it came earlier, a log that would have
been called still climbing is STUCK OPEN, and its plateau is the median reading from that one on,
that one included. The rule has its limits: a fall in the last three minutes can go unnoticed, and
noise or rounding to whole degrees can hide a very slow climb.

**A late climb.** A log that would have been STUCK OPEN is still climbing, with its plateau not in
sight, if its highest reading first comes in those last 180 seconds and is more than 5.0 °C above the
model's plateau. That can happen when a long idle is followed by a short drive. The rule has a limit
too: a stuck engine that's warming in a queue as its log ends may be called slow. **If it's still
climbing, log for longer.**

**Impossible readings.** One or two strays in a row can be repaired. After that, a log gets no
verdict if any two samples, neighbors or not, differ by more than 20 °C plus 1 °C for each second
between them. That points to a faulty dongle, or to a time that isn't in the unit it's read in.
Smaller runs of strays are still believed: with a sample every 30 seconds, three in a row can be up
to 50 °C off.

**A stopped clock.** A row that repeats a time isn't a sample. A log gets no verdict if the coolant
readings after its last sample would, at the log's pace, last longer than the gap limit. The pace is
that sample's time, divided by the number of coolant readings before it. Those that repeat a time
count, and blanks don't. **A shorter stop goes unnoticed,** and so do the readings in it.

A log that fits no row of the table gets no verdict, and a reason. So does one that can't be read,
has too few samples, a long gap or a stopped clock, changes too fast, or isn't of a cold start,
however hot it gets. The expected time is that of a slow but healthy engine, and not of your make of
car, so treat a verdict as a reason to look.

## Other limits
Each of these can give a wrong verdict, usually with no caution:
- **A frozen reading is believed.** If the app repeats its last value after the dongle drops out, a
  sound engine can be STUCK OPEN.
- **Another quantity can pass for a temperature,** and a report doesn't name the columns it used.
  `Coolant pump (%)` beats `coolantTemp`, and `Ambient baro (inHg)` is taken for the ambient.
- **An unclear unit is misread.** `Coolant (Fahr)` is in Celsius, and so is a bare `ambient` beside
  `coolant °F`. `F-150 Coolant`, with no `°C`, is in Fahrenheit.
- **Blank cells at the start aren't a gap.** A dongle that's slow to connect can make a slow engine
  healthy.
- **An unlikely ambient is believed,** such as a missing sensor's -40. With no ambient column, so is a
  stray first reading, or a second trip's start at 45 °C. Check the Ambient line, and use `ambient=`.
- **One small stray can decide the verdict,** such as a 95 in an engine that's stuck at 76 °C, or a
  last reading of 120 in one that holds 88 °C.
- **An engine that's a minute from opening can be STUCK OPEN,** if it idled for long and has only just
  been driven.

At a terminal, piping the output to `tee` can garble the reports on the screen. The saved file is
right.

## What's proved, and what's tested
The proofs show that the program follows these rules. They can't show that the rules suit your
engine, and no real log has been tried.

**Reading a log** is only tested: finding the separator and the columns, telling their units, choosing
which rows are samples, and reading their numbers and times. So is that a pressure, humidity or level
is never taken for a temperature, and that every layout, kind of time and spelling of Fahrenheit gives
the same report, apart from the exceptions above. The proofs below start from the samples as they
were read, so a misread column can still give a wrong verdict.

One part is proved, the step from one clock time to the next. It's right across midnight if it's
under 12 hours, and a step back is taken for midnight only if it's over 12 hours and has no date.

**Stray readings.** Proved:
- The repair never adds, drops or moves a sample.
- In a log of five samples or more, a reading is replaced by the median of the five nearest exactly
  when it's too far from that one, and each is counted. Too far is over 10 °C, plus 0.5 °C for each
  second between them. Which of several equal readings gives that time is only tested.
- A log that moves by at most 0.5 °C a second isn't altered.

A smaller stray is believed, and just one can change the verdict. From here on, a reading means one
after repair.

**The ambient and the expected time.** Proved:
- The ambient is your setting, or else the median of the ambient readings that count, or else the
  first coolant reading.
- For the same opening temperature, a colder ambient never gives a shorter expected time. The formula
  for that time is only tested.

**Saying when you parked.** Proved:
- A sample is kept unless it's later than `until=`, and only kept samples are fitted by the model. A
  later one can still count toward the repair of a kept stray.
- Once a log has been read, no ambient reading from the first left-out sample's row onward changes a
  verdict, figure or reason. Noting which samples come before each reading is only tested.
- An `until=` that leaves nothing out changes no verdict, figure or reason.

Below, gaps, a stopped clock, fast changes and readings above 115.0 °C are looked for in the whole
log. Everything else goes by the kept samples.

**No verdict.** It's proved that a log that has been read gets no verdict exactly when one of these
applies, and that the reason is the first that does:
1. It has too few samples.
2. It has a gap over the limit. The first such gap is named.
3. Its clock stops. Counting the readings that repeat a time is only tested.
4. It changes too fast. The first sample that's too far from an earlier one is named.
5. It starts above 50 °C.
6. It rises by less than 10 °C.
7. Its ambient is above 60 °C.
8. It ends by the expected time, without having reached the opening temperature.

**The verdict.** Proved, for a log that gets one:
- It's OVERHEATING exactly when a reading is above 115.0 °C. The time is that of the first such
  reading. The peak is the highest kept reading, or the highest of all if no kept one is that hot.
- Otherwise it's STUCK OPEN exactly when the plateau and every reading are below the opening
  temperature, and the log goes past the expected time.
- Otherwise it's healthy, slow or unsteady, as the table of verdicts says. Any time that's given is
  that of the first reading at or above the opening temperature.
- It's "still climbing" only if the highest reading first came in the last three minutes.
- It's never STUCK OPEN if the highest reading first came in the last three minutes, and is more than
  5.0 °C above the plateau.

**The plateau.** Proved:
- If the coolant reached the opening temperature, the plateau is the median reading from there on.
- If it didn't, the plateau is where the fitted model levels off. The model has none unless the log
  covers one time constant.
- The three-minute rule and a late climb overrule the model just as they're described above, except
  that OVERHEATING still wins.

That the model fits well is only tested, though STUCK OPEN usually rests on it. The fit is compared
with plain regression, and tried on simulated engines with noise, stray readings and late starts.

**Choosing a log.** Proved:
- A log matches exactly when its name has your fragment's letters in order, apart from case and
  spaces. Case is as Unicode's tables have it.
- The log that's diagnosed and those on the "Also matched" line all match.
- A name that's exactly the fragment comes first. You can't type a name exactly if it has `=` or a
  double space, since a word with `=` is a setting, and several spaces count as one.

The rest of the ranking, and which files count as logs, are only tested.

**Commands.** Proved, for a command that's carried out:
- A report is made from the file that it names, with the session's settings and then those on its
  line. The last value that you type for a setting is the one that's used.
- Only a `set` with no mistake in it changes the session's settings.
- `!!` and `!N` rerun that line. A fit keeps the settings that were typed on it, with any new ones
  after them, and keeps its fragment unless you give another. Its other settings are the session's as
  they are now, so a `set` in between can change the answer.
- The table for `compare` has a row for each fit, in order, with the name, figures and verdict that
  it had then.
- A report has its diagnosis's ambient, plateau and expected time, and the right word for its verdict.

Only tested:
- that every valid command and setting is accepted, and that a badly written `until=` is refused
- the report's other figures, such as a verdict's time and peak, and those in a reason or on the
  Samples and Model lines
- the wording, the cautions, how times are written, and laying out and printing each answer
- what `list` and `history` print, opening a file by its name, the exit codes, line editing and pasting

Whole sessions, piped and pasted, are compared with a plain model.

**Your files.** The compiler checks that the program never changes a file and starts no other program.
It's also enforced at run time that it can't write files or use the network.
