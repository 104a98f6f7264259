# Notes

## Rules that must always hold
A sample is kept unless it's later than `until=`, and readings are as they are after repair.

1. My thermostat is called stuck open only if the plateau stays below its opening temperature past
   the expected time for that day's ambient.
2. If the highest kept reading first came in the last three minutes of the kept samples, and is more
   than 5.0 °C above the plateau, I'm never told STUCK OPEN. If it came earlier than that, I'm never
   told that the coolant is still climbing.
3. If my log gets a verdict, it's OVERHEATING exactly when a reading is above 115.0 °C, even one that
   isn't kept.
4. A log gets no verdict, and I'm told why, if it has too few kept samples. The same goes for a gap
   over the limit, a clock that stops or a change that's too fast, even if that comes after `until=`.
5. A colder ambient never gives me a shorter expected warm-up time.
6. No sample after `until=` is ever fitted by the model, and no ambient reading from the first such
   sample's row onward changes my report's figures. If `until=` leaves no sample out, my report is
   just as it is with `until=end`.
7. The same coolant and ambient readings get the same report in every layout, kind of time and
   spelling of Fahrenheit. The exceptions are the caution about a cut row, a lone F that comes with
   `°C` or `℃`, and that with `until=` the order of the rows decides which ambient readings count.
8. A pressure, humidity or level column or PID is never taken for a temperature.
9. Every log that I'm offered contains the letters that I typed, in order.
10. My logs are never changed.

## Other rules
### Choosing a log, and the prompt
- Logs are the folder's .csv files, without hidden files or subfolders. A link with such a name is
  listed, but can only be opened if it leads to a file inside the folder.
- A fragment is matched against the whole file name. Case is as Unicode's tables have it, and accents
  count, so only a plain e finds an é that's stored as an e and an accent.
- A whole name wins, with or without .csv, and most of all if its case and spaces are as typed, where a
  run of typed spaces counts as one. A tie goes to the name that sorts last. Of `a b.csv` and
  `a  b.csv`, only the first can be chosen.
- A typed word with `=` in it is a setting, and the last value for a setting is the one that's used.
  `compare`, `history`, `help` or `quit` with more words after it is a fragment, even in a recall.
- A recalled fit keeps the settings that were typed on it, with any new ones after them. Its others are
  the session's as they are now. Settings and history last for one session.
- The exit code is 2 if the arguments are wrong, the folder can't be read at the start, the input
  can't be read or the output can't be written. It's 141 if the output is a pipe that was closed, 1
  if a piped command was a mistake or its log couldn't be opened, and otherwise 0, whatever the
  verdicts.

### Rows
- A log is UTF-8 or Latin-1. A CR that's the file's last byte counts as CRLF.
- A separator can read a log if its columns are found, and no row or cell is refused. If none can, the
  reason is that of the one that the first rows suggest.
- Lines that begin with `#` before the heading row are comments, and empty lines may come among them.
  But the first line that isn't empty is the heading row if it has a time column and a separate
  coolant column. A line that begins with `#` after the heading row is a row like any other.
- A row repeats the heading row only if its cells are exactly the same.
- A row is cut short if it has no line end, and too few cells or an unclosed quote. It's left out only
  if it begins on the last line, and isn't the heading row.
- A cell of just `-` is blank. A row with a blank coolant cell, or the same time as the sample before,
  isn't a sample.
- A comma in a number is a decimal mark. Temperatures are rounded to a tenth of a degree.
- A broken row, a time that goes back or a reading outside -60 to 215 °C means no verdict, and the
  reason gives the line. So does a bad ambient cell, even with `ambient=` or after `until=`.

### Columns and PIDs
- A word that finds a column, or gives the time's unit, is a run of the letters A to Z. It has parts
  where a capital follows a small letter, so `coolantTempF` has coolant, Temp and F.
- A column is found by a word in its heading: time, timestamp, seconds or elapsed; coolant or ect;
  ambient or outside. Parts find one only if whole words find none, so `runTime` is ignored beside
  `time_s`.
- Only pressure, humidity and level rule out a temperature, as words or parts and in any capitals. So
  `Coolant levels` is taken for one.
- A log gets no verdict if two columns fit the coolant or the ambient, or one column fits two roles,
  even a time column that's passed over. Rivals with the very same heading get the reason "two columns
  have the same name", but columns that aren't used may share a heading.
- Of several time columns, the leftmost with a clock time in the first sample's row is used. If there's
  none, the log has "more than one".
- A log has one value a row only if it has no coolant column. `PID`, `VALUE`, `UNITS` and `UNIT` may be
  in any capitals, with spaces around them. Two PID or two VALUE columns mean no verdict.
- PIDs are found as headings are. They differ if their text does at all, and count even if their values
  are all blank, or their rows all come after `until=`.
- With one value a row, other PIDs' rows, an ambient column and the ambient rows' times are ignored. A
  broken row is named before any trouble with the PIDs or their values.

### Units and times
- Fahrenheit is the sign `℉` or `°F`, the word `F` or `Fahrenheit`, or a word that ends in `degF`,
  `degreeF`, `degreesF` or `tempF`, in any capitals. A part counts as a word for any unit.
- That word has to be whole, counting accented letters too, and an F with a digit after it is a code.
  So `ref`, `réf`, `TempFühler` and `F150` aren't units, but `°F2` and `tempF2` are.
- `ºF` and `øF` count as `°F`, and `°c`, `ºC`, `ºc` and `øC` count as `°C`.
- A heading that names both units is in Fahrenheit, unless it has only a lone F and has `°C` or `℃`. So
  `F-150 Coolant (°C)` is in Celsius, but `F-150 Coolant (C)` and `F-150 Coolant (Celsius)` aren't.
- Any of a row's unit cells can say Fahrenheit, or overrule its PID's lone F with `°C` or `℃`. A unit
  cell of just `F` is Fahrenheit, whatever the PID or another unit cell says.
- Time is in milliseconds if its heading has the word ms, msec, milli, millisec or millisecond, or
  else in minutes if it has min or minute. Plurals count too.
- A time that's a number is read to about 15 digits, so one that counts from 1970 can be a
  microsecond off after the year 2106.
- A clock time is `7:00:00` or `07:00:00` on the 24-hour clock, with any fraction and an optional `Z`.
  A date may come first, as `2024-01-12` or `12-Jan-2024`, and then a space or `T`. Its day has two
  digits, and a month's name has three letters.
- The fraction follows a point or a comma, and is rounded to a microsecond. There's no `24:00:00` or
  leap second, and `T` and `Z` are capitals.
- Without a date, a time more than 12 hours before the previous sample's has passed midnight.
- A log keeps to one kind of time: numbers, clock times, or dates with clock times. A time with no
  colon that isn't a number gets "isn't a number", whatever the first sample's kind.

### Repairs and refusals
- A reading is replaced by the median of the five nearest if it's further from that one than 10 °C
  plus 0.5 °C for each second between them. The report counts these glitches. Nearest is by place
  in the log, equal readings are ranked by time, and a log of under five samples isn't repaired.
- A gap of exactly the limit is allowed, and the first that's longer is named.
- A clock has stopped if the coolant readings after the last sample would, at the log's pace, last
  longer than the gap limit. The pace is that sample's time, divided by the number of coolant readings
  before it. Those that repeat a time count, and blanks don't.
- A change can be too fast between any two samples, neighbors or not. It's named at the first sample
  that's too far from some earlier one.
- One reading 10 °C above the first is enough of a rise, so a plateau that's hardly above the first
  reading still gets its verdict.

### Figures and verdicts
- The median of an even number of readings is the lower of the middle two.
- The expected time is that of an engine with a time constant of 25 minutes, that would level off
  200 °C above ambient if its thermostat never opened. It depends only on the ambient and the opening
  temperature, so a start in a warm garage doesn't shorten it.
- The model is `dT/dt = heating - cooling × (T - ambient)`. It's fitted up to the first reading at or
  above the opening temperature, whose time is the one that a verdict gives. It has a plateau only if
  the log covers one time constant.
- **The three-minute rule.** If the coolant never reached the opening temperature, the model has no
  plateau below it, and the highest reading first came over 180 seconds before the last sample, the
  log is STUCK OPEN, however well the model fits. Its plateau is the median reading from that one on,
  that one included.
- **A late climb.** If that reading came later, and is more than 5.0 °C above the model's plateau, the
  log is still climbing, with its plateau not in sight.
- Neither of those replaces a reason for no verdict, or changes the Model line or the poor-fit caution.
- Only the samples' coolant readings count toward OVERHEATING, as they are after rounding. So an
  ambient cell doesn't, and nor does 115.04 °C. The time that's given is the first such reading's.
- A report has a caution if a stuck-open plateau is within 3 °C of opening, or the fit's RMS error is
  over 3 °C.

### After parking
- `until=` takes `0:00` to `9999:59`. It's exact, though reports drop fractions of a second. So
  `until=12:30` keeps a sample at 12:30, and leaves out one at 12:30.4.
- If any sample is left out, the report gives both counts and the last kept sample's time, as in
  `26 of 61 over 12:30`. The count of glitches and the caution about a cut row are the whole file's.
- The ambient readings that count are those in rows before the first left-out sample's, whatever their
  times. If there are none, the first coolant reading stands for the ambient.
- The warm-up is judged as if the log ended at the last kept sample. So a log that only gets to the
  opening temperature after `until=` can be STUCK OPEN.
- OVERHEATING gives the highest kept reading as its peak. Only if no kept reading is above 115.0 °C
  does it give the whole log's. The report's other figures are still those of the kept samples.
