# Notes

## Rules that must always hold
A sample is kept unless it's later than `until=`, and a reading is one whose strays have been repaired.

1. My thermostat is called stuck open only if the plateau stays below its opening temperature past
   the expected time for that day's ambient.
2. If the highest kept reading first came in the last three minutes of the kept samples, and is more
   than 5.0 °C above the plateau, I'm never told STUCK OPEN. If it came earlier than that, I'm never
   told that the coolant is still climbing.
3. If my log gets a verdict, it's OVERHEATING exactly when a reading is above 115.0 °C, even one that
   isn't kept.
4. A log gets no verdict, and I'm told why, if it has too few kept samples. Nor does it if it has a
   gap over the limit, a clock that stops or a change that's too fast, even after `until=`.
5. A colder ambient never gives me a shorter expected warm-up time.
6. No sample after `until=` is ever fitted by the model, and no ambient reading from the first such
   sample's row onward changes my report's figures. If `until=` leaves no sample out, my report is
   just as it is with `until=end`.
7. The same coolant and ambient readings get the same report in every layout, kind of time and
   spelling of Fahrenheit. The exceptions are the caution about a cut row, a lone F that comes with
   `°C` or `℃`, and that with `until=` the order of the rows decides which ambient readings count.
8. A pressure, humidity or level column or PID is never taken for a temperature.
9. Every log that I'm offered contains the letters that I typed, in order.
10. My logs are never changed.

## Other rules
- Logs are the folder's .csv files, without hidden files or subfolders. A link with such a name is
  listed, but can only be opened if it leads to a file inside the folder.
- A fragment is matched against the whole file name. Case and spaces don't count, but accents do.
  A whole name wins, with or without .csv, and most of all if its case and spaces are as typed,
  where a run of typed spaces counts as one. A tie goes to the name that sorts last. Of
  `a b.csv` and `a  b.csv`, only the first can be chosen.
- A typed word with `=` in it is a setting, so a name that has one is chosen by its other letters.
  `compare`, `history`, `help` or `quit` with more words after it is a fragment, even in a recall.
- A column is found by a word in its heading, or else by a part of one: time, timestamp, seconds or
  elapsed; coolant or ect; ambient or outside. A log gets no verdict if two columns fit the coolant
  or the ambient, or one column fits two roles, even a time column that's passed over.
- Only the words pressure, humidity and level rule out a temperature. So `Ambient baro (kPa)` and
  `Coolant levels` are taken for temperatures.
- Several time columns are "more than one" unless one has a clock time in the first sample's row.
  Rival columns with the very same heading get the reason "two columns have the same name".
- Empty lines may come among the comments, and the "first line" is the first that isn't empty. A
  line that begins with `#` after the heading row is a row like any other.
- A row repeats the heading row only if its cells are exactly the same.
- A cut row is left out only if it begins on the last line, and isn't the heading row.
- A clock time's fraction follows a point or a comma, and is rounded to a microsecond. There's no
  `24:00:00` or leap second, and `T` and `Z` are capitals. A time with no colon that isn't a number
  gets "isn't a number", whatever the first sample's kind.
- `PID`, `VALUE`, `UNITS` and `UNIT` may have spaces around them. Two PID or two VALUE columns mean
  no verdict, but any of several unit columns can say Fahrenheit, or overrule a PID's lone F.
- With one value a row, an ambient column and the ambient rows' times are ignored. PIDs differ if
  their text does at all, and count even if their values are all blank, or their rows all come after
  `until=`. A broken row is named before any trouble with the PIDs or their values.
- A word that finds a column, or gives the time's unit, is a run of the letters A to Z. A word or part
  for Fahrenheit has to be whole, counting accented letters too, and an F with a digit after it is a
  code. So `réf`, `Tempfühler` and `F150` aren't units, but `°F2` and `tempF2` are.
- Time is in milliseconds if its heading has the word ms, msec, milli, millisec or millisecond, or
  else in minutes if it has min or minute. Plurals count too.
- A time that's a number is read to about 15 digits, so one that counts from 1970 can be a
  microsecond off after the year 2106.
- A log is UTF-8 or Latin-1. `ºF` and `øF` count as `°F`, and `°c`, `ºC`, `ºc` and `øC` count as `°C`.
- A heading that names both Fahrenheit and Celsius is in Fahrenheit, unless it has only a lone F and
  has `°C` or `℃`. So `F-150 Coolant (C)` and `F-150 Coolant (Celsius)` are in Fahrenheit. A unit cell
  of just `F` is too, whatever its PID or another unit cell says.
- A comma in a number is a decimal mark. Temperatures are rounded to a tenth of a degree.
- A row with a blank coolant cell, or the same time as the sample before, isn't a sample.
- A broken row, a time that goes back or a reading outside -60 to 215 °C means no verdict, and the
  reason gives the line.
- A reading is replaced by the median of the five nearest if it's further from that one than 10 °C
  plus 0.5 °C for each second between them. The report counts these glitches. Nearest is by place
  in the log, equal readings are ranked by time, and a log of under five samples isn't repaired.
- Unless the user sets them, the opening temperature is 82 °C, a log needs 20 samples, and the
  longest gap allowed is 30 seconds.
- Times count from the first sample. A gap of exactly the limit is allowed.
- A change that's too fast is named at the first sample that's too far from some earlier one. That
  reason comes after too few samples, a long gap and a stopped clock, and before a warm start and
  the rest.
- The ambient is the user's setting, or else the median of the log's ambient readings that count, or
  else the first coolant reading. If it's above 60 °C there's no verdict.
- The median of an even number of readings is the lower of the middle two.
- The expected time is that of a deliberately slow healthy engine, with a time constant of 25
  minutes, that would level off 200 °C above ambient if its thermostat never opened.
- The expected time depends only on the ambient and the opening temperature, so a start in a warm
  garage doesn't shorten it.
- There's no verdict if a log starts above 50 °C, rises by less than 10 °C, or ends by the expected
  time without having reached the opening temperature. One reading 10 °C above the first is enough
  of a rise, so a plateau that's hardly above the first reading still gets its verdict.
- If the coolant reaches the opening temperature, the model is fitted up to there, and the plateau is
  the median reading from there on. Otherwise the plateau is the model's, provided that the log
  covers at least one time constant, unless README.md's three-minute rule or a late climb overrules
  it.
- The three-minute rule overrules even a model that fits well, but never a model's plateau that's
  below the opening temperature. Neither it nor a late climb replaces a reason for no verdict, or
  changes the Model line or the poor-fit caution.
- Only the samples' coolant readings count toward OVERHEATING, as they are after rounding. So an
  ambient cell doesn't, and nor does 115.04 °C.
- OVERHEATING gives the highest kept reading as its peak. Only if no kept reading is above 115.0 °C
  does it give the whole log's. The report's other figures are still those of the kept samples.
- The rise of 10 °C, reaching the opening temperature and the plateau go by the kept samples. So a
  log that only gets to the opening temperature after `until=` can be STUCK OPEN.
- `until=` is exact, though reports drop fractions of a second. So `until=12:30` leaves out a sample
  at 12:30.4.
- A report has a caution if a stuck-open plateau is within 3 °C of opening, or the fit's RMS error is
  over 3 °C.
- Settings and history last for one session.
- The exit code is 2 if the arguments are wrong, the folder can't be read at the start, the input
  can't be read or the output can't be written. It's 141 if the output is a pipe that was closed, 1
  if a piped command was a mistake or its log couldn't be opened, and otherwise 0, whatever the
  verdicts.
