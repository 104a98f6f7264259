#!/bin/sh
# Runs the built program, $PROGRAM, on a log of a whole day at ten samples a second.
set -eu

mkdir logs
awk 'BEGIN {
  print "time,coolant,ambient"
  for (i = 0; i < 864000; i++) printf "%.1f,%.2f,-8\n", i / 10, 62 - 70 * exp(-i / 3000)
}' > logs/all_day.csv

echo day | "$PROGRAM" logs > out
diff - out <<'END'
all_day.csv
  Samples   864000 over 1439:59
  Ambient   -8.0 °C, from the log
  Model     heating 14.0 °C/min, time constant 5.0 min, RMS error 0.0 °C
  Plateau   62.0 °C
  Expected  82.0 °C within 14:57
  Verdict   STUCK OPEN: stayed below 82.0 °C past the expected time
END

# This one climbs too straight for the model to level off, and then holds for its last hour.
awk 'BEGIN {
  print "time,coolant_waterTempF,ambient"
  for (i = 0; i < 864000; i++) printf "%.1f,%.2f,-8\n", i / 10, i < 828000 ? 32 + i / 6000 : 170
}' > logs/held.csv

echo held | "$PROGRAM" logs > out
grep -Fx '  Plateau   76.7 °C' out
grep -Fx '  Verdict   STUCK OPEN: stayed below 82.0 °C past the expected time' out

# Up to 23:00:00, where it starts to hold, it's still climbing.
echo held until=1380:00 | "$PROGRAM" logs > out
grep -Fx '  Samples   828001 of 864000 over 1380:00' out
grep -Fx '  Verdict   slow: still climbing toward 82.0 °C when the log ends' out

# Three strays end the first log, so every sample has to be held against those before it.
{ cat logs/all_day.csv; printf '%s,215,-8\n' 86400.0 86400.1 86400.2; } > logs/strays.csv
echo strays | "$PROGRAM" logs > out
grep -F '  No verdict  the coolant changes too fast at 1440:00,' out
echo strays until=25:00 | "$PROGRAM" logs | diff out -

# The first log again, with a clock that stops at noon.
awk -F, -v OFS=, 'NR > 432002 { $1 = 43200 } { print }' logs/all_day.csv > logs/frozen.csv
echo frozen | "$PROGRAM" logs > out
grep -Fx '  No verdict  the clock stops at 720:00, and 431999 more readings follow' out

# And in a garage after 25:00, with commas in its headings and numbers, and cut between CR and LF.
awk -F, 'NR == 1 { printf "Time, s;Coolant, °C;Ambient, °C\r"; next }
  { printf "\n%s;%s;%d\r", $1, $2, ($1 > 1500 ? 15 : $3) }' logs/all_day.csv | tr . , > logs/garage.csv
echo day until=25:00 | "$PROGRAM" logs | sed 1d > expected
echo garage until=25:00 | "$PROGRAM" logs | sed 1d | diff expected -

# The first log again, with clutter, one value a row and a clock that passes midnight.
awk 'BEGIN {
  print "# exported"
  print "elapsed;time;PID;VALUE;UNITS"
  for (i = 0; i < 864000; i++) {
    s = (25200 + int(i / 10)) % 86400
    at = sprintf("%d;%d:%02d:%02d,%d", i, s / 3600, s / 60 % 60, s % 60, i % 10)
    printf "%s;Coolant;%.2f;℃\n%s;Ambient;17.6;℉\n", at, 62 - 70 * exp(-i / 3000), at
  }
  printf "864000;7:00"
}' > logs/export.csv

{
  echo day | "$PROGRAM" logs | sed 1d
  echo '  Caution   the last row is cut short, so it was left out'
} > expected
echo export | "$PROGRAM" logs | sed 1d | diff expected -
