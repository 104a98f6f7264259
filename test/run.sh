#!/bin/sh
# Runs the built program, $PROGRAM, on a log of a whole day at ten samples a second.
set -eu

mkdir logs
awk 'BEGIN {
  print "time,coolant,ambient"
  for (i = 0; i < 864000; i++) printf "%.1f,%.2f,-8\n", i / 10, 62 - 70 * exp(-i / 3000)
}' > logs/all_day.csv

echo day | "$PROGRAM" logs > out
diff - out <<'END'
all_day.csv
  Samples   864000 over 1439:59
  Ambient   -8.0 °C, from the log
  Model     heating 14.0 °C/min, time constant 5.0 min, RMS error 0.0 °C
  Plateau   62.0 °C
  Expected  82.0 °C within 14:57
  Verdict   STUCK OPEN: stayed below 82.0 °C past the expected time
END

# This one climbs too straight for the model to level off, and then holds for its last hour.
awk 'BEGIN {
  print "time,coolant_waterTempF,ambient"
  for (i = 0; i < 864000; i++) printf "%.1f,%.2f,-8\n", i / 10, i < 828000 ? 32 + i / 6000 : 170
}' > logs/held.csv

echo held | "$PROGRAM" logs > out
grep -Fx '  Plateau   76.7 °C' out
grep -Fx '  Verdict   STUCK OPEN: stayed below 82.0 °C past the expected time' out

# Three strays end the first log, so every sample has to be held against those before it.
{ cat logs/all_day.csv; printf '%s,215,-8\n' 86400.0 86400.1 86400.2; } > logs/strays.csv
echo strays | "$PROGRAM" logs > out
grep -F '  No verdict  the coolant changes too fast at 1440:00,' out
