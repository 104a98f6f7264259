#!/bin/sh
# A log that can't be opened is a mistake, and the next best match doesn't stand in for it.
set -eu

mkdir logs
ln -s gone.csv logs/cold.csv
echo time,coolant > logs/cold2.csv

status=0
printf 'cold\ncompare\n' | "$PROGRAM" logs > out 2> errors || status=$?
test "$status" = 1
test ! -s out
diff - errors <<'END'
warmup: "logs/cold.csv": no such file or folder
warmup: nothing has been fitted yet
END
