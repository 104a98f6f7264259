# Reviews

## 2027-01-07, after `until=`
I tried these on the built program:
- 2,500 simulated drives with noise, strays, changes of load and `until=`, against a separate model of
  the repair and the verdict table. It didn't tell STUCK OPEN from still climbing. None differed, and
  500 of them also gave the same report in two other layouts and kinds of time.
- Odd headings, separators, encodings, numbers and file names, a log joined to itself, and eight logs
  cut at each of their last 110 bytes.
- The edges of the settings and recalls, links, a log or its folder replaced during a session, the
  program piped into itself, and the arrow keys, Ctrl-C and pastes at a terminal.
- Awkward logs of 864,000 samples (6 s at most), 2,000 columns, 500,000 PIDs and 20,000 files.

Nothing panicked, and every verdict followed the written rules. Both bugs refuse a good log.

### Bugs
**1. A log with decimal commas is refused if its headings have commas too.** Save this as `a.csv`, and
type `a samples=3 gap=120`:

    Time, s;Coolant, °C
    0;5,0
    120;50,0
    240;85,0

It should be `healthy: reached 82.0 °C at 4:00`. NOTES.md allows semicolons and decimal commas, and
that's the answer with the headings `Time (s);Coolant (°C)`, or with decimal points. The program says
`No verdict  a row has a different number of cells than the header, on line 2`, though every line has
two cells. With the times written `0,0`, `120,0` and `240,0`, it says
`line 2: coolant "0;5" isn't a number`. Full-length logs fail too, and so do tabs, bars and a third
column headed `Ambient, °C`. No setting gets around it.

**2. A log that's cut between the CR and the LF of a line end is refused.** This one is minor.

    printf 'time,coolant\r\n0,5\r\n120,50\r\n240,85\r' > a.csv

`a samples=3 gap=120` should give the same healthy verdict, as it does with one byte fewer or one
more. Every row is whole, and README.md lets a log's last line be unfinished. The program says
`No verdict  a CR isn't followed by an LF, on line 4 (a line has to end in LF or CRLF)`. In a
25-minute log with CRLF line ends, 13 of the last 111 places to cut it did this.

### For the owner to decide
These follow the ticket, README.md or NOTES.md, but could hurt a user. Worst first. All but the last
log have a sample every 30 seconds.

1. **A misread unit reverses the verdict, with no caution.** An engine that's stuck at 40 °C and logged
   in Fahrenheit is `healthy` if its `°F` is under `UNIT` and not `UNITS`, or if its heading is
   `Coolant (Fahr)`. A sound engine is STUCK OPEN at 32.8 °C under `F-150 Coolant (°C)` or
   `Coolant 0x1F (°C)`, since a lone F outranks `°C`. Should unclear units mean no verdict?
2. **With `until=`, the ambient can be the garage's.** Drive for 15 minutes at -8 °C, reaching 82 °C at
   13:30, and log 25 more in a garage at 15 °C. `until=15:00` uses 15.0 °C and says `slow`, where
   -8 °C gives `healthy`. A 12-minute drive that's too short for any verdict was STUCK OPEN that way.
   Should only the kept rows give the ambient?
3. **`until=` can hide overheating, by taking the verdict away.** A log that climbs from -8 °C at
   7.5 °C a minute to 130 °C is OVERHEATING. With `until=10:00` the whole answer is
   `the log ends at 10:00, and has to go past the expected 14:57`. That doesn't mention `until=`
   either, which may be left over from a `set`. One 60-second gap hides the same overheating. Should a
   reason for no verdict mention a reading above 115.0 °C?
4. **What happens after parking can still decide the answer.** A drive that holds 100 °C and soaks up
   to 117 °C after `until=20:00` is OVERHEATING (the open question in NOTES.md). If the phone sleeps
   for five minutes after that time, the gap means no verdict.
5. **One stray can change the verdict.** A single reading of 95 at 14:00 makes an engine that's stuck
   at 76 °C `healthy`, with only the caution about a poor fit. In an engine that holds 88 °C, a last
   reading of 120 is OVERHEATING and one of 60 is `unsteady`, with no caution.
6. **A stray first reading spoils the ambient,** if there's no column for it. On a -8 °C morning, an
   engine that reaches 82 °C at 14:00 is `healthy`. It's `slow` if the first reading is 0, which is
   believed, or 215, which is repaired to 2.0 °C.
7. **Other quantities are taken for the ambient.** `Ambient baro (inHg)`, `Ambient press (psi)`,
   `Ambient ABSPressure`, `Ambient RH (%)` and `Ambient light (lx)` each made a healthy engine `slow`.
   So did a Fahrenheit column headed just `ambient`, beside `coolant °F`.
8. **A sound engine can be STUCK OPEN if it isn't being driven.** That happened to a two-minute drive
   that was logged on for 25 minutes, and to a long idle with `until=16:30` just before the drive that
   opened the thermostat. One log of a cooling engine had no caution, and a plateau of 14.1 °C, below
   its ambient of 22.0 °C.

## 2027-01-07, a second look
The code hasn't changed since the review above, so its bugs and questions stand. I tried what it
hadn't, on the built program:
- STUCK OPEN against still climbing, on 2,286 simulated drives with late starts, changes of load and
  uneven sampling, beside a separate least-squares fit. No verdict or plateau differed. In 125 of
  them, all climbs that steepen, the program's RMS error wasn't the least, such as 1.3 °C for 0.4 °C.
- 6,060 fragments in folders of up to 400 dated names. Each chose a name that had it in one piece,
  apart from a date's hyphens.
- 1,000 clocks near a month's end, and 12,000 damaged or extreme logs. Nothing panicked.
- Clocks and readings that freeze, other columns that resemble the ones sought, and more separators.
- Typing ahead, Ctrl-R, narrow and dumb terminals, redirected output, and ways to name the folder.
- 50,000 recalls (6 s), a million comments, and a day's log of 200 columns (1 s).

I found two minor bugs, and no verdict that broke a written rule.

### Bugs
**1. Commas in a column that isn't used can get a log refused.** This is like bug 1 above, but has no
decimal commas. Save this as `a.csv`, and type `a samples=3 gap=120`:

    time;coolant;GPS (lat, lon, alt, speed)
    0;5;51.5, -0.1, 20, 0
    120;50;51.5, -0.1, 20, 9
    240;85;51.5, -0.1, 20, 9

It should be `healthy: reached 82.0 °C at 4:00`, since NOTES.md allows semicolons, and that's the
answer if the third heading is just `GPS`. The program says
`No verdict  one column's heading fits both time and coolant`, which is false. A full-length log
fails too, and so does one with commas between its cells and a column `Accel X|Y|Z|T` of `1|2|3|4`.

**2. Reports are garbled on the screen if the session is saved with `tee`.** At a terminal, run
`tmp/main examples | tee session.txt`, and type `cold`. Each line should begin at the left, as it
does without `tee`. In 18 of 20 tries, each began where the one before had ended, so the report and
the table for `compare` ran across the screen and wrapped in mid-word. The saved file was right.

### For the owner to decide
These follow README.md or NOTES.md, but could hurt a user. Worst first. Each log has a row every 30
seconds, and none of these reports has a caution.

1. **A clock that freezes hides the rest of the log, even overheating.** Under
   `GPS Time,Device Time,coolant`, let the GPS clock stay at `07:15:00` from 15 minutes in, as it may
   when the fix is lost, while the coolant goes on from 88 to 130 °C. The answer is `healthy`, on
   `31 over 15:00`, since the last 20 rows repeat a time. With the two time columns swapped it's
   OVERHEATING. Should many rows at one time mean a caution, or no verdict?
2. **A reading that freezes is STUCK OPEN.** A sound engine reaches 82 °C at 10:00. If the dongle drops
   out at 6:00 and the app repeats its last value, 56, until 25:00, it's STUCK OPEN at 57.1 °C.
   Should a reading that stops dead in a fast climb get a caution?
3. **Another quantity can be taken for the coolant, beside the real one.** Under
   `time,coolantTemp,Coolant pump (%)`, a sound engine whose pump goes from 20 to 60 is STUCK OPEN at
   65.8 °C, since a whole word beats a part. With `coolant_temp` the log is refused as unclear. In the
   same way, `Outside air flap (%)` beats `ambientTemp`. Should a report name the columns it used?
4. **A dongle that's slow to connect makes a slow engine healthy.** At -8 °C, an engine that takes
   18:00 to reach 82 °C is `slow`. If its coolant cells are `-` for the first five minutes, it's
   `healthy` at 13:00. Those minutes aren't a gap, and README.md warns only of a log that starts early.
5. **An engine that's a minute from opening can be STUCK OPEN, and not a close call.** It idles up to
   73 °C by 20:00, and is then driven: 75, 76, 77, 78, 79 and 80 at 23:00. That's STUCK OPEN at
   75.3 °C, though a minute more reaches 82 °C and is `slow`. Should the close call go by the highest
   reading too? Some simulated drives were flagged after climbing 11 °C in their last three minutes.
6. **An unlikely ambient is believed.** A column that's all -40, as a missing sensor may give, makes
   the slow engine of question 4 `healthy`. With no column, a second trip that starts at 45 °C has that
   for its ambient, so reaching 82 °C at 9:30 is `slow`. With `ambient=-8` it's `healthy`.
7. **One bad cell can refuse a log that has no need of it.** `NO DATA` in the ambient column means no
   verdict even with `ambient=-8`. So does one stray coolant reading of 255, where 215 is repaired.
