# Reviews

## 2027-01-07, after `until=`
I tried these on the built program:
- 2,500 simulated drives with noise, strays, changes of load and `until=`, against a separate model of
  the repair and the verdict table. It didn't tell STUCK OPEN from still climbing. None differed, and
  500 of them also gave the same report in two other layouts and kinds of time.
- Odd headings, separators, encodings, numbers and file names, a log joined to itself, and eight logs
  cut at each of their last 110 bytes.
- The edges of the settings and recalls, links, a log or its folder replaced during a session, the
  program piped into itself, and the arrow keys, Ctrl-C and pastes at a terminal.
- Awkward logs of 864,000 samples (6 s at most), 2,000 columns, 500,000 PIDs and 20,000 files.

Nothing panicked, and every verdict followed the written rules. Both bugs refuse a good log.

### Bugs
**1. A log with decimal commas is refused if its headings have commas too.** Save this as `a.csv`, and
type `a samples=3 gap=120`:

    Time, s;Coolant, °C
    0;5,0
    120;50,0
    240;85,0

It should be `healthy: reached 82.0 °C at 4:00`. NOTES.md allows semicolons and decimal commas, and
that's the answer with the headings `Time (s);Coolant (°C)`, or with decimal points. The program says
`No verdict  a row has a different number of cells than the header, on line 2`, though every line has
two cells. With the times written `0,0`, `120,0` and `240,0`, it says
`line 2: coolant "0;5" isn't a number`. Full-length logs fail too, and so do tabs, bars and a third
column headed `Ambient, °C`. No setting gets around it.

**2. A log that's cut between the CR and the LF of a line end is refused.** This one is minor.

    printf 'time,coolant\r\n0,5\r\n120,50\r\n240,85\r' > a.csv

`a samples=3 gap=120` should give the same healthy verdict, as it does with one byte fewer or one
more. Every row is whole, and README.md lets a log's last line be unfinished. The program says
`No verdict  a CR isn't followed by an LF, on line 4 (a line has to end in LF or CRLF)`. In a
25-minute log with CRLF line ends, 13 of the last 111 places to cut it did this.

### For the owner to decide
These follow the ticket, README.md or NOTES.md, but could hurt a user. Worst first. All but the last
log have a sample every 30 seconds.

1. **A misread unit reverses the verdict, with no caution.** An engine that's stuck at 40 °C and logged
   in Fahrenheit is `healthy` if its `°F` is under `UNIT` and not `UNITS`, or if its heading is
   `Coolant (Fahr)`. A sound engine is STUCK OPEN at 32.8 °C under `F-150 Coolant (°C)` or
   `Coolant 0x1F (°C)`, since a lone F outranks `°C`. Should unclear units mean no verdict?
2. **With `until=`, the ambient can be the garage's.** Drive for 15 minutes at -8 °C, reaching 82 °C at
   13:30, and log 25 more in a garage at 15 °C. `until=15:00` uses 15.0 °C and says `slow`, where
   -8 °C gives `healthy`. A 12-minute drive that's too short for any verdict was STUCK OPEN that way.
   Should only the kept rows give the ambient?
3. **`until=` can hide overheating, by taking the verdict away.** A log that climbs from -8 °C at
   7.5 °C a minute to 130 °C is OVERHEATING. With `until=10:00` the whole answer is
   `the log ends at 10:00, and has to go past the expected 14:57`. That doesn't mention `until=`
   either, which may be left over from a `set`. One 60-second gap hides the same overheating. Should a
   reason for no verdict mention a reading above 115.0 °C?
4. **What happens after parking can still decide the answer.** A drive that holds 100 °C and soaks up
   to 117 °C after `until=20:00` is OVERHEATING (the open question in NOTES.md). If the phone sleeps
   for five minutes after that time, the gap means no verdict.
5. **One stray can change the verdict.** A single reading of 95 at 14:00 makes an engine that's stuck
   at 76 °C `healthy`, with only the caution about a poor fit. In an engine that holds 88 °C, a last
   reading of 120 is OVERHEATING and one of 60 is `unsteady`, with no caution.
6. **A stray first reading spoils the ambient,** if there's no column for it. On a -8 °C morning, an
   engine that reaches 82 °C at 14:00 is `healthy`. It's `slow` if the first reading is 0, which is
   believed, or 215, which is repaired to 2.0 °C.
7. **Other quantities are taken for the ambient.** `Ambient baro (inHg)`, `Ambient press (psi)`,
   `Ambient ABSPressure`, `Ambient RH (%)` and `Ambient light (lx)` each made a healthy engine `slow`.
   So did a Fahrenheit column headed just `ambient`, beside `coolant °F`.
8. **A sound engine can be STUCK OPEN if it isn't being driven.** That happened to a two-minute drive
   that was logged on for 25 minutes, and to a long idle with `until=16:30` just before the drive that
   opened the thermostat. One log of a cooling engine had no caution, and a plateau of 14.1 °C, below
   its ambient of 22.0 °C.
