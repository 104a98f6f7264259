// These tests run the real main on a simulated machine.
import extra/tui
import server/scenarios {
  CommandResult, HostProcess, becomes_true, run_command, start_command, write_file,
}
import ./engines { Engine }

const cold = "2024-01-12_commute_cold.csv"
const mild = "2024-04-03_commute_mild.csv"

fn with_logs(scene: fn()) {
  scenarios.run(
    main,
    autostart: false,
    files: [("logs/notes.txt", ""), ("logs/._cold.csv", "")],
    () => {
      write_file("logs/{cold}", Engine { ambient: -8, rise: 70, time_constant: 300 }.csv(25m))
      write_file("logs/{mild}", Engine { ambient: 15, rise: 70, time_constant: 300 }.csv(25m))
      scene()
    },
  )
}

fn answer(input: Str) -> Text {
  run = run_command("logs", input: input)
  expect run.exit_code == 0 and run.stderr == ""
  run.stdout
}

test "a fragment picks the best match, and names the others" with scenarios {
  with_logs(() => {
    lines = answer("cold\n").lines().map(line => Text(line))
    expect lines[0] == cold
    expect lines[6] == "  Verdict   STUCK OPEN: stayed below 82.0 °C past the expected time"
    expect lines[7..] == ["Also matched: {mild}"]
    for day in 1..=4 { write_file("logs/cold{day}.csv", "") }
    expect answer("cold1").starts_with("cold1.csv\n")
    expect answer("cold").ends_with(" and 2 more\n")
  })
}

test "list shows only logs, with their names made safe" with scenarios {
  with_logs(() => {
    expect answer("list\n\nlist 01-12\nquit\nlist\n") == "{mild}\n{cold}\n{cold}\n"
    write_file("logs/x\u{1b}.CSV", "")
    expect answer("list x") == "x\u{fffd}.CSV\n"
  })
}

fn verdicts(input: Str) -> List<Text> {
  lines = answer(input).lines().map(line => Text(line.trim()))
  lines.filter_map(line => Text(try line.strip_prefix("Verdict")?.trim().cut(':').0))
}

test "a setting applies to one fit, or with set to all that follow" with scenarios {
  with_logs(() => {
    expect verdicts("mild opening=92\nmild\nset opening=92\nmild\n")
      == ["STUCK OPEN", "slow", "STUCK OPEN"]
    expect answer("cold gap=4").contains("No verdict  a gap of 5s at 0:00")
    expect answer("cold samples=302")
      .contains("No verdict  too few samples (301, and it takes 302)")
    expect answer("cold ambient=20").contains("Expected  82.0 °C within 9:17")
  })
}

test "a set with a mistake in it changes nothing" with scenarios {
  with_logs(() => {
    expect run_command("logs", input: "set opening=92 gap=0\nset\n").stdout == answer("set")
  })
}

test "an earlier fit can be recalled, and changed" with scenarios {
  with_logs(() => {
    expect answer("cold opening=92\n!! mild\n!1 ambient=0")
      == answer("cold opening=92\nmild opening=92\ncold opening=92 ambient=0")
    expect answer("list\n!! mild\nhistory").ends_with("!1  list\n!2  list mild\n!3  history\n")
  })
}

test "compare sets a cold morning beside a mild one" with scenarios {
  with_logs(() => {
    lines = answer("cold opening=88\n!! mild\ncold gap=1\ncompare").lines()
    expect lines.last_items(4) == [
      "Log                          Ambient  Opening  Plateau  Expected  Verdict",
      "2024-01-12_commute_cold.csv  -8.0 °C  88.0 °C  61.9 °C     16:21  STUCK OPEN",
      "2024-04-03_commute_mild.csv  15.0 °C  88.0 °C  84.9 °C     11:21  STUCK OPEN",
      "2024-01-12_commute_cold.csv        -        -        -         -  no verdict",
    ]
    expect run_command("logs", input: "compare").stderr == "warmup: nothing has been fitted yet\n"
  })
}

test "a damaged log gets no verdict" with scenarios {
  with_logs(() => {
    write_file("logs/bad.csv", "time,coolant\n0,hot\n")
    expect answer("bad") == "bad.csv\n  No verdict  line 2: coolant \"hot\" isn't a number\n"
  })
}

// Writes a log with a row every 30 seconds. Each row's other cells follow its time.
fn write_log(name: Str, headings: Str, rows: [Text]) {
  lines = List.filled_by(rows.size, i => "{30 * i},{rows[i]}\n")
  write_file("logs/{name}.csv", "{headings}\n{lines.join("")}")
}

const lukewarm_in_celsius = """
  -5 1 7 12 16 21 24 28 31 34 36 38 40 42 44 45 47 48 49 50 51 52 53 53 54 55 55 56 56 56 57 57 57
  58 58 58 58 58 59 59 59
  """

const lukewarm_in_fahrenheit = """
  23.0 33.8 44.6 53.6 60.8 69.8 75.2 82.4 87.8 93.2 96.8 100.4 104.0 107.6 111.2 113.0 116.6 118.4
  120.2 122.0 123.8 125.6 127.4 127.4 129.2 131.0 131.0 132.8 132.8 132.8 134.6 134.6 134.6 136.4
  136.4 136.4 136.4 136.4 138.2 138.2 138.2
  """

test "a lukewarm engine is stuck open in a log that says ℉ or tempF" with scenarios {
  (headings, readings) = each(
    ("time(s),ECT(℉),Ambient(℉)", lukewarm_in_fahrenheit),
    ("time_s,coolant_tempF,outside_TEMPF", lukewarm_in_fahrenheit),
    ("time(s),ECT(℃),Ambient(℉)", lukewarm_in_celsius),
  )

  with_logs(() => {
    write_log("frosty", headings, readings.words().map(reading => "{reading},23"))
    expect answer("frosty").lines() == [
      "frosty.csv",
      "  Samples   41 over 20:00",
      "  Ambient   -5.0 °C, from the log",
      "  Model     heating 12.9 °C/min, time constant 5.0 min, RMS error 0.3 °C",
      "  Plateau   60.1 °C",
      "  Expected  82.0 °C within 14:16",
      "  Verdict   STUCK OPEN: stayed below 82.0 °C past the expected time",
    ]
  })
}

test "a mistake is reported, and the next line still runs" with scenarios {
  with_logs(() => {
    expect run_command("logs", input: "zzz\nlist mild\n") == CommandResult {
      exit_code: 1,
      stdout: "{mild}\n",
      stderr: "warmup: no log matches \"zzz\" (try list or help)\n",
    }
  })
}

test "the folder has to exist, and is the current one by default" with scenarios {
  with_logs(() => {
    expect run_command("x")
      == CommandResult { exit_code: 2, stderr: "warmup: \"x\": no such file or folder\n" }
    expect run_command("", input: "list").stderr == "warmup: there are no .csv logs in the folder\n"
    expect run_command("--help").stdout.contains("usage")
  })
}

test "a reader that goes away ends the tool with 141" with scenarios {
  with_logs(() => {
    process = start_command("logs")
    process.close_output()
    process.type_text("help\n")
    expect process.wait_for_exit(1m) == 141
  })
}

fn screen(app: HostProcess) -> Text {
  var pane = tui.Pane.new(100, 60, 0)
  _ = pane.push(app.terminal_output().bytes)
  pane.frame(0).text()
}

// Types the keys, and waits for the screen to show the text.
fn press(app: HostProcess, keys: Str, expected: Str) {
  app.type_text(keys)
  expect becomes_true(1s, () => screen(app).contains(expected))
}

test "at a terminal, Up recalls a command, Ctrl-C drops a line and Ctrl-D quits" with scenarios {
  with_logs(() => {
    app = start_command("logs", has_terminal: true)
    press(app, "", "warmup>")
    press(app, "cold\r", "within 14:57")
    press(app, "\u{1b}[A ambient=20\r", "within 9:17")
    expect screen(app).contains("warmup> cold ambient=20")
    press(app, "oops\u{3}", "oops")
    press(app, "zzz\r", "no log matches \"zzz\"")
    app.type_text("\u{4}")
    expect app.wait_for_exit(1s) == 0
  })
}
