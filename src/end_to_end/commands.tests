// Settings, recalls, compare, help and mistakes.
import server/scenarios { CommandResult, becomes_true, run_command, start_command, write_file }
import ../engines { Engine }
import ../main { with_folder }
import ./drives { lukewarm }
import ./harness { ambient_csv, answer, mild, plain_csv, with_commutes, write_log }
import ./reports { Report, close_call }

fn verdicts(input: Str) -> List<Text> {
  lines = answer(input).lines().map(line => Text(line.trim()))
  lines.filter_map(line => Text(try line.strip_prefix("Verdict")?.trim().cut(':').0))
}

test "a setting applies to one fit, or with set to all that follow" with scenarios {
  with_commutes(() => {
    expect verdicts("mild opening=92\nmild\nset opening=92\nmild\n")
      == ["STUCK OPEN", "slow", "STUCK OPEN"]
    expect answer("cold gap=4").contains("No verdict  a gap of 5s at 0:00")
    expect answer("cold samples=302")
      .contains("No verdict  too few samples (301, and it takes 302)")
    expect answer("cold ambient=20").contains("Expected  82.0 °C within 9:17")
  })
}

test "a set with a mistake in it changes nothing" with scenarios {
  with_folder(() => {
    expect run_command("logs", input: "set opening=92 gap=0\nset\n").stdout == answer("set")
  })
}

test "an earlier fit can be recalled, and changed" with scenarios {
  with_commutes(() => {
    expect answer("cold opening=92\n!! mild\n!1 ambient=0")
      == answer("cold opening=92\nmild opening=92\ncold opening=92 ambient=0")
    expect answer("list\n!! mild\nhistory").ends_with("!1  list\n!2  list mild\n!3  history\n")
  })
}

test "history has each recall written out, and no blank line" with scenarios {
  readings = [
    -6, 1, 6, 12, 16, 21, 24, 28, 31, 34, 36, 38, 40, 42, 44, 45, 46, 48, 49, 50, 50, 51, 52, 53,
    53, 54, 54, 54, 55, 55, 55, 56, 56, 56, 56, 56, 57, 57, 57, 57, 57,
  ]

  cold_88 = Report {
    samples: "41 over 20:00",
    ambient: "-6.0 °C, from the log",
    model: "heating 13.7 °C/min, time constant 4.7 min, RMS error 0.3 °C",
    plateau: "58.0 °C",
    expected: "88.0 °C within 15:52",
    verdict: "STUCK OPEN: stayed below 88.0 °C past the expected time",
  }

  mild_88 = Report {
    ..cold_88,
    ambient: "12.0 °C, from the log",
    plateau: "76.0 °C",
    expected: "88.0 °C within 11:57",
  }

  as_set = Report {
    ..mild_88,
    ambient: "20.0 °C, as you set it",
    model: "heating 12.0 °C/min, time constant 4.7 min, RMS error 0.3 °C",
    expected: "88.0 °C within 10:23",
  }

  mild_78 = Report {
    ..mild_88,
    expected: "78.0 °C within 10:01",
    verdict: "STUCK OPEN: stayed below 78.0 °C past the expected time",
    cautions: [close_call],
  }

  input = "cold opening=88\n\n!1 mild\nset opening=78\n!2 ambient=20\nmild\nhistory\nquit\ncold\n"
  with_folder(() => {
    write_log("cold", ambient_csv(-6, readings))
    write_log("mild", ambient_csv(12, readings.map(degrees => degrees + 18)))
    expect answer(input)
      == [
        cold_88.on("cold"),
        mild_88.on("mild"),
        "ambient=auto opening=78.0 gap=30 samples=20 until=end\n",
        as_set.on("mild"),
        mild_78.on("mild"),
        "!1  cold opening=88\n",
        "!2  fit opening=88 mild\n",
        "!3  set opening=78\n",
        "!4  fit opening=88 mild ambient=20\n",
        "!5  mild\n",
        "!6  history\n",
      ].join("")
  })
}

test "a recall reads the log afresh, and compare keeps what each fit found" with scenarios {
  with_commutes(() => {
    app = start_command("logs")
    app.type_text("mild\n")
    expect becomes_true(1s, () => app.stdout().contains("Verdict   slow"))
    write_file("logs/{mild}", Engine { ambient: 15, rise: 50, time_constant: 300 }.csv(25m))
    app.type_text("!!\ncompare\n")
    app.close_input()
    expect app.wait_for_exit(1s) == 0
    expect app.stdout().lines().last_items(2) == [
      "{mild}  15.0 °C  82.0 °C  84.0 °C     10:12  slow",
      "{mild}  15.0 °C  82.0 °C  65.0 °C     10:12  STUCK OPEN",
    ]
  })
}

test "compare sets a cold morning beside a mild one" with scenarios {
  with_commutes(() => {
    lines = answer("cold opening=88\n!! mild\ncold gap=1\ncompare").lines()
    expect lines.last_items(4) == [
      "Log                          Ambient  Opening  Plateau  Expected  Verdict",
      "2024-01-12_commute_cold.csv  -8.0 °C  88.0 °C  61.9 °C     16:21  STUCK OPEN",
      "2024-04-03_commute_mild.csv  15.0 °C  88.0 °C  84.9 °C     11:21  STUCK OPEN",
      "2024-01-12_commute_cold.csv        -        -        -         -  no verdict",
    ]
    expect run_command("logs", input: "compare").stderr == "warmup: nothing has been fitted yet\n"
  })
}

test "help lists every command and setting" with scenarios {
  with_folder(() => {
    expect answer("help").lines() == [
      "FRAGMENT         diagnose the log whose name best matches these letters",
      "fit FRAGMENT     the same, for a fragment that looks like a command",
      "list [FRAGMENT]  show the logs that match, best first",
      "set [SETTINGS]   change the settings for this session, and show them",
      "compare          show this session's fits side by side",
      "history          show the earlier commands",
      "!! or !N         rerun one, with any new fragment or settings after it",
      "help, quit",
      "",
      "Settings after a fragment apply just that once, as in: cold opening=88",
      "ambient=°C       the air temperature, or auto to take it from the log",
      "opening=°C       the thermostat's rated opening temperature",
      "gap=SECONDS      the longest gap allowed between samples",
      "samples=N        the fewest samples allowed",
      "until=M:SS       when you parked, counted from the first sample, or end",
    ]
  })
}

test "a mistake is reported, and the next line still runs" with scenarios {
  with_commutes(() => {
    expect run_command("logs", input: "zzz\nlist mild\n") == CommandResult {
      exit_code: 1,
      stdout: "{mild}\n",
      stderr: "warmup: no log matches \"zzz\" (try list or help)\n",
    }
  })
}

test "each mistake gets a line and changes nothing, and a setting's limits are allowed"
    with scenarios {
  mistakes = [
    "compare",
    "dloc",
    "!9",
    "gap=5",
    "cold wind=3",
    "cold opening=64.9",
    "set opening=90 ambient=60.1",
    "set samples=1",
    "set gap=0",
  ]

  limits = "set\nset opening=65 ambient=-60 gap=2.5s samples=2\nset opening=110 ambient=auto\n"
  with_folder(() => {
    write_log("cold", plain_csv(lukewarm))
    run = run_command("logs", input: "{mistakes.join("\n")}\n{limits}")
    expect run.exit_code == 1
    expect run.stderr.lines().size == mistakes.size and run.stderr.contains("dloc")
    expect run.stdout.lines() == [
      "ambient=auto opening=82.0 gap=30 samples=20 until=end",
      "ambient=-60.0 opening=65.0 gap=2.5 samples=2 until=end",
      "ambient=auto opening=110.0 gap=2.5 samples=2 until=end",
    ]
  })
}
