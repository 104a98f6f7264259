// Settings, recalls, compare, help and mistakes.
import server/scenarios { CommandResult, becomes_true, run_command, start_command, write_file }
import ../engines { Engine }
import ../main { with_folder }
import ./harness { answer, mild, with_commutes }

fn verdicts(input: Str) -> List<Text> {
  lines = answer(input).lines().map(line => Text(line.trim()))
  lines.filter_map(line => Text(try line.strip_prefix("Verdict")?.trim().cut(':').0))
}

test "a setting applies to one fit, or with set to all that follow" with scenarios {
  with_commutes(() => {
    expect verdicts("mild opening=92\nmild\nset opening=92\nmild\n")
      == ["STUCK OPEN", "slow", "STUCK OPEN"]
    expect answer("cold gap=4").contains("No verdict  a gap of 5s at 0:00")
    expect answer("cold samples=302")
      .contains("No verdict  too few samples (301, and it takes 302)")
    expect answer("cold ambient=20").contains("Expected  82.0 °C within 9:17")
  })
}

test "a set with a mistake in it changes nothing" with scenarios {
  with_folder(() => {
    expect run_command("logs", input: "set opening=92 gap=0\nset\n").stdout == answer("set")
  })
}

test "an earlier fit can be recalled, and changed" with scenarios {
  with_commutes(() => {
    expect answer("cold opening=92\n!! mild\n!1 ambient=0")
      == answer("cold opening=92\nmild opening=92\ncold opening=92 ambient=0")
    expect answer("list\n!! mild\nhistory").ends_with("!1  list\n!2  list mild\n!3  history\n")
  })
}

test "a recall reads the log afresh, and compare keeps what each fit found" with scenarios {
  with_commutes(() => {
    app = start_command("logs")
    app.type_text("mild\n")
    expect becomes_true(1s, () => app.stdout().contains("Verdict   slow"))
    write_file("logs/{mild}", Engine { ambient: 15, rise: 50, time_constant: 300 }.csv(25m))
    app.type_text("!!\ncompare\n")
    app.close_input()
    expect app.wait_for_exit(1s) == 0
    expect app.stdout().lines().last_items(2) == [
      "{mild}  15.0 °C  82.0 °C  84.0 °C     10:12  slow",
      "{mild}  15.0 °C  82.0 °C  65.0 °C     10:12  STUCK OPEN",
    ]
  })
}

test "compare sets a cold morning beside a mild one" with scenarios {
  with_commutes(() => {
    lines = answer("cold opening=88\n!! mild\ncold gap=1\ncompare").lines()
    expect lines.last_items(4) == [
      "Log                          Ambient  Opening  Plateau  Expected  Verdict",
      "2024-01-12_commute_cold.csv  -8.0 °C  88.0 °C  61.9 °C     16:21  STUCK OPEN",
      "2024-04-03_commute_mild.csv  15.0 °C  88.0 °C  84.9 °C     11:21  STUCK OPEN",
      "2024-01-12_commute_cold.csv        -        -        -         -  no verdict",
    ]
    expect run_command("logs", input: "compare").stderr == "warmup: nothing has been fitted yet\n"
  })
}

test "help lists every setting" with scenarios {
  with_folder(() => {
    expect answer("help").contains("\n{each("ambient", "opening", "gap", "samples", "until")}=")
  })
}

test "a mistake is reported, and the next line still runs" with scenarios {
  with_commutes(() => {
    expect run_command("logs", input: "zzz\nlist mild\n") == CommandResult {
      exit_code: 1,
      stdout: "{mild}\n",
      stderr: "warmup: no log matches \"zzz\" (try list or help)\n",
    }
  })
}
