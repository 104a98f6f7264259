// Typing and pasting at a terminal.
import extra/tui
import server/scenarios { HostProcess, becomes_true, start_command }
import ./harness { with_commutes }

fn screen(app: HostProcess) -> Text {
  var pane = tui.Pane.new(100, 60, 0)
  _ = pane.push(app.terminal_output().bytes)
  pane.frame(0).text()
}

// Types the keys, and waits for the screen to show the text.
pub fn press(app: HostProcess, keys: Str, expected: Str) {
  app.type_text(keys)
  expect becomes_true(1s, () => screen(app).contains(expected))
}

// The keys that a terminal sends for a paste, and then Enter.
pub fn pasted(text: Str) -> Text { "\u{1b}[200~{text.replace("\n", "\r")}\u{1b}[201~\r" }

test "at a terminal, Up recalls a command, Ctrl-C drops a line and Ctrl-D quits" with scenarios {
  with_commutes(() => {
    app = start_command("logs", has_terminal: true)
    press(app, "", "warmup>")
    press(app, "cold\r", "within 14:57")
    press(app, "\u{1b}[A ambient=20\r", "within 9:17")
    expect screen(app).contains("warmup> cold ambient=20")
    press(app, "oops\u{3}", "oops")
    press(app, "zzz\r", "no log matches \"zzz\"")
    app.type_text("\u{4}")
    expect app.wait_for_exit(1s) == 0
  })
}

test "at a terminal, each pasted line is a command of its own" with scenarios {
  with_commutes(() => {
    app = start_command("logs", has_terminal: true)
    press(app, "", "warmup>")
    press(app, pasted("cold\nmild"), "within 10:12")
    expect screen(app).contains("within 14:57")
    app.type_text("\u{4}")
    expect app.wait_for_exit(1s) == 0
  })
}
