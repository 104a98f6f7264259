// Reads lines from a person at a terminal, or from a pipe.
import io
import screen_io
import system
import terminal
import extra/prompt

const label = "warmup> "

pub fn is_interactive() -> Bool { Terminal.is_terminal(:input) }

// Returns none at the end of the input. At a terminal, the arrow keys go through `history`.
pub fn read_line(history: [Text]) -> Text? {
  if not is_interactive() { return read_plain_line() }

  // The editor is made afresh, so that its history has each !! written out.
  var editor = prompt.Input.new(label, copy history)
  typed = terminal.prompt(screen => with screen_io.ScreenIo = screen {
    editor.read()
  }) catch terminal.NoTerminal(_) {
    // This terminal is too simple for the editor.
    _ = Stderr.write(label.bytes)
    return read_plain_line()
  }

  match typed {
    :text(line) => line
    :interrupted => ""
    :eof => none
  }
}

fn read_plain_line() -> Text? { (try io.read_stdin_line(system.no_limit)).utf8_lossy() }
