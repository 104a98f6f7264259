// Reads lines from a person at a terminal, or from a pipe.
import io
import screen_io
import system
import terminal
import extra/prompt

const label = "warmup> "

pub fn is_interactive() -> Bool { Terminal.is_terminal(:input) }

// A paste can enter several lines at once, and those after the first wait here.
pub type Keyboard { waiting: Deque<Text> }

pub fn Keyboard.new() -> Keyboard { Keyboard { waiting: Deque() } }

// Returns none at the end of the input. At a terminal, the arrow keys go through `history`.
pub fn Keyboard.read_line(edit self, history: [Text]) -> Text? {
  if @waiting.is_empty() {
    entered = try read_entry(history)
    for line in entered.split('\n') { @waiting.push_back(line) }
  }

  @waiting.pop_front() else panic("even an empty entry has a line")
}

fn read_entry(history: [Text]) -> Text? {
  if not is_interactive() { return read_plain_line() }

  // The editor is made afresh, so that its history has each !! written out.
  var editor = prompt.Input.new(label, copy history)
  typed = terminal.prompt(screen => with screen_io.ScreenIo = screen {
    editor.read()
  }) catch terminal.NoTerminal(_) {
    // This terminal is too simple for the editor.
    _ = Stderr.write(label.bytes)
    return read_plain_line()
  }

  match typed {
    :text(entered) => entered
    :interrupted => ""
    :eof => none
  }
}

fn read_plain_line() -> Text? { (try io.read_stdin_line(system.no_limit)).utf8_lossy() }
