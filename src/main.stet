// warmup [FOLDER]
//
// Reads commands a line at a time, and prints each one's answer.
import cli
import io
import system
import ./folder
import ./keyboard { Keyboard }
import ./session { Session }

// Diagnoses a stuck-open thermostat from a folder of coolant logs. Type help at the prompt.
data Options { logs: cli.File? }

Options is cli.Cli { logs as "FOLDER" }

// No log is ever changed.
claim never uses files except [files.read]
claim never uses programs

fn print_answer(text: Str) {
  claim if succeeds { io.printed() == text }

  io.with_stdout(add => add(text))
}

fn complain(exit_code: u8, message: Str) -> u8 {
  io.report(exit_code, "warmup: {system.unquoted_line(message)}")
}

// Returns 1 if a line of a script couldn't be carried out.
fn converse(logs: Path) -> u8 {
  // The session is given each line as it was typed, and what's printed is its answer to that line.
  claim before Session.run(_, line) {
    last Keyboard.read_line(_, _) returned typed and typed == line
  }

  claim before print_answer(text) { last Session.run(_, _) returned answer and answer == text }

  var state = Session(logs), keys = Keyboard(), exit_code: u8 = 0
  if keyboard.is_interactive() {
    Console.print("Type part of a log's name, or list, or help.")
  }

  while keys.read_line(state.history.lines) is some(line) {
    answer = state.run(line) catch mistake {
      exit_code = complain(1, mistake.message)
      continue
    }

    text = answer else break
    print_answer(text)
  }

  if keyboard.is_interactive() { 0 } else { exit_code }
}

fn main() -> u8 {
  options = cli.read<Options>("warmup") catch e { return cli.report(e) }
  logs: Path = if options.logs is some(named) { named.path() } else { "." }
  _ = folder.log_names(logs) catch e { return complain(2, "{e}") }
  converse(logs) catch e { complain(2, "{e}") }
}
