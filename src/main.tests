// These tests run the real main on a simulated machine, and so do those in end_to_end/.
import server/scenarios { CommandResult, run_command, start_command }

// Installs the program beside a folder, logs/, that has no log in it yet.
pub fn with_folder(scene: fn()) {
  others: List<(Str, [u8])> = [("logs/notes.txt", ""), ("logs/._cold.csv", "")]
  scenarios.run(main, autostart: false, files: others, scene)
}

test "the folder has to exist, and is the current one by default" with scenarios {
  with_folder(() => {
    expect run_command("garage", input: each("", "list\n"))
      == CommandResult { exit_code: 2, stderr: "warmup: \"garage\": no such file or folder\n" }
    expect run_command("", input: "list").stderr == "warmup: there are no .csv logs in the folder\n"
    expect run_command(each("logs logs", "--fast")).exit_code == 2
    expect run_command("--help").stdout.contains("usage")
  })
}

test "a reader that goes away ends the tool with 141" with scenarios {
  with_folder(() => {
    process = start_command("logs")
    process.close_output()
    process.type_text("help\n")
    expect process.wait_for_exit(1m) == 141
  })
}
