// The folder of logs. It's read afresh for each command, so a new log shows up at once.
import io

fn is_log(entry: io.Entry) -> Bool {
  entry.stat.kind is :file | :link
    and entry.name.lower_ascii().ends_with(".csv")
    and not entry.name.starts_with(".")
}

pub fn log_names(folder: Path) -> List<Text> {
  io.list(folder).filter(is_log).map(entry => entry.name)
}

pub fn read_log(folder: Path, name: Str) -> List<u8> { io.read("{folder}/{name}") }
