// Choosing a log by part of its name, and listing the logs.
import server/scenarios { write_file }
import ./harness { answer, cold, mild, with_commutes, write_log }
import ./reports { stuck_open }

test "a fragment picks the best match, and names the others" with scenarios {
  with_commutes(() => {
    lines = answer("cold\n").lines().map(line => Text(line))
    expect lines[0] == cold
    expect lines[6] == "  Verdict   {stuck_open}"
    expect lines[7..] == ["Also matched: {mild}"]
    for day in 1..=4 { write_log("cold{day}", "") }
    expect answer("cold1").starts_with("cold1.csv\n")
    expect answer("cold").ends_with(" and 2 more\n")
  })
}

test "list shows only logs, with their names made safe" with scenarios {
  with_commutes(() => {
    expect answer("list\n\nlist 01-12\nquit\nlist\n") == "{mild}\n{cold}\n{cold}\n"
    write_file("logs/x\u{1b}.CSV", "")
    expect answer("list x") == "x\u{fffd}.CSV\n"
  })
}
