// Choosing a log by part of its name, and listing the logs.
import server/scenarios { write_file }
import ../main { with_folder }
import ./drives { chilly_drive, chilly_report }
import ./harness { answer, cold, mild, plain_csv, with_commutes, write_log }
import ./reports { no_verdict, stuck_open }

test "a fragment picks the best match, and names the others" with scenarios {
  with_commutes(() => {
    lines = answer("cold\n").lines().map(line => Text(line))
    expect lines[0] == cold
    expect lines[6] == "  Verdict   {stuck_open}"
    expect lines[7..] == ["Also matched: {mild}"]
    for day in 1..=4 { write_log("cold{day}", "") }
    expect answer("cold1").starts_with("cold1.csv\n")
    expect answer("cold").ends_with(" and 2 more\n")
  })
}

test "list shows only logs, with their names made safe" with scenarios {
  with_commutes(() => {
    expect answer("list\n\nlist 01-12\nquit\nlist\n") == "{mild}\n{cold}\n{cold}\n"
    write_file("logs/x\u{1b}.CSV", "")
    expect answer("list x") == "x\u{fffd}.CSV\n"
  })
}

test "logs are the folder's own .csv files, and are chosen in any case" with scenarios {
  with_folder(() => {
    write_log("run", plain_csv(chilly_drive))
    for name in ["run1", "run2", "run3", "run4", ".run5"] { write_log(name, "time,coolant\n") }
    write_file("logs/Van.CSV", "time,coolant\n")
    write_file("logs/run6.txt", "time,coolant\n")
    write_file("logs/old/run7.csv", "time,coolant\n")
    expect answer("list") == "run4.csv\nrun3.csv\nrun2.csv\nrun1.csv\nrun.csv\nVan.CSV\n"
    expect answer("list run") == "run.csv\nrun4.csv\nrun3.csv\nrun2.csv\nrun1.csv\n"
    expect answer("RUN")
      == chilly_report.on("run") + "Also matched: run4.csv, run3.csv, run2.csv and 1 more\n"
    expect answer("v an") == "Van.CSV\n  No verdict  too few samples (0, and it takes 20)\n"
  })
}

test "fit chooses a log whose name is a command's" with scenarios {
  with_folder(() => {
    write_log("list", "time,coolant\n")
    write_log("help", "time,coolant\n")
    expect answer("fit list\nfit help\ncompare")
      == [
        no_verdict("list", "too few samples (0, and it takes 20)"),
        no_verdict("help", "too few samples (0, and it takes 20)"),
        "Log       Ambient  Opening  Plateau  Expected  Verdict\n",
        "list.csv        -        -        -         -  no verdict\n",
        "help.csv        -        -        -         -  no verdict\n",
      ].join("")
  })
}
