// An engine that reaches the opening temperature is healthy, slow or unsteady.
import server/scenarios
import ../main { with_folder }
import ./drives { chilly_drive, chilly_report }
import ./harness { answer, plain_csv, write_log }
import ./reports { Report }

test "a dip of 10 °C is healthy, a tenth more is unsteady, and a late opening is slow"
    with scenarios {
  dip = plain_csv(chilly_drive[..22] + [80, 72, 80, 88])
  late = [
    2, 5, 8, 11, 14, 17, 20, 23, 26, 28, 31, 33, 36, 38, 40, 43, 45, 47, 49, 51, 53, 55, 57, 59, 61,
    62, 64, 66, 67, 69, 71, 72, 74, 75, 76, 78, 79, 80, 82, 83, 84, 85, 87,
  ]

  healthy = Report { ..chilly_report, samples: "26 over 12:30", plateau: "82.0 °C" }
  unsteady = Report {
    ..healthy,
    verdict: "unsteady: reached 82.0 °C at 9:00, then fell to 71.9 °C",
  }

  slow = Report {
    ..chilly_report,
    samples: "51 over 25:00",
    model: "heating 6.5 °C/min, time constant 19.7 min, RMS error 0.3 °C",
    verdict: "slow: reached 82.0 °C, but not until 19:00",
  }

  with_folder(() => {
    write_log("exact", dip)
    write_log("under", dip.replace(",72\n", ",71.9\n"))
    write_log("tardy", plain_csv(late + List.filled(8, 88)))
    expect answer("exact\nunder\ntardy\ncompare")
      == [
        healthy.on("exact"),
        unsteady.on("under"),
        slow.on("tardy"),
        "Log        Ambient  Opening  Plateau  Expected  Verdict\n",
        "exact.csv   2.0 °C  82.0 °C  82.0 °C     12:46  healthy\n",
        "under.csv   2.0 °C  82.0 °C  82.0 °C     12:46  unsteady\n",
        "tardy.csv   2.0 °C  82.0 °C  88.0 °C     12:46  slow\n",
      ].join("")
  })
}
