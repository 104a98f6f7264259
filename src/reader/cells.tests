import ../coolant_log { CoolantLog, Sample }
import ../engines { with_ambient }
import ./helpers { problem, readings }
import ./log_file { parse }

test "a cell of just a dash is blank" {
  log = parse("time,coolant,ambient\n-,-,-\n0,-5, - \n1,\t- ,4\n")
  expect log == with_ambient(CoolantLog { samples: [Sample { at: 0s, coolant: -5 }] }, 4)
  expect problem("time,coolant\n0,--\n") == `line 2: coolant "--" isn't a number`
}

test "a time that can't be read is named by whether it has a colon" {
  expect problem("time,coolant\n7:00:00 AM,4\n7:00:30 AM,9\n")
    == `line 2: time "7:00:00 AM" isn't a clock time`
  expect problem("time,coolant\n2023-02-28 23:59:50,4\n2023-02-29 00:00:20,9\n")
    == `line 3: time "2023-02-29 00:00:20" isn't a clock time`
  expect problem("time,coolant\n7:00:00,4\n2024-01-12,9\n")
    == `line 3: time "2024-01-12" isn't a number`
}

test "times at the ends of their range don't run together" {
  expect problem("time,coolant\n-1e12,5\n1e12,6\n1.1e12,7\n")
    == `line 2: time "-1e12" is out of range`
}

test "milliseconds since 1970 are read exactly, as a clock time is" {
  expect readings("time_ms,coolant\n2473891199998,0\n2473934399996,0\n") == "0s 0.0, 43199.998s 0.0"
}
