import ./log_file { parse }

test "a degree sign is read in Latin-1" {
  expect parse(concat(["time,coolant ", [0xb0], "F\n0,50\n"])).samples[0].coolant == 10
}

test "a degree sign in another encoding, or after a word in another script, still counts" {
  // These are the bytes of DOS, Mac Roman, GBK and Shift JIS, and DOS's once it's been converted.
  signs: List<List<u8>> = [
    [0xf8],
    [0xa1],
    [0xa1, 0xe3],
    [0x81, 0x8b],
    copy "ø".bytes,
    copy "温度".bytes,
  ]
  for sign in signs {
    expect parse(concat(["time,coolant", sign, "F\n0,50\n"])).samples[0].coolant == 10
  }
}

test "a byte that isn't UTF-8 doesn't spoil the rest of a heading" {
  expect parse(concat(["time,ECT℉,caf", [0xe9], "\n0,50,\n"])).samples[0].coolant == 10
}
