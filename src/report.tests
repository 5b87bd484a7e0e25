test "missing frames are listed as ranges" {
  expect as_ranges([-2, -1, 0, 3, 7, 8, 9, 11]) == "-2-0, 3, 7-9, 11"
}

test "times are shown to the nearest second" {
  expect as_clock(59.5s) == "0:01:00" and as_clock(31h + 5m + 9.4s) == "31:05:09"
}
