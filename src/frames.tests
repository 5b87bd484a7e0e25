test "a range has two ends, or is a single frame" {
  expect FrameRange.read("1001-1240") == FrameRange { first: 1001, last: 1240 }
  expect FrameRange.read("7") == FrameRange { first: 7, last: 7 }
  expect FrameRange.read("-10--2") == FrameRange { first: -10, last: -2 }
}

test "a range that's backward, incomplete or too large is refused" {
  expect FrameRange.read(each("", "-", "5-", "9-1", "1-2-3", "a-b", "1 - 2", "1-10000000")) is none
}

test "a range reads back as it's printed" (range: FrameRange) {
  expect FrameRange.read("{range}") == range
}

fn name(pattern: Str, frame: FrameNumber) -> Text? { NamePattern.read(pattern)?.name_of(frame) }

test "the hashes become the padded frame number" {
  expect name("beauty.####.exr", 42) == "beauty.0042.exr"
  expect name("##", 1001) == "1001"
  expect name("f####", -5) == "f-005"
}

test "a pattern is one file name, with one run of hashes" {
  expect NamePattern.read(each("", "beauty.exr", "v#.####.exr", "../####.exr")) is none
}

test "different frames have different names" (a: FrameNumber, b: FrameNumber) {
  expect (name("f####.exr", a) == name("f####.exr", b)) == (a == b)
}
