fn names(pattern: Str = "f.##") -> NamePattern {
  NamePattern.read(pattern) else panic("it's a pattern")
}

test "a line reads back, but only for its own name" (entry: Entry) {
  line = entry.line(names())
  expect parse(line, names()) == entry and parse(line, names("g.##")) is none
}

test "a line that's cut short or has a wrong byte is refused" (entry: Entry, at: u8, byte: u8) {
  var line = entry.line(names()).into_bytes()
  position = Int(at) % line.size
  expect parse(line[..position], names()) is none
  if line[position] == byte { return }

  line[position] = byte
  expect parse(line, names()) is none
}
