import system { FakeDisk }

with Fs, Disk, FileInfo, FileControl = FakeDisk.new()

fn last_words_of(log: Str) -> Text {
  scratch = open_shot().make_scratch(Ticket { frame: 7, round: 1 })
  write(scratch.log, log)
  scratch.last_words()
}

test "the last words of a log are its last line, even that of a progress bar" {
  scratch = open_shot().make_scratch(Ticket { frame: 7, round: 1 })
  write(scratch.log, "")
  expect scratch.last_words() == ""
  write(scratch.log, "{"loading\n".repeat(100)}10%\r20%\r\n\n")
  expect scratch.last_words() == "20%"
}

test "a colored error is quoted without its colors" {
  expect last_words_of("\u{1b}[31mERROR: no license\u{1b}[0m\n\u{1b}[0m\n") == "ERROR: no license"
}

// These are what renderers, compilers and tput write to set colors.
table Color | code: Str {
  red       | "\u{1b}[1;31m"
  reset     | "\u{1b}[m"
  exact     | "\u{1b}[38;2;255;128;0m"
  by_colons | "\u{1b}[38:5:208m"
  erasing   | "\u{1b}[01m\u{1b}[K"
  tput      | "\u{1b}(B\u{1b}[m"
}

table Piece   | text: Str {
  word        | "mañana"
  like_a_code | "[31m"
  space       | " "
  line_break  | "\n"
  rewind      | "\r"
}

test "colors never change what's quoted" (pieces: List<(Piece, Color, u8)>) {
  var plain = "", colored = ""
  for (piece, color, times) in pieces.first_items(12) {
    plain += piece.text
    colored += piece.text + color.code.repeat(Int(times))
  }

  expect last_words_of(colored) == last_words_of(plain)
}

test "a code that was cut short is dropped, and a long line is quoted by its end" {
  expect last_words_of("oops\n\u{1b}{each("", "[", "[3", "(")}") == "oops"
  expect last_words_of("{"a".repeat(100_000)}\u{1b}[31m!\u{1b}[0m\n") == "{"a".repeat(199)}!"
}
