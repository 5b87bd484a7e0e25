// Picks what the report quotes from a log.

// The most of a line that's quoted.
const max_quote_bytes = 200

const escape = '\u{1b}'

// What may come before the last character of an escape sequence (ECMA-48), with and without a `[`.
const control_bytes = ascii_set_where(c => c is ' '..='?')
const intermediate_bytes = ascii_set_where(c => c is ' '..='/')

// Returns the last line that isn't blank. A progress bar ends its lines with CR.
pub fn last_line(log: Str) -> Text {
  plain = without_colors(log).replace("\r", "\n")
  (plain.trim().lines().last() else "").last_bytes(max_quote_bytes)
}

// Drops codes such as ESC [ 31 m, and those that come with them, such as ESC [ K and ESC ( B.
fn without_colors(text: Str) -> Text {
  var plain = List<u8>(), is_first = true
  for piece in text.bytes.split(escape) {
    plain.extend(if is_first { piece } else { after_code(piece) })
    is_first = false
  }

  plain.utf8_lossy()
}

// Takes what follows an ESC. The code may have been cut short.
fn after_code(piece: [u8]) -> [u8] {
  end = if piece.starts_with("[") {
    piece.skip(1, control_bytes)
  } else {
    piece.skip(0, intermediate_bytes)
  }

  if piece.get(end) is some('0'..='~') { piece[end + 1..] } else { piece[end..] }
}
