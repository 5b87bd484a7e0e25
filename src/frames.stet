// Frame numbers, the range of them to render, and the names that frames get in the shot folder.
import system

// Seven digits are enough for frames that are numbered by time code, at 60 a second.
pub type FrameNumber = Int where -9_999_999 <= it <= 9_999_999

// Both ends are included. It's written as 1001-1240, or as 1001 for a single frame.
pub data FrameRange { first: FrameNumber, last: FrameNumber } where first <= last

pub fn FrameRange.size(self) -> Int { @last - @first + 1 }

pub FrameRange is Shown {
  fn text(self) -> Text { "{@first}-{@last}" }
}

pub FrameRange is FromText {
  misfit = "must be a range such as 1001-1240, with at most 7 digits in each number"

  fn read(text: Str) -> FrameRange? {
    // A dash that comes first is a minus sign.
    sign = if text.starts_with("-") { "-" } else { "" }
    (digits, rest) = text.trim_prefix(sign).cut('-')
    first = try parse_number("{sign}{digits}")
    last = if rest is some(written) { try parse_number(written) } else { first }
    if first <= last { FrameRange { first, last } } else { none }
  }
}

fn parse_number(text: Str) -> FrameNumber? { FrameNumber.of(try text.to_int()) }

// A name such as beauty.####.exr, where the hashes stand for the frame's number, padded with zeros.
pub type NamePattern { prefix: Text, width: Size, suffix: Text }

pub NamePattern is Shown {
  fn text(self) -> Text { "{@prefix}{"#".repeat(@width)}{@suffix}" }
}

pub NamePattern is FromText {
  misfit = "must be a file name with one run of #, such as beauty.####.exr"

  fn read(text: Str) -> NamePattern? {
    if system.FileName.of(text) is none { return none }
    start = try text.find('#')
    end = text.skip(start, "#")
    if text[end..].has('#') { return none }
    NamePattern { prefix: text[..start], width: end - start, suffix: text[end..] }
  }
}

pub fn NamePattern.name_of(self, frame: FrameNumber) -> Text {
  "{@prefix}{frame.zero_pad(@width)}{@suffix}"
}

// No frame can take another's place in the shot folder.
pub proof fn names_differ(names: NamePattern, a: FrameNumber, b: FrameNumber) {
  claim if a != b { names.name_of(a) != names.name_of(b) }
}
