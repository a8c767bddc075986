// What the schedule and the logs have in common: names, times and the way that a mistake is told.
import time
import ./seconds { Second }

// A mistake in an input file. `line` counts from 1.
pub data Mistake { line: Int, message: Text }

pub fn decode(bytes: [u8]) -> Text {
  if bytes.utf8() is some(text) { return text }
  index = bytes.split('\n').list().find_where(line => line.utf8() is none)
    else panic("lines of UTF-8 join up to UTF-8")
  fail Mistake { line: index + 1, message: "the line isn't UTF-8" }
}

// Otherwise what follows such a break would pass for part of a note or a comment.
pub fn check_no_breaks(text: Str, line: Int) {
  if has_line_break(text) {
    fail Mistake { line, message: "the line has a break in it that isn't LF or CR LF" }
  }
}

pub fn has_line_break(text: Str) -> Bool { text.chars.any(is_line_break) }

// The characters at which an editor or a terminal may start a new line.
fn is_line_break(char: Char) -> Bool {
  char is '\n' | '\r' | '\u{b}' | '\u{c}' | '\u{85}' | '\u{2028}' | '\u{2029}'
}

// The name of a station, a source, an observation or a fault. It's one word, and safe to print.
pub fn read_name(text: Str, kind: Str, line: Int) -> Text {
  if text.is_empty() { fail Mistake { line, message: "the {kind} has no name" } }
  if text.chars.any(char => char.is_space() or char.is_unsafe_to_print()) {
    fail Mistake { line, message: "the {kind}'s name has a space or a control character" }
  }

  text
}

const nanos_per_second = 1_000_000_000

// `nanos` is how far into that second the instant is. A leap second has no number of its own, so
// its instants belong to the next second, and come before its start: their `nanos` are negative.
pub data Instant { second: Second, nanos: Int }

Instant is Ordered

pub fn Instant.is_whole_second(self) -> Bool { @nanos % nanos_per_second == 0 }

// The first second that starts at this instant or after it.
pub fn Instant.rounded_up(self) -> Int {
  if @nanos > 0 { @second + 1 } else { @second }
}

pub fn read_instant(text: Str, line: Int) -> Instant {
  stamp = time.Timestamp.parse(text) catch _ {
    fail Mistake { line, message: "'{text}' isn't a time like 2027-01-05T17:00:00Z" }
  }

  (second, nanos) = stamp.to_parts()

  // The parser turns a leap second into the next one, so only the text still shows it. Any text
  // that it accepts begins like 2016-12-31T23:59:60, with the seconds in this place.
  is_leap = text[17..19] == "60"
  Instant { second, nanos: if is_leap { nanos - nanos_per_second } else { nanos } }
}

pub fn ends_with_time(word: Str) -> Bool {
  any from in 0..word.size { time.parse(word.bytes[from..]) is not none }
}

expect read_instant("1970-01-01T02:00:01.25+02:00", 1) == Instant { second: 1, nanos: 250_000_000 }
expect read_instant("1970-01-01T00:00:01", 7) fails Mistake { line: 7, .. }
expect read_name("3C\u{1b}273", "source", 7) fails Mistake { line: 7, .. }
expect decode([10, 10, 0xff, 10]) fails Mistake { line: 3, .. }
