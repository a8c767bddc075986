// Short ways to write a test's inputs, and the mistake that it expects.
import ./input { Mistake }
import ./schedule { Assignment, Part }
import ./seconds { Span, timestamp }
import ./station_log { StationLog }

// A line of a log, from an entry whose time is in seconds since 1970, as in "5.5 track A".
pub fn log_line(entry: Str) -> Text {
  (at, event) = entry.trim().cut(' ')
  (second, fraction) = at.cut('.')
  var stamp = timestamp(second.to_int() else panic("a time is a number"))
  if fraction is some(digits) { stamp = stamp.replace("Z", ".{digits}Z") }
  "{stamp} {event else ""}\n"
}

// A log's text, from entries like log_line's with `;` between them, as in "0 turn A; 5.5 track A".
pub fn text_of_log(entries: Str, station: Str = "Ht") -> Text {
  lines = entries.split(';').filter(entry => not entry.is_blank()).map(entry => log_line(entry))
  "station {station}\n{lines.join("")}"
}

// The same log, as the program reads it.
pub fn read_log(entries: Str, station: Str = "Ht") -> StationLog {
  station_log.read(text_of_log(entries, station))
}

// The mistake that `read` fails with, as "line: message", or else "none".
pub fn mistake_from(read: fn() fails Mistake) -> Text {
  read() catch e { return "{e.line}: {e.message}" }
  "none"
}

// A station's part of an observation that's named after its source.
pub fn assignment_of(source: Str, from: Int, to: Int) -> Assignment {
  Assignment { name: source.lower_ascii(), source, span: Span { from, to } }
}

pub fn part_at(station: Str, from: Int, to: Int) -> Part {
  Part { station, span: Span { from, to } }
}
