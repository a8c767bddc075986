// Short ways to write the inputs of a test.
import ./schedule { Assignment, Part }
import ./seconds { Span, timestamp }
import ./station_log { StationLog }

// Reads a log whose times are seconds since 1970, as in "0 turn A; 5.5 track A".
pub fn log_of(station: Str, entries: Str) -> StationLog {
  var text = "station {station}\n"
  for entry in entries.split(';') {
    (at, some(event)) = entry.trim().cut(' ') else panic("an entry has a time and an event")
    (second, fraction) = at.cut('.')
    stamp = timestamp(second.to_int() else panic("a time is a number"))
    text.add("{stamp.trim_suffix("Z")}.{fraction else "0"}Z {event}\n")
  }

  station_log.read(text)
}

// A station's part of an observation that's named after its source.
pub fn assignment_of(source: Str, from: Int, to: Int) -> Assignment {
  Assignment { name: source.lower_ascii(), source, span: Span { from, to } }
}

pub fn part_at(station: Str, from: Int, to: Int) -> Part {
  Part { station, span: Span { from, to } }
}
