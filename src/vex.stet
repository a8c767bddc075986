// Reads the scans of a VEX schedule.
import time
import unicode
import ./draft { Draft, DraftPart, Offsets }
import ./input { Mistake, read_instant, read_name }
import ./seconds { Second }
import ./vex_block

// What a scan has said so far.
data Scan {
  line: Int,
  name: Text,
  start: Second? = none,
  source: Text? = none,
  parts: List<DraftPart> = [],
}

pub fn each_draft(text: Str, handle: fn(Draft) fails Mistake) {
  var open: Scan? = none
  vex_block.each_statement(text, statement => {
    line = statement.line
    (key, value) = statement.text.cut('=')
    words = key.words().list()
    if value is none and words is ["scan", name] {
      if open is some(scan) { fail scan.lacks("endscan") }
      open = Scan { line, name: read_name(name, "observation", line) }
    } else if value is none and words is ["endscan"] {
      scan = open.take() else fail outside_scan(line)
      handle(scan.finish())
    } else {
      edit scan = open else fail outside_scan(line)
      scan.add(key.trim(), value, line)
    }
  })

  if open is some(scan) { fail scan.lacks("endscan") }
}

fn outside_scan(line: Int) -> Mistake { Mistake { line, message: "expected 'scan NAME;'" } }

fn Scan.lacks(self, keyword: Str) -> Mistake {
  Mistake { line: @line, message: "the scan has no '{keyword}'" }
}

fn Scan.add(edit self, key: Str, value: Str?, line: Int) {
  // Otherwise a missing `;` would hide the next statement in text that's ignored.
  if value is some(text) and text.has('=') {
    fail Mistake { line, message: "the statement has a second '=', so a ';' may be missing" }
  }

  match (key, value) {
    ("start", some(text)) if @start is none => @start = read_start(text.trim(), line)
    ("source", some(text)) if @source is none => @source = read_source(text.trim(), line)
    ("start" | "source", some(_)) => fail Mistake {
      line,
      message: "the scan already has a '{key}'",
    }
    ("station", some(text)) => @parts.push(read_part(text, line))
    ("mode" | "intent" | "data_transfer", some(text)) => check_ignored(text.split(':').list(), line)
    else => fail Mistake {
      line,
      message: "expected 'endscan;', or start, source, station, mode, intent or data_transfer with '='",
    }
  }
}

// A missing `;` leaves no second `=` if the station after it lacks its own.
fn check_ignored(fields: [Str], line: Int) {
  // The search comes first because splitting every field into words is slower.
  if fields.any(field => field.contains("station") and unicode.words(field).has("station")) {
    fail Mistake { line, message: "the statement runs on into 'station', so a ';' may be missing" }
  }
}

fn Scan.finish(take self) -> Draft {
  start = @start else fail @lacks("start")
  source = @source else fail @lacks("source")
  Draft { line: @line, name: @name, source, start, parts: @parts }
}

fn read_start(text: Str, line: Int) -> Second {
  mistake = Mistake { line, message: "'{text}' isn't a time like 2027y005d17h00m00s" }
  shape = text.bytes.map(byte => if byte.is_digit() { '0' } else { byte })
  if shape != "0000y000d00h00m00s".bytes { fail mistake }
  date = date_of(text[..4], text[5..8])
    else fail Mistake { line, message: "{text[..4]} has no day {text[5..8]}" }

  // The time is read as a CSV's is, so that the two agree on leap seconds.
  start = read_instant("{date}T{text[9..11]}:{text[12..14]}:{text[15..17]}Z", line) catch _ {
    fail mistake
  }

  start.second
}

fn date_of(year: Str, day_of_year: Str) -> time.Date? {
  new_year = try time.Date.of(try year.to_int(), 1, 1)
  date = try new_year.plus_days((try day_of_year.to_int()) - 1)
  if date.year == new_year.year { date } else { none }
}

fn read_source(text: Str, line: Int) -> Text {
  if text.has(':') {
    fail Mistake { line, message: "expected 'source = NAME;', with no other fields" }
  }

  read_name(text, "source", line)
}

fn read_part(text: Str, line: Int) -> DraftPart {
  fields = text.split(':').list()
  [station, from, to, ..] = fields else fail Mistake {
    line,
    message: "expected a station and its part, like 'Ht : 10 sec : 60 sec'",
  }

  check_ignored(fields[3..], line)
  DraftPart {
    station: read_name(station.trim(), "station", line),
    offsets: Offsets.of(read_seconds(from, line), read_seconds(to, line), line),
  }
}

fn read_seconds(text: Str, line: Int) -> Int {
  if text.words().list() is [number, "sec"] and number.to_int() is some(count) { return count }
  fail Mistake { line, message: "'{text.trim()}' isn't a whole number of seconds, like '60 sec'" }
}
