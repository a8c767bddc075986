// Reads the schedule, a CSV file with a row for each observation.
import csv
import ./input { Mistake, read_instant, read_name }
import ./seconds { Second, Span }

pub data Observation {
  name: Text,
  source: Text,
  span: Span,
  stations: List<Text>,  // They're sorted, so that a pair is always named the same way.
}

// The observations are in order of their starts, and no station is in two of them at once.
pub type Schedule {
  pub readonly observations: List<Observation>,
  pub readonly stations: List<Text>,
}

data Row { line: Int, observation: Observation }

const columns = ["observation", "source", "start", "seconds", "stations"]

pub fn read(text: Str) -> Schedule {
  var rows = read_rows(text) catch csv.ParseError(e) {
    fail Mistake { line: e.line, message: "{e.kind.message()}" }
  }

  if rows.is_empty() {
    fail Mistake { line: 1, message: "the schedule has no observations" }
  }

  check_names(rows)
  check_size(rows)
  rows.sort_by(row => row.observation.span.from)
  check_bookings(rows)
  Schedule {
    observations: rows.map(row => row.observation),
    stations: Set.of(rows.flat_map(row => row.observation.stations)).keys().sorted(),
  }
}

fn read_rows(text: Str) -> List<Row> {
  var reader = csv.named_reader(text, ','), rows = List<Row>()
  reader.rename_columns(name => name.trim().lower_ascii())
  for column in columns {
    if not reader.names.has(column) {
      fail Mistake { line: reader.line, message: "the header has no column '{column}'" }
    }
  }

  while reader.next() {
    rows.push(Row { line: reader.line, observation: read_row(reader) })
  }

  rows
}

fn cell(reader: csv.Reader, column: Str) -> Str {
  (reader.get(column) else panic("the header was checked")).trim()
}

fn read_row(reader: csv.Reader) -> Observation {
  line = reader.line
  Observation {
    name: read_name(cell(reader, "observation"), "observation", line),
    source: read_name(cell(reader, "source"), "source", line),
    span: read_span(cell(reader, "start"), cell(reader, "seconds"), line),
    stations: read_stations(cell(reader, "stations"), line),
  }
}

fn read_span(start_text: Str, length_text: Str, line: Int) -> Span {
  start = read_instant(start_text, line)
  if start.nanos != 0 {
    fail Mistake { line, message: "the start has to be a whole second" }
  }

  length = length_text.to_int()
    else fail Mistake { line, message: "'{length_text}' isn't a whole number of seconds" }
  if length < 1 {
    fail Mistake { line, message: "an observation lasts at least a second" }
  }

  to = end_of(start.second, length)
    else fail Mistake { line, message: "the observation ends after the year 9999" }
  Span { from: start.second, to }
}

fn end_of(start: Second, length: Int) -> Second? { Second.of(try length.checked_add(start)) }

fn read_stations(text: Str, line: Int) -> List<Text> {
  stations = text.words().map(word => read_name(word, "station", line)).sorted()
  if stations.size < 2 {
    fail Mistake { line, message: "an observation needs two stations" }
  }

  for i in 1..stations.size {
    if stations[i - 1] == stations[i] {
      fail Mistake { line, message: "{stations[i]} is listed twice" }
    }
  }

  stations
}

fn check_names(rows: [Row]) {
  var names = Set<Str>()
  for row in rows {
    name = row.observation.name
    if names.has(name) {
      fail Mistake { line: row.line, message: "there's already an observation {name}" }
    }

    names.add(name)
  }
}

// Every total in the report is part of the seconds of all pairs, so it fits if they do.
fn check_size(rows: [Row]) {
  var total = 0
  for row in rows {
    total = add_pair_seconds(total, row.observation)
      else fail Mistake { line: row.line, message: "the schedule has too many seconds to count" }
  }
}

fn add_pair_seconds(total: Int, observation: Observation) -> Int? {
  count = observation.stations.size
  pairs = (try count.checked_mul(count - 1)) / 2
  total.checked_add(try pairs.checked_mul(observation.span.size()))
}

// `rows` have to be in order of their starts.
fn check_bookings(rows: [Row]) {
  var latest = Map<Str, Size>()
  for index, row in rows {
    for station in row.observation.stations {
      if latest.get(station) is some(earlier) {
        booked = rows[earlier].observation
        if booked.span.to > row.observation.span.from {
          fail Mistake { line: row.line, message: "{station} is still in {booked.name} then" }
        }
      }

      latest[station] = index
    }
  }
}
