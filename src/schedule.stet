// Reads the schedule, a CSV file with a row for each observation.
import csv
import ./input { Mistake, read_instant, read_name }
import ./seconds { Second, Span }

pub data Observation {
  name: Text,
  source: Text,
  span: Span,
  stations: List<Text>,  // They're sorted, so that a pair is always named the same way.
} where span.from < span.to

// An observation as one station has it: `span` is that station's own part.
pub data Assignment { name: Text, source: Text, span: Span } where span.from < span.to

pub fn Observation.assignment(self) -> Assignment {
  Assignment { name: @name, source: @source, span: @span }
}

pub spec fn Observation.has_pair(self, a: Text, b: Text) -> Bool {
  a < b and @stations.has(a) and @stations.has(b)
}

// The seconds that are scheduled for all of its pairs together.
pub spec fn Observation.pair_seconds(self) -> Int {
  @stations.size * (@stations.size - 1) / 2 * @span.size()
}

pub type Schedule {
  pub readonly observations: List<Observation>,
  pub readonly stations: List<Text>,
}
  // The observations are in order of their starts.
  claim every j in 0..@observations.size {
    every i in 0..j { @observations[i].span.from <= @observations[j].span.from }
  }
  // No station is in two of them at once.
  claim every j in 0..@observations.size {
    every i in 0..j { not clash(@observations[i], @observations[j]) }
  }
  claim @observations.size > 0
  claim every observation in @observations { is_line_up(observation.stations) }
  claim every observation in @observations {
    every station in observation.stations { @stations.has(station) }
  }

// Whether there are two or more names, in order and with none twice.
pub spec fn is_line_up(names: [Text]) -> Bool {
  names.size >= 2 and every j in 0..names.size {
    every i in 0..j { names[i] < names[j] }
  }
}

// Whether two observations need one station in the same second.
pub spec fn clash(a: Observation, b: Observation) -> Bool {
  max(a.span.from, b.span.from) < min(a.span.to, b.span.to)
    and any station in a.stations { b.stations.has(station) }
}

type Row { line: Int, observation: Observation }
  claim is_line_up(@observation.stations)

const columns = ["observation", "source", "start", "seconds", "stations"]

pub fn read(text: Str) -> Schedule {
  rows = read_rows(text) catch csv.ParseError(e) {
    fail Mistake { line: e.line, message: "{e.kind.message()}" }
  }

  arrange(rows)
}

fn arrange(take rows: List<Row>) -> Schedule {
  // No row is lost or repeated.
  claim if succeeds {
    is_permutation(result.observations, (old rows).map(row => row.observation))
  }

  if rows.is_empty() {
    fail Mistake { line: 1, message: "the schedule has no observations" }
  }

  check_names(rows)
  check_size(rows)
  rows.sort_by(row => row.observation.span.from)
  check_bookings(rows)
  Schedule { observations: rows.map(row => row.observation), stations: stations_in(rows) }
}

fn stations_in(rows: [Row]) -> List<Text> {
  claim every row in rows {
    every station in row.observation.stations { result.has(station) }
  }

  var stations = Set<Text>()
  for row in rows { stations.extend(row.observation.stations) }
  stations.keys().sorted()
}

fn read_rows(text: Str) -> List<Row> {
  // A named reader would refuse two columns with one heading, even ones that are ignored.
  var reader = csv.reader(text, ','), rows = List<Row>()
  headings = read_header(edit reader)
  while next_row(edit reader) {
    rows.push(Row { line: reader.line, observation: read_row(headings, reader.row, reader.line) })
  }

  rows
}

// Spreadsheets export a blank line as a row of empty cells, so those are passed over too.
fn next_row(edit reader: csv.Reader) -> Bool {
  while reader.next() {
    if reader.row.any(text => not text.trim().is_empty()) { return true }
  }

  false
}

fn read_header(edit reader: csv.Reader) -> List<Text> {
  line = if next_row(edit reader) { reader.line } else { 1 }  // A blank file leaves no headings.
  check_quotes(reader.row, line)
  headings = reader.row.map(heading => heading.trim().lower_ascii())
  for column in columns {
    count = headings.count(heading => heading == column)
    if count == 0 {
      fail Mistake { line, message: "the header has no column '{column}'" }
    }

    if count > 1 { fail csv.ParseError { line, kind: :duplicate_column } }
  }

  headings
}

// Two stray quotes, such as ditto marks, make one cell of the rows between them.
fn check_quotes(cells: [Text], line: Int) {
  if cells.any(text => holds_row(text)) {
    fail Mistake { line, message: "a quote runs on into another row" }
  }
}

// A real note may have several lines too, so this looks for a row's commas, with a time among them.
fn holds_row(text: Str) -> Bool {
  text.has('\n')
    and text.count(",") >= columns.size
    and text.lines().any(line => line.split(',').any(part => input.is_time(part.trim())))
}

fn cell(headings: [Text], cells: [Text], column: Str) -> Str {
  cells[headings.find(column) else panic("the header was checked")].trim()
}

fn read_row(headings: [Text], cells: [Text], line: Size) -> Observation {
  if cells.size != headings.size { fail csv.ParseError { line, kind: :wrong_cell_count } }
  check_quotes(cells, line)
  Observation {
    name: read_name(cell(headings, cells, "observation"), "observation", line),
    source: read_name(cell(headings, cells, "source"), "source", line),
    span: read_span(cell(headings, cells, "start"), cell(headings, cells, "seconds"), line),
    stations: read_stations(cell(headings, cells, "stations"), line),
  }
}

fn read_span(start_text: Str, length_text: Str, line: Int) -> Span {
  start = read_instant(start_text, line)
  if not start.is_whole_second() {
    fail Mistake { line, message: "the start has to be a whole second" }
  }

  length = length_text.to_int()
    else fail Mistake { line, message: "'{length_text}' isn't a whole number of seconds" }
  if length < 1 {
    fail Mistake { line, message: "an observation lasts at least a second" }
  }

  to = end_of(start.second, length)
    else fail Mistake { line, message: "the observation ends after the year 9999" }
  Span { from: start.second, to }
}

fn end_of(start: Second, length: Int) -> Second? { Second.of(try length.checked_add(start)) }

fn read_stations(text: Str, line: Int) -> List<Text> {
  claim if succeeds { is_line_up(result) }

  stations = text.words().map(word => read_name(word, "station", line)).sorted()
  if stations.size < 2 {
    fail Mistake { line, message: "an observation needs two stations" }
  }

  for i in 1..stations.size {
    if stations[i - 1] == stations[i] {
      fail Mistake { line, message: "{stations[i]} is listed twice" }
    }
  }

  stations
}

fn check_names(rows: [Row]) {
  var names = Set<Str>()
  for row in rows {
    name = row.observation.name
    if names.has(name) {
      fail Mistake { line: row.line, message: "there's already an observation {name}" }
    }

    names.add(name)
  }
}

// Every total in the report is part of the seconds of all pairs, so it fits if they do.
fn check_size(rows: [Row]) {
  var total = 0
  for row in rows {
    total = add_pair_seconds(total, row.observation)
      else fail Mistake { line: row.line, message: "the schedule has too many seconds to count" }
  }
}

fn add_pair_seconds(total: Int, observation: Observation) -> Int? {
  count = observation.stations.size
  pairs = (try count.checked_mul(count - 1)) / 2
  total.checked_add(try pairs.checked_mul(observation.span.size()))
}

spec fn has_no_clash(rows: [Row], count: Int) -> Bool {
  every j in 0..count {
    every i in 0..j { not clash(rows[i].observation, rows[j].observation) }
  }
}

fn check_bookings(rows: [Row]) {
  proved require every j in 0..rows.size {
    every i in 0..j {
      rows[i].observation.span.from <= rows[j].observation.span.from
    }
  }

  claim succeeds == has_no_clash(rows, rows.size)

  var latest = Map<Str, Size>()
  for index, row in rows {
    // A station's latest booking is the last of them to end, so a row that clears it clears them
    // all.
    invariant every i in 0..index {
      every name in rows[i].observation.stations {
        latest.get(name) is some(at) and rows[i].observation.span.to <= rows[at].observation.span.to
      }
    }

    for position, station in row.observation.stations {
      invariant every name, at in latest {
        at <= index
          and rows[at].observation.stations.has(name)
          and (at < index or row.observation.stations[..position].has(name))
      }

      invariant every k in 0..position { latest.get(row.observation.stations[k]) == index }
      invariant every i in 0..index {
        every name in rows[i].observation.stations {
          latest.get(name) is some(at)
            and rows[i].observation.span.to
              <= if at == index { row.observation.span.from } else { rows[at].observation.span.to }
        }
      }

      if latest.get(station) is some(earlier) {
        booked = rows[earlier].observation
        if booked.span.to > row.observation.span.from {
          fail Mistake { line: row.line, message: "{station} is still in {booked.name} then" }
        }
      }

      latest[station] = index
    }
  }
}
