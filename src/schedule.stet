// Reads the schedule, a CSV file with a row for each observation.
import csv
import ./input { Mistake, read_instant, read_name }
import ./seconds { Second, Span }

// The seconds of an observation that one station is scheduled for.
pub data Part { station: Text, span: Span } where span.from < span.to

pub data Observation {
  name: Text,
  source: Text,
  span: Span,
  parts: List<Part>,  // They're sorted by station, so that a pair is always named the same way.
} where span.from < span.to

// An observation as one station has it: `span` is that station's own part.
pub data Assignment { name: Text, source: Text, span: Span } where span.from < span.to

pub fn Observation.assignment(self, part: Part) -> Assignment {
  Assignment { name: @name, source: @source, span: part.span }
}

pub spec fn Observation.part_of(self, station: Text) -> Part? {
  @parts[try @parts.find_where(part => part.station == station)]
}

// The seconds that the pair a/b is scheduled for, or none if they aren't a pair here.
pub spec fn Observation.pair_span(self, a: Text, b: Text) -> Span? {
  if a >= b { return none }
  (try @part_of(a)).span.shared_with((try @part_of(b)).span)
}

// The seconds that are scheduled for all of its pairs together.
pub spec fn Observation.pair_seconds(self) -> Int {
  range_list(0, @parts.size).sum(first => seconds_with_later(@parts, first))
}

// The seconds that one part shares with each of those after it, added up.
pub spec fn seconds_with_later(parts: [Part], first: Int) -> Int {
  own = parts.get(first) else return 0
  parts[first + 1..].sum(later => own.span.seconds_shared(later.span))
}

pub type Schedule {
  pub readonly observations: List<Observation>,
  pub readonly stations: List<Text>,
}
  // The observations are in order of their starts.
  claim every j in 0..@observations.size {
    every i in 0..j { @observations[i].span.from <= @observations[j].span.from }
  }
  // No station is in two of them at once.
  claim every j in 0..@observations.size {
    every i in 0..j { not clash(@observations[i], @observations[j]) }
  }
  claim @observations.size > 0
  claim every observation in @observations { observation.is_well_formed() }
  claim every observation in @observations {
    every part in observation.parts { @stations.has(part.station) }
  }

pub spec fn Observation.is_well_formed(self) -> Bool {
  is_line_up(@parts)
    and every part in @parts { @span.from <= part.span.from and part.span.to <= @span.to }
}

// Whether there are two or more stations, in order and with none twice.
pub spec fn is_line_up(parts: [Part]) -> Bool {
  parts.size >= 2 and every j in 0..parts.size {
    every i in 0..j { parts[i].station < parts[j].station }
  }
}

// Whether two observations have one station booked for the same second. A booking runs from the
// observation's start to the end of the station's part.
pub spec fn clash(a: Observation, b: Observation) -> Bool {
  any in_a in a.parts {
    any in_b in b.parts {
      in_a.station == in_b.station
        and max(a.span.from, b.span.from) < min(in_a.span.to, in_b.span.to)
    }
  }
}

type Row { line: Int, observation: Observation }
  claim @observation.is_well_formed()

const columns = ["observation", "source", "start", "seconds", "stations"]

pub fn read(text: Str) -> Schedule {
  rows = read_rows(text) catch csv.ParseError(e) {
    fail Mistake { line: e.line, message: "{e.kind.message()}" }
  }

  arrange(rows)
}

fn arrange(take rows: List<Row>) -> Schedule {
  // No row is lost or repeated.
  claim if succeeds {
    is_permutation(result.observations, (old rows).map(row => row.observation))
  }

  if rows.is_empty() {
    fail Mistake { line: 1, message: "the schedule has no observations" }
  }

  check_names(rows)
  check_size(rows)
  rows.sort_by(row => row.observation.span.from)
  check_bookings(rows)
  Schedule { observations: rows.map(row => row.observation), stations: stations_in(rows) }
}

fn stations_in(rows: [Row]) -> List<Text> {
  claim every row in rows {
    every part in row.observation.parts { result.has(part.station) }
  }

  var stations = Set<Text>()
  for row in rows {
    for part in row.observation.parts { stations.add(part.station) }
  }

  stations.keys().sorted()
}

fn read_rows(text: Str) -> List<Row> {
  // A named reader would refuse two columns with one heading, even ones that are ignored.
  var reader = csv.reader(text, ','), rows = List<Row>()
  headings = read_header(edit reader)
  while next_row(edit reader) {
    rows.push(Row { line: reader.line, observation: read_row(headings, reader.row, reader.line) })
  }

  rows
}

// Spreadsheets export a blank line as a row of empty cells, so those are passed over too.
fn next_row(edit reader: csv.Reader) -> Bool {
  while reader.next() {
    if reader.row.any(text => not text.trim().is_empty()) { return true }
  }

  false
}

fn read_header(edit reader: csv.Reader) -> List<Text> {
  line = if next_row(edit reader) { reader.line } else { 1 }  // A blank file leaves no headings.
  check_quotes(reader.row, line)
  headings = reader.row.map(heading => heading.trim().lower_ascii())
  for column in columns {
    count = headings.count(heading => heading == column)
    if count == 0 {
      fail Mistake { line, message: "the header has no column '{column}'" }
    }

    if count > 1 { fail csv.ParseError { line, kind: :duplicate_column } }
  }

  headings
}

// Two stray quotes, such as ditto marks, make one cell of the rows between them.
fn check_quotes(cells: [Text], line: Int) {
  if cells.any(text => holds_row(text)) {
    fail Mistake { line, message: "a quote runs on into another row" }
  }
}

// A real note may have several lines too, so this looks for a row's commas, with a time among them.
fn holds_row(text: Str) -> Bool {
  text.has('\n')
    and text.count(",") >= columns.size
    and text.lines().any(line => line.split(',').any(part => input.is_time(part.trim())))
}

fn cell(headings: [Text], cells: [Text], column: Str) -> Str {
  cells[headings.find(column) else panic("the header was checked")].trim()
}

fn read_row(headings: [Text], cells: [Text], line: Size) -> Observation {
  if cells.size != headings.size { fail csv.ParseError { line, kind: :wrong_cell_count } }
  check_quotes(cells, line)
  name = read_name(cell(headings, cells, "observation"), "observation", line)
  source = read_name(cell(headings, cells, "source"), "source", line)
  span = read_span(cell(headings, cells, "start"), cell(headings, cells, "seconds"), line)
  Observation {
    name,
    source,
    span,
    parts: read_parts(cell(headings, cells, "stations"), span, line),
  }
}

fn read_span(start_text: Str, length_text: Str, line: Int) -> Span {
  start = read_instant(start_text, line)
  if not start.is_whole_second() {
    fail Mistake { line, message: "the start has to be a whole second" }
  }

  length = length_text.to_int()
    else fail Mistake { line, message: "'{length_text}' isn't a whole number of seconds" }
  if length < 1 {
    fail Mistake { line, message: "an observation lasts at least a second" }
  }

  to = end_of(start.second, length)
    else fail Mistake { line, message: "the observation ends after the year 9999" }
  Span { from: start.second, to }
}

fn end_of(start: Second, length: Int) -> Second? { Second.of(try length.checked_add(start)) }

fn read_parts(text: Str, span: Span, line: Int) -> List<Part> {
  claim if succeeds { is_line_up(result) }

  stations = text.words().map(word => read_name(word, "station", line)).sorted()
  if stations.size < 2 {
    fail Mistake { line, message: "an observation needs two stations" }
  }

  for i in 1..stations.size {
    if stations[i - 1] == stations[i] {
      fail Mistake { line, message: "{stations[i]} is listed twice" }
    }
  }

  stations.map(station => Part { station, span })
}

fn check_names(rows: [Row]) {
  var names = Set<Str>()
  for row in rows {
    name = row.observation.name
    if names.has(name) {
      fail Mistake { line: row.line, message: "there's already an observation {name}" }
    }

    names.add(name)
  }
}

// Every total in the report is part of the seconds of all pairs, so it fits if they do.
fn check_size(rows: [Row]) {
  var total = 0
  for row in rows {
    total = add_pair_seconds(total, row.observation)
      else fail Mistake { line: row.line, message: "the schedule has too many seconds to count" }
  }
}

fn add_pair_seconds(total: Int, observation: Observation) -> Int? {
  count = observation.parts.size
  pairs = (try count.checked_mul(count - 1)) / 2
  total.checked_add(try pairs.checked_mul(observation.span.size()))
}

spec fn has_no_clash(rows: [Row], count: Int) -> Bool {
  every j in 0..count {
    every i in 0..j { not clash(rows[i].observation, rows[j].observation) }
  }
}

// The row that has a station booked, and the end of its part there.
data Booking { row: Size, until: Second }

fn check_bookings(rows: [Row]) {
  proved require every j in 0..rows.size {
    every i in 0..j {
      rows[i].observation.span.from <= rows[j].observation.span.from
    }
  }

  claim succeeds == has_no_clash(rows, rows.size)

  var latest = Map<Str, Booking>()
  for index, row in rows {
    // A station's latest booking is the last of them to end, so a row that clears it clears them
    // all.
    invariant every i in 0..index {
      every each in rows[i].observation.parts {
        latest.get(each.station) is some(last) and each.span.to <= last.until
      }
    }

    for position, part in row.observation.parts {
      invariant every name, last in latest {
        last.row <= index and any k, each in rows[last.row].observation.parts {
          each.station == name and each.span.to == last.until and (last.row < index or k < position)
        }
      }

      invariant every each in row.observation.parts[..position] {
        latest.get(each.station) == Booking { row: index, until: each.span.to }
      }

      invariant every i in 0..index {
        every each in rows[i].observation.parts {
          latest.get(each.station) is some(last)
            and each.span.to
              <= if last.row == index { row.observation.span.from } else { last.until }
        }
      }

      if latest.get(part.station) is some(booking) and booking.until > row.observation.span.from {
        booked = rows[booking.row].observation
        fail Mistake { line: row.line, message: "{part.station} is still in {booked.name} then" }
      }

      latest[part.station] = Booking { row: index, until: part.span.to }
    }
  }
}
