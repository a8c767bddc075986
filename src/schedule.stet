// Reads the schedule, which is CSV with a row for each observation, or VEX, and checks it.
import ./csv_schedule
import ./draft { Draft, DraftPart }
import ./input { Mistake }
import ./seconds { Second, Span }
import ./vex
import ./vex_block

// The seconds of an observation that one station is scheduled for.
pub data Part { station: Text, span: Span } where span.from < span.to

pub data Observation {
  name: Text,
  source: Text,
  span: Span,
  parts: List<Part>,  // They're sorted by station, so that a pair is always named the same way.
} where span.from < span.to

// An observation as one station has it: `span` is that station's own part.
pub data Assignment { name: Text, source: Text, span: Span } where span.from < span.to

pub fn Observation.assignment(self, part: Part) -> Assignment {
  Assignment { name: @name, source: @source, span: part.span }
}

pub spec fn Observation.part_of(self, station: Text) -> Part? {
  @parts[try @parts.find_where(part => part.station == station)]
}

// The seconds that the pair a/b is scheduled for, or none if they aren't a pair here.
pub spec fn Observation.pair_span(self, a: Text, b: Text) -> Span? {
  if a >= b { return none }
  (try @part_of(a)).span.shared_with((try @part_of(b)).span)
}

// The seconds that are scheduled for all of its pairs together.
pub spec fn Observation.pair_seconds(self) -> Int { seconds_of_first(@parts, @parts.size) }

// The seconds that each of the first `count` parts shares with each part after it, added up.
pub spec fn seconds_of_first(parts: [Part], count: Int) -> Int {
  decreases count

  last = parts.get(count - 1) else return 0
  seconds_of_first(parts, count - 1) + last.seconds_with(parts[count..])
}

pub spec fn Part.seconds_with(self, others: [Part]) -> Int {
  others.sum(other => @span.seconds_shared(other.span))
}

pub type Schedule {
  pub readonly observations: List<Observation>,
  pub readonly stations: List<Text>,
}
  // The observations are in order of their starts.
  claim every j in 0..@observations.size {
    every i in 0..j { @observations[i].span.from <= @observations[j].span.from }
  }
  // No station is in two of them at once.
  claim every j in 0..@observations.size {
    every i in 0..j { not clash(@observations[i], @observations[j]) }
  }
  claim @observations.size > 0
  claim every observation in @observations { observation.is_well_formed() }
  claim every observation in @observations {
    every part in observation.parts { @stations.has(part.station) }
  }

pub spec fn Observation.is_well_formed(self) -> Bool {
  is_line_up(@parts)
    and has_pair(@parts)
    and (every part in @parts { @span.from <= part.span.from and part.span.to <= @span.to })
    and any part in @parts { part.span.to == @span.to }
}

spec fn has_pair(parts: [Part]) -> Bool {
  any j in 0..parts.size {
    any i in 0..j { parts[i].span.seconds_shared(parts[j].span) > 0 }
  }
}

// Whether there are two or more stations, in order and with none twice.
pub spec fn is_line_up(parts: [Part]) -> Bool {
  parts.size >= 2 and every j in 0..parts.size {
    every i in 0..j { parts[i].station < parts[j].station }
  }
}

// Whether two observations have one station booked for the same second. A booking runs from the
// observation's start to the end of the station's part.
pub spec fn clash(a: Observation, b: Observation) -> Bool {
  any in_a in a.parts {
    any in_b in b.parts {
      in_a.station == in_b.station
        and max(a.span.from, b.span.from) < min(in_a.span.to, in_b.span.to)
    }
  }
}

// A row of a CSV file, or a scan of a VEX one.
type Row { line: Int, observation: Observation }
  claim @observation.is_well_formed()

pub fn read(text: Str) -> Schedule {
  var rows = List<Row>()
  if vex_block.is_vex(text) {
    vex.each_draft(text, draft => rows.push(Row.of(draft)))
  } else {
    csv_schedule.each_draft(text, draft => rows.push(Row.of(draft)))
  }

  arrange(rows)
}

fn arrange(take rows: List<Row>) -> Schedule {
  // No row is lost or repeated.
  claim if succeeds {
    is_permutation(result.observations, (old rows).map(row => row.observation))
  }

  if rows.is_empty() {
    fail Mistake { line: 1, message: "the schedule has no observations" }
  }

  check_names(rows)
  check_size(rows)
  rows.sort_by(row => row.observation.span.from)
  check_bookings(rows)
  Schedule { observations: rows.map(row => row.observation), stations: stations_in(rows) }
}

fn stations_in(rows: [Row]) -> List<Text> {
  claim every row in rows {
    every part in row.observation.parts { result.has(part.station) }
  }

  var stations = Set<Text>()
  for index, row in rows {
    invariant every done in rows[..index] {
      every each in done.observation.parts { stations.has(each.station) }
    }

    for part in row.observation.parts { stations.add(part.station) }
  }

  stations.keys().sorted()
}

fn Row.of(draft: Draft) -> Row {
  // Each station keeps the part that it was given.
  claim if succeeds { result.observation.is_drafted_as(draft) }

  line = draft.line
  parts = line_up(draft.parts.map(part => place(part, draft.start, line)), line)
  check_has_pair(parts, line)
  end = parts.map(part => part.span.to).max() else panic("there are two stations")
  span = Span { from: draft.start, to: end }
  Row { line, observation: Observation { name: draft.name, source: draft.source, span, parts } }
}

spec fn Observation.is_drafted_as(self, draft: Draft) -> Bool {
  @name == draft.name
    and @source == draft.source
    and @span.from == draft.start
    and @parts.size == draft.parts.size
    and every given in draft.parts {
      any part in @parts {
        part.station == given.station
          and part.span.from == draft.start + given.offsets.from
          and part.span.to == draft.start + given.offsets.to
      }
    }
}

fn place(part: DraftPart, start: Second, line: Int) -> Part {
  to = end_of(start, part.offsets.to)
    else fail Mistake { line, message: "the observation ends after the year 9999" }
  Part { station: part.station, span: Span { from: start + part.offsets.from, to } }
}

fn end_of(start: Second, length: Int) -> Second? { Second.of(try length.checked_add(start)) }

fn line_up(take parts: List<Part>, line: Int) -> List<Part> {
  claim if succeeds { is_line_up(result) and is_permutation(result, old parts) }

  if parts.size < 2 {
    fail Mistake { line, message: "an observation needs two stations" }
  }

  parts.sort_by(part => part.station[..])
  for i in 1..parts.size {
    if parts[i - 1].station == parts[i].station {
      fail Mistake { line, message: "{parts[i].station} is listed twice" }
    }
  }

  parts
}

fn check_has_pair(parts: [Part], line: Int) {
  claim succeeds == has_pair(parts)

  for j in 0..parts.size {
    for i in 0..j {
      if parts[i].span.shared_with(parts[j].span) is not none { return }
    }
  }

  fail Mistake { line, message: "no two of the observation's stations share a second" }
}

fn check_names(rows: [Row]) {
  var names = Set<Str>()
  for row in rows {
    name = row.observation.name
    if names.has(name) {
      fail Mistake { line: row.line, message: "there's already an observation {name}" }
    }

    names.add(name)
  }
}

// Every total in the report is part of the seconds of all pairs, so it fits if they do.
fn check_size(rows: [Row]) {
  var total = 0
  for row in rows {
    total = add_pair_seconds(total, row.observation)
      else fail Mistake { line: row.line, message: "the schedule has too many seconds to count" }
  }
}

fn add_pair_seconds(total: Int, observation: Observation) -> Int? {
  var sum = total
  for index, part in observation.parts {
    for earlier in observation.parts[..index] {
      both = part.span.shared_with(earlier.span) else continue
      sum = try sum.checked_add(both.size())
    }
  }

  sum
}

spec fn has_no_clash(rows: [Row], count: Int) -> Bool {
  every j in 0..count {
    every i in 0..j { not clash(rows[i].observation, rows[j].observation) }
  }
}

// The row that has a station booked, and the end of its part there.
data Booking { row: Size, until: Second }

fn check_bookings(rows: [Row]) {
  proved require every j in 0..rows.size {
    every i in 0..j {
      rows[i].observation.span.from <= rows[j].observation.span.from
    }
  }

  claim succeeds == has_no_clash(rows, rows.size)

  var latest = Map<Str, Booking>()
  for index, row in rows {
    // A station's latest booking is the last of them to end, so a row that clears it clears them
    // all.
    invariant every i in 0..index {
      every each in rows[i].observation.parts {
        latest.get(each.station) is some(last) and each.span.to <= last.until
      }
    }

    for position, part in row.observation.parts {
      invariant every name, last in latest {
        last.row <= index and any k, each in rows[last.row].observation.parts {
          each.station == name and each.span.to == last.until and (last.row < index or k < position)
        }
      }

      invariant every each in row.observation.parts[..position] {
        latest.get(each.station) == Booking { row: index, until: each.span.to }
      }

      invariant every i in 0..index {
        every each in rows[i].observation.parts {
          latest.get(each.station) is some(last)
            and each.span.to
              <= if last.row == index { row.observation.span.from } else { last.until }
        }
      }

      if latest.get(part.station) is some(booking) and booking.until > row.observation.span.from {
        booked = rows[booking.row].observation
        fail Mistake { line: row.line, message: "{part.station} is still in {booked.name} then" }
      }

      latest[part.station] = Booking { row: index, until: part.span.to }
    }
  }
}
