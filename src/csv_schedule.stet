// Reads a CSV schedule, which has a header and then a row for each observation.
import csv
import ./draft { Draft, DraftPart, Offsets }
import ./input { Mistake, read_instant, read_name }
import ./seconds { Second }

const columns = ["observation", "source", "start", "seconds", "stations"]

pub fn each_draft(text: Str, handle: fn(Draft) fails Mistake) {
  read_rows(text, handle) catch csv.ParseError(e) {
    fail Mistake { line: e.line, message: "{e.kind.message()}" }
  }
}

fn read_rows(text: Str, handle: fn(Draft) fails Mistake) {
  // A named reader would refuse two columns with one heading, even ones that are ignored.
  var reader = csv.reader(text, ',')
  headings = read_header(edit reader)
  while next_row(edit reader) { handle(draft_of(headings, reader.row, reader.line)) }
}

// Spreadsheets export a blank line as a row of empty cells, so those are passed over too.
fn next_row(edit reader: csv.Reader) -> Bool {
  while reader.next() {
    check_quotes(reader.row, reader.line)
    if reader.row.any(text => not text.trim().is_empty()) { return true }
  }

  false
}

fn read_header(edit reader: csv.Reader) -> List<Text> {
  line = if next_row(edit reader) { reader.line } else { 1 }  // A blank file leaves no headings.
  headings = reader.row.map(heading => heading.trim().lower_ascii())
  for column in columns {
    count = headings.count(heading => heading == column)
    if count == 0 {
      fail Mistake { line, message: "the header has no column '{column}'" }
    }

    if count > 1 { fail csv.ParseError { line, kind: :duplicate_column } }
  }

  headings
}

// Two stray quotes, such as ditto marks, make one cell of the rows between them. An honest note
// that looks like that is refused too, since a hidden row may be too damaged to tell from one.
fn check_quotes(cells: [Text], line: Int) {
  if cells.any(text => text.has(',') and input.has_line_break(text)) {
    fail Mistake {
      line,
      message: "a cell has both a comma and a line break, so its quotes may hide a row",
    }
  }
}

fn cell(headings: [Text], cells: [Text], column: Str) -> Str {
  cells[headings.find(column) else panic("the header was checked")].trim()
}

fn draft_of(headings: [Text], cells: [Text], line: Size) -> Draft {
  if cells.size != headings.size { fail csv.ParseError { line, kind: :wrong_cell_count } }
  name = read_name(cell(headings, cells, "observation"), "observation", line)
  source = read_name(cell(headings, cells, "source"), "source", line)
  start = read_start(cell(headings, cells, "start"), line)
  parts = read_parts(cell(headings, cells, "seconds"), cell(headings, cells, "stations"), line)
  Draft { line, name, source, start, parts }
}

fn read_start(text: Str, line: Int) -> Second {
  start = read_instant(text, line)
  if not start.is_whole_second() {
    fail Mistake { line, message: "the start has to be a whole second" }
  }

  start.second
}

fn read_parts(seconds_text: Str, stations_text: Str, line: Int) -> List<DraftPart> {
  given = seconds_text.words().map(word => read_offsets(word, line))
  stations = stations_text.words().list()
  if given.size != 1 and given.size != stations.size {
    fail Mistake { line, message: "'seconds' needs one part, or one for each station" }
  }

  var parts = List<DraftPart>()
  for index, station in stations {
    offsets = if given.size == 1 { given[0] } else { given[index] }
    parts.push(DraftPart { station: read_name(station, "station", line), offsets })
  }

  parts
}

fn read_offsets(text: Str, line: Int) -> Offsets {
  if text.cut('-') is (first, some(second))
      and (first.to_int(), second.to_int()) is (some(from), some(to)) {
    return Offsets.of(from, to, line)
  }

  length = text.to_int()
    else fail Mistake { line, message: "'{text}' isn't a whole number of seconds" }
  if length < 1 {
    fail Mistake { line, message: "an observation lasts at least a second" }
  }

  Offsets { from: 0, to: length }
}
