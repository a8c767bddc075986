import ./shorthand { part_at }
import ./schedule { Observation, header, mistake_in, mistake_in_file, mistake_in_seconds, read }
import ./seconds { Span }

test "a spreadsheet's export is read, with its columns in any order" {
  text = "\u{feff}Stations, Seconds,Start,Source,Observation,Note\r\n"
    + "Ht Wz, 30 ,1970-01-01 02:00:00+02:00,OJ287,a,\"windy, cold\"\r\n"
  expect read(text).observations[0].span == Span { from: 0, to: 30 }
}

test "a start on a leap second is read as the second after it" {
  expect read(header + "a,X,2016-12-31T23:59:60Z,60,Ht Wz").observations
    == read(header + "a,X,2017-01-01T00:00:00Z,60,Ht Wz").observations
}

test "ditto marks don't make an observation vanish" {
  text = """
    observation,source,start,seconds,stations,note
    a,X,2027-01-05T17:00:00Z,60,Ht Wz,windy
    b,X,2027-01-05T17:01:00Z,60,Ht Wz,"
    c,X,2027-01-05T17:02:00Z,60,Ht Wz,"
    """
  expect read(text) fails Mistake {
    line: 3,
    message: "a cell has both a comma and a line break, so its quotes may hide a row",
  }
}

// A schedule of three observations. `extra` has more cells for the header and each row, which go in
// at `position`.
fn with_cells(position: Int, extra: [Text]) -> Text {
  var text = ""
  for row, added in extra {
    line: Text = if row == 0 { header.trim() } else { "{row},X,2027-01-05T17:0{row}:00Z,60,Ht Wz" }
    var cells = line.split(',').map(cell => copy cell)
    cells.insert(position, added)
    text.add("{cells.join(",")}\n")
  }

  text
}

test "no two stray quotes hide a row, wherever they are" {
  var notes: List<Text> = ["note", "", "", ""]
  opens = each(0..3)
  notes[opens] = each(`"`, `"windy`)
  notes[each(opens + 1..4)] = each(`"`, `off by 5"`)
  text = with_cells(each(0..=5), notes).replace("\n", each("\n", "\r\n"))
  expect mistake_in_file(text).starts_with("{opens + 1}: ")
}

const line_breaks: List<Text> = [
  "\n",
  "\r\n",
  "\r",
  "\u{b}",
  "\u{c}",
  "\u{85}",
  "\u{2028}",
  "\u{2029}",
]

test "stray quotes in any column hide no row, even a damaged one after an odd line break" {
  var rows =
    with_cells(5, ["note", "", ""]).lines().map(line => line.split(',').map(cell => copy cell))
  opens = each(0..2)
  column = each(0..6)
  rows[opens][column].insert(0, `"`)
  edit hidden = rows[opens + 1]
  hidden[2].add(each("", "?"))  // Its start may be mistyped.
  hidden[column].add(`"`)
  if each(false, true) { _ = hidden.remove((column + 1) % 6) }  // It may be a cell short.

  lines = rows.map(cells => cells.join(","))
  text = lines[..opens + 1].join("\n") + each(line_breaks) + lines[opens + 1..].join("\n")
  expect mistake_in_file(text).starts_with("{opens + 1}: ")
}

test "a note may have several lines, or commas and times" {
  words = "\"wind, rain, hail, fog,2027-01-05T17:00:00Z, then cold, then dark\""
  note = words.replace(",", each(line_breaks + [","]))
  expect read(with_cells(each(0..=5), [note, note, "", note])).observations.size == 3
}

test "a cell with both a comma and a line break is refused where its row begins" {
  var notes: List<Text> = ["note", "\"two\nlines\"", ""]
  (row, line) = each((0, 1), (1, 2), (2, 4))
  notes[row] =
    each(`"wind,|rain"`, `",|"`, `"|,"`, `"a|b","a cell, too|many"`).replace("|", each(line_breaks))
  expect mistake_in_file(with_cells(each(0..=5), notes))
    == "{line}: a cell has both a comma and a line break, so its quotes may hide a row"
}

test "two columns of notes may have one heading" {
  text = "{header.trim()},Note,note\na,X,2027-01-05T17:00:00Z,60,Ht Wz,windy,cold"
  expect mistake_in_file(text) == "none"
}

test "columns that aren't read change nothing, whatever their headings" {
  headings = ["note", " Note", "", " ", "starts"]
  added = "{each(headings)},{each(headings)}"
  position = each(0..=5)
  expect read(with_cells(position, [added, "x,y"])).observations
    == read(header + "1,X,2027-01-05T17:01:00Z,60,Ht Wz").observations
  expect mistake_in_file(with_cells(position, [added, each("x", "x,y,z")]))
    == "2: {csv.ErrorKind.wrong_cell_count.message()}"
}

test "a column that's read can't be there twice" {
  heading = each("observation", "Source", " start", "seconds", "STATIONS")
  expect mistake_in_file(with_cells(each(0..=5), [heading, "x"]))
    == "1: two columns have the same name"
}

test "a row of empty cells is a blank line, wherever it is" {
  empty = each(",", ",,,,", ",,,,,,,,", `"","",,,`, `""`, " , ,,,") + each("\n", "\r\n")
  row = "a,X,2027-01-05T17:00:00Z,60,Ht Wz\n"
  expect read("{empty}{header}{empty}{row}{empty}").observations == read(header + row).observations
  expect mistake_in("{row}{empty}{row}") == "4: there's already an observation a"
  expect mistake_in(empty) == "1: the schedule has no observations"
  expect mistake_in_file(empty.repeat(3)) == mistake_in_file("\n\n\n")
}

test "a partly filled row is refused, even if only an ignored cell is filled" {
  expect mistake_in("a,,,,") == "2: the source has no name"
  expect mistake_in(",,x") == "2: {csv.ErrorKind.wrong_cell_count.message()}"
  expect mistake_in_file("{header.trim()},note\n,,,,,windy") == "2: the observation has no name"
}

fn observation_with(seconds: Str) -> Observation {
  read(header + "a,X,1970-01-01T00:01:40Z,{seconds},Yg Ht Ho").observations[0]
}

test "parts are given in the row's order of stations, and the latest ends the observation" {
  observation = observation_with("10-60  70 0-40")
  expect observation.span == Span { from: 100, to: 170 }
  expect observation.parts
    == [part_at("Ho", 100, 140), part_at("Ht", 100, 170), part_at("Yg", 110, 160)]
}

test "one part is for all stations, and a length is a part from 0" {
  expect observation_with("5-25") == observation_with("5-25 5-25 5-25")
  expect observation_with("5-25").span == Span { from: 100, to: 125 }
  expect observation_with(each("40", "+40", "040")) == observation_with("0-40")
}

test "a wrong part, or a wrong count of them, is refused" {
  expect mistake_in_seconds(each("", "60 60", "60 60 60 60"))
    == "2: 'seconds' needs one part, or one for each station"
  for part in ["10-10", "60-10", "0-0", "0--5"] {
    expect mistake_in_seconds("60 {part} 60") == "2: a part has to end after it starts"
  }

  for part in ["-5-60", "10-", "-", "1-2-3", "0.5-60", "0-9223372036854775808"] {
    expect mistake_in_seconds(part) == "2: '{part}' isn't a whole number of seconds"
  }

  expect mistake_in_seconds("-60") == "2: an observation lasts at least a second"
  expect mistake_in_seconds("60 60 9223372036854775806-9223372036854775807")
    == "2: the observation ends after the year 9999"
}
