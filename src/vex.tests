import ./schedule
import ./seconds { timestamp }
import ./shorthand { mistake_from }

// Its statements are on lines 3 to 8.
const good_scan = """
  scan a;
  start = 2027y005d17h00m00s;
  source = X;
  station = Wz : 10 sec : 60 sec;
  station = Ht : 0 sec : 40 sec;
  endscan;

  """

fn observations_in(block: Str) -> List<schedule.Observation> {
  schedule.read("VEX_rev = 1.5;\n$SCHED;\n{block}").observations
}

fn mistake_in(block: Str) -> Text {
  mistake_from(() => { _ = observations_in(block) })
}

fn mistake_with(old_text: Str, new_text: Str) -> Text {
  mistake_in(good_scan.replace(old_text, new_text))
}

test "a scan is the observation that a CSV row is, however it's spaced" {
  row = "observation,source,start,seconds,stations\na,X,2027-01-05T17:00:00Z,10-60 40,Wz Ht"
  space = each("", " ", "\t ", "\n", " * a; b = c\r\n")
  block = good_scan.replace(" = ", "{space}={space}").replace(" : ", "{space}:{space}")
  expect observations_in(block.replace(";\n", "{space};{space}")) == schedule.read(row).observations
}

test "a station's further fields, and a scan's modes, intents and transfers, are ignored" {
  more =
    "40 sec : 0 ft : : &n; mode = SX; mode = S; intent = : A : True; data_transfer = Ht : in2net;"
  expect observations_in(good_scan.replace("40 sec;", more)) == observations_in(good_scan)
}

test "every day of a year is read, and no other" {
  (year, days) = each((0, 366), (1900, 365), (2000, 366), (2027, 365), (2028, 366), (9999, 365))
  digits = year.zero_pad(4)
  first = read_instant("{digits}-01-01T23:58:57Z", 1).second
  for day in 1..=days {
    expect read_start("{digits}y{day.zero_pad(3)}d23h58m57s", 1) == first + (day - 1) * 86_400
  }

  for day in ["000", "{days + 1}", "999"] {
    expect mistake_with("2027y005d", "{digits}y{day}d") == "4: {digits} has no day {day}"
  }
}

test "a start on a leap second is read as the second after it" {
  expect timestamp(read_start("2016y366d23h59m60s", 1)) == "2017-01-01T00:00:00Z"
}

test "a start that isn't a time like 2027y005d17h00m00s is refused" {
  start = each(
    "",
    "27y005d17h00m00s",
    "2027y005d",
    "2027y005d17h00m00.5s",
    "2027y005d24h00m00s",
    "2027y005d17h60m00s",
    "2027y005d17h00m60s",
    "2027y+05d17h00m00s",
    "2027y005d17h00m00s : 1",
    "2027y005d17h00més",
    "2027-01-05T17:00:00Z",
  )
  expect mistake_with("2027y005d17h00m00s", start)
    == "4: '{start}' isn't a time like 2027y005d17h00m00s"
}

test "a part is in whole seconds" {
  end = each("1 min", "60", "60sec", "60 secs", "60.5 sec", "sec", "", "60 sec 1")
  expect mistake_with("60 sec", "\n{end}")
    == "6: '{end}' isn't a whole number of seconds, like '60 sec'"
}

test "an unknown statement is refused, in a scan or outside one" {
  statement = each(
    "",
    "pointing = 1",
    "Mode = SX",
    "mode",
    "start",
    "scan",
    "scan b c",
    "scan = b",
    "endscan a",
    "endscan = 1",
  )
  expect mistake_with("endscan", "{statement};\nendscan").starts_with("8: expected 'endscan;', or ")
  expect mistake_in("{good_scan}{statement};") == "9: expected 'scan NAME;'"
}

test "a statement that belongs in a scan is refused outside one" {
  statement = each("endscan", "mode = SX", "source = X")
  expect mistake_in("{statement};\n{good_scan}") == "3: expected 'scan NAME;'"
}

test "a wrong statement is refused at the line where it begins" {
  expect mistake_with("X;", "X;\nsource = X;") == "6: the scan already has a 'source'"
  expect mistake_with("X;", "X;\nstart = 2027y005d17h00m00s;")
    == "6: the scan already has a 'start'"
  expect mistake_with("X;", "X; mode = SX\nmode = S;")
    == "5: the statement has a second '=', so a ';' may be missing"
  expect mistake_with("X", "") == "5: the source has no name"
  expect mistake_with("X", "3C\n84") == "5: the source's name has a space or a control character"
  expect mistake_with("X", "X:1") == "5: expected 'source = NAME;', with no other fields"
  expect mistake_with("Wz", "") == "6: the station has no name"
  expect mistake_with(" : 60 sec", "")
    == "6: expected a station and its part, like 'Ht : 10 sec : 60 sec'"
  expect mistake_with("10 sec", "-1 sec") == "6: a part can't start before its observation"
  expect mistake_with("10 sec", "60 sec") == "6: a part has to end after it starts"
}

test "a mistake of the whole scan is refused at its first line" {
  expect mistake_with("start", "* start") == "3: the scan has no 'start'"
  expect mistake_with("source", "* source") == "3: the scan has no 'source'"
  expect mistake_with("endscan;", each("", "$FREQ;\nendscan;", good_scan))
    == "3: the scan has no 'endscan'"
  expect mistake_with("station", "* station") == "3: an observation needs two stations"
  expect mistake_with("Wz", "Ht") == "3: Ht is listed twice"
  expect mistake_with("10 sec", "40 sec")
    == "3: no two of the observation's stations share a second"
  expect mistake_with("60 sec", "9223372036854775807 sec")
    == "3: the observation ends after the year 9999"
  expect mistake_in(good_scan.repeat(2)) == "9: there's already an observation a"
  expect mistake_in(good_scan + good_scan.replace("scan a", "scan b")) == "9: Ht is still in a then"
  expect mistake_in("") == "1: the schedule has no observations"
}

test "no scan vanishes, wherever the $SCHED block begins and ends" {
  space = each("", " \t")
  scan = good_scan
    .replace("scan a;", "{space}scan {space}a{space};")
    .replace(";\n", each(";\n", "; * note\r\n"))
    .replace("endscan;\n", each("endscan;\n", "endscan;"))
  block = List
    .filled_by(3, n => scan.replace("a{space};", "{n}{space};").replace("17h", "1{n}h"))
    .join("")
  expect observations_in(block).size == 3

  lines = block.lines()
  stray = each("$", " $ second half", "$SHED;", "$FREQ;")
  for to in 0..=lines.size {
    for from in 0..=to {
      moved =
        ["VEX_rev = 1.5;"] + lines[..from] + ["$SCHED;"] + lines[from..to] + [stray] + lines[to..]
      plan = schedule.read(moved.join("\n")) catch Mistake(_) { continue }
      expect plan.observations.map(observation => observation.name) == ["0", "1", "2"]
    }
  }
}

test "no statement swallows the station after it, whatever stands for its ; and the station's =" {
  statement = each(
    "start = 2027y005d17h00m00s",
    "source = X",
    "mode=SX",
    "mode =",
    "intent = : A\n: True",
    "data_transfer = Ht : in2net",
    "station = Ho : 0 sec : 60 sec",
    "station = Ho : 0 sec : 60 sec :",
    "station = Ho : 0 sec : 60 sec\n: 0 ft : 1A : &n : 1",
  )
  gaps = [" ", "\t", "\u{a0}", "\n", "\r\n\r\n", "* note;\n", ":", "="]
  joined = "{statement}{each(gaps)}station{each(gaps)}Yg:0 sec:60 sec;"
  expect mistake_with("scan a;", "scan a;\n{joined}").starts_with("4: ")
}

fn scan_that_ignores(text: Str) -> Text {
  before = each("; mode=", "; intent=", "; data_transfer=", ":")
  good_scan.replace("40 sec;", "40 sec{before}{text};")
}

test "ignored text can't have station as a word" {
  text = each("station", "a station", "a:station:b", "a\nstation\n")
  expect mistake_in(scan_that_ignores(text))
    == "7: the statement runs on into 'station', so a ';' may be missing"
}

test "ignored text may have station as part of a word, or in a comment" {
  text = each(
    "two_station",
    "stations",
    "Station",
    "station-1",
    "&station",
    "a station, b",
    "a * station Yg\n",
  )
  expect observations_in(scan_that_ignores(text)) == observations_in(good_scan)
}

test "a source or a station may be called station" {
  expect mistake_with(each("X", "Wz"), "station") == "none"
}

const example_csv: [u8] = embed "../example/schedule.csv"
const example_vex: [u8] = embed "../example/schedule.vex"

test "the example's VEX says what its CSV does, and is refused without any one of its ;" {
  text = example_vex.utf8_lossy()
  expect schedule.read(text).observations == schedule.read(example_csv.utf8_lossy()).observations
  for at in text.find_or_end('$')..text.size {
    if text[at] == ';' {
      expect schedule.read(text[..at] + text[at + 1..]) fails Mistake { .. }
    }
  }
}
