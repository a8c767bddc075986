// Makes up small sessions, in which dishes roughly follow the schedule and much goes wrong.
import random { Rng }
import ./model { Line, Scan, fault_names }

const stations: List<Text> = ["Ho", "Ht", "Kk", "Ny", "Wz", "Yg"]
const sources: List<Text> = ["A", "B", "C"]
const spacings: List<Text> = [" ", "\t", "\n", "\r\n\r\n", "* source = X; endscan;\n"]
const marks: List<Text> = [",", ";", ":", "."]

pub data MadeUp {
  rows: List<Scan>,             // They're shuffled, and so are their stations.
  scans: List<Scan>,            // The same, in order.
  logs: Map<Text, List<Line>>,  // There's at least one.
  missing: List<Text>,          // The scheduled stations that have no log.
}

pub fn make(seed: u64) -> MadeUp {
  var rng = random.new(seed), logs = Map<Text, List<Line>>(), missing = List<Text>()
  rows = make_rows(edit rng)
  scans =
    rows.map(row => Scan { ..row, stations: row.stations.sorted() }).sorted_by(row => row.from)
  for name in stations.filter(name => scans.any(scan => scan.stations.has(name))) {
    if logs.size > 0 and rng.below(8) == 0 {
      missing.push(name)
    } else {
      logs[name] = make_log(edit rng, scans, name)
    }
  }

  MadeUp { rows, scans, logs, missing }
}

// The same session with many more faults, which overlap at one station and between stations.
pub fn make_faulty(seed: u64) -> MadeUp {
  var made = make(seed), rng = random.new(seed)
  for station in made.logs.keys() {
    var lines = copy made.logs[station]
    for _ in 0..rng.below(9) {
      tick = 2 * made.scans[rng.below(made.scans.size)].from - 2 + rng.below(12)
      word = fault_names[rng.below(fault_names.size)]
      lines.push(Line { tick, verb: "fault", word })
      if rng.below(8) > 0 {
        lines.push(Line { tick: tick + rng.below(9), verb: "clear", word })
      }
    }

    made.logs[station] = as_log(lines)
  }

  made
}

// A scan starts soon after its own stations are free, so scans that share none often overlap. A few
// wait for about as long as a delay can last.
fn make_rows(edit rng: Rng) -> List<Scan> {
  var network = copy stations[..2 + rng.below(stations.size - 1)], rows = List<Scan>()
  has_parts = rng.below(2) == 0
  for index in 0..1 + rng.below(7) {
    rng.shuffle(edit network)
    present = network[..if rng.below(3) == 0 { 2 } else { 2 + rng.below(network.size - 1) }]
    booked = present.flat_map(name => model.own_scans(rows, name))
    gap = rng.below(4) + if rng.below(40) == 0 { 599 } else { 0 }
    from = (booked.map(row => row.to).max() else 4) + gap
    parts = make_parts(edit rng, present, has_parts)
    rows.push(Scan {
      name: "n{index}",
      source: sources[rng.below(3)],
      from,
      to: from + (parts.map((_, part) => part.1).max() else panic("a scan has stations")),
      stations: present,
      parts,
    })
  }

  rng.shuffle(edit rows)
  rows
}

// Unless they're `uneven`, the parts are all the whole scan. Some two always share a second.
fn make_parts(edit rng: Rng, present: [Text], uneven: Bool) -> Map<Text, (Int, Int)> {
  loop {
    var parts = Map<Text, (Int, Int)>()
    length = 1 + rng.below(6)
    for name in present {
      joins = rng.below(2) * rng.below(7)
      parts[name] = if uneven { (joins, joins + 1 + rng.below(6)) } else { (0, length) }
    }

    for second in 0..12 {
      if parts.count((_, part) => part.0 <= second < part.1) >= 2 { return parts }
    }
  }
}

fn make_log(edit rng: Rng, scans: [Scan], station: Str) -> List<Line> {
  var lines: List<Line> = [Line { tick: rng.below(10), verb: "record", word: "on" }], tick = 0
  halts_to_turn = rng.below(4) == 0
  for scan in model.own_scans(scans, station) {
    if rng.below(8) == 0 { continue }
    if halts_to_turn {
      lines.push(Line { tick, verb: "idle", word: "" })
      tick += rng.below(13)
    }

    lines.push(Line { tick, verb: "turn", word: scan.source })
    if 2 * scan.from - tick > 1000 { tick = 2 * scan.from - 4 }  // A long gap is spent turning.
    if rng.below(6) == 0 {
      halted = tick + rng.below(16)
      tick = halted + rng.below(13)
      lines.push(Line { tick: halted, verb: "idle", word: "" })
      lines.push(Line { tick, verb: "turn", word: scan.source })
    }

    tick += rng.below(16)
    if rng.below(6) > 0 { lines.push(Line { tick, verb: "track", word: scan.source }) }
    tick = max(tick, 2 * scan.to - 1 + rng.below(8))
  }

  for _ in 0..rng.below(4) { lines.append(make_trouble(edit rng, rng.below(tick + 1))) }
  if rng.below(4) > 0 { lines.push(Line { tick, verb: "note", word: "bye" }) }
  as_log(lines)
}

// Puts lines in order of time. A fault can only be cleared while it's open.
fn as_log(lines: [Line]) -> List<Line> {
  var log = List<Line>()
  for line in lines.sorted_by(line => line.tick) {
    is_open = log.last_where(earlier => earlier.word == line.word)?.verb == "fault"
    if line.verb != "clear" or is_open { log.push(line) }
  }

  log
}

fn make_trouble(edit rng: Rng, tick: Int) -> List<Line> {
  later = tick + rng.below(6)
  fault = fault_names[rng.below(fault_names.size)]
  match rng.below(5) {
    0 => [
      Line { tick, verb: "fault", word: fault },
      Line { tick: later, verb: "clear", word: fault },
    ]
    1 => [
      Line { tick, verb: "record", word: "off" },
      Line { tick: later, verb: "record", word: "on" },
    ]
    2 => [Line { tick, verb: "idle", word: "" }]
    3 => [Line { tick, verb: "turn", word: sources[rng.below(3)] }]
    else => [Line { tick, verb: "track", word: sources[rng.below(3)] }]
  }
}

pub fn clock(second: Int) -> Text {
  "{17 + second / 3600}:{(second / 60 % 60).zero_pad(2)}:{(second % 60).zero_pad(2)}"
}

pub fn schedule_file(scans: [Scan]) -> Text {
  var text = "observation,source,start,seconds,stations\n"
  for scan in scans {
    start = "2027-01-05T{clock(scan.from)}Z"
    text.add("{scan.name},{scan.source},{start},{seconds_cell(scan)},{scan.stations.join(" ")}\n")
  }

  text
}

fn seconds_cell(scan: Scan) -> Text {
  words = scan.stations.map(name => {
    (joins, leaves) = scan.parts[name]
    if joins == 0 { "{leaves}" } else { "{joins}-{leaves}" }
  })

  if words.all(word => word == words[0]) { words[0] } else { words.join(" ") }
}

// The same schedule as VEX, with each scan's statements shuffled and laid out at random.
pub fn vex_file(scans: [Scan], seed: u64) -> Text {
  var rng = random.new(seed), text = "VEX_rev = 1.5;\n$SCHED;"
  for scan in scans {
    time = clock(scan.from)
    var statements: List<Text> = [
      "start = 2027y005d{time[..2]}h{time[3..5]}m{time[6..]}s",
      "source={scan.source}",
      "mode = SX",
    ]
    for name, (joins, leaves) in scan.parts {
      statements.push("station = {name} : {joins} sec:{leaves} sec" + " : 1".repeat(rng.below(3)))
    }

    rng.shuffle(edit statements)
    for word in "scan {scan.name}; {statements.join(" ; ")};endscan;".words() {
      text.add(word + spacings[rng.below(spacings.size)])
    }
  }

  text
}

// The same log, with up to three marks of punctuation after each fault's name.
pub fn punctuated(log: [Line], seed: u64) -> List<Line> {
  var rng = random.new(seed), lines = copy log
  for edit line in lines {
    if line.verb is not "fault" | "clear" { continue }
    for _ in 0..rng.below(4) { line.word.add(marks[rng.below(marks.size)]) }
  }

  lines
}

pub fn log_file(station: Str, log: [Line]) -> Text {
  var text = "station {station}\n"
  for line in log {
    text.add("2027-01-05T{clock(line.tick / 2)}.{line.tick % 2 * 5}Z {line.verb} {line.word}\n")
  }

  text
}

test "the made-up sessions have six stations, missing logs and observations at once" {
  made = List.filled_by(200, seed => make(u64(seed)))
  expect made.any(one => one.scans.any(scan => scan.stations.size == 6))
  expect made.any(one => one.missing.size >= 2)
  expect made.any(one => one.scans is [a, b, ..] and a.from == b.from)
  expect made.any(one => one.scans is [a, b, ..] and a.from < b.from < a.to)
}

test "the made-up sessions have a station with no partner, and one that moves on before the rest" {
  made = List.filled_by(200, seed => make(u64(seed)))
  expect made.flat_map(one => one.scans).any(scan => {
    parts = scan.parts.values()
    parts.any(own => parts.count(other => other.0 < own.1 and own.0 < other.1) == 1)
  })

  expect made.any(one => {
    one.scans is [a, b, ..] and b.from < a.to and a.stations.any(name => b.stations.has(name))
  })
}
