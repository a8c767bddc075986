// Makes up small sessions, in which dishes roughly follow the schedule and much goes wrong.
import random { Rng }
import ./model { Line, Scan }

pub const stations: List<Text> = ["Ho", "Ht", "Wz"]
const sources: List<Text> = ["A", "B", "C"]

pub fn make_scans(edit rng: Rng) -> List<Scan> {
  var scans = List<Scan>(), from = 4
  for index in 0..1 + rng.below(5) {
    to = from + 1 + rng.below(6)
    var present = copy stations
    if rng.below(3) == 0 { _ = present.remove(rng.below(3)) }
    scans.push(Scan {
      name: "n{index}",
      source: sources[rng.below(3)],
      from,
      to,
      stations: present,
    })

    from = to + rng.below(4)
  }

  scans
}

pub fn make_log(edit rng: Rng, scans: [Scan], station: Str) -> List<Line> {
  var lines: List<Line> = [Line { tick: rng.below(10), verb: "record", word: "on" }], tick = 0
  for scan in scans.filter(scan => scan.stations.has(station)) {
    if rng.below(8) == 0 { continue }
    lines.push(Line { tick, verb: "turn", word: scan.source })
    tick += rng.below(16)
    if rng.below(6) > 0 { lines.push(Line { tick, verb: "track", word: scan.source }) }
    tick = max(tick, 2 * scan.to - 1 + rng.below(8))
  }

  for _ in 0..rng.below(4) { lines.append(make_trouble(edit rng, rng.below(tick + 1))) }
  if rng.below(4) > 0 { lines.push(Line { tick, verb: "note", word: "bye" }) }

  // A fault can only be cleared while it's open.
  var log = List<Line>()
  for line in lines.sorted_by(line => line.tick) {
    is_open = log.last_where(earlier => earlier.word == line.word)?.verb == "fault"
    if line.verb != "clear" or is_open { log.push(line) }
  }

  log
}

fn make_trouble(edit rng: Rng, tick: Int) -> List<Line> {
  later = tick + rng.below(6)
  fault: Text = if rng.below(2) == 0 { "x" } else { "y" }
  match rng.below(5) {
    0 => [
      Line { tick, verb: "fault", word: fault },
      Line { tick: later, verb: "clear", word: fault },
    ]
    1 => [
      Line { tick, verb: "record", word: "off" },
      Line { tick: later, verb: "record", word: "on" },
    ]
    2 => [Line { tick, verb: "idle", word: "" }]
    3 => [Line { tick, verb: "turn", word: sources[rng.below(3)] }]
    else => [Line { tick, verb: "track", word: sources[rng.below(3)] }]
  }
}

pub fn clock(second: Int) -> Text { "17:{(second / 60).zero_pad(2)}:{(second % 60).zero_pad(2)}" }

// The rows are written last first, since their order mustn't matter.
pub fn schedule_file(scans: [Scan]) -> Text {
  var text = "observation,source,start,seconds,stations\n"
  for scan in scans.reversed() {
    start = "2027-01-05T{clock(scan.from)}Z"
    text.add("{scan.name},{scan.source},{start},{scan.to - scan.from},{scan.stations.join(" ")}\n")
  }

  text
}

pub fn log_file(station: Str, log: [Line]) -> Text {
  var text = "station {station}\n"
  for line in log {
    text.add("2027-01-05T{clock(line.tick / 2)}.{line.tick % 2 * 5}Z {line.verb} {line.word}\n")
  }

  text
}
