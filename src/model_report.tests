// The report that the model expects, with single spaces between words. It counts one second at a
// time.
import ./model { Dish, Line, Scan }
import ./made_up { clock }

const order: List<Text> = [
  "no log", "fault", "idle", "off source", "carried over", "late", "not recording",
]

// One scheduled second of one pair. `cause` is empty if it was usable.
data Count { pair: Text, cause: Text, blame: Text, words: Text }

// How one pair fared in one observation, and the cause that cost it the most.
data Outcome { scan: Text, pair: Text, kind: Text, cause: Text }

fn count_second(a: Str, at_a: Text, b: Str, at_b: Text) -> Count {
  cause = order.first_where(each => each == at_a or each == at_b) else ""
  loser = if at_a == cause { a } else { b }
  (other, at_other) = if at_a == cause { (b, at_b) } else { (a, at_a) }
  var blame: Text = loser, words = "{cause} at {loser}"
  if at_other != "" {
    blame = "both of a pair"
    words = if at_a == at_b { "{cause} at both" } else { "{words} (also {at_other} at {other})" }
  }

  Count { pair: "{a}/{b}", cause, blame, words: if cause == "" { "usable" } else { words } }
}

fn describe_pair(start: Int, counts: [Count]) -> Text {
  lost = counts.count(each => each.cause != "")
  var text = "{counts[0].pair}: {counts.size - lost} s usable, {lost} s lost\n", at = start
  if lost == 0 { return text }
  for run in counts.chunks_by(each => each.words) {
    text.add("{clock(at)}-{clock(at + run.size)} {run.size} s {run[0].words}\n")
    at += run.size
  }

  text
}

pub fn expected(scans: [Scan], logs: Map<Text, List<Line>>, with_faults: Bool = false) -> Text {
  stations = Set.of(scans.flat_map(scan => scan.stations)).keys().sorted()
  dishes = Map.of(stations, name => (copy name, Dish.new(logs.get(name) else [], scans, name)))
  var details = "", counts = List<Count>(), outcomes = List<Outcome>(), charged = List<Text>()
  for scan in scans {
    size = scan.to - scan.from
    details.add(
      "Observation {scan.name}: {scan.source} at 2027-01-05T{clock(scan.from)}Z for {size} s\n"
    )
    causes = scan.stations.map(station => dishes[station].causes_by_second(scan))
    if causes.any(own => own.size < size) {
      parts = scan.stations.map(name => "{name} {scan.parts[name].0}-{scan.parts[name].1}")
      details.add("Parts: {parts.join(", ")}\n")
    }

    for i, a in scan.stations {
      for j, b in scan.stations {
        both = causes[i].keys().filter(second => causes[j].has(second))
        if j <= i or both.is_empty() { continue }
        seconds = both.map(second => count_second(a, causes[i][second], b, causes[j][second]))
        details.add(describe_pair(both[0], seconds))
        outcomes.push(outcome(scan, seconds))
        for n, each in seconds {
          if each.cause == "fault" { charged.push(oldest_fault(logs, [a, b], both[n])) }
        }

        counts.append(seconds)
      }
    }

    details.add("\n")
  }

  columns = order.filter(cause => counts.any(each => each.cause == cause))
  lost = "lost" + columns.map(cause => " {cause}").join("")
  details
    + section(
      "Seconds that stations lost by arriving late",
      "station observation late carried over from began at",
      stations.flat_map(name => dishes[name].late_arrivals().map(line => "{name} {line}")),
    )
    + section("Pairs with nothing usable", "cause observation pairs", lost_rows(scans, outcomes))
    + section("Seconds by pair", "pair scheduled usable share {lost}", pair_rows(counts))
    + section(
      "Seconds that pairs lost, by station",
      "station {lost}",
      station_rows(stations, counts),
    )
    + section(
      "Losses by cause",
      "cause seconds pairs lost pairs cut short",
      cause_rows(counts, outcomes),
    )
    + section(
      "Seconds that pairs lost, by fault",
      "station fault seconds",
      if with_faults { fault_rows(charged) } else { [] },
    )
    + totals(counts, outcomes)
}

fn section(title: Str, headings: Str, rows: [Text]) -> Text {
  if rows.is_empty() { "" } else { "{title}\n{headings}\n{rows.join("\n")}\n\n" }
}

fn outcome(scan: Scan, seconds: [Count]) -> Outcome {
  var main = "", most = 0
  for cause in order {
    lost = seconds.count(each => each.cause == cause)
    if lost > most {
      main = cause
      most = lost
    }
  }

  has_usable = seconds.any(each => each.cause == "")
  kind = if most == 0 { "complete" } else if has_usable { "cut short" } else { "lost" }
  Outcome { scan: scan.name, pair: seconds[0].pair, kind, cause: main }
}

fn share(counts: [Count]) -> Text {
  tenths = 1000 * counts.count(each => each.cause == "") / counts.size
  "{tenths / 10}.{tenths % 10}%"
}

fn losses(part: [Count], counts: [Count]) -> Text {
  var text = "{part.count(each => each.cause != "")}"
  for cause in order {
    if counts.any(each => each.cause == cause) {
      text.add(" {part.count(each => each.cause == cause)}")
    }
  }

  text
}

fn lost_rows(scans: [Scan], outcomes: [Outcome]) -> List<Text> {
  var rows = List<Text>()
  for cause in order {
    for scan in scans {
      pairs = outcomes
        .filter(each => each.kind == "lost" and each.cause == cause and each.scan == scan.name)
        .map(each => each.pair)
      if not pairs.is_empty() { rows.push("{cause} {scan.name} {pairs.join(" ")}") }
    }
  }

  rows
}

fn pair_rows(counts: [Count]) -> List<Text> {
  Set.of(counts.map(each => each.pair)).keys().sorted().map(pair => {
    part = counts.filter(each => each.pair == pair)
    usable = part.count(each => each.cause == "")
    "{pair} {part.size} {usable} {share(part)} {losses(part, counts)}"
  })
}

fn station_rows(stations: List<Text>, counts: [Count]) -> List<Text> {
  var rows = List<Text>()
  for blame in stations + ["both of a pair"] {
    part = counts.filter(each => each.cause != "" and each.blame == blame)
    if not part.is_empty() { rows.push("{blame} {losses(part, counts)}") }
  }

  rows
}

fn cause_rows(counts: [Count], outcomes: [Outcome]) -> List<Text> {
  var rows = List<Text>()
  for cause in order {
    seconds = counts.count(each => each.cause == cause)
    lost = outcomes.count(each => each.kind == "lost" and each.cause == cause)
    cut_short = outcomes.count(each => each.kind == "cut short" and each.cause == cause)
    if seconds > 0 { rows.push("{cause} {seconds} {lost} {cut_short}") }
  }

  rows
}

// The station and the name of the fault that a pair's second is charged to.
fn oldest_fault(logs: Map<Text, List<Line>>, pair: [Text], second: Int) -> Text {
  faults = pair.flat_map(station => {
    model.faults_in(logs[station], second).map(line => (line.tick, "{station} {line.word}"))
  })

  faults.sorted_by(((tick, _)) => tick)[0].1
}

fn fault_rows(charged: [Text]) -> List<Text> {
  sorted = charged.sorted()
  sorted.chunks_by(each => each).sorted_by(run => -run.size).map(run => "{run[0]} {run.size}")
}

fn totals(counts: [Count], outcomes: [Outcome]) -> Text {
  var text = "Pairs: {outcomes.size} scheduled"
  for kind in ["complete", "cut short", "lost"] {
    text.add(", {outcomes.count(each => each.kind == kind)} {kind}")
  }

  usable = counts.count(each => each.cause == "")
  text
    + "\nSeconds: {counts.size} scheduled, {usable} usable ({share(counts)}), {counts.size - usable} lost\n"
}
