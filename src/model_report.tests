// The report that the model expects, with single spaces between words. It counts one second at a
// time. The late arrivals and the lost pairs are only checked by examples.
import ./model { Line, Scan }
import ./sessions { clock }

const order: List<Text> = [
  "no log", "fault", "idle", "off source", "carried over", "late", "not recording",
]

// One scheduled second of one pair. `cause` is empty if it was usable.
data Count { pair: Text, cause: Text, blame: Text, words: Text }

fn count_second(a: Str, at_a: Text, b: Str, at_b: Text) -> Count {
  cause = order.first_where(each => each == at_a or each == at_b) else ""
  loser = if at_a == cause { a } else { b }
  (other, at_other) = if at_a == cause { (b, at_b) } else { (a, at_a) }
  var blame: Text = loser, words = "{cause} at {loser}"
  if at_other != "" {
    blame = "both of a pair"
    words = if at_a == at_b { "{cause} at both" } else { "{words} (also {at_other} at {other})" }
  }

  Count { pair: "{a}/{b}", cause, blame, words: if cause == "" { "usable" } else { words } }
}

fn describe_pair(scan: Scan, counts: [Count]) -> Text {
  lost = counts.count(each => each.cause != "")
  var text = "{counts[0].pair}: {counts.size - lost} s usable, {lost} s lost\n", at = scan.from
  if lost == 0 { return text }
  for run in counts.chunks_by(each => each.words) {
    text.add("{clock(at)}-{clock(at + run.size)} {run.size} s {run[0].words}\n")
    at += run.size
  }

  text
}

// Returns passages that the report has to contain.
pub fn passages(scans: [Scan], logs: Map<Text, List<Line>>) -> List<Text> {
  var details = "", counts = List<Count>(), outcomes = List<(Text, Text)>()
  for scan in scans {
    size = scan.to - scan.from
    details.add(
      "Observation {scan.name}: {scan.source} at 2027-01-05T{clock(scan.from)}Z for {size} s\n"
    )
    causes =
      scan.stations.map(station => model.causes(logs.get(station) else [], scans, station, scan))
    for i, a in scan.stations {
      for j, b in scan.stations {
        if j <= i { continue }
        seconds = List.filled_by(size, k => count_second(a, causes[i][k], b, causes[j][k]))
        details.add(describe_pair(scan, seconds))
        outcomes.push(outcome(seconds))
        counts.append(seconds)
      }
    }

    details.add("\n")
  }

  [
    details,
    pair_rows(counts),
    station_rows(counts),
    cause_rows(counts, outcomes),
    totals(counts, outcomes),
  ]
}

// Returns how a pair fared in one observation, and the cause that cost it the most.
fn outcome(seconds: [Count]) -> (Text, Text) {
  var main = "", most = 0
  for cause in order {
    lost = seconds.count(each => each.cause == cause)
    if lost > most {
      main = cause
      most = lost
    }
  }

  if most == 0 { return ("complete", "") }
  (if seconds.any(each => each.cause == "") { "cut short" } else { "lost" }, main)
}

fn share(counts: [Count]) -> Text {
  tenths = 1000 * counts.count(each => each.cause == "") / counts.size
  "{tenths / 10}.{tenths % 10}%"
}

fn losses(part: [Count], counts: [Count]) -> Text {
  var text = "{part.count(each => each.cause != "")}"
  for cause in order {
    if counts.any(each => each.cause == cause) {
      text.add(" {part.count(each => each.cause == cause)}")
    }
  }

  text
}

fn pair_rows(counts: [Count]) -> Text {
  var text = ""
  for pair in Set.of(counts.map(each => each.pair)).keys().sorted() {
    part = counts.filter(each => each.pair == pair)
    if part.is_empty() { continue }
    usable = part.count(each => each.cause == "")
    text.add("\n{pair} {part.size} {usable} {share(part)} {losses(part, counts)}")
  }

  text + "\n\n"
}

fn station_rows(counts: [Count]) -> Text {
  var text = ""
  for blame in ["Ho", "Ht", "Kk", "Ny", "Wz", "Yg", "both of a pair"] {
    part = counts.filter(each => each.cause != "" and each.blame == blame)
    if not part.is_empty() { text.add("\n{blame} {losses(part, counts)}") }
  }

  text + "\n\n"
}

fn cause_rows(counts: [Count], outcomes: [(Text, Text)]) -> Text {
  var text = ""
  for cause in order {
    seconds = counts.count(each => each.cause == cause)
    lost = outcomes.count(each => each == ("lost", cause))
    cut_short = outcomes.count(each => each == ("cut short", cause))
    if seconds > 0 { text.add("\n{cause} {seconds} {lost} {cut_short}") }
  }

  text + "\n\nPairs:"
}

fn totals(counts: [Count], outcomes: [(Text, Text)]) -> Text {
  var text = "Pairs: {outcomes.size} scheduled"
  for kind in ["complete", "cut short", "lost"] {
    text.add(", {outcomes.count(each => each.0 == kind)} {kind}")
  }

  usable = counts.count(each => each.cause == "")
  text
    + "\nSeconds: {counts.size} scheduled, {usable} usable ({share(counts)}), {counts.size - usable} lost\n"
}
