// Lays out the tables and the two lines that end the report.
import unicode { Align }
import ./charges { Charge }
import ./session { pair_name }
import ./tally { Tally }
import ./totals { Outcomes, Totals }
import ./visit { Cause }

pub fn describe(totals: Totals, charges: [Charge]) -> Text {
  [
    late_arrivals(totals),
    lost_pairs(totals),
    pair_table(totals),
    station_table(totals),
    cause_table(totals),
    fault_table(charges),
    headline(totals.outcomes, totals.total),
  ]
    .filter(part => not part.is_empty())
    .join("\n")
}

fn headline(outcomes: Outcomes, total: Tally) -> Text {
  cut_short = outcomes.casualties.sum(casualties => casualties.cut_short)
  lost = outcomes.casualties.sum(casualties => casualties.lost_count())
  pairs = outcomes.complete + cut_short + lost
  "Pairs: {pairs} scheduled, {outcomes.complete} complete, {cut_short} cut short, {lost} lost\n"
    + "Seconds: {total.scheduled} scheduled, {total.usable} usable ({usable_share(total)}), "
    + "{total.lost()} lost\n"
}

// This rounds down, so that 100.0% means that nothing was lost.
fn usable_share(tally: Tally) -> Text {
  tenths = tally.usable.mul_div(1000, tally.scheduled, :floor)
    else panic("an observation has a pair, and lasts at least a second")
  "{tenths / 10}.{tenths % 10}%"
}

fn late_arrivals(totals: Totals) -> Text {
  var rows = List<List<Text>>()
  for delay in totals.delays.sorted_by(delay => delay.station[..]) {
    var row: List<Text> = [delay.station, delay.observation, "{delay.own}", "{delay.carried}"]
    if delay.carry_over is some(carry) { row.append([carry.from, carry.began_at]) }
    rows.push(row)
  }

  section(
    "Seconds that stations lost by arriving late",
    ["station", "observation", "late", "carried over", "from", "began at"],
    [:left, :left, :right, :right],
    rows,
  )
}

fn lost_pairs(totals: Totals) -> Text {
  var rows = List<List<Text>>()
  for cause in Cause.all {
    for observation, pairs in totals.outcomes.casualties[Int(cause)].lost {
      rows.push([cause.label, observation, pairs.join(" ")])
    }
  }

  section("Pairs with nothing usable", ["cause", "observation", "pairs"], [], rows)
}

fn pair_table(totals: Totals) -> Text {
  rows = totals.by_pair.entry_list().sorted_by(entry => entry.key).map(entry => {
    tally = entry.value
    name = pair_name(entry.key.0, entry.key.1)
    row: List<Text> = [name, "{tally.scheduled}", "{tally.usable}", usable_share(tally)]
    row + loss_cells(totals, tally)
  })

  headings: List<Text> = ["pair", "scheduled", "usable", "share"]
  number_section("Seconds by pair", headings + loss_headings(totals), rows)
}

fn station_table(totals: Totals) -> Text {
  var losers = totals.by_station.alone.map((station, tally) => (copy station, tally))
  losers.sort_by(((station, _)) => station[..])
  if totals.by_station.both.lost() > 0 { losers.push(("both of a pair", totals.by_station.both)) }
  rows = losers.map(((name, tally)) => List.filled(1, name) + loss_cells(totals, tally))
  headings: List<Text> = ["station"]
  number_section("Seconds that pairs lost, by station", headings + loss_headings(totals), rows)
}

fn cause_table(totals: Totals) -> Text {
  var rows = List<List<Text>>()
  for cause in costly_causes(totals) {
    casualties = totals.outcomes.casualties[Int(cause)]
    rows.push([
      cause.label,
      "{totals.total.lost_to(cause)}",
      "{casualties.lost_count()}",
      "{casualties.cut_short}",
    ])
  }

  number_section("Losses by cause", ["cause", "seconds", "pairs lost", "pairs cut short"], rows)
}

fn fault_table(charges: [Charge]) -> Text {
  var rows = List<List<Text>>()
  for charge in charges {
    rows.push([charge.culprit.station, charge.culprit.fault, "{charge.seconds}"])
  }

  section(
    "Seconds that pairs lost, by fault",
    ["station", "fault", "seconds"],
    [:left, :left, :right],
    rows,
  )
}

// Only the causes that cost this session something get a row or a column.
fn costly_causes(totals: Totals) -> List<Cause> {
  Cause.all.filter(cause => totals.total.lost_to(cause) > 0)
}

fn loss_headings(totals: Totals) -> List<Text> {
  var headings: List<Text> = ["lost"]
  for cause in costly_causes(totals) { headings.push(cause.label) }
  headings
}

fn loss_cells(totals: Totals, tally: Tally) -> List<Text> {
  var cells: List<Text> = ["{tally.lost()}"]
  for cause in costly_causes(totals) { cells.push("{tally.lost_to(cause)}") }
  cells
}

// A table in which every column but the first holds numbers.
fn number_section(title: Str, headings: List<Text>, rows: List<List<Text>>) -> Text {
  alignments = List.filled_by(headings.size, i => if i == 0 { Align.left } else { Align.right })
  section(title, headings, alignments, rows)
}

// A table with no rows is left out.
fn section(title: Str, headings: List<Text>, alignments: [Align], rows: List<List<Text>>) -> Text {
  if rows.is_empty() { return "" }
  var text = "{title}\n"
  for line in unicode.format_table([headings] + rows, alignments).lines() { text.add("  {line}\n") }
  text
}
