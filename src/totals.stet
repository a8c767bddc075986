// Adds up a session's observations, and writes out the totals.
import unicode { Align }
import ./charges { Charge }
import ./overlap
import ./observation_text { pair_name }
import ./schedule { Observation, Part }
import ./session { Pair, Rebuilt }
import ./tally { Tally }
import ./visit { CarryOver, Cause, Visit }

// The pairs whose largest loss had one cause.
type Casualties {
  cut_short: Int = 0,
  lost: Map<Text, List<Text>> = Map(),  // The names of those with nothing usable, by observation.
}

fn Casualties.lost_count(self) -> Int { @lost.map((_, pairs) => pairs.size).sum() }

// The seconds that one station lost by being late for one observation.
data Delay { station: Text, observation: Text, own: Int, carried: Int, carry_over: CarryOver? }

pub type Totals {
  pub readonly total: Tally,
  by_pair: Map<(Text, Text), Tally> = Map(),
  // Each lost second is in just one of these two.
  lost_alone: Map<Text, Tally> = Map(),
  lost_by_both: Tally,
  complete_pairs: Int = 0,
  casualties: List<Casualties>,  // One for each cause.
  delays: List<Delay> = [],
}
  // The rows by pair add up to the total, in every column.
  claim @by_pair.values().sum(row => row.scheduled) == @total.scheduled
  claim @by_pair.values().sum(row => row.usable) == @total.usable
  claim every cause: Cause {
    @by_pair.values().sum(row => row.lost_to(cause)) == @total.lost_to(cause)
  }
  // So do the rows by station, with "both of a pair".
  claim every cause: Cause {
    @lost_alone.values().sum(row => row.lost_to(cause)) + @lost_by_both.lost_to(cause)
      == @total.lost_to(cause)
  }
  claim @lost_alone.values().sum(row => row.lost()) + @lost_by_both.lost() == @total.lost()

pub spec fn Totals.row(self, a: Text, b: Text) -> Tally { @by_pair.get((a, b)) else Tally.new() }

pub fn Totals.new() -> Totals {
  claim result.total.scheduled == 0
  claim every a: Text {
    every b: Text { result.row(a, b).scheduled == 0 }
  }

  Totals {
    total: Tally.new(),
    lost_by_both: Tally.new(),
    casualties: Cause.all.map(_ => Casualties {}),
  }
}

// Whether the total and each pair's row have grown by just the seconds of `pairs`.
pub spec fn Totals.has_added(
  self,
  before: Totals,
  observation: Observation,
  pairs: [Pair],
) -> Bool {
  @total.scheduled == before.total.scheduled + pairs.sum(pair => pair.overlap.tally.scheduled)
    and @total.lost_to(:fault)
      == before.total.lost_to(:fault) + pairs.sum(pair => pair.overlap.tally.lost_to(:fault))
    and every a: Text {
      every b: Text {
        @row(a, b).scheduled
            == before.row(a, b).scheduled
              + session.named(pairs, observation, a, b).sum(pair => pair.overlap.tally.scheduled)
          and @row(a, b).usable
            == before.row(a, b).usable
              + session.named(pairs, observation, a, b).sum(pair => pair.overlap.tally.usable)
      }
    }
}

pub fn Totals.add(edit self, observation: Observation, rebuilt: Rebuilt) {
  claim @has_added(old self, observation, rebuilt.pairs)

  for index, pair in rebuilt.pairs {
    invariant @has_added(old self, observation, rebuilt.pairs[..index])

    prove every a: Text {
      every b: Text {
        identical(
          session.named(rebuilt.pairs[..index + 1], observation, a, b),
          session.named(rebuilt.pairs[..index], observation, a, b)
            + session.named([pair], observation, a, b),
        )
      }
    }

    @add_pair(observation, pair)
  }

  for index, visit in rebuilt.visits { @add_visit(observation, observation.parts[index], visit) }
}

fn Totals.add_visit(edit self, observation: Observation, part: Part, visit: Visit) {
  tally = Tally.of(visit.causes, part.span)
  own = tally.lost_to(:late)
  carried = tally.lost_to(:carried_over)
  if own + carried == 0 { return }
  carry_over = if carried > 0 { visit.carry_over } else { none }
  @delays.push(Delay {
    station: part.station,
    observation: observation.name,
    own,
    carried,
    carry_over,
  })
}

fn Totals.add_pair(edit self, observation: Observation, pair: Pair) {
  claim @has_added(old self, observation, [pair])

  first = observation.parts[pair.first].station
  second = observation.parts[pair.second].station
  tally = pair.overlap.tally
  @total.add(tally)
  @by_pair.get_or_insert((first, second), Tally.new()).add(tally)

  stretches = pair.overlap.stretches
  for index, stretch in stretches {
    invariant every each: Cause {
      @lost_alone.values().sum(row => row.lost_to(each)) + @lost_by_both.lost_to(each)
        == (old @total).lost_to(each) + overlap.lost_in(stretches[..index], each)
    }

    invariant @lost_alone.values().sum(row => row.lost()) + @lost_by_both.lost()
      == (old @total).lost() + overlap.all_lost_in(stretches[..index])

    cause = stretch.cause() else continue
    if stretch.first is not none and stretch.second is not none {
      @lost_by_both.count(cause, stretch.span.size())
    } else {
      station = if stretch.first is none { second } else { first }
      @lost_alone.get_or_insert(station, Tally.new()).count(cause, stretch.span.size())
    }
  }

  if tally.main_cause() is some(cause) {
    edit casualties = @casualties[Int(cause)]
    if tally.usable > 0 {
      casualties.cut_short += 1
    } else {
      casualties.lost.get_or_insert(observation.name, []).push(pair_name(first, second))
    }
  } else {
    @complete_pairs += 1
  }
}

pub fn Totals.text(self, charges: [Charge]) -> Text {
  [
    @late_arrivals(),
    @lost_pairs(),
    @pair_table(),
    @station_table(),
    @cause_table(),
    fault_table(charges),
    @headline(),
  ]
    .filter(part => not part.is_empty())
    .join("\n")
}

fn Totals.headline(self) -> Text {
  cut_short = @casualties.sum(casualties => casualties.cut_short)
  lost = @casualties.sum(casualties => casualties.lost_count())
  pairs = @complete_pairs + cut_short + lost
  "Pairs: {pairs} scheduled, {@complete_pairs} complete, {cut_short} cut short, {lost} lost\n"
    + "Seconds: {@total.scheduled} scheduled, {@total.usable} usable ({usable_share(@total)}), "
    + "{@total.lost()} lost\n"
}

// This rounds down, so that 100.0% means that nothing was lost.
fn usable_share(tally: Tally) -> Text {
  tenths = tally.usable.mul_div(1000, tally.scheduled, :floor)
    else panic("an observation has a pair, and lasts at least a second")
  "{tenths / 10}.{tenths % 10}%"
}

fn Totals.late_arrivals(self) -> Text {
  var rows = List<List<Text>>()
  for delay in @delays.sorted_by(delay => delay.station[..]) {
    var row: List<Text> = [delay.station, delay.observation, "{delay.own}", "{delay.carried}"]
    if delay.carry_over is some(carry) { row.append([carry.from, carry.began_at]) }
    rows.push(row)
  }

  section(
    "Seconds that stations lost by arriving late",
    ["station", "observation", "late", "carried over", "from", "began at"],
    [:left, :left, :right, :right],
    rows,
  )
}

fn Totals.lost_pairs(self) -> Text {
  var rows = List<List<Text>>()
  for cause in Cause.all {
    for observation, pairs in @casualties[Int(cause)].lost {
      rows.push([cause.label, observation, pairs.join(" ")])
    }
  }

  section("Pairs with nothing usable", ["cause", "observation", "pairs"], [], rows)
}

fn Totals.pair_table(self) -> Text {
  rows = @by_pair.entry_list().sorted_by(entry => entry.key).map(entry => {
    tally = entry.value
    name = pair_name(entry.key.0, entry.key.1)
    row: List<Text> = [name, "{tally.scheduled}", "{tally.usable}", usable_share(tally)]
    row + @loss_cells(tally)
  })

  headings: List<Text> = ["pair", "scheduled", "usable", "share"]
  number_section("Seconds by pair", headings + @loss_headings(), rows)
}

fn Totals.station_table(self) -> Text {
  var losers = @lost_alone.map((station, tally) => (copy station, tally))
  losers.sort_by(((station, _)) => station[..])
  if @lost_by_both.lost() > 0 { losers.push(("both of a pair", @lost_by_both)) }
  rows = losers.map(((name, tally)) => List.filled(1, name) + @loss_cells(tally))
  headings: List<Text> = ["station"]
  number_section("Seconds that pairs lost, by station", headings + @loss_headings(), rows)
}

fn Totals.cause_table(self) -> Text {
  var rows = List<List<Text>>()
  for cause in @causes() {
    casualties = @casualties[Int(cause)]
    rows.push([
      cause.label,
      "{@total.lost_to(cause)}",
      "{casualties.lost_count()}",
      "{casualties.cut_short}",
    ])
  }

  number_section("Losses by cause", ["cause", "seconds", "pairs lost", "pairs cut short"], rows)
}

fn fault_table(charges: [Charge]) -> Text {
  var rows = List<List<Text>>()
  for charge in charges {
    rows.push([charge.culprit.station, charge.culprit.fault, "{charge.seconds}"])
  }

  section(
    "Seconds that pairs lost, by fault",
    ["station", "fault", "seconds"],
    [:left, :left, :right],
    rows,
  )
}

// Only the causes that cost this session something get a row or a column.
fn Totals.causes(self) -> List<Cause> { Cause.all.filter(cause => @total.lost_to(cause) > 0) }

fn Totals.loss_headings(self) -> List<Text> {
  var headings: List<Text> = ["lost"]
  for cause in @causes() { headings.push(cause.label) }
  headings
}

fn Totals.loss_cells(self, tally: Tally) -> List<Text> {
  var cells: List<Text> = ["{tally.lost()}"]
  for cause in @causes() { cells.push("{tally.lost_to(cause)}") }
  cells
}

// A table in which every column but the first holds numbers.
fn number_section(title: Str, headings: List<Text>, rows: List<List<Text>>) -> Text {
  alignments = List.filled_by(headings.size, i => if i == 0 { Align.left } else { Align.right })
  section(title, headings, alignments, rows)
}

// A table with no rows is left out.
fn section(title: Str, headings: List<Text>, alignments: [Align], rows: List<List<Text>>) -> Text {
  if rows.is_empty() { return "" }
  var text = "{title}\n"
  for line in unicode.format_table([headings] + rows, alignments).lines() { text.add("  {line}\n") }
  text
}
