// Adds up a session's observations.
import ./overlap { Stretch }
import ./schedule { Observation, Part }
import ./session { Pair, Rebuilt, pair_name }
import ./tally { Tally }
import ./visit { CarryOver, Cause, Visit }

// The seconds that one station lost by being late for one observation.
pub data Delay { station: Text, observation: Text, own: Int, carried: Int, carry_over: CarryOver? }

pub type Totals {
  pub readonly total: Tally,
  pub readonly by_pair: Map<(Text, Text), Tally> = Map(),
  pub readonly by_station: StationLosses,
  pub readonly outcomes: Outcomes,
  pub readonly delays: List<Delay> = [],
}
  // The rows by pair add up to the total, in every column.
  claim @by_pair.values().sum(row => row.scheduled) == @total.scheduled
  claim @by_pair.values().sum(row => row.usable) == @total.usable
  claim every cause: Cause {
    @by_pair.values().sum(row => row.lost_to(cause)) == @total.lost_to(cause)
  }
  // So do the rows by station, with "both of a pair".
  claim every cause: Cause { @by_station.lost_to(cause) == @total.lost_to(cause) }
  claim @by_station.lost() == @total.lost()

pub spec fn Totals.row(self, a: Text, b: Text) -> Tally { @by_pair.get((a, b)) else Tally.new() }

pub fn Totals.new() -> Totals {
  claim result.total.scheduled == 0
  claim every a: Text {
    every b: Text { result.row(a, b).scheduled == 0 }
  }

  Totals {
    total: Tally.new(),
    by_station: StationLosses { both: Tally.new() },
    outcomes: Outcomes { casualties: Cause.all.map(_ => Casualties {}) },
  }
}

// Whether the total and each pair's row have grown by just the seconds of `pairs`.
pub spec fn Totals.has_added(
  self,
  before: Totals,
  observation: Observation,
  pairs: [Pair],
) -> Bool {
  @total.scheduled == before.total.scheduled + pairs.sum(pair => pair.overlap.tally.scheduled)
    and @total.lost_to(:fault)
      == before.total.lost_to(:fault) + pairs.sum(pair => pair.overlap.tally.lost_to(:fault))
    and every a: Text {
      every b: Text {
        @row(a, b).scheduled
            == before.row(a, b).scheduled
              + session.named(pairs, observation, a, b).sum(pair => pair.overlap.tally.scheduled)
          and @row(a, b).usable
            == before.row(a, b).usable
              + session.named(pairs, observation, a, b).sum(pair => pair.overlap.tally.usable)
      }
    }
}

pub fn Totals.add(edit self, observation: Observation, rebuilt: Rebuilt) {
  claim @has_added(old self, observation, rebuilt.pairs)

  for index, pair in rebuilt.pairs {
    invariant @has_added(old self, observation, rebuilt.pairs[..index])

    prove every a: Text {
      every b: Text {
        identical(
          session.named(rebuilt.pairs[..index + 1], observation, a, b),
          session.named(rebuilt.pairs[..index], observation, a, b)
            + session.named([pair], observation, a, b),
        )
      }
    }

    @add_pair(observation, pair)
  }

  for index, visit in rebuilt.visits { @add_visit(observation, observation.parts[index], visit) }
}

fn Totals.add_pair(edit self, observation: Observation, pair: Pair) {
  claim @has_added(old self, observation, [pair])

  first = observation.parts[pair.first].station
  second = observation.parts[pair.second].station
  tally = pair.overlap.tally
  @total.add(tally)
  @by_pair.get_or_insert((first, second), Tally.new()).add(tally)
  @by_station.add(first, second, pair.overlap.stretches)
  @outcomes.add(observation.name, first, second, tally)
}

fn Totals.add_visit(edit self, observation: Observation, part: Part, visit: Visit) {
  tally = Tally.of(visit.causes, part.span)
  own = tally.lost_to(:late)
  carried = tally.lost_to(:carried_over)
  if own + carried == 0 { return }
  carry_over = if carried > 0 { visit.carry_over } else { none }
  @delays.push(Delay {
    station: part.station,
    observation: observation.name,
    own,
    carried,
    carry_over,
  })
}

// The seconds that pairs lost, by who lost them. Each is in just one of these rows.
pub data StationLosses { alone: Map<Text, Tally> = Map(), both: Tally }

spec fn StationLosses.lost_to(self, cause: Cause) -> Int {
  @alone.values().sum(row => row.lost_to(cause)) + @both.lost_to(cause)
}

spec fn StationLosses.lost(self) -> Int { @alone.values().sum(row => row.lost()) + @both.lost() }

fn StationLosses.add(edit self, first: Text, second: Text, stretches: [Stretch]) {
  claim every cause: Cause {
    @lost_to(cause) == (old self).lost_to(cause) + overlap.lost_in(stretches, cause)
  }

  claim @lost() == (old self).lost() + overlap.all_lost_in(stretches)

  for index, stretch in stretches {
    invariant every each: Cause {
      @lost_to(each) == (old self).lost_to(each) + overlap.lost_in(stretches[..index], each)
    }

    invariant @lost() == (old self).lost() + overlap.all_lost_in(stretches[..index])

    cause = stretch.cause() else continue
    if stretch.first is not none and stretch.second is not none {
      @both.count(cause, stretch.span.size())
    } else {
      station = if stretch.first is none { second } else { first }
      @alone.get_or_insert(station, Tally.new()).count(cause, stretch.span.size())
    }
  }
}

// Which pairs were complete, cut short or lost.
pub data Outcomes {
  complete: Int = 0,
  casualties: List<Casualties>,  // One for each cause.
}

// The pairs whose largest loss had one cause.
pub data Casualties {
  cut_short: Int = 0,
  lost: Map<Text, List<Text>> = Map(),  // The names of those with nothing usable, by observation.
}

pub fn Casualties.lost_count(self) -> Int { @lost.map((_, pairs) => pairs.size).sum() }

fn Outcomes.add(edit self, observation: Text, first: Text, second: Text, tally: Tally) {
  if tally.main_cause() is some(cause) {
    edit casualties = @casualties[Int(cause)]
    if tally.usable > 0 {
      casualties.cut_short += 1
    } else {
      casualties.lost.get_or_insert(observation, []).push(pair_name(first, second))
    }
  } else {
    @complete += 1
  }
}
