// Takes a session through its whole schedule, and writes each part of the report when it's ready.
import ./charges { Charges, Faults }
import ./observation_text
import ./schedule { Observation, Schedule }
import ./session { Logs, Rebuilt, Session }
import ./tally { Tally }
import ./totals { Totals }
import ./totals_text

// The table by fault is left out if `faults` is none.
pub fn write<E>(
  plan: Schedule,
  take logs: Logs,
  faults: Faults?,
  only_totals: Bool,
  print: fn(Str) fails E,
) {
  // What's printed of an observation comes from each station's own log and earlier observations.
  claim before observation_text.describe(shown, found) {
    any at, scheduled in plan.observations {
      shown == scheduled and found.is_true_to(old logs, plan.observations[..at], shown)
    }
  }

  // The totals that are printed are those of the whole schedule.
  claim before totals_text.describe(shown, _) { are_totals_of(shown, plan.observations, old logs) }

  // The rows by fault add up to the seconds that were lost under that cause.
  claim before totals_text.describe(shown, rows) {
    rows.sum(row => row.seconds) == if faults is none { 0 } else { shown.total.lost_to(:fault) }
  }

  var session = Session.new(plan.stations, logs), totals = Totals.new(), charges = Charges.new()
  for index, observation in plan.observations {
    invariant identical(session.logs, old logs) and session.done == plan.observations[..index]
    invariant are_totals_of(totals, plan.observations[..index], old logs)
    invariant charges.total() == if faults is none { 0 } else { totals.total.lost_to(:fault) }

    spec earlier = plan.observations[..index]
    rebuilt = session.rebuild(observation)
    spec before = totals
    totals.add(observation, rebuilt)
    proof totals_grow(before, totals, rebuilt, old logs, earlier, observation)
    if faults is some(logged) { charges.add(logged, observation, rebuilt.pairs) }
    if not only_totals { print(observation_text.describe(observation, rebuilt)) }
  }

  print(totals_text.describe(totals, charges.ranked()))
}

// Whether the total has the seconds of these observations, and each pair's row has those that were
// scheduled for it, of which the usable ones are those that both its dishes observed.
spec fn are_totals_of(totals: Totals, observations: [Observation], logs: Logs) -> Bool {
  totals.total.scheduled == observations.sum(observation => observation.pair_seconds())
    and every a: Text {
      every b: Text { is_row_of(totals.row(a, b), a, b, observations, logs) }
    }
}

spec fn is_row_of(row: Tally, a: Text, b: Text, observations: [Observation], logs: Logs) -> Bool {
  row.scheduled == observations.sum(observation => observation.pair_span(a, b)?.size() else 0)
    and row.usable
      == observations.sum(observation => session.usable_seconds(logs, a, b, observation))
}

proof fn totals_grow(
  before: Totals,
  after: Totals,
  rebuilt: Rebuilt,
  logs: Logs,
  earlier: [Observation],
  observation: Observation,
) {
  require are_totals_of(before, earlier, logs), after.has_added(before, observation, rebuilt.pairs)
  require rebuilt.is_true_to(logs, earlier, observation), observation.is_well_formed()
  claim are_totals_of(after, earlier + [observation], logs)

  prove every a: Text {
    every b: Text {
      is_row_of(after.row(a, b), a, b, earlier + [observation], logs)
    }
  } by {
    session.pair_has_its_seconds(rebuilt, logs, earlier, observation, a, b)
  }
}
