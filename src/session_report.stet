// Takes a session through its whole schedule, and writes each part of the report when it's ready.
import ./report
import ./schedule { Schedule }
import ./session { Logs, Session }
import ./summary { Summary }

pub fn write<E>(plan: Schedule, take logs: Logs, only_totals: Bool, print: fn(Str) fails E) {
  // What's printed of an observation comes from each station's own log and earlier observations.
  claim before report.describe(shown, found) {
    any at, scheduled in plan.observations {
      shown == scheduled and found.is_true_to(old logs, plan.observations[..at], shown)
    }
  }

  var session = Session.new(plan.stations, logs), summary = Summary.new()
  for index, observation in plan.observations {
    invariant identical(session.logs, old logs) and session.done == plan.observations[..index]

    rebuilt = session.rebuild(observation)
    prove rebuilt.is_true_to(old logs, plan.observations[..index], observation)
    summary.add(observation, rebuilt)
    if not only_totals { print(report.describe(observation, rebuilt)) }
  }

  print(summary.text())
}
