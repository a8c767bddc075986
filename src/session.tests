import random
import ./model
import ./schedule
import ./sessions
import ./station_log

// Compares the cause of each station's every second with the model's, and returns those causes.
fn compare_with_model(seed: u64) -> Set<Text> {
  var rng = random.new(seed), seen = Set<Text>()
  scans = sessions.make_scans(edit rng)
  logs = Map.of(sessions.stations, name => (copy name, sessions.make_log(edit rng, scans, name)))
  plan = schedule.read(sessions.schedule_file(scans))
  states =
    logs.map((name, log) => (copy name, station_log.read(sessions.log_file(name, log)).states))
  var session = Session.new(plan.stations, Map.of_pairs(states))
  for index, observation in plan.observations {
    span = observation.span
    for position, visit in session.rebuild(observation).visits {
      station = observation.stations[position]
      found = List.filled_by(span.size(), i => "{visit.causes.at(span.from + i)?.label else ""}")
      expect (seed, found) == (seed, model.causes(logs[station], scans, station, scans[index]))
      seen.extend(found)
    }
  }

  seen
}

test "each second has the cause that the model gives it" (seed: u64) {
  _ = compare_with_model(seed)
}

test "the made-up sessions have usable seconds and every cause" {
  var seen = Set<Text>()
  for seed in 0..1000 { seen.add_all(compare_with_model(u64(seed))) }
  expect seen.size == 8
}
