import ./model
import ./samples { log_of, part_at }
import ./schedule
import ./sessions
import ./station_log

// Compares the cause of each station's every second with the model's, and returns those causes.
fn compare_with_model(seed: u64) -> Set<Text> {
  sessions.MadeUp { rows, scans, logs, .. } = sessions.make(seed)
  plan = schedule.read(sessions.schedule_file(rows))
  states =
    logs.map((name, log) => (copy name, station_log.read(sessions.log_file(name, log)).states))
  var session = Session.new(plan.stations, Map.of_pairs(states)), seen = Set<Text>()
  for index, observation in plan.observations {
    for position, visit in session.rebuild(observation).visits {
      Part { station, span } = observation.parts[position]
      found = List.filled_by(span.size(), i => "{visit.causes.at(span.from + i)?.label else ""}")
      dish_model = model.Dish.new(logs.get(station) else [], scans, station)
      expect (seed, found) == (seed, dish_model.causes(scans[index]))
      seen.extend(found)
    }
  }

  seen
}

test "each second has the cause that the model gives it" (seed: u64) {
  _ = compare_with_model(seed)
}

test "the made-up sessions have usable seconds and every cause" {
  var seen = Set<Text>()
  for seed in 0..1000 { seen.add_all(compare_with_model(u64(seed))) }
  expect seen.size == 8
}

test "the made-up sessions have six stations, missing logs and observations at once" {
  made = List.filled_by(200, seed => sessions.make(u64(seed)))
  expect made.any(one => one.scans.any(scan => scan.stations.size == 6))
  expect made.any(one => one.missing.size >= 2)
  expect made.any(one => one.scans is [a, b, ..] and a.from == b.from)
  expect made.any(one => one.scans is [a, b, ..] and a.from < b.from < a.to)
}

test "they have a station with no partner, and one that moves on while the others carry on" {
  made = List.filled_by(200, seed => sessions.make(u64(seed)))
  expect made.flat_map(one => one.scans).any(scan => {
    parts = scan.parts.values()
    parts.any(own => parts.count(other => other.0 < own.1 and own.0 < other.1) == 1)
  })

  expect made.any(one => {
    one.scans is [a, b, ..] and b.from < a.to and a.stations.any(name => b.stations.has(name))
  })
}

test "a pair has the seconds that its parts share, and parts that only touch aren't a pair" {
  parts: List<Part> = [part_at("Ho", 0, 30), part_at("Ht", 10, 60), part_at("Yg", 30, 70)]
  states = log_of("Ht", "0 record on; 0 track A; 55 idle; 99 note").states
  var session =
    Session.new(["Ho", "Ht", "Yg"], Map.of(parts, part => (copy part.station, copy states)))
  observation = Observation { name: "a", source: "A", span: Span { from: 0, to: 70 }, parts }
  pairs = session.rebuild(observation).pairs
  expect pairs.map(pair => (pair.first, pair.second)) == [(0, 1), (1, 2)]
  expect pairs.map(pair => (pair.overlap.tally.usable, pair.overlap.tally.lost()))
    == [(20, 0), (25, 5)]
}
