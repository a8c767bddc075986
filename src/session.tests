import ./model
import ./shorthand { part_at, read_log }
import ./schedule
import ./made_up
import ./station_log

// Compares the cause of each station's every second with the model's, and returns those causes.
fn expect_causes_of_model(seed: u64) -> Set<Text> {
  made_up.MadeUp { rows, scans, logs, .. } = made_up.make(seed)
  plan = schedule.read(made_up.schedule_file(rows))
  states =
    logs.map((name, log) => (copy name, station_log.read(made_up.log_file(name, log)).states))
  var session = Session.new(plan.stations, Map.of_pairs(states)), seen = Set<Text>()
  for index, observation in plan.observations {
    for position, visit in session.rebuild(observation).visits {
      Part { station, span } = observation.parts[position]
      found = List.filled_by(span.size(), i => "{visit.causes.at(span.from + i)?.label else ""}")
      dish_model = model.Dish.new(logs.get(station) else [], scans, station)
      expect (seed, found) == (seed, dish_model.causes(scans[index]))
      seen.extend(found)
    }
  }

  seen
}

test "each second has the cause that the model gives it" (seed: u64) {
  _ = expect_causes_of_model(seed)
}

test "the made-up sessions have usable seconds and every cause" {
  var seen = Set<Text>()
  for seed in 0..1000 { seen.add_all(expect_causes_of_model(u64(seed))) }
  expect seen.size == 8
}

test "a pair has the seconds that its parts share, and parts that only touch aren't a pair" {
  parts: List<Part> = [part_at("Ho", 0, 30), part_at("Ht", 10, 60), part_at("Yg", 30, 70)]
  states = read_log("0 record on; 0 track A; 55 idle; 99 note").states
  var session =
    Session.new(["Ho", "Ht", "Yg"], Map.of(parts, part => (copy part.station, copy states)))
  observation = Observation { name: "a", source: "A", span: Span { from: 0, to: 70 }, parts }
  pairs = session.rebuild(observation).pairs
  expect pairs.map(pair => (pair.first, pair.second)) == [(0, 1), (1, 2)]
  expect pairs.map(pair => (pair.overlap.tally.usable, pair.overlap.tally.lost()))
    == [(20, 0), (25, 5)]
}
