// The terms that session.stet's claims use, and a lemma about them. None of this is built.
part of session

// Whether this is what the logs say of an observation that came after the `earlier` ones.
pub spec fn Rebuilt.is_true_to(
  self,
  logs: Logs,
  earlier: [Observation],
  observation: Observation,
) -> Bool {
  @visits.size == observation.stations.size
    and (every i, station in observation.stations {
      is_visit_of(@visits[i], station, logs, earlier, observation)
    })
    and has_each_pair_once(@pairs, observation.stations.size)
    and every pair in @pairs {
      pair.is_from(@visits, observation.span) and pair.usable_follows(logs, observation)
    }
}

spec fn states_of(logs: Logs, station: Text) -> Timeline<State> {
  logs.get(station) else Timeline.new(dish.unlogged)
}

spec fn attended_by(station: Text, observations: [Observation]) -> List<Assignment> {
  observations
    .filter(observation => observation.stations.has(station))
    .map(observation => observation.assignment())
}

spec fn follows(follower: Follower, station: Text, logs: Logs, done: [Observation]) -> Bool {
  identical(follower.states, states_of(logs, station))
    and follower.attended == attended_by(station, done)
}

spec fn is_visit_of(
  found: Visit,
  station: Text,
  logs: Logs,
  earlier: [Observation],
  observation: Observation,
) -> Bool {
  due = Due {
    states: states_of(logs, station),
    earlier: attended_by(station, earlier),
    assignment: observation.assignment(),
  }

  visit.is_faithful(found.causes, due.states, due.assignment) and due.is_explained_by(found.causes)
}

// SPEC.md's rule: how many seconds of `from..to` both dishes spent observing `source`.
spec fn seconds_together(
  a: Timeline<State>,
  b: Timeline<State>,
  source: Str,
  from: Second,
  to: Second,
) -> Int {
  decreases to - from

  if to <= from { return 0 }
  seconds_together(a, b, source, from, to - 1)
    + Int(a.at(to - 1).is_observing(source) and b.at(to - 1).is_observing(source))
}

pub spec fn usable_seconds(logs: Logs, a: Text, b: Text, observation: Observation) -> Int {
  span = observation.span
  seconds_together(states_of(logs, a), states_of(logs, b), observation.source, span.from, span.to)
}

spec fn Pair.usable_follows(self, logs: Logs, observation: Observation) -> Bool {
  stations = observation.stations
  @overlap.tally.usable == usable_seconds(logs, stations[@first], stations[@second], observation)
}

spec fn Pair.is_from(self, visits: [Visit], span: Span) -> Bool {
  @first < @second < visits.size
    and @overlap.accounts_for(visits[@first].causes, visits[@second].causes, span)
}

// Whether `pairs` starts with (0, 1), and steps through every pair of `count` stations in order.
spec fn has_each_pair_once(pairs: [Pair], count: Int) -> Bool {
  leads_to(pairs, count, max(count - 1, 0), max(count, 1))
}

// Whether `pairs` holds all those that come before (first, second), in order.
spec fn leads_to(pairs: [Pair], count: Int, first: Int, second: Int) -> Bool {
  if pairs.size == 0 { return first == 0 and second == 1 }
  pairs[0].first == 0
    and pairs[0].second == 1
    and (every i in 1..pairs.size {
      pairs[i - 1].is_followed_by(count, pairs[i].first, pairs[i].second)
    })
    and pairs[pairs.size - 1].is_followed_by(count, first, second)
}

spec fn Pair.is_followed_by(self, count: Int, first: Int, second: Int) -> Bool {
  if @second + 1 < count {
    first == @first and second == @second + 1
  } else {
    first == @first + 1 and second == @first + 2
  }
}

// Those of an observation's pairs that are of stations `a` and `b`.
pub spec fn named(pairs: [Pair], observation: Observation, a: Text, b: Text) -> List<Pair> {
  stations = observation.stations
  pairs.filter(pair => stations.get(pair.first) == a and stations.get(pair.second) == b)
}

spec fn placed(pairs: [Pair], first: Int, second: Int) -> List<Pair> {
  pairs.filter(pair => pair.first == first and pair.second == second)
}

// Stepping through the pairs reaches each of those before (first, second) once.
proof fn count_pairs(pairs: [Pair], count: Int, first: Int, second: Int) {
  require leads_to(pairs, count, first, second)
  require every pair in pairs { pair.first < pair.second < count }
  claim 2 * pairs.size == first * (2 * count - first - 1) + 2 * (second - first - 1)
  claim every j in 0..count {
    every i in 0..j {
      placed(pairs, i, j).size == Int(i < first or (i == first and j < second))
    }
  }

  if pairs.last() is some(last) {
    count_pairs(pairs[..pairs.size - 1], count, last.first, last.second)
  }
}

pub proof fn pairs_have_every_second(
  rebuilt: Rebuilt,
  logs: Logs,
  earlier: [Observation],
  observation: Observation,
) {
  require rebuilt.is_true_to(logs, earlier, observation), schedule.is_line_up(observation.stations)
  claim rebuilt.pairs.sum(pair => pair.overlap.tally.scheduled) == observation.pair_seconds()

  count = observation.stations.size
  count_pairs(rebuilt.pairs, count, count - 1, count)
  prove rebuilt.pairs.sum(pair => pair.overlap.tally.scheduled)
    == rebuilt.pairs.size * observation.span.size()
}

pub proof fn pair_has_its_seconds(
  rebuilt: Rebuilt,
  logs: Logs,
  earlier: [Observation],
  observation: Observation,
  a: Text,
  b: Text,
) {
  require rebuilt.is_true_to(logs, earlier, observation), schedule.is_line_up(observation.stations)

  spec own = named(rebuilt.pairs, observation, a, b)
  claim own.sum(pair => pair.overlap.tally.scheduled)
    == if observation.has_pair(a, b) { observation.span.size() } else { 0 }
  claim own.sum(pair => pair.overlap.tally.usable)
    == if observation.has_pair(a, b) { usable_seconds(logs, a, b, observation) } else { 0 }

  stations = observation.stations
  count_pairs(rebuilt.pairs, stations.size, stations.size - 1, stations.size)
  if a < b and stations.find(a) is some(i) and stations.find(b) is some(j) {
    prove i < j
    prove every k, name in stations { (name == a) == (k == i) and (name == b) == (k == j) }
    filter_same(
      rebuilt.pairs,
      pair => stations.get(pair.first) == a and stations.get(pair.second) == b,
      pair => pair.first == i and pair.second == j,
    )
    prove own.size == 1
    prove rebuilt.pairs.has(own[0]) and own[0].first == i and own[0].second == j
  } else {
    prove own.size == 0
  }
}
