// The terms that session.stet's claims use, and lemmas about them. None of this is built.
part of session

// Whether this is what the logs say of an observation that came after the `earlier` ones.
pub spec fn Rebuilt.is_true_to(
  self,
  logs: Logs,
  earlier: [Observation],
  observation: Observation,
) -> Bool {
  @visits.size == observation.parts.size
    and (every i, part in observation.parts {
      is_visit_of(@visits[i], part, logs, earlier, observation)
    })
    and has_each_pair_once(@pairs, observation.parts)
    and scheduled_in(@pairs) == observation.pair_seconds()
    and every pair in @pairs {
      pair.is_from(@visits, observation.parts) and pair.usable_follows(logs, observation)
    }
}

spec fn scheduled_in(pairs: [Pair]) -> Int { pairs.sum(pair => pair.overlap.tally.scheduled) }

spec fn states_of(logs: Logs, station: Text) -> Timeline<State> {
  logs.get(station) else Timeline.new(dish.unlogged)
}

spec fn attended_by(station: Text, observations: [Observation]) -> List<Assignment> {
  last = observations.last() else return []
  before = attended_by(station, observations[..observations.size - 1])
  own = last.part_of(station) else return before
  before + [Assignment { name: last.name, source: last.source, span: own.span }]
}

spec fn follows(follower: Follower, station: Text, logs: Logs, done: [Observation]) -> Bool {
  identical(follower.states, states_of(logs, station))
    and follower.attended == attended_by(station, done)
}

spec fn is_visit_of(
  found: Visit,
  part: Part,
  logs: Logs,
  earlier: [Observation],
  observation: Observation,
) -> Bool {
  due = Due {
    states: states_of(logs, part.station),
    earlier: attended_by(part.station, earlier),
    assignment: Assignment { name: observation.name, source: observation.source, span: part.span },
  }

  visit.is_faithful(found.causes, due.states, due.assignment) and due.is_explained_by(found.causes)
}

// SPEC.md's rule: how many seconds of `from..to` both dishes spent observing `source`.
spec fn seconds_together(
  a: Timeline<State>,
  b: Timeline<State>,
  source: Str,
  from: Second,
  to: Second,
) -> Int {
  decreases to - from

  if to <= from { return 0 }
  seconds_together(a, b, source, from, to - 1)
    + Int(a.at(to - 1).is_observing(source) and b.at(to - 1).is_observing(source))
}

pub spec fn usable_seconds(logs: Logs, a: Text, b: Text, observation: Observation) -> Int {
  span = observation.pair_span(a, b) else return 0
  seconds_together(states_of(logs, a), states_of(logs, b), observation.source, span.from, span.to)
}

spec fn Pair.usable_follows(self, logs: Logs, observation: Observation) -> Bool {
  parts = observation.parts
  @overlap.tally.usable
    == usable_seconds(logs, parts[@first].station, parts[@second].station, observation)
}

spec fn Pair.is_from(self, visits: [Visit], parts: [Part]) -> Bool {
  @first < @second < min(visits.size, parts.size)
    and parts[@first].span.shared_with(parts[@second].span) is some(span)
    and @overlap.accounts_for(visits[@first].causes, visits[@second].causes, span)
}

// Whether `pairs` has every two parts that share a second, once and in order, and no others.
spec fn has_each_pair_once(pairs: [Pair], parts: [Part]) -> Bool {
  leads_to(pairs, parts, parts.size, parts.size + 1)
}

// Whether `pairs` holds all those that come before (first, second), in order.
spec fn leads_to(pairs: [Pair], parts: [Part], first: Int, second: Int) -> Bool {
  (every i in 1..pairs.size { pairs[i - 1].comes_before(pairs[i].first, pairs[i].second) })
    and (every pair in pairs { pair.comes_before(first, second) })
    and every j in 0..parts.size {
      every i in 0..j {
        is_done = i < first or (i == first and j < second)
        placed(pairs, i, j).size == Int(is_done and parts[i].span.seconds_shared(parts[j].span) > 0)
      }
    }
}

spec fn Pair.comes_before(self, first: Int, second: Int) -> Bool {
  @first < first or (@first == first and @second < second)
}

// Those of an observation's pairs that are of stations `a` and `b`.
pub spec fn named(pairs: [Pair], observation: Observation, a: Text, b: Text) -> List<Pair> {
  parts = observation.parts
  pairs.filter(pair => parts.get(pair.first)?.station == a and parts.get(pair.second)?.station == b)
}

spec fn placed(pairs: [Pair], first: Int, second: Int) -> List<Pair> {
  pairs.filter(pair => pair.first == first and pair.second == second)
}

// Since bookings don't clash, a station's part starts after its previous one has ended.
proof fn is_free(part: Part, earlier: [Observation], observation: Observation) {
  require observation.parts.has(part), observation.span.from <= part.span.from
  require every other in earlier {
    other.span.from <= observation.span.from and not schedule.clash(other, observation)
  }

  claim if attended_by(part.station, earlier).last() is some(last) {
    last.span.to <= part.span.from
  }

  if earlier.size > 0 { is_free(part, earlier[..earlier.size - 1], observation) }
}

proof fn usable_is_observed(
  pair: Pair,
  visits: [Visit],
  logs: Logs,
  earlier: [Observation],
  observation: Observation,
) {
  require schedule.is_line_up(observation.parts), pair.is_from(visits, observation.parts)
  require is_visit_of(visits[pair.first], observation.parts[pair.first], logs, earlier, observation)
  require is_visit_of(
    visits[pair.second],
    observation.parts[pair.second],
    logs,
    earlier,
    observation,
  )
  claim pair.usable_follows(logs, observation)
}

pub proof fn pair_has_its_seconds(
  rebuilt: Rebuilt,
  logs: Logs,
  earlier: [Observation],
  observation: Observation,
  a: Text,
  b: Text,
) {
  require rebuilt.is_true_to(logs, earlier, observation), observation.is_well_formed()

  spec own = named(rebuilt.pairs, observation, a, b)
  claim own.sum(pair => pair.overlap.tally.scheduled)
    == (observation.pair_span(a, b)?.size() else 0)
  claim own.sum(pair => pair.overlap.tally.usable) == usable_seconds(logs, a, b, observation)

  parts = observation.parts
  if a < b
      and parts.find_where(part => part.station == a) is some(i)
      and parts.find_where(part => part.station == b) is some(j) {
    prove i < j
    prove every k, part in parts {
      (part.station == a) == (k == i) and (part.station == b) == (k == j)
    }

    filter_same(
      rebuilt.pairs,
      pair => parts.get(pair.first)?.station == a and parts.get(pair.second)?.station == b,
      pair => pair.first == i and pair.second == j,
    )
    prove own.size == Int(observation.pair_span(a, b) is not none)
    if own.size == 1 {
      prove rebuilt.pairs.has(own[0]) and own[0].first == i and own[0].second == j
    }
  } else {
    prove own.size == 0
  }
}
