// The terms that session.stet's claims use, and a lemma about them. None of this is built.
part of session

spec fn Session.states_of(self, station: Text) -> Timeline<State>? {
  @followers.get(station)?.states
}

// SPEC.md's rule: how many seconds of `from..to` both dishes spent observing `source`.
spec fn seconds_together(
  a: Timeline<State>,
  b: Timeline<State>,
  source: Str,
  from: Second,
  to: Second,
) -> Int {
  decreases to - from

  if to <= from { return 0 }
  seconds_together(a, b, source, from, to - 1)
    + Int(a.at(to - 1).is_observing(source) and b.at(to - 1).is_observing(source))
}

spec fn Session.usable_follows_logs(self, pair: Pair, observation: Observation) -> Bool {
  @states_of(observation.stations[pair.first]) is some(a)
    and @states_of(observation.stations[pair.second]) is some(b)
    and pair.overlap.tally.usable
      == seconds_together(a, b, observation.source, observation.span.from, observation.span.to)
}

proof fn usable_is_together(
  first: Timeline<Cause?>,
  second: Timeline<Cause?>,
  a: Timeline<State>,
  b: Timeline<State>,
  observation: Observation,
  to: Second,
) {
  require visit.is_faithful(first, a, observation), visit.is_faithful(second, b, observation)
  require observation.span.from <= to <= observation.span.to
  decreases to - observation.span.from
  claim overlap.seconds_with(none, first, second, observation.span.from, to)
    == seconds_together(a, b, observation.source, observation.span.from, to)

  if to > observation.span.from { usable_is_together(first, second, a, b, observation, to - 1) }
}

spec fn Pair.is_from(self, visits: [Visit], span: Span) -> Bool {
  @first < @second < visits.size
    and @overlap.accounts_for(visits[@first].causes, visits[@second].causes, span)
}

// Whether `pairs` starts with (0, 1), and steps through every pair of `count` stations in order.
spec fn has_each_pair_once(pairs: [Pair], count: Int) -> Bool {
  leads_to(pairs, count, max(count - 1, 0), max(count, 1))
}

// Whether `pairs` holds all those that come before (first, second), in order.
spec fn leads_to(pairs: [Pair], count: Int, first: Int, second: Int) -> Bool {
  if pairs.size == 0 { return first == 0 and second == 1 }
  pairs[0].first == 0
    and pairs[0].second == 1
    and (every i in 1..pairs.size {
      pairs[i - 1].is_followed_by(count, pairs[i].first, pairs[i].second)
    })
    and pairs[pairs.size - 1].is_followed_by(count, first, second)
}

spec fn Pair.is_followed_by(self, count: Int, first: Int, second: Int) -> Bool {
  if @second + 1 < count {
    first == @first and second == @second + 1
  } else {
    first == @first + 1 and second == @first + 2
  }
}
