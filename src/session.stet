// Rebuilds a session's observations from the stations' logs, one at a time.
import ./dish { State }
import ./overlap { Overlap }
import ./schedule { Observation }
import ./seconds { Second, Span }
import ./timeline { Timeline }
import ./visit { Cause, Follower, Visit }

// `first` and `second` are positions among the observation's stations, and `first` is the lower.
pub data Pair { first: Size, second: Size, overlap: Overlap }

// There's a visit for each of the observation's stations, in the same order.
pub data Rebuilt { visits: List<Visit>, pairs: List<Pair> }

pub type Session { followers: Map<Text, Follower> }

// A station that has no log loses every second.
pub fn Session.new(stations: [Text], take logs: Map<Text, Timeline<State>>) -> Session {
  var followers = Map<Text, Follower>()
  for station in stations {
    followers[station] = Follower.new(logs.swap_remove(station) else Timeline.new(dish.unlogged))
  }

  Session { followers }
}

spec fn Session.states_of(self, station: Text) -> Timeline<State>? {
  @followers.get(station)?.states
}

// SPEC.md's rule: how many seconds of `from..to` both dishes spent observing `source`.
spec fn seconds_together(
  a: Timeline<State>,
  b: Timeline<State>,
  source: Str,
  from: Second,
  to: Second,
) -> Int {
  decreases to - from

  if to <= from { return 0 }
  seconds_together(a, b, source, from, to - 1)
    + Int(a.at(to - 1).is_observing(source) and b.at(to - 1).is_observing(source))
}

// Call this for each of the schedule's observations, in order.
pub fn Session.rebuild(edit self, observation: Observation) -> Rebuilt {
  claim every station: Text {
    identical(@states_of(station), (old self).states_of(station))
  }

  claim has_each_pair_once(result.pairs, observation.stations.size)
  claim every pair in result.pairs {
    @states_of(observation.stations[pair.first]) is some(a)
      and @states_of(observation.stations[pair.second]) is some(b)
      and pair.overlap.tally.usable
        == seconds_together(a, b, observation.source, observation.span.from, observation.span.to)
  }

  claim every pair in result.pairs {
    pair.overlap.tally.usable + pair.overlap.tally.lost()
      == observation.span.to - observation.span.from
  }

  claim result.visits.size == observation.stations.size
  claim every pair in result.pairs { pair.is_from(result.visits, observation.span) }

  var visits = List<Visit>()
  for index, station in observation.stations {
    invariant every name: Text { identical(@states_of(name), (old self).states_of(name)) }
    invariant visits.size == index
    invariant every i in 0..index {
      @states_of(observation.stations[i]) is some(states)
        and visit.is_faithful(visits[i].causes, states, observation)
    }

    edit follower = @followers.get(station) else panic("every scheduled station is followed")
    visits.push(follower.attend(observation))
  }

  pairs = pairs_of(visits, observation.span)
  prove every pair in pairs {
    @states_of(observation.stations[pair.first]) is some(a)
      and @states_of(observation.stations[pair.second]) is some(b)
      and pair.overlap.tally.usable
        == seconds_together(a, b, observation.source, observation.span.from, observation.span.to)
  } by {
    if @states_of(observation.stations[pair.first]) is some(a)
        and @states_of(observation.stations[pair.second]) is some(b) {
      usable_is_together(
        visits[pair.first].causes,
        visits[pair.second].causes,
        a,
        b,
        observation,
        observation.span.to,
      )
    }
  }

  Rebuilt { visits, pairs }
}

proof fn usable_is_together(
  first: Timeline<Cause?>,
  second: Timeline<Cause?>,
  a: Timeline<State>,
  b: Timeline<State>,
  observation: Observation,
  to: Second,
) {
  require visit.is_faithful(first, a, observation), visit.is_faithful(second, b, observation)
  require observation.span.from <= to <= observation.span.to
  decreases to - observation.span.from
  claim overlap.seconds_with(none, first, second, observation.span.from, to)
    == seconds_together(a, b, observation.source, observation.span.from, to)

  if to > observation.span.from { usable_is_together(first, second, a, b, observation, to - 1) }
}

spec fn Pair.is_from(self, visits: [Visit], span: Span) -> Bool {
  @first < @second < visits.size
    and @overlap.accounts_for(visits[@first].causes, visits[@second].causes, span)
}

// Whether `pairs` starts with (0, 1), and steps through every pair of `count` stations in order.
spec fn has_each_pair_once(pairs: [Pair], count: Int) -> Bool {
  leads_to(pairs, count, max(count - 1, 0), max(count, 1))
}

// Whether `pairs` holds all those that come before (first, second), in order.
spec fn leads_to(pairs: [Pair], count: Int, first: Int, second: Int) -> Bool {
  if pairs.size == 0 { return first == 0 and second == 1 }
  pairs[0].first == 0
    and pairs[0].second == 1
    and (every i in 1..pairs.size {
      pairs[i - 1].is_followed_by(count, pairs[i].first, pairs[i].second)
    })
    and pairs[pairs.size - 1].is_followed_by(count, first, second)
}

spec fn Pair.is_followed_by(self, count: Int, first: Int, second: Int) -> Bool {
  if @second + 1 < count {
    first == @first and second == @second + 1
  } else {
    first == @first + 1 and second == @first + 2
  }
}

fn pairs_of(visits: [Visit], span: Span) -> List<Pair> {
  claim has_each_pair_once(result, visits.size)
  claim every pair in result { pair.is_from(visits, span) }

  var pairs = List<Pair>()
  for first in 0..visits.size {
    invariant every pair in pairs { pair.is_from(visits, span) }
    invariant if first < visits.size {
      leads_to(pairs, visits.size, first, first + 1)
    } else {
      has_each_pair_once(pairs, visits.size)
    }

    for second in first + 1..visits.size {
      invariant if second < visits.size or second == first + 1 {
        leads_to(pairs, visits.size, first, second)
      } else {
        leads_to(pairs, visits.size, first + 1, first + 2)
      }

      found = overlap.find(visits[first].causes, visits[second].causes, span)
      pairs.push(Pair { first, second, overlap: found })
    }
  }

  pairs
}
