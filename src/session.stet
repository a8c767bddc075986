// Rebuilds a session's observations from the stations' logs, one at a time.
part session_terms

import ./dish { State }
import ./overlap { Overlap }
import ./schedule { Observation }
import ./seconds { Second, Span }
import ./timeline { Timeline }
import ./visit { Cause, Follower, Visit }

// `first` and `second` are positions among the observation's stations, and `first` is the lower.
pub data Pair { first: Size, second: Size, overlap: Overlap }

// There's a visit for each of the observation's stations, in the same order.
pub data Rebuilt { visits: List<Visit>, pairs: List<Pair> }

pub type Session { followers: Map<Text, Follower> }

// A station that has no log loses every second.
pub fn Session.new(stations: [Text], take logs: Map<Text, Timeline<State>>) -> Session {
  var followers = Map<Text, Follower>()
  for station in stations {
    followers[station] = Follower.new(logs.swap_remove(station) else Timeline.new(dish.unlogged))
  }

  Session { followers }
}

// Call this for each of the schedule's observations, in order.
pub fn Session.rebuild(edit self, observation: Observation) -> Rebuilt {
  claim every station: Text {
    identical(@states_of(station), (old self).states_of(station))
  }

  claim has_each_pair_once(result.pairs, observation.stations.size)
  claim every pair in result.pairs { @usable_follows_logs(pair, observation) }

  claim every pair in result.pairs {
    pair.overlap.tally.usable + pair.overlap.tally.lost()
      == observation.span.to - observation.span.from
  }

  claim result.visits.size == observation.stations.size
  claim every pair in result.pairs { pair.is_from(result.visits, observation.span) }

  var visits = List<Visit>()
  for index, station in observation.stations {
    invariant every name: Text { identical(@states_of(name), (old self).states_of(name)) }
    invariant visits.size == index
    invariant every i in 0..index {
      @states_of(observation.stations[i]) is some(states)
        and visit.is_faithful(visits[i].causes, states, observation)
    }

    edit follower = @followers.get(station) else panic("every scheduled station is followed")
    visits.push(follower.attend(observation))
  }

  pairs = pairs_of(visits, observation.span)
  prove every pair in pairs { @usable_follows_logs(pair, observation) } by {
    if @states_of(observation.stations[pair.first]) is some(a)
        and @states_of(observation.stations[pair.second]) is some(b) {
      usable_is_together(
        visits[pair.first].causes,
        visits[pair.second].causes,
        a,
        b,
        observation,
        observation.span.to,
      )
    }
  }

  Rebuilt { visits, pairs }
}

fn pairs_of(visits: [Visit], span: Span) -> List<Pair> {
  claim has_each_pair_once(result, visits.size)
  claim every pair in result { pair.is_from(visits, span) }

  var pairs = List<Pair>()
  for first in 0..visits.size {
    invariant every pair in pairs { pair.is_from(visits, span) }
    invariant if first < visits.size {
      leads_to(pairs, visits.size, first, first + 1)
    } else {
      has_each_pair_once(pairs, visits.size)
    }

    for second in first + 1..visits.size {
      invariant if second < visits.size or second == first + 1 {
        leads_to(pairs, visits.size, first, second)
      } else {
        leads_to(pairs, visits.size, first + 1, first + 2)
      }

      found = overlap.find(visits[first].causes, visits[second].causes, span)
      pairs.push(Pair { first, second, overlap: found })
    }
  }

  pairs
}
