// Rebuilds a session's observations from the stations' logs, one at a time.
import ./dish { State }
import ./overlap { Overlap }
import ./schedule { Observation }
import ./seconds { Span }
import ./timeline { Timeline }
import ./visit { Follower, Visit }

// `first` and `second` are positions among the observation's stations, and `first` is the lower.
pub data Pair { first: Size, second: Size, overlap: Overlap }

// There's a visit for each of the observation's stations, in the same order.
pub data Rebuilt { visits: List<Visit>, pairs: List<Pair> }

pub type Session { followers: Map<Text, Follower> }

// A station that has no log loses every second.
pub fn Session.new(stations: [Text], take logs: Map<Text, Timeline<State>>) -> Session {
  var followers = Map<Text, Follower>()
  for station in stations {
    followers[station] = Follower.new(logs.swap_remove(station) else Timeline.new(dish.unlogged))
  }

  Session { followers }
}

// Call this for each of the schedule's observations, in order.
pub fn Session.rebuild(edit self, observation: Observation) -> Rebuilt {
  var visits = List<Visit>()
  for station in observation.stations {
    edit follower = @followers.get(station) else panic("every scheduled station is followed")
    visits.push(follower.attend(observation))
  }

  pairs = pairs_of(visits, observation.span)
  Rebuilt { visits, pairs }
}

fn pairs_of(visits: [Visit], span: Span) -> List<Pair> {
  var pairs = List<Pair>()
  for first in 0..visits.size {
    for second in first + 1..visits.size {
      found = overlap.find(visits[first].causes, visits[second].causes, span)
      pairs.push(Pair { first, second, overlap: found })
    }
  }

  pairs
}
