// Rebuilds a session's observations from the stations' logs, one at a time.
part session_terms

import ./dish { State }
import ./overlap { Overlap }
import ./schedule { Assignment, Observation, Part }
import ./seconds { Second, Span }
import ./timeline { Timeline }
import ./visit { Cause, Due, Follower, Visit }

// `first` and `second` are positions among the observation's parts, and `first` is the lower.
pub data Pair { first: Size, second: Size, overlap: Overlap }

pub fn pair_name(first: Str, second: Str) -> Text { "{first}/{second}" }

// There's a visit for each of the observation's parts, in the same order.
pub data Rebuilt { visits: List<Visit>, pairs: List<Pair> }

// The state of each dish in each second, by the name of its station.
pub type Logs = Map<Text, Timeline<State>>

pub type Session {
  followers: Map<Text, Follower>,
  pub readonly logs: ProofOnly<Logs>,
  pub readonly done: ProofOnly<List<Observation>> = proof_only([]),
}
  // Each station is judged by its own log, and by the observations that it has had.
  claim every station, follower in @followers { follows(follower, station, @logs, @done) }

// A station that has no log loses every second.
pub fn Session.new(stations: [Text], take logs: Logs) -> Session {
  claim identical(result.logs, old logs) and result.done.is_empty()

  spec given = logs
  var followers = Map<Text, Follower>()
  for station in stations {
    invariant every name: Text {
      followers.has(name) or identical(logs.get(name), given.get(name))
    }

    if followers.has(station) { continue }
    followers[station] = Follower.new(logs.swap_remove(station) else Timeline.new(dish.unlogged))
  }

  Session { followers, logs: proof_only(given) }
}

// Call this for each of the schedule's observations, in order.
pub fn Session.rebuild(edit self, observation: Observation) -> Rebuilt {
  proved require observation.is_well_formed()
  proved require every earlier in @done {
    earlier.span.from <= observation.span.from and not schedule.clash(earlier, observation)
  }

  claim identical(@logs, old @logs) and @done == old @done + [observation]
  claim result.is_true_to(@logs, old @done, observation)

  claim every pair in result.pairs {
    pair.overlap.tally.usable + pair.overlap.tally.lost()
      == observation.parts[pair.first].span.seconds_shared(observation.parts[pair.second].span)
  }

  var visits = List<Visit>()
  for index, part in observation.parts {
    invariant every name, each in @followers {
      has_attended = any i in 0..index { observation.parts[i].station == name }
      follows(each, name, @logs, if has_attended { @done + [observation] } else { @done })
    }

    invariant every i in 0..index {
      is_visit_of(visits[i], observation.parts[i], @logs, @done, observation)
    }

    proof is_free(part, @done, observation)
    edit follower = @followers.get(part.station) else panic("every scheduled station is followed")
    visits.push(follower.attend(observation.assignment(part)))
  }

  pairs = pairs_of(visits, observation.parts)
  prove every pair in pairs { pair.usable_follows(@logs, observation) } by {
    usable_is_observed(pair, visits, @logs, @done, observation)
  }

  @done = proof_only(@done + [observation])
  Rebuilt { visits, pairs }
}

fn pairs_of(visits: [Visit], parts: [Part]) -> List<Pair> {
  require visits.size == parts.size
  claim has_each_pair_once(result, parts)
  claim every pair in result { pair.is_from(visits, parts) }
  claim scheduled_in(result) == schedule.seconds_of_first(parts, parts.size)

  var pairs = List<Pair>()
  for first in 0..parts.size {
    invariant scheduled_in(pairs) == schedule.seconds_of_first(parts, first)
    invariant every pair in pairs { pair.is_from(visits, parts) }

    for second in first + 1..parts.size {
      invariant leads_to(pairs, parts, first, second)
      invariant scheduled_in(pairs)
        == schedule.seconds_of_first(parts, first)
          + parts[first].seconds_with(parts[first + 1..second])

      span = parts[first].span.shared_with(parts[second].span) else continue
      found = overlap.find(visits[first].causes, visits[second].causes, span)
      pairs.push(Pair { first, second, overlap: found })
    }
  }

  pairs
}
